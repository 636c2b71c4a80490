// Gives each probe number its local time. There are no time zones or daylight saving, so a local
// time is held as the Moment at which UTC reads the same.
import time { Date, TimeOfDay }
import ./probes { Number }

// The start of the year 10000, in microseconds from the start of 1970.
const end_of_calendar = 253_402_300_800_000_000

const micros_in_hour = 3_600_000_000

// A probe, which needn't have been logged, and when it was due.
pub data Anchor { number: Number, due: Moment }

pub Anchor is Shown {
  fn text(self) -> Text { "{@number}={time.date(@due)}T{time.time_of_day(@due)}" }
}

pub Anchor is FromText {
  misfit = "must be a probe number and a real time from 1970 to 9999, as in 17=2027-02-01T09:00"

  fn read(text: Str) -> Anchor? {
    (digits, some(date_and_time)) = text.cut('=') else return none
    (date, some(time_of_day)) = date_and_time.cut('T') else return none

    // TimeOfDay would also take a fraction of a second.
    if time_of_day.size > "09:00:30".size { return none }

    due = (try Date.parse(date)).at(try TimeOfDay.parse(time_of_day))
    if not is_in_calendar(due) { return none }
    Anchor { number: try digits.parse_digits(10), due }
  }
}

fn is_in_calendar(moment: Moment) -> Bool { 0 <= moment.micros() < end_of_calendar }

pub data LogClock { anchor: Anchor, interval: Duration }

// When the probe was due, in microseconds from the start of 1970.
pub spec fn LogClock.exact_due(self, number: Int) -> Int {
  @anchor.due.micros() + @interval.micros() * (number - @anchor.number)
}

// Times are clamped, but only far outside the calendar.
pub fn LogClock.due(self, number: Number) -> Moment {
  claim if 0 <= @exact_due(number) < end_of_calendar { result.micros() == @exact_due(number) }

  @anchor.due + @interval * (number - @anchor.number)
}

// The probe is due in the years 1970 to 9999.
pub fn LogClock.covers(self, number: Number) -> Bool {
  claim result == (0 <= @exact_due(number) < end_of_calendar)

  is_in_calendar(@due(number))
}

// The hour of the day in which the probe was due.
pub fn LogClock.hour(self, number: Number) -> time.Hour {
  claim if @covers(number) {
    result * 3_600_000_000 <= @exact_due(number) % 86_400_000_000 < (result + 1) * 3_600_000_000
  }

  @due(number).micros().floor_div(micros_in_hour).floor_mod(24)
}

// One interval before this probe, its hour hadn't begun.
pub fn LogClock.is_first_of_hour(self, number: Number) -> Bool {
  claim if @covers(number) {
    result == (@exact_due(number - 1) < @exact_due(number) / 3_600_000_000 * 3_600_000_000)
  }

  @due(number).micros().floor_mod(micros_in_hour) < @interval.micros()
}

// Reads the chosen hours and days, and keeps the probes that were due in them.
import time { TimeOfDay }
import ./clock { LogClock }
import ./probes { Line }

const minutes_in_day = 24 * 60
const minutes_in_week = 7 * minutes_in_day
const micros_in_minute = 60_000_000

// Both are minutes after midnight. A range includes its start but not its end.
pub data Range { start: Int, end: Int }
  where 0 <= start < minutes_in_day and 0 <= end <= minutes_in_day and start != end

pub data Hours { ranges: List<Range> }
pub const all_hours = Hours { ranges: [Range { start: 0, end: minutes_in_day }] }

pub Hours is Shown {
  fn text(self) -> Text {
    @ranges.map(range => "{minute_text(range.start)}-{minute_text(range.end)}").join(",")
  }
}

pub Hours is FromText {
  misfit = "must be ranges that each have two different times, as in 09:00-12:00,22:00-24:00"

  fn read(text: Str) -> Hours? {
    var ranges = List<Range>()
    for part in text.split(',') {
      (from, some(to)) = part.cut('-') else return none
      start = try parse_minute(from)
      end = if to == "24:00" { minutes_in_day } else { try parse_minute(to) }
      if start == end { return none }
      ranges.push(Range { start, end })
    }

    Hours { ranges }
  }
}

fn parse_minute(text: Str) -> Int? {
  // TimeOfDay would also take seconds.
  if text.size != "09:00".size { return none }

  time_of_day = try TimeOfDay.parse(text)
  60 * time_of_day.hour + time_of_day.minute
}

fn minute_text(minute: Int) -> Text { "{(minute / 60).zero_pad(2)}:{(minute % 60).zero_pad(2)}" }

pub type Day = mon | tue | wed | thu | fri | sat | sun

pub data Days { chosen: List<Day> }
pub const all_days = Days { chosen: Day.all }

pub Days is Shown {
  fn text(self) -> Text { @chosen.map(day => day.name).join(",") }
}

pub Days is FromText {
  misfit = "must be days or ranges of days, as in mon-wed,fri"

  fn read(text: Str) -> Days? {
    var chosen = List<Day>()
    for part in text.split(',') {
      (from, to) = part.cut('-')
      first = Int(try Day.from_name(from))
      last = Int(try Day.from_name(to else from))
      for step in 0..=(last - first).floor_mod(7) {
        chosen.push_unique(Day.all[(first + step) % 7])
      }
    }

    Days { chosen }
  }
}

// `date` counts days from the first of 1970, which was a Thursday.
fn Days.has(self, date: Int) -> Bool { @chosen.has(Day.all[(date + Int(Day.thu)).floor_mod(7)]) }

pub data Schedule { hours: Hours, days: Days }

// The rule: this minute, counted from the start of 1970, is in a range that began on a chosen day.
// No range is longer than a day, so that was the same day or the one before.
pub spec fn Schedule.chooses(self, minute: Int) -> Bool {
  today = minute.floor_div(1440)
  any range in @hours.ranges {
    is_in_range_from(today, range, @days, minute)
      or is_in_range_from(today - 1, range, @days, minute)
  }
}

spec fn is_in_range_from(date: Int, range: Range, days: Days, minute: Int) -> Bool {
  end_date = if range.end < range.start { date + 1 } else { date }
  days.chosen.has(Day.all[(date + 3).floor_mod(7)])
    and 1440 * date + range.start <= minute < 1440 * end_date + range.end
}

pub spec fn Schedule.keeps(self, number: probes.Number, clock: LogClock) -> Bool {
  @chooses(clock.due(number).micros().floor_div(60_000_000))
}

// A range that ends earlier than it starts runs past midnight, and belongs to its first day.
fn Schedule.has(self, date: Int, minute: Int) -> Bool {
  require 0 <= minute < minutes_in_day
  claim result == @chooses(date * minutes_in_day + minute)

  @hours.ranges.any(range => {
    if range.start < range.end {
      @days.has(date) and range.start <= minute < range.end
    } else {
      (@days.has(date) and minute >= range.start) or (@days.has(date - 1) and minute < range.end)
    }
  })
}

// Returns the lines of the probes that were due in the chosen hours.
pub fn Schedule.keep(self, lines: [Line], clock: LogClock) -> List<Line> {
  claim result == lines.filter(line => @keeps(line.number, clock))

  // Every week is alike, so a table of the first keeps a long log quick, however many ranges there
  // are.
  week = List.filled_by(minutes_in_week, at => @has(at / minutes_in_day, at % minutes_in_day))
  prove every minute: Int { week[minute.floor_mod(minutes_in_week)] == @chooses(minute) } by {
    weeks_are_alike(self, minute)
  }

  lines.filter(line => {
    week[clock.due(line.number).micros().floor_div(micros_in_minute).floor_mod(minutes_in_week)]
  })
}

proof fn weeks_are_alike(schedule: Schedule, minute: Int) {
  claim schedule.chooses(minute) == schedule.chooses(minute.floor_mod(minutes_in_week))
}

// Changing what the log says of probes that are left out changes nothing that's kept.
pub proof fn left_out_results_are_ignored(
  schedule: Schedule,
  clock: LogClock,
  lines: [Line],
  changed: [Line],
) {
  require lines.size == changed.size
  require every at, line in lines {
    changed[at].number == line.number
      and (changed[at] == line or not schedule.keeps(line.number, clock))
  }

  claim schedule.keep(lines, clock) == schedule.keep(changed, clock)
}

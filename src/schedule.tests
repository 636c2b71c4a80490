import ./clock { Anchor }
import ./samples

test "hours in any other form are refused, and so is a range whose ends are equal" {
  for text in [
    "",
    "09:00",
    "09:00-",
    "-12:00",
    "9:00-12:00",
    "09-12",
    "09:00:00-12:00",
    "09:00-12:00:00",
    "09:00-12:00,",
    ",09:00-12:00",
    "09:00-12:00, 13:00-15:00",
    "09:00-12:00-13:00",
    "+9:00-12:00",
    "09:60-12:00",
    "24:00-02:00",
    "09:00-24:01",
    "09:00-25:00",
    "09:00-09:00",
    "24:00-24:00",
    "09:00-12:00,00:00-00:00",
  ] {
    expect Hours.read(text) is none
  }
}

test "a range of days includes both of its ends, and may wrap" {
  for (text, days) in [
    ("mon-wed,fri", "mon,tue,wed,fri"),
    ("fri-mon", "fri,sat,sun,mon"),
    ("tue-tue", "tue"),
    ("tue-mon", "tue,wed,thu,fri,sat,sun,mon"),
    ("sun,sat-sun,sun", "sun,sat"),
  ] {
    expect Days.read(text)?.text() == days
  }
}

test "days in any other form are refused" {
  for text in [
    "", "mon,", ",mon", "mon-", "-mon", "mon-wed-fri", "Mon", "monday", "1", "mon, tue",
  ] {
    expect Days.read(text) is none
  }
}

// Which of the probes from 0 to 9 are kept.
fn kept_numbers(hours: Str, days: Str, clock: LogClock) -> List<Int>? {
  schedule = Schedule { hours: try Hours.read(hours), days: try Days.read(days) }
  schedule.keep(samples.lines_of(samples.probes_of([:lost; 10])), clock).map(line => line.number)
}

test "a range includes its start but not its end, to the microsecond" {
  clock = samples.clock_at("5=2027-02-01T09:00", 1us)
  expect kept_numbers("09:00-12:00", "mon", clock) == [5, 6, 7, 8, 9]
  expect kept_numbers("08:00-09:00", "mon", clock) == [0, 1, 2, 3, 4]
}

test "a range that runs past midnight belongs to the day on which it starts" {
  (anchor, today, tomorrow) =
    each(("0=2027-02-07T20:00", "sun", "mon"), ("0=2027-02-03T20:00", "wed", "thu"))
  clock = samples.clock_at(anchor, 1h)
  expect kept_numbers("22:00-02:00", today, clock) == [2, 3, 4, 5]
  expect kept_numbers("22:00-02:00", tomorrow, clock) == []
  expect kept_numbers(each("22:00-00:00", "22:00-24:00"), today, clock) == [2, 3]
  expect kept_numbers("00:00-24:00", tomorrow, clock) == [4, 5, 6, 7, 8, 9]
}

// Lays each range out on the calendar, starting that day and the day before.
fn is_plainly_chosen(schedule: Schedule, due: Moment) -> Bool {
  [time.date(due - 24h), time.date(due)].any(date => {
    schedule.days.chosen.has(Day.all[date.weekday() - 1]) and schedule.hours.ranges.any(range => {
      start = date.start_of_day() + range.start * 1m
      end = date.start_of_day() + range.end * 1m
      start <= due < if end < start { end + 24h } else { end }
    })
  })
}

test "a line is kept just if its probe was due in a range that began on a chosen day" (
  ranges: [Range; 3],
  chosen: [Day; 3],
  seconds: u32,
) {
  schedule = Schedule { hours: Hours { ranges }, days: Days { chosen } }
  anchor = Anchor { number: 0, due: Moment.from_seconds(seconds) }
  clock = LogClock { anchor, interval: 450s }
  lines = List.filled_by(2000, at => Line { number: at * 7 % 1500, is_lost: at % 11 == 0 })
  expect schedule.keep(lines, clock)
    == lines.filter(line => is_plainly_chosen(schedule, anchor.due + line.number * 450s))
  expect Schedule { hours: all_hours, days: all_days }.keep(lines, clock) == lines
  expect Hours.read("{schedule.hours}") == schedule.hours
}

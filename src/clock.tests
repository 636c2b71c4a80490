import ./samples
import ./wording

test "a clock is a probe number and a time, with or without seconds" {
  for (text, number, seconds) in [
    ("17=2027-02-01T09:00", 17, 1_801_472_400),
    ("17=2027-02-01T09:00:30", 17, 1_801_472_430),
    ("0=1970-01-01T00:00", 0, 0),
    ("9223372036854775807=9999-12-31T23:59:59", Int.max_value(), 253_402_300_799),
  ] {
    expect Anchor.read(text) == Anchor { number, due: Moment.from_seconds(seconds) }
  }
}

test "a clock in any other form is refused" {
  number = each("", "=", "-1=", "+1=", " 1=", "1==", "9223372036854775808=")
  expect Anchor.read("{number}2027-02-01T09:00") is none

  for rest in ["", "T", "T09", "T9:00", " 09:00", "t09:00", "T09:00Z", "T09:00:", "T09:00:30.5"] {
    expect Anchor.read("1=2027-02-01{rest}") is none
  }
}

test "a clock is refused if its time doesn't exist, or is outside the years 1970 to 9999" {
  for date in ["2027-02-29", "2100-02-29", "2027-13-01", "2027-2-1", "1969-12-31", "10000-01-01"] {
    expect Anchor.read("1={date}T09:00") is none
  }

  for time_of_day in ["24:00", "09:60", "23:59:60"] {
    expect Anchor.read("1=2027-02-01T{time_of_day}") is none
  }
}

test "a fraction of a second is dropped, before the clock's probe and after it" {
  clock = samples.clock_at("30=2027-01-01T00:00:05", 700ms)
  expect wording.date_and_time(clock.due(1)) == "Thu 2026-12-31 23:59:44"
  expect wording.date_and_time(clock.due(31)) == "Fri 2027-01-01 00:00:05"
}

test "a clock covers the years 1970 to 9999, to the microsecond" {
  early = samples.clock_at("5=1970-01-01T00:00", 1us)
  expect early.covers(5) and not early.covers(4)

  late = samples.clock_at("0=9999-12-31T23:59:59", 1us)
  expect late.covers(999_999) and not late.covers(1_000_000)
}

test "a probe that's very far away doesn't wrap back into the calendar" {
  interval = each(1us, 4us, 1s, 1_000_000h)
  far = each(1 << 62, Int.max_value())
  expect not samples.clock_at("0=1970-01-01T00:00", interval).covers(far)
  expect not samples.clock_at("{far}=9999-12-31T23:59", interval).covers(0)
}

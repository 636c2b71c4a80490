// Writes numbers as the report shows them.
import time

// A share that's merely tiny, or nearly whole, is never rounded to 0% or 100%.
pub fn percent(share: F64) -> Text {
  if 0.0 < share < 0.0001 { return "<0.01%" }
  if 0.9999 < share < 1.0 { return ">99.99%" }
  "{(100.0 * share).to_fixed(2)}%"
}

test percent {
  0.0      => "0.00%"
  0.00001  => "<0.01%"
  0.00009  => "<0.01%"
  0.0001   => "0.01%"
  0.02     => "2.00%"
  0.9999   => "99.99%"
  0.99991  => ">99.99%"
  0.999999 => ">99.99%"
  1.0      => "100.00%"
}

// No log is long enough to make an estimate certain.
pub fn chance(estimate: F64) -> Text {
  if estimate < 0.0001 {
    "<0.01%"
  } else if estimate > 0.9999 {
    ">99.99%"
  } else {
    percent(estimate)
  }
}

test chance {
  0.0    => "<0.01%"
  0.0001 => "0.01%"
  0.5    => "50.00%"
  0.9999 => "99.99%"
  1.0    => ">99.99%"
}

// Rounding leaves no minus sign on a zero.
pub fn tenths(number: F64) -> Text {
  (if number.abs() < 0.05 { 0.0 } else { number }).to_fixed(1)
}

test tenths {
  -1e-15 => "0.0"
  -12.34 => "-12.3"
}

// Writes how long this many probes take, in the largest unit that it has at least two of.
pub fn time_of(probes: F64, interval: Duration) -> Text {
  seconds = probes * interval.float_seconds()
  for (unit, size) in [("days", 86_400.0), ("h", 3600.0), ("min", 60.0), ("s", 1.0)] {
    if seconds >= 2.0 * size {
      return "{(seconds / size).round_to(1).without_exponent()} {unit}"
    }
  }

  if seconds >= 1.0 { "{seconds.round_to(2)} s" } else { "{(1000.0 * seconds).round_to(3)} ms" }
}

test time_of {
  3.0, 20ms     => "60 ms"
  1.25, 1s      => "1.25 s"
  90.0, 1s      => "90 s"
  2700.0, 1s    => "45 min"
  150.0, 1m     => "2.5 h"
  604_800.0, 1s => "7 days"
}

// Writes how often something happens, given its chance at each probe.
pub fn rate(per_probe: F64, interval: Duration) -> Text {
  if per_probe * 365.0 * 86_400.0 < interval.float_seconds() { return "less than once a year" }
  "once every {time_of(1.0 / per_probe, interval)}"
}

test rate {
  0.0, 1s    => "less than once a year"
  1e-9, 1s   => "less than once a year"
  3.1e-8, 1s => "less than once a year"
  3.2e-8, 1s => "once every 361.7 days"
  0.001, 60s => "once every 16.7 h"
  0.002, 1s  => "once every 8.3 min"
}

const day_names: [Str; 7] = ["Mon", "Tue", "Wed", "Thu", "Fri", "Sat", "Sun"]

// Any fraction of a second is dropped.
pub fn date_and_time(moment: Moment) -> Text {
  date = time.date(moment)
  time.TimeOfDay { hour, minute, second, .. } = time.time_of_day(moment)
  day = day_names[date.weekday() - 1]
  "{day} {date} {hour.zero_pad(2)}:{minute.zero_pad(2)}:{second.zero_pad(2)}"
}

test date_and_time {
  Moment.epoch()                      => "Thu 1970-01-01 00:00:00"
  Moment.from_seconds(1_801_386_123)  => "Sun 2027-01-31 09:02:03"
  Moment.from_ms(253_402_300_799_999) => "Fri 9999-12-31 23:59:59"
}

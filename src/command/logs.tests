// Logs that the tests in this folder share.

pub fn line(number: Int, is_lost: Bool) -> Text {
  "{number} {if is_lost { "lost" } else { "ok" }}\n"
}

// The lines for these probe numbers.
pub fn session(first: Int, last: Int, is_lost: fn(Int) -> Bool) -> Text {
  List.filled_by(last - first + 1, at => line(first + at, is_lost(first + at))).join("")
}

// Ten minutes in which 12 probes are lost, either all together or far apart.
pub fn bunched_log() -> Text { session(0, 599, n => 100 <= n < 112) }
pub fn scattered_log() -> Text { session(0, 599, n => n % 50 == 7) }

// A Friday, an hour of Saturday and a Monday morning, with a repeat, a late reply and a gap.
pub fn school_log() -> Text {
  session(0, 47, n => 3 <= n <= 8 or 22 <= n <= 29 or 41 <= n <= 44)
      .replace("\n1 ok\n", "\n1 ok\n1 ok\n")
      .replace("14 ok\n", "14 lost\n14 ok\n")
    + session(150, 155, _ => true)
    + session(438, 455, n => 443 <= n <= 446).replace("452 ok\n", "")
}

pub const school_options = "--interval 10m --lesson 40m --dropout 20m --clock 0=2027-02-05T08:00"
pub const school_hours = "--hours 09:00-12:00,13:00-15:00 --days mon-fri"

// What --join does.
import server/scenarios
import ../main { report_of }
import ../runs { Outcome }
import ../samples
import ./logs { line, school_hours, school_log, school_options, session }
import ./reports { cells_after, listed_spells, saved }

with scenarios

test "spells are joined one after another, across at most the time that's given" {
  log = session(1, 120, n => n is 14..=20 | 26..=31 | 34..=40 | 47..=53 | 90..=97)
  report = report_of("--lesson 20s --join 5s", log)
  expect listed_spells(report) == [(14, 40), (47, 53), (90, 97)]
  expect cells_after("Labeled", report) == ["3 in this log (joined from 5)"]
  expect report == saved("joined_in_a_chain")
}

test "the time to join across is rounded up to whole probes" {
  options = "--interval 2s --lesson 40s --dropout 6s --join 5s"
  log = session(1, 100, n => n is 11..=18 | 22..=29 | 34..=41 | 75..=82)
  report = report_of(options, log)

  // Five seconds are three probes, so a gap of three is closed, and one of four isn't.
  expect listed_spells(report) == [(11, 29), (34, 41), (75, 82)]
  expect report == saved("joined_rounding_up")
}

test "spells aren't joined across time off, or hours that are left out" {
  log = session(1, 80, n => n is 11..=18 | 31..=38 | 51..=58).replace("\n45 ok\n", "\n")
  expect listed_spells(report_of("--join 60m", log)) == [(11, 38), (51, 58)]

  // Only Friday morning's two spells have nothing but kept probes between them.
  expected = """
      Labeled         3 in this log (joined from 4)

    Likely bad spells
      Began                    First  Last  Length     Lost
      Fri 2027-02-05 09:00:00      6    23     3 h  5 of 18  may be longer
      Fri 2027-02-05 14:50:00     41    41  10 min   1 of 1  may be longer
      Mon 2027-02-08 09:50:00    443   446  40 min   4 of 4

    """

  expect report_of("{school_options} {school_hours} --join 100h", school_log()).contains(expected)
}

test "nothing is said of joining if no spells were joined" {
  log = session(1, 80, n => n is 11..=18 | 51..=58)
  report = report_of("--lesson 20s --join 30s", log)
  expect cells_after("Labeled", report) == ["2 in this log"]
  expect report == saved("nothing_joined")
}

test "a joined spell counts each loss between its parts once" {
  strays = [8, 27, 62, 98, 120, 139, 163, 215, 236, 251, 277, 290]
  log = session(1, 300, n => strays.has(n) or 41 <= n <= 52 or 73 <= n <= 84 or 181 <= n <= 194)
    .replace("\n62 lost\n", "\n62 lost\n62 lost\n")
    .replace("\n67 ok\n", "\n67 lost\n67 ok\n")
  report = report_of("--lesson 20s --join 30s", log)

  // Each part lost 12 probes, and probe 62 is the only loss between them.
  expect cells_after("41", report) == ["84", "44 s", "25 of 44"]
  expect report == saved("joined_over_a_loss")
}

test "a joined spell that fills the log may be longer, but its parts are still timed" {
  log = session(1, 60, n => n is 1..=9 | 26..=33 | 52..=60)
  report = report_of("--lesson 20s --join 60m", log)
  expect cells_after("1", report) == ["60", "60 s", "26 of 60", "may be longer"]
  expect cells_after("Typical length", report) == ["13 s on average"]
  expect report == saved("joined_end_to_end")
}

test "a joined spell counts once, in the hour of its first probe" {
  options =
    "--interval 1m --lesson 30m --dropout 3m --clock 1=2027-02-01T09:00 --by-hour --join 10m"
  log = session(1, 180, n => n is 48..=55 | 63..=70 | 140..=148)
  report = report_of(options, log)

  // It lasts from 09:47 to 10:09. The cells are its hours' spells and interruptions.
  expect cells_after("09:00", report)[3..5] == ["1", "1"]
  expect cells_after("10:00", report)[3..5] == ["0", "1"]
  expect report == saved("joined_by_hour")
}

// Eleven outages that are far apart, and then three shorter ones that are close together.
fn flapping_log() -> Text {
  session(1, 400, n => {
    n is 11..=18 | 41..=49 | 71..=77 | 101..=110 | 131..=138 | 161..=167
      or n is 191..=199 | 221..=231 | 251..=257 | 281..=288 | 311..=322
      or n is 351..=355 | 360..=364 | 369..=373
  })
}

test "the ten longest spells are picked after joining" {
  report = report_of("--lesson 20s --join 10s", flapping_log())

  // None of the last spell's three parts would be listed by itself.
  expect listed_spells(report).size == 10 and listed_spells(report).last() == (351, 373)
  expect report == saved("joined_ten_longest")
}

test "--all-spells lists the joined spells, and ten or fewer need no short list" {
  full_list = report_of("--join 10s --all-spells", flapping_log())
  expect listed_spells(full_list).size == 12 and listed_spells(full_list).last() == (351, 373)

  // Only the gaps of 22 probes or fewer are closed.
  short_list = report_of("--join 22s", flapping_log())
  expect short_list.contains("  5 in this log (joined from 14)\n\nLikely bad spells\n")
  expect listed_spells(short_list) == [(11, 77), (101, 167), (191, 257), (281, 322), (351, 373)]
}

test "--all-spells lists spells that were joined, and those that time off kept apart" {
  log = session(1, 58, n => n is 11..=18 | 22..=27 | 51..=57) + session(60, 380, n => {
    n is 62..=69 | 101..=110 | 131..=136 | 161..=167 | 191..=199
      or n is 221..=231 | 251..=257 | 281..=288 | 311..=322 | 351..=356
  })

  report = report_of("--lesson 20s --all-spells --join 10s", log)
  expect listed_spells(report).size == 12
  expect listed_spells(report)[..3] == [(11, 27), (51, 57), (62, 69)]
  expect report == saved("joined_all_spells")
}

// All but the count and the list of spells.
fn other_figures(report: Str) -> List<Text> {
  report.split_text("\n\n")
    .filter(section => not section.starts_with("Likely bad spells"))
    .map(section => section.cut_text("  Labeled ").0)
}

test "joining loses no spell, labels no time off, and changes no other figure" (
  stretches: [(Outcome, Bool); 12],
) {
  outcomes = [Outcome.answered] + stretches.flat_map(((outcome, is_long)) => {
    List.filled(if is_long { 12 } else { 5 }, outcome)
  })

  log = samples.probes_of(outcomes).map(probe => line(probe.number, probe.is_lost)).join("")
  plain = report_of("--lesson 20s --all-spells", log)
  joined = report_of("--lesson 20s --all-spells --join 12s", log)
  expect other_figures(joined) == other_figures(plain) and plain.contains("Estimate")

  wholes = listed_spells(joined)
  expect wholes.all(((first, last)) => not outcomes[first..=last].has(:off))
  for (from, to) in listed_spells(plain) {
    expect wholes.count(((first, last)) => first <= from and to <= last) == 1
  }
}

// Which stretches are labeled as spells, and which of those are listed.
import server/scenarios
import ../main { report_of }
import ./logs { bunched_log, scattered_log, session }
import ./reports { listed_spells, saved }

with scenarios

test "a burst is labeled, and scattered loss isn't" {
  spells = """
    Likely bad spells
      First  Last  Length      Lost
        100   111    12 s  12 of 12

    """

  expect report_of("", bunched_log()).contains(spells)
  expect report_of("", scattered_log()).contains("Bad spells\n  None")
}

test "time off in a burst isn't labeled" {
  spells = """
      First  Last  Length    Lost
        100   103     4 s  4 of 4  may be longer
        106   111     6 s  6 of 6  may be longer

    """

  log = bunched_log().replace("104 lost\n105 lost\n", "")
  expect report_of("", log).contains(spells)
}

test "only the ten longest spells are listed, unless all are asked for" {
  // These twelve bursts last from 3 to 14 probes.
  log = session(0, 599, n => 10 <= n % 50 < 13 + n / 50)
  short_list = report_of("", log)
  full_list = report_of("--all-spells", log)
  expect short_list.contains("12 in this log")
  for length in 3..=14 {
    expect short_list.contains(" {length} of {length}\n") == (length > 4)
    expect full_list.contains(" {length} of {length}\n")
  }
}

// Five outages of three probes or more, and five shorter ones, the last of which ends the log.
fn ragged_log() -> Text {
  session(1, 120, n => {
    n is 43..=49 | 54..=59 | 62..=69 | 78..=83 | 99..=101 or n is 39 | 74 | 75 | 91 | 94 | 95 | 120
  })
}

test "a stretch of under three probes isn't a spell, unless it may be longer" {
  report = report_of("--lesson 20s --dropout 5s", ragged_log())
  expect listed_spells(report) == [(43, 49), (54, 59), (62, 69), (78, 83), (99, 101), (120, 120)]
  expect report == saved("ragged_opening") + "\n" + saved("ragged_dropout_5s")
}

test "a stretch that's as long as --dropout is a spell" {
  report = report_of("--lesson 20s --dropout 2s", ragged_log())
  expect listed_spells(report).has((74, 75)) and listed_spells(report).has((94, 95))
  expect report == saved("ragged_opening") + "\n" + saved("ragged_dropout_2s")
}

test "a stretch that's too short for a spell doesn't help to join others" {
  report = report_of("--lesson 20s --join 5s", ragged_log())

  // The stretch from 74 to 75 is within 5 s of the spells on both sides.
  expect listed_spells(report) == [(43, 69), (78, 83), (99, 101), (120, 120)]
  expect report == saved("ragged_opening") + "\n" + saved("ragged_joined")
}

test "a stretch that's too short for a spell only adds losses to its hour" {
  text = report_of("--clock 1=2027-02-01T09:00 --by-hour", ragged_log())
  expect text.contains("  09:00     120    37  30.83%       6              5 ")
}

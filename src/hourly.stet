// Counts what the log shows in each hour of the day, with all dates together.
import ./clock { LogClock }
import ./lesson { Lesson }
import ./probes { Probe, is_rising }
import ./runs
import ./spells { Spell }

// A count for each hour of the day, from 00:00 up.
pub type Tally = [Int; 24]

pub data Hourly {
  probes: Tally,
  lost: Tally,
  spells: Tally,
  interruptions: Tally,
  lessons: Tally,
  uninterrupted_lessons: Tally,
}

// Everything counts in the hour of its first probe.
pub fn of(lines: [Probe], labeled: [Spell], lesson: Lesson, clock: LogClock) -> Hourly {
  require not lines.is_empty()

  merged = probes.merge(lines)
  trials = lessons_on_the_hour(merged, lesson, clock)
  Hourly {
    probes: tally(merged.map(probe => probe.number), clock),
    lost: tally(merged.filter(probe => probe.is_lost).map(probe => probe.number), clock),
    spells: tally(labeled.map(spell => spell.first), clock),
    interruptions: tally(interruption_starts(merged, lesson.dropout), clock),
    lessons: tally(trials.map(trial => trial.first), clock),
    uninterrupted_lessons: tally(
      trials.filter(trial => not trial.is_interrupted).map(trial => trial.first),
      clock,
    ),
  }
}

// Counts these probe numbers by the hour in which they were due.
fn tally(numbers: [Int], clock: LogClock) -> Tally {
  var counts = [0; 24]
  for number in numbers { counts[clock.hour(number)] += 1 }
  counts
}

// The first probe of each run of loss that's long enough to interrupt a lesson.
fn interruption_starts(log: [Probe], dropout: Int) -> List<Int> {
  require not log.is_empty()
  proved require is_rising(log)

  var starts = List<Int>(), before_run = log[0].number - 1
  for run in runs.of(log) {
    if run.outcome == :lost and run.length >= dropout { starts.push(before_run + 1) }
    before_run += run.length
  }

  starts
}

// A lesson that starts at the probe numbered `first`.
data Trial { first: Int, is_interrupted: Bool }

// The lessons that start with an hour, and have all their probes in the log. They may overlap, so
// this makes one pass, and judges each lesson at its last probe.
fn lessons_on_the_hour(log: [Probe], lesson: Lesson, clock: LogClock) -> List<Trial> {
  proved require is_rising(log)

  // `latest_dropout` is the position at which the latest `lesson.dropout` losses in a row began.
  // Those may span time off, but then they aren't inside any lesson that counts.
  var trials = List<Trial>(), lost_in_a_row = 0, latest_dropout = -1
  for at, probe in log {
    lost_in_a_row = if probe.is_lost { lost_in_a_row + 1 } else { 0 }
    if lost_in_a_row >= lesson.dropout { latest_dropout = at + 1 - lesson.dropout }

    start = at + 1 - lesson.length
    if start < 0 { continue }

    first = log[start].number
    if probe.number - first == lesson.length - 1 and clock.is_first_of_hour(first) {
      trials.push(Trial { first, is_interrupted: latest_dropout >= start })
    }
  }

  trials
}

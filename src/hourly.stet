// Counts what the log shows in each hour of the day, with all dates together.
import ./clock { LogClock }
import ./lesson { Lesson }
import ./merged_log { MergedLog }
import ./probes { Number, Probe, is_rising }
import ./runs
import ./spells { Spell }

// A count for each hour of the day, from 00:00 up.
pub type Tally = [Int; 24]

pub data Hourly {
  probes: Tally,
  lost: Tally,
  spells: Tally,
  interruptions: Tally,
  lessons: Tally,
  uninterrupted_lessons: Tally,
}

// Everything counts in the hour of its first probe.
pub fn of(log: MergedLog, after_joining: [Spell], lesson: Lesson, clock: LogClock) -> Hourly {
  claim every hour in 0..24 {
    result.probes[hour] == log.probes.count(probe => clock.hour(probe.number) == hour)
      and result.lost[hour]
        == log.probes.count(probe => probe.is_lost and clock.hour(probe.number) == hour)
  }

  claim result.probes.sum() == log.probes.size
  claim result.lost.sum() == log.probes.count(probe => probe.is_lost)
  claim result.spells.sum() == after_joining.size
  claim result.interruptions.sum() == lesson.interruptions_in(runs.of(log.probes))

  trials = lessons_on_the_hour(log.probes, lesson, clock)
  Hourly {
    probes: tally(log.probes.map(probe => probe.number), clock),
    lost: tally(log.probes.filter(probe => probe.is_lost).map(probe => probe.number), clock),
    spells: tally(after_joining.map(spell => spell.first), clock),
    interruptions: tally(interruption_starts(log.probes, lesson), clock),
    lessons: tally(trials.map(trial => trial.first), clock),
    uninterrupted_lessons: tally(
      trials.filter(trial => not trial.is_interrupted).map(trial => trial.first),
      clock,
    ),
  }
}

// Counts these probe numbers by the hour in which they were due.
fn tally(numbers: [Number], clock: LogClock) -> Tally {
  claim result.sum() == numbers.size
  claim every hour in 0..24 {
    result[hour] == numbers.count(number => clock.hour(number) == hour)
  }

  var counts = [0; 24]
  for number in numbers { counts[clock.hour(number)] += 1 }
  counts
}

// The first probe of each run of loss that's long enough to interrupt a lesson.
fn interruption_starts(probes: [Probe], lesson: Lesson) -> List<Number> {
  require not probes.is_empty()
  proved require is_rising(probes)
  claim result.size == lesson.interruptions_in(runs.of(probes))

  var starts = List<Number>(), before_run = probes[0].number - 1
  for run in runs.of(probes) {
    if run.outcome == :lost and run.length >= lesson.dropout { starts.push(before_run + 1) }
    before_run += run.length
  }

  starts
}

// A lesson that starts at the probe numbered `first`.
data Trial { first: Number, is_interrupted: Bool }

// The lesson starts with an hour, has no probe missing, and is interrupted just if there's a whole
// dropout inside it.
spec fn is_true_to(probes: [Probe], trial: Trial, lesson: Lesson, clock: LogClock) -> Bool {
  clock.is_first_of_hour(trial.first) and any start in 0..=probes.size - lesson.length {
    is_numbered_from(trial.first, probes, start, lesson.length)
      and trial.is_interrupted == has_dropout_from(probes, start, lesson)
  }
}

spec fn is_numbered_from(first: Int, probes: [Probe], start: Int, count: Int) -> Bool {
  0 <= start <= probes.size - count
    and every at in start..start + count { probes[at].number == first + at - start }
}

spec fn has_dropout_from(probes: [Probe], start: Int, lesson: Lesson) -> Bool {
  any at in start..=start + lesson.length - lesson.dropout { are_lost(probes, at, lesson.dropout) }
}

spec fn are_lost(probes: [Probe], start: Int, count: Int) -> Bool {
  0 <= start <= probes.size - count and every at in start..start + count { probes[at].is_lost }
}

// The lessons that start with an hour, and have all their probes in the log. They may overlap, so
// this makes one pass, and judges each lesson at its last probe.
fn lessons_on_the_hour(probes: [Probe], lesson: Lesson, clock: LogClock) -> List<Trial> {
  proved require is_rising(probes)

  claim every trial in result { is_true_to(probes, trial, lesson, clock) }

  // `latest_dropout` is the position at which the latest `lesson.dropout` losses in a row began.
  // Those may span time off, but then they aren't inside any lesson that counts.
  var trials = List<Trial>(), lost_in_a_row = 0, latest_dropout = -1
  for at, probe in probes {
    invariant 0 <= lost_in_a_row <= at and are_lost(probes, at - lost_in_a_row, lost_in_a_row)
    invariant lost_in_a_row == at or not probes[at - lost_in_a_row - 1].is_lost
    invariant latest_dropout == -1
      or (latest_dropout <= at - lesson.dropout
        and are_lost(probes, latest_dropout, lesson.dropout))
    invariant every later in latest_dropout + 1..=at - lesson.dropout {
      not are_lost(probes, later, lesson.dropout)
    }

    lost_in_a_row = if probe.is_lost { lost_in_a_row + 1 } else { 0 }
    if lost_in_a_row >= lesson.dropout { latest_dropout = at + 1 - lesson.dropout }

    start = at + 1 - lesson.length
    if start < 0 { continue }

    first = probes[start].number
    if probe.number - first == lesson.length - 1 and clock.is_first_of_hour(first) {
      prove every inside in start..=at { probes[inside].number == first + inside - start } by {
        numbers_outpace_positions(probes, start, inside)
      }

      prove is_numbered_from(first, probes, start, lesson.length)
      trials.push(Trial { first, is_interrupted: latest_dropout >= start })
    }
  }

  trials
}

proof fn numbers_outpace_positions(probes: [Probe], from: Int, to: Int) {
  require is_rising(probes), 0 <= from <= to < probes.size
  claim probes[to].number - probes[from].number >= to - from

  if from < to { numbers_outpace_positions(probes, from, to - 1) }
}

// Counts what the log shows in each hour of the day, with all dates together.
import ./clock { LogClock }
import ./lesson { Lesson }
import ./probes { Number, Probe, is_rising }
import ./runs
import ./spells { Spell }

// A count for each hour of the day, from 00:00 up.
pub type Tally = [Int; 24]

pub data Hourly {
  probes: Tally,
  lost: Tally,
  spells: Tally,
  interruptions: Tally,
  lessons: Tally,
  uninterrupted_lessons: Tally,
}

// Everything counts in the hour of its first probe.
pub fn of(lines: [Probe], labeled: [Spell], lesson: Lesson, clock: LogClock) -> Hourly {
  require not lines.is_empty()

  spec once_each = probes.merge(lines)
  claim every hour in 0..24 {
    result.probes[hour] == once_each.count(probe => clock.hour(probe.number) == hour)
      and result.lost[hour]
        == once_each.count(probe => probe.is_lost and clock.hour(probe.number) == hour)
  }

  claim result.probes.sum() == once_each.size
  claim result.lost.sum() == once_each.count(probe => probe.is_lost)
  claim result.spells.sum() == labeled.size
  claim result.interruptions.sum() == lesson.interruptions_in(runs.of(once_each))

  merged = probes.merge(lines)
  trials = lessons_on_the_hour(merged, lesson, clock)
  Hourly {
    probes: tally(merged.map(probe => probe.number), clock),
    lost: tally(merged.filter(probe => probe.is_lost).map(probe => probe.number), clock),
    spells: tally(labeled.map(spell => spell.first), clock),
    interruptions: tally(interruption_starts(merged, lesson), clock),
    lessons: tally(trials.map(trial => trial.first), clock),
    uninterrupted_lessons: tally(
      trials.filter(trial => not trial.is_interrupted).map(trial => trial.first),
      clock,
    ),
  }
}

// Counts these probe numbers by the hour in which they were due.
fn tally(numbers: [Number], clock: LogClock) -> Tally {
  claim result.sum() == numbers.size
  claim every hour in 0..24 {
    result[hour] == numbers.count(number => clock.hour(number) == hour)
  }

  var counts = [0; 24]
  for number in numbers { counts[clock.hour(number)] += 1 }
  counts
}

// The first probe of each run of loss that's long enough to interrupt a lesson.
fn interruption_starts(log: [Probe], lesson: Lesson) -> List<Number> {
  require not log.is_empty()
  proved require is_rising(log)
  claim result.size == lesson.interruptions_in(runs.of(log))

  var starts = List<Number>(), before_run = log[0].number - 1
  for run in runs.of(log) {
    if run.outcome == :lost and run.length >= lesson.dropout { starts.push(before_run + 1) }
    before_run += run.length
  }

  starts
}

// A lesson that starts at the probe numbered `first`.
data Trial { first: Number, is_interrupted: Bool }

// The lesson starts with an hour, has no probe missing, and is interrupted just if there's a whole
// dropout inside it.
spec fn is_true_to(log: [Probe], trial: Trial, lesson: Lesson, clock: LogClock) -> Bool {
  clock.is_first_of_hour(trial.first) and any start in 0..=log.size - lesson.length {
    is_numbered_from(trial.first, log, start, lesson.length)
      and trial.is_interrupted == has_dropout_from(log, start, lesson)
  }
}

spec fn is_numbered_from(first: Int, log: [Probe], start: Int, count: Int) -> Bool {
  0 <= start <= log.size - count
    and every at in start..start + count { log[at].number == first + at - start }
}

spec fn has_dropout_from(log: [Probe], start: Int, lesson: Lesson) -> Bool {
  any at in start..=start + lesson.length - lesson.dropout { are_lost(log, at, lesson.dropout) }
}

spec fn are_lost(log: [Probe], start: Int, count: Int) -> Bool {
  0 <= start <= log.size - count and every at in start..start + count { log[at].is_lost }
}

// The lessons that start with an hour, and have all their probes in the log. They may overlap, so
// this makes one pass, and judges each lesson at its last probe.
fn lessons_on_the_hour(log: [Probe], lesson: Lesson, clock: LogClock) -> List<Trial> {
  proved require is_rising(log)

  claim every trial in result { is_true_to(log, trial, lesson, clock) }

  // `latest_dropout` is the position at which the latest `lesson.dropout` losses in a row began.
  // Those may span time off, but then they aren't inside any lesson that counts.
  var trials = List<Trial>(), lost_in_a_row = 0, latest_dropout = -1
  for at, probe in log {
    invariant 0 <= lost_in_a_row <= at and are_lost(log, at - lost_in_a_row, lost_in_a_row)
    invariant lost_in_a_row == at or not log[at - lost_in_a_row - 1].is_lost
    invariant latest_dropout == -1
      or (latest_dropout <= at - lesson.dropout and are_lost(log, latest_dropout, lesson.dropout))
    invariant every later in latest_dropout + 1..=at - lesson.dropout {
      not are_lost(log, later, lesson.dropout)
    }

    lost_in_a_row = if probe.is_lost { lost_in_a_row + 1 } else { 0 }
    if lost_in_a_row >= lesson.dropout { latest_dropout = at + 1 - lesson.dropout }

    start = at + 1 - lesson.length
    if start < 0 { continue }

    first = log[start].number
    if probe.number - first == lesson.length - 1 and clock.is_first_of_hour(first) {
      prove every inside in start..=at { log[inside].number == first + inside - start } by {
        numbers_outpace_positions(log, start, inside)
      }

      prove is_numbered_from(first, log, start, lesson.length)
      trials.push(Trial { first, is_interrupted: latest_dropout >= start })
    }
  }

  trials
}

proof fn numbers_outpace_positions(log: [Probe], from: Int, to: Int) {
  require is_rising(log), 0 <= from <= to < log.size
  claim log[to].number - log[from].number >= to - from

  if from < to { numbers_outpace_positions(log, from, to - 1) }
}

import time
import ./clock { Anchor }
import ./findings
import ./probes { Line }
import ./runs { Outcome }
import ./samples { has_dropout }

type Few = Int where 1 <= it <= 6

// Tries the rules on one probe number at a time. Probe number i had outcomes[i].
fn plain_hourly(
  outcomes: [Outcome],
  after_joining: [Spell],
  lesson: Lesson,
  clock: LogClock,
) -> Hourly {
  zeros = [0; 24]
  var hours = Hourly {
    probes: zeros,
    lost: zeros,
    spells: zeros,
    interruptions: zeros,
    lessons: zeros,
    uninterrupted_lessons: zeros,
  }

  for number, outcome in outcomes {
    due = clock.anchor.due + (number - clock.anchor.number) * clock.interval
    hour = time.time_of_day(due).hour
    if outcome != :off { hours.probes[hour] += 1 }
    if outcome == :lost { hours.lost[hour] += 1 }
    hours.spells[hour] += after_joining.count(spell => spell.first == number)

    follows_loss = outcomes.get(number - 1) == :lost
    next = outcomes[number..].first_items(lesson.dropout)
    if not follows_loss and has_dropout(next, lesson.dropout) { hours.interruptions[hour] += 1 }

    window = outcomes[number..].first_items(lesson.length)
    is_first = (due - clock.interval).round_down(1h) != due.round_down(1h)
    if is_first and window.size == lesson.length and not window.has(:off) {
      hours.lessons[hour] += 1
      if not has_dropout(window, lesson.dropout) { hours.uninterrupted_lessons[hour] += 1 }
    }
  }

  hours
}

test "each hour's counts are those that a plain version gives" (
  stretches: [(Outcome, Few); 20],
  length: Few,
  dropout: Few,
  seconds: u16,
) {
  outcomes = stretches.flat_map(((outcome, count)) => List.filled(count, outcome)) + [Outcome.lost]
  lines = samples.lines_of(samples.probes_of(outcomes))
  bad = spells.bad_stretches(samples.bursty, probes.merge(lines))
  lesson = Lesson { length, dropout }
  anchor = Anchor { number: 9, due: Moment.from_seconds(1_801_440_000 + Int(seconds)) }
  for interval in [7m, 20m, 1h, 150m, 24h] {
    clock = LogClock { anchor, interval }
    expect of(merged_log.of(lines.reversed() + lines), bad, lesson, clock)
      == plain_hourly(outcomes, bad, lesson, clock)
  }
}

test "the hours add up to the report's own totals" {
  lines = samples.lines_of(samples.played_probes(samples.stormy, 10_000, 4))
  log = merged_log.of(lines.filter(line => line.number % 100 < 90))
  found = findings.of(log, Lesson { length: 45, dropout: 3 })
  hours = of(log, found.labeled, found.lesson, samples.clock_at("0=2027-02-01T09:00", 1m))
  expect hours.probes.sum() == found.counts.probes and hours.lost.sum() == found.counts.lost
  expect hours.spells.sum() == found.labeled.size and found.labeled.size > 0
  expect hours.interruptions.sum() == found.record.interruptions
}

test "a log that begins partway through an hour has no lesson there, however it's numbered" {
  first = each(0, 1, Int.max_value() - 5)
  lines = List.filled_by(6, at => Line { number: first + at, is_lost: at == 5 })
  clock = samples.clock_at("{first}=2027-02-01T09:30", 10m)
  hours = of(merged_log.of(lines), [], Lesson { length: 3, dropout: 1 }, clock)
  expect hours.lessons[9] == 0 and hours.lessons[10] == 1
  expect hours.interruptions[10] == 1 and hours.uninterrupted_lessons[10] == 0
}

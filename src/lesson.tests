import ./model { State }
import ./runs { Outcome }
import ./samples { has_dropout }

test probes_in {
  3s, 1s    => 3
  3s, 2s    => 2
  3s, 10s   => 1
  45m, 20ms => 135_000
}

type Few = Int where 1 <= it <= 5

fn chance_of(link: Model, outcomes: [Outcome]) -> F64 {
  var total = 0.0
  samples.each_path(link, outcomes, (_, chance) => total += chance)
  total
}

test "a short lesson's chance is the sum over every way that it could go well" (
  seed: Int,
  length: Few,
  dropout: Few,
) {
  link = samples.random_model(seed)
  var expected = 0.0
  for code in 0..1 << length {
    outcomes =
      List.filled_by(length, at => if (code >> at) % 2 == 1 { Outcome.lost } else { :answered })
    if not has_dropout(outcomes, dropout) { expected += chance_of(link, outcomes) }
  }

  expect Lesson { length, dropout }.chance_uninterrupted(link).is_near(expected, 1e-12)
}

// Keeps the chance of each state and each count of losses in a row. Unlike the real code, it never
// subtracts, so it can't lose accuracy over a long lesson.
fn plain_chance_uninterrupted(lesson: Lesson, link: Model) -> F64 {
  nothing = List.filled(lesson.dropout, [0.0; matrix.size])
  var by_streak = copy nothing
  by_streak[0] = link.shares()
  for _ in 0..lesson.length {
    var next = copy nothing
    for streak, chances in by_streak {
      for from, state in link.states {
        for to, move in state.moves {
          loss = link.states[to].loss
          next[0][to] += chances[from] * move * (1.0 - loss)
          if streak + 1 < lesson.dropout { next[streak + 1][to] += chances[from] * move * loss }
        }
      }
    }

    by_streak = next
  }

  by_streak.sum(chances => chances.sum())
}

// A fit comes this close to certainty when a log has nothing but long, clean outages.
const up_or_down = Model {
  states: [
    State { loss: 1e-12, moves: [1.0 - 1e-5, 1e-5] },
    State { loss: 1.0 - 1e-12, moves: [1e-4, 1.0 - 1e-4] },
  ],
}

test "a full-length lesson's chance is what a plain version gives" {
  link = each(samples.steady, samples.bursty, samples.stormy, up_or_down)
  lesson = Lesson { length: each(2700, 13_500), dropout: each(1, 3, 15) }
  expect lesson.chance_uninterrupted(link).is_near(plain_chance_uninterrupted(lesson, link), 1e-10)
}

test "interruptions come at the rate of a reply followed by a dropout" (seed: Int, dropout: Few) {
  link = samples.random_model(seed)
  expected = chance_of(link, [Outcome.answered] + List.filled(dropout, Outcome.lost))
  expect Lesson { length: 9, dropout }.interruptions_per_probe(link).is_near(expected, 1e-12)
}

test "the estimates match a long run of the link" {
  link = each(samples.steady, samples.bursty, samples.stormy)
  lesson = Lesson { length: 200, dropout: 2 }
  record = lesson.record_in(runs.of(samples.played_probes(link, 400_000, 7)))
  expect record.lessons == 2000

  // Each tolerance is over three standard errors.
  expect lesson.chance_uninterrupted(link).is_near(F64(record.uninterrupted_lessons) / 2000.0, 0.04)
  expect (400_000.0 * lesson.interruptions_per_probe(link) / F64(record.interruptions)).is_near(
    1.0,
    0.25,
  )
}

test "a long lesson stays accurate when its chance is near an end" {
  lesson = Lesson { length: 135_000, dropout: 150 }
  expect lesson.chance_uninterrupted(samples.steady).is_near(1.0, 1e-9)
  expect Lesson { ..lesson, dropout: 3 }.chance_uninterrupted(samples.stormy).is_near(0.0, 1e-9)
  for loss in [0.0, 1.0] {
    expect lesson.chance_uninterrupted(Model { states: [State { loss, moves: [1.0] }] })
      == 1.0 - loss
  }
}

test "the record has the whole lessons in each stretch that was logged" (
  outcomes: List<Outcome>,
  length: Few,
  dropout: Few,
) {
  var expected = Record { interruptions: 0, lessons: 0, uninterrupted_lessons: 0 }
  for stretch in outcomes.split_where(outcome => outcome == :off) {
    for losses in stretch.split_where(outcome => outcome == :answered) {
      if losses.size >= dropout { expected.interruptions += 1 }
    }

    for window in stretch.chunks(length) {
      if window.size < length { continue }
      expected.lessons += 1
      if not has_dropout(window, dropout) { expected.uninterrupted_lessons += 1 }
    }
  }

  expect Lesson { length, dropout }.record_in(runs.of(samples.probes_of(outcomes))) == expected
}

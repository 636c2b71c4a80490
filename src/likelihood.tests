import random
import ./model { State }
import ./samples

test "a short log's chance is the sum over every path" (seed: Int, middle: [Outcome; 4]) {
  link = samples.random_model(seed)
  outcomes: List<Outcome> = [Outcome.lost] + copy middle[..] + [Outcome.answered]
  var expected = 0.0
  samples.each_path(link, outcomes, (_, chance) => expected += chance)

  in_runs = runs.of(samples.probes_of(outcomes))
  expect plan(in_runs).log_likelihood(link).is_near(expected.ln(), 1e-10)
}

fn probe_by_probe(link: Model, outcomes: [Outcome]) -> F64 {
  var chances = link.shares(), log_likelihood = 0.0
  for batch in outcomes.chunks(256) {
    // Adding each probe straight to a large total would gather too much rounding error.
    var subtotal = 0.0
    for outcome in batch {
      chances = link.step(outcome).forward(chances)
      subtotal += chances.sum().ln()
      chances = matrix.normalized(chances)
    }

    log_likelihood += subtotal
  }

  log_likelihood
}

test "a long log's chance is what one probe at a time gives" (
  seed: Int,
  drawn: List<(Outcome, u8)>,
) {
  link = samples.random_model(seed)
  in_runs = drawn.map(((outcome, more)) => Run { outcome, length: Int(more) + 1 })
  outcomes = in_runs.flat_map(run => List.filled(run.length, run.outcome))
  expect plan(in_runs).log_likelihood(link).is_near(probe_by_probe(link, outcomes), 1e-7)
}

// The drawn logs above are too short to have their runs paired.
test "a log of many scattered runs has the chance that one probe at a time gives" {
  seed = each(0..8)
  var rng = random.new(seed)
  outcomes = List.filled_by(50_000, _ => Outcome.all[rng.below(3)])
  link = samples.random_model(seed)
  in_runs = runs.of(samples.probes_of(outcomes))
  expect 1024 < plan(in_runs).factors.size < in_runs.size
  expect plan(in_runs).log_likelihood(link).is_near(probe_by_probe(link, outcomes), 1e-6)
}

test "a long time off is no evidence, and makes the two sides independent" (seed: Int) {
  link = samples.random_model(seed)
  before = Run { outcome: :lost, length: 5 }
  gap = Run { outcome: :off, length: each(10_000, Int.max_value()) }
  after = Run { outcome: :answered, length: 9 }
  apart = plan([before]).log_likelihood(link) + plan([after]).log_likelihood(link)
  expect plan([before, gap, after]).log_likelihood(link).is_near(apart, 1e-10)
}

test "a billion probes don't underflow" {
  link = Model { states: [State { loss: 0.5, moves: [1.0] }] }
  planned = plan([Run { outcome: :answered, length: 1_000_000_000 }])
  expect planned.log_likelihood(link).is_near(1e9 * 0.5.ln(), 1e-3)
}

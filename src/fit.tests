import ./probes { Probe }
import ./runs { Outcome, Run }
import ./samples { fits_of, plan_of }

test "the slope is what a small move shows" (seed: Int, drawn: List<(Outcome, u8)>) {
  var pieces = drawn.map(((outcome, more)) => Run { outcome, length: Int(more) + 1 })
  pieces.insert(pieces.size / 2, Run { outcome: :off, length: each(1, Int.max_value()) })
  plan = likelihood.plan(pieces)
  at = coordinates_of(samples.random_model(seed))
  for i, slope in survey(plan, at).slope {
    var above = copy at, below = copy at
    above[i] += 1e-5
    below[i] -= 1e-5
    rise = plan.log_likelihood(model_at(above)) - plan.log_likelihood(model_at(below))
    expect slope.is_near(rise / 2e-5, 1e-4)
  }
}

test "a fit is at least as likely as the model that made the log" {
  truth = each(samples.steady, samples.bursty, samples.stormy)
  probes = samples.played_probes(truth, 20_000, each(1, 2))
  found = fits_of(probes)[truth.states.size - 1]
  expect found.log_likelihood >= plan_of(probes).log_likelihood(truth)
  expect found.log_likelihood.is_near(plan_of(probes).log_likelihood(found.link), 1e-6)
}

// Loss only doubles in these fades, which last for over an hour.
const slow_fades = Model {
  states: [
    State { loss: 0.02, moves: [0.9998, 0.0002] },
    State { loss: 0.04, moves: [0.0002, 0.9998] },
  ],
}

// The dropouts only come during a fade, so it's the bad state that has to be split in two.
const dropouts_in_fades = Model {
  states: [
    State { loss: 0.002, moves: [0.999, 0.001, 0.0] },
    State { loss: 0.3, moves: [0.002, 0.988, 0.01] },
    State { loss: 0.9, moves: [0.0, 0.1, 0.9] },
  ],
}

test "the starting points reach slow fades, and dropouts inside fades" {
  truth = each(slow_fades, dropouts_in_fades)
  probes = samples.played_probes(truth, 15_000, each(1, 2, 3, 4))
  expect fits_of(probes)[truth.states.size - 1].log_likelihood
    >= plan_of(probes).log_likelihood(truth)
}

test "a bursty link's rates are recovered, even from a log that's full of holes" {
  period = each(100_000, 1000, 3)
  probes = samples.played_probes(samples.bursty, 100_000, 3)
    .filter(probe => probe.number % period < 2 * period / 3)

  [good, bad] = fits_of(probes)[1].link.states else panic("that fit has two states")
  expect good.loss.is_near(0.004, 0.001)
  expect good.moves[1].is_near(0.002, 0.0005)
  expect bad.loss.is_near(0.8, 0.04)
  expect bad.moves[0].is_near(0.1, 0.025)
}

test "a log with one outcome only has the independent fit" {
  is_lost = each(false, true)
  fits = fits_of([Probe { number: 1, is_lost }, Probe { number: 9, is_lost }])
  expect fits.size == 1
  expect fits[0].log_likelihood.is_near(0.0, 1e-12)
}

// Which states are bad goes by their order.
test "a fit has its states in order of loss, wherever the climb began" (seed: Int) {
  plan = plan_of(samples.played_probes(samples.bursty, 1000, 3))
  peak = refine(plan, samples.random_model(seed))
  for found in [peak, held_to_logged_time(plan, samples.random_model(seed))] {
    expect found.link.states.map(state => state.loss).is_sorted()
    expect found.log_likelihood.is_near(plan.log_likelihood(found.link), 1e-6)
  }
}

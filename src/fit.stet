// Finds the model of each size that makes a log most likely, and holds it to the logged time.
//
// A model of n states is a point with n * n coordinates, each the logarithm of some odds. At row i
// and column j are the odds of moving from state i to j against staying, and where i is j, the odds
// of losing a probe there. So every point is a valid model, and a climb can go anywhere.
import parallel
import ./climb { Point }
import ./likelihood { Plan }
import ./matrix { Matrix, Vector }
import ./model { Model, State }
import ./odds { chance_of, log_odds_of, max_log_odds, odds_of }
import ./runs { Outcome }
import ./starts

// The states are in order of their loss, lowest first.
pub data Fit { link: Model, log_likelihood: F64 }

// This is far less log-likelihood than could matter to a choice between models.
const tolerance = 1e-4

// Returns the best model that's found with one state, with two and with three.
pub fn each_size(plan: Plan, loss: F64) -> List<Fit> {
  claim result.size > 0 and result[0].link.states.size == 1
  claim identical(result[0].link.states[0].loss, loss)
  claim result.size == if loss == 0.0 or loss == 1.0 { 1 } else { 3 }

  // No model can win on a likelihood that isn't its own.
  claim every fit in result { identical(fit.log_likelihood, plan.log_likelihood(fit.link)) }

  independent = Model { states: [State { loss, moves: [1.0] }] }
  var fits: List<Fit> = [
    Fit { link: independent, log_likelihood: plan.log_likelihood(independent) },
  ]

  // If every probe had the same outcome, one state explains the log perfectly.
  if loss == 0.0 or loss == 1.0 { return fits }

  var parent = independent
  while fits.size < matrix.size {
    peaks = parallel.map(starts.with_one_more_state(parent), start => refine(plan, start))
    fits.push(likeliest(parallel.map(peaks, peak => held_to_logged_time(plan, peak.link))))
    parent = likeliest(peaks).link
  }

  fits
}

fn likeliest(fits: [Fit]) -> Fit {
  fits.max_by(fit => fit.log_likelihood) else panic("there's always a start")
}

fn refine(plan: Plan, start: Model) -> Fit {
  peak = climb.to_peak(coordinates_of(start), tolerance, at => survey(plan, at))
  Fit { link: model_at(peak.at).sorted_by_loss(), log_likelihood: peak.height }
}

// If losses touch time off or an end of the log, the likeliest model explains them by long bad
// spells that were mostly unseen, and so counts time off as loss. This resizes its stays to give
// each state just its share of the logged probes, in whichever of a few ways is likeliest.
fn held_to_logged_time(plan: Plan, link: Model) -> Fit {
  claim identical(result.log_likelihood, plan.log_likelihood(result.link))

  tally = tally_of(plan, link)
  states = List.filled_by(link.states.size, i => i)
  var ways: List<Model> = [
    // The link changes state as often as it did.
    resized(link, tally, _ => states),

    // Or two states keep their stays, however much time a third gains or gives up.
    resized(link, tally, route => route),
  ]

  // Or that third keeps its stay too, and just gets rarer, if nobody saw it begin or end.
  if states.filter(i => tally.moves_seen[i] < 0.5) is [unseen] {
    ways.push(resized(link, tally, route => if route.has(unseen) { [unseen] } else { route }))
  }

  likeliest(ways.map(held => Fit { link: held, log_likelihood: plan.log_likelihood(held) }))
}

// Gives each state the probes and losses that it has in the tally. Each round trip keeps how often
// it's made for each probe in some of the states, which `paced_by` picks from its route.
fn resized(link: Model, tally: Tally, paced_by: fn([Int]) -> List<Int>) -> Model {
  size = link.states.size
  shares = link.shares()
  Tally { lost, logged, .. } = tally

  // How many times the link would move from state i to another, j, in the time that was logged.
  var exits = List.filled(size, List.filled(size, 0.0))
  for trip in link.round_trips() {
    pacers = paced_by(trip.route)
    count = trip.rate / pacers.sum(i => shares[i]) * pacers.sum(i => logged[i])
    for (i, j) in trip.legs() { exits[i][j] += count }
  }

  // A stay takes at least one probe. If a state has no room for its stays, every move gets rarer.
  var pace = 1.0
  for i in 0..size {
    pace = min(pace, chance_of(max_log_odds) * logged[i] / exits[i].sum())
  }

  states = List.filled_by(size, i => {
    var moves = exits[i].map(count => pace * count / logged[i])
    moves[i] = 1.0 - moves.sum()
    loss = (lost[i] / logged[i]).clamp(chance_of(-max_log_odds), chance_of(max_log_odds))
    State { loss, moves }
  })

  Model { states }.sorted_by_loss()
}

// Given the log, how many of each move the link is expected to have made, and how many probes are
// expected to have been lost and logged in each state. `moves_seen` counts the moves into or out
// of each state that were made at a logged probe.
data Tally { log_likelihood: F64, moves: Matrix, lost: Vector, logged: Vector, moves_seen: Vector }

fn tally_of(plan: Plan, link: Model) -> Tally {
  size = link.states.size
  slopes = plan.slopes(link)

  // An entry of a step, times the slope by it, is how often the link is expected to have taken it.
  var moves = matrix.zero(), lost = [0.0; matrix.size], logged = [0.0; matrix.size]
  var moves_seen = [0.0; matrix.size]
  for outcome in Outcome.all {
    step = link.step(outcome)
    for i in 0..size {
      for j in 0..size {
        taken = step.rows[i][j] * slopes.by_step[Int(outcome)].rows[i][j]
        moves.rows[i][j] += taken
        if outcome == :lost { lost[j] += taken }
        if outcome != :off { logged[j] += taken }
        if outcome != :off and i != j {
          moves_seen[i] += taken
          moves_seen[j] += taken
        }
      }
    }
  }

  Tally { log_likelihood: slopes.log_likelihood, moves, lost, logged, moves_seen }
}

fn survey(plan: Plan, at: [F64]) -> Point {
  link = model_at(at)
  Tally { log_likelihood, moves, lost, logged, .. } = tally_of(plan, link)

  // The slope by some log odds is how often that thing happened, less how often it was due to.
  var slope = List<F64>()
  for i, state in link.states {
    for j, chance in state.moves {
      slope.push(
        if i == j {
          lost[i] - state.loss * logged[i]
        } else {
          moves.rows[i][j] - chance * moves.rows[i].sum()
        }
      )
    }
  }

  Point { at, height: log_likelihood, slope }
}

fn coordinates_of(link: Model) -> List<F64> {
  var at = List<F64>()
  for i, state in link.states {
    for j, chance in state.moves {
      at.push(if i == j { log_odds_of(state.loss) } else { (chance / state.moves[i]).ln() })
    }
  }

  at
}

fn model_at(at: [F64]) -> Model {
  size = at.size.isqrt()
  states = List.filled_by(size, i => {
    row = at[i * size..(i + 1) * size]
    odds = List.filled_by(size, j => if i == j { 1.0 } else { odds_of(row[j]) })
    State { loss: chance_of(row[i]), moves: odds.map(each => each / odds.sum()) }
  })

  Model { states }
}

// Climbs to the model of each size that makes a log most likely. The climbs begin at the models of
// starts.stet, and logged_time.stet then corrects each peak for time off.
//
// A model of n states is a point with n * n coordinates, each the logarithm of some odds. At row i
// and column j are the odds of moving from state i to j against staying, and where i is j, the odds
// of losing a probe there. So every point is a valid model, and a climb can go anywhere.
import parallel
import ./climb { Point }
import ./expected_counts { ExpectedCounts }
import ./likelihood { Plan }
import ./logged_time
import ./matrix
import ./model { Model, State }
import ./odds { chance_of, log_odds_of, odds_of }
import ./starts

// The states are in order of their loss, lowest first.
pub data Fit { link: Model, log_likelihood: F64 }

// This is far less log-likelihood than could matter to a choice between models.
const tolerance = 1e-4

// Returns the best model that's found with one state, with two and with three.
pub fn each_size(plan: Plan, loss: F64) -> List<Fit> {
  claim result.size > 0 and result[0].link.states.size == 1
  claim identical(result[0].link.states[0].loss, loss)
  claim result.size == if loss == 0.0 or loss == 1.0 { 1 } else { 3 }

  // No model can win on a likelihood that isn't its own.
  claim every fit in result { identical(fit.log_likelihood, plan.log_likelihood(fit.link)) }

  independent = Model { states: [State { loss, moves: [1.0] }] }
  var fits: List<Fit> = [
    Fit { link: independent, log_likelihood: plan.log_likelihood(independent) },
  ]

  // If every probe had the same outcome, one state explains the log perfectly.
  if loss == 0.0 or loss == 1.0 { return fits }

  var parent = independent
  while fits.size < matrix.size {
    peaks = parallel.map(starts.with_one_more_state(parent), start => refine(plan, start))
    fits.push(likeliest(parallel.map(peaks, peak => held_to_logged_time(plan, peak.link))))
    parent = likeliest(peaks).link
  }

  fits
}

fn likeliest(fits: [Fit]) -> Fit {
  fits.max_by(fit => fit.log_likelihood) else panic("there's always a start")
}

fn refine(plan: Plan, start: Model) -> Fit {
  peak = climb.to_peak(coordinates_of(start), tolerance, at => survey(plan, at))
  Fit { link: model_at(peak.at).sorted_by_loss(), log_likelihood: peak.height }
}

fn held_to_logged_time(plan: Plan, link: Model) -> Fit {
  claim identical(result.log_likelihood, plan.log_likelihood(result.link))

  versions = logged_time.versions_of(link, expected_counts.of(plan, link))
  likeliest(versions.map(held => Fit { link: held, log_likelihood: plan.log_likelihood(held) }))
}

fn survey(plan: Plan, at: [F64]) -> Point {
  link = model_at(at)
  ExpectedCounts { log_likelihood, moves, lost, logged, .. } = expected_counts.of(plan, link)

  // The slope by some log odds is how often that thing happened, less how often it was due to.
  var slope = List<F64>()
  for i, state in link.states {
    for j, chance in state.moves {
      slope.push(
        if i == j {
          lost[i] - state.loss * logged[i]
        } else {
          moves.rows[i][j] - chance * moves.rows[i].sum()
        }
      )
    }
  }

  Point { at, height: log_likelihood, slope }
}

fn coordinates_of(link: Model) -> List<F64> {
  var at = List<F64>()
  for i, state in link.states {
    for j, chance in state.moves {
      at.push(if i == j { log_odds_of(state.loss) } else { (chance / state.moves[i]).ln() })
    }
  }

  at
}

fn model_at(at: [F64]) -> Model {
  size = at.size.isqrt()
  states = List.filled_by(size, i => {
    row = at[i * size..(i + 1) * size]
    odds = List.filled_by(size, j => if i == j { 1.0 } else { odds_of(row[j]) })
    State { loss: chance_of(row[i]), moves: odds.map(each => each / odds.sum()) }
  })

  Model { states }
}

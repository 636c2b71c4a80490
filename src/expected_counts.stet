// Works out what the link is expected to have done, given a model and the whole log.
import ./likelihood { Plan }
import ./matrix { Matrix, Vector }
import ./model { Model }
import ./runs { Outcome }

pub data ExpectedCounts {
  log_likelihood: F64,
  moves: Matrix,       // from each state to each, in time off too
  lost: Vector,        // the probes that were lost in each state
  logged: Vector,      // the probes that were logged in each state
  moves_seen: Vector,  // the moves into or out of each state that were made at a logged probe
}

pub fn of(plan: Plan, link: Model) -> ExpectedCounts {
  size = link.states.size
  slopes = plan.slopes(link)

  // An entry of a step, times the slope by it, is how often the link is expected to have taken it.
  var moves = matrix.zero(), lost = [0.0; matrix.size], logged = [0.0; matrix.size]
  var moves_seen = [0.0; matrix.size]
  for outcome in Outcome.all {
    step = link.step(outcome)
    for i in 0..size {
      for j in 0..size {
        taken = step.rows[i][j] * slopes.by_step[Int(outcome)].rows[i][j]
        moves.rows[i][j] += taken
        if outcome == :lost { lost[j] += taken }
        if outcome != :off { logged[j] += taken }
        if outcome != :off and i != j {
          moves_seen[i] += taken
          moves_seen[j] += taken
        }
      }
    }
  }

  ExpectedCounts { log_likelihood: slopes.log_likelihood, moves, lost, logged, moves_seen }
}

// Makes the models that a fit climbs from. A climb only finds the nearest peak, so there are
// several.
import ./model { Model, State }
import ./odds { chance_of, log_odds_of }

// A new state that's split off from an old one, its parent.
data Part {
  loss: F64,
  stay: F64,                   // its mean stay, in probes
  time_per_parent_probe: F64,  // the time that the link spends in it, for each probe in its parent
  log_odds_taken: F64,         // how far its parent's log odds of loss fall
}

// If longer troubles have the bad state, any rare dropouts are left in the good one. They barely
// raise its loss, so no split by loss may reach them. This part gives them a state of their own.
const dropouts = Part { loss: 0.99, stay: 5.0, time_per_parent_probe: 0.002, log_odds_taken: 0.0 }

// Each start splits one of the states in two, with a new part that's lossier and lasts for some
// time.
pub fn with_one_more_state(fitted: Model) -> List<Model> {
  states = fitted.states.map(drawn_back)
  var starts = List<Model>()
  for parent, state in states {
    for stay in [2.0, 20.0, 200.0, 5000.0] {
      for log_odds_apart in [1.5, 5.0] {
        starts.push(split(states, parent, lossier_part(state, stay, log_odds_apart)))
      }
    }
  }

  if states.size > 1 { starts.push(split(states, parent: 0, part: dropouts)) }
  starts
}

const least_move = 1e-6

// A state that's fitted at an extreme has no slope left to climb.
fn drawn_back(state: State) -> State {
  State {
    loss: state.loss.clamp(1e-4, 0.99),
    moves: state.moves.map(chance => max(chance, least_move)),
  }
}

fn lossier_part(parent: State, stay: F64, log_odds_apart: F64) -> Part {
  Part {
    loss: chance_of(log_odds_of(parent.loss) + 0.7 * log_odds_apart),
    stay,
    time_per_parent_probe: 0.1,
    log_odds_taken: 0.3 * log_odds_apart,
  }
}

// The part becomes the last state, and moves to the others as its parent does.
fn split(before: [State], parent: Int, part: Part) -> Model {
  var states = before.map(state => State { ..state, moves: state.moves + [least_move] })
  var child = State { loss: part.loss, moves: states[parent].moves }
  child.moves[before.size] = child.moves[parent]
  child.moves[parent] = 1.0 / part.stay
  states[parent].loss = chance_of(log_odds_of(before[parent].loss) - part.log_odds_taken)
  states[parent].moves[before.size] = part.time_per_parent_probe / part.stay
  states.push(child)

  for edit state in states {
    total = state.moves.sum()
    for edit chance in state.moves { chance /= total }
  }

  Model { states }
}

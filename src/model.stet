// A hidden Markov model of a link. Before each probe the link moves to a state, or stays where it
// is, and then loses the probe with that state's chance. With one state, loss is independent.
import ./matrix { Matrix, Vector }
import ./runs { Length, Outcome }

// moves[j] is the chance that the next probe finds the link in state j.
pub data State { loss: F64, moves: List<F64> }
pub data Model { states: List<State> } where 1 <= states.size <= matrix.size

// After this many probes, a link has forgotten which state it began in.
pub const forever = 1 << 62

// Entry (i, j) is the chance of going from state i to state j, and of the outcome there. The link
// goes on moving while the logger is off, but nothing is seen, so that says nothing about loss.
pub fn Model.step(self, outcome: Outcome) -> Matrix {
  var step = matrix.zero()
  for i, from in @states {
    for j, to in @states {
      step.rows[i][j] = from.moves[j] * match outcome {
        :answered => 1.0 - to.loss
        :lost => to.loss
        :off => 1.0
      }
    }
  }

  step
}

// Entry (i, j) is the chance of being in state j, this many probes after being in state i.
pub fn Model.drift(self, probes: Length) -> Matrix {
  if probes == 1 { return @step(:off) }

  // Each squaring would double the rounding error in the rows' sums, if it were left there.
  half = @drift(probes / 2)
  even = half.times(half).with_rows_normalized()
  if probes % 2 == 0 { even } else { even.times(@step(:off)) }
}

// The share of time that the link spends in each state, in the long run.
pub fn Model.shares(self) -> Vector { @drift(forever).rows[0] }

// The mean number of probes for which the link stays in a state, in a model that has several.
pub fn Model.mean_stay(self, state: Int) -> F64 {
  var leaving = 0.0
  for to, chance in @states[state].moves {
    if to != state { leaving += chance }
  }

  1.0 / leaving
}

// The same model, with the state that loses least first.
pub fn Model.sorted_by_loss(self) -> Model {
  order = List.filled_by(@states.size, i => i).sorted_by(i => @states[i].loss)
  states =
    order.map(i => State { loss: @states[i].loss, moves: order.map(j => @states[i].moves[j]) })
  Model { states }
}

// The link goes through the states of `route` and back to the first, this often for each probe.
pub data RoundTrip { route: List<Int>, rate: F64 }

// Each move of the trip, as the states that it's from and to.
pub fn RoundTrip.legs(self) -> List<(Int, Int)> {
  List.filled_by(@route.size, at => (@route[at], @route[(at + 1) % @route.size]))
}

const routes: List<List<Int>> = [[0, 1], [0, 2], [1, 2], [0, 1, 2], [0, 2, 1]]

// In the long run a state is left as often as it's entered, so the link's moves between states can
// all be shared out among round trips.
pub fn Model.round_trips(self) -> List<RoundTrip> {
  shares = @shares()
  var unshared = @step(:off), trips = List<RoundTrip>()
  for i, edit row in unshared.rows { row = matrix.scaled(row, shares[i]) }

  for route in routes {
    if route.any(state => state >= @states.size) { continue }

    var trip = RoundTrip { route, rate: F64.infinity() }
    for (i, j) in trip.legs() { trip.rate = min(trip.rate, unshared.rows[i][j]) }
    for (i, j) in trip.legs() { unshared.rows[i][j] -= trip.rate }
    trips.push(trip)
  }

  trips
}

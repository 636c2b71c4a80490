// Holds a model to the time that was logged.
//
// If losses touch time off or an end of the log, the likeliest model explains them by long bad
// spells that were mostly unseen, and so counts time off as loss. So its stays are resized, to give
// each state just its share of the logged probes.
import ./expected_counts { ExpectedCounts }
import ./model { Model, State }
import ./odds { chance_of, max_log_odds }

// What's kept while the stays are resized. With two states, there's no real choice.
type Way =
  // The link changes state as often as it did, and each stay grows or shrinks with its state's
  // share. This can suit a log whose sessions differ, with the changes made during time off.
  | same_pace

  // Two states keep their stays, however much time a third gains or gives up. A log with bursts and
  // a long outage that touches time off needs this, or the outage would stretch the bursts.
  | same_stays

  // As above, but this third state keeps its stay too, and just gets rarer. That suits an outage
  // that's only logged between stretches of time off, since a shorter stay would make it less
  // likely that no end of it was seen.
  | rarer_unseen(Int)

// The count of moves is only an expected one, and is never quite zero. Under a half, it's more
// likely than not that none was seen.
const min_moves_seen = 0.5

// The model, resized in each way that applies. The fit takes the likeliest.
pub fn versions_of(link: Model, counts: ExpectedCounts) -> List<Model> {
  var ways: List<Way> = [:same_pace, :same_stays]
  states = List.filled_by(link.states.size, i => i)
  if states.filter(i => counts.moves_seen[i] < min_moves_seen) is [unseen] {
    ways.push(:rarer_unseen(unseen))
  }

  ways.map(way => resized(link, counts, way))
}

// A round trip keeps how often it's made for each probe in these states, of the model's `size`.
fn Way.pacers(self, route: [Int], size: Size) -> List<Int> {
  match self {
    :same_pace => List.filled_by(size, i => i)
    :same_stays => route
    :rarer_unseen(unseen) => if route.has(unseen) { [unseen] } else { route }
  }
}

// Gives each state the probes and losses that it has in the counts.
fn resized(link: Model, counts: ExpectedCounts, way: Way) -> Model {
  size = link.states.size
  shares = link.shares()
  ExpectedCounts { lost, logged, .. } = counts

  // How many times the link would move from state i to another, j, in the time that was logged.
  var exits = List.filled(size, List.filled(size, 0.0))
  for trip in link.round_trips() {
    pacers = way.pacers(trip.route, size)
    count = trip.rate / pacers.sum(i => shares[i]) * pacers.sum(i => logged[i])
    for (i, j) in trip.legs() { exits[i][j] += count }
  }

  // A stay takes at least one probe. If a state has no room for its stays, every move gets rarer.
  var pace = 1.0
  for i in 0..size {
    pace = min(pace, chance_of(max_log_odds) * logged[i] / exits[i].sum())
  }

  states = List.filled_by(size, i => {
    var moves = exits[i].map(count => pace * count / logged[i])
    moves[i] = 1.0 - moves.sum()
    loss = (lost[i] / logged[i]).clamp(chance_of(-max_log_odds), chance_of(max_log_odds))
    State { loss, moves }
  })

  Model { states }.sorted_by_loss()
}

import ./samples

test "a step gives each short log the chance that the definition does" (
  seed: Int,
  outcomes: [Outcome; 4],
) {
  link = samples.random_model(seed)
  var expected = 0.0
  samples.each_path(link, outcomes, (_, chance) => expected += chance)

  var chances = link.shares()
  for outcome in outcomes { chances = link.step(outcome).forward(chances) }
  expect chances.sum().is_near(expected, 1e-12)
}

test "a drift is that many steps with the logger off" (seed: Int, more: u8) {
  link = samples.random_model(seed)
  var expected = link.step(:off)
  for _ in 0..more { expected = expected.times(link.step(:off)) }

  drift = link.drift(Int(more) + 1)
  for i in 0..matrix.size {
    for j in 0..matrix.size { expect drift.rows[i][j].is_near(expected.rows[i][j], 1e-12) }
  }
}

test "the shares are right for a link that hardly ever moves" {
  link = Model {
    states: [
      State { loss: 0.0, moves: [1.0 - 1e-12, 1e-12] },
      State { loss: 1.0, moves: [3e-12, 1.0 - 3e-12] },
    ],
  }

  expect link.shares()[1].is_near(0.25, 1e-9)
}

test "the round trips have each move between states just as often as the link makes it" (
  seed: Int,
) {
  link = samples.random_model(seed)
  trips = link.round_trips()
  expect trips.all(trip => trip.rate >= 0.0)
  for i, share in samples.settled_shares(link) {
    for j, chance in link.states[i].moves {
      rate = trips.filter(trip => trip.legs().has((i, j))).sum(trip => trip.rate)
      expect rate.is_near(if i == j { 0.0 } else { share * chance }, 1e-12)
    }
  }
}

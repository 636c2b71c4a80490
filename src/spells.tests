import ./runs { Outcome }
import ./samples

test "a probe's chance of being bad is the share of the paths that make it so" (
  seed: Int,
  outcomes: [Outcome; 6],
) {
  link = samples.random_model(seed)
  var all_paths = 0.0, bad_paths = [0.0; 6]
  samples.each_path(link, outcomes, (path, chance) => {
    all_paths += chance
    for number, state in path {
      if is_bad(link, state) { bad_paths[number] += chance }
    }
  })

  log = samples.probes_of(outcomes)
  for at, chance in bad_chances(link, log) {
    expect chance.is_near(bad_paths[log[at].number] / all_paths, 1e-10)
  }
}

test "time off splits a spell, and cuts both parts short" {
  log = samples.probes_of([
    :lost,
    :answered,
    :lost,
    :answered,
    :lost,
    :off,
    :lost,
    :answered,
    :lost,
    :answered,
  ])
  expect group(log, [true, false, true, true, true, true, false, true, false]) == [
    Spell { first: 0, last: 0, lost: 1, is_cut_short: true },
    Spell { first: 2, last: 4, lost: 2, is_cut_short: true },
    Spell { first: 6, last: 6, lost: 1, is_cut_short: true },
    Spell { first: 8, last: 8, lost: 1, is_cut_short: false },
  ]
}

test "the labels match the states that a link really had" {
  link = each(samples.bursty, samples.stormy)
  played = samples.play(link, 200_000, 6)
  was_bad = played.map(((state, _)) => state > 0)
  var is_labeled = List.filled(played.size, false)
  for spell in label(link, samples.probes_of(played.map(((_, outcome)) => outcome))) {
    is_labeled[spell.first..=spell.last].fill(true)
  }

  var mistakes = 0
  for at in 0..played.size {
    if is_labeled[at] != was_bad[at] { mistakes += 1 }
  }

  expect F64(mistakes) < 0.15 * F64(was_bad.count(each => each))
}

// These figures come from solving each link's balance equations by hand.
test "the pattern has the length and the rate of the model's spells" {
  expect pattern_of(samples.bursty).mean_length.is_near(10.0, 1e-9)
  expect pattern_of(samples.bursty).starts_per_probe.is_near(1.0 / 510.0, 1e-12)
  expect pattern_of(samples.stormy).mean_length.is_near(33.72305, 1e-5)
  expect pattern_of(samples.stormy).starts_per_probe.is_near(0.00213445, 1e-8)
}

test "a middle state is only bad if it loses 5%" {
  for (loss, expected) in [(0.049, false), (0.05, true)] {
    var link = copy samples.stormy
    link.states[1].loss = loss
    expect [is_bad(link, 0), is_bad(link, 1), is_bad(link, 2)] == [false, expected, true]
  }
}

test "independent loss has no bad spells" {
  expect label(samples.steady, samples.probes_of([:lost, :lost, :lost])).is_empty()
}

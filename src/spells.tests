import ./model { State }
import ./runs { Outcome }
import ./samples

// For each probe number, the share of the paths that have the link in a bad state there.
fn bad_shares_of_paths(link: Model, outcomes: [Outcome; 6]) -> List<F64> {
  var all_paths = 0.0, bad_paths = [0.0; 6]
  samples.each_path(link, outcomes, (path, chance) => {
    all_paths += chance
    for number, state in path {
      if is_bad(link, state) { bad_paths[number] += chance }
    }
  })

  bad_paths.map(chance => chance / all_paths)
}

test "a probe's chance of being bad is the share of the paths that make it so" (
  seed: Int,
  outcomes: [Outcome; 6],
) {
  link = samples.random_model(seed)
  expected = bad_shares_of_paths(link, outcomes)
  probes = samples.probes_of(outcomes)
  for at, chance in bad_chances(link, probes) {
    expect chance.is_near(expected[probes[at].number], 1e-10)
  }
}

test "a probe is labeled just if most of the paths make it bad" (
  seed: Int,
  outcomes: [Outcome; 6],
) {
  link = samples.random_model(seed)
  stretches = bad_stretches(link, samples.probes_of(outcomes))
  for number, share in bad_shares_of_paths(link, outcomes) {
    expect stretches.any(spell => spell.first <= number <= spell.last)
      == (outcomes[number] != :off and share > 0.5)
  }
}

test "an even chance of being bad isn't enough for a label, but a hair more is" {
  for (loss, spells) in [(0.5, 0), (0.5001, 1)] {
    link = Model {
      states: [State { loss: 0.5, moves: [0.5, 0.5] }, State { loss, moves: [0.5, 0.5] }],
    }

    expect bad_stretches(link, samples.probes_of([:lost])).size == spells
  }
}

test "a spell is a whole stretch of marked probes, with its own losses" (
  drawn: List<(Outcome, Bool)>,
) {
  outcomes = drawn.map(((outcome, _)) => outcome)
  is_inside = drawn.map(((outcome, mark)) => mark and outcome != :off)

  probes = samples.probes_of(outcomes)
  expect group(probes, probes.map(probe => is_inside[probe.number]))
    == samples.spells_at(is_inside, outcomes)
}

test "time off splits a spell, and cuts both parts short" {
  probes = samples.probes_of([
    :lost,
    :answered,
    :lost,
    :answered,
    :lost,
    :off,
    :lost,
    :answered,
    :lost,
    :answered,
  ])
  spells = group(probes, [true, false, true, true, true, true, false, true, false])
  expect spells.map(spell => spell.is_cut_short()) == [true, true, true, false]
  expect spells == [
    Spell { first: 0, last: 0, lost: 1, is_start_seen: false, is_end_seen: true },
    Spell { first: 2, last: 4, lost: 2, is_start_seen: true, is_end_seen: false },
    Spell { first: 6, last: 6, lost: 1, is_start_seen: false, is_end_seen: true },
    Spell { first: 8, last: 8, lost: 1, is_start_seen: true, is_end_seen: true },
  ]
}

test "the labels match the states that a link really had" {
  link = each(samples.bursty, samples.stormy)
  played = samples.play(link, 200_000, 6)
  was_bad = played.map(((state, _)) => state > 0)
  var is_labeled = List.filled(played.size, false)
  for spell in bad_stretches(link, samples.probes_of(played.map(((_, outcome)) => outcome))) {
    is_labeled[spell.first..=spell.last].fill(true)
  }

  var mistakes = 0
  for at in 0..played.size {
    if is_labeled[at] != was_bad[at] { mistakes += 1 }
  }

  expect F64(mistakes) < 0.15 * F64(was_bad.count(each => each))
}

// These figures come from solving each link's balance equations by hand.
test "the pattern has the length and the rate of the model's spells" {
  expect pattern_of(samples.bursty).mean_length.is_near(10.0, 1e-9)
  expect pattern_of(samples.bursty).starts_per_probe.is_near(1.0 / 510.0, 1e-12)
  expect pattern_of(samples.stormy).mean_length.is_near(33.72305, 1e-5)
  expect pattern_of(samples.stormy).starts_per_probe.is_near(0.00213445, 1e-8)
}

test "a middle state is only bad if it loses 5%" {
  for (loss, expected) in [(0.049, false), (0.05, true)] {
    var link = copy samples.stormy
    link.states[1].loss = loss
    expect [is_bad(link, 0), is_bad(link, 1), is_bad(link, 2)] == [false, expected, true]
  }
}

test "the state that loses least is good, and the one that loses most is bad, at any loss" {
  var link = copy samples.bursty
  (link.states[0].loss, link.states[1].loss) = each((0.001, 0.01), (0.3, 0.9))
  expect [is_bad(link, 0), is_bad(link, 1)] == [false, true]
}

test "a long time off keeps the losses on one side from marking the other" {
  link = each(samples.bursty, samples.stormy)
  before = samples.probes_of([:answered, :lost, :lost])
  gap = each(100_000, 1 << 62)
  after = [Probe { number: gap, is_lost: true }, Probe { number: gap + 1, is_lost: false }]

  apart = bad_chances(link, before) + bad_chances(link, after)
  for at, chance in bad_chances(link, before + after) { expect chance.is_near(apart[at], 1e-10) }
}

test "independent loss has no bad spells" {
  expect bad_stretches(samples.steady, samples.probes_of([:lost, :lost, :lost])).is_empty()
}

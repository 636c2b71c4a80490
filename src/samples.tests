// Logs, models and plain versions that several modules' tests share.
import random
import ./clock { Anchor, LogClock }
import ./fit { Fit }
import ./likelihood { Plan }
import ./model { Model, State }
import ./probes { Line, Probe }
import ./runs { Outcome }
import ./spells { Spell }

// Probe number i had outcomes[i].
pub fn probes_of(outcomes: [Outcome]) -> List<Probe> {
  var probes = List<Probe>()
  for number, outcome in outcomes {
    if outcome != :off { probes.push(Probe { number, is_lost: outcome == :lost }) }
  }

  probes
}

// One line for each probe.
pub fn lines_of(probes: [Probe]) -> List<Line> {
  probes.map(probe => Line { number: probe.number, is_lost: probe.is_lost })
}

// `anchor` is written as it is after --clock.
pub fn clock_at(anchor: Str, interval: Duration) -> LogClock {
  LogClock { anchor: Anchor.read(anchor) else panic("the test's clock is valid"), interval }
}

pub fn plan_of(probes: [Probe]) -> Plan { likelihood.plan(runs.of(probes)) }

pub fn fits_of(probes: [Probe]) -> List<Fit> {
  fit.each_size(plan_of(probes), F64(probes.count(probe => probe.is_lost)) / F64(probes.size))
}

// This many probes in a row were lost.
pub fn has_dropout(outcomes: [Outcome], dropout: Int) -> Bool {
  for start in 0..=outcomes.size - dropout {
    if outcomes[start..start + dropout].all(outcome => outcome == :lost) { return true }
  }

  false
}

// Each stretch of marked probe numbers is a spell. Probe number i had outcomes[i].
pub fn spells_at(marks: [Bool], outcomes: [Outcome]) -> List<Spell> {
  var found = List<Spell>(), first = 0
  for stretch in marks.split_where(is_marked => not is_marked) {
    end = first + stretch.size
    if end > first {
      found.push(Spell {
        first,
        last: end - 1,
        lost: outcomes[first..end].count(outcome => outcome == :lost),
        is_start_seen: outcomes.get(first - 1) is some(:answered | :lost),
        is_end_seen: outcomes.get(end) is some(:answered | :lost),
      })
    }

    first = end + 1
  }

  found
}

// A model of one to three states, all of whose chances are drawn at random.
pub fn random_model(seed: Int) -> Model {
  var rng = random.new(seed)
  size = rng.between(1, 3)
  states = List.filled_by(size, _ => {
    weights = List.filled_by(size, _ => 0.05 + rng.float())
    State { loss: 0.01 + 0.98 * rng.float(), moves: weights.map(weight => weight / weights.sum()) }
  })

  Model { states }
}

// Calls `visit` with each sequence of hidden states, and the chance that the link takes it and
// gives these outcomes. This is the definition of the model, and uses none of the real arithmetic.
pub fn each_path(link: Model, outcomes: [Outcome], visit: fn([Int], F64)) {
  size = link.states.size
  start = settled_shares(link)
  for code in 0..size.pow(outcomes.size) {
    path = List.filled_by(outcomes.size, at => code / size.pow(at) % size)
    var chance = 1.0
    for at, state in path {
      chance *= if at == 0 { start[state] } else { link.states[path[at - 1]].moves[state] }
      chance *= match outcomes[at] {
        :answered => 1.0 - link.states[state].loss
        :lost => link.states[state].loss
        :off => 1.0
      }
    }

    visit(path, chance)
  }
}

// Lets a random model run until it has forgotten its first state.
pub fn settled_shares(link: Model) -> List<F64> {
  size = link.states.size
  var shares = List.filled(size, 1.0 / F64(size))
  for _ in 0..400 {
    var next = List.filled(size, 0.0)
    for from, state in link.states {
      for to in 0..size { next[to] += shares[from] * state.moves[to] }
    }

    shares = next
  }

  shares
}

// Plays a model for this many probes, from its first state. Returns each one's state and outcome.
pub fn play(link: Model, count: Size, seed: Int) -> List<(Int, Outcome)> {
  var rng = random.new(seed), state = 0, played = List<(Int, Outcome)>()
  for _ in 0..count {
    state = rng.weighted(link.states[state].moves) else panic("the moves add up to 1")
    played.push((state, if rng.chance(link.states[state].loss) { :lost } else { :answered }))
  }

  played
}

pub fn played_probes(link: Model, count: Size, seed: Int) -> List<Probe> {
  probes_of(play(link, count, seed).map(((_, outcome)) => outcome))
}

// Each of these loses about 2% of its probes.
pub const steady = Model { states: [State { loss: 0.02, moves: [1.0] }] }

pub const bursty = Model {
  states: [State { loss: 0.004, moves: [0.998, 0.002] }, State { loss: 0.8, moves: [0.1, 0.9] }],
}

// This has short dropouts, and long fades too.
pub const stormy = Model {
  states: [
    State { loss: 0.002, moves: [0.9977, 0.0003, 0.002] },
    State { loss: 0.2, moves: [0.005, 0.994, 0.001] },
    State { loss: 0.95, moves: [0.19, 0.01, 0.8] },
  ],
}

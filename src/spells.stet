// Says which hidden states are bad, and labels the spells that the link probably spent in them.
import ./matrix { Matrix, Vector }
import ./model { Model }
import ./probes { Probe, is_rising }

// A call is choppy by this much loss.
const bad_loss = 0.05

// The states have to be in order of their loss. The first is good and the last is bad, so with only
// one state there are no bad spells. One in between goes by its loss.
pub fn is_bad(link: Model, state: Int) -> Bool {
  state > 0 and (state == link.states.size - 1 or link.states[state].loss >= bad_loss)
}

// How the model's bad spells run, in probes. This includes those that are too short or too mild to
// be picked out of a log. A move between two bad states doesn't end a spell.
pub data Pattern { mean_length: F64, starts_per_probe: F64 }

pub fn pattern_of(link: Model) -> Pattern {
  require link.states.size > 1

  shares = link.shares()
  var bad_share = 0.0, starts_per_probe = 0.0
  for from, state in link.states {
    if is_bad(link, from) {
      bad_share += shares[from]
      continue
    }

    for to, chance in state.moves {
      if is_bad(link, to) { starts_per_probe += shares[from] * chance }
    }
  }

  Pattern { mean_length: bad_share / starts_per_probe, starts_per_probe }
}

// `first` and `last` are probe numbers. A spell's start was seen if the probe just before it was
// logged, and its end if the one just after it was.
pub data Spell { first: Int, last: Int, lost: Int, is_start_seen: Bool, is_end_seen: Bool }

pub fn Spell.length(self) -> Int { @last - @first + 1 }

// The spell touches time off or an end of the log, so it may have been longer.
pub fn Spell.is_cut_short(self) -> Bool { not (@is_start_seen and @is_end_seen) }

// There are spells, but none was seen to begin or end. How long the model makes them then rests on
// how long the logger was off.
pub fn are_untimed(spells: [Spell]) -> Bool {
  claim result
    == (spells.size > 0
      and every spell in spells { not spell.is_start_seen and not spell.is_end_seen })

  not spells.is_empty() and not spells.any(spell => spell.is_start_seen or spell.is_end_seen)
}

// Returns this many of the longest spells, in the order that they began.
pub fn longest(take spells: List<Spell>, count: Size) -> List<Spell> {
  require spells.all(spell => 0 <= spell.first <= spell.last)
  claim result.size == min(count, (old spells).size)
  claim every spell in result { result.count_of(spell) <= (old spells).count_of(spell) }
  claim every spell in old spells, kept in result {
    result.has(spell) or spell.last - spell.first <= kept.last - kept.first
  }

  spells.sort_by_int(spell => spell.first - spell.last)
  spells.truncate(count)
  spells.sort_by_int(spell => spell.first)
  spells
}

pub spec fn is_in_spell(spells: [Spell], number: Int) -> Bool {
  any spell in spells { spell.first <= number <= spell.last }
}

// The spells are in order, and none is empty or touches another, so none is counted twice.
pub spec fn are_apart(spells: [Spell]) -> Bool {
  every at, spell in spells {
    spell.first <= spell.last and (at == 0 or spells[at - 1].last + 1 < spell.first)
  }
}

pub spec fn has_true_ends(spell: Spell, probes: [Probe]) -> Bool {
  spell.is_start_seen == probes.any(probe => probe.number == spell.first - 1)
    and spell.is_end_seen == probes.any(probe => probe.number == spell.last + 1)
}

pub spec fn has_true_losses(spell: Spell, probes: [Probe]) -> Bool {
  spell.lost == probes.count(probe => probe.is_lost and spell.first <= probe.number <= spell.last)
}

// A probe is labeled bad if the link was more likely than not in a bad state.
pub fn bad_stretches(link: Model, probes: [Probe]) -> List<Spell> {
  proved require is_rising(probes)
  claim every spell in result, number in spell.first..=spell.last {
    any probe in probes { probe.number == number }
  }

  claim every at, probe in probes {
    is_in_spell(result, probe.number) == (bad_chances(link, probes)[at] > 0.5)
  }

  claim are_apart(result)
  claim every spell in result {
    has_true_ends(spell, probes) and has_true_losses(spell, probes)
  }

  marks = bad_chances(link, probes).map(chance => chance > 0.5)
  spells = group(probes, marks)
  prove every at, probe in probes { is_marked(probes, marks, probe.number) == marks[at] }
  spells
}

// A model may call each stray loss bad. So a stretch isn't a spell if it's known to have been under
// three probes long, and shorter than a dropout.
pub fn without_short_stretches(stretches: [Spell], dropout: Int) -> List<Spell> {
  claim result == stretches.filter(stretch => {
    length = stretch.last - stretch.first + 1
    not (length < 3 and length < dropout and stretch.is_start_seen and stretch.is_end_seen)
  })

  claim every spell in result { stretches.has(spell) }
  claim if are_apart(stretches) { are_apart(result) }

  stretches.filter(stretch => stretch.length() >= min(3, dropout) or stretch.is_cut_short())
}

// The chance that each probe found a bad state, given the whole log (the forward-backward method).
fn bad_chances(link: Model, probes: [Probe]) -> List<F64> {
  answered = link.step(:answered)
  lost = link.step(:lost)

  // Each state's chance, given the log up to and including each probe.
  var so_far = List<Vector>(), chances = link.shares()
  so_far.reserve(probes.size)
  for at, probe in probes {
    if off_before(probes, at) > 0 {
      chances = link.drift(off_before(probes, at)).forward(chances)
    }

    chances = matrix.normalized((if probe.is_lost { lost } else { answered }).forward(chances))
    so_far.push(chances)
  }

  // How likely each state makes the rest of the log.
  var rest = [1.0; matrix.size], bad = List.filled(probes.size, 0.0)
  for at, probe in reverse probes {
    for state in 0..link.states.size {
      if is_bad(link, state) { bad[at] += so_far[at][state] * rest[state] }
    }

    bad[at] /= matrix.dot(so_far[at], rest)
    rest = matrix.normalized((if probe.is_lost { lost } else { answered }).backward(rest))
    if off_before(probes, at) > 0 { rest = link.drift(off_before(probes, at)).backward(rest) }
  }

  bad
}

fn off_before(probes: [Probe], at: Int) -> Int {
  if at == 0 { 0 } else { probes[at].number - probes[at - 1].number - 1 }
}

spec fn is_marked(probes: [Probe], marks: [Bool], number: Int) -> Bool {
  any at in 0..min(probes.size, marks.size) { probes[at].number == number and marks[at] }
}

// Joins marked probes into spells, where their numbers follow one another.
fn group(probes: [Probe], marks: [Bool]) -> List<Spell> {
  require marks.size == probes.size
  proved require is_rising(probes)

  // Every number in a spell is a marked probe, so a spell never has time off in it.
  claim every spell in result, number in spell.first..=spell.last {
    is_marked(probes, marks, number)
  }

  // Every marked probe is in a spell.
  claim every at in 0..probes.size {
    if marks[at] { is_in_spell(result, probes[at].number) }
  }

  claim are_apart(result)
  claim every spell in result {
    has_true_ends(spell, probes) and has_true_losses(spell, probes)
  }

  var spells = List<Spell>()
  for at, probe in probes {
    invariant every spell in spells { has_true_ends(spell, probes) }

    if not marks[at] { continue }

    is_start_seen = at > 0 and off_before(probes, at) == 0
    is_end_seen = at < probes.size - 1 and off_before(probes, at + 1) == 0
    lost = Int(probe.is_lost)
    if edit spells.last() is some(spell) and spell.last == probe.number - 1 {
      spell.last = probe.number
      spell.lost += lost
      spell.is_end_seen = is_end_seen
    } else {
      spells.push(Spell {
        first: probe.number,
        last: probe.number,
        lost,
        is_start_seen,
        is_end_seen,
      })
    }
  }

  spells
}

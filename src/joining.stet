// Makes one spell of labeled spells that come close together.
import ./probes { Probe, is_rising }
import ./spells { Spell, are_apart, has_true_ends, has_true_losses, is_in_spell }

// The log has a probe for every number from `first` to `last`.
pub spec fn is_logged(probes: [Probe], first: Int, last: Int) -> Bool {
  every number in first..=last {
    any probe in probes { probe.number == number }
  }
}

spec fn is_inside(part: Spell, whole: Spell) -> Bool {
  whole.first <= part.first and part.last <= whole.last
}

// The rule: this number is in a short gap from one spell to the next, all of which was logged.
spec fn is_in_short_gap(labeled: [Spell], probes: [Probe], max_gap: Int, number: Int) -> Bool {
  any at in 1..labeled.size {
    labeled[at - 1].last < number < labeled[at].first
      and labeled[at].first - labeled[at - 1].last - 1 <= max_gap
      and is_logged(probes, labeled[at - 1].last + 1, labeled[at].first - 1)
  }
}

// Joins each spell to the next, if there are at most `max_gap` probes between them. It never joins
// across time off, which would label that as bad.
pub fn of(labeled: [Spell], probes: [Probe], max_gap: Int) -> List<Spell> {
  proved require is_rising(probes), are_apart(labeled)
  proved require every spell in labeled {
    is_logged(probes, spell.first, spell.last)
      and has_true_ends(spell, probes)
      and has_true_losses(spell, probes)
  }

  // The joined spells are just the labeled ones and their short gaps.
  claim are_apart(result)
  claim every number: Int {
    is_in_spell(result, number)
      == (is_in_spell(labeled, number) or is_in_short_gap(labeled, probes, max_gap, number))
  }

  claim every spell in result {
    has_true_ends(spell, probes) and has_true_losses(spell, probes)
  }

  // No spell is dropped, split or counted twice.
  claim every part in labeled { result.count(whole => is_inside(part, whole)) == 1 }

  // The link is never blamed for time that the log says nothing about.
  claim every spell in result { is_logged(probes, spell.first, spell.last) }

  var joined = List<Spell>()
  for at, spell in labeled {
    invariant are_apart(joined)
    invariant if at == 0 {
      joined.is_empty()
    } else {
      joined.size > 0 and joined[joined.size - 1].last == labeled[at - 1].last
    }

    invariant every whole in joined {
      is_logged(probes, whole.first, whole.last)
        and has_true_ends(whole, probes)
        and has_true_losses(whole, probes)
    }

    invariant every number: Int {
      is_in_spell(joined, number)
        == (is_in_spell(labeled[..at], number)
          or is_in_short_gap(labeled[..at], probes, max_gap, number))
    }

    invariant every part in labeled[..at] {
      any whole in joined { is_inside(part, whole) }
    }

    if edit joined.last() is some(earlier)
        and spell.first - earlier.last - 1 <= max_gap
        and losses_between(probes, earlier.last, spell.first) is some(lost) {
      earlier.last = spell.last
      earlier.lost += lost + spell.lost
      earlier.is_end_seen = spell.is_end_seen
    } else {
      joined.push(spell)
    }
  }

  prove every part in labeled { joined.count(whole => is_inside(part, whole)) == 1 } by {
    inside_at_most_one(part, joined)
  }

  joined
}

proof fn inside_at_most_one(part: Spell, wholes: [Spell]) {
  require are_apart(wholes), part.first <= part.last
  claim wholes.count(whole => is_inside(part, whole)) <= 1
  claim every whole in wholes { whole.last <= wholes[wholes.size - 1].last }

  if wholes.size > 0 { inside_at_most_one(part, wholes[..wholes.size - 1]) }
}

// Counts the lost probes that are numbered between these two. Returns none if there's time off
// between them.
fn losses_between(probes: [Probe], low: Int, high: Int) -> Int? {
  proved require is_rising(probes), low < high
  claim (result is not none) == is_logged(probes, low + 1, high - 1)
  claim if result is some(lost) {
    lost == probes.count(probe => probe.is_lost and low < probe.number < high)
  }

  start = probes.partition_point(probe => probe.number <= low)
  end = probes.partition_point(probe => probe.number < high)
  prove is_logged(probes, low + 1, high - 1) == is_logged(probes[start..end], low + 1, high - 1)
  proof logged_just_if_full(probes[start..end], low, high)
  if end - start < high - low - 1 { return none }
  probes[start..end].count(probe => probe.is_lost)
}

proof fn logged_just_if_full(between: [Probe], low: Int, high: Int) {
  require is_rising(between), low < high, between.all(probe => low < probe.number < high)
  claim between.size <= high - low - 1
  claim is_logged(between, low + 1, high - 1) == (between.size == high - low - 1)

  if between.last() is some(last) {
    logged_just_if_full(between[..between.size - 1], low, last.number)
  }
}

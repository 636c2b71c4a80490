// Makes one spell of labeled spells that come close together.
import ./probes { Probe }
import ./spells { Spell }

// Joins each spell to the next, if there are at most `max_gap` probes between them. It never joins
// across time off, which would label that as bad.
pub fn of(labeled: [Spell], lines: [Probe], max_gap: Int) -> List<Spell> {
  log = probes.merge(lines)
  var joined = List<Spell>()
  for spell in labeled {
    if edit joined.last() is some(earlier)
        and spell.first - earlier.last - 1 <= max_gap
        and losses_between(log, earlier.last, spell.first) is some(lost) {
      earlier.last = spell.last
      earlier.lost += lost + spell.lost
      earlier.is_end_seen = spell.is_end_seen
    } else {
      joined.push(spell)
    }
  }

  joined
}

// Counts the lost probes that are numbered between these two. Returns none if there's time off
// between them.
fn losses_between(log: [Probe], low: Int, high: Int) -> Int? {
  start = log.partition_point(probe => probe.number <= low)
  end = log.partition_point(probe => probe.number < high)
  if end - start < high - low - 1 { return none }
  log[start..end].count(probe => probe.is_lost)
}

// A log whose lines have been merged, so that it has each probe once. Every later stage reads this.
import ./probes { Line, Probe, is_rising, numbers_in, says_answered, says_lost }

pub type MergedLog { pub readonly probes: List<Probe>, pub readonly counts: Counts }
  claim @probes.size > 0 and is_rising(@probes)
  claim @counts.probes == @probes.size and @counts.lost == @probes.count(probe => probe.is_lost)

// `lines` is what the log says, in the log's own order.
pub fn of(lines: [Line]) -> MergedLog {
  require not lines.is_empty()
  claim result.probes == probes.merge(lines)
  claim are_counts_of(result.counts, lines)

  merged = probes.merge(lines)
  proof probes.merge_counts_each_once(merged, lines)

  counts = Counts {
    first: merged[0].number,
    last: merged[merged.size - 1].number,
    probes: merged.size,
    lost: merged.count(probe => probe.is_lost),
    repeats: lines.size - merged.size,
    late_replies: probes.count_late_replies(lines, merged),
  }

  MergedLog { probes: merged, counts }
}

pub data Counts {
  first: Int,
  last: Int,
  probes: Size,
  lost: Size,
  repeats: Size,
  late_replies: Int,
}

// Each probe counts once, and is lost just if no line has its reply. Time off is all the other
// numbers from the log's lowest to its highest.
pub spec fn are_counts_of(counts: Counts, lines: [Line]) -> Bool {
  numbers = numbers_in(lines)
  counts.probes == numbers.size
    and counts.repeats == lines.size - numbers.size
    and counts.lost == numbers.count(number => not says_answered(lines, number))
    and counts.late_replies
      == numbers.count(number => says_lost(lines, number) and says_answered(lines, number))
    and numbers.has(counts.first)
    and numbers.has(counts.last)
    and numbers.all(number => counts.first <= number <= counts.last)
    and counts.off() == counts.last - counts.first + 1 - numbers.size
}

pub fn Counts.loss(self) -> F64 { F64(@lost) / F64(@probes) }

// How many probe numbers went by while the logger was off.
pub fn Counts.off(self) -> Int { @last - @first - (@probes - 1) }

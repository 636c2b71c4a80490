// Notices when a log's numbering may have restarted, which would pass new probes off as repeats.
import ./probes { Line }

// The rule: lines[second] is its probe's first line with the opposite result to that probe's first
// line, and a line between the two is for a probe that's more than `max_late` above it.
pub spec fn is_too_late(lines: [Line], second: Int, max_late: Int) -> Bool {
  0 <= second < lines.size and any first in 0..second, between in first + 1..second {
    is_first_of_probe(lines, first)
      and lines[first].number == lines[second].number
      and lines[first].is_lost != lines[second].is_lost
      and not lines[..second].has(lines[second])
      and lines[between].number > lines[second].number + max_late
  }
}

spec fn is_first_of_probe(lines: [Line], at: Int) -> Bool {
  0 <= at < lines.size and every earlier in 0..at { lines[earlier].number != lines[at].number }
}

// One of the first `count` lines is for this probe, and a later one is more than `max_late` above
// it.
spec fn is_left_behind(lines: [Line], count: Int, number: Int, max_late: Int) -> Bool {
  any later in 0..min(count, lines.size), earlier in 0..later {
    lines[earlier].number == number and lines[later].number > number + max_late
  }
}

// Returns the position of the first line that changes a probe's result too late, which is after the
// log has gone more than `max_late` numbers past that probe.
pub fn find(lines: [Line], max_late: Int) -> Int? {
  require max_late >= 0
  claim if result is some(at) { is_too_late(lines, at, max_late) }
  claim every at in 0..(result else lines.size) { not is_too_late(lines, at, max_late) }

  // Few probes have lines that disagree, and following only those keeps a long log quick.
  disputed = disputed_numbers(lines)

  // Each one is recent from its first line, until the log goes too far past it.
  var seen = Set<Line>(), recent = Heap<Int>(), left_behind = Set<Int>()
  for at, line in lines {
    invariant every earlier in 0..at { not is_too_late(lines, earlier, max_late) }
    invariant every known in seen { lines[..at].has(known) }
    invariant every earlier in 0..at {
      if disputed.has(lines[earlier].number) { seen.has(lines[earlier]) }
    }

    invariant is_heap(recent.items(), is_lower)
    invariant every number in recent.items() {
      any earlier in 0..at { lines[earlier].number == number }
    }

    invariant every known in seen {
      recent.items().has(known.number) or left_behind.has(known.number)
    }

    invariant every number in left_behind { is_left_behind(lines, at, number, max_late) }
    invariant every number in disputed {
      if is_left_behind(lines, at, number, max_late) { left_behind.has(number) }
    }

    spec behind_before = left_behind
    while recent.peek() is some(lowest) and line.number - lowest > max_late {
      invariant is_heap(recent.items(), is_lower)
      invariant every number in recent.items() {
        any earlier in 0..at { lines[earlier].number == number }
      }

      invariant every known in seen {
        recent.items().has(known.number) or left_behind.has(known.number)
      }

      invariant every number in left_behind { is_left_behind(lines, at + 1, number, max_late) }
      invariant every number in behind_before { left_behind.has(number) }

      left_behind.add(lowest)
      recent.pop(is_lower)
    }

    if not disputed.has(line.number) or seen.has(line) { continue }
    if left_behind.has(line.number) { return at }
    seen.add(line)
    recent.push(line.number, is_lower)
  }

  none
}

fn is_lower(a: Int, b: Int) -> Bool { a < b }

// The probes that the log calls lost on one line and answered on another.
fn disputed_numbers(lines: [Line]) -> Set<Int> {
  claim every line in lines, other in lines {
    if line.number == other.number and line.is_lost != other.is_lost { result.has(line.number) }
  }

  var lost = Set<Int>(), disputed = Set<Int>()
  for line in lines {
    if line.is_lost { lost.add(line.number) }
  }

  for at, line in lines {
    invariant every earlier in lines[..at] {
      if not earlier.is_lost and lost.has(earlier.number) { disputed.has(earlier.number) }
    }

    if not line.is_lost and lost.has(line.number) { disputed.add(line.number) }
  }

  disputed
}

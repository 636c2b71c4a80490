// Notices when a log's numbering may have restarted, which would pass new probes off as repeats.
import ./probes { Probe }

// Returns the position of the first line that changes a probe's result too late, which is after the
// log has gone more than `max_late` numbers past that probe.
pub fn find(lines: [Probe], max_late: Int) -> Int? {
  require max_late >= 0

  // Few probes have lines that disagree, and following only those keeps a long log quick.
  disputed = disputed_numbers(lines)

  // Each one is recent from its first line, until the log goes too far past it.
  var seen = Set<Probe>(), recent = Heap<Int>(), left_behind = Set<Int>()
  for at, line in lines {
    while recent.peek() is some(lowest) and line.number - lowest > max_late {
      left_behind.add(lowest)
      recent.pop(is_lower)
    }

    if not disputed.has(line.number) or seen.has(line) { continue }
    if left_behind.has(line.number) { return at }
    seen.add(line)
    recent.push(line.number, is_lower)
  }

  none
}

fn is_lower(a: Int, b: Int) -> Bool { a < b }

// The probes that the log calls lost on one line and answered on another.
fn disputed_numbers(lines: [Probe]) -> Set<Int> {
  var lost = Set<Int>(), disputed = Set<Int>()
  for line in lines {
    if line.is_lost { lost.add(line.number) }
  }

  for line in lines {
    if not line.is_lost and lost.has(line.number) { disputed.add(line.number) }
  }

  disputed
}

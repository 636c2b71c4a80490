// Turns a station's log into a list that has each probe exactly once.

pub type Number = Int where it >= 0

// What one line of the log says. Lines come in any order, and several may be about the same probe.
pub data Line { number: Number, is_lost: Bool }

// What all the lines about one probe come to.
pub data Probe { number: Number, is_lost: Bool }

pub table Problem | message: LogLine {
  bad_shape       | "expected a probe number and a result, as in \"17 ok\""
  bad_number      | "a probe number is a whole number from 0 to 9223372036854775807"
  bad_result      | "a result is \"ok\" or \"lost\""
  bad_ending      | "a line has to end with LF or CR LF, and not with CR alone"
}

// Returns none for a line that's blank or only has a comment.
pub fn parse_line(text: [u8]) -> Line? {
  // A line is refused unless it's blank, or is just a number and a result. Nothing is guessed.
  spec comment_at = text.find_where(byte => byte == '#') else text.size
  spec fields = text[..comment_at].word_list()
  spec is_probe = fields.size == 2
    and fields[0].parse_digits(10) is not none
    and (fields[1] == "ok" or fields[1] == "lost")
  claim succeeds == ((fields.is_empty() or is_probe) and not hides_a_line(text[comment_at..]))
  claim if succeeds { (result is none) == fields.is_empty() }
  claim if succeeds and result is some(line) {
    line.number == value_of_digits(fields[0], 10) and line.is_lost == (fields[1] == "lost")
  }

  (before_comment, _) = text.cut('#')
  if hides_a_line(text[before_comment.size..]) { fail Problem.bad_ending }

  var words = before_comment.words()
  digits = try words.next()
  outcome = words.next() else fail Problem.bad_shape
  if words.next() is not none { fail Problem.bad_shape }

  number = digits.parse_digits(10) else fail Problem.bad_number
  if outcome != "ok" and outcome != "lost" { fail Problem.bad_result }
  Line { number, is_lost: outcome == "lost" }
}

// If a comment's line ended with CR alone, the lines after it would pass for more of the comment.
fn hides_a_line(comment: [u8]) -> Bool {
  comment.cut('\r') is (_, some(rest)) and not rest.trim().is_empty()
}

pub spec fn says_answered(lines: [Line], number: Int) -> Bool {
  any line in lines { line.number == number and not line.is_lost }
}

pub spec fn says_lost(lines: [Line], number: Int) -> Bool {
  any line in lines { line.number == number and line.is_lost }
}

// Each number that the log has a line for, once.
pub spec fn numbers_in(lines: [Line]) -> [Int] {
  claim result.all_distinct(number => number)
  claim every line in lines { result.has(line.number) }
  claim every number in result { says_answered(lines, number) or says_lost(lines, number) }

  last = lines.last() else return []
  earlier = numbers_in(lines[..lines.size - 1])
  if earlier.has(last.number) { earlier } else { earlier + [last.number] }
}

pub spec fn is_rising(probes: [Probe]) -> Bool {
  every i in 0..probes.size, j in 0..i { probes[j].number < probes[i].number }
}

spec fn line_for(probe: Probe) -> Line { Line { number: probe.number, is_lost: probe.is_lost } }
spec fn probe_for(line: Line) -> Probe { Probe { number: line.number, is_lost: line.is_lost } }

// Puts the log's lines in order, and merges those that are about the same probe.
pub fn merge(lines: [Line]) -> List<Probe> {
  // No probe is counted twice, and none is dropped.
  claim is_rising(result)
  claim every line in lines {
    any probe in result { probe.number == line.number }
  }

  // Nothing is made up, so a probe is only lost if a line says that it was.
  claim every probe in result { lines.has(line_for(probe)) }

  // A probe that had any reply isn't lost.
  claim every line in lines {
    if not line.is_lost { result.has(probe_for(line)) }
  }

  var sorted = copy lines
  sorted.sort_by_int(line => line.number)

  var probes = List<Probe>()
  for line in sorted {
    if edit probes.last() is some(last) and last.number == line.number {
      if not line.is_lost { last.is_lost = false }
    } else {
      probes.push(Probe { number: line.number, is_lost: line.is_lost })
    }
  }

  probes
}

// `merge`'s claims in one term, for the code that relies on them.
pub spec fn is_merge_of(probes: [Probe], lines: [Line]) -> Bool {
  is_rising(probes)
    and lines.all(line => probes.any(probe => probe.number == line.number))
    and probes.all(probe => lines.has(line_for(probe)))
    and lines.all(line => line.is_lost or probes.has(probe_for(line)))
}

// Counting the merged probes gives the log's own counts.
pub proof fn merge_counts_each_once(probes: [Probe], lines: [Line]) {
  require is_merge_of(probes, lines)

  spec numbers = numbers_in(lines)
  claim probes.size == numbers.size
  claim probes.count(probe => probe.is_lost)
    == numbers.count(number => not says_answered(lines, number))

  unanswered = numbers.filter(number => not says_answered(lines, number))
  one_for_each(probes, probe => probe.number, numbers)
  one_for_each(probes.filter(probe => probe.is_lost), probe => probe.number, unanswered)
}

// Shuffling a log's lines, or repeating them, doesn't change its probes.
pub proof fn order_and_repeats_are_ignored(tidy: [Line], untidy: [Line]) {
  require tidy.all(line => untidy.has(line)), untidy.all(line => tidy.has(line))
  claim merge(tidy) == merge(untidy)

  // Both have the same probes, and there's only one way to put those in order.
  same_members_sorted(merge(tidy), merge(untidy), (a, b) => a.number < b.number)
}

// Counts the probes that the log calls lost on one line and answered on another.
pub fn count_late_replies(lines: [Line], probes: [Probe]) -> Int {
  proved require is_merge_of(probes, lines)
  claim result
    == numbers_in(lines).count(number => says_lost(lines, number) and says_answered(lines, number))

  var given_up = Set<Int>()
  for at, line in lines {
    // The prover doesn't always find these by itself.
    invariant every number in given_up { says_lost(lines, number) }
    invariant every earlier in lines[..at] {
      if earlier.is_lost { given_up.has(earlier.number) }
    }

    if line.is_lost { given_up.add(line.number) }
  }

  spec called_lost = numbers_in(lines).filter(number => says_lost(lines, number))
  proof one_for_each(given_up.keys(), number => number, called_lost)
  proof merge_counts_each_once(probes, lines)
  given_up.size - probes.count(probe => probe.is_lost)
}

// If the items' numbers are just these, with no repeats, there are as many items as numbers.
proof fn one_for_each<T: Exact>(items: [T], number_of: fn(T) -> Int, numbers: [Int]) {
  require items.all_distinct(number_of), numbers.all_distinct(number => number)
  require every item in items { numbers.has(number_of(item)) }
  require every number in numbers {
    any item in items { number_of(item) == number }
  }

  claim items.size == numbers.size

  pigeonhole(items, number_of, numbers)
  pigeonhole(numbers, number => number, items.map(number_of))
}

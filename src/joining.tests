import ./probes { Line }
import ./runs { Outcome }
import ./samples { spells_at }

type Few = Int where 1 <= it <= 4

// Also marks each number that's in a short gap between two marks, unless the gap has time off.
fn with_gaps_marked(marks: [Bool], outcomes: [Outcome], max_gap: Int) -> List<Bool> {
  var filled = copy marks
  for low in 0..marks.size {
    for high in low + 1..marks.size {
      if marks[low]
          and marks[high]
          and high - low - 1 <= max_gap
          and not outcomes[low..high].has(:off) {
        filled[low..high].fill(true)
      }
    }
  }

  filled
}

test "joining gives the spells that marking their short gaps would" (
  drawn: [(Outcome, Bool); 30],
  max_gap: Few,
) {
  outcomes = drawn.map(((outcome, _)) => outcome)
  marks = drawn.map(((outcome, mark)) => mark and outcome != :off)

  // The lines are out of order and repeated, and every reply comes late.
  tidy = samples.lines_of(samples.probes_of(outcomes))
  lines = tidy.map(line => Line { ..line, is_lost: true }) + tidy.reversed()
  expect of(spells_at(marks, outcomes), probes.merge(lines), max_gap)
    == spells_at(with_gaps_marked(marks, outcomes, max_gap), outcomes)
}

test "time off keeps spells apart, however long a gap may be" {
  outcomes: List<Outcome> = [:lost, :answered, :answered, :answered, :lost]
  labeled = spells_at([true, false, false, false, true], outcomes)
  probes = samples.probes_of(outcomes)
  expect of(labeled, probes, Int.max_value())
    == [Spell { first: 0, last: 4, lost: 2, is_start_seen: false, is_end_seen: false }]

  // Neither spell touches the missing probe.
  expect of(labeled, probes.filter(probe => probe.number != 2), Int.max_value()) == labeled
}

test "spells at the lowest and highest numbers are joined like any others" {
  high = Int.max_value()
  probes = [0, 1, 2, high - 2, high - 1, high].map(number => Probe {
    number,
    is_lost: number != 1 and number != high - 1,
  })

  labeled = [0, 2, high - 2, high].map(number => {
    Spell { first: number, last: number, lost: 1, is_start_seen: true, is_end_seen: true }
  })

  expect of(labeled, probes, each(1, high)).map(spell => (spell.first, spell.last, spell.lost))
    == [(0, 2, 2), (high - 2, high, 2)]
}

// Describes a log as runs of probe numbers that all had the same outcome.
import ./probes { Probe, is_rising }

// `off` is a number that the log doesn't have, because the logger was off.
pub type Outcome = answered | lost | off

pub type Length = Int where it >= 1
pub data Run { outcome: Outcome, length: Length }

pub spec fn total(runs: [Run], outcome: Outcome) -> Int {
  runs.sum(run => if run.outcome == outcome { run.length } else { 0 })
}

// The outcome of each probe number in turn.
pub spec fn expanded(runs: [Run]) -> [Outcome] {
  runs.flat_map(run => range_list(0, run.length).map(_ => run.outcome))
}

// What became of a probe number.
pub spec fn outcome_of(probes: [Probe], number: Int) -> Outcome {
  if probes.any(probe => probe.number == number and not probe.is_lost) {
    :answered
  } else if probes.any(probe => probe.number == number and probe.is_lost) {
    :lost
  } else {
    :off
  }
}

pub fn of(probes: [Probe]) -> List<Run> {
  proved require is_rising(probes)

  // The runs have each probe once, and every other number in between is time off.
  claim total(result, :lost) == probes.count(probe => probe.is_lost)
  claim total(result, :answered) == probes.count(probe => not probe.is_lost)
  claim if probes.size > 0 {
    total(result, :off) == probes[probes.size - 1].number - probes[0].number + 1 - probes.size
  }

  // They're in the log's order, which is what makes loss bursty.
  claim if probes.size > 0 {
    expanded(result).size == probes[probes.size - 1].number - probes[0].number + 1
  }

  claim every offset, outcome in expanded(result) {
    outcome == outcome_of(probes, probes[0].number + offset)
  }

  // An outage is never split into two runs.
  claim every at in 1..result.size { result[at - 1].outcome != result[at].outcome }

  var runs = List<Run>()
  for at, probe in probes {
    invariant total(runs, :lost) == probes[..at].count(each => each.is_lost)
    invariant total(runs, :answered) == probes[..at].count(each => not each.is_lost)
    invariant total(runs, :off)
      == if at == 0 { 0 } else { probes[at - 1].number - probes[0].number + 1 - at }
    invariant expanded(runs).size
      == if at == 0 { 0 } else { probes[at - 1].number - probes[0].number + 1 }
    invariant every offset, outcome in expanded(runs) {
      outcome == outcome_of(probes, probes[0].number + offset)
    }

    if at > 0 and probe.number - probes[at - 1].number > 1 {
      runs.push(Run { outcome: :off, length: probe.number - probes[at - 1].number - 1 })
    }

    outcome: Outcome = if probe.is_lost { :lost } else { :answered }
    if edit runs.last() is some(last) and last.outcome == outcome {
      last.length += 1
    } else {
      runs.push(Run { outcome, length: 1 })
    }
  }

  runs
}

import random
import ./probes { Line }
import ./report
import ./samples

const short_lesson = Lesson { length: 60, dropout: 3 }

fn played_lines(link: Model, count: Size, seed: Int) -> List<Line> {
  samples.lines_of(samples.played_probes(link, count, seed))
}

fn findings_of(lines: [Line]) -> Findings { of(merged_log.of(lines), short_lesson) }

test "repeating and shuffling the lines changes nothing that's found" (seed: Int) {
  played = played_lines(samples.bursty, 2000, seed)
  var rng = random.new(seed), untidy = copy played
  untidy.extend(rng.sample(played, 300))
  untidy.extend(rng.sample(played, 300).map(line => Line { ..line, is_lost: true }))
  rng.shuffle(edit untidy)

  expected = findings_of(played)
  found = findings_of(untidy)
  expect found.counts.repeats == 600
  expect Findings { ..found, counts: Counts { ..found.counts, repeats: 0, late_replies: 0 } }
    == expected
}

test "time off doesn't make a steady link look lossy or bursty" {
  played = played_lines(samples.steady, 10_000, 8)
  gap = each(1, 600, 1 << 55)
  spread = played.map(line => Line { ..line, number: line.number + line.number / 100 * gap })

  expected = findings_of(played)
  found = findings_of(spread)
  expect found.counts.off() == 99 * gap
  expect found.link() == expected.link()
  expect found.chosen == 0
  expect found.fits[0].log_likelihood.is_near(expected.fits[0].log_likelihood, 1e-6)
  expect found.labeled.is_empty()
}

// A logger and a modem often share their power, so loss may cling to the ends of a session.
data Session { lost_at_start: u8, middle: Middle, length: u8, lost_at_end: u8, off: Doublings }
type Middle = quiet | fading | alternating
type Doublings = Int where 0 <= it <= 60

fn lines_of_sessions(sessions: [Session; 4], seed: Int) -> List<Line> {
  var rng = random.new(seed), lines = List<Line>(), number = 0
  for session in sessions {
    var losses = List.filled(Int(session.lost_at_start), true)
    for at in 0..=4 * Int(session.length) {
      losses.push(match session.middle {
        :quiet => rng.chance(0.005)
        :fading => rng.chance(0.3)
        :alternating => at % 2 == 0
      })
    }

    losses.grow_by(Int(session.lost_at_end), true)
    for at, is_lost in losses { lines.push(Line { number: number + at, is_lost }) }
    number += losses.size + (1 << session.off) - 1
  }

  lines
}

test "every model loses just as much as the log did, wherever the time off falls" (
  sessions: [Session; 4],
  seed: Int,
) {
  found = findings_of(lines_of_sessions(sessions, seed))
  for fit in found.fits {
    long_run_loss = fit.link.step(:lost).forward(fit.link.shares()).sum()
    expect long_run_loss.is_near(found.counts.loss(), 1e-9)
  }
}

// Puts some dead sessions before played[at], each with this much time off on both sides.
fn with_outage(played: [Line], at: Int, sessions: Int, length: Int, off: Int) -> List<Line> {
  var lines = copy played[..at], number = at + off
  for _ in 0..sessions {
    for step in 0..length { lines.push(Line { number: number + step, is_lost: true }) }
    number += length + off
  }

  lines + played[at..].map(line => Line { ..line, number: number + line.number - at })
}

// This needs the way `same_stays` of holding a model to the logged time.
test "an outage beside time off, or an end of the log, leaves the other bursts as they were" {
  seed = each(0..24)
  var rng = random.new(seed)
  played = played_lines(samples.bursty, 15_000, seed)
  off = [0, 100, 86_400, 1 << 50][seed % 4]
  lines = with_outage(played, 7500 * (seed % 3), rng.between(1, 10), rng.between(600, 5000), off)

  expected = findings_of(played).link()
  found = findings_of(lines)
  for state in 0..2 {
    expect (found.link().mean_stay(state) / expected.mean_stay(state)).is_near(1.0, 0.1)
  }

  // The dead state has just the time that it was logged for.
  expect (found.link().shares()[2] * F64(lines.size)).is_near(F64(lines.size - played.size), 10.0)
}

// Forty probes, and then some time off.
data Visit { weather: Weather, off: Doublings }
type Weather = clear | dead | choppy | failing | recovering

fn lines_of_visits(visits: [Visit]) -> List<Line> {
  var lines = List<Line>(), number = 0
  for visit in visits {
    for at in 0..40 {
      is_lost = match visit.weather {
        :clear => false
        :dead => true
        :choppy => at % 7 != 3
        :failing => at >= 20
        :recovering => at < 20
      }

      lines.push(Line { number: number + at, is_lost })
    }

    number += 40 + (1 << visit.off) - 1
  }

  lines
}

test "a figure is unknown just if it rests on spells that nobody saw begin or end" (
  visits: [Visit; 3],
) {
  lines = lines_of_visits(visits)
  found = findings_of(lines)
  is_unseen = not found.labeled.is_empty() and found.labeled.all(spell => {
    not lines.any(line => line.number == spell.first - 1 or line.number == spell.last + 1)
  })

  has_outage = found.labeled.any(spell => {
    lines.all(line => line.is_lost or not (spell.first <= line.number <= spell.last))
  })

  for row in report.text_of(found, 1s).lines() {
    name = row.words().first() else ""
    expect row.contains("unknown") == match name {
      "good" | "bad" | "Typical" | "How" => is_unseen
      "Estimate" => is_unseen and has_outage
      else => false
    }
  }
}

test "if the link only changed while the logger was off, no time depends on for how long" (
  is_dead: [Bool; 3],
  off: Doublings,
) {
  times = [max(off, 1), 20].map(doublings => {
    visits =
      is_dead.map(dead => Visit { weather: if dead { :dead } else { :clear }, off: doublings })
    text = report.text_of(findings_of(lines_of_visits(visits)), 1s)

    // These are the mean stays, the typical length, and the rates of spells and of interruptions.
    var cells = List<Text>()
    for row in text.lines() {
      columns = row.split_text("  ").map(cell => cell.trim()).filter(cell => cell != "")
      match columns {
        ["good" | "bad", _, _, stay] => cells.push(stay)
        ["Typical length" | "How often" | "Estimate", time, ..] => cells.push(time)
        else => {}
      }
    }

    cells
  })

  expect not times[0].is_empty() and times[0] == times[1]
}

test "the spells are labeled by the model that's chosen" {
  (truth, chosen, other) = each((samples.bursty, 1, 0), (samples.stormy, 2, 1))
  played = played_lines(truth, 10_000, 4)
  found = findings_of(played)
  merged = probes.merge(played)
  expect found.chosen == chosen
  expect found.labeled
    == spells.without_short_stretches(spells.bad_stretches(found.fits[chosen].link, merged), 3)
  expect found.labeled
    != spells.without_short_stretches(spells.bad_stretches(found.fits[other].link, merged), 3)
}

// A stretch of probes that all had the same result, and may overlap another.
data Stretch { first: probes.Number, more: u8, is_lost: Bool }

test "any log gets a report whose figures make sense" (stretches: [Stretch; 6]) {
  var lines = List<Line>()
  for stretch in stretches {
    for step in 0..=min(Int(stretch.more), Int.max_value() - stretch.first) {
      lines.push(Line { number: stretch.first + step, is_lost: stretch.is_lost })
    }
  }

  found = findings_of(lines)
  expect found.fits.all(fit => -1e9 < fit.log_likelihood < 1e-9)
  expect found.link().shares().sum().is_near(1.0, 1e-9)
  text = report.text_of(found, 1s, lists_all_spells: true)
  expect not text.contains("NaN") and not text.contains("inf")
}

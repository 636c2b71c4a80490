import random
import ./report
import ./samples

const short_lesson = Lesson { length: 60, dropout: 3 }

test "repeating and shuffling the lines changes nothing that's found" (seed: Int) {
  log = samples.log_of(samples.bursty, 2000, seed)
  var rng = random.new(seed), untidy = copy log
  untidy.extend(rng.sample(log, 300))
  untidy.extend(rng.sample(log, 300).map(probe => Probe { ..probe, is_lost: true }))
  rng.shuffle(edit untidy)

  expected = of(log, short_lesson)
  found = of(untidy, short_lesson)
  expect found.counts.repeats == 600
  expect Findings { ..found, counts: Counts { ..found.counts, repeats: 0, late_replies: 0 } }
    == expected
}

test "time off doesn't make a steady link look lossy or bursty" {
  log = samples.log_of(samples.steady, 10_000, 8)
  gap = each(1, 600, 1 << 55)
  spread = log.map(probe => Probe { ..probe, number: probe.number + probe.number / 100 * gap })

  expected = of(log, short_lesson)
  found = of(spread, short_lesson)
  expect found.counts.off() == 99 * gap
  expect found.link() == expected.link()
  expect found.chosen == 0
  expect found.fits[0].log_likelihood.is_near(expected.fits[0].log_likelihood, 1e-6)
  expect found.spells.is_empty()
}

test "the spells are labeled by the model that's chosen" {
  (truth, chosen, other) = each((samples.bursty, 1, 0), (samples.stormy, 2, 1))
  log = samples.log_of(truth, 10_000, 4)
  found = of(log, short_lesson)
  expect found.chosen == chosen
  expect found.spells == spells.label(found.fits[chosen].link, log)
  expect found.spells != spells.label(found.fits[other].link, log)
}

// A stretch of probes that all had the same result, and may overlap another.
data Stretch { first: probes.Number, more: u8, is_lost: Bool }

test "any log gets a report whose figures make sense" (stretches: [Stretch; 6]) {
  var lines = List<Probe>()
  for stretch in stretches {
    for step in 0..=min(Int(stretch.more), Int.max_value() - stretch.first) {
      lines.push(Probe { number: stretch.first + step, is_lost: stretch.is_lost })
    }
  }

  found = of(lines, short_lesson)
  expect found.fits.all(fit => -1e9 < fit.log_likelihood < 1e-9)
  expect found.link().shares().sum().is_near(1.0, 1e-9)
  text = report.write(found, 1s, true)
  expect not text.contains("NaN") and not text.contains("inf")
}

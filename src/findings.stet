// Takes a log through each stage of the analysis.
import ./choice
import ./fit { Fit }
import ./lesson { Lesson, Record }
import ./likelihood
import ./model { Model }
import ./probes { Probe }
import ./runs
import ./spells { Spell }

pub data Counts {
  first: Int,
  last: Int,
  probes: Size,
  lost: Size,
  repeats: Size,
  late_replies: Int,
}

// `chosen` is a position in `fits`, where the first is independent loss.
pub data Findings {
  counts: Counts,
  fits: List<Fit>,
  chosen: Int,
  spells: List<Spell>,
  lesson: Lesson,
  record: Record,
}

pub fn Findings.link(self) -> Model { @fits[@chosen].link }

// `lines` is what the log says, in the log's own order.
pub fn of(lines: [Probe], lesson: Lesson) -> Findings {
  require not lines.is_empty()

  // A model with hidden states is only reported if it beats the one with independent loss.
  claim result.fits[0].link.states.size == 1
  claim if result.fits[result.chosen].link.states.size > 1 {
    choice.bic(result.fits[result.chosen], result.counts.probes)
      < choice.bic(result.fits[0], result.counts.probes)
  }

  // The link is never blamed for time that the log says nothing about.
  claim if lines.all(line => not line.is_lost) { result.counts.lost == 0 }
  claim every spell in result.spells, number in spell.first..=spell.last {
    any line in lines { line.number == number }
  }

  merged = probes.merge(lines)
  counts = Counts {
    first: merged[0].number,
    last: merged[merged.size - 1].number,
    probes: merged.size,
    lost: merged.count(probe => probe.is_lost),
    repeats: lines.size - merged.size,
    late_replies: probes.count_late_replies(lines, merged),
  }

  log = runs.of(merged)
  fits = fit.each_size(likelihood.plan(log), counts.loss())
  chosen = choice.best(fits, counts.probes)
  labeled = spells.label(fits[chosen].link, merged)
  Findings { counts, fits, chosen, spells: labeled, lesson, record: lesson.record_in(log) }
}

pub fn Counts.loss(self) -> F64 { F64(@lost) / F64(@probes) }

// How many probe numbers went by while the logger was off.
pub fn Counts.off(self) -> Int { @last - @first - (@probes - 1) }

// Takes a log through each stage of the analysis.
import ./choice
import ./fit { Fit }
import ./lesson { Lesson, Record }
import ./likelihood
import ./model { Model }
import ./probes { Probe }
import ./runs
import ./spells { Spell }

pub data Counts {
  first: Int,
  last: Int,
  probes: Size,
  lost: Size,
  repeats: Size,
  late_replies: Int,
}

// `chosen` is a position in `fits`, where the first is independent loss.
pub data Findings {
  counts: Counts,
  fits: List<Fit>,
  chosen: Int,
  spells: List<Spell>,
  lesson: Lesson,
  record: Record,
}

pub fn Findings.link(self) -> Model { @fits[@chosen].link }

// `lines` is what the log says, in the log's own order.
pub fn of(lines: [Probe], lesson: Lesson) -> Findings {
  require not lines.is_empty()

  merged = probes.merge(lines)
  counts = Counts {
    first: merged[0].number,
    last: merged[merged.size - 1].number,
    probes: merged.size,
    lost: merged.count(probe => probe.is_lost),
    repeats: lines.size - merged.size,
    late_replies: probes.count_late_replies(lines, merged),
  }

  log = runs.of(merged)
  fits = fit.each_size(likelihood.plan(log), counts.loss())
  chosen = choice.best(fits, counts.probes)
  labeled = spells.label(fits[chosen].link, merged)
  Findings { counts, fits, chosen, spells: labeled, lesson, record: lesson.record_in(log) }
}

pub fn Counts.loss(self) -> F64 { F64(@lost) / F64(@probes) }

// How many probe numbers went by while the logger was off.
pub fn Counts.off(self) -> Int { @last - @first - (@probes - 1) }

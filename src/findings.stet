// Takes a log through each stage of the analysis.
import ./choice
import ./fit { Fit }
import ./lesson { Lesson, Record }
import ./likelihood
import ./merged_log { Counts, MergedLog }
import ./model { Model }
import ./runs
import ./spells { Spell }

// `chosen` is a position in `fits`, where the first is independent loss. `labeled` has the spells
// as they are before any joining.
pub data Findings {
  counts: Counts,
  fits: List<Fit>,
  chosen: Int,
  labeled: List<Spell>,
  lesson: Lesson,
  record: Record,
}

pub fn Findings.link(self) -> Model { @fits[@chosen].link }

pub fn of(log: MergedLog, lesson: Lesson) -> Findings {
  claim result.counts == log.counts

  // A model with hidden states is only reported if it beats the one with independent loss.
  claim result.fits[0].link.states.size == 1
  claim if result.fits[result.chosen].link.states.size > 1 {
    choice.bic(result.fits[result.chosen], result.counts.probes)
      < choice.bic(result.fits[0], result.counts.probes)
  }

  // That's a fair contest, since independent loss has the log's own rate, and the best fit wins.
  claim identical(
    result.fits[0].link.states[0].loss,
    F64(result.counts.lost) / F64(result.counts.probes),
  )
  claim every other in result.fits {
    not (choice.bic(other, result.counts.probes)
      < choice.bic(result.fits[result.chosen], result.counts.probes))
  }

  // Each stage works from the merged log, and the labels come from the model that was chosen.
  claim identical(
    result.fits,
    fit.each_size(likelihood.plan(runs.of(log.probes)), result.counts.loss()),
  )
  claim result.labeled == spells.without_short_stretches(
    spells.bad_stretches(result.fits[result.chosen].link, log.probes),
    lesson.dropout,
  )
  claim spells.are_apart(result.labeled)
  claim result.lesson == lesson and result.record == lesson.record_in(runs.of(log.probes))

  // The link is never blamed for time that the log says nothing about.
  claim every spell in result.labeled, number in spell.first..=spell.last {
    any probe in log.probes { probe.number == number }
  }

  // A spell was seen to begin or end just if the log has the probe beside it.
  claim every spell in result.labeled { spells.has_true_ends(spell, log.probes) }

  // Whatever the model, no spell is known to be both under three probes and shorter than a dropout.
  claim every spell in result.labeled {
    if spell.is_start_seen and spell.is_end_seen {
      spell.last - spell.first + 1 >= min(3, lesson.dropout)
    }
  }

  counts = log.counts
  in_runs = runs.of(log.probes)
  fits = fit.each_size(likelihood.plan(in_runs), counts.loss())
  chosen = choice.best(fits, counts.probes)
  stretches = spells.bad_stretches(fits[chosen].link, log.probes)
  labeled = spells.without_short_stretches(stretches, lesson.dropout)
  Findings { counts, fits, chosen, labeled, lesson, record: lesson.record_in(in_runs) }
}

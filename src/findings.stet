// Takes a log through each stage of the analysis.
import ./choice
import ./fit { Fit }
import ./lesson { Lesson, Record }
import ./likelihood
import ./model { Model }
import ./probes { Probe, numbers_in, says_answered, says_lost }
import ./runs
import ./spells { Spell }

pub data Counts {
  first: Int,
  last: Int,
  probes: Size,
  lost: Size,
  repeats: Size,
  late_replies: Int,
}

// Each probe counts once, and is lost just if no line has its reply. Time off is all the other
// numbers from the log's lowest to its highest.
pub spec fn are_counts_of(counts: Counts, lines: [Probe]) -> Bool {
  numbers = numbers_in(lines)
  counts.probes == numbers.size
    and counts.repeats == lines.size - numbers.size
    and counts.lost == numbers.count(number => not says_answered(lines, number))
    and counts.late_replies
      == numbers.count(number => says_lost(lines, number) and says_answered(lines, number))
    and numbers.has(counts.first)
    and numbers.has(counts.last)
    and numbers.all(number => counts.first <= number <= counts.last)
    and counts.off() == counts.last - counts.first + 1 - numbers.size
}

// `chosen` is a position in `fits`, where the first is independent loss.
pub data Findings {
  counts: Counts,
  fits: List<Fit>,
  chosen: Int,
  spells: List<Spell>,
  lesson: Lesson,
  record: Record,
}

pub fn Findings.link(self) -> Model { @fits[@chosen].link }

// `lines` is what the log says, in the log's own order.
pub fn of(lines: [Probe], lesson: Lesson) -> Findings {
  require not lines.is_empty()

  claim are_counts_of(result.counts, lines)

  // A model with hidden states is only reported if it beats the one with independent loss.
  claim result.fits[0].link.states.size == 1
  claim if result.fits[result.chosen].link.states.size > 1 {
    choice.bic(result.fits[result.chosen], result.counts.probes)
      < choice.bic(result.fits[0], result.counts.probes)
  }

  // That's a fair contest, since independent loss has the log's own rate, and the best fit wins.
  claim identical(
    result.fits[0].link.states[0].loss,
    F64(result.counts.lost) / F64(result.counts.probes),
  )
  claim every other in result.fits {
    not (choice.bic(other, result.counts.probes)
      < choice.bic(result.fits[result.chosen], result.counts.probes))
  }

  // Each stage works from the merged log, and the labels come from the model that was chosen.
  spec once_each = probes.merge(lines)
  claim identical(
    result.fits,
    fit.each_size(likelihood.plan(runs.of(once_each)), result.counts.loss()),
  )
  claim result.spells == spells.without_blips(
    spells.label(result.fits[result.chosen].link, once_each),
    lesson.dropout,
  )
  claim spells.are_apart(result.spells)
  claim result.lesson == lesson and result.record == lesson.record_in(runs.of(once_each))

  // The link is never blamed for time that the log says nothing about.
  claim if lines.all(line => not line.is_lost) { result.counts.lost == 0 }
  claim every spell in result.spells, number in spell.first..=spell.last {
    any line in lines { line.number == number }
  }

  // A spell was seen to begin or end just if the log has a line for the probe beside it.
  claim every spell in result.spells { spells.has_true_ends(spell, lines) }

  // Whatever the model, no spell is known to be both under three probes and shorter than a dropout.
  claim every spell in result.spells {
    if spell.is_start_seen and spell.is_end_seen {
      spell.last - spell.first + 1 >= min(3, lesson.dropout)
    }
  }

  merged = probes.merge(lines)
  counts = count_merged(lines, merged)
  log = runs.of(merged)
  fits = fit.each_size(likelihood.plan(log), counts.loss())
  chosen = choice.best(fits, counts.probes)
  stretches = spells.label(fits[chosen].link, merged)
  prove every stretch in stretches, number in stretch.first..=stretch.last {
    any line in lines { line.number == number }
  }

  prove every stretch in stretches { spells.has_true_ends(stretch, lines) }
  labeled = spells.without_blips(stretches, lesson.dropout)
  Findings { counts, fits, chosen, spells: labeled, lesson, record: lesson.record_in(log) }
}

// The counts alone, for a log that isn't analyzed as a whole.
pub fn count(lines: [Probe]) -> Counts {
  require not lines.is_empty()
  claim are_counts_of(result, lines)

  count_merged(lines, probes.merge(lines))
}

fn count_merged(lines: [Probe], merged: [Probe]) -> Counts {
  require not lines.is_empty()
  proved require probes.is_merge_of(merged, lines)
  claim are_counts_of(result, lines)
  claim if lines.all(line => not line.is_lost) { result.lost == 0 }

  proof probes.merge_counts_each_once(merged, lines)

  Counts {
    first: merged[0].number,
    last: merged[merged.size - 1].number,
    probes: merged.size,
    lost: merged.count(probe => probe.is_lost),
    repeats: lines.size - merged.size,
    late_replies: probes.count_late_replies(lines, merged),
  }
}

pub fn Counts.loss(self) -> F64 { F64(@lost) / F64(@probes) }

// How many probe numbers went by while the logger was off.
pub fn Counts.off(self) -> Int { @last - @first - (@probes - 1) }

// Decides what the findings say about lessons, and whether the log bears that out.
import ./findings { Findings }
import ./model { Model }
import ./spells { Spell }

// How often lessons are interrupted.
pub type Rate = all_the_time | unknown | per_probe(F64)

pub data Estimate { rate: Rate, chance_uninterrupted: F64 }
pub type Doubt = short_log | few_lessons | far_from_seen

// `estimate` is the chosen model's. If that's a bursty one, `if_independent` is set beside it.
pub data Outlook { estimate: Estimate, if_independent: Estimate?, doubt: Doubt? }

pub fn of(found: Findings) -> Outlook {
  estimate = estimate_by(found.link(), found, is_rate_unknown: has_untimed_outage(found.labeled))
  if_independent = if found.chosen > 0 { estimate_by(found.fits[0].link, found) } else { none }
  Outlook { estimate, if_independent, doubt: doubt_about(estimate, found) }
}

fn estimate_by(link: Model, found: Findings, is_rate_unknown: Bool = false) -> Estimate {
  // A link that's never up has no interruptions to count, which mustn't read as good news.
  rate: Rate = if found.counts.lost == found.counts.probes {
    :all_the_time
  } else if is_rate_unknown {
    :unknown
  } else {
    :per_probe(found.lesson.interruptions_per_probe(link))
  }

  Estimate { rate, chance_uninterrupted: found.lesson.chance_uninterrupted(link) }
}

// An outage is one interruption, so if its length is unknown, so is the rate of interruptions.
fn has_untimed_outage(labeled: [Spell]) -> Bool {
  spells.are_untimed(labeled) and labeled.any(spell => spell.lost == spell.length())
}

// An estimate is in doubt unless this many whole lessons were seen, and it's this close to their
// uninterrupted share. The extra hair keeps rounding error from tipping a distance of just 0.2.
pub const enough_lessons = 10
const max_distance_from_seen = 0.2 + 1e-12

// Returns the first doubt that applies.
fn doubt_about(estimate: Estimate, found: Findings) -> Doubt? {
  if found.counts.probes / enough_lessons < found.lesson.length { return :short_log }
  if found.record.lessons < enough_lessons { return :few_lessons }

  seen = F64(found.record.uninterrupted_lessons) / F64(found.record.lessons)
  distance = (estimate.chance_uninterrupted - seen).abs()
  if distance <= max_distance_from_seen { none } else { :far_from_seen }
}

// Puts the findings into words.
import unicode { Align }
import ./choice
import ./clock { LogClock }
import ./findings { Findings }
import ./hourly { Hourly }
import ./merged_log { Counts }
import ./model { Model }
import ./spells { Spell }
import ./wording { date_and_time, percent, time_of }

const spells_in_short_list = 10

// An estimate gets a warning unless this many whole lessons were seen, and it's within `max_gap` of
// their uninterrupted share. The extra hair keeps rounding error from tipping a gap of just 0.2.
const enough_lessons = 10
const max_gap = 0.2 + 1e-12

// If `found` only covers some chosen hours, `whole_log` has the counts for all of the log.
// `joined` is what --join makes of its spells, which is then counted and listed in their place.
pub fn write(
  found: Findings,
  interval: Duration,
  lists_all_spells: Bool,
  clock: LogClock? = none,
  whole_log: Counts? = none,
  by_hour: Hourly? = none,
  joined: List<Spell>? = none,
) -> Text {
  // What's unknown goes by every labeled spell, listed or not, as it was before joining.
  claim before states_section(_, labeled, _) { labeled == found.labeled }
  claim before spells_section(_, labeled, _, _) { labeled == found.labeled }

  // The spells that are counted and listed are those after joining.
  claim before spells_section(_, _, count, _) { count == (joined else found.labeled).size }
  claim before spell_list(listed, _, _, _) { listed == (joined else found.labeled) }

  var sections: List<Text> = [log_section(whole_log else found.counts, interval, clock)]
  if whole_log is some(whole) {
    sections.push(chosen_hours_section(found.counts, whole.probes, interval))
  }

  sections.push(models_section(found))
  link = found.link()
  shown = joined else found.labeled
  if link.states.size == 1 {
    sections.push("Bad spells\n  None, since no bursty model beats independent loss.\n")
  } else {
    sections.push(states_section(link, found.labeled, interval))
    sections.push(spells_section(link, found.labeled, shown.size, interval))
  }

  if not shown.is_empty() {
    sections.push(spell_list(shown, interval, lists_all_spells, clock))
  }

  sections.push(lesson_section(found, interval))
  if by_hour is some(hours) { sections.push(hourly_section(hours)) }
  sections.join("\n")
}

fn log_section(counts: Counts, interval: Duration, clock: LogClock?) -> Text {
  logged = time_of(F64(counts.probes), interval)
  var rows: List<List<Text>> = [
    [
      "Probes",
      "{counts.probes.with_commas()}, numbered {counts.first} to {counts.last} ({logged})",
    ],
    ["Lost", losses_in(counts)],
    ["Repeats", counts.repeats.with_commas()],
    ["Late replies", counts.late_replies.with_commas()],
    ["Logger off", if counts.off() == 0 { "never" } else { time_of(F64(counts.off()), interval) }],
  ]

  if clock is some(times) {
    (first, last) = (times.due(counts.first), times.due(counts.last))
    rows.push(["Clock", "{date_and_time(first)} to {date_and_time(last)}"])
  }

  "Log\n" + indented_table(rows)
}

fn chosen_hours_section(kept: Counts, logged_probes: Size, interval: Duration) -> Text {
  "Chosen hours\n" + indented_table([
    ["Probes", "{kept.probes.with_commas()} ({time_of(F64(kept.probes), interval)})"],
    ["Lost", losses_in(kept)],
    ["Left out", (logged_probes - kept.probes).with_commas()],
  ])
}

fn losses_in(counts: Counts) -> Text { "{counts.lost.with_commas()} ({percent(counts.loss())})" }

fn models_section(found: Findings) -> Text {
  var rows: List<List<Text>> = [["Model", "Parameters", "Log-likelihood", "BIC"]]
  for at, fit in found.fits {
    var row: List<Text> = [
      name_of(fit.link),
      "{choice.parameters(fit)}",
      wording.tenths(fit.log_likelihood),
      wording.tenths(choice.score(fit, found.counts.probes)),
    ]

    if at == found.chosen { row.push("chosen") }
    rows.push(row)
  }

  "Models (the lowest BIC wins)\n" + indented_table(rows, [:left, :right, :right, :right])
}

fn name_of(link: Model) -> Text {
  if link.states.size == 1 { "independent loss" } else { "{link.states.size} hidden states" }
}

fn states_section(link: Model, labeled: [Spell], interval: Duration) -> Text {
  claim before indented_table(cells, _) {
    cells.size == link.states.size + 1 and every at in 0..link.states.size {
      cells[at + 1][3]
        == if spells.are_untimed(labeled) {
          "unknown"
        } else {
          time_of(link.mean_stay(at), interval)
        }
    }
  }

  shares = link.shares()
  var rows: List<List<Text>> = [["State", "Loss", "Share of time", "Mean stay"]]
  for at, state in link.states {
    stay = if spells.are_untimed(labeled) {
      "unknown"
    } else {
      time_of(link.mean_stay(at), interval)
    }

    rows.push([
      if spells.is_bad(link, at) { "bad" } else { "good" },
      percent(state.loss),
      percent(shares[at]),
      stay,
    ])
  }

  "Hidden states\n" + indented_table(rows, [:left, :right, :right, :right])
}

fn spells_section(link: Model, labeled: [Spell], after_joining: Size, interval: Duration) -> Text {
  claim before indented_table(cells, _) {
    if spells.are_untimed(labeled) {
      cells[0][1].starts_with("unknown") and cells[1][1] == "unknown"
    } else {
      cells[0][1].ends_with(" on average")
        and cells[1][1] == wording.rate(spells.pattern_of(link).starts_per_probe, interval)
    }
  }

  pattern = spells.pattern_of(link)
  var length = "unknown, since no spell was seen to begin or end", rate = "unknown"
  if not spells.are_untimed(labeled) {
    length = "{time_of(pattern.mean_length, interval)} on average"
    rate = wording.rate(pattern.starts_per_probe, interval)
  }

  var count = "{after_joining.with_commas()} in this log"
  if after_joining < labeled.size { count.add(" (joined from {labeled.size.with_commas()})") }

  "Bad spells\n"
    + indented_table([["Typical length", length], ["How often", rate], ["Labeled", count]])
}

fn spell_list(
  after_joining: [Spell],
  interval: Duration,
  lists_all: Bool,
  clock: LogClock? = none,
) -> Text {
  var title = "Likely bad spells", listed = copy after_joining
  if not lists_all and after_joining.size > spells_in_short_list {
    title = "The {spells_in_short_list} longest likely bad spells (--all-spells lists the rest)"
    listed = spells.longest(listed, spells_in_short_list)
  }

  var rows: List<List<Text>> = [["First", "Last", "Length", "Lost"]]
  var alignments: List<Align> = [:right, :right, :right, :right]
  if clock is not none {
    rows[0].insert(0, "Began")
    alignments.insert(0, :left)
  }

  for spell in listed {
    var row: List<Text> = [
      "{spell.first}",
      "{spell.last}",
      time_of(F64(spell.length()), interval),
      "{spell.lost} of {spell.length()}",
    ]

    if clock is some(times) { row.insert(0, date_and_time(times.due(spell.first))) }
    if spell.is_cut_short() { row.push("may be longer") }
    rows.push(row)
  }

  "{title}\n" + indented_table(rows, alignments)
}

fn lesson_section(found: Findings, interval: Duration) -> Text {
  // The estimate is the chosen model's.
  claim before indented_table(cells, _) {
    chosen = found.fits[found.chosen].link
    cells[1][0] == "Estimate"
      and cells[1][2] == wording.chance(found.lesson.chance_uninterrupted(chosen))
      and if found.counts.lost == found.counts.probes {
        cells[1][1] == "all the time"
      } else if spells.are_untimed(found.labeled)
          and found.labeled.any(spell => spell.lost == spell.last - spell.first + 1) {
            cells[1][1] == "unknown"
          } else {
            cells[1][1] == wording.rate(found.lesson.interruptions_per_probe(chosen), interval)
          }
  }

  // It's never left without a warning, unless ten whole lessons bear it out to within 20 points.
  spec seen = F64(found.record.uninterrupted_lessons) / F64(found.record.lessons)
  spec estimate = found.lesson.chance_uninterrupted(found.fits[found.chosen].link)
  claim (found.record.lessons >= 10 and (estimate - seen).abs() < 0.200_000_001)
    or result.ends_with(", so the estimate is rough.\n")
    or result.ends_with(", so the estimate may be far out.\n")
    or result.ends_with(", so the model may not suit this link.\n")

  (lesson, record, counts) = (found.lesson, found.record, found.counts)

  // A link that's never up has no interruptions to count, which mustn't read as good news.
  is_dead = counts.lost == counts.probes

  var rows: List<List<Text>> = [["", "Interrupted", "Uninterrupted lessons"]]
  var links: List<(Text, Model, Bool)> = [
    ("Estimate", found.link(), has_untimed_outage(found.labeled)),
  ]
  if found.chosen > 0 {
    links.push(("If loss were independent", found.fits[0].link, false))
  }

  for (name, link, is_rate_unknown) in links {
    rate = if is_rate_unknown {
      "unknown"
    } else {
      wording.rate(lesson.interruptions_per_probe(link), interval)
    }

    chance = wording.chance(lesson.chance_uninterrupted(link))
    rows.push([name, if is_dead { "all the time" } else { rate }, chance])
  }

  times = record.interruptions.with_noun("time")
  rows.push([
    "Seen in this log",
    "{times} in {time_of(F64(counts.probes), interval)}",
    if record.lessons == 0 {
      "no whole lesson was logged"
    } else {
      "{record.uninterrupted_lessons.with_commas()} of {record.lessons.with_commas()}"
    },
  ])

  length = time_of(F64(lesson.length), interval)
  dropout = time_of(F64(lesson.dropout), interval)
  losses = lesson.dropout.with_noun("lost probe", "lost probes in a row")
  var section = "Lessons of {length}, interrupted by {losses} ({dropout})\n" + indented_table(rows)
  if doubt_about_estimate(found) is some(doubt) { section.add(doubt.warning) }
  section
}

table Doubt     | warning: Str {
  short_log     | "  The log is shorter than {enough_lessons} lessons, so the estimate is rough.\n"
  few_lessons   | "  Fewer than {enough_lessons} whole lessons were logged, so the estimate may be far out.\n"
  far_from_seen | "  The estimate is far from what was seen, so the model may not suit this link.\n"
}

fn doubt_about_estimate(found: Findings) -> Doubt? {
  if found.counts.probes / enough_lessons < found.lesson.length { return :short_log }
  if found.record.lessons < enough_lessons { return :few_lessons }

  seen = F64(found.record.uninterrupted_lessons) / F64(found.record.lessons)
  gap = (found.lesson.chance_uninterrupted(found.link()) - seen).abs()
  if gap <= max_gap { none } else { :far_from_seen }
}

// An outage is one interruption, so if its length is unknown, so is the rate of interruptions.
fn has_untimed_outage(labeled: [Spell]) -> Bool {
  spells.are_untimed(labeled) and labeled.any(spell => spell.lost == spell.length())
}

fn hourly_section(hours: Hourly) -> Text {
  var rows: List<List<Text>> = [
    ["Hour", "Probes", "Lost", "Loss", "Spells", "Interruptions", "Uninterrupted lessons"],
  ]

  for hour, probes in hours.probes {
    if probes == 0 { continue }
    rows.push([
      "{hour.zero_pad(2)}:00",
      probes.with_commas(),
      hours.lost[hour].with_commas(),
      percent(F64(hours.lost[hour]) / F64(probes)),
      hours.spells[hour].with_commas(),
      hours.interruptions[hour].with_commas(),
      "{hours.uninterrupted_lessons[hour].with_commas()} of {hours.lessons[hour].with_commas()}",
    ])
  }

  "By hour of the day\n"
    + indented_table(rows, [:left, :right, :right, :right, :right, :right, :right])
}

fn indented_table(rows: [List<Text>], alignments: [Align] = []) -> Text {
  unicode.format_table(rows, alignments).lines().map(line => "  {line}\n").join("")
}

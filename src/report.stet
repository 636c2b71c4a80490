// Puts the findings into words.
import unicode { Align }
import ./choice
import ./clock { LogClock }
import ./estimates { Doubt, Estimate, enough_lessons }
import ./findings { Findings }
import ./hourly { Hourly }
import ./merged_log { Counts }
import ./model { Model }
import ./spells { Spell }
import ./wording { date_and_time, percent, time_of }

const spells_in_short_list = 10

// All that a report is written from.
pub data Report {
  found: Findings,
  after_joining: List<Spell>,  // the spells that are counted and listed, with --join or without
  interval: Duration,
  lists_all_spells: Bool,
  dated: Dated? = none,
}

// What a report can only have with --clock.
pub data Dated {
  clock: LogClock,
  whole_log: Counts?,  // the counts for all of the log, if the findings only cover chosen hours
  by_hour: Hourly?,
}

pub fn write(report: Report) -> Text {
  // What's unknown goes by every labeled spell, listed or not, as it was before joining.
  claim before states_section(labeled: given) { given == report.found.labeled }
  claim before spells_section(labeled: given) { given == report.found.labeled }

  // The spells that are counted and listed are those after joining.
  claim before spells_section(count_after_joining: count) { count == report.after_joining.size }
  claim before spell_list(after_joining: given) { given == report.after_joining }

  Report { found, after_joining, interval, lists_all_spells, dated } = report
  clock = dated?.clock
  var sections: List<Text> = [log_section(dated?.whole_log else found.counts, interval, clock)]
  if dated?.whole_log is some(whole) {
    sections.push(chosen_hours_section(found.counts, whole.probes, interval))
  }

  sections.push(models_section(found))
  link = found.link()
  if link.states.size == 1 {
    sections.push("Bad spells\n  None, since no bursty model beats independent loss.\n")
  } else {
    sections.push(states_section(link, found.labeled, interval))
    sections.push(spells_section(link, found.labeled, after_joining.size, interval))
  }

  if not after_joining.is_empty() {
    sections.push(spell_list(after_joining, interval, lists_all_spells, clock))
  }

  sections.push(lesson_section(found, interval))
  if dated?.by_hour is some(hours) { sections.push(hourly_section(hours)) }
  sections.join("\n")
}

fn log_section(counts: Counts, interval: Duration, clock: LogClock?) -> Text {
  logged = time_of(F64(counts.probes), interval)
  var rows: List<List<Text>> = [
    [
      "Probes",
      "{counts.probes.with_commas()}, numbered {counts.first} to {counts.last} ({logged})",
    ],
    ["Lost", losses_in(counts)],
    ["Repeats", counts.repeats.with_commas()],
    ["Late replies", counts.late_replies.with_commas()],
    ["Logger off", if counts.off() == 0 { "never" } else { time_of(F64(counts.off()), interval) }],
  ]

  if clock is some(times) {
    (first, last) = (times.due(counts.first), times.due(counts.last))
    rows.push(["Clock", "{date_and_time(first)} to {date_and_time(last)}"])
  }

  "Log\n" + indented_table(rows)
}

fn chosen_hours_section(kept: Counts, logged_probes: Size, interval: Duration) -> Text {
  "Chosen hours\n" + indented_table([
    ["Probes", "{kept.probes.with_commas()} ({time_of(F64(kept.probes), interval)})"],
    ["Lost", losses_in(kept)],
    ["Left out", (logged_probes - kept.probes).with_commas()],
  ])
}

fn losses_in(counts: Counts) -> Text { "{counts.lost.with_commas()} ({percent(counts.loss())})" }

fn models_section(found: Findings) -> Text {
  var rows: List<List<Text>> = [["Model", "Parameters", "Log-likelihood", "BIC"]]
  for at, fit in found.fits {
    var row: List<Text> = [
      name_of(fit.link),
      "{choice.parameters(fit)}",
      wording.tenths(fit.log_likelihood),
      wording.tenths(choice.score(fit, found.counts.probes)),
    ]

    if at == found.chosen { row.push("chosen") }
    rows.push(row)
  }

  "Models (the lowest BIC wins)\n" + indented_table(rows, [:left, :right, :right, :right])
}

fn name_of(link: Model) -> Text {
  if link.states.size == 1 { "independent loss" } else { "{link.states.size} hidden states" }
}

fn states_section(link: Model, labeled: [Spell], interval: Duration) -> Text {
  claim before indented_table(cells, _) {
    cells.size == link.states.size + 1 and every at in 0..link.states.size {
      cells[at + 1][3]
        == if spells.are_untimed(labeled) {
          "unknown"
        } else {
          time_of(link.mean_stay(at), interval)
        }
    }
  }

  shares = link.shares()
  var rows: List<List<Text>> = [["State", "Loss", "Share of time", "Mean stay"]]
  for at, state in link.states {
    stay = if spells.are_untimed(labeled) {
      "unknown"
    } else {
      time_of(link.mean_stay(at), interval)
    }

    rows.push([
      if spells.is_bad(link, at) { "bad" } else { "good" },
      percent(state.loss),
      percent(shares[at]),
      stay,
    ])
  }

  "Hidden states\n" + indented_table(rows, [:left, :right, :right, :right])
}

fn spells_section(
  link: Model,
  labeled: [Spell],
  count_after_joining: Size,
  interval: Duration,
) -> Text {
  claim before indented_table(cells, _) {
    if spells.are_untimed(labeled) {
      cells[0][1].starts_with("unknown") and cells[1][1] == "unknown"
    } else {
      cells[0][1].ends_with(" on average")
        and cells[1][1] == wording.rate(spells.pattern_of(link).starts_per_probe, interval)
    }
  }

  pattern = spells.pattern_of(link)
  var length = "unknown, since no spell was seen to begin or end", rate = "unknown"
  if not spells.are_untimed(labeled) {
    length = "{time_of(pattern.mean_length, interval)} on average"
    rate = wording.rate(pattern.starts_per_probe, interval)
  }

  var count = "{count_after_joining.with_commas()} in this log"
  if count_after_joining < labeled.size { count.add(" (joined from {labeled.size.with_commas()})") }

  "Bad spells\n"
    + indented_table([["Typical length", length], ["How often", rate], ["Labeled", count]])
}

fn spell_list(
  after_joining: [Spell],
  interval: Duration,
  lists_all: Bool,
  clock: LogClock? = none,
) -> Text {
  var title = "Likely bad spells", listed = copy after_joining
  if not lists_all and after_joining.size > spells_in_short_list {
    title = "The {spells_in_short_list} longest likely bad spells (--all-spells lists the rest)"
    listed = spells.longest(listed, spells_in_short_list)
  }

  var rows: List<List<Text>> = [["First", "Last", "Length", "Lost"]]
  var alignments: List<Align> = [:right, :right, :right, :right]
  if clock is not none {
    rows[0].insert(0, "Began")
    alignments.insert(0, :left)
  }

  for spell in listed {
    var row: List<Text> = [
      "{spell.first}",
      "{spell.last}",
      time_of(F64(spell.length()), interval),
      "{spell.lost} of {spell.length()}",
    ]

    if clock is some(times) { row.insert(0, date_and_time(times.due(spell.first))) }
    if spell.is_cut_short() { row.push("may be longer") }
    rows.push(row)
  }

  "{title}\n" + indented_table(rows, alignments)
}

fn lesson_section(found: Findings, interval: Duration) -> Text {
  // The estimate is the chosen model's.
  claim before indented_table(cells, _) {
    chosen = found.fits[found.chosen].link
    cells[1][0] == "Estimate"
      and cells[1][2] == wording.chance(found.lesson.chance_uninterrupted(chosen))
      and if found.counts.lost == found.counts.probes {
        cells[1][1] == "all the time"
      } else if spells.are_untimed(found.labeled)
          and found.labeled.any(spell => spell.lost == spell.last - spell.first + 1) {
            cells[1][1] == "unknown"
          } else {
            cells[1][1] == wording.rate(found.lesson.interruptions_per_probe(chosen), interval)
          }
  }

  // It's never left without a warning, unless ten whole lessons bear it out to within 20 points.
  spec seen = F64(found.record.uninterrupted_lessons) / F64(found.record.lessons)
  spec estimate = found.lesson.chance_uninterrupted(found.fits[found.chosen].link)
  claim (found.record.lessons >= 10 and (estimate - seen).abs() < 0.200_000_001)
    or result.ends_with(", so the estimate is rough.\n")
    or result.ends_with(", so the estimate may be far out.\n")
    or result.ends_with(", so the model may not suit this link.\n")

  (lesson, record, counts) = (found.lesson, found.record, found.counts)
  outlook = estimates.of(found)
  var rows: List<List<Text>> = [
    ["", "Interrupted", "Uninterrupted lessons"],
    estimate_row("Estimate", outlook.estimate, interval),
  ]

  if outlook.if_independent is some(estimate) {
    rows.push(estimate_row("If loss were independent", estimate, interval))
  }

  times = record.interruptions.with_noun("time")
  rows.push([
    "Seen in this log",
    "{times} in {time_of(F64(counts.probes), interval)}",
    if record.lessons == 0 {
      "no whole lesson was logged"
    } else {
      "{record.uninterrupted_lessons.with_commas()} of {record.lessons.with_commas()}"
    },
  ])

  length = time_of(F64(lesson.length), interval)
  dropout = time_of(F64(lesson.dropout), interval)
  losses = lesson.dropout.with_noun("lost probe", "lost probes in a row")
  var section = "Lessons of {length}, interrupted by {losses} ({dropout})\n" + indented_table(rows)
  if outlook.doubt is some(doubt) { section.add("  {warning_for(doubt)}\n") }
  section
}

fn estimate_row(name: Str, estimate: Estimate, interval: Duration) -> List<Text> {
  rate: Text = match estimate.rate {
    :all_the_time => "all the time"
    :unknown => "unknown"
    :per_probe(chance) => wording.rate(chance, interval)
  }

  [name, rate, wording.chance(estimate.chance_uninterrupted)]
}

table warning_for(doubt: Doubt) -> Text {
  :short_log     => "The log is shorter than {enough_lessons} lessons, so the estimate is rough."
  :few_lessons   => "Fewer than {enough_lessons} whole lessons were logged, so the estimate may be far out."
  :far_from_seen => "The estimate is far from what was seen, so the model may not suit this link."
}

fn hourly_section(hours: Hourly) -> Text {
  var rows: List<List<Text>> = [
    ["Hour", "Probes", "Lost", "Loss", "Spells", "Interruptions", "Uninterrupted lessons"],
  ]

  for hour, probes in hours.probes {
    if probes == 0 { continue }
    rows.push([
      "{hour.zero_pad(2)}:00",
      probes.with_commas(),
      hours.lost[hour].with_commas(),
      percent(F64(hours.lost[hour]) / F64(probes)),
      hours.spells[hour].with_commas(),
      hours.interruptions[hour].with_commas(),
      "{hours.uninterrupted_lessons[hour].with_commas()} of {hours.lessons[hour].with_commas()}",
    ])
  }

  "By hour of the day\n"
    + indented_table(rows, [:left, :right, :right, :right, :right, :right, :right])
}

fn indented_table(rows: [List<Text>], alignments: [Align] = []) -> Text {
  unicode.format_table(rows, alignments).lines().map(line => "  {line}\n").join("")
}

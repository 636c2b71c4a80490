// Puts the findings into words.
import unicode { Align }
import ./choice
import ./findings { Counts, Findings }
import ./model { Model }
import ./wording { percent, time_of }

pub fn write(found: Findings, interval: Duration) -> Text {
  var sections: List<Text> = [log_section(found.counts, interval), models_section(found)]
  link = found.fits[found.chosen].link
  if link.states.size > 1 { sections.push(states_section(link, interval)) }
  sections.join("\n")
}

fn log_section(counts: Counts, interval: Duration) -> Text {
  logged = time_of(F64(counts.probes), interval)
  "Log\n" + indented_table([
    [
      "Probes",
      "{counts.probes.with_commas()}, numbered {counts.first} to {counts.last} ({logged})",
    ],
    ["Lost", "{counts.lost.with_commas()} ({percent(counts.loss())})"],
    ["Repeats", counts.repeats.with_commas()],
    ["Late replies", counts.late_replies.with_commas()],
    ["Logger off", if counts.off() == 0 { "never" } else { time_of(F64(counts.off()), interval) }],
  ])
}

fn models_section(found: Findings) -> Text {
  var rows: List<List<Text>> = [["Model", "Parameters", "Log-likelihood", "BIC"]]
  for at, fit in found.fits {
    var row: List<Text> = [
      name_of(fit.link),
      "{choice.parameters(fit)}",
      wording.tenths(fit.log_likelihood),
      wording.tenths(choice.score(fit, found.counts.probes)),
    ]

    if at == found.chosen { row.push("chosen") }
    rows.push(row)
  }

  "Models (the lowest BIC wins)\n" + indented_table(rows, [:left, :right, :right, :right])
}

fn name_of(link: Model) -> Text {
  if link.states.size == 1 { "independent loss" } else { "{link.states.size} hidden states" }
}

fn states_section(link: Model, interval: Duration) -> Text {
  shares = link.shares()
  var rows: List<List<Text>> = [["State", "Loss", "Share of time", "Mean stay"]]
  for at, state in link.states {
    stay = time_of(link.mean_stay(at), interval)
    rows.push(["{at + 1}", percent(state.loss), percent(shares[at]), stay])
  }

  "Hidden states\n" + indented_table(rows, [:left, :right, :right, :right])
}

fn indented_table(rows: [List<Text>], alignments: [Align] = []) -> Text {
  unicode.format_table(rows, alignments).lines().map(line => "  {line}\n").join("")
}

// Puts the findings into words.
import ./probes { Probe }
import ./wording { percent, time_of }

// `lines` is what the log says, in the log's own order.
pub fn write(lines: [Probe], interval: Duration) -> Text {
  require not lines.is_empty()

  merged = probes.merge(lines)
  log_section(lines, merged, interval)
}

fn log_section(lines: [Probe], merged: [Probe], interval: Duration) -> Text {
  first = merged[0].number
  last = merged[merged.size - 1].number
  lost = merged.count(probe => probe.is_lost)
  off = last - first - (merged.size - 1)
  """
    Log
      Probes        {merged.size.with_commas()}, numbered {first} to {last} ({time_of(F64(merged.size), interval)})
      Lost          {lost.with_commas()} ({percent(F64(lost) / F64(merged.size))})
      Repeats       {(lines.size - merged.size).with_commas()}
      Late replies  {probes.count_late_replies(lines, merged).with_commas()}
      Logger off    {if off == 0 { "never" } else { time_of(F64(off), interval) }}

    """
}

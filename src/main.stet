// lossburst [OPTIONS] [FILE]
//
// Reads a log of probe results, and prints a report. Only this module uses files and streams.
import cli
import io
import ./clock { Anchor, LogClock }
import ./findings
import ./hourly
import ./joining
import ./lesson { Lesson, probes_in }
import ./merged_log { MergedLog }
import ./probes { Line }
import ./report { Dated, Report }
import ./restarts
import ./schedule { Days, Hours, Schedule, all_days, all_hours }

type Period = Duration where it > 0s, "must be more than zero"

// Learns a link's good and bad spells from a log with lines such as "17 ok" and "18 lost".
data Options {
  file: cli.FileOrDash?,   // the log, or standard input if there's none
  interval: Period = 1s,   // the time from one probe number to the next
  lesson: Period = 45m,    // how long a lesson lasts
  dropout: Period = 3s,    // how long every probe has to be lost, to interrupt a lesson
  max_late: Period = 10m,  // how late a reply can be, before it's taken for restarted numbering
  join: Period?,           // make one spell of those that have at most this time between them
  all_spells: Bool,        // list every likely bad spell, and not just the ten longest
  clock: Anchor?,          // the local time at which a probe was due, as in 17=2027-02-01T09:00
  hours: Hours?,           // keep only these hours, as in 09:00-12:00,13:00-15:00
  days: Days?,             // keep only these days, as in mon-wed,fri
  by_hour: Bool,           // show each hour of the day, with all dates together
}
  where dropout <= lesson, "--dropout is longer than --lesson",
    hours is none or clock is not none, "--hours needs --clock",
    days is none or clock is not none, "--days needs --clock",
    not by_hour or clock is not none, "--by-hour needs --clock"

Options is cli.Cli {
  file as "FILE"
  interval as "--interval TIME"
  lesson as "--lesson TIME"
  dropout as "--dropout TIME"
  max_late as "--max-late TIME"
  join as "--join TIME"
  clock as "--clock PROBE=TIME"
  hours as "--hours RANGES"
  days as "--days RANGES"
}

fn Options.lesson_in_probes(self) -> Lesson {
  Lesson { length: probes_in(@lesson, @interval), dropout: probes_in(@dropout, @interval) }
}

fn Options.log_clock(self) -> LogClock? {
  @clock.map(anchor => LogClock { anchor, interval: @interval })
}

// Returns none if neither hours nor days were chosen.
fn Options.schedule(self) -> Schedule? {
  if @hours is none and @days is none { return none }
  Schedule { hours: @hours else all_hours, days: @days else all_days }
}

type BadLine { line_number: Int, problem: probes.Problem }
type Restart { line_number: Int, probe_number: Int }

Restart is Shown {
  fn text(self) -> LogLine {
    what: LogLine = "probe {@probe_number} had the opposite result long before"
    advice: LogLine = "a longer --max-late allows later replies"
    "line {@line_number}: {what}, so the numbering may have restarted ({advice})"
  }
}

// `max_late` is in probes.
fn read_lines(file: cli.FileOrDash?, max_late: Int) -> List<Line> {
  // Each line that's parsed is kept, and there are no others.
  claim if succeeds {
    every probes.parse_line(_) returned parsed {
      if parsed is some(line) { result.has(line) }
    }
  }

  claim if succeeds {
    every line in result {
      any probes.parse_line(_) returned parsed { parsed == line }
    }
  }

  // The log is refused as restarted just if one of those lines, in their own order, is too late.
  claim before restarts.find(checked, limit) {
    limit == max_late and checked == probes.parse_line.calls.filter_map(call => try call.result)
  }

  claim (fails Restart) == (restarts.find returned some(_))
  claim if succeeds {
    every at in 0..result.size { not restarts.is_too_late(result, at, max_late) }
  }

  var lines = List<Line>(), line_numbers = List<Int>(), line_number = 0
  io.reader_or_stdin(file?.path()).each_line(text => {
    line_number += 1
    parsed = probes.parse_line(text) catch problem { fail BadLine { line_number, problem } }
    if parsed is some(line) {
      lines.push(line)
      line_numbers.push(line_number)
    }
  })

  if restarts.find(lines, max_late) is some(at) {
    fail Restart { line_number: line_numbers[at], probe_number: lines[at].number }
  }

  lines
}

// The report as it is with no clock.
fn report_on(log: MergedLog, options: Options) -> Report {
  found = findings.of(log, options.lesson_in_probes())
  after_joining = match options.join {
    some(gap) => joining.of(found.labeled, log.probes, probes_in(gap, options.interval))
    none => copy found.labeled
  }

  Report { found, after_joining, interval: options.interval, lists_all_spells: options.all_spells }
}

type ClockProblem = outside_calendar(probe_number: Int) | nothing_kept

fn dated_report_on(all_lines: [Line], clock: LogClock, options: Options) -> Report {
  if all_lines.first_where(line => not clock.covers(line.number)) is some(stray) {
    fail ClockProblem.outside_calendar(stray.number)
  }

  schedule = options.schedule()
  whole_log = schedule.map(_ => merged_log.of(all_lines).counts)
  log = match schedule {
    some(chosen) => kept_log(all_lines, chosen, clock)
    none => merged_log.of(all_lines)
  }

  undated = report_on(log, options)
  by_hour = if options.by_hour {
    hourly.of(log, undated.after_joining, undated.found.lesson, clock)
  } else {
    none
  }

  Report { ..undated, dated: Dated { clock, whole_log, by_hour } }
}

fn kept_log(all_lines: [Line], chosen: Schedule, clock: LogClock) -> MergedLog {
  kept_lines = chosen.keep(all_lines, clock)
  if kept_lines.is_empty() { fail ClockProblem.nothing_kept }
  merged_log.of(kept_lines)
}

fn main() -> u8 {
  // There's no report if any line was refused.
  claim before report.write(_) { probes.parse_line never failed }
  claim before io.write_stdout(_) { probes.parse_line never failed }
  claim if probes.parse_line failed _ { result != 0 }

  // Nor is there one if the numbering may have restarted.
  claim before io.write_stdout(_) { restarts.find returned none }
  claim if restarts.find returned some(_) { result != 0 }

  // The whole log is analyzed, or just its chosen hours if the options choose some.
  claim before findings.of(log: analyzed) {
    any cli.read<Options>(_) returned given {
      any read_lines(_, _) returned lines {
        if given.clock is some(anchor) and given.schedule() is some(chosen) {
          analyzed
            == merged_log.of(chosen.keep(lines, LogClock { anchor, interval: given.interval }))
        } else {
          analyzed == merged_log.of(lines)
        }
      }
    }
  }

  // Either way, "Log" is given the counts of the whole log, and a clock that covers all of it.
  claim before report.write(written) {
    any read_lines(_, _) returned lines {
      merged_log.are_counts_of(written.dated?.whole_log else written.found.counts, lines)
        and if written.dated is some(dated) {
          every line in lines { dated.clock.covers(line.number) }
        }
    }
  }

  // With --join, and only then, the report's spells are joined, within the probes that were kept.
  claim before report.write(written) {
    any cli.read<Options>(_) returned given {
      if given.join is some(gap) {
        any findings.of(analyzed, _) returned _ {
          any joining.of(labeled, logged, max_gap) returned joined {
            labeled == written.found.labeled
              and logged == analyzed.probes
              and written.after_joining == joined
              and max_gap == probes_in(gap, given.interval)
          }
        }
      } else {
        written.after_joining == written.found.labeled
      }
    }
  }

  // Joining changes none of the findings, which have all that's said of the models and lessons.
  claim before report.write(written) {
    any findings.of(_, _) returned found { identical(written.found, found) }
  }

  // The hours add up to the report's own totals.
  claim before report.write(written) {
    if written.dated?.by_hour is some(hours) {
      hours.probes.sum() == written.found.counts.probes
        and hours.lost.sum() == written.found.counts.lost
        and hours.spells.sum() == written.after_joining.size
        and hours.interruptions.sum() == written.found.record.interruptions
    }
  }

  options = cli.read<Options>("lossburst") catch e { return cli.report(e) }
  all_lines = read_lines(options.file, probes_in(options.max_late, options.interval)) catch e {
    return match e {
      BadLine(bad) => io.report(1, "lossburst: line {bad.line_number}: {bad.problem.message}")
      Restart(restart) => io.report(1, "lossburst: {restart}")
      io.Error(reason) => io.report(2, "lossburst: {reason}")
    }
  }

  if all_lines.is_empty() { return io.report(1, "lossburst: the log has no probes") }

  contents = match options.log_clock() {
    some(clock) => dated_report_on(all_lines, clock, options) catch e { return refuse(e) }
    none => report_on(merged_log.of(all_lines), options)
  }

  io.write_stdout(report.write(contents)) catch e {
    return io.report(3, "lossburst: the report is incomplete: {e}")
  }

  0
}

// Prints the message, and returns the exit code.
fn refuse(problem: ClockProblem) -> u8 {
  match problem {
    :outside_calendar(number) => {
      message: LogLine = "--clock puts probe {number} outside the years 1970 to 9999"
      cli.report(cli.invalid("lossburst", message))
    }
    :nothing_kept => io.report(1, "lossburst: the chosen hours have no probes")
  }
}

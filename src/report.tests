// The findings here are made by hand, so that each figure can be worked out without the program.
import ./fit { Fit }
import ./lesson { Lesson, Record }
import ./samples

// The report with no clock and no joining.
pub fn text_of(found: Findings, interval: Duration, lists_all_spells: Bool = false) -> Text {
  write(Report { found, after_joining: found.labeled, interval, lists_all_spells })
}

fn findings_choosing(chosen: Int) -> Findings {
  Findings {
    counts: Counts {
      first: 101,
      last: 7660,
      probes: 7200,
      lost: 144,
      repeats: 1234,
      late_replies: 7,
    },
    fits: [
      Fit { link: samples.steady, log_likelihood: -700.0 },
      Fit { link: samples.bursty, log_likelihood: -500.0 },
      Fit { link: samples.stormy, log_likelihood: -400.0 },
    ],
    chosen,
    labeled: [
      Spell { first: 101, last: 104, lost: 3, is_start_seen: false, is_end_seen: true },
      Spell { first: 2000, last: 2059, lost: 15, is_start_seen: true, is_end_seen: true },
    ],
    lesson: Lesson { length: 120, dropout: 3 },
    record: Record { interruptions: 12, lessons: 59, uninterrupted_lessons: 49 },
  }
}

test "every figure is the chosen model's, and every time follows the interval" {
  expect text_of(findings_choosing(2), 5s) == """
    Log
      Probes        7,200, numbered 101 to 7660 (10 h)
      Lost          144 (2.00%)
      Repeats       1,234
      Late replies  7
      Logger off    30 min

    Models (the lowest BIC wins)
      Model             Parameters  Log-likelihood     BIC
      independent loss           1          -700.0  1408.9
      2 hidden states            4          -500.0  1035.5
      3 hidden states            9          -400.0   879.9  chosen

    Hidden states
      State    Loss  Share of time  Mean stay
      good    0.20%         92.80%   36.2 min
      bad    20.00%          6.24%   13.9 min
      bad    95.00%          0.96%       25 s

    Bad spells
      Typical length  2.8 min on average
      How often       once every 39 min
      Labeled         2 in this log

    Likely bad spells
      First  Last  Length      Lost
        101   104    20 s    3 of 4  may be longer
       2000  2059   5 min  15 of 60

    Lessons of 10 min, interrupted by 3 lost probes in a row (15 s)
                                Interrupted          Uninterrupted lessons
      Estimate                  once every 50 min    83.42%
      If loss were independent  once every 7.4 days  99.91%
      Seen in this log          12 times in 10 h     49 of 59

    """
}

test "a larger model that wasn't chosen gives none of the figures" {
  two_states = text_of(findings_choosing(1), 5s)
  expect two_states.contains("  bad    80.00%          1.96%       50 s\n")
  expect two_states.contains("  Typical length  50 s on average\n")
  expect two_states.contains("  Estimate                  once every 36.6 min  83.98%\n")

  independent = text_of(Findings { ..findings_choosing(0), labeled: [] }, 5s)
  expect not independent.contains("Hidden states") and not independent.contains("Likely bad spells")
  expect independent.contains("  Estimate          once every 7.4 days  99.91%\n")
}

test "the estimate is rough until the log has ten lessons, not counting time off" {
  var found = findings_choosing(2)
  found.counts.probes = each(1199, 1200)
  expect text_of(found, 5s).contains("the estimate is rough") == (found.counts.probes == 1199)
}

fn warnings_in(found: Findings) -> List<Text> {
  rest = text_of(found, 5s).cut_text("  Seen in this log").1 else panic("it has that row")
  rest.lines()[1..].map(line => "{line}\n")
}

test "an estimate gets just the first warning that applies" {
  var found = findings_choosing(2)
  found.counts.probes = each(1199, 1200)
  found.record.lessons = each(0, 9, 10)
  found.record.uninterrupted_lessons = 0
  doubt: Doubt = match (found.counts.probes, found.record.lessons) {
    (1199, _) => :short_log
    (_, 0 | 9) => :few_lessons
    else => :far_from_seen
  }

  expect warnings_in(found) == ["  {warning_for(doubt)}\n"]
}

test "the gap from what was seen goes by the chosen model's unrounded estimate" {
  var found = findings_choosing(2)
  found.record.lessons = 1_000_000_000
  edge = (1e9 * (found.lesson.chance_uninterrupted(samples.stormy) - 0.2)).floor().to_int()
    else panic("it fits")
  found.record.uninterrupted_lessons = each(edge, edge + 1)
  expect warnings_in(found).size == Int(found.record.uninterrupted_lessons == edge)
}

test "a gap of just 20 points gets no warning, above or below" {
  var found = findings_choosing(0)
  found.lesson = Lesson { length: 1, dropout: 1 }
  for estimate in 21..80 {
    found.fits[0].link.states[0].loss = F64(100 - estimate) / 100.0
    for gap in [-21, -20, 20, 21] {
      found.record = Record { ..found.record, lessons: 100, uninterrupted_lessons: estimate + gap }
      expect warnings_in(found).size == Int(gap.abs() > 20)
    }
  }
}

test "a link is only called dead if it lost every probe" {
  var found = findings_choosing(0)
  found.counts.lost = each(7199, 7200)
  expect text_of(found, 5s).contains("all the time") == (found.counts.lost == 7200)
}

// Spell i begins at probe 100 * i. The longer that it is, the fewer probes it loses.
fn spells_of(lengths: [Int]) -> List<Spell> {
  List.filled_by(lengths.size, at => {
    first = 100 * at
    Spell {
      first,
      last: first + lengths[at] - 1,
      lost: 40 - lengths[at],
      is_start_seen: true,
      is_end_seen: true,
    }
  })
}

fn first_probes_in(list: Str) -> List<Int> {
  list.lines().filter_map(line => line.words().first()?.to_int())
}

test "a spell that's too short to be listed still decides what's unknown" {
  var found = findings_choosing(2)
  found.labeled = spells_of([5] + List.filled(10, 30))
    .map(spell => { Spell { ..spell, is_start_seen: false, is_end_seen: false } })

  (is_start_seen, is_end_seen, lost, unknowns) = each(
    (false, false, 4, 5),  // Three stays, the typical length and how often
    (false, false, 5, 6),  // The estimate's rate too
    (true, false, 5, 0),
    (false, true, 5, 0),
  )
  found.labeled[0] = Spell { first: 0, last: 4, lost, is_start_seen, is_end_seen }
  expect text_of(found, 5s, each(false, true)).count("unknown") == unknowns
}

test "a bursty model with no labeled spells keeps its figures" {
  expect not text_of(Findings { ..findings_choosing(2), labeled: [] }, 5s).contains("unknown")
}

test "the short list has the longest spells, in order, and not those that lost most" {
  list = spell_list(spells_of([25, 20, 31, 22, 30, 23, 21, 29, 24, 28, 26, 27]), 1s, false)
  expect list.starts_with("The 10 longest")
  expect first_probes_in(list) == [0, 200, 300, 400, 500, 700, 800, 900, 1000, 1100]
}

test "the list is only cut when it has more than ten spells, and a tie goes to the earlier one" {
  count = each(10, 11)
  list = spell_list(spells_of(List.filled(count, 20)), 1s, false)
  expect list.starts_with(if count == 10 { "Likely bad spells\n" } else { "The 10 longest" })
  expect first_probes_in(list) == List.filled_by(10, at => 100 * at)
}

// Which figures are unknown, if no spell was seen to begin or end.
import server/scenarios
import ../main { report_of }
import ./logs { session }
import ./reports { saved }

with scenarios

test "an outage that nobody saw begin or end has no length or rate" {
  expected = """
    Hidden states
      State     Loss  Share of time  Mean stay
      good    <0.01%         50.00%    unknown
      bad    >99.99%         50.00%    unknown

    Bad spells
      Typical length  unknown, since no spell was seen to begin or end
      How often       unknown
      Labeled         1 in this log

    Likely bad spells
          First       Last  Length      Lost
      100000001  100000030    30 s  30 of 30  may be longer

    Lessons of 10 s, interrupted by 3 lost probes in a row (3 s)
                                Interrupted      Uninterrupted lessons
      Estimate                  unknown          50.00%
      If loss were independent  once every 16 s  49.22%
      Seen in this log          1 time in 60 s   3 of 6
      The log is shorter than 10 lessons, so the estimate is rough.

    """

  log = session(1, 30, _ => false) + session(100_000_001, 100_000_030, _ => true)
  expect report_of("--lesson 10s", log).ends_with(expected)
}

test "an unseen spell that had some replies keeps its rate of interruptions" {
  answered = [1004, 1010, 1015, 1023, 1029, 1038]
  log = session(1, 40, _ => false) + session(1001, 1040, n => not answered.has(n))
  expected = """
      good   <0.01%         50.00%    unknown
      bad    85.00%         50.00%    unknown

    Bad spells
      Typical length  unknown, since no spell was seen to begin or end
      How often       unknown

    """

  text = report_of("--lesson 10s", log)
  expect text.contains(expected)
  expect text.contains("  Estimate                  once every 21.6 s  50.67%\n")
}

test "a spell that was only seen to end is still timed" {
  log = session(1, 30, _ => false) + session(1001, 1045, n => n <= 1015)
  expected = """
      good    <0.01%         80.00%    111.6 s
      bad    >99.99%         20.00%     27.9 s

    Bad spells
      Typical length  27.9 s on average
      How often       once every 2.3 min

    """

  text = report_of("--lesson 10s", log)
  expect text.contains(expected)
  expect text.contains("  Estimate                  once every 2.5 min  76.80%\n")
}

test "a stretch that's too short for a spell doesn't time the others" {
  log = session(1, 200, n => 10 <= n % 20 <= 11) + session(1001, 1008, _ => true)
  expect report_of("--dropout 2s", log).count("unknown") == 0
  expect report_of("--dropout 3s", log).count("unknown") == 5
  expect report_of("--lesson 20s", log) == saved("untimed_outage")
}

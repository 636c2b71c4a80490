// Estimates how often a call is interrupted, and counts how often it would have been in the log.
import ./matrix { Vector }
import ./model { Model }
import ./runs { Length, Run }

// A lesson takes `length` probes, and is interrupted if `dropout` of them in a row are lost.
pub data Lesson { length: Length, dropout: Length }

// The fewest probes that cover a time.
pub fn probes_in(time: Duration, interval: Duration) -> Length {
  require time > 0s, interval > 0s
  claim (result - 1) * interval.micros() < time.micros() <= result * interval.micros()

  time.micros().ceil_div(interval.micros())
}

// A long outage is one interruption, so this counts dropouts that follow an answered probe.
pub fn Lesson.interruptions_per_probe(self, link: Model) -> F64 {
  @dropout_step(link).forward(link.step(:answered).forward(link.shares())).sum()
}

fn Lesson.dropout_step(self, link: Model) -> matrix.Matrix { link.step(:lost).power(@dropout) }

// The chance that a lesson which starts at a random time has no dropout.
pub fn Lesson.chance_uninterrupted(self, link: Model) -> F64 {
  any_probe = link.step(:off)
  answered = link.step(:answered)
  dropout = @dropout_step(link)

  // The chance of being in each state, with no dropout so far.
  var unbroken = link.shares()

  // The same for each recent moment, if it was the lesson's start or came just after a reply. A
  // lesson's first dropout always begins at such a moment.
  var fresh_starts = Deque<Vector>()
  fresh_starts.push_back(unbroken)

  for _ in 0..@length {
    fresh_starts.push_back(answered.forward(unbroken))
    unbroken = any_probe.forward(unbroken)
    if fresh_starts.size > @dropout and fresh_starts.pop_front() is some(start) {
      for state, broken in dropout.forward(start) { unbroken[state] -= broken }
    }
  }

  // Rounding can leave a hopeless or a certain lesson a hair outside the range.
  unbroken.sum().clamp(0.0, 1.0)
}

// What the log itself shows, with no model, as a check on the estimates.
pub data Record { interruptions: Int, lessons: Int, uninterrupted_lessons: Int }

pub spec fn Lesson.interruptions_in(self, runs: [Run]) -> Int {
  runs.count(run => run.outcome == :lost and run.length >= @dropout)
}

// Lessons are laid end to end in each stretch that the logger was on. What's left over isn't used.
pub fn Lesson.record_in(self, runs: [Run]) -> Record {
  claim result.interruptions == @interruptions_in(runs)

  var lessons = 0, uninterrupted_lessons = 0, elapsed = 0, is_interrupted = false
  for run in runs {
    if run.outcome == :off {
      (elapsed, is_interrupted) = (0, false)
      continue
    }

    var left: Int = run.length
    while left > 0 {
      part = min(left, @length - elapsed)
      left -= part
      elapsed += part
      if run.outcome == :lost and part >= @dropout { is_interrupted = true }
      if elapsed == @length {
        lessons += 1
        if not is_interrupted { uninterrupted_lessons += 1 }
        (elapsed, is_interrupted) = (0, false)
      }
    }
  }

  interruptions = runs.count(run => run.outcome == :lost and run.length >= @dropout)
  Record { interruptions, lessons, uninterrupted_lessons }
}

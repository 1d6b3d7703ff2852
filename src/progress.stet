// Follows one host through the repeated hour.
//
// The only evidence is order: no line was written more than `jitter` before one that came earlier
// in the log. That rules out the first reading of a line if the host had already passed it, and the
// second reading if a later line was written before it.

// The moments at which a line may have been written. They're the same outside the repeated hour.
pub data Readings { first: Moment, second: Moment } where first <= second

// A line that may still be settled.
data Open { line: Int, readings: Readings }

// The last word on a line. `moment` is none if it will never be settled.
pub data Finding { line: Int, moment: Moment? }

pub type Jitter = Duration where it >= 0s, "can't be negative"

// `reached` is the latest moment that the host has certainly got to.
pub type Progress { jitter: Jitter, reached: Moment? = none, open: Deque<Open> = Deque() }

pub fn Progress.new(jitter: Jitter) -> Progress { Progress { jitter } }

// Takes the host's next line, and returns what that decides about it and about earlier lines.
pub fn Progress.add(edit self, line: Int, readings: Readings) -> List<Finding> {
  reached = @reached else readings.first
  if readings.second < reached - @jitter { return @add_out_of_order(line, readings) }

  var findings = settle_earlier(edit @open, readings.second, @jitter)
  earliest = if readings.first < reached - @jitter { readings.second } else { readings.first }
  if earliest == readings.second {
    findings.push(Finding { line, moment: earliest })
  } else {
    @open.push_back(Open { line, readings })
  }

  // Once the host is past a line's second reading, nothing that it writes can rule that out.
  @reached = max(reached, earliest)
  while @open.first() is some(oldest) and oldest.readings.second <= max(reached, earliest) {
    findings.push(Finding { line: oldest.line, moment: none })
    @open.pop_front()
  }

  findings
}

// A line that's too early however it's read shows that order can't be trusted just now. If its time
// is certain, the host's progress starts again from there.
fn Progress.add_out_of_order(edit self, line: Int, readings: Readings) -> List<Finding> {
  var findings = @open.map(open => Finding { line: open.line, moment: none })
  @open.clear()
  is_certain = readings.first == readings.second
  if is_certain { @reached = readings.first }
  findings.push(Finding { line, moment: if is_certain { readings.first } else { none } })
  findings
}

// Settles the open lines whose second reading is too late for a line that follows them, given that
// the newest was written by `latest`. Each one that's settled is evidence for those before it.
fn settle_earlier(edit open: Deque<Open>, latest: Moment, jitter: Jitter) -> List<Finding> {
  var findings = List<Finding>(), kept = List<Open>(), bound = latest

  // An open line's second reading is at most `jitter` before those of the open lines before it, so
  // the search can stop at one that's within the bound.
  while open.last() is some(newest) and newest.readings.second > bound {
    if newest.readings.second - jitter > bound {
      findings.push(Finding { line: newest.line, moment: newest.readings.first })
      bound = min(bound, newest.readings.first)
    } else {
      kept.push(newest)
    }

    open.pop_back()
  }

  while kept.pop() is some(unsettled) { open.push_back(unsettled) }
  findings
}

// Stops looking for evidence about the oldest open line, which has gone out marked.
pub fn Progress.give_up_oldest(edit self) { @open.pop_front() }

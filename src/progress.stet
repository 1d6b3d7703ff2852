// Follows one host through the repeated hour.
//
// The only evidence is order: no line was written more than `jitter` before one that came earlier
// in the log. That rules out the first reading of a line if the host had already passed it, and the
// second reading if a later line was written before it.

// The moments at which a line may have been written. They're the same outside the repeated hour.
pub data Readings { first: Moment, second: Moment } where first <= second

// A line that may still be settled.
data Open { line: Int, readings: Readings }

// The last word on a line. `moment` is none if it will never be settled.
pub data Finding { line: Int, moment: Moment? }

pub type Jitter = Duration where it >= 0s, "can't be negative"

// `reached` is the latest moment that the host has certainly got to.
// Only a line from before `settling_limit` can settle an open one, so others needn't search them.
// `seen` has the readings of all the host's lines so far, by their numbers.
pub type Progress {
  pub readonly jitter: Jitter,
  reached: Moment? = none,
  open: Deque<Open> = Deque(),
  settling_limit: Moment? = none,
  pub readonly seen: ProofOnly<SpecMap<Int, Readings>> = proof_only(SpecMap()),
}
  claim are_seen(@open.into_list(), @seen)
  claim if @reached is some(reached) {
    any _, readings in @seen { reached <= readings.second }
  }

// Says that these are some of the host's lines, oldest first.
spec fn are_seen(open: [Open], seen: SpecMap<Int, Readings>) -> Bool {
  (every each in open { seen.get(each.line) == each.readings }) and every i in 0..open.size {
    every j in i + 1..open.size { open[i].line < open[j].line }
  }
}

// Says that `moment` is the line's only reading, or that its other reading could be out of order
// with another of the host's lines. This doesn't suppose that the host's lines are in order.
pub spec fn has_evidence(
  line: Int,
  moment: Moment,
  seen: SpecMap<Int, Readings>,
  jitter: Jitter,
) -> Bool {
  Readings { first, second } = seen.get(line) else return false
  (moment == first and moment == second)
    or (moment == first
      and any other, later in seen { line < other and later.first < second - jitter })
    or (moment == second
      and any other, earlier in seen { other < line and first < earlier.second - jitter })
}

pub spec fn are_supported(
  findings: [Finding],
  seen: SpecMap<Int, Readings>,
  jitter: Jitter,
) -> Bool {
  every finding in findings {
    seen.has(finding.line)
      and if finding.moment is some(moment) { has_evidence(finding.line, moment, seen, jitter) }
  }
}

// The claims are about every `truth`, which maps each of the host's lines, including those still to
// come, to when it was really written.
pub spec fn is_in_order(truth: Map<Int, Moment>, jitter: Jitter) -> Bool {
  every line, moment in truth {
    every later_line, later in truth {
      if line < later_line { moment - jitter <= later }
    }
  }
}

spec fn Open.allows(self, truth: Map<Int, Moment>) -> Bool {
  truth.get(@line) is some(moment) and (moment == @readings.first or moment == @readings.second)
}

// Says that these are lines before `end`, oldest first, and that each has its true time as a
// reading.
spec fn are_open_before(open: [Open], end: Int, truth: Map<Int, Moment>) -> Bool {
  (every each in open { each.line < end and each.allows(truth) }) and every i in 0..open.size {
    every j in i + 1..open.size { open[i].line < open[j].line }
  }
}

spec fn are_true(findings: [Finding], truth: Map<Int, Moment>) -> Bool {
  every finding in findings {
    finding.moment is none or finding.moment == truth.get(finding.line)
  }
}

// Says that the host's lines are in order, and that nothing false was concluded from those before
// `next_line`.
pub spec fn Progress.agrees_with(self, truth: Map<Int, Moment>, next_line: Int) -> Bool {
  is_in_order(truth, @jitter)
    and are_open_before(@open.into_list(), next_line, truth)
    and every line, moment in truth {
      if line >= next_line and @reached is some(reached) { reached - @jitter <= moment }
    }
}

pub fn Progress.new(jitter: Jitter) -> Progress {
  claim every truth: Map<Int, Moment>, line: Int {
    if is_in_order(truth, jitter) { result.agrees_with(truth, line) }
  }

  Progress { jitter }
}

// Takes the host's next line, and returns what that decides about it and about earlier lines.
pub fn Progress.add(edit self, line: Int, readings: Readings) -> List<Finding> {
  proved require every earlier, _ in @seen { earlier < line }
  claim @seen == (old @seen).with_entry(line, readings) and @jitter == old @jitter

  // Only this host's lines are settled, and only by one another.
  claim are_supported(result, @seen, @jitter)

  // If the host's lines are in order, no line is ever settled at a wrong time.
  claim every truth: Map<Int, Moment> {
    if (old self).agrees_with(truth, line) and Open { line, readings }.allows(truth) {
      are_true(result, truth) and every next_line: Int {
        if next_line > line { @agrees_with(truth, next_line) }
      }
    }
  }

  // A time outside the repeated hour is settled at once, whatever the order.
  claim if readings.first == readings.second {
    result.has(Finding { line, moment: readings.first })
  }

  @seen = proof_only(@seen.with_entry(line, readings))
  reached = @reached else readings.first
  if readings.second < reached - @jitter { return @add_out_of_order(line, readings) }

  var findings = List<Finding>()
  if @settling_limit is some(limit) and readings.second < limit {
    findings = settle_earlier(edit @open, readings.second, @jitter)
    @settling_limit = readings.second
  }

  earliest = if readings.first < reached - @jitter { readings.second } else { readings.first }
  if earliest == readings.second {
    findings.push(Finding { line, moment: earliest })
  } else {
    @open.push_back(Open { line, readings })
    own_limit = readings.second - @jitter
    @settling_limit = max(@settling_limit else own_limit, own_limit)
  }

  // Once the host is past a line's second reading, nothing that it writes can rule that out.
  @reached = max(reached, earliest)
  while @open.first() is some(oldest) and oldest.readings.second <= max(reached, earliest) {
    findings.push(Finding { line: oldest.line, moment: none })
    @open.pop_front()
  }

  findings
}

// A line that's too early however it's read shows that order can't be trusted just now. If its time
// is certain, the host's progress starts again from there.
fn Progress.add_out_of_order(edit self, line: Int, readings: Readings) -> List<Finding> {
  proved require @seen.get(line) == readings

  var findings = @open.map(open => Finding { line: open.line, moment: none })
  @open.clear()
  is_certain = readings.first == readings.second
  if is_certain { @reached = readings.first }
  findings.push(Finding { line, moment: if is_certain { readings.first } else { none } })
  findings
}

// Settles the open lines whose second reading is too late for a line that follows them, given that
// the newest was written by `latest`. Each one that's settled is evidence for those before it.
fn settle_earlier(edit open: Deque<Open>, latest: Moment, jitter: Jitter) -> List<Finding> {
  claim every truth: Map<Int, Moment>, end: Int {
    if precede((old open).into_list(), end, latest, jitter, truth) {
      are_true(result, truth) and are_open_before(open.into_list(), end, truth)
    }
  }

  claim every seen: SpecMap<Int, Readings>, end: Int {
    if are_seen_before((old open).into_list(), end, latest, seen) {
      are_supported(result, seen, jitter) and are_seen_before(open.into_list(), end, latest, seen)
    }
  }

  spec given = open.into_list()
  var findings = List<Finding>(), kept = Deque<Open>(), bound = latest

  // An open line's second reading is at most `jitter` before those of the open lines before it, so
  // the search can stop at one that's within the bound.
  while open.last() is some(newest) and newest.readings.second > bound {
    invariant every truth: Map<Int, Moment>, end: Int {
      if precede(given, end, latest, jitter, truth) {
        are_true(findings, truth)
          and are_open_before(open.into_list() + kept.into_list(), end, truth)
          and every each in open.into_list() { truth[each.line] - jitter <= bound }
      }
    }

    invariant every seen: SpecMap<Int, Readings>, end: Int {
      if are_seen_before(given, end, latest, seen) {
        are_supported(findings, seen, jitter)
          and are_seen_before(open.into_list() + kept.into_list(), end, latest, seen)
          and any line, readings in seen {
            readings.first <= bound and every each in open.into_list() { each.line < line }
          }
      }
    }

    if newest.readings.second - jitter > bound {
      findings.push(Finding { line: newest.line, moment: newest.readings.first })
      bound = min(bound, newest.readings.first)
    } else {
      kept.push_front(newest)
    }

    open.pop_back()
  }

  spec unsettled = open.into_list() + kept.into_list()
  while kept.pop_front() is some(each) {
    invariant open.into_list() + kept.into_list() == unsettled

    open.push_back(each)
  }

  findings
}

// Says that the open lines come before the line `end`, whose second reading is `latest`.
spec fn are_seen_before(
  open: [Open],
  end: Int,
  latest: Moment,
  seen: SpecMap<Int, Readings>,
) -> Bool {
  are_seen(open, seen)
    and seen.get(end)?.second == latest
    and every each in open { each.line < end }
}

// Says that the open lines come before the line `end`, which was written by `latest`.
spec fn precede(
  open: [Open],
  end: Int,
  latest: Moment,
  jitter: Jitter,
  truth: Map<Int, Moment>,
) -> Bool {
  is_in_order(truth, jitter)
    and are_open_before(open, end, truth)
    and truth.get(end) is some(moment)
    and moment <= latest
}

// Stops looking for evidence about the oldest open line, which has gone out marked.
pub fn Progress.give_up_oldest(edit self) {
  claim @seen == old @seen and @jitter == old @jitter
  claim every truth: Map<Int, Moment>, line: Int {
    if (old self).agrees_with(truth, line) { @agrees_with(truth, line) }
  }

  @open.pop_front()
}

// Why each verdict that Hours holds stays fair as more lines come.
part of hours

spec fn are_settled(findings: [Finding], history: [Placing], jitter: Jitter) -> Bool {
  every finding in findings {
    if finding.moment is some(moment) {
      history.get(finding.line) is some(:timed(source, _))
        and is_settled(finding.line, moment, source, history, jitter)
    }
  }
}

spec fn are_fair(queue: Queue<Held>, history: [Placing], jitter: Jitter) -> Bool {
  every at, held in queue.items { is_fair(held.verdict, queue.oldest + at, history, jitter) }
}

// Says that the progress has seen only this source's lines, and concluded nothing false from them.
spec fn tracks(known: Progress, source: Source, history: [Placing], jitter: Jitter) -> Bool {
  opaque

  known.jitter == jitter
    and (every line, readings in known.seen { readings_from(source, line, history) == readings })
    and every truth: Map<Int, Moment>, next: Int {
      if explains(truth, source, history, jitter) and next >= history.size {
        known.agrees_with(truth, next)
      }
    }
}

proof fn nothing_is_undone(hours: Hours, next: Placing) {
  claim are_fair(hours.queue, hours.history + [next], hours.jitter)
  claim every source, known in hours.sources {
    if not (next is :timed(from, _) and from == source) {
      tracks(known, source, hours.history + [next], hours.jitter)
    }
  }
}

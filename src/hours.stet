// Holds lines in order while those in a repeated hour wait for their host's next lines.
part proofs/hours

import ./lines { Doubt }
import ./progress { Finding, Jitter, Progress, Readings }
import ./queue { Queue }

// What a line goes out with. If there's no moment, its timestamp stays as it was.
pub data Verdict { moment: Moment?, doubt: Doubt? = none, is_year_guessed: Bool = false }

// Lines with the same source are evidence for each other. A host's lines with guessed years are
// kept apart from its others, so that a guess never settles a line that then goes out unmarked.
pub data Source { host: List<u8>, is_year_guessed: Bool }

// `verdict` is the best so far. `open_in` is the source whose next lines may improve it.
data Held { verdict: Verdict, open_in: Source? }

// What a line says of its own time. One that's `decided` neither needs nor gives evidence.
pub type Placing = decided(Verdict) | timed(Source, Readings)

// `history` has every line so far, by its number.
pub type Hours {
  pub readonly jitter: Jitter,
  pub readonly queue: Queue<Held>,
  sources: Map<Source, Progress> = Map(),
  pub readonly history: ProofOnly<List<Placing>> = proof_only([]),
}
  claim @history.size == @queue.oldest + @queue.size()
  claim every source, known in @sources { tracks(known, source, @history, @jitter) }
  claim are_fair(@queue, @history, @jitter)

// The readings of a line, if it's from this source.
spec fn readings_from(source: Source, line: Int, history: [Placing]) -> Readings? {
  if history.get(line) is some(:timed(from, readings)) and from == source { readings } else { none }
}

// Says that the source's lines could have been written at these times, in order.
spec fn explains(
  truth: Map<Int, Moment>,
  source: Source,
  history: [Placing],
  jitter: Jitter,
) -> Bool {
  progress.is_in_order(truth, jitter) and every line in 0..history.size {
    if readings_from(source, line, history) is some(readings) {
      truth.get(line) == readings.first or truth.get(line) == readings.second
    }
  }
}

// Says that a line keeps its doubts, unless the other lines from its source settled it.
pub spec fn is_fair(verdict: Verdict, line: Int, history: [Placing], jitter: Jitter) -> Bool {
  opaque

  match history.get(line) {
    none => false
    some(:decided(given)) => verdict == given
    some(:timed(source, readings)) => verdict.is_year_guessed == source.is_year_guessed
      and verdict.moment is some(moment)
      and if verdict.doubt is none {
        is_settled(line, moment, source, history, jitter)
      } else {
        verdict.doubt == :ambiguous and moment == readings.first
      }
  }
}

// Says that the source's own lines speak for this time, and that if they're in order, it's true.
spec fn is_settled(
  line: Int,
  moment: Moment,
  source: Source,
  history: [Placing],
  jitter: Jitter,
) -> Bool {
  Readings { first, second } = readings_from(source, line, history) else return false
  is_too_late = any other in line + 1..history.size {
    readings_from(source, other, history) is some(later) and later.first < second - jitter
  }

  is_too_early = any other in 0..line {
    readings_from(source, other, history) is some(earlier) and first < earlier.second - jitter
  }

  ((moment == first and (first == second or is_too_late)) or (moment == second and is_too_early))
    and every truth: Map<Int, Moment> {
      if explains(truth, source, history, jitter) { truth.get(line) == moment }
    }
}

// Times are compared without their fractions, which can put them up to a second further apart. So
// the jitter is rounded up.
pub fn Hours.new(jitter: Jitter) -> Hours {
  Hours { jitter: jitter.round_up(1s), queue: Queue.new() }
}

pub fn Hours.add(edit self, take placing: Placing) {
  claim @history == old @history + [old placing] and @jitter == old @jitter
  claim @queue.continues(old @queue, added: 1)

  proof nothing_is_undone(self, placing)
  spec before = @history
  @history = proof_only(before + [placing])
  (source, readings) = match take placing {
    :decided(verdict) => return @queue.push(Held { verdict, open_in: none })
    :timed(source, readings) => (source, readings)
  }

  edit known = @sources.get_or_insert_by(source, () => Progress.new(@jitter))
  prove tracks(known, source, before, @jitter)
  prove every truth: Map<Int, Moment> {
    if explains(truth, source, @history, @jitter) {
      explains(truth, source, before, @jitter) and known.agrees_with(truth, before.size)
    }
  }

  prove readings_from(source, before.size, @history) == readings
  findings = known.add(@queue.next_number(), readings)
  prove tracks(known, source, @history, @jitter)
  prove are_settled(findings, @history, @jitter)

  // Every line starts as ambiguous, and only its host's progress can take that mark away.
  verdict = Verdict {
    moment: readings.first,
    doubt: :ambiguous,
    is_year_guessed: source.is_year_guessed,
  }

  @queue.push(Held { verdict, open_in: source })

  for finding in findings {
    invariant are_fair(@queue, @history, @jitter)

    edit held = @queue.get(finding.line) else panic("a line is only open while it's held")
    held.open_in = none
    if finding.moment is some(moment) {
      held.verdict = Verdict { ..held.verdict, moment, doubt: none }
    }
  }
}

// Says whether a line that's still to come could settle the oldest.
pub fn Hours.is_oldest_open(self) -> Bool {
  @queue.items.first() is some(oldest) and oldest.open_in is not none
}

// Removes the oldest line, and returns the verdict on it as that stands.
pub fn Hours.pop(edit self) -> Verdict {
  claim is_fair(result, old @queue.oldest, @history, @jitter)

  held = @queue.pop()
  if held.open_in is some(source) {
    edit known = @sources.get(source) else panic("an open line's source is tracked")
    known.give_up_oldest()
  }

  held.verdict
}

pub fn Hours.size(self) -> Size { @queue.size() }

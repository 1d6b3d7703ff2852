// Holds lines in order while those in a repeated hour wait for their host's next lines.
import ./lines { Doubt }
import ./progress { Jitter, Progress, Readings }
import ./waiting { Patience, Queue }

// What a line goes out with. If there's no moment, its timestamp stays as it was.
pub data Verdict { moment: Moment?, doubt: Doubt? = none, is_year_guessed: Bool = false }

// Lines with the same source are evidence for each other. A host's lines with guessed years are
// kept apart from its others, so that a guess never settles a line that then goes out unmarked.
pub data Source { host: List<u8>, is_year_guessed: Bool }

// `verdict` is the best so far. `open_in` is the source whose next lines may improve it.
data Held { verdict: Verdict, open_in: Source? }

pub type Hours {
  jitter: Jitter,
  pub readonly queue: Queue<Held>,
  sources: Map<Source, Progress> = Map(),
}

// Times are compared without their fractions, which can put them up to a second further apart. So
// the jitter is rounded up.
pub fn Hours.new(patience: Patience, jitter: Jitter) -> Hours {
  Hours { jitter: jitter.round_up(1s), queue: Queue.new(patience) }
}

// Adds a line that neither needs nor gives evidence.
pub fn Hours.add_decided(edit self, verdict: Verdict) {
  @queue.push(Held { verdict, open_in: none })
}

// Every line starts as ambiguous, and only its host's progress can take that mark away.
pub fn Hours.add(edit self, take source: Source, readings: Readings) {
  claim @queue.continues(old @queue, gone: 0, added: 1)

  edit progress = @sources.get_or_insert_by(source, () => Progress.new(@jitter))
  findings = progress.add(@queue.next_number(), readings)
  verdict = Verdict {
    moment: readings.first,
    doubt: :ambiguous,
    is_year_guessed: source.is_year_guessed,
  }

  @queue.push(Held { verdict, open_in: source })

  spec pushed = @queue
  for finding in findings {
    invariant @queue.continues(pushed, gone: 0, added: 0)

    edit held = @queue.get(finding.line) else panic("a line is only open while it's held")
    held.open_in = none
    if finding.moment is some(moment) {
      held.verdict = Verdict { ..held.verdict, moment, doubt: none }
    }
  }
}

// Returns the verdict on the oldest line, if it's ready to go out.
pub fn Hours.next(edit self) -> Verdict? {
  held = try @queue.pop(oldest => oldest.open_in is not none)
  if held.open_in is some(source) {
    edit progress = @sources.get(source) else panic("an open line's source is tracked")
    progress.give_up_oldest()
  }

  held.verdict
}

pub fn Hours.size(self) -> Size { @queue.size() }

pub fn Hours.pass_time(edit self, elapsed: Duration) { @queue.pass_time(elapsed) }

pub fn Hours.time_left(self) -> Duration? { @queue.time_left() }

pub fn Hours.close(edit self) { @queue.close() }

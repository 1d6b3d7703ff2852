// Cuts one input's bytes into lines for its Filter, in whatever pieces they come.
import ./filter { Filter, Sent }
import ./lines { Line }

// `partial` is the start of a line whose end hasn't come, and `fed` is all the input so far.
pub type Feeder {
  pub readonly filter: Filter,
  pub readonly partial: List<u8> = [],
  pub readonly is_closed: Bool = false,
  pub readonly fed: ProofOnly<List<u8>> = proof_only([]),
}
  claim @fed == joined(@filter.taken) + @partial and not @partial.has('\n')
  claim if @is_closed {
    are_lines(@filter.taken) and @partial.size == 0 and @filter.is_closed
  } else {
    are_ended(@filter.taken)
  }

pub spec fn joined(lines: [Line]) -> [u8] { lines.flat_map(line => line.text) }

spec fn is_ended(text: [u8]) -> Bool { text.size > 0 and text.find('\n') == text.size - 1 }

spec fn are_ended(lines: [Line]) -> Bool {
  every line in lines { is_ended(line.text) }
}

// Says that these are cut at each newline and nowhere else.
pub spec fn are_lines(lines: [Line]) -> Bool {
  every at, line in lines {
    is_ended(line.text) or (at == lines.size - 1 and line.text.size > 0 and not line.text.has('\n'))
  }
}

pub fn Feeder.new(take filter: Filter) -> Feeder {
  proved require filter.taken.size == 0

  Feeder { filter }
}

// Takes the chunk as far as its first newline, and returns how many bytes that was. Call `next`
// until it's none before feeding more, or a line could get evidence from beyond the lookahead.
pub fn Feeder.feed(edit self, chunk: [u8]) -> Size {
  proved require not @is_closed
  claim result <= chunk.size and @fed == old @fed + chunk[..result]
  claim not @is_closed and @filter.sent == old @filter.sent

  end = chunk.find('\n')
  size = if end is some(at) { at + 1 } else { chunk.size }
  @fed = proof_only(@fed + chunk[..size])
  @partial.extend(chunk[..size])
  if end is not none { @filter.add(replace(edit @partial, [])) }
  size
}

// Ends the input where it is, even inside a line.
pub fn Feeder.close(edit self) {
  claim @is_closed and @fed == old @fed and @filter.sent == old @filter.sent

  if not @partial.is_empty() { @filter.add(replace(edit @partial, [])) }
  @filter.close()
  @is_closed = true
}

pub fn Feeder.next(edit self) -> Sent? {
  claim @fed == old @fed and @is_closed == old @is_closed
  claim match result {
    some(ready) => @filter.sent == old @filter.sent + [ready]
    none => @filter.sent == old @filter.sent and @filter.is_within_limits()
  }

  @filter.next()
}

pub fn Feeder.pass_time(edit self, elapsed: Duration) { @filter.pass_time(elapsed) }

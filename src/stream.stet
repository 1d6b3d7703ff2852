// Runs the input through a Filter to standard output, as it arrives.
import io
import system
import tasks
import ./feeder { Feeder, are_lines, joined }
import ./filter { Filter, Sent }

pub data OutputLost { cause: io.Error }

// `written` is all the output that has gone.
type Pump { feeder: Feeder, output: List<u8> = [], written: ProofOnly<List<u8>> = proof_only([]) }
  claim @written + @output == rewritten(@feeder.filter.sent)

spec fn rewritten(sent: [Sent]) -> [u8] { sent.flat_map(each => each.text()) }

spec data Transcript { sent: List<Sent> }

// Says that the output has each of the input's lines once and in order, and nothing else.
spec fn is_filtered(input: [u8], output: [u8]) -> Bool {
  any transcript: Transcript { transcript.leads(input, output) }
}

spec fn Transcript.leads(self, input: [u8], output: [u8]) -> Bool {
  opaque

  lines = @sent.map(each => each.line)
  are_lines(lines) and joined(lines) == input and rewritten(@sent) == output
}

spec fn has_read_at_most(size: Int) -> Bool {
  every io.Reader.fill(input, _) returned _ { input.position() + input.buffered().size <= size }
}

// Returns at the end of the input, or when the task is canceled. Even if a read fails, all that was
// read before it goes out.
pub fn pump(take reader: io.Reader, take filter: Filter) {
  proved require filter.taken.size == 0
  proved require reader.position() == 0 and reader.end == system.no_limit
  claim never uses files except [files.read]
  claim never uses fill except [Pump.wait_for_input]
  claim never uses Stdin except [fill]

  // Every line of the input comes out once, and in order.
  claim every contents: List<u8> {
    if succeeds and io.holds(old reader.name, contents) and is_interrupted never returned true {
      io.printed() is some(output) and is_filtered(contents, output)
    }
  }

  // After a signal or a failed read, the same goes for all that was read.
  claim every contents: List<u8> {
    if (succeeds or fails io.Error(_)) and io.holds(old reader.name, contents) {
      io.printed() is some(output) and any size in 0..=contents.size {
        has_read_at_most(size) and is_filtered(contents[..size], output)
      }
    }
  }

  var state = Pump { feeder: Feeder.new(filter) }
  state.read_to_end(edit reader) catch io.Error(e) {
    state.finish()
    fail e
  }

  state.finish()
}

fn Pump.read_to_end(edit self, edit reader: io.Reader) {
  proved require @is_flushed()
    and @feeder.fed.size == 0
    and @written.size == 0
    and not @feeder.is_closed
  proved require reader.position() == 0 and reader.end == system.no_limit
  claim if succeeds or fails io.Error(_) {
    io.printed() == @written and not @feeder.is_closed and has_read_at_most(@feeder.fed.size)
  }

  claim every contents: List<u8> {
    if io.holds(old reader.name, contents) and (succeeds or fails io.Error(_)) {
      @feeder.fed.is_prefix_of(contents)
        and if succeeds and is_interrupted never returned true { @feeder.fed == contents }
    }
  }

  while not is_interrupted() {
    invariant @is_flushed() and io.printed() == @written and not @feeder.is_closed
    invariant reader.name == old reader.name and reader.end == system.no_limit
    invariant reader.position() == @feeder.fed.size and has_read_at_most(@feeder.fed.size)
    invariant every contents: List<u8> {
      if io.holds(old reader.name, contents) { @feeder.fed.is_prefix_of(contents) }
    }

    match @wait_for_input(edit reader) {
      :ended => return
      :quiet => {}
      :arrived => {
        @feed(reader.buffered())
        reader.skip(reader.buffered().size)
      }
    }

    @flush()
  }
}

// A claim can ask about the calls of this, but not about those of std's function.
pub fn is_interrupted() -> Bool { tasks.is_canceled() }

// Says that all has been written that can be.
spec fn Pump.is_flushed(self) -> Bool { @output.size == 0 and @feeder.filter.is_within_limits() }

pub type Input = arrived | quiet | ended

// Only time that's spent waiting for a pipe counts against doubtful lines. So neither a slow disk
// nor a slow reader of the output changes the result.
fn Pump.wait_for_input(edit self, edit reader: io.Reader) -> Input {
  // No line that could go out is kept waiting for more input.
  proved require @is_flushed()
  claim fill.calls.size <= 1

  // While a line is held, a pipe only gets the time that it has left, and what it took is counted.
  claim if (old @feeder.filter).time_left() is some(left) and (old reader).size() is none {
    if succeeds {
      fill_within(left) returned _ and Filter.pass_time.calls.size == 1
    }
  } else {
    Filter.pass_time never called
  }

  claim before Filter.pass_time(_, elapsed) {
    Clock.monotonic.calls.map(call => call.result) is [some(start), some(end)]
      and elapsed == end - start
  }

  claim before fill_within(_, _) { Clock.monotonic.calls.size == 1 }
  claim before Clock.monotonic { Clock.monotonic never called or fill_within returned _ }

  limit = @feeder.filter.time_left() else return fill(edit reader)
  if reader.size() is not none { return fill(edit reader) }
  started = Clock.monotonic()
  input = fill_within(limit, edit reader)
  @feeder.pass_time(Clock.monotonic() - started)
  input
}

fn fill_within(limit: Duration, edit reader: io.Reader) -> Input {
  tasks.limit_waits(limit, () => fill(edit reader))
}

pub fn fill(edit reader: io.Reader) -> Input {
  claim if fails or result is not :arrived { reader.buffered().size == 0 }

  size = reader.fill(1) catch e {
    // A file is :busy if it has been cut short, and a pipe if the time limit has passed.
    if e.reason is :canceled or (e.reason is :busy and reader.size() is none) { return :quiet }
    fail e
  }

  if size == 0 { :ended } else { :arrived }
}

fn Pump.feed(edit self, chunk: [u8]) {
  proved require not @feeder.is_closed
  claim @feeder.fed == old @feeder.fed + chunk
    and @written == old @written
    and not @feeder.is_closed

  var rest = chunk
  while not rest.is_empty() {
    // Each byte of the chunk has either been fed or is still to come.
    invariant @feeder.fed + rest == old @feeder.fed + chunk

    rest = rest[@feeder.feed(rest)..]
    @drain()
  }
}

fn Pump.finish(edit self) {
  proved require not @feeder.is_closed
  claim if succeeds {
    io.printed() is some(rest) and is_filtered(old @feeder.fed, old @written + rest)
  }

  @feeder.close()
  @flush()

  // This names the transcript that the claim says there is.
  prove Transcript { sent: @feeder.filter.sent }.leads(old @feeder.fed, @written)
}

fn Pump.drain(edit self) {
  claim @feeder.filter.is_within_limits() and @feeder.is_closed == old @feeder.is_closed
  claim @feeder.fed == old @feeder.fed and @written == old @written

  while @feeder.next() is some(line) {
    // Each line that has left the filter has either been written or is about to be.
    invariant @written + @output == rewritten(@feeder.filter.sent)

    @output.extend(line.rewritten())
  }
}

// Writes the lines that are ready. A signal doesn't interrupt that.
fn Pump.flush(edit self) {
  claim if succeeds {
    @is_flushed() and io.printed() is some(more) and @written == old @written + more
  }

  claim @feeder.fed == old @feeder.fed and @feeder.is_closed == old @feeder.is_closed

  @drain()
  if @output.is_empty() { return }
  tasks.uncanceled(forever, () => io.write_stdout(@output)) catch cause {
    fail OutputLost { cause }
  }

  @written = proof_only(@written + @output)
  @output.clear()
}

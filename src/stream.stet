// Runs the input through a Filter to standard output, as it arrives.
import io
import system
import tasks
import ./feeder { Feeder, are_lines, joined }
import ./filter { Filter, Sent }
import ./output { Output }
import ./reading { Outcome, fill, is_interrupted }

type Pump { feeder: Feeder, output: Output }
  claim @output.text() == rewritten(@feeder.filter.sent)

spec fn rewritten(sent: [Sent]) -> [u8] { sent.flat_map(each => each.text()) }

spec data Transcript { sent: List<Sent> }

// Says that the output has each of the input's lines once and in order, and nothing else.
spec fn is_filtered(input: [u8], output: [u8]) -> Bool {
  any transcript: Transcript { transcript.leads(input, output) }
}

spec fn Transcript.leads(self, input: [u8], output: [u8]) -> Bool {
  opaque

  lines = @sent.map(each => each.line)
  are_lines(lines) and joined(lines) == input and rewritten(@sent) == output
}

spec fn has_read_at_most(size: Int) -> Bool {
  every io.Reader.fill(input, _) returned _ { input.position() + input.buffered().size <= size }
}

// Returns at the end of the input, or when the task is canceled. Even if a read fails, all that was
// read before it goes out.
pub fn pump(take reader: io.Reader, take filter: Filter) {
  proved require filter.taken.size == 0
  proved require reader.position() == 0 and reader.end == system.no_limit
  claim never uses files except [files.read]
  claim never uses fill except [Pump.wait_for_input]
  claim never uses Stdin except [fill]

  // Every line of the input comes out once, and in order.
  claim every contents: List<u8> {
    if succeeds and io.holds(old reader.name, contents) and is_interrupted never returned true {
      io.printed() is some(output) and is_filtered(contents, output)
    }
  }

  // After a signal or a failed read, the same goes for all that was read.
  claim every contents: List<u8> {
    if (succeeds or fails io.Error(_)) and io.holds(old reader.name, contents) {
      io.printed() is some(output) and any size in 0..=contents.size {
        has_read_at_most(size) and is_filtered(contents[..size], output)
      }
    }
  }

  var state = Pump { feeder: Feeder.new(filter), output: Output.new() }
  state.read_to_end(edit reader) catch io.Error(e) {
    state.finish()
    fail e
  }

  state.finish()
}

fn Pump.read_to_end(edit self, edit reader: io.Reader) {
  proved require @is_flushed()
    and @feeder.fed.size == 0
    and @output.written.size == 0
    and not @feeder.is_closed
  proved require reader.position() == 0 and reader.end == system.no_limit
  claim if succeeds or fails io.Error(_) {
    io.printed() == @output.written and not @feeder.is_closed and has_read_at_most(@feeder.fed.size)
  }

  claim every contents: List<u8> {
    if io.holds(old reader.name, contents) and (succeeds or fails io.Error(_)) {
      @feeder.fed.is_prefix_of(contents)
        and if succeeds and is_interrupted never returned true { @feeder.fed == contents }
    }
  }

  while not is_interrupted() {
    invariant @is_flushed() and io.printed() == @output.written and not @feeder.is_closed
    invariant reader.name == old reader.name and reader.end == system.no_limit
    invariant reader.position() == @feeder.fed.size and has_read_at_most(@feeder.fed.size)
    invariant every contents: List<u8> {
      if io.holds(old reader.name, contents) { @feeder.fed.is_prefix_of(contents) }
    }

    match @wait_for_input(edit reader) {
      :ended => return
      :quiet => {}
      :arrived => {
        @feed(reader.buffered())
        reader.skip(reader.buffered().size)
      }
    }

    @flush()
  }
}

// Says that all has been written that can be.
spec fn Pump.is_flushed(self) -> Bool {
  @output.pending.size == 0 and @feeder.filter.is_within_limits()
}

// Only time that's spent waiting for a pipe counts against doubtful lines. So neither a slow disk
// nor a slow reader of the output changes the result.
fn Pump.wait_for_input(edit self, edit reader: io.Reader) -> Outcome {
  // No line that could go out is kept waiting for more input.
  proved require @is_flushed()
  claim fill.calls.size <= 1

  // While a line is held, a pipe only gets the time that it has left, and what it took is counted.
  claim if (old @feeder.filter).time_left() is some(left) and (old reader).size() is none {
    if succeeds {
      fill_within(left) returned _ and Filter.pass_time.calls.size == 1
    }
  } else {
    Filter.pass_time never called
  }

  claim before Filter.pass_time(_, elapsed) {
    Clock.monotonic.calls.map(call => call.result) is [some(start), some(end)]
      and elapsed == end - start
  }

  claim before fill_within(_, _) { Clock.monotonic.calls.size == 1 }
  claim before Clock.monotonic { Clock.monotonic never called or fill_within returned _ }

  limit = @feeder.filter.time_left() else return fill(edit reader)
  if reader.size() is not none { return fill(edit reader) }
  started = Clock.monotonic()
  outcome = fill_within(limit, edit reader)
  @feeder.pass_time(Clock.monotonic() - started)
  outcome
}

fn fill_within(limit: Duration, edit reader: io.Reader) -> Outcome {
  tasks.limit_waits(limit, () => fill(edit reader))
}

fn Pump.feed(edit self, chunk: [u8]) {
  proved require not @feeder.is_closed
  claim @feeder.fed == old @feeder.fed + chunk
    and @output.written == old @output.written
    and not @feeder.is_closed

  var rest = chunk
  while not rest.is_empty() {
    // Each byte of the chunk has either been fed or is still to come.
    invariant @feeder.fed + rest == old @feeder.fed + chunk

    rest = rest[@feeder.feed(rest)..]
    @drain()
  }
}

fn Pump.finish(edit self) {
  proved require not @feeder.is_closed
  claim if succeeds {
    io.printed() is some(rest) and is_filtered(old @feeder.fed, old @output.written + rest)
  }

  @feeder.close()
  @flush()

  // This names the transcript that the claim says there is.
  prove Transcript { sent: @feeder.filter.sent }.leads(old @feeder.fed, @output.written)
}

fn Pump.drain(edit self) {
  claim @feeder.filter.is_within_limits() and @feeder.is_closed == old @feeder.is_closed
  claim @feeder.fed == old @feeder.fed and @output.written == old @output.written

  while @feeder.next() is some(line) {
    // Each line that has left the filter has either been written or is about to be.
    invariant @output.text() == rewritten(@feeder.filter.sent)

    prove rewritten(@feeder.filter.sent) == @output.text() + line.text()
    @output.add(line.rewritten())
  }
}

// Writes the lines that are ready. A signal doesn't interrupt that.
fn Pump.flush(edit self) {
  claim if succeeds {
    @is_flushed() and io.printed() is some(more) and @output.written == old @output.written + more
  }

  claim @feeder.fed == old @feeder.fed and @feeder.is_closed == old @feeder.is_closed

  @drain()
  @output.flush(after_signal: :whole_grace)
}

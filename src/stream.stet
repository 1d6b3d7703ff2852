// Runs the input through a Filter to standard output, as it arrives.
import io
import tasks
import ./filter { Filter }

pub data OutputLost { cause: io.Error }

// `partial` is the start of a line whose end hasn't come.
type Pump { filter: Filter, partial: List<u8> = [], output: List<u8> = [] }

// Returns at the end of the input, or when the task is canceled. Even if a read fails, all that was
// read before it goes out.
pub fn pump(take reader: io.Reader, take filter: Filter) {
  var state = Pump { filter }
  state.read_to_end(edit reader) catch io.Error(e) {
    state.finish()
    fail e
  }

  state.finish()
}

fn Pump.read_to_end(edit self, edit reader: io.Reader) {
  while not tasks.is_canceled() {
    if @wait_for_input(edit reader) is :ended { return }
    @feed(reader.buffered())
    reader.skip(reader.buffered().size)
    @flush()
  }
}

type Input = arrived | quiet | ended

// Only time that's spent waiting for a pipe counts against doubtful lines. So neither a slow disk
// nor a slow reader of the output changes the result.
fn Pump.wait_for_input(edit self, edit reader: io.Reader) -> Input {
  limit = @filter.time_left() else return fill(edit reader)
  if reader.size() is not none { return fill(edit reader) }
  started = Clock.monotonic()
  input = tasks.limit_waits(limit, () => fill(edit reader))
  @filter.pass_time(Clock.monotonic() - started)
  input
}

fn fill(edit reader: io.Reader) -> Input {
  size = reader.fill(1) catch e {
    // A file is :busy if it has been cut short, and a pipe if the time limit has passed.
    if e.reason is :canceled or (e.reason is :busy and reader.size() is none) { return :quiet }
    fail e
  }

  if size == 0 { :ended } else { :arrived }
}

// Lines keep their endings.
fn Pump.feed(edit self, chunk: [u8]) {
  var rest = chunk
  while rest.find('\n') is some(end) {
    @partial.extend(rest[..=end])
    @filter.add(replace(edit @partial, []))
    @drain()
    rest = rest[end + 1..]
  }

  @partial.extend(rest)
}

fn Pump.finish(edit self) {
  if not @partial.is_empty() { @filter.add(replace(edit @partial, [])) }
  @filter.close()
  @flush()
}

fn Pump.drain(edit self) {
  while @filter.next() is some(line) { @output.extend(line) }
}

// Writes the lines that are ready. A signal doesn't interrupt that.
fn Pump.flush(edit self) {
  @drain()
  if @output.is_empty() { return }
  tasks.uncanceled(forever, () => io.write_stdout(@output)) catch cause {
    fail OutputLost { cause }
  }

  @output.clear()
}

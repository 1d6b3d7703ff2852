// Runs several inputs through a Filter each, and writes their lines as one timeline.
import io
import ./feeder { Feeder }
import ./printer { Printer }
import ./stream
import ./timeline { Entry, Timeline }

// `label` goes in front of each of its lines, and may be empty.
pub data Source { reader: io.Reader, feeder: Feeder, label: List<u8> }

type Merge {
  sources: List<Source>,
  timeline: Timeline,
  printer: Printer,
  failed_read: io.Error? = none,
}

// Output is written before each read. This bounds it when many held lines are let out with none.
const batch_size = 65_536

// Returns when all the inputs have ended. A signal or a failed read ends each of them where it is,
// and all that was read still goes out.
pub fn merge(take sources: List<Source>) {
  printer = Printer.new(sources.map(source => source.label))
  var state = Merge { timeline: Timeline.new(sources.size), sources, printer }
  while state.timeline.wanted is some(file) {
    next = state.next_line(file)
    if state.timeline.advance(next) is some(entry) { state.printer.print(entry) }
    if state.printer.output.size >= batch_size { state.printer.flush() }
  }

  state.printer.flush()
  if state.failed_read is some(cause) { fail cause }
}

// Returns none at the file's end. Its filter is never told that time has passed, so a slow pipe
// gives the same lines as a file.
fn Merge.next_line(edit self, file: Size) -> Entry? {
  loop {
    edit source = @sources[file]
    if source.feeder.next() is some(line) {
      return Entry { file, time: line.instant(), text: line.rewritten() }
    }

    if source.feeder.is_closed { return none }
    if source.reader.buffered().is_empty() {
      @printer.flush()
      @read_more(file)
    } else {
      source.reader.skip(source.feeder.feed(source.reader.buffered()))
    }
  }
}

fn Merge.read_more(edit self, file: Size) {
  edit source = @sources[file]
  if @failed_read is not none or stream.is_interrupted() { return source.feeder.close() }
  input = stream.fill(edit source.reader) catch cause {
    @failed_read = cause
    return
  }

  if input is :ended { source.feeder.close() }
}

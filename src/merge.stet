// Runs several inputs through a Filter each, and writes their lines as one timeline.
import io
import system
import ./feeder { Feeder, are_lines, joined }
import ./filter { Filter, Sent }
import ./printer { Printer, labeled }
import ./reading
import ./timeline { Entry, Timeline, are_earliest_first, are_records_whole, from_file }

// `label` goes in front of each of its lines, and may be empty.
pub type InputLog { reader: io.Reader, feeder: Feeder, label: List<u8> }
  claim @reader.position() == @feeder.fed.size and @reader.end == system.no_limit
  claim if @feeder.is_closed { @reader.buffered().size == 0 }

pub fn InputLog.new(take reader: io.Reader, take filter: Filter, take label: List<u8>) -> InputLog {
  proved require filter.taken.size == 0
  proved require reader.position() == 0 and reader.buffered().size == 0
  proved require reader.end == system.no_limit
  claim result.is_new()

  InputLog { reader, feeder: Feeder.new(filter), label }
}

pub spec fn InputLog.is_new(self) -> Bool { @input().size == 0 and not @feeder.is_closed }

// All that has been read.
spec fn InputLog.input(self) -> [u8] { @feeder.fed + @reader.buffered() }

// Says that the filter has given each line of all that was read, once and in order.
spec fn InputLog.is_spent(self) -> Bool {
  lines = @feeder.filter.sent.map(each => each.line)
  @feeder.is_closed and are_lines(lines) and joined(lines) == @input()
}

// Says that what was read is the start of the contents, and all of them if the input has ended
// with nothing to cut it short.
spec fn InputLog.has_read(self, contents: [u8], is_uncut: Bool) -> Bool {
  @input().is_prefix_of(contents) and if @feeder.is_closed and is_uncut { @input() == contents }
}

// Output is written before each read. This bounds it when many held lines are let out with none.
const batch_size = 65_536

spec data Transcript { entries: List<Entry> }

// Says that the output has each line that the logs' filters gave, once and behind its label, in
// whole records with the earliest first. It has nothing else.
spec fn Transcript.leads(self, logs: [InputLog], output: [u8]) -> Bool {
  opaque

  output == labeled(@entries, logs.map(log => log.label))
    and are_records_whole(@entries)
    and are_earliest_first(@entries)
    and (every entry in @entries { entry.file < logs.size })
    and every file in 0..logs.size {
      are_entries_for(from_file(@entries, file), logs[file].feeder.filter.sent)
    }
}

spec fn are_entries_for(entries: [Entry], sent: [Sent]) -> Bool {
  entries.size == sent.size and every at in 0..sent.size {
    entries[at].text == sent[at].text() and entries[at].time == sent[at].instant()
  }
}

// Returns when all the inputs have ended. A signal or a failed read ends each of them where it is,
// and all that was read still goes out.
pub fn merge(edit logs: List<InputLog>) {
  proved require every log in logs { log.is_new() }
  claim never uses files except [files.read]
  claim logs.size == old logs.size
  claim every file in 0..logs.size { logs[file].label == (old logs)[file].label }

  // No filter is told that time has passed, so a slow pipe gives the same lines as a file.
  claim Filter.pass_time never called

  // Each input is read to its end, unless there's a signal or a failed read.
  claim every file in 0..logs.size {
    every contents: List<u8> {
      if (succeeds or fails io.Error(_)) and io.holds((old logs)[file].reader.name, contents) {
        logs[file].has_read(contents, succeeds and reading.is_interrupted never returned true)
      }
    }
  }

  // All that was read goes through its own filter, and then out.
  claim if succeeds or fails io.Error(_) {
    every log in logs { log.is_spent() }
  }

  claim if succeeds or fails io.Error(_) {
    io.printed() is some(output) and any transcript: Transcript { transcript.leads(logs, output) }
  }

  var timeline = Timeline.new(logs.size), failed_read: io.Error? = none
  var printer = Printer.new(logs.map(log => log.label))
  while timeline.wanted is some(file) {
    invariant logs.size == timeline.file_count and printer.labels.size == logs.size
    invariant every at in 0..logs.size { printer.labels[at] == logs[at].label }
    invariant every at in 0..logs.size { logs[at].reader.name == (old logs)[at].reader.name }

    invariant every at in 0..logs.size {
      if timeline.ended.has(at) { logs[at].is_spent() }
    }

    invariant every at in 0..logs.size {
      every contents: List<u8> {
        if io.holds(logs[at].reader.name, contents) {
          logs[at].has_read(
            contents,
            failed_read is none and reading.is_interrupted never returned true,
          )
        }
      }
    }

    invariant printer.taken == timeline.sent and io.printed() == printer.output.written
    invariant every at in 0..logs.size {
      are_entries_for(from_file(timeline.taken, at), logs[at].feeder.filter.sent)
    }

    line = logs[file].next_line(edit printer, edit failed_read)
    next = line.map(sent => Entry { file, time: sent.instant(), text: sent.rewritten() })
    if timeline.advance(next) is some(entry) { printer.print(entry) }
    if printer.output.pending.size >= batch_size { printer.flush() }
  }

  printer.flush()

  // This names the transcript that the claim says there is.
  prove Transcript { entries: timeline.sent }.leads(logs, printer.output.written)
  if failed_read is some(cause) { fail cause }
}

// Returns none at the file's end. Before it waits for input, it writes what the printer has.
fn InputLog.next_line(edit self, edit printer: Printer, edit failed_read: io.Error?) -> Sent? {
  claim @label == old @label and @reader.name == old @reader.name
  claim if old failed_read is not none { failed_read is not none }
  claim if succeeds and (old self).is_spent() { result is none }
  claim every contents: List<u8> {
    if succeeds and io.holds(@reader.name, contents) {
      is_uncut = failed_read is none and reading.is_interrupted never returned true
      (if (old self).has_read(contents, false) { @has_read(contents, false) })
        and if is_uncut and (old self).has_read(contents, true) { @has_read(contents, true) }
    }
  }

  claim printer.taken == old printer.taken and printer.labels == old printer.labels
  claim if succeeds {
    io.printed() is some(more) and printer.output.written == old printer.output.written + more
  }

  claim if succeeds {
    match result {
      some(line) => @feeder.filter.sent == old @feeder.filter.sent + [line]
      none => @feeder.filter.sent == old @feeder.filter.sent and @is_spent()
    }
  }

  loop {
    invariant @feeder.filter.sent == old @feeder.filter.sent and @reader.name == old @reader.name
    invariant if old failed_read is not none { failed_read is not none }
    invariant if (old self).is_spent() { @is_spent() }
    invariant @reader.position() == @feeder.fed.size and @reader.end == system.no_limit
    invariant if @feeder.is_closed { @reader.buffered().size == 0 }
    invariant every contents: List<u8> {
      if io.holds(@reader.name, contents) {
        is_uncut = failed_read is none and reading.is_interrupted never returned true
        (if (old self).has_read(contents, false) { @has_read(contents, false) })
          and if is_uncut and (old self).has_read(contents, true) { @has_read(contents, true) }
      }
    }

    invariant io.printed() is some(more)
      and printer.output.written == old printer.output.written + more

    if @feeder.next() is some(line) { return line }
    if @feeder.is_closed { return none }
    if @reader.buffered().is_empty() {
      printer.flush()
      @read_more(edit failed_read)
    } else {
      @reader.skip(@feeder.feed(@reader.buffered()))
    }
  }
}

fn InputLog.read_more(edit self, edit failed_read: io.Error?) {
  proved require @reader.buffered().size == 0 and not @feeder.is_closed
  claim @label == old @label and @reader.name == old @reader.name
  claim @feeder.filter.sent == old @feeder.filter.sent
  claim if old failed_read is not none { failed_read is not none }
  claim every contents: List<u8> {
    if io.holds(@reader.name, contents) and (old self).has_read(contents, false) {
      @has_read(contents, failed_read is none and reading.is_interrupted never returned true)
    }
  }

  if failed_read is not none or reading.is_interrupted() { return @feeder.close() }
  outcome = reading.fill(edit @reader) catch cause {
    failed_read = cause
    return
  }

  if outcome is :ended { @feeder.close() }
}

// Runs several inputs through a Filter each, and writes their lines as one timeline.
import io
import ./feeder { Feeder }
import ./filter { Filter, Sent }
import ./printer { Printer, labeled }
import ./stream
import ./timeline { Entry, Timeline, are_earliest_first, are_records_whole, from_file }

// `label` goes in front of each of its lines, and may be empty.
pub data Source { reader: io.Reader, feeder: Feeder, label: List<u8> }

// Output is written before each read. This bounds it when many held lines are let out with none.
const batch_size = 65_536

spec data Transcript { entries: List<Entry> }

// Says that the output has each line that the sources' filters gave, once and behind its label, in
// whole records with the earliest first. It has nothing else.
spec fn Transcript.leads(self, sources: [Source], output: [u8]) -> Bool {
  opaque

  output == labeled(@entries, sources.map(source => source.label))
    and are_records_whole(@entries)
    and are_earliest_first(@entries)
    and (every entry in @entries { entry.file < sources.size })
    and every file in 0..sources.size {
      are_entries_for(from_file(@entries, file), sources[file].feeder.filter.sent)
    }
}

spec fn are_entries_for(entries: [Entry], sent: [Sent]) -> Bool {
  entries.size == sent.size and every at in 0..sent.size {
    entries[at].text == sent[at].text() and entries[at].time == sent[at].instant()
  }
}

// Returns when all the inputs have ended. A signal or a failed read ends each of them where it is,
// and all that was read still goes out.
pub fn merge(edit sources: List<Source>) {
  proved require every source in sources { source.feeder.filter.sent.size == 0 }
  claim if succeeds or fails io.Error(_) {
    io.printed() is some(output)
      and any transcript: Transcript { transcript.leads(sources, output) }
  }

  var timeline = Timeline.new(sources.size), failed_read: io.Error? = none
  var printer = Printer.new(sources.map(source => source.label))
  while timeline.wanted is some(file) {
    invariant sources.size == timeline.file_count and printer.labels.size == sources.size
    invariant every at in 0..sources.size { printer.labels[at] == sources[at].label }
    invariant printer.taken == timeline.sent and io.printed() == printer.written
    invariant every at in 0..sources.size {
      are_entries_for(from_file(timeline.taken, at), sources[at].feeder.filter.sent)
    }

    line = sources[file].next_line(edit printer, edit failed_read)
    next = line.map(sent => Entry { file, time: sent.instant(), text: sent.rewritten() })
    if timeline.advance(next) is some(entry) { printer.print(entry) }
    if printer.output.size >= batch_size { printer.flush() }
  }

  printer.flush()

  // This names the transcript that the claim says there is.
  prove Transcript { entries: timeline.sent }.leads(sources, printer.written)
  if failed_read is some(cause) { fail cause }
}

// Returns none at the file's end. Its filter is never told that time has passed, so a slow pipe
// gives the same lines as a file.
fn Source.next_line(edit self, edit printer: Printer, edit failed_read: io.Error?) -> Sent? {
  claim @label == old @label
  claim printer.taken == old printer.taken and printer.labels == old printer.labels
  claim if succeeds {
    io.printed() is some(more) and printer.written == old printer.written + more
  }

  claim if succeeds {
    match result {
      some(line) => @feeder.filter.sent == old @feeder.filter.sent + [line]
      none => @feeder.filter.sent == old @feeder.filter.sent
    }
  }

  loop {
    invariant @feeder.filter.sent == old @feeder.filter.sent
    invariant printer.taken == old printer.taken and printer.labels == old printer.labels
    invariant io.printed() is some(more) and printer.written == old printer.written + more

    if @feeder.next() is some(line) { return line }
    if @feeder.is_closed { return none }
    if @reader.buffered().is_empty() {
      printer.flush()
      @read_more(edit failed_read)
    } else {
      @reader.skip(@feeder.feed(@reader.buffered()))
    }
  }
}

fn Source.read_more(edit self, edit failed_read: io.Error?) {
  if failed_read is not none or stream.is_interrupted() { return @feeder.close() }
  input = stream.fill(edit @reader) catch cause {
    failed_read = cause
    return
  }

  if input is :ended { @feeder.close() }
}

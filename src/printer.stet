// Writes a merge's lines to standard output, in batches.
import io
import ./output { Output }
import ./timeline { Entry }

// `labels` has one for each file.
pub type Printer {
  pub readonly labels: List<List<u8>>,
  pub readonly output: Output,
  owes_newline: Bool = false,
  // Every line so far.
  pub readonly taken: ProofOnly<List<Entry>> = proof_only([]),
}
  claim @output.text() == labeled(@taken, @labels)
  claim @owes_newline == lacks_newline(@taken)

spec fn lacks_newline(entries: [Entry]) -> Bool {
  entries.last() is some(entry) and entry.text.last() != '\n'
}

// Each line behind its file's label. A newline is only added where two lines would run together.
pub spec fn labeled(entries: [Entry], labels: [List<u8>]) -> [u8] {
  last = entries.last() else return []
  before = entries[..entries.size - 1]
  labeled(before, labels)
    + (if lacks_newline(before) { ['\n'] } else { [] })
    + (labels.get(last.file) else [])
    + last.text
}

pub fn Printer.new(take labels: List<List<u8>>) -> Printer {
  Printer { labels, output: Output.new() }
}

pub fn Printer.print(edit self, entry: Entry) {
  claim @taken == old @taken + [entry]
    and @labels == old @labels
    and @output.written == old @output.written

  if @owes_newline { @output.add("\n") }
  @output.add(@labels[entry.file])
  @output.add(entry.text)
  @owes_newline = not entry.text.ends_with("\n")
  @taken = proof_only(@taken + [entry])
}

pub fn Printer.flush(edit self) {
  claim @taken == old @taken and @labels == old @labels
  claim if succeeds {
    @output.pending.size == 0
      and io.printed() is some(more)
      and @output.written == old @output.written + more
  }

  @output.flush(after_signal: :five_seconds)
}

// Writes a merge's lines to standard output, in batches.
import io
import tasks
import ./stream { OutputLost }
import ./timeline { Entry }

// `labels` has one for each file, and `output` is what's still to be written.
pub type Printer {
  pub readonly labels: List<List<u8>>,
  pub readonly output: List<u8> = [],
  owes_newline: Bool = false,
  // Every line so far, and all the output that has gone.
  pub readonly taken: ProofOnly<List<Entry>> = proof_only([]),
  pub readonly written: ProofOnly<List<u8>> = proof_only([]),
}
  claim @written + @output == labeled(@taken, @labels)
  claim @owes_newline == lacks_newline(@taken)

spec fn lacks_newline(entries: [Entry]) -> Bool {
  entries.last() is some(entry) and entry.text.last() != '\n'
}

// Each line behind its file's label. A newline is only added where two lines would run together.
pub spec fn labeled(entries: [Entry], labels: [List<u8>]) -> [u8] {
  last = entries.last() else return []
  before = entries[..entries.size - 1]
  labeled(before, labels)
    + (if lacks_newline(before) { ['\n'] } else { [] })
    + (labels.get(last.file) else [])
    + last.text
}

pub fn Printer.new(take labels: List<List<u8>>) -> Printer { Printer { labels } }

pub fn Printer.print(edit self, entry: Entry) {
  claim @taken == old @taken + [entry] and @labels == old @labels and @written == old @written

  if @owes_newline { @output.push('\n') }
  @output.extend(@labels[entry.file])
  @output.extend(entry.text)
  @owes_newline = not entry.text.ends_with("\n")
  @taken = proof_only(@taken + [entry])
}

pub fn Printer.flush(edit self) {
  claim @taken == old @taken and @labels == old @labels
  claim if succeeds {
    @output.size == 0 and io.printed() is some(more) and @written == old @written + more
  }

  if @output.is_empty() { return }
  write(@output) catch cause { fail OutputLost { cause } }
  @written = proof_only(@written + @output)
  @output.clear()
}

// After a signal, a merge goes on for as long as each batch is taken within 5 seconds. That's also
// what `as_cleanup` gives a write that's under way when the signal comes.
fn write(batch: [u8]) {
  if stream.is_interrupted() {
    tasks.uncanceled(5s, () => io.write_stdout(batch))
  } else {
    as_cleanup(() => io.write_stdout(batch))
  }
}

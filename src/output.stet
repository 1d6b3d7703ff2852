// Collects text for standard output, and writes it in batches.
import io
import tasks
import ./reading

pub data OutputLost { cause: io.Error }

// How long a write waits for the output's reader once there has been a signal. Either way, main
// ends the run when its grace is over.
pub type AfterSignal =
  | whole_grace   // One log's grace is only 5 seconds.
  | five_seconds  // A merge's grows with its files, and shouldn't be spent on a stalled reader.

// `pending` is what's still to be written, and `written` is all that has gone.
pub type Output {
  pub readonly pending: List<u8> = [],
  pub readonly written: ProofOnly<List<u8>> = proof_only([]),
}

pub fn Output.new() -> Output { Output {} }

pub spec fn Output.text(self) -> [u8] { @written + @pending }

pub fn Output.add(edit self, text: [u8]) {
  claim @text() == (old self).text() + text and @written == old @written

  @pending.extend(text)
}

pub fn Output.flush(edit self, after_signal: AfterSignal) {
  claim @text() == (old self).text()
  claim if succeeds {
    @pending.size == 0 and io.printed() is some(more) and @written == old @written + more
  }

  if @pending.is_empty() { return }
  write(@pending, after_signal) catch cause { fail OutputLost { cause } }
  @written = proof_only(@written + @pending)
  @pending.clear()
}

fn write(batch: [u8], after_signal: AfterSignal) {
  match after_signal {
    :whole_grace => tasks.uncanceled(forever, () => io.write_stdout(batch))
    :five_seconds if reading.is_interrupted() => tasks.uncanceled(5s, () => io.write_stdout(batch))
    // This gives the same 5 seconds to a write that's under way when the signal comes.
    :five_seconds => as_cleanup(() => io.write_stdout(batch))
  }
}

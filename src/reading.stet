// Waits for more of an input, whether it's the only log or one of a merge's.
import io
import tasks

pub type Outcome = arrived | quiet | ended

// Reads if nothing is buffered. The input is `quiet` if a signal or a time limit ends the wait.
pub fn fill(edit reader: io.Reader) -> Outcome {
  claim if fails or result is not :arrived { reader.buffered().size == 0 }

  size = reader.fill(1) catch e {
    // A file is :busy if it has been cut short, and a pipe if the time limit has passed.
    if e.reason is :canceled or (e.reason is :busy and reader.size() is none) { return :quiet }
    fail e
  }

  if size == 0 { :ended } else { :arrived }
}

// A claim can ask about the calls of this, but not about those of std's function.
pub fn is_interrupted() -> Bool { tasks.is_canceled() }

// What the table and the options say of one log.
import zone { Zone }
import ./clocks { Table }
import ./progress { Jitter }
import ./years { Hints }

pub type Wait = Duration where it > 0s, "must be more than 0s"

// A doubtful line waits until this many more have come, or for this long, whichever is first.
pub data Patience { lines: Size, time: Wait }

pub data Settings {
  clocks: Table,
  output_zone: Frozen<Zone>,
  min_digits: Size = 0,         // after the point, in a time that's converted
  only_host: List<u8>? = none,  // as its key
  patience: Patience,
  jitter: Jitter,
  hints: Hints,
}

// What the table and the options say of one log.
import zone { Zone }
import ./clocks { Table }
import ./progress { Jitter }
import ./waiting { Patience }
import ./years { Hints }

pub data Settings {
  clocks: Table,
  output_zone: Frozen<Zone>,
  min_digits: Size = 0,         // after the point, in a time that's converted
  only_host: List<u8>? = none,  // as its key
  patience: Patience,
  jitter: Jitter,
  hints: Hints,
}

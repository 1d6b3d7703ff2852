// A log line, and the only way to change one.
import zone { LocalTime }
import ./shapes
import ./stamps { Stamp }

// The text includes the line's ending, and needn't be UTF-8.
pub type Line { pub readonly text: List<u8>, pub readonly stamp: Stamp? }
  claim if @stamp is some(stamp) { stamp.fits(@text) }
  claim if @stamp is some(stamp) {
    stamp.is_timestamp_in(@text) and shapes.may_start_at(@text, stamp.span.start)
  }

pub fn Line.new(take text: List<u8>) -> Line {
  claim result.text == old text

  stamp = stamps.find(text)
  Line { text, stamp }
}

pub table Doubt | mark: Str {
  year          | "?year"
  ambiguous     | "?ambiguous"
  skipped       | "?skipped"
  unknown_host  | "?unknown-host"
  invalid       | "?invalid"
}

// A time as the output's zone shows it. For a leap second, `wall` is the second before.
pub data ZonedTime { wall: LocalTime, is_leap_second: Bool, offset_minutes: Int }

// Says that `output` is this line with, at most, something else in place of its timestamp.
pub spec fn Line.survives_in(self, output: [u8]) -> Bool {
  stamp = @stamp else return output == @text
  before = @text[..stamp.span.start]
  after = @text[stamp.span.end..]
  output.size >= before.size + after.size
    and output[..before.size] == before
    and output[output.size - after.size..] == after
}

// Says that the fraction's digits are at `at`, after a point and with no more digits behind them.
spec fn has_fraction(output: [u8], at: Int, digits: [u8]) -> Bool {
  end = at + digits.size
  0 < at
    and end < output.size
    and output[at - 1] == '.'
    and output[at..end] == digits
    and output[end] is 'Z' | '+' | '-'
}

// The size of "2026-11-01T01:30:00.".
const fraction_column = 20

// Returns the line with `shown` in place of its timestamp, or with the timestamp as it was if
// there's no time to show. The marks go right after it.
pub fn Line.rewritten(self, shown: ZonedTime?, doubts: [Doubt]) -> List<u8> {
  claim @survives_in(result)
  claim if @stamp is some(stamp) {
    Stamp { span, fraction, .. } = stamp
    if shown is none {
      result == @text[..span.end] + marks(doubts).bytes + @text[span.end..]
    } else if fraction.start < fraction.end {
      has_fraction(result, span.start + fraction_column, @text[fraction.start..fraction.end])
    } else {
      true
    }
  }

  stamp = @stamp else return @text
  written = if shown is some(zoned) {
    format(zoned, @text[stamp.fraction.start..stamp.fraction.end])
  } else {
    copy @text[stamp.span.start..stamp.span.end]
  }

  concat([@text[..stamp.span.start], written, marks(doubts), @text[stamp.span.end..]])
}

fn marks(doubts: [Doubt]) -> Text { doubts.map(doubt => doubt.mark).join("") }

// Writes RFC 3339.
fn format(zoned: ZonedTime, fraction: [u8]) -> List<u8> {
  claim if not fraction.is_empty() { has_fraction(result, fraction_column, fraction) }

  clock = zoned.wall.time
  second = if zoned.is_leap_second { 60 } else { clock.second }
  whole =
    "{zoned.wall.date}T{clock.hour.zero_pad(2)}:{clock.minute.zero_pad(2)}:{second.zero_pad(2)}"
  point = if fraction.is_empty() { "" } else { "." }
  concat([whole, point, fraction, format_offset(zoned.offset_minutes)])
}

fn format_offset(minutes: Int) -> Text {
  if minutes == 0 { return "Z" }
  sign = if minutes < 0 { "-" } else { "+" }
  "{sign}{(minutes.abs() / 60).zero_pad(2)}:{(minutes.abs() % 60).zero_pad(2)}"
}

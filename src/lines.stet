// A log line, and the only way to change one.
import zone { LocalTime }
import ./endings { Abbreviations }
import ./shapes
import ./stamps { Stamp }

// The text includes the line's ending, and needn't be UTF-8.
pub type Line { pub readonly text: List<u8>, pub readonly stamp: Stamp? }
  claim if @stamp is some(stamp) { stamp.fits(@text) }
  claim if @stamp is some(stamp) {
    shapes.may_start_at(@text, stamp.span.start)
      and any listed: Abbreviations { stamp.is_timestamp_in(@text, listed) }
  }

// Says that the timestamp takes in no zone's name but Z, UTC, GMT or one of these.
pub spec fn Line.names_only(self, listed: Abbreviations) -> Bool {
  if @stamp is some(stamp) { stamp.is_timestamp_in(@text, listed) }
}

pub fn Line.new(take text: List<u8>, listed: Abbreviations) -> Line {
  claim result.text == old text and result.names_only(listed)

  stamp = stamps.find(text, listed)
  Line { text, stamp }
}

pub table Doubt | mark: Str {
  ambiguous     | "?ambiguous"
  skipped       | "?skipped"
  unknown_host  | "?unknown-host"
  unread        | "?unread"
  invalid       | "?invalid"
}

const year_mark = "?year"
const coverage_mark = "?outside-table"

// A time as the output's zone shows it. For a leap second, `wall` is the second before.
pub data ZonedTime { wall: LocalTime, is_leap_second: Bool, offset_minutes: Int }

// What goes in place of a timestamp. If there's no time to show, it stays as it was.
pub data Rewrite {
  shown: ZonedTime?,
  min_digits: Size = 0,  // A shown time's fraction is filled out to this many with zeros.
  is_year_guessed: Bool = false,
  doubt: Doubt? = none,
  is_outside_table: Bool = false,
}

// The line with its timestamp replaced and marked. All else is copied, and so is the fraction.
pub spec fn Line.with_rewrite(self, rewrite: Rewrite) -> [u8] {
  opaque

  Stamp { span, fraction, .. } = @stamp else return @text
  written = match rewrite.shown {
    some(zoned) =>
      zoned.in_rfc3339(filled_out(@text[fraction.start..fraction.end], rewrite.min_digits))
    none => @text[span.start..span.end]
  }

  @text[..span.start] + written + rewrite.spelled_marks() + @text[span.end..]
}

spec fn filled_out(fraction: [u8], min_digits: Int) -> [u8] {
  // No digit is lost or changed, and those that are added leave the time as it was.
  claim result.size == max(fraction.size, min_digits) and fraction.is_prefix_of(result)
  claim every at in fraction.size..result.size { result[at] == '0' }

  fraction + range_list(fraction.size, max(fraction.size, min_digits)).map(_ => u8('0'))
}

spec fn Rewrite.spelled_marks(self) -> [u8] {
  year = if @is_year_guessed { "?year" } else { "" }
  other = match @doubt {
    none => ""
    some(:ambiguous) => "?ambiguous"
    some(:skipped) => "?skipped"
    some(:unknown_host) => "?unknown-host"
    some(:unread) => "?unread"
    some(:invalid) => "?invalid"
  }

  coverage = if @is_outside_table { "?outside-table" } else { "" }
  year.bytes + other.bytes + coverage.bytes
}

spec fn ZonedTime.in_rfc3339(self, fraction: [u8]) -> [u8] {
  LocalTime { date, time } = @wall
  shapes.date_and_time(date, time.hour, time.minute, if @is_leap_second { 60 } else { time.second })
    + (if fraction.size == 0 { [] } else { ['.'] + fraction })
    + shapes.offset(@offset_minutes)
}

pub fn Line.rewritten(self, rewrite: Rewrite) -> List<u8> {
  claim result == @with_rewrite(rewrite)

  stamp = @stamp else return @text
  written = if rewrite.shown is some(zoned) {
    fraction = @text[stamp.fraction.start..stamp.fraction.end]
    missing = rewrite.min_digits - fraction.size
    if missing > 0 { format(zoned, with_zeros(fraction, missing)) } else { format(zoned, fraction) }
  } else {
    List<u8>()
  }

  kept = if rewrite.shown is none { stamp.span.end } else { stamp.span.start }
  year = if rewrite.is_year_guessed { year_mark } else { "" }
  other = rewrite.doubt?.mark else ""
  coverage = if rewrite.is_outside_table { coverage_mark } else { "" }
  concat([@text[..kept], written, year, other, coverage, @text[stamp.span.end..]])
}

fn with_zeros(fraction: [u8], count: Size) -> List<u8> {
  claim result == filled_out(fraction, fraction.size + count)

  var digits = copy fraction
  digits.grow_by(count, '0')
  digits
}

fn format(zoned: ZonedTime, fraction: [u8]) -> List<u8> {
  claim result == zoned.in_rfc3339(fraction)

  clock = zoned.wall.time
  second = if zoned.is_leap_second { 60 } else { clock.second }
  whole =
    "{zoned.wall.date}T{clock.hour.zero_pad(2)}:{clock.minute.zero_pad(2)}:{second.zero_pad(2)}"
  point = if fraction.is_empty() { "" } else { "." }
  var text = whole.into_bytes()
  text.extend(point)
  text.extend(fraction)
  text.extend(format_offset(zoned.offset_minutes))
  text
}

fn format_offset(minutes: Int) -> Text {
  claim result.bytes == shapes.offset(minutes)

  if minutes == 0 { return "Z" }
  sign = if minutes < 0 { "-" } else { "+" }
  "{sign}{(minutes.abs() / 60).zero_pad(2)}:{(minutes.abs() % 60).zero_pad(2)}"
}

// The setup for tests that look for a timestamp in one line.
import ./endings { Abbreviations }
import ./stamps { Stamp, find }

// Most of these begin like something else that a timestamp may end with.
const listed: Abbreviations = Map.of_pairs([
  (copy "NZDT".bytes, 13h),
  (copy "NZ".bytes, 12h),
  (copy "PMDT".bytes, -2h),
  (copy "UTCX".bytes, 1h),
])

pub fn stamp_in(line: Str) -> Stamp? { find(line, listed) }

// Returns the part of the line that is taken for its timestamp.
pub fn found(line: Str) -> Text? {
  stamp = try stamp_in(line)
  line[stamp.span.start..stamp.span.end]
}

pub fn fraction(line: Str) -> Text? {
  stamp = try stamp_in(line)
  line[stamp.fraction.start..stamp.fraction.end]
}

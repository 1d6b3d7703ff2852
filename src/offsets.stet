// How a numeric offset is spelled: a sign and two digits of hours, and perhaps two of minutes, with
// or without a colon. Whether one counts after a time is for endings.stet to say.
import ./cursor { Cursor }
import ./shapes

const max_hours = 23

// Reads "-05:00" or "-0500", and "-05" unless it needs minutes.
pub fn read(edit cursor: Cursor, needs_minutes: Bool) -> Duration? {
  claim cursor.follows(old cursor)
  claim if result is none {
    cursor.at == old cursor.at
  } else {
    shapes.is_offset(cursor.since(old cursor))
  }

  var ahead = copy cursor
  is_west = ahead.rest().starts_with("-")
  hours = try read_hours(edit ahead)
  written_minutes = ahead.pair_after(":") else ahead.number(2)
  if needs_minutes and written_minutes is none { return none }
  minutes = written_minutes else 0
  if minutes > 59 { return none }
  cursor.at = ahead.at
  size = 1h * hours + 1m * minutes
  if is_west { -size } else { size }
}

// Reads an offset's sign and hours, and returns the hours without the sign.
pub fn read_hours(edit cursor: Cursor) -> Int? {
  var ahead = copy cursor
  hours = try ahead.pair_after(if ahead.rest().starts_with("-") { "-" } else { "+" })
  if hours > max_hours { return none }
  cursor.at = ahead.at
  hours
}

// Parses a text that is nothing but an offset, such as "-05:00".
pub fn parse(text: [u8]) -> Duration? {
  var cursor = Cursor { text, at: 0 }
  offset = try read(edit cursor, needs_minutes: true)
  if cursor.rest().is_empty() { offset } else { none }
}

// Tells the offsets that zones have from other numbers, such as a message's "-1234".
pub fn is_in_use(offset: Duration) -> Bool {
  -12h <= offset <= 14h and offset.round_down(15m) == offset
}

// These are for text that was likely meant as an offset, whether or not it can be read as one.

pub fn starts_with_signed_digit(text: [u8]) -> Bool { text is ['+' | '-', '0'..='9', ..] }

// Says where the text has a colon and a digit, if that's where an offset could have them.
pub fn colon_in(text: [u8]) -> Colon? {
  match text {
    ['+' | '-', '0'..='9', ':', '0'..='9', ..] => :after_one_digit
    ['+' | '-', _, _, ':', '0'..='9', ..] => {
      has_hours = text[1..3].parse_digits(10) is some(hours) and hours <= max_hours
      if has_hours { :after_hours } else { :after_other }
    }
    else => none
  }
}

pub type Colon =
  | after_hours      // as in "+02:00" or "+02:75"
  | after_one_digit  // as in "+2:00"
  | after_other      // any other two bytes, as in "+24:00" or "-db:5432"

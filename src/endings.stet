// What may follow a time's seconds. The rule has three parts, in this order:
// 1. A fraction, AM or PM, and a zone are read, and become a part of the timestamp.
// 2. What only looks like AM, PM or a zone is noticed, so that the time is marked and not
//    converted.
// 3. Digits after a comma may be a fraction or a CSV field, which depends on what follows them.
//
// offsets.stet says how an offset is spelled, and cursor.stet's Sequel where a word ends.
import ./cursor { Cursor, Span }
import ./offsets
import ./shapes

// The names of zones that the table lists, and their offsets.
pub type Abbreviations = Map<List<u8>, Duration>

// What was read. `fraction` is where its digits are, and `hour` is on a 24-hour clock.
pub data Ending { fraction: Span, hour: Int, offset: Duration? }

// A zone or a half of the day that follows a timestamp, and wasn't read.
pub type Unread =
  | loose     // as in "07:00:00 pm", "07:00:00 PDT" or "07:00:00 GMT+2"
  | joined    // to the text after it, as in "07:00:00 PM.250" or "07:00:00 UTC-INFO"
  | attached  // so that the time ends mid-word, as in "07:00:00+0200:412" or "07:00:00,250PM"

const halves_of_day = ["am", "pm", "a.m.", "p.m."]

// These are taken to name a zone, but only a table can say which.
const common_abbreviations = [
  "EST", "EDT", "CST", "CDT", "MST", "MDT", "PST", "PDT", "BST", "CET", "CEST", "EET", "EEST",
  "IST", "MSK", "JST", "AEST", "AEDT",
]

// 1. What's read

// Reads as much as there is of a fraction, a half of the day and a zone, from just after the
// seconds.
pub fn read(edit cursor: Cursor, written_hour: Int, listed: Abbreviations) -> Ending {
  claim cursor.follows(old cursor) and result.fraction.end <= cursor.at
  claim shapes.is_fraction_after(cursor.text, old cursor.at, result.fraction)
  claim shapes.is_half_and_zone(cursor.text[result.fraction.end..cursor.at], listed)

  fraction = fraction_at(cursor.text, cursor.at, written_hour, listed)
  cursor.at = fraction.end
  hour = read_half_of_day(edit cursor, written_hour)
  offset = read_abbreviation(edit cursor, listed) else read_zone(edit cursor)
  Ending { fraction, hour, offset }
}

// Returns the digits of the fraction that follows seconds which end at `at`, or an empty span.
fn fraction_at(line: [u8], at: Size, hour: Int, listed: Abbreviations) -> Span {
  claim shapes.is_fraction_after(line, at, result)

  nothing = Span { start: at, end: at }
  if line.get(at) is not some('.' | ',') { return nothing }
  var cursor = Cursor { text: line, at: at + 1 }
  cursor.skip_digits()
  if cursor.at == at + 1 or (line[at] == ',' and is_csv_field(cursor, hour, listed)) {
    return nothing
  }

  Span { start: at + 1, end: cursor.at }
}

// Reads " AM" or " PM" if it's there, and returns the hour on a 24-hour clock.
fn read_half_of_day(edit cursor: Cursor, hour: Int) -> Int {
  claim cursor.follows(old cursor) and cursor.since(old cursor) is "" | " AM" | " PM"

  var ahead = copy cursor
  half = ahead.eat_one_of([" AM", " PM"]) else return hour

  // "PM-05" may be a host, but no name goes on as "PM+01" or "PM-05:00" does.
  has_offset = ahead.rest().starts_with("+")
    or offsets.colon_in(ahead.rest()) is some(:after_hours | :after_other)
  may_be_host = ahead.sequel().in_host_name and not has_offset
  if may_be_host or not is_on_12_hour_clock(hour) { return hour }
  cursor.at = ahead.at
  hour % 12 + 12 * half
}

fn is_on_12_hour_clock(hour: Int) -> Bool { 1 <= hour <= 12 }

// Reads a space and a listed name, such as " EST", and returns its offset.
fn read_abbreviation(edit cursor: Cursor, listed: Abbreviations) -> Duration? {
  claim cursor.follows(old cursor)
  claim if result is none {
    cursor.at == old cursor.at
  } else {
    shapes.is_abbreviation(cursor.since(old cursor), listed)
  }

  var ahead = copy cursor
  if not ahead.eat(" ") { return none }
  offset = try listed.get(try read_capital_word(edit ahead))
  if ahead.sequel().in_host_name { return none }
  cursor.at = ahead.at
  offset
}

// Reads a whole word of ASCII capitals. "EST" is only a part of "PMEST", "EST_1" or "ESTÁ".
fn read_capital_word(edit cursor: Cursor) -> [u8]? {
  claim cursor.follows(old cursor)
  claim match result {
    some(word) => word == cursor.since(old cursor)
      and word.size > 0
      and every letter in word { 'A' <= letter <= 'Z' }
    none => cursor.at == old cursor.at
  }

  var ahead = copy cursor
  word = ahead.capitals()
  if word.is_empty() or cursor.is_after_letter() or ahead.sequel().in_abbreviation { return none }
  cursor.at = ahead.at
  word
}

// Reads a zone, with or without a space before it.
fn read_zone(edit cursor: Cursor) -> Duration? {
  claim cursor.follows(old cursor)
  claim if result is none {
    cursor.at == old cursor.at
  } else {
    shapes.is_zone(cursor.since(old cursor))
  }

  var ahead = copy cursor
  is_spaced = ahead.eat(" ")
  offset = try read_utc_or_offset(edit ahead, is_spaced)
  cursor.at = ahead.at
  offset
}

// Reads "Z", "UTC", "GMT" or a numeric offset. Less counts as one if it comes after a space.
inline fn read_utc_or_offset(edit cursor: Cursor, is_spaced: Bool) -> Duration? {
  claim cursor.follows(old cursor)
  claim if result is not none { shapes.is_unspaced_zone(cursor.since(old cursor)) }

  var ahead = copy cursor
  is_utc = ahead.eat("UTC") or ahead.eat("GMT") or (not is_spaced and ahead.eat("Z"))
  numeric = offsets.read(edit ahead, needs_minutes: is_spaced and not is_utc)
  if (numeric is none and not is_utc) or ahead.sequel().in_timestamp { return none }
  if is_spaced and ahead.sequel().in_host_name { return none }
  if is_spaced and not is_utc and numeric is some(size) and not offsets.is_in_use(size) {
    return none
  }

  cursor.at = ahead.at
  numeric else 0s
}

// 2. What's only noticed

// Says whether the word or number that a timestamp runs on into, at the cursor, is an ending.
pub fn Ending.has_unread_attached(self, cursor: Cursor, listed: Abbreviations) -> Bool {
  // A comma's digits were only taken for a fraction because an ending follows them.
  is_after_comma_digits = cursor.at == @fraction.end and cursor.text[@fraction.start - 1] == ','
  is_after_comma_digits or is_at_joined_ending(cursor, @hour, listed, is_spaced: false)
}

// Finds an ending that a timestamp seems to go on with after the cursor, where no word is split.
pub fn Ending.unread_after(self, take cursor: Cursor, listed: Abbreviations) -> Unread? {
  // A zone's name may be only the start of the zone, as in "UTC +2". A number or a "Z" is all of
  // it, so "+0200 +2 points" goes on with its message.
  if @offset is not none and not is_after_zone_name(cursor) { return none }
  cursor.skip_blanks()
  if @offset is none { return unread_at(cursor, @hour, listed) }
  if offsets.starts_with_signed_digit(cursor.rest()) { :loose } else { none }
}

// "UTC", "GMT" and each abbreviation have two capitals or more, and no other zone ends with two.
fn is_after_zone_name(cursor: Cursor) -> Bool {
  cursor.text[..cursor.at] is [.., 'A'..='Z', 'A'..='Z']
}

// Finds a half of the day or a zone that starts at the cursor, after a time that has no zone.
fn unread_at(take cursor: Cursor, hour: Int, listed: Abbreviations) -> Unread? {
  // Most lines go on with a word that can't be an ending.
  if cursor.rest() is not ['A'..='Z' | 'a' | 'p' | 'u' | 'g' | '(' | '+' | '-', ..] { return none }
  if is_at_joined_ending(cursor, hour, listed, is_spaced: true) { return :joined }

  // This comes first, since a listed name may itself begin with AM or PM.
  if is_at_abbreviation(cursor, listed) { return :loose }
  if cursor.rest() is ['a' | 'p' | 'A' | 'P', ..] and cursor.eat_any_case(halves_of_day) {
    return unread_after_half_of_day(cursor, hour, listed)
  }

  if is_at_utc_or_offset(cursor) { :loose } else { none }
}

// The letters before the cursor are no half of the day in "19:00:00 PM" or "07:00:00 pmUTC", but a
// zone may still follow them.
fn unread_after_half_of_day(take cursor: Cursor, hour: Int, listed: Abbreviations) -> Unread? {
  if not cursor.sequel().in_word {
    if is_on_12_hour_clock(hour) { return :loose }
    cursor.skip_blanks()
    if is_at_joined_ending(cursor, hour, listed, is_spaced: true) { return :joined }
  }

  if is_at_abbreviation(cursor, listed) or is_at_utc_or_offset(cursor) { :loose } else { none }
}

fn is_abbreviation(word: [u8], listed: Abbreviations) -> Bool {
  listed.has(word) or common_abbreviations.any(name => name.bytes == word)
}

fn is_at_abbreviation(take cursor: Cursor, listed: Abbreviations) -> Bool {
  cursor.eat("(")
  read_capital_word(edit cursor) is some(word) and is_abbreviation(word, listed)
}

fn is_at_utc_or_offset(take cursor: Cursor) -> Bool {
  if cursor.rest() is ['Z' | 'U' | 'u' | 'G' | 'g' | '(', ..] {
    has_name = cursor.eat("Z") or cursor.eat_any_case(["utc", "gmt", "(utc", "(gmt"])
    return has_name and not cursor.sequel().in_word
  }

  if offsets.colon_in(cursor.rest()) == :after_one_digit { return true }
  offset = offsets.read(edit cursor, needs_minutes: true) else return false
  offsets.is_in_use(offset) and not cursor.sequel().in_host_name
}

// Says whether an ending that would count if it stood alone comes next, with more text joined to
// it.
fn is_at_joined_ending(
  take cursor: Cursor,
  hour: Int,
  listed: Abbreviations,
  is_spaced: Bool,
) -> Bool {
  name = cursor.capitals()
  if name is "AM" | "PM" { return is_on_12_hour_clock(hour) and is_at_joint(cursor) }
  if name is "UTC" | "GMT" or (name == "Z" and not is_spaced) {
    return is_at_joint(cursor) or is_at_joined_offset(cursor, is_spaced: false)
  }

  if name.is_empty() { return is_at_joined_offset(cursor, is_spaced) }
  is_at_joint(cursor) and is_abbreviation(name, listed)
}

fn is_at_joined_offset(take cursor: Cursor, is_spaced: Bool) -> Bool {
  var whole = copy cursor
  if offsets.read(edit whole, needs_minutes: is_spaced) is some(offset)
      and whole.rest() is not ['0'..='9', ..] {
    return is_at_joint(whole) and (not is_spaced or offsets.is_in_use(offset))
  }

  // What follows the colon in "+02:412" or "+02:75" can't be minutes, so it's a field.
  not is_spaced and offsets.read_hours(edit cursor) is not none and is_at_joint(cursor)
}

// Says whether more text is joined to what has been read.
fn is_at_joint(cursor: Cursor) -> Bool {
  cursor.rest() is ['-' | '.' | ':' | '_', next, ..] and not next.is_space()
}

// 3. Digits after a comma

// Says whether the digits after a comma, which end at the cursor, are a field or the start of one.
fn is_csv_field(cursor: Cursor, hour: Int, listed: Abbreviations) -> Bool {
  if cursor.rest().starts_with(",") { return true }
  goes_on = cursor.sequel().in_timestamp or cursor.is_at_accented_letter()
  goes_on and not has_ending_after_digits(cursor, hour, listed)
}

// This is stricter than after a point, since ",555-1234" and ",2026-06-30" are fields.
fn has_ending_after_digits(cursor: Cursor, hour: Int, listed: Abbreviations) -> Bool {
  var ahead = copy cursor
  (read_utc_or_offset(edit ahead, is_spaced: false) is some(offset) and offsets.is_in_use(offset))
    or offsets.colon_in(cursor.rest()) == :after_hours
    or unread_at(cursor, hour, listed) is not none
    or (cursor.rest().starts_with("Z")
      and is_at_joined_ending(cursor, hour, listed, is_spaced: false))
}

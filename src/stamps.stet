// Finds the timestamp in a log line, and takes it apart.
import time
import ./cursor { Cursor }
import ./offsets
import ./shapes

pub data Span { start: Size, end: Size } where start <= end

// The date and time as they're written, so they may not exist.
pub data Day { year: Int?, month: Int, day: Int }
pub data ClockTime { hour: Int, minute: Int, second: Int }

// `fraction` is where the digits after the seconds are. They're never read as a number.
// `unread` is an ending that follows the stamp, and isn't a part of it.
pub data Stamp {
  span: Span,
  fraction: Span,
  day: Day,
  clock: ClockTime,
  offset: Duration?,
  unread: Unread?,
}

// A zone or a half of the day that follows a timestamp, and wasn't read.
pub type Unread =
  | loose     // as in "07:00:00 pm", "07:00:00 PDT" or "07:00:00 GMT+2"
  | joined    // to the text after it, as in "07:00:00 PM.250" or "07:00:00 UTC-INFO"
  | attached  // so that the time ends mid-word, as in "07:00:00+0200:412" or "07:00:00,250PM"

// The names of zones that the table lists, and their offsets.
pub type Abbreviations = Map<List<u8>, Duration>

const months = ["Jan", "Feb", "Mar", "Apr", "May", "Jun", "Jul", "Aug", "Sep", "Oct", "Nov", "Dec"]
const weekdays = ["Mon ", "Tue ", "Wed ", "Thu ", "Fri ", "Sat ", "Sun "]

const halves_of_day = ["am", "pm", "a.m.", "p.m."]

// These are taken to name a zone, but only a table can say which.
const common_abbreviations = [
  "EST", "EDT", "CST", "CDT", "MST", "MDT", "PST", "PDT", "BST", "CET", "CEST", "EET", "EEST",
  "IST", "MSK", "JST", "AEST", "AEDT",
]

// Says that the stamp lies in the line, and that its fraction has all the digits after the point.
pub spec fn Stamp.fits(self, line: [u8]) -> Bool {
  @span.start < @fraction.start
    and @fraction.end <= @span.end <= line.size
    and is_whole_fraction(line, @fraction)
}

// Says that the stamp's span holds a whole timestamp, and nothing else. Unless an unread ending is
// attached to it, it cuts no word or number in two.
pub spec fn Stamp.is_timestamp_in(self, line: [u8], listed: Abbreviations) -> Bool {
  opaque

  seconds_end = if @fraction.start == @fraction.end { @fraction.start } else { @fraction.start - 1 }
  clock = seconds_end - 8
  @fits(line)
    and @span.start <= clock
    and shapes.is_timestamp(
      line[@span.start..clock],
      line[clock..seconds_end],
      line[@fraction.end..@span.end],
      listed,
    )
    and (@unread == :attached or shapes.may_end_at(line, @span.end))
}

spec fn is_digit_at(line: [u8], at: Int) -> Bool { 0 <= at < line.size and '0' <= line[at] <= '9' }

spec fn is_whole_fraction(line: [u8], fraction: Span) -> Bool {
  Span { start, end } = fraction
  if start == end {
    return not (line.get(end) == '.' and is_digit_at(line, end + 1))
  }

  line.get(start - 1) is some('.' | ',')
    and not is_digit_at(line, end)
    and every at in start..end { is_digit_at(line, at) }
}

// A timestamp is only looked for where logs put theirs, so that a date in a message is left alone.
pub fn find(line: [u8], listed: Abbreviations) -> Stamp? {
  claim if result is some(stamp) { stamp.fits(line) }

  // What's found is a timestamp and none of the message.
  claim if result is some(stamp) {
    stamp.is_timestamp_in(line, listed) and shapes.may_start_at(line, stamp.span.start)
  }

  read_stamp(line, prefix_size(line), listed)
    else read_stamp(line, try access_log_start(line), listed)
}

// Measures what may come before a timestamp: a byte-order mark, syslog's "<34>" or "<34>1 ", or
// "[".
fn prefix_size(line: [u8]) -> Size {
  claim result <= line.size and shapes.is_prefix(line[..result])

  var cursor = Cursor { text: line, at: 0 }
  cursor.eat("\u{feff}")
  if cursor.eat("<") {
    cursor.skip_digits()
    if not cursor.eat(">") { return 0 }
    cursor.eat("1 ")
  }

  cursor.eat("[")
  cursor.at
}

// A web server's access log has its timestamp after the client, in the line's first brackets.
fn access_log_start(line: [u8]) -> Size? {
  claim if result is some(start) { shapes.may_start_at(line, start) }

  start = (try line.find('[')) + 1
  var cursor = Cursor { text: line, at: start }
  if line[0].is_space() or read_access_log_day(edit cursor) is none { none } else { start }
}

// Returns the word after the timestamp, which is where syslog names the host. It may be empty.
pub fn word_after(line: [u8], stamp: Stamp) -> [u8] {
  require stamp.span.end <= line.size

  var cursor = Cursor { text: line, at: stamp.span.end }
  cursor.eat("]")
  cursor.eat(":")
  if not (cursor.eat(" ") or cursor.eat("\t")) { return [] }
  cursor.rest().words().first() else return []
}

// Finds an ending that the timestamp seems to go on with, which would make its time wrong.
fn unread_after(take cursor: Cursor, hour: Int, has_zone: Bool, listed: Abbreviations) -> Unread? {
  // A zone's name may be only the start of the zone, as in "UTC +2". A number or a "Z" is all of
  // it, so "+0200 +2 points" goes on with its message.
  if has_zone and not is_after_zone_name(cursor) { return none }
  cursor.skip_blanks()
  if not has_zone { return unread_ending_at(cursor, hour, listed) }
  if offsets.starts_with_signed_digit(cursor.rest()) { :loose } else { none }
}

// "UTC", "GMT" and each abbreviation have two capitals or more, and no other zone ends with two.
fn is_after_zone_name(cursor: Cursor) -> Bool {
  cursor.text[..cursor.at] is [.., 'A'..='Z', 'A'..='Z']
}

// Says whether the word or number that a timestamp runs on into is an ending.
fn is_attached_ending(cursor: Cursor, fraction: Span, hour: Int, listed: Abbreviations) -> Bool {
  // A comma's digits were only taken for a fraction because an ending follows them.
  is_after_comma_digits = cursor.at == fraction.end and cursor.text[fraction.start - 1] == ','
  is_after_comma_digits or is_at_joined_ending(cursor, hour, listed, is_spaced: false)
}

fn unread_ending_at(take cursor: Cursor, hour: Int, listed: Abbreviations) -> Unread? {
  // Most lines go on with a word that can't be an ending.
  if cursor.rest() is not ['A'..='Z' | 'a' | 'p' | 'u' | 'g' | '(' | '+' | '-', ..] { return none }
  if is_at_joined_ending(cursor, hour, listed, is_spaced: true) { return :joined }

  // A listed name may itself begin with AM or PM.
  if starts_with_abbreviation(cursor, listed) { return :loose }
  if cursor.rest() is ['a' | 'p' | 'A' | 'P', ..] and cursor.eat_any_case(halves_of_day) {
    if not cursor.sequel().in_word {
      if 1 <= hour <= 12 { return :loose }
      cursor.skip_blanks()
      if is_at_joined_ending(cursor, hour, listed, is_spaced: true) { return :joined }
    }

    if starts_with_abbreviation(cursor, listed) { return :loose }
  }

  if starts_with_zone(cursor) { :loose } else { none }
}

// Says whether an ending that would count if it stood alone comes next, with more text joined to
// it.
fn is_at_joined_ending(
  take cursor: Cursor,
  hour: Int,
  listed: Abbreviations,
  is_spaced: Bool,
) -> Bool {
  name = cursor.capitals()
  if name is "AM" | "PM" { return 1 <= hour <= 12 and is_at_joint(cursor) }
  if name is "UTC" | "GMT" or (name == "Z" and not is_spaced) {
    return is_at_joint(cursor) or is_at_joined_offset(cursor, is_spaced: false)
  }

  if name.is_empty() { return is_at_joined_offset(cursor, is_spaced) }
  is_at_joint(cursor) and is_abbreviation(name, listed)
}

fn is_at_joined_offset(take cursor: Cursor, is_spaced: Bool) -> Bool {
  var whole = copy cursor
  if offsets.read(edit whole, needs_minutes: is_spaced) is some(offset)
      and whole.rest() is not ['0'..='9', ..] {
    return is_at_joint(whole) and (not is_spaced or offsets.is_in_use(offset))
  }

  // What follows the colon in "+02:412" or "+02:75" can't be minutes, so it's a field.
  not is_spaced and offsets.read_hours(edit cursor) is not none and is_at_joint(cursor)
}

// Says whether more text is joined to what has been read.
fn is_at_joint(cursor: Cursor) -> Bool {
  cursor.rest() is ['-' | '.' | ':' | '_', next, ..] and not next.is_space()
}

fn is_abbreviation(word: [u8], listed: Abbreviations) -> Bool {
  listed.has(word) or common_abbreviations.any(name => name.bytes == word)
}

fn starts_with_abbreviation(take cursor: Cursor, listed: Abbreviations) -> Bool {
  cursor.eat("(")
  read_capital_word(edit cursor) is some(word) and is_abbreviation(word, listed)
}

fn starts_with_zone(take cursor: Cursor) -> Bool {
  if cursor.eat("Z") or cursor.eat_any_case(["utc", "gmt", "(utc", "(gmt"]) {
    return not cursor.sequel().in_word
  }

  if offsets.colon_in(cursor.rest()) == :after_one_digit { return true }
  offset = offsets.read(edit cursor, needs_minutes: true) else return false
  offsets.is_in_use(offset) and not cursor.sequel().in_host_name
}

fn read_stamp(line: [u8], start: Size, listed: Abbreviations) -> Stamp? {
  claim if result is some(stamp) { stamp.fits(line) }
  claim if result is some(stamp) {
    stamp.span.start == start and stamp.is_timestamp_in(line, listed)
  }

  var cursor = Cursor { text: line, at: start }
  has_weekday = cursor.rest() is ['A'..='Z', ..] and cursor.eat_one_of(weekdays) is not none
  var day = try read_day(edit cursor)
  written_clock = try read_clock(edit cursor)
  fraction = fraction_at(line, cursor.at, written_clock.hour, listed)
  cursor.at = fraction.end
  clock = read_half_of_day(edit cursor, written_clock)
  offset = read_abbreviation(edit cursor, listed) else read_offset(edit cursor)
  if has_weekday and day.year is none { day.year = try read_last_year(edit cursor) }

  unread: Unread? = if cursor.sequel().in_timestamp {
    if not is_attached_ending(cursor, fraction, clock.hour, listed) { return none }
    :attached
  } else {
    unread_after(cursor, clock.hour, has_zone: offset is not none, listed)
  }

  Stamp { span: Span { start, end: cursor.at }, fraction, day, clock, offset, unread }
}

// Reads " 2026", since C's ctime and the date command put the year last.
fn read_last_year(edit cursor: Cursor) -> Int? {
  if not cursor.eat(" ") { return none }
  year = try cursor.number(4)
  if cursor.sequel().in_timestamp { none } else { year }
}

// Reads a date, and the separator between it and the time.
fn read_day(edit cursor: Cursor) -> Day? {
  claim cursor.follows(old cursor)
  claim if result is not none { shapes.is_date(cursor.since(old cursor)) }
  claim if result is some(day) and day.year is none {
    shapes.is_month_and_day(cursor.since(old cursor))
  }

  match cursor.rest() {
    ['A'..='Z', ..] => read_syslog_day(edit cursor)
    [_, _, '/', ..] => read_access_log_day(edit cursor)
    else => read_numeric_day(edit cursor)
  }
}

// Reads "Nov  1 ", "Nov 1 " or "Nov 01 ", and then "2026 " if it's there.
fn read_syslog_day(edit cursor: Cursor) -> Day? {
  claim cursor.follows(old cursor)
  claim if result is not none { shapes.is_syslog_date(cursor.since(old cursor)) }
  claim if result is some(day) and day.year is none {
    shapes.is_month_and_day(cursor.since(old cursor))
  }

  month = try read_month(edit cursor)
  if not (cursor.eat("  ") or cursor.eat(" ")) { return none }
  day = try (cursor.number(2) else cursor.number(1))
  if not cursor.eat(" ") { return none }
  year = cursor.number(4)
  if year is not none and not cursor.eat(" ") { return none }
  Day { year, month, day }
}

// Reads "01/Nov/2026:".
fn read_access_log_day(edit cursor: Cursor) -> Day? {
  claim cursor.follows(old cursor)
  claim if result is not none { shapes.is_access_log_date(cursor.since(old cursor)) }

  day = try cursor.number(2)
  if not cursor.eat("/") { return none }
  month = try read_month(edit cursor)
  if not cursor.eat("/") { return none }
  year = try cursor.number(4)
  if not cursor.eat(":") { return none }
  Day { year, month, day }
}

fn read_month(edit cursor: Cursor) -> Int? {
  claim cursor.follows(old cursor)
  claim if result is not none { shapes.is_month(cursor.since(old cursor)) }

  (try cursor.eat_one_of(months)) + 1
}

// Reads "2026-11-01T", "2026-11-01 " or "2026/11/01 ".
fn read_numeric_day(edit cursor: Cursor) -> Day? {
  claim cursor.follows(old cursor)
  claim if result is not none { shapes.is_numeric_date(cursor.since(old cursor)) }

  year = try cursor.number(4)
  separator = if cursor.rest().starts_with("/") { "/" } else { "-" }
  month = try cursor.pair_after(separator)
  day = try cursor.pair_after(separator)
  if not (cursor.eat("T") or cursor.eat(" ")) { return none }
  Day { year, month, day }
}

fn read_clock(edit cursor: Cursor) -> ClockTime? {
  claim cursor.follows(old cursor)
  claim if result is not none { shapes.has_shape(cursor.since(old cursor), "##:##:##") }

  hour = try cursor.number(2)
  minute = try cursor.pair_after(":")
  second = try cursor.pair_after(":")
  ClockTime { hour, minute, second }
}

// Returns the digits of the fraction that follows seconds which end at `at`, or an empty span.
fn fraction_at(line: [u8], at: Size, hour: Int, listed: Abbreviations) -> Span {
  claim at <= result.start and is_whole_fraction(line, result)
  claim result.start == if result.start == result.end { at } else { at + 1 }

  nothing = Span { start: at, end: at }
  if line.get(at) is not some('.' | ',') { return nothing }
  var cursor = Cursor { text: line, at: at + 1 }
  cursor.skip_digits()
  if cursor.at == at + 1 or (line[at] == ',' and is_csv_field(cursor, hour, listed)) {
    return nothing
  }

  Span { start: at + 1, end: cursor.at }
}

// Says whether the digits after a comma, which end at the cursor, are a field or the start of one.
fn is_csv_field(cursor: Cursor, hour: Int, listed: Abbreviations) -> Bool {
  if cursor.rest().starts_with(",") { return true }
  goes_on = cursor.sequel().in_timestamp or cursor.is_at_accented_letter()
  goes_on and not has_ending_after_digits(cursor, hour, listed)
}

// This is stricter than after a point, since ",555-1234" and ",2026-06-30" are fields.
fn has_ending_after_digits(cursor: Cursor, hour: Int, listed: Abbreviations) -> Bool {
  var ahead = copy cursor
  if read_zone(edit ahead, is_spaced: false) is some(offset) and offsets.is_in_use(offset) {
    return true
  }

  if unread_ending_at(cursor, hour, listed) is not none { return true }
  if offsets.colon_in(cursor.rest()) == :after_hours { return true }
  cursor.rest().starts_with("Z") and is_at_joined_ending(cursor, hour, listed, is_spaced: false)
}

// Reads " AM" or " PM" if it's there, and returns the time on a 24-hour clock.
fn read_half_of_day(edit cursor: Cursor, clock: ClockTime) -> ClockTime {
  claim cursor.follows(old cursor) and cursor.since(old cursor) is "" | " AM" | " PM"

  var ahead = copy cursor
  half = ahead.eat_one_of([" AM", " PM"]) else return clock

  // "PM-05" may be a host, but no name goes on as "PM+01" or "PM-05:00" does.
  has_offset = ahead.rest().starts_with("+")
    or offsets.colon_in(ahead.rest()) is some(:after_hours | :after_other)
  if (ahead.sequel().in_host_name and not has_offset) or not (1 <= clock.hour <= 12) {
    return clock
  }

  cursor.at = ahead.at
  ClockTime { ..clock, hour: clock.hour % 12 + 12 * half }
}

// Reads a space and a listed name, such as " EST", and returns its offset.
fn read_abbreviation(edit cursor: Cursor, listed: Abbreviations) -> Duration? {
  claim cursor.follows(old cursor)
  claim if result is none {
    cursor.at == old cursor.at
  } else {
    shapes.is_abbreviation(cursor.since(old cursor), listed)
  }

  var ahead = copy cursor
  if not ahead.eat(" ") { return none }
  offset = try listed.get(try read_capital_word(edit ahead))
  if ahead.sequel().in_host_name { return none }
  cursor.at = ahead.at
  offset
}

// Reads a whole word of ASCII capitals. "EST" is only a part of "PMEST", "EST_1" or "ESTÁ".
fn read_capital_word(edit cursor: Cursor) -> [u8]? {
  claim cursor.follows(old cursor)
  claim match result {
    some(word) => word == cursor.since(old cursor)
      and word.size > 0
      and every letter in word { 'A' <= letter <= 'Z' }
    none => cursor.at == old cursor.at
  }

  var ahead = copy cursor
  word = ahead.capitals()
  if word.is_empty() or cursor.is_after_letter() or ahead.sequel().in_abbreviation { return none }
  cursor.at = ahead.at
  word
}

// Reads a zone, with or without a space before it.
fn read_offset(edit cursor: Cursor) -> Duration? {
  claim cursor.follows(old cursor)
  claim if result is none {
    cursor.at == old cursor.at
  } else {
    shapes.is_zone(cursor.since(old cursor))
  }

  var ahead = copy cursor
  is_spaced = ahead.eat(" ")
  offset = try read_zone(edit ahead, is_spaced)
  cursor.at = ahead.at
  offset
}

// Reads "Z", "UTC", "GMT" or a numeric offset. Less counts as one if it comes after a space.
inline fn read_zone(edit cursor: Cursor, is_spaced: Bool) -> Duration? {
  claim cursor.follows(old cursor)
  claim if result is not none { shapes.is_unspaced_zone(cursor.since(old cursor)) }

  var ahead = copy cursor
  is_utc = ahead.eat("UTC") or ahead.eat("GMT") or (not is_spaced and ahead.eat("Z"))
  numeric = offsets.read(edit ahead, needs_minutes: is_spaced and not is_utc)
  if (numeric is none and not is_utc) or ahead.sequel().in_timestamp { return none }
  if is_spaced and ahead.sequel().in_host_name { return none }
  if is_spaced and not is_utc and numeric is some(size) and not offsets.is_in_use(size) {
    return none
  }

  cursor.at = ahead.at
  numeric else 0s
}

// Says whether there's such a date and time. With no year, February 29 may exist.
pub fn Stamp.can_exist(self) -> Bool {
  leap_year = 2000
  date = time.Date.of(@day.year else leap_year, @day.month, @day.day)
  date is not none and @clock.time_of_day() is not none
}

pub fn ClockTime.is_leap_second(self) -> Bool { @second == 60 }

// A leap second counts as the second before it.
pub fn ClockTime.time_of_day(self) -> time.TimeOfDay? {
  time.TimeOfDay.of(@hour, @minute, if @is_leap_second() { 59 } else { @second })
}

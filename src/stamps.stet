// Finds the timestamp in a log line, and takes it apart.
// What may follow its seconds is in endings.stet.
import time
import ./cursor { Cursor, Span }
import ./endings { Abbreviations, Unread }
import ./shapes

// The date and time as they're written, so they may not exist.
pub data Day { year: Int?, month: Int, day: Int }
pub data ClockTime { hour: Int, minute: Int, second: Int }

// `fraction` is where the digits after the seconds are. They're never read as a number.
// `unread` is an ending that follows the stamp, and isn't a part of it.
pub data Stamp {
  span: Span,
  fraction: Span,
  day: Day,
  clock: ClockTime,
  offset: Duration?,
  unread: Unread?,
}

const months = ["Jan", "Feb", "Mar", "Apr", "May", "Jun", "Jul", "Aug", "Sep", "Oct", "Nov", "Dec"]
const weekdays = ["Mon ", "Tue ", "Wed ", "Thu ", "Fri ", "Sat ", "Sun "]

// Says that the stamp lies in the line, and that its fraction has all the digits after the point.
pub spec fn Stamp.fits(self, line: [u8]) -> Bool {
  @span.start < @fraction.start
    and @fraction.end <= @span.end <= line.size
    and shapes.is_whole_fraction(line, @fraction)
}

// Says that the stamp's span holds a whole timestamp, and nothing else. Unless an unread ending is
// attached to it, it cuts no word or number in two.
pub spec fn Stamp.is_timestamp_in(self, line: [u8], listed: Abbreviations) -> Bool {
  opaque

  seconds_end = if @fraction.start == @fraction.end { @fraction.start } else { @fraction.start - 1 }
  clock = seconds_end - 8
  @fits(line)
    and @span.start <= clock
    and shapes.is_timestamp(
      line[@span.start..clock],
      line[clock..seconds_end],
      line[@fraction.end..@span.end],
      listed,
    )
    and (@unread == :attached or shapes.may_end_at(line, @span.end))
}

// A timestamp is only looked for where logs put theirs, so that a date in a message is left alone.
pub fn find(line: [u8], listed: Abbreviations) -> Stamp? {
  claim if result is some(stamp) { stamp.fits(line) }

  // What's found is a timestamp and none of the message.
  claim if result is some(stamp) {
    stamp.is_timestamp_in(line, listed) and shapes.may_start_at(line, stamp.span.start)
  }

  read_stamp(line, prefix_size(line), listed)
    else read_stamp(line, try access_log_start(line), listed)
}

// Measures what may come before a timestamp: a byte-order mark, syslog's "<34>" or "<34>1 ", or
// "[".
fn prefix_size(line: [u8]) -> Size {
  claim result <= line.size and shapes.is_prefix(line[..result])

  var cursor = Cursor { text: line, at: 0 }
  cursor.eat("\u{feff}")
  if cursor.eat("<") {
    cursor.skip_digits()
    if not cursor.eat(">") { return 0 }
    cursor.eat("1 ")
  }

  cursor.eat("[")
  cursor.at
}

// A web server's access log has its timestamp after the client, in the line's first brackets.
fn access_log_start(line: [u8]) -> Size? {
  claim if result is some(start) { shapes.may_start_at(line, start) }

  start = (try line.find('[')) + 1
  var cursor = Cursor { text: line, at: start }
  if line[0].is_space() or read_access_log_day(edit cursor) is none { none } else { start }
}

// Returns the word after the timestamp, which is where syslog names the host. It may be empty.
pub fn word_after(line: [u8], stamp: Stamp) -> [u8] {
  require stamp.span.end <= line.size

  var cursor = Cursor { text: line, at: stamp.span.end }
  cursor.eat("]")
  cursor.eat(":")
  if not (cursor.eat(" ") or cursor.eat("\t")) { return [] }
  cursor.rest().words().first() else return []
}

fn read_stamp(line: [u8], start: Size, listed: Abbreviations) -> Stamp? {
  claim if result is some(stamp) { stamp.fits(line) }
  claim if result is some(stamp) {
    stamp.span.start == start and stamp.is_timestamp_in(line, listed)
  }

  var cursor = Cursor { text: line, at: start }
  has_weekday = cursor.rest() is ['A'..='Z', ..] and cursor.eat_one_of(weekdays) is not none
  var day = try read_day(edit cursor)
  written = try read_clock(edit cursor)
  ending = endings.read(edit cursor, written.hour, listed)
  if has_weekday and day.year is none { day.year = try read_last_year(edit cursor) }

  // A timestamp may only end inside a word or a number if the rest of that is an unread ending.
  unread: Unread? = if cursor.sequel().in_timestamp {
    if ending.has_unread_attached(cursor, listed) { :attached } else { return none }
  } else {
    ending.unread_after(cursor, listed)
  }

  Stamp {
    span: Span { start, end: cursor.at },
    fraction: ending.fraction,
    day,
    clock: ClockTime { ..written, hour: ending.hour },
    offset: ending.offset,
    unread,
  }
}

// Reads " 2026", since C's ctime and the date command put the year last.
fn read_last_year(edit cursor: Cursor) -> Int? {
  if not cursor.eat(" ") { return none }
  year = try cursor.number(4)
  if cursor.sequel().in_timestamp { none } else { year }
}

// Reads a date, and the separator between it and the time.
fn read_day(edit cursor: Cursor) -> Day? {
  claim cursor.follows(old cursor)
  claim if result is not none { shapes.is_date(cursor.since(old cursor)) }
  claim if result is some(day) and day.year is none {
    shapes.is_month_and_day(cursor.since(old cursor))
  }

  match cursor.rest() {
    ['A'..='Z', _, _, ' ', ..] => read_syslog_day(edit cursor)
    [_, _, '/', ..] => read_access_log_day(edit cursor)
    ['0'..='9', ..] => read_numeric_day(edit cursor)
    else => none
  }
}

// Reads "Nov  1 ", "Nov 1 " or "Nov 01 ", and then "2026 " if it's there.
fn read_syslog_day(edit cursor: Cursor) -> Day? {
  claim cursor.follows(old cursor)
  claim if result is not none { shapes.is_syslog_date(cursor.since(old cursor)) }
  claim if result is some(day) and day.year is none {
    shapes.is_month_and_day(cursor.since(old cursor))
  }

  month = try read_month(edit cursor)
  if not (cursor.eat("  ") or cursor.eat(" ")) { return none }
  day = try (cursor.number(2) else cursor.number(1))
  if not cursor.eat(" ") { return none }
  year = cursor.number(4)
  if year is not none and not cursor.eat(" ") { return none }
  Day { year, month, day }
}

// Reads "01/Nov/2026:".
fn read_access_log_day(edit cursor: Cursor) -> Day? {
  claim cursor.follows(old cursor)
  claim if result is not none { shapes.is_access_log_date(cursor.since(old cursor)) }

  day = try cursor.number(2)
  if not cursor.eat("/") { return none }
  month = try read_month(edit cursor)
  if not cursor.eat("/") { return none }
  year = try cursor.number(4)
  if not cursor.eat(":") { return none }
  Day { year, month, day }
}

fn read_month(edit cursor: Cursor) -> Int? {
  claim cursor.follows(old cursor)
  claim if result is not none { shapes.is_month(cursor.since(old cursor)) }

  (try cursor.eat_one_of(months)) + 1
}

// Reads "2026-11-01T", "2026-11-01 " or "2026/11/01 ".
fn read_numeric_day(edit cursor: Cursor) -> Day? {
  claim cursor.follows(old cursor)
  claim if result is not none { shapes.is_numeric_date(cursor.since(old cursor)) }

  year = try cursor.number(4)
  separator = if cursor.rest().starts_with("/") { "/" } else { "-" }
  month = try cursor.pair_after(separator)
  day = try cursor.pair_after(separator)
  if not (cursor.eat("T") or cursor.eat(" ")) { return none }
  Day { year, month, day }
}

fn read_clock(edit cursor: Cursor) -> ClockTime? {
  claim cursor.follows(old cursor)
  claim if result is not none { shapes.has_shape(cursor.since(old cursor), "##:##:##") }

  hour = try cursor.number(2)
  minute = try cursor.pair_after(":")
  second = try cursor.pair_after(":")
  ClockTime { hour, minute, second }
}

// Says whether there's such a date and time. With no year, February 29 may exist.
pub fn Stamp.can_exist(self) -> Bool {
  leap_year = 2000
  date = time.Date.of(@day.year else leap_year, @day.month, @day.day)
  date is not none and @clock.time_of_day() is not none
}

pub fn ClockTime.is_leap_second(self) -> Bool { @second == 60 }

// A leap second counts as the second before it.
pub fn ClockTime.time_of_day(self) -> time.TimeOfDay? {
  time.TimeOfDay.of(@hour, @minute, if @is_leap_second() { 59 } else { @second })
}

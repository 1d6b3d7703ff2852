// Says what timestamps look like, for claims. It shares nothing with the code that handles them.
import time
import ./cursor { Span }

// In a shape, # is any digit, and ~ is a plus or a minus.
pub spec fn has_shape(text: [u8], shape: [u8]) -> Bool {
  text.size == shape.size and every at in 0..shape.size {
    match shape[at] {
      '#' => '0' <= text[at] <= '9'
      '~' => text[at] is '+' | '-'
      else => text[at] == shape[at]
    }
  }
}

pub spec fn is_month(text: [u8]) -> Bool {
  text is "Jan" | "Feb" | "Mar" | "Apr" | "May" | "Jun"
    or text is "Jul" | "Aug" | "Sep" | "Oct" | "Nov" | "Dec"
}

pub spec fn is_weekday(text: [u8]) -> Bool {
  text is "Mon " | "Tue " | "Wed " | "Thu " | "Fri " | "Sat " | "Sun "
}

// Each kind of date ends with what separates it from the time.
pub spec fn is_numeric_date(text: [u8]) -> Bool {
  has_shape(text, "####-##-##T")
    or has_shape(text, "####-##-## ")
    or has_shape(text, "####/##/##T")
    or has_shape(text, "####/##/## ")
}

pub spec fn is_access_log_date(text: [u8]) -> Bool {
  text.size == 12
    and has_shape(text[..3], "##/")
    and is_month(text[3..6])
    and has_shape(text[6..], "/####:")
}

pub spec fn is_month_and_day(text: [u8]) -> Bool {
  text.size > 3
    and is_month(text[..3])
    and (has_shape(text[3..], " # ")
      or has_shape(text[3..], "  # ")
      or has_shape(text[3..], " ## ")
      or has_shape(text[3..], "  ## "))
}

pub spec fn is_syslog_date(text: [u8]) -> Bool {
  year = text.size - 5
  is_month_and_day(text)
    or (year > 0 and is_month_and_day(text[..year]) and has_shape(text[year..], "#### "))
}

pub spec fn is_date(text: [u8]) -> Bool {
  is_numeric_date(text) or is_access_log_date(text) or is_syslog_date(text)
}

spec fn is_digit_at(line: [u8], at: Int) -> Bool { 0 <= at < line.size and '0' <= line[at] <= '9' }

pub spec fn is_whole_fraction(line: [u8], fraction: Span) -> Bool {
  Span { start, end } = fraction
  if start == end {
    return not (line.get(end) == '.' and is_digit_at(line, end + 1))
  }

  line.get(start - 1) is some('.' | ',')
    and not is_digit_at(line, end)
    and every at in start..end { is_digit_at(line, at) }
}

// Says that this is all of the fraction of seconds that end at `at`, which may have none.
pub spec fn is_fraction_after(line: [u8], at: Int, fraction: Span) -> Bool {
  is_whole_fraction(line, fraction)
    and fraction.start == if fraction.start == fraction.end { at } else { at + 1 }
}

pub spec fn is_offset(text: [u8]) -> Bool {
  has_shape(text, "~##:##") or has_shape(text, "~####") or has_shape(text, "~##")
}

spec fn is_zone_name(text: [u8]) -> Bool { text is "Z" | "UTC" | "GMT" }

pub spec fn is_unspaced_zone(text: [u8]) -> Bool {
  is_zone_name(text)
    or is_offset(text)
    or (text.size > 1 and is_zone_name(text[..1]) and is_offset(text[1..]))
    or (text.size > 3 and is_zone_name(text[..3]) and is_offset(text[3..]))
}

pub spec fn is_zone(text: [u8]) -> Bool {
  is_unspaced_zone(text) or (text.size > 0 and text[0] == ' ' and is_unspaced_zone(text[1..]))
}

// A space, and then a name in capitals that's listed.
pub spec fn is_abbreviation(text: [u8], listed: Map<List<u8>, Duration>) -> Bool {
  text.size > 1
    and text[0] == ' '
    and listed.has(text[1..])
    and every letter in text[1..] { 'A' <= letter <= 'Z' }
}

spec fn is_zone_or_nothing(text: [u8], listed: Map<List<u8>, Duration>) -> Bool {
  text.size == 0 or is_zone(text) or is_abbreviation(text, listed)
}

pub spec fn is_half_and_zone(text: [u8], listed: Map<List<u8>, Duration>) -> Bool {
  is_zone_or_nothing(text, listed)
    or (text.size >= 3 and text[..3] is " AM" | " PM" and is_zone_or_nothing(text[3..], listed))
}

// Says that these are the parts of one timestamp: up to its time, its time, and after its fraction.
// A year only comes last in ctime's form, which has a weekday and no other year.
pub spec fn is_timestamp(
  date: [u8],
  clock: [u8],
  end: [u8],
  listed: Map<List<u8>, Duration>,
) -> Bool {
  has_weekday = date.size >= 4 and is_weekday(date[..4])
  year = end.size - 5
  has_year_last = has_weekday
    and is_month_and_day(date[4..])
    and year >= 0
    and is_half_and_zone(end[..year], listed)
    and has_shape(end[year..], " ####")
  has_shape(clock, "##:##:##")
    and (is_date(date) or (has_weekday and is_date(date[4..])))
    and (is_half_and_zone(end, listed) or has_year_last)
}

// Syslog's "<34>".
pub spec fn is_priority(text: [u8]) -> Bool {
  text.size >= 2
    and text[0] == '<'
    and text[text.size - 1] == '>'
    and every at in 1..text.size - 1 { '0' <= text[at] <= '9' }
}

pub spec fn is_syslog_header(text: [u8]) -> Bool {
  version = text.size - 2
  text.size == 0
    or is_priority(text)
    or (version > 0 and is_priority(text[..version]) and text[version..] == "1 ")
}

pub spec fn is_header(text: [u8]) -> Bool {
  is_syslog_header(text)
    or (text.size >= 3 and text[..3] == "\u{feff}" and is_syslog_header(text[3..]))
}

// What may come before a timestamp of any kind.
pub spec fn is_prefix(text: [u8]) -> Bool {
  last = text.size - 1
  is_header(text) or (last >= 0 and is_header(text[..last]) and text[last] == '[')
}

// Says that a timestamp may begin at `start`, since it isn't in a message.
pub spec fn may_start_at(line: [u8], start: Int) -> Bool {
  0 <= start <= line.size
    and (is_prefix(line[..start])
      or (line.find('[') == start - 1
        and start + 12 <= line.size
        and is_access_log_date(line[start..start + 12])))
}

// Says that ending a timestamp at `end` cuts no word or number in two.
pub spec fn may_end_at(line: [u8], end: Int) -> Bool {
  line.get(end) is not some('0'..='9' | 'a'..='z' | 'A'..='Z')
    and not (line.get(end) is some(':' | '.' | '+' | '-') and line.get(end + 1) is some('0'..='9'))
}

// RFC 3339, up to the whole seconds.
pub spec fn date_and_time(date: time.Date, hour: Int, minute: Int, second: Int) -> [u8] {
  zero_padded(date.year, 4)
    + ['-']
    + zero_padded(date.month, 2)
    + ['-']
    + zero_padded(date.day, 2)
    + ['T']
    + zero_padded(hour, 2)
    + [':']
    + zero_padded(minute, 2)
    + [':']
    + zero_padded(second, 2)
}

// RFC 3339's offset.
pub spec fn offset(minutes: Int) -> [u8] {
  if minutes == 0 { return ['Z'] }
  size = max(minutes, -minutes)
  [if minutes < 0 { '-' } else { '+' }]
    + zero_padded(size / 60, 2)
    + [':']
    + zero_padded(size % 60, 2)
}

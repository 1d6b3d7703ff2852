import zone
import ./clocks
import ./stamp_helpers { found, fraction, stamp_in }

test "a numeric date and time" {
  stamp = stamp_in(each("2026-11-01T02:30:45", "2026-11-01 02:30:45 x", "2026/11/01 02:30:45\n"))
  expect stamp?.span == Span { start: 0, end: 19 }
  expect stamp?.day == Day { year: 2026, month: 11, day: 1 }
  expect stamp?.clock == ClockTime { hour: 2, minute: 30, second: 45 }
}

test "the other ways to write a time, and what may come before one" {
  (before, written, after) = each(
    ("", "Nov  1 2026 14:30:45", ": %SYS-5"),
    ("", "Sun Nov 1 14:30:45 2026", " x"),
    ("", "Sun Nov  1 02:30:45 PM UTC 2026", ""),
    ("[", "Sun Nov 01 14:30:45.123456 2026", "] [core:error]"),
    ("<34>1 ", "2026-11-01T14:30:45Z", " web1"),
    ("<34>", "2026-11-01T14:30:45Z", " web1"),
    ("\u{feff}", "2026-11-01 14:30:45", " AMP"),
    ("10.0.0.1 - ann [", "01/Nov/2026:14:30:45 -0500", "] \"GET /\""),
  )
  line = before + written + after
  expect found(line) == written
  expect stamp_in(line)?.day == Day { year: 2026, month: 11, day: 1 }
  expect stamp_in(line)?.clock == ClockTime { hour: 14, minute: 30, second: 45 }
}

test "syslog's timestamp has no year" {
  line = each("Nov  1 02:30:45 web1", "Nov 1 02:30:45.5 web1", "<34>Nov 01 02:30:45 2026")
  expect stamp_in(line)?.day == Day { year: none, month: 11, day: 1 }
}

test "February 29 may exist if there's no year" {
  expect stamp_in("Feb 29 00:00:00")?.can_exist() == true
  expect stamp_in(each("Feb 30 00:00:00", "Feb 29 2026 00:00:00"))?.can_exist() == false
}

fn host(line: Str) -> Text? {
  clocks.Table.parse("").host_named(word_after(line, try stamp_in(line))).utf8_lossy()
}

test "the host is the word after the timestamp" {
  expect host(
    "2026-11-01 01:30:00{each(" web1 a", "Z  web1: a", ": web1", "] web1", "\tweb1\r\n")}"
  ) == "web1"
  expect host("2026-11-01 01:30:00{each("", " \n", ",web1", "] [core:error]")}") == ""
}

test "a host's name may begin like a part of a timestamp" {
  name = each("PM-db1", "PM-05", "AM-2024", "AMZ", "AM_2", "UTC.example", "GMT-box")
  expect host("Nov  1 01:30:00 {name} a") == name.lower_ascii()
}

test "text that only begins like a timestamp isn't one" {
  expect found(
    each(
      "",
      "2026-11-01",
      "2026-11/01 01:30:00",
      "2026-11-01 01:30",
      "Sun Nov  1 01:30:00 EST 2026",
      "renewed until [2026-11-01 01:30:00]",
      "  quoting [01/Nov/2026:14:30:45 -0500]",
      "2026-11-01 01:30:001",
      "2026-11-01 01:30:00:123",
      "2026-11-01 01:30:00+5:30",
      "2026-11-01 01:30:00+24:00",
      "2026-11-01 01:30:00EST",
      "  2026-11-01 01:30:00 is when it expires",
    )
  ) is none
}

table Before | text: Str {
  nothing    | ""
  bracket    | "["
  priority   | "<34>"
  version    | "<165>1 "
  everything | "\u{feff}<0>1 ["
}

table Form   | date: Str   | has_year: Bool | last: Str {
  iso        | "%Y-%m-%dT" | true           | ""
  spaced     | "%Y-%m-%d " | true           | ""
  slashed    | "%Y/%m/%d " | true           | ""
  syslog     | "%b %e "    | false          | ""
  padded     | "%b %d "    | false          | ""
  cisco      | "%b %e %Y " | true           | ""
  ctime      | "%a %b %e " | true           | " %Y"
  access_log | "%d/%b/%Y:" | true           | ""
}

table Suffix | text: Str    | offset: Duration? {
  local      | ""           | none
  zulu       | "Z"          | 0s
  utc        | " UTC"       | 0s
  colon      | "-03:30"     | -210m
  compact    | " +0545"     | 345m
  hours      | "+14"        | 14h
  gmt        | " GMT-08:00" | -8h
  long_name  | " NZDT"      | 13h
  short_name | " NZ"        | 12h
  like_pm    | " PMDT"      | -2h
  like_utc   | " UTCX"      | 1h
}

// Most of these begin like something that a timestamp may end with.
table Message | text: Str {
  nothing     | ""
  line_end    | "\r\n"
  host        | " web1 2026-11-01 01:30:00 [01/Nov/2026:14:30:45 -0500]\n"
  number      | " 2026 bytes\n"
  degrees     | " -05 degrees\n"
  half        | " PM-db1\n"
  zone        | " UTC.example\n"
  sentence    | ". Done\n"
  fields      | ",a,42\n"
}

type Digit = Int where 0 <= it <= 9
type Second = Int where 0 <= it < 86_400
type DayOfEra = Int where 0 <= it < 146_097

test "any timestamp is found whole, with its values and without its message" (
  before: Before,
  form: Form,
  days: DayOfEra,
  second: Second,
  is_12_hour: Bool,
  digits: List<Digit>,
  suffix: Suffix,
  message: Message,
) {
  at = Moment.epoch() + 24h * days + 1s * second
  places = digits.map(digit => "{digit}").join("")
  written = zone.format(form.date + if is_12_hour { "%I:%M:%S" } else { "%H:%M:%S" }, at)
    + (if places.is_empty() { "" } else { ".{places}" })
    + (if is_12_hour { zone.format(" %p", at) } else { "" })
    + (if is_12_hour and suffix is :zulu { " UTC" } else { suffix.text })
    + zone.format(form.last, at)
  line = before.text + written + message.text
  expect found(line) == written
  expect fraction(line) == places

  stamp = stamp_in(line) else panic("it was just found")
  date = time.date(at)
  year = if form.has_year { date.year } else { none }
  expect stamp.day == Day { year, month: date.month, day: date.day }
  expect stamp.clock
    == ClockTime { hour: second / 3600, minute: second / 60 % 60, second: second % 60 }
  expect stamp.offset == suffix.offset
}

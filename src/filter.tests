// These tests make up what really happened, write the log that the hosts would have written, and
// see whether the filter gets the truth back.
import zone
import ./filter_helpers { filtered, filtered_line, moment, sent_for, settings_for }
import ./stamps

// Today is years after these logs, so a guess from it is wrong.
fn example_settings(lookahead: Size, first_year: Int? = none, to: Str = "UTC") -> Settings {
  settings_for(to: to, first_year: first_year, lookahead: lookahead, today: "2031-06-01")
}

table Host | error: Duration | winter: Duration | changes: [Str; 3] {
  web1     | 0s              | -5h              | ["2026-11-01T06:00:00Z", "2027-03-14T07:00:00Z", "2027-11-07T06:00:00Z"]
  db1      | 90s             | -5h              | ["2026-11-01T06:00:00Z", "2027-03-14T07:00:00Z", "2027-11-07T06:00:00Z"]
  mail     | 0s              | 1h               | ["2026-10-25T01:00:00Z", "2027-03-28T01:00:00Z", "2027-10-31T01:00:00Z"]
}

// The hosts start in summer time, and each change flips that.
fn Host.offset(self, on_clock: Moment) -> Duration {
  is_summer = @changes.count(change => moment(change) <= on_clock) % 2 == 0
  if is_summer { @winter + 1h } else { @winter }
}

table Gap | length: Duration {
  nothing | 0s
  second  | 1s
  minutes | 7m
  quarter | 15m
  half    | 29m + 59s
  hour    | 1h
  days    | 72h
}

table Style | pattern: Str {
  syslog    | "%b %e %H:%M:%S"
  padded    | "%b %d %H:%M:%S"
  local     | "%Y-%m-%d %H:%M:%S"
  zoned     | "%Y-%m-%dT%H:%M:%S"
}

table Fraction | text: Str {
  whole        | ""
  zeros        | ".000"
  long         | ".0999999999999999999999990"
}

table Start     | at: Str {
  berlin_fall   | "2026-10-24T23:50:00Z"
  eastern_fall  | "2026-11-01T04:50:00Z"
  mid_fall      | "2026-11-01T05:45:00Z"
  new_year      | "2026-12-31T22:45:00Z"
  late_new_year | "2027-01-01T04:45:00Z"
  spring        | "2027-03-14T06:45:00Z"
}

// A line that `is_late` was written as much before the previous one as the jitter allows.
data Event { host: Host, gap: Gap, is_late: Bool, style: Style, fraction: Fraction }

fn written(event: Event, truth: Moment) -> Text {
  on_clock = truth + event.host.error
  offset = event.host.offset(on_clock)
  hours = (offset / 1h).abs().zero_pad(2)
  suffix = if event.style is not :zoned {
    ""
  } else if offset < 0s {
    "-{hours}00"
  } else {
    "+{hours}:00"
  }

  "{zone.format(event.style.pattern, on_clock + offset)}{event.fraction.text}{suffix} {event.host.name} x\n"
}

fn wanted(event: Event, truth: Moment, mark: Str) -> Text {
  on_clock = truth + event.host.error
  is_past_table = time.date(on_clock + event.host.offset(on_clock)).year > 2027
  marks = if is_past_table and event.style is not :zoned { "{mark}?outside-table" } else { mark }
  "{zone.format("%Y-%m-%dT%H:%M:%S", truth)}{event.fraction.text}Z{marks} {event.host.name} x\n"
}

// Returns the first moment at which the host's clock showed the same, if it showed it twice.
fn first_showing(host: Host, truth: Moment) -> Moment? {
  on_clock = truth + host.error
  if host.offset(on_clock + 1h) < host.offset(on_clock) { return truth }
  if host.offset(on_clock - 1h) > host.offset(on_clock) { truth - 1h } else { none }
}

test "a time is right unless it's marked, and is only marked for a reason" (
  start: Start,
  events: List<Event>,
  lookahead: u8,
  gives_year: Bool,
) {
  var now = moment(start.at), truths = List<Moment>(), input = List<Text>()
  for event in events {
    now += event.gap.length
    truth = if event.is_late { now - 5m } else { now }
    truths.push(truth)
    input.push(written(event, truth))
  }

  first = events.first() else return
  on_clock = truths[0] + first.host.error
  first_year = time.date(on_clock + first.host.offset(on_clock)).year
  output =
    filtered(input, example_settings(Int(lookahead), if gives_year { first_year } else { none }))
  first_with_year = events.find_where(event => event.style is :local | :zoned)
  for index, event in events {
    line = output[index]
    has_evidence = gives_year or (first_with_year is some(at) and at - index <= lookahead)
    expect line.contains("?year") == not has_evidence
    if not has_evidence { continue }

    if line.contains("?ambiguous") {
      expect event.style is not :zoned
      expect first_showing(event.host, truths[index]).map(at => wanted(event, at, "?ambiguous"))
        == line
    } else {
      expect line == wanted(event, truths[index], "")
    }
  }
}

test "a 60th second only exists at the end of a month in UTC, by the host's own clock" {
  host = each(Host.all)
  midnight = moment(each("2026-12-01T00:00:00Z", "2027-01-01T00:00:00Z", "2027-03-01T00:00:00Z"))
  style = each(Style.local, Style.zoned)
  event = Event { host, gap: :nothing, is_late: false, style, fraction: :zeros }
  for minutes in [-1440, -300, -60, -1, 0, 1, 60, 300, 1440] {
    truth = midnight - 1s + 1m * minutes - host.error
    line = written(event, truth).replace(":59.000", ":60.000")
    expected = if minutes != 0 {
      line.replace(" {host.name}", "?invalid {host.name}")
    } else {
      wanted(event, truth, "").replace("23:59:59", "23:59:60")
    }

    expect filtered_line(line, example_settings(0)) == expected
  }
}

const samples = [
  "<34>Nov  1 01:30:00.25 web1 a\n",
  "[Sun Nov 01 01:30:00 PM UTC 2026] db1: a\r\n",
  "9999-12-31T23:59:60,5-05:00 gate",
  "0000/01/01 00:00:00 mail a\n",
  "::1 - - [01/Nov/2026:01:30:00 -0400] a\n",
]

test "a damaged line comes out with nothing but its timestamp changed" {
  sample = each(samples).bytes
  var input = List<List<u8>>()
  for at in 0..sample.size {
    input.push(sample[..at])
    for byte in "09 .,:-/[\u{0}é".bytes {
      input.push(concat([sample[..at], [byte], sample[at + 1..]]))
    }
  }

  for index, sent in sent_for(input, example_settings(3)) {
    (before, line) = (input[index], sent.rewritten())
    if stamps.find(before, Map()) is some(stamp) {
      expect line.starts_with(before[..stamp.span.start])
        and line.ends_with(before[stamp.span.end..])
    } else {
      expect line == before
    }
  }
}

fn instant_of(line: Str, output_zone: Str) -> Instant? {
  sent_for([line.bytes], example_settings(0, to: output_zone))[0].instant()
}

test "a line's instant is what its rewritten timestamp stands for, in any zone" {
  (line, second, is_leap_second, digits) = each(
    ("2026-07-01 12:01:30,250 db1", "2026-07-01T16:00:00Z", false, "25"),
    ("2026-11-01 01:30:00 web1", "2026-11-01T05:30:00Z", false, ""),
    ("2026-03-08 02:30:00 web1", "2026-03-08T07:30:00Z", false, ""),
    ("Jan  1 00:00:00 web1", "2031-01-01T05:00:00Z", false, ""),
    ("2016-12-31T23:59:60.5Z web1", "2016-12-31T23:59:59Z", true, "5"),
    ("2016-12-31T23:59:60.5Z db1", "2016-12-31T23:58:29Z", false, "5"),
  )
  expect instant_of(line, each("UTC", "eastern", "-00:30"))
    == Instant(moment(second), is_leap_second, digits)
}

test "a line whose timestamp is left as written has no instant" {
  line = each("at main", "2026-07-01 12:00:00 stranger", "2026-02-30 12:00:00 web1")
  expect instant_of(line, "UTC") is none
}

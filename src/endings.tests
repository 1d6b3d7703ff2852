// What may follow a time, in the three parts that endings.stet has. These tests share no rule with
// the code.
import unicode
import zone
import server/scenarios { run_command, write_file }
import ./command_helpers {
  eastern_names, expect_lines, expect_whole_lines, table_for_2026, with_tool,
}
import ./filter_helpers { example_table, filtered_line, moment, settings_for }
import ./settings { Settings }
import ./stamp_helpers { found, fraction, stamp_in }

// web1 is four hours behind UTC on the day that these tests use.
fn settings(host: Str? = "web1", entries: Str = "") -> Settings {
  settings_for(example_table + "abbreviation NZST +12:00\n" + entries, host: host)
}

// Endings for 07:00:00, and the hour in UTC that each makes it. One with none is never read.
const endings: [(Str, Int?); 11] = [
  ("AM", 11),
  ("PM", 23),
  ("UTC", 7),
  ("GMT", 7),
  ("NZST", 19),
  ("PDT", none),
  ("+0200", 5),
  ("+02:00", 5),
  ("-1200", 19),
  ("UTC+02", 5),
  ("GMT-05:00", 12),
]

// 1. What's read

fn offset(suffix: Str) -> Duration? { try stamp_in("2026-11-01 01:30:00{suffix}")?.offset }

test "noon and midnight on a 12-hour clock" {
  expect stamp_in("2026-11-01 12:05:00 AM")?.clock.hour == 0
  expect stamp_in("2026-11-01 12:05:00 PM")?.clock.hour == 12
}

test "an offset may come right after AM or PM" {
  line = "2026-11-01 02:30:45 PM{each("-05:00", "+14", "+0545")}"
  expect found(line) == line and stamp_in(line)?.clock.hour == 14
}

test "fractions" {
  expect fraction("2026-11-01 01:30:00.000120 x") == "000120"
  expect fraction("2026-11-01 01:30:00,500 x") == "500"
  expect fraction("2026-11-01 01:30:00. x") == ""
  expect found("2026-11-01 01:30:00. x") == "2026-11-01 01:30:00"
  expect found("2026-11-01 01:30:00,42,x") == "2026-11-01 01:30:00"
}

test "offsets" {
  expect offset(each("Z", " UTC", " GMT", "+00:00", ".5Z x")) == 0s
  expect offset(each("-05:00", "-0500", "-05", " -0500 x", " GMT-05:00")) == -5h
  expect offset("+05:45") == 5h + 45m
  expect offset(each("", " -05 degrees", " -12345", " -9900", " Z", " UTCHOST")) is none
}

test "a listed name is read in just the places where a plain UTC is" {
  name = each("NZDT", "NZ", "PMDT", "UTCX")
  start = each("2026-11-01 01:30:00", "Nov  1 01:30:00.5 PM", "[Sun Nov  1 01:30:00")
  for end in [
    "", "\n", "]", ": a", ", a", ". A", " 2026", " 2026 a", " a", "x", "5", "-a", "_1", ".a", ":1",
  ] {
    with_utc = found("{start} UTC{end}")
    expect found("{start} {name}{end}") == with_utc.map(text => text.replace("UTC", name))
  }
}

test "a name is only read if it's listed, whole, in capitals and after one space" {
  ending =
    each(" EST", " NZD", " NZDTX", " NZÁ", " nzdt", "  NZDT", "\tNZDT", " NZDT+02", " (NZDT)")
  expect found("2026-11-01 01:30:00{ending} a") == "2026-11-01 01:30:00"
  expect found("2026-11-01 01:30:00 +1300 NZDT a") == "2026-11-01 01:30:00 +1300"
}

test "a signed number after a space is only an offset if a zone could have it" {
  (sign, furthest_hour) = each(("-", 12), ("+", 14))
  separator = each("", ":")
  for hours in 0..100 {
    for minutes in 0..100 {
      number = " {sign}{hours.zero_pad(2)}{separator}{minutes.zero_pad(2)}"
      is_zone = minutes is 0 | 15 | 30 | 45 and (hours, minutes) <= (furthest_hour, 0)
      expect found("2026-11-01 01:30:00{number} x")
        == "2026-11-01 01:30:00{if is_zone { number } else { "" }}"
    }
  }
}

test "a message that starts with a signed number keeps it" with scenarios {
  with_tool(() => expect_lines("--host web1", [
    ("2026-07-01 12:00:00", "2026-07-01T16:00:00Z", "-1234 credits"),
    ("2026-07-01 12:00:00", "2026-07-01T16:00:00Z", "+2026 rows"),
  ]))
}

test "a listed abbreviation is a part of the timestamp, and counts as its offset" with scenarios {
  with_tool(() => {
    write_file("clocks", table_for_2026 + eastern_names)
    expect_lines("--host web1", [
      ("2026-07-01 12:00:00", "2026-07-01 12:00:00?unread", "PDT a"),
      ("2026-11-01 01:30:00.120 EST", "2026-11-01T06:30:00.120Z", "[7] LOG: b"),
      ("Sun Nov  1 01:45:00 EST 2026", "2026-11-01T06:45:00Z", "backup done"),
      ("[2026-11-01 02:00:00 PM EST]", "[2026-11-01T19:00:00Z]", "c"),
      ("Sun Nov  1 14:05:00 2026", "Sun Nov  1 14:05:00 2026?unread", "EST d"),
      ("2026-11-01 14:10:00", "2026-11-01T19:10:00Z", "GET /e"),
      ("2026-11-01 14:11:00", "2026-11-01T19:11:00Z", "ESTABLISHED f"),
      ("2026-11-01 14:12:00", "2026-11-01T19:12:00Z", "est ici"),
      ("2026-11-01 20:13:00 +0100", "2026-11-01T19:13:00Z", "CET g"),
      ("2026-11-01 14:14:00 -0500", "2026-11-01T19:14:00Z", "EST h"),
    ])
  })
}

test "the host is the word after a listed abbreviation, and a listed host is no zone"
    with scenarios {
  with_tool(() => {
    write_file("clocks", table_for_2026 + eastern_names + "host cet eastern\nhost * UTC\n")
    expect_lines("", [
      ("2026-07-01 12:00:00 EDT", "2026-07-01T15:58:30Z", "db1 a"),
      ("2026-07-01 12:00:01", "2026-07-01T16:00:01Z", "CET b"),
      ("2026-07-01 18:00:02", "2026-07-01 18:00:02?unread", "CEST mail c"),
      ("2026-11-01 01:50:00 EST", "2026-11-01T06:50:00Z", "web1 d"),
      ("Nov  1 01:55:00", "2026-11-01T06:55:00Z", "web1 e"),
      ("2027-07-01 12:00:00 EDT", "2027-07-01T16:00:00Z", "web1 f"),
    ])
  })
}

// 2. What's only noticed, and what's left to the message

test "a time is marked if its zone or its half of the day can't be read" with scenarios {
  with_tool(() => expect_lines("--host web1", [
    ("2026-07-01 02:00:00", "2026-07-01 02:00:00?unread", "pm a"),
    ("2026-07-01 02:00:00", "2026-07-01 02:00:00?unread", "PM-0500 b"),
    ("2026-07-01 12:00:00", "2026-07-01 12:00:00?unread", "GMT+2 c"),
    ("Wed Jul  1 12:00:00 2026", "Wed Jul  1 12:00:00 2026?unread", "+0200 d"),
  ]))
}

test "a time is marked if its zone's abbreviation isn't in the table" with scenarios {
  with_tool(() => expect_lines("--host web1", [
    ("2026-07-01 12:00:00", "2026-07-01 12:00:00?unread", "PDT x"),
    ("2026-11-01 01:30:00", "2026-11-01 01:30:00?unread", "EST x"),
  ]))
}

test "other words are message, and so is a name after an offset" with scenarios {
  words = ["GET /", "ESTABLISHED", "est ici", "Est", "ESTÁ", "EST5EDT", "PMEST", "NZST", "CET"]
  with_tool(() => {
    write_file("clocks", "host cet UTC\nhost * UTC\n")
    arguments = each("", "--host a")
    expect_lines(
      arguments,
      words.map(word => ("2026-07-01 02:00:00", "2026-07-01T02:00:00Z", word)),
    )
    expect_lines(arguments, [("2026-07-01 02:00:00 -0500", "2026-07-01T07:00:00Z", "EST a")])
  })
}

test "a word that only looks like the ending of a time isn't marked" with scenarios {
  words = ["pm", "PM-05", "pm2", "pm-db1", "amber", "utc.example", "gmt_2", "Zeus", "-05 degrees"]
  with_tool(() => {
    write_file("clocks", "host pm UTC\nhost pm-05 UTC\nhost * UTC\n")
    expect_lines(
      "--host a",
      words.map(word => ("2026-07-01 02:00:00", "2026-07-01T02:00:00Z", word)),
    )
    expect_lines("--host a", [
      ("2026-07-01 14:00:00", "2026-07-01T14:00:00Z", "am a"),
      ("2026-07-01T14:00:00Z", "2026-07-01T14:00:00Z", "+1000 points"),
    ])
  })
}

test "a time is marked if a field is joined to its zone or its half of the day" with scenarios {
  with_tool(() => {
    write_file("clocks", example_table + "abbreviation CEST +02:00\n")
    expect_lines("--host web1", [
      ("2026-07-01 19:00:00", "2026-07-01 19:00:00?unread", "+0200:412:up"),
      ("2026-07-01 19:00:00", "2026-07-01 19:00:00?unread", "+0200-INFO-up"),
      ("2026-07-01 19:00:00", "2026-07-01 19:00:00?unread", "+0200.250 up"),
      ("2026-07-01 07:00:00", "2026-07-01 07:00:00?unread", "PM.250 up"),
      ("2026-07-01 07:00:00", "2026-07-01 07:00:00?unread", "PM-INFO-up"),
      ("2026-07-01 19:00:00", "2026-07-01 19:00:00?unread", "UTC-INFO-up"),
      ("2026-07-01 19:00:00", "2026-07-01 19:00:00?unread", "CEST_INFO_up"),
      ("2026-07-01 12:00:00", "2026-07-01 12:00:00?unread", "(PDT) x"),
      ("2026-07-01 12:00:00", "2026-07-01T16:00:00Z", "pm-utils ran"),
      ("2026-07-01 12:00:01", "2026-07-01T16:00:01Z", "-1234.50 credits"),
      ("2026-07-01 19:00:00 +0200:INFO:up", "2026-07-01T17:00:00Z:INFO:up", ""),
      ("2026-07-01 07:00:00 PM:INFO:up", "2026-07-01T23:00:00Z:INFO:up", ""),
    ])
  })
}

test "a word such as PM-db1 is only a host if the table lists it by name" with scenarios {
  with_tool(() => {
    write_file("clocks", example_table + "host PM-db1 berlin\nhost * UTC\n")
    expect_lines("--year 2026", [
      ("Jul  1 09:00:00", "2026-07-01T07:00:00Z", "PM-db1 a"),
      ("Jul  1 09:00:01", "Jul  1 09:00:01?unread", "PM-INFO-up b"),
      ("Jul  1 12:00:00", "2026-07-01T12:00:00Z", "pm-db2 d"),
    ])
  })
}

test "a word with an accent isn't taken for a time's ending" with scenarios {
  with_tool(() => {
    write_file("clocks", example_table + "host AMÉLIE-PC berlin\nhost * UTC\n")
    expect_lines("--host web1", [
      ("2026-07-01 09:00:00", "2026-07-01T13:00:00Z", "AMÉLIE login"),
      ("2026-07-01 12:00:00", "2026-07-01T16:00:00Z", "AMÉRICA down"),
      ("2026-07-01 12:00:01", "2026-07-01T16:00:01Z", "Zähler 5"),
      ("2026-07-01 12:00:02", "2026-07-01T16:00:02Z", "amélioration"),
      ("2026-07-01 12:00:03", "2026-07-01T16:00:03Z", "UTCé x"),
      ("2026-07-01 07:00:00 PM—up", "2026-07-01T23:00:00Z—up", ""),
      ("2026-07-01 07:00:01 PM启动", "2026-07-01T23:00:01Z启动", ""),
      ("2026-07-01 07:00:02 PM", "2026-07-01T23:00:02Z", "Émile"),
    ])
    expect_lines("--year 2026", [("Jul  1 12:00:00", "2026-07-01T10:00:00Z", "AMÉLIE-PC c")])
  })
}

test "an odd ending is read, is marked, stays in the message or hides its timestamp"
    with scenarios {
  with_tool(() => expect_whole_lines("--host web1", [
    ("2026-07-01 19:00:00+0200:412:up", "2026-07-01 19:00:00?unread+0200:412:up"),
    ("2026-07-01 07:00:00,250PM up", "2026-07-01 07:00:00,250?unreadPM up"),
    ("2026-07-01 07:00:00PM up", "2026-07-01 07:00:00PM up"),
    ("2026-07-01 07:00:00+02:00x", "2026-07-01 07:00:00+02:00x"),
    ("2026-07-01 19:00:00 PM-INFO", "2026-07-01T23:00:00Z PM-INFO"),
    ("2026-07-01 07:00:00 UTC +2", "2026-07-01 07:00:00 UTC?unread +2"),
    ("2026-07-01 07:00:00 +0200 +2 points", "2026-07-01T05:00:00Z +2 points"),
    ("2026-07-01 07:00:00 GMT+2 x", "2026-07-01 07:00:00?unread GMT+2 x"),
    ("2026-07-01 07:00:00 p.m. x", "2026-07-01 07:00:00?unread p.m. x"),
    ("2026-07-01 07:00:00 pm2 up", "2026-07-01T11:00:00Z pm2 up"),
    ("2026-07-01 07:00:00 PM-05:00 x", "2026-07-02T00:00:00Z x"),
    ("2026-07-01 07:00:00,555-1000,x", "2026-07-01T17:00:00.555Z,x"),
  ]))
}

test "from an unlisted host, only a joined ending is marked ?unread" with scenarios {
  with_tool(() => expect_whole_lines("", [
    ("2026-07-01 07:00:00 PM-db1 a", "2026-07-01 07:00:00?unread PM-db1 a"),
    ("2026-07-01 07:00:00 PDT b", "2026-07-01 07:00:00?unknown-host PDT b"),
    ("2026-07-01 07:00:00 (PDT) c", "2026-07-01 07:00:00?unknown-host (PDT) c"),
    ("2026-07-01 07:00:00,250PM d", "2026-07-01 07:00:00,250?unreadPM d"),
    ("2026-07-01 07:00:00,42.5,e", "2026-07-01 07:00:00?unknown-host,42.5,e"),
    ("2026-02-30 07:00:00 PM-db1 f", "2026-02-30 07:00:00?invalid PM-db1 f"),
  ]))
}

// Ways to write two in the afternoon.
const afternoons = [
  "14:00:00",
  "14:00:00 PM",
  "02:00:00 PM",
  "02:00:00PM",
  "02:00:00 pm",
  "02:00:00 p.m.",
  "02:00:00  PM",
  "02:00:00\u{202f}PM",
]

// Ways to write a zone, and the hour in UTC when it's two in the afternoon there.
const zone_spellings = [
  ("", 18),
  ("Z", 14),
  ("UTC", 14),
  ("utc", 14),
  ("(GMT)", 14),
  ("UTC:10.0.0.1(5432)", 14),
  ("UTC+02", 12),
  ("GMT+2", 12),
  ("GMT +2", 12),
  ("UTC -05:00", 19),
  ("+0200", 12),
  ("+2:00", 12),
  ("-0500", 19),
  ("-05:00", 19),
]

// The abbreviations that the tool has to know of, and their hours ahead of UTC.
const abbreviations = [
  ("EST", -5),
  ("EDT", -4),
  ("CST", -6),
  ("CDT", -5),
  ("MST", -7),
  ("MDT", -6),
  ("PST", -8),
  ("PDT", -7),
  ("BST", 1),
  ("CET", 1),
  ("CEST", 2),
  ("EET", 2),
  ("EEST", 3),
  ("IST", 1),
  ("MSK", 3),
  ("JST", 9),
  ("AEST", 10),
  ("AEDT", 11),
]

test "however a time's ending is written, it's right or stays as it was" with scenarios {
  (before, after) = each(("2026-07-01 ", ""), ("Wed Jul  1 ", " 2026"))
  var names = List<(Text, Int)>()
  var entries = "host * eastern\n"

  // A name that's listed has to be noticed too, even if it begins like AM.
  is_listed = each(false, true)
  others = if is_listed { [("NZDT", 13), ("AMT", -3)][..] } else { [] }
  for (name, hours) in abbreviations[..] + others {
    sign = if hours < 0 { "-" } else { "+" }
    if is_listed {
      entries.add("abbreviation {name} {sign}{hours.abs().zero_pad(2)}:00\n")
    }

    for ending in ["", ":", "]"] { names.push((name + ending, 14 - hours)) }
    names.push(("{name}+02", 12 - hours))
    names.push(("{name} +2", 12 - hours))
  }

  var cases = List<(Text, Int)>()
  for clock in afternoons {
    for gap in ["", " ", "  ", "\t"] {
      for (spelling, hour) in zone_spellings {
        cases.push(("{before}{clock}{after}{gap}{spelling} web1", hour))
      }

      // An abbreviation only counts as a whole word, which it isn't in "PMEST".
      if gap == "" and (clock + after).lower_ascii().ends_with("m") { continue }
      for (name, hour) in names { cases.push(("{before}{clock}{after}{gap}{name} web1", hour)) }
    }
  }

  with_tool(() => {
    write_file("clocks", example_table + entries)
    input = cases.map(((line, _)) => "{line}\n").join("")
    output = run_command("clocks {each("", "--host web1")}", input: input).stdout.lines()
    expect output.size == cases.size
    for at, (line, hour) in cases {
      if not output[at].starts_with("2026-07-01T{hour.zero_pad(2)}:00:00Z") {
        expect output[at].replace("?unread", "").replace("?unknown-host", "") == line
      }
    }
  })
}

test "an ending with a field joined to it is read or marked, whatever is known of the host" {
  given = each(settings(), settings(none, "host * eastern\n"), settings(none))
  (ending, hour) = each(endings)
  start = each("2026-07-01 07:00:00", "2026-07-01 07:00:00.5", "Wed Jul  1 07:00:00 2026")
  for gap in [" ", "  ", "\t", "\u{202f}"] {
    for joiner in ["-", ".", ":", "_"] {
      for field in ["INFO-up", "412:up", "250 up", "db1", "é", "[main]"] {
        rest = "{gap}{ending}{joiner}{field}"
        output = filtered_line(start + rest, given)

        // These are the places where an ending can't be a part of a name or a number.
        is_read = gap == " "
          and not start.starts_with("Wed")
          and (field is "é" | "[main]" or (joiner == ":" and not field[0].is_digit()))
        if is_read and hour is some(utc) {
          has_zone = ending is not ("AM" | "PM")
          fraction = start[19..]
          if has_zone or given.only_host is not none {
            expect output[10..] == "T{utc.zero_pad(2)}:00:00{fraction}Z{joiner}{field}"
          } else {
            expect output == "{start} {ending}?unknown-host{joiner}{field}"
          }
        } else {
          expect output == "{start}?unread{rest}"
        }
      }
    }
  }
}

test "an ending with a field joined to it and no space before it is marked" {
  given = each(settings(), settings(none))
  start = each("2026-07-01 07:00:00", "2026-07-01T07:00:00.5")
  for ending in endings.map(((text, _)) => text) + ["Z", "+02", "-1234"] {
    for field in [":412:up", ".250 up", "-7"] {
      expect filtered_line(start + ending + field, given) == "{start}?unread{ending}{field}"
    }
  }

  expect filtered_line("{start} PM+0200:412", given) == "{start} PM?unread+0200:412"

  // With nothing to join the rest to an ending, there's no timestamp.
  for rest in ["+02:00x", "+0200x", "UTCx", "PM up", ":123", "+5:30"] {
    expect filtered_line(start + rest, given) == start + rest
  }
}

test "a zone with a field joined to it is marked after PM too" {
  name = each("+0200", "UTC", "NZST", "PDT")
  expect filtered_line("2026-07-01 07:00:00 PM {name}-up", settings())
    == "2026-07-01 07:00:00 PM?unread {name}-up"
  expect filtered_line("2026-07-01 19:00:00 PM {name}-up", settings())
    == "2026-07-01 19:00:00?unread PM {name}-up"
}

test "a joined word isn't marked if it's a listed host, or if it starts with no ending" {
  host = each("web1", none)
  for word in ["PM-db1", "UTC.example", "NZST_1", "EST-db1", "+0200-a"] {
    expect filtered_line("2026-07-01 07:00:00 {word} up", settings(host, "host {word} eastern\n"))
      == "2026-07-01T11:00:00Z {word} up"
  }

  given = settings(host, "host * eastern\n")
  for word in [
    "pm-utils", "Pm.x", "utc-x", "est-x", "GET-x", "AMZ-db1", "PMEST-x", "Z-x", "ESTX_1",
  ] {
    expect filtered_line("2026-07-01 07:00:00 {word}", given) == "2026-07-01T11:00:00Z {word}"
  }

  for word in ["-1234.50", "+1415-x", "+02-x", "+02000.5", "-12.50"] {
    expect filtered_line("2026-07-01 07:00:00 {word}", settings()) == "2026-07-01T11:00:00Z {word}"
  }
}

test "a joined PM only counts after an hour from 1 to 12, and no joined word does after a zone" {
  for hour in 0..20 {
    start = "2026-07-01 {hour.zero_pad(2)}:00:00"
    converted = "2026-07-01T{(hour + 4).zero_pad(2)}:00:00Z"
    wanted = if 1 <= hour <= 12 { "{start}?unread" } else { converted }
    expect filtered_line("{start} PM-INFO", settings()) == "{wanted} PM-INFO"
    expect filtered_line("{start} -0400 EDT-INFO", settings()) == "{converted} EDT-INFO"
  }
}

test "an abbreviation in parentheses is marked just where UTC is" {
  given = each(settings(), settings(none))
  name = each("PDT", "NZST")
  for start in ["07:00:00 ", "07:00:00", "07:00:00 PM ", "19:00:00 PM", "07:00:00 +0200 "] {
    for end in [") x", "+2)", " time)", "X)", "-db1)"] {
      expect filtered_line("2026-07-01 {start}({name}{end}", given)
        == filtered_line("2026-07-01 {start}(UTC{end}", given).replace("UTC", name)
    }
  }

  expect filtered_line("2026-07-01 07:00:00 (est. 5m)", settings())
    == "2026-07-01T11:00:00Z (est. 5m)"
}

// The letters from À on that are an ASCII letter with accents, and some that are their own.
fn accented_letters() -> List<Text> {
  var letters: List<Text> = ["ß", "æ", "Ø", "ł", "đ", "ı", "œ", "Þ", "ə"]
  for code in 0xc0..0x2000 {
    letter = "{Char.of(u32(code)) else panic("it's below the surrogates")}"
    if unicode.nfd(letter)[0].is_letter() { letters.push(letter) }
  }

  letters
}

const ending_words = ["AM", "PM", "am", "pm", "Am", "Z", "UTC", "GMT", "utc", "(GMT", "NZST", "EST"]

test "an accented letter continues a word as a plain one does" {
  (given, letters) = (settings(), accented_letters())
  word = each(ending_words)
  for start in ["07:00:00 ", "07:00:00", "07:00:00,5", "07:00:00 PM ", "19:00:00  "] {
    plain = filtered_line("2026-07-01 {start}{word}x up", given)
    for letter in letters {
      expect filtered_line("2026-07-01 {start}{word}{letter} up", given)
        == plain.replace("x", letter)
    }
  }
}

test "any other character ends a word, and no letter continues a number" {
  given = settings()
  for next in ["—", "启", "×", "÷", "°", "µ", "º", "Ａ", "Я", "λ", "\u{a0}", "🙂"] {
    expect filtered_line("2026-07-01 07:00:00 PM{next}", given) == "2026-07-01T23:00:00Z{next}"
    expect filtered_line("2026-07-01 07:00:00Z{next}", given) == "2026-07-01T07:00:00Z{next}"
    expect filtered_line("2026-07-01 07:00:00 pm{next}", given)
      == "2026-07-01 07:00:00?unread pm{next}"
  }

  expect filtered_line("2026-07-01 07:00:00é", given) == "2026-07-01T11:00:00Zé"
  expect filtered_line("2026-07-01 07:00:00 +0200é", given) == "2026-07-01T05:00:00Zé"
}

// 3. Digits after a comma

test "a CSV field that starts with a digit stays, and its time is converted" with scenarios {
  with_tool(() => expect_whole_lines("--host web1", [
    ("2026-07-01 12:00:01,42.5,ok", "2026-07-01T16:00:01Z,42.5,ok"),
    ("2026-07-01 12:00:02,3f2a9c,GET", "2026-07-01T16:00:02Z,3f2a9c,GET"),
    ("2026-07-01 12:00:03,555-1234,call", "2026-07-01T16:00:03Z,555-1234,call"),
    ("2026-07-01 12:00:04,2026-06-30,due", "2026-07-01T16:00:04Z,2026-06-30,due"),
    ("2026-07-01 12:00:05,123-1234-INFO", "2026-07-01T16:00:05Z,123-1234-INFO"),
    ("2026-07-01 18:00:06,250+0200,INFO", "2026-07-01T16:00:06.250Z,INFO"),
    ("2026-07-01 16:00:07,250Z,INFO", "2026-07-01T16:00:07.250Z,INFO"),
    ("2026-07-01 12:00:08,404 Not Found,x", "2026-07-01T16:00:08.404Z Not Found,x"),
    ("2026-07-01 12:00:09,123-INFO-up", "2026-07-01T16:00:09.123Z-INFO-up"),
    ("2026-11-01 01:30:00,10.0.0.7,GET", "2026-11-01T05:30:00Z?ambiguous,10.0.0.7,GET"),
  ]))
}

// What CSV fields are made of. No run of these spells a zone's name or a half of the day.
table Piece | text: Str {
  digit     | "7"
  zero      | "0"
  zone_hour | "05"
  letter    | "f"
  capital   | "Q"
  accent    | "é"
  point     | "."
  colon     | ":"
  minus     | "-"
  plus      | "+"
  space     | " "
  comma     | ","
}

type Pieces = List<Piece> where it.size <= 8

test "digits after a comma are a field if they run on, and nothing after them is lost" (
  number: u16,
  pieces: Pieces,
) {
  rest = pieces.map(piece => piece.text).join("") + ",x"
  first = rest.char_list()[0]

  // More digits are another number's case, and the next test has the signed ones.
  is_signed = rest.bytes is ['+' | '-', '0'..='9', ..] | [' ', '+' | '-', '0'..='9', ..]
  if first.is_digit() or is_signed or rest.starts_with("  ") { return }
  is_field = first is ',' | 'f' | 'Q' | 'é' or (first is '.' | ':' and rest[1].is_digit())
  wanted = if is_field { "Z,{number}{rest}" } else { ".{number}Z{rest}" }
  expect filtered_line("2026-07-01 07:00:00,{number}{rest}", settings())
    == "2026-07-01T11:00:00{wanted}"
}

test "after a comma's digits, a signed number is a zone if it has a colon or a zone could have it" {
  given = settings()
  (sign, direction, furthest_hour) = each(("-", 1, 12), ("+", -1, 14))
  written = moment("2026-07-01T07:00:00Z")
  for hours in 0..30 {
    for minutes in 0..70 {
      at = written + (1h * hours + 1m * minutes) * direction
      as_zone = "{zone.format("%Y-%m-%dT%H:%M:%S", at)}.555Z"
      is_used = minutes is 0 | 15 | 30 | 45 and (hours, minutes) <= (furthest_hour, 0)
      (hh, mm) = (hours.zero_pad(2), minutes.zero_pad(2))
      for (number, is_zone) in [
        ("{hh}{mm},x", is_used),
        ("{hh}:{mm},x", hours < 24),
        ("{hh},x", hours <= furthest_hour),
        ("{hh}{mm}7,x", false),
        ("{hh}{mm}f,x", false),
        ("{hh}-{mm},x", false),
      ] {
        if number == "{hh},x" and minutes > 0 { continue }
        wanted = if not is_zone {
          "2026-07-01T11:00:00Z,555{sign}{number}"
        } else if minutes < 60 {
          "{as_zone},x"
        } else {
          "2026-07-01 07:00:00,555?unread{sign}{number}"
        }

        expect filtered_line("2026-07-01 07:00:00,555{sign}{number}", given) == wanted
      }
    }
  }
}

test "a comma's digits that run on into an ending are a fraction, and it's read or marked" {
  start = "2026-07-01 07:00:00,250"
  (ending, hour) = each(endings[..] + [("Z", 7), ("pm", none), ("GMT+2", none), ("+2:00", none)])
  for field in ["", " up", ",INFO", "-INFO", ":412:up", ".5"] {
    output = filtered_line(start + ending + field, settings())
    if hour is some(utc) and not output.contains("?") {
      expect output[10..] == "T{utc.zero_pad(2)}:00:00.250Z{field}"
    } else if ending == "pm" and field is "-INFO" | ".5" {
      // In lower case, that's only the start of a word.
      expect output == "2026-07-01T11:00:00Z,250{ending}{field}"
    } else {
      expect output == "{start}?unread{ending}{field}"
    }
  }
}

test "a field may have the letters of an ending in it" {
  field = each("3Z9f", "3Zähler", "5AMP", "5PM2", "1UTCX", "2ESTATE", "4NZ", "5amps")
  expect filtered_line("2026-07-01 07:00:00,{field},x", settings())
    == "2026-07-01T11:00:00Z,{field},x"
  expect filtered_line("2026-07-01 14:00:00,5PM,x", settings()) == "2026-07-01T18:00:00Z,5PM,x"
}

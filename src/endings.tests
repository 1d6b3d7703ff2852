// These tests put together what may follow a time, and check the whole line that comes out. They
// share no rule with the code.
import unicode
import zone
import ./filter_helpers { example_table, filtered_line, moment, settings_for }
import ./settings { Settings }

// web1 is four hours behind UTC on the day that these tests use.
fn settings(host: Str? = "web1", entries: Str = "") -> Settings {
  settings_for(example_table + "abbreviation NZST +12:00\n" + entries, host: host)
}

// Endings for 07:00:00, and the hour in UTC that each makes it. One with none is never read.
const endings: [(Str, Int?); 11] = [
  ("AM", 11),
  ("PM", 23),
  ("UTC", 7),
  ("GMT", 7),
  ("NZST", 19),
  ("PDT", none),
  ("+0200", 5),
  ("+02:00", 5),
  ("-1200", 19),
  ("UTC+02", 5),
  ("GMT-05:00", 12),
]

test "an ending with a field joined to it is read or marked, whatever is known of the host" {
  given = each(settings(), settings(none, "host * eastern\n"), settings(none))
  (ending, hour) = each(endings)
  start = each("2026-07-01 07:00:00", "2026-07-01 07:00:00.5", "Wed Jul  1 07:00:00 2026")
  for gap in [" ", "  ", "\t", "\u{202f}"] {
    for joiner in ["-", ".", ":", "_"] {
      for field in ["INFO-up", "412:up", "250 up", "db1", "é", "[main]"] {
        rest = "{gap}{ending}{joiner}{field}"
        output = filtered_line(start + rest, given)

        // These are the places where an ending can't be a part of a name or a number.
        is_read = gap == " "
          and not start.starts_with("Wed")
          and (field is "é" | "[main]" or (joiner == ":" and not field[0].is_digit()))
        if is_read and hour is some(utc) {
          has_zone = ending is not ("AM" | "PM")
          fraction = start[19..]
          if has_zone or given.only_host is not none {
            expect output[10..] == "T{utc.zero_pad(2)}:00:00{fraction}Z{joiner}{field}"
          } else {
            expect output == "{start} {ending}?unknown-host{joiner}{field}"
          }
        } else {
          expect output == "{start}?unread{rest}"
        }
      }
    }
  }
}

test "so is one that has no space before it" {
  given = each(settings(), settings(none))
  start = each("2026-07-01 07:00:00", "2026-07-01T07:00:00.5")
  for ending in endings.map(((text, _)) => text) + ["Z", "+02", "-1234"] {
    for field in [":412:up", ".250 up", "-7"] {
      expect filtered_line(start + ending + field, given) == "{start}?unread{ending}{field}"
    }
  }

  expect filtered_line("{start} PM+0200:412", given) == "{start} PM?unread+0200:412"

  // With nothing to join the rest to an ending, there's no timestamp.
  for rest in ["+02:00x", "+0200x", "UTCx", "PM up", ":123", "+5:30"] {
    expect filtered_line(start + rest, given) == start + rest
  }
}

test "a zone with a field joined to it is marked after PM too" {
  name = each("+0200", "UTC", "NZST", "PDT")
  expect filtered_line("2026-07-01 07:00:00 PM {name}-up", settings())
    == "2026-07-01 07:00:00 PM?unread {name}-up"
  expect filtered_line("2026-07-01 19:00:00 PM {name}-up", settings())
    == "2026-07-01 19:00:00?unread PM {name}-up"
}

test "a joined word isn't marked if it's a listed host, or if it starts with no ending" {
  host = each("web1", none)
  for word in ["PM-db1", "UTC.example", "NZST_1", "EST-db1", "+0200-a"] {
    expect filtered_line("2026-07-01 07:00:00 {word} up", settings(host, "host {word} eastern\n"))
      == "2026-07-01T11:00:00Z {word} up"
  }

  given = settings(host, "host * eastern\n")
  for word in [
    "pm-utils", "Pm.x", "utc-x", "est-x", "GET-x", "AMZ-db1", "PMEST-x", "Z-x", "ESTX_1",
  ] {
    expect filtered_line("2026-07-01 07:00:00 {word}", given) == "2026-07-01T11:00:00Z {word}"
  }

  for word in ["-1234.50", "+1415-x", "+02-x", "+02000.5", "-12.50"] {
    expect filtered_line("2026-07-01 07:00:00 {word}", settings()) == "2026-07-01T11:00:00Z {word}"
  }
}

test "a joined PM only counts after an hour from 1 to 12, and no joined word does after a zone" {
  for hour in 0..20 {
    start = "2026-07-01 {hour.zero_pad(2)}:00:00"
    converted = "2026-07-01T{(hour + 4).zero_pad(2)}:00:00Z"
    wanted = if 1 <= hour <= 12 { "{start}?unread" } else { converted }
    expect filtered_line("{start} PM-INFO", settings()) == "{wanted} PM-INFO"
    expect filtered_line("{start} -0400 EDT-INFO", settings()) == "{converted} EDT-INFO"
  }
}

test "an abbreviation in parentheses is marked just where UTC is" {
  given = each(settings(), settings(none))
  name = each("PDT", "NZST")
  for start in ["07:00:00 ", "07:00:00", "07:00:00 PM ", "19:00:00 PM", "07:00:00 +0200 "] {
    for end in [") x", "+2)", " time)", "X)", "-db1)"] {
      expect filtered_line("2026-07-01 {start}({name}{end}", given)
        == filtered_line("2026-07-01 {start}(UTC{end}", given).replace("UTC", name)
    }
  }

  expect filtered_line("2026-07-01 07:00:00 (est. 5m)", settings())
    == "2026-07-01T11:00:00Z (est. 5m)"
}

// The letters from À on that are an ASCII letter with accents, and some that are their own.
fn accented_letters() -> List<Text> {
  var letters: List<Text> = ["ß", "æ", "Ø", "ł", "đ", "ı", "œ", "Þ", "ə"]
  for code in 0xc0..0x2000 {
    letter = "{Char.of(u32(code)) else panic("it's below the surrogates")}"
    if unicode.nfd(letter)[0].is_letter() { letters.push(letter) }
  }

  letters
}

const ending_words = ["AM", "PM", "am", "pm", "Am", "Z", "UTC", "GMT", "utc", "(GMT", "NZST", "EST"]

test "an accented letter continues a word as a plain one does" {
  (given, letters) = (settings(), accented_letters())
  word = each(ending_words)
  for start in ["07:00:00 ", "07:00:00", "07:00:00,5", "07:00:00 PM ", "19:00:00  "] {
    plain = filtered_line("2026-07-01 {start}{word}x up", given)
    for letter in letters {
      expect filtered_line("2026-07-01 {start}{word}{letter} up", given)
        == plain.replace("x", letter)
    }
  }
}

test "any other character ends a word, and no letter continues a number" {
  given = settings()
  for next in ["—", "启", "×", "÷", "°", "µ", "º", "Ａ", "Я", "λ", "\u{a0}", "🙂"] {
    expect filtered_line("2026-07-01 07:00:00 PM{next}", given) == "2026-07-01T23:00:00Z{next}"
    expect filtered_line("2026-07-01 07:00:00Z{next}", given) == "2026-07-01T07:00:00Z{next}"
    expect filtered_line("2026-07-01 07:00:00 pm{next}", given)
      == "2026-07-01 07:00:00?unread pm{next}"
  }

  expect filtered_line("2026-07-01 07:00:00é", given) == "2026-07-01T11:00:00Zé"
  expect filtered_line("2026-07-01 07:00:00 +0200é", given) == "2026-07-01T05:00:00Zé"
}

// What CSV fields are made of. No run of these spells a zone's name or a half of the day.
table Piece | text: Str {
  digit     | "7"
  zero      | "0"
  zone_hour | "05"
  letter    | "f"
  capital   | "Q"
  accent    | "é"
  point     | "."
  colon     | ":"
  minus     | "-"
  plus      | "+"
  space     | " "
  comma     | ","
}

type Pieces = List<Piece> where it.size <= 8

test "digits after a comma are a field if they run on, and nothing after them is lost" (
  number: u16,
  pieces: Pieces,
) {
  rest = pieces.map(piece => piece.text).join("") + ",x"
  first = rest.char_list()[0]

  // More digits are another number's case, and the next test has the signed ones.
  is_signed = rest.bytes is ['+' | '-', '0'..='9', ..] | [' ', '+' | '-', '0'..='9', ..]
  if first.is_digit() or is_signed or rest.starts_with("  ") { return }
  is_field = first is ',' | 'f' | 'Q' | 'é' or (first is '.' | ':' and rest[1].is_digit())
  wanted = if is_field { "Z,{number}{rest}" } else { ".{number}Z{rest}" }
  expect filtered_line("2026-07-01 07:00:00,{number}{rest}", settings())
    == "2026-07-01T11:00:00{wanted}"
}

test "after a comma's digits, a signed number is a zone if it has a colon or a zone could have it" {
  given = settings()
  (sign, direction, furthest_hour) = each(("-", 1, 12), ("+", -1, 14))
  written = moment("2026-07-01T07:00:00Z")
  for hours in 0..30 {
    for minutes in 0..70 {
      at = written + (1h * hours + 1m * minutes) * direction
      as_zone = "{zone.format("%Y-%m-%dT%H:%M:%S", at)}.555Z"
      is_used = minutes is 0 | 15 | 30 | 45 and (hours, minutes) <= (furthest_hour, 0)
      (hh, mm) = (hours.zero_pad(2), minutes.zero_pad(2))
      for (number, is_zone) in [
        ("{hh}{mm},x", is_used),
        ("{hh}:{mm},x", hours < 24),
        ("{hh},x", hours <= furthest_hour),
        ("{hh}{mm}7,x", false),
        ("{hh}{mm}f,x", false),
        ("{hh}-{mm},x", false),
      ] {
        if number == "{hh},x" and minutes > 0 { continue }
        wanted = if not is_zone {
          "2026-07-01T11:00:00Z,555{sign}{number}"
        } else if minutes < 60 {
          "{as_zone},x"
        } else {
          "2026-07-01 07:00:00,555?unread{sign}{number}"
        }

        expect filtered_line("2026-07-01 07:00:00,555{sign}{number}", given) == wanted
      }
    }
  }
}

test "a comma's digits that run on into an ending are a fraction, and it's read or marked" {
  start = "2026-07-01 07:00:00,250"
  (ending, hour) = each(endings[..] + [("Z", 7), ("pm", none), ("GMT+2", none), ("+2:00", none)])
  for field in ["", " up", ",INFO", "-INFO", ":412:up", ".5"] {
    output = filtered_line(start + ending + field, settings())
    if hour is some(utc) and not output.contains("?") {
      expect output[10..] == "T{utc.zero_pad(2)}:00:00.250Z{field}"
    } else if ending == "pm" and field is "-INFO" | ".5" {
      // In lower case, that's only the start of a word.
      expect output == "2026-07-01T11:00:00Z,250{ending}{field}"
    } else {
      expect output == "{start}?unread{ending}{field}"
    }
  }
}

test "a field may have the letters of an ending in it" {
  field = each("3Z9f", "3Zähler", "5AMP", "5PM2", "1UTCX", "2ESTATE", "4NZ", "5amps")
  expect filtered_line("2026-07-01 07:00:00,{field},x", settings())
    == "2026-07-01T11:00:00Z,{field},x"
  expect filtered_line("2026-07-01 14:00:00,5PM,x", settings()) == "2026-07-01T18:00:00Z,5PM,x"
}

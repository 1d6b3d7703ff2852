// What --year dates, and what it doesn't.
import server/scenarios { write_file }
import ./command_helpers { expect_lines, table_for_2026, with_tool }
import ./year_helpers { years_of }

test "--year confirms the guess for a new host, but doesn't overrule it" with scenarios {
  with_tool(() => expect_lines("--year 2026", [
    ("Dec  1 12:00:00", "2026-12-01T17:00:00Z", "web1 a"),
    ("Nov 10 12:00:00", "2026-11-10T17:00:00Z", "web2 b"),
    ("Jan 10 12:00:00", "2027-01-10T11:00:00Z?year", "mail c"),
  ]))
}

test "--year doesn't undo a New Year that comes after a line with a year" with scenarios {
  with_tool(() => expect_lines("--year 2026", [
    ("2026-12-01 12:00:00", "2026-12-01T17:00:00Z", "web1 a"),
    ("Jan 10 12:00:00", "2027-01-10T17:00:00Z?year", "web2 b"),
    ("Jan 11 12:00:00", "2027-01-11T17:00:00Z?year", "web2 c"),
  ]))
}

test "--year doesn't take a log back a year once a line is in the next" with scenarios {
  start = [
    ("Oct 15 12:00:00", "2026-10-15T16:00:00Z", "web1 a"),
    ("2027-01-08 12:00:00", "2027-01-08T17:00:00Z", "web2 b"),
  ]
  with_tool(() => {
    expect_lines(
      "--year 2026",
      start[..] + [
        ("May 26 12:00:00", "2027-05-26T16:00:00Z", "web1 c"),
        ("May 27 12:00:00", "2027-05-27T10:00:00Z", "mail d"),
        ("May 28 12:00:00", "2027-05-28T16:00:00Z", "web2 e"),
        ("May 29 12:00:00", "2027-05-29T16:00:00Z", "web1 f"),
      ],
    )
    expect_lines(
      "--year 2026",
      start[..] + [
        ("May 26 12:00:00", "2026-05-26T16:00:00Z?year", "web1 c"),
        ("May 27 12:00:00", "2026-05-27T10:00:00Z?year", "mail d"),
      ],
    )
  })
}

test "--year confirms a date 90 days before a line in a later year, but not 91" with scenarios {
  with_tool(() => expect_lines("--year 2026", [
    ("2027-01-05 12:00:00", "2027-01-05T17:00:00Z", "web1 a"),
    ("2026-10-20 12:00:00", "2026-10-20T16:00:00Z", "web2 b"),
    ("Oct  7 18:00:00", "2026-10-07T16:00:00Z", "mail c"),
    ("2026-10-20 12:00:01", "2026-10-20T16:00:01Z", "web2 d"),
    ("Oct  6 12:00:00", "2026-10-06T12:02:00Z?year", "gate e"),
  ]))
}

test "a stray date a year ahead doesn't mark a line that its own host dates" with scenarios {
  with_tool(() => expect_lines("--year 2026", [
    ("Jun  1 12:00:00", "2026-06-01T16:00:00Z", "web1 a"),
    ("2027-06-01 12:00:00", "2027-06-01T16:00:00Z", "web2 a year fast"),
    ("Jun  2 12:00:00", "2026-06-02T16:00:00Z", "web1 c"),
  ]))
}

test "--year dates each of two logs that cross New Year and are joined end to end" with scenarios {
  with_tool(() => expect_lines("--year 2026 --digits 3", [
    ("Dec 20 12:00:00", "2026-12-20T17:00:00.000Z", "web1 a"),
    ("Jan  5 12:00:00.123456", "2027-01-05T17:00:00.123456Z", "web1 b"),
    ("Dec 20 12:00:00.9999", "2026-12-20T17:00:00.9999Z", "web2 c"),
    ("Jan  5 12:00:00", "2027-01-05T17:00:00.000Z", "web2 d"),
  ]))
}

test "--year still counts after a line from a clock that wasn't set yet" with scenarios {
  with_tool(() => expect_lines("--year 2026", [
    ("1970-01-01T00:00:05Z", "1970-01-01T00:00:05Z", "web1 a"),
    ("Nov 10 12:00:00", "2026-11-10T17:00:00Z", "web1 b"),
  ]))
}

test "a line from a clock that wasn't set yet doesn't put the log in 1970" with scenarios {
  with_tool(() => expect_lines("--year 2026", [
    ("1970-01-01T00:00:05Z", "1970-01-01T00:00:05Z", "web1 a"),
    ("Mar 10 12:00:00", "2026-03-10T16:00:00Z", "web1 b"),
  ]))
}

test "a line from a clock that was reset doesn't take the log back from --year" with scenarios {
  with_tool(() => {
    write_file("clocks", table_for_2026)
    expect_lines("--year 2026", [
      ("2000-01-01 00:00:09", "2000-01-01T00:00:09Z", "gate boot"),
      ("Mar 10 12:00:00", "2026-03-10T16:00:00Z", "web1 a"),
      ("Mar 10 16:00:05", "2026-03-10T16:00:05Z", "gate b"),
      ("2013-03-09 00:00:04", "2013-03-09T00:00:04Z", "gate boot"),
      ("Mar 10 16:10:00", "2026-03-10T16:10:00Z", "gate c"),
    ])

    // The year just before is still believed.
    expect_lines("--year 2026", [
      ("2025-12-30 23:00:00", "2025-12-30T23:00:00Z", "gate a"),
      ("2024-12-30 23:10:00", "2024-12-30T23:10:00Z", "gate b"),
      ("Dec 31 23:30:00", "2025-12-31T23:30:00Z", "gate c"),
      ("Jan  1 00:30:00", "2026-01-01T00:30:00Z", "gate d"),
    ])
  })
}

test "the user's year doesn't take a log back from a later one" {
  expect years_of(["a 2027-03-01", "b 02-01"], first_year: 2026) == "2027 2027?"
}

type Host = a | b | c
type DayOfYear = Int where 0 <= it < 365
type YearsOn = Int where -1 <= it <= 1
type YearsBack = Int where 2 <= it <= 60

// A line of a log that's said to start in 2026. Its dates needn't make sense.
type Written = yearless | dated(YearsOn) | reset(YearsBack)
data Entry { host: Host, day: DayOfYear, written: Written }
type Entries = List<Entry> where it.size <= 40

fn Entry.line(self) -> Text {
  date = time.date(Moment.epoch() + 24h * @day)
  year = match @written {
    :yearless => ""
    :dated(years) => "{2026 + years}-"
    :reset(years) => "{2026 - years}-"
  }

  "{@host.name} {year}{date.month}-{date.day}"
}

fn years_from_2026(entries: [Entry]) -> Text {
  lines = entries.map(entry => entry.line())
  years_of(lines.map(line => line[..]), first_year: 2026)
}

test "a line from years before the user's keeps its year, and changes no other's" (
  entries: Entries,
) {
  others = entries.filter(entry => entry.written is not :reset(_))
  without = years_from_2026(others)
  var wanted = without.words().map(word => "{word}")
  for at, entry in entries {
    if entry.written is :reset(years) { wanted.insert(at, "{2026 - years}") }
  }

  expect years_from_2026(entries) == wanted.join(" ")
}

// Ways for a log to be sure that it has reached January 5, 2027, and the years that its lines get.
table Reached | lines: Str                     | years: Str {
  written     | "a 2027-01-05"                 | "2027"
  inferred    | "a 12-20,a 01-05"              | "2026 2027"
  settled     | "a 06-01,a 01-05,a 2026-12-30" | "2026 2027 2026"
  left_again  | "a 2027-01-05,a 2027-01-01"    | "2027 2027"
}

// Says what becomes of lines that follow those, each of which is so many days before January 5.
fn years_after(reached: Reached, more: [(Str, Int)]) -> Text {
  start = Moment.epoch() + 24h * (Date.of(2027, 1, 5) else panic("it's valid")).day_number()
  var lines = reached.lines.split(',').map(line => "{line}")
  for (prefix, days_back) in more {
    date = time.date(start - 24h * days_back)
    lines.push("{prefix}{date.month}-{date.day}")
  }

  years_of(lines.map(line => line[..]), first_year: 2026).trim_prefix("{reached.years} ")
}

test "the user's year confirms a guess only up to 90 days before a line in a later year" {
  reached = each(Reached.all)
  for back in 30..360 {
    mark = if back > 90 { "?" } else { "" }
    expect years_after(reached, [("b 2026-", back - 20), ("c ", back)]) == "2026 2026{mark}"
  }
}

test "a line that the user's year confirms settles no guess over 90 days before a later year" {
  reached = each(Reached.all)
  for back in 80..=110 {
    mark = if back > 90 { "?" } else { "" }
    start = [("b 2026-", 40), ("b ", back)]
    expect years_after(reached, start[..] + [("c ", 70)]) == "2026 2026{mark} 2026"

    // A line that has its own year still settles it.
    expect years_after(reached, start[..] + [("c 2026-", 70)]) == "2026 2026 2026"
  }
}

// Each line is a host and a date, as in "a 2026-03-01" or "a 03-01". Returns their years, with a ?
// after each guess.
fn years_of(lines: [Str], first_year: Int? = none) -> Text {
  today = Date.of(2031, 6, 1) else panic("a test's date is valid")
  var years = Years.new(Hints { first_year, today })
  for line in lines {
    (host, some(written)) = line.cut(' ') else panic("a test's line has a host")
    parts = written.split('-').filter_map(part => part.parse_digits(10)).reversed()
    date = YearlessDate { month: parts[1], day: parts[0] }
    years.add(Question { host: host.bytes, date, year: parts.get(2) })
  }

  var words = List<Text>()
  for _ in lines {
    (_, answer) = years.pop()
    words.push("{answer.date?.year else 0}{if answer.is_guess() { "?" } else { "" }}")
  }

  words.join(" ")
}

test "looking back, only a host's own line reaches across a silence and a New Year" {
  expect years_of(["a 12-01", "a 2027-02-01"]) == "2026 2027"
  expect years_of(["a 12-01", "b 2027-02-01"]) == "2030? 2027"
}

test "looking back, each line that's dated is evidence for the one before it" {
  expect years_of(["a 09-01", "a 12-01", "a 2027-04-01"]) == "2026 2026 2027"
  expect years_of(["a 09-01", "a 2027-04-01"]) == "2030? 2027"
}

test "looking back stops at the previous sure line" {
  expect years_of(["a 01-01", "b 2026-10-01", "c 2026-01-02"]) == "2031? 2026 2026"
}

test "a guess that has been settled is evidence for its host's next line" {
  expect years_of(["a 12-01", "b 2026-12-02", "a 02-01"]) == "2026 2026 2027"
}

test "a guess goes by its host's previous line before the log's" {
  expect years_of(["a 2026-03-01", "b 2029-06-01", "a 02-01"]) == "2026 2029 2026?"
  expect years_of(["b 2029-06-01", "a 02-01"]) == "2029 2029?"
}

test "the user's year doesn't take a log back from a later one" {
  expect years_of(["a 2027-03-01", "b 02-01"], first_year: 2026) == "2027 2027?"
}

type Host = a | b | c
type DayOfYear = Int where 0 <= it < 365
type YearsOn = Int where -1 <= it <= 1
type YearsBack = Int where 2 <= it <= 60

// A line of a log that's said to start in 2026. Its dates needn't make sense.
type Written = yearless | dated(YearsOn) | reset(YearsBack)
data Entry { host: Host, day: DayOfYear, written: Written }
type Entries = List<Entry> where it.size <= 40

fn Entry.line(self) -> Text {
  date = time.date(Moment.epoch() + 24h * @day)
  year = match @written {
    :yearless => ""
    :dated(years) => "{2026 + years}-"
    :reset(years) => "{2026 - years}-"
  }

  "{@host.name} {year}{date.month}-{date.day}"
}

fn years_from_2026(entries: [Entry]) -> Text {
  lines = entries.map(entry => entry.line())
  years_of(lines.map(line => line[..]), first_year: 2026)
}

test "a line from years before the user's keeps its year, and changes no other's" (
  entries: Entries,
) {
  others = entries.filter(entry => entry.written is not :reset(_))
  without = years_from_2026(others)
  var wanted = without.words().map(word => "{word}")
  for at, entry in entries {
    if entry.written is :reset(years) { wanted.insert(at, "{2026 - years}") }
  }

  expect years_from_2026(entries) == wanted.join(" ")
}

test "without the user's year, a clock that was reset to after 1970 is believed" {
  expect years_of(["a 2000-01-01", "b 03-10"]) == "2000 2000"
}

// Ways for a log to be sure that it has reached January 5, 2027, and the years that its lines get.
table Reached | lines: Str                     | years: Str {
  written     | "a 2027-01-05"                 | "2027"
  inferred    | "a 12-20,a 01-05"              | "2026 2027"
  settled     | "a 06-01,a 01-05,a 2026-12-30" | "2026 2027 2026"
  left_again  | "a 2027-01-05,a 2027-01-01"    | "2027 2027"
}

// Says what becomes of lines that follow those, each of which is so many days before January 5.
fn years_after(reached: Reached, more: [(Str, Int)]) -> Text {
  start = Moment.epoch() + 24h * (Date.of(2027, 1, 5) else panic("it's valid")).day_number()
  var lines = reached.lines.split(',').map(line => "{line}")
  for (prefix, days_back) in more {
    date = time.date(start - 24h * days_back)
    lines.push("{prefix}{date.month}-{date.day}")
  }

  years_of(lines.map(line => line[..]), first_year: 2026).trim_prefix("{reached.years} ")
}

test "the user's year confirms a guess only up to 90 days before a line in a later year" {
  reached = each(Reached.all)
  for back in 30..360 {
    mark = if back > 90 { "?" } else { "" }
    expect years_after(reached, [("b 2026-", back - 20), ("c ", back)]) == "2026 2026{mark}"
  }
}

test "nor does it reach further back through a guess that it confirms" {
  reached = each(Reached.all)
  for back in 80..=110 {
    mark = if back > 90 { "?" } else { "" }
    start = [("b 2026-", 40), ("b ", back)]
    expect years_after(reached, start[..] + [("c ", 70)]) == "2026 2026{mark} 2026"

    // A line that has its own year still settles it.
    expect years_after(reached, start[..] + [("c 2026-", 70)]) == "2026 2026 2026"
  }
}

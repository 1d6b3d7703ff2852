// Each line is a host and a date, as in "a 2026-03-01" or "a 03-01". Returns their years, with a ?
// after each guess.
fn years_of(lines: [Str], first_year: Int? = none) -> Text {
  today = Date.of(2031, 6, 1) else panic("a test's date is valid")
  var years = Years.new(Patience { lines: 100, time: 2s }, Hints { first_year, today })
  for line in lines {
    (host, some(written)) = line.cut(' ') else panic("a test's line has a host")
    parts = written.split('-').filter_map(part => part.parse_digits(10)).reversed()
    date = YearlessDate { month: parts[1], day: parts[0] }
    years.add(Question { host: host.bytes, date, year: parts.get(2) })
  }

  years.close()
  var words = List<Text>()
  while years.next() is some(answer) {
    words.push("{answer.date?.year else 0}{if answer.is_guess { "?" } else { "" }}")
  }

  words.join(" ")
}

test "looking back, only a host's own line reaches across a silence and a New Year" {
  expect years_of(["a 12-01", "a 2027-02-01"]) == "2026 2027"
  expect years_of(["a 12-01", "b 2027-02-01"]) == "2030? 2027"
}

test "looking back, each line that's dated is evidence for the one before it" {
  expect years_of(["a 09-01", "a 12-01", "a 2027-04-01"]) == "2026 2026 2027"
  expect years_of(["a 09-01", "a 2027-04-01"]) == "2030? 2027"
}

test "looking back stops at the previous sure line" {
  expect years_of(["a 01-01", "b 2026-10-01", "c 2026-01-02"]) == "2031? 2026 2026"
}

test "a guess that has been settled is evidence for its host's next line" {
  expect years_of(["a 12-01", "b 2026-12-02", "a 02-01"]) == "2026 2026 2027"
}

test "a guess goes by its host's previous line before the log's" {
  expect years_of(["a 2026-03-01", "b 2029-06-01", "a 02-01"]) == "2026 2029 2026?"
  expect years_of(["b 2029-06-01", "a 02-01"]) == "2029 2029?"
}

test "the user's year doesn't take a log back from a later one" {
  expect years_of(["a 2027-03-01", "b 02-01"], first_year: 2026) == "2027 2027?"
}

type Host = a | b | c
type DayOfYear = Int where 0 <= it < 365
type YearsOn = Int where -1 <= it <= 1
type YearsBack = Int where 2 <= it <= 60

// A line of a log that's said to start in 2026. Its dates needn't make sense.
type Written = yearless | dated(YearsOn) | reset(YearsBack)
data Entry { host: Host, day: DayOfYear, written: Written }
type Entries = List<Entry> where it.size <= 40

fn Entry.line(self) -> Text {
  date = time.date(Moment.epoch() + 24h * @day)
  year = match @written {
    :yearless => ""
    :dated(years) => "{2026 + years}-"
    :reset(years) => "{2026 - years}-"
  }

  "{@host.name} {year}{date.month}-{date.day}"
}

fn years_from_2026(entries: [Entry]) -> Text {
  lines = entries.map(entry => entry.line())
  years_of(lines.map(line => line[..]), first_year: 2026)
}

test "a line from years before the user's keeps its year, and changes no other's" (
  entries: Entries,
) {
  others = entries.filter(entry => entry.written is not :reset(_))
  without = years_from_2026(others)
  var wanted = without.words().map(word => "{word}")
  for at, entry in entries {
    if entry.written is :reset(years) { wanted.insert(at, "{2026 - years}") }
  }

  expect years_from_2026(entries) == wanted.join(" ")
}

test "without the user's year, a clock that was reset to after 1970 is believed" {
  expect years_of(["a 2000-01-01", "b 03-10"]) == "2000 2000"
}

// Each line is a host and a date, as in "a 2026-03-01" or "a 03-01". Returns their years, with a ?
// after each guess.
fn years_of(lines: [Str], first_year: Int? = none) -> Text {
  today = Date.of(2031, 6, 1) else panic("a test's date is valid")
  var years = Years.new(Patience { lines: 100, time: 2s }, Hints { first_year, today })
  for line in lines {
    (host, some(written)) = line.cut(' ') else panic("a test's line has a host")
    parts = written.split('-').filter_map(part => part.parse_digits(10)).reversed()
    date = YearlessDate { month: parts[1], day: parts[0] }
    years.add(Question { host: host.bytes, date, year: parts.get(2) })
  }

  years.close()
  var words = List<Text>()
  while years.next() is some(answer) {
    words.push("{answer.date?.year else 0}{if answer.is_guess { "?" } else { "" }}")
  }

  words.join(" ")
}

test "looking back, only a host's own line reaches across a silence and a New Year" {
  expect years_of(["a 12-01", "a 2027-02-01"]) == "2026 2027"
  expect years_of(["a 12-01", "b 2027-02-01"]) == "2030? 2027"
}

test "looking back, each line that's dated is evidence for the one before it" {
  expect years_of(["a 09-01", "a 12-01", "a 2027-04-01"]) == "2026 2026 2027"
  expect years_of(["a 09-01", "a 2027-04-01"]) == "2030? 2027"
}

test "looking back stops at the previous sure line" {
  expect years_of(["a 01-01", "b 2026-10-01", "c 2026-01-02"]) == "2031? 2026 2026"
}

test "a guess that has been settled is evidence for its host's next line" {
  expect years_of(["a 12-01", "b 2026-12-02", "a 02-01"]) == "2026 2026 2027"
}

test "a guess goes by its host's previous line before the log's" {
  expect years_of(["a 2026-03-01", "b 2029-06-01", "a 02-01"]) == "2026 2029 2026?"
  expect years_of(["b 2029-06-01", "a 02-01"]) == "2029 2029?"
}

test "the user's year doesn't take a log back from a later one" {
  expect years_of(["a 2027-03-01", "b 02-01"], first_year: 2026) == "2027 2027?"
}

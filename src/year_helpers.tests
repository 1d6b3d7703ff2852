// The setup for tests that drive the years stage alone.
import time { Date }
import ./dating { YearlessDate }
import ./years { Hints, Question, Years }

// Each line is a host and a date, as in "a 2026-03-01" or "a 03-01". Returns their years, with a ?
// after each guess.
pub fn years_of(lines: [Str], first_year: Int? = none) -> Text {
  today = Date.of(2031, 6, 1) else panic("a test's date is valid")
  var years = Years.new(Hints { first_year, today })
  for line in lines {
    (host, some(written)) = line.cut(' ') else panic("a test's line has a host")
    parts = written.split('-').filter_map(part => part.parse_digits(10)).reversed()
    date = YearlessDate { month: parts[1], day: parts[0] }
    years.add(Question { host: host.bytes, date, year: parts.get(2) })
  }

  var words = List<Text>()
  for _ in lines {
    (_, answer) = years.pop()
    words.push("{answer.date?.year else 0}{if answer.is_guess() { "?" } else { "" }}")
  }

  words.join(" ")
}

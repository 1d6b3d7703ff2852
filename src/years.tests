// Dating lines from each other. start_year.tests has the rule for --year.
import server/scenarios { write_file }
import ./command_helpers { expect_lines, with_tool }
import ./year_helpers { years_of }

test "looking back, only a host's own line reaches across a silence and a New Year" {
  expect years_of(["a 12-01", "a 2027-02-01"]) == "2026 2027"
  expect years_of(["a 12-01", "b 2027-02-01"]) == "2030? 2027"
}

test "looking back, each line that's dated is evidence for the one before it" {
  expect years_of(["a 09-01", "a 12-01", "a 2027-04-01"]) == "2026 2026 2027"
  expect years_of(["a 09-01", "a 2027-04-01"]) == "2030? 2027"
}

test "looking back stops at the previous sure line" {
  expect years_of(["a 01-01", "b 2026-10-01", "c 2026-01-02"]) == "2031? 2026 2026"
}

test "a guess that has been settled is evidence for its host's next line" {
  expect years_of(["a 12-01", "b 2026-12-02", "a 02-01"]) == "2026 2026 2027"
}

test "a guess goes by its host's previous line before the log's" {
  expect years_of(["a 2026-03-01", "b 2029-06-01", "a 02-01"]) == "2026 2029 2026?"
  expect years_of(["b 2029-06-01", "a 02-01"]) == "2029 2029?"
}

test "without the user's year, a clock that was reset to after 1970 is believed" {
  expect years_of(["a 2000-01-01", "b 03-10"]) == "2000 2000"
}

test "each host crosses New Year by itself" with scenarios {
  with_tool(() => expect_lines("--year 2026", [
    ("Dec 31 18:00:00", "2026-12-31T23:00:00Z", "web1 a"),
    ("Jan  1 00:00:01", "2026-12-31T23:00:01Z", "mail b"),
    ("Dec 31 18:00:02", "2026-12-31T23:00:02Z", "web1 c"),
    ("Jan  1 00:00:30", "2027-01-01T04:59:00Z", "db1 d"),
    ("Jan  1 00:00:00", "2027-01-01T05:00:00Z", "web1 e"),
    ("Dec 31 23:59:59", "2027-01-01T04:59:59Z", "web1 f"),
    ("Jan  1 00:00:01", "2027-01-01T05:00:01Z", "web1 g"),
  ]))
}

test "a later line dates the lines before it, and their repeated hour" with scenarios {
  with_tool(() => expect_lines("", [
    ("Nov  1 01:50:00", "2026-11-01T05:50:00Z", "web1 a"),
    ("Nov  1 01:10:00", "2026-11-01T06:10:00Z", "web1 b"),
    ("Dec 31 12:00:00", "2026-12-31T17:00:00Z", "web1 c"),
    ("Jan  1 12:00:00", "2027-01-01T17:00:00Z", "web2 d"),
    ("", "", "at main"),
    ("2027-01-02T00:00:00Z", "2027-01-02T00:00:00Z", "other e"),
    ("Feb 20 12:00:00", "2027-02-20T11:00:00Z", "mail f"),
    ("May  1 12:00:00", "2027-05-01T16:00:00Z", "web1 g"),
  ]))
}

test "with no evidence, the year is guessed from today's date and marked" with scenarios {
  with_tool(() => {
    year = time.date(Clock.now()).year
    expect_lines("", [
      ("Jan  1 12:00:00", "{year}-01-01T12:02:00Z?year", "gate a"),
      ("Dec 31 12:00:00", "{year - 1}-12-31T12:02:00Z?year", "gate b"),
    ])
  })
}

test "after a jump, a host's years are marked until there's new evidence" with scenarios {
  with_tool(() => expect_lines("--year 2026 --lookahead 1", [
    ("Mar  1 12:00:00", "2026-03-01T17:00:00Z", "web1 a"),
    ("Nov  1 01:30:00", "2026-11-01T05:30:00Z?year?ambiguous", "web1 b"),
    ("Nov  2 12:00:00", "2026-11-02T17:00:00Z?year", "web1 c"),
    ("Nov  3 12:00:00", "2026-11-03T17:00:00Z", "web1 d"),
    ("Nov  4 2026 12:00:00", "2026-11-04T17:00:00Z", "web1 e"),
  ]))
}

test "New Year is noticed after a line from a host that isn't listed" with scenarios {
  with_tool(() => expect_lines("--year 2026", [
    ("Dec 31 23:00:00", "Dec 31 23:00:00?unknown-host", "other a"),
    ("Jan  1 01:00:00", "2027-01-01T06:00:00Z", "web1 b"),
  ]))
}

test "a host that's silent for a year doesn't take the log back to its last line" with scenarios {
  with_tool(() => expect_lines("--year 2026", [
    ("Jun  1 12:00:00", "2026-06-01T16:00:00Z", "web1 a"),
    ("Jun  2 12:00:00", "2026-06-02T16:00:00Z", "web2 b"),
    ("Oct  2 12:00:00", "2026-10-02T16:00:00Z", "web2 c"),
    ("Feb  2 12:00:00", "2027-02-02T17:00:00Z", "web2 d"),
    ("Jun  2 12:00:00", "2027-06-02T16:00:00Z", "web2 e"),
    ("Jun  3 12:00:00", "2027-06-03T16:00:00Z", "web1 f"),
    ("Jun  3 12:00:00", "2027-06-03T10:00:00Z", "mail g"),
  ]))
}

test "a clock that's over a year out still gets its year from other hosts" with scenarios {
  with_tool(() => {
    write_file("clocks", "host a UTC fast 9600h\n")
    expect_lines("", [
      ("2026-01-01T00:00:00Z", "2026-01-01T00:00:00Z", "other a"),
      ("Feb  5 00:00:01", "2026-01-01T00:00:01Z", "a b"),
    ])
  })
}

test "a line from 1970 doesn't stop a later line from dating those before it" with scenarios {
  with_tool(() => expect_lines("", [
    ("Dec 31 23:59:59", "2027-01-01T04:59:59Z", "web1 a"),
    ("1970-01-01T00:00:05Z", "1970-01-01T00:00:05Z", "web1 boot"),
    ("Jan  1 00:00:30", "2027-01-01T04:59:00Z", "db1 b"),
    ("2027-01-02 12:00:00", "2027-01-02T17:00:00Z", "web1 c"),
    ("Feb 28 12:00:00", "2027-02-28T17:00:00Z", "web1 d"),
    ("Feb 29 12:00:00", "Feb 29 12:00:00?year", "web1 e"),
  ]))
}

test "a date that can't be given a year stays as it was" with scenarios {
  with_tool(() => expect_lines("--year 2027", [
    ("Feb 28 12:00:00", "2027-02-28T17:00:00Z", "web1 a"),
    ("Feb 29 12:00:00", "Feb 29 12:00:00?year", "web1 b"),
    ("Feb 30 12:00:00", "Feb 30 12:00:00?invalid", "web1 c"),
    ("Mar  1 12:00:00", "Mar  1 12:00:00?unknown-host", "other d"),
    ("Mar  1 12:00:00", "2027-03-01T17:00:00Z", "web1 e"),
  ]))
}

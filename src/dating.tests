fn day(text: Str) -> Int {
  (Date.parse(text) else panic("a test's date is valid")).day_number()
}

fn on(month: Int, day_of_month: Int) -> YearlessDate { YearlessDate { month, day: day_of_month } }

fn year(date: YearlessDate, own: Str? = none, neighbor: Str? = none, side: Side = :before) -> Int? {
  date.infer(Evidence { side, own: own.map(day), neighbor: neighbor.map(day) })?.year
}

test "New Year is noticed, and so is a straggler from before it" {
  expect year(on(1, 1), own: "2026-12-31") == 2027
  expect year(on(1, 1), neighbor: "2026-12-31") == 2027
  expect year(on(12, 31), own: "2027-01-01") == 2026
  expect year(on(12, 31), own: "2027-01-01", side: :after) == 2026
}

test "a host may step back a week, or be silent for half a year" {
  expect year(on(12, 25), own: "2027-01-01") == 2026
  expect year(on(12, 24), own: "2027-01-01") is none
  expect year(on(4, 1), own: "2026-10-01") == 2027
  expect year(on(4, 2), own: "2026-10-01") is none
  expect year(on(10, 1), own: "2027-04-01", side: :after) == 2026
  expect year(on(9, 30), own: "2027-04-01", side: :after) is none
}

test "a busy host goes by its own lines, and a quiet one by its neighbor" {
  expect year(on(6, 2), own: "2026-06-01", neighbor: "2031-06-02") == 2026
  expect year(on(7, 2), own: "2026-06-01", neighbor: "2027-07-02") == 2027
}

test "a distant neighbor only counts within its year, and for a host with no sure line" {
  expect year(on(6, 1), neighbor: "2026-03-01") == 2026
  expect year(on(2, 1), neighbor: "2026-12-01") is none
  expect year(on(6, 1), own: "2026-08-01", neighbor: "2026-03-01") is none
}

test "February 29 needs a leap year" {
  expect year(on(2, 29), own: "2028-02-28") == 2028
  expect year(on(2, 29), own: "2027-02-28") is none
  expect on(2, 29).guess_after(day("2027-02-28")) is none
}

test "a clock that's far out is compared by its true day" {
  expect year(YearlessDate { month: 2, day: 5, days_ahead: 400 }, neighbor: "2026-01-01") == 2027
}

test "guesses" {
  expect on(12, 1).guess_after(day("2027-01-05"))?.year == 2026
  expect on(10, 7).guess_after(day("2027-01-05"))?.year == 2026
  expect on(10, 6).guess_after(day("2027-01-05"))?.year == 2027
  expect on(11, 1).guess_after(day("2026-03-08"))?.year == 2026
  expect on(1, 1).guess_after(day("2026-06-01"))?.year == 2026
  expect on(1, 7).guess_before(day("2027-01-06"))?.year == 2027
  expect on(1, 8).guess_before(day("2027-01-06"))?.year == 2026
}

test "the days at the ends of the calendar" {
  expect year(on(1, 1), own: "9999-12-31") is none
  expect year(on(12, 31), own: "0000-01-01") is none
}

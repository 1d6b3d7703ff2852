// These tests make up logs that last for years, in which some host writes at least once a week.
// One source for the year is then enough to date every line. They share no rule with the code.
import time
import zone
import ./filter_helpers { filtered, moment, settings_for }

type Host = web | db | mail | unlisted

table Length | days: Int {
  day        | 1
  week       | 7
  season     | 91
  half_year  | 182
  year       | 364
}

// A time in which only this host writes.
data Stretch { host: Host, length: Length }
type Stretches = List<Stretch> where it.size <= 8
type DayOfLeapCycle = Int where 0 <= it < 1461

// A line of the log, and what it should become.
data Case { written: Text, wanted: Text }

data Entry { host: Host, at: Moment }

fn Entry.case(self, has_year: Bool) -> Case {
  date = zone.format(if has_year { "%Y-%m-%d" } else { "%b %e" }, @at)
  wanted = if @host is :unlisted {
    "{date} 12:00:00?unknown-host"
  } else {
    "{zone.format("%Y-%m-%d", @at)}T12:00:00Z"
  }

  Case { written: "{date} 12:00:00 {@host.name}\n", wanted: "{wanted} {@host.name}\n" }
}

fn history(start: DayOfLeapCycle, stretches: Stretches) -> List<Entry> {
  var now = moment("2024-01-01T12:00:00Z") + 24h * start
  var entries = List<Entry>()
  for stretch in stretches {
    for _ in 0..stretch.length.days by 7 {
      entries.push(Entry { host: stretch.host, at: now })
      now += 24h * min(stretch.length.days, 7)
    }
  }

  entries
}

// What clocks show before they're set.
table Unset | shows: Str {
  unix      | "1970-01-01T00:00:05Z"
  western   | "1969-12-31T19:00:05Z"
  forgotten | "1970-03-01T08:00:00Z"
  windows   | "1601-01-01T00:00:00Z"
  go        | "0001-01-01T00:00:00Z"
}

// A host writes a line with an unset clock, anywhere in the log.
data Boot { host: Host, clock: Unset, place: u8 }

fn with_boots(take cases: List<Case>, boots: [Boot]) -> List<Case> {
  for boot in boots {
    line = "{boot.clock.shows} {boot.host.name}\n"
    cases.insert(Int(boot.place) % (cases.size + 1), Case { written: line, wanted: line })
  }

  cases
}

fn expect_dated(cases: [Case], first_year: Int?) {
  entries = "host web UTC\nhost db UTC\nhost mail UTC\n"
  given = settings_for(entries, first_year: first_year, lookahead: cases.size)
  for at, line in filtered(cases.map(case => case.written), given) {
    expect line == cases[at].wanted
  }
}

test "--year dates a whole log, however long each host is silent" (
  start: DayOfLeapCycle,
  stretches: Stretches,
  boots: List<Boot>,
) {
  entries = history(start, stretches)
  first = entries.first() else return
  cases = entries.map(entry => entry.case(has_year: false))
  expect_dated(with_boots(cases, boots), time.date(first.at).year)
}

test "any one line with a year dates a whole log, however long each host is silent" (
  start: DayOfLeapCycle,
  stretches: Stretches,
  lines_after: u8,
  boots: List<Boot>,
) {
  entries = history(start, stretches)
  if entries.is_empty() { return }
  dated = entries.size - 1 - Int(lines_after) % entries.size
  cases = List.filled_by(entries.size, at => entries[at].case(has_year: at == dated))
  expect_dated(with_boots(cases, boots), none)
}

test "--year dates a daily log in which a host comes back after a gap, with a new one" {
  start = moment("2026-10-01T12:00:00Z")
  var entries: List<Entry> = [Entry { host: :web, at: start }]
  for day in 0..=178 { entries.push(Entry { host: :db, at: start + 24h * day }) }
  for day in 189..365 {
    for host in [Host.web, Host.mail, Host.db] {
      entries.push(Entry { host, at: start + 24h * day })
    }
  }

  expect_dated(entries.map(entry => entry.case(has_year: false)), 2026)
}

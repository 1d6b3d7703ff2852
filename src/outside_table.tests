// The mark for a local time in a year that its zone doesn't cover.
import zone
import server/scenarios { write_file }
import ./command_helpers { expect_lines, table_for_2026, with_tool }
import ./filter_helpers { filtered, moment, settings_for }

test "a local time is marked if its host wrote it in a year that the table lacks" with scenarios {
  with_tool(() => {
    write_file("clocks", table_for_2026)
    expect_lines("", [
      ("2025-07-01 12:00:00", "2025-07-01T17:00:00Z?outside-table", "web1 a"),
      ("2025-12-31 23:59:59.50", "2026-01-01T04:59:59.50Z?outside-table", "web1 b"),
      ("2026-01-01 00:00:00", "2026-01-01T04:58:30Z", "db1 c"),
      ("2026-07-01 12:00:00", "2026-07-01T16:00:00Z", "web1 d"),
      ("2026-12-31 23:59:59", "2027-01-01T04:59:59Z", "web1 e"),
      ("Jan  1 00:00:01", "2027-01-01T05:00:01Z?outside-table", "web1 f"),
      ("2027-07-01 12:00:00 -0400", "2027-07-01T16:00:00Z", "web1 g"),
      ("2027-07-01 16:00:05", "2027-07-01T16:00:05Z", "gate h"),
      ("2027-07-01 12:00:10", "2027-07-01 12:00:10?unknown-host", "stranger i"),
    ])
  })
}

test "a zone can cover years after its last change, and --to needs none" with scenarios {
  with_tool(() => {
    write_file(
      "clocks",
      table_for_2026 + """
        zone mexico -06:00
        change mexico 2022-04-03T08:00:00Z -05:00
        change mexico 2022-10-30T07:00:00Z -06:00
        covers mexico 2022 2040
        host mx mexico
        """,
    )
    expect_lines("--to eastern", [
      ("2021-07-01 12:00:00", "2021-07-01T13:00:00-05:00?outside-table", "mx a"),
      ("2022-07-01 12:00:00", "2022-07-01T12:00:00-05:00", "mx b"),
      ("2040-07-01 12:00:00", "2040-07-01T13:00:00-05:00", "mx c"),
      ("2041-07-01 12:00:00", "2041-07-01T13:00:00-05:00?outside-table", "mx d"),
      ("Jun  1 12:00:00", "2041-06-01T13:00:00-05:00?year?outside-table", "mx e"),
    ])
  })
}

test "?outside-table follows any other mark, and never a time that's left as written"
    with scenarios {
  with_tool(() => {
    // This change is in 2026 by UTC, and moves the clocks in 2025.
    write_file("clocks", "zone z -05:00\nchange z 2026-01-01T01:00:00Z -04:00\nhost * z\n")
    expect_lines("", [
      ("2025-12-31 20:30:00", "2026-01-01T01:30:00Z?skipped?outside-table", "w a"),
      ("2025-12-31 12:34:60", "2025-12-31 12:34:60?invalid", "w b"),
      ("2025-12-31 02:00:00", "2025-12-31 02:00:00?unread", "pm c"),
      ("Oct  1 12:00:00", "2025-10-01T17:00:00Z?year?outside-table", "w d"),
      ("Feb 29 12:00:00", "Feb 29 12:00:00?year", "w e"),
    ])
  })
}

test "a line outside the table's years waits and gives evidence like any other" with scenarios {
  with_tool(() => {
    write_file("clocks", "zone z +10:00\nchange z 2026-12-31T14:30:00Z +09:00\nhost a z\n")
    expect_lines("", [
      ("Jan  1 00:20:00", "2026-12-31T14:20:00Z?outside-table", "a"),
      ("2026-12-31 23:40:00", "2026-12-31T14:40:00Z", "a"),
    ])
    expect_lines("--lookahead 0", [
      ("2026-12-30 12:00:00Z", "2026-12-30T12:00:00Z", "a"),
      ("Jan  1 00:20:00", "2026-12-31T14:20:00Z?ambiguous?outside-table", "a"),
    ])
  })
}

// The rest makes up a zone whose clocks change twice in every year, and a table that lists only
// some of those years. It shares no rule with the code.

// The clocks change on April 1 and October 1, at noon in UTC.
table Place | at_new_year: Duration | in_july: Duration | offsets: [Str; 2] {
  new_york  | -5h                   | -4h               | ["-05:00", "-04:00"]
  auckland  | 13h                   | 12h               | ["+13:00", "+12:00"]
}

table Error | ahead: Duration | entry: Str {
  right     | 0s              | ""
  fast      | 90s             | "fast 90s"
  very_slow | -72h            | "slow 72h"
}

table Style | pattern: Str {
  local     | "%Y-%m-%d %H:%M:%S"
  syslog    | "%b %e %H:%M:%S"
  zoned     | "%Y-%m-%dT%H:%M:%S"
}

type FirstYear = Int where 1990 <= it <= 2100
type MoreYears = Int where 0 <= it <= 3

// What the host's clock shows in each year, and whether that's between the two changes.
const walls = [
  ("01-01T00:00:00", false),
  ("03-15T12:00:00", false),
  ("07-01T12:00:00", true),
  ("11-15T12:00:00", false),
  ("12-31T23:59:59", false),
]

test "a time is right in the years that the table lists, and marked in all others" (
  place: Place,
  error: Error,
  style: Style,
  first: FirstYear,
  more: MoreYears,
) {
  last = first + more
  var entries = "zone z {place.offsets[0]}\nhost a z {error.entry}\n"
  for year in first..=last {
    entries.add("change z {year}-04-01T12:00:00Z {place.offsets[1]}\n")
    entries.add("change z {year}-10-01T12:00:00Z {place.offsets[0]}\n")
  }

  var input = List<Text>(), wanted = List<Text>()
  for year in first - 2..=last + 2 {
    for (wall, is_mid_year) in walls {
      shown = moment("{year}-{wall}Z")
      suffix = if style is :zoned {
        place.offsets[if is_mid_year { 1 } else { 0 }]
      } else {
        ""
      }

      input.push("{zone.format(style.pattern, shown)}{suffix} a\n")

      is_known = style is :zoned or first <= year <= last
      offset = if is_mid_year and is_known { place.in_july } else { place.at_new_year }
      converted = zone.format("%Y-%m-%dT%H:%M:%SZ", shown - offset - error.ahead)
      mark = if is_known { "" } else { "?outside-table" }
      wanted.push("{converted}{mark} a\n")
    }
  }

  expect filtered(input, settings_for(entries, first_year: first - 2)) == wanted
}

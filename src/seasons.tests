// These tests make up a zone whose clocks change twice in every year, and a table that lists only
// some of those years. They share no rule with the code.
import zone
import ./filter_helpers { filtered, moment, settings_for }

// The clocks change on April 1 and October 1, at noon in UTC.
table Place | at_new_year: Duration | in_july: Duration | offsets: [Str; 2] {
  new_york  | -5h                   | -4h               | ["-05:00", "-04:00"]
  auckland  | 13h                   | 12h               | ["+13:00", "+12:00"]
}

table Error | ahead: Duration | entry: Str {
  right     | 0s              | ""
  fast      | 90s             | "fast 90s"
  very_slow | -72h            | "slow 72h"
}

table Style | pattern: Str {
  local     | "%Y-%m-%d %H:%M:%S"
  syslog    | "%b %e %H:%M:%S"
  zoned     | "%Y-%m-%dT%H:%M:%S"
}

type FirstYear = Int where 1990 <= it <= 2100
type MoreYears = Int where 0 <= it <= 3

// What the host's clock shows in each year, and whether that's between the two changes.
const walls = [
  ("01-01T00:00:00", false),
  ("03-15T12:00:00", false),
  ("07-01T12:00:00", true),
  ("11-15T12:00:00", false),
  ("12-31T23:59:59", false),
]

test "a time is right in the years that the table lists, and marked in all others" (
  place: Place,
  error: Error,
  style: Style,
  first: FirstYear,
  more: MoreYears,
) {
  last = first + more
  var entries = "zone z {place.offsets[0]}\nhost a z {error.entry}\n"
  for year in first..=last {
    entries.add("change z {year}-04-01T12:00:00Z {place.offsets[1]}\n")
    entries.add("change z {year}-10-01T12:00:00Z {place.offsets[0]}\n")
  }

  var input = List<Text>(), wanted = List<Text>()
  for year in first - 2..=last + 2 {
    for (wall, is_mid_year) in walls {
      shown = moment("{year}-{wall}Z")
      suffix = if style is :zoned {
        place.offsets[if is_mid_year { 1 } else { 0 }]
      } else {
        ""
      }

      input.push("{zone.format(style.pattern, shown)}{suffix} a\n")

      is_known = style is :zoned or first <= year <= last
      offset = if is_mid_year and is_known { place.in_july } else { place.at_new_year }
      converted = zone.format("%Y-%m-%dT%H:%M:%SZ", shown - offset - error.ahead)
      mark = if is_known { "" } else { "?outside-table" }
      wanted.push("{converted}{mark} a\n")
    }
  }

  expect filtered(input, settings_for(entries, first_year: first - 2)) == wanted
}

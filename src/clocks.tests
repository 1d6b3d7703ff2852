import ./filter_helpers { example_table }

fn offset_at(rules: Frozen<Zone>?, at: Str) -> Int? {
  (try rules).offset_at(try time.parse(at)).seconds / 60
}

test "a zone's offset changes at the given second" {
  eastern = Table.parse(example_table).zone_named("eastern")
  expect offset_at(eastern, "1999-07-01T00:00:00Z") == -300
  expect offset_at(eastern, "2026-11-01T05:59:59Z") == -240
  expect offset_at(eastern, "2026-11-01T06:00:00Z") == -300
  expect offset_at(eastern, "2040-07-01T00:00:00Z") == -300
}

test "UTC and fixed offsets need no entry" {
  empty = Table.parse("")
  expect offset_at(empty.zone_named("UTC"), "2026-01-01T00:00:00Z") == 0
  expect offset_at(empty.zone_named("-03:30"), "2026-01-01T00:00:00Z") == -210
  expect empty.zone_named("eastern") is none
}

test "hosts and their errors" {
  parsed = Table.parse(example_table)
  expect parsed.clock_of("web1")?.error == 0s
  expect parsed.clock_of("db1")?.error == 90s
  expect parsed.clock_of("gate")?.error == -2m
  expect parsed.clock_of("other") is none
}

test "a star stands for every host that isn't listed" {
  parsed = Table.parse("\u{feff}host * UTC fast 1s # the rest\r\nhost WEB1 UTC\r\n")
  expect parsed.clock_of("web1")?.error == 0s
  expect parsed.clock_of("other")?.error == 1s
  expect parsed.clock_of("") is none
}

fn coverage_of(entries: Str) -> Coverage? {
  Table.parse("zone z -05:00\nhost a z\n{entries}").clock_of("a")?.coverage
}

test "a zone covers the years of its changes, by their dates in UTC" {
  expect coverage_of("") == Coverage { first: 0, last: 9999 }
  expect coverage_of("change z 2025-12-31T20:00:00-05:00 -04:00")
    == Coverage { first: 2026, last: 2026 }
  expect coverage_of(
    "change z 2020-06-01T00:00:00Z +09:00\nchange z 2027-01-01T02:00:00+09:00 +08:00"
  ) == Coverage { first: 2020, last: 2026 }
}

test "a covers line gives a zone's years, wherever its changes and hosts are" {
  change = "change z 2026-03-08T07:00:00Z -04:00\n"
  (first, last) = each((0, 9999), (2022, 2040), (2030, 2030))
  covers = "covers z {first} {last}\n"
  expect coverage_of(each(covers, covers + change, change + covers)) == Coverage { first, last }
}

fn mistake_in(entry: Str) -> Mistake? {
  start = "zone z +01:00\nchange z 2026-03-29T01:00:00Z +02:00\n\nhost a z\n"
  _ = Table.parse(start + entry) catch e {
    expect e.line_number == 5
    return e.mistake
  }

  none
}

test "mistakes are refused with their line" {
  expect mistake_in(each("zone y", "host b z fast", "host b z late 5s", "z")) == :unknown_entry
  expect mistake_in(each("zone y 5", "zone y +24:00", "zone y +01:00x")) == :bad_offset
  expect mistake_in("change z 2026-10-25T03:00:00 +01:00") == :bad_time
  expect mistake_in("change z 2026-10-25T03:00:00.5Z +01:00") == :bad_time
  expect mistake_in("host b z fast {each("1.5s", "-1s", "90")}") == :bad_error
  expect mistake_in(each("host b y", "change y 2026-10-25T01:00:00Z +01:00")) == :unknown_zone
  expect mistake_in(each("zone z +01:00", "change UTC 2026-10-25T01:00:00Z +01:00"))
    == :repeated_zone
  expect mistake_in("host A z") == :repeated_host
  expect mistake_in("change z 2026-03-31T00:59:59Z +01:00") == :change_too_early
  expect mistake_in("change z 2026-03-31T01:00:00Z +01:00") is none
}

test "a covers line needs a zone that has none yet, and two years in order" {
  expect mistake_in(each("covers z 2026", "covers z 2026 2027 2028")) == :unknown_entry
  expect mistake_in("covers y 2026 2027") == :unknown_zone
  years = each("2027 2026", "-1 2026", "0 10000", "2026 x", "2026.0 2027", "0 99999999999999999999")
  expect mistake_in("covers z {years}") == :bad_years
  expect Table.parse("zone z +01:00\ncovers z 1 2\ncovers z 1 2") fails InvalidTable {
    line_number: 3,
    mistake: :repeated_covers,
  }
}

test "an abbreviation is two to five capitals that name nothing else" {
  expect mistake_in("abbreviation {each("NZ", "CHADT", "AMT", "UTCX")} +13:45") is none
  expect mistake_in(each("abbreviation EST", "abbreviation EST -05:00 x")) == :unknown_entry
  expect mistake_in("abbreviation EST -5") == :bad_offset
  name = each("Z", "ABCDEF", "Est", "E5T", "ÉT", "EST:", "AM", "PM", "UTC", "GMT")
  expect mistake_in("abbreviation {name} -05:00") == :bad_abbreviation

  entry = "abbreviation EST -05:00\n"
  expect Table.parse(entry + entry) fails InvalidTable {
    line_number: 2,
    mistake: :repeated_abbreviation,
  }

  host = "host {each("est", "EST", "Est:")} UTC\n"
  expect Table.parse(each(entry + host, host + entry)) fails InvalidTable {
    line_number: 2,
    mistake: :shared_name,
  }
}

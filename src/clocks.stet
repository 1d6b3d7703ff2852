// The table of zones and hosts, which says what each host's clock shows.
import time
import zone { LocalResult, LocalTime, Zone }
import ./endings { Abbreviations }
import ./offsets

// The years for which the table has all of a zone's changes. Both ends are included.
pub data Coverage { first: time.Year, last: time.Year } where first <= last

// `error` is how far the clock is ahead. It's whole seconds, so correcting it changes no fraction.
pub data HostClock { zone: Frozen<Zone>, coverage: Coverage, error: Duration }

pub type Table {
  zones: Map<Text, Frozen<Zone>>,
  hosts: Map<List<u8>, Frozen<HostClock>>,
  pub readonly abbreviations: Abbreviations,
}

pub table Mistake       | message: Str {
  unknown_entry         | "expected `zone NAME OFFSET`, `change ZONE TIME OFFSET`, `covers ZONE FIRST LAST`, `abbreviation NAME OFFSET` or `host NAME ZONE [fast|slow AMOUNT]`"
  bad_offset            | "expected an offset such as -05:00"
  bad_time              | "expected a time in whole seconds with an offset, such as 2026-11-01T06:00:00Z"
  bad_error             | "expected an amount in whole seconds, such as 90s or 1h2m"
  bad_years             | "expected a first and a last year, in order and from 0 to 9999"
  bad_abbreviation      | "expected two to five ASCII capitals, other than AM, PM, UTC and GMT"
  unknown_zone          | "no line above defines this zone"
  repeated_zone         | "this zone is already defined"
  repeated_covers       | "this zone already has a `covers` line"
  repeated_host         | "this host is already listed"
  repeated_abbreviation | "this abbreviation is already listed"
  shared_name           | "a host and an abbreviation can't have the same name"
  change_too_early      | "a change has to be at least two days after the zone's previous one"
}

pub data InvalidTable { line_number: Int, mistake: Mistake }

// Offsets are under a day, so with changes this far apart no time is shown more than twice.
const min_time_between_changes = 48h

const any_host = "*"

data ZoneEntry { first: Duration, changes: List<(Moment, Duration)> = [], covers: Coverage? = none }
data HostEntry { zone_name: Text, error: Duration }

data Entries {
  zones: Map<Text, ZoneEntry> = Map(),
  hosts: Map<List<u8>, HostEntry> = Map(),
  abbreviations: Abbreviations = Map(),
}

pub fn Table.parse(text: Str) -> Table {
  var entries = Entries {}
  entries.zones["UTC"] = ZoneEntry { first: 0s }
  for index, line in text.trim_prefix("\u{feff}").lines() {
    (entry, _) = line.cut('#')
    entries.add(entry.words().list()) catch mistake {
      fail InvalidTable { line_number: index + 1, mistake }
    }
  }

  var built = Table { zones: Map(), hosts: Map(), abbreviations: entries.abbreviations }
  for name, entry in entries.zones { built.zones[name] = Frozen.of(entry.build()) }
  for name, entry in entries.hosts {
    rules = built.zones.get(entry.zone_name) else panic("a host's zone is checked as it's read")
    coverage = entries.zones[entry.zone_name].coverage()
    built.hosts[name] = Frozen.of(HostClock { zone: rules, coverage, error: entry.error })
  }

  built
}

fn Entries.add(edit self, words: [Str]) {
  match words {
    [] => {}
    ["zone", name, offset] => @add_zone(name, parse_offset(offset))
    ["change", name, at, offset] => @add_change(name, parse_time(at), parse_offset(offset))
    ["covers", name, first, last] => @add_covers(name, parse_coverage(first, last))
    ["abbreviation", name, offset] => @add_abbreviation(name, parse_offset(offset))
    ["host", name, zone_name] => @add_host(name, zone_name, 0s)
    ["host", name, zone_name, "fast", amount] => @add_host(name, zone_name, parse_error(amount))
    ["host", name, zone_name, "slow", amount] => @add_host(name, zone_name, -parse_error(amount))
    else => fail Mistake.unknown_entry
  }
}

fn Entries.add_zone(edit self, name: Str, offset: Duration) {
  if @zones.has(name) { fail Mistake.repeated_zone }
  @zones[name] = ZoneEntry { first: offset }
}

fn Entries.add_change(edit self, name: Str, at: Moment, offset: Duration) {
  if name == "UTC" { fail Mistake.repeated_zone }
  edit entry = @zones.get(name) else fail Mistake.unknown_zone
  if entry.changes.last() is some((previous, _)) and at - previous < min_time_between_changes {
    fail Mistake.change_too_early
  }

  entry.changes.push((at, offset))
}

fn Entries.add_covers(edit self, name: Str, coverage: Coverage) {
  edit entry = @zones.get(name) else fail Mistake.unknown_zone
  if entry.covers is not none { fail Mistake.repeated_covers }
  entry.covers = coverage
}

fn Entries.add_abbreviation(edit self, name: [u8], offset: Duration) {
  has_form = 2 <= name.size <= 5 and name.all(letter => letter is 'A'..='Z')
  if not has_form or name is "AM" | "PM" | "UTC" | "GMT" { fail Mistake.bad_abbreviation }
  if @abbreviations.has(name) { fail Mistake.repeated_abbreviation }
  if @hosts.has(host_key(name)) { fail Mistake.shared_name }
  @abbreviations[name] = offset
}

fn Entries.add_host(edit self, name: Str, zone_name: Str, error: Duration) {
  key = host_key(name)
  if @hosts.has(key) { fail Mistake.repeated_host }
  if @abbreviations.has(key.upper_ascii()) { fail Mistake.shared_name }
  if not @zones.has(zone_name) { fail Mistake.unknown_zone }
  @hosts[key] = HostEntry { zone_name, error }
}

fn parse_offset(text: Str) -> Duration { offsets.parse(text) else fail Mistake.bad_offset }

fn parse_time(text: Str) -> Moment {
  if text.has('.') { fail Mistake.bad_time }
  time.parse(text) else fail Mistake.bad_time
}

fn parse_coverage(first_text: Str, last_text: Str) -> Coverage {
  (first, last) = (parse_year(first_text), parse_year(last_text))
  if first > last { fail Mistake.bad_years }
  Coverage { first, last }
}

fn parse_year(text: Str) -> time.Year {
  number = text.parse_digits(10) else fail Mistake.bad_years
  time.Year.of(number) else fail Mistake.bad_years
}

fn parse_error(text: Str) -> Duration {
  amount = time.parse_duration(text) else fail Mistake.bad_error
  if amount < 0s or amount.round_down(1s) != amount { fail Mistake.bad_error }
  amount
}

fn ZoneEntry.build(self) -> Zone {
  Zone.from_changes(zone_offset(@first), @changes.map(((at, offset)) => (at, zone_offset(offset))))
}

fn ZoneEntry.coverage(self) -> Coverage {
  if @covers is some(given) { return given }
  (some((first, _)), some((last, _))) = (@changes.first(), @changes.last())
    else return Coverage { first: 0, last: 9999 }

  Coverage { first: time.date(first).year, last: time.date(last).year }
}

fn zone_offset(offset: Duration) -> zone.Offset {
  zone.Offset { seconds: offset.seconds(), name: "" }
}

// Says that these are the first and the last true times at which this clock shows `wall`.
pub spec fn HostClock.shows_between(self, wall: LocalTime, first: Moment, last: Moment) -> Bool {
  opaque

  (any at: Moment { @zone.shows(at, wall) and at - @error == first })
    and (any at: Moment { @zone.shows(at, wall) and at - @error == last })
    and every at: Moment {
      if @zone.shows(at, wall) { first <= at - @error <= last }
    }
}

// Returns the true time or times at which this clock shows `wall`. A wrong clock goes into and out
// of daylight saving by its own idea of the time, so the error is corrected last.
pub fn HostClock.true_time(self, wall: LocalTime) -> LocalResult {
  claim if 0 < wall.date.year < 9999 {
    match result {
      :unique(moment) => @shows_between(wall, moment, moment)
      :ambiguous(first, second) => @shows_between(wall, first, second)
      :skipped(..) => every at: Moment { not @zone.shows(at, wall) }
    }
  }

  match @zone.to_moment(wall) {
    :unique(moment) => :unique(moment - @error)
    :ambiguous(first, second) => :ambiguous(first - @error, second - @error)
    :skipped(earlier, later) => :skipped(earlier - @error, later - @error)
  }
}

// Every spelling of a host's name has the same key, in the table, in a log or in an option.
pub fn host_key(name: [u8]) -> List<u8> { (name.strip_suffix(":") else name).lower_ascii() }

// Returns the key of the host that a line's word names. It's empty for a word such as "[error]",
// unless that's listed.
pub fn Table.host_named(self, word: [u8]) -> List<u8> {
  key = host_key(word)
  if key is ['a'..='z' | '0'..='9', ..] or @lists(key) { key } else { [] }
}

// `name` is a key.
pub fn Table.clock_of(self, name: [u8]) -> Frozen<HostClock>? {
  if name.is_empty() { return none }
  @hosts.get(name) else @hosts.get(any_host.bytes)
}

// Says whether the host has an entry of its own.
pub fn Table.lists(self, name: [u8]) -> Bool { name != any_host.bytes and @hosts.has(name) }

// Finds a zone of the table by its name, or makes one from a fixed offset such as +01:00.
pub fn Table.zone_named(self, name: Str) -> Frozen<Zone>? {
  if @zones.get(name) is some(found) { return found }
  Frozen.of(ZoneEntry { first: try offsets.parse(name) }.build())
}

// These tests make up a world of zones and clocks and what happened in it, write the log that its
// hosts would have written, and work out the whole output from the truth. They share no rule with
// the code.
import time
import zone
import ./filter_helpers { filtered, moment, settings_for }

table Base | offset: Duration {
  eastern  | -5h
  nepal    | 5h + 45m
  azores   | 0s
  norfolk  | 11h + 30m
}

table Shift   | by: Duration {
  hour_back   | -1h
  half_back   | -30m
  two_back    | -2h
  minute_back | -1m
  long_back   | -(18h + 30m)
  hour_on     | 1h
  half_on     | 30m
}

// What the clocks show as they're about to change. Most of these repeat a part of two dates.
table Wall      | shows: Str {
  night         | "2026-11-01T02:00:00Z"
  midnight      | "2026-11-01T00:00:00Z"
  past_midnight | "2026-11-01T00:15:00Z"
  past_new_year | "2027-01-01T00:15:00Z"
  old_year      | "2026-12-31T23:45:00Z"
  past_leap_day | "2028-03-01T00:00:30Z"
}

// A zone whose clocks move by `shift`, and move back six days later.
data Rules { base: Base, shift: Shift, wall: Wall }

fn Rules.change(self) -> Moment { moment(@wall.shows) - @base.offset }

fn Rules.offset(self, at: Moment) -> Duration {
  if @change() <= at < @change() + 144h { @base.offset + @shift.by } else { @base.offset }
}

// Returns the mark for a local time in a year that's before both changes or after them.
fn Rules.coverage_mark(self, shown: Moment) -> Str {
  (first, last) = (time.date(@change()).year, time.date(@change() + 144h).year)
  if first <= time.date(shown).year <= last { "" } else { "?outside-table" }
}

fn offset_text(offset: Duration) -> Text {
  minutes = (offset / 1m).abs()
  "{if offset < 0s { "-" } else { "+" }}{(minutes / 60).zero_pad(2)}:{(minutes % 60).zero_pad(2)}"
}

fn iso(at: Moment) -> Text { zone.format("%Y-%m-%dT%H:%M:%S", at) }

fn Rules.entries(self, name: Str) -> Text {
  var text = "zone {name} {offset_text(@base.offset)}\n"
  for at in [@change(), @change() + 144h] {
    text.add("change {name} {iso(at)}Z {offset_text(@offset(at))}\n")
  }

  text
}

table Error | ahead: Duration | entry: Str {
  right     | 0s              | ""
  slow      | -2m             | "slow 2m"
  fast      | 90s             | "fast 90s"
  very_slow | -(36h + 1s)     | "slow 36h1s"
}

table Jitter | most: Duration {
  usual      | 5m
  nothing    | 0s
  second     | 1s
  fractional | 1500ms
  long       | 40m
}

table Output | option: Str {
  utc        | "UTC"
  near       | "near"
  far        | "far"
  fixed      | "-03:30"
}

// `exact` and `wrong` are in the near zone, and only `wrong` has the error.
type Host = exact | wrong | distant

data World { near: Rules, far_base: Base, error: Error, jitter: Jitter, output: Output }

fn World.far(self) -> Rules { Rules { ..@near, base: @far_base } }

fn World.rules(self, host: Host) -> Rules {
  if host is :distant { @far() } else { @near }
}

fn World.ahead(self, host: Host) -> Duration {
  if host is :wrong { @error.ahead } else { 0s }
}

// Returns what the host's clock showed, as though that were in UTC.
fn World.shown(self, host: Host, truth: Moment) -> Moment {
  on_clock = truth + @ahead(host)
  on_clock + @rules(host).offset(on_clock)
}

// Returns a time in the output's zone, with the fraction after its seconds.
fn World.rewritten(self, truth: Moment, fraction: Str) -> Text {
  offset = match @output {
    :utc => 0s
    :near => @near.offset(truth)
    :far => @far().offset(truth)
    :fixed => -210m
  }

  "{iso(truth + offset)}{fraction}{if offset == 0s { "Z" } else { offset_text(offset) }}"
}

table Style | pattern: Str {
  syslog    | "%b %e %H:%M:%S"
  local     | "%Y-%m-%d %H:%M:%S"
  zoned     | "%Y-%m-%dT%H:%M:%S"
}

// `moment` is when it was really written.
data Entry { host: Host, moment: Moment, style: Style }
type Written = timed(Entry) | untimed(Text)

fn Entry.whole_second(self) -> Moment { @moment.round_down(1s) }

fn Entry.fraction(self) -> Text {
  millis = (@moment - @whole_second()).ms()
  if millis == 0 { "" } else { ".{millis.zero_pad(3)}" }
}

fn World.line(self, written: Written) -> Text {
  entry = match written {
    :timed(timed) => timed
    :untimed(text) => return text
  }

  shown = @shown(entry.host, entry.whole_second())
  offset = shown - (entry.whole_second() + @ahead(entry.host))
  suffix = if entry.style is :zoned { offset_text(offset) } else { "" }
  "{zone.format(entry.style.pattern, shown)}{entry.fraction()}{suffix} {entry.host.name} x\n"
}

// Returns the entry's line with this time and mark, and then the mark for its year if it needs one.
fn World.line_out(self, entry: Entry, at: Moment, mark: Str) -> Text {
  shown = @shown(entry.host, entry.whole_second())
  last_mark = if entry.style is :zoned { "" } else { @rules(entry.host).coverage_mark(shown) }
  "{@rewritten(at, entry.fraction())}{mark}{last_mark} {entry.host.name} x\n"
}

// Returns each second at which the host would have written the same timestamp, earliest first.
fn World.readings(self, entry: Entry) -> List<Moment> {
  truth = entry.whole_second()
  if entry.style is :zoned { return [truth] }
  step = @near.shift.by.abs()
  shown = @shown(entry.host, truth)
  [truth - step, truth, truth + step].filter(other => @shown(entry.host, other) == shown)
}

// Reads a host's lines as early as their order allows, or as late.
fn extreme_readings(lines: [List<Moment>], jitter: Duration, is_late: Bool) -> List<Moment> {
  var chosen = List<Moment>()
  for readings in if is_late { lines.reversed() } else { copy lines } {
    fitting = readings.filter(at => chosen.all(other => {
      if is_late { at - jitter <= other } else { other - jitter <= at }
    }))

    extreme = if is_late { fitting.max() } else { fitting.min() }
    chosen.push(extreme else panic("the true reading always fits"))
  }

  if is_late { chosen.reversed() } else { chosen }
}

// Returns what a line should become, given the readings of its host's lines, as far as the filter
// may look. It's the one at `place` among them.
fn World.wanted(self, entry: Entry, own: [List<Moment>], place: Int) -> Text {
  // Lines that are 1.5s apart can show seconds that are 2 apart.
  jitter = @jitter.most.round_up(1s)
  is_settled =
    extreme_readings(own, jitter, false)[place] == extreme_readings(own, jitter, true)[place]
  (at, mark) = if is_settled { (entry.whole_second(), "") } else { (own[place][0], "?ambiguous") }
  @line_out(entry, at, mark)
}

fn World.filtered(self, log: [Written], lookahead: Size, first_year: Int?) -> List<Text> {
  hosts = "host exact near\nhost wrong near {@error.entry}\nhost distant far\n"
  given = settings_for(
    @near.entries("near") + @far().entries("far") + hosts,
    to: @output.option,
    first_year: first_year,
    lookahead: lookahead,
    jitter: @jitter.most,
    today: "2032-06-01",
  )
  filtered(log.map(written => @line(written)), given)
}

fn timed(written: Written) -> Entry? {
  if written is :timed(entry) { entry } else { none }
}

// The user gives the year of the first timestamp, so no line waits for its year.
fn World.expect_exact_output(self, log: [Written], lookahead: Size) {
  first = log.filter_map(timed).first() else return
  output = @filtered(log, lookahead, time.date(@shown(first.host, first.moment)).year)
  expect output.size == log.size

  readings = log.map(written => timed(written).map(entry => (entry.host, @readings(entry))))
  for index, written in log {
    entry = timed(written) else {
      expect output[index] == @line(written)
      continue
    }

    place = log[..index].count(other => timed(other)?.host == entry.host)
    seen = readings.first_items(index + 1 + lookahead).filter_map(line => line)
    own = seen.filter(((host, _)) => host == entry.host).map(((_, moments)) => moments)
    expect output[index] == @wanted(entry, own, place)
  }
}

// Each is a number of eighths of the shift, so that most lines fall in or near the repeated time.
table Gap | eighths: Int | and_then: Duration {
  small   | 1            | 0s
  nothing | 0            | 0s
  instant | 0            | 300ms
  second  | 0            | 1s
  half    | 4            | 0s
  almost  | 8            | -1s
  whole   | 8            | 0s
  days    | 0            | 72h
}

// A line that `is_late` was written as much before the latest one as the jitter allows.
data Step { host: Host, gap: Gap, is_late: Bool, style: Style }
type Event = write(Step) | write_twice(Step) | trace
type Events = List<Event> where it.size <= 40
type Start = Int where 0 <= it <= 12

// The log begins `start` eighths of the shift before the clock of the host `first` changes.
fn World.history(self, first: Host, start: Start, events: Events) -> List<Written> {
  eighth = @near.shift.by.abs() / 8
  var now = @rules(first).change() - @ahead(first) - eighth * start, log = List<Written>()
  for event in events {
    (step, times) = match event {
      :write(step) => (step, 1)
      :write_twice(step) => (step, 2)
      :trace => {
        log.push(:untimed("    at line {log.size}\n"))
        continue
      }
    }

    for _ in 0..times {
      now += eighth * step.gap.eighths + step.gap.and_then
      truth = if step.is_late { now - @jitter.most } else { now }
      log.push(:timed(Entry { host: step.host, moment: truth, style: step.style }))
    }
  }

  log
}

test "a time is right, and is marked exactly when its host's lines allow two readings" (
  world: World,
  first: Host,
  start: Start,
  events: Events,
  lookahead: u8,
) {
  world.expect_exact_output(world.history(first, start, events), Int(lookahead))
}

test "with no --year, a line is marked unless a line with a year comes in time" (
  world: World,
  first: Host,
  start: Start,
  events: Events,
  lookahead: u8,
) {
  log = world.history(first, start, events)
  output = world.filtered(log, Int(lookahead), none)
  expect output.size == log.size

  first_with_year = log.find_where(written => timed(written)?.style is some(:local | :zoned))
  for index, written in log {
    entry = timed(written) else {
      expect output[index] == world.line(written)
      continue
    }

    has_evidence = first_with_year is some(at) and at - index <= lookahead
    expect output[index].contains("?year") == not has_evidence
    expect output[index].ends_with(" {entry.host.name} x\n")
    if not has_evidence { continue }

    readings = world.readings(entry)
    is_marked = readings.size == 2 and output[index].contains("?ambiguous")
    (at, mark) = if is_marked { (readings[0], "?ambiguous") } else { (entry.whole_second(), "") }
    expect output[index] == world.line_out(entry, at, mark)
  }
}

// Generated histories seldom stay near a change for long, so these go steadily through each kind.
test "two hosts and a stack trace, through every kind of change" {
  near = Rules { base: :eastern, shift: each(Shift.all), wall: each(Wall.all) }
  (error, jitter, output) =
    each((Error.slow, Jitter.second, Output.near), (Error.fast, Jitter.usual, Output.fixed))
  world = World { near, far_base: :nepal, error, jitter, output }
  round: [Event; 3] = [
    :write(Step { host: :exact, gap: :small, is_late: false, style: :syslog }),
    :trace,
    :write(Step { host: :wrong, gap: :small, is_late: true, style: :syslog }),
  ]
  log = world.history(:exact, 12, List.filled_by(39, i => round[i % 3]))
  for lookahead in [4, 100] { world.expect_exact_output(log, lookahead) }
}

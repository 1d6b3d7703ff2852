// Works out what one line's timestamp means, in three steps: what to ask about its year, which
// moments it can stand for, and how to rewrite it. Between those, filter.stet asks the other lines.
import time { Date }
import zone { LocalTime, Zone }
import ./clocks { HostClock, Table, host_key }
import ./dating { YearlessDate }
import ./hours { Placing, Source, Verdict }
import ./lines { Doubt, Line, Rewrite, ZonedTime }
import ./progress { Readings }
import ./settings { Settings }
import ./stamps { Day, Stamp }
import ./years { Answer, Question }

// The clock of the host that wrote a line, if the table has one.
pub type KnownClock = Frozen<HostClock>?

fn error_of(clock: KnownClock) -> Duration { clock?.error else 0s }

fn host_of(line: Line, stamp: Stamp, settings: Settings) -> List<u8> {
  settings.only_host else settings.clocks.host_named(stamps.word_after(line.text, stamp))
}

// Says whether the timestamp's unread ending is one, and not its host's name. A word such as
// "PM-05" is only sure to be a host's name if the table lists it.
fn is_unread(line: Line, stamp: Stamp, clocks: Table) -> Bool {
  match stamp.unread {
    none => false
    some(:attached) => true
    some(:loose | :joined) => not clocks.lists(host_key(stamps.word_after(line.text, stamp)))
  }
}

// Says that the question has the line's own date and host, if the line has a date that can exist.
pub spec fn is_about(question: Question?, line: Line, settings: Settings) -> Bool {
  opaque

  stamp = line.stamp else return question is none
  asked = question else return not stamp.can_exist()
  stamp.can_exist()
    and stamp.day == Day { year: asked.year, month: asked.date.month, day: asked.date.day }
    and asked.host == host_of(line, stamp, settings)
}

// Says that it's the clock of the line's own host, if the line has a time that can exist.
pub spec fn is_clock_of(clock: KnownClock, line: Line, settings: Settings) -> Bool {
  opaque

  if line.stamp is some(stamp) and stamp.can_exist() {
    identical(clock, settings.clocks.clock_of(host_of(line, stamp, settings)))
  }
}

// Finds who wrote a line. Returns that host's clock, and what to ask about the line's year. There's
// neither if it has no timestamp, or one that no year would make usable. A time that can't be
// converted still shows how far the log has got.
pub fn identify(line: Line, settings: Settings) -> (KnownClock, Question?) {
  claim is_clock_of(result.0, line, settings) and is_about(result.1, line, settings)

  stamp = line.stamp else return (none, none)
  if not stamp.can_exist() { return (none, none) }
  host = host_of(line, stamp, settings)
  clock = settings.clocks.clock_of(host)
  Day { year, month, day } = stamp.day
  date = YearlessDate { month, day, days_ahead: error_of(clock) / 24h }
  (clock, Question { host, date, year })
}

// Says that a guess stays one, and that a listed host's time comes with that host and all its
// readings. The only other time that has no doubt is an unlisted host's with an offset. A timestamp
// that gets no time has a mark which is true of it.
pub spec fn describes(placing: Placing, line: Line, answer: Answer, settings: Settings) -> Bool {
  opaque

  stamp = line.stamp else return placing is :decided(Verdict { moment: none, .. })
  host = host_of(line, stamp, settings)
  clock = settings.clocks.clock_of(host)
  if placing is :decided(Verdict { moment: none, doubt, is_year_guessed }) {
    return match doubt {
      some(:invalid) => not stamp.can_exist()
      some(:unknown_host) => clock is none and stamp.offset is none
      some(:unread) => is_unread(line, stamp, settings.clocks)
      none => answer.date is none and is_year_guessed
      else => false
    }
  }

  (some(date), some(time_of_day)) = (answer.date, stamp.clock.time_of_day()) else return false
  if not stamp.can_exist() { return false }
  if stamp.unread == :attached or is_unread(line, stamp, settings.clocks) { return false }
  wall = LocalTime { date, time: time_of_day }
  match placing {
    :decided(verdict) => verdict.is_year_guessed == answer.is_guess() and match stamp.offset {
      some(offset) => clock is none and verdict.moment == date.at(time_of_day) - offset
      none => verdict.doubt == :skipped
        and clock is some(known)
        and (date.year is 0 | 9999 or every at: Moment { not known.zone.shows(at, wall) })
    }
    :timed(source, Readings { first, second }) => source
        == Source { host, is_year_guessed: answer.is_guess() }
      and clock is some(known)
      and match stamp.offset {
        some(offset) => first == second and first == date.at(time_of_day) - offset - known.error
        none => date.year is 0 | 9999 or known.shows_between(wall, first, second)
      }
  }
}

// Works out the moments that a line's timestamp can stand for.
pub inline fn place(
  line: Line,
  clock: KnownClock,
  take question: Question?,
  answer: Answer,
  settings: Settings,
) -> Placing {
  proved require is_clock_of(clock, line, settings) and is_about(question, line, settings)
  claim describes(result, line, answer, settings)

  undecided = Verdict { moment: none, is_year_guessed: answer.is_guess() }
  stamp = line.stamp else return :decided(undecided)
  Question { host, .. } = take question else return left_as_it_was(:invalid)
  is_unknown = clock is none and stamp.offset is none
  if is_unread(line, stamp, settings.clocks) {
    // With no host to go by, a loose word such as "PDT" may be the name of an unlisted one.
    return left_as_it_was(
      if is_unknown and stamp.unread == :loose { :unknown_host } else { :unread }
    )
  }

  if is_unknown { return left_as_it_was(:unknown_host) }

  // This is February 29, with no leap year to put it in.
  date = answer.date else return :decided(Verdict { moment: none, is_year_guessed: true })
  time_of_day = stamp.clock.time_of_day() else panic("the time can exist")
  source = Source { host, is_year_guessed: answer.is_guess() }
  if stamp.offset is some(offset) {
    moment = date.at(time_of_day) - offset - error_of(clock)
    if clock is none { return :decided(Verdict { ..undecided, moment }) }
    return :timed(source, Readings { first: moment, second: moment })
  }

  known = clock else panic("a local time is only dated if its host is known")
  match known.true_time(LocalTime { date, time: time_of_day }) {
    :unique(moment) => :timed(source, Readings { first: moment, second: moment })
    :ambiguous(first, second) => :timed(source, Readings { first, second })
    :skipped(_, by_old_offset) =>
      :decided(Verdict { ..undecided, moment: by_old_offset, doubt: :skipped })
  }
}

fn left_as_it_was(doubt: Doubt) -> Placing { :decided(Verdict { moment: none, doubt }) }

// Says that the rewrite shows the verdict's moment with all of its marks, or else shows no time.
pub spec fn conveys(rewrite: Rewrite, line: Line, verdict: Verdict, output_zone: Zone) -> Bool {
  has_marks = rewrite.is_year_guessed == verdict.is_year_guessed and rewrite.doubt == verdict.doubt
  moment = verdict.moment else return rewrite.shown is none and has_marks
  may_not_exist = is_beyond_calendar(moment, output_zone) or line.stamp?.clock.second == 60
  shown = rewrite.shown else return rewrite.doubt == :invalid and may_not_exist
  has_marks and is_local_time(shown, moment, output_zone)
}

spec fn is_beyond_calendar(moment: Moment, rules: Zone) -> Bool {
  not (time.min_millis <= moment.ms() + 1000 * rules.offset_at(moment).seconds <= time.max_millis)
}

spec fn is_local_time(shown: ZonedTime, moment: Moment, rules: Zone) -> Bool {
  offset = rules.offset_at(moment).seconds
  shown.offset_minutes == offset / 60
    and shown.wall.date.at(shown.wall.time).ms() == moment.ms() + 1000 * offset
}

// Says that the line has a local time, and that its date is in a year which its zone doesn't cover.
pub spec fn is_uncovered(line: Line, date: Date?, settings: Settings) -> Bool {
  line.stamp is some(stamp)
    and stamp.offset is none
    and settings.clocks.clock_of(host_of(line, stamp, settings)) is some(clock)
    and date is some(written)
    and (written.year < clock.coverage.first or written.year > clock.coverage.last)
}

// `date` is the one that the host wrote, with its year.
pub fn rewrite_for(
  line: Line,
  clock: KnownClock,
  date: Date?,
  verdict: Verdict,
  settings: Settings,
) -> Rewrite {
  proved require is_clock_of(clock, line, settings)
  proved require if verdict.moment is not none and line.stamp is some(stamp) { stamp.can_exist() }
  claim conveys(result, line, verdict, settings.output_zone)
  claim result.is_outside_table == (result.shown is not none and is_uncovered(line, date, settings))
  claim if result.shown?.is_leap_second == true { line.stamp?.clock.second == 60 }
  claim if result.shown is not none { result.min_digits == settings.min_digits }

  Verdict { is_year_guessed, doubt, .. } = verdict
  moment = verdict.moment else return Rewrite { shown: none, is_year_guessed, doubt }
  invalid = Rewrite { shown: none, doubt: :invalid }
  is_60th_second = line.stamp is some(stamp) and stamp.clock.is_leap_second()
  if is_60th_second and not is_last_second_of_month(moment + error_of(clock)) { return invalid }

  // A clock's error moves a leap second to a minute that had none.
  keeps_leap_second = is_60th_second and error_of(clock) == 0s
  shown = in_zone(moment, settings.output_zone, keeps_leap_second) else return invalid
  Rewrite {
    shown,
    min_digits: settings.min_digits,
    is_year_guessed,
    doubt,
    is_outside_table: is_outside_table(line, clock, date),
  }
}

fn is_outside_table(line: Line, clock: KnownClock, date: Date?) -> Bool {
  (some(stamp), some(written)) = (line.stamp, date) else return false
  coverage = clock?.coverage else return false
  stamp.offset is none and not (coverage.first <= written.year <= coverage.last)
}

// A leap second can only follow the last second of a month in UTC, as the host's clock has it.
fn is_last_second_of_month(on_clock: Moment) -> Bool {
  date = time.date(on_clock)
  date.day == time.days_in_month(date.year, date.month)
    and on_clock - on_clock.round_down(24h) == 24h - 1s
}

// Returns none if the year there wouldn't have four digits.
fn in_zone(moment: Moment, rules: Zone, is_leap_second: Bool) -> ZonedTime? {
  offset_seconds = rules.offset_at(moment).seconds
  shifted = moment + 1s * offset_seconds
  if not (time.min_millis <= shifted.ms() <= time.max_millis) { return none }
  wall = LocalTime { date: time.date(shifted), time: time.time_of_day(shifted) }
  ZonedTime { wall, is_leap_second, offset_minutes: offset_seconds / 60 }
}

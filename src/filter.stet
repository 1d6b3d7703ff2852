// Takes lines in, and gives them back in the same order once their times are decided.
part proofs/filter

import time { Date }
import zone { LocalTime, Zone }
import ./clocks { Table, host_key }
import ./dating { YearlessDate }
import ./hours { Hours, Placing, Source, Verdict }
import ./instants { Instant }
import ./lines { Doubt, Line, Rewrite, ZonedTime }
import ./progress { Jitter, Readings }
import ./stamps { Day, Stamp }
import ./waiting { Patience }
import ./years { Answer, Dated, Hints, Question, Record, Years }

pub data Settings {
  clocks: Table,
  output_zone: Frozen<Zone>,
  min_digits: Size = 0,         // after the point, in a time that's converted
  only_host: List<u8>? = none,  // as its key
  patience: Patience,
  jitter: Jitter,
  hints: Hints,
}

// A line that has gone out, and how it was changed.
pub data Sent { line: Line, rewrite: Rewrite }

pub spec fn Sent.text(self) -> [u8] { @line.with_rewrite(@rewrite) }

pub fn Sent.rewritten(self) -> List<u8> {
  claim result == @text()

  @line.rewritten(@rewrite)
}

// Returns the time that the rewritten timestamp stands for, or none if no time was converted.
pub fn Sent.instant(self) -> Instant? {
  ZonedTime { wall, is_leap_second, offset_minutes } = try @rewrite.shown
  fraction = (try @line.stamp).fraction
  second = wall.date.at(wall.time) - 1m * offset_minutes
  Instant(second, is_leap_second, @line.text[fraction.start..fraction.end])
}

// A line passes through `years` and then `hours`, since only its year says whether its hour was
// repeated. So `hours` has an item for each of the oldest lines, and `years` for each of the rest.
// `dates` has what `years` gave for the lines that are in `hours`.
pub type Filter {
  settings: Settings,
  lines: Deque<Line> = Deque(),
  years: Years,
  hours: Hours,
  dates: Deque<Date?> = Deque(),
  // The time that has been spent waiting, and what that came to as each line arrived. Time beyond
  // what `time_left` asked for is left out, since the filter can't act until it's called.
  waited: Duration = 0s,
  arrivals: Deque<Duration> = Deque(),
  // Every line so far, the dates that `years` has given, and the lines that have gone out.
  pub readonly taken: ProofOnly<List<Line>> = proof_only([]),
  answers: ProofOnly<List<Answer>> = proof_only([]),
  pub readonly sent: ProofOnly<List<Sent>> = proof_only([]),
}
  // Each line has either gone out, once and in its turn, or is still held.
  claim @taken == @sent.map(each => each.line) + @lines.into_list()
  // No abbreviation is taken out of a line unless the table lists it.
  claim every line in @taken { line.names_only(@settings.clocks.abbreviations) }
  // Each stage has been told the truth about each line.
  claim are_asked(@years.record, @taken, @settings)
  claim are_honest(@answers, @years.record) and @answers.size == @years.queue.oldest
  claim are_placed(@hours.history, @taken, @answers, @settings)
  claim @hours.jitter == @settings.jitter.round_up(1s) and @hours.queue.oldest == @sent.size
  claim @lines.size == @hours.size() + @years.queue.size()
  claim @dates.size == @hours.size() and are_kept(@dates, @answers)
  // Both stages wait as the settings say, until the input ends.
  claim @years.queue.patience == @hours.queue.patience
  claim @years.queue.patience == @settings.patience or @is_closed()
  claim @years.queue.patience.time == @settings.patience.time
  // No line is held for longer than twice the wait.
  claim @arrivals.size == @lines.size and every at in 0..@lines.size {
    @waited.micros() - @arrivals[at].micros() + @micros_left(at)
      <= 2 * @settings.patience.time.micros()
  }
  claim every at in 0..@arrivals.size {
    0s <= @arrivals[at] <= @waited
      and every earlier in 0..at { @arrivals[earlier] <= @arrivals[at] }
  }
  claim @waited >= 0s

// How many more microseconds the line at a position may be held by its deadlines.
spec fn Filter.micros_left(self, at: Int) -> Int {
  claim result >= 0

  if at < @hours.size() { return @hours.queue.micros_left(at) }
  @years.queue.micros_left(at - @hours.size()) + @settings.patience.time.micros()
}

// Says that no line may wait. With no lookahead, that's so from the start.
pub spec fn Filter.is_closed(self) -> Bool { @years.queue.patience.lines == 0 }

// Says that the lines which are left number at most twice the lookahead, and aren't overdue.
pub spec fn Filter.is_within_limits(self) -> Bool {
  if @lines.size == 0 { return @time_left() is none }
  not @is_closed()
    and @lines.size <= 2 * @settings.patience.lines
    and @time_left() is some(left)
    and 0s < left <= @settings.patience.time
}

pub fn Filter.new(take settings: Settings) -> Filter {
  years = Years.new(settings.patience, settings.hints)
  hours = Hours.new(settings.patience, settings.jitter)
  Filter { settings, years, hours }
}

pub fn Filter.add(edit self, take text: List<u8>) {
  // The line goes behind those that are waiting.
  claim @taken.size == old @taken.size + 1 and @taken == old @taken + [@taken[old @taken.size]]
  claim @taken[old @taken.size].text == old text and @sent == old @sent
  claim @is_closed() == (old self).is_closed()

  line = Line.new(text, @settings.clocks.abbreviations)
  @years.add(year_question(line, @settings))
  @taken = proof_only(@taken + [line])
  @lines.push_back(line)
  @arrivals.push_back(@waited)
}

// Returns the oldest line and its rewrite, if it's ready to go out.
pub fn Filter.next(edit self) -> Sent? {
  // Only the oldest line leaves, and only by being returned.
  claim @taken == old @taken and match result {
    some(ready) => @sent == old @sent + [ready]
    none => @sent == old @sent
  }

  // It keeps its doubts, unless its own host's lines settled them.
  claim if result is not none {
    number = old @sent.size
    any verdict: Verdict {
      hours.is_fair(verdict, number, @hours.history, @hours.jitter)
        and conveys(@sent[number].rewrite, @sent[number].line, verdict, @settings.output_zone)
    }
  }

  // A time whose year isn't sure is never shown without a mark.
  claim if result is not none {
    number = old @sent.size
    Rewrite { shown, is_year_guessed, .. } = @sent[number].rewrite
    if shown is not none and not is_year_guessed {
      @years.record.asked[number] is some(question)
        and @answers[number].date is some(date)
        and @years.record.sure.has(Dated { question, date })
    }
  }

  // A local time is marked if its zone doesn't cover its year, and no other timestamp is.
  claim if result is not none {
    number = old @sent.size
    Sent { line, rewrite } = @sent[number]
    rewrite.is_outside_table
      == (rewrite.shown is not none and is_uncovered(line, @answers[number].date, @settings))
  }

  // A timestamp that ends inside a word or a number is never replaced.
  claim if result is some(ready) and ready.line.stamp?.unread == :attached {
    ready.rewrite.shown is none
  }

  // Every time that's shown gets the digits that were asked for.
  claim if result is some(ready) and ready.rewrite.shown is not none {
    ready.rewrite.min_digits == @settings.min_digits
  }

  // It only says that no line is ready if none has to go out yet.
  claim if result is none { @is_within_limits() }
  claim @is_closed() == (old self).is_closed()

  if @lines.is_empty() { return none }
  while @years.next() is some(answer) {
    invariant are_honest(@answers, @years.record) and @answers.size == @years.queue.oldest
    invariant are_placed(@hours.history, @taken, @answers, @settings)
    invariant @hours.jitter == (old @hours).jitter and @hours.queue.oldest == @sent.size
    invariant @lines.size == @hours.size() + @years.queue.size()
    invariant @dates.size == @hours.size() and are_kept(@dates, @answers)
    invariant @hours.queue.patience == @years.queue.patience
    invariant every at in 0..@lines.size { @micros_left(at) <= (old self).micros_left(at) }

    @answers = proof_only(@answers + [answer])
    @hours.add(place(@lines[@hours.size()], answer, @settings))
    @dates.push_back(answer.date)
  }

  verdict = try @hours.next(has_more_time: @awaits_years())
  line = @lines.pop_front() else panic("each verdict has a line")
  date = @dates.pop_front() else panic("each verdict has a date")
  @arrivals.pop_front()
  prove every at in 0..@lines.size { @arrivals[at] == (old @arrivals)[at + 1] }
  prove every at in 0..@lines.size { @micros_left(at) <= (old self).micros_left(at + 1) }
  rewrite = rewrite_for(line, date, verdict, @settings)
  ready = Sent { line, rewrite }
  @sent = proof_only(@sent + [ready])
  ready
}

// Counts time against the lines that are waiting.
pub fn Filter.pass_time(edit self, elapsed: Duration) {
  claim if (old self).time_left() is some(left) and left > 0s {
    @waited == old @waited + min(elapsed, left)
  }

  @waited += min(elapsed, max(@time_left() else 0s, 0s))
  @years.pass_time(elapsed)
  @hours.pass_time(elapsed)
}

// Returns how soon `next` should be tried again if no line comes, or none if no line is waiting.
pub fn Filter.time_left(self) -> Duration? {
  if @awaits_years() { return @years.time_left() }
  [@years.time_left(), @hours.time_left()].filter_map(left => left).min()
}

// Says whether the next line to leave `years` came within the wait of the oldest line, which is
// just when it will leave within twice that. It may be evidence, so `hours` has to wait for it.
fn Filter.awaits_years(self) -> Bool {
  left = @years.time_left() else return false
  wait = @settings.patience.time
  @waited - @arrivals[0] - wait <= wait - left
}

// Says that the input has ended, so that `next` returns all the lines that are left.
pub fn Filter.close(edit self) {
  claim @is_closed()

  @years.close()
  @hours.close()
}

fn host_of(line: Line, stamp: Stamp, settings: Settings) -> List<u8> {
  settings.only_host else settings.clocks.host_named(stamps.word_after(line.text, stamp))
}

// Says whether the timestamp's unread ending is one, and not its host's name. A word such as
// "PM-05" is only sure to be a host's name if the table lists it.
fn is_unread(line: Line, stamp: Stamp, clocks: Table) -> Bool {
  match stamp.unread {
    none => false
    some(:attached) => true
    some(:loose | :joined) => not clocks.lists(host_key(stamps.word_after(line.text, stamp)))
  }
}

// Says that the question has the line's own date and host.
spec fn is_about(question: Question, line: Line, settings: Settings) -> Bool {
  opaque

  stamp = line.stamp else return false
  stamp.day == Day { year: question.year, month: question.date.month, day: question.date.day }
    and question.host == host_of(line, stamp, settings)
}

// Returns none for a line that has no timestamp, or one that no year would make usable. A time that
// can't be converted still shows how far the log has got.
fn year_question(line: Line, settings: Settings) -> Question? {
  claim if result is some(question) { is_about(question, line, settings) }

  stamp = try line.stamp
  host = host_of(line, stamp, settings)
  clock = settings.clocks.clock_of(host)
  Day { year, month, day } = stamp.day
  if not stamp.can_exist() { return none }
  Question {
    host,
    date: YearlessDate { month, day, days_ahead: (clock?.error else 0s) / 24h },
    year,
  }
}

// Says that a guess stays one, and that a listed host's time comes with that host and all its
// readings. The only other time that has no doubt is an unlisted host's with an offset. A timestamp
// that gets no time has a mark which is true of it.
spec fn describes(placing: Placing, line: Line, answer: Answer, settings: Settings) -> Bool {
  opaque

  stamp = line.stamp else return placing is :decided(Verdict { moment: none, .. })
  host = host_of(line, stamp, settings)
  clock = settings.clocks.clock_of(host)
  if placing is :decided(Verdict { moment: none, doubt, is_year_guessed }) {
    return match doubt {
      some(:invalid) => not stamp.can_exist()
      some(:unknown_host) => clock is none and stamp.offset is none
      some(:unread) => is_unread(line, stamp, settings.clocks)
      none => answer.date is none and is_year_guessed
      else => false
    }
  }

  (some(date), some(time_of_day)) = (answer.date, stamp.clock.time_of_day()) else return false
  if stamp.unread == :attached or is_unread(line, stamp, settings.clocks) { return false }
  wall = LocalTime { date, time: time_of_day }
  match placing {
    :decided(verdict) => verdict.is_year_guessed == answer.is_guess and match stamp.offset {
      some(offset) => clock is none and verdict.moment == date.at(time_of_day) - offset
      none => verdict.doubt == :skipped
        and clock is some(known)
        and (date.year is 0 | 9999 or every at: Moment { not known.zone.shows(at, wall) })
    }
    :timed(source, Readings { first, second }) => source
        == Source { host, is_year_guessed: answer.is_guess }
      and clock is some(known)
      and match stamp.offset {
        some(offset) => first == second and first == date.at(time_of_day) - offset - known.error
        none => date.year is 0 | 9999 or known.shows_between(wall, first, second)
      }
  }
}

// Works out the moments that a line's timestamp can stand for.
fn place(line: Line, answer: Answer, settings: Settings) -> Placing {
  claim describes(result, line, answer, settings)

  undecided = Verdict { moment: none, is_year_guessed: answer.is_guess }
  stamp = line.stamp else return :decided(undecided)
  source = Source { host: host_of(line, stamp, settings), is_year_guessed: answer.is_guess }
  clock = settings.clocks.clock_of(source.host)
  if not stamp.can_exist() { return left_as_it_was(:invalid) }
  is_unknown = clock is none and stamp.offset is none
  if is_unread(line, stamp, settings.clocks) {
    // With no host to go by, a loose word such as "PDT" may be the name of an unlisted one.
    return left_as_it_was(
      if is_unknown and stamp.unread == :loose { :unknown_host } else { :unread }
    )
  }

  if is_unknown { return left_as_it_was(:unknown_host) }

  // This is February 29, with no leap year to put it in.
  date = answer.date else return :decided(Verdict { moment: none, is_year_guessed: true })
  time_of_day = stamp.clock.time_of_day() else panic("the time can exist")
  if stamp.offset is some(offset) {
    moment = date.at(time_of_day) - offset - (clock?.error else 0s)
    if clock is none { return :decided(Verdict { ..undecided, moment }) }
    return :timed(source, Readings { first: moment, second: moment })
  }

  known = clock else panic("a local time is only dated if its host is known")
  match known.true_time(LocalTime { date, time: time_of_day }) {
    :unique(moment) => :timed(source, Readings { first: moment, second: moment })
    :ambiguous(first, second) => :timed(source, Readings { first, second })
    :skipped(_, by_old_offset) =>
      :decided(Verdict { ..undecided, moment: by_old_offset, doubt: :skipped })
  }
}

fn left_as_it_was(doubt: Doubt) -> Placing { :decided(Verdict { moment: none, doubt }) }

// Says that the rewrite shows the verdict's moment with all of its marks, or else shows no time.
spec fn conveys(rewrite: Rewrite, line: Line, verdict: Verdict, output_zone: Zone) -> Bool {
  has_marks = rewrite.is_year_guessed == verdict.is_year_guessed and rewrite.doubt == verdict.doubt
  moment = verdict.moment else return rewrite.shown is none and has_marks
  may_not_exist = is_beyond_calendar(moment, output_zone) or line.stamp?.clock.second == 60
  shown = rewrite.shown else return rewrite.doubt == :invalid and may_not_exist
  has_marks and is_local_time(shown, moment, output_zone)
}

spec fn is_beyond_calendar(moment: Moment, rules: Zone) -> Bool {
  not (time.min_millis <= moment.ms() + 1000 * rules.offset_at(moment).seconds <= time.max_millis)
}

spec fn is_local_time(shown: ZonedTime, moment: Moment, rules: Zone) -> Bool {
  offset = rules.offset_at(moment).seconds
  shown.offset_minutes == offset / 60
    and shown.wall.date.at(shown.wall.time).ms() == moment.ms() + 1000 * offset
}

// Says that the line has a local time, and that its date is in a year which its zone doesn't cover.
spec fn is_uncovered(line: Line, date: Date?, settings: Settings) -> Bool {
  line.stamp is some(stamp)
    and stamp.offset is none
    and settings.clocks.clock_of(host_of(line, stamp, settings)) is some(clock)
    and date is some(written)
    and (written.year < clock.coverage.first or written.year > clock.coverage.last)
}

// `date` is the one that the host wrote, with its year.
fn rewrite_for(line: Line, date: Date?, verdict: Verdict, settings: Settings) -> Rewrite {
  claim conveys(result, line, verdict, settings.output_zone)
  claim result.is_outside_table == (result.shown is not none and is_uncovered(line, date, settings))
  claim if result.shown?.is_leap_second == true { line.stamp?.clock.second == 60 }
  claim if result.shown is not none { result.min_digits == settings.min_digits }

  Verdict { is_year_guessed, doubt, .. } = verdict
  moment = verdict.moment else return Rewrite { shown: none, is_year_guessed, doubt }
  invalid = Rewrite { shown: none, doubt: :invalid }
  if is_false_leap_second(line, moment, settings) { return invalid }

  // A clock's error moves a leap second to a minute that had none.
  keeps_leap_second = leap_second_error(line, settings) == 0s
  shown = in_zone(moment, settings.output_zone, keeps_leap_second) else return invalid
  Rewrite {
    shown,
    min_digits: settings.min_digits,
    is_year_guessed,
    doubt,
    is_outside_table: is_outside_table(line, date, settings),
  }
}

fn is_outside_table(line: Line, date: Date?, settings: Settings) -> Bool {
  (some(stamp), some(written)) = (line.stamp, date) else return false
  if stamp.offset is not none { return false }
  clock = settings.clocks.clock_of(host_of(line, stamp, settings)) else return false
  not (clock.coverage.first <= written.year <= clock.coverage.last)
}

// Returns its clock's error if the line shows a 60th second.
fn leap_second_error(line: Line, settings: Settings) -> Duration? {
  stamp = try line.stamp
  if not stamp.clock.is_leap_second() { return none }
  settings.clocks.clock_of(host_of(line, stamp, settings))?.error else 0s
}

// A leap second can only follow the last second of a month in UTC, as the host's clock has it.
fn is_false_leap_second(line: Line, moment: Moment, settings: Settings) -> Bool {
  error = leap_second_error(line, settings) else return false
  on_clock = moment + error
  date = time.date(on_clock)
  date.day != time.days_in_month(date.year, date.month)
    or on_clock - on_clock.round_down(24h) != 24h - 1s
}

// Returns none if the year there wouldn't have four digits.
fn in_zone(moment: Moment, rules: Zone, is_leap_second: Bool) -> ZonedTime? {
  offset_seconds = rules.offset_at(moment).seconds
  shifted = moment + 1s * offset_seconds
  if not (time.min_millis <= shifted.ms() <= time.max_millis) { return none }
  wall = LocalTime { date: time.date(shifted), time: time.time_of_day(shifted) }
  ZonedTime { wall, is_leap_second, offset_minutes: offset_seconds / 60 }
}

// Takes lines in, and gives them back in the same order once their times are decided.
part proofs/filter

import time { Date }
import ./conversion { KnownClock, conveys, describes, is_about, is_clock_of, is_uncovered }
import ./hours { Hours, Placing, Verdict }
import ./instants { Instant }
import ./lines { Line, Rewrite, ZonedTime }
import ./settings { Settings }
import ./years { Answer, Dated, Ledger, Years }

// A line that has gone out, and how it was changed.
pub data Sent { line: Line, rewrite: Rewrite }

pub spec fn Sent.text(self) -> [u8] { @line.with_rewrite(@rewrite) }

pub fn Sent.rewritten(self) -> List<u8> {
  claim result == @text()

  @line.rewritten(@rewrite)
}

// Returns the time that the rewritten timestamp stands for, or none if no time was converted.
pub fn Sent.instant(self) -> Instant? {
  ZonedTime { wall, is_leap_second, offset_minutes } = try @rewrite.shown
  fraction = (try @line.stamp).fraction
  second = wall.date.at(wall.time) - 1m * offset_minutes
  Instant(second, is_leap_second, @line.text[fraction.start..fraction.end])
}

// A line that hasn't gone out yet.
data Held {
  line: Line,
  clock: KnownClock,
  date: Date? = none,  // as `years` gave it, once the line has left there
  arrival: Duration,   // what `waited` was when it came
  deadline: Duration,  // what `now` will be when its wait in its present stage is over
}

// A line passes through `years` and then `hours`, since only its year says whether its hour was
// repeated. So `hours` has an item for each of the oldest lines, and `years` for each of the rest.
// The stages only weigh evidence. How long a line waits in each is decided here.
pub type Filter {
  settings: Settings,
  held: Deque<Held> = Deque(),
  years: Years,
  hours: Hours,
  pub readonly is_closed: Bool = false,
  // `now` is all the time that has been spent waiting for input. `waited` leaves out any by which a
  // wait overran `time_left`, since the filter couldn't act then, and so wasn't holding lines up.
  now: Duration = 0s,
  waited: Duration = 0s,
  // Every line so far, the dates that `years` has given, and the lines that have gone out.
  pub readonly taken: ProofOnly<List<Line>> = proof_only([]),
  answers: ProofOnly<List<Answer>> = proof_only([]),
  pub readonly sent: ProofOnly<List<Sent>> = proof_only([]),
}
  // Each line has either gone out, once and in its turn, or is still held.
  claim @taken == @sent.map(each => each.line) + @held.into_list().map(each => each.line)
  // No abbreviation is taken out of a line unless the table lists it.
  claim every line in @taken { line.names_only(@settings.clocks.abbreviations) }
  // Each stage has been told the truth about each line.
  claim are_asked(@years.ledger, @taken, @settings)
  claim are_honest(@answers, @years.ledger) and @answers.size == @years.queue.oldest
  claim are_placed(@hours.history, @taken, @answers, @settings)
  claim @hours.jitter == @settings.jitter.round_up(1s) and @hours.queue.oldest == @sent.size
  claim @held.size == @hours.size() + @years.size()
  claim are_kept(@held, @sent.size, @answers, @settings)
  // No line is held for longer than twice the wait.
  claim every at in 0..@held.size {
    @waited.micros() - @held[at].arrival.micros() + @micros_left(at)
      <= 2 * @settings.patience.time.micros()
  }
  claim are_timed(@held, @hours.size(), @now, @waited, @settings.patience.time)

// How many more microseconds the line at a position may be held by its deadlines.
spec fn Filter.micros_left(self, at: Int) -> Int {
  claim result >= 0

  each = @held.get(at) else return 0
  next_stage = if at < @hours.size() { 0 } else { @settings.patience.time.micros() }
  max(each.deadline.micros() - @now.micros(), 0) + next_stage
}

// Says that the lines which are left number at most twice the lookahead, and aren't overdue.
pub spec fn Filter.is_within_limits(self) -> Bool {
  if @held.size == 0 { return @time_left() is none }
  not @is_closed
    and @held.size <= 2 * @settings.patience.lines
    and @time_left() is some(left)
    and 0s < left <= @settings.patience.time
}

pub fn Filter.new(take settings: Settings) -> Filter {
  years = Years.new(settings.hints)
  hours = Hours.new(settings.jitter)
  Filter { settings, years, hours }
}

pub fn Filter.add(edit self, take text: List<u8>) {
  // The line goes behind those that are waiting.
  claim @taken.size == old @taken.size + 1 and @taken == old @taken + [@taken[old @taken.size]]
  claim @taken[old @taken.size].text == old text and @sent == old @sent
  claim @is_closed == old @is_closed

  line = Line.new(text, @settings.clocks.abbreviations)
  (clock, question) = conversion.identify(line, @settings)
  @years.add(question)
  @taken = proof_only(@taken + [line])
  @held.push_back(Held { line, clock, arrival: @waited, deadline: @now + @settings.patience.time })
}

// Returns the oldest line and its rewrite, if it's ready to go out.
pub fn Filter.next(edit self) -> Sent? {
  // Only the oldest line leaves, and only by being returned.
  claim @taken == old @taken and match result {
    some(ready) => @sent == old @sent + [ready]
    none => @sent == old @sent
  }

  // It keeps its doubts, unless its own host's lines settled them.
  claim if result is not none {
    number = old @sent.size
    any verdict: Verdict {
      hours.is_fair(verdict, number, @hours.history, @hours.jitter)
        and conveys(@sent[number].rewrite, @sent[number].line, verdict, @settings.output_zone)
    }
  }

  // A time whose year isn't sure is never shown without a mark.
  claim if result is not none {
    number = old @sent.size
    Rewrite { shown, is_year_guessed, .. } = @sent[number].rewrite
    if shown is not none and not is_year_guessed {
      @years.ledger.asked[number] is some(question)
        and @answers[number].date is some(date)
        and @years.ledger.sure.has(Dated { question, date })
    }
  }

  // A local time is marked if its zone doesn't cover its year, and no other timestamp is.
  claim if result is not none {
    number = old @sent.size
    Sent { line, rewrite } = @sent[number]
    rewrite.is_outside_table
      == (rewrite.shown is not none and is_uncovered(line, @answers[number].date, @settings))
  }

  // A timestamp that ends inside a word or a number is never replaced.
  claim if result is some(ready) and ready.line.stamp?.unread == :attached {
    ready.rewrite.shown is none
  }

  // Every time that's shown gets the digits that were asked for.
  claim if result is some(ready) and ready.rewrite.shown is not none {
    ready.rewrite.min_digits == @settings.min_digits
  }

  // It only says that no line is ready if none has to go out yet.
  claim if result is none { @is_within_limits() }
  claim @is_closed == old @is_closed

  if @held.is_empty() { return none }
  while @years.size() > 0 and not @waits_for_year() { @move_to_hours() }
  if @hours.size() == 0 or @waits_for_hour() { return none }

  spec before = self
  verdict = @hours.pop()
  Held { line, clock, date, .. } = @held.pop_front() else panic("each verdict has a line")
  prove every at in 0..@held.size { @held[at].arrival == before.held[at + 1].arrival }
  prove every at in 0..@held.size { @micros_left(at) == before.micros_left(at + 1) }
  rewrite = conversion.rewrite_for(line, clock, date, verdict, @settings)
  ready = Sent { line, rewrite }
  @sent = proof_only(@sent + [ready])
  ready
}

// Moves the oldest line in `years` on to `hours`, where its second wait begins.
fn Filter.move_to_hours(edit self) {
  claim @taken == old @taken and @sent == old @sent and @is_closed == old @is_closed

  (question, answer) = @years.pop()
  @answers = proof_only(@answers + [answer])
  edit moved = @held[@hours.size()]
  moved.date = answer.date
  moved.deadline = @now + @settings.patience.time
  @hours.add(conversion.place(moved.line, moved.clock, question, answer, @settings))
}

// Says whether the oldest line in `years` is a guess that may wait longer.
fn Filter.waits_for_year(self) -> Bool {
  @years.is_oldest_open()
    and @may_hold(@years.size())
    and @time_left_for_year() is some(left)
    and left > 0s
}

// Says whether the oldest line in `hours` is ambiguous and may wait longer.
fn Filter.waits_for_hour(self) -> Bool {
  @hours.is_oldest_open()
    and @may_hold(@hours.size())
    and (@awaits_years() or (@time_left_for_hour() is some(left) and left > 0s))
}

// Says whether a stage may keep this many lines while more input comes.
fn Filter.may_hold(self, count: Size) -> Bool {
  not @is_closed and count <= @settings.patience.lines
}

// Says whether the next line to leave `years` will do so before the oldest line has been held for
// twice the wait, which is so if it came within the wait of that line. It may be evidence, so the
// oldest line waits for it, even beyond its own deadline.
fn Filter.awaits_years(self) -> Bool {
  left = @time_left_for_year() else return false
  held_for = @waited - @held[0].arrival
  held_for.micros() + left.micros() <= 2 * @settings.patience.time.micros()
}

// These go by each stage's oldest line, and return none if the stage is empty.
fn Filter.time_left_for_year(self) -> Duration? { (try @held.get(@hours.size())).deadline - @now }

fn Filter.time_left_for_hour(self) -> Duration? {
  if @hours.size() == 0 { none } else { @held[0].deadline - @now }
}

// Returns how soon `next` should be tried again if no line comes, or none if no line is waiting.
pub fn Filter.time_left(self) -> Duration? {
  if @awaits_years() { return @time_left_for_year() }
  [@time_left_for_year(), @time_left_for_hour()].filter_map(left => left).min()
}

// Counts time against the lines that are waiting.
pub fn Filter.pass_time(edit self, elapsed: Duration) {
  require elapsed >= 0s
  claim if (old self).time_left() is some(left) and left > 0s {
    @waited == old @waited + min(elapsed, left)
  }

  @waited += min(elapsed, max(@time_left() else 0s, 0s))
  @now += elapsed
}

// Says that the input has ended, so that `next` returns all the lines that are left.
pub fn Filter.close(edit self) {
  claim @is_closed

  @is_closed = true
}

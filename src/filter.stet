// Takes lines in, and gives them back in the same order once their times are decided.
part proofs/filter

import time { Date }
import ./conversion { KnownClock, conveys, describes, is_about, is_clock_of, is_uncovered }
import ./hours { Hours, Placing, Verdict }
import ./instants { Instant }
import ./lines { Line, Rewrite, ZonedTime }
import ./settings { Settings }
import ./years { Answer, Dated, Record, Years }

// A line that has gone out, and how it was changed.
pub data Sent { line: Line, rewrite: Rewrite }

pub spec fn Sent.text(self) -> [u8] { @line.with_rewrite(@rewrite) }

pub fn Sent.rewritten(self) -> List<u8> {
  claim result == @text()

  @line.rewritten(@rewrite)
}

// Returns the time that the rewritten timestamp stands for, or none if no time was converted.
pub fn Sent.instant(self) -> Instant? {
  ZonedTime { wall, is_leap_second, offset_minutes } = try @rewrite.shown
  fraction = (try @line.stamp).fraction
  second = wall.date.at(wall.time) - 1m * offset_minutes
  Instant(second, is_leap_second, @line.text[fraction.start..fraction.end])
}

// A line that hasn't gone out yet. `date` is what `years` gave for it, once it has left there.
data Held { line: Line, clock: KnownClock, date: Date? = none, arrival: Duration }

// A line passes through `years` and then `hours`, since only its year says whether its hour was
// repeated. So `hours` has an item for each of the oldest lines, and `years` for each of the rest.
pub type Filter {
  settings: Settings,
  held: Deque<Held> = Deque(),
  years: Years,
  hours: Hours,
  // The time that has been spent waiting, and what that came to as each line arrived. Time beyond
  // what `time_left` asked for is left out, since the filter can't act until it's called.
  waited: Duration = 0s,
  // Every line so far, the dates that `years` has given, and the lines that have gone out.
  pub readonly taken: ProofOnly<List<Line>> = proof_only([]),
  answers: ProofOnly<List<Answer>> = proof_only([]),
  pub readonly sent: ProofOnly<List<Sent>> = proof_only([]),
}
  // Each line has either gone out, once and in its turn, or is still held.
  claim @taken == @sent.map(each => each.line) + @held.into_list().map(each => each.line)
  // No abbreviation is taken out of a line unless the table lists it.
  claim every line in @taken { line.names_only(@settings.clocks.abbreviations) }
  // Each stage has been told the truth about each line.
  claim are_asked(@years.record, @taken, @settings)
  claim are_honest(@answers, @years.record) and @answers.size == @years.queue.oldest
  claim are_placed(@hours.history, @taken, @answers, @settings)
  claim @hours.jitter == @settings.jitter.round_up(1s) and @hours.queue.oldest == @sent.size
  claim @held.size == @hours.size() + @years.queue.size()
  claim are_kept(@held, @sent.size, @answers, @settings)
  // Both stages wait as the settings say, until the input ends.
  claim @years.queue.patience == @hours.queue.patience
  claim @years.queue.patience == @settings.patience or @is_closed()
  claim @years.queue.patience.time == @settings.patience.time
  // No line is held for longer than twice the wait.
  claim every at in 0..@held.size {
    @waited.micros() - @held[at].arrival.micros() + @micros_left(at)
      <= 2 * @settings.patience.time.micros()
  }
  claim every at in 0..@held.size {
    0s <= @held[at].arrival <= @waited
      and every earlier in 0..at { @held[earlier].arrival <= @held[at].arrival }
  }
  claim @waited >= 0s

// How many more microseconds the line at a position may be held by its deadlines.
spec fn Filter.micros_left(self, at: Int) -> Int {
  claim result >= 0

  if at < @hours.size() { return @hours.queue.micros_left(at) }
  @years.queue.micros_left(at - @hours.size()) + @settings.patience.time.micros()
}

// Says that no line may wait. With no lookahead, that's so from the start.
pub spec fn Filter.is_closed(self) -> Bool { @years.queue.patience.lines == 0 }

// Says that the lines which are left number at most twice the lookahead, and aren't overdue.
pub spec fn Filter.is_within_limits(self) -> Bool {
  if @held.size == 0 { return @time_left() is none }
  not @is_closed()
    and @held.size <= 2 * @settings.patience.lines
    and @time_left() is some(left)
    and 0s < left <= @settings.patience.time
}

pub fn Filter.new(take settings: Settings) -> Filter {
  years = Years.new(settings.patience, settings.hints)
  hours = Hours.new(settings.patience, settings.jitter)
  Filter { settings, years, hours }
}

pub fn Filter.add(edit self, take text: List<u8>) {
  // The line goes behind those that are waiting.
  claim @taken.size == old @taken.size + 1 and @taken == old @taken + [@taken[old @taken.size]]
  claim @taken[old @taken.size].text == old text and @sent == old @sent
  claim @is_closed() == (old self).is_closed()

  line = Line.new(text, @settings.clocks.abbreviations)
  (clock, question) = conversion.identify(line, @settings)
  @years.add(question)
  @taken = proof_only(@taken + [line])
  @held.push_back(Held { line, clock, arrival: @waited })
}

// Returns the oldest line and its rewrite, if it's ready to go out.
pub fn Filter.next(edit self) -> Sent? {
  // Only the oldest line leaves, and only by being returned.
  claim @taken == old @taken and match result {
    some(ready) => @sent == old @sent + [ready]
    none => @sent == old @sent
  }

  // It keeps its doubts, unless its own host's lines settled them.
  claim if result is not none {
    number = old @sent.size
    any verdict: Verdict {
      hours.is_fair(verdict, number, @hours.history, @hours.jitter)
        and conveys(@sent[number].rewrite, @sent[number].line, verdict, @settings.output_zone)
    }
  }

  // A time whose year isn't sure is never shown without a mark.
  claim if result is not none {
    number = old @sent.size
    Rewrite { shown, is_year_guessed, .. } = @sent[number].rewrite
    if shown is not none and not is_year_guessed {
      @years.record.asked[number] is some(question)
        and @answers[number].date is some(date)
        and @years.record.sure.has(Dated { question, date })
    }
  }

  // A local time is marked if its zone doesn't cover its year, and no other timestamp is.
  claim if result is not none {
    number = old @sent.size
    Sent { line, rewrite } = @sent[number]
    rewrite.is_outside_table
      == (rewrite.shown is not none and is_uncovered(line, @answers[number].date, @settings))
  }

  // A timestamp that ends inside a word or a number is never replaced.
  claim if result is some(ready) and ready.line.stamp?.unread == :attached {
    ready.rewrite.shown is none
  }

  // Every time that's shown gets the digits that were asked for.
  claim if result is some(ready) and ready.rewrite.shown is not none {
    ready.rewrite.min_digits == @settings.min_digits
  }

  // It only says that no line is ready if none has to go out yet.
  claim if result is none { @is_within_limits() }
  claim @is_closed() == (old self).is_closed()

  if @held.is_empty() { return none }
  while @years.next() is some((question, answer)) {
    invariant are_honest(@answers, @years.record) and @answers.size == @years.queue.oldest
    invariant are_placed(@hours.history, @taken, @answers, @settings)
    invariant @hours.jitter == (old @hours).jitter and @hours.queue.oldest == @sent.size
    invariant @held.size == @hours.size() + @years.queue.size()
    invariant are_kept(@held, @sent.size, @answers, @settings)
    invariant @hours.queue.patience == @years.queue.patience
    invariant every at in 0..@held.size { @micros_left(at) <= (old self).micros_left(at) }

    @answers = proof_only(@answers + [answer])
    edit dated = @held[@hours.size()]
    dated.date = answer.date
    @hours.add(conversion.place(dated.line, dated.clock, question, answer, @settings))
  }

  verdict = try @hours.next(has_more_time: @awaits_years())
  Held { line, clock, date, .. } = @held.pop_front() else panic("each verdict has a line")
  prove every at in 0..@held.size { @micros_left(at) <= (old self).micros_left(at + 1) }
  rewrite = conversion.rewrite_for(line, clock, date, verdict, @settings)
  ready = Sent { line, rewrite }
  @sent = proof_only(@sent + [ready])
  ready
}

// Counts time against the lines that are waiting.
pub fn Filter.pass_time(edit self, elapsed: Duration) {
  claim if (old self).time_left() is some(left) and left > 0s {
    @waited == old @waited + min(elapsed, left)
  }

  @waited += min(elapsed, max(@time_left() else 0s, 0s))
  @years.pass_time(elapsed)
  @hours.pass_time(elapsed)
}

// Returns how soon `next` should be tried again if no line comes, or none if no line is waiting.
pub fn Filter.time_left(self) -> Duration? {
  if @awaits_years() { return @years.time_left() }
  [@years.time_left(), @hours.time_left()].filter_map(left => left).min()
}

// Says whether the next line to leave `years` came within the wait of the oldest line, which is
// just when it will leave within twice that. It may be evidence, so `hours` has to wait for it.
fn Filter.awaits_years(self) -> Bool {
  left = @years.time_left() else return false
  wait = @settings.patience.time
  @waited - @held[0].arrival - wait <= wait - left
}

// Says that the input has ended, so that `next` returns all the lines that are left.
pub fn Filter.close(edit self) {
  claim @is_closed()

  @years.close()
  @hours.close()
}

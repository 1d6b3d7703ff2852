// Holds lines in order while those whose year is a guess wait for a line whose year is sure.
part proofs/years

import time { Date }
import ./dating { Evidence, YearlessDate, max_silent_days }
import ./queue { Queue }
import ./start_year { StartYear }

const first_day_of_1971 = 365

// What a line's year rests on.
pub type Basis =
  | log         // the line itself, or other lines
  | start_year  // only --year
  | guess

// A line's date. It's none for a line with no usable timestamp, or if no year can even be guessed.
pub data Answer { date: Date?, basis: Basis = :log }

pub fn Answer.is_guess(self) -> Bool { @basis is :guess }

// `year` is the line's own, if it has one.
pub data Question { host: List<u8>, date: YearlessDate, year: Int? }

// Says whether the line's clock was never set, or has been reset. Such a line keeps its own date,
// but says nothing of when the others were written.
fn Question.has_false_year(self, start: StartYear) -> Bool {
  year = @year else return false
  if start.rules_out(year) { return true }
  @date.in_year(year) is some(date) and @date.true_day(date) < first_day_of_1971
}

// How many days the log had lasted by some line. Unlike that line's date, it needs no year.
type Age = Int

data Held { question: Question?, answer: Answer, age: Age }

// A line that later ones are dated from.
data Sighting { line: Int, true_day: Int, is_guess: Bool, age: Age }

// `first_year` is the user's, and `today` is the last resort.
pub data Hints { first_year: Int?, today: Date }

// A line whose year is sure.
pub data Dated { question: Question, date: Date }

// Every line's question so far, and the sure lines in the order that they became so.
pub spec data Ledger { first_year: Int?, asked: List<Question?>, sure: List<Dated> }

spec fn Dated.true_day(self) -> Int { time.epoch_day(@date) - @question.date.days_ahead }

// Says that the line's own year is two or more before the user's.
spec fn Question.predates(self, first_year: Int?) -> Bool {
  @year is some(year) and first_year is some(first) and first - year >= 2
}

// Says that the line is in a year after the user's, by a clock that was set.
spec fn Dated.is_after_year(self, first_year: Int?) -> Bool {
  first_year is some(first)
    and @date.year > first
    and (@question.year is none or @true_day() >= 365)
}

// Says that the year is the line's own, or that of a nearby line in `earlier` which doesn't predate
// the log. Or else it's the user's, and doesn't take the log over 90 days back from a later year.
spec fn Dated.is_founded(self, earlier: [Dated], first_year: Int?) -> Bool {
  opaque

  Question { host, date: written, year } = @question
  if @date.month != written.month or @date.day != written.day { return false }
  if year is not none { return year == @date.year }
  is_users = first_year == @date.year and every other in earlier {
    if other.is_after_year(first_year) { other.true_day() - @true_day() <= 90 }
  }

  is_users or any other in earlier {
    written.is_near(@date, other.true_day(), is_same_host: other.question.host == host)
      and not other.question.predates(first_year)
  }
}

// Says that each sure line is one of the log's, and rests only on those that were sure before it.
pub spec fn Ledger.is_sound(self) -> Bool {
  opaque

  every at, dated in @sure {
    @asked.has(dated.question) and dated.is_founded(@sure[..at], @first_year)
  }
}

// Says that a line's date is among the sure ones, unless it had no year and is known to be a guess.
pub spec fn Answer.is_honest(self, question: Question?, sure: [Dated]) -> Bool {
  asked = question else return @date is none and not @is_guess()
  if @is_guess() { return asked.year is none }
  date = @date else return asked.year is not none
  sure.has(Dated { question: asked, date })
}

pub type Years {
  today: Date,
  start: StartYear,
  pub readonly queue: Queue<Held>,
  latest: Sighting? = none,
  latest_by_host: Map<List<u8>, Sighting> = Map(),
  pub readonly ledger: ProofOnly<Ledger>,
}
  claim @ledger.is_sound() and @ledger.first_year == @start.year
  claim @ledger.asked.size == @queue.oldest + @queue.size() and are_honest(@queue, @ledger)
  claim if sure_day(@latest) is some(day) { has_day(@ledger, day) }
  claim are_sighted(@latest_by_host, @ledger) and is_high_enough(@start.earliest_day, @ledger)

pub fn Years.new(hints: Hints) -> Years {
  spec ledger = Ledger { first_year: hints.first_year, asked: [], sure: [] }
  Years {
    today: hints.today,
    start: StartYear.new(hints.first_year),
    queue: Queue.new(),
    ledger: proof_only(ledger),
  }
}

// Adds a line. One with no question neither needs nor gives evidence.
pub fn Years.add(edit self, take question: Question?) {
  claim @queue.continues(old @queue, added: 1)
  claim @ledger.asked == old @ledger.asked + [old question] and @ledger.extends(old @ledger)

  // A line that predates the log settles no line, and leaves nothing for a later one to go by.
  claim if old question is some(asked) and asked.predates(@start.year) {
    identical(self, Years { ..old self, queue: @queue, ledger: @ledger })
      and every at, held in old @queue.items { @queue.items[at] == held }
  }

  answer = question.map(asked => @answer(asked)) else Answer { date: none }
  sighting = question.map(asked => @sighting_of(asked, answer)) else none
  proof asking(@ledger, question)
  @ledger = proof_only(Ledger { ..@ledger, asked: @ledger.asked + [question] })
  if question is some(asked) and answer.date is some(date) and not answer.is_guess() {
    note_sure(edit @ledger, proof_only(Dated { question: asked, date }))
  }

  // Later lines are dated from this one, and so are the guesses that wait just before it.
  if question is some(asked) and answer.date is some(date) and sighting is some(seen) {
    @latest = seen
    @latest_by_host[asked.host] = seen
    @start.note_line(asked.year)
    if not seen.is_guess { @start.note_sure(date, seen.true_day) }
  }

  @queue.push(Held { question, answer, age: age_at(@latest) })
  if sighting is some(seen) and not seen.is_guess { @settle_earlier(seen, answer.basis) }
}

// Says whether a line that's still to come could settle the oldest.
pub fn Years.is_oldest_open(self) -> Bool {
  @queue.items.first() is some(oldest) and oldest.answer.is_guess()
}

// Removes the oldest line, and returns its question and its answer as that stands.
pub fn Years.pop(edit self) -> (Question?, Answer) {
  // A guess never passes for a sure year.
  claim result.0 == @ledger.asked[old @queue.oldest] and result.1.is_honest(result.0, @ledger.sure)

  Held { question, answer, .. } = @queue.pop()
  (question, answer)
}

pub fn Years.size(self) -> Size { @queue.size() }

// Dates a line from those before it.
fn Years.answer(self, asked: Question) -> Answer {
  claim if result.date is some(date) and not result.is_guess() {
    Dated { question: asked, date }.is_founded(@ledger.sure, @ledger.first_year)
  }

  if asked.year is some(year) { return Answer { date: asked.date.in_year(year) } }
  own = if_in_reach(@latest_by_host.get(asked.host), age_at(@latest))
  evidence = Evidence { side: :before, own: sure_day(own), neighbor: sure_day(@latest) }
  if asked.date.infer(evidence) is some(date) { return Answer { date } }

  guess = if (own else @latest) is some(previous) {
    asked.date.guess_after(previous.true_day)
  } else {
    asked.date.guess_before(@today.day_number())
  }

  new_host_guess = if own is none { guess } else { none }
  if @start.confirm(asked.date, new_host_guess) is some(date) {
    return Answer { date, basis: :start_year }
  }

  Answer { date: guess, basis: :guess }
}

// Returns what later lines can go by in the line that's being added, if anything.
fn Years.sighting_of(self, asked: Question, answer: Answer) -> Sighting? {
  if asked.has_false_year(@start) { return none }
  true_day = asked.date.true_day(try answer.date)
  age = age_at(@latest) + days_since(@latest, true_day)
  Sighting { line: @queue.next_number(), true_day, is_guess: answer.is_guess(), age }
}

fn age_at(sighting: Sighting?) -> Age { sighting?.age else 0 }

// A jump that's too long to be a silence is taken for a wrong clock, and counts for nothing.
fn days_since(previous: Sighting?, true_day: Int) -> Int {
  step = true_day - (previous?.true_day else true_day)
  if step.abs() <= max_silent_days { step } else { 0 }
}

// A host's line is no evidence once the log has gone on too far without it. A year later, its date
// would even look close.
fn if_in_reach(sighting: Sighting?, age: Age) -> Sighting? {
  seen = try sighting
  if (age - seen.age).abs() <= max_silent_days { seen } else { none }
}

fn sure_day(sighting: Sighting?) -> Int? {
  if sighting is some(seen) and not seen.is_guess { seen.true_day } else { none }
}

// Goes back from a line whose year is sure to the previous such line, and dates the guesses between
// them from the lines after each. So no line is visited twice.
fn Years.settle_earlier(edit self, sure: Sighting, basis: Basis) {
  proved require @queue.get(sure.line)?.question is some(asked)
    and has_own(@ledger, asked.host, sure.true_day)
  claim @ledger.asked == old @ledger.asked and @ledger.extends(old @ledger)
  claim @queue.continues(old @queue, added: 0)

  if sure.line == @queue.oldest { return }

  // If only --year made the line sure, it settles no guess that --year couldn't have reached then.
  start = @start
  var neighbor: Int? = sure.true_day, next_by_host = Map<List<u8>, Sighting?>()
  for line in reverse @queue.oldest..sure.line {
    invariant @queue.get(sure.line) == (old @queue).get(sure.line)
    invariant @ledger.asked == old @ledger.asked and @ledger.extends(old @ledger)
    invariant if neighbor is some(day) { has_day(@ledger, day) }
    invariant every name, next in next_by_host {
      if sure_day(next) is some(day) { has_own(@ledger, name, day) }
    }

    held = @held(line)
    asked = held.question else continue
    if asked.has_false_year(start) { continue }
    if not held.answer.is_guess() { break }

    is_same_host = @held(sure.line).question is some(later) and later.host == asked.host
    edit next = next_by_host.get_or_insert(asked.host, if is_same_host { sure } else { none })
    evidence = Evidence { side: :after, own: sure_day(if_in_reach(next, held.age)), neighbor }
    next = match asked.date.infer(evidence) {
      some(date) if basis is :log or start.reaches(asked.date.true_day(date)) => @settle(line, date)
      else => none
    }

    neighbor = sure_day(next)
  }
}

// Gives a held guess its sure date, and returns it as a line that others can be dated from.
fn Years.settle(edit self, line: Int, date: Date) -> Sighting {
  proved require @queue.get(line)?.question is some(question)
    and question.year is none
    and Dated { question, date }.is_founded(@ledger.sure, @ledger.first_year)

  edit held = @queue.get(line) else panic("only a held line is settled")
  held.answer = Answer { date }
  asked = held.question else panic("a guess has a question")
  settled = Sighting { line, true_day: asked.date.true_day(date), is_guess: false, age: held.age }
  note_sure(edit @ledger, proof_only(Dated { question: asked, date }))
  @start.note_sure(date, settled.true_day)
  if edit @latest_by_host.get(asked.host) is some(latest) and latest.line == line {
    latest = settled
  }

  settled
}

fn Years.held(self, line: Int) -> read Held {
  @queue.get(line) else panic("the queue has every line from its oldest on")
}

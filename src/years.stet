// Holds lines in order while those whose year is a guess wait for a line whose year is sure.
import time { Date }
import ./dating { Evidence, YearlessDate }
import ./waiting { Patience, Queue }

// A line's date. It's none for a line with no usable timestamp, or if no year can even be guessed.
pub data Answer { date: Date?, is_guess: Bool = false }

// `year` is the line's own, if it has one.
pub data Question { host: List<u8>, date: YearlessDate, year: Int? }

data Held { question: Question?, answer: Answer }

// A line that later ones are dated from.
data Sighting { line: Int, true_day: Int, is_guess: Bool }

// `first_year` is the user's, and `today` is the last resort.
pub data Hints { first_year: Int?, today: Date }

pub type Years {
  hints: Hints,
  pub readonly queue: Queue<Held>,
  latest: Sighting? = none,
  latest_by_host: Map<List<u8>, Sighting> = Map(),
  has_started: Bool = false,  // whether the start of the log, which the user's year is for, is past
}

pub fn Years.new(patience: Patience, hints: Hints) -> Years {
  Years { hints, queue: Queue.new(patience) }
}

// Adds a line. One with no question neither needs nor gives evidence.
pub fn Years.add(edit self, take question: Question?) {
  claim @queue.continues(old @queue, gone: 0, added: 1)

  asked = question else return @queue.push(Held { question: none, answer: Answer { date: none } })
  answer = @answer(asked)
  if answer.date is some(date) {
    sighting = Sighting {
      line: @queue.next_number(),
      true_day: asked.date.true_day(date),
      is_guess: answer.is_guess,
    }

    if not answer.is_guess { @settle_earlier(asked.host, sighting) }
    @latest = sighting
    @latest_by_host[asked.host] = sighting
    if asked.year is none or (@hints.first_year is some(first) and date.year >= first) {
      @has_started = true
    }
  }

  @queue.push(Held { question, answer })
}

// Returns the date of the oldest line, if it's ready to go on.
pub fn Years.next(edit self) -> Answer? { @queue.pop(oldest => oldest.answer.is_guess)?.answer }

pub fn Years.pass_time(edit self, elapsed: Duration) { @queue.pass_time(elapsed) }

pub fn Years.time_left(self) -> Duration? { @queue.time_left() }

pub fn Years.close(edit self) { @queue.close() }

// Dates a line from those before it.
fn Years.answer(self, asked: Question) -> Answer {
  if asked.year is some(year) { return Answer { date: asked.date.in_year(year) } }
  own = @latest_by_host.get(asked.host)
  evidence = Evidence { side: :before, own: sure_day(own), neighbor: sure_day(@latest) }
  if asked.date.infer(evidence) is some(date) { return Answer { date } }

  guess = if (own else @latest) is some(previous) {
    asked.date.guess_after(previous.true_day)
  } else {
    asked.date.guess_before(@hints.today.day_number())
  }

  // The user's year dates the start of the log, and confirms a guess for a new host's first line.
  if @hints.first_year is some(year) and asked.date.in_year(year) is some(date) {
    if not @has_started or (own is none and guess == date) { return Answer { date } }
  }

  Answer { date: guess, is_guess: true }
}

fn sure_day(sighting: Sighting?) -> Int? {
  if sighting is some(seen) and not seen.is_guess { seen.true_day } else { none }
}

// Goes back from a line whose year is sure to the previous such line, and dates the guesses between
// them from the lines after each. So no line is visited twice.
fn Years.settle_earlier(edit self, host: [u8], sure: Sighting) {
  claim @queue.continues(old @queue, gone: 0, added: 0)

  var neighbor: Int? = sure.true_day, next_by_host = Map<List<u8>, Int?>()
  for line in reverse @queue.oldest..sure.line {
    edit held = @queue.get(line) else panic("the queue has every line from its oldest on")
    asked = held.question else continue
    if not held.answer.is_guess { break }

    own = next_by_host.get_or_insert(
      asked.host,
      if asked.host == host { sure.true_day } else { none },
    )
    found = asked.date.infer(Evidence { side: :after, own, neighbor })
    neighbor = found.map(date => asked.date.true_day(date))
    next_by_host[asked.host] = neighbor
    true_day = neighbor else continue
    held.answer = Answer { date: found }
    if edit @latest_by_host.get(asked.host) is some(latest) and latest.line == line {
      latest = Sighting { line, true_day, is_guess: false }
    }
  }
}

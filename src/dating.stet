// The rules that give a year to a date that has none.
//
// Other lines are given as day numbers, with their clock's error taken off. Zones are ignored,
// since they move a date by much less than these rules allow.
import time { Date, DayNumber }

// A line this near to another is in step with it, whichever comes first.
const close_days = 7

// The longest silence after which a year is still sure. With any more, a stray date and the return
// from it could both pass for steps forward, and add a year unnoticed.
pub const max_silent_days = 182

// When guessing, a step back of up to this much is likelier than a step forward to the next year.
const likely_step_back_days = 90

// `days_ahead` is the error of the clock that wrote it.
pub data YearlessDate { month: Int, day: Int, days_ahead: Int = 0 }

pub type Side = before | after

// The nearest lines on one side, if their years are sure: the host's own, and any host's.
pub data Evidence { side: Side, own: Int?, neighbor: Int? }

spec fn YearlessDate.could_be(self, real: Date, first_day: Int, last_day: Int) -> Bool {
  real.month == @month
    and real.day == @day
    and 1 <= real.year <= 9998
    and first_day <= time.epoch_day(real) - @days_ahead <= last_day
}

// Says that a line whose year is sure, on the day `other`, is near enough to make this date sure.
pub spec fn YearlessDate.is_near(self, date: Date, other: Int, is_same_host: Bool) -> Bool {
  opaque

  gap = time.epoch_day(date) - @days_ahead - other
  is_same_year = date.year == time.date_of_epoch_day(other + @days_ahead).year
  -7 <= gap <= 7 or (-182 <= gap <= 182 and (is_same_host or is_same_year))
}

// Returns the date if the evidence makes it sure.
pub fn YearlessDate.infer(self, evidence: Evidence) -> Date? {
  // Only the year is ever filled in, and never without evidence.
  claim if result is some(date) { date.month == @month and date.day == @day }
  claim if evidence.own is none and evidence.neighbor is none { result is none }
  claim if result is some(date) {
    (evidence.own is some(own) and @is_near(date, own, is_same_host: true))
      or (evidence.neighbor is some(neighbor) and @is_near(date, neighbor, is_same_host: false))
  }

  // A line within a week of its host's last gets its real date, even across New Year.
  claim every real: Date {
    if evidence.own is some(own) and @could_be(real, own - 7, own + 7) { result == real }
  }

  if (@close_to(evidence.own) else @close_to(evidence.neighbor)) is some(date) { return date }
  if evidence.own is some(own) { return @across_silence(own, evidence.side) }

  // Logs may have been joined end to end, so a gap between two hosts doesn't show a New Year.
  neighbor = try evidence.neighbor
  date = try @across_silence(neighbor, evidence.side)
  if date.year == @year_of(neighbor) { date } else { none }
}

// Returns the likeliest date for a line that follows one on the day `previous`.
pub fn YearlessDate.guess_after(self, previous: Int) -> Date? {
  @around(previous, likely_step_back_days, max_silent_days) else @in_year(try @year_of(previous))
}

// Returns the latest date that isn't in the future in every zone.
pub fn YearlessDate.guess_before(self, today: Int) -> Date? { @around(today, 365, 1) }

pub fn YearlessDate.in_year(self, year: Int) -> Date? { Date.of(year, @month, @day) }

pub fn YearlessDate.true_day(self, date: Date) -> Int { date.day_number() - @days_ahead }

fn YearlessDate.close_to(self, other: Int?) -> Date? { @around(try other, close_days, close_days) }

fn YearlessDate.across_silence(self, other: Int, side: Side) -> Date? {
  match side {
    :before => @around(other, 0, max_silent_days)
    :after => @around(other, max_silent_days, 0)
  }
}

// Returns the latest date from `back` days before the other day to `forward` days after it.
fn YearlessDate.around(self, other: Int, back: Int, forward: Int) -> Date? {
  claim if result is some(date) {
    -back <= time.epoch_day(date) - @days_ahead - other <= forward
  }

  claim if result is some(date) { date.month == @month and date.day == @day }
  claim every real: Date {
    if back >= 0
        and forward >= 0
        and back + forward < 365
        and @could_be(real, other - back, other + forward) {
      result == real
    }
  } by {
    time.date_round_trip_from_day(other + @days_ahead)
    years_apart(real, time.date_of_epoch_day(other + @days_ahead))
    years_apart(time.date_of_epoch_day(other + @days_ahead), real)
    if result is some(date) { years_apart(real, date) }
  }

  year = try @year_of(other)
  for candidate in [year + 1, year, year - 1] {
    if @in_year(candidate) is some(date) and other - back <= @true_day(date) <= other + forward {
      return date
    }
  }

  none
}

// Returns the year that this date's clock showed on that day.
fn YearlessDate.year_of(self, true_day: Int) -> Int? {
  Date.from_day_number(try DayNumber.of(true_day + @days_ahead)).year
}

proof fn years_apart(a: Date, b: Date) {
  claim if b.year >= a.year + 2 or (b.year > a.year and b.month == a.month and b.day == a.day) {
    time.epoch_day(b) - time.epoch_day(a) >= 365
  }
}

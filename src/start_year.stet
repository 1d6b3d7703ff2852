// The rule for --year, which is the year in which the user says that the log starts.
//
// It's only asked about a date that the lines before it don't settle. It gives its year to the
// start of the log, and later only confirms a new host's guess. Either way, it doesn't take the log
// far back from a later year. It also shows that a line from years before it has a clock that was
// reset.
import time { Date }
import ./dating { YearlessDate }

// How far --year may take the log back from a later year, as when logs are joined.
const max_days_back = 90

// With no `year`, it confirms no date and rules none out. Days are as dating.stet counts them.
pub type StartYear {
  pub readonly year: Int?,
  is_past_start: Bool = false,
  pub readonly earliest_day: Int? = none,  // that it may give, once a line is sure of a later year
}

pub fn StartYear.new(year: Int?) -> StartYear { StartYear { year } }

// Returns the date if --year makes it sure. `new_host_guess` is the guess for a host's first line.
pub fn StartYear.confirm(self, written: YearlessDate, new_host_guess: Date?) -> Date? {
  date = try written.in_year(try @year)
  applies = not @is_past_start or new_host_guess == date
  if applies and @reaches(written.true_day(date)) { date } else { none }
}

// Says whether --year may date a line this far back, directly or through a line that it confirmed.
pub fn StartYear.reaches(self, true_day: Int) -> Bool {
  earliest = @earliest_day else return true
  true_day >= earliest
}

// Says whether a line with this year is too early to be believed. A log may begin with a few lines
// from the year before --year.
pub fn StartYear.rules_out(self, written_year: Int) -> Bool {
  @year is some(year) and written_year < year - 1
}

// Takes account of a line that has been dated. Only one that says it's from before --year leaves
// the start of the log still to come.
pub fn StartYear.note_line(edit self, written_year: Int?) {
  is_before_start = written_year is some(written) and @year is some(year) and written < year
  if not is_before_start { @is_past_start = true }
}

// Takes account of a line whose year has become sure.
pub fn StartYear.note_sure(edit self, date: Date, true_day: Int) {
  if @year is some(year) and date.year > year {
    earliest = true_day - max_days_back
    @earliest_day = max(@earliest_day else earliest, earliest)
  }
}

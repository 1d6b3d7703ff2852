// Takes lines in, and gives them back in the same order once their times are decided.
import time
import zone { LocalTime, Zone }
import ./clocks { Table }
import ./hours { Hours, Source, Verdict }
import ./lines { Doubt, Line, ZonedTime }
import ./progress { Jitter, Readings }
import ./stamps { Stamp }
import ./waiting { Patience }

pub data Settings {
  clocks: Table,
  output_zone: Frozen<Zone>,
  only_host: List<u8>? = none,  // in lower case
  patience: Patience,
  jitter: Jitter,
}

// `hours` has an item for each of `lines`, in the same order.
pub type Filter { settings: Settings, lines: Deque<Line> = Deque(), hours: Hours }

pub fn Filter.new(take settings: Settings) -> Filter {
  hours = Hours.new(settings.patience, settings.jitter)
  Filter { settings, hours }
}

pub fn Filter.add(edit self, take text: List<u8>) {
  line = Line.new(text)
  if line.stamp is some(stamp) {
    host = @settings.only_host else stamps.host_after(line.text, stamp).lower_ascii()
    place(edit @hours, @settings.clocks, stamp, Source { host })
  } else {
    @hours.add_decided(Verdict { moment: none })
  }

  @lines.push_back(line)
}

// Returns the oldest line, rewritten, if it's ready to go out.
pub fn Filter.next(edit self) -> List<u8>? {
  verdict = try @hours.next()
  line = @lines.pop_front() else panic("each verdict has a line")
  render(line, verdict, @settings.output_zone)
}

// Says that the input has ended, so that `next` returns all the lines that are left.
pub fn Filter.close(edit self) { @hours.close() }

// Works out the moments that a timestamp can stand for, and adds its line to `hours`.
fn place(edit hours: Hours, clocks: Table, stamp: Stamp, take source: Source) {
  (some(date), some(time_of_day)) = (stamp.day.date(), stamp.clock.time_of_day())
    else return hours.add_decided(Verdict { moment: none, doubt: :invalid })
  clock = clocks.clock_of(source.host) else {
    moment = stamp.offset.map(offset => date.at(time_of_day) - offset)
    return hours.add_decided(Verdict {
      moment,
      doubt: if moment is none { :unknown_host } else { none },
    })
  }

  if stamp.offset is some(offset) {
    moment = date.at(time_of_day) - offset - clock.error
    return hours.add(source, Readings { first: moment, second: moment })
  }

  match clock.true_time(LocalTime { date, time: time_of_day }) {
    :unique(moment) => hours.add(source, Readings { first: moment, second: moment })
    :ambiguous(first, second) => hours.add(source, Readings { first, second })
    :skipped(_, by_old_offset) =>
      hours.add_decided(Verdict { moment: by_old_offset, doubt: :skipped })
  }
}

fn render(line: Line, verdict: Verdict, output_zone: Zone) -> List<u8> {
  doubts: List<Doubt> = if verdict.doubt is some(doubt) { [doubt] } else { [] }
  moment = verdict.moment else return line.rewritten(none, doubts)
  shown = in_zone(moment, output_zone) else return line.rewritten(none, [:invalid])
  line.rewritten(shown, doubts)
}

// Returns none if the year there wouldn't have four digits.
fn in_zone(moment: Moment, rules: Zone) -> ZonedTime? {
  offset_seconds = rules.offset_at(moment).seconds
  shifted = moment + 1s * offset_seconds
  if not (time.min_millis <= shifted.ms() <= time.max_millis) { return none }
  wall = LocalTime { date: time.date(shifted), time: time.time_of_day(shifted) }
  ZonedTime { wall, offset_minutes: offset_seconds / 60 }
}

// Decides what time each line shows.
import time
import zone { LocalTime, Zone }
import ./clocks { HostClock, Table }
import ./lines { Doubt, Line, ZonedTime }
import ./stamps { Stamp }

// `only_host` is in lower case.
pub data Settings { clocks: Table, output_zone: Frozen<Zone>, only_host: List<u8>? = none }

pub type Filter { settings: Settings }

pub fn Filter.new(take settings: Settings) -> Filter { Filter { settings } }

data Verdict { moment: Moment?, doubt: Doubt? = none }

pub fn Filter.convert(self, take text: List<u8>) -> List<u8> {
  line = Line.new(text)
  stamp = line.stamp else return line.text
  host = @settings.only_host else stamps.host_after(line.text, stamp).lower_ascii()
  verdict = judge(stamp, @settings.clocks.clock_of(host))
  shown = if verdict.moment is some(moment) { in_zone(moment, @settings.output_zone) } else { none }
  doubt: Doubt? = if verdict.moment is not none and shown is none {
    :invalid
  } else {
    verdict.doubt
  }

  line.rewritten(shown, if doubt is some(only) { [only] } else { [] })
}

fn judge(stamp: Stamp, clock: HostClock?) -> Verdict {
  (some(date), some(time_of_day)) = (stamp.day.date(), stamp.clock.time_of_day())
    else return Verdict { moment: none, doubt: :invalid }
  if stamp.offset is some(offset) {
    return Verdict { moment: date.at(time_of_day) - offset - (clock?.error else 0s) }
  }

  known = clock else return Verdict { moment: none, doubt: :unknown_host }
  match known.true_time(LocalTime { date, time: time_of_day }) {
    :unique(moment) => Verdict { moment }
    :ambiguous(first, _) => Verdict { moment: first, doubt: :ambiguous }
    :skipped(_, by_old_offset) => Verdict { moment: by_old_offset, doubt: :skipped }
  }
}

// Returns none if the year there wouldn't have four digits.
fn in_zone(moment: Moment, rules: Zone) -> ZonedTime? {
  offset_seconds = rules.offset_at(moment).seconds
  shifted = moment + 1s * offset_seconds
  if not (time.min_millis <= shifted.ms() <= time.max_millis) { return none }
  wall = LocalTime { date: time.date(shifted), time: time.time_of_day(shifted) }
  ZonedTime { wall, offset_minutes: offset_seconds / 60 }
}

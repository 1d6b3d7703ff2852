// Decides what time each line shows.
import time
import zone { LocalTime }
import ./lines { Line, ZonedTime }

pub fn convert(take text: List<u8>) -> List<u8> {
  line = Line.new(text)
  line.rewritten(in_utc(line))
}

fn in_utc(line: Line) -> ZonedTime? {
  stamp = try line.stamp
  moment = (try stamp.day.date()).at(try stamp.clock.time_of_day()) - try stamp.offset
  if not (time.min_millis <= moment.ms() <= time.max_millis) { return none }
  wall = LocalTime { date: time.date(moment), time: time.time_of_day(moment) }
  ZonedTime { wall, offset_minutes: 0 }
}

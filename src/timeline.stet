// Decides the order in which several files' lines go out, while holding one line of each.
import ./instants { Instant }

// `file` is its file's place on the command line. A line that has a time starts a record.
pub data Entry { file: Size, time: Instant?, text: List<u8> }

// `wanted` is the file whose next line has to be seen, or none once all have ended. `heads` has the
// line that starts each other file's next record, apart from the files that aren't `started` yet.
pub type Timeline {
  pub readonly file_count: Size,
  pub readonly wanted: Size?,
  started: Size,
  heads: Heap<Entry> = Heap(),
}

pub fn Timeline.new(file_count: Size) -> Timeline {
  require file_count > 0

  Timeline { file_count, wanted: 0, started: 1 }
}

// Takes the wanted file's next line, or none at its end. Returns a line if one can go out now.
pub fn Timeline.advance(edit self, take next: Entry?) -> Entry? {
  if take next is some(entry) {
    if entry.time is none { return entry }
    @heads.push(entry, goes_before)
  }

  if @started < @file_count {
    @wanted = @started
    @started += 1
    return none
  }

  earliest = @heads.pop(goes_before)
  @wanted = earliest?.file
  earliest
}

fn goes_before(a: Entry, b: Entry) -> Bool {
  (some(first), some(second)) = (a.time, b.time) else return false
  first < second or (first == second and a.file < b.file)
}

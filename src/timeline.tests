// There are few times, so that they often tie.
type Second = Int where 0 <= it <= 3
type Files = List<List<Second?>> where it.size > 0

fn entries_of(files: Files) -> List<List<Entry>> {
  List.filled_by(files.size, file => List.filled_by(files[file].size, at => Entry {
    file,
    time: files[file][at].map(second => Instant(Moment.from_seconds(second), false, "")),
    text: "{file}:{at}".into_bytes(),
  }))
}

fn merged(take files: List<List<Entry>>) -> List<Entry> {
  var timeline = Timeline.new(files.size), output = List<Entry>()
  while timeline.wanted is some(file) {
    next = if files[file].is_empty() { none } else { some(files[file].remove(0)) }
    if timeline.advance(next) is some(entry) { output.push(entry) }
  }

  output
}

// The order as README.md words it, with all of the records in memory.
fn merged_plainly(files: [List<Entry>]) -> List<Entry> {
  var output = List<Entry>(), unsent = List<List<List<Entry>>>()
  for file in files {
    var records = List<List<Entry>>()
    for entry in file {
      if entry.time is not none { records.push([]) }
      if edit records.last() is some(record) { record.push(entry) } else { output.push(entry) }
    }

    unsent.push(records)
  }

  loop {
    unsent.retain(records => not records.is_empty())
    earliest = unsent.find_min_by(records => records[0][0].time else panic("it's a record"))
      else return output
    output.append(unsent[earliest].remove(0))
  }
}

test "the timeline agrees with a plain merge of whole records" (files: Files) {
  expect merged(entries_of(files)) == merged_plainly(entries_of(files))
}

test "lines before any record go first, a tie goes to the first file, and no file is sorted" {
  files: Files = [[none, 2, none, 0], [], [none, 1, 2, none], [none]]
  expect merged(entries_of(files)).map(entry => entry.text.utf8_lossy()).join(" ")
    == "0:0 2:0 3:0 2:1 0:1 0:2 0:3 2:2 2:3"
}

// Decides the order in which several files' lines go out, while holding one line of each.
import ./instants { Instant }

// `file` is its file's place on the command line. A line that has a time starts a record.
pub data Entry { file: Size, time: Instant?, text: List<u8> }

// `wanted` is the file whose next line has to be seen, or none once all have ended. `heads` has the
// line that starts each other file's next record, apart from the files that aren't `started` yet.
pub type Timeline {
  pub readonly file_count: Size,
  pub readonly wanted: Size?,
  started: Size,
  heads: Heap<Entry> = Heap(),
  // Every line so far, the lines that have gone out, and the files that have ended.
  pub readonly taken: ProofOnly<List<Entry>> = proof_only([]),
  pub readonly sent: ProofOnly<List<Entry>> = proof_only([]),
  pub readonly ended: ProofOnly<List<Int>> = proof_only([]),
}
  // Each line has either gone out, once and in its turn in its file, or is still held.
  claim every file: Int {
    from_file(@taken, file) == from_file(@sent, file) + from_file(@heads.items(), file)
  }
  claim are_heads(@heads.items())
  claim every head in @heads.items() { head.file < @started and @wanted != head.file }
  // No file is forgotten.
  claim @started <= @file_count and match @wanted {
    some(file) => file < @started
    none => @started == @file_count and @heads.size == 0
  }
  claim every file in 0..@started {
    @wanted == file or from_file(@heads.items(), file).size > 0 or @ended.has(file)
  }
  claim every entry in @sent { entry.file < @started }
  // The order is right so far, and will be whichever line goes next.
  claim are_records_whole(@sent) and are_earliest_first(@sent)
  claim if @started < @file_count { @wanted == @started - 1 and has_no_record(@sent) }
  claim if @wanted is some(file) { may_continue(@sent, file) and has_latest_record(@sent, file) }
  claim every head in @heads.items() { was_passed_fairly(@sent, head) }

pub spec fn from_file(entries: [Entry], file: Int) -> [Entry] {
  entries.filter(entry => entry.file == file)
}

spec fn has_no_record(entries: [Entry]) -> Bool {
  every entry in entries { entry.time is none }
}

// Says that a line with no time may come next: behind its own file's previous line, or else before
// any record and behind an earlier file's lines.
spec fn may_continue(before: [Entry], file: Int) -> Bool {
  previous = before.last() else return true
  previous.file == file or (previous.file < file and has_no_record(before))
}

// Says that no line of another file comes inside a record.
pub spec fn are_records_whole(entries: [Entry]) -> Bool {
  every at, entry in entries {
    if entry.time is none { may_continue(entries[..at], entry.file) }
  }
}

spec fn has_record_from(entries: [Entry], start: Int, file: Int) -> Bool {
  any at in 0..entries.size {
    at >= start and entries[at].file == file and entries[at].time is not none
  }
}

spec fn has_latest_record(entries: [Entry], file: Int) -> Bool {
  every at, entry in entries {
    if entry.time is not none { has_record_from(entries, at, file) }
  }
}

// Says that each record which went out while this one was its file's next had an earlier time, or
// the same time and an earlier file.
spec fn was_passed_fairly(before: [Entry], record: Entry) -> Bool {
  every at, other in before {
    if (other.time, record.time) is (some(earlier), some(later)) {
      earlier < later
        or (earlier == later and other.file < record.file)
        or has_record_from(before, at, record.file)
    }
  }
}

pub spec fn are_earliest_first(entries: [Entry]) -> Bool {
  every at, entry in entries { was_passed_fairly(entries[..at], entry) }
}

spec fn is_no_later(a: Entry, b: Entry) -> Bool {
  if (a.time, b.time) is (some(first), some(second)) { first <= second }
}

spec fn is_each_file_in_order(entries: [Entry]) -> Bool {
  every later in 0..entries.size {
    every earlier in 0..later {
      if entries[earlier].file == entries[later].file {
        is_no_later(entries[earlier], entries[later])
      }
    }
  }
}

spec fn is_in_order(entries: [Entry]) -> Bool {
  every later in 0..entries.size {
    every earlier in 0..later { is_no_later(entries[earlier], entries[later]) }
  }
}

// If each file's records are in time order, so are the merge's.
pub proof fn order_is_kept(entries: [Entry]) {
  require are_earliest_first(entries) and is_each_file_in_order(entries)
  claim is_in_order(entries)

  if entries.size > 0 { order_is_kept(entries[..entries.size - 1]) }
}

pub fn Timeline.new(file_count: Size) -> Timeline {
  require file_count > 0

  Timeline { file_count, wanted: 0, started: 1 }
}

// Takes the wanted file's next line, or none at its end. Returns a line if one can go out now.
pub fn Timeline.advance(edit self, take next: Entry?) -> Entry? {
  proved require @wanted is some(file) and if next is some(entry) { entry.file == file }
  claim @file_count == old @file_count
  claim @sent == if result is some(entry) { old @sent + [entry] } else { old @sent }
  claim match old next {
    some(entry) => @taken == old @taken + [entry] and @ended == old @ended
    none => @taken == old @taken and @ended == old @ended + [old @wanted else 0]
  }

  if take next is some(entry) {
    @taken = proof_only(@taken + [entry])
    if entry.time is none {
      @sent = proof_only(@sent + [entry])
      return entry
    }

    hold(edit @heads, entry)
  } else {
    @ended = proof_only(@ended + [@wanted else 0])
  }

  if @started < @file_count {
    @wanted = @started
    @started += 1
    return none
  }

  earliest = release_earliest(edit @heads)
  @wanted = earliest?.file
  if earliest is some(entry) { @sent = proof_only(@sent + [entry]) }
  earliest
}

// Says that these are in a heap's order, and start one record each of different files.
spec fn are_heads(heads: [Entry]) -> Bool {
  is_heap(heads, goes_before)
    and (every head in heads { head.time is not none })
    and every file: Int { from_file(heads, file).size <= 1 }
}

fn hold(edit heads: Heap<Entry>, take entry: Entry) {
  proved require are_heads(heads.items()) and entry.time is not none
  proved require from_file(heads.items(), entry.file).size == 0
  claim every file: Int {
    from_file(heads.items(), file)
      == if file == old entry.file { [old entry] } else { from_file((old heads).items(), file) }
  } by {
    permutation_filter(heads.items(), (old heads).items() + [old entry], each => each.file == file)
  }

  claim are_heads(heads.items())
  claim every head in heads.items() { head == old entry or (old heads).items().has(head) }

  heads.push(entry, goes_before)
}

fn release_earliest(edit heads: Heap<Entry>) -> Entry? {
  proved require are_heads(heads.items())
  claim if result is none { heads.size == 0 and old heads.size == 0 }
  claim every file: Int {
    if result is some(entry) {
      if file == entry.file {
        from_file((old heads).items(), file) == [entry] and from_file(heads.items(), file).size == 0
      } else {
        from_file(heads.items(), file) == from_file((old heads).items(), file)
      }
    }
  } by {
    if result is some(entry) {
      permutation_filter(heads.items() + [entry], (old heads).items(), each => each.file == file)
    }
  }

  claim are_heads(heads.items())
  claim every head in heads.items() { (old heads).items().has(head) }
  claim if result is some(entry) { (old heads).items().has(entry) and entry.time is not none }
  claim every head in heads.items() { result is some(entry) and head.file != entry.file } by {
    prove from_file(heads.items(), head.file).has(head)
  }

  claim every head in heads.items() { result is some(entry) and not goes_before(head, entry) }

  heads.pop(goes_before)
}

fn goes_before(a: Entry, b: Entry) -> Bool {
  (some(first), some(second)) = (a.time, b.time) else return false
  first < second or (first == second and a.file < b.file)
}

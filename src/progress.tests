// Times here are minutes on a clock that shows 60 to 119 twice, so 120 on it is 180 in truth.
fn at(minute: Int) -> Moment { Moment.epoch() + 1m * minute }

fn readings_of(shown: Int) -> Readings {
  Readings {
    first: at(if shown < 120 { shown } else { shown + 60 }),
    second: at(if shown < 60 { shown } else { shown + 60 }),
  }
}

// Returns each line's true minute, "?" if it was given up, or "open".
fn outcome(shown: [Int], jitter: Jitter = 1m) -> Text {
  var progress = Progress.new(jitter), words = shown.map(_ => Text("open"))
  for line, minute in shown {
    for finding in progress.add(line, readings_of(minute)) {
      expect words[finding.line] == "open"
      words[finding.line] = finding.moment.map(moment => "{moment.seconds() / 60}") else "?"
    }
  }

  words.join(" ")
}

test "a step back settles the lines on both sides of it" {
  expect outcome([50, 70, 110]) == "50 open open"
  expect outcome([50, 70, 110, 80, 115, 120]) == "50 70 110 140 175 180"
}

test "with no step back, the lines are given up once the hour is over" {
  expect outcome([50, 70, 110, 120]) == "50 ? ? 180"
  expect outcome([90, 90, 120]) == "? ? 180"
}

test "a step back within the jitter isn't evidence" {
  expect outcome([90, 89]) == "open open"
  expect outcome([90, 88]) == "90 148"
  expect outcome([90, 89], jitter: 0s) == "90 149"
  expect outcome([90, 89, 88]) == "90 open 148"
}

test "a straggler from just before the change is settled by the line after it" {
  expect outcome([119, 60, 119, 61]) == "119 120 119 121"
}

test "lines that are out of order settle nothing" {
  expect outcome([90, 10]) == "? 10"
  expect outcome([130, 110, 70]) == "190 ? ?"
  expect outcome([110, 100, 70]) == "110 160 ?"
  expect outcome([9000, 50, 110, 70]) == "9060 50 110 130"
}

// This tries every way to read the lines, and sees which keep them in order.
fn possible_minutes(shown: [Int], line: Int, jitter: Int) -> Set<Int> {
  var possible = Set<Int>()
  for choice in 0..(1 << shown.size) {
    truth = List.filled_by(shown.size, i => {
      is_late = shown[i] >= 120 or (shown[i] >= 60 and (choice >> i) % 2 == 1)
      if is_late { shown[i] + 60 } else { shown[i] }
    })

    var is_in_order = true
    for i, minute in truth {
      if truth[..i].any(earlier => earlier - jitter > minute) { is_in_order = false }
    }

    if is_in_order { possible.add(truth[line]) }
  }

  possible
}

test "a line is settled exactly when one reading alone keeps the lines in order" {
  minutes = [59, 60, 61, 62, 90, 118, 119, 120]
  jitter = each(0, 1, 2)
  for code in 0..8.pow(4) {
    shown = List.filled_by(4, i => minutes[code / 8.pow(i) % 8])
    if possible_minutes(shown, 0, jitter).is_empty() { continue }
    for line, word in outcome(shown, 1m * jitter).words().list() {
      possible = possible_minutes(shown, line, jitter).keys()
      expect word.to_int() == if possible.size == 1 { possible[0] } else { none }
    }
  }
}

// How long a doubtful line waits: --lookahead, --wait, pipes and signals.
import server/scenarios { start_command, write_file }
import ./command_helpers { PieceSize, expect_lines, expect_output, output_after, with_tool }
import ./filter { Filter }
import ./filter_helpers { filtered, settings_for }
import ./settings { Settings }

test "a line waits for only so many more" with scenarios {
  (lookahead, first, second) =
    each((0, "?ambiguous", "?ambiguous"), (1, "?ambiguous", ""), (2, "", ""))
  with_tool(() => expect_lines("--lookahead {lookahead}", [
    ("2026-11-01 01:40:00", "2026-11-01T05:40:00Z{first}", "web1 a"),
    ("2026-11-01 01:50:00", "2026-11-01T05:50:00Z{second}", "web1 b"),
    ("2026-11-01 01:10:00", "2026-11-01T06:10:00Z", "web1 c"),
  ]))
}

test "in a pipe, a sure line goes out at once and a doubtful one after the wait" with scenarios {
  with_tool(() => {
    process = start_command("clocks")
    process.type_text("2026-11-01 00:59:00 web1 a\n2026-11-01 01:30:00 web1 b\n")
    sure = "2026-11-01T04:59:00Z web1 a\n"
    expect output_after(process, 100ms) == sure

    // More input doesn't put the deadline off, and half a line is kept for its other half.
    expect output_after(process, 1s) == sure
    process.type_text("no time\n2026-11-01 01:1")
    expect output_after(process, 800ms) == sure
    marked = sure + "2026-11-01T05:30:00Z?ambiguous web1 b\nno time\n"
    expect output_after(process, 200ms) == marked

    process.type_text("0:00 web1 c\n")
    expect output_after(process, 100ms) == marked + "2026-11-01T06:10:00Z web1 c\n"
    process.close_input()
    expect process.wait_for_exit(1s) == 0
  })
}

test "a pipe may deliver its bytes in any pieces" (sizes: List<PieceSize>) with scenarios {
  input =
    "Nov  1 01:50:00.50 web1 é\r\n\n\r  at main\n2026-11-01 01:10:00 web1 b\nNov  1 01:20:00 db1"
  expected = "2026-11-01T05:50:00.50Z web1 é\r\n\n\r  at main\n2026-11-01T06:10:00Z web1 b\n"
    + "2026-11-01T05:18:30Z?ambiguous db1"
  with_tool(() => {
    process = start_command("clocks")
    var rest = input.bytes
    for size in sizes {
      piece = rest.first_items(size)
      process.type_bytes(piece)
      rest = rest[piece.size..]
      expect expected.starts_with(output_after(process, 1ms))
    }

    process.type_bytes(rest)
    process.close_input()
    expect process.wait_for_exit(1s) == 0
    expect process.stdout() == expected
  })
}

test "evidence that comes within the wait settles a line" with scenarios {
  with_tool(() => {
    process = start_command("clocks --wait 1m")
    process.type_text("Nov  1 01:50:00 web1 a\n")
    expect output_after(process, 59s) == ""
    process.type_text("2026-11-01 01:10:00 web1 b\n")
    expect output_after(process, 100ms)
      == "2026-11-01T05:50:00Z web1 a\n2026-11-01T06:10:00Z web1 b\n"
  })
}

test "evidence counts even if it's behind another host's line that waits" with scenarios {
  with_tool(() => {
    process = start_command("clocks")
    process.type_text("2026-11-01 01:50:00 web1 a\n")
    expect output_after(process, 300ms) == ""
    process.type_text("Mar  3 12:00:00 gate b\n2026-11-01 01:05:00 web1 c\n")
    expect output_after(process, 3s) == """
      2026-11-01T05:50:00Z web1 a
      2027-03-03T12:02:00Z?year gate b
      2026-11-01T06:05:00Z web1 c

      """
  })
}

test "a line with two doubts waits once for each" with scenarios {
  with_tool(() => {
    process = start_command("clocks")
    process.type_text("Mar  1 2026 12:00:00 web1 a\nNov  1 01:30:00 web1 b\n")
    sure = "2026-03-01T17:00:00Z web1 a\n"
    expect output_after(process, 3900ms) == sure
    expect output_after(process, 200ms) == sure + "2026-11-01T05:30:00Z?year?ambiguous web1 b\n"
  })
}

test "a line that nothing can settle any more doesn't wait" with scenarios {
  with_tool(() => {
    process = start_command("clocks")
    process.type_text("2026-11-01 01:30:00 web1 a\n2026-11-01 02:05:00 web1 b\n")
    expect output_after(process, 100ms)
      == "2026-11-01T05:30:00Z?ambiguous web1 a\n2026-11-01T07:05:00Z web1 b\n"
  })
}

test "a busy pipe doesn't keep a doubtful line waiting" with scenarios {
  with_tool(() => {
    process = start_command("clocks")
    process.type_text("2026-11-01 01:30:00 web1 a\n")

    // Neither more doubtful lines nor a line that never ends put its deadline off.
    more = each("2026-11-01 01:30:00 web1 b\n", "at main\n", "x")
    for _ in 0..19 {
      expect output_after(process, 100ms) == ""
      process.type_text(more)
    }

    expect output_after(process, 150ms).starts_with("2026-11-01T05:30:00Z?ambiguous web1 a\n")
  })
}

test "in a file, lines wait for their evidence however short the wait" with scenarios {
  with_tool(() => {
    trace = "    at main\n".repeat(2000)
    write_file("long", "Nov  1 01:50:00 web1 a\n{trace}2026-11-01 01:10:00 web1 b\n")
    expected = "2026-11-01T05:50:00Z web1 a\n{trace}2026-11-01T06:10:00Z web1 b\n"
    expect_output("long --wait 1ms", "", expected)
  })
}

test "a signal lets out the lines that are waiting" with scenarios {
  with_tool(() => {
    process = start_command("clocks --wait 1h")
    process.type_text("2026-11-01 01:30:00 web1 a\nhalf")
    expect output_after(process, 1s) == ""
    process.signal(:term)
    expect process.wait_for_exit(1s) == 143
    expect process.stdout() == "2026-11-01T05:30:00Z?ambiguous web1 a\nhalf"
    expect process.stderr() == ""
  })
}

// The years of the last two are guesses, which no other line settles.
table Piped     | text: Str {
  first_hour    | "2026-11-01 01:50:00 web1"
  second_hour   | "2026-11-01 01:05:00 web1"
  other_first   | "2026-11-01 01:40:00 db1"
  other_second  | "2026-11-01 01:10:00 db1"
  trace         | "  at main"
  guessed       | "Mar  3 12:00:00 gate"
  guessed_again | "Mar  4 12:00:00 mail"
}

table Pause | length: Duration {
  nothing   | 0s
  short     | 300ms
  half      | 1s
  almost    | 2s - 1ms
  whole     | 2s
}

data Arrival { pause: Pause, line: Piped }
type Arrivals = List<Arrival> where it.size <= 12

fn pipe_settings() -> Settings { settings_for(lookahead: 100, today: "2031-06-01") }

// A filter on a pipe that stays open, with a wait of two seconds, and when each line went out.
data Pipe { filter: Filter, now: Duration = 0s, output: List<(Duration, Text)> = [] }

fn Pipe.wait(edit self, length: Duration) {
  end = @now + length
  loop {
    while @filter.next() is some(ready) { @output.push((@now, ready.rewritten().utf8_lossy())) }
    if @now == end { return }
    step = min(@filter.time_left() else length, end - @now)
    @filter.pass_time(step)
    @now += step
  }
}

test "on a pipe, what comes within the wait counts, and no line is held for over twice that" (
  arrivals: Arrivals,
) {
  // The first line dates the others, as today's date is years away.
  var pipe = Pipe { filter: Filter.new(pipe_settings()) }
  var input: List<Text> = ["2026-11-01T00:00:00Z other"], times: List<Duration> = [0s]
  pipe.filter.add(input[0].bytes)
  for arrival in arrivals {
    pipe.wait(arrival.pause.length)
    pipe.filter.add(arrival.line.text.bytes)
    input.push(arrival.line.text)
    times.push(pipe.now)
  }

  pipe.wait(1m)
  expect pipe.output.size == input.size
  for at, (sent, line) in pipe.output {
    expect sent - times[at] <= 4s

    // It's as in a file that ends with the lines that came in time, or with some later ones.
    in_time = times.count(arrived => arrived - times[at] < 2s)
    from_file = filtered(input[..in_time], pipe_settings())[at]
    expect line == from_file
      or (from_file.contains("?ambiguous") and line == filtered(input, pipe_settings())[at])
  }
}

test "a line waits beyond its time only for lines that came within it" {
  (pause, held) = each((0s, 2s), (300ms, 2300ms), (1900ms, 3900ms), (2100ms, 2s))
  var pipe = Pipe { filter: Filter.new(pipe_settings()) }
  pipe.filter.add(Piped.first_hour.text.bytes)
  for length in [pause, 2100ms - pause] {
    pipe.wait(length)
    pipe.filter.add(Piped.guessed.text.bytes)
  }

  pipe.wait(1m)
  expect pipe.output[0].0 == held
}

test "a wait that ends late, as when the tool was stopped, doesn't cost a line its evidence" {
  var pipe = Pipe { filter: Filter.new(pipe_settings()) }
  pipe.filter.add(Piped.first_hour.text.bytes)
  pipe.wait(0s)
  pipe.filter.pass_time(1m)
  for line in [Piped.guessed, Piped.second_hour] { pipe.filter.add(line.text.bytes) }
  pipe.wait(1m)
  expect pipe.output[0] == (2s, "2026-11-01T05:50:00Z web1")
}

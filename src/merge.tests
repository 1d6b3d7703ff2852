// --merge and --label, through the real main.
import tasks
import time
import server/scenarios { run_command, start_command, write_file }
import ./command_helpers {
  Lookahead, PieceSize, SampleLogs, expect_output, expect_refusal, merge_table, output_after,
  with_tool, write_lines,
}

test "in a merge, no file gives evidence to another, and the order is by true time" with scenarios {
  with_tool(() => {
    write_lines("a.log", ["2026-11-01 01:50:00 web1 a1", "2026-11-01 01:10:00 web1 a2"])
    write_lines("b.log", ["2026-11-01 01:30:00 web1 b1"])
    write_lines("c.log", ["2026-11-01 05:55:00 utc1 c1", "2026-11-01 06:20:00 utc1 c2"])
    write_file("clocks", merge_table)
    expect_output(
      "--merge --to eastern a.log b.log c.log",
      "",
      """
        2026-11-01T01:30:00-04:00?ambiguous web1 b1
        2026-11-01T01:50:00-04:00 web1 a1
        2026-11-01T01:55:00-04:00 utc1 c1
        2026-11-01T01:10:00-05:00 web1 a2
        2026-11-01T01:20:00-05:00 utc1 c2

        """,
    )
  })
}

test "a merge goes by whole fractions and leap seconds" with scenarios {
  with_tool(() => {
    write_file("clocks", merge_table)
    write_lines("a.log", [
      "2026-12-31 23:59:58.50 a1",
      "2026-12-31 23:59:58.5000000001 a2",
      "2026-12-31 23:59:60.1 a3",
      "2027-01-01 00:00:00.000 a4",
    ])
    write_lines("b.log", [
      "2026-12-31 23:59:58.5 b1",
      "2026-12-31 23:59:59.9 b2",
      "2026-12-31 23:59:60.9 b3",
      "2027-01-01 00:00:00 b4",
    ])
    expect_output(
      "--merge --host utc1 a.log b.log",
      "",
      """
        2026-12-31T23:59:58.50Z a1
        2026-12-31T23:59:58.5Z b1
        2026-12-31T23:59:58.5000000001Z a2
        2026-12-31T23:59:59.9Z b2
        2026-12-31T23:59:60.1Z a3
        2026-12-31T23:59:60.9Z b3
        2027-01-01T00:00:00.000Z a4
        2027-01-01T00:00:00Z b4

        """,
    )
  })
}

test "a merge keeps records whole, and adds a newline only between lines" with scenarios {
  with_tool(() => {
    write_file("clocks", merge_table)
    write_file(
      "a.log",
      """
        start of a
        2026-07-01 10:00:05 utc1 a1
        2026-07-01 10:00:09 stranger a2
        2026-07-01 10:00:01 utc1 a3
        """,
    )
    write_file("empty.log", "")
    write_file("b.log", "start of b\n2026-07-01 10:00:03 utc1 b1\n2026-07-01 10:00:07 utc1 b2")
    write_file("notes.txt", "no times here")
    expect_output(
      "--merge a.log empty.log b.log notes.txt",
      "",
      """
        start of a
        start of b
        no times here
        2026-07-01T10:00:03Z utc1 b1
        2026-07-01T10:00:05Z utc1 a1
        2026-07-01 10:00:09?unknown-host stranger a2
        2026-07-01T10:00:01Z utc1 a3
        2026-07-01T10:00:07Z utc1 b2
        """,
    )
    expect_output("--merge notes.txt empty.log", "", "no times here")
  })
}

test "in a merge, a CSV line starts a record whatever its second field" with scenarios {
  with_tool(() => {
    write_lines("hits.csv", [
      "time,id,method",
      "2026-07-01 12:00:01,f32a9c,GET",
      "2026-07-01 12:00:03,3f2a9c,GET",
      "2026-07-01 12:00:05,10.0.0.7",
    ])
    write_lines("mail.log", ["2026-07-01 18:00:02,500 queued", "2026-07-01 18:00:04 sent"])
    expect_output(
      "--merge --host web1 hits.csv --host mail mail.log",
      "",
      """
        time,id,method
        2026-07-01T16:00:01Z,f32a9c,GET
        2026-07-01T16:00:02.500Z queued
        2026-07-01T16:00:03Z,3f2a9c,GET
        2026-07-01T16:00:04Z sent
        2026-07-01T16:00:05Z,10.0.0.7

        """,
    )
  })
}

test "a merge waits for a pipe as long as it takes, and writes what's ready first" with scenarios {
  with_tool(() => {
    process = start_command("--merge --wait 1ms clocks log -")
    process.type_text("start\n2026-11-01 01:50:00 web1 b\n")
    expect output_after(process, 1h) == "start\n"
    process.type_text("2026-11-01 01:10:00 web1 c\n")
    settled = "start\n2026-11-01T05:50:00Z web1 b\n2026-11-01T06:10:00Z web1 c\n"
    expect output_after(process, 1h) == settled
    process.close_input()
    expect process.wait_for_exit(1s) == 0
    expect process.stdout() == settled + "2026-11-01T06:30:00Z a\n"
  })
}

test "a merge that can't start writes nothing, and says why" with scenarios {
  with_tool(() => {
    write_file("a.log", "start of a\n2026-07-01 12:00:00 x\n")
    for (arguments, message) in [
      ("a.log missing.log", "\"missing.log\": no such file or folder"),
      ("a.log .", "\".\": it's a folder"),
      ("a.log --host web9 log", "--host: web9 isn't in the table"),
      ("--host web9 --host web1 a.log", "--host: web9 isn't in the table"),
      ("a.log --host web1", "--host has no FILE after it (see --help)"),
      ("a.log --year 2026 --to UTC", "--year has no FILE after it (see --help)"),
      ("- a.log -", "only one FILE may be - (see --help)"),
      ("", "--merge needs a FILE (see --help)"),
    ] {
      expect_refusal("--merge --host web1 clocks {arguments}", message)
    }
  })
}

test "--label names each line's host, or else its file" with scenarios {
  with_tool(() => {
    write_lines("syslog", ["Jul  1 12:00:04 web2 haproxy: web1 is down"])
    write_lines("app.log", [
      "2026-07-01 12:00:01,250 ERROR query failed",
      "java.sql.SQLException: closed",
      "\tat Pool.get(Pool.java:7)",
      "",
      "2026-07-01 12:00:05,000 INFO retrying",
    ])
    write_lines("access.log", [
      `10.0.0.7 - - [01/Jul/2026:12:00:01 -0400] "GET /a" 200`,
      `10.0.0.2 - - [01/Jul/2026:12:00:02 -0400] "GET /b" 500`,
    ])
    write_lines("pg.log", [
      "2026-07-01 12:01:30 FATAL: out of memory",
      "2026-07-01 12:01:33 LOG: restarting",
    ])
    expected = """
      db1\t2026-07-01T16:00:00Z FATAL: out of memory
      web1\t10.0.0.7 - - [2026-07-01T16:00:01Z] "GET /a" 200
      web1\t2026-07-01T16:00:01.250Z ERROR query failed
      web1\tjava.sql.SQLException: closed
      web1\t\tat Pool.get(Pool.java:7)
      web1\t
      web1\t10.0.0.2 - - [2026-07-01T16:00:02Z] "GET /b" 500
      db1\t2026-07-01T16:00:03Z LOG: restarting
      syslog\t2026-07-01T16:00:04Z web2 haproxy: web1 is down
      web1\t2026-07-01T16:00:05.000Z INFO retrying

      """
    files = "syslog --host web1 app.log access.log --host db1 pg.log"
    expect_output("--merge --label --year 2026 {files}", "", expected)
  })
}

test "--host and --year apply to the files after them, and a label is as typed" with scenarios {
  with_tool(() => {
    write_lines("new.log", ["Jan  1 00:00:02 web1 rotated"])
    write_lines("app.log", ["Dec 31 23:59:59 closing the books", "Jan  1 00:00:03 books closed"])
    input = "Dec 31 23:59:58 web1 last job\nJan  1 00:00:01 web1 first job\n"
    expected = """
      -\t2027-01-01T04:59:58Z web1 last job
      WEB2\t2027-01-01T04:59:59Z closing the books
      -\t2027-01-01T05:00:01Z web1 first job
      new.log\t2027-01-01T05:00:02Z web1 rotated
      WEB2\t2027-01-01T05:00:03Z books closed

      """
    files = "--year 2027 new.log --year 2026 - --host WEB2 app.log"
    expect_output("--merge {files} --label", input, expected)
  })
}

test "--label is refused without --merge" with scenarios {
  with_tool(() => expect_refusal("--label clocks log", "--label needs --merge (see --help)"))
}

test "a signal ends every input of a merge where it is, and what was read goes out" with scenarios {
  with_tool(() => {
    write_lines("a.log", ["2026-11-01T05:00:00Z a1", "2026-11-01T06:00:00Z a2", "  at main"])
    process = start_command("--merge clocks a.log -")
    process.type_text("2026-11-01T04:00:00Z b1\n2026-11-01 01:30:00 web1 b2\nhalf")
    expect output_after(process, 1m) == "2026-11-01T04:00:00Z b1\n"
    process.signal(:term)
    expect process.wait_for_exit(1s) == 143
    expect process.stderr() == ""
    expect process.stdout() == """
      2026-11-01T04:00:00Z b1
      2026-11-01T05:00:00Z a1
      2026-11-01T05:30:00Z?ambiguous web1 b2
      half
      2026-11-01T06:00:00Z a2
        at main

      """
  })
}

test "a reader that goes away ends a merge quietly" with scenarios {
  with_tool(() => {
    process = start_command("--merge clocks log log")
    process.close_output()
    expect process.wait_for_exit(1m) == 141
    expect process.stderr() == ""
  })
}

data Labeled { time: Moment?, text: Text }

// Merges what each file gives alone, going by the times that are written there.
fn merged_by_hand(outputs: [Text], labels: [Text]) -> Text {
  var lines = List<Text>(), unsent = List<List<Labeled>>()
  for file, output in outputs {
    var rest = output[..], labeled = List<Labeled>()
    while not rest.is_empty() {
      line = rest.first_bytes(rest.find_or_end('\n') + 1)
      rest = rest[line.size..]
      labeled.push(Labeled {
        time: time.parse(line.cut(' ').0.cut('?').0),
        text: "{labels[file]}\t{line}",
      })
    }

    while labeled.first() is some(Labeled { time: none, .. }) { lines.push(labeled.remove(0).text) }
    if not labeled.is_empty() { unsent.push(labeled) }
  }

  while unsent.find_min_by(file => file[0].time else panic("it's a record")) is some(at) {
    size = 1 + (unsent[at][1..].find_where(line => line.time is not none) else unsent[at].size - 1)
    for _ in 0..size { lines.push(unsent[at].remove(0).text) }
    unsent.retain(file => not file.is_empty())
  }

  last = lines.pop() else return ""
  lines.map(line => line.trim_suffix("\n") + "\n").join("") + last
}

test "a merge has what each file gives alone, even from a slow pipe" (
  logs: SampleLogs,
  lookahead: Lookahead,
  piece_size: PieceSize,
) with scenarios {
  options = "clocks --to eastern --wait 1ms --lookahead {lookahead}"
  with_tool(() => {
    var names = List<Text>(), alone = List<Text>()
    for at, log in logs {
      write_file("log{at}", log.text())
      names.push(if at == logs.size / 2 { "-" } else { "log{at}" })
      alone.push(run_command("{options} log{at}").stdout)
    }

    process = start_command("--merge --label {options} {names.join(" ")}")
    for piece in logs[logs.size / 2].text().bytes.chunks(piece_size) {
      _ = tasks.sleep(1s)
      process.type_bytes(piece)
    }

    process.close_input()
    expect process.wait_for_exit(1s) == 0
    expect process.stdout() == merged_by_hand(alone, names)
  })
}

// These tests run the real main on a simulated machine.
import server/scenarios { CommandResult, run_command, start_command, write_file }
import ./command_helpers {
  eastern_names, expect_lines, expect_output, expect_refusal, table_for_2026, with_tool,
}

test "a time with an offset is rewritten in UTC" with scenarios {
  with_tool(() => {
    expect_output("log", "", "2026-11-01T06:30:00Z a\n")
    expect_output("-", "2027-01-01 00:15:00,0100 +0530 a\n", "2026-12-31T18:45:00.0100Z a\n")
    expect_output("", "2016-12-31T18:59:60.5-05:00 leap\n", "2016-12-31T23:59:60.5Z leap\n")
  })
}

test "line endings, and lines with no timestamp, stay as they are" with scenarios {
  with_tool(() => {
    expect_output("", "", "")
    expect_output(
      "",
      "2026-11-01 01:30:00Z a\r\n\n  at main\r\n2026-11-01 01:30:01Z",
      "2026-11-01T01:30:00Z a\r\n\n  at main\r\n2026-11-01T01:30:01Z",
    )
  })
}

test "a local time is read in its host's zone, and the clock's error is corrected" with scenarios {
  with_tool(() => {
    expect_output("", "2026-07-01 12:00:00 WEB1 a", "2026-07-01T16:00:00Z WEB1 a")
    expect_output("", "2026-07-01 12:00:00 mail a", "2026-07-01T10:00:00Z mail a")
    expect_output("", "2026-12-01 12:00:00.50 db1 a", "2026-12-01T16:58:30.50Z db1 a")
    expect_output("", "2026-12-31T23:59:00Z gate a", "2027-01-01T00:01:00Z gate a")
    expect_output("--host MAIL", "2026-07-01 12:00:00 web1", "2026-07-01T10:00:00Z web1")

    // db1 is fast, so it left daylight saving before the others did.
    expect_output("", "2026-11-01 02:00:30 db1", "2026-11-01T06:59:00Z db1")
  })
}

test "a listed host is corrected even if its name isn't ASCII" with scenarios {
  with_tool(() => {
    write_file("clocks", "host сервер UTC fast 1h\n")
    expect_output("", "2026-07-01T12:00:00Z сервер a", "2026-07-01T11:00:00Z сервер a")
  })
}

test "any name that the table takes finds its own entry" with scenarios {
  name = each("a", "Z9", "7", "é", "_", "[", "(", "-", ":", "::1") + each("db", "DB.x", "]", "db:")
  written = name.trim_suffix(":") + each("", ":")
  with_tool(() => {
    write_file("clocks", "host {name} UTC fast 1h\nhost * UTC\n")
    expect_lines("", [
      ("2026-07-01T12:00:00Z", "2026-07-01T11:00:00Z", "{written} a"),
      ("2026-07-01 12:00:00", "2026-07-01T11:00:00Z", "{written} b"),
      ("2026-07-01 12:00:00", "2026-07-01 12:00:00?unknown-host", "[core:error] c"),
      ("2026-07-01 12:00:00", "2026-07-01 12:00:00?unknown-host", "* d"),
    ])
    expect_lines("--host={written}", [("2026-07-01 12:00:00", "2026-07-01T11:00:00Z", "e")])
  })
}

test "a leap second that a clock's error moves counts as the second before" with scenarios {
  with_tool(() => expect_lines("", [
    ("2016-12-31T23:59:60Z", "2016-12-31T23:59:60Z", "web1 a"),
    ("2016-12-31T23:59:60Z", "2016-12-31T23:58:29Z", "db1 b"),
    ("2016-12-31T23:59:60.5Z", "2017-01-01T00:01:59.5Z", "gate c"),
  ]))
}

test "a 60th second that can't be a leap second is invalid" with scenarios {
  with_tool(() => expect_lines("", [
    ("2026-07-01 12:34:60", "2026-07-01 12:34:60?invalid", "web1 a"),
  ]))
}

test "the output's zone can be chosen" with scenarios {
  with_tool(() => {
    input = "2026-11-01T05:59:59Z a\n2026-11-01T06:00:00Z a\n"
    expect_output(
      "--to eastern",
      input,
      "2026-11-01T01:59:59-04:00 a\n2026-11-01T01:00:00-05:00 a\n",
    )
    expect_output(
      "--to -00:30",
      input,
      "2026-11-01T05:29:59-00:30 a\n2026-11-01T05:30:00-00:30 a\n",
    )
  })
}

test "every form is rewritten at the offset that --to gives, but an indented one isn't"
    with scenarios {
  input = """
      2026/07/01 12:00:00 web1 a
      <34>Jul  1 18:00:01 mail: b
      <34>1 2026-07-01T15:58:02.5Z gate c
        2026-07-01 12:00:04 web1 is quoted
      Jul  1 2026 12:01:33 DB1 d
      """
  expected = """
      2026-07-01T21:30:00+05:30 web1 a
      <34>2026-07-01T21:30:01+05:30 mail: b
      <34>1 2026-07-01T21:30:02.5+05:30 gate c
        2026-07-01 12:00:04 web1 is quoted
      2026-07-01T21:30:03+05:30 DB1 d
      """
  with_tool(() => expect_output("--to +05:30", input, expected))
}

test "a doubtful time is marked" with scenarios {
  with_tool(() => {
    expect_output("", "2026-11-01 01:30:00.5 web1 a", "2026-11-01T05:30:00.5Z?ambiguous web1 a")
    expect_output("", "2026-03-08 02:30:00 web1 a", "2026-03-08T07:30:00Z?skipped web1 a")
    expect_output("", "2026-07-01 12:00:00,5 other a", "2026-07-01 12:00:00,5?unknown-host other a")
    for stamp in ["2026-02-29 12:00:00", "2026-02-01 24:00:00Z", "9999-12-31 23:00:00"] {
      expect_output("", "{stamp} web1 a", "{stamp}?invalid web1 a")
    }
  })
}

const extreme_table = """
  zone z +23:59
  change z 0000-01-01T00:00:00Z -23:59
  change z 0000-01-03T00:00:00Z +23:59
  change z 9999-12-31T12:00:00Z -23:59
  host a z
  host b z fast 30000y
  host c z slow 30000y
  """

test "times at the ends of the calendar, and clocks that are out by more than it" with scenarios {
  host = each("a", "b", "c")
  dates = ["0000-01-01", "Dec 31", "0000-01-02", "9999-12-30", "9999-12-31", "Jan  1"]
  input = dates.map(date => "{date} 00:00:00 {host}\n{date} 23:59:60 {host}\n").join("")
  with_tool(() => {
    write_file("extreme", extreme_table)
    CommandResult { exit_code, stdout, stderr } =
      run_command("extreme --to {each("z", "UTC")}", input: input)
    expect exit_code == 0 and stderr == "" and stdout.lines().size == 12
    if host != "a" { expect stdout.lines().all(line => line.contains("?")) }
  })
}

test "a reader that goes away ends the tool quietly" with scenarios {
  with_tool(() => {
    process = start_command("clocks log")
    process.close_output()
    expect process.wait_for_exit(1m) == 141
    expect process.stderr() == ""
  })
}

test "a run that can't start says why" with scenarios {
  with_tool(() => {
    expect_refusal(each("clocks x", "x log"), "\"x\": no such file or folder")
    expect_refusal("broken log", "broken:2: no line above defines this zone")
    expect_refusal("clocks --to mars", "--to: mars is neither an offset nor a zone in the table")
    expect_refusal("clocks --host web9", "--host: web9 isn't in the table")

    write_file("clocks", table_for_2026 + eastern_names + "host est eastern")
    expect_refusal("clocks", "clocks:9: a host and an abbreviation can't have the same name")
    write_file("clocks", table_for_2026 + "covers eastern 2027 2026")
    expect_refusal(
      "clocks",
      "clocks:7: expected a first and a last year, in order and from 0 to 9999",
    )
  })
}

test "without --merge there's one FILE, and the last --host and --year count" with scenarios {
  with_tool(() => {
    write_file("a.log", "start of a\n2026-07-01 12:00:00 x\n")
    expect_output("a.log --host web1", "", "start of a\n2026-07-01T16:00:00Z x\n")
    expect_lines("--host web9 --year 2020 - --host web1 --year 2026", [
      ("Jul  1 12:00:00", "2026-07-01T16:00:00Z", "x"),
    ])
    expect_refusal(
      "clocks a.log log",
      "too many arguments for TABLE [FILE]: expected at most 2 (see --help)",
    )
  })
}

// What one line's timestamp becomes: its zone, its marks, leap seconds and the calendar's ends.
import server/scenarios { CommandResult, run_command, write_file }
import ./command_helpers { expect_lines, expect_output, with_tool }

test "a time with an offset is rewritten in UTC" with scenarios {
  with_tool(() => {
    expect_output("log", "", "2026-11-01T06:30:00Z a\n")
    expect_output("-", "2027-01-01 00:15:00,0100 +0530 a\n", "2026-12-31T18:45:00.0100Z a\n")
    expect_output("", "2016-12-31T18:59:60.5-05:00 leap\n", "2016-12-31T23:59:60.5Z leap\n")
  })
}

test "the output's zone can be chosen" with scenarios {
  with_tool(() => {
    input = "2026-11-01T05:59:59Z a\n2026-11-01T06:00:00Z a\n"
    expect_output(
      "--to eastern",
      input,
      "2026-11-01T01:59:59-04:00 a\n2026-11-01T01:00:00-05:00 a\n",
    )
    expect_output(
      "--to -00:30",
      input,
      "2026-11-01T05:29:59-00:30 a\n2026-11-01T05:30:00-00:30 a\n",
    )
  })
}

test "every form is rewritten at the offset that --to gives, but an indented one isn't"
    with scenarios {
  input = """
      2026/07/01 12:00:00 web1 a
      <34>Jul  1 18:00:01 mail: b
      <34>1 2026-07-01T15:58:02.5Z gate c
        2026-07-01 12:00:04 web1 is quoted
      Jul  1 2026 12:01:33 DB1 d
      """
  expected = """
      2026-07-01T21:30:00+05:30 web1 a
      <34>2026-07-01T21:30:01+05:30 mail: b
      <34>1 2026-07-01T21:30:02.5+05:30 gate c
        2026-07-01 12:00:04 web1 is quoted
      2026-07-01T21:30:03+05:30 DB1 d
      """
  with_tool(() => expect_output("--to +05:30", input, expected))
}

test "a doubtful time is marked" with scenarios {
  with_tool(() => {
    expect_output("", "2026-11-01 01:30:00.5 web1 a", "2026-11-01T05:30:00.5Z?ambiguous web1 a")
    expect_output("", "2026-03-08 02:30:00 web1 a", "2026-03-08T07:30:00Z?skipped web1 a")
    expect_output("", "2026-07-01 12:00:00,5 other a", "2026-07-01 12:00:00,5?unknown-host other a")
    for stamp in ["2026-02-29 12:00:00", "2026-02-01 24:00:00Z", "9999-12-31 23:00:00"] {
      expect_output("", "{stamp} web1 a", "{stamp}?invalid web1 a")
    }
  })
}

test "a leap second that a clock's error moves counts as the second before" with scenarios {
  with_tool(() => expect_lines("", [
    ("2016-12-31T23:59:60Z", "2016-12-31T23:59:60Z", "web1 a"),
    ("2016-12-31T23:59:60Z", "2016-12-31T23:58:29Z", "db1 b"),
    ("2016-12-31T23:59:60.5Z", "2017-01-01T00:01:59.5Z", "gate c"),
  ]))
}

test "a 60th second that can't be a leap second is invalid" with scenarios {
  with_tool(() => expect_lines("", [
    ("2026-07-01 12:34:60", "2026-07-01 12:34:60?invalid", "web1 a"),
  ]))
}

const extreme_table = """
  zone z +23:59
  change z 0000-01-01T00:00:00Z -23:59
  change z 0000-01-03T00:00:00Z +23:59
  change z 9999-12-31T12:00:00Z -23:59
  host a z
  host b z fast 30000y
  host c z slow 30000y
  """

test "times at the ends of the calendar, and clocks that are out by more than it" with scenarios {
  host = each("a", "b", "c")
  dates = ["0000-01-01", "Dec 31", "0000-01-02", "9999-12-30", "9999-12-31", "Jan  1"]
  input = dates.map(date => "{date} 00:00:00 {host}\n{date} 23:59:60 {host}\n").join("")
  with_tool(() => {
    write_file("extreme", extreme_table)
    CommandResult { exit_code, stdout, stderr } =
      run_command("extreme --to {each("z", "UTC")}", input: input)
    expect exit_code == 0 and stderr == "" and stdout.lines().size == 12
    if host != "a" { expect stdout.lines().all(line => line.contains("?")) }
  })
}

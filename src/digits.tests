// --digits, through the real main.
import server/scenarios { CommandResult, run_command, write_file }
import ./command_helpers {
  Lookahead, SampleLogs, expect_lines, expect_output, merge_table, with_tool, write_lines,
}

test "--digits fills out the fraction of each form, and of no time in a message" with scenarios {
  with_tool(() => {
    write_file("clocks", merge_table)
    expect_lines("--digits 3", [
      ("2026-07-01 12:00:01", "2026-07-01T16:00:01.000Z", "web1 started"),
      ("Jul  1 12:00:01.05", "2026-07-01T16:00:01.050Z", "web2 ready at 12:00:01.5"),
      ("2026-07-01 12:01:31,250", "2026-07-01T16:00:01.250Z", "db1 ERROR query failed"),
      ("\tsince", "\tsince", "2026-07-01T16:00:00Z"),
      ("2026-07-01T16:00:01.5Z", "2026-07-01T16:00:01.500Z", "utc1 retrying"),
      (
        "10.0.0.7 - - [01/Jul/2026:12:00:02 -0400]",
        "10.0.0.7 - - [2026-07-01T16:00:02.000Z]",
        `"GET /a" 200`,
      ),
    ])
    expect_output(
      "--host web1 --digits 1",
      """
        2026-07-01 12:00:01,42,ok
        2026-07-01 12:00:02 PDT b
        [Wed Jul  1 12:00:03.7 2026] c
        Jul  1 01:00:04 PM d

        """,
      """
        2026-07-01T16:00:01.0Z,42,ok
        2026-07-01 12:00:02?unread PDT b
        [2026-07-01T16:00:03.7Z] c
        2026-07-01T17:00:04.0Z d

        """,
    )
  })
}

test "--digits goes before the offset and the marks, and applies to a leap second" with scenarios {
  with_tool(() => {
    write_file("clocks", merge_table)
    expect_lines("--to eastern --digits 6", [
      ("2026-03-08 02:30:00.25", "2026-03-08T03:30:00.250000-04:00?skipped", "web2 skipped"),
      ("2026-11-01 01:30:00", "2026-11-01T01:30:00.000000-04:00?ambiguous", "web1 twice"),
      ("2026-12-31 23:59:60.123", "2026-12-31T18:59:60.123000-05:00", "utc1 leap"),
      ("2028-01-10 09:00:00.000001", "2028-01-10T09:00:00.000001-05:00?outside-table", "web2 late"),
    ])
  })
}

test "--digits doesn't touch a timestamp that's left as it was written" with scenarios {
  with_tool(() => {
    expect_lines("--digits 3", [
      ("2026-07-01 12:00:01,5", "2026-07-01 12:00:01,5?unknown-host", "stranger a"),
      ("2026-02-30 12:00:02", "2026-02-30 12:00:02?invalid", "web1 b"),
      ("2026-07-01 12:00:03 -0400", "2026-07-01T16:00:03.000Z", "stranger c"),
    ])
    expect_lines("--digits 3 --year 2027", [
      ("Feb 28 12:00:00", "2027-02-28T17:00:00.000Z", "web1 a"),
      ("Feb 29 12:00:00.5", "Feb 29 12:00:00.5?year", "web1 b"),
      ("2027-03-01 12:34:60", "2027-03-01 12:34:60?invalid", "web1 c"),
    ])
  })
}

test "--digits neither cuts nor rounds a longer fraction" with scenarios {
  with_tool(() => expect_lines("--digits 3", [
    ("2026-07-01 12:00:01.123456", "2026-07-01T16:00:01.123456Z", "web1 a"),
    ("2026-07-01 12:00:01,250000", "2026-07-01T16:00:01.250000Z", "web1 b"),
    ("2026-12-31T23:59:59.9999999999Z", "2026-12-31T23:59:59.9999999999Z", "web1 c"),
  ]))
}

test "--digits applies to every file of a merge, wherever it stands" with scenarios {
  with_tool(() => {
    write_lines("app.log", [
      "2026-07-01 12:00:01,50 a1",
      "\tat Pool.get(Pool.java:7)",
      "2026-07-01 12:00:02 a2",
    ])
    write_lines("pg.log", ["2026-07-01 12:01:31.499999999 b1", "2026-07-01 12:01:31.5 b2"])
    expected = """
      db1\t2026-07-01T16:00:01.499999999Z b1
      web1\t2026-07-01T16:00:01.500000000Z a1
      web1\t\tat Pool.get(Pool.java:7)
      db1\t2026-07-01T16:00:01.500000000Z b2
      web1\t2026-07-01T16:00:02.000000000Z a2

      """
    var arguments: List<Text> = [
      "--merge --label",
      "clocks",
      "--host web1 app.log",
      "--host db1 pg.log",
    ]
    arguments.insert(each(0..=4), "--digits 9")
    expect run_command(arguments.join(" ")) == CommandResult { stdout: expected }
  })
}

test "--digits takes only a whole number from 1 to 9" with scenarios {
  value = each("0", "10", "-1", "3.0", "three", "99999999999999999999", "")
  with_tool(() => {
    CommandResult { exit_code, stdout, stderr } =
      run_command("{each("", "--merge")} clocks log --digits {value}")
    expect exit_code == 2 and stdout == "" and stderr.contains("--digits")
    expect run_command("--help").stdout.contains("--digits N")
  })
}

type Digits = Int where 1 <= it <= 9

// Pads a line of the output that has its time in UTC. No sample's message has a Z.
fn padded_by_hand(line: Str, digits: Int) -> Text {
  (stamp, some(rest)) = line.cut('Z') else return line
  (whole, fraction) = stamp.cut('.')
  "{whole}.{(fraction else "").pad_end(digits, '0')}Z{rest}"
}

test "--digits only adds zeros, and changes no line's marks or place" (
  logs: SampleLogs,
  lookahead: Lookahead,
  digits: Digits,
) with scenarios {
  with_tool(() => {
    names = List.filled_by(logs.size, at => "log{at}")
    for at, log in logs { write_file(names[at], log.text()) }
    for files in ["log0", "--merge --label {names.join(" ")}"] {
      arguments = "--lookahead {lookahead} {files}"
      plain = run_command("clocks {arguments}").stdout
      expected = plain.split('\n').map(line => padded_by_hand(line, digits)).join("\n")
      expect_output("--digits {digits} {arguments}", "", expected)
    }
  })
}

// These tests run the real main on a simulated machine.
import server/scenarios { start_command, write_file }
import ./command_helpers {
  eastern_names, expect_lines, expect_output, expect_refusal, table_for_2026, with_tool,
}

test "line endings, and lines with no timestamp, stay as they are" with scenarios {
  with_tool(() => {
    expect_output("", "", "")
    expect_output(
      "",
      "2026-11-01 01:30:00Z a\r\n\n  at main\r\n2026-11-01 01:30:01Z",
      "2026-11-01T01:30:00Z a\r\n\n  at main\r\n2026-11-01T01:30:01Z",
    )
  })
}

test "a reader that goes away ends the tool quietly" with scenarios {
  with_tool(() => {
    process = start_command("clocks log")
    process.close_output()
    expect process.wait_for_exit(1m) == 141
    expect process.stderr() == ""
  })
}

test "a run that can't start says why" with scenarios {
  with_tool(() => {
    expect_refusal(each("clocks x", "x log"), "\"x\": no such file or folder")
    expect_refusal("broken log", "broken:2: no line above defines this zone")
    expect_refusal("clocks --to mars", "--to: mars is neither an offset nor a zone in the table")
    expect_refusal("clocks --host web9", "--host: web9 isn't in the table")

    write_file("clocks", table_for_2026 + eastern_names + "host est eastern")
    expect_refusal("clocks", "clocks:9: a host and an abbreviation can't have the same name")
    write_file("clocks", table_for_2026 + "covers eastern 2027 2026")
    expect_refusal(
      "clocks",
      "clocks:7: expected a first and a last year, in order and from 0 to 9999",
    )
  })
}

test "without --merge there's one FILE, and the last --host and --year count" with scenarios {
  with_tool(() => {
    write_file("a.log", "start of a\n2026-07-01 12:00:00 x\n")
    expect_output("a.log --host web1", "", "start of a\n2026-07-01T16:00:00Z x\n")
    expect_lines("--host web9 --year 2020 - --host web1 --year 2026", [
      ("Jul  1 12:00:00", "2026-07-01T16:00:00Z", "x"),
    ])
    expect_refusal(
      "clocks a.log log",
      "too many arguments for TABLE [FILE]: expected at most 2 (see --help)",
    )
  })
}

// These tests run the real main on a simulated machine.
import server/scenarios { CommandResult, run_command }

fn with_tool(scene: fn()) {
  scenarios.run(main, autostart: false, files: [("log", "2026-11-01 01:30:00-05:00 a\n")], scene)
}

fn expect_output(arguments: Str, input: Str, expected: Str) {
  expect run_command(arguments, input: input) == CommandResult { stdout: expected }
}

test "a time with an offset is rewritten in UTC" with scenarios {
  with_tool(() => {
    expect_output("log", "", "2026-11-01T06:30:00Z a\n")
    expect_output("-", "2027-01-01 00:15:00,0100 +0530 a\n", "2026-12-31T18:45:00.0100Z a\n")
    expect_output("", "2016-12-31T18:59:60.5-05:00 leap\n", "2016-12-31T23:59:60.5Z leap\n")
  })
}

test "line endings, and lines with no timestamp, stay as they are" with scenarios {
  with_tool(() => {
    expect_output("", "", "")
    expect_output(
      "",
      "2026-11-01 01:30:00Z a\r\n\n  at main\r\n2026-11-01 01:30:01Z",
      "2026-11-01T01:30:00Z a\r\n\n  at main\r\n2026-11-01T01:30:01Z",
    )
  })
}

test "a log that can't be read" with scenarios {
  with_tool(() => {
    expect run_command("x")
      == CommandResult { exit_code: 2, stderr: "oneclock: \"x\": no such file or folder\n" }
  })
}

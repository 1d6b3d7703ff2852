// Finding a line's host in the table, and going by its zone and its clock's error.
import server/scenarios { write_file }
import ./command_helpers { expect_lines, expect_output, with_tool }

test "a local time is read in its host's zone, and the clock's error is corrected" with scenarios {
  with_tool(() => {
    expect_output("", "2026-07-01 12:00:00 WEB1 a", "2026-07-01T16:00:00Z WEB1 a")
    expect_output("", "2026-07-01 12:00:00 mail a", "2026-07-01T10:00:00Z mail a")
    expect_output("", "2026-12-01 12:00:00.50 db1 a", "2026-12-01T16:58:30.50Z db1 a")
    expect_output("", "2026-12-31T23:59:00Z gate a", "2027-01-01T00:01:00Z gate a")
    expect_output("--host MAIL", "2026-07-01 12:00:00 web1", "2026-07-01T10:00:00Z web1")

    // db1 is fast, so it left daylight saving before the others did.
    expect_output("", "2026-11-01 02:00:30 db1", "2026-11-01T06:59:00Z db1")
  })
}

test "a listed host is corrected even if its name isn't ASCII" with scenarios {
  with_tool(() => {
    write_file("clocks", "host сервер UTC fast 1h\n")
    expect_output("", "2026-07-01T12:00:00Z сервер a", "2026-07-01T11:00:00Z сервер a")
  })
}

test "any name that the table takes finds its own entry" with scenarios {
  name = each("a", "Z9", "7", "é", "_", "[", "(", "-", ":", "::1") + each("db", "DB.x", "]", "db:")
  written = name.trim_suffix(":") + each("", ":")
  with_tool(() => {
    write_file("clocks", "host {name} UTC fast 1h\nhost * UTC\n")
    expect_lines("", [
      ("2026-07-01T12:00:00Z", "2026-07-01T11:00:00Z", "{written} a"),
      ("2026-07-01 12:00:00", "2026-07-01T11:00:00Z", "{written} b"),
      ("2026-07-01 12:00:00", "2026-07-01 12:00:00?unknown-host", "[core:error] c"),
      ("2026-07-01 12:00:00", "2026-07-01 12:00:00?unknown-host", "* d"),
    ])
    expect_lines("--host={written}", [("2026-07-01 12:00:00", "2026-07-01T11:00:00Z", "e")])
  })
}

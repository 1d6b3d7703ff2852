// The hour that happens twice, through the real main. repeated_hour_model.tests makes up many more.
import server/scenarios
import ./command_helpers { expect_lines, with_tool }

test "the repeated hour is settled by the same host's lines, and no other's" with scenarios {
  with_tool(() => expect_lines("", [
    ("2026-11-01 01:50:00", "2026-11-01T05:50:00Z", "web1 a"),
    ("2026-11-01 01:55:00", "2026-11-01T05:55:00Z?ambiguous", "web2 b"),
    ("", "", "at main"),
    ("2026-11-01 01:10:00", "2026-11-01T06:10:00Z", "web1 c"),
    ("2026-11-01 01:58:00", "2026-11-01T06:58:00Z", "web1 d"),
    ("2026-11-01 02:05:00", "2026-11-01T07:05:00Z", "web2 e"),
  ]))
}

test "a host's line with an offset is evidence too" with scenarios {
  with_tool(() => expect_lines("", [
    ("2026-11-01 01:10:00", "2026-11-01T05:08:30Z", "db1 a"),
    ("2026-11-01 01:20:00-04:00", "2026-11-01T05:18:30Z", "db1 b"),
    ("2026-11-01 01:20:00-05:00", "2026-11-01T06:18:30Z", "db1 c"),
    ("2026-11-01 01:30:00", "2026-11-01T06:28:30Z", "db1 d"),
  ]))
}

test "the jitter says how big a step back has to be" with scenarios {
  (arguments, first, second) =
    each(("", "Z?ambiguous", "05:25:00Z?ambiguous"), ("--jitter 299s", "Z", "06:25:00Z"))
  with_tool(() => expect_lines(arguments, [
    ("2026-11-01 01:30:00", "2026-11-01T05:30:00{first}", "web1 a"),
    ("2026-11-01 01:25:00", "2026-11-01T{second}", "web1 b"),
  ]))
}

test "a step back of just the jitter settles nothing, and one of a second more does"
    with scenarios {
  with_tool(() => expect_lines("--jitter 10m", [
    ("2026-11-01 01:30:00", "2026-11-01T05:30:00Z?ambiguous", "web1 a"),
    ("2026-11-01 01:30:01", "2026-11-01T05:28:31Z", "db1 b"),
    ("2026-11-01 01:20:00", "2026-11-01T05:20:00Z?ambiguous", "web1 c"),
    ("2026-11-01 01:20:00", "2026-11-01T06:18:30Z", "db1 d"),
  ]))
}

test "a step back within a jitter of under a second isn't taken for the change" with scenarios {
  with_tool(() => expect_lines("--jitter 500ms", [
    ("2026-11-01 01:30:01.1", "2026-11-01T05:30:01.1Z?ambiguous", "web1 a"),
    ("2026-11-01 01:30:00.9", "2026-11-01T05:30:00.9Z?ambiguous", "web1 b"),
  ]))
}

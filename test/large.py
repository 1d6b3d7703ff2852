#!/usr/bin/env python3
# Runs large logs through the built program, and compares every line with what really happened.
import os
import subprocess
import time

CHANGE = 1793512800  # 2026-11-01T06:00:00Z, when eastern clocks go back
with open("clocks", "w") as table:
    table.write("zone e -04:00\nchange e 2026-11-01T06:00:00Z -05:00\nabbreviation EST -05:00\nhost * e\n")


def run(log, *options):
    with open("log", "w") as file:
        file.write(log)
    command = [os.environ["PROGRAM"], "clocks", "log", *options]
    return subprocess.run(command, check=True, capture_output=True, text=True, timeout=50).stdout


# Twenty hosts each write a line a second for five hours, so 72,000 lines have to wait.
log, expected = [], []
for second in range(CHANGE - 3 * 3600, CHANGE + 2 * 3600):
    offset = -4 * 3600 if second < CHANGE else -5 * 3600
    local = time.strftime("%b %e %H:%M:%S", time.gmtime(second + offset))
    utc = time.strftime("%Y-%m-%dT%H:%M:%S", time.gmtime(second))
    for host in range(20):
        log.append(f"{local}.{host:03} web{host} app[1]: hello\n")
        expected.append(f"{utc}.{host:03}Z web{host} app[1]: hello\n")
assert run("".join(log), "--year", "2026") == "".join(expected)
assert run("".join(log), "--year", "2026", "--digits", "9") == "".join(expected).replace("Z", "000000Z")

# A full queue of lines that step back, but never by enough to settle anything.
seconds = [f"01:{34 - i // 60:02}:{59 - i % 60:02}" for i in range(300)]
log = "".join(f"2026-11-01 {second} a\n" * 500 for second in seconds)
assert run(log) == "".join(f"2026-11-01T05{second[2:]}Z?ambiguous a\n" * 500 for second in seconds)

# Many lines that wait, and then many with an offset that are a little earlier and settle nothing.
log = "2026-11-01 01:59:00 a\n" * 70_000 + "2026-11-01T06:58:00Z a\n" * 100_000
assert run(log) == "2026-11-01T05:59:00Z?ambiguous a\n" * 70_000 + "2026-11-01T06:58:00Z a\n" * 100_000

# A guess waits behind many lines from a reset clock, until a line with an abbreviation dates it.
log = "Mar  1 2026 12:00:00 a\nDec  1 12:00:00 a\n" + "2000-01-01 00:00:09 a\n" * 90_000
expected = "2026-03-01T16:00:00Z a\n2026-12-01T17:00:00Z a\n" + "2000-01-01T04:00:09Z?outside-table a\n" * 90_000
log += "2026-12-02 12:00:00 EST a\n" * 90_000
assert run(log, "--year", "2026") == expected + "2026-12-02T17:00:00Z a\n" * 90_000

# A huge word of capitals is no abbreviation.
word = "EST" * 5_000_000
assert run(f"2026-07-01 12:00:00 {word}") == f"2026-07-01T16:00:00Z {word}"

# One huge line, most of which is its fraction.
digits = "0123456789" * 2_000_000
for options in [], ["--digits", "3"]:
    assert run(f"2026-07-01 12:00:00.{digits} a", *options) == f"2026-07-01T16:00:00.{digits}Z a"

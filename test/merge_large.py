#!/usr/bin/env python3
# Merges many logs with the built program, and checks every line and the memory that it takes.
import os
import subprocess
import sys
import time

FILES = 100
LINES = int(sys.argv[1]) if len(sys.argv) > 1 else 20_000
START = 1782900000
with open("clocks", "w") as table:
    table.write("host * UTC\n")


# `expected` gives the output in pieces, so that this script needn't hold it either.
def expect_merge(names, expected):
    command = [os.environ["PROGRAM"], "--merge", "--label", "--year", "2026", "clocks", *names]
    tool = subprocess.Popen(command, stdout=subprocess.PIPE)
    for piece in expected:
        assert tool.stdout.read(len(piece)) == piece.encode(), piece[:200]
    assert tool.stdout.read() == b""
    _, status, usage = os.wait4(tool.pid, 0)
    assert status == 0
    assert usage.ru_maxrss < 64 * 1024, f"it took {usage.ru_maxrss} KB"


def stamps(form):
    return (time.strftime(form, time.gmtime(START + second)) for second in range(LINES))


# In each second, the later that a file is named, the earlier its line is.
names = [f"log{file}" for file in range(FILES)]
for file, name in enumerate(names):
    with open(name, "w") as log:
        log.writelines(f"{stamp}.{FILES - file:03} web{file} hello\n" for stamp in stamps("%b %e %T"))
expect_merge(names, (
    "".join(f"log{file}\t{stamp}.{FILES - file:03}Z web{file} hello\n" for file in reversed(range(FILES)))
    for stamp in stamps("%FT%T")
))

# Neither a record nor what comes before the first one has to fit in memory.
line = "at main " * 12 + "\n"
with open("long", "w") as log:
    log.writelines(line * 1000 for _ in range(1000))
    log.write("2026-07-01T12:00:00Z first\n")
    log.writelines(line * 1000 for _ in range(1000))
with open("short", "w") as log:
    log.write("2026-07-01T12:00:01Z second\n")
trace = [f"long\t{line}" * 1000] * 1000
expect_merge(
    ["short", "long"],
    [*trace, "long\t2026-07-01T12:00:00Z first\n", *trace, "short\t2026-07-01T12:00:01Z second\n"],
)

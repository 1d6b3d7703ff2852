#!/usr/bin/env python3
# No kind of line may cost much more because many lines of another kind are waiting before it.
import itertools
import os
import subprocess

with open("clocks", "w") as table:
    table.write("zone e -04:00\nchange e 2026-11-01T06:00:00Z -05:00\nhost a e\n")


def cpu_seconds(first, second):
    with open("log", "w") as log:
        log.write(f"{first} a\n" * 20_000 + f"{second} a\n" * 20_000)
    tool = subprocess.Popen([os.environ["PROGRAM"], "clocks", "log"], stdout=subprocess.DEVNULL)
    _, status, usage = os.wait4(tool.pid, 0)
    assert status == 0
    return usage.ru_utime + usage.ru_stime


times = ["00:58:00", "01:00:00", "01:58:00", "01:59:00"]
forms = ["2026-11-01 {}", "2026-11-01 {}-04:00", "2026-11-01 {}-05:00", "Nov  1 {}"]
stamps = [form.format(time) for form in forms for time in times]

# Going through the waiting lines once for each later one would cost hundreds of times as much.
limit = 1 + 20 * cpu_seconds(stamps[0], stamps[0])
for first, second in itertools.product(stamps, stamps):
    assert cpu_seconds(first, second) < limit, f"{second} is slow after {first}"

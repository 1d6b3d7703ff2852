#!/usr/bin/env python3
# After a signal, a merge may need longer than one log to write what it holds. It gets that time,
# unless its output's reader has stalled.
import os
import signal
import subprocess
import time

signal.alarm(100)
with open("clocks", "w") as table:
    table.write("zone e -04:00\nchange e 2026-11-01T06:00:00Z -05:00\nhost a e\n")
with open("log", "w") as log:
    log.write("2026-11-01 01:30:00 a x\n" * 5_000)


# Every line is doubtful, so once there's any output, all twenty files have been read and are held.
def start_and_signal():
    command = [os.environ["PROGRAM"], "--merge", "clocks", *["log"] * 20]
    tool = subprocess.Popen(command, stdout=subprocess.PIPE, stderr=subprocess.PIPE)
    tool.stdout.peek(1)
    tool.send_signal(signal.SIGTERM)
    return tool


stalled, slow = start_and_signal(), start_and_signal()
output = b""
for _ in range(8):
    time.sleep(1)
    output += slow.stdout.read(300_000)
assert output + slow.stdout.read() == b"2026-11-01T05:30:00Z?ambiguous a x\n" * 100_000
assert slow.wait() == -signal.SIGTERM
assert stalled.wait(timeout=10) == -signal.SIGTERM

#!/usr/bin/env python3
# Feeds the built program through a real pipe that stays open.
import os
import signal
import socket
import subprocess
import time

signal.alarm(50)
with open("clocks", "w") as table:
    table.write("zone e -04:00\nchange e 2026-11-01T06:00:00Z -05:00\nhost a e\n")


def start(*arguments, stdin=subprocess.PIPE):
    command = [os.environ["PROGRAM"], "clocks", *arguments]
    return subprocess.Popen(command, stdin=stdin, stdout=subprocess.PIPE, bufsize=0)


def expect_marked_after_the_wait(tool, pipe):
    pipe.write(b"2026-11-01 01:30:00 a x\n2026-11-01 01:1")
    assert tool.stdout.readline() == b"2026-11-01T05:30:00Z?ambiguous a x\n"
    pipe.write(b"0:00 a y\n")
    assert tool.stdout.readline() == b"2026-11-01T06:10:00Z a y\n"
    pipe.close()
    assert tool.wait() == 0


tool = start("--wait", "100ms")
expect_marked_after_the_wait(tool, tool.stdin)

os.mkfifo("fifo")
tool = start("fifo", "--wait", "100ms")
expect_marked_after_the_wait(tool, open("fifo", "wb", buffering=0))

# Both lines are in one write, so once the first is out, the second is waiting.
tool = start("--wait", "1h")
tool.stdin.write(b"first\n2026-11-01 01:30:00 a x\n")
assert tool.stdout.readline() == b"first\n"
tool.send_signal(signal.SIGTERM)
assert tool.stdout.read() == b"2026-11-01T05:30:00Z?ambiguous a x\n"
assert tool.wait() == -signal.SIGTERM

# Closing a socket that has unread data makes the other end's next read fail.
ours, theirs = socket.socketpair()
theirs.send(b"unread")
tool = start("--wait", "1h", stdin=theirs)
ours.send(b"first\n2026-11-01 01:30:00 a x\n")
assert tool.stdout.readline() == b"first\n"
ours.close()
assert tool.stdout.read() == b"2026-11-01T05:30:00Z?ambiguous a x\n"
assert tool.wait() == 2

# A merge waits for a named pipe that has no writer yet, and beyond --wait for evidence. A failed
# read of another input then ends that pipe too, though it's still open.
ours, theirs = socket.socketpair()
theirs.send(b"unread")
tool = start("--merge", "--wait", "1ms", "fifo", "-", stdin=theirs)
ours.send(b"2026-11-01T05:00:00Z b1\n2026-11-01 01:55:00 a b2")
time.sleep(0.2)
with open("fifo", "wb", buffering=0) as pipe:
    pipe.write(b"2026-11-01 01:50:00 a a1\n")
    time.sleep(0.2)
    pipe.write(b"2026-11-01 01:10:00 a a2\nhalf")
    assert tool.stdout.readline() == b"2026-11-01T05:00:00Z b1\n"
    ours.close()
    assert tool.stdout.read() == (
        b"2026-11-01T05:50:00Z a a1\n2026-11-01T05:55:00Z?ambiguous a b2\n2026-11-01T06:10:00Z a a2\nhalf"
    )
    assert tool.wait() == 2

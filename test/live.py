#!/usr/bin/env python3
# Feeds the built program through a real pipe that stays open.
import os
import signal
import socket
import subprocess

signal.alarm(50)
with open("clocks", "w") as table:
    table.write("zone e -04:00\nchange e 2026-11-01T06:00:00Z -05:00\nhost a e\n")


def start(*arguments, stdin=subprocess.PIPE):
    command = [os.environ["PROGRAM"], "clocks", *arguments]
    return subprocess.Popen(command, stdin=stdin, stdout=subprocess.PIPE, bufsize=0)


def expect_marked_after_the_wait(tool, pipe):
    pipe.write(b"2026-11-01 01:30:00 a x\n2026-11-01 01:1")
    assert tool.stdout.readline() == b"2026-11-01T05:30:00Z?ambiguous a x\n"
    pipe.write(b"0:00 a y\n")
    assert tool.stdout.readline() == b"2026-11-01T06:10:00Z a y\n"
    pipe.close()
    assert tool.wait() == 0


tool = start("--wait", "100ms")
expect_marked_after_the_wait(tool, tool.stdin)

os.mkfifo("fifo")
tool = start("fifo", "--wait", "100ms")
expect_marked_after_the_wait(tool, open("fifo", "wb", buffering=0))

# Both lines are in one write, so once the first is out, the second is waiting.
tool = start("--wait", "1h")
tool.stdin.write(b"first\n2026-11-01 01:30:00 a x\n")
assert tool.stdout.readline() == b"first\n"
tool.send_signal(signal.SIGTERM)
assert tool.stdout.read() == b"2026-11-01T05:30:00Z?ambiguous a x\n"
assert tool.wait() == -signal.SIGTERM

# Closing a socket that has unread data makes the other end's next read fail.
ours, theirs = socket.socketpair()
theirs.send(b"unread")
tool = start("--wait", "1h", stdin=theirs)
ours.send(b"first\n2026-11-01 01:30:00 a x\n")
assert tool.stdout.readline() == b"first\n"
ours.close()
assert tool.stdout.read() == b"2026-11-01T05:30:00Z?ambiguous a x\n"
assert tool.wait() == 2

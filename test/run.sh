#!/bin/sh
# Runs the built program, $PROGRAM, on bytes that aren't text and with a full disk.
set -eu

echo 'host web1 UTC' > clocks
printf '2026-11-01 01:30:00-05:00 web1 \377\000\r\n\376' | "$PROGRAM" clocks > out
printf '2026-11-01T06:30:00Z web1 \377\000\r\n\376' | cmp - out

# A label is as it was typed, even if that isn't text.
name=$(printf './\377')
printf 'a\r' > "$name"
printf '\376' | "$PROGRAM" --merge --label clocks "$name" - > out
printf './\377\ta\r\n-\t\376' | cmp - out

# Output that can't be written is an error.
if [ -w /dev/full ]; then
  for arguments in '' '--merge -'; do
    code=0
    echo a | "$PROGRAM" clocks $arguments > /dev/full 2> err || code=$?
    [ "$code" = 3 ]
    grep -q 'the output is incomplete' err
  done
fi

#!/bin/sh
# Runs the built program, $PROGRAM, on bytes that aren't text.
set -eu

echo 'host web1 UTC' > clocks
printf '2026-11-01 01:30:00-05:00 web1 \377\000\r\n\376' | "$PROGRAM" clocks > out
printf '2026-11-01T06:30:00Z web1 \377\000\r\n\376' | cmp - out

2026-07-01 12:01:30 FATAL: out of memory
2026-07-01 12:01:33 LOG: restarting

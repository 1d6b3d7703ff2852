Nov  1 01:40:12.250 web1 sshd[412]: session opened
2026-11-01 06:45:00,1200 mail queue flushed
Nov  1 01:51:30 db1 checkpoint complete
Nov  1 01:05:03.000 web1 app[77]: request failed
    at handler (app.js:10)
2026-11-01T06:08:00Z gate link up
Nov  1 02:01:30 db1 checkpoint complete
Dec 31 23:59:59 web1 cron[9]: last job of the year
Jan  1 00:00:01 web1 cron[9]: first job of the year

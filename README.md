# oneclock

A filter that rewrites mixed log timestamps as RFC 3339 in one zone. It works out missing years and
the hour that happens twice in fall from the surrounding lines, and marks what it can't settle. It
can also merge several logs into one timeline.

    $ stet build -o tmp/oneclock
    $ head -4 example/mixed.log
    Nov  1 01:40:12.250 web1 sshd[412]: session opened
    2026-11-01 06:45:00,1200 mail queue flushed
    Nov  1 01:51:30 db1 checkpoint complete
    Nov  1 01:05:03.000 web1 app[77]: request failed
    $ head -4 example/mixed.log | tmp/oneclock example/clocks.txt
    2026-11-01T05:40:12.250Z web1 sshd[412]: session opened
    2026-11-01T05:45:00.1200Z mail queue flushed
    2026-11-01T05:50:00Z?ambiguous db1 checkpoint complete
    2026-11-01T06:05:03.000Z web1 app[77]: request failed

The second line gives the others their year. web1's step back shows which hour each of its lines
was in. db1 wrote nothing else, so its line is marked.

## Running it

    oneclock [OPTIONS] TABLE [FILE]
    oneclock --merge [OPTIONS] TABLE FILE...

It reads FILE, or standard input, which may be a live pipe.

| Option | Meaning | Default |
|-|-|-|
| `--to ZONE` | The zone to write: one from the table, or an offset such as `+01:00` | `UTC` |
| `--digits N` | Pad converted times with zeros to at least N digits after the point, from 1 to 9 | |
| `--host NAME` | The host that wrote every line, for a log that doesn't name it | |
| `--year YEAR` | The year in which the log starts, if no line says | |
| `--lookahead N` | How many more lines a doubtful line waits for | 100000 |
| `--wait TIME` | How long a doubtful line waits, when the input is a pipe | `2s` |
| `--jitter TIME` | How far out of order one host's lines may be | `5m` |
| `--merge` | Merge the FILEs by time | |
| `--label` | In a merge, start each line with its file's `--host`, or else its FILE, and a tab | |

A line that says it's from 1970 or before, or from two or more years before `--year`, is taken to
come from a clock that was reset. It keeps its own date, and dates no other line.

The lines behind a doubtful one wait with it. It may wait once for its year and once for its hour.
For a file with over 100,000 lines in an hour, raise `--lookahead`.

It exits with 0 even if lines were marked, with 2 for a bad option, a bad table or input that can't
be read, and with 3 if output was lost.

## Lining up the times

    $ head -4 example/mixed.log | tmp/oneclock --digits 4 example/clocks.txt
    2026-11-01T05:40:12.2500Z web1 sshd[412]: session opened
    2026-11-01T05:45:00.1200Z mail queue flushed
    2026-11-01T05:50:00.0000Z?ambiguous db1 checkpoint complete
    2026-11-01T06:05:03.0000Z web1 app[77]: request failed

`--digits` applies to every timestamp that's converted, marked or not, and in a merge to every file.
One that's left as it was written isn't padded. It changes no line's marks or place.

A longer fraction is never cut or rounded, so with `--digits 3` the second line keeps its `.1200`.
For times that line up, and that compare as text at one offset, make N as large as the longest
fraction.

## Merging logs

    $ cd example
    $ ../tmp/oneclock --merge --label --year 2026 clocks.txt syslog \
        --host web1 app.log access.log --host db1 pg.log
    db1	2026-07-01T16:00:00Z FATAL: out of memory
    web1	10.0.0.7 - - [2026-07-01T16:00:01Z] "GET /a" 200
    web1	2026-07-01T16:00:01.250Z ERROR query failed
    web1	java.sql.SQLException: closed
    web1		at Pool.get(Pool.java:7)
    web1	
    web1	10.0.0.2 - - [2026-07-01T16:00:02Z] "GET /b" 500
    db1	2026-07-01T16:00:03Z LOG: restarting
    syslog	2026-07-01T16:00:04Z web2 haproxy: web1 is down
    web1	2026-07-01T16:00:05.000Z INFO retrying

Each file is converted and marked as if it were run alone, so none gives evidence to another.
`--host` and `--year` each apply to every FILE after them, until given again. Any FILE may be a pipe,
and one may be `-`. A pipe gives the same answer as a file, so `--wait` does nothing.

A record is a line whose timestamp is converted, with its file's following lines up to the next such
line. Lines that come before their file's first record go out first, file by file. Then, again and
again, the earliest of the files' next records goes out. That's by the moment that its timestamp
stands for, marked or not, to the last digit. A tie goes to the file that's named first, and a file
that's out of order isn't sorted. A last line with no newline gets one only if another line follows.

A bad option, an unknown `--host` or a FILE that can't be opened gives exit 2, with nothing written.
A signal or a failed read ends every input where it is, and all that was read goes out, merged.

## The table

    zone   eastern -05:00                         # the offset before the first change
    change eastern 2026-03-08T07:00:00Z -04:00    # when it changes, and to what
    change eastern 2026-11-01T06:00:00Z -05:00
    zone   mexico -06:00
    covers mexico 2023 2040                       # the years for which its changes are all listed
    abbreviation EST -05:00                       # read after a time, as its offset
    host   web1 eastern
    host   db1  eastern fast 90s                  # or slow, in whole seconds
    host   *    UTC                               # every other host, if you like

A zone covers the years from its first change's to its last change's, by their dates in UTC, or all
years if it has no changes. One `covers` line may give its first and last year instead, as for a
zone that gave up daylight saving. A local time in any other year is converted, and marked.

An abbreviation is two to five ASCII capitals, other than `AM`, `PM`, `UTC`, `GMT` or a listed host's
name.

## Timestamps

These are read at the start of a line, or after a `[` or syslog's `<34>` there. The host is the next
word. Each may have a fraction, `AM` or `PM`, and an offset, `Z`, `UTC`, `GMT` or a listed
abbreviation, which is in capitals after one space.

    Nov  1 01:30:00          Nov  1 2026 01:30:00     Sun Nov  1 01:30:00 EST 2026
    2026-11-01T01:30:00      2026-11-01 01:30:00      2026/11/01 01:30:00

An access log's `[01/Nov/2026:01:30:00 -0400]` is read after the client's address. Any other line
passes through unchanged. Marks go right after the timestamp:

| Mark | Meaning | The time shown |
|-|-|-|
| `?ambiguous` | It's in a repeated hour, and its host's lines don't say which | The earlier one |
| `?year` | The year is a guess | In the likeliest year |
| `?skipped` | The clocks jumped over this time | By the offset before the jump |
| `?outside-table` | It's a local time, written in a year that its zone doesn't cover. This follows any other mark | By the changes that are listed |
| `?unknown-host` | It's a local time, and its host isn't in the table | As it was written |
| `?unread` | It seems to go on in a way that isn't read, such as `pm`, `GMT+2` or an unlisted `PDT` | As it was written |
| `?invalid` | There's no such date or time | As it was written |

## Limits

- A covered year needs all of its changes listed. If one is missing, times are wrong with no mark.
- Eighteen common abbreviations, which NOTES.md names, make a time `?unread` if they aren't listed.
  Other abbreviations that aren't listed are ignored, so the time is read in its host's zone.
- Without `--year`, a clock reset to after 1970 is believed, and can give its year to other lines.
- An access log's date is read even if it's only quoted.
- The tool's own output isn't fit to be its input: marks aren't read, and a clock's error is
  corrected twice.
- Memory grows with each different word that's taken for a host, unless `--host` is given.
- Merged or not, `Sun Nov  1 01:30:00 PDT 2026` passes through with no mark unless PDT is listed.

In a merge:
- `--year` has to be right for each file, so one that starts after New Year needs its own.
- A line that's dated too late holds back the rest of its file.
- A quiet pipe holds up the merge, so it's for logs that end.
- Files are merged as they're read, but each may hold up to twice `--lookahead` lines behind a
  doubtful one. A hundred files of a million lines took 13 MB with `--year`, and 5 GB when every
  line's year was a guess. So give `--year` for logs that have none, or lower `--lookahead`.

## What's proved, and what's tested

These are proved, for runs that don't panic. Each says where its proof stops.

- **Every line comes out once and in its file's order, and nothing else is printed,** apart from a
  merge's labels and a newline where two lines would run together. That's about the bytes read and
  written, however they arrive. After a signal or a failed read, it holds for all that was read. It
  says nothing once a write has failed, if a file changes while it's read, or if the output isn't
  taken in time after a signal, which ends the tool.
- **In a merge, no line of another file comes inside a record.** Lines before their file's first
  record go first, file by file. Then the earliest of the files' next records always goes out, with
  a tie to the file that's named first. **So if each file's records are in time order, so are the
  merge's.** The proof takes the files, their labels and each line's time as it's given them. That
  those match the command line and the rewritten timestamps is only tested. So is that each file is
  converted just as it would be alone, though the rules below for a line are proved for both.
- **Only the timestamp changes.** The text that's replaced has the shape of a timestamp, stands
  where one may, and cuts no word in two (src/shapes.stet). A message that looks like the end of
  one, as ` -1000` looks like an offset, counts as part of it. That a timestamp is found at all is
  only tested.
- **An abbreviation other than `UTC` or `GMT` is only taken out of a line if the table lists it.**
  That a listed one is read, and gives its offset, is only tested.
- **What replaces the timestamp** is the same text, or a time in RFC 3339 in the output's zone, and
  then its marks. A fraction is copied digit for digit. In a converted time, zeros follow it only to
  make up the number that `--digits` asks for, and always do if it's shorter. That `--digits`
  changes no line's marks or place is only tested.
- **A time in the repeated hour is marked `?ambiguous` unless its own host's lines settle it.** It
  only loses the mark if another of that host's lines could be out of order with its other reading.
  If all of the host's lines so far are in order to within the jitter, a time with no mark is the
  right one for its date. This is for the years 1 to 9998, and goes by whole seconds. That it's
  settled whenever it can be is only tested.
- **A local time that's converted is marked `?outside-table` if its zone doesn't cover the year that
  its host wrote,** or that was worked out for it. No other timestamp gets that mark. Working out a
  zone's years from the table is only tested.
- **A time is shown without `?year` only if its year has a source:** the line itself, `--year`, or a
  line that was already sure. That line is within 7 days, or within 182 if it's the same host's or
  in the same year, and doesn't say it's from two or more years before `--year`. Any other sure line
  in the log would meet the claim. So which one is used, and that it's recent and from after 1970,
  are only tested, as is which lines `--year` applies to.
- **A line that says it's from two or more years before `--year` dates no line as it arrives,** and
  leaves nothing for a later guess to go by. That it doesn't keep a later line from dating those
  before it is only tested.
- **The rule for years** gives a line its real date if that's within a week of the host's line that
  the rule is given, even across New Year (in the years 1 to 9998).
- **Without `--merge`, a doubtful line holds up the log only briefly.** Whenever the tool waits for
  input, it has written all that's ready, and holds at most twice `--lookahead` lines. No line is
  held through more than twice `--wait` of waiting for a pipe, if each wait ends by the time limit
  that it's given. That it does is only tested.
- **In a merge, no time counts against a doubtful line.** That `--lookahead` still limits its wait,
  and that files are merged as they're read, are only tested.

Also only tested:
- Reading the numbers in a timestamp, the host's name, the table and the options. The proofs take
  these as they were read.
- Guessed years, leap seconds, allowing for a clock that's days out when dating its lines, and the
  time shown with `?skipped`.
- Which timestamps are `?unread` or `?invalid`. A timestamp that's left as it was is proved to have
  a mark, but the claims use the code's own tests for those two.
- Signals, the exit codes for errors, and that no input makes the tool panic. That a waiting line is
  still in its queue when it's settled is checked at run time.

src/histories.tests makes up zones, clocks and logs whose true times are known, and compares the
whole output with them. src/calendars.tests does that for logs that last for years, and
src/seasons.tests for years that the table lacks. src/main.tests compares merges with a plain merge
of what each file gives alone, and runs with `--digits` with those without. The scripts in test/ run
the built tool on large logs and real pipes.

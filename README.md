# oneclock

A filter that rewrites mixed log timestamps as RFC 3339 in one zone. It works out missing years and
the hour that happens twice in fall from the surrounding lines, and marks what it can't settle. It
can also merge several logs into one timeline.

    $ stet build -o tmp/oneclock
    $ head -4 example/mixed.log
    Nov  1 01:40:12.250 web1 sshd[412]: session opened
    2026-11-01 06:45:00,1200 mail queue flushed
    Nov  1 01:51:30 db1 checkpoint complete
    Nov  1 01:05:03.000 web1 app[77]: request failed
    $ head -4 example/mixed.log | tmp/oneclock example/clocks.txt
    2026-11-01T05:40:12.250Z web1 sshd[412]: session opened
    2026-11-01T05:45:00.1200Z mail queue flushed
    2026-11-01T05:50:00Z?ambiguous db1 checkpoint complete
    2026-11-01T06:05:03.000Z web1 app[77]: request failed

The second line gives the others their year. web1's step back shows which hour each of its lines
was in. db1 wrote nothing else, so its line is marked.

## Running it

    oneclock [OPTIONS] TABLE [FILE]
    oneclock --merge [OPTIONS] TABLE FILE...

It reads FILE, or standard input, which may be a live pipe.

| Option | Meaning | Default |
|-|-|-|
| `--to ZONE` | The zone to write: one from the table, or an offset such as `+01:00` | `UTC` |
| `--digits N` | Pad converted times with zeros to at least N digits after the point, from 1 to 9 | |
| `--host NAME` | The host that wrote every line, for a log that doesn't name it | |
| `--year YEAR` | The year in which the log starts, if no line says | |
| `--lookahead N` | How many more lines a doubtful line waits for | 100000 |
| `--wait TIME` | How long a doubtful line waits, when the input is a pipe | `2s` |
| `--jitter TIME` | How far out of order one host's lines may be | `5m` |
| `--merge` | Merge the FILEs by time | |
| `--label` | In a merge, start each line with its file's `--host`, or else its FILE, and a tab | |

A line that says it's from 1970 or before, or from two or more years before `--year`, is taken to
come from a clock that was reset. It keeps its own date, and dates no other line.

Once a line is sure of a year after `--year`, that option confirms no date more than 90 days before
it. Such a date is marked `?year` unless other lines settle it.

The lines behind a doubtful one wait with it. It may wait once for its year and once for its hour.
On a pipe, evidence that comes within `--wait` of a line counts as it would in a file, and no line
is held for more than twice `--wait`. For a file with over 100,000 lines in an hour, raise
`--lookahead`.

It exits with 0 even if lines were marked, with 2 for a bad option, a bad table or input that can't
be read, and with 3 if output was lost.

## Lining up the times

    $ head -4 example/mixed.log | tmp/oneclock --digits 4 example/clocks.txt
    2026-11-01T05:40:12.2500Z web1 sshd[412]: session opened
    2026-11-01T05:45:00.1200Z mail queue flushed
    2026-11-01T05:50:00.0000Z?ambiguous db1 checkpoint complete
    2026-11-01T06:05:03.0000Z web1 app[77]: request failed

`--digits` applies to every timestamp that's converted, marked or not, and in a merge to every file.
One that's left as it was written isn't padded. It changes no line's marks or place.

A longer fraction is never cut or rounded, so with `--digits 3` the second line keeps its `.1200`.
For times that line up, and that compare as text at one offset, make N as large as the longest
fraction.

## Merging logs

    $ cd example
    $ ../tmp/oneclock --merge --label --year 2026 clocks.txt syslog \
        --host web1 app.log access.log --host db1 pg.log
    db1	2026-07-01T16:00:00Z FATAL: out of memory
    web1	10.0.0.7 - - [2026-07-01T16:00:01Z] "GET /a" 200
    web1	2026-07-01T16:00:01.250Z ERROR query failed
    web1	java.sql.SQLException: closed
    web1		at Pool.get(Pool.java:7)
    web1	
    web1	10.0.0.2 - - [2026-07-01T16:00:02Z] "GET /b" 500
    db1	2026-07-01T16:00:03Z LOG: restarting
    syslog	2026-07-01T16:00:04Z web2 haproxy: web1 is down
    web1	2026-07-01T16:00:05.000Z INFO retrying

Each file is converted and marked as if it were run alone, so none gives evidence to another.
`--host` and `--year` each apply to every FILE after them, until given again. Any FILE may be a pipe,
and one may be `-`. A pipe gives the same answer as a file, so `--wait` does nothing.

A record is a line whose timestamp is converted, with its file's following lines up to the next such
line. Lines that come before their file's first record go out first, file by file. Then, again and
again, the earliest of the files' next records goes out. That's by the moment that its timestamp
stands for, marked or not, to the last digit. A tie goes to the file that's named first, and a file
that's out of order isn't sorted. A last line with no newline gets one only if another line follows.

A bad option, an unknown `--host` or a FILE that can't be opened gives exit 2, with nothing written.
A signal or a failed read ends every input where it is, and all that was read goes out, merged.

## The table

    zone   eastern -05:00                         # the offset before the first change
    change eastern 2026-03-08T07:00:00Z -04:00    # when it changes, and to what
    change eastern 2026-11-01T06:00:00Z -05:00
    zone   mexico -06:00
    covers mexico 2023 2040                       # the years for which its changes are all listed
    abbreviation EST -05:00                       # read after a time, as its offset
    host   web1 eastern
    host   db1  eastern fast 90s                  # or slow, in whole seconds
    host   *    UTC                               # every other host, if you like

A zone covers the years from its first change's to its last change's, by their dates in UTC, or all
years if it has no changes. One `covers` line may give its first and last year instead, as for a
zone that gave up daylight saving. A local time in any other year is converted, and marked.

An abbreviation is two to five ASCII capitals, other than `AM`, `PM`, `UTC`, `GMT` or a listed host's
name.

## Timestamps

These are read at the start of a line, or after a `[` or syslog's `<34>` there. The host is the next
word. Each may have a fraction, `AM` or `PM`, and an offset, `Z`, `UTC`, `GMT` or a listed
abbreviation, which is in capitals after one space.

    Nov  1 01:30:00          Nov  1 2026 01:30:00     Sun Nov  1 01:30:00 EST 2026
    2026-11-01T01:30:00      2026-11-01 01:30:00      2026/11/01 01:30:00

An access log's `[01/Nov/2026:01:30:00 -0400]` is read after the client's address. Any other line
passes through unchanged. Marks go right after the timestamp:

| Mark | Meaning | The time shown |
|-|-|-|
| `?ambiguous` | It's in a repeated hour, and its host's lines don't say which | The earlier one |
| `?year` | The year is a guess | In the likeliest year |
| `?skipped` | The clocks jumped over this time | By the offset before the jump |
| `?outside-table` | It's a local time, written in a year that its zone doesn't cover. This follows any other mark | By the changes that are listed |
| `?unknown-host` | It's a local time, and its host isn't in the table | As it was written |
| `?unread` | It seems to go on in a way that isn't read, such as `pm`, `GMT+2`, `(PDT)`, an unlisted `PDT`, or `PM.250` and `+0200:412` with their joined fields | As it was written |
| `?invalid` | There's no such date or time | As it was written |

## Limits

- A covered year needs all of its changes listed. If one is missing, times are wrong with no mark.
- Eighteen common abbreviations, which NOTES.md names, make a time `?unread` if they aren't listed.
  Other abbreviations that aren't listed are ignored, so the time is read in its host's zone.
- Text that can't be told from a timestamp's ending is read as one, and leaves the message:
  - A CSV field that starts with digits stays whole in `,42,`, `,42.5`, `,3f2a` and `,555-1234`. But
    if its digits end the line, or a space or other punctuation follows them, they're a fraction. So
    `,404 Not Found,x` becomes `.404Z Not Found,x`, and `,42` and `,123-INFO` go the same way.
  - So are digits that run on into what could be a zone, as in `,555-1000`, `,2026-06,` or `,3Z,`.
  - A signed number that could be an offset is one, as in ` -1000 credits`. Right after a time, a
    point's fraction, `Z`, `UTC` or `GMT`, any up to 23:59 could be, as in `-12-worker` or
    `UTC-1234`.
  - A message that starts with `AM`, `PM`, `UTC`, `GMT` or a listed abbreviation loses that word, as
    `PM: suspend` does. Only a Latin letter, in ASCII or UTF-8, makes it the start of a longer one.
- A host whose name starts like a time's ending, such as `PM-db1`, has to be listed by name.
- Without `--year`, a clock reset to after 1970 is believed, and can give its year to other lines.
- An access log's date is read even if it's only quoted.
- The tool's own output isn't fit to be its input: marks aren't read, and a clock's error is
  corrected twice.
- Memory grows with each different word that's taken for a host, unless `--host` is given.
- Merged or not, `Sun Nov  1 01:30:00 PDT 2026` passes through with no mark unless PDT is listed.

In a merge:
- `--year` has to be right for each file, so one that starts after New Year needs its own.
- A line that's dated too late holds back the rest of its file.
- A quiet pipe holds up the merge, so it's for logs that end.
- Files are merged as they're read, but each may hold up to twice `--lookahead` lines behind a
  doubtful one. A hundred files of a million lines took 13 MB with `--year`, and 5 GB when every
  line's year was a guess. So give `--year` for logs that have none, or lower `--lookahead`.

## What's proved, and what's tested

The rules below are proved, for runs that don't panic. They all share two gaps:

- **Finding a timestamp is only tested.** One that's missed passes through with no mark, and no rule
  about times or marks applies to it.
- **Reading is only tested:** a timestamp's numbers and zone, the host's name, the table and the
  options. The proofs take these as they were read, so a time that's misread can be wrong with no
  mark. REVIEWS.md has examples of both gaps.

Lines:
- **Every line comes out once and in its file's order, and nothing else is printed,** apart from a
  merge's labels and a newline where two lines would run together. After a signal or a failed read,
  that holds for all that was read. It doesn't cover a failed write, a file that changes while it's
  read, or output that isn't taken in time after a signal.
- **Only text that looks like a timestamp changes,** and only where one may stand (src/shapes.stet).
  That can include the start of a message: ` -1000` looks like an offset, and a CSV field
  `,555-1234` like a fraction and an offset. Which text is taken, as Limits gives it, is only
  tested.
- **An abbreviation other than `UTC` or `GMT` is only taken out of a line if the table lists it.**
- **A timestamp stays as it was and gets a mark, or becomes RFC 3339 in the output's zone.** Which
  ones stay, as `?unread`, `?invalid` or a February 29 with `?year`, is only tested.
- **A fraction is copied digit for digit.** In a converted time, a short one gets just enough zeros
  to make up `--digits`. That digits after a comma count as a fraction is only tested. So is that
  `--digits` changes no line's marks or place.

Hours, in the years 1 to 9998:
- **A time in the repeated hour is marked `?ambiguous` unless its own host's lines settle it.** That
  it's settled whenever it can be is only tested.
- **If a host's lines are in order, to within `--jitter`, a time with no mark is in the right
  hour.** Order goes by whole seconds. One line that's later than `--jitter` allows can put times in
  the wrong hour with no mark.

Years:
- **A converted local time is marked `?outside-table` if its host's zone doesn't cover its year,**
  and no other timestamp is. Working out a zone's years from the table is only tested.
- **A time is shown without `?year` only if its year has a source:** the line itself, `--year`, or a
  nearby line whose year has one. Nearby means within 7 days, or within 182 if that line is the same
  host's or in the same year. This doesn't prove the year right, since a nearby date anywhere in the
  log would do. Choosing the source is only tested, and REVIEWS.md has logs for which it goes wrong.
- **`--year` isn't the source for a date more than 90 days before a line that's already sure of a
  later year,** leaving out lines from 1970 or before. A nearby line still may be. That a line which
  `--year` confirms settles no waiting guess that far back is only tested.
- **Given a host's line whose year is sure, a date within a week of it gets the right year,** even
  across New Year (in the years 1 to 9998). Finding that line is only tested.
- **A line from two or more years before `--year` gives its year to no other line.** That it doesn't
  get in the way of other evidence, and that a line from 1970 is ignored too, are only tested.

Waiting:
- **Without `--merge`, at most twice `--lookahead` lines are held** when the tool waits for input.
  **None is held through more than twice `--wait` of waiting for a pipe,** if each wait ends on
  time. That waits do, that evidence which comes in time counts, and that a line with no doubt goes
  out without waiting, are only tested.
- **In a merge, no line stops waiting because of the time that has passed.** That `--lookahead`
  still limits its wait, and that files are merged as they're read, are only tested.

Merging:
- **No line of another file comes inside a record.** Lines before their file's first record go
  first, file by file.
- **The earliest of the files' next records always goes out,** with a tie to the file that's named
  first. So if each file's records are in time order, so are the merge's.
- The rules for lines, hours and years are proved for a merge too. It's only tested that each file
  comes out just as it would alone, that its label and place match the command line, and that
  records start at the converted timestamps and are ordered by the times that those show.

Also only tested:
- Guessed years, leap seconds, allowing for a clock that's days out when dating its lines, and the
  time shown with `?skipped`.
- Signals, the exit codes for errors, and that no input makes the tool panic. That a waiting line is
  still in its queue when it's settled is checked at run time.

src/histories.tests makes up zones, clocks and logs whose true times are known, and compares the
whole output with them. src/calendars.tests does that for logs that last for years, and
src/seasons.tests for years that the table lacks. src/endings.tests puts together what may follow a
time, and src/filter.tests compares pipes with files. src/main.tests compares merges with a plain
merge of what each file gives alone, and runs with `--digits` with those without. The scripts in
test/ run the built tool on large logs and real pipes.

# oneclock

Old servers write their logs in local time, often with no year and no offset, which makes the logs
hard to compare. oneclock is a command that rewrites each line's timestamp in one zone and one
format, RFC 3339, and leaves the rest of the line alone. It works out a missing year, and the hour
that happens twice in fall, from the surrounding lines. Where they don't settle a time, it marks it.
It can also merge several logs into one timeline.

## A first run

Build the tool from the top of the project, which is also where all the examples here are run:

    stet build -o tmp/oneclock

The tool knows no zones but UTC, so you give it a *table*. That's a text file which says when each
zone's clocks change, which zone each host is in, and how far off a host's clock is known to be.
example/clocks.txt is one, and has these lines among others:

    zone   eastern -05:00
    change eastern 2026-03-08T07:00:00Z -04:00
    change eastern 2026-11-01T06:00:00Z -05:00
    host web1 eastern
    host db1  eastern fast 90s

Here is a log from the night when eastern clocks went back. Each line names its host after its time.

    $ head -4 example/mixed.log
    Nov  1 01:40:12.250 web1 sshd[412]: session opened
    2026-11-01 06:45:00,1200 mail queue flushed
    Nov  1 01:51:30 db1 checkpoint complete
    Nov  1 01:05:03.000 web1 app[77]: request failed

Give the tool the table and the log, and it writes the same lines with their times in UTC:

    $ head -4 example/mixed.log | tmp/oneclock example/clocks.txt
    2026-11-01T05:40:12.250Z web1 sshd[412]: session opened
    2026-11-01T05:45:00.1200Z mail queue flushed
    2026-11-01T05:50:00Z?ambiguous db1 checkpoint complete
    2026-11-01T06:05:03.000Z web1 app[77]: request failed

The second line gives the others their year. web1's time steps back from 01:40 to 01:05, which shows
that its first line was before the change and its last one after. db1 wrote nothing else, so its
line could be in either hour, and is marked `?ambiguous`.

## The table

Each line of the table is one entry, and `#` starts a comment. These are all the kinds of entry:

    zone   eastern -05:00                         # the offset before the first change
    change eastern 2026-03-08T07:00:00Z -04:00    # when it changes, and to what
    change eastern 2026-11-01T06:00:00Z -05:00
    zone   mexico -06:00
    covers mexico 2023 2040                       # the years for which its changes are all listed
    abbreviation EST -05:00                       # read after a time, as its offset
    host   web1 eastern
    host   db1  eastern fast 90s                  # or slow, in whole seconds
    host   *    UTC                               # every other host, if you like

A zone *covers* the years for which the table is trusted. Those run from the year of its first
change to that of its last, by their dates in UTC. A zone with no changes covers all years. One
`covers` line may give its first and last year instead, as for a zone that gave up daylight saving.
A local time in any other year is converted, and marked.

An abbreviation is two to five ASCII capitals, other than `AM`, `PM`, `UTC`, `GMT` or a listed
host's name.

## Timestamps and marks

The forms below are read at the start of a line, or after a `[` or syslog's `<34>` there. Each may
have an ending: a fraction, `AM` or `PM`, and a zone. The zone is an offset, `Z`, `UTC`, `GMT` or a
listed abbreviation, which is in capitals after one space. The next word is taken for the host.

    Nov  1 01:30:00          Nov  1 2026 01:30:00     Sun Nov  1 01:30:00 EST 2026
    2026-11-01T01:30:00      2026-11-01 01:30:00      2026/11/01 01:30:00

An access log's `[01/Nov/2026:01:30:00 -0400]` is read after the client's address. Any other line
passes through unchanged. Marks go right after the timestamp:

| Mark | Meaning | The time shown |
|-|-|-|
| `?ambiguous` | It's in a repeated hour, and its host's lines don't say which | The earlier one |
| `?year` | The year is a guess | In the likeliest year |
| `?skipped` | The clocks jumped over this time | By the offset before the jump |
| `?outside-table` | It's a local time, written in a year that its zone doesn't cover. This follows any other mark | By the changes that are listed |
| `?unknown-host` | It's a local time, and its host isn't in the table | As it was written |
| `?unread` | It seems to go on in a way that isn't read, such as `pm`, `GMT+2`, `(PDT)`, an unlisted `PDT`, or `PM.250` and `+0200:412` with their joined fields | As it was written |
| `?invalid` | There's no such date or time | As it was written |

## Options

    oneclock [OPTIONS] TABLE [FILE]
    oneclock --merge [OPTIONS] TABLE FILE...

The tool reads FILE, or else standard input, which may be a live pipe. It writes to standard output.

| Option | Meaning | Default |
|-|-|-|
| `--to ZONE` | The zone to write: one from the table, or an offset such as `+01:00` | `UTC` |
| `--digits N` | Pad converted times with zeros to at least N digits after the point, from 1 to 9 | |
| `--host NAME` | The host that wrote every line, for a log that doesn't name it | |
| `--year YEAR` | The year in which the log starts, if no line says | |
| `--lookahead N` | How many more lines a doubtful line waits for | 100000 |
| `--wait TIME` | How long a doubtful line waits, when the input is a pipe | `2s` |
| `--jitter TIME` | How far out of order one host's lines may be | `5m` |
| `--merge` | Merge the FILEs by time | |
| `--label` | In a merge, start each line with its file's `--host`, or else its FILE, and a tab | |

A line that says it's from 1970 or before, or from two or more years before `--year`, is taken to
come from a clock that was reset. It keeps its own date, and dates no other line.

Once a line is sure of a year after `--year`, that option confirms no date more than 90 days before
it. Such a date is marked `?year` unless other lines settle it.

A line is *doubtful* while its year or its hour isn't settled. It may wait once for each, and the
lines behind it wait with it. On a pipe, evidence that comes within `--wait` of a line counts as it
would in a file, and no line is held for more than twice `--wait`. For a file with over 100,000
lines in an hour, raise `--lookahead`.

The tool exits with 0 even if lines were marked, with 2 for a bad option, a bad table or input that
can't be read, and with 3 if output was lost.

## Lining up the times

`--digits` fills out short fractions with zeros, so that the times have the same width.

    $ head -4 example/mixed.log | tmp/oneclock --digits 4 example/clocks.txt
    2026-11-01T05:40:12.2500Z web1 sshd[412]: session opened
    2026-11-01T05:45:00.1200Z mail queue flushed
    2026-11-01T05:50:00.0000Z?ambiguous db1 checkpoint complete
    2026-11-01T06:05:03.0000Z web1 app[77]: request failed

It applies to every timestamp that's converted, marked or not, and in a merge to every file.
One that's left as it was written isn't padded. It changes no line's marks or place.

A longer fraction is never cut or rounded, so with `--digits 3` the second line keeps its `.1200`.
For times that line up, and that compare as text at one offset, make N as large as the longest
fraction.

## Merging logs

With `--merge`, the tool puts several logs into one timeline. Here, only the syslog names its hosts.

    $ tmp/oneclock --merge --label --year 2026 example/clocks.txt example/syslog \
        --host web1 example/app.log example/access.log --host db1 example/pg.log
    db1	2026-07-01T16:00:00Z FATAL: out of memory
    web1	10.0.0.7 - - [2026-07-01T16:00:01Z] "GET /a" 200
    web1	2026-07-01T16:00:01.250Z ERROR query failed
    web1	java.sql.SQLException: closed
    web1		at Pool.get(Pool.java:7)
    web1	
    web1	10.0.0.2 - - [2026-07-01T16:00:02Z] "GET /b" 500
    db1	2026-07-01T16:00:03Z LOG: restarting
    example/syslog	2026-07-01T16:00:04Z web2 haproxy: web1 is down
    web1	2026-07-01T16:00:05.000Z INFO retrying

Each file is converted and marked as if it were run alone, so none gives evidence to another.
`--host` and `--year` each apply to every FILE after them, until given again. Any FILE may be a
pipe, and one may be `-`. A pipe gives the same answer as a file, so `--wait` does nothing.

A *record* is a line whose timestamp is converted, with its file's following lines up to the next
such line. Lines that come before their file's first record go out first, file by file. Then, again
and again, the earliest of the files' next records goes out. That's by the moment that its timestamp
stands for, marked or not, to the last digit. A tie goes to the file that's named first, and a file
that's out of order isn't sorted. A last line with no newline gets one only if another line follows.

A bad option, an unknown `--host` or a FILE that can't be opened gives exit 2, with nothing written.
A signal or a failed read ends every input where it is, and all that was read goes out, merged.

## Limits

### A wrong time or a missed timestamp, with no mark

The tool can miss a timestamp, and then passes its line through:
- It doesn't find a time that runs on into other text, as in `07:00:00PM`, `07:00:00.250PM`,
  `12:00:00:123`, `12:00:00z` or `07:00:00+02:00x`.
- It doesn't find `Sun Nov  1 01:30:00 PDT 2026` unless PDT is listed, or any such timestamp with
  another unread word before its year.

It can leave a part of the time in the message:
- A zone that it doesn't know as one, such as ` -03`, `HKT` or `Europe/Berlin`, is ignored, so the
  time is read in its host's zone. Only eighteen common abbreviations, which NOTES.md names, make a
  time `?unread` if they aren't listed.
- `PM` is ignored after an hour that a 12-hour clock doesn't have, so `00:30:00 PM` is 00:30.
- A year after a syslog time with no weekday is ignored, as in `Jul  1 12:00:00 2025`.
- A comma's fraction is taken for a CSV field if another comma or a joined number follows it, as in
  `12:00:00,250,INFO` or `12:00:00,123:412:up`. The time then has only its whole seconds.

It can take a part of the message for the time, and that part leaves the message:
- A CSV field that starts with digits stays whole in `,42,`, `,42.5`, `,3f2a` and `,555-1234`. But
  if its digits end the line, or a space or other punctuation follows them, they're a fraction. So
  `,404 Not Found,x` becomes `.404Z Not Found,x`, and `,42` and `,123-INFO` go the same way.
- Digits that run on into what could be a zone are a fraction too, as in `,555-1000`, `,2026-06,`
  or `,3Z,`.
- A signed number that could be an offset is one, as in ` -1000 credits`. Right after a time, a
  point's fraction, `Z`, `UTC` or `GMT`, any up to 23:59 could be, as in `-12-worker` or `UTC-1234`.
- A message that starts with `AM`, `PM`, `UTC`, `GMT` or a listed abbreviation loses that word, and
  its time is read by it, as with `PM: suspend` or `GMT Daylight Time`. Only a Latin letter, in
  ASCII or UTF-8, makes it the start of a longer word.
- An access log's date is read even if it's only quoted.

It can go by the wrong host or the wrong zone:
- The word after the timestamp is taken for the host, whatever it is. So in
  `12:01:30 -0400 EDT db1`, db1's clock error isn't corrected.
- `host *` hides a name that's misspelled or unlisted, such as `--host mial` or `web1.example.com`.
  It also covers "last" in syslog's `last message repeated`. `host web*` isn't a pattern.
- In a merge, `--host` can't be turned off, and overrides the hosts that later files' lines name. So
  put the files that name their hosts first.
- An abbreviation has one meaning for all hosts, so India's `IST` and Ireland's can't both be right.
- A covered year needs all of its changes listed. If one is missing, as in a table that stops in
  spring, the times after it are wrong.
- The tool's own output isn't fit to be its input. A clock's error is corrected twice, and marks
  aren't read, so a time with `?year` counts as sure.

It can choose the wrong hour:
- In the repeated hour, a step back of more than `--jitter` is taken for the clock change, even if
  it was only one late line. So of 01:20, 01:14 and 01:21, the last two are put in the second hour.

It can choose the wrong year:
- A reboot to `Jan  1` in syslog's form can be read as New Year, as it is after `Jul 10`. In a
  merge, the rest of that file then comes after the other files' lines for the real year.
- Logs that are joined end to end are read as one, so one host's `Dec 31` and then another's
  `Jan  1` are New Year. Run such logs separately, or merge them.
- A clock that was reset to after 1970 is believed, and gives its year to later lines. `--year` only
  stops that if the clock is two or more years early. A quoted access log's date can give its year too.
- A clock that's months out, by an error that the table doesn't give, can put another host's lines
  in the wrong year from then on.
- A host that comes back after a long gap in the log can be dated from its own last line. After web1
  on 2026-06-01 and web2 on 2027-06-01, web1's `Jun  2` is in 2026. Shorter gaps can do it too.
- In a merge, `--year` has to be right for each file, so one that starts after New Year needs its
  own.

### Other limits

- A host whose name starts like a time's ending, such as `PM-db1`, has to be listed by name.
- Memory grows with each different word that's taken for a host, unless `--host` is given.
- In a merge, a line that's dated too late holds back the rest of its file.
- A quiet pipe holds up a merge, so merging is for logs that end.
- Files are merged as they're read, but each may hold up to twice `--lookahead` lines behind a
  doubtful one. A hundred files of a million lines took 13 MB with `--year`, and 5 GB when every
  line's year was a guess. So give `--year` for logs that have none, or lower `--lookahead`.

## What's proved

`stet prove` proves these rules for every run that doesn't panic. They start from the timestamps,
hosts, table and options as the tool read them. The next section says where the proofs stop.

Lines:
- Every line comes out once and in its file's order. Nothing else is printed, apart from a merge's
  labels and a newline where two lines would run together. After a signal or a failed read, that
  holds for all that was read.
- Only text that looks like a timestamp changes, and only where one may stand. src/shapes.stet says
  what one looks like.
- An abbreviation other than `UTC` or `GMT` is only taken out of a line if the table lists it.
- A timestamp either stays as it was and gets a mark, or becomes RFC 3339 in the output's zone.
- A fraction is copied digit for digit. In a converted time, a short one gets just enough zeros to
  make up `--digits`.

Hours, in the years 1 to 9998:
- A time in the repeated hour is marked `?ambiguous` unless its own host's lines settle it.
- If a host's lines are in order, by whole seconds and to within `--jitter`, a time with no mark is
  in the right hour.

Years:
- A converted local time is marked `?outside-table` if its host's zone doesn't cover its year, and
  no other timestamp is.
- A time is shown without `?year` only if its year has a source: the line itself, `--year`, or a
  nearby line whose year has one. Nearby means within 7 days, or within 182 if that line is the same
  host's or in the same year.
- `--year` isn't the source for a date more than 90 days before a line that's already sure of a
  later year, leaving out lines from 1970 or before.
- Given a host's line whose year is sure, a date within a week of it gets the right year, even
  across New Year. This holds in the years 1 to 9998.
- A line from two or more years before `--year` gives its year to no other line.

Waiting:
- Without `--merge`, at most twice `--lookahead` lines are held when the tool waits for input.
- No line is held through more than twice `--wait` of waiting for a pipe, if each wait ends on time.
- In a merge, no line stops waiting because of the time that has passed.

Merging:
- No line of another file comes inside a record. Lines before their file's first record go first,
  file by file.
- The earliest of the files' next records always goes out, with a tie to the file that's named
  first. So if each file's records are in time order, so are the merge's.
- The rules above for lines, hours and years hold in a merge too.

## What isn't proved

### What the proved rules don't promise

- The rule that every line comes out doesn't cover a failed write, a file that changes while it's
  read, or output that isn't taken in time after a signal.
- Text that looks like a timestamp can include the start of a message. ` -1000` looks like an
  offset, and a CSV field `,555-1234` like a fraction and an offset.
- One line that's later than `--jitter` allows can put times in the wrong hour with no mark.
- A year that has a source may still be wrong, since a nearby date anywhere in the log would do.
- A nearby line may still be the source for a date that's too far back for `--year`.

### What's only tested

Two gaps are shared by every proved rule, and Limits has examples of both:
- **Finding a timestamp is only tested.** One that's missed passes through with no mark, and no rule
  about times or marks applies to it.
- **Reading is only tested.** That goes for a timestamp's numbers and zone, the host's name, the
  table and the options. A time that's misread can be wrong with no mark.

These are only tested too:
- Lines:
  - Which text is taken for a timestamp, and when digits after a comma count as a fraction.
  - Which timestamps stay as they were, as `?unread`, `?invalid` or a February 29 with `?year`.
  - That `--digits` changes no line's marks or place.
- Hours:
  - That a time in the repeated hour is settled whenever it can be.
  - Leap seconds, and the time that's shown with `?skipped`.
- Years:
  - Working out from the table which years a zone covers.
  - Choosing the source of a line's year, and finding its host's sure line. Limits has logs for
    which that goes wrong.
  - That a line which `--year` confirms settles no waiting guess too far back for `--year` itself.
  - That a line from two or more years before `--year` doesn't get in the way of other evidence, and
    that a line from 1970 is ignored too.
  - Guessed years, and allowing for a clock that's days out when dating its lines.
- Waiting:
  - That each wait ends on time, and that evidence which comes in time counts.
  - That a line with no doubt goes out without waiting.
- Merging:
  - That `--lookahead` still limits a line's wait, and that files are merged as they're read.
  - That each file comes out just as it would alone, and that its label and place match the command
    line.
  - That records start at the converted timestamps, and are ordered by the times that those show.
- The whole tool:
  - Signals, and the exit codes for errors.
  - That no input makes the tool panic. That a waiting line is still in its queue when it's settled
    is checked at run time.

`stet test --scripts` runs the tests. Each .tests file in src/ is named for the rule or the module
that it checks, and those that end in `_helpers` hold the setup that they share. Several make up
logs whose true times are known, and compare the whole output with them. Others compare a pipe with
a file, a merge with a plain merge of what each file gives alone, and a run with `--digits` with one
without. The scripts in test/ run the built tool on large logs and real pipes.

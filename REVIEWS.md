# Reviews

The five bugs below have since been fixed, apart from `,404 Not Found,x`, which README.md gives as a
limit. So has the unmarked `(EST)`, and a long fraction is to stay whole. The other points stand.

## 2027-01-07, at 00dd1c4

Two bugs. Every example here was run on the built tool, with `example/clocks.txt` as the table.

**What was tried.** The 23 given cases. 10,000 made-up logs with known true times, in five forms,
with wrong clocks and a half-hour zone change. 600 merges against a plain merge of each file's own
output, and a merge of 3,000 files. Half a million damaged lines, extreme options and clock errors,
a 200 MB line, and 2 million lines in the repeated hour. Files that were cut short, replaced, added
to, linked, or also the output. Slow pipes, signals, `nohup` and a full disk. Nothing panicked, was
slow or lost a line, and no made-up log got a wrong hour without a mark.

### Bug 1: `--year` can take a log back a year after its New Year, with no mark

    $ oneclock --year 2026 example/clocks.txt
    input                           output
    Oct 15 12:00:00 web1 a          2026-10-15T16:00:00Z web1 a
    2027-01-08 12:00:00 web2 b      2027-01-08T17:00:00Z web2 b
    May 26 12:00:00 web1 c          2026-05-26T16:00:00Z web1 c
    May 27 12:00:00 mail d          2026-05-27T10:00:00Z mail d
    May 28 12:00:00 web2 e          2026-05-28T16:00:00Z web2 e
    May 29 12:00:00 web1 f          2026-05-29T16:00:00Z web1 f

The last four lines should be in 2027, or at least be marked `?year`. The log is in order, `--year`
is right, and the second line says that 2027 has begun. NOTES.md's rule 5 has New Year noticed and
guesses marked, and it says that `--year` doesn't outrank a later year. With `2026-10-15` on the
first line and no `--year`, all four come out in 2027.

It happens in a daily log too, and the mistake lasts. With no years written, let web1 write once on
October 1, 2026, and web2 daily from then to March 28. After an 11-day gap, web1, mail and web2
write in that order each day from April 8 to September 30. With `--year 2026`, all 528 lines after
the gap are a year early, and none is marked.

### Bug 2: a CSV field that starts with a digit is eaten, or hides the timestamp

With `--host web1`:

| Input | Right answer | What came out |
|-|-|-|
| `2026-07-01 12:00:05,555-1234,call` | `2026-07-01T16:00:05Z,555-1234,call` | `2026-07-02T00:34:05.555Z,call` |
| `2026-07-01 12:00:06,404 Not Found,x` | `2026-07-01T16:00:06Z,404 Not Found,x` | `2026-07-01T16:00:06.404Z Not Found,x` |
| `2026-07-01 12:00:01,42.5,ok` | `2026-07-01T16:00:01Z,42.5,ok` | The input, with no mark |
| `2026-11-01 01:30:00,10.0.0.7,GET` | `2026-11-01T05:30:00Z?ambiguous,10.0.0.7,GET` | The input, with no mark |

The first row loses a field, and its time is over eight hours out with no mark. The second loses a
column's comma. Both could be read as a comma fraction, but NOTES.md only gives that exception for a
*last* field. The last two rows have no such reading. README.md says that this form is read at the
start of a line, and SPEC.md that a time in the repeated hour is settled or marked.

`,42,ok` and `,f32a9c,GET` are converted, and `,3f2a9c,GET` isn't. So a file with ids in its second
column comes out partly in UTC and partly in local time. In a merge, the missed lines stay with the
record before them, however much later they are.

### For the owner to decide

README.md or NOTES.md allows each of these, but each could hurt a user.

A wrong time with no mark:
- **A zone that isn't read.** With `--host web1`, `12:00:09 -03` (as Postgres writes it in Brazil),
  `HKT`, `(EST)` and `Europe/Berlin` are all taken as Eastern time. `00:30:00 PM` is taken as 00:30.
- **A message that looks like an offset.** `12:00:00 -1000 credits` loses its `-1000`, and moves six
  hours. The process id in `12:00:00,123-1234-INFO` or `12:00:09 UTC-1234` is lost as -12:34.
- **The wrong word as the host.** In `12:01:30 -0400 EDT db1`, db1's 90 seconds aren't corrected.
  With `host * UTC`, a line from `web1.example.com` is read as UTC.
- **One late line in the repeated hour.** 01:20, 01:14 and 01:21 from web1 put the last two in the
  second hour, and so they're an hour late if 01:14 was only delayed.
- **A reset clock or a quoted date gives its year to later lines.** After `2000-01-01 … gate`,
  gate's `Jun 10` is in 2000. Even with `--year 2026`, it's in 2025 after `2025-03-09 … gate`, and
  `Dec  2` is in 2027 after a line that quotes `[01/Dec/2027:…]` (with `--host`).
- **A host that comes back a year later.** After web1 on 2026-06-01 and web2 on 2027-06-01, web1's
  `Jun  2` is in 2026. Shorter gaps can do it too: `2026-11-22` web1, `Nov 23` web2, `2027-05-10`
  mail, `Oct 26` web1 and `Nov 28` web2 leave the last two in 2026.
- **Logs joined end to end.** web1's `Dec 31` and then web2's `Jan  1` are read as New Year.
- **A year after a syslog time.** `Jul  1 12:00:00 2025 x` came out in 2026, with `--host`.
- **A table that stops in spring.** Without its last November change, December 2027 is an hour out.
- **The tool's own output as its input.** db1's 90 seconds are taken off twice.

Others:
- A timestamp that isn't found gets no mark, as with `Wed Jul  1 12:00:00 PDT 2026`, `12:00:00:123`
  or a lowercase `z`.
- A last CSV field, as in `12:00:06,42`, becomes a fraction. A real fraction before a comma, as in
  `12:00:00,250,INFO`, isn't read, so `--digits 3` gives `….000Z,250,INFO`.
- `--digits 3` leaves `.123456` whole, so such lines don't line up. NOTES.md has that question.

## 2027-01-07, second review, at 2c47c9e

Three more bugs, the last a small one. The code hasn't changed since the review above, so its two
are still open. The examples were run on the built tool, with `example/clocks.txt` as the table.

**What was tried,** where the first review didn't look. What may stand right after a time, its zone
or its `PM`, including other languages. A table of 598 real zones from 1980 to 2044, with 365,795
lines around their changes and four `--to` zones, against Python's zoneinfo. 48,000 short histories
in the repeated hour at six jitters, against a search of every reading: each time was settled just
when it could be. 6,000 logs without most of their years, some with rebooting or wrong clocks. Odd
tables, options and file names. Terminals, sockets, named pipes opened late, input that was partly
read already, closed or nonblocking streams, and a stop and resume. Nothing panicked, was slow or
lost a line.

### Bug 1: an offset, `UTC` or `PM` is ignored, with no mark, if a field is joined to it

With `--host web1`:

| Input | Right time | What came out |
|-|-|-|
| `2026-07-01 19:00:00 +0200:412:up` | 17:00 UTC | `2026-07-01T23:00:00Z +0200:412:up` |
| `2026-07-01 19:00:00 +0200-INFO-up` | 17:00 UTC | `2026-07-01T23:00:00Z +0200-INFO-up` |
| `2026-07-01 19:00:00 +0200.250 up` | 17:00 UTC | `2026-07-01T23:00:00Z +0200.250 up` |
| `2026-07-01 07:00:00 PM.250 up` | 23:00 UTC | `2026-07-01T11:00:00Z PM.250 up` |
| `2026-07-01 07:00:00 PM-INFO-up` | 23:00 UTC | `2026-07-01T11:00:00Z PM-INFO-up` |
| `2026-07-01 19:00:00 UTC-INFO-up` | 19:00 UTC | `2026-07-01T23:00:00Z UTC-INFO-up` |

Each should get the right time, or else stay as it was with `?unread`. NOTES.md gives that mark to
"`am`, `pm`, `Z`, `UTC`, `GMT` or an offset that follows a time without being read". `PM:1234` and
`UTC:10.0.0.7` do get it, and `19:00:00+0200-INFO` and `19:00:00 +0200|INFO` are read.

The first five rows are the output of Python's `logging`, with formats such as
`%(asctime)s-%(levelname)s-%(message)s` and `%(asctime)s.%(msecs)03d`. So every afternoon line of
such a 12-hour log is 12 hours early. The tests want `PM-db1` left alone as a possible host, even
with `--host`, so the owner may have to decide the last two rows. No host looks like the first three.

### Bug 2: a word with an accent after `AM`, `PM`, `am` or `Z` is taken for the time's ending

With `--host web1`:

| Input | Right answer | What came out |
|-|-|-|
| `2026-07-01 12:00:00 AMÉRICA down` | `2026-07-01T16:00:00Z AMÉRICA down` | `2026-07-01T04:00:00ZÉRICA down` |
| `2026-07-01 09:00:00 AMÉLIE login` | `2026-07-01T13:00:00Z AMÉLIE login` | `2026-07-01T13:00:00ZÉLIE login` |
| `2026-07-01 12:00:00 Zähler 5` | `2026-07-01T16:00:00Z Zähler 5` | `2026-07-01 12:00:00?unread Zähler 5` |

The first two lose the start of their message, against SPEC.md's "only the timestamp and its doubt
mark may change", and the first is 12 hours out with no mark. `Zürich`, `América` and `amélioration`
go like the third, so an ordinary line isn't converted. `AMERICA`, `Zugriff` and `ESTÁ` are right.

A host's name is cut too. With `host AMÉLIE-PC berlin` added to the table, `--year 2026` and no
`--host`, `Jul  1 12:00:00 AMÉLIE-PC x` should be at 10:00 UTC. It came out as
`Jul  1 12:00:00 AM?unknown-hostÉLIE-PC x`.

### Bug 3: on a pipe, a line is marked `?ambiguous` although its evidence came in time

    $ (echo '2026-11-01 01:50:00 web1 a'; sleep 0.3; echo 'Mar  3 12:00:00 gate b'
       echo '2026-11-01 01:05:00 web1 c'; sleep 3) | oneclock example/clocks.txt
    2026-11-01T05:50:00Z?ambiguous web1 a
    2027-03-03T12:02:00Z?year gate b
    2026-11-01T06:05:00Z web1 c

The first line should have no mark. SPEC.md has a doubtful line go out marked "if none arrives", and
web1's step back arrived 0.3 seconds into a 2-second wait. Without gate's line, or without the
pauses, it's settled. The harm is only a needless mark.

### For the owner to decide

README.md or NOTES.md allows each of these, and the first review doesn't list them. All but the last
give a wrong time with no mark.

- **A clock that's months out can give a good host the wrong year for good.** With `--year 2026`,
  take `Jan 20` web1, `Oct 10` gate, `Apr 15` web1, `Jan  3` gate, `Apr 15` mail, `Apr 16` web1 and
  `Apr 16` mail. gate is 102 days slow. Both of mail's lines are in 2027, among web1's in 2026.
- **A reboot in syslog's form is read as New Year.** With `--year 2026`, gate's `Jul 10`, `Jan  1`
  and `Jul 10` put the second line in 2027 unmarked, and the third in 2027 with `?year`. In a merge,
  the rest of that file comes after all of the other files' 2026.
- **A message that starts with `PM`.** With `--host`, the kernel's `09:00:00 PM: suspend entry` loses
  its `PM` and moves 12 hours. `GMT Daylight Time`, Windows's name for British summer time, is UTC.
- **`--host` can't be turned off in a merge.** In `--host web1 app.log syslog`, syslog's lines from
  mail are read in web1's zone, six hours out, though they name a listed host.
- **`host *` hides mistakes.** `--host mial` is accepted. So is `host web* berlin`, which isn't a
  pattern, so web3 gets the zone of `*`. Syslog's `last message repeated` is from a host "last".
- **An abbreviation has one meaning for all hosts.** With India's `IST` listed, an Irish host's
  `IST` is four and a half hours out.
- **A log that's only partly converted.** In Postgres's `%t:%r:` prefix, as on Amazon RDS, `UTC::@:`
  is converted and `UTC:10.0.0.7(5432):` is `?unread`. `12:00:00,123:412:up` isn't found or marked.

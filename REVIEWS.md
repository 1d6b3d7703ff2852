# Reviews

## 2027-01-07, at 00dd1c4

Two bugs. Every example here was run on the built tool, with `example/clocks.txt` as the table.

**What was tried.** The 23 given cases. 10,000 made-up logs with known true times, in five forms,
with wrong clocks and a half-hour zone change. 600 merges against a plain merge of each file's own
output, and a merge of 3,000 files. Half a million damaged lines, extreme options and clock errors,
a 200 MB line, and 2 million lines in the repeated hour. Files that were cut short, replaced, added
to, linked, or also the output. Slow pipes, signals, `nohup` and a full disk. Nothing panicked, was
slow or lost a line, and no made-up log got a wrong hour without a mark.

### Bug 1: `--year` can take a log back a year after its New Year, with no mark

    $ oneclock --year 2026 example/clocks.txt
    input                           output
    Oct 15 12:00:00 web1 a          2026-10-15T16:00:00Z web1 a
    2027-01-08 12:00:00 web2 b      2027-01-08T17:00:00Z web2 b
    May 26 12:00:00 web1 c          2026-05-26T16:00:00Z web1 c
    May 27 12:00:00 mail d          2026-05-27T10:00:00Z mail d
    May 28 12:00:00 web2 e          2026-05-28T16:00:00Z web2 e
    May 29 12:00:00 web1 f          2026-05-29T16:00:00Z web1 f

The last four lines should be in 2027, or at least be marked `?year`. The log is in order, `--year`
is right, and the second line says that 2027 has begun. NOTES.md's rule 5 has New Year noticed and
guesses marked, and it says that `--year` doesn't outrank a later year. With `2026-10-15` on the
first line and no `--year`, all four come out in 2027.

It happens in a daily log too, and the mistake lasts. With no years written, let web1 write once on
October 1, 2026, and web2 daily from then to March 28. After an 11-day gap, web1, mail and web2
write in that order each day from April 8 to September 30. With `--year 2026`, all 528 lines after
the gap are a year early, and none is marked.

### Bug 2: a CSV field that starts with a digit is eaten, or hides the timestamp

With `--host web1`:

| Input | Right answer | What came out |
|-|-|-|
| `2026-07-01 12:00:05,555-1234,call` | `2026-07-01T16:00:05Z,555-1234,call` | `2026-07-02T00:34:05.555Z,call` |
| `2026-07-01 12:00:06,404 Not Found,x` | `2026-07-01T16:00:06Z,404 Not Found,x` | `2026-07-01T16:00:06.404Z Not Found,x` |
| `2026-07-01 12:00:01,42.5,ok` | `2026-07-01T16:00:01Z,42.5,ok` | The input, with no mark |
| `2026-11-01 01:30:00,10.0.0.7,GET` | `2026-11-01T05:30:00Z?ambiguous,10.0.0.7,GET` | The input, with no mark |

The first row loses a field, and its time is over eight hours out with no mark. The second loses a
column's comma. Both could be read as a comma fraction, but NOTES.md only gives that exception for a
*last* field. The last two rows have no such reading. README.md says that this form is read at the
start of a line, and SPEC.md that a time in the repeated hour is settled or marked.

`,42,ok` and `,f32a9c,GET` are converted, and `,3f2a9c,GET` isn't. So a file with ids in its second
column comes out partly in UTC and partly in local time. In a merge, the missed lines stay with the
record before them, however much later they are.

### For the owner to decide

README.md or NOTES.md allows each of these, but each could hurt a user.

A wrong time with no mark:
- **A zone that isn't read.** With `--host web1`, `12:00:09 -03` (as Postgres writes it in Brazil),
  `HKT`, `(EST)` and `Europe/Berlin` are all taken as Eastern time. `00:30:00 PM` is taken as 00:30.
- **A message that looks like an offset.** `12:00:00 -1000 credits` loses its `-1000`, and moves six
  hours. The process id in `12:00:00,123-1234-INFO` or `12:00:09 UTC-1234` is lost as -12:34.
- **The wrong word as the host.** In `12:01:30 -0400 EDT db1`, db1's 90 seconds aren't corrected.
  With `host * UTC`, a line from `web1.example.com` is read as UTC.
- **One late line in the repeated hour.** 01:20, 01:14 and 01:21 from web1 put the last two in the
  second hour, and so they're an hour late if 01:14 was only delayed.
- **A reset clock or a quoted date gives its year to later lines.** After `2000-01-01 … gate`,
  gate's `Jun 10` is in 2000. Even with `--year 2026`, it's in 2025 after `2025-03-09 … gate`, and
  `Dec  2` is in 2027 after a line that quotes `[01/Dec/2027:…]` (with `--host`).
- **A host that comes back a year later.** After web1 on 2026-06-01 and web2 on 2027-06-01, web1's
  `Jun  2` is in 2026. Shorter gaps can do it too: `2026-11-22` web1, `Nov 23` web2, `2027-05-10`
  mail, `Oct 26` web1 and `Nov 28` web2 leave the last two in 2026.
- **Logs joined end to end.** web1's `Dec 31` and then web2's `Jan  1` are read as New Year.
- **A year after a syslog time.** `Jul  1 12:00:00 2025 x` came out in 2026, with `--host`.
- **A table that stops in spring.** Without its last November change, December 2027 is an hour out.
- **The tool's own output as its input.** db1's 90 seconds are taken off twice.

Others:
- A timestamp that isn't found gets no mark, as with `Wed Jul  1 12:00:00 PDT 2026`, `12:00:00:123`
  or a lowercase `z`.
- A last CSV field, as in `12:00:06,42`, becomes a fraction. A real fraction before a comma, as in
  `12:00:00,250,INFO`, isn't read, so `--digits 3` gives `….000Z,250,INFO`.
- `--digits 3` leaves `.123456` whole, so such lines don't line up. NOTES.md has that question.

# Notes

## Rules that must always hold
1. Every line comes out once, in the order that it has in its file.
2. Nothing in a line changes except its timestamp and the doubt mark. A merge may add `--label`'s
   name and tab, and a newline between a file's last line and a line that follows it.
3. Fractions of a second come out digit for digit. `--digits` only adds zeros after them, and never
   cuts or rounds a longer one.
4. A time in the repeated hour is settled by that host's own lines or marked ambiguous. If a host's
   lines are in order, a time without a mark is the right one.
5. A missing year comes from the surrounding lines or from me, and New Year is noticed. A year that
   was only guessed is marked.
6. A doubtful line holds up the log only briefly. In a merge, only `--lookahead` limits that.
7. A local time in a year that its zone doesn't cover never goes out unmarked.
8. An abbreviation other than UTC or GMT is only taken out of a line if the table lists it.
9. A line from two or more years before `--year` changes no other line's year.
10. In a merge, each file's lines come out once and in their order, just as that file alone gives
    them, apart from the label and the last newline.
11. If each file's records are in time order, so are the merge's.
12. No line of another file comes inside a record.
13. `--digits` changes no line's marks, and no line's place in the output.
14. A line that `--year` confirms is never more than 90 days before an earlier line that's surely in
    a later year, and nor is a waiting guess that it settles. A line that's dated from its own host's
    or a nearby line may be, even if their year came from `--year`.
15. No word or field after a timestamp loses any text, except where README.md gives the limit.

## Other rules
Years:
- Logs are taken to be merged roughly in time order. If one host's log ends on December 31 and the
  next one's starts on January 1, that's read as New Year, so run such logs separately.
- A line takes its year from its host's previous line, or else from the log's previous line, if that
  one's year is sure and it's within 7 days either way.
- Failing that, it may be up to 182 days after its host's previous line. If its host has no sure
  line, it may be that long after the log's previous line, but only in the same year.
- A host counts as new again once the other hosts' lines have gone on for over 182 days without it.
  A single jump of more than that isn't counted, since it may be a wrong clock. So after web1 on
  2026-06-01 and web2 on 2027-06-01, with nothing between, web1's `Jun  2` is in 2026 with no mark.
- A line that says it's from 1970 or before has a clock that wasn't set, and dates no other line.
  The rule for two years before `--year` goes by the written year, whatever the clock's known error.
- A line that's marked `?unknown-host` gives and waits for evidence like any other.
- The same rules run backward from a sure line, to date the guesses that are waiting just before it.
- `--year` dates the first line that has no year, if the lines before it don't date it, and none of
  them is in that year or a later one. It also confirms the guess for a new host's first line, if
  they agree. It doesn't outrank a later year: a first line with a wrong year in the future leaves
  the dates that are far from it marked.
- Once a line is sure of a year after `--year`, a date more than 90 days before the furthest such
  line isn't confirmed. Other lines may still settle it, except that a line which `--year` has just
  confirmed settles no waiting guess that far back.
- A guess puts a line from 90 days before to 182 days after its host's previous line, or the log's,
  or else in that line's year. With no previous line, it's the latest such date up to tomorrow.
- Lines dated from a guess are guesses too. So after a jump, a host's lines are marked until there's
  new evidence.
- February 29 with no leap year to put it in stays as it was, marked `?year`.

The repeated hour:
- Only the order of a host's lines is evidence, and a short gap isn't. So 01:00:01 after 00:59:58 is
  marked unless a later line settles it. On a live pipe, that marks most of the first hour.
- A step back of more than `--jitter` is taken for the clock change, even if it was only a late line.
- Order is judged by whole seconds, so `--jitter` is rounded up to a whole second.
- A line that's out of order however it's read settles nothing, and its host's waiting lines go out
  marked.
- Lines whose year is a guess are evidence only for each other. A line can have both marks.

Timestamps and hosts:
- If `--digits` is given more than once, only the last is read, as with `--lookahead`.
- A comma before a fraction becomes a point. Digits after the seconds' comma are a CSV field, and
  stay, if they run on into a comma or a Latin letter, or into a point, colon or sign and a digit.
- They're still a fraction if they run on into the time's zone or half of the day, which is read, or
  else marked `?unread` as in `,250PM`. There, a signed number with no colon is only a zone if it's
  a quarter hour from -12:00 to +14:00. A bare `-06` with more digits joined to it, as in a date,
  isn't.
- An offset on the line overrides the host's zone, but the clock's error is still corrected. With
  an offset, an unlisted host gets no correction or mark.
- Each host has one error for all time.
- A clock that's wrong changes to and from daylight saving by its own time.
- After a space, a signed number is only an offset if it's a quarter hour from -12:00 to +14:00.
  A bare ` +02` is message, and gets no mark.
- A year after a syslog time with no weekday is message.
- An access log's timestamp is read in the first brackets of any line that isn't indented and has no
  other timestamp.
- Marks in the input aren't read, so a time with `?year` counts as sure evidence for other lines.
- No host is forgotten, so a quiet one keeps its evidence.
- After `AM` or `PM`, an offset needs a space, a plus or a colon. `PM-0500` and `PMZ` aren't read.
- `?unread` is for `am`, `pm`, `Z`, `UTC`, `GMT` or an offset that follows a time without being read,
  as after ctime's year. A word that the table lists as a host is one, and gets no such mark.
- It's also for an abbreviation that follows a local time as a whole word in capitals without being
  read: a listed one, or EST, EDT, CST, CDT, MST, MDT, PST, PDT, BST, CET, CEST, EET, EEST, IST, MSK,
  JST, AEST or AEDT. `(EST)` is marked too, but `PMEST` and `ESTÁ` aren't such words.
- It's also for an ending that isn't read because `-`, `.`, `:` or `_` joins more text to it: an
  offset that would be read alone, `AM` or `PM` after an hour from 1 to 12, or `UTC`, `GMT` or such
  an abbreviation, all in capitals. That holds with no space before it too, where `Z` counts as an
  offset. `host *` doesn't make such a word a host. After a zone that was read, it's message.
- A Latin letter in UTF-8 from `À` to `ỿ`, such as `É` or `ß`, continues `AM`, `PM`, `Z`, `UTC` or
  `GMT` as a plain letter does, in any case. Other characters end the word, so `PM启动` is read.
- A listed abbreviation is read wherever a plain ` UTC` is. So `EST +2` is `?unread`, as `UTC +2` is.
  After an offset, it stays in the message.
- A weekday's timestamp with an unread word before its year, such as `Sun Nov  1 01:30:00 PDT 2026`,
  isn't found, so its line passes through with no mark.
- A word that isn't read counts as the host's name, and `?unknown-host` comes before `?unread`,
  except for an ending that has more text joined to it, or that a comma's digits run on into. So
  from an unlisted host, `PM-db1` is `?unread`, and a lone `PDT` or `pm` is `?unknown-host`.
- Host names ignore ASCII case and a final colon, and otherwise have to match in full. `*` only
  covers a name that starts with an ASCII letter or a digit.
- A leap second stays `:60`, unless a clock's error moves it. Then it counts as the second before.
  A `:60` that isn't at the end of a month in UTC, by its host's clock, is `?invalid`.
- A time that would come out beyond the years 0 to 9999 stays as it was, marked `?invalid`.
- A zone is defined above the lines that use it. Its changes are in order, at least two days apart.
  `UTC` counts as defined, so it may have a `covers` line, but no changes.

Waiting:
- `--wait` counts only time spent waiting for input, so a slow reader of the output changes nothing.
- A line in the repeated hour also waits for every line that came within `--wait` of it to get its
  year, whichever host wrote that. Later evidence that has come by then counts too.
- SIGINT, SIGTERM and SIGHUP end the input where it is, even inside a line. What was read goes out,
  and a cut line is read as it stands. Output that isn't taken within 5 seconds of the signal is lost.

Merging:
- A FILE that's a folder counts as one that can't be opened, so nothing is written.
- Every `--host` has to be in the table, even one that the next replaces before any FILE. Without
  `--merge`, only the last `--host` and `--year` count, wherever they stand.
- A `--host` or `--year` before TABLE applies from the first FILE. A second `-` is a bad option.
- `--wait` is accepted, and does nothing.
- A file is only read when its next line is needed. So after a signal or a failed read, one that
  wasn't reached gives no lines, and each of the others may end with a cut line.
- After a signal, a merge has 5 seconds for each FILE to write what it holds. It gives up sooner if
  its output's reader stalls for about 5 seconds.

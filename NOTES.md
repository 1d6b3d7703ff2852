# Notes

## Rules that must always hold
1. Every line comes out once, in the order that it has in its file. In a merge, it's just as that
   file alone gives it, apart from what rule 2 adds.
2. Nothing in a line changes except its timestamp and the doubt mark. So no word or field after a
   timestamp loses any text, except where README.md gives the limit, and an abbreviation other than
   UTC or GMT is only taken out if the table lists it. A merge may add `--label`'s name and tab, and
   a newline between a file's last line and a line that follows it.
3. Fractions of a second come out digit for digit. `--digits` only adds zeros after them. It never
   cuts or rounds a longer one, and changes no line's marks or place in the output.
4. A time in the repeated hour is settled by that host's own lines or marked ambiguous. If a host's
   lines are in order, a time without a mark is the right one.
5. A missing year comes from the surrounding lines or from `--year`, and New Year is noticed. A year
   that was only guessed is marked.
6. A line from two or more years before `--year` changes no other line's year.
7. A line that `--year` confirms is never more than 90 days before an earlier line that's surely in
   a later year, and nor is a waiting guess that it settles. A line that's dated from its own host's
   or a nearby line may be, even if their year came from `--year`.
8. A local time in a year that its zone doesn't cover never goes out unmarked.
9. A doubtful line holds up the log only briefly. In a merge, only `--lookahead` limits that.
10. In a merge, no line of another file comes inside a record. If each file's records are in time
    order, so are the merge's.

## Other rules
Years:
- A line takes its year from its host's previous line, or else from the log's previous line, if that
  one's year is sure and it's within 7 days either way.
- Failing that, it may be up to 182 days after its host's previous line. If its host has no sure
  line, it may be that long after the log's previous line, but only in the same year.
- The same rules run backward from a sure line, to date the guesses that are waiting just before it.
- A host counts as new again once the other hosts' lines have gone on for over 182 days without it.
  A single jump of more than that isn't counted, since it may be a wrong clock.
- The rule for two years before `--year` goes by the written year, whatever the clock's known error.
- A line that's marked `?unknown-host` gives and waits for evidence like any other.
- `--year` dates the first line that has no year, if the lines before it don't date it, and none of
  them is in that year or a later one. It also confirms the guess for a new host's first line, if
  they agree. It doesn't outrank a later year: a first line with a wrong year in the future leaves
  the dates that are far from it marked.
- A guess puts a line from 90 days before to 182 days after its host's previous line, or the log's,
  or else in that line's year. With no previous line, it's the latest such date up to tomorrow.
- Lines dated from a guess are guesses too. So after a jump, a host's lines are marked until there's
  new evidence.
- February 29 with no leap year to put it in stays as it was, marked `?year`.

The repeated hour:
- Only the order of a host's lines is evidence, and a short gap isn't. So 01:00:01 after 00:59:58 is
  marked unless a later line settles it. On a live pipe, that marks most of the first hour.
- `--jitter` is rounded up to a whole second.
- A line that's out of order however it's read settles nothing, and its host's waiting lines go out
  marked.
- Lines whose year is a guess are evidence only for each other. A line can have both marks.

What may follow a time:
- After a space, a signed number is only an offset if it has minutes, and is a quarter hour from
  -12:00 to +14:00. After `AM` or `PM`, an offset needs a space, a plus or a colon, so `PM-0500` and
  `PMZ` aren't read.
- A listed abbreviation is read wherever a plain ` UTC` is. After an offset, it stays in the
  message.
- A Latin letter in UTF-8 from `À` to `ỿ`, such as `É` or `ß`, continues `AM`, `PM`, `Z`, `UTC` or
  `GMT` as a plain letter does, in any case. Other characters end the word, so `PM启动` is read.
- A time is `?unread` if one of these follows it without being read, as after ctime's year:
  - `am`, `pm`, `Z`, `UTC`, `GMT` or an offset, as in `UTC +2` or `EST +2`.
  - After a local time, an abbreviation as a whole word in capitals: a listed one, or EST, EDT, CST,
    CDT, MST, MDT, PST, PDT, BST, CET, CEST, EET, EEST, IST, MSK, JST, AEST or AEDT. `(EST)` counts,
    but `PMEST` and `ESTÁ` don't.
  - An ending that `-`, `.`, `:` or `_` joins more text to, with or without a space before it.
    That's an offset that would be read alone, `AM` or `PM` after an hour from 1 to 12, or `UTC`,
    `GMT` or such an abbreviation, all in capitals. With no space, `Z` counts as an offset. After a
    zone that was read, such a word is message.
- A word that isn't read counts as the host's name. If the table lists it by name, and not just by
  `*`, there's no `?unread`. From an unlisted host, a lone `PDT` or `pm` is `?unknown-host`, but an
  ending with text joined to it stays `?unread`, as in `PM-db1` or `,250PM`.
- Digits after the seconds' comma are a fraction, and the comma becomes a point, unless they run on
  into a comma or a Latin letter, or into a point, colon or sign and a digit. Then they're a CSV
  field, and stay, unless what they run on into is the time's zone or half of the day, which is read
  or marked `?unread`. There, a signed number with no colon is only a zone if it's a quarter hour
  from -12:00 to +14:00. A bare `-06` with more digits joined to it, as in a date, isn't.

Timestamps, hosts and zones:
- An access log's timestamp is read in the first brackets of any line that isn't indented and has no
  other timestamp.
- An offset on the line overrides the host's zone, but the clock's error is still corrected. With
  an offset, an unlisted host gets no correction or mark.
- A host's one error holds for all time. A clock that's wrong changes to and from daylight saving by
  its own time.
- Host names ignore ASCII case and a final colon, and otherwise have to match in full. `*` only
  covers a name that starts with an ASCII letter or a digit.
- A leap second stays `:60`, unless a clock's error moves it. Then it counts as the second before.
  A `:60` that isn't at the end of a month in UTC, by its host's clock, is `?invalid`.
- A time that would come out beyond the years 0 to 9999 stays as it was, marked `?invalid`.
- A zone is defined above the lines that use it. Its changes are in order, at least two days apart.
  `UTC` counts as defined, so it may have a `covers` line, but no changes.

Options:
- If `--digits` or `--lookahead` is given more than once, only the last is read.
  Without `--merge`, that goes for `--host` and `--year` too, wherever they stand.
- In a merge, every `--host` has to be in the table, even one that the next replaces before any
  FILE. A `--host` or `--year` before TABLE applies from the first FILE.
- In a merge, a FILE that's a folder counts as one that can't be opened. A second `-` is a bad
  option.

Waiting and signals:
- `--wait` counts only time spent waiting for input, so a slow reader of the output changes nothing.
- A line in the repeated hour also waits for every line that came within `--wait` of it to get its
  year, whichever host wrote that. Later evidence that has come by then counts too.
- SIGINT, SIGTERM and SIGHUP end the input where it is, even inside a line. What was read goes out,
  and a cut line is read as it stands. Output that isn't taken within 5 seconds of the signal is
  lost.
- A merge has 5 seconds for each FILE instead. It gives up sooner if its output's reader stalls for
  about 5 seconds.
- A merge only reads a file when its next line is needed. So after a signal or a failed read, one
  that wasn't reached gives no lines, and each of the others may end with a cut line.

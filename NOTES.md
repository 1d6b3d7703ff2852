# Notes

## Open questions
- **Is a short gap evidence?** When 00:59:58 is followed by 01:00:01, the second line is very likely
  in the first of the two hours, but the host may have been silent for an hour. Only the order of a
  host's lines counts as evidence here, so such a line is marked unless a later one settles it.

## Rules that must always hold
1. Every line comes out once, in the order that it went in.
2. Nothing in a line changes except its timestamp and the doubt mark.
3. Fractions of a second come out digit for digit.
4. A time in the repeated hour is settled by that host's own lines or marked ambiguous. If a host's
   lines are in order, a time without a mark is the right one.
5. A missing year comes from the surrounding lines or from me, and New Year is noticed. A year that
   was only guessed is marked.
6. A doubtful line holds up the log only briefly.

# Notes

## Open questions about the spec
None.

## Rules that must always hold
1. A pleat stands as far above or below the outline as my number is from the example's. It's never
   cut off, and the same number has the same height in every frame.
2. A card never tells me something that my log doesn't show. It never claims for every session what's
   only typical, or speaks of a blank as a match, a miss or a steady reading.
3. Only a difference that has become steady, and stayed so to the end of my log, gets the warm color
   or is called mine, steady or in its own place. Nothing else in the reel is warm. So the pleat has to
   have settled, as README.md defines it, and no frame is warm or marked steady unless the pleat is at
   rest in it and in every later frame where it was measured. With `--by`, its typical readings have to
   have settled, with most readings close to them in each of those frames.
4. Every session that I logged counts in exactly one frame. That's a frame of its own, or with `--by`,
   that of its own day, week or month. Frames are in order of date, with a labeled pleat for each
   measurement.
5. If my log has a mistake, I'm told where, and I never get a reel that was drawn from a guess.
6. With `--by`, each pleat shows a reading from its period, and says "matches" exactly when more than
   half of that period's readings match.
7. A blank never counts as a match, a miss or a steady reading. Without `--by`, adding a blank session
   never changes the session in which a pleat comes to match, drifts or becomes steady, unless the log
   then ends with three blanks for it.

## Other rules that a user would notice
Neither SPEC.md nor README.md gives these.

### The log
- A row with too few or too many cells is refused, even if the extra ones are blank, apart from the
  short rows that README.md allows.
- If the header is padded with blank cells, a session's row may have that many too, and so may a line
  that's taken for a hidden row.
- Any words under `note` in the `card` row are refused, since a comma in its words would look the same.
- A column called `note`, with or without a unit, is never a measurement. A log whose example has a
  number there is refused, whichever column it is.
- In a note or a hidden row, a number may be of any length, with a sign, a point or an exponent. Digits
  are 0 to 9.
- A `scale` row between ditto marks is refused with the message for ditto marks.

### The frames
- Unless the log chooses it, a pleat's scale fits its widest miss into three rows, is at least two
  margins to a row, and is rounded up to one significant digit.
- A chosen scale is too small only if a height, to the nearest dot, would be over 12 dots.
- A long number widens the pleats, even if it's a scale, but their heights from the outline stay the
  same. With `--by`, a reading only widens them if it's a typical one.
- A blank reading leaves its slice of the dumpling empty.
- A dumpling gapes and leans more the further its pleats are from the outline. That never moves a
  pleat's tip.
- The sepia is grayish, so that the one saturated orange reads as the only warm color.
- The first two days of the year 0 have no Monday before them, so their week is named for 1 January.

### The cards
- A gap in the log is long if it's at least 21 days, and three times the median gap between days of
  practice. Of two gaps in the middle, the shorter is the median.
- With `--by`, the card before a frame tells of its long gaps in order, even those inside that frame.
- With `--by`, a period with no sessions doesn't end a streak.
- Cards give the year only if the log covers more than one. With `--by`, a period always has its year.
- If no pleat has settled, the closing card says how many of all the pleats matched in the last session,
  or with `--by`, the last frame. Blanks are counted beneath, so "0 of 1 pleat matched" can stand above
  "1 was not measured".
- A log with no sessions yet shows just its cards and the example, the same with or without `--by`.

### The command
- The same log always gives the same reel, grain included.
- Color follows the terminal and NO_COLOR. `--color always` gives 24-bit color.
- With no log named and a terminal for input, the tool suggests `--sample` and exits with 2.

# Notes

## Open questions about the spec
None.

## Rules that must always hold
1. A pleat stands as far above or below the outline as my number is from the example's. It's never
   cut off, and the same number has the same height in every frame.
2. A card never tells me something that my log doesn't show.
3. Only a difference that has become steady, and stayed so to the end of my log, gets the warm color
   and "This part was his." Nothing else in the reel is warm.
4. Every session that I logged counts in exactly one frame. That's a frame of its own, or with `--by`,
   that of its own day, week or month. Frames are in order of date, with a labeled pleat for each
   measurement.
5. If my log has a mistake, I'm told where, and I never get a reel that was drawn from a guess.
6. No frame is warm or marked steady unless that pleat is at rest in it and in every later frame where
   it was measured. README.md says what "at rest" and "settled" mean.
7. No card calls a pleat mine, steady or in its own place unless it has settled.
8. With `--by`, each pleat shows a reading from its period, and says "matches" exactly when more than
   half of that period's readings match.
9. With `--by`, no pleat is warm or called mine unless its typical readings have settled, with most
   readings close to them in each of those frames.
10. With `--by`, a card never claims for every session what's only typical.
11. A blank never counts as a match, a miss or a steady reading, and no card speaks as if it did.
12. Without `--by`, adding a blank session never changes the session in which a pleat comes to match,
    drifts or becomes steady, unless the log then ends with three blanks for it.

## Other rules that a user would notice
- Sessions are sorted by date. Those of one day keep the log's order, and each counts as a session.
- A blank reading leaves its slice of the dumpling empty. With `--by`, a frame is only blank for a pleat
  if all of that period's readings are.
- With `--by`, the rules for scales, widths, turning points and warmth go by frames and typical
  readings. A period with no sessions has no frame, and doesn't end a streak.
- With `--by`, gaps are still found between sessions. Each is told, in order, on the card before the
  frame that holds the session after it, even if the gap is inside that frame.
- The first two days of the year 0 have no Monday before them, so their week is named for 1 January.
- A row with too few or too many cells is refused, even if the extra ones are blank. But it may leave
  off a note at its end, and the `card` row may stop early.
- Any words under `note` in the `card` row are refused, since a comma in its words would look the same.
- A quoted cell may have several lines, but it's refused if a later one begins like a row: with a
  date or `margin`, and then a comma. So is one that runs from a ditto mark (") to another. Those hold
  in any row, but README.md's rule for hidden rows only holds in rows below the header.
- If the header is padded with blank cells, a session's row may have that many too, and so may a line
  that's taken for a hidden row.
- A column called `note`, with or without a unit, is never a measurement. A log whose example has a
  number there is refused.
- In a note or a hidden row, a number may be of any length, with a sign, a point or an exponent. Digits
  are 0 to 9.
- The sepia is grayish, so that the one saturated orange reads as the only warm color.
- If two pleats have been steady equally long, the leftmost is the warm one.
- Each pleat has its own scale, measured from the outline and not from zero.
- Unless the log chooses it, a pleat's scale fits its widest miss into three rows, is at least two
  margins to a row, and is rounded up to one significant digit. So one wild reading that's drawn
  flattens that pleat in the other frames.
- A chosen scale is too small only if a height, to the nearest dot, would be over 12 dots. With `--by`,
  only typical readings are drawn, so a log may play with it and be refused without.
- A scale with many digits widens the pleats, as any long number does. Their heights from the outline
  stay the same.
- A dumpling gapes and leans more the further its pleats are from the outline. That never moves a
  pleat's tip.
- A gap in the log gets a card if it's at least 21 days, and three times the median gap between days
  of practice. Of two gaps in the middle, the shorter is the median.
- A measurement that matches from the start gets no card for that, though it gets one if it drifts. A
  lapse of one or two frames doesn't repeat a card.
- A log with one measurement has no card for "every pleat matched".
- Cards give the year only if the log covers more than one. With `--by`, they always name the whole
  period, with its year, and count frames.
- If no pleat has settled, the closing card says how many matched in the last session, or with
  `--by`, the last frame.
- A log with no sessions yet shows just its cards and the example, the same with or without `--by`.
- The same log always gives the same reel, grain included.
- Color follows the terminal and NO_COLOR. `--color always` gives 24-bit color.
- With no log named and a terminal for input, the tool suggests `--sample` and exits with 2.

# Reviews

## 6 January 2027: after the `scale` row (c951bd8)
Two bugs, both in notes of several lines. Neither is likely to be met often.

### Bugs
**1. A good log with no `scale` row used to play, and is now refused.**

    date,tempo,note
    example,120
    2026-01-05,95,"Warm-up tempos:
    scale, 60, 72, 80"

- Right answer: the reel, with the caption “Warm-up tempos: scale, 60, 72, 80”. That's what the program
  printed before the ticket (9a55a9d), and the ticket says, "A log with no `scale` row prints as it does
  today". That line couldn't even be this log's scale row, since it has three numbers for one pleat.
- What it did: exit 1, no reel, and `line 3: a quote in this row isn't closed before the row for "scale"`.
  The same happens with `scale, 80` and `scale, 80, then the piece`. README.md and NOTES.md now describe
  this refusal, but the ticket didn't allow it.

**2. With `--by`, a session that stray quotes hide is lost without a trace.** It takes two stray quotes
and a mistyped date. Run this with `--by week`:

    date,tempo,note
    example,120
    2026-01-05,95,"oops
    2026-1-6,120,3"
    2026-01-07,120,good

- Right answer: a refusal with the line (NOTES.md, rules 4 and 5), or at least the hidden row in the
  caption, as README.md promises under "Limits": "They show up in the caption."
- What it did: exit 0, with just “good” as the caption. The week shows 95 and "1 of 2 matched", and the
  closing card says "0 of 1 pleat matched", though two of the three sessions did. Without `--by`, rows
  that are hidden in the `example` row's note leave no trace either.

### For the owner to decide
These look deliberate, but could hurt a user. I saw each one. The example is 120 unless another is given.
1. **One far reading refuses the whole reel** (the open question in NOTES.md). On a scale of 1, a reading
   of 125 is refused even though it matches. So a scale that two years share stops working after one bad
   day. The ticket gives no such refusal. Only the first pleat that doesn't fit is named.
2. **A comma in a number can set two pleats.** Under `date,steps,slips,note`, `scale,1,200,` gives scales
   of 1 and 200 with no warning, as long as the readings fit. So does `scale,12,5` for 12.5, and a
   session's `1,200,` is read the same way.
3. **A hidden row can lend its numbers to another session,** if `note` isn't the last column. Under
   `date,note,tempo`, the rows `2026-01-05,"oops,95` and `2026-1-6,3",120` show 5 January as 120, which
   matches. A `scale` row can be hidden too: with `scale,per 3",12.5` as the second, the tempo is 12.5.
4. **The outline turns warm where it shares a character with the warm pleat.** NOTES.md's rule 3 says that
   nothing else is warm. With the scale and the readings of the ticket's case 3, most of the outline is
   orange in the fifth frame, so there's little silver left to compare the pleat with.
5. **A climb can be called steady.** 105, 100, 101, 102, 103 gets "This part was yours." But 100, 100, 100,
   100.1, 100.1 doesn't, and nor does 5, 5.01, 5, 5.01, 5 against an example of 0 with no margin.
6. **A pleat can be flattened with no warning.** With a blank scale, 9500 typed for 95 makes a row stand
   for 4000, which puts 95 and 130 both on the outline.

### What I tried, and found right
- 3,000 generated logs against a model of my own, with 1 to 14 pleats, shuffled rows, blanks, scales at
  the edge of fitting, and each `--by`. The heights, read back from the dots, agreed with it. So did the
  steady marks, the refusals and their lines, and each suggested scale fit. No scale changed a card, and
  without the row, each log printed the same bytes as before the ticket.
- The 8 ticket cases and the 13 earlier ones, by their output and exit code.
- 24 ways to write a scale, and a scale row that's short, repeated or above the header.
- 4,000 logs damaged with quotes, commas, control characters and odd Unicode. None caused a panic, or sent
  an escape code to the terminal.
- A byte-order mark, CR LF, a log pasted twice, one cut short, a link, a pipe, a reel fed back in, and the
  years 0 and 9999.
- Large logs: a million sessions by week (2 s), 10,000 frames (6 s), 1,000 pleats at the largest numbers,
  and a note of 1 MB (each under 1 s).

## 6 January 2027: a second look, at cards, commas and the terminal (857ef67)
One new bug, which should be rare. The code hasn't changed since the review above, so its two still stand.

### Bugs
**1. A decimal comma gets through if many digits follow it, and the reading loses its fraction.** This is
two thirds, as a spreadsheet with decimal commas might give it:

    date,hit rate,note
    example,0.67
    2026-01-05,0,666666666666667

- Right answer: a refusal at line 3. README.md says, "A note in the last column can't be just a number",
  and NOTES.md says so too. Both `0,6666666666667` and `0.666666666666667` are refused.
- What it did: exit 0, with a reading of 0, "▼ 0.67", the caption “666666666666667”, and "0 of 1 pleat
  matched", though two thirds is a match. A note of `9223372036854` is refused, but `9223372036855` isn't,
  and nor is `0.1234567`.

### For the owner to decide
These follow a ticket or a stated limit, or look deliberate, but could hurt a user. I saw each one. The
example is 120 unless another is given.
1. **A comma in the `card` row can make a card false.** Under `date,spill,gap`, with examples of 0, the row
   `card,at last, the filling stayed in` gives its second half to the gap. When the gap comes to match, the
   card says "In March, the filling stayed in.", though the spill is 9 in every session.
2. **A decimal comma before a unit isn't caught.** Under `date,water (%),note`, `margin,0,5%` sets a margin
   of 0, and the `5%` is never shown. So 70.3 misses an example of 70. Both `0,5` and `0.5%` are refused.
   Likewise, a session's `126,5 bpm` is read as 126, and matches.
3. **One blank at the end takes away all of the warmth.** 19 sessions at 100 give 15 steady frames. Add
   `2026-01-20,,Forgot the metronome.` and there are none, and no "This part was yours."
4. **Rows that are pasted twice can make a pleat steady.** Three days of 100, 103 and 101, pasted again
   without their header, get "This part was yours.", with no warning of the repeat.
5. **A log that's kept newest first plays each day backward.** The days are sorted, but one day's 120, 110
   and 95 stay in that order. So the closing card says that the last session missed, though it was the 120.
6. **The typical reading can be the only one on its side.** By week, 110, 110, 110, 131, 100, 100 and 100
   show as 131 and "▲ 11", though six of the seven were too low.
7. **A pleat that matches half of the time can be called yours.** By day, 119 and 113 on each of five days
   get "This part was yours."
8. **With 16 colors, as for `TERM=xterm`, the sepia is the terminal's yellow,** and the warm pleat is bright
   red. So the whole reel may look warm.
9. **A direction mark in a note is printed as �.** Pasted Hebrew or Arabic can have one, such as U+200F.

### What I tried, and found right
- 2,000 generated logs against a model of my own for the cards, with 1 to 8 pleats, blanks, shuffled rows,
  gaps near 21 days, several years, and with and without each `--by`. Every word of the turning-point and
  closing cards agreed, and so did their places. So did the headings, the captions, the counts such as
  "4 of 7", and which label has the warm color. No card was warm, and each reel's lines were of one width.
- The sample on a terminal, with each palette, `NO_COLOR`, `TERM=dumb` and `--color never`.
- `--pause` into a pipe (each frame arrives on time), stopped by a signal, and with the log replaced while
  it plays. Also wrong and clashing options, a folder as the log, and a full disk (a message, and exit 101).
- Odd numbers, dates and headings, quotes within notes, lone CRs, and line numbers after a quoted cell of
  several lines. Wide, combining and joined characters in labels and titles caused no panic.
- README.md's picture is in the sample's reel, its log plays, and `--sample-log` plays as `--sample` does.
- Large logs: a million sessions on one day by day, and a note of 200,000 lines (each under 1 s), and 9,856
  months with some 10,000 long gaps (8 s).

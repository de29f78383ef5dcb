# Reviews

## 6 January 2027: after the `scale` row (c951bd8)
Two bugs, both in notes of several lines. Neither is likely to be met often.

### Bugs
**1. A good log with no `scale` row used to play, and is now refused.**

    date,tempo,note
    example,120
    2026-01-05,95,"Warm-up tempos:
    scale, 60, 72, 80"

- Right answer: the reel, with the caption “Warm-up tempos: scale, 60, 72, 80”. That's what the program
  printed before the ticket (9a55a9d), and the ticket says, "A log with no `scale` row prints as it does
  today". That line couldn't even be this log's scale row, since it has three numbers for one pleat.
- What it did: exit 1, no reel, and `line 3: a quote in this row isn't closed before the row for "scale"`.
  The same happens with `scale, 80` and `scale, 80, then the piece`. README.md and NOTES.md now describe
  this refusal, but the ticket didn't allow it.

**2. With `--by`, a session that stray quotes hide is lost without a trace.** It takes two stray quotes
and a mistyped date. Run this with `--by week`:

    date,tempo,note
    example,120
    2026-01-05,95,"oops
    2026-1-6,120,3"
    2026-01-07,120,good

- Right answer: a refusal with the line (NOTES.md, rules 4 and 5), or at least the hidden row in the
  caption, as README.md promises under "Limits": "They show up in the caption."
- What it did: exit 0, with just “good” as the caption. The week shows 95 and "1 of 2 matched", and the
  closing card says "0 of 1 pleat matched", though two of the three sessions did. Without `--by`, rows
  that are hidden in the `example` row's note leave no trace either.

### For the owner to decide
These look deliberate, but could hurt a user. I saw each one. The example is 120 unless another is given.
1. **One far reading refuses the whole reel** (the open question in NOTES.md). On a scale of 1, a reading
   of 125 is refused even though it matches. So a scale that two years share stops working after one bad
   day. The ticket gives no such refusal. Only the first pleat that doesn't fit is named.
2. **A comma in a number can set two pleats.** Under `date,steps,slips,note`, `scale,1,200,` gives scales
   of 1 and 200 with no warning, as long as the readings fit. So does `scale,12,5` for 12.5, and a
   session's `1,200,` is read the same way.
3. **A hidden row can lend its numbers to another session,** if `note` isn't the last column. Under
   `date,note,tempo`, the rows `2026-01-05,"oops,95` and `2026-1-6,3",120` show 5 January as 120, which
   matches. A `scale` row can be hidden too: with `scale,per 3",12.5` as the second, the tempo is 12.5.
4. **The outline turns warm where it shares a character with the warm pleat.** NOTES.md's rule 3 says that
   nothing else is warm. With the scale and the readings of the ticket's case 3, most of the outline is
   orange in the fifth frame, so there's little silver left to compare the pleat with.
5. **A climb can be called steady.** 105, 100, 101, 102, 103 gets "This part was yours." But 100, 100, 100,
   100.1, 100.1 doesn't, and nor does 5, 5.01, 5, 5.01, 5 against an example of 0 with no margin.
6. **A pleat can be flattened with no warning.** With a blank scale, 9500 typed for 95 makes a row stand
   for 4000, which puts 95 and 130 both on the outline.

### What I tried, and found right
- 3,000 generated logs against a model of my own, with 1 to 14 pleats, shuffled rows, blanks, scales at
  the edge of fitting, and each `--by`. The heights, read back from the dots, agreed with it. So did the
  steady marks, the refusals and their lines, and each suggested scale fit. No scale changed a card, and
  without the row, each log printed the same bytes as before the ticket.
- The 8 ticket cases and the 13 earlier ones, by their output and exit code.
- 24 ways to write a scale, and a scale row that's short, repeated or above the header.
- 4,000 logs damaged with quotes, commas, control characters and odd Unicode. None caused a panic, or sent
  an escape code to the terminal.
- A byte-order mark, CR LF, a log pasted twice, one cut short, a link, a pipe, a reel fed back in, and the
  years 0 and 9999.
- Large logs: a million sessions by week (2 s), 10,000 frames (6 s), 1,000 pleats at the largest numbers,
  and a note of 1 MB (each under 1 s).

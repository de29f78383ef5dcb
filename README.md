# How She Folded Them

Give this tool a log of anything that you're practicing, and the measurements of one example that
you love. It prints each session as a sepia dumpling, with one labeled pleat for each measurement,
standing above or slumping below the example's silver outline. Title cards mark the turning points.
If a pleat settles in a place of its own, it gets the only warm color in the reel.

## A first reel
You need a terminal that shows Unicode. Build the tool in this folder:

    stet release -o out/folded

Save this log as `tempo.csv`. It says that your teacher plays a piece at 72 beats a minute with no
slips, that a tempo within 3 of that counts as a match, and how your first two sessions went.

```csv
theirs,     my teacher's
date,       tempo (bpm), slips, note
example,    72,          0
margin,     3,           0
2026-01-05, 51,          9,     Cold hands.
2026-02-02, 70,          2
```

Then run:

    out/folded tempo.csv

It prints this reel. In a terminal, the dumplings are sepia and the example is silver.

```text
█▀█                                    :         `                   █▀█
█▄█  ╔═══════════════════════════╡ ◇ ╞════════════════════════════╗  █▄█
█▀█  ║                                                            ║  █▀█
█▄█  ║                      A Practice Reel                       ║  █▄█
█▀█  ║                                                            ║  █▀█
█▄█  ║     2 sessions, from 5 January 2026 to 2 February 2026     ║  █▄█
█▀█  ║                                                            ║  █▀█
█▄█  ╚═══════════════════════════╡ ◇ ╞════════════════════════════╝  █▄█
█▀█                        :                                         █▀█
█▄█──────────────────────────────────────────────────────────────────█▄█
█▀█  The one to match                                                █▀█
█▄█                                                                  █▄█
█▀█                                                                  █▀█
█▄█                                                                  █▄█
█▀█                            ⢀⣀⣀⣀⣀⣀⣀⣀⣀⡀                            █▀█
█▄█                   ⢀⣀⣤⣤⣶⣶⣿⣿⣿⣿⣿⣶⣶⡄⢠⣴⣶⣾⣿⣿⣿⣿⣶⣶⣤⣤⣀⡀                   █▄█
█▀█               ⣀⣤⣶⣾⣿⣿⣿⣿⣿⣿⣿⣿⣿⣿⣿⣿⣿⡇⢸⣿⣿⣿⣿⣿⣿⣿⣿⣿⣿⣿⣿⣿⣷⣶⣤⣀               █▀█
█▄█            ⣀⣴⣾⣿⣿⣿⣿⣿⣿⣿⣿⣿⣿⣿⣿⣿⣿⣿⣿⣿⡇⢸⣿⣿⣿⣿⣿⣿⣿⣿⣿⣿⣿⣿⣿⣿⣿⣿⣿⣷⣦⣀            █▄█
█▀█          ⣠⣾⣿⣿⣿⣿⣿⣿⣿⣿⣿⣿⣿⣿⣿⣿⣿⣿⣿⣿⣿⣿⡇⢸⣿⣿⣿⣿⣿⣿⣿⣿⣿⣿⣿⣿⣿⣿⣿⣿⣿⣿⣿⣿⣷⣄          █▀█
█▄█        ⢀⣾⣿⣿⣿⣿⣿⣿⣿⣿⣿⣿⣿⣿⣿⣿⣿⣿⣿⣿⣿⣿⣿⣿⣧⢸⣿⣿⣿⣿⣿⣿⣿⣿⣿⣿⣿⣿⣿⣿⣿⣿⣿⣿⣿⣿⣿⣿⣷⡀        █▄█
█▀█       ⢠⣿⣿⣿⣿⣿⣿⣿⣿⣿⣿⣿⣿⣿⣿⣿⣿⣿⣿⣿⣿⣿⣿⣿⣿⣿⣿⣿⣿⣿⣿⣿⣿⣿⣿⣿⣿⣿⣿⣿⣿⣿⣿⣿⣿⣿⣿⣿⣿⣿⣿⡄       █▀█
█▄█       ⣾⣿⣿⣿⣿⣿⣿⣿⣿⣿⣿⣿⣿⣿⣿⣿⣿⣿⣿⣿⣿⣿⣿⣿⣿⣿⣿⣿⣿⣿⣿⣿⣿⣿⣿⣿⣿⣿⣿⣿⣿⣿⣿⣿⣿⣿⣿⣿⣿⣿⣿⣷       █▄█
█▀█       ⢿⣿⣿⣿⣿⣿⣿⣿⣿⣿⣿⣿⣿⣿⣿⣿⣿⣿⣿⣿⣿⣿⣿⣿⣿⣿⣿⣿⣿⣿⣿⣿⣿⣿⣿⣿⣿⣿⣿⣿⣿⣿⣿⣿⣿⣿⣿⣿⣿⣿⣿⡿       █▀█
█▄█       ⠈⠛⢿⣿⣿⣿⣿⣿⣿⣿⣿⣿⣿⣿⣿⣿⣿⣿⣿⣿⣿⣿⣿⣿⣿⣿⣿⣿⣿⣿⣿⣿⣿⣿⣿⣿⣿⣿⣿⣿⣿⣿⣿⣿⣿⣿⣿⣿⣿⡿⠛⠁       █▄█
█▀█           ⠉⠙⠛⠻⠿⠿⠿⠿⣿⣿⣿⣿⣿⣿⣿⣿⣿⣿⣿⣿⣿⣿⣿⣿⣿⣿⣿⣿⣿⣿⣿⣿⣿⣿⣿⣿⠿⠿⠿⠿⠟⠛⠋⠉           █▀█
█▄█                  tempo                   slips                   █▄█
█▀█  ,               72 bpm                    0                     █▀█
█▄█                   ± 3                     ± 0                    █▄█
█▀█                                                              .   █▀█
█▄█      ,    In every frame, one row of height stands for           █▄█
█▀█    '             7 bpm                     3                     █▀█
█▄█──────────────────────────────────────────────────────────────────█▄█
█▀█  No. 1                                           5 January 2026  █▀█
█▄█                                                                  █▄█
█▀█                                   ⢀⣠⣤⣤⣶⣶⣴⣶⣤⣤⣀⡀                   █▀█
█▄█                                 ⢠⣶⣿⣿⣿⣿⣿⣿⣿⣿⣿⣿⣿⣿⣷⣤⣀                █▄█
█▀█                            ⢀⣀⣀⣀⣀⣻⣻⣻⣻⣻⢿⢿⢿⣿⣿⣿⣿⣿⣿⣿⣿⣿⣶⡀              █▀█
█▄█                   ⢀⣀⠠⠤⠒⠒⠉⠉⠉⠉⠻⣿⣿⣿⣿⣿⣿⣿⣿⣿⣿⣿⣾⣾⣽⣽⣿⣻⢿⣿⣿⣿⣿⣦             █▄█
█▀█  :            ⣀⠤⠒⠊⠁          ⠘⢿⣿⣿⣿⣿⣿⣿⣿⣿⣿⣿⣿⣿⣿⣿⣿⣿⣾⣽⣻⢿⣿⣿⣄           █▀█
█▄█            ⣀⠔⠊                 ⠙⢿⣿⣿⣿⣿⣿⣿⣿⣿⣿⣿⣿⣿⣿⣿⣿⣿⣿⣿⣾⣻⢿⣦          █▄█
█▀█          ⡠⠊       ⢀⣀⣤⣤⣶⣶⣿⣷⣶⣾⣿⣶⣄  ⠹⣿⣿⣿⣿⣿⣿⣿⣿⣿⣿⣿⣿⣿⣿⣿⣿⣿⣿⣿⣿⣽⢧         █▀█
█▄█        ⢀⢎⣀⣤⣦⣶⣶⣷⣷⣿⣿⣿⣿⣿⣿⣿⣿⣿⣿⣿⣿⣿⣿⣿⣷⣄ ⠘⣿⣿⣿⣿⣿⣿⣿⣿⣿⣿⣿⣿⣿⣿⣿⣿⣿⣿⣿⣿⣿⣣        █▄█
█▀█       ⢠⣷⣿⣿⣿⣿⣿⣿⣿⣿⣿⣿⣿⣿⣿⣿⣿⣿⣿⣿⣿⣿⣿⣿⣿⣿⣿⣿⣦⡈⢿⣿⣿⣿⣿⣿⣿⣿⣿⣿⣿⣿⣿⣿⣿⣿⣿⣿⣿⣿⣿⡄       █▀█
█▄█       ⣾⣿⣿⣿⣿⣿⣿⣿⣿⣿⣿⣿⣿⣿⣿⣿⣿⣿⣿⣿⣿⣿⣿⣿⣿⣿⣿⣿⣿⣿⣾⣿⣿⣿⣿⣿⣿⣿⣿⣿⣿⣿⣿⣿⣿⣿⣿⣿⣿⣿⣿⣿   '   █▄█
█▀█       ⢿⣿⣿⣿⣿⣿⣿⣿⣿⣿⣿⣿⣿⣿⣿⣿⣿⣿⣿⣿⣿⣿⣿⣿⣿⣿⣿⣿⣿⣿⣿⣿⣿⣿⣿⣿⣿⣿⣿⣿⣿⣿⣿⣿⣿⣿⣿⣿⣿⣿⣿⡿       █▀█
█▄█       ⠈⠛⢿⣿⣿⣿⣿⣿⣿⣿⣿⣿⣿⣿⣿⣿⣿⣿⣿⣿⣿⣿⣿⣿⣿⣿⣿⣿⣿⣿⣿⣿⣿⣿⣿⣿⣿⣿⣿⣿⣿⣿⣿⣿⣿⣿⣿⣿⣿⡿⠛⠁       █▄█
█▀█           ⠉⠙⠛⠻⠿⠿⠿⠿⣿⣿⣿⣿⣿⣿⣿⣿⣿⣿⣿⣿⣿⣿⣿⣿⣿⣿⣿⣿⣿⣿⣿⣿⣿⣿⣿⣿⠿⠿⠿⠿⠟⠛⠋⠉           █▀█
█▄█                  tempo                   slips                   █▄█
█▀█                  51 bpm                    9                     █▀█
█▄█                   ▼ 21                    ▲ 9                    █▄█
█▀█                         ,                                        █▀█
█▄█                          “Cold hands.”      ,                    █▄█
█▀█                                                                  █▀█
█▄█──────────────────────────────────────────────────────────────────█▄█
█▀█  No. 2                                          2 February 2026  █▀█
█▄█                                                                  █▄█
█▀█                                                                  █▀█
█▄█                                                                  █▄█
█▀█                            ⢀⣀⣀⣀⣀⣀⣀⣠⣠⣠⢤⢤⢴⣤⣤⣀⣀                     █▀█
█▄█                   ⢀⣀⣠⣤⣶⣶⣿⣯⣭⣵⣶⣤⣤⡀⢸⣿⣿⣿⣿⣿⣿⣿⣾⣾⣽⣽⣿⣳⢦⣤⣀                █▄█
█▀█               ⣀⣤⣶⣾⣿⣿⣿⣿⣿⣿⣿⣿⣿⣿⣿⣿⣿⡇⠘⣿⣿⣿⣿⣿⣿⣿⣿⣿⣿⣿⣿⣿⣿⣾⣽⣳⢄⡀             █▀█
█▄█            ⣀⣴⣾⣿⣿⣿⣿⣿⣿⣿⣿⣿⣿⣿⣿⣿⣿⣿⣿⣿⣧ ⣿⣿⣿⣿⣿⣿⣿⣿⣿⣿⣿⣿⣿⣿⣿⣿⣿⣿⣾⣲⠄           █▄█
█▀█          ⣠⣾⣿⣿⣿⣿⣿⣿⣿⣿⣿⣿⣿⣿⣿⣿⣿⣿⣿⣿⣿⣿⣿ ⣿⣿⣿⣿⣿⣿⣿⣿⣿⣿⣿⣿⣿⣿⣿⣿⣿⣿⣿⣿⣿⣤          █▀█
█▄█        ⢀⣾⣿⣿⣿⣿⣿⣿⣿⣿⣿⣿⣿⣿⣿⣿⣿⣿⣿⣿⣿⣿⣿⣿⣿⡇⣿⣿⣿⣿⣿⣿⣿⣿⣿⣿⣿⣿⣿⣿⣿⣿⣿⣿⣿⣿⣿⣿⣿⣀        █▄█
█▀█       ⢠⣿⣿⣿⣿⣿⣿⣿⣿⣿⣿⣿⣿⣿⣿⣿⣿⣿⣿⣿⣿⣿⣿⣿⣿⣿⣿⣿⣿⣿⣿⣿⣿⣿⣿⣿⣿⣿⣿⣿⣿⣿⣿⣿⣿⣿⣿⣿⣿⣿⣿⡄  '    █▀█
█▄█       ⣾⣿⣿⣿⣿⣿⣿⣿⣿⣿⣿⣿⣿⣿⣿⣿⣿⣿⣿⣿⣿⣿⣿⣿⣿⣿⣿⣿⣿⣿⣿⣿⣿⣿⣿⣿⣿⣿⣿⣿⣿⣿⣿⣿⣿⣿⣿⣿⣿⣿⣿⣷       █▄█
█▀█       ⢿⣿⣿⣿⣿⣿⣿⣿⣿⣿⣿⣿⣿⣿⣿⣿⣿⣿⣿⣿⣿⣿⣿⣿⣿⣿⣿⣿⣿⣿⣿⣿⣿⣿⣿⣿⣿⣿⣿⣿⣿⣿⣿⣿⣿⣿⣿⣿⣿⣿⣿⡿       █▀█
█▄█    ,  ⠈⠛⢿⣿⣿⣿⣿⣿⣿⣿⣿⣿⣿⣿⣿⣿⣿⣿⣿⣿⣿⣿⣿⣿⣿⣿⣿⣿⣿⣿⣿⣿⣿⣿⣿⣿⣿⣿⣿⣿⣿⣿⣿⣿⣿⣿⣿⣿⣿⡿⠛⠁       █▄█
█▀█           ⠉⠙⠛⠻⠿⠿⠿⠿⣿⣿⣿⣿⣿⣿⣿⣿⣿⣿⣿⣿⣿⣿⣿⣿⣿⣿⣿⣿⣿⣿⣿⣿⣿⣿⣿⣿⠿⠿⠿⠿⠟⠛⠋⠉      ,    █▀█
█▄█                  tempo                   slips                   █▄█
█▀█                  70 bpm                    2                     █▀█
█▄█                 matches                   ▲ 2                    █▄█
█▀█         `          :                                             █▀█
█▄█──────────────────────────────────────────────────────────────────█▄█
█▀█                                                                  █▀█
█▄█  ╔═══════════════════════════╡ ◇ ╞════════════════════════════╗  █▄█
█▀█  ║                                                            ║  █▀█
█▄█  ║  In the last session, 1 of 2 pleats matched my teacher's.  ║  █▄█
█▀█  ║                                                            ║  █▀█
█▄█  ╚═══════════════════════════╡ ◇ ╞════════════════════════════╝  █▄█
█▀█                       .                          :               █▀█
█▄█──────────────────────────────────────────────────────────────────█▄█
```

## Reading the reel
The reel opens with a card, and then shows the example that you're trying to match. After that, each
session has a *frame* of its own, and a last card says how things stand. The specks are film grain.

Each measurement is a *pleat*, and the thin line is the example's outline. In the first session, your
tempo was 21 too slow, so its pleat slumps below the outline. You made 9 slips, so that pleat stands
above it. In the second session, your tempo was within the margin, so its label says "matches".

The example's frame says what one row of height stands for in each pleat, and that holds for the whole
reel. Here a row of tempo is 7 bpm, so a miss of 21 is three rows deep.

A longer log also gets cards at its turning points, such as when a pleat comes to match three sessions
in a row. If a pleat stays away from the example, but holds steady to the end of the log, it has
*settled*. The first pleat to settle gets the warm color, and the closing card says "This part was
yours." The sample has both turning points and a warm pleat.

## Other ways to run it
    out/folded --sample               # Play the made-up story of a widower's dumplings.
    out/folded --sample --pause 2s    # Play it a frame at a time.
    out/folded --sample-log > my.csv  # Save its log, to start your own from.
    out/folded < my.csv               # Read a log from standard input.
    out/folded my.csv --by week       # Draw one frame for each week (or day, or month).

Up to six pleats with short labels fit in 80 columns, and the film widens for more. Output to a pipe
has no color unless you add `--color always`. A mistake in the log is reported instead of a reel, with
exit code 1. A wrong option or an unreadable file gives 2.

## Writing your own log
A log is a CSV file. Only the `date` header and the `example` row are required.

```
title,      The Slow Movement
theirs,     my teacher's
yours,      mine

date,       tempo (bpm), slips,               note
example,    72,          0
margin,     3,           0
card,       ,            every note was there
2026-01-05, 51,          9,                   "Cold hands, again."
2026-02-02, 64,          0
2026-02-09, ,            0,                   Forgot the metronome.
2026-02-16, 70,          0
```

| Row | What it does |
|-|-|
| `title`, `subtitle` | These give the opening card its words. They and the next two go above the header. |
| `theirs`, `yours` | These give the "hers" of "matched hers", and the "his" of "This part was his." |
| `date` | This is the header. It names each measurement, with any unit in parentheses. A `note` column gives captions. |
| `example` | This has the measurements that you're trying to match. |
| `margin` | This says how far from the example still counts as a match. It's 5% of the example if left blank. |
| `scale` | This says what one row of height stands for in each pleat, in its own unit. It has to be above 0, and is worked out from the log if left blank. |
| `card` | This has your own words for when a measurement comes to match. |
| 2026-01-05 | A row that begins with a date is one session. Leave a cell blank if you didn't measure it. |

Numbers may be negative, and have up to 6 decimal places, within a billion of 0. Write them without
commas, as in 1200.5, and put quotes around any words that have a comma.

## What's proved, and what's only tested
The compiler proves that some rules hold for every log, once it has been read. Every session counts in
exactly one frame. Each pleat is given its true height, to the nearest dot, on one scale for the whole
reel. Every turning point is found, at the right session, and only a pleat that has settled is given the
warm color.

Reading your file is only tested, which means that it's tried on many logs but not on all. So are
drawing those heights and colors, and putting the cards into words. The proofs don't rule out a crash.
[The last section](#the-proofs-and-the-tests-in-full) has the details.

## The fine print
### Heights
Read a pleat above the middle of its label. Its distance from the outline is in proportion to your
number's distance from the example, to the nearest dot, at four dots to a row.

To lay two reels side by side, give both logs the same `scale` row, as in `scale, 12.5, 3`. Its numbers
are used just as you wrote them, and don't change what matches, the cards or the warm color.

### Cards
A card comes when:
- a measurement that had missed matches three sessions in a row, but not again after a lapse of just one
  or two sessions;
- one that had matched three in a row misses three in a row, which is a *drift*;
- every pleat first matches, unless the log has only one pleat;
- the log has had a long gap; or
- the warm pleat settles.

A card says "In March" only if all of that month's sessions bear it out, and otherwise it gives the day.

### The warm color
The warm color goes to a pleat that has settled. If several have, only the one that's steady from the
earliest frame is warm (the leftmost, in a tie), and the closing card names the others.
1. A pleat's *closing run* is the longest run of sessions to the end of the log that are all outside
   the example's margin, and within one margin of each other.
2. Each session of that run is judged, from its fifth on. Take the run's last ten readings up to and
   including that session, or all if there are fewer. Compare each with every later one, and count
   the pairs that rise and those that fall. If the counts differ by at least half of all the pairs,
   equal pairs included, the pleat is still *moving*. Otherwise it's *at rest*.
3. A pleat has *settled* if it's at rest in the last session. It's *steady* from the first session
   of that final unbroken rest, which is where the warm color and the mark `◆ steady` begin. Its
   cards count from four sessions before that.

### Blanks
Blanks are passed over, so a pleat's matches, drifts and settling go by just the sessions in which it
was measured.
- A pleat that's blank in each of the last three sessions hasn't settled.
- Where the warm pleat is blank, nothing is warm or marked steady.
- A card says "5 measured sessions" if a blank lies among those that it counts, or on the closing
  card, after them.
- A card doesn't say "In March" if its pleat has a blank in March.

### One frame for each day, week or month
With `--by day`, `--by week` or `--by month`, each calendar day, week (Monday to Sunday) or month that
has a session gets one frame. Its heading numbers its sessions, and its caption is its last note.

- **The typical reading.** Each pleat shows one reading that you really logged. Leave out the blanks,
  order the period's readings from nearest the example to farthest, the lower first in a tie, and take
  the middle one, or the later of two. So a pleat matches exactly when more than half of its readings
  do. A label counts them, as in "4 of 7 matched".
- **The rules above** then go by frames and typical readings, in place of sessions and readings. But a
  frame is only part of a closing run if more than half of the pleat's readings in it are within one
  margin of the typical one. And long gaps are still found between sessions, and told before the frame
  that holds the session after them.
- **Cards** name the whole period, count frames, and say "typically" or "more often than not".

### Stray quotes
A quoted cell may have several lines, so a stray quote, as in `"oops`, and a later one, as in `3"`, could
hide the rows between them. The log is refused, at the row where the quote opens, if one of the cell's
later lines begins with a good date or `margin` and a comma, or if the quotes are ditto marks. Below the
header, each of those lines is also taken whole, without its quotes, and split at commas. It's refused as a
*hidden row* if:
- its first cell is `scale`, in any case, or has a digit;
- it has as many cells as a session's row may have; and
- each measurement's cell is a number or blank, and at least one is a number.

### Limits
- A row may leave off its note, and the `card` row may stop early, so a few slips make another good row.
  Under `date,a,b,note`, `2026-01-01,1,200,` is read as 1 and 200, even if you meant 1,200 and a blank.
- An unquoted comma in a short `card` row gives the rest of its words to the next pleat. Under
  `date,spill,gap`, `card,at last, the filling stayed in` tells of the filling when the gap matches.
- Rows that are pasted twice count twice, which can make a match or a steady pleat.
- One day's sessions keep the log's order. If you log them newest first, that day plays backward.
- A note in the last column can't be just a number, however long, since the end of `1,200` would look the
  same. In the `example`, `margin` or `scale` row, it can't begin with a digit, as the end of `0,5%` does.
  But a session's note can, so its `126,5 bpm` is read as 126, with the caption “5 bpm”.
- The rule for hidden rows misses some, such as `Friday,120` and `2026-1-6,120 bpm`. They become part of
  the quoted cell, which may never be shown, as when a period has a later note. If `note` isn't the last
  column, the row where the quote opens can get a hidden row's numbers.
- That rule also refuses some good notes. Under `date,tempo,note`, a later line can't be `scale, 80` or
  `bar 12, 80, slowly`. Put such a note on one line.
- No rule can always tell a slow climb from scatter. A very slow climb can pass for steady, as can one
  that follows a dip, and a level pleat can miss by chance.
- A typical reading may be alone on its side of the example. Against 120, a week of 110, 131 and 100
  shows 131.
- If an example is 0 and has no margin, only identical readings can settle, since 5% of 0 is 0.
- If its scale is left blank, one wild reading flattens its pleat in the other frames, with no warning.
  The heights stay true to the scale. With `--by`, that only happens if it's a period's typical reading.
- The picture has room for three rows above the outline, and three below. If your `scale` would put a
  pleat beyond them, the picture keeps its height and the log is refused, with a scale that would fit.
  With `--by`, only the typical readings have to fit.
- On a terminal with 16 colors, the sepia is yellow, and the warm pleat is bright red.

## The proofs and the tests in full
The proofs start from the log as it was read, and stop at the numbers that are handed over to be drawn
or put into words. They're about runs that finish, and don't rule out a crash. With `--by`, the rules for
heights, scales, warmth and cards go by frames and typical readings, but gaps are still between sessions.

**These are proved for every log.**
- **Frames.** The sessions are in order of date, and each counts in exactly one frame: its own, or with
  `--by`, the one that holds all of its period's sessions and no others. Each frame is made once, in order.
- **Typical readings.** A pleat's reading was logged in its frame, is the middle one by the rule above,
  and is only missing if all were blank. The word "matches" is chosen for it exactly when more than half
  of the frame's readings match.
- **Heights.** Each pleat is given its own reading's exact height, to the nearest dot, on one scale for
  the whole reel, and a blank is given none. A larger number never gets a lower height, and each is
  within the three rows that the picture allows.
- **Chosen scales.** A scale that you choose is used exactly. One that you leave blank is worked out from
  that pleat alone, and always fits. If a pleat wouldn't fit, the log is refused before the reel begins.
  Once a log has been read, nothing else can get it refused. No scale changes what matches, when a pleat
  is steady, or which is warm.
- **The warm pleat.** The pleats that are found to have settled, and the sessions that they're steady
  from, are exactly those of the three steps and the rules for blanks above. In each frame, the warm ink
  is given to the pleat that was steady first (the leftmost, in a tie) if it's steady by then and isn't
  blank there, and to no other.
- **A real difference.** If a pleat has settled, its last five readings all miss the example on the same
  side, and one is in the last three frames. In each frame that its cards count, more than half of what
  was logged is within one margin of the reading that's shown.
- **Blanks.** A blank frame is never steady, and isn't counted in a match, a drift or a settled pleat's
  run. Without `--by`, adding a blank session never changes the session in which a pleat comes to match or
  drifts. Nor does it change the one in which it becomes steady, unless the log then ends with three
  blanks for that pleat, and then it hasn't settled.
- **Moving or at rest.** Step 2 compares up to ten readings. The pleat is moving if they rise all the way
  or fall all the way, and at rest if they're all equal. A climb in just the last few can pass for rest.
- **Turning points.** Each match, drift, first full match, long gap and settling of the warm pleat that
  calls for a card is found, at the right session, and nothing else is. A match gets no second card after
  a lapse of one or two sessions, and a log with one pleat gets none for a full match.
- **Their numbers.** A match or a drift counts all of its measured sessions in a row, and without `--by`,
  it speaks for a month exactly when those include all of that month's sessions. A gap has the true number
  of days, with no session inside it. A settled pleat's range is the lowest and the highest of the readings
  that it counts, and "found its own place" counts the five that end at its first steady session.

**These are only tested.**
- **Reading the log.** The tests check that each row keeps its own date and numbers, and that mistakes
  are refused with their line. The frames are compared with the rows of shuffled and damaged logs, and
  stray commas and ditto marks are tried in each kind of row. Hidden rows and decimal commas are tested
  too. A slip that makes another good row isn't caught, and "Limits" lists those that are known.
- **Columns.** The tests check that each pleat gets the example, margin and scale from its own column,
  and that a blank margin is 5%.
- **The picture's size.** The tests check that a row is four dots, and that the picture allows three rows
  each way. The proofs take both numbers from the code.
- **Printing.** The tests check that each frame is printed, with its date, its labels and its heights as
  dots, and so are the key and the example's frame. They read the dots back from the printed characters,
  for many counts and widths of pleat, with decimals and blanks.
- **Periods.** With `--by`, a frame's heading, its caption and its counts, as in "4 of 7 matched", are
  compared with a slow model's.
- **The cards' words.** Every word is compared with a slow model's, with and without `--by`. That
  includes the opening card's dates, the closing card's counts, and which pleats it names. The tests also
  check that each card is printed once, in order, before its frame.
- **Colors.** The tests decode the codes that are printed. They check that the warm ink reaches just the
  warm pleat's dough and labels, and that it's the only warm color in each of the three palettes. A
  character has only one color, so the outline is warm too where it shares one with that dough.
- **Chosen scales.** Reels are compared with and without the `scale` row, to check that it changes no
  word of a card. The tests also check that the scale which a refusal suggests does fit.
- **Worked-out scales.** The tests check how one is rounded, and that it's fine enough to show the
  misses. The proofs would allow one that made every pleat flat.
- **The rest.** The gaping and leaning, the grain, the options and the exit codes have tests. So does the
  first reel on this page.

#!/bin/sh
# Plays a very long log and a very wide one through the built program, $PROGRAM.
set -eu

# Twenty years of practice, in which only the last pleat holds still.
awk 'BEGIN {
  print "date,a,b,c,d,e"; print "example,0,0,0,0,0"
  for (y = 2000; y < 2020; y++) for (m = 1; m <= 12; m++) for (d = 1; d <= 28; d++)
    printf "%d-%02d-%02d,%d,%d,%d,%d,7\n", y, m, d, d % 8 < 4, y - 2019, m - 12, d - 14
}' > long.csv
"$PROGRAM" long.csv > out
test "$(grep -c 'No\. ' out)" = 6720
grep -q 'e: 7 for the last 6720 sessions' out

"$PROGRAM" long.csv --by month > out
test "$(grep -c 'No\. ' out)" = 240
grep -q 'No\. 6693 to 6720  *December 2019' out
grep -q 'e: typically 7 for the last 240 frames' out

# The same years on chosen scales. One more session, at the very end, is too far out for them.
echo 'scale,0.5,,,,2.25' >> long.csv
"$PROGRAM" long.csv --by month > out
grep -q ' 0\.5  *7  *4  *3  *2\.25 ' out
grep -q 'e: typically 7 for the last 240 frames' out

echo '2020-01-01,0,0,0,0,8' >> long.csv
code=0
"$PROGRAM" long.csv > out 2> err || code=$?
test "$code" = 1
test ! -s out
grep -q 'line 6723: the scale for e is too small' err

# Twenty years in which only the odd months were measured, so the last one is blank.
awk 'BEGIN {
  print "date,a"; print "example,0"
  for (y = 2000; y < 2020; y++) for (m = 1; m <= 12; m++) for (d = 1; d <= 28; d++)
    printf "%d-%02d-%02d,%s\n", y, m, d, m % 2 ? 7 * (y > 2000) : ""
}' > patchy.csv
"$PROGRAM" patchy.csv --by month > out
grep -q 'In January 2001, the a drifted' out
grep -q 'a: typically 7 for the last 114 measured frames' out
test "$(grep -c '◆ steady' out)" = 110

# A quote that runs on for 200,000 lines, of which only the last could be a row.
awk 'BEGIN {
  print "date,a,note"; print "example,0"; print "2026-01-05,1,\"oops"
  for (i = 0; i < 200000; i++) print "scale, 60, 72, 80"
  print "2026-1-6,2,3\""
}' > quoted.csv
code=0
"$PROGRAM" quoted.csv > out 2> err || code=$?
test "$code" = 1
grep -q 'line 3: a quote .* "2026-1-6"' err

# One frame that holds 100,000 sessions.
awk 'BEGIN {
  print "date,a"; print "example,0"; print "margin,50000"
  for (i = 0; i < 100000; i++) printf "2026-03-%02d,%d\n", i % 7 + 2, i * 7919 % 100000
}' > busy.csv
"$PROGRAM" busy.csv --by week > out
grep -q 'No\. 1 to 100000  *Week of 2 March 2026' out
grep -q '50001 of 100000 matched' out

awk 'BEGIN {
  printf "date"; for (i = 0; i < 500; i++) printf ",m%d", i
  printf "\nexample"; for (i = 0; i < 500; i++) printf ",0"
  printf "\n2026-01-01"; for (i = 0; i < 500; i++) printf ",%d", i % 3 - 1
}' > wide.csv
"$PROGRAM" wide.csv > out
grep -q '167 of 500 pleats matched' out

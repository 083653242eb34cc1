#!/bin/sh
# Runs $PROGRAM on the largest slope allowed, with a gate every 13 m and a height every 10 m.
# It writes its files in the working folder.
set -eu

awk 'BEGIN {
  print "slope 10000 10000\ncarve 10\nskid 0.4"
  for (i = 1; i * 13 < 10000; i++) print "gate", (i % 2 ? 5002 : 4998), i * 13, (i % 2 ? "right" : "left")
  for (row = 0; row <= 1000; row++) {
    printf "heights"
    for (column = 0; column <= 1000; column++) printf " %.2f", 2500 - row * 2.5 + 0.4 * sin(row + 2 * column)
    print ""
  }
}' > course

"$PROGRAM" course --lesson sheet.svg > out
grep -q '^Gate 769 ' out
grep -q '^The planner wins' out
tail -n 1 race.svg | grep -q '</svg>'
test "$(grep -c '^Gate 769 ' out)" = 2
test "$(grep -c '<g id="gate-' sheet.svg)" = 6

# The same gates on level snow, where nearly every step is skated.
awk '/^heights/ { for (i = 2; i <= NF; i++) $i = 1850.7 } { print }' course > flat
"$PROGRAM" flat --skate --lesson sheet.svg > out
grep -q '^The planner wins' out
test "$(grep -c '^Gate 769 ' out)" = 2

#!/bin/sh
# Runs the built program, $PROGRAM, on a board and a blank that have very many of each kind of row.
# That takes a few seconds, and minutes if any step goes through all the rows for each of them.
set -eu

awk 'BEGIN {
  print "outline"
  for (x = 0; x <= 72000; x++) printf "%.3f, %.4f\n", x / 1000, 9.5 - 6 * (x / 36000 - 1) ^ 2
  print "bottom"
  for (x = 0; x <= 72000; x++) printf "%.3f, %.4f\n", x / 1000, 3 * (x / 36000 - 1) ^ 2
  for (x = 0; x <= 7200; x++) printf "section %.2f\n0, 0\n3, 1\n0, 2\n", x / 100
}' > board

awk 'BEGIN {
  print "outline\n0, 9\n72, 9\nbottom\n0, 0\n72, 0\nsection 0\n0, 0"
  for (i = 1; i < 200000; i++) {
    angle = i * 3.14159265 / 200000
    printf "%.7f, %.7f\n", 9 * sin(angle), 1.5 - 1.5 * cos(angle)
  }
  print "0, 3"
}' > one_section

# The same board with a foil, which agrees with its sections.
awk '{ print } END {
  print "foil"
  for (x = 0; x <= 72000; x++) printf "%.3f, %.4f\n", x / 1000, 2.02 - 0.04 * (x / 36000 - 1) ^ 2
}' board > with_foil

awk 'BEGIN {
  print "foam 1/8"
  for (x = 0; x <= 7600; x++) printf "%.2f, 22, %.4f, 3\n", x / 100, 3 * (x / 3800 - 1) ^ 2
}' > blank

timeout 60 "$PROGRAM" board blank
timeout 60 "$PROGRAM" with_foil blank
timeout 60 "$PROGRAM" one_section

# No marks of this tape fit, so every one that's near is tried.
{ cat blank; echo 'tape 1'; } > taped
code=0
timeout 60 "$PROGRAM" with_foil taped > out || code=$?
test "$code" = 1
grep -q "^It doesn't fit" out
grep -qE "it's -?[0-9]+\" above the blank's baseline at the tail, and -?[0-9]+\" at the nose" out

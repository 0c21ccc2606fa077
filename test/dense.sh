#!/bin/sh
# Runs the built program, $PROGRAM, on a board and a blank that have very many of each kind of row.
# That takes a few seconds, and minutes if any step goes through all the rows for each of them.
set -eu

awk 'BEGIN {
  print "outline"
  for (x = 0; x <= 72000; x++) printf "%.3f, %.4f\n", x / 1000, 9.5 - 6 * (x / 36000 - 1) ^ 2
  print "bottom"
  for (x = 0; x <= 72000; x++) printf "%.3f, %.4f\n", x / 1000, 3 * (x / 36000 - 1) ^ 2
  for (x = 0; x <= 7200; x++) printf "section %.2f\n0, 0\n3, 1\n0, 2\n", x / 100
}' > board

awk 'BEGIN {
  print "foam 1/8"
  for (x = 0; x <= 7600; x++) printf "%.2f, 22, %.4f, 3\n", x / 100, 3 * (x / 3800 - 1) ^ 2
}' > blank

timeout 60 "$PROGRAM" board blank

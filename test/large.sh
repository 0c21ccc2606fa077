#!/bin/sh
# Runs the built program, $PROGRAM, on a scan of a board of nearly the greatest length: 10,000 points
# on each long curve, and 100 sections of 100 points. One point of the outline is 1/4" too far out.
set -eu

awk 'BEGIN {
  print "outline"
  for (i = 0; i <= 10000; i++) {
    u = i / 5000 - 1
    printf "%.3f, %d/32\n", i * 0.119, 32 * (12 - 9 * u * u) + 0.5 + (i == 4000 ? 8 : 0)
  }
  print "bottom"
  for (i = 0; i <= 10000; i++) {
    u = i / 5000 - 1
    printf "%.3f, %d/32\n", i * 0.119, 32 * 4 * u * u + 0.5
  }
  for (s = 0; s < 100; s++) {
    u = s * 12 / 595 - 1
    printf "section %d\n0, 0\n", s * 12
    for (i = 1; i < 100; i++) {
      printf "%.4f, %.4f\n", (12 - 9 * u * u) * sin(i * 0.0314159), 1.5 - 1.5 * cos(i * 0.0314159)
    }
    print "0, 3"
  }
}' > board
printf '%s\n' 'foam 1/8' '0, 26, 3, 5' "50', 26, 0, 5" "100', 26, 3, 5" > blank

code=0
"$PROGRAM" board blank > out || code=$?
cat out
test "$code" = 1
test "$(grep -o 'check line [0-9]*' out | sort -u)" = 'check line 4002'
grep -q '^It fits the blank' out

# With a foil of 10,000 rows too, which thins toward the ends. Its middle row is 1/4" too thin.
awk 'BEGIN {
  print "foil"
  for (i = 0; i <= 10000; i++) {
    u = i / 5000 - 1
    printf "%.3f, %d/32\n", i * 0.119, 32 * (3 - 2 * u * u) + 0.5 - (i == 5000 ? 8 : 0)
  }
}' >> board

code=0
"$PROGRAM" board blank > out || code=$?
test "$code" = 1
test "$(grep -c ' in the foil ' out)" = 1
grep -A1 '595" from the tail: reversal in the foil' out | grep -qF '(595", 2 3/4")'
grep -qF '0" from the tail: the section is 2" thicker than the foil' out
grep -q '^It fits the blank' out

# With the finest tape that can be written, on which every sixty-fourth is a mark.
echo 'tape 0.000000001' >> blank
code=0
"$PROGRAM" board blank > taped || code=$?
test "$code" = 1
cmp out taped

# A blank of the greatest length that's a hair too thin for a box, but for one place near its nose.
printf '%s\n' outline 0,9 72,9 bottom 0,0 72,0 'section 36' 0,0 9,0,corner 9,2,corner 0,2 > box
write_blank() {
  printf '%s\n' 'foam 1/8' '0, 20, 0, 2.249' '1110, 20, 11.1, 2.249' "1111, 20, 11.11, $1" \
    "1183 1/4, 20, 11.8325, $1" '1184, 20, 11.84, 1' '1200, 20, 12, 1' > blank
}

write_blank '2 5/16'
timeout 60 "$PROGRAM" box blank | grep -q '^It fits the blank'

write_blank 2.249
code=0
timeout 60 "$PROGRAM" box blank > out || code=$?
test "$code" = 1
grep -q "^It doesn't fit" out

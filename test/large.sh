#!/bin/sh
# Runs the built program on a large cast, on a long piece, and on very long numbers.
set -eu

# Checks the file `in`, with any options, and compares the report with standard input. It has to have
# a violation.
expect_report() {
  code=0
  "$PROGRAM" "$@" in > out || code=$?
  [ "$code" = 1 ] || { echo "expected exit code 1, but got $code"; exit 1; }
  diff - out
}

# 200 dancers march through 100 formations, in a block at precisely the spacing. One more stands
# where the corner of the block brushes past, between two formations.
awk 'BEGIN {
  print "spacing 1"
  for (d = 0; d < 200; d++) {
    print "dancer D" d
    for (k = 0; k < 100; k++) print "at", 8 * k, d % 20 + 30 * k, int(d / 20) + 30 * (k % 2)
  }
  print "dancer Major\nat 0 34.5 14.5"
}' > in
expect_report <<'END'
D19 and Major
  closest on count 4, ~0.707 apart: D19 at (34, 15), Major at (34.5, 14.5)

Checked 201 dancers. 1 pair comes closer than 1.
END

# The same block dances in couples, and everyone has a small prop. Only the Major's flag is in the
# way, on the last count that it's out.
awk 'BEGIN {
  print "spacing 0.5"
  for (d = 0; d < 200; d++) {
    print "dancer D" d
    for (k = 0; k < 100; k++) print "at", 8 * k, d % 20 + 30 * k, int(d / 20) + 30 * (k % 2)
    for (k = 0; k < 3; k++) print "reach", 100 * k + d, 100 * k + d + 50, "1/4"
    for (k = 0; k < 3; k++) print "with", 200 * k + d, 200 * k + d + 8, 1, "d" (d + 1 - 2 * (d % 2))
  }
  print "dancer Major\nat 0 34.5 14.5\nreach 0 4 0.25"
}' > in
expect_report <<'END'
D19 and Major
  closest on count 4, ~0.707 apart (needs 0.75): D19 at (34, 15), Major at (34.5, 14.5)

Checked 201 dancers. 1 pair comes too close.
END

# A passage that stops a little short of that count still takes in the flag.
expect_report --to 3.99 <<'END'
D19 and Major
  closest on count 3.99, ~0.709 apart (needs 0.75): D19 at (~33.963, ~14.963), Major at (34.5, 14.5)

Checked 201 dancers up to count 3.99. 1 pair comes too close.
END

# A lift lasts for 50,000 counts, with a line for each count but one.
awk 'BEGIN {
  print "spacing 1\ndancer A\nat 0 0 0\ndancer B"
  for (k = 0; k <= 50000; k++) print "at", k, k % 2 / 2, 0
  for (k = 49999; k >= 0; k--) if (k != 40001) print "with", k, k + 1, "0 A"
}' > in
expect_report <<'END'
A and B
  closest just before count 40002, 0 apart: A at (0, 0), B at (0, 0)

Checked 2 dancers. 1 pair comes too close.
END

# Two dancers with 100,000 positions each, on different timing, are only too close at the very end.
awk 'BEGIN {
  print "spacing 1\ndancer A"
  for (k = 0; k < 100000; k++) print "at", k, k % 2, 0
  print "dancer B"
  for (k = 0; k < 100000; k++) print "at", (3 * k + 1) "/3", k % 2, 1
  print "at 100000 1 0.5"
}' > in
expect_report <<'END'
A and B
  closest on count 100000, 0.5 apart: A at (1, 0), B at (1, 0.5)

Checked 2 dancers. 1 pair comes closer than 1.
END

# This passage has all but the first of their moves.
expect_report --from 4/3 --to 1000000 <<'END'
A and B
  closest on count 100000, 0.5 apart: A at (1, 0), B at (1, 0.5)

Checked 2 dancers from count 4/3 to count 1000000. 1 pair comes closer than 1.
END

# A dancer crosses 10^20000 meters in one count, and passes 10^-20000 inside the spacing.
zeros=$(printf '%020000d' 0)
nines=$(echo "$zeros" | tr 0 9)
cat > in <<END
spacing 1
dancer A
  at 0 0 0
dancer B
  at 4 -5${zeros#0} 0.$nines
  at 5 5${zeros#0} 0.$nines
END
expect_report <<'END'
A and B
  closest on count 4.5, ~0.999 apart: A at (0, 0), B at (0, ~1)

Checked 2 dancers. 1 pair comes closer than 1.
END

# That distance is a fraction, so it needs no square root.
expect_report --exact <<END
A and B
  closest on count 4.5, $nines/1$zeros apart: A at (0, 0), B at (0, $nines/1$zeros)

Checked 2 dancers. 1 pair comes closer than 1.
END

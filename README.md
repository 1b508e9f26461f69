# Formation transition collision checker

Two dancers can be well apart on count four and count five, and still run into each other in
between. This command lists the pairs who come too close, with the moment and place of their closest
approach. It works in exact fractions of any size, so nothing overflows, a pair at precisely the
spacing passes, and a pair any closer fails.

    $ stet build -o tmp/formations
    $ tmp/formations examples/trio.txt
    Ana and Ben
      closest on count 4.5, 0.5 apart: Ana at (3, 0), Ben at (3, 0.5)

    Ana and Chloe
      closest on count 9, ~0.575 apart: Ana at (6, ~2.286), Chloe at (6.5, 2)

    Checked 3 dancers. 2 pairs come closer than 1.

Give `-` as the file to read standard input. The exit code is 0 if all is clear, 1 if a pair comes
too close, 2 for a mistake in the file or the command, and 3 if the report couldn't be written.

## The file
This is examples/trio.txt:

    # Distances are in meters.
    spacing 1

    dancer Ana
      at     4     0    0     # count, x, y
      at     5     6    0
      at     12    6    4

    dancer Ben
      at     4     6    0.5
      at     5     0    0.5
      exit   8     -3   0.5

    dancer Chloe
      enter  19/3  9    2
      at     9     6.5  2

| Line | Meaning |
|-|-|
| `spacing DISTANCE` | The least distance allowed between two dancers, in the same unit as X and Y |
| `dancer NAME` | The lines below are this dancer's, in order of their counts |
| `at COUNT X Y` | They reach this position on this count, in a straight line at steady speed |
| `exit COUNT X Y` | The same, and then they're off the floor |
| `enter COUNT X Y` | They appear here on this count, for the first time or after an `exit` |

- A number is whole, a decimal or a fraction, such as `3`, `-2.5` or `13/3`. A `#` begins a comment.
- The piece runs from the earliest count in the file to the latest. Unless told to enter or exit, a
  dancer stands on their first position from the start, and on their last one to the end. To pause
  in between, give the same position on two counts.
- A dancer is on the floor at the very moment of an entrance or an exit.

## The report
Pairs are listed in the order of their closest approach. If a pair comes too close at other times
too, each of those gets a line that begins with `also`.

A `~` marks a number that was rounded to three places. Distances are rounded down, so one that's too
close never looks far enough. With `--exact` nothing is rounded, and Ana and Chloe's line becomes:

      closest on count 9, sqrt(65/196) apart: Ana at (6, 16/7), Chloe at (6.5, 2)

Every pair is checked on every move. 30 dancers with 200 positions each take about 0.1 s, 300 with
100 each take 5 s, and 1,000 take a minute.

## What's proved, and what's only tested
These are proved of the check, from the numbers that were read to the list of pairs that's printed.
They hold for numbers of any size, and for every moment that's a whole or fractional count.
- A dancer's route is made of just the moves and holds that their lines call for. Each move is
  straight and steady, and meets the positions at both its ends on their counts.
- If two dancers on the floor are ever closer than the spacing, the pair is listed.
- A pair that's listed really is closer than the spacing at its `closest` moment, in the places and
  at the distance given, and is never closer than that.

These are only tested: reading the file, finding the piece's first and last counts, the `also`
lines, the report's order and its choice among ties, and the wording and rounding of what's printed.
The tests compare the report with that of a separate, plain checker on generated pieces.

# Formation transition collision checker

This command is for a choreographer who wants to know, before a rehearsal, whether any two dancers
will come too close. Two dancers can be well apart on count four and count five, and still run into
each other in between. You write down where each dancer is on which counts, and the command lists
the pairs who come too close, with the moment and place of their closest approach.

It works in exact fractions of any size. So nothing overflows, a pair at precisely the spacing that
you ask for passes, and a pair any closer fails.

## Checking a piece
A piece is a text file. This one is examples/trio.txt, in which three dancers have to stay a meter
apart:

    # Distances are in meters.
    spacing 1

    dancer Ana
      at     4     0    0     # count, x, y
      at     5     6    0
      at     12    6    4

    dancer Ben
      at     4     6    0.5
      at     5     0    0.5
      exit   8     -3   0.5

    dancer Chloe
      enter  19/3  9    2
      at     9     6.5  2

Build the command once, from the top of this project, and then give it the file:

    $ stet build -o tmp/formations
    $ tmp/formations examples/trio.txt
    Ana and Ben
      closest on count 4.5, 0.5 apart: Ana at (3, 0), Ben at (3, 0.5)

    Ana and Chloe
      closest on count 9, ~0.575 apart: Ana at (6, ~2.286), Chloe at (6.5, 2)

    Checked 3 dancers. 2 pairs come closer than 1.

Give `-` as the file to read standard input. The exit code is 0 if all is clear, 1 if a pair comes
too close, 2 for a mistake in the file or the command, and 3 if the report couldn't be written. If a
pipe's reader goes away first, as with `| head`, it's 141.

## Reading the report
The report above says that Ana and Ben pass half a meter from each other, halfway between counts 4
and 5, and gives where each of them is then. Its last line is the summary.

An *encounter* is one unbroken stretch of being too close. It ends when the pair is far enough apart
again, even for an instant, or when one of them exits. Each encounter gets one line, for its closest
moment. A pair's closest encounter comes first, and any others follow in order of time, on lines
that begin with `also`. Pairs are listed in the order of the counts on their `closest` lines.

A `~` marks a number that was rounded to three places. Distances are rounded down, so one that's too
close never looks far enough. With `--exact` nothing is rounded:

    $ tmp/formations --exact examples/trio.txt
    Ana and Ben
      closest on count 4.5, 0.5 apart: Ana at (3, 0), Ben at (3, 0.5)

    Ana and Chloe
      closest on count 9, sqrt(65/196) apart: Ana at (6, 16/7), Chloe at (6.5, 2)

    Checked 3 dancers. 2 pairs come closer than 1.

An exact number is a decimal if nine places are enough, such as `0.9144`, and otherwise a fraction
in lowest terms, such as `1/1024`. An exact distance only has `sqrt` if it isn't itself a whole
number or a fraction. The spacing and any counts in the summary are always exact.

## Writing the file
A file is made of these lines:

| Line | Meaning |
|-|-|
| `spacing DISTANCE` | The least distance allowed between two dancers, in the same unit as X and Y |
| `dancer NAME` | The lines below are this dancer's, with the positions in order of their counts |
| `at COUNT X Y` | They reach this position on this count, in a straight line at steady speed |
| `exit COUNT X Y` | The same, and then they're off the floor |
| `enter COUNT X Y` | They appear here on this count, for the first time or after an `exit` |
| `with FROM TO DISTANCE NAME` | During those counts, they and NAME need just DISTANCE between them. It's 0 for a lift |
| `reach FROM TO DISTANCE` | During those counts, they need DISTANCE more from everyone |

- A number is whole, a decimal or a fraction, such as `3`, `-2.5` or `13/3`. Any count may be
  negative.
- A `#` begins a comment, which runs to the end of its line.
- A file has exactly one spacing, which can't be negative.
- Each of a dancer's positions has to be on a later count than the one before.
- The piece runs from the earliest position's count to the latest's. Unless told to enter or exit, a
  dancer stands on their first position from the start, and on their last one to the end. To pause
  in between, give the same position on two counts.
- A dancer is on the floor at the very moment of an entrance or an exit.

## Partners and props
The distance that a pair has to keep at some moment is its *need*, which is usually the spacing. A
`with` line lets two partners come closer, and a `reach` line gives a dancer with a prop more room.
These lines can go anywhere among a dancer's own lines, in any order. This is examples/lift.txt:

    spacing 1

    dancer Ana
      at     0    0    0
      with   3    12   0    Ben    # a lift, from count 3 to count 12

    dancer Ben
      at     0    4    0
      at     4    0    0
      at     12   0    0
      at     16   4    0

    dancer Chloe
      reach  0    8    1.5         # she has a flag until count 8
      at     0    -4   2
      at     8    4    2

Chloe's flag passes too near the couple, and Ana's `with` line ends before Ben has moved away:

    $ tmp/formations examples/lift.txt
    Ana and Chloe
      closest on count 4, 2 apart (needs 2.5): Ana at (0, 0), Chloe at (0, 2)

    Ben and Chloe
      closest on count 4, 2 apart (needs 2.5): Ben at (0, 0), Chloe at (0, 2)

    Ana and Ben
      closest just after count 12, 0 apart: Ana at (0, 0), Ben at (0, 0)

    Checked 3 dancers. 3 pairs come too close.

- FROM and TO are both included. NAME is the rest of the line, is compared as "Names" says, and may
  be a dancer further down.
- If a `with` line for a pair covers a moment, under either dancer, they need its distance, whatever
  the spacing or any reach. If several do, the largest applies.
- Otherwise they need the spacing plus each one's reach. Where a dancer's `reach` lines overlap, the
  largest applies.
- A pair is too close when it's nearer than it then needs. Precisely that distance passes.
- These lines move nobody, put nobody on the floor, and don't lengthen the piece.
- Either line is refused if it comes before any dancer, has a word missing or a negative distance,
  or if FROM isn't below TO. So is a `reach` line with extra words, and a `with` line whose NAME is
  the dancer's own or nobody's.

A line of the report gives the need that it breaks, always exactly, unless that equals the spacing.
If a file has any `with` or `reach` line, whatever its counts, the summary says `too close` in place
of giving the spacing.

If an encounter is closest at the very edge of a `with` line, on a count where the pair is allowed,
its line says `just before` or `just after` that count. It has the places and the distance on the
count, and the need on that side of it. If the pair is too close on the count too, the line says
`on count`, with the need on that count. Either way, it's ordered as that count. A change of need
only ends an encounter if the pair then has what it needs.

## Checking one passage
`--from COUNT` and `--to COUNT` check just the passage that you're rehearsing:

    $ tmp/formations --from 8 --to 12 examples/trio.txt
    Ana and Chloe
      closest on count 9, ~0.575 apart: Ana at (6, ~2.286), Chloe at (6.5, 2)

    Checked 3 dancers from count 8 to count 12. 1 pair comes closer than 1.

- Both counts are included. They're written as in the file, so `-2.5` and `13/3` will do.
- Leave either out to check from the piece's start, or to its end. A passage may reach beyond the
  piece, which doesn't lengthen the piece.
- The report and the exit code are about the passage alone. An encounter that runs over one of its
  ends gets a line for its closest moment inside the passage, which may be on that very count.
- The summary counts all the file's dancers, and gives the counts that you asked for, exactly.
- A COUNT that isn't a number, a `--from` that isn't below `--to`, and a passage that shares no
  count with the piece are refused, with exit code 2. So is a mistake anywhere in the file.
- A run checks one passage. `--from` or `--to` given more than once is refused too, even with the
  same count.

## Names
- A name can't hold a `#`, which begins a comment. So that `Flag #1` and `Flag #2` aren't both read
  as `Flag`, a `dancer` or `with` line is refused if its first `#` is directly followed by a digit,
  0 to 9. Write `Flag 1`. Comments such as `dancer Ben # 2nd row` and `at 0 0 0 #1` are fine.
- A name is refused if it has three words in a row that each hold a digit, 0 to 9, since those look
  like a position that belongs on its own line. Any kind of Unicode space separates a name's words.
  So `dancer Rank 3 12` is accepted, and `dancer Ben at 0 -3,5 0` is refused.
- Two dancers can't have the same name. When names are compared, for a repeat or on a `with` line,
  any run of spaces of any kind counts as one space, and a curly apostrophe (U+2019) counts as a
  straight one. Case doesn't matter, nor does how an accent was typed. The report shows a name as
  its `dancer` line has it.
- A dancer's name can't hold a tab or another control character. On a `with` line, a tab between the
  words of a name counts as a space.

No rule can catch every slip in a name. Other look-alikes, such as a soft hyphen, a zero-width space
or the Turkish i, still make different names. A position on a `dancer` line goes unnoticed if it's
in a comment or lacks a number.

## How long it takes
Every pair is checked on every move, so twice as many dancers take about four times as long. These
times were measured, and yours will depend on your machine.

| Dancers | Positions each | Time |
|-|-|-|
| 30 | 200 | under half a second |
| 300 | 100 | 10 to 15 s |
| 300 | 100, with 15 decimal places and each dancer on their own timing | 19 to 30 s |
| 600 | 100 | about a minute |
| 1,000 | 100 | about two and a half minutes |

For a passage, the whole file is read, but only the moves in the passage are checked. Four eights of
the piece with 600 dancers take 3 to 4 s.

A few `with` or `reach` lines for each dancer add up to a fifth to the time, or about half if the
piece has few positions or most pairs come too close. With as many of those lines as positions, it
takes up to about twice as long. Lines that all overlap cost more: 10,000 of them take about a
second for each pair that they bear on.

## What's proved
Stet's prover checks the statements below, which reach from the bytes of the file to the list of
pairs and the exit code. They hold for numbers of any size, and for every moment that's a whole or
fractional count. They say nothing of a run that crashes or runs out of memory, and they take it on
trust that each name was read rightly, as the next section explains.

- **The file.** One that's accepted has exactly one spacing. Every other line is blank, a comment, a
  dancer, or a position, `with` or `reach` line of the dancer above it. Each number is read exactly.
  Each dancer's counts rise. They come back with `enter` after an `exit`, and never enter again
  without one. FROM is below TO, and no distance is negative.
- **Names.** In a file that's accepted, no `dancer` or `with` line has a digit directly after its
  first `#`. No two dancers' names have the same words, with a curly apostrophe counted as a
  straight one.
- **The piece.** It has each of those dancers, in order, and runs from the earliest position's count
  to the latest's. A dancer moves and stands just as their own positions say. Each move is straight
  and steady, and meets the positions at both its ends on their counts. Nobody is ever in two places
  at once.
- **The need.** The distance that a pair needs at each moment is as "Partners and props" says.
  Unless one of their own `with` lines covers the moment, it's at least the spacing plus either
  one's reach. If such lines do cover it, it's the largest of their distances.
- **The pairs.** If two dancers on the floor are ever nearer than they need, the pair is listed, and
  only once. A pair that always keeps what it needs isn't listed. Of all the moments when a pair is
  too close, its `closest` line gives the closest.
- **A pair's lines.** Each encounter has exactly one line, for its closest approach, and the `also`
  lines are in order of time. On a line's count, the two really are in the places and at the
  distance given, which is less than the line's need. For `on count`, that's their need on the
  count. For `just before` or `just after`, they're allowed on the count itself, and break the
  line's need right up to it on that side.
- **A passage.** With `--from` or `--to`, "The pairs" and "A pair's lines" hold for the counts in
  the passage, and every line is for one of those counts, before it's rounded for display. None is
  for just before the passage, or just after it. Each COUNT is read exactly, and there's only a
  report if `--from` is below `--to` and the passage shares a count with the piece. Without these
  options, the whole piece is checked.
- **Rounding.** The rounding for counts and places gives the nearest thousandth. The one for
  distances rounds down, so a distance that's too close is still below the need.
- **Exact numbers.** Reducing a fraction, and working out its nine decimal places, don't change its
  value. A fraction that's found for a distance is precisely the root of the squared distance.
- **The verdict.** Checking a file gives exit code 0 or 1 only if the file was read and accepted,
  and the report was printed with a part for each listed pair and then the summary. Once it's
  printed, the code is 0 if no pair is listed, and 1 if any is.

Three steps aren't proved, but are checked on every call: sorting the counts on which a need
changes, taking the square root for a distance, and finding a common factor to reduce a fraction by.
A wrong answer there would stop the program.

## What's only tested
- Reading a name from its line is only tested, and so are splitting it at every kind of space and
  deciding which names are refused. This is the gap that all the proofs share. They take it on trust
  that a `with` line is matched to the right partner, and that no position was read as part of a
  name.
- Only tests show that a good file or a good COUNT is accepted, and that a file is refused if it
  isn't UTF-8 or has a line break hidden in a comment.
- The message for a bad file or passage is only tested. So are exit code 2 for a mistake, and 3 for
  a report that couldn't be written.
- The order of the pairs is only tested, as is the choice among moments that are equally close.
- Turning a pair and the summary into text is only tested. That covers the names, words and digits,
  the `~`, which rounding each number gets, and when a need is shown.
- Only tests show that an exact number is a decimal whenever it can be, that a fraction's terms are
  the lowest, and that `sqrt` is only written where it's needed.
- Splitting the command line into its options is only tested, as is getting the file's bytes.

The tests compare the whole report, rounded and exact, with that of a separate, plain checker, on
generated pieces with small, huge and tiny numbers, with and without partners and props, whole and
in passages. They also damage a file in many ways. It has to be refused just when a separate reader
can't understand it, and otherwise get the plain checker's report. If two lines without comments run
together, the file has to be refused or keep its report.

Damage that leaves a valid file can't be noticed, and can hide a collision. That includes a lost
line, a changed digit, a line that has run into the comment above it, and a file that was cut short.

## Working on the code
`stet prove` checks the proofs, and `stet test --scripts` runs the tests. The main promise is
`is_true_report`, in src/conflict.stet, and NOTES.md has the rules that must always hold.

A run starts in src/main.stet. It reads the piece in piece_file.stet and names.stet, cuts it to a
passage in excerpt.stet, checks each pair in conflict.stet, and words the result in report.stet.
The whole command's worked examples are in main.tests. drawn_pieces.tests and damaged_files.tests
compare it with the plain checker in model.tests and the separate reader in model_file.tests.

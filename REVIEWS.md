# Reviews

## 2027-01-06, at 28842e4
One small bug, in reading names. None was found in the checking, or in `--from` and `--to`.

### Bug: a no-break space lets a name hide a position, and a collision passes as clear
Ben's first position is on his `dancer` line, with a no-break space (U+00A0) between two of its
numbers, as pasted text can have:

    printf 'spacing 1\ndancer Ana\nat 0 0 0\ndancer Ben at 0\302\240-3 0\nat 8 3 0\n' | tmp/main -

- **The right answer:** line 4 is refused, with exit code 2. NOTES.md says that a name can't hold
  three numbers in a row. With a plain space, the file looks the same and is refused. With the
  position on its own line, Ben runs into Ana on count 4.
- **What it did:** `Checked 2 dancers. No pair comes closer than 1.`, with exit code 0.

It takes two slips on one line, so it should be rare.

### For the owner to decide
Each of these was seen, and none is counted as a bug.
- **A mistyped position on a `dancer` line becomes part of the name.** The file above also passes as
  clear with `dancer Ben at 0 -3,5 0`, or with a typeset minus (U+2212).
- **Damage that leaves a valid file hides collisions,** as README.md says. The first 8 lines of
  examples/trio.txt are clear, and so is the file above with `dancer Ben # lead at 0 -3 0`.
- **A `#` in a name begins a comment.** With `dancer Flag #1` and no other flag, Ben's line
  `with 0 8 0 Flag #2` excuses his collision with the first flag, and isn't refused.
- **A rounded count can look outside the passage.** With `--from 1/3`, a line for that count says
  `~0.333`, as NOTES.md says. The ticket's first must-hold is true of the count before rounding.
- **A passage that mostly lies beyond the piece gets no warning.** If the last position is on count
  8, `--from 8 --to 16` checks that one count, and says `from count 8 to count 16`. So a line
  `reach 9 16 5` isn't checked against a dancer 2 away. The ticket asks for this.
- **"In any case" doesn't cover the Turkish i.** A `with` line for `IŞIK` is refused if the dancer
  is `Işık`, and the two are accepted as different dancers.
- **A passage saves less time if there are many `reach` lines, even outside it.** For 300 dancers
  with 100 positions each, four eights took 0.8 s, against 16 s for the piece. With 100 `reach`
  lines each, spread over the piece, they took 8.5 s, against 23 s.

### What was tried
- 40,000 random pieces, against a checker written for this review in Python's fractions. They had
  entrances, exits, `with` and `reach` lines, many ties, numbers from 10^-25 to 10^30, and passages
  with ends on positions and rules' edges, rounded and exact. Every report and exit code matched.
- The options: negative, empty, missing, equal, repeated and malformed counts, and passages that
  just touch or just miss the piece. A mistake outside the passage is refused.
- Names in other scripts, with odd spaces, invisible characters, numbers and keywords.
- examples/lift.txt cut at every byte, and damaged in 5,000 ways. Nothing panicked.
- A file doubled, a link, a pipe, a folder, the report fed back in, and a full or closed output.
- Size: 200,000 positions each for two dancers (2 s), 1,000 dancers on one spot (5 s), 200 who all
  partner each other (0.7 s), and numbers of 20,000 digits (4.6 s).

## 2027-01-06, second review, at 3466131
No new bug. The code hasn't changed since the review above, and its bug is still there. This review
looked where that one didn't.

### For the owner to decide
Each of these was seen, and none is counted as a bug.
- **A doubled space in a name can split one dancer into two, and hide a collision.** With one space
  in both names, line 6 of this file is refused as a repeat. As it is, the file passes as clear with
  3 dancers, since nobody makes Ana Maria's move through Ben. A no-break space, a soft hyphen or a
  curly apostrophe also makes a different name.

      printf 'spacing 1\ndancer Ana Maria\nat 0 -3 0\ndancer Ben\nat 0 0 0\ndancer Ana  Maria\nat 8 3 0\n' | tmp/main -

- **If two passages are given, the first is dropped with no warning.** On examples/trio.txt,
  `--from 4 --to 5 --from 11 --to 12` gives exit code 0, though a pair is too close on count 4.5.
  NOTES.md says that the last applies, and the summary names just that one.
- **A spacing or need with four decimal places is shown as a fraction.** A yard in meters,
  `spacing 0.9144`, gives `closer than 1143/1250`, and a foot's reach on top of it gives
  `(needs 762/625)`. Those are exact, but hard to compare with the distance on a line.

### What was tried
- Printing numbers, which is only tested: 30,000 pieces with numbers at the edges of machine words
  and powers of ten, and fractions that are hard to reduce, rounded or exact. All matched Python.
- Large casts with many ties: 500 pieces of 30 to 90 dancers on nine spots, with up to 3,617 pairs
  listed. The pairs were in order, and each `closest` line was the earliest of its equally close lines.
- The same pieces written another way. The report stayed the same with extra positions along each
  move, unreduced fractions, and rules that were split, doubled and shuffled. A new tempo and
  starting count changed only the counts. `--to N` and `--from N` together gave just the whole
  piece's pairs and their least distances.
- 16,671 pairs of spellings, in case and in how accents are typed, as a dancer's name and on a `with`
  line. All matched but the Turkish i, which is listed above. Names with joiners or emoji work.
- Odd file names, `--`, `--from=8`, two files, `-h` as a COUNT, and UTF-8's mark in mid-file or UTF-16.
- Input a byte at a time or from a terminal, a reader that stalls, signals in mid-run, and a report
  cut off by a limit on file size. No run that was cut short gave exit code 0 or 1.
- Size: 5,000 dancers in a parade (3 s), 50,000 entrances each for two (0.5 s), a soloist with 50,000
  positions among 199 who stand (7 s), 24 dancers with 400 overlapping `reach` lines each (2 s), and
  40 with 500 positions of about 50 digits (13 s). 300 dancers with 100 positions, each on their own
  timing, took 10.5 s with 3 decimal places, and 21 s with 15.

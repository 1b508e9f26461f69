# Notes

## Rules that must always hold
1. If two dancers on the floor are ever nearer than they need at that moment, the report names them,
   however brief it is, and even if one or both are standing still. A `with` line excuses only its
   own pair, and only during its own counts.
2. A pair that always keeps what it needs, even precisely, is never reported.
3. A pair is listed once, and each of its encounters has exactly one line, which is a real
   violation. The line's moment and places are where those two really are at the closest of that
   encounter, and its need is the one that's broken.
4. With `--from` or `--to`, rules 1 to 3 are about the counts in that passage, and an encounter is
   just the part of it that's in the passage. Every line of the report is for a count in the
   passage, so none is for `just before` its first count, or `just after` its last.
5. Dancers move in straight lines at steady speed, and reach each position on its count. Nobody
   leaves the floor unless the file says so. `with` and `reach` lines move nobody, put nobody on the
   floor, and don't lengthen the piece.
6. No number overflows or is rounded before it's displayed, however large or fine it is.
7. A number shown without `~` is exactly right, and a distance that's too close is never displayed
   as far enough.
8. A file that can't be understood is refused. It never passes as clear, even if its mistake is
   outside the passage.
9. Names that differ only in the spaces between their words, or in a curly or straight apostrophe,
   never count as two dancers.

## Other rules
Neither SPEC.md nor README.md gives these.

- The file is UTF-8, with LF, CR LF or CR at the ends of lines, and may begin with a byte-order
  mark. Keywords are in lower case, and indentation is ignored.
- A comment can't hold another kind of line break (VT, FF, U+0085, U+2028 or U+2029), since an
  editor may show what follows it as a line of its own. Such a file is refused.
- The `spacing` line can be anywhere in the file, and the spacing can be 0.
- A dancer needs at least one position.
- Only one mistake is reported a run.
- A file with fewer than two dancers is clear. But one with no dancers has no counts, so any passage
  of it is refused.
- If a pair is equally close at several moments, the earliest is given.
- Pairs that are closest on the same count, and the two names in a pair, keep the file's order.
- A passage that shares just one count with the piece is checked on that count, as `--from 40` is if
  the piece ends on count 40. A passage of the piece in which nobody is on the floor is clear.
- The message for a passage outside the piece gives the piece's counts as the summary would.

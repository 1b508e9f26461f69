# Notes

## Open questions about the spec
- Is a zero-width space (U+200B) a "kind of Unicode space" in a name? For now, the spaces are just
  Unicode's White_Space characters, which leave it out. So it's a look-alike, as a soft hyphen is.

## Rules that must always hold
With `--from` or `--to`, rules 1, 2, 3 and 7 are about the counts in that passage, and an encounter
is just the part of it that's in the passage.

1. If two dancers on the floor are ever nearer than they need at that moment, the report names them,
   however brief it is, and even if one or both are standing still. A `with` line excuses only its
   own pair, and only during its own counts.
2. A pair that always keeps what it needs, even precisely, is never reported.
3. The moment and places on a line are where those two really are at the closest of that encounter,
   and its need is the one that's broken.
4. Dancers move in straight lines at steady speed, and reach each position on its count. Nobody
   leaves the floor unless the file says so. `with` and `reach` lines move nobody, put nobody on the
   floor, and don't lengthen the piece.
5. No number overflows or is rounded before it's displayed, however large or fine it is.
6. A file that can't be understood is refused. It never passes as clear, even if its mistake is
   outside the passage.
7. A pair is listed once, and each of its encounters has exactly one line, which is a real violation.
8. A number shown without `~` is exactly right, and a distance that's too close is never displayed
   as far enough.
9. Every line of the report is for a count in the passage. So none is for `just before` its first
   count, or `just after` its last.
10. Names that differ only in the spaces between their words, or in a curly or straight apostrophe,
    never count as two dancers.

## Other rules
- If a pair is equally close at several moments, the earliest is given.
- Pairs that are closest on the same count, and the two names in a pair, keep the file's order.
- A pair's `also` lines are in order of time, each with the closest moment of its encounter. An
  encounter ends when the pair has what it needs again, even for an instant, or when one exits. A
  change of need doesn't end it otherwise.
- `just before` and `just after` are only written where the pair is allowed on the count itself. If
  it's too close there too, the line says `on count`, with the need on that count. Either way, it's
  ordered as that count.
- A need that equals the spacing isn't shown, even if it comes from a `with` line.
- There's exactly one `spacing` line, anywhere in the file. It can be 0, but not negative. A summary
  that gives it gives it exactly.
- A `with` or `reach` line is refused if it comes before any dancer, has a word missing or a negative
  distance, or if FROM isn't below TO. So is a `reach` line with extra words, and a `with` line whose
  NAME is the dancer's own or nobody's. NAME is matched as repeated names are.
- A `with` or `reach` line changes the summary's wording even if its counts are outside the piece
  or the passage.
- A tab between the words of a `with` line's NAME counts as a space. A missing space makes another
  name, so `AnaMaria` isn't `Ana Maria`.
- A dancer needs at least one position, and can't have two on the same count. A file with fewer than
  two dancers is clear. But one with no dancers has no counts, so any passage of it is refused.
- A passage that shares just one count with the piece is checked on that count, as `--from 40` is if
  the piece ends on count 40. A passage of the piece in which nobody is on the floor is clear.
- A line's count is rounded as usual, even at a passage's end. So with `--from 1/3`, a line for that
  very count says `~0.333`.
- The message for a passage outside the piece gives the piece's counts as the summary would.
- `--exact` may be given more than once.
- Counts may be negative. Keywords are in lower case, and indentation is ignored.
- The file is UTF-8, with LF, CR LF or CR at the ends of lines. Only one mistake is reported a run.
- A comment can't hold another kind of line break (VT, FF, U+0085, U+2028 or U+2029), since an
  editor may show what follows it as a line of its own. Such a file is refused.

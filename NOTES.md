# Notes

## Open questions about the spec
- **A pair that comes too close more than once.** The spec asks for pairs, each with its closest
  approach, and also says that no violation may be missed. So a pair is listed once, with its
  closest approach first, and each other time that it comes too close gets a line below that.
- **Should a file have to finish with an `end` line?** Today it doesn't, so one that was cut short
  can pass as clear, and the only sign may be the summary's count of dancers. An `end` line would
  catch that, but every existing file would need one.
- **Should `#` begin a comment anywhere?** Today it does. So `dancer Swan #1` is named Swan, and a
  position that has run onto the end of a comment isn't checked. Allowing comments only on lines of
  their own would narrow that, but would refuse remarks beside a position.
- **How large can a cast be?** The spec gives no size. Every pair is checked, so twice the dancers
  take four times as long, and a thousand can take minutes. Skipping pairs who are far apart would
  suit a stadium show, but takes more code, and a proof that it misses nobody.

## Rules that must always hold
1. If two dancers on the floor ever come closer than the spacing, the report names them, however
   brief it is, and even if one or both are standing still.
2. A pair that keeps the spacing, even precisely, is never reported.
3. The moment and places given for a pair are where those two really are when they're closest.
4. Dancers move in straight lines at steady speed, and reach each position on its count. Nobody
   leaves the floor unless the file says so.
5. No number overflows or is rounded before it's displayed, however large or fine it is.
6. A file that can't be understood is refused. It never passes as clear.
7. A pair is listed once, and each of its encounters has exactly one line, which is a real violation.
8. A distance that's too close is never displayed as far enough.

## Other rules
- If a pair is equally close at several moments, the earliest is given.
- Pairs that are closest on the same count, and the two names in a pair, keep the file's order.
- A pair's `also` lines are in order of time, each with the closest moment of its encounter. An
  encounter ends when the pair has the spacing again, even for an instant, or when one exits.
- There's exactly one `spacing` line, anywhere in the file. It can be 0, which every pair passes,
  but not negative. The summary always gives it exactly.
- Names may have spaces, but no `#` or control characters. Two that differ only in case, or in how
  an accent was typed, count as the same name, which is refused.
- A name can hold numbers, but not three in a row, since those look like a position that belongs on
  its own line. So `dancer Rank 3 12` is accepted, and `dancer Ben at 4 -3 0` is refused.
- A dancer needs at least one position, and can't have two on the same count. A file with fewer than
  two dancers is clear.
- Counts may be negative. Keywords are in lower case, and indentation is ignored.
- The file is UTF-8, with LF, CR LF or CR at the ends of lines. Only one mistake is reported a run.
- A comment can't hold another kind of line break (VT, FF, U+0085, U+2028 or U+2029), since an
  editor may show what follows it as a line of its own. Such a file is refused.

# Notes

## Open questions about the spec
- **A pair that comes too close more than once.** The spec asks for pairs, each with its closest
  approach, and also says that no violation may be missed. So a pair is listed once, with its
  closest approach first, and each other time that it comes too close gets a line below that.

## Rules that must always hold
1. If two dancers on the floor ever come closer than the spacing, the report names them, however
   brief it is, and even if one or both are standing still.
2. A pair that keeps the spacing, even precisely, is never reported.
3. The moment and places given for a pair are where those two really are when they're closest.
4. Dancers move in straight lines at steady speed, and reach each position on its count. Nobody
   leaves the floor unless the file says so.
5. No number overflows or is rounded before it's displayed, however large or fine it is.
6. A file that can't be understood is refused. It never passes as clear.

# Notes

## Open questions about the spec
- **Must the folds at the spine nest?** The spec binds "along one fold", but only refuses a leaf
  that isn't held by "a fold at the spine". Some foldings hold every leaf, yet leave pairs of leaves
  side by side, where one line of stitches would miss some. These get their layout, with a note that
  names each spread to sew through. The exit code is 0, so a workflow that doesn't read the note
  would send them to the press. The alternative is to refuse them.
- **Which step is responsible for a loose leaf?** Several folds and the choice of spine all play a
  part. The one that's flagged is the first fold that lines the leaf's cut edge up with a crease,
  since no later fold can part them. If the spine has no fold at all, the `spine` step is flagged.
  So examples/octavo.fold with `spine right` has a fold flagged, though the slip is in its spine. The
  alternative is to flag the `spine` step whenever another spine would hold every leaf.
- **Which way does the book open?** Always as an English book does, with the spine on the reader's
  left. So a spine at the top of the bundle gives pages that print sideways, and not a calendar.
- **Should a sheet's size have a limit?** The spec gives none, so a script of 50 lines can use up all
  memory, or run for minutes. That would matter if scripts came from strangers.

## Rules that must always hold
1. A sheet that I print from the output reads upright and in order once I've folded and trimmed it.
2. Every page is printed exactly once, and no part of the sheet is left without one.
3. Every fold reverses the order of the layers that move and turns them over. It leaves the others
   as they were, and never tears the paper.
4. I never get a layout from which a leaf would fall out, and a sheet that would hold is never
   refused as loose.
5. When a leaf would fall out, I'm shown the step responsible, even inside a named sequence.
6. Using a named sequence does just what writing its folds out would do.

## Other rules that a user would notice
- Every fold goes through all the layers and runs between pages. There are no fold-outs, and no
  sheet is tucked inside another.
- A problem with any sheet withholds the layouts of all of them, and standard output stays empty.
- A line that can't be read stops the script there. Otherwise every sheet is checked, and reports
  its first impossible fold, or else each step that's responsible for a loose leaf.
- When another spine would hold every leaf, the error names it. The fold is still what's flagged, as
  long as the chosen spine has one.
- A line ends with LF, CR LF or CR, and a script may mix them. Byte-order marks are ignored, so
  scripts can be joined into one book.
- Only a comment can have anything but ASCII. Elsewhere, the error gives the character's place and
  code, since it may not be visible.
- Keywords are in lower case, and names are case-sensitive. `sheet 4x2` needs no spaces.
- A sequence may be defined anywhere outside another, and lasts to the end of the script. It can't
  be empty, be defined twice or use itself.
- A script with more than 2^48 leaves is refused, since no list can hold them. A smaller one that's
  correctly folded but doesn't fit in memory stops the program, with exit code 102 or by the system.

# Notes

## Rules that must always hold
1. Sheets that I print, fold, tuck, gather and trim as the script says read upright and in order.
2. Every page is printed exactly once, and no part of the sheet is left without one.
3. Every fold reverses the order of the layers that move and turns them over. It leaves the others
   as they were, and never tears the paper.
4. I never get a layout from which a leaf would fall out, and a sheet that would hold is never
   refused as loose.
5. When a leaf would fall out, I'm shown the step responsible, even inside a named sequence.
6. Using a named sequence does just what writing its folds out would do.
7. I get a layout for a section of several sheets exactly when each holds all its leaves and opens at
   its center, unless rule 9 withholds it. Then stitches through the named spread hold every leaf.
8. A sheet that's shown by itself is drawn just as it is in the whole book, with the same pages.
9. I never get a sheet's layout when an earlier sheet has an odd number of leaves.
10. When a sheet would lose leaves, the suggested spines are exactly those that would leave it with
    no problem.

## Other rules that a user would notice

### Reading a script and the command line
- A line ends with LF, CR LF or CR, and a script may mix them. Outside a comment, a form feed is just
  a space.
- Byte-order marks are ignored, so scripts can be joined into one book, as long as no two of them
  define the same name.
- Only a comment can have anything but ASCII. Elsewhere, the error gives the character's place and
  code, since it may not be visible.
- Keywords are in lower case, and names are case-sensitive. `sheet 4x2` needs no spaces.
- A sequence may be defined anywhere outside another, and lasts to the end of the script. It can't
  be empty, be defined twice or use itself.
- The number for `--sheet` is written in digits alone, as in a script, and may be of any size. If the
  option is given twice, the last one counts.

### Folding and binding
- Every fold goes through all the layers and runs between pages. There are no fold-outs.
- A book always opens with its spine on the reader's left. So a spine at the top of the bundle gives
  pages that print sideways, and not a calendar.
- A sheet that's a section by itself needn't open at its center. If the folds at its spine don't
  nest, it gets its layout and exit code 0, with a note that names each spread to sew through.
- A script with more than 2^48 leaves is refused, since no list can hold them. A smaller one that's
  correctly folded but doesn't fit in memory stops the program, with exit code 102 or by the system.

### What a refusal reports
- The first line that can't be read is the only mistake reported, even if `--sheet` names a sheet
  that isn't there. If its statement and its comment are both wrong, it's the statement's mistake.
- Once a script is read, every sheet is checked, or with `--sheet`, every sheet of that sheet's
  section, and just the sizes of those before it. A problem with any of them withholds the whole
  output, and each reports its own, so two odd sheets are both flagged, though their leaves add up to
  an even number. A sheet whose folds are checked reports the first of these that it has:
  1. Its first impossible fold, or a `spine` that comes before it's folded down to one leaf.
  2. Each step that's responsible for a loose leaf. As long as the chosen spine has a fold, that step
     is a fold, even when another spine is suggested.
  3. In a section of several sheets, the first fold to make a crease that keeps it from opening. If
     that fold makes several, the error names the two leaves of just one, which has the earliest page.
- Every page number that's shown is the book's, in errors too. A refused sheet still takes up its
  pages. If it holds another and has an odd number of leaves, its middle leaf is in its first half.

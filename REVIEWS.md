# Reviews

The owner has since settled all nine questions below. The program was changed for 1, 4 and 6, and the
others stay as built.

## 2027-01-06, at 04bcb1a

**No bug was found.**

### What was tried
- 12,000 random books of up to six sheets, as large as 10 x 6, against a separately written model of
  paper. They had uneven, overhanging and impossible folds, every spine and head, tucked sheets, nested
  sequences and each kind of line ending. 4,919 were accepted. Each of their 33,970 sheets was also
  asked for by `--sheet`. Everything agreed: pages, arrows, double lines, headings, spreads to sew,
  flagged steps and their `do` lines, loose pages and suggested spines. The sheets of an accepted book,
  shown one at a time, added up to its whole output.
- `--sheet` with 0, signs, leading zeros, a huge number, one past the last sheet, no value, and twice.
- Scripts reached through links, pipes, a pipe that stalls for 35 seconds, and odd file names. Scripts
  that were empty, cut short, joined, given twice, in UTF-16, or the program's own output. Statements
  in comments. Standard output that was closed, full or a broken pipe.
- A million leaves, accepted, loose and shut: 1 to 2 seconds, or 88 as a zigzag, as README.md says.
  They took 284 MB as a square, and 428 MB as one row. 200,000 sheets, gathered, tucked or all refused:
  under a second. Also sequences that stand for 2^100 folds, a 40 MB comment, and 2^48 leaves.

### For the owner to decide
Each of these was seen, and could cost a planner something, but breaks no stated rule. In the scripts,
` / ` separates lines, and FOLIO is `sheet 2 x 1 / fold left under right / spine left`.

1. **Should `--sheet` give page numbers that are likely to change?** With `--sheet 2`,
   `sheet 3 x 1 / spine left / FOLIO` is drawn with pages 7-10, and no warning. No folding can bind
   sheet 1's three leaves, and resizing it would spoil plates made for sheet 2. The ticket asks for this.
2. **Should an unfinished sheet with no `spine` line stop `--sheet`?** With `--sheet 1`,
   `FOLIO / sheet 4 x 2 / fold left under right` is refused with "this sheet has no spine", as a script
   that can't be read. Yet the ticket wants a sheet while you're "still working out the folds" of
   another. Adding any `spine` line gets sheet 1 drawn.
3. **Should a bad sheet stop a good one of its own section?** With `--sheet 1`,
   `FOLIO / sheet 2 x 1 inside / spine left` is refused for sheet 2's missing fold. So a
   saddle-stitched booklet gives no sheet until they're all ready. This is NOTES.md's open question.
4. **Should a suggested spine also have to open?** For
   `FOLIO / sheet 2 x 2 inside / fold top under bottom / fold left under right / spine right`, the error
   says that `spine left` or `spine top` would hold every leaf. That's true, but `spine top` is then
   refused, since the sheet doesn't open at its center.
5. **Should a sheet by itself get a note when its center is closed?** `sheet 4 x 1`, with
   `fold right 1 over left` three times and `spine right`, is drawn with no note. It can't be opened
   at its center to sew until it's trimmed. NOTES.md says that such a sheet needn't open.
6. **Should a Unicode line separator (U+2028) end a comment?** Some editors show it as a new line, but
   only LF and CR end one here. If `# next` and a whole sheet are separated just by U+2028, and follow
   FOLIO, that sheet is silently left out.
7. **Should a script be able to state its count of pages?** One that's cut short between two sheets
   is just a shorter book. The first 12 lines of examples/booklet.fold give the cover pages 1-2 and
   11-12, in place of 1-2 and 15-16.

## 2027-01-06, second review, at 915c13e

**No bug was found.** The first review mostly ran well-formed scripts, so this one looked at damaged
ones, at how input and output get in and out, and at whether a flagged step helps to mend a script.

### What was tried
- About 43,000 damaged scripts, against a separately written grammar. In 20,000, lines or words were
  dropped, repeated, moved or replaced, in a script with keywords as names and a `define` inside a
  sheet. The rest were cut at each byte, or had any byte, or any of 213 Unicode spaces, controls and
  format characters, put in at each place. Every unreadable script was refused at the right line, with
  or without `--sheet`. Every other gave the same layout or errors as its plain, written-out form.
  A vertical tab doesn't count as a space, and the error shows it.
- That the file you name is the one that's read: `link/../a.fold`, names that aren't UTF-8 or that
  differ only in spaces or Unicode form, and names such as `./-`, `~`, `@a.fold` and `--sheet`. Also
  folders, dangling and looping links, two files, `--sheet=2`, and `--sheet` with 2^64 + 1.
- Input typed at a terminal, from a socket, from the middle of a file, and a byte at a time through a
  non-blocking pipe. Output to a terminal, to a stalled non-blocking pipe, and to a file that reaches
  its size limit. Standard error that was closed or full. Control codes in a quoted line are escaped.
- Numbers on both sides of 2^63, a size whose product is 2^64, and page numbers of 15 digits.
- 10,000 sheets that each use a sequence nested 10,000 deep: 1.7 seconds. 1,000 refused sheets, each
  traced through 1,000 uses: 73 MB of errors in 0.6 seconds.
- 518 foldings of six small sheets that lose leaves, with the flagged line replaced by other steps.
  That could mend all but 12, which question 8 is about.

### For the owner to decide
Questions 1 to 7 are still open. These were seen too, and break no stated rule.

8. **Should a fold be flagged when no change to it alone would help?** `sheet 8 x 1 /
   fold left under right / fold left under right / fold right under left / spine left` has its last
   fold the wrong way round, on line 4, but line 3 is flagged. No other fold on line 3 gets a layout,
   while turning line 4 round does. The error does say that `spine right` would hold. This follows the
   rule that you settled in NOTES.md, but a planner whose spine is fixed is sent to the wrong line.
9. **Should joined scripts be allowed to repeat a definition?** NOTES.md says that scripts can be
   joined, and also that a sequence can't be defined twice. So
   `cat examples/book.fold examples/octavo.fold | impose` is refused, since both define `quarto`.

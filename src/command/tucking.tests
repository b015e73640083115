// What the command says of sheets that are tucked inside each other.
import server/scenarios { CommandResult }
import ../main { run_book, run_sheet, with_tool }
import ../samples { define_quarto, folio, gate_fold, octavo, quarto, shut_quarto, tucked, zigzag }

// A section's pages, and the spread to sew through

test "a folio goes inside another" with scenarios {
  with_tool(() => {
    script = """
      {folio}
      sheet 2x1 inside
      fold left under right
      spine left

      """
    stdout = """
      Sheet 1: 2 x 1 leaves, pages 1-2 and 7-8

      Front
      ┌─────╥─────┐
      │ 8 ↑ ║ 1 ↑ │
      └─────╨─────┘

      Back (turn the sheet over from left to right)
      ┌─────╥─────┐
      │ 2 ↑ ║ 7 ↑ │
      └─────╨─────┘

      Sheet 2: 2 x 1 leaves, pages 3-6, inside sheet 1

      Front
      ┌─────╥─────┐
      │ 6 ↑ ║ 3 ↑ │
      └─────╨─────┘

      Back (turn the sheet over from left to right)
      ┌─────╥─────┐
      │ 4 ↑ ║ 5 ↑ │
      └─────╨─────┘

      Section: sheets 1-2, pages 1-8. Sew through spread 4-5.

      Each arrow points to the top of its page. Double lines are the folds at the spine.

      """
    expect run_book(script) == CommandResult { stdout }
  })
}

test "a 16, an 8 and a 4 make one section" with scenarios {
  with_tool(() => {
    script = "{define_quarto}\n{octavo}\n{tucked(quarto)}\n{tucked(folio)}\n"
    stdout = """
      Sheet 1: 4 x 2 leaves, pages 1-8 and 21-28

      Front
      ┌──────╥──────┬──────╥──────┐
      │  5 ↓ ║ 24 ↓ │ 21 ↓ ║  8 ↓ │
      ├──────╫──────┼──────╫──────┤
      │  4 ↑ ║ 25 ↑ │ 28 ↑ ║  1 ↑ │
      └──────╨──────┴──────╨──────┘

      Back (turn the sheet over from left to right)
      ┌──────╥──────┬──────╥──────┐
      │  7 ↓ ║ 22 ↓ │ 23 ↓ ║  6 ↓ │
      ├──────╫──────┼──────╫──────┤
      │  2 ↑ ║ 27 ↑ │ 26 ↑ ║  3 ↑ │
      └──────╨──────┴──────╨──────┘

      Sheet 2: 2 x 2 leaves, pages 9-12 and 17-20, inside sheet 1

      Front
      ┌──────╥──────┐
      │ 17 ↓ ║ 12 ↓ │
      ├──────╫──────┤
      │ 20 ↑ ║  9 ↑ │
      └──────╨──────┘

      Back (turn the sheet over from left to right)
      ┌──────╥──────┐
      │ 11 ↓ ║ 18 ↓ │
      ├──────╫──────┤
      │ 10 ↑ ║ 19 ↑ │
      └──────╨──────┘

      Sheet 3: 2 x 1 leaves, pages 13-16, inside sheet 2

      Front
      ┌──────╥──────┐
      │ 16 ↑ ║ 13 ↑ │
      └──────╨──────┘

      Back (turn the sheet over from left to right)
      ┌──────╥──────┐
      │ 14 ↑ ║ 15 ↑ │
      └──────╨──────┘

      Section: sheets 1-3, pages 1-28. Sew through spread 14-15.

      Each arrow points to the top of its page. Double lines are the folds at the spine.

      """
    expect run_book(script) == CommandResult { stdout }
  })
}

test "a section is gathered between sheets that are by themselves" with scenarios {
  with_tool(() => {
    script = """
      # A zigzag by itself, a section, and a last sheet by itself.
      {zigzag}
      {folio}
      sheet 2 x 2 inside
      fold right under left
      fold top under bottom
      spine top head right
      {folio}

      """
    stdout = """
      Sheet 1: 4 x 1 leaves, pages 1-8

      Front
      ┌─────╥─────┬─────╥─────┐
      │ 2 ↑ ║ 3 ↑ │ 6 ↑ ║ 7 ↑ │
      └─────╨─────┴─────╨─────┘

      Back (turn the sheet over from left to right)
      ┌─────╥─────┬─────╥─────┐
      │ 8 ↑ ║ 5 ↑ │ 4 ↑ ║ 1 ↑ │
      └─────╨─────┴─────╨─────┘

      Note: the folds at this spine don't all nest, so one line of stitches won't do.
      Sew through each of these spreads: 2-3, 6-7

      Sheet 2: 2 x 1 leaves, pages 9-10 and 19-20

      Front
      ┌──────╥──────┐
      │ 20 ↑ ║  9 ↑ │
      └──────╨──────┘

      Back (turn the sheet over from left to right)
      ┌──────╥──────┐
      │ 10 ↑ ║ 19 ↑ │
      └──────╨──────┘

      Sheet 3: 2 x 2 leaves, pages 11-18, inside sheet 2

      Front
      ┌──────┬──────┐
      │ 18 → │ 15 ← │
      ╞══════╪══════╡
      │ 11 → │ 14 ← │
      └──────┴──────┘

      Back (turn the sheet over from left to right)
      ┌──────┬──────┐
      │ 16 → │ 17 ← │
      ╞══════╪══════╡
      │ 13 → │ 12 ← │
      └──────┴──────┘

      Section: sheets 2-3, pages 9-20. Sew through spread 14-15.

      Sheet 4: 2 x 1 leaves, pages 21-24

      Front
      ┌──────╥──────┐
      │ 24 ↑ ║ 21 ↑ │
      └──────╨──────┘

      Back (turn the sheet over from left to right)
      ┌──────╥──────┐
      │ 22 ↑ ║ 23 ↑ │
      └──────╨──────┘

      Each arrow points to the top of its page. Double lines are the folds at the spine.

      """
    expect run_book(script) == CommandResult { stdout }
  })
}

// Opening at the center

test "a sheet opens though two folds make the creases at its spine" with scenarios {
  with_tool(() => {
    script = """
      # Two different folds make the creases at this spine, and it still opens.
      sheet 4 x 1
      fold right 1 under left
      fold right 1 over left
      fold left over right
      spine left
      {tucked(folio)}

      """
    stdout = """
      Sheet 1: 4 x 1 leaves, pages 1-4 and 9-12

      Front
      ┌──────╥──────┬──────╥──────┐
      │  2 ↑ ║ 11 ↑ │ 10 ↑ ║  3 ↑ │
      └──────╨──────┴──────╨──────┘

      Back (turn the sheet over from left to right)
      ┌──────╥──────┬──────╥──────┐
      │  4 ↑ ║  9 ↑ │ 12 ↑ ║  1 ↑ │
      └──────╨──────┴──────╨──────┘

      Sheet 2: 2 x 1 leaves, pages 5-8, inside sheet 1

      Front
      ┌─────╥─────┐
      │ 8 ↑ ║ 5 ↑ │
      └─────╨─────┘

      Back (turn the sheet over from left to right)
      ┌─────╥─────┐
      │ 6 ↑ ║ 7 ↑ │
      └─────╨─────┘

      Section: sheets 1-2, pages 1-12. Sew through spread 6-7.

      Each arrow points to the top of its page. Double lines are the folds at the spine.

      """
    expect run_book(script) == CommandResult { stdout }
  })
}

test "a roll fold that closes the center is flagged, with the use that led to it" with scenarios {
  with_tool(() => {
    script = """
      define roll
        fold right 1 over left
        fold right 1 over left
      end
      sheet 4 x 1
      do roll
      fold left over right
      spine left
      {tucked(folio)}

      """
    stderr = """
      book.fold:3: error: this fold keeps the sheet from opening at its center
          3 | fold right 1 over left
      book.fold:6: note: that's in `roll`, which is used here
          6 | do roll
        It makes a crease away from the spine that joins pages 3-4 to pages 11-12, and so closes the center.
        The sheets of a section are opened at their centers, and sewn once through them all.
      impose: the layout is withheld

      """
    expect run_book(script) == CommandResult { exit_code: 1, stderr }
  })
}

test "an innermost sheet that's bound on its first fold doesn't open" with scenarios {
  with_tool(() => {
    script = "{folio}\n{tucked(shut_quarto)}\n"
    stderr = """
      book.fold:5: error: this fold keeps the sheet from opening at its center
          5 | fold left under right
        It makes a crease at the spine that joins pages 3-4 to pages 5-6, so both leaves are on one side of the center.
        The sheets of a section are opened at their centers, and sewn once through them all.
      impose: the layout is withheld

      """
    expect run_book(script) == CommandResult { exit_code: 1, stderr }
  })
}

// Loose leaves, and the advice on spines

test "a gate fold around another sheet loses pages from both its runs" with scenarios {
  with_tool(() => {
    script = "{define_quarto}\n{gate_fold}\n{tucked(quarto)}\n"
    stderr = """
      book.fold:8: error: this fold prevents binding: 2 leaves would be loose
          8 | fold left over right
        It puts the sheet's left and right edges in line with a crease that ends up at the spine (line 9).
        Pages 3-4, 13-14 would fall out.
        With these folds, no spine would hold every leaf and let the sheet open at its center.
      impose: the layout is withheld

      """
    expect run_book(script) == CommandResult { exit_code: 1, stderr }
  })
}

test "a spine is suggested only if the sheet opens there, or doesn't have to" with scenarios {
  with_tool(() => {
    steps = "fold top under bottom\nfold left under right\nspine right\n"
    script = "{folio}\nsheet 2 x 2 inside\n{steps}"
    inside = run_book(script)
    expect inside.exit_code == 1 and inside.stdout == ""
    expect inside.stderr.contains("With these folds, `spine left` would hold every leaf.")
    for number in ["1", "2"] { expect run_sheet(number, script) == inside }

    alone = run_book("sheet 2 x 2\n{steps}")
    expect alone.exit_code == 1 and alone.stdout == ""
    expect alone.stderr.contains(
      "With these folds, `spine left` or `spine top` would hold every leaf."
    )
  })
}

test "no spine is suggested for a roll fold that holds another sheet" with scenarios {
  with_tool(() => {
    roll = "fold right 1 over left\n".repeat(3)
    run = run_book("sheet 4 x 1\n{roll}spine left\n{tucked(folio)}\n")
    expect run.exit_code == 1 and run.stdout == ""
    expect run.stderr.contains(
      "With these folds, no spine would hold every leaf and let the sheet open at its center."
    )
  })
}

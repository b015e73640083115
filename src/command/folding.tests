// What the command says of sheets that are each a section by themselves.
import server/scenarios { CommandResult, run_command, write_file }
import ../main { run_book, with_tool }
import ../samples { define_quarto, folio }

// Layouts

test "a sheet that's bound on its first fold gets a layout, and a note on sewing" with scenarios {
  with_tool(() => {
    run = run_command(
      "",
      input: "sheet 2x2\nfold left under right\nfold top under bottom\nspine left",
    )
    expect run.exit_code == 0
    expect run.stdout.contains("""
      └─────╨─────┘

      Note: the folds at this spine don't all nest, so one line of stitches won't do.
      Sew through each of these spreads: 2-3, 6-7

      """)
  })
}

test "a flap may be longer than what it lands on" with scenarios {
  with_tool(() => {
    script = """
      # The first flap is longer than what it lands on.
      sheet 4 x 1
      fold right 3 over left
      fold left 1 over right
      fold left over right
      spine right

      """
    stdout = """
      Sheet 1: 4 x 1 leaves, pages 1-8

      Front
      ┌─────╥─────┬─────╥─────┐
      │ 2 ↑ ║ 3 ↑ │ 8 ↑ ║ 5 ↑ │
      └─────╨─────┴─────╨─────┘

      Back (turn the sheet over from left to right)
      ┌─────╥─────┬─────╥─────┐
      │ 6 ↑ ║ 7 ↑ │ 4 ↑ ║ 1 ↑ │
      └─────╨─────┴─────╨─────┘

      Note: the folds at this spine don't all nest, so one line of stitches won't do.
      Sew through each of these spreads: 2-3, 6-7

      Each arrow points to the top of its page. Double lines are the folds at the spine.

      """
    expect run_book(script) == CommandResult { stdout }
  })
}

test "the spine or the head may be at the bottom" with scenarios {
  with_tool(() => {
    script = """
      sheet 1 x 2
      fold bottom under top
      spine bottom
      sheet 2 x 1
      fold left under right
      spine left head bottom

      """
    stdout = """
      Sheet 1: 1 x 2 leaves, pages 1-4

      Front
      ┌─────┐
      │ 1 ← │
      ╞═════╡
      │ 4 ← │
      └─────┘

      Back (turn the sheet over from left to right)
      ┌─────┐
      │ 2 → │
      ╞═════╡
      │ 3 → │
      └─────┘

      Sheet 2: 2 x 1 leaves, pages 5-8

      Front
      ┌─────╥─────┐
      │ 5 ↓ ║ 8 ↓ │
      └─────╨─────┘

      Back (turn the sheet over from left to right)
      ┌─────╥─────┐
      │ 7 ↓ ║ 6 ↓ │
      └─────╨─────┘

      Each arrow points to the top of its page. Double lines are the folds at the spine.

      """
    expect run_book(script) == CommandResult { stdout }
  })
}

// Refusals

test "a bundle of odd width can't be folded in half" with scenarios {
  with_tool(() => {
    script = "sheet 6 x 1\nfold left over right\nfold right under left\nspine left\n"
    stderr = """
      book.fold:3: error: the bundle is 3 leaves wide, so folding it in half would cross its pages
          3 | fold right under left
        Say how many leaves to lift, as in `fold right 1 under left`.
      impose: the layout is withheld

      """
    expect run_book(script) == CommandResult { exit_code: 1, stderr }
  })
}

test "a mistake in a later sheet withholds the whole layout" with scenarios {
  with_tool(() => {
    write_file("book.fold", "{folio}\nsheet 2 x 1\nfold top over bottom\nspine left\n")
    stderr = """
      book.fold:5: error: the bundle is only 1 leaf tall, so this fold would cross its pages
          5 | fold top over bottom
      impose: the layout is withheld

      """
    expect run_command("book.fold") == CommandResult { exit_code: 1, stderr }
  })
}

test "every problem of every sheet is shown, in order" with scenarios {
  with_tool(() => {
    roll =
      "fold right 1 over left\nfold right 1 over left\nfold left over right\nfold right over left"
    script = "sheet 6 x 1\n{roll}\nspine left\n{folio}\nsheet 2 x 1\nspine left\n"
    stderr = """
      <stdin>:3: error: this fold prevents binding: 1 leaf would be loose
          3 | fold right 1 over left
        It puts the sheet's right edge in line with a crease that ends up at the spine (line 6).
        Pages 3-4 would fall out.
        With these folds, `spine right` would hold every leaf.
      <stdin>:4: error: this fold prevents binding: 1 leaf would be loose
          4 | fold left over right
        It puts the sheet's left edge in line with a crease that ends up at the spine (line 6).
        Pages 7-8 would fall out.
        With these folds, `spine right` would hold every leaf.
      <stdin>:11: error: the bundle is still 2 x 1 leaves
         11 | spine left
        Fold it down to the size of one leaf before picking its spine.
      impose: the layout is withheld

      """
    expect run_command("", input: script) == CommandResult { exit_code: 1, stderr }
  })
}

// Named sequences

test "a sequence that's defined within a sheet serves the next one too" with scenarios {
  with_tool(() => {
    script = """
      {define_quarto}
      sheet 4 x 4
      define octavo
        fold left under right
        do quarto
      end
      fold top under bottom
      do octavo
      spine left
      sheet 4 x 2
      do octavo
      spine left

      """
    stdout = """
      Sheet 1: 4 x 4 leaves, pages 1-32

      Front
      ┌──────╥──────┬──────╥──────┐
      │  5 ↓ ║ 28 ↓ │ 29 ↓ ║  4 ↓ │
      ├──────╫──────┼──────╫──────┤
      │ 12 ↑ ║ 21 ↑ │ 20 ↑ ║ 13 ↑ │
      ├──────╫──────┼──────╫──────┤
      │  9 ↓ ║ 24 ↓ │ 17 ↓ ║ 16 ↓ │
      ├──────╫──────┼──────╫──────┤
      │  8 ↑ ║ 25 ↑ │ 32 ↑ ║  1 ↑ │
      └──────╨──────┴──────╨──────┘

      Back (turn the sheet over from left to right)
      ┌──────╥──────┬──────╥──────┐
      │  3 ↓ ║ 30 ↓ │ 27 ↓ ║  6 ↓ │
      ├──────╫──────┼──────╫──────┤
      │ 14 ↑ ║ 19 ↑ │ 22 ↑ ║ 11 ↑ │
      ├──────╫──────┼──────╫──────┤
      │ 15 ↓ ║ 18 ↓ │ 23 ↓ ║ 10 ↓ │
      ├──────╫──────┼──────╫──────┤
      │  2 ↑ ║ 31 ↑ │ 26 ↑ ║  7 ↑ │
      └──────╨──────┴──────╨──────┘

      Sheet 2: 4 x 2 leaves, pages 33-48

      Front
      ┌──────╥──────┬──────╥──────┐
      │ 37 ↓ ║ 44 ↓ │ 41 ↓ ║ 40 ↓ │
      ├──────╫──────┼──────╫──────┤
      │ 36 ↑ ║ 45 ↑ │ 48 ↑ ║ 33 ↑ │
      └──────╨──────┴──────╨──────┘

      Back (turn the sheet over from left to right)
      ┌──────╥──────┬──────╥──────┐
      │ 39 ↓ ║ 42 ↓ │ 43 ↓ ║ 38 ↓ │
      ├──────╫──────┼──────╫──────┤
      │ 34 ↑ ║ 47 ↑ │ 46 ↑ ║ 35 ↑ │
      └──────╨──────┴──────╨──────┘

      Each arrow points to the top of its page. Double lines are the folds at the spine.

      """
    expect run_book(script) == CommandResult { stdout }
  })
}

const nested = """
  define half
    fold left over right
  end
  define letter
    fold right 1 over left
    do half
  end

  """

test "a fold inside nested sequences is flagged, with the uses that led to it" with scenarios {
  with_tool(() => {
    script = "{nested}sheet 3 x 2\nfold top over bottom\ndo letter\nspine left\n"
    stderr = """
      <stdin>:2: error: this fold prevents binding: 2 leaves would be loose
          2 | fold left over right
      <stdin>:6: note: that's in `half`, which is used here
          6 | do half
      <stdin>:10: note: that's in `letter`, which is used here
         10 | do letter
        It puts the sheet's right edge in line with a crease that ends up at the spine (line 11).
        Pages 5-8 would fall out.
        With these folds, `spine top` would hold every leaf.
      impose: the layout is withheld

      """
    expect run_command("", input: script) == CommandResult { exit_code: 1, stderr }
  })
}

test "a fold that can't be made names the use that failed, and not an earlier one" with scenarios {
  with_tool(() => {
    stderr = """
      <stdin>:2: error: the bundle is only 1 leaf wide, so this fold would cross its pages
          2 | fold left over right
      <stdin>:10: note: that's in `half`, which is used here
         10 | do half
      impose: the layout is withheld

      """
    expect run_command("", input: "{nested}sheet 3 x 1\ndo letter\ndo half\nspine left\n")
      == CommandResult { exit_code: 1, stderr }
  })
}

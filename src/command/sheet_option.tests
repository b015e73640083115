// What the command shows with `--sheet`.
import server/scenarios { CommandResult, run_command }
import ../main { folio_layout, run_book, run_sheet, with_tool }
import ../samples { define_quarto, folio, gate_fold, octavo, quarto, shut_quarto, tucked, zigzag }

const three_sheets = "{define_quarto}\n{octavo}\n{quarto}\n{folio}\n"

// A sheet's part of the output

test "a sheet by itself keeps its number and the book's pages" with scenarios {
  with_tool(() => {
    stdout = """
      Sheet 2: 2 x 2 leaves, pages 17-24

      Front
      ┌──────╥──────┐
      │ 21 ↓ ║ 20 ↓ │
      ├──────╫──────┤
      │ 24 ↑ ║ 17 ↑ │
      └──────╨──────┘

      Back (turn the sheet over from left to right)
      ┌──────╥──────┐
      │ 19 ↓ ║ 22 ↓ │
      ├──────╫──────┤
      │ 18 ↑ ║ 23 ↑ │
      └──────╨──────┘

      Each arrow points to the top of its page. Double lines are the folds at the spine.

      """
    expect run_sheet("2", three_sheets) == CommandResult { stdout }
  })
}

const section_between_folios = "{define_quarto}\n{folio}\n{quarto}\n{tucked(folio)}\n{folio}\n"

test "an outer sheet by itself has both its runs, and no Section line" with scenarios {
  with_tool(() => {
    stdout = """
      Sheet 2: 2 x 2 leaves, pages 5-8 and 13-16

      Front
      ┌──────╥──────┐
      │ 13 ↓ ║  8 ↓ │
      ├──────╫──────┤
      │ 16 ↑ ║  5 ↑ │
      └──────╨──────┘

      Back (turn the sheet over from left to right)
      ┌──────╥──────┐
      │  7 ↓ ║ 14 ↓ │
      ├──────╫──────┤
      │  6 ↑ ║ 15 ↑ │
      └──────╨──────┘

      Each arrow points to the top of its page. Double lines are the folds at the spine.

      """
    expect run_sheet("2", section_between_folios) == CommandResult { stdout }
  })
}

test "an innermost sheet by itself has the Section line" with scenarios {
  with_tool(() => {
    stdout = """
      Sheet 3: 2 x 1 leaves, pages 9-12, inside sheet 2

      Front
      ┌──────╥──────┐
      │ 12 ↑ ║  9 ↑ │
      └──────╨──────┘

      Back (turn the sheet over from left to right)
      ┌──────╥──────┐
      │ 10 ↑ ║ 11 ↑ │
      └──────╨──────┘

      Section: sheets 2-3, pages 5-16. Sew through spread 10-11.

      Each arrow points to the top of its page. Double lines are the folds at the spine.

      """
    expect run_sheet("3", section_between_folios) == CommandResult { stdout }
  })
}

// Which problems refuse a sheet

test "a sheet between two bad ones is drawn, with its note on sewing" with scenarios {
  with_tool(() => {
    input = """
      {gate_fold}
      {zigzag}
      sheet 4 x 2
      fold left under right
      spine left

      """
    stdout = """
      Sheet 2: 4 x 1 leaves, pages 9-16

      Front
      ┌──────╥──────┬──────╥──────┐
      │ 10 ↑ ║ 11 ↑ │ 14 ↑ ║ 15 ↑ │
      └──────╨──────┴──────╨──────┘

      Back (turn the sheet over from left to right)
      ┌──────╥──────┬──────╥──────┐
      │ 16 ↑ ║ 13 ↑ │ 12 ↑ ║  9 ↑ │
      └──────╨──────┴──────╨──────┘

      Note: the folds at this spine don't all nest, so one line of stitches won't do.
      Sew through each of these spreads: 10-11, 14-15

      Each arrow points to the top of its page. Double lines are the folds at the spine.

      """
    expect run_command("--sheet 2", input) == CommandResult { stdout }
    expect run_command("- --sheet=2", input) == CommandResult { stdout }
  })
}

test "a sheet that can't be bound is refused without another's problem" with scenarios {
  with_tool(() => {
    script = """
      sheet 4 x 2
      fold left under right
      spine left
      {gate_fold}
      {folio}

      """
    stderr = """
      book.fold:7: error: this fold prevents binding: 2 leaves would be loose
          7 | fold left over right
        It puts the sheet's left and right edges in line with a crease that ends up at the spine (line 8).
        Pages 19-22 would fall out.
        With these folds, `spine right` would hold every leaf.
      impose: the layout is withheld

      """
    expect run_sheet("2", script) == CommandResult { exit_code: 1, stderr }
  })
}

test "a good sheet is refused if its section can't be sewn" with scenarios {
  with_tool(() => {
    script = "{folio}\n{tucked(shut_quarto)}\n{tucked(folio)}\n"
    whole = run_book(script)
    expect whole.exit_code == 1
    expect whole.stderr.starts_with("book.fold:5: error: this fold keeps the sheet from opening")
    for number in ["1", "2", "3"] { expect run_sheet(number, script) == whole }
  })
}

test "a good sheet is refused if the one inside it isn't folded" with scenarios {
  with_tool(() => {
    script = "{folio}\nsheet 2 x 1 inside\nspine left\n"
    stderr = """
      book.fold:5: error: the bundle is still 2 x 1 leaves
          5 | spine left
        Fold it down to the size of one leaf before picking its spine.
      impose: the layout is withheld

      """
    expect run_sheet("1", script) == CommandResult { exit_code: 1, stderr }
  })
}

test "a mistake in a later sheet's line still refuses the script" with scenarios {
  with_tool(() => {
    script = """
      {folio}
      sheet 2 x 1
      fold left beneath right
      spine left

      """
    stderr = """
      book.fold:5: error: expected `over` or `under`, but found `beneath`
          5 | fold left beneath right
      impose: the layout is withheld

      """
    for number in ["1", "3", "99999999999999999999"] {
      expect run_sheet(number, script) == CommandResult { exit_code: 1, stderr }
    }
  })
}

// Sheets with an odd number of leaves

const not_final =
  "no folding can bind an odd number of leaves, so the page numbers after this sheet aren't final"

test "a sheet is refused after one with an odd number of leaves" with scenarios {
  with_tool(() => {
    stderr = """
      book.fold:1: error: {not_final}
          1 | sheet 3 x 1
      impose: the layout is withheld

      """
    expect run_sheet("2", "sheet 3 x 1\nspine left\n{folio}\n")
      == CommandResult { exit_code: 1, stderr }
  })
}

test "a good section is refused after one that has an odd sheet inside it" with scenarios {
  with_tool(() => {
    letter = "sheet 3 x 1 inside\nfold left 1 over right\nfold left over right\nspine left\n"
    stderr = """
      book.fold:4: error: {not_final}
          4 | sheet 3 x 1 inside
      impose: the layout is withheld

      """
    expect run_sheet("4", "{folio}\n{letter}{folio}\n{tucked(folio)}\n")
      == CommandResult { exit_code: 1, stderr }
  })
}

test "a sheet is drawn after an even one that isn't folded, and before an odd one" with scenarios {
  with_tool(() => {
    script =
      "sheet 3 x 2  # préface… not folded yet\nspine left\n{folio}\nsheet 3 x 1\nspine left\n"
    stdout = """
      Sheet 2: 2 x 1 leaves, pages 13-16

      Front
      ┌──────╥──────┐
      │ 16 ↑ ║ 13 ↑ │
      └──────╨──────┘

      Back (turn the sheet over from left to right)
      ┌──────╥──────┐
      │ 14 ↑ ║ 15 ↑ │
      └──────╨──────┘

      Each arrow points to the top of its page. Double lines are the folds at the spine.

      """
    expect run_sheet("2", script) == CommandResult { stdout }
  })
}

// The sheet's number

test "a sheet that the script doesn't have gets the count of its sheets" with scenarios {
  with_tool(() => {
    for number in ["4", "99999999999999999999"] {
      expect run_sheet(number, three_sheets) == CommandResult {
        exit_code: 2,
        stderr: "impose: there's no such sheet: the script has 3 sheets\n",
      }
    }

    expect run_sheet("2", "{folio}\n") == CommandResult {
      exit_code: 2,
      stderr: "impose: there's no such sheet: the script has 1 sheet\n",
    }
  })
}

test "a sheet's number is a whole number from 1 up, whatever the script says" with scenarios {
  with_tool(() => {
    for number in ["0", "00", "-1", "+1", "1.5", "1-2", "two"] {
      for script in [three_sheets, "nonsense"] {
        run = run_sheet(number, script)
        expect run.exit_code == 2 and run.stdout == ""
        expect run.stderr.contains("--sheet") and run.stderr.contains("a whole number from 1 up")
      }
    }

    expect run_command("folio.fold --sheet").exit_code == 2
    expect run_command("--sheet 2 --sheet 01 folio.fold") == CommandResult { stdout: folio_layout }
    expect run_command("--help").stdout.contains("show just sheet N")
  })
}

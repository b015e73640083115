// How the command reads a script's text.
import server/scenarios { CommandResult, run_command, write_file }
import ../main { commented_folio, folio_layout, run_book, run_sheet, with_tool }
import ../samples { define_quarto, folio, quarto, tucked }

// Line endings and byte-order marks

test "a byte-order mark, CR LF and a comment in Latin-1 are accepted" with scenarios {
  with_tool(() => {
    write_file("odd.fold", concat([
      "\u{feff}",
      commented_folio.replace("\n", "\r\n"),
      "# caf",
      [0xe9],
    ]))
    expect run_command("odd.fold") == CommandResult { stdout: folio_layout }
  })
}

test "a comment that ends with CR doesn't hide the sheet after it" with scenarios {
  with_tool(() => {
    insert = "# The insert\n{commented_folio}".replace("\n", "\r")
    run = run_command("", input: "{commented_folio}{insert}")
    expect run.exit_code == 0
    expect run.stdout.contains("Sheet 2: 2 x 1 leaves, pages 5-8")
  })
}

table Ending | text: Str {
  lf         | "\n"
  cr_lf      | "\r\n"
  cr         | "\r"
}

// How one line of a script is saved. Any line could be the first of a file that was joined on.
data LineStyle { has_byte_order_mark: Bool, has_comment: Bool, ending: Ending }

// The last style is used for the rest of the lines.
type LineStyles = List<LineStyle> where it.size > 0

fn restyle(script: Str, styles: LineStyles) -> Text {
  var text = ""
  for index, line in script.lines() {
    style = styles[min(index, styles.size - 1)]
    if style.has_byte_order_mark { text.add("\u{feff}") }
    text.add("{line}{if style.has_comment { "# a note" } else { " " }}{style.ending.text}")
  }

  text
}

test "a script means the same however its lines are saved" (styles: LineStyles) with scenarios {
  with_tool(() => {
    book = "{commented_folio}\n# The insert\n{commented_folio}"
    layouts = run_command("", input: book).stdout
    expect layouts.contains("Sheet 2: 2 x 1 leaves, pages 5-8")
    expect run_command("", input: restyle(book, styles)) == CommandResult { stdout: layouts }

    refused = run_command("", input: restyle("{book}sheet 1 x 1\nspine left", styles))
    expect refused.exit_code == 1
    expect refused.stderr.starts_with("<stdin>:10: error: the bundle has no fold at its left edge")
  })
}

// Joined scripts

test "two scripts that each have a byte-order mark can be joined" with scenarios {
  with_tool(() => {
    expect run_command("", input: "\u{feff}{commented_folio}".repeat(2))
      == CommandResult { stdout: run_command("", input: commented_folio.repeat(2)).stdout }
  })
}

test "joined scripts may end their lines differently" with scenarios {
  with_tool(() => {
    first = "\u{feff}{folio}\n".replace("\n", "\r\n")
    second = "\u{feff}# The insert\n{folio}\n".replace("\n", "\r")
    stdout = """
      Sheet 1: 2 x 1 leaves, pages 1-4

      Front
      ┌─────╥─────┐
      │ 4 ↑ ║ 1 ↑ │
      └─────╨─────┘

      Back (turn the sheet over from left to right)
      ┌─────╥─────┐
      │ 2 ↑ ║ 3 ↑ │
      └─────╨─────┘

      Sheet 2: 2 x 1 leaves, pages 5-8

      Front
      ┌─────╥─────┐
      │ 8 ↑ ║ 5 ↑ │
      └─────╨─────┘

      Back (turn the sheet over from left to right)
      ┌─────╥─────┐
      │ 6 ↑ ║ 7 ↑ │
      └─────╨─────┘

      Each arrow points to the top of its page. Double lines are the folds at the spine.

      """
    expect run_command("-", input: first + second) == CommandResult { stdout }
  })
}

test "joined scripts can't define the same name" with scenarios {
  with_tool(() => {
    script = "{define_quarto}\n{quarto}\n".repeat(2)
    stderr = """
      book.fold:8: error: `quarto` was already defined on line 1
          8 | define quarto
      impose: the layout is withheld

      """
    expect run_book(script) == CommandResult { exit_code: 1, stderr }
  })
}

// Characters that don't show

test "a no-break space is pointed out" with scenarios {
  with_tool(() => {
    stderr = """
      <stdin>:2: error: write a fold as in `fold left over right` or `fold top 1 under bottom`
          2 | fold left\u{a0}over right
        Character 10 of this line is U+00A0, and only a comment can have anything but ASCII.
      impose: the layout is withheld

      """
    expect run_command("", input: "sheet 2 x 1\nfold left\u{a0}over right\nspine left\n")
      == CommandResult { exit_code: 1, stderr }
  })
}

test "a comment with a line separator doesn't hide the sheet after it" with scenarios {
  with_tool(() => {
    hidden = "# next\n{folio}".replace("\n", "\u{2028}")
    script = "{folio}\n{hidden}\n"
    run = run_book(script)
    expect run.exit_code == 1 and run.stdout == ""
    expect run.stderr.starts_with(
      "book.fold:4: error: this comment has U+2028, which some editors show as a new line\n"
    )
    for number in ["1", "2"] { expect run_sheet(number, script) == run }
  })
}

// Mistakes in a statement

test "a mistyped `inside` is named, and the number isn't blamed" with scenarios {
  with_tool(() => {
    script = "{folio}\nsheet 2 x 1 Inside\nfold left under right\nspine left\n"
    stderr = """
      book.fold:4: error: expected `inside` or the end of the line, but found `Inside`
          4 | sheet 2 x 1 Inside
      impose: the layout is withheld

      """
    expect run_book(script) == CommandResult { exit_code: 1, stderr }
    expect run_sheet("1", script) == CommandResult { exit_code: 1, stderr }
  })
}

test "a fold with a stray word is read as one with a count" with scenarios {
  with_tool(() => {
    script = "sheet 2 x 1\nfold left over right now\nspine left\n"
    stderr = """
      book.fold:2: error: expected a number of leaves, but found `over`
          2 | fold left over right now
      impose: the layout is withheld

      """
    expect run_book(script) == CommandResult { exit_code: 1, stderr }
  })
}

test "the first sheet has nothing to go inside" with scenarios {
  with_tool(() => {
    script = "# There is nothing to tuck this into.\n{tucked(folio)}\n"
    stderr = """
      book.fold:2: error: the first sheet can't be `inside`, since there's none before it to go into
          2 | sheet 2 x 1 inside
      impose: the layout is withheld

      """
    expect run_book(script) == CommandResult { exit_code: 1, stderr }
  })
}

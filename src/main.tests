// These tests run the real main on a simulated machine. This file has the helpers for that, and
// tests input, output and the examples. The tests of the other rules are in command/, by topic.
import server/scenarios { CommandResult, run_command, start_command, write_file }

pub const commented_folio =
  "sheet 2 x 1  # four pages\nfold left under right\nspine left head top\n"

pub const folio_layout = """
  Sheet 1: 2 x 1 leaves, pages 1-4

  Front
  ┌─────╥─────┐
  │ 4 ↑ ║ 1 ↑ │
  └─────╨─────┘

  Back (turn the sheet over from left to right)
  ┌─────╥─────┐
  │ 2 ↑ ║ 3 ↑ │
  └─────╨─────┘

  Each arrow points to the top of its page. Double lines are the folds at the spine.

  """

pub fn with_tool(scene: fn()) {
  scenarios.run(main, autostart: false, files: [("folio.fold", commented_folio)], scene)
}

pub fn run_book(script: Str) -> CommandResult {
  write_file("book.fold", script)
  run_command("book.fold")
}

pub fn run_sheet(number: Str, script: Str) -> CommandResult {
  write_file("book.fold", script)
  run_command("--sheet {number} book.fold")
}

test "a script comes from a file or from standard input" with scenarios {
  with_tool(() => {
    expect run_command("folio.fold") == CommandResult { stdout: folio_layout }
    expect run_command("", input: commented_folio) == CommandResult { stdout: folio_layout }
    expect run_command("-", input: commented_folio) == CommandResult { stdout: folio_layout }
  })
}

test "an empty script, a missing file and help" with scenarios {
  with_tool(() => {
    stderr = """
      <stdin>:1: error: the script has no sheet: start one with a line such as `sheet 4 x 2`
      impose: the layout is withheld

      """
    expect run_command("", input: "") == CommandResult { exit_code: 1, stderr }
    expect run_command("x")
      == CommandResult { exit_code: 2, stderr: "impose: \"x\": no such file or folder\n" }
    expect run_command("--help").stdout.contains("usage")
  })
}

test "a reader that goes away ends the tool with 141" with scenarios {
  with_tool(() => {
    process = start_command("folio.fold")
    process.close_output()
    expect process.wait_for_exit(1m) == 141
  })
}

const examples = embed "../examples/"

test "the examples give a layout, apart from the gate fold" with scenarios {
  with_tool(() => {
    for (name, script) in examples {
      write_file("example.fold", script)
      expect run_command("example.fold").exit_code == if name == "gate.fold" { 1 } else { 0 }
    }
  })
}

test "the booklet is one section, with the pages that its comments give" with scenarios {
  with_tool(() => {
    (_, script) =
      examples.first_where(((name, _)) => name == "booklet.fold") else panic("no booklet")
    write_file("booklet.fold", script)
    stdout = run_command("booklet.fold").stdout
    expect stdout.starts_with("Sheet 1: 2 x 1 leaves, pages 1-2 and 15-16\n")
    expect stdout.contains("\nSection: sheets 1-3, pages 1-16. Sew through spread 8-9.\n")
  })
}

// impose [--sheet N] [SCRIPT]
//
// Runs a folding script and draws its sheets, or just one. Exits with 1 if the script is refused,
// with 2 if it can't be read or has no such sheet, and with 3 if the output was lost.
import cli
import io
import ./drawing
import ./evaluate { evaluate }
import ./one_sheet { NoSuchSheet, evaluate_sheet }
import ./problem { Refusal }
import ./script { decode }

// A number that's too large for a Size is read as the largest one, which no script has either.
data SheetNumber { value: Size }

SheetNumber is Shown {
  fn text(self) -> Text { "{@value}" }
}

SheetNumber is FromText {
  misfit = "has to be a whole number from 1 up"

  fn read(text: Str) -> SheetNumber? {
    value = try text.bytes.parse_size_clamped()
    if value >= 1 { SheetNumber { value } } else { none }
  }
}

// Runs a folding script, and shows where and which way up each page prints. With no SCRIPT, or
// with -, it reads standard input.
data Options {
  script: cli.FileOrDash?,
  sheet: SheetNumber?,  // show just sheet N, counted from 1, and check only its section's folds
}

Options is cli.Cli { script as "SCRIPT", sheet as "--sheet N" }

fn draw_script(source: [Str], sheet: SheetNumber?) -> Text {
  // It draws just what this script gives, and fails only if that does.
  claim if sheet is some(number) {
    if evaluate_sheet(source, number.value) returns placed {
      succeeds and result == drawing.draw_sheet(placed)
    } else {
      fails
    }
  } else if evaluate(source) returns layouts {
    succeeds and result == drawing.draw(layouts)
  } else {
    fails
  }

  if sheet is some(number) {
    drawing.draw_sheet(evaluate_sheet(source, number.value))
  } else {
    drawing.draw(evaluate(source))
  }
}

fn main() -> u8 {
  // The script that's run is the one that was read, for the sheet that was asked for.
  claim before draw_script(source, sheet) {
    (any io.Reader.read_all(_) returned input { source == decode(input).lines() })
      and any cli.read<Options>(_) returned options { sheet == options.sheet }
  }

  // No script is passed over, and the drawing of an accepted one is printed if it can be.
  claim draw_script called
    or cli.read failed _
    or (result == 2 and (io.reader_or_stdin failed _ or io.Reader.read_all failed _))
  claim if draw_script returned _ {
    result == if io.with_stdout failed _ { 3 } else { 0 }
  }

  // Nothing is printed for a refused script, and an accepted one gets just its drawing.
  claim never uses Stdout except [cli.read, cli.report, io.with_stdout]
  claim before io.with_stdout(_) { draw_script returned _ }
  claim if evaluate failed _ or evaluate_sheet failed Refusal(_) { result == 1 }
  claim if evaluate_sheet failed NoSuchSheet(_) { result == 2 }
  claim if result == 0 {
    not draw_script called or any draw_script(_, _) returned drawn { io.printed() == drawn.bytes }
  }

  options = cli.read<Options>("impose") catch e { return cli.report(e) }
  file = options.script?.file()
  input = io.reader_or_stdin(file?.path()).read_all() catch e { return io.report(2, "impose: {e}") }

  text = decode(input)
  source = text.lines()
  output = draw_script(source, options.sheet) catch e {
    match e {
      Refusal(refusal) => {
        for problem in refusal.problems {
          io.print_error(problem.describe(file?.text() else "<stdin>", source))
        }

        return io.report(1, "impose: the layout is withheld")
      }
      NoSuchSheet(NoSuchSheet { sheet_count }) => {
        // The count has no commas, so that it can be given to --sheet.
        noun = if sheet_count == 1 { "sheet" } else { "sheets" }
        return io.report(2, "impose: there's no such sheet: the script has {sheet_count} {noun}")
      }
    }
  }

  io.with_stdout(add => add(output)) catch e {
    return io.report(3, "impose: the output is incomplete: {e}")
  }

  0
}

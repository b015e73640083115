// impose [SCRIPT]
//
// Runs a folding script and draws its sheets. Exits with 1 if the script is refused, with 2 if it
// can't be read, and with 3 if the output was lost.
import cli
import io
import ./drawing
import ./evaluate { evaluate }

// Runs a folding script, and shows where and which way up each page prints. With no SCRIPT, or
// with -, it reads standard input.
data Options { script: cli.FileOrDash? }

Options is cli.Cli { script as "SCRIPT" }

fn main() -> u8 {
  options = cli.read<Options>("impose") catch e { return cli.report(e) }
  file = options.script?.file()
  input = io.reader_or_stdin(file?.path()).read_all() catch e { return io.report(2, "impose: {e}") }

  // Only a comment can hold anything but ASCII, so its encoding doesn't matter.
  text = input.utf8_lossy()
  source = text.lines()
  layouts = evaluate(source) catch refusal {
    for problem in refusal.problems {
      io.print_error(problem.describe(file?.text() else "<stdin>", source))
    }

    return io.report(1, "impose: the layout is withheld")
  }

  io.with_stdout(add => add(drawing.draw(layouts))) catch e {
    return io.report(3, "impose: the output is incomplete: {e}")
  }

  0
}

// impose [SCRIPT]
//
// Runs a folding script and draws its sheets. Exits with 1 if the script is refused, with 2 if it
// can't be read, and with 3 if the output was lost.
import cli
import io
import ./drawing
import ./evaluate { evaluate }
import ./script { decode }

// Runs a folding script, and shows where and which way up each page prints. With no SCRIPT, or
// with -, it reads standard input.
data Options { script: cli.FileOrDash? }

Options is cli.Cli { script as "SCRIPT" }

fn main() -> u8 {
  // The script that's run is the one that was read, and only its layouts are drawn.
  claim before evaluate(source) {
    any io.Reader.read_all(_) returned input { source == decode(input).lines() }
  }

  claim before drawing.draw(drawn) { last evaluate returned layouts and identical(drawn, layouts) }

  // No script is passed over, and the layouts of an accepted one are printed if they can be.
  claim evaluate called
    or cli.read failed _
    or (result == 2 and (io.reader_or_stdin failed _ or io.Reader.read_all failed _))
  claim if evaluate returned _ {
    result == if io.with_stdout failed _ { 3 } else { 0 }
  }

  // Nothing is printed for a refused script, and an accepted one gets just its drawing.
  claim never uses Stdout except [cli.read, cli.report, io.with_stdout]
  claim before io.with_stdout(_) { evaluate returned _ }
  claim if evaluate failed _ { result == 1 }
  claim if result == 0 {
    not evaluate called or any drawing.draw(_) returned drawn { io.printed() == drawn.bytes }
  }

  options = cli.read<Options>("impose") catch e { return cli.report(e) }
  file = options.script?.file()
  input = io.reader_or_stdin(file?.path()).read_all() catch e { return io.report(2, "impose: {e}") }

  text = decode(input)
  source = text.lines()
  layouts = evaluate(source) catch refusal {
    for problem in refusal.problems {
      io.print_error(problem.describe(file?.text() else "<stdin>", source))
    }

    return io.report(1, "impose: the layout is withheld")
  }

  io.with_stdout(add => add(drawing.draw(layouts))) catch e {
    return io.report(3, "impose: the output is incomplete: {e}")
  }

  0
}

// dominocart [DRAWING]
//
// Exits with 0 for a flawless show, 1 for one with a flaw that the report names, 2 for a drawing
// that can't be read or used, and 3 if output was lost.
import cli
import io
import system
import ./drawing
import ./report
import ./show

// Lays a drawing of domino runs with a simulated cart, topples it, and checks its finales.
data Options { file: cli.File? }

Options is cli.Cli { file as "DRAWING" }

fn main() -> u8 {
  options = cli.read<Options>("dominocart") catch e { return cli.report(e) }
  input = io.reader_or_stdin(options.file?.path()).read_all() catch e { return stop(2, "{e}") }
  text = input.utf8() else return stop(2, "the drawing isn't UTF-8 text")
  shown = show.perform(drawing.parse(text)) catch e { return stop(2, e.message) }
  io.write_stdout(report.write(shown)) catch e { return stop(3, "output was lost: {e}") }
  if shown.is_flawless() { 0 } else { 1 }
}

fn stop(exit_code: u8, message: Str) -> u8 {
  io.report(exit_code, "dominocart: {system.unquoted_line(message)}")
}

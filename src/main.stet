// dominocart [DRAWING]
//
// Exits with 0 for a flawless show, 1 for one with a flaw that the report names, 2 for a drawing
// that can't be read or used, and 3 if output was lost.
import cli
import io
import system
import ./drawing
import ./frames { each_frame }
import ./report
import ./show { Show }
import ./text_picture

// Lays a drawing of domino runs with a simulated cart, topples it, and checks its finales.
data Options {
  file: cli.File?,
  frames: u16 = 2,         // draw N frames of the laying, and N of the toppling
  size: PictureSize = 72,  // draw the floor's longer side N characters wide
}

type PictureSize = u16 where it >= 1

Options is cli.Cli { file as "DRAWING" }

fn main() -> u8 {
  options = cli.read<Options>("dominocart") catch e { return cli.report(e) }
  input = io.reader_or_stdin(options.file?.path()).read_all() catch e { return stop(2, "{e}") }
  text = input.utf8() else return stop(2, "the drawing isn't UTF-8 text")
  shown = show.perform(drawing.parse(text)) catch e { return stop(2, e.message) }
  present(shown, options) catch e { return stop(3, "output was lost: {e}") }
  if shown.is_flawless() { 0 } else { 1 }
}

fn present(shown: Show, options: Options) {
  each_frame(shown, options.frames, frame => {
    io.write_stdout(text_picture.draw(shown, frame, options.size))
  })

  io.write_stdout(report.write(shown))
}

fn stop(exit_code: u8, message: Str) -> u8 {
  io.report(exit_code, "dominocart: {system.unquoted_line(message)}")
}

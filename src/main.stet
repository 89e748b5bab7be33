// dominocart [DRAWING]
//
// Exits with 0 for a flawless show, 1 for one with a flaw that the report names, 2 for a drawing
// that can't be read or used, and 3 if output was lost.
import cli
import io
import system
import ./drawing { Drawing }
import ./frames { each_frame }
import ./report
import ./show { Show }
import ./svg_picture
import ./text_picture

// Lays a drawing of domino runs with a simulated cart, topples it, and checks its finales.
data Options {
  file: cli.File?,
  frames: u16 = 2,         // draw N frames of the laying, and N of the toppling
  size: PictureSize = 72,  // draw the floor's longer side N characters wide
  svg: cli.File?,          // save the frames as pictures in this folder, and don't print them
}

type PictureSize = u16 where it >= 1

Options is cli.Cli { file as "DRAWING", svg as "--svg FOLDER" }

fn main() -> u8 {
  options = cli.read<Options>("dominocart") catch e { return cli.report(e) }
  input = io.reader_or_stdin(options.file?.path()).read_all() catch e { return stop(2, "{e}") }
  shown = show.perform(read_drawing(input)) catch e { return stop(2, e.message) }
  present(shown, options) catch e { return stop(3, "output was lost: {e}") }
  if shown.is_flawless() { 0 } else { 1 }
}

// This takes the text, so that it's freed before the show.
fn read_drawing(take input: List<u8>) -> Drawing {
  drawing.parse(input.utf8() else fail drawing.mistake("the drawing isn't UTF-8 text"))
}

fn present(shown: Show, options: Options) {
  if options.svg is some(folder) {
    save_frames(shown, options.frames, folder.path())
  } else {
    each_frame(shown, options.frames, frame => {
      io.write_stdout(text_picture.draw(shown, frame, options.size))
    })
  }

  for piece in report.write(shown) { io.write_stdout(piece) }
}

fn save_frames(shown: Show, count: Int, folder: Path) {
  io.make_folders(folder)
  var number = 0
  each_frame(shown, count, frame => {
    number += 1
    io.save(
      "{folder}/frame-{number.zero_pad(4)}.svg",
      svg_picture.draw(shown, frame),
      durable: false,
    )
  })
}

fn stop(exit_code: u8, message: Str) -> u8 {
  io.report(exit_code, "dominocart: {system.unquoted_line(message)}")
}

// This folder holds the plain, slow version of the program, which the tests compare the tuned one
// with. The two share no code. To change what the program does, change both.
import ./drawing
import ./frames { each_frame }
import ./report
import ./show
import ./svg_picture
import ./text_picture

// Returns all that a drawing leads to: its frames in both forms, its report and its verdict.
pub fn output(text: Str, frame_count: Int, size: Int) -> Text {
  shown = show.perform(drawing.parse(text)) catch e { return e.message }
  var all = ""
  each_frame(shown, frame_count, frame => all.add(text_picture.draw(shown, frame, size)))
  each_frame(shown, frame_count, frame => all.add(svg_picture.draw(shown, frame)))
  "{all}{report.write(shown)}{shown.is_flawless()}"
}

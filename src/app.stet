// The state of the interface, and what each command does to it. There are no ports here.
import ./editor { Editor, Motion }
import ./layout { Format, Row }

pub type Command =
  | move(Motion, is_selecting: Bool)
  | go_to_doubt(is_forward: Bool)
  | select_word
  | select_all
  | toggle_dividers

pub data App {
  title: Text,
  editor: Editor,
  format: Format = Format { width: 79, shows_dividers: true },
  // How many rows of text the screen has room for, and a gap in the first of them.
  height: Size = 20,
  top: Size = 0,
  // What the last command has to say.
  notice: Text = "",
}

pub fn App.run(edit self, command: Command) {
  @notice.clear()
  match command {
    :move(how, is_selecting) => @editor.move(how, is_selecting)
    :go_to_doubt(is_forward) => if not @editor.go_to_doubt(is_forward) {
      @notice = "There are no rival readings or unknown words."
    }
    :select_word => @editor.select_word()
    :select_all => @editor.select_all()
    :toggle_dividers => @format.shows_dividers = not @format.shows_dividers
  }
}

// Scrolls as little as it takes to show the caret in an area of this size, and returns its rows.
pub fn App.fit(edit self, columns: Size, height: Size) -> List<Row> {
  (@format.width, @height) = (max(columns - 1, 0), max(height, 1))
  (source, caret) = (@editor.passage, @editor.caret)
  var rows = layout.rows_from(source, @editor.words.value, @format, min(@top, caret), @height)
  if not rows.any(row => row.any(cell => cell.at == caret)) {
    rows = layout.rows_up_to(source, @editor.words.value, @format, caret, @height)
  }

  @top = rows[0][0].at
  rows
}

// What the screen shows: a title, the text, a line about the word at the caret, and the main keys.
import extra/term_ui as ui
import extra/tui { Frame, Run, Style }
import ./app { App, Dialog, Save }
import ./editor { Editor }
import ./keys
import ./layout { Cell, Divider }
import ./matching { Word }
import ./reading

// Shading is italic too, so that it shows without color.
const shaded = Style { color: :black, background: :numbered(222), italic: true }
const by_hand = Style { color: :cyan, bold: true }
const named = Style { color: :magenta }
const muted = Style { dim: true }

pub fn show(edit state: App) {
  ui.label(" {state.title}" + if state.is_saved() { "" } else { " (unsaved)" }, style: Style {
    reverse: true,
  })

  ui.row(
    height: :fill,
    padding: (1, 0),
    () => ui.canvas((edit frame) => draw_text(edit frame, edit state)),
  )
  ui.separator()
  ui.styled_text(status(state), wraps: false)
  ui.styled_text(key_hints(keys.hints), wraps: false)

  ui.on_event(event => {
    state.run(keys.command_for(event, state) else return false)
    true
  })

  if state.dialog is some(open) { show_dialog(edit state, open) }
}

// The answers are buttons, since a Thai keyboard has no Y or N.
fn show_dialog(edit state: App, open: Dialog) {
  match open {
    :help => ui.dialog("help", "Keys (^ is Ctrl)", width: :fixed(76), () => {
      help_text()
      close(edit state, "Close")
    })
    :unsaved => ui.dialog("unsaved", "Save your changes first?", () => ui.row(gap: 1, () => {
      if answer(edit state, "Save") { state.request = :save(Save { then_quits: true }) }
      if answer(edit state, "Discard") { state.has_quit = true }
      close(edit state, "Cancel")
    }))
    :overwrite(how) => ui.dialog(
      "overwrite",
      "Another program has changed the draft",
      () => ui.row(gap: 1, () => {
        close(edit state, "Cancel")
        if answer(edit state, "Overwrite") {
          state.request = :save(Save { ..how, overwrites: true })
        }
      }),
    )
  }
}

fn help_text() {
  for (key, action) in keys.help {
    ui.styled_text([
      Run { text: key.pad_end(16), style: Style { bold: true } },
      Run { text: action },
    ])
  }

  ui.separator()
  for (sample, style, meaning) in [
    ("·", muted, "a boundary that the editor found"),
    ("| and bold", by_hand, "your own splits and joins"),
    ("magenta", named, "a name from your list, which stays on one line"),
    ("shaded", shaded, "has a rival reading; split where the right one does"),
    ("underlined", Style { underline: true }, "isn't in your list"),
  ] {
    ui.styled_text([
      Run { text: sample, style },
      Run { text: " ".repeat(16 - sample.char_count()) + meaning },
    ])
  }
}

fn answer(edit state: App, title: Str) -> Bool {
  is_chosen = ui.button(title, title)
  if is_chosen { state.dialog = none }
  is_chosen
}

// Ctrl-C would otherwise end the program.
fn close(edit state: App, title: Str) {
  if ui.button(title, title) or ui.is_pressed(:escape) or ui.is_pressed(:char('c'), mods: :ctrl) {
    state.dialog = none
  }
}

fn draw_text(edit frame: Frame, edit state: App) {
  ((from, to), caret) = (state.editor.selection(), state.editor.shown_caret())
  for y, row in state.fit(frame.columns, frame.rows) {
    for cell in row {
      is_selected = from <= cell.at < to
      style = Style { ..style_of(cell), reverse: is_selected }
      frame.put(cell.column, y, if cell.width == 0 { " " } else { cell.shown }, style)
      if cell.divider_after is some(divider) {
        is_contested = cell.word is some(word) and word.is_end_contested
        frame.append(divider_text(divider), Style {
          ..divider_style(divider, is_contested),
          reverse: is_selected,
        })
      }

      if cell.at == caret { frame.cursor = (cell.column, y) }
    }
  }
}

fn style_of(cell: Cell) -> Style {
  word = cell.word else return Style {}
  style = if word.is_doubtful() {
    shaded
  } else if cell.in_name is not :outside {
    Style { ..named, bold: cell.is_joined }
  } else if cell.is_joined {
    by_hand
  } else {
    Style {}
  }

  Style { ..style, underline: word.kind is :unknown }
}

table divider_text(divider: Divider) -> Str {
  :found   => "·"
  :by_hand => "|"
}

table divider_style(divider: Divider, is_contested: Bool) -> Style {
  :by_hand | _     => by_hand
  :found   | true  => shaded
  :found   | false => muted
}

fn status(state: App) -> List<Run> {
  if not state.notice.is_empty() {
    return [Run { text: " {state.notice}", style: Style { bold: true } }]
  }

  spot = state.editor.spot_at_caret()
  if spot.name is some(name) and not (spot.word is some(part) and part.is_doubtful()) {
    return [
      Run { text: " {name}", style: named },
      Run { text: " is a name in your list.", style: muted },
    ]
  }

  word = spot.word else return [Run { text: " " }]
  text = state.editor.passage.text(word.from, word.to)
  if word.is_doubtful() {
    return [
      Run { text: " {text} has a rival reading: " },
      Run { text: rival_text(state.editor, word), style: shaded },
    ]
  }

  about = match word.kind {
    :listed => " {text} is in your list."
    :unknown => " {text} isn't in your list."
    :foreign | :separator => " "
  }

  [Run { text: about, style: muted }]
}

fn rival_text(current: Editor, word: Word) -> Text {
  (start, end) = current.passage.paragraph_at(word.from)
  paragraph = current.passage.slice(start, end)
  rival = reading.rival(paragraph, current.list.value, word.moved_by(-start))
  rival.map(other => paragraph.text(other.from, other.to)).join(divider_text(:found))
}

fn key_hints(hints: [(Str, Str)]) -> List<Run> {
  var runs = List<Run>()
  for (key, action) in hints {
    runs.push(Run { text: " {key}", style: Style { bold: true } })
    runs.push(Run { text: " {action} ", style: muted })
  }

  runs
}

// thai-editor DRAFT --words LIST
//
// Edits Thai text, and finds the words in it.
import cli
import io
import screen_io { ScreenIo }
import terminal
import extra/term_ui as ui
import ./app { App }
import ./editor { Editor }
import ./passage { Passage }
import ./view
import ./word_list { WordList }

// Edits the Thai text in DRAFT, and finds the words in it.
data Options {
  draft: cli.File,
  words: cli.File,  // your word list, with a word on each line
}

Options is cli.Cli { draft as "DRAFT", words as "--words LIST" }

// How long the program has to finish after a signal such as SIGTERM.
const time_to_stop = 5s

fn read_if_there(path: Path) -> Text? {
  io.read_text(path) catch io.Error { reason: :missing, .. } { none }
}

fn open(options: Options) -> App {
  draft = read_if_there(options.draft.path()) else ""
  words = read_if_there(options.words.path()) else ""
  App {
    title: options.draft.text(),
    editor: Editor.new(Passage.from_draft(draft.trim_prefix("\u{feff}")), WordList.parse(words)),
    line_ending: if draft.contains("\r\n") { "\r\n" } else { "\n" },
  }
}

// Takes over the terminal, runs the view until it ends, and then puts the terminal back.
fn run_on_screen(edit app: App) -> ui.Ending {
  (ending, received) = terminal.full_screen(time_to_stop, screen => with ScreenIo = screen.io() {
    ui.run(
      edit app,
      ui.Options { uses_mouse: false },
      (edit draft, edit provider) => with ui.View = edit provider { view.show(edit draft) },
    )
  })

  // If a signal stopped the program, it exits by that signal once main has returned.
  if received is some(signal) { Signals.exit_with_signal(signal) }
  ending
}

fn main() -> u8 {
  options = cli.read<Options>("thai-editor") catch e { return cli.report(e) }
  var app = open(options) catch e { return io.report(1, "thai-editor: {e}") }
  ending = run_on_screen(edit app) catch e {
    return io.report(1, "thai-editor: can't use the terminal: {e}")
  }

  match ending {
    :quit => 0
    :interrupted => 130  // as a shell reports Ctrl-C
  }
}

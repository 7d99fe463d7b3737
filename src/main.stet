// thai-editor DRAFT
//
// Edits Thai text, and finds the words in it.
import cli
import io
import screen_io { ScreenIo }
import terminal
import extra/term_ui as ui
import ./app { App }
import ./passage { Passage }
import ./view

// Edits the Thai text in DRAFT, and finds the words in it.
data Options { draft: cli.File }

Options is cli.Cli { draft as "DRAFT" }

// How long the program has to finish after a signal such as SIGTERM.
const time_to_stop = 5s

fn read_if_there(path: Path) -> Text? {
  io.read_text(path) catch io.Error { reason: :missing, .. } { none }
}

// Takes over the terminal, runs the view until it ends, and then puts the terminal back.
fn run_on_screen(edit app: App) -> ui.Ending {
  (ending, received) = terminal.full_screen(time_to_stop, screen => with ScreenIo = screen.io() {
    ui.run(edit app, (edit draft, edit provider) => with ui.View = edit provider {
      view.show(edit draft)
    })
  })

  // If a signal stopped the program, it exits by that signal once main has returned.
  if received is some(signal) { Signals.exit_with_signal(signal) }
  ending
}

fn main() -> u8 {
  options = cli.read<Options>("thai-editor") catch e { return cli.report(e) }
  draft = read_if_there(options.draft.path()) catch e { return io.report(1, "thai-editor: {e}") }
  var app = App { title: options.draft.text(), passage: Passage.from_draft(draft else "") }
  ending = run_on_screen(edit app) catch e {
    return io.report(1, "thai-editor: can't use the terminal: {e}")
  }

  match ending {
    :quit => 0
    :interrupted => 130  // as a shell reports Ctrl-C
  }
}

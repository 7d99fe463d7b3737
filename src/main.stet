// thai-editor DRAFT --words LIST --export FILE [--page FILE]
//
// Edits Thai text, and finds the words in it.
import cli
import io
import screen_io { ScreenIo }
import tasks
import terminal
import extra/term_ui as ui
import ./app { App }
import ./files { Files }
import ./view

// Edits the Thai text in DRAFT, and finds the words in it.
data Options {
  draft: cli.File,
  words: cli.File,   // your word list, with a word or a name on each line
  export: cli.File,  // where Ctrl-E writes the text with its break marks
  page: cli.File?,   // where Ctrl-E also writes it as HTML, with each name kept on one line
}

Options is cli.Cli {
  draft as "DRAFT", words as "--words LIST", export as "--export FILE", page as "--page FILE"
}

// A signal would end the program after this long, with nothing rescued. One key in a huge
// paragraph, or a terminal that isn't reading, can outlast any limit, so there's none.
const time_to_stop = Duration.from_ms(Int.max_value())

// The screen's library works through all the keys that it has read without looking for a signal,
// and a terminal can close without sending one.
fn should_stop() -> Bool { not tasks.yield_now() or not Terminal.is_terminal(:output) }

// Takes over the terminal, runs the view until she quits or it's stopped, and then puts the
// terminal back.
fn run_on_screen(edit app: App, paths: Files) {
  (_, received) = terminal.full_screen(time_to_stop, screen => with ScreenIo = screen.io() {
    ui.run(
      edit app,
      ui.Options { uses_mouse: false },
      (edit state, edit provider) => with ui.View = edit provider {
        if should_stop() { return ui.quit() }
        view.show(edit state)
        paths.serve(edit state)
        if state.has_quit { ui.quit() }
      },
    )
  })

  // If a signal stopped the program, it exits by that signal once main has returned.
  if received is some(signal) { Signals.exit_with_signal(signal) }
}

fn main() -> u8 {
  options = cli.read<Options>("thai-editor") catch e { return cli.report(e) }
  paths = Files {
    draft: options.draft.path(),
    list: options.words.path(),
    export: options.export.path(),
    page: options.page?.path(),
  }

  var app = paths.open(options.draft.text()) catch e { return io.report(1, "thai-editor: {e}") }
  run_on_screen(edit app, paths) catch e {
    paths.rescue(edit app)
    return io.report(1, "thai-editor: can't use the terminal: {e}")
  }

  if app.has_quit { return 0 }
  paths.rescue(edit app)
  130  // as a shell reports an interruption
}

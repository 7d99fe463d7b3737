// What the screen shows.
import extra/term_ui as ui
import ./app { App }

pub fn show(edit app: App) {
  ui.panel(app.title, height: :fill, () => ui.text(app.passage.text(0, app.passage.size())))
  if ui.is_pressed(:char('q'), mods: :ctrl, help: "quit") { ui.quit() }
  ui.key_help()
}

// The tests in this folder run the real main on a simulated machine, with a terminal and a disk.
import extra/tui
import server/scenarios { HostProcess, becomes_true, read_file, start_command, write_file }
import ../key
import ../lists { sample_file }
import ../main
import ../notation { marked, page_notation, unmarked }

pub const arguments = "draft.txt --words words.txt --export out.txt"
pub const with_page = "{arguments} --page page.html"

pub const short_list = "# beaches\nหาด\nป่า\nตอง\n"

pub fn on_machine(scene: fn()) { scenarios.run(main.main, autostart: false, scene) }

pub fn screen(process: HostProcess) -> Text {
  var pane = tui.Pane.new(80, 24, 0)
  _ = pane.push(process.terminal_output().bytes)
  pane.frame(0).text()
}

// Types the keys, and waits for the screen to show the text.
pub fn press_until(process: HostProcess, keys: Str, expected: Str) {
  process.type_text(keys)
  expect becomes_true(5s, () => screen(process).contains(expected))
}

// Starts an editor on the files that are there, and waits for its screen.
pub fn start_editor(command_line: Str) -> HostProcess {
  process = start_command(command_line, has_terminal: true)
  press_until(process, "", "^Q quit")
  process
}

// The same, once it has written this draft and list.
pub fn start_on(
  notation: Str,
  list: Str = short_list,
  command_line: Str = arguments,
) -> HostProcess {
  write_file("draft.txt", marked(notation))
  write_file("words.txt", list)
  start_editor(command_line)
}

pub fn start_on_sample(notation: Str, names: [Text] = []) -> HostProcess {
  start_on(notation, sample_file(names), with_page)
}

pub fn expect_quit(process: HostProcess, keys: Str) {
  process.type_text(keys)
  expect process.wait_for_exit(5s) == 0
}

// Types the keys, saves, and returns the page, which has to be the same in another editor that then
// opens the draft.
pub fn page_after(process: HostProcess, keys: Str) -> Text {
  press_until(process, keys + key.save, "Saved.")
  press_until(process, key.export, "Exported")
  page = read_file("page.html") else panic("there's no page")
  write_file("page.html", "stale")
  expect_quit(start_editor(with_page), key.export + key.quit)
  expect read_file("page.html") == page
  page_notation(page)
}

// Types the keys, exports and saves, and returns the export.
pub fn export_after(process: HostProcess, keys: Str) -> Text {
  press_until(process, keys + key.export, "Exported")
  expect_quit(process, key.save + key.quit)
  unmarked(read_file("out.txt") else panic("there's no export"))
}

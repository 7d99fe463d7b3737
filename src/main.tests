// These tests run the real main on a simulated machine, with a terminal and a disk.
import extra/tui
import server/scenarios { HostProcess, becomes_true, run_command, start_command, write_file }

const arguments = "draft.txt --words words.txt"
const quit = "\x11"

fn screen(process: HostProcess) -> Text {
  var pane = tui.Pane.new(80, 24, 0)
  _ = pane.push(process.terminal_output().bytes)
  pane.frame(0).text()
}

// Types the keys, and waits for the screen to show the text.
fn press(process: HostProcess, keys: Str, expected: Str) {
  process.type_text(keys)
  expect becomes_true(5s, () => screen(process).contains(expected))
}

test "a draft is shown until Ctrl-Q" with scenarios {
  scenarios.run(main, autostart: false, () => {
    write_file("draft.txt", "ห้องพัก")
    write_file("words.txt", "ห้อง\nพัก\n")
    process = start_command(arguments, has_terminal: true)
    press(process, "", "ห้อง·พัก")
    process.type_text(quit)
    expect process.wait_for_exit(5s) == 0
  })
}

test "a draft that isn't UTF-8 is refused" with scenarios {
  scenarios.run(main, autostart: false, () => {
    write_file("draft.txt", [0xe2, 0xc3, 0xa7])
    ended = run_command(arguments, has_terminal: true)
    expect ended.exit_code == 1
  })
}

test "it says so if there's no terminal" with scenarios {
  scenarios.run(main, autostart: false, () => {
    ended = run_command(arguments)
    expect ended.exit_code == 1 and ended.stderr.contains("can't use the terminal")
  })
}

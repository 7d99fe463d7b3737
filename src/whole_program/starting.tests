// Starting the editor, and what it refuses to start on.
import server/scenarios { read_file, run_command, start_command, write_file }
import ../key
import ../notation { marked }
import ./machine { arguments, expect_quit, on_machine, press_until, start_editor }

test "a draft is shown until Ctrl-Q" with scenarios {
  on_machine(() => {
    write_file("draft.txt", "ห้องพัก")
    write_file("words.txt", "ห้อง\nพัก\n")
    process = start_command(arguments, has_terminal: true)
    press_until(process, "", "ห้อง·พัก")
    process.type_text(key.quit)
    expect process.wait_for_exit(5s) == 0
  })
}

test "a draft that isn't UTF-8 is refused" with scenarios {
  on_machine(() => {
    write_file("draft.txt", [0xe2, 0xc3, 0xa7])
    ended = run_command(arguments, has_terminal: true)
    expect ended.exit_code == 1
  })
}

test "it says so if there's no terminal" with scenarios {
  on_machine(() => {
    ended = run_command(arguments)
    expect ended.exit_code == 1 and ended.stderr.contains("can't use the terminal")
  })
}

test "one file is refused for two jobs even if it doesn't exist yet" with scenarios {
  on_machine(() => {
    process = start_command(
      each(
        "a.txt --words b.txt --export b.txt",
        "a.txt --words b.txt --export ./a.txt",
        "a.txt --words a.txt --export b.txt",
      ),
      has_terminal: true,
    )

    expect process.wait_for_exit(5s) == 1
  })
}

test "a draft and a list that don't exist start empty, and a save makes them" with scenarios {
  on_machine(() => {
    process = start_editor(arguments)
    press_until(process, "", "That word list doesn't exist yet, so it starts empty.")
    press_until(process, key.undo, "There's nothing to undo.")
    press_until(process, key.redo, "There's nothing to redo.")
    press_until(process, key.paste, "Nothing has been copied.")
    expect_quit(process, "กะรน" + key.f4 + key.save + key.quit)
    expect read_file("draft.txt") == marked("|ก+ะ+ร+น|")
      and read_file("words.txt") == "กะรน\tname\n"
  })
}

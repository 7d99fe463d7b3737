// Quitting with unsaved work, and the rescue.
import server/scenarios { read_file, write_file }
import ../key
import ../lists { sample_file }
import ../notation { marked }
import ./machine { expect_quit, on_machine, press_until, short_list, start_on, start_on_sample }

test "quitting asks about unsaved work" with scenarios {
  on_machine(() => {
    process = start_on("หาด")
    press_until(process, "a" + key.quit, "Save your changes first?")
    press_until(process, key.ctrl_c + "b", "ab·หาด")
    expect_quit(process, key.quit + key.right + "\r")
    expect read_file("draft.txt") == "หาด"
  })
}

test "unsaved work is rescued if the terminal closes or the editor is stopped" with scenarios {
  on_machine(() => {
    write_file("rescued-draft-1.txt", "earlier")
    process = start_on("ป่าตอง")
    press_until(process, key.word_right + key.join, "Joined.")
    process.signal(each(:hup, :term))
    expect process.wait_for_exit(10s) is not none
    expect read_file("rescued-draft-2.txt") == marked("ป่+า+ต+อ+ง")
    expect read_file("rescued-draft-1.txt") == "earlier" and read_file("draft.txt") == "ป่าตอง"
    expect read_file("words.txt") == short_list + "ป่าตอง\tname\n"
  })
}

test "a name with a space is rescued" with scenarios {
  on_machine(() => {
    process = start_on_sample("Sri Panwa")
    press_until(
      process,
      key.select_word_right + key.select_word_right + key.name,
      "Added Sri Panwa",
    )
    process.signal(:hup)
    expect process.wait_for_exit(10s) is not none
    expect read_file("words.txt") == sample_file(["Sri Panwa"])
  })
}

test "a rescue saves what Ctrl-D dropped, and copies no draft that's unchanged" with scenarios {
  on_machine(() => {
    process = start_on_sample("ห้องพัก")
    press_until(process, key.drop, "Removed ห้องพัก from your list.")
    process.signal(:term)
    expect process.wait_for_exit(10s) is not none
    expect read_file("words.txt") == sample_file().replace("\nห้องพัก\n", "\n")
    expect read_file("rescued-draft-1.txt") is none
  })
}

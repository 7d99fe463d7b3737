// Saving the draft and the list, and opening them again.
import server/scenarios {
  main_host, power_loss, read_file, remove_file, set_disk_fault, write_file,
}
import ../key
import ../lists { sample_file }
import ../notation { marked }
import ./machine {
  arguments, expect_quit, on_machine, press_until, screen, short_list, start_editor, start_on,
  start_on_sample,
}

test "a split is still there when the draft is opened again" with scenarios {
  on_machine(() => {
    expect_quit(start_on("หาดป่า"), key.word_right + key.split + key.save + key.quit)
    again = start_editor(arguments)
    press_until(again, "", "หาด|ป่า")
    expect_quit(again, key.quit)
  })
}

test "an edited name is exported the same once it's opened again, and isn't learned"
    with scenarios {
  on_machine(() => {
    first = start_on("หาดป่+า+ต+อ+งหาด")
    expect_quit(
      first,
      key.word_right
        + key.right
        + key.right
        + "หาด"
        + key.word_right
        + key.backspace
        + key.save
        + key.quit,
    )
    expect read_file("draft.txt") == marked("หาดป่+า+ห+า+ด+ต+อหาด")

    expect_quit(start_editor(arguments), key.export + key.quit)
    expect read_file("out.txt") == marked("หาด|ป่าหาดตอ|หาด")
      and read_file("words.txt") == short_list
  })
}

test "a name that's undone after a save leaves the list at the next one" with scenarios {
  on_machine(() => {
    expect_quit(
      start_on("ป่าตอง"),
      key.word_right + key.join + key.save + key.undo + key.save + key.quit,
    )
    expect read_file("words.txt") == short_list and read_file("draft.txt") == "ป่าตอง"
  })
}

test "a draft from Windows keeps its line endings" with scenarios {
  on_machine(() => {
    expect_quit(start_on("\u{feff}หาด\r\n"), "a\r" + key.save + key.quit)
    expect read_file("draft.txt") == "a\r\nหาด\r\n"
  })
}

test "a U+FEFF that's pasted at the start of the text is there when it's opened again"
    with scenarios {
  on_machine(() => {
    expect_quit(start_on("หาด"), key.pasted("\u{feff}") + key.save + key.quit)
    expect_quit(start_editor(arguments), key.export + key.quit)
    expect read_file("out.txt") == "\u{feff}หาด"
  })
}

test "if a save fails, the editor says so and stays open" with scenarios {
  on_machine(() => {
    process = start_on("หาด")
    set_disk_fault(:full)
    press_until(process, "a" + key.quit + "\r", "Not saved")
    press_until(process, key.export, "Not exported")
    expect read_file("draft.txt") == "หาด"
    set_disk_fault(:ok)
    expect_quit(process, key.quit + "\r")
    expect read_file("draft.txt") == "aหาด"
  })
}

test "if only the list can't be saved, the editor stays open, and the next save adds the name"
    with scenarios {
  on_machine(() => {
    process = start_on_sample("ไปหาด")
    press_until(process, key.end + key.name, "Added หาด")
    remove_file("words.txt")
    main_host().edit_disk(disk => disk.folders["words.txt"] = true)
    press_until(process, key.quit + "\r", " The draft is saved, but your list isn't")
    expect read_file("draft.txt") == marked("ไป|ห+า+ด|") and screen(process).contains("(unsaved)")

    main_host().edit_disk(disk => _ = disk.folders.swap_remove("words.txt"))
    write_file("words.txt", sample_file())
    expect_quit(process, key.save + key.quit)
    expect read_file("words.txt") == sample_file(["หาด"])
  })
}

test "a failing disk or a power cut during a save leaves each file old or new, and a quit means saved"
    with scenarios {
  on_machine(() => {
    process = start_on("ป่าตอง")
    press_until(process, key.word_right + key.join, "Joined.")
    var exit_code: Int? = none
    simulate(() => {
      process.type_text(key.quit + "\r")
      exit_code = process.wait_for_exit(30s)
    })

    power_loss()
    (draft, words) = (read_file("draft.txt"), read_file("words.txt"))
    (is_draft_new, is_list_new) =
      (draft == marked("ป่+า+ต+อ+ง"), words == short_list + "ป่าตอง\tname\n")
    expect is_draft_new or draft == "ป่าตอง"
    expect is_list_new or words == short_list
    if exit_code == 0 { expect is_draft_new and is_list_new }
  })
}

test "a draft that another program changed is only overwritten on request" with scenarios {
  on_machine(() => {
    process = start_on("หาด")
    write_file("draft.txt", "theirs")
    press_until(process, "a" + key.save, "Another program has changed")
    press_until(process, "\rb", "ab·หาด")
    expect read_file("draft.txt") == "theirs"
    expect_quit(process, key.save + key.right + "\r" + key.quit)
    expect read_file("draft.txt") == "abหาด"
  })
}

test "two editors that save at once both add to the list" with scenarios {
  on_machine(() => {
    write_file("other.txt", "หาดป่า")
    editors = [start_on("ป่าตอง"), start_editor("other.txt --words words.txt --export out.txt")]
    for process in editors {
      process.type_text(key.word_right + key.join + key.save + key.quit)
    }

    for process in editors { expect process.wait_for_exit(5s) == 0 }
    saved = read_file("words.txt")
    expect saved == short_list + "ป่าตอง\tname\nหาดป่า\tname\n"
      or saved == short_list + "หาดป่า\tname\nป่าตอง\tname\n"
  })
}

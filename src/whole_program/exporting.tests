// Writing the export and the page.
import file_details
import server/scenarios { main_host, read_file, run_command, set_disk_fault, write_file }
import ../key
import ./machine {
  arguments, expect_quit, on_machine, press_until, short_list, start_editor, with_page,
}

test "Ctrl-E writes the page too, which is empty for an empty draft" with scenarios {
  on_machine(() => {
    process = start_editor(with_page)
    press_until(process, key.export, "Exported to out.txt and page.html.")
    expect read_file("page.html") == "" and read_file("out.txt") == ""
    expect_quit(process, key.quit)
  })
}

test "the export never replaces the draft or the list" with scenarios {
  on_machine(() => {
    write_file("words.txt", short_list)
    refused = run_command("a.txt --words words.txt --export words.txt", has_terminal: true)
    expect refused.exit_code == 1 and read_file("words.txt") == short_list

    process = start_editor("a.txt --words words.txt --export out.txt")
    main_host().edit_disk(disk => with Fs, Disk, FileInfo, FileControl = edit disk {
      file_details.make_symlink("a.txt", "out.txt") catch e { panic("{e}") }
    })

    press_until(process, "หาดป่า" + key.save + key.export, "Not exported")
    expect read_file("a.txt") == "หาดป่า"
    expect_quit(process, key.quit)
  })
}

test "the page is never the draft, the list or the export" with scenarios {
  on_machine(() => {
    write_file("draft.txt", "หาด")
    write_file("words.txt", short_list)
    others: List<Path> = ["draft.txt", "./words.txt", "out.txt"]
    other = others[each(0..others.size)]
    refused = run_command("{arguments} --page {other.display()}", has_terminal: true)
    expect refused.exit_code == 1 and refused.stderr.contains("different files")

    process = start_editor(with_page)
    main_host().edit_disk(disk => with Fs, Disk, FileInfo, FileControl = edit disk {
      file_details.make_symlink(other, "page.html") catch e { panic("{e}") }
    })

    expect read_file("out.txt") is none
    press_until(process, key.export, "The page wasn't written, but the export was")
    expect read_file("draft.txt") == "หาด" and read_file("words.txt") == short_list
    expect read_file("out.txt") == "หาด"
    expect_quit(process, key.quit)
  })
}

test "if the page or the export can't be written, the other still is" with scenarios {
  on_machine(() => {
    write_file("draft.txt", "หาด")
    write_file("folder/kept.txt", "")
    first = start_editor("{arguments} --page folder")
    press_until(first, key.export, "The page wasn't written, but the export was")
    expect_quit(first, key.quit)
    expect read_file("out.txt") == "หาด"

    second = start_editor("draft.txt --words words.txt --export folder --page page.html")
    press_until(second, key.export, "The export wasn't written, but the page was")
    expect read_file("page.html") == `<p lang="th">หาด</p>`
    set_disk_fault(:full)
    press_until(second, key.export, "Neither the export nor the page was written")
    expect_quit(second, key.quit)
  })
}

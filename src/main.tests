// These tests run the real main on a simulated machine, with a terminal and a disk.
import file_details
import extra/tui
import server/scenarios {
  HostProcess, becomes_true, main_host, power_loss, read_file, run_command, set_disk_fault,
  start_command, write_file,
}
import ./key
import ./lists { sample_file }
import ./notation { marked, page_notation, unmarked }

const arguments = "draft.txt --words words.txt --export out.txt"

fn screen(process: HostProcess) -> Text {
  var pane = tui.Pane.new(80, 24, 0)
  _ = pane.push(process.terminal_output().bytes)
  pane.frame(0).text()
}

// Types the keys, and waits for the screen to show the text.
fn press(process: HostProcess, keys: Str, expected: Str) {
  process.type_text(keys)
  expect becomes_true(5s, () => screen(process).contains(expected))
}

test "a draft is shown until Ctrl-Q" with scenarios {
  scenarios.run(main, autostart: false, () => {
    write_file("draft.txt", "ห้องพัก")
    write_file("words.txt", "ห้อง\nพัก\n")
    process = start_command(arguments, has_terminal: true)
    press(process, "", "ห้อง·พัก")
    process.type_text(key.quit)
    expect process.wait_for_exit(5s) == 0
  })
}

test "a draft that isn't UTF-8 is refused" with scenarios {
  scenarios.run(main, autostart: false, () => {
    write_file("draft.txt", [0xe2, 0xc3, 0xa7])
    ended = run_command(arguments, has_terminal: true)
    expect ended.exit_code == 1
  })
}

test "it says so if there's no terminal" with scenarios {
  scenarios.run(main, autostart: false, () => {
    ended = run_command(arguments)
    expect ended.exit_code == 1 and ended.stderr.contains("can't use the terminal")
  })
}

const list = "# beaches\nหาด\nป่า\nตอง\n"

fn start_on(draft: Str) -> HostProcess {
  write_file("draft.txt", draft)
  write_file("words.txt", list)
  start_editor(arguments)
}

fn start_editor(words: Str) -> HostProcess {
  process = start_command(words, has_terminal: true)
  press(process, "", "^Q quit")
  process
}

fn expect_quit(process: HostProcess, keys: Str) {
  process.type_text(keys)
  expect process.wait_for_exit(5s) == 0
}

test "a corrected name is saved, exported, and found in the next draft" with scenarios {
  scenarios.run(main, autostart: false, () => {
    first = start_on("หาดป่าตอง")
    press(first, key.word_right + key.word_right + key.join, "(unsaved)")
    press(first, key.export, "Exported to out.txt")
    press(first, key.save, "Saved.")
    expect_quit(first, key.quit)
    expect read_file("draft.txt") == marked("หาดป่+า+ต+อ+ง")
    expect read_file("words.txt") == list + "ป่าตอง\tname\n"
    expect read_file("out.txt") == marked("หาด|ป่าตอง")

    second = start_editor("new.txt --words words.txt --export out.txt")
    press(second, "ป่าตองหาด", "ป่าตอง·หาด")
    expect_quit(second, key.quit + "\r")
    expect read_file("new.txt") == "ป่าตองหาด"
  })
}

test "a split is still there when the draft is opened again" with scenarios {
  scenarios.run(main, autostart: false, () => {
    expect_quit(start_on("หาดป่า"), key.word_right + key.split + key.save + key.quit)
    again = start_editor(arguments)
    press(again, "", "หาด|ป่า")
    expect_quit(again, key.quit)
  })
}

test "an edited name is exported the same once it's opened again, and isn't learned"
    with scenarios {
  scenarios.run(main, autostart: false, () => {
    first = start_on(marked("หาดป่+า+ต+อ+งหาด"))
    expect_quit(
      first,
      key.word_right
        + key.right
        + key.right
        + "หาด"
        + key.word_right
        + key.backspace
        + key.save
        + key.quit,
    )
    expect read_file("draft.txt") == marked("หาดป่+า+ห+า+ด+ต+อหาด")

    expect_quit(start_editor(arguments), key.export + key.quit)
    expect read_file("out.txt") == marked("หาด|ป่าหาดตอ|หาด") and read_file("words.txt") == list
  })
}

test "a name that's undone after a save leaves the list at the next one" with scenarios {
  scenarios.run(main, autostart: false, () => {
    expect_quit(
      start_on("ป่าตอง"),
      key.word_right + key.join + key.save + key.undo + key.save + key.quit,
    )
    expect read_file("words.txt") == list and read_file("draft.txt") == "ป่าตอง"
  })
}

test "a draft from Windows keeps its line endings" with scenarios {
  scenarios.run(main, autostart: false, () => {
    expect_quit(start_on("\u{feff}หาด\r\n"), "a\r" + key.save + key.quit)
    expect read_file("draft.txt") == "a\r\nหาด\r\n"
  })
}

test "a U+FEFF that's pasted at the start of the text is there when it's opened again"
    with scenarios {
  scenarios.run(main, autostart: false, () => {
    expect_quit(start_on("หาด"), key.pasted("\u{feff}") + key.save + key.quit)
    expect_quit(start_editor(arguments), key.export + key.quit)
    expect read_file("out.txt") == "\u{feff}หาด"
  })
}

test "quitting asks about unsaved work" with scenarios {
  scenarios.run(main, autostart: false, () => {
    process = start_on("หาด")
    press(process, "a" + key.quit, "Save your changes first?")
    press(process, key.ctrl_c + "b", "ab·หาด")
    expect_quit(process, key.quit + key.right + "\r")
    expect read_file("draft.txt") == "หาด"
  })
}

test "if a save fails, the editor says so and stays open" with scenarios {
  scenarios.run(main, autostart: false, () => {
    process = start_on("หาด")
    set_disk_fault(:full)
    press(process, "a" + key.quit + "\r", "Not saved")
    press(process, key.export, "Not exported")
    expect read_file("draft.txt") == "หาด"
    set_disk_fault(:ok)
    expect_quit(process, key.quit + "\r")
    expect read_file("draft.txt") == "aหาด"
  })
}

test "a failing disk or a power cut during a save leaves each file old or new, and a quit means saved"
    with scenarios {
  scenarios.run(main, autostart: false, () => {
    process = start_on("ป่าตอง")
    press(process, key.word_right + key.join, "Joined.")
    var exit_code: Int? = none
    simulate(() => {
      process.type_text(key.quit + "\r")
      exit_code = process.wait_for_exit(30s)
    })

    power_loss()
    (draft, words) = (read_file("draft.txt"), read_file("words.txt"))
    (is_draft_new, is_list_new) = (draft == marked("ป่+า+ต+อ+ง"), words == list + "ป่าตอง\tname\n")
    expect is_draft_new or draft == "ป่าตอง"
    expect is_list_new or words == list
    if exit_code == 0 { expect is_draft_new and is_list_new }
  })
}

test "a draft that another program changed is only overwritten on request" with scenarios {
  scenarios.run(main, autostart: false, () => {
    process = start_on("หาด")
    write_file("draft.txt", "theirs")
    press(process, "a" + key.save, "Another program has changed")
    press(process, "\rb", "ab·หาด")
    expect read_file("draft.txt") == "theirs"
    expect_quit(process, key.save + key.right + "\r" + key.quit)
    expect read_file("draft.txt") == "abหาด"
  })
}

test "two editors that save at once both add to the list" with scenarios {
  scenarios.run(main, autostart: false, () => {
    write_file("other.txt", "หาดป่า")
    editors = [start_on("ป่าตอง"), start_editor("other.txt --words words.txt --export out.txt")]
    for process in editors {
      process.type_text(key.word_right + key.join + key.save + key.quit)
    }

    for process in editors { expect process.wait_for_exit(5s) == 0 }
    saved = read_file("words.txt")
    expect saved == list + "ป่าตอง\tname\nหาดป่า\tname\n"
      or saved == list + "หาดป่า\tname\nป่าตอง\tname\n"
  })
}

test "the export never replaces the draft or the list" with scenarios {
  scenarios.run(main, autostart: false, () => {
    write_file("words.txt", list)
    refused = run_command("a.txt --words words.txt --export words.txt", has_terminal: true)
    expect refused.exit_code == 1 and read_file("words.txt") == list

    process = start_editor("a.txt --words words.txt --export out.txt")
    main_host().edit_disk(disk => with Fs, Disk, FileInfo, FileControl = edit disk {
      file_details.make_symlink("a.txt", "out.txt") catch e { panic("{e}") }
    })

    press(process, "หาดป่า" + key.save + key.export, "Not exported")
    expect read_file("a.txt") == "หาดป่า"
    expect_quit(process, key.quit)
  })
}

test "one file is refused for two jobs even if it doesn't exist yet" with scenarios {
  scenarios.run(main, autostart: false, () => {
    process = start_command(
      each(
        "a.txt --words b.txt --export b.txt",
        "a.txt --words b.txt --export ./a.txt",
        "a.txt --words a.txt --export b.txt",
      ),
      has_terminal: true,
    )

    expect process.wait_for_exit(5s) == 1
  })
}

test "unsaved work is rescued if the terminal closes or the editor is stopped" with scenarios {
  scenarios.run(main, autostart: false, () => {
    write_file("rescued-draft-1.txt", "earlier")
    process = start_on("ป่าตอง")
    press(process, key.word_right + key.join, "Joined.")
    process.signal(each(:hup, :term))
    expect process.wait_for_exit(10s) is not none
    expect read_file("rescued-draft-2.txt") == marked("ป่+า+ต+อ+ง")
    expect read_file("rescued-draft-1.txt") == "earlier" and read_file("draft.txt") == "ป่าตอง"
    expect read_file("words.txt") == list + "ป่าตอง\tname\n"
  })
}

const with_page = "{arguments} --page page.html"

test "the page is never the draft, the list or the export" with scenarios {
  scenarios.run(main, autostart: false, () => {
    write_file("draft.txt", "หาด")
    write_file("words.txt", list)
    others: List<Path> = ["draft.txt", "./words.txt", "out.txt"]
    other = others[each(0..others.size)]
    refused = run_command("{arguments} --page {other.display()}", has_terminal: true)
    expect refused.exit_code == 1 and refused.stderr.contains("different files")

    process = start_editor(with_page)
    main_host().edit_disk(disk => with Fs, Disk, FileInfo, FileControl = edit disk {
      file_details.make_symlink(other, "page.html") catch e { panic("{e}") }
    })

    expect read_file("out.txt") is none
    press(process, key.export, "The page wasn't written, but the export was")
    expect read_file("draft.txt") == "หาด" and read_file("words.txt") == list
    expect read_file("out.txt") == "หาด"
    expect_quit(process, key.quit)
  })
}

test "if the page or the export can't be written, the other still is" with scenarios {
  scenarios.run(main, autostart: false, () => {
    write_file("draft.txt", "หาด")
    write_file("folder/kept.txt", "")
    first = start_editor("{arguments} --page folder")
    press(first, key.export, "The page wasn't written, but the export was")
    expect_quit(first, key.quit)
    expect read_file("out.txt") == "หาด"

    second = start_editor("draft.txt --words words.txt --export folder --page page.html")
    press(second, key.export, "The export wasn't written, but the page was")
    expect read_file("page.html") == `<p lang="th">หาด</p>`
    set_disk_fault(:full)
    press(second, key.export, "Neither the export nor the page was written")
    expect_quit(second, key.quit)
  })
}

test "Ctrl-E writes the page too, which is empty for an empty draft" with scenarios {
  scenarios.run(main, autostart: false, () => {
    process = start_editor(with_page)
    press(process, key.export, "Exported to out.txt and page.html.")
    expect read_file("page.html") == "" and read_file("out.txt") == ""
    expect_quit(process, key.quit)
  })
}

const sample_draft: [u8] = embed "../sample/hotel.txt"

fn start_with_names(draft: Str, names: [Text] = []) -> HostProcess {
  write_file("draft.txt", marked(draft))
  write_file("words.txt", sample_file(names))
  start_editor(with_page)
}

// Types the keys, saves, and returns the page, which has to be the same in another editor that then
// opens the draft.
fn page_after(process: HostProcess, keys: Str) -> Text {
  press(process, keys + key.save, "Saved.")
  press(process, key.export, "Exported")
  page = read_file("page.html") else panic("there's no page")
  write_file("page.html", "stale")
  expect_quit(start_editor(with_page), key.export + key.quit)
  expect read_file("page.html") == page
  page_notation(page)
}

test "a name with a space is learned once, kept whole in each paragraph, and undone"
    with scenarios {
  scenarios.run(main, autostart: false, () => {
    second = "\nชมอนันตรา  ริเวอร์ไซด์, กรุงเทพ"
    draft = "พักที่อนันตรา ริเวอร์ไซด์ริมแม่น้ำ" + second
    process = start_with_names(draft)
    _ = page_after(process, key.right.repeat(3) + key.select_right.repeat(15) + key.name)
    expect read_file("page.html") == """
      <p lang="th">พัก<wbr>ที่<wbr><span style="white-space:nowrap">อนันตรา ริเวอร์ไซด์</span><wbr>ริม<wbr>แม่น้ำ</p>
      <p lang="th">ชม<wbr><span style="white-space:nowrap">อนันตรา  ริเวอร์ไซด์</span>, กรุงเทพ</p>
      """
    expect read_file("words.txt") == sample_file(["อนันตรา ริเวอร์ไซด์"])
    expect read_file("draft.txt") == marked("พักที่|อ+นั+น+ต+ร+า ริ+เ+ว+อ+ร์+ไ+ซ+ด์|ริมแม่น้ำ") + second
    expect read_file("out.txt")
      == marked("พัก|ที่|อนันตรา ริเวอร์ไซด์|ริม|แม่น้ำ\nชม|อนันตรา  ริเวอร์ไซด์, กรุงเทพ")

    expect_quit(process, key.undo + key.save + key.quit)
    expect read_file("draft.txt") == draft and read_file("words.txt") == sample_file()
  })
}

test "a name needs no Thai, and isn't found in a longer word or across a line break"
    with scenarios {
  scenarios.run(main, autostart: false, () => {
    first = start_with_names("พักที่Sri Panwa & Spa <3")
    expect page_after(first, key.right.repeat(3) + key.select_right.repeat(10) + key.name)
      == `[พัก|ที่|{Sri Panwa} &amp; Spa &lt;3]`
    expect read_file("words.txt") == sample_file(["Sri Panwa"])
    expect_quit(first, key.quit)

    draft = "Sri\nPanwa\nSri Panwan"
    second = start_with_names(draft, ["Sri Panwa"])
    press(second, key.select_right.repeat(9) + key.name, "A name can't have a line break in it.")
    expect page_after(second, "") == "[Sri]\n[Panwa]\n[Sri Panwan]"
    expect read_file("draft.txt") == draft and read_file("words.txt") == sample_file(["Sri Panwa"])
    expect_quit(second, key.quit)
  })
}

const overlapping: List<Text> = ["บ้านทะเล หัวหิน", "หัวหิน รีสอร์ท"]

test "two names that overlap share a span until one is split or dropped" with scenarios {
  scenarios.run(main, autostart: false, () => {
    process = start_with_names("ที่บ้านทะเล หัวหิน รีสอร์ทมีสปา", overlapping)
    expect page_after(process, "") == `[ที่|{บ้านทะเล หัวหิน รีสอร์ท}|มี|สปา]`

    is_split = each(true, false)
    keys = if is_split { key.right.repeat(4) + key.split } else { key.right.repeat(11) + key.drop }
    expect page_after(process, keys) == `[ที่|บ้าน|ทะเล {หัวหิน รีสอร์ท}|มี|สปา]`
    expect read_file("words.txt") == sample_file(overlapping[if is_split { 0 } else { 1 }..])
    expect_quit(process, key.quit)
  })
}

test "a part of a name is a word by itself, with no span, and can't be dropped" with scenarios {
  scenarios.run(main, autostart: false, () => {
    process = start_with_names("ไปหัวหิน", overlapping)
    press(process, key.word_right + key.right + key.drop, "part of the name บ้านทะเล หัวหิน.")
    expect page_after(process, "") == "[ไป|หัวหิน]"
      and read_file("words.txt") == sample_file(overlapping)
    expect_quit(process, key.quit)
  })
}

test "two joins in the sample make one name, which has a span in both paragraphs" with scenarios {
  scenarios.run(main, autostart: false, () => {
    process = start_with_names(sample_draft.utf8_lossy())
    page =
      page_after(process, key.word_right + key.word_right + key.join + key.word_right + key.join)
    expect page.starts_with(`[โรงแรม|{บ้านทะเลดาว}|ตั้ง|อยู่`)
    expect page.contains("]\n\n" + `[แขก|ของ|{บ้านทะเลดาว}|สามารถ`)
    expect read_file("words.txt") == sample_file(["บ้านทะเลดาว"])
    expect_quit(process, key.quit)
  })
}

test "a plain word gains a name's line, and Ctrl-D drops that before the word's" with scenarios {
  scenarios.run(main, autostart: false, () => {
    process = start_with_names("ไปภูเก็ต ชมภูเก็ต")
    expect page_after(process, key.word_right + key.right + key.name) == `[ไป|{ภูเก็ต} ชม|{ภูเก็ต}]`
    expect read_file("words.txt") == sample_file(["ภูเก็ต"])
    expect page_after(process, key.drop) == `[ไป|{ภูเก็ต} ชม|ภูเก็ต]`
    expect read_file("words.txt") == sample_file()
    expect_quit(process, key.drop + key.save + key.quit)
    expect read_file("words.txt") == sample_file().replace("\nภูเก็ต\n", "\n")
  })
}

test "a joined word has a span without being a name, and CR LF stays outside the tags"
    with scenarios {
  scenarios.run(main, autostart: false, () => {
    process = start_with_names("นั่งต+า+ก+แ+ด+ด\r\n\r\nริมหาด")
    expect page_after(process, "") == `[นั่ง|{ตากแดด}]` + "\r\n\r\n[ริม|หาด]"
    expect_quit(process, key.quit)
  })
}

test "a pair has a span on the page, and changes no other file" with scenarios {
  scenarios.run(main, autostart: false, () => {
    draft = "ราคาเริ่มต้น 4,500 บาทต่อคืน"
    process = start_with_names(draft)
    expect page_after(process, "") == `[ราคา|เริ่มต้น {4,500 บาท}|ต่อ|คืน]`
    expect read_file("out.txt") == marked("ราคา|เริ่มต้น 4,500 บาท|ต่อ|คืน")
    expect read_file("draft.txt") == draft and read_file("words.txt") == sample_file()
    expect_quit(process, key.quit)
  })
}

test "prices, sizes, times and ๆ get their spans, and other numbers get none" with scenarios {
  cases = [
    ("ห้องพักขนาด 38 ตร.ม. (฿900 ต่อคืน)", `ห้องพัก|ขนาด {38 ตร.ม.} {(฿900 ต่อ}|คืน)`),
    ("เปิด 10.00-14.00  น. ทุกวัน", `เปิด {10.00-14.00  น.} ทุก|วัน`),
    ("พัก ๓ วัน ๒ คืน", `พัก {๓ วัน} {๒ คืน}`),
    ("พัก 2 วัน ๆ ละ 900 บาท", `พัก {2 วัน ๆ} ละ {900 บาท}`),
    ("ห้องพักสวย ๆ ริมทะเล", `ห้องพัก|{สวย ๆ} ริม|ทะเล`),
    ("เดิน 50 เมตร", `เดิน {50 เมตร}`),
    ("ลด 20% ทุกวัน", "ลด 20% ทุก|วัน"),
    ("5 km", "5 km"),
    ("โทร 02 476 0022", "โทร 02 476 0022"),
    ("ห้องสวยๆ ริมทะเล", "ห้อง|สวยๆ ริม|ทะเล"),
    ("ๆ มาก", "ๆ มาก"),
    ("900\nบาท", "900]\n[บาท"),
    ("900บาท", "900|บาท"),
    ("มี 2 ห้องพัก", `มี {2 ห้องพัก}`),
    ("มี 2 ห้อง|พัก", `มี {2 ห้อง}|พัก`),
    ("นั่ง 2 ต+า+ก+แ+ด+ด", `นั่ง {2 ตากแดด}`),
  ]

  scenarios.run(main, autostart: false, () => {
    process = start_with_names(cases.map(((draft, _)) => draft).join("\n"))
    expect page_after(process, "") == cases.map(((_, page)) => "[{page}]").join("\n")
    expect_quit(process, key.quit)
  })
}

test "a name with a space is rescued" with scenarios {
  scenarios.run(main, autostart: false, () => {
    process = start_with_names("Sri Panwa")
    press(process, key.select_word_right + key.select_word_right + key.name, "Added Sri Panwa")
    process.signal(:hup)
    expect process.wait_for_exit(10s) is not none
    expect read_file("words.txt") == sample_file(["Sri Panwa"])
  })
}

// Types the keys, exports and saves, and returns the export.
fn export_after(process: HostProcess, keys: Str) -> Text {
  press(process, keys + key.export, "Exported")
  expect_quit(process, key.save + key.quit)
  unmarked(read_file("out.txt") else panic("there's no export"))
}

test "a street that isn't listed stays whole beside a word that overlaps another" with scenarios {
  scenarios.run(main, autostart: false, () => {
    expect export_after(start_with_names("โรงแรมบนถนนราชดำริมองเห็นสวน"), "")
      == "โรงแรม|บน|ถนน|ราชดำริ|มอง|เห็น|สวน"
  })
}

test "a name wins over a reading with as many words, but not over one with fewer" with scenarios {
  (draft, added, page) = each(
    ("พักที่ดินแดง", "ดินแดง\tname", `[พัก|ที่|{ดินแดง}]`),
    ("พักที่ดินแดง", "", `[พัก|ที่ดิน|แดง]`),
    ("พบกันที่พักดี โฮเทล", "พักดี โฮเทล\tname", `[พบ|กัน|ที่|{พักดี โฮเทล}]`),
    ("สระว่ายน้ำทะเล", "น้ำทะเล\tname", `[สระว่ายน้ำ|ทะเล]`),
  )

  scenarios.run(main, autostart: false, () => {
    write_file("draft.txt", draft)
    write_file("words.txt", sample_file() + "ที่ดิน\nแดง\n{added}")
    process = start_editor(with_page)
    expect page_after(process, "") == page
    expect_quit(process, key.quit)
  })
}

test "splitting off a wrong join brings back a name that starts with Latin letters" with scenarios {
  scenarios.run(main, autostart: false, () => {
    process = start_with_names("Theทะเลดาวตั้งอยู่\nแขกของTheทะเลดาว")
    page = page_after(process, (key.word_right + key.join).repeat(3) + key.split)
    expect read_file("words.txt") == sample_file(["Theทะเลดาว"])
    expect page.ends_with(`[แขก|ของ|{Theทะเลดาว}]`)
    expect_quit(process, key.quit)
  })
}

test "a join between a number or Latin letters and Thai doesn't cut the Thai" with scenarios {
  (draft, steps, divided) =
    each(("ราคา 10บาทต่อคืน", 7, "ราคา 10บาท|ต่อ|คืน"), ("Spaริมทะเล", 3, "Spaริม|ทะเล"))
  scenarios.run(main, autostart: false, () => {
    expect export_after(start_with_names(draft), key.right.repeat(steps) + key.pasted("\u{2060}"))
      == divided
  })
}

test "a hashtag that's been joined is a word for moves, Ctrl-W and Ctrl-R" with scenarios {
  scenarios.run(main, autostart: false, () => {
    draft = "ดู #โรงแรมป่าตอง ทุกวัน"
    process = start_with_names(draft)
    press(
      process,
      key.right.repeat(2) + key.select_word_right.repeat(3) + key.name,
      "can't hold it",
    )

    // What's typed shows where the caret or the selection was.
    for (keys, shown) in [
      (key.word_right.repeat(2), "ดู #โรงแรมป่าตอง|x ทุก"),
      (key.word_right.repeat(2) + key.word_left, "ดู x|#โรงแรมป่าตอง ทุก"),
      (key.right.repeat(5) + key.select_word, "ดู x ทุก"),
    ] {
      press(process, key.text_start + keys + "x", shown)
      process.type_text(key.undo)
    }

    expect_quit(process, key.text_start + key.right.repeat(5) + key.release + key.save + key.quit)
    expect read_file("draft.txt") == draft
  })
}

test "Ctrl-W selects a joined Latin word that starts with a sign" with scenarios {
  scenarios.run(main, autostart: false, () => {
    process = start_with_names("ดู @+E+a+s+e ทุกวัน")
    expect export_after(process, key.right.repeat(4) + key.select_word + "x") == "ดู x ทุก|วัน"
  })
}

// Where words end, in the export, on the page and for the keys.
import server/scenarios { becomes_true, read_file }
import ../key
import ../lists { sample_file }
import ../notation { marked }
import ./machine {
  expect_quit, export_after, on_machine, page_after, press_until, screen, start_on, start_on_sample,
  with_page,
}

test "a street that isn't listed stays whole beside a word that overlaps another" with scenarios {
  on_machine(() => {
    expect export_after(start_on_sample("โรงแรมบนถนนราชดำริมองเห็นสวน"), "")
      == "โรงแรม|บน|ถนน|ราชดำริ|มอง|เห็น|สวน"
  })
}

test "a name wins over a reading with as many words, but not over one with fewer" with scenarios {
  (draft, added, page) = each(
    ("พักที่ดินแดง", "ดินแดง\tname", `[พัก|ที่|{ดินแดง}]`),
    ("พักที่ดินแดง", "", `[พัก|ที่ดิน|แดง]`),
    ("พบกันที่พักดี โฮเทล", "พักดี โฮเทล\tname", `[พบ|กัน|ที่|{พักดี โฮเทล}]`),
    ("สระว่ายน้ำทะเล", "น้ำทะเล\tname", `[สระว่ายน้ำ|ทะเล]`),
  )

  on_machine(() => {
    process = start_on(draft, sample_file() + "ที่ดิน\nแดง\n{added}", with_page)
    expect page_after(process, "") == page
    expect_quit(process, key.quit)
  })
}

test "a join between a number or Latin letters and Thai doesn't cut the Thai" with scenarios {
  (draft, steps, divided) =
    each(("ราคา 10บาทต่อคืน", 7, "ราคา 10บาท|ต่อ|คืน"), ("Spaริมทะเล", 3, "Spaริม|ทะเล"))
  on_machine(() => {
    expect export_after(start_on_sample(draft), key.right.repeat(steps) + key.pasted("\u{2060}"))
      == divided
  })
}

test "a hashtag that's been joined is a word for moves, Ctrl-W and Ctrl-R" with scenarios {
  on_machine(() => {
    draft = "ดู #โรงแรมป่าตอง ทุกวัน"
    process = start_on_sample(draft)
    press_until(
      process,
      key.right.repeat(2) + key.select_word_right.repeat(3) + key.name,
      "can't hold it",
    )

    // What's typed shows where the caret or the selection was.
    for (keys, shown) in [
      (key.word_right.repeat(2), "ดู #โรงแรมป่าตอง|x ทุก"),
      (key.word_right.repeat(2) + key.word_left, "ดู x|#โรงแรมป่าตอง ทุก"),
      (key.right.repeat(5) + key.select_word, "ดู x ทุก"),
    ] {
      press_until(process, key.text_start + keys + "x", shown)
      process.type_text(key.undo)
    }

    expect_quit(process, key.text_start + key.right.repeat(5) + key.release + key.save + key.quit)
    expect read_file("draft.txt") == draft
  })
}

test "Ctrl-W selects a joined Latin word that starts with a sign" with scenarios {
  on_machine(() => {
    process = start_on_sample("ดู @+E+a+s+e ทุกวัน")
    expect export_after(process, key.right.repeat(4) + key.select_word + "x") == "ดู x ทุก|วัน"
  })
}

test "a pair has a span on the page, and changes no other file" with scenarios {
  on_machine(() => {
    draft = "ราคาเริ่มต้น 4,500 บาทต่อคืน"
    process = start_on_sample(draft)
    expect page_after(process, "") == `[ราคา|เริ่มต้น {4,500 บาท}|ต่อ|คืน]`
    expect read_file("out.txt") == marked("ราคา|เริ่มต้น 4,500 บาท|ต่อ|คืน")
    expect read_file("draft.txt") == draft and read_file("words.txt") == sample_file()
    expect_quit(process, key.quit)
  })
}

test "prices, sizes, times and ๆ get their spans, and other numbers get none" with scenarios {
  cases = [
    ("ห้องพักขนาด 38 ตร.ม. (฿900 ต่อคืน)", `ห้องพัก|ขนาด {38 ตร.ม.} {(฿900 ต่อ}|คืน)`),
    ("เปิด 10.00-14.00  น. ทุกวัน", `เปิด {10.00-14.00  น.} ทุก|วัน`),
    ("พัก ๓ วัน ๒ คืน", `พัก {๓ วัน} {๒ คืน}`),
    ("พัก 2 วัน ๆ ละ 900 บาท", `พัก {2 วัน ๆ} ละ {900 บาท}`),
    ("ห้องพักสวย ๆ ริมทะเล", `ห้องพัก|{สวย ๆ} ริม|ทะเล`),
    ("เดิน 50 เมตร", `เดิน {50 เมตร}`),
    ("ลด 20% ทุกวัน", "ลด 20% ทุก|วัน"),
    ("5 km", "5 km"),
    ("โทร 02 476 0022", "โทร 02 476 0022"),
    ("ห้องสวยๆ ริมทะเล", "ห้อง|สวยๆ ริม|ทะเล"),
    ("ๆ มาก", "ๆ มาก"),
    ("900\nบาท", "900]\n[บาท"),
    ("900บาท", "900|บาท"),
    ("มี 2 ห้องพัก", `มี {2 ห้องพัก}`),
    ("มี 2 ห้อง|พัก", `มี {2 ห้อง}|พัก`),
    ("นั่ง 2 ต+า+ก+แ+ด+ด", `นั่ง {2 ตากแดด}`),
  ]

  on_machine(() => {
    process = start_on_sample(cases.map(((draft, _)) => draft).join("\n"))
    expect page_after(process, "") == cases.map(((_, page)) => "[{page}]").join("\n")
    expect_quit(process, key.quit)
  })
}

test "Alt-F and Alt-B move by words, Ctrl-H deletes, and Escape closes F1's help" with scenarios {
  on_machine(() => {
    process = start_on_sample("ห้องพักริมทะเล")
    press_until(process, key.alt_f + key.alt_f + key.alt_b + key.ctrl_h + key.save, "Saved.")
    expect read_file("draft.txt") == "ห้องพัริมทะเล"
    press_until(process, key.f1, "Keys (^ is Ctrl)")
    process.type_text(key.escape)
    expect becomes_true(5s, () => not screen(process).contains("Keys (^ is Ctrl)"))
    expect_quit(process, "ก" + key.save + key.quit)
    expect read_file("draft.txt") == "ห้องพักริมทะเล"
  })
}

test "a joined word that starts with a digit only takes in the unknown Thai after it"
    with scenarios {
  on_machine(() => {
    expect export_after(start_on_sample("ฮฮ7+ท+ะ+เ+ลฮฮ"), "") == "ฮฮ|7ทะเลฮฮ"
  })
}

test "a web address with Thai in it gets break marks until it's joined" with scenarios {
  on_machine(() => {
    address = "https://example.com/ห้องพักริมทะเล"
    expect export_after(start_on_sample(address), "") == "https://example.com/|ห้องพัก|ริม|ทะเล"
    expect export_after(start_on_sample(address), key.select_all + key.join) == address
    expect read_file("words.txt") == sample_file([address])
  })
}

// Learning, finding and dropping names.
import server/scenarios { read_file }
import ../key
import ../lists { sample_file }
import ../notation { marked }
import ./machine {
  expect_quit, on_machine, page_after, press_until, short_list, start_editor, start_on,
  start_on_sample,
}

test "a corrected name is saved, exported, and found in the next draft" with scenarios {
  on_machine(() => {
    first = start_on("หาดป่าตอง")
    press_until(first, key.word_right + key.word_right + key.join, "(unsaved)")
    press_until(first, key.export, "Exported to out.txt")
    press_until(first, key.save, "Saved.")
    expect_quit(first, key.quit)
    expect read_file("draft.txt") == marked("หาดป่+า+ต+อ+ง")
    expect read_file("words.txt") == short_list + "ป่าตอง\tname\n"
    expect read_file("out.txt") == marked("หาด|ป่าตอง")

    second = start_editor("new.txt --words words.txt --export out.txt")
    press_until(second, "ป่าตองหาด", "ป่าตอง·หาด")
    expect_quit(second, key.quit + "\r")
    expect read_file("new.txt") == "ป่าตองหาด"
  })
}

const sample_draft: [u8] = embed "../../sample/hotel.txt"

test "two joins in the sample make one name, which has a span in both paragraphs" with scenarios {
  on_machine(() => {
    process = start_on_sample(sample_draft.utf8_lossy())
    page =
      page_after(process, key.word_right + key.word_right + key.join + key.word_right + key.join)
    expect page.starts_with(`[โรงแรม|{บ้านทะเลดาว}|ตั้ง|อยู่`)
    expect page.contains("]\n\n" + `[แขก|ของ|{บ้านทะเลดาว}|สามารถ`)
    expect read_file("words.txt") == sample_file(["บ้านทะเลดาว"])
    expect_quit(process, key.quit)
  })
}

test "a name with a space is learned once, kept whole in each paragraph, and undone"
    with scenarios {
  on_machine(() => {
    second = "\nชมอนันตรา  ริเวอร์ไซด์, กรุงเทพ"
    draft = "พักที่อนันตรา ริเวอร์ไซด์ริมแม่น้ำ" + second
    process = start_on_sample(draft)
    _ = page_after(process, key.right.repeat(3) + key.select_right.repeat(15) + key.name)
    expect read_file("page.html") == """
      <p lang="th">พัก<wbr>ที่<wbr><span style="white-space:nowrap">อนันตรา ริเวอร์ไซด์</span><wbr>ริม<wbr>แม่น้ำ</p>
      <p lang="th">ชม<wbr><span style="white-space:nowrap">อนันตรา  ริเวอร์ไซด์</span>, กรุงเทพ</p>
      """
    expect read_file("words.txt") == sample_file(["อนันตรา ริเวอร์ไซด์"])
    expect read_file("draft.txt") == marked("พักที่|อ+นั+น+ต+ร+า ริ+เ+ว+อ+ร์+ไ+ซ+ด์|ริมแม่น้ำ") + second
    expect read_file("out.txt")
      == marked("พัก|ที่|อนันตรา ริเวอร์ไซด์|ริม|แม่น้ำ\nชม|อนันตรา  ริเวอร์ไซด์, กรุงเทพ")

    expect_quit(process, key.undo + key.save + key.quit)
    expect read_file("draft.txt") == draft and read_file("words.txt") == sample_file()
  })
}

test "a name needs no Thai, and isn't found in a longer word or across a line break"
    with scenarios {
  on_machine(() => {
    first = start_on_sample("พักที่Sri Panwa & Spa <3")
    expect page_after(first, key.right.repeat(3) + key.select_right.repeat(10) + key.name)
      == `[พัก|ที่|{Sri Panwa} &amp; Spa &lt;3]`
    expect read_file("words.txt") == sample_file(["Sri Panwa"])
    expect_quit(first, key.quit)

    draft = "Sri\nPanwa\nSri Panwan"
    second = start_on_sample(draft, ["Sri Panwa"])
    press_until(
      second,
      key.select_right.repeat(9) + key.name,
      "A name can't have a line break in it.",
    )
    expect page_after(second, "") == "[Sri]\n[Panwa]\n[Sri Panwan]"
    expect read_file("draft.txt") == draft and read_file("words.txt") == sample_file(["Sri Panwa"])
    expect_quit(second, key.quit)
  })
}

test "splitting off a wrong join brings back a name that starts with Latin letters" with scenarios {
  on_machine(() => {
    process = start_on_sample("Theทะเลดาวตั้งอยู่\nแขกของTheทะเลดาว")
    page = page_after(process, (key.word_right + key.join).repeat(3) + key.split)
    expect read_file("words.txt") == sample_file(["Theทะเลดาว"])
    expect page.ends_with(`[แขก|ของ|{Theทะเลดาว}]`)
    expect_quit(process, key.quit)
  })
}

test "a plain word gains a name's line, and Ctrl-D drops that before the word's" with scenarios {
  on_machine(() => {
    process = start_on_sample("ไปภูเก็ต ชมภูเก็ต")
    expect page_after(process, key.word_right + key.right + key.name) == `[ไป|{ภูเก็ต} ชม|{ภูเก็ต}]`
    expect read_file("words.txt") == sample_file(["ภูเก็ต"])
    expect page_after(process, key.drop) == `[ไป|{ภูเก็ต} ชม|ภูเก็ต]`
    expect read_file("words.txt") == sample_file()
    expect_quit(process, key.drop + key.save + key.quit)
    expect read_file("words.txt") == sample_file().replace("\nภูเก็ต\n", "\n")
  })
}

test "a joined word has a span without being a name, and CR LF stays outside the tags"
    with scenarios {
  on_machine(() => {
    process = start_on_sample("นั่งต+า+ก+แ+ด+ด\r\n\r\nริมหาด")
    expect page_after(process, "") == `[นั่ง|{ตากแดด}]` + "\r\n\r\n[ริม|หาด]"
    expect_quit(process, key.quit)
  })
}

const overlapping: List<Text> = ["บ้านทะเล หัวหิน", "หัวหิน รีสอร์ท"]

test "two names that overlap share a span until one is split or dropped" with scenarios {
  on_machine(() => {
    process = start_on_sample("ที่บ้านทะเล หัวหิน รีสอร์ทมีสปา", overlapping)
    expect page_after(process, "") == `[ที่|{บ้านทะเล หัวหิน รีสอร์ท}|มี|สปา]`

    is_split = each(true, false)
    keys = if is_split { key.right.repeat(4) + key.split } else { key.right.repeat(11) + key.drop }
    expect page_after(process, keys) == `[ที่|บ้าน|ทะเล {หัวหิน รีสอร์ท}|มี|สปา]`
    expect read_file("words.txt") == sample_file(overlapping[if is_split { 0 } else { 1 }..])
    expect_quit(process, key.quit)
  })
}

test "a part of a name is a word by itself, with no span, and can't be dropped" with scenarios {
  on_machine(() => {
    process = start_on_sample("ไปหัวหิน", overlapping)
    press_until(process, key.word_right + key.right + key.drop, "part of the name บ้านทะเล หัวหิน.")
    expect page_after(process, "") == "[ไป|หัวหิน]"
      and read_file("words.txt") == sample_file(overlapping)
    expect_quit(process, key.quit)
  })
}

test "the list keeps what a split learned after Ctrl-R, but not after Ctrl-Z" with scenarios {
  (keys, list) = each((key.release, sample_file(["ห้อ"])), (key.undo, sample_file()))
  on_machine(() => {
    expect_quit(
      start_on_sample("ห้องพัก"),
      key.right.repeat(2) + key.split + keys + key.save + key.quit,
    )
    expect read_file("draft.txt") == "ห้องพัก" and read_file("words.txt") == list
  })
}

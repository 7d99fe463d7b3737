// The limits in README.md that no other test shows, each with its way round.
import server/scenarios { read_file, write_file }
import ../key
import ../lists { sample_file }
import ./machine {
  expect_quit, export_after, on_machine, page_after, press_until, start_editor, start_on_sample,
  with_page,
}

test "a hashtag with Thai in it gets break marks until it's joined" with scenarios {
  on_machine(() => {
    expect export_after(start_on_sample("#ริมทะเล"), "") == "#ริม|ทะเล"
    expect export_after(start_on_sample("#ริมทะเล"), key.select_all + key.join) == "#ริมทะเล"
  })
}

test "Tab doesn't visit a new name that's made of listed words" with scenarios {
  on_machine(() => {
    process = start_on_sample("โรงแรมบ้านทะเลดาว")
    press_until(process, "\t", "There are no rival readings or unknown words.")
    expect_quit(process, key.quit)
  })
}

test "the list keeps a name's typo once it's mended, unless Ctrl-D drops it first" with scenarios {
  (keys, list) = each(("", sample_file(["กะรม", "กะรน"])), (key.drop, sample_file(["กะรน"])))
  on_machine(() => {
    mend = key.backspace + "น" + key.name
    expect_quit(start_on_sample("กะรม"), key.end + key.name + keys + mend + key.save + key.quit)
    expect read_file("words.txt") == list
  })
}

test "a second Ctrl-N learns a name's last part in its place, until it's undone" with scenarios {
  on_machine(() => {
    process = start_on_sample("Sri Panwa")
    expect page_after(process, key.select_all + key.name + key.name) == `[{Sri} {Panwa}]`
    expect read_file("words.txt") == sample_file(["Panwa"])
    expect_quit(process, key.undo + key.save + key.quit)
    expect read_file("words.txt") == sample_file(["Sri Panwa"])
  })
}

test "deleting the space between a name and a comma leaves a break, until Ctrl-R" with scenarios {
  on_machine(() => {
    process = start_on_sample("กะรน , ดี")
    keys = key.word_right + key.name + key.right + key.backspace
    expect page_after(process, keys) == `[{กะรน}|, ดี]`
    expect page_after(process, key.release) == `[{กะรน}, ดี]`
    expect_quit(process, key.quit)
  })
}

test "a price with ++ isn't a pair, and a pair has one word of its unit, until Ctrl-N or Ctrl-J"
    with scenarios {
  on_machine(() => {
    write_file("draft.txt", "4,500++ บาท\n2 ห้องสวย")
    write_file("words.txt", sample_file())
    process = start_editor(with_page)
    expect page_after(process, "") == "[4,500++ บาท]\n" + `[{2 ห้อง}|สวย]`
    keys = key.select_to_end + key.name + key.text_end + key.word_left + key.join
    expect page_after(process, keys) == `[{4,500++ บาท}]` + "\n" + `[{2 ห้องสวย}]`
    expect_quit(process, key.quit)
  })
}

test "a name that's removed from the list's file is only taught again once the editor is reopened"
    with scenarios {
  on_machine(() => {
    process = start_on_sample("กะรน", ["กะรน"])
    write_file("words.txt", sample_file())
    expect_quit(process, key.name + key.save + key.quit)
    expect read_file("words.txt") == sample_file()
    expect_quit(start_editor(with_page), key.name + key.save + key.quit)
    expect read_file("words.txt") == sample_file(["กะรน"])
  })
}

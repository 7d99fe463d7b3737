fn updated(file: Str, added: [Text], removed: [Text]) -> Text {
  updated_file(file, Set.of(added), Set.of(removed))
}

test "a list may have comments, counts, blank lines and Windows line endings" {
  words = WordList.parse("\u{feff}ห้อง\r\n# หาด\r\n\r\n  พัก \t120\r\nป่า\u{200b}ตอง")
  expect ["ห้อง", "พัก", "ป่าตอง"].all(word => words.has(word))
  expect not ["", "ห้", "หาด", "# หาด", "120"].any(word => words.has(word))
}

test "every word at the start of a text is found" {
  var sizes = List<Size>()
  WordList.parse("ตา\nตาก\nตากลม\nตาม")
    .each_prefix("ตากลมเย็น".char_list(), size => sizes.push(size))
  expect sizes == [2, 3, 5]
}

test "a list agrees with a set" (steps: List<(Bool, u8)>) {
  choices = ["ตา", "ตาก", "ตากลม", "ลม"]
  var words = WordList.parse(""), model = Set<Text>()
  for (is_added, choice) in steps {
    word = choices[choice % 4]
    if is_added {
      words.add(word)
      model.add(word)
    } else {
      words.remove(word)
      _ = model.swap_remove(word)
    }

    expect choices.all(other => words.has(other) == model.has(other))
  }
}

test "new names go at the end, once, and the other lines stay" {
  expect updated("# mine\nหาด\t7\n\n", ["กะรน", "หาด"], []) == "# mine\nหาด\t7\n\nกะรน\n"
  expect updated("หาด\r\nมี", ["กะรน"], []) == "หาด\r\nมี\r\nกะรน\r\n"
  expect updated("", ["กะรน"], []) == "กะรน\n"
}

test "a forgotten word loses each of its lines" {
  expect updated("หาด\t7\nหาดทราย\n# หาด\nหาด", [], ["หาด"]) == "หาดทราย\n# หาด\n"
}

test "adding a word keeps the whole file, and it's found afterward" (file: Text, word: Text) {
  if not can_hold(word) { return }
  after = updated(file, [word], [])
  expect after.starts_with(file) and WordList.parse(after).has(word)
}

expect can_hold("กะรน") and not can_hold("#กะรน") and not can_hold("")

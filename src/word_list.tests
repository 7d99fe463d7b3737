fn updated(file: Str, added: [Text], removed: [Text]) -> Text {
  updated_file(
    file,
    Set.of(added.map(word => Entry.word(word))),
    Set.of(removed.map(word => Entry.word(word))),
  )
}

test "a list may have comments, counts, blank lines and Windows line endings" {
  words = WordList.parse("\u{feff}ห้อง\r\n# หาด\r\n\r\n  พัก \t120\r\nป่า\u{200b}ตอง")
  expect ["ห้อง", "พัก", "ป่าตอง"].all(word => words.has(word))
  expect not ["", "ห้", "หาด", "# หาด", "120"].any(word => words.has(word))
}

test "every word at the start of a text is found" {
  var sizes = List<Size>()
  WordList.parse("ตา\nตาก\nตากลม\nตาม")
    .each_prefix("ตากลมเย็น".char_list(), (size, _) => sizes.push(size))
  expect sizes == [2, 3, 5]
}

test "a line holds a name just if its comment is name, and each part is a listed word" {
  words =
    WordList.parse("Sri \u{3000}Panwa \tname\r\nหาด\t name \nป่า ตอง\tnames\nดี\tname\t7\n#ตา\tname")
  expect words.names.keys() == ["Sri Panwa", "หาด"]
  expect ["Sri", "Panwa", "หาด", "ดี"].all(word => words.has(word))
  expect not ["Sri Panwa", "ป่า", "#ตา"].any(word => words.has(word))
  expect words.has_entry(:word("ดี")) and not words.has_entry(:word("หาด"))
}

test "a list agrees with a set" (steps: List<(Bool, u8)>) {
  texts = ["ตา", "ตาก", "ตากลม", "ลม"]
  choices =
    texts.map(text => Entry.word(text)) + ["ตา", "ตา ลม", "ลม ตาก ลม"].map(text => Entry.name(text))
  var words = WordList.parse(""), model = Set<Entry>()
  for (is_added, choice) in steps {
    entry = choices[Int(choice) % choices.size]
    words.set(entry, is_added)
    if is_added { model.add(entry) } else { _ = model.swap_remove(entry) }

    expect choices.all(other => words.has_entry(other) == model.has(other))
    expect texts.all(text => words.has(text) == model.any(kept => kept.text().split(' ').has(text)))
  }
}

test "new words go at the end, once, and the other lines stay" {
  expect updated("# mine\nหาด\t7\n\n", ["กะรน", "หาด"], []) == "# mine\nหาด\t7\n\nกะรน\n"
  expect updated("หาด\r\nมี", ["กะรน"], []) == "หาด\r\nมี\r\nกะรน\r\n"
  expect updated("", ["กะรน"], []) == "กะรน\n"
}

test "a forgotten word loses each of its lines" {
  expect updated("หาด\t7\nหาดทราย\n# หาด\nหาด", [], ["หาด"]) == "หาดทราย\n# หาด\n"
}

test "a name's line comes and goes apart from a word's" {
  (name, word) = (Set.of([Entry.name("หาด")]), Set.of([Entry.word("หาด")]))
  expect updated_file("หาด\r\n", name, Set()) == "หาด\r\nหาด\tname\r\n"
  expect updated_file("หาด\tname\nหาด\t7\n", Set(), name) == "หาด\t7\n"
  expect updated_file("หาด\tname\nหาด\t7\n", Set(), word) == "หาด\tname\n"
  expect updated_file("a  b\tname\na b\n", Set(), Set.of([Entry.name("a b")])) == "a b\n"
}

test "adding an entry keeps the whole file, and it's found afterward" (file: Text, entry: Entry) {
  if not can_hold(entry) { return }
  after = updated_file(file, Set.of([entry]), Set())
  expect after.starts_with(file) and WordList.parse(after).has_entry(entry)
}

expect can_hold(:word("กะรน")) and not can_hold(:word("#กะรน")) and not can_hold(:word(""))
expect can_hold(:name("Sri Panwa")) and not can_hold(:name("#1 Spa")) and not can_hold(:name(""))

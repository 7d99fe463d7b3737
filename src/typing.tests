import ./drafts { draft, opened, press, pressed }

test "Backspace takes off one mark, and Delete takes a letter with its marks" {
  expect draft(pressed("ที่^", "<")) == "ที" and draft(pressed("ที่^", "<<<<")) == ""
  expect draft(pressed("^ที่นี่", ">")) == "นี่" and draft(pressed("a\r\n^👨‍👩‍👧b", "<>")) == "ab"
}

test "mending a letter on either side of a split leaves the split between the words" {
  expect draft(pressed("ตอบ^|มี", "<ง")) == "ตอง|มี"
  expect draft(pressed("ตอง|ป^าก", "<ม")) == "ตอง|มาก"
  expect draft(pressed("ตอง|^ปาก", ">ม")) == "ตอง|มาก"
  expect draft(pressed("ตอง|^", "<งมี")) == "ตอง|มี"
}

test "deleting through a split removes it, and it doesn't slide along" {
  expect draft(pressed("abc|d^ef", "<<<")) == "aef"
}

test "letters that are typed in a joined name are part of it" {
  expect draft(pressed("ab+^cd", "x")) == "ab+x+cd" and draft(pressed("ab+^cd", "x y")) == "abx ycd"
}

test "a typed break mark is a split" { expect draft(pressed("a^", "\u{200b}b")) == "a|b" }

test "the caret isn't left between a new letter and a stray mark" {
  var state = opened("^\u{e48}")
  press(edit state, "ก")
  expect state.editor.caret == 2
}

test "a character that takes several keys isn't mixed up with the one after the caret" {
  expect draft(pressed("^🇬🇧 English", "🇹🇭")) == "🇹🇭🇬🇧 English"
  expect draft(pressed("สปา^🌴", "💆\u{200d}♀\u{fe0f}")) == "สปา💆\u{200d}♀\u{fe0f}🌴"
  expect draft(pressed("^त", "नमस्ते")) == "नमस्तेत"
}

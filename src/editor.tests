import ./notation { notation_of, passage_of, sample_words }

// The caret is written as ^.
fn editing(notation: Str) -> Editor {
  var editor = Editor.new(passage_of(notation.replace("^", "")), sample_words())
  editor.put_caret(passage_of(notation.cut('^').0).size())
  editor
}

// Types each character, where < is Backspace and > is Delete.
fn Editor.press(edit self, keys: Str) {
  for key in keys.chars {
    match key {
      '<' => @delete_backward()
      '>' => @delete_forward()
      else => @type_text("{key}")
    }
  }
}

fn Editor.shown(self) -> Text { notation_of(@passage) }

fn after_keys(notation: Str, keys: Str) -> Text {
  var editor = editing(notation)
  editor.press(keys)
  editor.shown()
}

test "Backspace takes off one mark, and Delete takes a letter with its marks" {
  expect after_keys("ที่^", "<") == "ที" and after_keys("ที่^", "<<<<") == ""
  expect after_keys("^ที่นี่", ">") == "นี่" and after_keys("a\r\n^👨‍👩‍👧b", "<>") == "ab"
}

test "mending a letter on either side of a split leaves the split between the words" {
  expect after_keys("ตอบ^|มี", "<ง") == "ตอง|มี"
  expect after_keys("ตอง|ป^าก", "<ม") == "ตอง|มาก"
  expect after_keys("ตอง|^ปาก", ">ม") == "ตอง|มาก"
  expect after_keys("ตอง|^", "<งมี") == "ตอง|มี"
}

test "deleting through a split removes it, and it doesn't slide along" {
  expect after_keys("abc|d^ef", "<<<") == "aef"
}

test "a typed break mark is a split" { expect after_keys("a^", "\u{200b}b") == "a|b" }

test "the caret isn't left between a new letter and a stray mark" {
  var editor = editing("^\u{e48}")
  editor.press("ก")
  expect editor.caret == 2
}

test "undo takes back a phrase at a time, with its decisions" {
  var editor = editing("a|b^")
  editor.press("<<cd ef")
  expect editor.undo() and editor.shown() == "cd "
  expect editor.undo() and editor.shown() == "a|b" and editor.caret == 2 and not editor.undo()
  expect editor.redo() and editor.shown() == "cd "
  editor.press("x")
  expect not editor.redo()
}

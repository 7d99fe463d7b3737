import ./notation { notation_of, passage_of }

fn replaced(notation: Str, from: Size, to: Size, typed: Str) -> Text {
  var source = passage_of(notation)
  retype(edit source, from, to, passage_of(typed))
  notation_of(source)
}

test "decisions move with their letters" {
  expect replaced("ab|cd+ef", 1, 1, "xyz") == "axyzb|cd+ef"
  expect replaced("ab|cd+ef", 0, 1, "") == "b|cd+ef"
}

test "changing or deleting a letter beside a split keeps it" {
  expect replaced("ab|cd", 1, 2, "xy") == "axy|cd" and replaced("ab|cd", 2, 3, "xy") == "ab|xyd"
  expect replaced("ab|cd", 1, 2, "") == "a|cd" and replaced("ab+cd", 2, 3, "") == "abd"
  expect replaced("a+b|c", 1, 2, "") == "a|c"
}

test "a decision goes when the letters on both sides do" {
  expect replaced("ab|cd", 1, 3, "x") == "axd"
}

test "text that's typed at a split goes after it, unless it belongs to the letter before" {
  expect replaced("ab|cd", 2, 2, "x") == "ab|xcd"
  expect replaced("มี|ดี", 2, 2, "\u{e48}ก") == "มี่|กดี" and replaced("ต|ก", 1, 1, "า") == "ตา|ก"
  expect replaced("a |cd", 2, 2, "x") == "a x|cd"
}

test "inserted text brings its own decisions" {
  expect replaced("ab", 1, 1, "x+y|z") == "ax+y|zb" and replaced("ab", 1, 1, "|") == "a|b"
}

test "what's deleted and typed again keeps its splits" {
  expect replaced("ab|", 1, 2, "bcd") == "ab|cd"
  expect replaced("ab|c+d", 0, 4, "xbcd") == "xb|cd"
  expect replaced("ab|bcd", 0, 5, "abcd") == "a|bcd" and replaced("a|bc", 0, 3, "abxbc") == "abx|bc"
}

test "a letter that's put back with other marks is a new one" {
  expect replaced("ตา|กลม", 0, 5, "ตากลี") == "ตากลี" and replaced("ตา|กลี", 0, 5, "ตากล") == "ตากล"
  expect replaced("ก|ม", 0, 2, "กีม") == "กีม" and replaced("ก|ม", 0, 2, "กมี") == "กมี"
}

test "a join that comes with the text keeps just its own gap's split from coming back" {
  expect replaced("a|b|c|d", 0, 4, "ab+cd") == "a|b+c|d"
}

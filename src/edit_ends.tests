// Spaces and line breaks that are typed in place of deleted text, or taken straight back.
import ./app { App, Command }
import ./drafts {
  Drawn, Letter, Removal, draft, exported, hotel, hotel_after, is_space, letters_of, opened,
  opened_drawn, press, pressed, put, remove, text_of,
}
import ./lists { sample_list }
import ./notation { is_above_or_below }
import ./trails { Bit, Key, commands_of }

test "a name that's deleted back across a space and typed again is as it was" {
  notation = "พักที่ |ศ+รี+พั+น^+ว+า|ภูเก็ต"
  expect draft(pressed(notation, "<<<<<<< ศรีพัน")) == notation.replace("^", "")
}

test "the split at a name's end doesn't travel on past a space" {
  state = pressed("พักที่|ศ+รี+พั+น+น+า^|", "<<วาริน วิวสว←→ย")
  expect draft(state) == "พักที่|ศ+รี+พั+นวาริน| วิวสวย"
  expect exported(state) == "พัก|ที่|ศรีพันวาริน วิว|สวย"
}

test "a pasted space still ends the edit, and goes before the split" {
  var state = pressed("ก+ง+ม^|ดี", "<<")
  put(edit state, " ", is_pasted: true)
  expect draft(state) == "ก |ดี"

  state = pressed("ดี ก+ง^", "<<<")
  put(edit state, " ", is_pasted: true)
  press(edit state, "กง")
  expect draft(state) == "ดี กง"
}

test "with nothing deleted, a split after a space still stays with the letter after it" {
  expect draft(pressed("พักที่ ^|ศ+รี", "โรงแรม ดี ")) == "พักที่ โรงแรม ดี |ศ+รี"
}

test "the space that's one more takes away the joins of letters that were typed again" {
  var state = opened("โรงแรมบ้+า+น+ท+ะ+เ+ล+ด+า+ว^", sample_list())
  press(edit state, "<<<ทรายดาว")
  expect draft(state) == "โรงแรมบ้+า+น+ท+ะ+เ+ลทรายด+า+ว"
  press(edit state, " ")
  expect draft(state) == "โรงแรมบ้+า+น+ท+ะ+เ+ลทรายดาว "
}

test "spaces after the one that ends an edit change no join" {
  expect draft(pressed("\nก+ก\n^", "<<<< \nกก\n\n")) == " \nก+ก\n\n"
}

test "a line break counts as one space, with CR LF too" {
  var state = App { ..pressed("ดี|\r\nก+ง^|", "<<<"), line_ending: "\r\n" }, other = copy state
  state.run(:new_line)
  press(edit state, "กง")
  expect draft(state) == "ดี|\r\nก+ง|"
  press(edit other, " ม ม")
  expect draft(other) == "ดี| ม| ม"
}

test "a save doesn't end the typing again, and undo still goes back a phrase at a time" {
  var state = pressed("ก+ง ม+ก|ม^", "<<<<<<กง ")
  state.run(:save)
  press(edit state, "มกม")
  expect draft(state) == "ก+ง ม+ก|ม"
  for earlier in ["ก+ง ", "ก+ง ม+ก|ม"] {
    press(edit state, "Z")
    expect draft(state) == earlier
  }
}

test "spaces that are typed in a name and taken straight back leave it whole" {
  for (spaces, keys) in [(" ", "<"), ("\n", "<"), ("  ", "<<"), (" \n", "< <<")] {
    var state = hotel_after("โรงแรมบ้านทะเล", "")
    put(edit state, spaces, is_pasted: each(false, true))
    press(edit state, keys)
    expect draft(state) == draft(hotel())
    expect exported(state) == "โรงแรม|บ้านทะเลดาว|ตั้ง|อยู่|ริม|หาด"
  }
}

test "Enter is taken back whole in a draft that has CR LF" {
  var state = App { ..hotel_after("โรงแรมบ้านทะเล", ""), line_ending: "\r\n" }
  for command in [Command.new_line, :delete_backward] { state.run(command) }
  expect draft(state) == draft(hotel())
}

test "after anything else between a space and its Backspace, the two parts stay apart" {
  for keys in [" ←→<", " ก<<", "  <ก<<"] {
    expect exported(pressed("โรงแรมบ้+า+น+ท+ะ+เ+ล^+ด+า+ว", keys)) == "โรงแรม|บ้านทะเล|ดาว"
  }

  for command in [
    Command.save,
    :toggle_dividers,
    :copy_selection,
    :paste,
    :redo,
    :correct(:split),
  ] {
    var state = pressed("โรงแรมบ้+า+น+ท+ะ+เ+ล^+ด+า+ว", " ")
    state.run(command)
    press(edit state, "<")
    expect exported(state) == "โรงแรม|บ้านทะเล|ดาว"
  }
}

test "a stray space doesn't stop deleted letters from being typed again" {
  expect draft(hotel_after("โรงแรมบ้านทะเลดาว", each("<<< <ดาว", "<<<ด <าว"))) == draft(hotel())
}

test "a second stray space doesn't end the edit, though the first was typed again" {
  for (notation, keys) in [("ด+า+ง| ^ดี", "<<ว"), ("มี^|\n\u{e48}", ">")] {
    expect draft(pressed(notation, keys + each(" \n<<", "\n <<"))) == draft(pressed(notation, keys))
  }
}

test "a stray space doesn't end the edit of a letter that's typed again with more beside it" {
  expect draft(pressed("ก^|ง", "<กง <<<")) == "|ง"
  expect draft(pressed("ก ^|ง", ">มง <<<")) == "ก |"
  expect draft(pressed("ก\n^|\u{e48}", "b <<<")) == "ก\n|"
}

// What's typed is often like what was deleted.
type Stroke = letter(Letter) | sign(Sign) | again(u8) | start(u8) | end(u8)

table Sign    | text: Str {
  comma       | ","
  bracket     | "("
  first_vowel | "เ"
}

// Spells the strokes, but with no more spaces and line breaks than were deleted.
fn within_allowance(strokes: [Stroke], deleted: [Letter]) -> Text {
  spelled = strokes.first_items(5).map(stroke => match stroke {
    :letter(letter) => copy letter.text
    :sign(sign) => copy sign.text
    :again(at) => copy deleted[Int(at) % deleted.size].text
    :start(count) => text_of(deleted.first_items(Int(count)))
    :end(count) => text_of(deleted.last_items(Int(count)))
  })

  var text = "", left = deleted.count(letter => letter.is_space)
  for char in spelled.join("").chars {
    if is_space(char) { left -= 1 }
    if left >= 0 or not is_space(char) { text.push_char(char) }
  }

  text
}

test "text with no more spaces than were deleted gets the same splits and joins, typed or pasted" (
  drawn: Drawn,
  strokes: List<Stroke>,
  how: Removal,
) {
  (letters, original) = (letters_of(drawn), opened_drawn(drawn))
  for from in 0..letters.size {
    for to in from + 1..=letters.size {
      text = within_allowance(strokes, letters[from..to])
      if text.is_empty() { continue }
      var typed = copy original
      remove(edit typed, letters, from, to, how)
      var pasted = copy typed
      put(edit typed, text, is_pasted: false)
      put(edit pasted, text, is_pasted: true)
      expect draft(typed) == draft(pasted)
    }
  }
}

fn splits_of(state: App) -> List<Bool> {
  state.editor.passage.decisions.map(decision => decision is :split)
}

test "one more space moves no split, and ends the edit unless it's taken straight back" (
  drawn: Drawn,
  strokes: List<Stroke>,
  how: Removal,
  is_enter: Bool,
) {
  (letters, original) = (letters_of(drawn), opened_drawn(drawn))
  for from in 0..letters.size {
    for to in from + 1..=letters.size {
      text = within_allowance(strokes, letters[from..to])
      left = letters[from..to].count(letter => letter.is_space) - text.char_list().count(is_space)
      var state = copy original
      remove(edit state, letters, from, to, how)
      press(edit state, text + " ".repeat(left))
      var before = copy state
      if state.editor.has_selection() { press(edit before, "<") }
      (splits, caret) = (splits_of(before), before.editor.caret)

      press(edit state, if is_enter { "\n" } else { " " })
      expect splits_of(state) == splits[..caret + 1] + [false] + splits[caret + 1..]

      var moved = copy state, taken_back = copy state
      press(edit taken_back, " <<")
      expect draft(taken_back) == draft(before)

      press(edit moved, "←→" + text_of(letters[from..to]))
      press(edit state, text_of(letters[from..to]))
      expect draft(state) == draft(moved)
    }
  }
}

test "after any keys, spaces that are taken straight back change no split or join" (
  bits: List<Bit>,
  keys: List<Key>,
  spaces: List<(Bool, Bool)>,
) {
  var state = opened("ก^+มี+" + bits.first_items(10).map(bit => bit.notation).join(""))
  for key in keys.first_items(15) {
    for command in commands_of(key) { state.run(command) }

    // A space would take on a stray mark, and Backspace would then take that off.
    (source, end) = (state.editor.passage, state.editor.selection().1)
    if source.chars.get(end) is some(next) and is_above_or_below(next) { continue }

    var expected = copy state, strayed = copy state
    if state.editor.has_selection() { press(edit expected, "<") }
    added = [(false, false)] + spaces.first_items(3)
    for (is_enter, is_pasted) in reverse added {
      put(edit strayed, if is_enter { "\n" } else { " " }, is_pasted)
    }

    press(edit strayed, "<".repeat(added.size))
    expect draft(strayed) == draft(expected)
  }
}

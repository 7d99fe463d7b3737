// Spaces and line breaks that are typed in place of deleted text.
import ./app { App }
import ./drafts {
  Drawn, Letter, Removal, draft, exported, is_space, letters_of, opened_drawn, press, pressed, put,
  remove, text_of,
}

test "a name that's deleted back across a space and typed again is as it was" {
  notation = "พักที่ |ศ+รี+พั+น^+ว+า|ภูเก็ต"
  expect draft(pressed(notation, "<<<<<<< ศรีพัน")) == notation.replace("^", "")
}

test "the split at a name's end doesn't travel on past a space" {
  state = pressed("พักที่|ศ+รี+พั+น+น+า^|", "<<วาริน วิวสว←→ย")
  expect draft(state) == "พักที่|ศ+รี+พั+นวาริน| วิวสวย"
  expect exported(state) == "พัก|ที่|ศรีพันวาริน วิว|สวย"
}

test "a pasted space still ends the edit, and goes before the split" {
  var state = pressed("ก+ง+ม^|ดี", "<<")
  put(edit state, " ", is_pasted: true)
  expect draft(state) == "ก |ดี"

  state = pressed("ดี ก+ง^", "<<<")
  put(edit state, " ", is_pasted: true)
  press(edit state, "กง")
  expect draft(state) == "ดี กง"
}

test "with nothing deleted, a split after a space still stays with the letter after it" {
  expect draft(pressed("พักที่ ^|ศ+รี", "โรงแรม ดี ")) == "พักที่ โรงแรม ดี |ศ+รี"
}

test "spaces after the one that ends an edit change no join" {
  expect draft(pressed("\nก+ก\n^", "<<<< \nกก\n\n")) == " \nก+ก\n\n"
}

test "a line break counts as one space, with CR LF too" {
  var state = App { ..pressed("ดี|\r\nก+ง^|", "<<<"), line_ending: "\r\n" }, other = copy state
  state.run(:new_line)
  press(edit state, "กง")
  expect draft(state) == "ดี|\r\nก+ง|"
  press(edit other, " ม ม")
  expect draft(other) == "ดี| ม| ม"
}

test "a save doesn't end the typing again, and undo still goes back a phrase at a time" {
  var state = pressed("ก+ง ม+ก|ม^", "<<<<<<กง ")
  state.run(:save)
  press(edit state, "มกม")
  expect draft(state) == "ก+ง ม+ก|ม"
  for earlier in ["ก+ง ", "ก+ง ม+ก|ม"] {
    press(edit state, "Z")
    expect draft(state) == earlier
  }
}

// What's typed is often like what was deleted.
type Stroke = letter(Letter) | sign(Sign) | again(u8) | start(u8) | end(u8)

table Sign    | text: Str {
  comma       | ","
  bracket     | "("
  first_vowel | "เ"
}

// Spells the strokes, but with no more spaces and line breaks than were deleted.
fn within_allowance(strokes: [Stroke], deleted: [Letter]) -> Text {
  spelled = strokes.first_items(5).map(stroke => match stroke {
    :letter(letter) => copy letter.text
    :sign(sign) => copy sign.text
    :again(at) => copy deleted[Int(at) % deleted.size].text
    :start(count) => text_of(deleted.first_items(Int(count)))
    :end(count) => text_of(deleted.last_items(Int(count)))
  })

  var text = "", left = deleted.count(letter => letter.is_space)
  for char in spelled.join("").chars {
    if is_space(char) { left -= 1 }
    if left >= 0 or not is_space(char) { text.push_char(char) }
  }

  text
}

test "text with no more spaces than were deleted gets the same splits and joins, typed or pasted" (
  drawn: Drawn,
  strokes: List<Stroke>,
  how: Removal,
) {
  (letters, original) = (letters_of(drawn), opened_drawn(drawn))
  for from in 0..letters.size {
    for to in from + 1..=letters.size {
      text = within_allowance(strokes, letters[from..to])
      if text.is_empty() { continue }
      var typed = copy original
      remove(edit typed, letters, from, to, how)
      var pasted = copy typed
      put(edit typed, text, is_pasted: false)
      put(edit pasted, text, is_pasted: true)
      expect draft(typed) == draft(pasted)
    }
  }
}

fn splits_of(state: App) -> List<Bool> {
  state.editor.passage.decisions.map(decision => decision is :split)
}

test "one more space moves no split, and ends the edit unless it's taken straight back" (
  drawn: Drawn,
  strokes: List<Stroke>,
  how: Removal,
  is_enter: Bool,
) {
  (letters, original) = (letters_of(drawn), opened_drawn(drawn))
  for from in 0..letters.size {
    for to in from + 1..=letters.size {
      text = within_allowance(strokes, letters[from..to])
      left = letters[from..to].count(letter => letter.is_space) - text.char_list().count(is_space)
      var state = copy original
      remove(edit state, letters, from, to, how)
      press(edit state, text + " ".repeat(left))
      var before = copy state
      if state.editor.has_selection() { press(edit before, "<") }
      (splits, caret) = (splits_of(before), before.editor.caret)

      press(edit state, if is_enter { "\n" } else { " " })
      expect splits_of(state) == splits[..caret + 1] + [false] + splits[caret + 1..]

      var moved = copy state, taken_back = copy state
      press(edit taken_back, " <<")
      expect draft(taken_back) == draft(before)

      press(edit moved, "←→" + text_of(letters[from..to]))
      press(edit state, text_of(letters[from..to]))
      expect draft(state) == draft(moved)
    }
  }
}

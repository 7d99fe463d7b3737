// Opens a draft, presses keys in it, and reads back what it has.
import ./app { App }
import ./editor { Editor }
import ./export
import ./lists { fuller_list }
import ./notation { marked, notation_of, passage_of, unmarked }
import ./word_list { WordList }

// Opens a draft in which ^ is the caret. Without one, the caret is at the start.
pub fn opened(notation: Str, listed: WordList = fuller_list()) -> App {
  var state = App.new("draft.txt", Editor.new(passage_of(notation.replace("^", "")), listed))
  if notation.cut('^') is (start, some(_)) {
    go_after(edit state, Text.from_chars(passage_of(start).chars))
  }

  state
}

// Puts the caret after `start`, which is how the text begins.
pub fn go_after(edit state: App, start: Str) {
  state.run(:move(:text_start, is_selecting: false))
  while state.editor.caret < min(start.char_count(), state.editor.passage.size()) {
    state.run(:move(:right, is_selecting: false))
  }

  expect state.editor.passage.text(0, state.editor.caret) == start
}

// Types each character, where < is Backspace, > is Delete, [ and ] are Shift with Left and Right,
// ← and → move, X cuts, V pastes what was cut, and J, K, N, R and Z are those keys with Ctrl.
pub fn press(edit state: App, keys: Str) {
  for key in marked(keys).chars {
    state.run(match key {
      '<' => :delete_backward
      '>' => :delete_forward
      '[' => :move(:left, is_selecting: true)
      ']' => :move(:right, is_selecting: true)
      '←' => :move(:left, is_selecting: false)
      '→' => :move(:right, is_selecting: false)
      'X' => :cut
      'V' => :paste
      'J' => :correct(:join)
      'K' => :correct(:split)
      'N' => :correct(:name)
      'R' => :correct(:release)
      'Z' => :undo
      else => :type_char(key)
    })
  }
}

pub fn pressed(notation: Str, keys: Str) -> App {
  var state = opened(notation)
  press(edit state, keys)
  state
}

pub fn put(edit state: App, notation: Str, is_pasted: Bool) {
  if is_pasted { state.run(:paste_text(marked(notation))) } else { press(edit state, notation) }
}

pub fn draft(state: App) -> Text { notation_of(state.editor.passage) }

// Returns the export, which has to be the same once the draft has been saved and opened again.
pub fn exported(state: App) -> Text {
  (source, listed) = (state.editor.passage, state.editor.list.value)
  expect export.text(passage_of(notation_of(source)), listed) == export.text(source, listed)
  unmarked(export.text(source, listed))
}

// Joins บ้านทะเลดาว, which is followed by `rest`.
pub fn hotel(rest: Str = "ตั้งอยู่ริมหาด") -> App {
  var state = opened("โรงแรมบ้านทะเลดาว{rest}")
  for start in ["โรงแรมบ้าน", "โรงแรมบ้านทะเล"] {
    go_after(edit state, start)
    press(edit state, "J")
  }

  state
}

// Presses the keys after `start` in that draft. They mustn't teach the list anything.
pub fn hotel_after(start: Str, keys: Str) -> App {
  var state = hotel()
  go_after(edit state, start)
  press(edit state, keys)
  expect state.editor.added_entries == hotel().editor.added_entries
  state
}

// A draft is drawn as a list of letters, so a test knows where each letter starts without asking
// the editor.
pub table Letter | text: Str | is_space: Bool {
  plain          | "ก"       | false
  other          | "ง"       | false
  with_vowel     | "มี"       | false
  with_tone      | "กี่"       | false
  long_vowel     | "า"       | false
  latin          | "b"       | false
  space          | " "       | true
  newline        | "\n"      | true
}

// A join is here twice, so that names are often several letters long.
pub table Tie | notation: Str {
  join        | "+"
  also_join   | "+"
  undecided   | ""
  split       | "|"
}

// Each letter comes with the decision after it.
pub type Drawn = List<(Letter, Tie)> where 1 <= it.size <= 8

pub fn letters_of(drawn: Drawn) -> List<Letter> { drawn.map(((letter, _)) => letter) }

pub fn text_of(letters: [Letter]) -> Text { letters.map(letter => letter.text).join("") }

pub fn opened_drawn(drawn: Drawn) -> App {
  opened(drawn.map(((letter, tie)) => "{letter.text}{tie.notation}").join(""))
}

pub type Removal = backspace | delete | cut | select

// Deletes `from..to`, or only selects it.
pub fn remove(edit state: App, letters: [Letter], from: Size, to: Size, how: Removal) {
  go_after(edit state, text_of(letters[..if how is :backspace { to } else { from }]))
  press(edit state, match how {
    :backspace => "<".repeat(text_of(letters[from..to]).char_count())
    :delete => ">".repeat(to - from)
    :cut => "]".repeat(to - from) + "X"
    :select => "]".repeat(to - from)
  })
}

pub type Letters = List<Letter> where 1 <= it.size <= 4

// A single letter that has a space after it, which in place of part of one name is still a mend.
pub fn starts_with_mend(added: [Letter]) -> Bool {
  added is [first, second, ..] and not first.is_space and second.is_space
}

pub fn is_space(char: Char) -> Bool { char is ' ' | '\n' }

// Edits in and around joined names, through the commands that the keys give.
import ./app { App }
import ./editor { Editor }
import ./export
import ./notation { marked, notation_of, passage_of, unmarked }
import ./word_list { WordList }

const sample_list: [u8] = embed "../sample/words.txt"

// A full dictionary has these short words too, which fit the pieces of a word that's been cut.
fn opened(notation: Str) -> App {
  words = WordList.parse(sample_list.utf8_lossy() + "โรง\nแร\nรา\nราย\n")
  App.new("", Editor.new(passage_of(notation), words))
}

// Puts the caret after `start`, which is how the text begins.
fn go_after(edit state: App, start: Str) {
  state.run(:move(:text_start, is_selecting: false))
  while state.editor.caret < start.char_count() { state.run(:move(:right, is_selecting: false)) }
  expect state.editor.passage.text(0, state.editor.caret) == start
}

// Types each character, where < is Backspace, > is Delete, [ and ] are Shift with Left and Right,
// X cuts, V pastes what was cut, J joins and Z undoes.
fn press(edit state: App, keys: Str) {
  for key in marked(keys).chars {
    state.run(match key {
      '<' => :delete_backward
      '>' => :delete_forward
      '[' => :move(:left, is_selecting: true)
      ']' => :move(:right, is_selecting: true)
      'X' => :cut
      'V' => :paste
      'J' => :correct(:join)
      'Z' => :undo
      else => :type_char(key)
    })
  }
}

// Returns the export, which has to be the same once the draft has been saved and opened again.
fn exported(state: App) -> Text {
  (source, words) = (state.editor.passage, state.editor.words.value)
  expect export.text(passage_of(notation_of(source)), words) == export.text(source, words)
  unmarked(export.text(source, words))
}

fn draft(state: App) -> Text { notation_of(state.editor.passage) }

// Joins บ้านทะเลดาว, which is followed by `rest`.
fn hotel(rest: Str = "ตั้งอยู่ริมหาด") -> App {
  var state = opened("โรงแรมบ้านทะเลดาว{rest}")
  for start in ["โรงแรมบ้าน", "โรงแรมบ้านทะเล"] {
    go_after(edit state, start)
    press(edit state, "J")
  }

  state
}

fn hotel_after(start: Str, keys: Str) -> App {
  var state = hotel()
  go_after(edit state, start)
  press(edit state, keys)
  expect state.editor.added_words == hotel().editor.added_words
  state
}

test "a name without its start isn't joined to the word before it" {
  state = hotel_after("โรงแรม", ">>>")
  expect exported(state) == "โรงแรม|ทะเลดาว|ตั้ง|อยู่|ริม|หาด"
}

test "a name without its end isn't joined to the word after it" {
  var state = hotel_after("โรงแรมบ้านทะเลดาว", each("<<<", "[[[X"))
  expect exported(state) == "โรงแรม|บ้านทะเล|ตั้ง|อยู่|ริม|หาด"
  press(edit state, "Z")
  expect draft(state) == draft(hotel())
}

test "a name without its middle is still one name" {
  expect exported(hotel_after("โรงแรมบ้านทะเล", "<<<<")) == "โรงแรม|บ้านดาว|ตั้ง|อยู่|ริม|หาด"
}

test "what's left of two names is two names" {
  var state = hotel("สวนดอย")
  go_after(edit state, "โรงแรมบ้านทะเลดาวสวน")
  press(edit state, "J<<<<<<")
  expect exported(state) == "โรงแรม|บ้านทะเล|ดอย"
}

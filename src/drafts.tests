// Opens a draft, presses keys in it, and reads back what it has.
import ./app { App, Command }
import ./editor { Editor }
import ./export
import ./lists { fuller_list }
import ./notation { marked, notation_of, passage_of, unmarked }
import ./passage { Passage }
import ./word_list { WordList }

// Opens a draft in which ^ is the caret. Without one, the caret is at the start.
pub fn opened(notation: Str, listed: WordList = fuller_list()) -> App {
  var state = App.new("draft.txt", Editor.new(passage_of(notation.replace("^", "")), listed))
  if notation.cut('^') is (start, some(_)) {
    go_after(edit state, Text.from_chars(passage_of(start).chars))
  }

  state
}

// Puts the caret after `start`, which is how the text begins.
pub fn go_after(edit state: App, start: Str) {
  state.run(:move(:text_start, is_selecting: false))
  while state.editor.caret < min(start.char_count(), state.editor.passage.size()) {
    state.run(:move(:right, is_selecting: false))
  }

  expect state.editor.passage.text(0, state.editor.caret) == start
}

// Types each character, where < is Backspace, > is Delete, [ and ] are Shift with Left and Right,
// ← and → move, X cuts, V pastes what was cut, and J, K, N, R and Z are those keys with Ctrl.
pub fn press(edit state: App, keys: Str) {
  for key in marked(keys).chars {
    state.run(match key {
      '<' => :delete_backward
      '>' => :delete_forward
      '[' => :move(:left, is_selecting: true)
      ']' => :move(:right, is_selecting: true)
      '←' => :move(:left, is_selecting: false)
      '→' => :move(:right, is_selecting: false)
      'X' => :cut
      'V' => :paste
      'J' => :correct(:join)
      'K' => :correct(:split)
      'N' => :correct(:name)
      'R' => :correct(:release)
      'Z' => :undo
      else => :type_char(key)
    })
  }
}

pub fn pressed(notation: Str, keys: Str) -> App {
  var state = opened(notation)
  press(edit state, keys)
  state
}

pub fn put(edit state: App, notation: Str, is_pasted: Bool) {
  if is_pasted { state.run(:paste_text(marked(notation))) } else { press(edit state, notation) }
}

pub fn draft(state: App) -> Text { notation_of(state.editor.passage) }

// Returns the export, which has to be the same once the draft has been saved and opened again.
pub fn exported(state: App) -> Text {
  (source, words) = (state.editor.passage, state.editor.words.value)
  expect export.text(passage_of(notation_of(source)), words) == export.text(source, words)
  unmarked(export.text(source, words))
}

// A draft is drawn as a list of letters, so a test knows where each letter starts without asking
// the editor.
pub table Letter | text: Str | is_space: Bool {
  plain          | "ก"       | false
  other          | "ง"       | false
  with_vowel     | "มี"       | false
  with_tone      | "กี่"       | false
  long_vowel     | "า"       | false
  latin          | "b"       | false
  space          | " "       | true
  newline        | "\n"      | true
}

// A join is here twice, so that names are often several letters long.
pub table Tie | notation: Str {
  join        | "+"
  also_join   | "+"
  undecided   | ""
  split       | "|"
}

// Each letter comes with the decision after it.
pub type Drawn = List<(Letter, Tie)> where 1 <= it.size <= 8

pub fn letters_of(drawn: Drawn) -> List<Letter> { drawn.map(((letter, _)) => letter) }

pub fn text_of(letters: [Letter]) -> Text { letters.map(letter => letter.text).join("") }

pub fn opened_drawn(drawn: Drawn) -> App {
  opened(drawn.map(((letter, tie)) => "{letter.text}{tie.notation}").join(""))
}

pub type Removal = backspace | delete | cut | select

// Deletes `from..to`, or only selects it.
pub fn remove(edit state: App, letters: [Letter], from: Size, to: Size, how: Removal) {
  go_after(edit state, text_of(letters[..if how is :backspace { to } else { from }]))
  press(edit state, match how {
    :backspace => "<".repeat(text_of(letters[from..to]).char_count())
    :delete => ">".repeat(to - from)
    :cut => "]".repeat(to - from) + "X"
    :select => "]".repeat(to - from)
  })
}

pub type Letters = List<Letter> where 1 <= it.size <= 4

// A single letter that has a space after it, which in place of part of one name is still a mend.
pub fn starts_with_mend(added: [Letter]) -> Bool {
  added is [first, second, ..] and not first.is_space and second.is_space
}

pub table Bit | notation: Str {
  joined      | "ก+"
  marked      | "มี+"
  plain       | "ง"
  tone        | "\u{e48}+"
  space       | " +"
  newline     | "\n"
  split       | "|"
}

pub type Key =
  | letter(Letter)
  | tone
  | paste(Letters)
  | backspace
  | delete
  | cut
  | left
  | right
  | select

pub fn commands_of(key: Key) -> List<Command> {
  match key {
    :letter(letter) => letter.text.char_list().map(char => Command.type_char(char))
    :tone => [:type_char('\u{e48}')]
    :paste(letters) => [:paste_text(text_of(letters))]
    :backspace => [:delete_backward]
    :delete => [:delete_forward]
    :cut => [:cut]
    :left => [:move(:left, is_selecting: false)]
    :right => [:move(:right, is_selecting: false)]
    :select => [:move(:right, is_selecting: true)]
  }
}

pub fn places_in(source: Passage) -> List<Size?> { List.filled_by(source.size(), at => at) }

// Runs one of the key's commands. `origins` says where each character once was, or is none if it's
// been put in since.
pub fn run_following(edit state: App, key: Key, command: Command, edit origins: List<Size?>) {
  (from, to) = state.editor.selection()
  size = state.editor.passage.size()
  state.run(command)
  growth = state.editor.passage.size() - size
  (start, end) = match key {
    :left | :right | :select => (from, from)
    :backspace => (to + growth, to)
    :delete => (from, from - growth)
    :letter(_) | :tone | :paste(_) | :cut => (from, to)
  }

  origins.replace_range(start, end, List<Size?>.filled(end - start + growth, none))
}

// Returns true if `key` isn't part of the edit that's been made to `before`. `pasted_at` keeps
// where spaces have been pasted in that edit.
pub fn starts_edit(
  edit state: App,
  before: Passage,
  previous: Key?,
  key: Key,
  origins: [Size?],
  edit pasted_at: Size?,
) -> Bool {
  if previous is some(:left | :right | :select) { return true }
  end = (origins.find_last_where(origin => origin is none) else -1) + 1
  if pasted_at is some(at) and end <= at { pasted_at = none }
  if previous is some(:paste(letters)) {
    if not letters.all(letter => letter.is_space) { return true }
    if pasted_at is none { pasted_at = end - letters.size }
  }

  var added = List<Char>()
  for at, char in state.editor.passage.chars {
    if origins[at] is none { added.push(char) }
  }

  // A pasted space ends an edit, and so does one more than she deleted, unless it's taken straight
  // back.
  is_ended = pasted_at is not none
    or state.editor.passage.chars.count(is_space) > before.chars.count(is_space)

  // After a mend it ends it for good. This doesn't know a mend from other replacements, so it ends
  // them all with a command that changes nothing.
  has_deleted = origins.size - added.size < before.size()
  if is_ended and has_deleted and not added.all(is_space) {
    state.run(:toggle_dividers)
    return true
  }

  match key {
    :delete => not added.is_empty()
    :backspace | :letter(:space | :newline) => false
    :paste(letters) => is_ended and not letters.all(letter => letter.is_space)
    else => is_ended
  }
}

pub fn is_space(char: Char) -> Bool { char is ' ' | '\n' }

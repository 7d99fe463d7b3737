// Punctuation and signs, through the commands that the keys give.
import ./drafts { exported, opened, pressed }

test "ฯลฯ is one sign, and isn't an unknown word" {
  var state = opened("มีสปา ฯลฯ")
  expect exported(state) == "มี|สปา ฯลฯ"
  expect not state.editor.go_to_doubt(is_forward: true)
}

test "a split inside ฯลฯ stands, and teaches the list nothing" {
  for notation in ["สปา ฯ^ลฯ", "สปา ฯล^ฯ"] {
    state = pressed(notation, "K")
    expect exported(state) == notation.replace("^", "|") and state.editor.added_words.is_empty()
  }
}

import ./drafts { draft, opened, press }

test "undo takes back a phrase at a time, with its decisions" {
  var state = opened("a|b^")
  press(edit state, "<<cd ef")
  expect state.editor.undo() and draft(state) == "cd "
  expect state.editor.undo()
    and draft(state) == "a|b"
    and state.editor.caret == 2
    and not state.editor.undo()
  expect state.editor.redo() and draft(state) == "cd "
  press(edit state, "x")
  expect not state.editor.redo()
}

test "undo brings back the selection that was typed over" {
  var state = opened("ab|cd")
  state.editor.select(3, 1)
  press(edit state, "xy<>z")
  expect draft(state) == "axz" and state.editor.undo()
  expect draft(state) == "ab|cd" and (state.editor.anchor, state.editor.caret) == (3, 1)
}

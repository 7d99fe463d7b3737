// Random sessions, checked after every command against the rules in NOTES.md.
import ./drafts { opened }
import ./export
import ./lists { small_list }
import ./notation { Piece, is_above_or_below, marked, spelled }
import ./reading
import ./word_list { WordList }

type Way = left | right | word_left | word_right | up | down | home | end

type Action =
  | key(Piece)
  | paste(Piece, Piece)
  | move(Way, is_selecting: Bool)
  | correct(Correction)
  | backspace
  | delete
  | cut
  | paste_back
  | doubt
  | select_word
  | undo
  | redo

fn commands(action: Action, format: Format) -> List<Command> {
  match action {
    :key(:newline | :crlf) => [:new_line]
    :key(piece) => marked(piece.notation).char_list().map(char => Command.type_char(char))
    :paste(first, second) => [:paste_text(marked(spelled([first, second])))]
    :move(way, is_selecting) => [:move(motion_of(way, format), is_selecting: is_selecting)]
    :correct(correction) => [:correct(correction)]
    :backspace => [:delete_backward]
    :delete => [:delete_forward]
    :cut => [:cut]
    :paste_back => [:paste]
    :doubt => [:go_to_doubt(is_forward: true)]
    :select_word => [:select_word]
    :undo => [:undo]
    :redo => [:redo]
  }
}

table motion_of(way: Way, format: Format) -> Motion {
  :left       | _ => :left
  :right      | _ => :right
  :word_left  | _ => :word_left
  :word_right | _ => :word_right
  :up         | _ => :rows(-1, format)
  :down       | _ => :rows(1, format)
  :home       | _ => :paragraph_start
  :end        | _ => :paragraph_end
}

fn started(pieces: [Piece]) -> App {
  var state = opened("โรง|แรมตากลม" + spelled(pieces), small_list())
  state.run(:move(:word_right, is_selecting: false))
  state
}

// Checks that a command changed no text but at the caret.
fn check_text(command: Command, before: Editor, after: Editor) {
  (was, now) = (before.passage, after.passage)
  (from, to) = before.selection()
  match command {
    :type_char(char) => {
      typed = Passage.from_draft("{char}").chars
      expect now.chars == was.chars[..from] + typed + was.chars[to..]
    }
    :delete_backward => {
      kept = now.size() - (was.size() - to)
      expect (kept < to or to == 0) and now.chars == was.chars[..kept] + was.chars[to..]
    }
    :delete_forward => {
      next = was.size() - (now.size() - from)
      expect (next > from or from == was.size())
        and now.chars == was.chars[..from] + was.chars[next..]
    }
    :move(_, _) | :go_to_doubt(_) | :select_word => expect now == was
    :correct(_) => expect now.chars == was.chars
    else => {}
  }
}

test "whatever is pressed, the text is as typed and the caret is on screen, off the marks" (
  pieces: List<Piece>,
  actions: List<Action>,
) {
  var state = started(pieces.first_items(12))
  for action in actions.first_items(40) {
    for command in commands(action, state.format) {
      before = copy state.editor
      state.run(command)
      check_text(command, before, state.editor)

      (chars, caret) = (state.editor.passage.chars, state.editor.caret)
      expect caret == 0
        or caret == chars.size
        or chars[caret - 1] == '\n'
        or not is_above_or_below(chars[caret])
      shown = state.editor.shown_caret()
      expect state.fit(8, 3).any(row => row.any(cell => cell.at == shown))
    }
  }

  exported = export.text(state.editor.passage, state.editor.list.value)
  expect exported.replace("\u{200b}", "").char_list() == state.editor.passage.chars
}

test "undoing everything restores the text, its decisions and its reading" (actions: List<Action>) {
  var state = started([:latin, :water])
  original = copy state.editor
  for action in actions.first_items(40) {
    for command in commands(action, state.format) { state.run(command) }
  }

  finished = copy state.editor
  var steps = 0
  while state.editor.undo() { steps += 1 }
  expect state.editor.passage == original.passage
  expect export.text(finished.passage, state.editor.list.value)
    == export.text(finished.passage, small_list())

  for _ in 0..steps { expect state.editor.redo() }
  expect state.editor.passage == finished.passage
}

// The text with its decisions, and how the list differs from the one that was opened.
data Work { source: Passage, added: Set<Entry>, removed: Set<Entry> }

fn work_of(state: App) -> Work {
  Work {
    source: state.editor.passage,
    added: state.editor.added_entries,
    removed: state.editor.removed_entries,
  }
}

test "each undo goes back to an earlier state of the work, and each redo reverses one" (
  pieces: List<Piece>,
  actions: List<Action>,
) {
  var state = started(pieces.first_items(6)), seen: List<Work> = [work_of(state)]
  for action in actions.first_items(40) {
    if action is :undo | :redo { continue }
    for command in commands(action, state.format) {
      state.run(command)
      seen.push(work_of(state))
    }
  }

  var undone = List<Work>()
  loop {
    later = work_of(state)
    if not state.editor.undo() { break }
    seen.pop()
    seen.truncate((seen.find_last_where(work => work == work_of(state)) else -1) + 1)
    expect not seen.is_empty() and work_of(state) != later
    undone.push(later)
  }

  expect work_of(state) == seen[0]
  for later in reverse undone { expect state.editor.redo() and work_of(state) == later }
}

test "a name that's learned is found by itself, and each save leaves the file with just the list" (
  pieces: List<Piece>,
  steps: List<(Action, Correction, Bool)>,
) {
  // The file has no line break at its end. No key can make หาด, so its line has to stay.
  var file = "# mine\nหาด\t7\nตา\nลม\nโรงแรม"
  var state = opened("โรงแรมตากลม" + spelled(pieces.first_items(6)), WordList.parse(file))
  var seen = Set.of(["หาด", "ตา", "ลม", "โรงแรม"].map(word => Entry.word(word)))
  for (action, correction, is_saved) in steps.first_items(15) {
    for command in commands(action, state.format) + [:correct(correction)] {
      state.run(command)
      seen.add_all(state.editor.added_entries)
    }

    if not is_saved { continue }
    file = word_list.updated_file(file, state.editor.added_entries, state.editor.removed_entries)
    reopened = WordList.parse(file)
    for entry in state.editor.added_entries {
      for part in entry.text().split(' ') {
        found = reading.of(Passage.from_draft("{part} "), reopened).words
        expect found.size == 2 and found[0].kind is :listed | :foreign
      }

      if entry is :name(name) {
        expect Editor.new(Passage.from_draft(name), reopened).spot_at_caret().name == name
      }
    }

    state.editor.mark_list_saved()
    expect file.starts_with("# mine\nหาด\t7\n")
    expect seen.all(entry => reopened.has_entry(entry) == state.editor.list.has_entry(entry))
    expect file.lines().size == 1 + seen.count(entry => reopened.has_entry(entry))
  }
}

test "no typing after a split, or before one, moves it" (actions: List<Action>, is_before: Bool) {
  // Each side is too long for these keys to delete their way to the split.
  side = "ก".repeat(45)
  var state = opened("{side}ข|ค+ง{side}", small_list())
  if not is_before { state.run(:move(:text_end, is_selecting: false)) }
  for action in actions.first_items(40) {
    if action is not (:key(_) | :paste(_, _) | :backspace | :delete | :move(:left | :right, _)) {
      continue
    }

    for command in commands(action, state.format) { state.run(command) }
  }

  expect state.editor.passage.draft().contains(marked("ข|ค+ง"))
}

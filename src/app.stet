// The state of the interface, and what each command does to it. There are no ports here.
import ./editor { Editor, Lesson, Motion, OnlyInName, Refusal }
import ./layout { Format, Row }
import ./passage { Passage, break_mark, join_mark }
import ./word_list { Entry }

pub type Correction = join | split | name | release | forget

pub type Command =
  | move(Motion, is_selecting: Bool)
  | go_to_doubt(is_forward: Bool)
  | select_word
  | select_all
  | toggle_dividers
  | type_char(Char)
  | new_line
  | delete_backward
  | delete_forward
  | paste_text(Text)
  | cut
  | copy_selection
  | paste
  | undo
  | redo
  | correct(Correction)
  | save
  | export
  | help
  | quit

pub data Save { overwrites: Bool = false, then_quits: Bool = false }

// What needs the disk, and so is left for the files module.
pub type Request = save(Save) | export

pub type Dialog = help | unsaved | overwrite(Save)

pub data App {
  title: Text,
  editor: Editor,
  format: Format = Format { width: 79, shows_dividers: true },
  // How many rows of text the screen has room for, and a gap in the first of them.
  height: Size = 20,
  top: Size = 0,
  line_ending: Text = "\n",
  clipboard: Passage? = none,
  // What the last command has to say.
  notice: Text = "",
  dialog: Dialog? = none,
  request: Request? = none,
  has_quit: Bool = false,
  saved_passage: Frozen<Passage>,
  // The draft's file as it was last read or written, or none if there wasn't one.
  draft_on_disk: Frozen<Text?>,
}

pub fn App.new(title: Str, take opened: Editor) -> App {
  App {
    title,
    saved_passage: Frozen.of(opened.passage),
    draft_on_disk: Frozen.of(none),
    editor: opened,
  }
}

pub fn App.is_draft_saved(self) -> Bool { @editor.passage == @saved_passage.value }

pub fn App.is_saved(self) -> Bool {
  @is_draft_saved() and @editor.added_entries.is_empty() and @editor.removed_entries.is_empty()
}

pub fn App.run(edit self, command: Command) {
  spec earlier = old @editor
  claim match command {
    :type_char(char) =>
      @editor.has_typed(earlier, if char == break_mark or char == join_mark { [] } else { [char] })
    :new_line => @editor.has_typed(earlier, Passage.from_draft(old @line_ending).chars)
    :delete_backward => @editor.has_deleted_backward(earlier)
    :delete_forward => @editor.has_deleted_forward(earlier)
    :cut => if earlier.has_selection() {
      @editor.has_typed(earlier, [])
    } else {
      @editor.passage == earlier.passage
    }
    :paste => if old @clipboard is some(copied) {
      @editor.has_typed(earlier, copied.chars)
    } else {
      @editor.passage == earlier.passage
    }
    :paste_text(text) => @editor.has_typed(earlier, pasted(text, old @line_ending).chars)
    :correct(_) => @editor.passage.chars == earlier.passage.chars
    :undo | :redo => true
    else => @editor.passage == earlier.passage
  }

  claim if earlier.is_off_marks() and command is not (:undo | :redo) { @editor.is_off_marks() }

  // No command ends the program while there's unsaved work, or makes that look saved.
  claim if @has_quit and not old @has_quit { command is :quit and @is_saved() }
  claim @saved_passage.value == old @saved_passage.value

  @notice.clear()
  match command {
    :type_char(char) => return @editor.type_text("{char}")
    :new_line => return @editor.type_text(@line_ending)
    :delete_backward => return @editor.delete_backward()
    :delete_forward => return @editor.delete_forward()
    :paste_text(text) => return @editor.paste(pasted(text, @line_ending))
    :cut => if @copy_selection() { return @editor.paste(Passage.from_draft("")) }
    :paste => if @clipboard is some(copied) {
      return @editor.paste(copied)
    } else {
      @notice = "Nothing has been copied."
    }
    :copy_selection => _ = @copy_selection()
    :move(how, is_selecting) => @editor.move(how, is_selecting)
    :go_to_doubt(is_forward) => if not @editor.go_to_doubt(is_forward) {
      @notice = "There are no rival readings or unknown words."
    }
    :select_word => @editor.select_word()
    :select_all => @editor.select_all()
    :toggle_dividers => @format.shows_dividers = not @format.shows_dividers
    :undo => if not @editor.undo() { @notice = "There's nothing to undo." }
    :redo => if not @editor.redo() { @notice = "There's nothing to redo." }
    :correct(correction) => @notice = @correct(correction) catch e {
      match e {
        Refusal(refusal) => copy refusal.message
        OnlyInName(only) => "{only.word} is only listed as part of the name {only.name}."
      }
    }
    :save => @request = :save(Save {})
    :export => @request = :export
    :help => @dialog = :help
    :quit => if @is_saved() { @has_quit = true } else { @dialog = :unsaved }
  }

  // The commands that edit the text have returned by now.
  @editor.end_edit_at(:other_command)
}

// A terminal sends a pasted line break as CR.
fn pasted(text: Str, line_ending: Str) -> Passage {
  lines = text.replace("\r\n", "\n").replace("\r", "\n")
  Passage.from_draft(lines.replace("\n", line_ending))
}

// Returns what to tell the user.
fn App.correct(edit self, correction: Correction) -> Text {
  claim @editor.passage.chars == old @editor.passage.chars
  claim if (old @editor).is_off_marks() { @editor.is_off_marks() }

  @editor.settle_caret()
  match correction {
    :join => "Joined." + described(@editor.join())
    :split => "Split." + described(@editor.split())
    :name => "Marked as one name." + described(@editor.name())
    :release => {
      @editor.release()
      "Your list decides here again."
    }
    :forget => {
      lesson = @editor.forget()
      is_still_word = lesson.forgotten.any(entry => @editor.list.has(entry.text()))
      "{described(lesson).trim()}{if is_still_word { " It still counts as a word." } else { "" }}"
    }
  }
}

fn described(lesson: Lesson) -> Text {
  var description = ""
  if not lesson.learned.is_empty() {
    description.add(" Added {as_phrase(lesson.learned)} to your list.")
  }

  if not lesson.forgotten.is_empty() {
    description.add(" Removed {as_phrase(lesson.forgotten)} from your list.")
  }

  if lesson.is_unlistable {
    description.add(" Your list can't hold it, so it wasn't added.")
  }

  description
}

fn as_phrase(entries: [Entry]) -> Text { entries.map(entry => entry.text()).join(" and ") }

fn App.copy_selection(edit self) -> Bool {
  if @editor.has_selection() {
    @clipboard = @editor.selected()
  } else {
    @notice = "Nothing is selected. Ctrl-Q quits."
  }

  @editor.has_selection()
}

// Scrolls as little as it takes to show the caret in an area of this size, and returns its rows.
pub fn App.fit(edit self, columns: Size, height: Size) -> List<Row> {
  (@format.width, @height) = (max(columns - 1, 0), max(height, 1))
  (source, caret) = (@editor.passage, @editor.shown_caret())
  var rows = layout.rows_from(source, @editor.list.value, @format, min(@top, caret), @height)
  if not rows.any(row => row.any(cell => cell.at == caret)) {
    rows = layout.rows_up_to(source, @editor.list.value, @format, caret, @height)
  }

  @top = rows[0][0].at
  rows
}

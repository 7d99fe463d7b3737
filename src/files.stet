// Opens, saves and exports. This is the only module that touches files.
import file_changes { Snapshot }
import io
import ./app { App }
import ./editor { Editor }
import ./export
import ./page
import ./passage { Passage }
import ./word_list { WordList }

pub data Files { draft: Path, list: Path, export: Path, page: Path? }

// One file has been given two jobs, so writing it would destroy the other.
pub type SameFile {}

pub SameFile is Shown {
  fn text(self) -> LogLine {
    "the draft, the word list, the export and any page have to be different files"
  }
}

fn read_if_there(path: Path) -> Text? {
  io.read_text(path) catch io.Error { reason: :missing, .. } { none }
}

// `is_same_file` sees through hard links, but only `is_within` works before the file exists.
fn is_one_file(first: Path, second: Path) -> Bool {
  io.is_same_file(first, second) or (io.is_within(first, second) and io.is_within(second, first))
}

fn Files.check_distinct(self) {
  if is_one_file(@draft, @list) or is_one_file(@draft, @export) or is_one_file(@list, @export) {
    fail SameFile {}
  }
}

fn Files.check_page_distinct(self, path: Path) {
  if is_one_file(path, @draft) or is_one_file(path, @list) or is_one_file(path, @export) {
    fail SameFile {}
  }
}

// A draft or a list that's missing starts empty, and is created when it's first saved.
pub fn Files.open(self, title: Str) -> App {
  @check_distinct()
  if @page is some(path) { @check_page_distinct(path) }
  (draft, list) = (read_if_there(@draft), read_if_there(@list))
  text = draft else ""
  opened = Editor.new(Passage.from_file(text), WordList.parse(list else ""))
  App {
    ..App.new(title, opened),
    draft_on_disk: Frozen.of(draft),
    line_ending: if text.contains("\r\n") { "\r\n" } else { "\n" },
    notice: if list is none { "That word list doesn't exist yet, so it starts empty." } else { "" },
  }
}

// Unless it `overwrites`, this fails with `changed` if another program has written the draft.
fn Files.save_draft(self, edit state: App, overwrites: Bool) {
  spec source = old state.editor.passage
  claim before io.save(_, bytes, _) { overwrites and bytes == source.file().bytes }
  claim before Snapshot.replace_if_unchanged(_, _, bytes, _) { bytes == source.file().bytes }

  // The draft only counts as saved once it's been written.
  claim if succeeds {
    (io.save returned _ or Snapshot.replace_if_unchanged returned _)
      and state.saved_passage.value == source
  } else {
    state.saved_passage.value == old state.saved_passage.value
  }

  draft = state.editor.passage.file()
  if overwrites {
    io.save(@draft, draft)
  } else {
    seen = Snapshot { bytes: state.draft_on_disk.value.map(text => copy text.bytes) }
    seen.replace_if_unchanged(@draft, draft)
  }

  state.saved_passage = Frozen.of(state.editor.passage)
  state.draft_on_disk = Frozen.of(draft)
}

// Only this session's changes are made to the file, so lines that others have added are kept.
fn Files.save_list(self, edit state: App) {
  claim if fails {
    identical(state, old state)
  } else {
    identical(state, old state) or io.update returned _
  }

  (added, removed) = (state.editor.added_entries, state.editor.removed_entries)
  if added.is_empty() and removed.is_empty() { return }

  @check_distinct()
  io.update(@list, contents => {
    file = (contents else []).utf8() else fail io.error(@list, :not_utf8)
    word_list.updated_file(file, added, removed).into_bytes()
  })

  state.editor.mark_list_saved()
}

fn Files.save(self, edit state: App, how: app.Save) {
  claim if state.has_quit and not old state.has_quit { how.then_quits and state.is_saved() }

  @save_draft(edit state, how.overwrites) catch e {
    if e.reason is :changed {
      state.dialog = :overwrite(how)
    } else {
      state.notice = "Not saved: {e}"
    }

    return
  }

  @save_list(edit state) catch e {
    state.notice = "The draft is saved, but your list isn't: {e}"
    return
  }

  state.notice = "Saved."
  if how.then_quits { state.has_quit = true }
}

fn Files.write_export(self, state: App) {
  claim before io.save(_, bytes, _) {
    Files.check_distinct returned _
      and bytes == export.text(state.editor.passage, state.editor.list.value).bytes
  }

  @check_distinct()
  io.save(@export, export.text(state.editor.passage, state.editor.list.value))
}

fn Files.write_page(self, path: Path, state: App) {
  claim before io.save(_, bytes, _) {
    Files.check_page_distinct returned _
      and bytes == page.text(state.editor.passage, state.editor.list.value).bytes
  }

  @check_page_distinct(path)
  io.save(path, page.text(state.editor.passage, state.editor.list.value))
}

// Writes the export and any page, each even if the other fails, and returns what to tell the user.
// That says what failed before it says why, since the status line may cut it short.
fn Files.publish(self, state: App) -> Text {
  var export_error: Text? = none, page_error: Text? = none
  @write_export(state) catch e { export_error = "{e}" }
  path = @page else {
    if export_error is some(why) { return "Not exported: {why}" }
    return "Exported to {@export.display()}."
  }

  @write_page(path, state) catch e { page_error = "{e}" }
  match (export_error, page_error) {
    (none, none) => "Exported to {@export.display()} and {path.display()}."
    (some(why), none) => "The export wasn't written, but the page was: {why}"
    (none, some(why)) => "The page wasn't written, but the export was: {why}"
    (some(first), some(second)) => "Neither the export nor the page was written: {first}; {second}"
  }
}

// Does what the last key asked for, if anything.
pub fn Files.serve(self, edit state: App) {
  request = state.request.take() else return
  match request {
    :save(how) => @save(edit state, how)
    :export => state.notice = @publish(state)
  }
}

// Saves a copy of the draft in the working folder under a new name, and returns that.
fn save_copy(draft: Str) -> Path {
  var number = 0
  loop {
    number += 1
    path: Path = "rescued-draft-{number}.txt"
    io.save_new(path, draft) catch io.Error { reason: :exists, .. } { continue }
    return path
  }
}

// Keeps unsaved work when the editor is stopped with no chance to ask. The draft's own file is left
// alone, since she may not have wanted these changes.
pub fn Files.rescue(self, edit state: App) {
  @save_list(edit state) catch e {
    io.print_error("thai-editor: your new names weren't saved: {e}")
  }

  if state.is_draft_saved() { return }

  draft = state.editor.passage.file()
  path = save_copy(draft) catch e {
    io.print_error("thai-editor: can't save your draft, so it's printed instead: {e}")
    return Console.print(draft)
  }

  io.print_error("thai-editor: your unsaved draft is in {path.display()}")
}

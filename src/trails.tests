// Presses random keys, and follows each character through the edits that they make. Where an edit
// ends is worked out by a model, without asking the editor.
import ./app { App, Command }
import ./drafts { Letter, Letters, is_space, text_of }
import ./passage { Passage }

// The drafts that the keys are pressed in are made of these.
pub table Bit | notation: Str {
  joined      | "ก+"
  marked      | "มี+"
  plain       | "ง"
  tone        | "\u{e48}+"
  space       | " +"
  newline     | "\n"
  split       | "|"
}

pub type Key =
  | letter(Letter)
  | tone
  | paste(Letters)
  | backspace
  | delete
  | cut
  | left
  | right
  | select

pub fn commands_of(key: Key) -> List<Command> {
  match key {
    :letter(letter) => letter.text.char_list().map(char => Command.type_char(char))
    :tone => [:type_char('\u{e48}')]
    :paste(letters) => [:paste_text(text_of(letters))]
    :backspace => [:delete_backward]
    :delete => [:delete_forward]
    :cut => [:cut]
    :left => [:move(:left, is_selecting: false)]
    :right => [:move(:right, is_selecting: false)]
    :select => [:move(:right, is_selecting: true)]
  }
}

// One edit: the text before it, and a snapshot after each of its commands.
pub data Trail { before: Passage, snapshots: List<Snapshot> }

// `origins` says where each character was before the edit, or is none if it's been put in since.
pub data Snapshot { after: Passage, origins: List<Size?> }

// Presses the keys, and returns the edits that they make.
pub fn trails_of(take state: App, keys: [Key]) -> List<Trail> {
  var trails = List<Trail>(), open = OpenTrail.new(state)
  for key in keys {
    for command in commands_of(key) {
      // The model can't tell a mend from other replacements, so it ends them all as a mend ends,
      // with a command that changes nothing.
      may_be_mend = open.may_be_ended_mend()
      if may_be_mend { state.run(:toggle_dividers) }
      if may_be_mend or open.ends_before(key) {
        trails.push(replace(edit open, OpenTrail.new(state)).trail)
      }

      open.run(edit state, key, command)
      if ends_after(key) { trails.push(replace(edit open, OpenTrail.new(state)).trail) }
    }
  }

  trails + [open.trail]
}

// `pasted_at` is where spaces have been pasted in this edit, while they're still there.
type OpenTrail { trail: Trail, now: Snapshot, pasted_at: Size? = none }

fn OpenTrail.new(state: App) -> OpenTrail {
  source = state.editor.passage
  OpenTrail {
    trail: Trail { before: source, snapshots: [] },
    now: Snapshot { after: source, origins: List.filled_by(source.size(), at => at) },
  }
}

// Runs one of the key's commands, and takes a snapshot.
fn OpenTrail.run(edit self, edit state: App, key: Key, command: Command) {
  (from, to) = state.editor.selection()
  state.run(command)
  growth = state.editor.passage.size() - @now.after.size()
  (start, end) = match key {
    :left | :right | :select => (from, from)
    :backspace => (to + growth, to)
    :delete => (from, from - growth)
    :letter(_) | :tone | :paste(_) | :cut => (from, to)
  }

  @now.after = state.editor.passage
  @now.origins.replace_range(start, end, List<Size?>.filled(end - start + growth, none))
  @trail.snapshots.push(@now)

  added_end = (@now.origins.find_last_where(origin => origin is none) else -1) + 1
  if @pasted_at is some(at) and added_end <= at { @pasted_at = none }
  if key is :paste(letters) and are_spaces(letters) and @pasted_at is none {
    @pasted_at = added_end - letters.size
  }
}

fn OpenTrail.added(self) -> List<Char> {
  var added = List<Char>()
  for at, char in @now.after.chars {
    if @now.origins[at] is none { added.push(char) }
  }

  added
}

// A pasted space ends an edit, and so does one more than she deleted, unless it's taken straight
// back.
fn OpenTrail.is_ended_by_spaces(self) -> Bool {
  @pasted_at is not none or @now.after.chars.count(is_space) > @trail.before.chars.count(is_space)
}

// After a mend, such a space ends it for good.
fn OpenTrail.may_be_ended_mend(self) -> Bool {
  added = @added()
  has_deleted = @now.origins.size - added.size < @trail.before.size()
  @is_ended_by_spaces() and has_deleted and not added.all(is_space)
}

fn OpenTrail.ends_before(self, key: Key) -> Bool {
  match key {
    :delete => not @added().is_empty()
    :backspace | :letter(:space | :newline) => false
    :paste(letters) => @is_ended_by_spaces() and not are_spaces(letters)
    else => @is_ended_by_spaces()
  }
}

fn ends_after(key: Key) -> Bool {
  key is :left | :right | :select or (key is :paste(letters) and not are_spaces(letters))
}

fn are_spaces(letters: [Letter]) -> Bool { letters.all(letter => letter.is_space) }

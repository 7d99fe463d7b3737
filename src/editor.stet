// The text that's being edited, with its word list, caret and selection.
part corrections, edit_ends, history, typing, typing_rules

import ./edits { Edit }
import ./gaps
import ./joins
import ./layout { Format }
import ./matching { Word }
import ./motion { Spot }
import ./passage { Decision, Passage }
import ./splits
import ./thai
import ./word_list { Entry, WordList }

pub type Editor {
  pub readonly passage: Passage,
  // The editor is copied for each key, and this makes that cheap.
  pub readonly list: Frozen<WordList>,
  // How the list differs from when it was last opened or saved.
  pub readonly added_entries: Set<Entry> = Set(),
  pub readonly removed_entries: Set<Entry> = Set(),
  pub readonly caret: Size = 0,
  // The selection's other end. Nothing is selected while it's at the caret.
  anchor: Size = 0,
  // The column that Up and Down come back to after a short row.
  column: Size? = none,
  past: List<Frozen<Step>> = [],
  future: List<Frozen<Step>> = [],
  // The edit that ends at the caret, if the next key that changes the text continues it. It can
  // outlast a step, since a cut is undone by itself, and typing again what was deleted is no step.
  open_edit: Frozen<OpenEdit>? = none,
  // Whether the next key that types or deletes continues the last step.
  is_step_open: Bool = false,
}
  claim if @open_edit is some(open) {
    @anchor == @caret and @caret == open.change.from + open.change.inserted.chars.size
  }

pub type Motion =
  | left
  | right
  | word_left
  | word_right
  | rows(Int, Format)
  | paragraph_start
  | paragraph_end
  | text_start
  | text_end

// Neither end of the selection is between a letter and its mark.
pub spec fn Editor.is_off_marks(self) -> Bool {
  not gaps.is_before_mark(@passage.chars, @anchor)
    and not gaps.is_before_mark(@passage.chars, @caret)
}

pub fn Editor.new(take source: Passage, take list: WordList) -> Editor {
  claim result.passage == source and result.is_off_marks()

  Editor { passage: source, list: Frozen.of(list) }
}

pub fn Editor.mark_list_saved(edit self) { (@added_entries, @removed_entries) = (Set(), Set()) }

pub fn Editor.selection(self) -> (Size, Size) { (min(@anchor, @caret), max(@anchor, @caret)) }

pub fn Editor.has_selection(self) -> Bool { @anchor != @caret }

pub fn Editor.word_at_caret(self) -> Word? { motion.word_at(@passage, @list.value, @caret) }

pub fn Editor.spot_at_caret(self) -> Spot { motion.spot_at(@passage, @list.value, @caret) }

fn Editor.select(edit self, anchor: Size, caret: Size) {
  (@anchor, @caret, @column) = (anchor, caret, none)
  (@open_edit, @is_step_open) = (none, false)
}

// Typing can leave the caret inside a cluster, and then it's shown at the end of that.
pub fn Editor.shown_caret(self) -> Size {
  claim not gaps.is_before_mark(@passage.chars, result)

  motion.snapped(@passage, @caret)
}

// A move or a correction starts from where she sees the caret.
pub fn Editor.settle_caret(edit self) {
  claim @passage == old @passage
  claim if (old self).is_off_marks() { @is_off_marks() }

  shown = @shown_caret()
  if shown != @caret { @select(shown, shown) }
}

pub fn Editor.move(edit self, how: Motion, is_selecting: Bool) {
  claim @passage == old @passage and @open_edit is none
  claim if (old self).is_off_marks() { @is_off_marks() }
  claim if how is :word_left | :word_right { gaps.may_end_word(@passage, @caret) }

  @settle_caret()
  (from, to) = @selection()
  is_collapsing = @has_selection() and not is_selecting
  var column: Size? = none
  caret = match how {
    :left => if is_collapsing { from } else { motion.previous_cluster(@passage, @caret) }
    :right => if is_collapsing { to } else { motion.next_cluster(@passage, @caret) }
    :word_left => motion.previous_word_start(@passage, @list.value, @caret)
    :word_right => motion.next_word_end(@passage, @list.value, @caret)
    :rows(count, format) => {
      (at, aim) = motion.by_rows(@passage, @list.value, format, @caret, count, @column)
      column = aim
      at
    }
    :paragraph_start => @passage.paragraph_at(@caret).0
    :paragraph_end => motion.paragraph_end(@passage, @caret)
    :text_start => 0
    :text_end => @passage.size()
  }

  @select(if is_selecting { @anchor } else { caret }, caret)
  @column = column
}

// Returns false if the text has no doubtful or unknown words.
pub fn Editor.go_to_doubt(edit self, is_forward: Bool) -> Bool {
  found = if is_forward {
    motion.next_doubt(@passage, @list.value, @caret)
  } else {
    motion.previous_doubt(@passage, @list.value, @caret)
  }

  at = found else return false
  @select(at, at)
  true
}

pub fn Editor.select_word(edit self) {
  if @word_at_caret() is some(word) { @select(word.from, word.to) }
}

pub fn Editor.select_all(edit self) { @select(0, @passage.size()) }

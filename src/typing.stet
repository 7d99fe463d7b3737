part of editor

// Returns the edit as it stands once a key has put `inserted` in place of `from..to`.
fn Editor.edit_with(
  self,
  from: Size,
  to: Size,
  inserted: Passage,
  is_pasted: Bool = false,
) -> OpenEdit {
  require from <= @caret <= to <= @passage.chars.size
  claim @is_edit(result.change, from, to, inserted)
  claim if not is_pasted and @is_typing_again(result.change) { result.ending is none }

  var start = from, end = to

  // A stray mark that becomes part of the letter before it is edited too.
  if (inserted.chars.last() else @passage.chars[..from].last() else '\n') != '\n' {
    while end < @passage.size() and thai.is_mark(@passage.chars[end]) { end += 1 }
  }

  if @open_edit is some(open) {
    (start, end) = (min(start, open.change.from), max(end, open.change.end()))
  }

  var removed = @passage.slice(start, end)
  if @open_edit is some(open) {
    removed.overwrite(open.change.from - start, open.change.end() - start, open.change.removed)
  }

  var whole = Passage.from_marked(@passage.chars[start..end])
  whole.overwrite(from - start, to - start, inserted)
  change = Edit { from: start, removed, inserted: whole }
  OpenEdit { ending: @ending_of(change, from, inserted.chars, is_pasted), change }
}

// Puts the edit in place of what there is of it so far, which ends at `end`. If it's a mend and
// then a space or closing punctuation, those are applied as two edits.
fn apply(edit source: Passage, change: Edit, end: Size) {
  claim is_applied(old source, source, change, end)

  size = joins.mend_size(source.chars, change) else return apply_whole(edit source, change, end)
  var mend = Edit { ..change, inserted: change.inserted.slice(0, size) }
  mend.inserted.decide(size, :undecided)
  apply_whole(edit source, mend, end)

  from = mend.end()
  inserted = change.inserted.slice(size, change.inserted.size())
  rest = Edit { from, removed: source.slice(from, from), inserted }
  apply_whole(edit source, rest, from)
}

// Applies all of the edit at once, to the text as it first stood. So deleting a letter and putting
// in another is a replacement, and a split beside it stays on the same side.
fn apply_whole(edit source: Passage, change: Edit, end: Size) {
  claim is_applied_whole(old source, source, change, end)

  splits.carry(edit source, change, end)
  joins.carry(edit source, change)
}

// Puts `text` in place of `from..to`, as part of the open edit if there is one. For undo, keys that
// type and delete at one place make up a single step, and a paste is a step by itself.
fn Editor.put(edit self, from: Size, to: Size, text: Passage, is_pasted: Bool) {
  claim @has_put(old self, from, to, text.chars)
  spec extended = (old self).edit_with(from, to, text, is_pasted)
  spec old_end = extended.change.end() - text.chars.size + (to - from)
  claim is_applied(
    old @passage,
    @passage,
    (old self).with_decisions_pinned(extended, from, to, old_end),
    old_end,
  )
  claim is_pasted or @open_edit is not none
  claim if @open_edit is some(open) {
    open.value == extended
      and @first_chars() == (old self).first_chars()
      and @first_decisions() == (old self).first_decisions()
  }

  open = @edit_with(from, to, text, is_pasted)
  (start, new_end) = (open.change.from, open.change.end())
  end = new_end - text.size() + (to - from)
  step = if is_pasted { @begin_step(start, end) } else { @continue_step(start, end) }
  apply(edit @passage, @with_decisions_pinned(open, from, to, end), end)
  @put_caret(from + text.size())
  has_changed = @end_step(step, new_end)
  @is_step_open = has_changed and not is_pasted and not text.chars.any(gaps.is_space)
  if stays_open(text, is_pasted) { @open_edit = Frozen.of(open) }
}

// An edit can put a letter in front of a stray mark, and the caret mustn't be left between them.
// It can be left inside any other cluster, as when half a flag has paired up with the next flag.
fn Editor.put_caret(edit self, at: Size) {
  claim @passage == old @passage and @is_off_marks() and @anchor == @caret and @open_edit is none
  claim @is_caret_after(at)

  var caret = at
  if at > 0 and @passage.chars[at - 1] != '\n' {
    while caret < @passage.size() and thai.is_mark(@passage.chars[caret]) { caret += 1 }
  }

  @select(caret, caret)
}

// Types what one key gives.
pub fn Editor.type_text(edit self, text: Str) {
  claim @has_typed(old self, Passage.from_draft(text).chars)
  claim @has_typed_again(old self, Passage.from_draft(text))

  typed = Passage.from_draft(text)
  if typed.decisions.any(decision => decision is not :undecided) { return @paste(typed) }
  @end_edit_at(:text(typed))
  (from, to) = @selection()
  @put(from, to, typed, is_pasted: false)
}

// As in other Thai editors, this takes off one mark at a time, so a wrong tone is quick to mend.
pub fn Editor.delete_backward(edit self) {
  claim @has_deleted_backward(old self)

  var (from, to) = @selection()
  if from == to and to > 0 {
    from = if thai.is_mark(@passage.chars[to - 1]) {
      to - 1
    } else {
      motion.previous_cluster(@passage, to)
    }
  }

  @put(from, to, Passage.from_marked([]), is_pasted: false)
}

pub fn Editor.delete_forward(edit self) {
  claim @has_deleted_forward(old self)

  @end_edit_at(:delete)
  (from, to) = @selection()
  end = if from == to { motion.next_cluster(@passage, to) } else { to }
  @put(from, end, Passage.from_marked([]), is_pasted: false)
}

pub fn Editor.paste(edit self, inserted: Passage) {
  claim @has_typed(old self, inserted.chars)

  @end_edit_at(:text(inserted))
  (from, to) = @selection()
  @put(from, to, inserted, is_pasted: true)
}

// The decisions at the selection's ends are about its neighbors, so they aren't copied.
pub fn Editor.selected(self) -> Passage {
  (from, to) = @selection()
  var piece = @passage.slice(from, to)
  piece.decide(0, :undecided)
  piece.decide(piece.size(), :undecided)
  piece
}

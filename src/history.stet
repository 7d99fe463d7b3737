part of editor

// One change, with what it takes to undo and redo it.
type Step {
  from: Size,
  before: Passage,
  after: Passage,
  // These are the anchor and the caret.
  selection_before: (Size, Size),
  selection_after: (Size, Size),
  lesson: Lesson = Lesson {},
  // The names that a correction made, whether or not the list had them already.
  named: List<Name> = [],
}

// Notes how `from..to` stands, before a change to it.
fn Editor.begin_step(self, from: Size, to: Size) -> Step {
  before = @passage.slice(from, to)
  selection = (@anchor, @caret)
  Step { from, before, after: before, selection_before: selection, selection_after: selection }
}

// The same, for a key that types or deletes. If it continues the last step, that's taken out of the
// history, and the result has both.
fn Editor.continue_step(edit self, from: Size, to: Size) -> Step {
  earlier = (if @is_step_open { @past.pop() } else { none }) else return @begin_step(from, to)
  var step = @begin_step(min(from, earlier.from), to)
  offset = earlier.from - step.from
  step.before.overwrite(offset, offset + earlier.after.size(), earlier.before)
  step.selection_before = earlier.selection_before
  step
}

// Records the change, which now ends at `to`. Returns false if nothing has changed.
fn Editor.end_step(edit self, take step: Step, to: Size) -> ignorable Bool {
  step.after = @passage.slice(step.from, to)
  step.selection_after = (@anchor, @caret)
  if step.after == step.before and step.lesson == (Lesson {}) { return false }
  @past.push(Frozen.of(step))
  @future.clear()
  true
}

fn Editor.change_list(edit self, removed: [Entry], added: [Entry]) {
  // allow(slow-guard): it looks up one word, and catches a history that's out of step.
  for entry in removed { @set_listed(entry, false) }

  // allow(slow-guard): as above.
  for entry in added { @set_listed(entry, true) }
}

fn Editor.revert(edit self, step: Step) {
  @passage.overwrite(step.from, step.from + step.after.size(), step.before)
  @change_list(step.lesson.learned, step.lesson.forgotten)
  @select(step.selection_before.0, step.selection_before.1)
}

// This and `redo` return false if there's nothing to do.
pub fn Editor.undo(edit self) -> Bool {
  step = @past.pop() else return false
  @revert(step.value)
  @future.push(step)
  true
}

pub fn Editor.redo(edit self) -> Bool {
  step = @future.pop() else return false
  @passage.overwrite(step.from, step.from + step.before.size(), step.after)
  @change_list(step.lesson.forgotten, step.lesson.learned)
  @select(step.selection_after.0, step.selection_after.1)
  @past.push(step)
  true
}

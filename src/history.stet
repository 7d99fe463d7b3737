part of editor

// One change, with what it takes to undo and redo it.
type Step {
  from: Size,
  before: Passage,
  after: Passage,
  // These are the anchor and the caret.
  selection_before: (Size, Size),
  selection_after: (Size, Size),
  lesson: Lesson = Lesson {},
}

// Notes how `from..to` stands, before a change to it.
fn Editor.begin_step(self, from: Size, to: Size) -> Step {
  before = @passage.slice(from, to)
  selection = (@anchor, @caret)
  Step { from, before, after: before, selection_before: selection, selection_after: selection }
}

// Records the change, which now ends at `to`. Returns false if nothing has changed.
fn Editor.end_step(edit self, take step: Step, to: Size) -> ignorable Bool {
  step.after = @passage.slice(step.from, to)
  step.selection_after = (@anchor, @caret)
  if step.after == step.before and step.lesson == (Lesson {}) { return false }
  @past.push(Frozen.of(step))
  @future.clear()
  true
}

fn Editor.revert(edit self, step: Step) {
  @passage.overwrite(step.from, step.from + step.after.size(), step.before)
  for name in step.lesson.learned { @set_listed(name.text, false) }
  for word in step.lesson.forgotten { @set_listed(word, true) }
  @select(step.selection_before.0, step.selection_before.1)
}

// This and `redo` return false if there's nothing to do.
pub fn Editor.undo(edit self) -> Bool {
  step = @past.pop() else return false
  @revert(step.value)
  @future.push(step)
  true
}

pub fn Editor.redo(edit self) -> Bool {
  step = @future.pop() else return false
  @passage.overwrite(step.from, step.from + step.before.size(), step.after)
  for word in step.lesson.forgotten { @set_listed(word, false) }
  for name in step.lesson.learned { @set_listed(name.text, true) }
  @select(step.selection_after.0, step.selection_after.1)
  @past.push(step)
  true
}

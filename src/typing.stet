part of editor

// Keys that type and delete at one place make up a single change, which is undone and made again at
// each key. So deleting a letter and typing another is a replacement, and a split beside it stays
// on the same side.
fn Editor.type_over(edit self, from: Size, to: Size, chars: [Char]) {
  var start = from, end = to, typed = copy chars
  if @is_typing
      and @past.last() is some(open)
      and from <= open.from + open.after.size()
      and open.from <= to {
    (start, end) = (min(from, open.from), max(to, open.from + open.after.size()))
    typed = @passage.chars[start..from] + chars + @passage.chars[to..end]
    end += open.before.size() - open.after.size()
    earlier = @past.pop() else panic("the open step is the last")
    @revert(earlier.value)
  }

  step = @begin_step(start, end)
  splice.retype(edit @passage, start, end, typed)
  joins.carry(edit @passage, start, step.before, Passage.from_marked(typed))
  @put_caret(from + chars.size)
  has_changed = @end_step(step, start + typed.size)
  @is_typing = has_changed and not chars.any(gaps.is_space)
}

// An edit can put a letter in front of a stray mark, and the caret mustn't be left between them.
fn Editor.put_caret(edit self, at: Size) {
  caret = motion.snapped(@passage, at)
  @select(caret, caret)
}

// Types what one key gives.
pub fn Editor.type_text(edit self, text: Str) {
  typed = Passage.from_draft(text)
  if typed.decisions.any(decision => decision is not :undecided) { return @paste(typed) }
  (from, to) = @selection()
  @type_over(from, to, typed.chars)
}

// As in other Thai editors, this takes off one mark at a time, so a wrong tone is quick to mend.
pub fn Editor.delete_backward(edit self) {
  var (from, to) = @selection()
  if from == to and to > 0 {
    from = if thai.is_mark(@passage.chars[to - 1]) {
      to - 1
    } else {
      motion.previous_cluster(@passage, to)
    }
  }

  @type_over(from, to, [])
}

pub fn Editor.delete_forward(edit self) {
  (from, to) = @selection()
  @type_over(from, if from == to { motion.next_cluster(@passage, to) } else { to }, [])
}

pub fn Editor.paste(edit self, inserted: Passage) {
  (from, to) = @selection()
  step = @begin_step(from, to)
  splice.replace_range(edit @passage, from, to, inserted)
  joins.carry(edit @passage, from, step.before, inserted)
  @put_caret(from + inserted.size())
  @end_step(step, from + inserted.size())
}

// The decisions at the selection's ends are about its neighbors, so they aren't copied.
pub fn Editor.selected(self) -> Passage {
  (from, to) = @selection()
  var piece = @passage.slice(from, to)
  piece.decide(0, :undecided)
  piece.decide(piece.size(), :undecided)
  piece
}

// What the keys that type, delete and paste are proved to do.
part of editor

// Where the edit starts that a key at `from` is part of.
spec fn Editor.edit_start(self, from: Int) -> Int {
  if @open_edit is some(open) { min(from, open.change.from) } else { from }
}

// The text as it was before the open edit, if there is one.
spec fn Editor.first_chars(self) -> [Char] {
  open = @open_edit else return @passage.chars
  @passage.chars[..open.change.from] + open.change.removed.chars + @passage.chars[@caret..]
}

spec fn Editor.first_decisions(self) -> [Decision] {
  open = @open_edit else return @passage.decisions
  @passage.decisions[..open.change.from]
    + open.change.removed.decisions
    + @passage.decisions[@caret + 1..]
}

// `change` is the open edit, if any, along with a key that puts `inserted` in place of `from..to`.
spec fn Editor.is_edit(self, change: Edit, from: Int, to: Int, inserted: Passage) -> Bool {
  (chars, decisions) = (@passage.chars, @passage.decisions)
  end = change.from + change.inserted.chars.size - inserted.chars.size + (to - from)
  change.from == @edit_start(from)
    and change.from <= from <= to <= end <= chars.size
    and @caret <= chars.size
    and (every at in to..end { thai.is_mark(chars[at]) })
    and chars[..change.from] + change.removed.chars + chars[end..] == @first_chars()
    and decisions[..change.from] + change.removed.decisions + decisions[end + 1..]
      == @first_decisions()
    and change.inserted.chars == chars[change.from..from] + inserted.chars + chars[to..end]
    and every at, decision in change.inserted.decisions {
      offset = at - (from - change.from)
      decision
        == if 0 <= offset <= inserted.chars.size { inserted.decisions[offset] } else { :undecided }
    }
}

// `now` is `was` with all of `change` applied at once, in place of all up to `end`.
spec fn is_applied_whole(was: Passage, now: Passage, change: Edit, end: Int) -> Bool {
  (from, new_end) = (change.from, change.from + change.inserted.chars.size)
  from <= end <= was.chars.size
    and now.chars == was.chars[..from] + change.inserted.chars + was.chars[end..]
    and now.decisions[..from] == was.decisions[..from]
    and now.decisions[new_end + 1..] == was.decisions[end + 1..]
    and splits.are_settled(was.chars[..from].last(), change, now.decisions[from..new_end + 1])
    and joins.are_settled(now.chars, change, now.decisions[from..new_end + 1])
}

// `change` is cut before a space or closing punctuation, and its parts are applied one after the
// other.
spec fn is_applied_in_two(
  was: Passage,
  mended: Passage,
  now: Passage,
  change: Edit,
  mend: Edit,
  rest: Edit,
  end: Int,
) -> Bool {
  (size, whole) = (mend.inserted.chars.size, change.inserted)
  joins.may_end_mend(was.chars, change, size)
    and mend.from == change.from
    and mend.removed == change.removed
    and mend.inserted.chars == whole.chars[..size]
    and mend.inserted.decisions == whole.decisions[..size] + [:undecided]
    and is_applied_whole(was, mended, mend, end)
    and rest.from == change.from + size
    and rest.removed.decisions == [mended.decisions[rest.from]]
    and rest.inserted.chars == whole.chars[size..]
    and rest.inserted.decisions == whole.decisions[size..]
    and is_applied_whole(mended, now, rest, rest.from)
}

// `change` is applied in one of those two ways.
spec fn is_applied(was: Passage, now: Passage, change: Edit, end: Int) -> Bool {
  is_applied_whole(was, now, change, end) or any mended: Passage {
    any mend: Edit {
      any rest: Edit { is_applied_in_two(was, mended, now, change, mend, rest, end) }
    }
  }
}

// The caret is at this gap, or past nothing but marks that belong to the letter before it.
spec fn Editor.is_caret_after(self, at: Int) -> Bool {
  at <= @caret <= @passage.chars.size
    and every passed in at..@caret { gaps.is_before_mark(@passage.chars, passed) }
}

// A key has put `typed` in place of `from..to`. It's changed no decision before its edit, or after
// any marks that follow it. The caret is after the new text and just those marks, so the next key
// goes on from there.
spec fn Editor.has_put(self, earlier: Editor, from: Int, to: Int, typed: [Char]) -> Bool {
  (was, now, start) = (earlier.passage, @passage, earlier.edit_start(from))
  0 <= from <= to <= was.chars.size
    and now.chars == was.chars[..from] + typed + was.chars[to..]
    and @is_off_marks()
    and @anchor == @caret
    and @is_caret_after(from + typed.size)
    and now.decisions[..start] == was.decisions[..start]
    and every letter in to..was.chars.size {
      if not thai.is_mark(was.chars[letter]) {
        now.decisions[from + typed.size + (letter - to) + 1..] == was.decisions[letter + 1..]
      }
    }
}

pub spec fn Editor.has_typed(self, earlier: Editor, typed: [Char]) -> Bool {
  (from, to) = earlier.selection()
  @has_put(earlier, from, to, typed)
}

// It took the selection, or else one mark or no more than one plain letter before the caret.
pub spec fn Editor.has_deleted_backward(self, earlier: Editor) -> Bool {
  ((from, to), was) = (earlier.selection(), earlier.passage.chars)
  start = to - (was.size - @passage.chars.size)
  @has_put(earlier, start, to, [])
    and if from < to or to == 0 {
      start == from
    } else if thai.is_mark(was[to - 1]) {
      start == to - 1
    } else {
      motion.is_step(was, start, to)
    }
}

// It took the selection, or else no more than one plain letter after the caret, with all its marks.
pub spec fn Editor.has_deleted_forward(self, earlier: Editor) -> Bool {
  ((from, to), was) = (earlier.selection(), earlier.passage.chars)
  end = from + (was.size - @passage.chars.size)
  @has_put(earlier, from, end, [])
    and if from < to or to == was.size {
      end == to
    } else {
      motion.is_step(was, from, end) and not gaps.is_before_mark(was, end)
    }
}

// All that `change` has put in is the start of what it deleted, and no spaces have ended it.
spec fn Editor.is_typing_again(self, change: Edit) -> Bool {
  @open_edit?.ending is none
    and change.removed.chars.size > 0
    and change.inserted.chars.is_prefix_of(change.removed.chars)
}

// What an open edit has put in is just before the caret.
spec fn Editor.has_open_text(self) -> Bool {
  if @open_edit is some(open) {
    @passage.chars[open.change.from..@caret] == open.change.inserted.chars
  }
}

// If the key goes on typing what was deleted, it's part of the same edit, which doesn't end. Once
// that has all of the text, it gives back the splits and joins.
spec fn Editor.has_typed_again(self, earlier: Editor, typed: Passage) -> Bool {
  (from, to) = earlier.selection()
  extended = earlier.edit_with(from, to, typed)
  is_before_stray_mark = earlier.passage.chars.get(to) is some(next) and thai.is_mark(next)
  if earlier.is_typing_again(extended.change)
      and earlier.has_open_text()
      and not is_before_stray_mark
      and every decision in typed.decisions { decision is :undecided } {
    extended.ending is none
      and @open_edit is some(open)
      and open.value == extended
      and @has_open_text()
      and if extended.change.inserted.chars == extended.change.removed.chars {
        is_applied_whole(
          earlier.passage,
          @passage,
          extended.change,
          extended.change.end() - typed.chars.size + (to - from),
        )
      }
  }
}

// When spaces and line breaks end an edit, and what they then do to its splits.
part of editor

// CR LF counts as one.
fn is_counted(char: Char) -> Bool { gaps.is_space(char) and char != '\r' }

// Returns how `change` has ended, if it has, once a key has put `added` at `at`. She may type as
// many spaces as she's deleted, but a paste always ends it.
fn Editor.ending_of(self, change: Edit, at: Size, added: [Char], is_pasted: Bool) -> Ending? {
  claim if not is_pasted and @is_typing_again(change) { result is none }

  if @open_edit is some(open) and open.ending is some(earlier) and earlier.at < at {
    return earlier
  }

  if not added.any(gaps.is_space) { return none }
  if is_pasted or change.removed.size() == 0 { return Ending { at, is_one_more: false } }
  if change.inserted.chars.count(is_counted) <= change.removed.chars.count(is_counted) {
    return none
  }

  Ending { at, is_one_more: true }
}

// Returns the edit to make for a key that replaces `from..to`, in place of all up to `end`. What a
// space leaves alone is put where it is now, as if it had come with the new text.
fn Editor.as_made(self, change: Edit, from: Size, to: Size, end: Size) -> Edit {
  claim result.from == change.from
    and result.removed.chars == change.removed.chars
    and result.inserted.chars == change.inserted.chars
  claim result == change or change.ending is some(Ending { is_one_more: true, .. })

  some(Ending { at: start, is_one_more: true }) = change.ending else return change

  // The space that ends the edit moves no split, but like any text with a space, it can part a
  // name. Those after it change nothing.
  keeps_joins = start < from
  var made = copy change
  for at, decision in change.removed.decisions {
    if decision is :split or keeps_joins { made.removed.decide(at, :undecided) }
  }

  for at in change.from..end + 1 {
    decision = @passage.decisions[at]
    if (decision is :split or keeps_joins) and not (from < at < to) {
      place = if at <= to { min(at, from) } else { change.end() - (end - at) }
      made.inserted.merge_decision(place - change.from, decision)
    }
  }

  made
}

// An edit that spaces have ended is left open, in case Backspace takes them straight back. Anything
// but that or another space has to call this first.
pub fn Editor.settle_spaces(edit self) {
  if @open_edit is some(open) and open.ending is not none { @open_edit = none }
}

fn is_only_spaces(typed: Passage) -> Bool {
  typed.chars.all(gaps.is_space) and typed.decisions.all(decision => decision is :undecided)
}

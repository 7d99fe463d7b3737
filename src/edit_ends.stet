// Where an edit ends.
//
// An edit is all the deleting, cutting and typing at one place. While it's open, each key adds to
// it, and its splits and joins are worked out again from the text as it first stood.
//
// Putting the caret anywhere ends it, as a move, a correction or an undo does through `select`. The
// other ways are all here: an event (`is_ended_by`), a paste (`stays_open`) and spaces
// (`ending_of`).
part of editor

// Spaces that end an edit leave it open, in case Backspace takes them straight back.
type OpenEdit { change: Edit, ending: Ending? }

// The spaces that have ended an edit, which start at this gap of the whole text. The first is
// one more than she deleted, or else it was pasted, or the edit replaces nothing.
data Ending { at: Size, is_one_more: Bool }

// Text that's about to be typed or pasted, the Delete key, or a command that doesn't edit the text.
// Backspace isn't here, since it never ends an edit.
pub type Event = text(read Passage) | delete | other_command

// Closes the open edit, if this event ends it.
pub fn Editor.end_edit_at(edit self, event: Event) {
  claim identical(self, old self) or identical(self, Editor { ..old self, open_edit: none })
  claim if event is :text(typed)
      and (old @open_edit) is some(open)
      and open.ending is none
      and (open.change.inserted.chars + typed.chars).is_prefix_of(open.change.removed.chars) {
    identical(self, old self)
  }

  if @open_edit is some(open) and @is_ended_by(open.value, event) { @open_edit = none }
}

fn Editor.is_ended_by(self, open: OpenEdit, event: Event) -> Bool {
  match event {
    :text(typed) =>
      (open.ending is not none and not is_only_spaces(typed)) or @follows_mend(open.change, typed)
    // What's been typed didn't replace the letter that goes now.
    :delete => open.change.inserted.size() > 0
    :other_command => open.ending is not none
  }
}

// Whether `change` is a mend, and this text starts with a space or punctuation that ends it for
// good, so that Backspace doesn't reopen it. That's not so if she may be typing the deleted text
// again.
fn Editor.follows_mend(self, change: Edit, typed: Passage) -> Bool {
  (some(last), some(next)) = (change.inserted.chars.last(), typed.chars.first()) else return false
  joins.ends_mend(last, next)
    and not gaps.is_space(last)
    and (gaps.is_space(next) or not change.removed.chars.has(next))
    and joins.changes_letter(change)
    and joins.mend_size(@passage.chars, @edit_with(@caret, @caret, typed).change)
      == change.inserted.size()
}

// A paste ends its edit, unless it's only spaces, or nothing at all. That's a cut, whose edit stays
// open for what's typed or pasted in its place.
fn stays_open(text: Passage, is_pasted: Bool) -> Bool { not is_pasted or is_only_spaces(text) }

fn is_only_spaces(typed: Passage) -> Bool {
  typed.chars.all(gaps.is_space) and typed.decisions.all(decision => decision is :undecided)
}

// CR LF counts as one.
fn is_counted(char: Char) -> Bool { gaps.is_space(char) and char != '\r' }

// Returns the spaces that have ended `change`, if any, once a key has put `added` at `at`. She may
// type as many as she's deleted, but a pasted one always ends it.
fn Editor.ending_of(self, change: Edit, at: Size, added: [Char], is_pasted: Bool) -> Ending? {
  claim if not is_pasted and @is_typing_again(change) { result is none }

  if @open_edit is some(open) and open.ending is some(earlier) and earlier.at < at {
    return earlier
  }

  if not added.any(gaps.is_space) { return none }
  if is_pasted or change.removed.size() == 0 { return Ending { at, is_one_more: false } }
  if change.inserted.chars.count(is_counted) <= change.removed.chars.count(is_counted) {
    return none
  }

  Ending { at, is_one_more: true }
}

// Returns the edit to apply for a key that replaces `from..to`, in place of all up to `end`. That's
// just the open edit, until one more space ends it. The splits and joins that such a space leaves
// alone are then pinned where they are now, as if they had come with the new text.
fn Editor.with_decisions_pinned(self, open: OpenEdit, from: Size, to: Size, end: Size) -> Edit {
  claim result.from == open.change.from
    and result.removed.chars == open.change.removed.chars
    and result.inserted.chars == open.change.inserted.chars
  claim result == open.change or open.ending is some(Ending { is_one_more: true, .. })

  change = open.change
  some(Ending { at: start, is_one_more: true }) = open.ending else return change

  // The space that ends the edit moves no split, but like any text with a space, it can part a
  // name. Those after it change nothing.
  keeps_joins = start < from
  var pinned = copy change
  for at, decision in change.removed.decisions {
    if decision is :split or keeps_joins { pinned.removed.decide(at, :undecided) }
  }

  for at in change.from..end + 1 {
    decision = @passage.decisions[at]
    if (decision is :split or keeps_joins) and not (from < at < to) {
      place = if at <= to { min(at, from) } else { change.end() - (end - at) }
      pinned.inserted.merge_decision(place - change.from, decision)
    }
  }

  pinned
}

// Finds where a mend ends, in an edit that goes on with a space or closing punctuation.
part of joins

// Whether this character ends a mend that ends with `previous`.
pub fn ends_mend(previous: Char, char: Char) -> Bool {
  gaps.is_space(char) or gaps.closes(previous, char)
}

// Whether at most one letter is new, and it takes the place of part of one name. `was` says which
// gaps of the removed letters had a join.
fn is_mend(was: [Bool], removed: [[Char]], inserted: [[Char]]) -> Bool {
  (first, last) = typed_again(removed, inserted)
  (replaced, added) = (removed[first..removed.size - last], inserted[first..inserted.size - last])

  // Punctuation that ends the text, after letters that are typed again, follows a mend.
  is_after_mend =
    first > 0 and last == 0 and added is [letter] and ends_mend(inserted[first - 1][0], letter[0])
  added.size <= 1
    and not is_after_mend
    and not (replaced.size > 1 and was[first + 1..first + replaced.size].has(false))
    and not (replaced + added).any(letter => letter.any(gaps.is_space))
}

// Returns false if the edit has only typed the start of what it deleted, or all of it with more
// letters before or after.
pub fn changes_letter(change: Edit) -> Bool {
  (was, now) = (change.removed.chars, change.inserted.chars)
  shared = was.common_prefix(now).size
  differing = was[shared..].first_items(1) + now[shared..].first_items(1)
  (differing.size == 2 or differing.any(thai.is_mark)) and not now.ends_with(was)
}

// The edit replaced something, and has a space or closing punctuation at this gap of its new text.
pub spec fn may_end_mend(chars: [Char], change: Edit, at: Int) -> Bool {
  inserted = change.inserted.chars
  change.removed.chars.size > 0
    and change.removed.chars != inserted
    and 0 <= at < inserted.size
    and change.from <= chars.size
    and (chars[..change.from] + inserted[..at]).last() is some(previous)
    and ends_mend(previous, inserted[at])
}

// If the edit is a mend and then a space or closing punctuation, and perhaps more, returns how many
// of its characters are the mend. `chars` is the text, at least up to the edit.
pub fn mend_size(chars: [Char], change: Edit) -> Size? {
  claim if result is some(size) { may_end_mend(chars, change, size) }

  Edit { from, removed, inserted } = change
  if removed.size() == 0 or removed.chars == inserted.chars { return none }

  // This keeps keys quick after a long text is deleted. What's too far in to have been typed again
  // has to be part of one name.
  reach = inserted.size()
  if 2 * reach < removed.size()
      and removed.chars[reach..removed.size() - reach].any(gaps.is_space) {
    return none
  }

  before = chars[..from].last_items(1)
  now = before + inserted.chars
  if not any at in 1..now.size { ends_mend(now[at - 1], now[at]) } { return none }

  was = before + removed.chars
  (old_edges, new_edges) =
    (edges_in(was, before.size, was.size), edges_in(now, before.size, now.size))
  (old_letters, new_letters) = (letters_between(was, old_edges), letters_between(now, new_edges))
  links = old_edges.map(at => removed.decisions[at - before.size] is :join)

  // A name can have punctuation in it that's typed again, so the longest mend is the one that
  // counts.
  if is_mend(links, old_letters, new_letters) { return none }
  first = old_letters.common_prefix(new_letters).size
  var found: Size? = none
  for count in first..min(new_letters.size, old_letters.size + 2) {
    at = new_edges[count]
    size = at - before.size

    // With nothing put in, it's only a mend if a letter has lost a mark.
    if (size > 0 or old_edges[0] > before.size)
        and ends_mend(now[at - 1], now[at])
        and not thai.is_middle_of_sign(now, at - 1)
        and inserted.decisions[size] is not :join
        and is_mend(links, old_letters, new_letters[..count]) {
      found = size
    }

    if gaps.is_space(now[at]) { break }
  }

  found
}

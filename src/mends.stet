// Finds where a mend ends, in an edit that goes on with a space or closing punctuation.
part of joins

// Whether this character ends a mend that ends with `previous`.
pub fn ends_mend(previous: Char, char: Char) -> Bool {
  gaps.is_space(char) or gaps.closes(previous, char)
}

// Whether at most one letter is new, and it takes the place of part of one name. `was` says which
// gaps of the removed letters had a join.
fn is_mend(was: [Bool], removed: [[Char]], inserted: [[Char]]) -> Bool {
  (first, last) = typed_again(removed, inserted)
  (replaced, added) = (removed[first..removed.size - last], inserted[first..inserted.size - last])

  // Punctuation that ends the text, after letters that are typed again, follows a mend.
  is_after_mend =
    first > 0 and last == 0 and added is [letter] and ends_mend(inserted[first - 1][0], letter[0])
  added.size <= 1
    and not is_after_mend
    and not (replaced.size > 1 and was[first + 1..first + replaced.size].has(false))
    and not (replaced + added).any(letter => letter.any(gaps.is_space))
}

// Returns false if the edit has only typed the start of what it deleted, or all of it with more
// letters before or after.
pub fn changes_letter(change: Edit) -> Bool {
  (was, now) = (change.removed.chars, change.inserted.chars)
  shared = was.common_prefix(now).size
  differing = was[shared..].first_items(1) + now[shared..].first_items(1)
  (differing.size == 2 or differing.any(thai.is_mark)) and not now.ends_with(was)
}

// If the edit is a mend and then a space or closing punctuation, and perhaps more, returns how many
// of its characters are the mend. `chars` is the text, at least up to the edit.
pub fn mend_size(chars: [Char], change: Edit) -> Size? {
  claim if result is some(size) { may_end_mend(chars, change, size) }

  if change.removed.size() == 0 or change.removed.chars == change.inserted.chars { return none }

  // These two tests are much quicker than comparing the letters, after a long text is deleted.
  if replaces_space(change) { return none }
  before = chars[..change.from].last_items(1)
  now = before + change.inserted.chars
  if not any at in 1..now.size { ends_mend(now[at - 1], now[at]) } { return none }

  longest_mend(change, before + change.removed.chars, now, before.size)
}

// Whether a space was deleted too far from either end to have been typed again. No mend replaces
// one.
fn replaces_space(change: Edit) -> Bool {
  (was, reach) = (change.removed.chars, change.inserted.size())
  2 * reach < was.size and was[reach..was.size - reach].any(gaps.is_space)
}

// Tries each place where the mend could end. A name can have punctuation in it that's typed again,
// so the longest mend is the one that counts. `was` and `now` are the edit's old and new text,
// after `offset` characters of what's before it.
fn longest_mend(change: Edit, was: [Char], now: [Char], offset: Size) -> Size? {
  (old_edges, new_edges) = (edges_in(was, offset, was.size), edges_in(now, offset, now.size))
  (old_letters, new_letters) = (letters_between(was, old_edges), letters_between(now, new_edges))
  links = old_edges.map(at => change.removed.decisions[at - offset] is :join)

  // If all of the new text is a mend, nothing follows it.
  if is_mend(links, old_letters, new_letters) { return none }

  // A mend has all the letters that are typed again at its start. It has at most one new letter, so
  // it's at most one longer than the old text, and it leaves a letter to follow it.
  fewest = old_letters.common_prefix(new_letters).size
  most = min(old_letters.size + 1, new_letters.size - 1)
  var found: Size? = none
  for count in fewest..most + 1 {
    at = new_edges[count]
    size = at - offset

    // With nothing put in, it's only a mend if a letter has lost a mark.
    if (size > 0 or old_edges[0] > offset)
        and can_stop_at(now, at, change.inserted.decisions[size])
        and is_mend(links, old_letters, new_letters[..count]) {
      found = size
    }

    if gaps.is_space(now[at]) { break }
  }

  found
}

// A mend stops before a space or closing punctuation, but not inside ฯลฯ or at a join that's
// pasted.
fn can_stop_at(chars: [Char], at: Size, decision: Decision) -> Bool {
  ends_mend(chars[at - 1], chars[at])
    and not thai.is_middle_of_sign(chars, at - 1)
    and decision is not :join
}

// Replaces some of the text, and carries its splits across the change. Joins belong to a whole name
// and not to one gap, so they're left to the joins module.
import ./gaps
import ./passage { Decision, Passage }
import ./thai

// `typed` takes the place of `removed`, and `previous` is the character before them. They have
// `prefix` characters in common at their start, and `suffix` at their end, and those may overlap.
type Change {
  previous: Char?,
  removed: Passage,
  typed: Passage,
  prefix: Size,
  suffix: Size,
  is_edge: List<Bool>,
}
  claim @prefix == @removed.chars.common_prefix(@typed.chars).size
  claim @suffix == @removed.chars.common_suffix(@typed.chars).size
  claim @is_edge.size == @typed.chars.size + 1 and @is_edge[0] and @is_edge[@typed.chars.size]
  claim every at in 1..@typed.chars.size {
    if gaps.is_plain_edge(@typed.chars, at) { @is_edge[at] }
  }

fn Change.new(previous: Char?, take removed: Passage, take typed: Passage) -> Change {
  prefix = removed.chars.common_prefix(typed.chars).size
  suffix = removed.chars.common_suffix(typed.chars).size
  Change { previous, prefix, suffix, is_edge: gaps.cluster_edges(typed.chars), removed, typed }
}

// Returns the gap of the new text that's as far from its end as this one was in the old.
fn Change.from_end(self, at: Size) -> Size { @typed.size() - (@removed.size() - at) }

fn Change.brings_join(self, at: Size) -> Bool { @typed.decisions[at] is :join }

// The start of the text counts as the start of a line.
fn Change.char_before(self, at: Size) -> Char { @typed.chars[..at].last() else @previous else '\n' }

// Whether the character after this gap of the new text belongs with what's before it.
fn Change.goes_with_previous(self, at: Size) -> Bool {
  (before, char) = (@char_before(at), @typed.chars[at])
  thai.needs_letter_before(char)
    or gaps.closes(before, char)
    or thai.is_middle_of_sign([before] + @typed.chars[at..].first_items(2), 1)
    or not (@is_edge[at] or gaps.opens(before, char))
}

// A split stays with the letter before it, along with any vowel, tone or closing punctuation that's
// added to that.
fn Change.keep_with_previous(self, at: Size) -> Size {
  require at <= @typed.chars.size
  claim at <= result <= @typed.chars.size and not closes_at(@previous, @typed.chars, result)
  claim every passed in at..result {
    may_go_before(@previous, @typed.chars, passed) and not opens_at(@previous, @typed.chars, passed)
  }

  var place = at
  while place < @typed.size() and @goes_with_previous(place) { place += 1 }
  place
}

// A split stays with the letter after it, along with any opening punctuation or first vowel that's
// added to that.
fn Change.keep_with_next(self, at: Size) -> Size {
  require at <= @typed.chars.size
  claim result <= at and not opens_at(@previous, @typed.chars, result - 1)
  claim every passed in result..at {
    opens_at(@previous, @typed.chars, passed) and not closes_at(@previous, @typed.chars, passed)
  }

  var place = at
  while place > 0 and gaps.opens(@char_before(place - 1), @typed.chars[place - 1]) { place -= 1 }
  place
}

// Returns where a split goes when all that's changed is that text has been put in at it.
fn Change.after_insertion(self, at: Size) -> Size {
  follows_space = gaps.is_space(@char_before(at))
  if follows_space { @keep_with_next(@from_end(at)) } else { @keep_with_previous(at) }
}

// Returns where a split goes that was just before the old text.
fn Change.place_of_first(self) -> Size {
  claim result <= @typed.chars.size
  claim if @typed.chars == @removed.chars { result == 0 }
  claim if @prefix == 0 and @suffix == 0 { parts_no_punctuation(@previous, @typed.chars, result) }
  claim if @previous is some(char) and not gaps.is_space(char) {
    every passed in 0..result { may_go_before(@previous, @typed.chars, passed) }
  }

  if @prefix > 0 { return 0 }

  // A stray mark that's left by a deletion is part of the edit, but it hasn't been added.
  if @suffix == @typed.size() and @typed.chars.all(thai.is_mark) { return 0 }
  is_insertion =
    @removed.size() == 0 or (@suffix == @removed.size() and not @brings_join(@from_end(0)))
  if is_insertion { @after_insertion(0) } else { @keep_with_previous(0) }
}

// The same, for one that was just after it.
fn Change.place_of_last(self) -> Size {
  require @removed.chars.size > 0
  claim result <= @typed.chars.size
  claim if @typed.chars == @removed.chars { result == @typed.chars.size }
  claim if @prefix == 0 and @suffix == 0 { parts_no_punctuation(@previous, @typed.chars, result) }
  claim @removed.chars.is_prefix_of(@typed.chars)
    or every passed in result..@typed.chars.size { opens_at(@previous, @typed.chars, passed) }

  end = @removed.size()
  if @prefix == end and not @brings_join(end) { return @after_insertion(end) }
  if @suffix > 0 { @typed.size() } else { @keep_with_next(@typed.size()) }
}

// Returns where the two letters after this gap of the new text end, if there are two.
fn Change.two_letters_on(self, at: Size) -> Size? {
  first = at + 1 + try @is_edge[at + 1..].find(true)
  first + 1 + try @is_edge[first + 1..].find(true)
}

// Returns where the splits inside the old text come back. A new word can share a letter or two with
// the old one by chance, so it takes the two letters after the split, or all that was deleted.
fn Change.places_of_inner(self) -> List<Size> {
  claim if @prefix == 0 and @suffix == 0 { result.size == 0 }
  claim if @typed.chars == @removed.chars {
    every at in 0..@typed.chars.size + 1 {
      result.has(at)
        == (0 < at < @typed.chars.size
          and @removed.decisions[at] is :split
          and not @brings_join(at))
    }
  }

  end = @removed.size()

  // A letter that's lost or gained a mark hasn't been put back.
  was_edge = gaps.cluster_edges(@removed.chars.first_items(@prefix + 1))
  var kept = @prefix
  while not (was_edge[kept] and @is_edge[kept]) { kept -= 1 }
  is_all_back = end <= @typed.size() and end - kept <= @suffix

  var places = List<Size>()
  prove if @typed.chars == @removed.chars { @prefix == end and @suffix == end and kept == end }
  for at in 1..end {
    invariant if @typed.chars == @removed.chars {
      every gap in 0..end + 1 {
        places.has(gap)
          == (0 < gap < at and @removed.decisions[gap] is :split and not @brings_join(gap))
      }
    }

    if @removed.decisions[at] is not :split { continue }
    place = if at < kept and @two_letters_on(at) is some(next) and next <= kept {
      at
    } else if is_all_back and at == kept {
      @after_insertion(at)
    } else if end - at <= @suffix and @two_letters_on(@from_end(at)) is not none {
      if end - at == @suffix { @keep_with_next(@from_end(at)) } else { @from_end(at) }
    } else if is_all_back {
      if at < kept { at } else { @from_end(at) }
    } else {
      continue
    }

    if not @brings_join(place) { places.push(place) }
  }

  places
}

spec fn char_before(previous: Char?, chars: [Char], at: Int) -> Char {
  if at > 0 { chars[at - 1] } else { previous else '\n' }
}

// Opening punctuation, or a vowel that's written before its consonant.
spec fn opens_at(previous: Char?, chars: [Char], at: Int) -> Bool {
  0 <= at < chars.size
    and (chars[at] is 'เ' | 'แ' | 'โ' | 'ใ' | 'ไ'
      or gaps.opens(char_before(previous, chars, at), chars[at]))
}

spec fn closes_at(previous: Char?, chars: [Char], at: Int) -> Bool {
  0 <= at < chars.size and gaps.closes(char_before(previous, chars, at), chars[at])
}

spec fn parts_no_punctuation(previous: Char?, chars: [Char], at: Int) -> Bool {
  not closes_at(previous, chars, at) and not opens_at(previous, chars, at - 1)
}

// A vowel or tone, closing punctuation, the ล of ฯลฯ, or the rest of a cluster such as an emoji.
spec fn may_go_before(previous: Char?, chars: [Char], at: Int) -> Bool {
  thai.needs_letter_before(chars[at])
    or closes_at(previous, chars, at)
    or (char_before(previous, chars, at) == 'ฯ' and chars[at] == 'ล' and chars.get(at + 1) == 'ฯ')
    or (at > 0 and not gaps.is_plain_edge(chars, at))
}

// What becomes of the splits when `typed` takes the place of `removed`. `previous` is the character
// before them, and `now` has the decisions in and beside the new text.
pub spec fn keeps_splits(
  previous: Char?,
  removed: Passage,
  typed: Passage,
  now: [Decision],
) -> Bool {
  (old_end, new_end) = (removed.chars.size, typed.chars.size)
  if now.size != new_end + 1 { return false }

  // A split at either edge is still there.
  is_kept = if removed.decisions[0] is :split or removed.decisions[old_end] is :split {
    now.has(:split)
  }

  // One at the start stays with the letter before it, unless the new text adds to that letter's
  // word.
  is_start_kept = if removed.decisions[0] is :split
      and previous is some(char)
      and not gaps.is_space(char) {
    any at in 0..new_end + 1 {
      now[at] is :split and every passed in 0..at { may_go_before(previous, typed.chars, passed) }
    }
  }

  // One at the end stays with the letter after it and any opening punctuation, unless all that was
  // removed is typed again first.
  is_end_kept = if removed.decisions[old_end] is :split {
    removed.chars.is_prefix_of(typed.chars) or any at in 0..new_end + 1 {
      now[at] is :split and every passed in at..new_end { opens_at(previous, typed.chars, passed) }
    }
  }

  // No split is left before closing punctuation that's new, or after opening punctuation or a
  // first vowel, unless it came with the text.
  is_all_new = old_end == 0
    or new_end == 0
    or (removed.chars[0] != typed.chars[0]
      and removed.chars[old_end - 1] != typed.chars[new_end - 1])
  is_punctuation_kept = if is_all_new {
    every at, decision in now {
      if decision is :split and typed.decisions[at] is not :split {
        parts_no_punctuation(previous, typed.chars, at)
      }
    }
  }

  // Those that came with the text stand, and with none in the old text, there are no others.
  are_brought_kept = every at, decision in now {
    if typed.decisions[at] is :split {
      decision is :split
    } else {
      decision is not :split or removed.decisions.has(:split)
    }
  }

  // Text that's put back gets its splits back, unless it brings a join to one of them.
  is_put_back = typed.chars == removed.chars and every at, decision in typed.decisions {
    decision is not :join or removed.decisions[at] is not :split
  }

  are_restored = if is_put_back {
    every at, decision in now {
      (decision is :split) == (removed.decisions[at] is :split or typed.decisions[at] is :split)
    }
  }

  is_kept
    and is_start_kept
    and is_end_kept
    and is_punctuation_kept
    and are_brought_kept
    and are_restored
}

// Puts typed or pasted text in place of `from..to`, with its own decisions and the splits that
// stay.
pub fn retype(edit source: Passage, from: Size, to: Size, typed: Passage) {
  require from <= to <= source.chars.size
  spec end = from + typed.chars.size
  claim source.chars == (old source.chars)[..from] + typed.chars + (old source.chars)[to..]
  claim source.decisions[..from] == (old source.decisions)[..from]
  claim source.decisions[end + 1..] == (old source.decisions)[to + 1..]
  claim keeps_splits(
    source.chars[..from].last(),
    (old source).slice(from, to),
    typed,
    source.decisions[from..end + 1],
  )

  var piece = copy typed
  if source.decisions[from..to + 1].has(:split) {
    change = Change(source.chars[..from].last(), source.slice(from, to), typed)
    places = change.places_of_inner()
    for index, place in places {
      invariant piece.chars == typed.chars and every at, decision in piece.decisions {
        decision == if places[..index].has(at) { :split } else { typed.decisions[at] }
      }

      piece.decide(place, :split)
    }

    if source.decisions[from] is :split { piece.decide(change.place_of_first(), :split) }
    if from < to and source.decisions[to] is :split { piece.decide(change.place_of_last(), :split) }
  }

  source.overwrite(from, to, piece)
}

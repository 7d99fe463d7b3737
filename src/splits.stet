// Decides where the splits are after an edit. Joins belong to a whole name and not to one gap, so
// they're left to the joins module.
part split_rules

import ./edits { Edit }
import ./gaps
import ./passage { Decision, Passage }
import ./thai

// What's worked out about an edit before its splits are placed. `was` is its old text and `now` its
// new, and `previous` is the character before them. They have `prefix` characters in common at
// their start, and `suffix` at their end, and those may overlap. `is_edge` says which gaps of `now`
// are between letters.
type Comparison {
  change: read Edit,
  was: [Char],
  now: [Char],
  previous: Char?,
  prefix: Size,
  suffix: Size,
  is_edge: List<Bool>,
}
  claim @was == @change.removed.chars and @now == @change.inserted.chars
  claim @prefix == @was.common_prefix(@now).size
  claim @suffix == @was.common_suffix(@now).size
  claim @is_edge.size == @now.size + 1 and @is_edge[0] and @is_edge[@now.size]
  claim every at in 1..@now.size {
    if gaps.is_plain_edge(@now, at) { @is_edge[at] }
  }

fn Comparison.new(change: Edit, previous: Char?) -> Comparison {
  (was, now) = (change.removed.chars, change.inserted.chars)
  (prefix, suffix) = (was.common_prefix(now).size, was.common_suffix(now).size)
  Comparison { change, was, now, previous, prefix, suffix, is_edge: gaps.cluster_edges(now) }
}

// Returns the gap of the new text that's as far from its end as this one was in the old.
fn Comparison.from_end(self, at: Size) -> Size { @now.size - (@was.size - at) }

fn Comparison.brings_join(self, at: Size) -> Bool { @change.inserted.decisions[at] is :join }

// The start of the text counts as the start of a line.
fn Comparison.char_before(self, at: Size) -> Char { @now[..at].last() else @previous else '\n' }

// Whether the character after this gap of the new text belongs with what's before it.
fn Comparison.goes_with_previous(self, at: Size) -> Bool {
  (before, char) = (@char_before(at), @now[at])
  thai.needs_letter_before(char)
    or gaps.closes(before, char)
    or thai.is_middle_of_sign([before] + @now[at..].first_items(2), 1)
    or not (@is_edge[at] or gaps.opens(before, char))
}

// A split stays with the letter before it, along with any vowel, tone or closing punctuation that's
// added to that.
fn Comparison.keep_with_previous(self, at: Size) -> Size {
  require at <= @now.size
  claim at <= result <= @now.size and not closes_at(@previous, @now, result)
  claim every passed in at..result {
    may_go_before(@previous, @now, passed) and not opens_at(@previous, @now, passed)
  }

  var place = at
  while place < @now.size and @goes_with_previous(place) { place += 1 }
  place
}

// A split stays with the letter after it, along with any opening punctuation or first vowel that's
// added to that.
fn Comparison.keep_with_next(self, at: Size) -> Size {
  require at <= @now.size
  claim result <= at and not opens_at(@previous, @now, result - 1)
  claim every passed in result..at {
    opens_at(@previous, @now, passed) and not closes_at(@previous, @now, passed)
  }

  var place = at
  while place > 0 and gaps.opens(@char_before(place - 1), @now[place - 1]) { place -= 1 }
  place
}

// Returns where a split goes when all that's changed is that text has been put in at it.
fn Comparison.after_insertion(self, at: Size) -> Size {
  follows_space = gaps.is_space(@char_before(at))
  if follows_space { @keep_with_next(@from_end(at)) } else { @keep_with_previous(at) }
}

// Returns where a split goes that was just before the old text.
fn Comparison.place_of_first(self) -> Size {
  claim result <= @now.size
  claim if @now == @was { result == 0 }
  claim if @prefix == 0 and @suffix == 0 { strands_nothing(@previous, @now, result) }
  claim if @previous is some(char) and not gaps.is_space(char) {
    every passed in 0..result { may_go_before(@previous, @now, passed) }
  }

  if @prefix > 0 { return 0 }

  // A stray mark that's left by a deletion is part of the edit, but it hasn't been added.
  if @suffix == @now.size and @now.all(thai.is_mark) { return 0 }
  is_insertion = @was.size == 0 or (@suffix == @was.size and not @brings_join(@from_end(0)))
  if is_insertion { @after_insertion(0) } else { @keep_with_previous(0) }
}

// The same, for one that was just after it.
fn Comparison.place_of_last(self) -> Size {
  require @was.size > 0
  claim result <= @now.size
  claim if @now == @was { result == @now.size }
  claim if @prefix == 0 and @suffix == 0 { strands_nothing(@previous, @now, result) }
  claim @was.is_prefix_of(@now)
    or every passed in result..@now.size { opens_at(@previous, @now, passed) }

  end = @was.size
  if @prefix == end and not @brings_join(end) { return @after_insertion(end) }
  if @suffix > 0 { @now.size } else { @keep_with_next(@now.size) }
}

// Returns where the two letters after this gap of the new text end, if there are two.
fn Comparison.two_letters_on(self, at: Size) -> Size? {
  first = at + 1 + try @is_edge[at + 1..].find(true)
  first + 1 + try @is_edge[first + 1..].find(true)
}

// Returns how much of the prefix is whole letters. One that's lost or gained a mark isn't put back.
fn Comparison.whole_prefix(self) -> Size {
  was_edge = gaps.cluster_edges(@was.first_items(@prefix + 1))
  var kept = @prefix
  while not (was_edge[kept] and @is_edge[kept]) { kept -= 1 }
  kept
}

// Returns where a split comes back that was at this gap inside the old text, if it does. A new word
// can share a letter or two with the old one by chance, so it takes the two letters after the
// split, or all that was deleted. `kept` is the whole prefix.
fn Comparison.place_of_inner(self, at: Size, kept: Size) -> Size? {
  // The new text starts as the old did, up to two letters past the split.
  if at < kept and @two_letters_on(at) is some(next) and next <= kept { return at }

  // All that was deleted is back, and the rest was put in at the split.
  is_all_back = @was.size <= @now.size and @was.size - kept <= @suffix
  if is_all_back and at == kept { return @after_insertion(at) }

  // The new text ends with all that followed the split, which is two letters or more. If what's
  // just before that is new, the split goes before any opening punctuation or first vowel there.
  rest = @was.size - at
  if rest <= @suffix and @two_letters_on(@from_end(at)) is not none {
    return if rest == @suffix { @keep_with_next(@from_end(at)) } else { @from_end(at) }
  }

  // All that was deleted is back, and the rest was put in elsewhere.
  if is_all_back {
    return if at < kept { at } else { @from_end(at) }
  }

  none
}

// Returns where the splits inside the old text come back. A join that comes with the new text keeps
// one from coming back to its gap.
fn Comparison.places_of_inner(self) -> List<Size> {
  claim if @prefix == 0 and @suffix == 0 { result.size == 0 }
  claim if @now == @was {
    every at in 0..@now.size + 1 {
      result.has(at)
        == (0 < at < @now.size and @change.removed.decisions[at] is :split and not @brings_join(at))
    }
  }

  (end, kept) = (@was.size, @whole_prefix())
  var places = List<Size>()
  prove if @now == @was { @prefix == end and @suffix == end and kept == end }
  for at in 1..end {
    invariant if @now == @was {
      every gap in 0..end + 1 {
        places.has(gap)
          == (0 < gap < at and @change.removed.decisions[gap] is :split and not @brings_join(gap))
      }
    }

    if @change.removed.decisions[at] is not :split { continue }
    place = @place_of_inner(at, kept) else continue
    if not @brings_join(place) { places.push(place) }
  }

  places
}

// Puts the edit's new text in place of all up to `end`, with its own decisions and the splits that
// stay.
pub fn carry(edit source: Passage, change: Edit, end: Size) {
  require change.from <= end <= source.chars.size
  spec new_end = change.from + change.inserted.chars.size
  claim source.chars
    == (old source.chars)[..change.from] + change.inserted.chars + (old source.chars)[end..]
  claim source.decisions[..change.from] == (old source.decisions)[..change.from]
  claim source.decisions[new_end + 1..] == (old source.decisions)[end + 1..]
  claim are_settled(
    source.chars[..change.from].last(),
    change,
    source.decisions[change.from..new_end + 1],
  )

  Edit { from, removed, inserted } = change
  var piece = copy inserted
  if removed.decisions.has(:split) {
    compared = Comparison(change, source.chars[..from].last())
    places = compared.places_of_inner()
    for index, place in places {
      invariant piece.chars == inserted.chars and every at, decision in piece.decisions {
        decision == if places[..index].has(at) { :split } else { inserted.decisions[at] }
      }

      piece.decide(place, :split)
    }

    if removed.decisions[0] is :split { piece.decide(compared.place_of_first(), :split) }
    if removed.size() > 0 and removed.decisions[removed.size()] is :split {
      piece.decide(compared.place_of_last(), :split)
    }
  }

  source.overwrite(from, end, piece)
}

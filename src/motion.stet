// Where the caret goes. Each function takes a gap between clusters, and returns one.
import ./found_names
import ./gaps
import ./layout { Format }
import ./matching { Word }
import ./passage { Passage }
import ./reading
import ./word_list { WordList }

// `from..to` has a character in it, and not two plain letters.
pub spec fn is_step(chars: [Char], from: Int, to: Int) -> Bool {
  0 <= from < to <= chars.size and every at in from + 1..to { not gaps.is_plain_edge(chars, at) }
}

pub fn next_cluster(source: Passage, at: Size) -> Size {
  claim if at == source.chars.size { result == at } else { is_step(source.chars, at, result) }
  claim not gaps.is_before_mark(source.chars, result)

  if at == source.size() { at } else { snapped(source, at + 1) }
}

pub fn previous_cluster(source: Passage, at: Size) -> Size {
  require at <= source.chars.size
  claim if at == 0 { result == 0 } else { is_step(source.chars, result, at) }
  claim not gaps.is_before_mark(source.chars, result)

  if at == 0 { return 0 }
  (start, end) = source.paragraph_at(at - 1)
  edges = gaps.cluster_edges(source.chars[start..end])
  start
    + (edges[..at - start].find_last_where(is_edge => is_edge)
      else panic("a paragraph starts a cluster"))
}

// Takes any gap, and returns the end of its cluster if it's inside one.
pub fn snapped(source: Passage, at: Size) -> Size {
  claim at <= result <= source.chars.size and not gaps.is_before_mark(source.chars, result)
  claim every passed in at..result { not gaps.is_plain_edge(source.chars, passed) }

  (start, end) = source.paragraph_at(at)
  edges = gaps.cluster_edges(source.chars[start..end])
  at + (edges[at - start..].find(true) else panic("a paragraph ends a cluster"))
}

// The end of a paragraph's text, before its line break.
pub fn paragraph_end(source: Passage, at: Size) -> Size {
  claim not gaps.is_before_mark(source.chars, result)

  (start, end) = source.paragraph_at(at)
  if source.chars[start..end].last() == '\n' { previous_cluster(source, end) } else { end }
}

// The word has all of its letters' marks, doesn't end at a join, and has no split inside it.
pub spec fn is_whole(source: Passage, word: Word) -> Bool {
  word.from < word.to
    and gaps.may_end_word(source, word.from)
    and gaps.may_end_word(source, word.to)
    and every at in word.from + 1..word.to { not gaps.is_decided(source, at, :split) }
}

// Returns the words of the paragraph around this gap, at their places in the whole text.
pub fn words_around(source: Passage, listed: WordList, at: Size) -> List<Word> {
  claim every word in result { is_whole(source, word) }

  // They're in order, and have every character of the paragraph.
  claim every later in 0..result.size {
    every earlier in 0..later { result[earlier].to <= result[later].from }
  }

  claim every index in source.paragraph_at(at).0..source.paragraph_at(at).1 {
    any word in result { word.from <= index < word.to }
  }

  (start, end) = source.paragraph_at(at)
  words = reading.of(source.slice(start, end), listed).words
  proof matching.tiles_are_in_order(words, end - start)
  prove every index in start..end {
    any word in words { word.from <= index - start < word.to }
  }

  words.map(word => word.moved_by(start))
}

// Returns the word that this gap is inside or just before, or else the one that it's just after.
pub fn word_at(source: Passage, listed: WordList, at: Size) -> Word? {
  claim if result is some(word) { word.from <= at <= word.to and is_whole(source, word) }

  word_among(words_around(source, listed, at), at)
}

fn word_among(words: [Word], at: Size) -> Word? {
  words.last_where(word => word.from <= at <= word.to and word.kind is not :separator)
}

// The word at a gap, and the found name there as the list spells it.
pub data Spot { word: Word?, name: Text? }

pub fn spot_at(source: Passage, listed: WordList, at: Size) -> Spot {
  words = words_around(source, listed, at)
  word = word_among(words, at)
  name = found_names.at_gap(found_names.among(source, words, listed), at, word)
  Spot { word, name: name.map(span => word_list.as_name(source.chars[span.from..span.to])) }
}

// Returns the first stop after `at`, where `stop` says what place to stop at in a word, if any.
fn stop_after(source: Passage, listed: WordList, at: Int, stop: fn(Word) -> Size?) -> Size? {
  var start: Size = max(at, 0)
  while start < source.size() {
    stops = words_around(source, listed, start).filter_map(stop)
    if stops.first_where(place => place > at) is some(place) { return place }
    start = source.paragraph_at(start).1
  }

  none
}

fn stop_before(source: Passage, listed: WordList, at: Size, stop: fn(Word) -> Size?) -> Size? {
  var end = min(at, source.size())
  while end > 0 {
    stops = words_around(source, listed, end - 1).filter_map(stop)
    if stops.last_where(place => place < at) is some(place) { return place }
    end = source.paragraph_at(end - 1).0
  }

  none
}

pub fn next_word_end(source: Passage, listed: WordList, at: Size) -> Size {
  claim gaps.may_end_word(source, result) and (result > at or result == source.chars.size)

  stop_after(source, listed, at, word => if word.kind is :separator { none } else { word.to })
    else source.size()
}

pub fn previous_word_start(source: Passage, listed: WordList, at: Size) -> Size {
  claim gaps.may_end_word(source, result) and (result < at or result == 0)

  stop_before(source, listed, at, word => if word.kind is :separator { none } else { word.from })
    else 0
}

// The places that are worth a look: a boundary that a rival doesn't have, and an unknown word.
fn doubt_in(word: Word) -> Size? {
  if word.is_start_contested or word.kind is :unknown { word.from } else { none }
}

// This and `previous_doubt` go round the end of the text.
pub fn next_doubt(source: Passage, listed: WordList, at: Size) -> Size? {
  claim if result is some(place) { gaps.may_end_word(source, place) }

  stop_after(source, listed, at, doubt_in) else stop_after(source, listed, -1, doubt_in)
}

pub fn previous_doubt(source: Passage, listed: WordList, at: Size) -> Size? {
  claim if result is some(place) { gaps.may_end_word(source, place) }

  stop_before(source, listed, at, doubt_in)
    else stop_before(source, listed, source.size(), doubt_in)
}

// Moves down by `rows`, or up if that's negative, as far as the text goes. It aims for `column`, or
// else for the one that it starts in. Returns the new place and the column that it aimed for.
pub fn by_rows(
  source: Passage,
  listed: WordList,
  format: Format,
  at: Size,
  rows: Int,
  column: Size?,
) -> (Size, Size) {
  claim not gaps.is_before_mark(source.chars, result.0)

  passed = if rows < 0 {
    layout.rows_up_to(source, listed, format, at, 1 - rows).reversed()
  } else {
    layout.rows_from(source, listed, format, at, 1 + rows)
  }

  aim = column else layout.cell_at(passed[0], at).column
  row = passed[passed.size - 1]
  (row[row.partition_point(cell => cell.column <= aim) - 1].at, aim)
}

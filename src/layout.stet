// Wraps the text into rows. Only the paragraphs that are asked for are read, and nothing is kept
// between calls, so the rows always follow the latest text and word list.
import extra/tui
import ./found_names
import ./gaps { Gap }
import ./matching { Word }
import ./pairs
import ./passage { Passage }
import ./reading
import ./spans { Place }
import ./thai
import ./word_list { WordList }

// A row may use one column past `width`, for a divider or for the caret.
pub data Format { width: Size, shows_dividers: Bool }

// What's drawn between two words that no space separates.
pub type Divider = found | by_hand

// A cluster on the screen. There's a cell at each place where the caret can be, so a line break and
// the end of the text have one too, with no width.
pub data Cell {
  at: Size,
  shown: Text,
  width: Size,
  column: Size = 0,
  word: Word? = none,
  // Whether a join by hand touches it.
  is_joined: Bool = false,
  // Where its first character is in a found name, and in a pair.
  in_name: Place = :outside,
  in_pair: Place = :outside,
  divider_after: Divider? = none,
  wrap_before: Wrap = :between_words,
}

// The places where a row can end, from the worst to the best. `held` is between two words of a
// name or a pair that fits in a row.
pub type Wrap = in_syllable | in_word | held | beside_punctuation | between_words

pub type Row = List<Cell> where it.size > 0

spec fn starts_word(cell: Cell) -> Bool {
  cell.wrap_before is :held | :beside_punctuation | :between_words
}

// The cell starts a word, and isn't held to the one before it by a name or a pair.
spec fn is_free(cell: Cell) -> Bool { cell.wrap_before is :beside_punctuation | :between_words }

// A cell never starts at a mark. It starts a word at a split, and doesn't at a join.
pub spec fn is_sound(source: Passage, cell: Cell) -> Bool {
  cell.at <= source.chars.size
    and not gaps.is_before_mark(source.chars, cell.at)
    and (if gaps.is_decided(source, cell.at, :split) { cell.wrap_before is :between_words })
    and (if gaps.is_decided(source, cell.at, :join) { not starts_word(cell) })
}

// The cell is part of its word, and a row can end well before it just if it starts that word.
spec fn is_in_its_word(cell: Cell) -> Bool {
  if cell.word is some(word) {
    word.from <= cell.at < word.to and starts_word(cell) == (cell.at == word.from)
  } else {
    starts_word(cell) and cell.width == 0
  }
}

// A character that would be invisible gets a stand-in, so that the caret can reach it.
fn shown(cluster: [Char]) -> Text {
  if cluster.last() == '\n' { return "" }
  text = Text.from_chars(cluster)
  if cluster[0] == '\t' { return "→" + Text.from_chars(cluster[1..]) }
  if thai.is_mark(cluster[0]) { return "◌" + text }
  if tui.display_width(text) == 0 { "¤" } else { text }
}

fn wrap_at(chars: [Char], at: Size, gap: Gap) -> Wrap {
  if gap.may_wrap { return :between_words }
  if gap.is_boundary { return :beside_punctuation }
  if thai.may_divide(chars[..at], chars[at..]) { :in_word } else { :in_syllable }
}

fn cells_of(paragraph: Passage, start: Size, listed: WordList, format: Format) -> List<Cell> {
  claim every cell in result {
    start <= cell.at
      and is_in_its_word(cell)
      and is_sound(paragraph, Cell { ..cell, at: cell.at - start })
  }

  // The words are those of the reading.
  claim every cell in result {
    if cell.word is some(word) {
      any found in reading.of(paragraph, listed).words {
        word.from == start + found.from and word.to == start + found.to
      }
    }
  }

  claim every cell in result {
    if cell.in_name is :later or cell.in_pair is :later {
      not gaps.is_decided(paragraph, cell.at - start, :split)
    }
  }

  claim every cell in result {
    (cell.in_pair is :later)
      == any pair in pairs.among(paragraph.chars, reading.of(paragraph, listed).gaps) {
        pair.from < cell.at - start < pair.to
      }
  }

  found = reading.of(paragraph, listed)
  is_joined = paragraph.decisions.map(decision => decision is :join)
  in_name = spans.places(found_names.among(paragraph, found.words, listed), paragraph.size())
  in_pair = spans.places(pairs.among(paragraph.chars, found.gaps), paragraph.size())
  var cells = List<Cell>()
  for word in found.words {
    var from = word.from
    for to in word.from + 1..=word.to {
      invariant word.from <= from < to and found.gaps[from] is not :in_cluster

      if found.gaps[to] is :in_cluster { continue }
      text = shown(paragraph.chars[from..to])
      divider: Divider = if paragraph.decisions[to] is :split { :by_hand } else { :found }
      cells.push(Cell {
        at: start + from,
        width: tui.display_width(text),
        shown: text,
        word: word.moved_by(start),
        is_joined: (from > word.from and is_joined[from]) or (to < word.to and is_joined[to]),
        in_name: in_name[from],
        in_pair: in_pair[from],
        divider_after: if format.shows_dividers and found.gaps[to] is :word_break {
          divider
        } else {
          none
        },
        wrap_before: wrap_at(paragraph.chars, from, found.gaps[from]),
      })

      from = to
    }
  }

  if paragraph.chars.last() != '\n' {
    cells.push(Cell { at: start + paragraph.size(), shown: "", width: 0 })
  }

  cells
}

fn Cell.advance(self) -> Size {
  if @divider_after is none { @width } else { @width + 1 }
}

spec fn width_of(cells: [Cell], first: Int, last: Int) -> Int {
  if not (0 <= first <= last < cells.size) { return 0 }
  cells[first..last].sum(cell => cell.advance()) + cells[last].width
}

// The cells from `first` to `last` are all of a name, which is no wider than a row.
spec fn is_fitting_name(cells: [Cell], first: Int, last: Int, width: Int) -> Bool {
  0 <= first <= last < cells.size
    and cells[first].in_name is :first
    and (every index in first + 1..last + 1 { cells[index].in_name is :later })
    and (last + 1 == cells.size or cells[last + 1].in_name is not :later)
    and width_of(cells, first, last) <= width
}

// A name that fits can have a row to itself, so a row then always has a better place to end than
// inside it. One that's too wide is left to wrap like other text.
fn hold_names(edit cells: [Cell], width: Size) {
  claim every index, cell in cells {
    spec was = (old cells)[index]
    cell == was
      or (was.in_name is :later and starts_word(was) and cell == Cell { ..was, wrap_before: :held })
  }

  claim every first in 0..cells.size {
    every last in first..cells.size {
      if is_fitting_name(old cells, first, last, width) {
        every index in first + 1..last + 1 { not is_free(cells[index]) }
      }
    }
  }

  for first in 0..cells.size {
    if cells[first].in_name is not :first { continue }
    var last = first
    while last + 1 < cells.size and cells[last + 1].in_name is :later { last += 1 }
    if fits(cells, first, last, width) { hold(edit cells, first, last) }
  }
}

// The cells from `first` to `last` are all of a pair, and no name is held across either end.
spec fn is_lone_pair(cells: [Cell], first: Int, last: Int) -> Bool {
  0 <= first < last < cells.size
    and cells[first].in_pair is not :later
    and (first == 0 or is_free(cells[first]))
    and (every index in first + 1..last + 1 { cells[index].in_pair is :later })
    and (last + 1 == cells.size
      or (is_free(cells[last + 1]) and cells[last + 1].in_pair is not :later))
}

// A row is free to end on either side of these cells, and nowhere between them.
spec fn is_stretch(cells: [Cell], from: Int, to: Int) -> Bool {
  0 <= from <= to < cells.size
    and (from == 0 or is_free(cells[from]))
    and (every index in from + 1..to + 1 { not is_free(cells[index]) })
    and (to + 1 == cells.size or is_free(cells[to + 1]))
}

spec fn only_pairs_are_held(before: [Cell], after: [Cell]) -> Bool {
  before.size == after.size and every index, cell in after {
    spec was = before[index]
    cell == was
      or (was.in_pair is :later and is_free(was) and cell == Cell { ..was, wrap_before: :held })
  }
}

spec fn new_stretches_fit(before: [Cell], after: [Cell], width: Size) -> Bool {
  every from in 0..before.size {
    every to in from..before.size {
      if is_stretch(after, from, to) and not is_stretch(before, from, to) {
        width_of(before, from, to) <= width
      }
    }
  }
}

// This comes after `hold_names`. A pair is only held if it fits along with all that's already held
// to its ends, so that it never makes a row end inside a name.
fn hold_pairs(edit cells: [Cell], width: Size) {
  claim only_pairs_are_held(old cells, cells)

  claim every first in 0..cells.size {
    every last in first..cells.size {
      if is_lone_pair(old cells, first, last) and width_of(old cells, first, last) <= width {
        every index in first + 1..last + 1 { not is_free(cells[index]) }
      }
    }
  }

  // Holding a pair never makes a stretch that's too wide for a row.
  claim new_stretches_fit(old cells, cells, width)

  for first in 0..cells.size - 1 {
    invariant new_stretches_fit(old cells, cells, width)

    // A pair can start at a stray mark on a space, and then none of its cells is `first`.
    if cells[first].in_pair is :later or cells[first + 1].in_pair is not :later { continue }
    var last = first + 1
    while last + 1 < cells.size and cells[last + 1].in_pair is :later { last += 1 }
    var from = first, to = last
    while from > 0 and cells[from].is_tied() { from -= 1 }
    while to + 1 < cells.size and cells[to + 1].is_tied() { to += 1 }
    prove width_of(cells, from, to) == width_of(old cells, from, to)
    if fits(cells, from, to, width) { hold(edit cells, first, last) }
  }
}

// Whether a word, a name or a pair holds this cell to the one before it.
fn Cell.is_tied(self) -> Bool { @wrap_before is :in_syllable | :in_word | :held }

fn fits(cells: [Cell], first: Size, last: Size, width: Size) -> Bool {
  cells[first..last].sum(cell => cell.advance()) + cells[last].width <= width
}

fn hold(edit cells: [Cell], first: Size, last: Size) {
  claim every index, cell in cells {
    spec was = (old cells)[index]
    cell
      == if first < index <= last and is_free(was) {
        Cell { ..was, wrap_before: :held }
      } else {
        was
      }
  }

  for index in first + 1..last + 1 {
    if not cells[index].is_tied() { cells[index].wrap_before = :held }
  }
}

// Returns how many of the cells go in the next row, which is at least one.
fn row_size(cells: [Cell], width: Size) -> Size {
  claim 1 <= result <= cells.size

  // A word is only cut if it fills the row from its start, and is too wide for it.
  claim if result < cells.size and not starts_word(cells[result]) {
    any last in result..cells.size {
      (every index in 1..last + 1 { not starts_word(cells[index]) })
        and cells[..last].sum(cell => cell.advance()) + cells[last].width > width
    }
  }

  // A name or a pair is only cut if it fills the row from its start, and is too wide for it.
  claim if result < cells.size and not is_free(cells[result]) {
    any last in result..cells.size {
      (every index in 1..last + 1 { not is_free(cells[index]) })
        and cells[..last].sum(cell => cell.advance()) + cells[last].width > width
    }
  }

  var column = cells[0].advance(), best: Size = 1
  for index in 1..cells.size {
    invariant 1 <= best <= index and column == cells[..index].sum(cell => cell.advance())
    invariant every passed in 1..index {
      if starts_word(cells[passed]) { starts_word(cells[best]) }
    }

    invariant every passed in 1..index {
      if is_free(cells[passed]) { is_free(cells[best]) }
    }

    cell = cells[index]
    if Int(cell.wrap_before) >= Int(cells[best].wrap_before) { best = index }
    if cell.width > 0 and column + cell.width > width { return best }
    column += cell.advance()
  }

  cells.size
}

fn paragraph_rows(source: Passage, listed: WordList, format: Format, at: Size) -> List<Row> {
  claim every row in result {
    every cell in row { is_sound(source, cell) }
  }

  // A row only starts inside a word if no word starts in the rest of the row above.
  claim every index in 1..result.size {
    starts_word(result[index][0]) or every cell in result[index - 1][1..] { not starts_word(cell) }
  }

  (start, end) = source.paragraph_at(at)
  var cells = cells_of(source.slice(start, end), start, listed, format)
  hold_names(edit cells, format.width)
  hold_pairs(edit cells, format.width)
  var rows = List<Row>(), first: Size = 0
  while first < cells.size {
    invariant if rows.size > 0 and first < cells.size and not starts_word(cells[first]) {
      every cell in rows[rows.size - 1][1..] { not starts_word(cell) }
    }

    var row = copy cells[first..first + row_size(cells[first..], format.width)], column: Size = 0
    for edit cell in row {
      cell.column = column
      column += cell.advance()
    }

    first += row.size
    rows.push(row)
  }

  rows
}

fn index_of_row(rows: [Row], at: Size) -> Size { rows.partition_point(row => row[0].at <= at) - 1 }

// Returns at most `count` rows, starting with the one that has this gap.
pub fn rows_from(
  source: Passage,
  listed: WordList,
  format: Format,
  at: Size,
  count: Size,
) -> List<Row> {
  claim every row in result {
    every cell in row { is_sound(source, cell) }
  }

  var paragraph = paragraph_rows(source, listed, format, at)
  var rows = paragraph.split_off(index_of_row(paragraph, at)), next = at
  while rows.size < count and source.chars[next..].find('\n') is some(offset) {
    next += offset + 1
    rows.append(paragraph_rows(source, listed, format, next))
  }

  rows.truncate(count)
  rows
}

// Returns at most `count` rows, ending with the one that has this gap.
pub fn rows_up_to(
  source: Passage,
  listed: WordList,
  format: Format,
  at: Size,
  count: Size,
) -> List<Row> {
  claim every row in result {
    every cell in row { is_sound(source, cell) }
  }

  var rows = paragraph_rows(source, listed, format, at)
  rows.truncate(index_of_row(rows, at) + 1)
  while rows.size < count and rows[0][0].at > 0 {
    rows = paragraph_rows(source, listed, format, rows[0][0].at - 1) + rows
  }

  copy rows.last_items(count)
}

pub fn cell_at(row: Row, at: Size) -> Cell {
  row.first_where(cell => cell.at == at) else panic("the caret is between clusters, in this row")
}

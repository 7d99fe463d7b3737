// The terms that the claims about cells and rows are written in.
part of layout

spec fn starts_word(cell: Cell) -> Bool {
  cell.wrap_before is :held | :beside_punctuation | :between_words
}

// The cell starts a word, and isn't held to the one before it by a name or a pair.
spec fn is_free(cell: Cell) -> Bool { cell.wrap_before is :beside_punctuation | :between_words }

// A cell never starts at a mark. It starts a word at a split, and doesn't at a join.
pub spec fn is_sound(source: Passage, cell: Cell) -> Bool {
  cell.at <= source.chars.size
    and not gaps.is_before_mark(source.chars, cell.at)
    and (if gaps.is_decided(source, cell.at, :split) { cell.wrap_before is :between_words })
    and (if gaps.is_decided(source, cell.at, :join) { not starts_word(cell) })
}

// The cell is part of its word, and a row can end well before it just if it starts that word.
spec fn is_in_its_word(cell: Cell) -> Bool {
  if cell.word is some(word) {
    word.from <= cell.at < word.to and starts_word(cell) == (cell.at == word.from)
  } else {
    starts_word(cell) and cell.width == 0
  }
}

spec fn width_of(cells: [Cell], first: Int, last: Int) -> Int {
  if not (0 <= first <= last < cells.size) { return 0 }
  cells[first..last].sum(cell => cell.advance()) + cells[last].width
}

// The cells from `first` to `last` are all of a name, which is no wider than a row.
spec fn is_fitting_name(cells: [Cell], first: Int, last: Int, width: Int) -> Bool {
  0 <= first <= last < cells.size
    and cells[first].in_name is :first
    and (every index in first + 1..last + 1 { cells[index].in_name is :later })
    and (last + 1 == cells.size or cells[last + 1].in_name is not :later)
    and width_of(cells, first, last) <= width
}

// The cells from `first` to `last` are all of a pair, and no name is held across either end.
spec fn is_lone_pair(cells: [Cell], first: Int, last: Int) -> Bool {
  0 <= first < last < cells.size
    and cells[first].in_pair is not :later
    and (first == 0 or is_free(cells[first]))
    and (every index in first + 1..last + 1 { cells[index].in_pair is :later })
    and (last + 1 == cells.size
      or (is_free(cells[last + 1]) and cells[last + 1].in_pair is not :later))
}

// A row is free to end on either side of these cells, and nowhere between them.
spec fn is_stretch(cells: [Cell], from: Int, to: Int) -> Bool {
  0 <= from <= to < cells.size
    and (from == 0 or is_free(cells[from]))
    and (every index in from + 1..to + 1 { not is_free(cells[index]) })
    and (to + 1 == cells.size or is_free(cells[to + 1]))
}

spec fn only_pairs_are_held(before: [Cell], after: [Cell]) -> Bool {
  before.size == after.size and every index, cell in after {
    spec was = before[index]
    cell == was
      or (was.in_pair is :later and is_free(was) and cell == Cell { ..was, wrap_before: :held })
  }
}

spec fn new_stretches_fit(before: [Cell], after: [Cell], width: Size) -> Bool {
  every from in 0..before.size {
    every to in from..before.size {
      if is_stretch(after, from, to) and not is_stretch(before, from, to) {
        width_of(before, from, to) <= width
      }
    }
  }
}

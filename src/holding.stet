// Holds together the cells of each name and pair that fits in a row, so that no row ends inside it.
part of layout

// A name that fits can have a row to itself, so a row then always has a better place to end than
// inside it. One that's too wide is left to wrap like other text.
fn hold_names(edit cells: [Cell], width: Size) {
  claim every index, cell in cells {
    spec was = (old cells)[index]
    cell == was
      or (was.in_name is :later and starts_word(was) and cell == Cell { ..was, wrap_before: :held })
  }

  claim every first in 0..cells.size {
    every last in first..cells.size {
      if is_fitting_name(old cells, first, last, width) {
        every index in first + 1..last + 1 { not is_free(cells[index]) }
      }
    }
  }

  for first in 0..cells.size {
    if cells[first].in_name is not :first { continue }
    var last = first
    while last + 1 < cells.size and cells[last + 1].in_name is :later { last += 1 }
    if fits(cells, first, last, width) { hold(edit cells, first, last) }
  }
}

// This comes after `hold_names`. A pair is only held if it fits along with all that's already held
// to its ends, so that it never makes a row end inside a name.
fn hold_pairs(edit cells: [Cell], width: Size) {
  claim only_pairs_are_held(old cells, cells)

  claim every first in 0..cells.size {
    every last in first..cells.size {
      if is_lone_pair(old cells, first, last) and width_of(old cells, first, last) <= width {
        every index in first + 1..last + 1 { not is_free(cells[index]) }
      }
    }
  }

  // Holding a pair never makes a stretch that's too wide for a row.
  claim new_stretches_fit(old cells, cells, width)

  for first in 0..cells.size - 1 {
    invariant new_stretches_fit(old cells, cells, width)

    // A pair can start at a stray mark on a space, and then none of its cells is `first`.
    if cells[first].in_pair is :later or cells[first + 1].in_pair is not :later { continue }
    var last = first + 1
    while last + 1 < cells.size and cells[last + 1].in_pair is :later { last += 1 }
    var from = first, to = last
    while from > 0 and cells[from].is_tied() { from -= 1 }
    while to + 1 < cells.size and cells[to + 1].is_tied() { to += 1 }
    prove width_of(cells, from, to) == width_of(old cells, from, to)
    if fits(cells, from, to, width) { hold(edit cells, first, last) }
  }
}

// Whether a word, a name or a pair holds this cell to the one before it.
fn Cell.is_tied(self) -> Bool { @wrap_before is :in_syllable | :in_word | :held }

fn fits(cells: [Cell], first: Size, last: Size, width: Size) -> Bool {
  cells[first..last].sum(cell => cell.advance()) + cells[last].width <= width
}

fn hold(edit cells: [Cell], first: Size, last: Size) {
  claim every index, cell in cells {
    spec was = (old cells)[index]
    cell
      == if first < index <= last and is_free(was) {
        Cell { ..was, wrap_before: :held }
      } else {
        was
      }
  }

  for index in first + 1..last + 1 {
    if not cells[index].is_tied() { cells[index].wrap_before = :held }
  }
}

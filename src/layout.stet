// Wraps the text into rows. Only the paragraphs that are asked for are read, and nothing is kept
// between calls, so the rows always follow the latest text and word list.
//
// A paragraph is made into cells, its names and pairs are held together, and then it's cut into
// rows.
part cells, holding, layout_rules

import extra/tui
import ./found_names
import ./gaps { Gap }
import ./matching { Word }
import ./pairs
import ./passage { Passage }
import ./reading
import ./spans { Place }
import ./thai
import ./word_list { WordList }

// A row may use one column past `width`, for a divider or for the caret.
pub data Format { width: Size, shows_dividers: Bool }

pub type Row = List<Cell> where it.size > 0

// Returns how many of the cells go in the next row, which is at least one.
fn row_size(cells: [Cell], width: Size) -> Size {
  claim 1 <= result <= cells.size

  // A word is only cut if it fills the row from its start, and is too wide for it.
  claim if result < cells.size and not starts_word(cells[result]) {
    any last in result..cells.size {
      (every index in 1..last + 1 { not starts_word(cells[index]) })
        and cells[..last].sum(cell => cell.advance()) + cells[last].width > width
    }
  }

  // A name or a pair is only cut if it fills the row from its start, and is too wide for it.
  claim if result < cells.size and not is_free(cells[result]) {
    any last in result..cells.size {
      (every index in 1..last + 1 { not is_free(cells[index]) })
        and cells[..last].sum(cell => cell.advance()) + cells[last].width > width
    }
  }

  var column = cells[0].advance(), best: Size = 1
  for index in 1..cells.size {
    invariant 1 <= best <= index and column == cells[..index].sum(cell => cell.advance())
    invariant every passed in 1..index {
      if starts_word(cells[passed]) { starts_word(cells[best]) }
    }

    invariant every passed in 1..index {
      if is_free(cells[passed]) { is_free(cells[best]) }
    }

    cell = cells[index]
    if Int(cell.wrap_before) >= Int(cells[best].wrap_before) { best = index }
    if cell.width > 0 and column + cell.width > width { return best }
    column += cell.advance()
  }

  cells.size
}

fn paragraph_rows(source: Passage, listed: WordList, format: Format, at: Size) -> List<Row> {
  claim every row in result {
    every cell in row { is_sound(source, cell) }
  }

  // A row only starts inside a word if no word starts in the rest of the row above.
  claim every index in 1..result.size {
    starts_word(result[index][0]) or every cell in result[index - 1][1..] { not starts_word(cell) }
  }

  (start, end) = source.paragraph_at(at)
  var cells = cells_of(source.slice(start, end), start, listed, format)
  hold_names(edit cells, format.width)
  hold_pairs(edit cells, format.width)
  var rows = List<Row>(), first: Size = 0
  while first < cells.size {
    invariant if rows.size > 0 and first < cells.size and not starts_word(cells[first]) {
      every cell in rows[rows.size - 1][1..] { not starts_word(cell) }
    }

    var row = copy cells[first..first + row_size(cells[first..], format.width)], column: Size = 0
    for edit cell in row {
      cell.column = column
      column += cell.advance()
    }

    first += row.size
    rows.push(row)
  }

  rows
}

fn index_of_row(rows: [Row], at: Size) -> Size { rows.partition_point(row => row[0].at <= at) - 1 }

// Returns at most `count` rows, starting with the one that has this gap.
pub fn rows_from(
  source: Passage,
  listed: WordList,
  format: Format,
  at: Size,
  count: Size,
) -> List<Row> {
  claim every row in result {
    every cell in row { is_sound(source, cell) }
  }

  var paragraph = paragraph_rows(source, listed, format, at)
  var rows = paragraph.split_off(index_of_row(paragraph, at)), next = at
  while rows.size < count and source.chars[next..].find('\n') is some(offset) {
    next += offset + 1
    rows.append(paragraph_rows(source, listed, format, next))
  }

  rows.truncate(count)
  rows
}

// Returns at most `count` rows, ending with the one that has this gap.
pub fn rows_up_to(
  source: Passage,
  listed: WordList,
  format: Format,
  at: Size,
  count: Size,
) -> List<Row> {
  claim every row in result {
    every cell in row { is_sound(source, cell) }
  }

  var rows = paragraph_rows(source, listed, format, at)
  rows.truncate(index_of_row(rows, at) + 1)
  while rows.size < count and rows[0][0].at > 0 {
    rows = paragraph_rows(source, listed, format, rows[0][0].at - 1) + rows
  }

  copy rows.last_items(count)
}

pub fn cell_at(row: Row, at: Size) -> Cell {
  row.first_where(cell => cell.at == at) else panic("the caret is between clusters, in this row")
}

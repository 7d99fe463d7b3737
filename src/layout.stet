// Wraps the text into rows. Only the paragraphs that are asked for are read, and nothing is kept
// between calls, so the rows always follow the latest text and word list.
import extra/tui
import ./gaps { Gap }
import ./matching { Word }
import ./passage { Passage }
import ./reading
import ./thai
import ./word_list { WordList }

// A row may use one column past `width`, for a divider or for the caret.
pub data Format { width: Size, shows_dividers: Bool }

// What's drawn between two words that no space separates.
pub type Divider = found | by_hand

// A cluster on the screen. There's a cell at each place where the caret can be, so a line break and
// the end of the text have one too, with no width.
pub data Cell {
  at: Size,
  shown: Text,
  width: Size,
  column: Size = 0,
  word: Word? = none,
  // Whether a join by hand touches it.
  is_joined: Bool = false,
  divider_after: Divider? = none,
  wrap_before: Wrap = :between_words,
}

// The places where a row can end, from the worst to the best.
pub type Wrap = in_syllable | in_word | beside_punctuation | between_words

pub type Row = List<Cell> where it.size > 0

// A character that would be invisible gets a stand-in, so that the caret can reach it.
fn shown(cluster: [Char]) -> Text {
  if cluster.last() == '\n' { return "" }
  text = Text.from_chars(cluster)
  if cluster[0] == '\t' { return "→" + Text.from_chars(cluster[1..]) }
  if thai.is_mark(cluster[0]) { return "◌" + text }
  if tui.display_width(text) == 0 { "¤" } else { text }
}

fn wrap_at(chars: [Char], at: Size, gap: Gap) -> Wrap {
  if gap.may_wrap { return :between_words }
  if gap.is_boundary { return :beside_punctuation }
  if thai.may_divide(chars[..at], chars[at..]) { :in_word } else { :in_syllable }
}

fn cells_of(paragraph: Passage, start: Size, listed: WordList, format: Format) -> List<Cell> {
  found = reading.of(paragraph, listed)
  is_joined = paragraph.decisions.map(decision => decision is :join)
  var cells = List<Cell>()
  for word in found.words {
    var from = word.from
    for to in word.from + 1..=word.to {
      if found.gaps[to] is :in_cluster { continue }
      text = shown(paragraph.chars[from..to])
      divider: Divider = if paragraph.decisions[to] is :split { :by_hand } else { :found }
      cells.push(Cell {
        at: start + from,
        width: tui.display_width(text),
        shown: text,
        word: word.moved_by(start),
        is_joined: (from > word.from and is_joined[from]) or (to < word.to and is_joined[to]),
        divider_after: if format.shows_dividers and found.gaps[to] is :word_break {
          divider
        } else {
          none
        },
        wrap_before: wrap_at(paragraph.chars, from, found.gaps[from]),
      })

      from = to
    }
  }

  if paragraph.chars.last() != '\n' {
    cells.push(Cell { at: start + paragraph.size(), shown: "", width: 0 })
  }

  cells
}

fn Cell.advance(self) -> Size {
  if @divider_after is none { @width } else { @width + 1 }
}

// Returns how many of the cells go in the next row, which is at least one.
fn row_size(cells: [Cell], width: Size) -> Size {
  var column = cells[0].advance(), best: Size = 1
  for index in 1..cells.size {
    cell = cells[index]
    if Int(cell.wrap_before) >= Int(cells[best].wrap_before) { best = index }
    if cell.width > 0 and column + cell.width > width { return best }
    column += cell.advance()
  }

  cells.size
}

fn paragraph_rows(source: Passage, listed: WordList, format: Format, at: Size) -> List<Row> {
  (start, end) = source.paragraph_at(at)
  cells = cells_of(source.slice(start, end), start, listed, format)
  var rows = List<Row>(), first: Size = 0
  while first < cells.size {
    var row = copy cells[first..first + row_size(cells[first..], format.width)], column: Size = 0
    for edit cell in row {
      cell.column = column
      column += cell.advance()
    }

    first += row.size
    rows.push(row)
  }

  rows
}

fn index_of_row(rows: [Row], at: Size) -> Size { rows.partition_point(row => row[0].at <= at) - 1 }

// Returns at most `count` rows, starting with the one that has this gap.
pub fn rows_from(
  source: Passage,
  listed: WordList,
  format: Format,
  at: Size,
  count: Size,
) -> List<Row> {
  var paragraph = paragraph_rows(source, listed, format, at)
  var rows = paragraph.split_off(index_of_row(paragraph, at)), next = at
  while rows.size < count and source.chars[next..].find('\n') is some(offset) {
    next += offset + 1
    rows.append(paragraph_rows(source, listed, format, next))
  }

  rows.truncate(count)
  rows
}

// Returns at most `count` rows, ending with the one that has this gap.
pub fn rows_up_to(
  source: Passage,
  listed: WordList,
  format: Format,
  at: Size,
  count: Size,
) -> List<Row> {
  var rows = paragraph_rows(source, listed, format, at)
  rows.truncate(index_of_row(rows, at) + 1)
  while rows.size < count and rows[0][0].at > 0 {
    rows = paragraph_rows(source, listed, format, rows[0][0].at - 1) + rows
  }

  copy rows.last_items(count)
}

pub fn cell_at(row: Row, at: Size) -> Cell {
  row.first_where(cell => cell.at == at) else panic("the caret is between clusters, in this row")
}

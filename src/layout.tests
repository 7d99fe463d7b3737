import ./export
import ./notation { Piece, is_above_or_below, passage_of, sample_words, spelled }

fn all_rows(source: Passage, width: Size, shows_dividers: Bool) -> List<Row> {
  rows_from(source, sample_words(), Format { width, shows_dividers }, 0, source.size() + 1)
}

fn texts(rows: [Row]) -> List<Text> { rows.map(row => row.map(cell => cell.shown).join("")) }

fn wrapped(notation: Str, width: Size, shows_dividers: Bool = false) -> List<Text> {
  texts(all_rows(passage_of(notation), width, shows_dividers))
}

test "rows wrap between words, and marks take no room" {
  expect wrapped("โรงแรมใกล้หาดป่าตอง", 9) == ["โรงแรมใกล้", "หาดป่าตอง"]
  expect wrapped("โรงแรมใกล้หาดป่าตอง", 9, shows_dividers: true) == ["โรงแรม", "ใกล้หาด", "ป่าตอง"]
  expect wrapped("sea view\r\n\nดี\n", 6) == ["sea ", "view", "", "ดี", ""]
}

test "wrapping follows the decisions" {
  expect wrapped("หาดป่าตอง", 6) == ["หาดป่า", "ตอง"]
  expect wrapped("หาดป่า+ตอง", 6) == ["หาด", "ป่าตอง"]
  expect wrapped("หาดโรง|แรม", 6) == ["หาดโรง", "แรม"]
}

test "a row doesn't start with closing punctuation" { expect wrapped("หาดดีๆ", 4) == ["หาด", "ดีๆ"] }

test "a word that's wider than the screen is cut, between syllables if it can be" {
  expect wrapped("โรงแรม", 4) == ["โรง", "แรม"]
  expect wrapped("น้ำที่", 0) == ["น้ำ", "ที่"]
}

test "what would be invisible has a stand-in" {
  expect wrapped("\u{e48}\t\u{200e}a", 20) == ["◌\u{e48}→¤a"]
}

test "rows can be taken from anywhere, in both directions" {
  (source, format) = (passage_of("หาดป่าตอง\nดี\nห้องพัก"), Format { width: 3, shows_dividers: false })
  expect texts(rows_from(source, sample_words(), format, 7, 3)) == ["ตอง", "ดี", "ห้อง"]
  expect texts(rows_up_to(source, sample_words(), format, 14, 4)) == ["ป่า", "ตอง", "ดี", "ห้อง"]
  expect texts(rows_up_to(source, sample_words(), format, 3, 9)) == ["หาด", "ป่า"]
}

type Width = Int where 3 <= it <= 12

test "rows fit, lose nothing, and only cut a word that fills one" (
  pieces: List<Piece>,
  width: Width,
  shows_dividers: Bool,
) {
  source = passage_of(spelled(pieces))
  whole = reading.of(source, sample_words())
  rows = all_rows(source, width, shows_dividers)
  cells = rows.flat_map(row => copy row)
  for index, row in rows {
    expect row.all(cell => cell.column + cell.width <= width)
    start = row[0].at
    if index == 0 or source.chars[start - 1] == '\n' { continue }
    expect not is_above_or_below(source.chars[start])
    if not whole.gaps[start].is_boundary {
      word = whole.word_at(start) else panic("a gap that's no boundary is in a word")
      expect word.from <= rows[index - 1][0].at
      expect cells.filter(cell => word.from <= cell.at < word.to).sum(cell => cell.width) > width
    }
  }

  expect cells.map(cell => cell.at)
    == List.filled_by(source.size() + 1, at => at).filter(at => whole.gaps[at] is not :in_cluster)
}

// The screen reads a paragraph at a time, and the export reads the whole text.
test "the screen has a divider just where the export has a break mark" (pieces: List<Piece>) {
  source = passage_of(spelled(pieces))
  cells = all_rows(source, 8, shows_dividers: true).flat_map(row => copy row)
  var drawn = ""
  for index in 1..cells.size {
    drawn.add(source.text(cells[index - 1].at, cells[index].at))
    if cells[index - 1].divider_after is not none { drawn.add("\u{200b}") }
  }

  expect drawn == export.text(source, sample_words())
}

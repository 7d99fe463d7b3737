import ./export
import ./notation {
  Phrase, Piece, is_above_or_below, passage_of, phrased, piece_names, sample_words, spelled,
}

fn all_rows(source: Passage, width: Size, shows_dividers: Bool, names: [Text] = []) -> List<Row> {
  rows_from(source, sample_words(names), Format { width, shows_dividers }, 0, source.size() + 1)
}

fn texts(rows: [Row]) -> List<Text> { rows.map(row => row.map(cell => cell.shown).join("")) }

fn wrapped(
  notation: Str,
  width: Size,
  shows_dividers: Bool = false,
  names: [Text] = [],
) -> List<Text> {
  texts(all_rows(passage_of(notation), width, shows_dividers, names))
}

test "rows wrap between words, and marks take no room" {
  expect wrapped("โรงแรมใกล้หาดป่าตอง", 9) == ["โรงแรมใกล้", "หาดป่าตอง"]
  expect wrapped("โรงแรมใกล้หาดป่าตอง", 9, shows_dividers: true) == ["โรงแรม", "ใกล้หาด", "ป่าตอง"]
  expect wrapped("sea view\r\n\nดี\n", 6) == ["sea ", "view", "", "ดี", ""]
}

test "wrapping follows the decisions" {
  expect wrapped("หาดป่าตอง", 6) == ["หาดป่า", "ตอง"]
  expect wrapped("หาดป่า+ตอง", 6) == ["หาด", "ป่าตอง"]
  expect wrapped("หาดโรง|แรม", 6) == ["หาดโรง", "แรม"]
}

test "a row doesn't start with closing punctuation" { expect wrapped("หาดดีๆ", 4) == ["หาด", "ดีๆ"] }

test "a word that's wider than the screen is cut, between syllables if it can be" {
  expect wrapped("โรงแรม", 4) == ["โรง", "แรม"]
  expect wrapped("น้ำที่", 0) == ["น้ำ", "ที่"]
}

test "a name stays in one row if it fits, and otherwise wraps like other text" {
  expect wrapped("x ab cd", 5, names: ["ab cd"]) == ["x ", "ab cd"]
  expect wrapped("x ab cde", 5, names: ["ab cde"]) == ["x ab ", "cde"]
  expect wrapped("ดีab cdดี", 5, shows_dividers: true, names: ["ab cd"]) == ["ดี", "ab cd", "ดี"]
}

test "a name that just fits is parted from its quotes, and not cut" {
  expect wrapped("x “ab cd” y", 5, names: ["ab cd"]) == ["x ", "“", "ab cd", "” y"]
}

test "names that overlap wrap as one long name" {
  expect wrapped("x a b c", 5, names: ["a b", "b c"]) == ["x ", "a b c"]
  expect wrapped("x a b cc", 5, names: ["a b", "b cc"]) == ["x a ", "b cc"]
}

test "what would be invisible has a stand-in" {
  expect wrapped("\u{e48}\t\u{200e}a", 20) == ["◌\u{e48}→¤a"]
}

test "rows can be taken from anywhere, in both directions" {
  (source, format) = (passage_of("หาดป่าตอง\nดี\nห้องพัก"), Format { width: 3, shows_dividers: false })
  expect texts(rows_from(source, sample_words(), format, 7, 3)) == ["ตอง", "ดี", "ห้อง"]
  expect texts(rows_up_to(source, sample_words(), format, 14, 4)) == ["ป่า", "ตอง", "ดี", "ห้อง"]
  expect texts(rows_up_to(source, sample_words(), format, 3, 9)) == ["หาด", "ป่า"]
}

type Width = Int where 3 <= it <= 12

test "rows fit, lose nothing, and only cut a word that fills one" (
  pieces: List<Piece>,
  width: Width,
  shows_dividers: Bool,
) {
  source = passage_of(spelled(pieces))
  whole = reading.of(source, sample_words())
  rows = all_rows(source, width, shows_dividers)
  cells = rows.flat_map(row => copy row)
  for index, row in rows {
    expect row.all(cell => cell.column + cell.width <= width)
    start = row[0].at
    if index == 0 or source.chars[start - 1] == '\n' { continue }
    expect not is_above_or_below(source.chars[start])
    if not whole.gaps[start].is_boundary {
      word = whole.word_at(start) else panic("a gap that's no boundary is in a word")
      expect word.from <= rows[index - 1][0].at
      expect cells.filter(cell => word.from <= cell.at < word.to).sum(cell => cell.width) > width
    }
  }

  expect cells.map(cell => cell.at)
    == List.filled_by(source.size() + 1, at => at).filter(at => whole.gaps[at] is not :in_cluster)
}

// The screen reads a paragraph at a time, and the export reads the whole text.
test "the screen has a divider just where the export has a break mark" (pieces: List<Piece>) {
  source = passage_of(spelled(pieces))
  cells = all_rows(source, 8, shows_dividers: true).flat_map(row => copy row)
  var drawn = ""
  for index in 1..cells.size {
    drawn.add(source.text(cells[index - 1].at, cells[index].at))
    if cells[index - 1].divider_after is not none { drawn.add("\u{200b}") }
  }

  expect drawn == export.text(source, sample_words())
}

test "a row only starts inside names that are too wide, and names never make a row too wide" (
  phrases: List<Phrase>,
  width: Width,
  shows_dividers: Bool,
) {
  (source, listed) = (passage_of(phrased(phrases)), sample_words(piece_names))
  whole = reading.of(source, listed)
  names = found_names.among(source, whole.words, listed)
  rows = all_rows(source, width, shows_dividers, piece_names)
  cells = rows.flat_map(row => copy row)
  for row in rows {
    expect row.all(cell => cell.column + cell.width <= width)

    // This grows to the ends of the names that overlap here.
    var from = row[0].at, to = row[0].at
    while names.any(name => name.from < from < name.to) { from -= 1 }
    while names.any(name => name.from < to < name.to) { to += 1 }
    held = cells.filter(cell => from <= cell.at < to)
    if held.last() is some(last) {
      expect held.sum(cell => cell.advance()) - last.advance() + last.width > width
    }
  }
}

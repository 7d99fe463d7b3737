import ./export
import ./lists { small_list }
import ./notation {
  Phrase, Piece, Scrap, is_above_or_below, pairs_in_export, passage_of, phrased, piece_names,
  scrap_names, scrapped, spelled,
}
import ./spans { Span }

fn all_rows(source: Passage, width: Size, shows_dividers: Bool, names: [Text] = []) -> List<Row> {
  rows_from(source, small_list(names), Format { width, shows_dividers }, 0, source.size() + 1)
}

fn texts(rows: [Row]) -> List<Text> { rows.map(row => row.map(cell => cell.shown).join("")) }

fn wrapped(
  notation: Str,
  width: Size,
  shows_dividers: Bool = false,
  names: [Text] = [],
) -> List<Text> {
  texts(all_rows(passage_of(notation), width, shows_dividers, names))
}

test "rows wrap between words, and marks take no room" {
  expect wrapped("โรงแรมใกล้หาดป่าตอง", 9) == ["โรงแรมใกล้", "หาดป่าตอง"]
  expect wrapped("โรงแรมใกล้หาดป่าตอง", 9, shows_dividers: true) == ["โรงแรม", "ใกล้หาด", "ป่าตอง"]
  expect wrapped("sea view\r\n\nดี\n", 6) == ["sea ", "view", "", "ดี", ""]
}

test "wrapping follows the decisions" {
  expect wrapped("หาดป่าตอง", 6) == ["หาดป่า", "ตอง"]
  expect wrapped("หาดป่า+ตอง", 6) == ["หาด", "ป่าตอง"]
  expect wrapped("หาดโรง|แรม", 6) == ["หาดโรง", "แรม"]
}

test "a row doesn't start with closing punctuation" { expect wrapped("หาดดีๆ", 4) == ["หาด", "ดีๆ"] }

test "a word that's wider than the screen is cut, between syllables if it can be" {
  expect wrapped("โรงแรม", 4) == ["โรง", "แรม"]
  expect wrapped("น้ำที่", 0) == ["น้ำ", "ที่"]
}

test "a name stays in one row if it fits, and otherwise wraps like other text" {
  expect wrapped("x ab cd", 5, names: ["ab cd"]) == ["x ", "ab cd"]
  expect wrapped("x ab cde", 5, names: ["ab cde"]) == ["x ab ", "cde"]
  expect wrapped("ดีab cdดี", 5, shows_dividers: true, names: ["ab cd"]) == ["ดี", "ab cd", "ดี"]
}

test "a name that just fits is parted from its quotes, and not cut" {
  expect wrapped("x “ab cd” y", 5, names: ["ab cd"]) == ["x ", "“", "ab cd", "” y"]
}

test "names that overlap wrap as one long name" {
  expect wrapped("x a b c", 5, names: ["a b", "b c"]) == ["x ", "a b c"]
  expect wrapped("x a b cc", 5, names: ["a b", "b cc"]) == ["x a ", "b cc"]
}

test "a pair stays in one row if it fits, and otherwise wraps like other text" {
  expect wrapped("x 4,5 หาดดี", 7) == ["x ", "4,5 หาด", "ดี"]
  expect wrapped("x 4,5 หาดดี", 6) == ["x 4,5 ", "หาดดี"]
  expect wrapped("หาด ๆ ดี", 5) == ["หาด ๆ", " ดี"]
}

test "pairs that share a piece wrap as one long pair" {
  expect wrapped("x 2 ตา ๆ", 6) == ["x ", "2 ตา ๆ"]
  expect wrapped("xx 2 ตา ๆ", 5) == ["xx 2 ", "ตา ๆ"]
}

test "a pair and a name that overlap share a row, and if they can't, the name stays whole" {
  expect wrapped("x ab 2 ตา", 7, names: ["ab 2"]) == ["x ", "ab 2 ตา"]
  expect wrapped("x ab 2 ตา", 6, names: ["ab 2"]) == ["x ", "ab 2 ", "ตา"]
  expect wrapped("x 2 ตา ab", 6, names: ["ตา ab"]) == ["x 2 ", "ตา ab"]
  expect wrapped("ab 2 ก.ม.", 7, names: ["ab 2"]) == ["ab 2 ", "ก.ม."]
}

test "if a name only has room for one of its two pairs, that's the first" {
  expect wrapped("x 2 ตา 3 ลม", 7, names: ["ตา 3"]) == ["x ", "2 ตา 3 ", "ลม"]
}

test "a pair is kept whole in a name that's too wide, and a name in a pair that is" {
  expect wrapped("ab 2 ตา cd", 5, names: ["ab 2 ตา cd"]) == ["ab ", "2 ตา ", "cd"]
  expect wrapped("x 1-a-b ๆ", 4, names: ["a-b"]) == ["x ", "1-", "a-b ", "ๆ"]
}

test "what would be invisible has a stand-in" {
  expect wrapped("\u{e48}\t\u{200e}a", 20) == ["◌\u{e48}→¤a"]
}

test "rows can be taken from anywhere, in both directions" {
  (source, format) = (passage_of("หาดป่าตอง\nดี\nห้องพัก"), Format { width: 3, shows_dividers: false })
  expect texts(rows_from(source, small_list(), format, 7, 3)) == ["ตอง", "ดี", "ห้อง"]
  expect texts(rows_up_to(source, small_list(), format, 14, 4)) == ["ป่า", "ตอง", "ดี", "ห้อง"]
  expect texts(rows_up_to(source, small_list(), format, 3, 9)) == ["หาด", "ป่า"]
}

type Width = Int where 3 <= it <= 12

test "rows fit, lose nothing, and only cut a word that fills one" (
  pieces: List<Piece>,
  width: Width,
  shows_dividers: Bool,
) {
  source = passage_of(spelled(pieces))
  whole = reading.of(source, small_list())
  rows = all_rows(source, width, shows_dividers)
  cells = rows.flat_map(row => copy row)
  for index, row in rows {
    expect row.all(cell => cell.column + cell.width <= width)
    start = row[0].at
    if index == 0 or source.chars[start - 1] == '\n' { continue }
    expect not is_above_or_below(source.chars[start])
    if not whole.gaps[start].is_boundary {
      word = reading.word_across(whole, start) else panic("a gap that's no boundary is in a word")
      expect word.from <= rows[index - 1][0].at
      expect cells.filter(cell => word.from <= cell.at < word.to).sum(cell => cell.width) > width
    }
  }

  expect cells.map(cell => cell.at)
    == List.filled_by(source.size() + 1, at => at).filter(at => whole.gaps[at] is not :in_cluster)
}

// The screen reads a paragraph at a time, and the export reads the whole text.
test "the screen has a divider just where the export has a break mark" (pieces: List<Piece>) {
  source = passage_of(spelled(pieces))
  cells = all_rows(source, 8, shows_dividers: true).flat_map(row => copy row)
  var drawn = ""
  for index in 1..cells.size {
    drawn.add(source.text(cells[index - 1].at, cells[index].at))
    if cells[index - 1].divider_after is not none { drawn.add("\u{200b}") }
  }

  expect drawn == export.text(source, small_list())
}

test "a row only starts inside names that are too wide, and names never make a row too wide" (
  phrases: List<Phrase>,
  width: Width,
  shows_dividers: Bool,
) {
  (source, listed) = (passage_of(phrased(phrases)), small_list(piece_names))
  whole = reading.of(source, listed)
  names = found_names.among(source, whole.words, listed)
  rows = all_rows(source, width, shows_dividers, piece_names)
  cells = rows.flat_map(row => copy row)
  for row in rows {
    expect row.all(cell => cell.column + cell.width <= width)

    // This grows to the ends of the names that overlap here.
    var from = row[0].at, to = row[0].at
    while names.any(name => name.from < from < name.to) { from -= 1 }
    while names.any(name => name.from < to < name.to) { to += 1 }
    held = cells.filter(cell => from <= cell.at < to)
    if held.last() is some(last) {
      expect held.sum(cell => cell.advance()) - last.advance() + last.width > width
    }
  }
}

// Returns the spans in order, with those that overlap made one.
fn merged(short: [Span]) -> List<Span> {
  var long = List<Span>()
  for span in short.sorted_by(span => span.from) {
    if long.last() is some(last) and span.from < last.to {
      long[long.size - 1].to = max(last.to, span.to)
    } else {
      long.push(span)
    }
  }

  long
}

test "a name that fits is in one row, and so is a pair unless its row would have no room" (
  scraps: List<Scrap>,
  width: Width,
  shows_dividers: Bool,
) {
  (source, listed) = (passage_of(scrapped(scraps)), small_list(scrap_names))
  whole = reading.of(source, listed)
  rows = all_rows(source, width, shows_dividers, scrap_names)
  cells = rows.flat_map(row => copy row)
  expect cells.all(cell => cell.column + cell.width <= width)

  var kept = merged(found_names.among(source, whole.words, listed))
    .filter(name => span_width(cells, name) <= width)
  for pair in merged(pairs_in_export(source, listed)) {
    with_pair = merged(kept + [pair])
    if with_pair.all(span => span_width(cells, span) <= width) { kept = with_pair }
  }

  for row in rows { expect not kept.any(span => span.from < row[0].at < span.to) }

  // Everywhere else, a row ends at the last break that it has room for.
  for index in 1..rows.size {
    (start, end) = (rows[index - 1][0].at, rows[index][0].at)
    if source.chars[end - 1] == '\n' { continue }
    for at in end + 1..source.paragraph_at(end).1 {
      if whole.gaps[at].may_wrap and not kept.any(span => span.from < at < span.to) {
        expect span_width(cells, Span { from: start, to: at }) > width
      }
    }
  }
}

// A span that starts at a stray mark takes in the space that the mark is on.
fn span_width(cells: [Cell], span: Span) -> Int {
  first = cells.partition_point(cell => cell.at <= span.from) - 1
  last = cells.partition_point(cell => cell.at < span.to) - 1
  cells[first..last].sum(cell => cell.advance()) + cells[last].width
}

import ./lists { small_list }
import ./notation { passage_of }

// Returns the places that a motion goes through, until it stays put or comes round again.
fn visited(start: Size, step: fn(Size) -> Size?) -> List<Size> {
  var places = [start] + List<Size>()
  while step(places[places.size - 1]) is some(next) and not places.has(next) { places.push(next) }
  places
}

test "the caret steps over a letter with its marks, and over a whole line break" {
  source = passage_of("ที่น้ำ\r\n\u{e48}a")
  expect visited(0, at => next_cluster(source, at)) == [0, 3, 6, 8, 9, 10]
  expect visited(10, at => previous_cluster(source, at)) == [10, 9, 8, 6, 3, 0]
  expect [1, 3, 7].map(at => snapped(source, at)) == [3, 3, 8]
  expect [0, 6, 8].map(at => paragraph_end(source, at)) == [6, 6, 10]
}

test "word movement follows the list and the decisions, and skips separators" {
  (source, listed) = (passage_of("โรง|แรมป่า+ตอง, \n\nหาดดี."), small_list())
  expect visited(0, at => next_word_end(source, listed, at)) == [0, 3, 6, 12, 19, 21, 22]
  expect visited(22, at => previous_word_start(source, listed, at)) == [22, 19, 16, 6, 3, 0]
}

test "the word at the caret is the one after it, if there is one" {
  source = passage_of("หาดดี  ")
  expect [0, 2, 3, 5, 6].map(at => word_at(source, small_list(), at)?.from) == [0, 0, 3, 3, none]
}

test "doubts are visited in a circle" {
  (source, listed) = (passage_of("กะรนดี\nที่ตากลม"), small_list())
  expect visited(5, at => next_doubt(source, listed, at)) == [5, 13, 0]
  expect visited(5, at => previous_doubt(source, listed, at)) == [5, 0, 13]
  expect next_doubt(passage_of("หาดดี"), listed, 0) is none
}

test "moving by rows keeps to a column" {
  (source, listed) = (passage_of("โรงแรมดี\nโรงแรม"), small_list())
  format = Format { width: 6, shows_dividers: false }
  expect by_rows(source, listed, format, 4, 1, none) == (8, 4)
  expect by_rows(source, listed, format, 8, 1, 4) == (13, 4)
  expect by_rows(source, listed, format, 13, -9, none) == (4, 4)
}

table Glyph | text: Str | makes_word: Bool {
  thai      | "กี่"       | true
  latin     | "b"       | true
  digit     | "7"       | true
  hash      | "#"       | false
  bracket   | "("       | false
  repeat    | "ๆ"       | false
  so_on     | "ฯ+ล+ฯ"   | false
  emoji     | "🌴"      | false
}

test "whatever is joined is a word at the caret and for moves, if it has a letter or a digit" (
  glyphs: List<Glyph>,
) {
  source = passage_of("ดี {glyphs.first_items(5).map(glyph => glyph.text).join("+")} ดี")
  (listed, end) = (small_list(), source.size() - 3)
  is_word = glyphs.first_items(5).any(glyph => glyph.makes_word)
  expect next_word_end(source, listed, 2) == if is_word { end } else { source.size() }
  expect previous_word_start(source, listed, end + 1) == if is_word { 3 } else { 0 }
  for at in 3..=end {
    found = word_at(source, listed, at).map(word => (word.from, word.to))
    expect found == if is_word { (3, end) } else { none }
  }
}

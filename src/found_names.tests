import ./lists { small_list }
import ./notation { Phrase, passage_of, phrased, piece_names }
import ./reading

fn found(notation: Str, names: [Text]) -> List<Text> {
  (source, listed) = (passage_of(notation), small_list(names))
  among(source, reading.of(source, listed).words, listed)
    .map(name => source.text(name.from, name.to))
}

test "a name is found from the start of a word to the end of one" {
  expect found("พักที่Sri Panwa, ดี", ["Sri Panwa"]) == ["Sri Panwa"]
  expect found(each("Sri Panwan", "ASri Panwa", "SriPanwa", "Sri", ""), ["Sri Panwa"]).is_empty()
  expect found("ตาก ตา", ["ตา"]) == ["ตา"] and found("ตา ลม", []).is_empty()
}

test "any run of spaces matches a name's space, but a line break doesn't" {
  spaces = each("  ", "\t", " \u{3000}")
  expect found("ป่า{spaces}ตอง", ["ป่า ตอง"]) == ["ป่า{spaces}ตอง"]
  expect found("ป่า{each("\n", "\r\n", " \n ", "\u{a0}")}ตอง", ["ป่า ตอง"]).is_empty()
}

test "a split only hides a name if it divides a part, and a join if it runs on from an end" {
  expect found(each("|ป่าตอง| |ดี|", "ป|\u{0e48}าตอง ดี", "ป่า+ตอง+ +ดี"), ["ป่าตอง ดี"]) == ["ป่าตอง ดี"]
  expect found(each("ป่า|ตอง ดี", "ป่าตอง ดี+มี"), ["ป่าตอง ดี"]).is_empty()
}

test "names that overlap are all found" {
  expect found("a b c", ["b c", "a b c", "a b", "b"]) == ["a b", "a b c", "b", "b c"]
}

test "the names are those that trying every stretch of words finds" (phrases: List<Phrase>) {
  (source, listed) = (passage_of(phrased(phrases.first_items(12))), small_list(piece_names))
  whole = reading.of(source, listed)
  var expected = List<Span>()
  for index, first in whole.words {
    for last in whole.words[index..] {
      var text = source.text(first.from, last.to).replace("\t", " ")
      while text.contains("  ") { text = text.replace("  ", " ") }
      is_divided = List
        .filled_by(last.to - first.from - 1, offset => first.from + 1 + offset)
        .any(at => source.decisions[at] is :split and whole.gaps[at] is :word_break)
      if piece_names.has(text) and not is_divided {
        expected.push(Span { from: first.from, to: last.to })
      }
    }
  }

  expect among(source, whole.words, listed) == expected
}

import ./lists { small_list }
import ./notation { Piece, is_above_or_below, passage_of, spelled }

// Returns the word that has this gap inside it.
pub fn word_across(found: Reading, at: Size) -> Word? {
  found.words.first_where(word => word.from < at < word.to)
}

// Draws the words with a / between them, and a ? after each unknown one.
fn drawn(notation: Str, listed: WordList = small_list()) -> Text {
  source = passage_of(notation)
  of(source, listed).words
    .map(word => {
      source.text(word.from, word.to) + if word.kind is :unknown { "?" } else { "" }
    })
    .join("/")
}

test "a run is divided into the fewest listed words" {
  expect drawn("โรงแรมมีห้องพัก") == "โรงแรม/มี/ห้อง/พัก"
  expect drawn("ไปหามเหสี") == "ไป/หา/มเหสี"
  expect drawn("") == ""
}

test "of equal readings, the one with the longer first word is taken" {
  expect drawn("ตากลม") == "ตาก/ลม"
}

test "unknown letters stay together" {
  expect drawn("ใกล้หาดกะรนมีที่พัก") == "ใกล้/หาด/กะรน?/มี/ที่/พัก"
  expect drawn("กะรน WiFi5ดีๆ", WordList.parse("")) == "กะรน?/ /WiFi5/ดี?/ๆ"
}

test "a listed word doesn't match part of a syllable" {
  expect drawn("ดี่") == "ดี่?" and drawn("เลม") == "เลม?"
}

test "a listed name may have signs, digits and other scripts in it" {
  listed = WordList.parse("กรุงเทพฯ\nเดอะ9\nที่")
  expect drawn("ที่เดอะ9กรุงเทพฯ", listed) == "ที่/เดอะ9/กรุงเทพฯ"
}

test "decisions outrank the list" {
  expect drawn("โรง|แรม") == "โรง/แรม"
  expect drawn("ตา|กลม") == "ตา/กลม" and drawn("ตาก+ลม") == "ตา/กลม"
  expect drawn("หาดป่า+ต+อ+งมี") == "หาด/ป่าตอง?/มี"
  expect drawn("กะ|รน") == "กะ?/รน?"
}

test "the words cover the text, and end just at its boundaries" (pieces: List<Piece>) {
  source = passage_of(spelled(pieces))
  found = of(source, small_list())
  var at = 0
  for word in found.words {
    expect word.from == at and word.to > at and found.gaps[word.to].is_boundary
    expect not found.gaps[at + 1..word.to].any(gap => gap.is_boundary)
    expect at == 0 or source.chars[at - 1] == '\n' or not is_above_or_below(source.chars[at])
    at = word.to
  }

  expect at == source.size()
}

// Returns each doubtful word with its rival.
fn rivals(notation: Str) -> List<Text> {
  source = passage_of(notation)
  of(source, small_list()).words.filter(word => word.is_doubtful()).map(word => {
    other = rival(source, small_list(), word).map(part => source.text(part.from, part.to))
    "{source.text(word.from, word.to)}: {other.join("/")}"
  })
}

test "a stretch with a rival reading is doubtful, and its neighbors aren't" {
  expect rivals("ที่ตากลมดี") == ["ตาก: ตา/กลม", "ลม: ตา/กลม"]
  expect rivals("ไปหามเหสี") == ["หา: หาม/เห/สี", "มเหสี: หาม/เห/สี"]
}

test "a compound isn't doubtful just because its parts are words" {
  expect rivals("โรงแรมดี").is_empty()
}

test "a split settles the doubt" {
  expect rivals("ตา|กลม").is_empty() and rivals("ตาก|ลม").is_empty()
}

// Words that a list could have, which end or start inside ฯลฯ, or are the whole of it.
table Overlap | word: Str {
  letter      | "ล"
  start       | "ฯล"
  end         | "ลฯ"
  whole       | "ฯลฯ"
  ends_inside | "ตาฯ"
  runs_on     | "ลฯก"
}

test "in any text and with any list, ฯลฯ is read just as ฯ is" (
  before: List<Piece>,
  after: List<Piece>,
  overlaps: List<Overlap>,
) {
  words = ["ตา", "ลม", "โรงแรม"] + overlaps.map(overlap => overlap.word)
  signless = words.filter(word => not word.contains("ฯ"))
  (start, end) = (spelled(before), spelled(after))
  expect drawn("{start}ฯลฯ{end}", WordList.parse(words.join("\n")))
    == drawn("{start}ฯ{end}", WordList.parse(signless.join("\n"))).replace("ฯ", "ฯลฯ")
}

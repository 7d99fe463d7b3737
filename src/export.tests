import ./lists { small_list }
import ./notation { Piece, is_above_or_below, passage_of, spelled, unmarked }

fn exported(notation: Str) -> Text { unmarked(text(passage_of(notation), small_list())) }

test "there's a mark between words that no space separates" {
  expect exported("โรงแรมใกล้หาด มีWiFiดีๆ\r\n(ห้องพัก)\n") == "โรงแรม|ใกล้|หาด มี|WiFi|ดีๆ\r\n(ห้อง|พัก)\n"
  expect exported("Sea view, 1,200 baht: a.th/b") == "Sea view, 1,200 baht: a.th/b"
}

test "a split is exported, and a joined name has no mark in it" {
  expect exported("|โรง|แรมหาดป่า+ตอง| |ดี|") == "โรง|แรม|หาด|ป่าตอง ดี"
}

test "removing the marks gives back any text" (typed: Text) {
  plain = typed.replace("\u{200b}", "").replace("\u{2060}", "")
  expect text(Passage.from_draft(plain), small_list()).replace("\u{200b}", "") == plain
}

test "no mark parts a letter from its vowel, and an export exports as itself" (
  pieces: List<Piece>,
) {
  notation = spelled(pieces)
  output = exported(notation)
  expect output.replace("|", "") == notation.replace("|", "").replace("+", "")
  for part in output.split('|').list()[1..] { expect not is_above_or_below(part.char_list()[0]) }
  if not notation.contains("+") { expect exported(output) == output }
}

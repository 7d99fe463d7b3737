// Tests write a split by hand as | and a join by hand as +.
import ./export
import ./passage { Passage }
import ./spans { Span }
import ./word_list { WordList }

pub fn marked(notation: Str) -> Text { notation.replace("|", "\u{200b}").replace("+", "\u{2060}") }

pub fn unmarked(text: Str) -> Text { text.replace("\u{200b}", "|").replace("\u{2060}", "+") }

pub fn passage_of(notation: Str) -> Passage { Passage.from_draft(marked(notation)) }

pub fn notation_of(source: Passage) -> Text { unmarked(source.draft()) }

// Generated texts are made of these, so that they have words, stray marks and decisions.
pub table Piece | notation: Str {
  eye           | "ตา"
  letter        | "ก"
  wind          | "ลม"
  hotel         | "โรงแรม"
  water         | "น้ำ"
  leading_vowel | "เ"
  upper_vowel   | "\u{e35}"
  lower_vowel   | "\u{e38}"
  tone          | "\u{e48}"
  repeat        | "ๆ"
  latin         | "ab"
  emoji         | "👨‍👩‍👧"
  bracket       | "("
  space         | " "
  tab           | "\t"
  newline       | "\n"
  crlf          | "\r\n"
  split         | "|"
  join          | "+"
}

pub fn spelled(pieces: [Piece]) -> Text { pieces.map(piece => piece.notation).join("") }

// Names that the pieces can spell. Some overlap or have another inside them, and the last has a
// stray mark.
pub const piece_names: List<Text> = [
  "ตา ลม",
  "ลม ab",
  "ตา ลม ab",
  "ตาก",
  "ก",
  "ลมตา โรงแรม",
  "ab ab",
  "ก \u{e48}abตา",
]

// Texts that are made of these often spell a name, or one with a piece after its space or inside a
// part.
pub type Phrase = piece(Piece) | name(u8) | near_name(u8, Piece) | cut_name(u8, Piece)

pub fn phrased(phrases: [Phrase]) -> Text {
  phrases
    .map(phrase => match phrase {
      :piece(piece) => copy piece.notation
      :name(choice) => piece_name(choice)
      :near_name(choice, piece) => piece_name(choice).replace(" ", " {piece.notation}")
      :cut_name(choice, piece) => piece_name(choice).replace("ตา", "ตา{piece.notation}")
    })
    .join("")
}

fn piece_name(choice: u8) -> Text { piece_names[Int(choice) % piece_names.size] }

// Texts that are made of these have many pairs, and names that overlap them.
pub type Scrap = piece(Piece) | common(u8)

const common_scraps: List<Text> = [
  " ",
  "5",
  "5 ",
  "๒ ",
  "4,5 ",
  " ๆ",
  "ตา",
  "ตา ลม",
  "ab 5",
  "ab 5 ตา ลม",
  "5 ตา ab 5 ลม",
  "ก.ม.",
  "%",
]

pub const scrap_names: List<Text> = ["ตา ลม", "ab 5", "ตา ab 5", "5 ลม ab", "ก"]

pub fn scrapped(scraps: [Scrap]) -> Text {
  scraps
    .map(scrap => match scrap {
      :piece(piece) => copy piece.notation
      :common(choice) => common_scraps[Int(choice) % common_scraps.size]
    })
    .join("")
}

// A model of pairs, which cuts the export into pieces. It only knows the characters of generated
// texts.
pub fn pairs_in_export(source: Passage, listed: WordList) -> List<Span> {
  var pieces = List<Span>(), at = 0
  for piece in unmarked(export.text(source, listed))
      .replace("|", "| ")
      .split_in(ascii_set(" \t\r\n")) {
    size = piece.trim_suffix("|").char_count()
    if size > 0 { pieces.push(Span { from: at, to: at + size }) }
    at += if piece.ends_with("|") { size } else { size + 1 }
  }

  var pairs = List<Span>()
  for index in 1..pieces.size {
    (first, second) = (pieces[index - 1], pieces[index])
    between = source.text(first.to, second.from)
    if between.is_empty() or between.contains("\n") { continue }
    (last, next) = (source.chars[first.to - 1], source.chars[second.from])
    is_thai = "กตนมลรหาเแโ".contains("{next}") or is_above_or_below(next)
    if next == 'ๆ' or ("45๒".contains("{last}") and is_thai) {
      pairs.push(Span { from: first.from, to: second.to })
    }
  }

  pairs
}

// The marks that are written above or below a letter, listed apart from the program's own ranges.
pub fn is_above_or_below(char: Char) -> Bool {
  "\u{e31}\u{e33}\u{e34}\u{e35}\u{e36}\u{e37}\u{e38}\u{e39}\u{e3a}\u{e47}\u{e48}\u{e49}\u{e4a}\u{e4b}\u{e4c}\u{e4d}\u{e4e}".contains(
    "{char}"
  )
}

// Writes a page with | for <wbr>, braces for a span, and square brackets for a paragraph.
pub fn page_notation(page: Str) -> Text {
  page
    .replace("<wbr>", "|")
    .replace(`<span style="white-space:nowrap">`, `{`)
    .replace("</span>", `}`)
    .replace(`<p lang="th">`, "[")
    .replace("</p>", "]")
}

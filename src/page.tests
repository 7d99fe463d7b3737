import ./export
import ./lists { small_list }
import ./notation {
  Phrase, Scrap, page_notation, pairs_in_export, passage_of, phrased, piece_names, scrap_names,
  scrapped, unmarked,
}

fn page_of(notation: Str, names: [Text] = []) -> Text {
  page_notation(text(passage_of(notation), small_list(names)))
}

test "each paragraph that isn't empty has tags, and the line breaks stay outside them" {
  expect text(passage_of("ที่ป่า+ตอง\n"), small_list())
    == `<p lang="th">ที่<wbr><span style="white-space:nowrap">ป่าตอง</span></p>` + "\n"
  expect page_of("\nดี\r\n\r\n \n|\na\rb\r") == "\n[ดี]\r\n\r\n[ ]\n\n[a\rb\r]"
  expect page_of(each("", "|")) == ""
}

test "only three characters are escaped" {
  expect page_of(`<wbr> &lt; "a" 'b'`) == `[&lt;wbr&gt; &amp;lt; "a" 'b']`
  expect page_of("B&B <3", ["B&B <3"]) == `[{B&amp;B &lt;3}]`
}

test "names that overlap share a span, and names that touch have one each" {
  expect page_of("a b+b c d", ["a bb", "bb c"]) == `[{a bb c} d]`
  expect page_of("หาดดีa", ["หาด", "ดี", "a"]) == `[{หาด}|{ดี}|{a}]`
}

test "a join that has no effect gives no span" { expect page_of("+ด+\u{0e35}+ +หาด+") == "[ดี หาด]" }

test "a pair has one span, with any names and joined words that it overlaps" {
  expect page_of("2\t<ป่า+ตอง 3  ป่า+ตองดี") == "[2\t&lt;" + `{ป่าตอง} {3  ป่าตอง}|ดี]`
  expect page_of("Villa 2 ห้อง Suite ดี", ["Villa 2", "ห้อง Suite"]) == `[{Villa 2 ห้อง Suite} ดี]`
  expect page_of("(B&B) ๆ", ["B&B"]) == `[{(B&amp;B) ๆ}]`
}

test "pairs that only touch have a span each" {
  expect page_of("2 ห้อง3 ที่หาด", ["หาด"]) == `[{2 ห้อง}|{3 ที่}|{หาด}]`
}

fn read_back(page: Str) -> Text {
  var untagged = ""
  for piece in ">{page}".split('<') {
    untagged.add(piece.cut('>').1 else panic("a tag has no end"))
  }

  untagged.replace("&lt;", "<").replace("&gt;", ">").replace("&amp;", "&")
}

test "taking out the tags and undoing the escapes gives back any text" (typed: Text) {
  source = Passage.from_draft(typed)
  expect read_back(text(source, small_list(piece_names))).char_list() == source.chars
}

test "the page is the export, with a span around each name or joined word" (phrases: List<Phrase>) {
  check_page(passage_of(phrased(phrases)), small_list(piece_names))
}

test "and around each pair" (scraps: List<Scrap>) {
  check_page(passage_of(scrapped(scraps)), small_list(scrap_names))
}

fn check_page(source: Passage, listed: WordList) {
  whole = reading.of(source, listed)
  var kept = found_names.among(source, whole.words, listed) + pairs_in_export(source, listed)
  for at, decision in source.decisions {
    if decision is :join
        and whole.gaps[at] is :in_word
        and reading.word_across(whole, at) is some(word) {
      kept.push(Span { from: word.from, to: word.to })
    }
  }

  var marked = "", at = 0
  for char in unmarked(export.text(source, listed)).chars {
    is_inside = kept.any(span => span.from < at < span.to)
    if char == '|' {
      if not is_inside { marked.push('|') }
      continue
    }

    if not is_inside and kept.any(span => span.from == at) { marked.push('{') }
    marked.push_char(char)
    at += 1
    if kept.any(span => span.to == at) and not kept.any(span => span.from < at < span.to) {
      marked.push('}')
    }
  }

  expected = marked.split('\n').map(line => {
    paragraph = line.trim_suffix("\r")
    if paragraph.is_empty() { copy line } else { "[{paragraph}]{line[paragraph.size..]}" }
  })

  expect page_notation(text(source, listed)) == expected.join("\n")
}

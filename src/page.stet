// The text as a piece of HTML, in which a browser can't break a name or a pair.
part page_rules

import ./found_names
import ./gaps { Gap }
import ./matching { Word }
import ./pairs
import ./passage { Passage }
import ./reading { Reading }
import ./spans { Place, Span }
import ./word_list { WordList }

// `inside` is what stands between the angle brackets.
table Tag       | inside: Str {
  paragraph     | `p lang="th"`
  paragraph_end | "/p"
  span          | `span style="white-space:nowrap"`
  span_end      | "/span"
  word_break    | "wbr"
}

// A join just before a mark isn't between two letters.
fn is_joined(source: Passage, found: [Gap], word: Word) -> Bool {
  for at in word.from + 1..word.to {
    if source.decisions[at] is :join and found[at] is :in_word { return true }
  }

  false
}

// Returns where each character is in a span.
fn span_places(source: Passage, found: Reading, listed: WordList) -> List<Place> {
  claim result.size == source.chars.size
  claim every at, place in result {
    if place is :later { at > 0 and result[at - 1] is not :outside }
  }

  claim every name in found_names.among(source, found.words, listed) {
    name.from < result.size
      and result[name.from] is not :outside
      and every at in name.from + 1..name.to { at < result.size and result[at] is :later }
  }

  claim every pair in pairs.among(source.chars, found.gaps) {
    pair.from < result.size
      and result[pair.from] is not :outside
      and every at in pair.from + 1..pair.to { at < result.size and result[at] is :later }
  }

  var kept = found_names.among(source, found.words, listed) + pairs.among(source.chars, found.gaps)
  for word in found.words {
    if is_joined(source, found.gaps, word) { kept.push(Span { from: word.from, to: word.to }) }
  }

  spans.places(kept, source.size())
}

// Returns false for a line break, and past either end of the text.
fn is_in_paragraph(chars: [Char], at: Int) -> Bool {
  char = chars.get(at) else return false
  char != '\n' and not (char == '\r' and chars.get(at + 1) == '\n')
}

fn tags_at(chars: [Char], places: [Place], at: Size, gap: Gap) -> List<Tag> {
  claim if places.get(at) == :later {
    result.is_empty()
  } else {
    (result.first() == :span_end) == (places.get(at - 1) is some(:first | :later))
      and (result.last() == :span) == (places.get(at) == :first)
      and result.has(:word_break) == (gap is :word_break)
  }

  var tags = List<Tag>()
  if places.get(at) == :later { return tags }

  (is_after_text, is_before_text) = (is_in_paragraph(chars, at - 1), is_in_paragraph(chars, at))
  if places.get(at - 1) is some(:first | :later) { tags.push(:span_end) }
  if is_after_text and not is_before_text { tags.push(:paragraph_end) }
  if gap is :word_break { tags.push(:word_break) }
  if is_before_text and not is_after_text { tags.push(:paragraph) }
  if places.get(at) == :first { tags.push(:span) }
  tags
}

// Returns the tags at each gap.
fn tags_of(source: Passage, listed: WordList) -> List<List<Tag>> {
  spec names = found_names.among(source, reading.of(source, listed).words, listed)
  spec all_pairs = pairs.among(source.chars, reading.of(source, listed).gaps)
  claim result.size == source.chars.size + 1
  claim every name in names { is_in_one_span(result, name) }
  claim every pair in all_pairs { is_in_one_span(result, pair) }

  found = reading.of(source, listed)
  places = span_places(source, found, listed)
  tags = List.filled_by(found.gaps.size, at => tags_at(source.chars, places, at, found.gaps[at]))
  prove every kept in names + all_pairs {
    spec start = start_of_span(places, kept.from)
    spec end = end_of_span(places, kept.to)
    tags[start].last() == :span
      and has_no_tags(tags, start, kept.to)
      and tags[end].first() == :span_end
      and has_no_tags(tags, kept.from, end)
  }

  tags
}

fn add_tag(edit page: List<Char>, tag: Tag) {
  claim page == old page + ['<'] + tag.inside.char_list() + ['>']
  claim not ends_in_tag(page) and without_tags(page) == without_tags(old page)

  proof tag_is_taken_out(page, tag.inside.char_list())
  page.push('<')
  page.extend(tag.inside.char_list())
  page.push('>')
}

// The markup library escapes quotes too, and the page may have only these three escapes.
fn add_char(edit page: List<Char>, char: Char) {
  claim page == old page + escape(char)
  claim if not ends_in_tag(old page) and is_finished(without_tags(old page)) {
    reads_as(page, unescaped(without_tags(old page)) + [char])
  }

  proof if not ends_in_tag(page) { text_is_kept(page, escape(char)) }
  match char {
    '&' => page.extend(['&', 'a', 'm', 'p', ';'])
    '<' => page.extend(['&', 'l', 't', ';'])
    '>' => page.extend(['&', 'g', 't', ';'])
    else => page.push(char)
  }
}

pub fn text(source: Passage, listed: WordList) -> Text {
  claim reads_as(result.char_list(), source.chars)
  claim result.char_list() == written(source.chars, tags_of(source, listed), source.chars.size + 1)

  tags = tags_of(source, listed)
  var page = List<Char>()
  for at, here in tags {
    invariant reads_as(page, source.chars[..min(at, source.chars.size)])
    invariant page == written(source.chars, tags, at)

    for index, tag in here {
      invariant reads_as(page, source.chars[..at])
      invariant page == written(source.chars, tags, at) + spelled(here[..index])

      add_tag(edit page, tag)
    }

    if source.chars.get(at) is some(char) { add_char(edit page, char) }
  }

  Text.from_chars(page)
}

// The terms that the claims about the page are written in.
part of page

// Whether a tag is open at the end of this HTML.
spec fn ends_in_tag(html: [Char]) -> Bool {
  last = html.last() else return false
  last == '<' or (last != '>' and ends_in_tag(html[..html.size - 1]))
}

spec fn without_tags(html: [Char]) -> [Char] {
  last = html.last() else return []
  before = html[..html.size - 1]
  if last == '<' or ends_in_tag(before) {
    without_tags(before)
  } else {
    without_tags(before) + [last]
  }
}

spec fn escape(char: Char) -> [Char] {
  match char {
    '&' => ['&', 'a', 'm', 'p', ';']
    '<' => ['&', 'l', 't', ';']
    '>' => ['&', 'g', 't', ';']
    else => [char]
  }
}

spec fn unescaped(chars: [Char]) -> [Char] {
  match chars {
    [.., '&', 'a', 'm', 'p', ';'] => unescaped(chars[..chars.size - 5]) + ['&']
    [.., '&', 'l', 't', ';'] => unescaped(chars[..chars.size - 4]) + ['<']
    [.., '&', 'g', 't', ';'] => unescaped(chars[..chars.size - 4]) + ['>']
    [.., last] => unescaped(chars[..chars.size - 1]) + [last]
    [] => []
  }
}

// No escape is unfinished at the end, so whatever is added next is read by itself.
spec fn is_finished(chars: [Char]) -> Bool {
  every at in max(chars.size - 4, 0)..chars.size {
    if chars[at] == '&' { at == chars.size - 4 and chars[chars.size - 1] == ';' }
  }
}

// Taking the tags out of the HTML and undoing its escapes gives these characters.
spec fn reads_as(html: [Char], chars: [Char]) -> Bool {
  unescaped(without_tags(html)) == chars
    and not ends_in_tag(html)
    and is_finished(without_tags(html))
}

proof fn tag_is_taken_out(html: [Char], inside: [Char]) {
  require not inside.has('>')
  claim ends_in_tag(html + ['<'] + inside)
    and without_tags(html + ['<'] + inside) == without_tags(html)

  if inside.size > 0 { tag_is_taken_out(html, inside[..inside.size - 1]) }
}

proof fn text_is_kept(html: [Char], added: [Char]) {
  require not ends_in_tag(html) and not added.has('<')
  claim not ends_in_tag(html + added) and without_tags(html + added) == without_tags(html) + added

  if added.size > 0 { text_is_kept(html, added[..added.size - 1]) }
}

spec fn spelled(tags: [Tag]) -> [Char] {
  last = tags.last() else return []
  spelled(tags[..tags.size - 1]) + ['<'] + last.inside.char_list() + ['>']
}

// The tags at the first `count` gaps, each with the character after its gap.
spec fn written(chars: [Char], tags: [List<Tag>], count: Int) -> [Char] {
  if not (0 < count <= tags.size) { return [] }
  before = written(chars, tags, count - 1) + spelled(tags[count - 1])
  if count <= chars.size { before + escape(chars[count - 1]) } else { before }
}

// A span opens before the stretch and closes after it, and there's no other tag between those two.
spec fn is_in_one_span(tags: [List<Tag>], kept: Span) -> Bool {
  (any start in 0..kept.from + 1 {
    start < tags.size and tags[start].last() == :span and has_no_tags(tags, start, kept.to)
  })
    and any end in kept.to..tags.size {
      tags[end].first() == :span_end and has_no_tags(tags, kept.from, end)
    }
}

spec fn has_no_tags(tags: [List<Tag>], from: Int, to: Int) -> Bool {
  every at, here in tags {
    if from < at < to { here.is_empty() }
  }
}

// Where the span that has this character starts.
spec fn start_of_span(places: [Place], at: Int) -> Int {
  claim if at >= 0 { 0 <= result <= at }
  claim every inside in result + 1..at + 1 { places.get(inside) == :later }
  claim result <= 0 or places.get(result) != :later

  if at > 0 and places.get(at) == :later { start_of_span(places, at - 1) } else { at }
}

// Where a span that has reached this gap ends.
spec fn end_of_span(places: [Place], at: Int) -> Int {
  decreases max(places.size - at, 0)
  claim at <= result and (result <= places.size or result == at) and places.get(result) != :later
  claim every inside in at..result { places.get(inside) == :later }

  if places.get(at) == :later { end_of_span(places, at + 1) } else { at }
}

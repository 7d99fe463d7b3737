// The terms that the claims about the page are written in.
part of page

// Whether a tag is open at the end of this HTML.
spec fn ends_in_tag(html: [Char]) -> Bool {
  last = html.last() else return false
  last == '<' or (last != '>' and ends_in_tag(html[..html.size - 1]))
}

spec fn without_tags(html: [Char]) -> [Char] {
  last = html.last() else return []
  before = html[..html.size - 1]
  if last == '<' or ends_in_tag(before) {
    without_tags(before)
  } else {
    without_tags(before) + [last]
  }
}

spec fn escape(char: Char) -> [Char] {
  match char {
    '&' => ['&', 'a', 'm', 'p', ';']
    '<' => ['&', 'l', 't', ';']
    '>' => ['&', 'g', 't', ';']
    else => [char]
  }
}

spec fn unescaped(chars: [Char]) -> [Char] {
  match chars {
    [.., '&', 'a', 'm', 'p', ';'] => unescaped(chars[..chars.size - 5]) + ['&']
    [.., '&', 'l', 't', ';'] => unescaped(chars[..chars.size - 4]) + ['<']
    [.., '&', 'g', 't', ';'] => unescaped(chars[..chars.size - 4]) + ['>']
    [.., last] => unescaped(chars[..chars.size - 1]) + [last]
    [] => []
  }
}

// No escape is unfinished at the end, so whatever is added next is read by itself.
spec fn is_finished(chars: [Char]) -> Bool {
  every at in max(chars.size - 4, 0)..chars.size {
    if chars[at] == '&' { at == chars.size - 4 and chars[chars.size - 1] == ';' }
  }
}

// Taking the tags out of the HTML and undoing its escapes gives these characters.
spec fn reads_as(html: [Char], chars: [Char]) -> Bool {
  unescaped(without_tags(html)) == chars
    and not ends_in_tag(html)
    and is_finished(without_tags(html))
}

proof fn tag_is_taken_out(html: [Char], inside: [Char]) {
  require not inside.has('>')
  claim ends_in_tag(html + ['<'] + inside)
    and without_tags(html + ['<'] + inside) == without_tags(html)

  if inside.size > 0 { tag_is_taken_out(html, inside[..inside.size - 1]) }
}

proof fn text_is_kept(html: [Char], added: [Char]) {
  require not ends_in_tag(html) and not added.has('<')
  claim not ends_in_tag(html + added) and without_tags(html + added) == without_tags(html) + added

  if added.size > 0 { text_is_kept(html, added[..added.size - 1]) }
}

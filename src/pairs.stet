// Finds the pairs in a text: a number with its unit, or a word with the ๆ after it.
//
// A pair is two pieces and the spaces between them. A piece runs from one space or break mark to
// the next, so 4,500 is one piece, though it's three words.
import ./gaps { Gap }
import ./spans { Span }
import ./thai

// There's no space or break mark in `from..to`.
spec fn is_unbroken(chars: [Char], found: [Gap], from: Int, to: Int) -> Bool {
  0 <= from < to <= chars.size < found.size
    and (every at in from..to { not gaps.is_space(chars[at]) })
    and every at in from + 1..to { found[at] is not :word_break }
}

spec fn is_piece(chars: [Char], found: [Gap], from: Int, to: Int) -> Bool {
  is_unbroken(chars, found, from, to)
    and (from == 0 or gaps.is_space(chars[from - 1]) or found[from] is :word_break)
    and (to == chars.size or gaps.is_space(chars[to]) or found[to] is :word_break)
}

// The span is a pair whose first piece ends at `first_end`, and whose other starts at `second`.
spec fn is_pair(chars: [Char], found: [Gap], span: Span, first_end: Int, second: Int) -> Bool {
  is_piece(chars, found, span.from, first_end)
    and is_piece(chars, found, second, span.to)
    and first_end < second
    and (every at in first_end..second { gaps.is_space(chars[at]) and chars[at] != '\n' })
    and (chars[second] == 'ๆ'
      or (chars[first_end - 1] is '0'..='9' | '\u{e50}'..='\u{e59}'
        and thai.is_letter(chars[second])))
}

// Every pair whose first piece ends before `limit` is among `pairs`.
spec fn has_pairs_before(chars: [Char], found: [Gap], pairs: [Span], limit: Int) -> Bool {
  every first_end in 0..limit {
    every second in 0..chars.size {
      every span: Span {
        if is_pair(chars, found, span, first_end, second) { pairs.has(span) }
      }
    }
  }
}

// Takes the last character of one piece, and the first of the next.
fn belong_together(last: Char, first: Char) -> Bool {
  first == 'ๆ' or (last is '0'..='9' | '๐'..='๙' and thai.is_letter(first))
}

fn is_inside_piece(chars: [Char], found: [Gap], at: Size) -> Bool {
  gaps.takes_decision(chars, at) and found[at] is not :word_break
}

// Returns the pairs in order, given the gaps of the text's reading. Those that share a piece
// overlap.
pub fn among(chars: [Char], found: [Gap]) -> List<Span> {
  require found.size == chars.size + 1
  claim every span in result {
    any first_end in 0..chars.size {
      any second in 0..chars.size { is_pair(chars, found, span, first_end, second) }
    }
  }

  claim has_pairs_before(chars, found, result, chars.size)

  // A pair never holds two lines together, or two words that she has split.
  claim every pair in result {
    pair.from < pair.to <= chars.size
      and (every at in pair.from..pair.to { chars[at] != '\n' })
      and every at in pair.from + 1..pair.to {
        if gaps.is_between_nonspaces(chars, at) { found[at] is not :word_break }
      }
  }

  var pairs = List<Span>()
  for first_end in 1..chars.size {
    if not gaps.is_space(chars[first_end]) or gaps.is_space(chars[first_end - 1]) { continue }
    var second = first_end
    while second < chars.size and gaps.is_space(chars[second]) and chars[second] != '\n' {
      invariant every at in first_end..second { gaps.is_space(chars[at]) and chars[at] != '\n' }

      second += 1
    }

    if second == chars.size or not belong_together(chars[first_end - 1], chars[second]) { continue }
    var from = first_end - 1, to = second + 1
    while is_inside_piece(chars, found, from) {
      invariant 0 <= from < first_end and is_unbroken(chars, found, from, first_end)

      from -= 1
    }

    while is_inside_piece(chars, found, to) {
      invariant second < to <= chars.size and is_unbroken(chars, found, second, to)

      to += 1
    }

    pairs.push(Span { from, to })
  }

  pairs
}

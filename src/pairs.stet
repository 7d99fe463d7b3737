// Finds the pairs in a text: a number with its unit, or a word with the ๆ after it.
//
// A pair is two pieces and the spaces between them. A piece runs from one space or break mark to
// the next, so 4,500 is one piece, though it's three words.
import ./found_names { Span }
import ./gaps { Gap }
import ./thai

// Takes the last character of one piece, and the first of the next.
fn belong_together(last: Char, first: Char) -> Bool {
  first == 'ๆ' or (last is '0'..='9' | '๐'..='๙' and thai.is_letter(first))
}

fn is_inside_piece(chars: [Char], found: [Gap], at: Size) -> Bool {
  gaps.takes_decision(chars, at) and found[at] is not :word_break
}

// Returns the pairs in order, given the gaps of the text's reading. Those that share a piece
// overlap.
pub fn among(chars: [Char], found: [Gap]) -> List<Span> {
  require found.size == chars.size + 1

  var pairs = List<Span>()
  for first_end in 1..chars.size {
    if not gaps.is_space(chars[first_end]) or gaps.is_space(chars[first_end - 1]) { continue }
    var second = first_end
    while second < chars.size and gaps.is_space(chars[second]) and chars[second] != '\n' {
      second += 1
    }

    if second == chars.size or not belong_together(chars[first_end - 1], chars[second]) { continue }
    var from = first_end - 1, to = second + 1
    while is_inside_piece(chars, found, from) { from -= 1 }
    while is_inside_piece(chars, found, to) { to += 1 }
    pairs.push(Span { from, to })
  }

  pairs
}

// Replaces some of the text, and carries the decisions at the edges of the change across it.
import ./gaps
import ./passage { Decision, Passage }
import ./thai

// Returns what takes the place of `from..to` when `inserted` is put there.
fn replacement(source: Passage, from: Size, to: Size, inserted: Passage) -> Passage {
  (first, last) = (source.decisions[from], source.decisions[to])
  end = inserted.size()
  var piece = copy inserted

  // A decision stays with the letter before it, along with any vowel or tone that's added to that.
  // If there's no such letter, it stays with the one after it.
  follows_space = from == 0 or gaps.is_space(source.chars[from - 1])
  added_to_letter = inserted.chars.find_where(char => not thai.needs_letter_before(char)) else end
  piece.merge_decision(if from == to and follows_space { end } else { added_to_letter }, first)
  if from < to { piece.merge_decision(end, last) }
  piece
}

// A join gives way to a split that lands on the same gap.
spec fn is_kept(decision: Decision, now: Decision) -> Bool {
  decision is :undecided or now == decision or now is :split
}

pub fn replace_range(edit source: Passage, from: Size, to: Size, inserted: Passage) {
  require from <= to <= source.chars.size
  spec end = from + inserted.chars.size
  claim source.chars == (old source.chars)[..from] + inserted.chars + (old source.chars)[to..]

  // The decisions before and after the change stay between the same letters.
  claim source.decisions[..from] == (old source.decisions)[..from]
  claim source.decisions[end + 1..] == (old source.decisions)[to + 1..]

  // Those at its edges are still there, in or beside the new text.
  claim any at in from..end + 1 { is_kept((old source.decisions)[from], source.decisions[at]) }
  claim if from < to { is_kept((old source.decisions)[to], source.decisions[end]) }

  source.overwrite(from, to, replacement(source, from, to, inserted))
}

// Puts typed characters in place of `from..to`. Whatever was only deleted and typed again, at
// either end, keeps its decisions.
pub fn retype(edit source: Passage, from: Size, to: Size, typed: [Char]) {
  removed = source.chars[from..to]
  shorter = min(removed.size, typed.size)
  var prefix: Size = 0, suffix: Size = 0
  while prefix < shorter and removed[prefix] == typed[prefix] { prefix += 1 }
  while prefix + suffix < shorter
      and removed[removed.size - 1 - suffix] == typed[typed.size - 1 - suffix] {
    suffix += 1
  }

  replace_range(
    edit source,
    from + prefix,
    to - suffix,
    Passage.from_marked(typed[prefix..typed.size - suffix]),
  )
}

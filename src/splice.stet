// Replaces some of the text, and carries the splits at the edges of the change across it. Joins
// belong to a whole name and not to an edge, so they're left to the joins module.
import ./gaps
import ./passage { Passage }
import ./thai

// Returns what takes the place of `from..to` when `inserted` is put there.
fn replacement(source: Passage, from: Size, to: Size, inserted: Passage) -> Passage {
  end = inserted.size()
  var piece = copy inserted

  // A split stays with the letter before it, along with any vowel or tone that's added to that.
  // If there's no such letter, it stays with the one after it.
  follows_space = from == 0 or gaps.is_space(source.chars[from - 1])
  added_to_letter = inserted.chars.find_where(char => not thai.needs_letter_before(char)) else end
  if source.decisions[from] is :split {
    piece.decide(if from == to and follows_space { end } else { added_to_letter }, :split)
  }

  if from < to and source.decisions[to] is :split { piece.decide(end, :split) }
  piece
}

pub fn replace_range(edit source: Passage, from: Size, to: Size, inserted: Passage) {
  require from <= to <= source.chars.size
  spec end = from + inserted.chars.size
  claim source.chars == (old source.chars)[..from] + inserted.chars + (old source.chars)[to..]

  // The decisions before and after the change stay between the same letters.
  claim source.decisions[..from] == (old source.decisions)[..from]
  claim source.decisions[end + 1..] == (old source.decisions)[to + 1..]

  // The splits at its edges are still there, in or beside the new text.
  claim if (old source.decisions)[from] is :split {
    any at in from..end + 1 { source.decisions[at] is :split }
  }

  claim if from < to and (old source.decisions)[to] is :split { source.decisions[end] is :split }

  source.overwrite(from, to, replacement(source, from, to, inserted))
}

// Puts typed characters in place of `from..to`. Whatever was only deleted and typed again, at
// either end, keeps its decisions.
pub fn retype(edit source: Passage, from: Size, to: Size, typed: [Char]) {
  removed = source.chars[from..to]
  shorter = min(removed.size, typed.size)
  var prefix: Size = 0, suffix: Size = 0
  while prefix < shorter and removed[prefix] == typed[prefix] { prefix += 1 }
  while prefix + suffix < shorter
      and removed[removed.size - 1 - suffix] == typed[typed.size - 1 - suffix] {
    suffix += 1
  }

  replace_range(
    edit source,
    from + prefix,
    to - suffix,
    Passage.from_marked(typed[prefix..typed.size - suffix]),
  )
}

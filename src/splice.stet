// Replaces some of the text, and carries the splits at the edges of the change across it. Joins
// belong to a whole name and not to an edge, so they're left to the joins module.
import ./gaps
import ./passage { Decision, Passage }
import ./thai

// Returns what takes the place of `from..to` when `inserted` is put there.
fn replacement(source: Passage, from: Size, to: Size, inserted: Passage) -> Passage {
  end = inserted.size()
  var piece = copy inserted

  // A split stays with the letter before it, along with any vowel or tone that's added to that.
  // If there's no such letter, it stays with the one after it.
  follows_space = from == 0 or gaps.is_space(source.chars[from - 1])
  added_to_letter = inserted.chars.find_where(char => not thai.needs_letter_before(char)) else end
  if source.decisions[from] is :split {
    piece.decide(if from == to and follows_space { end } else { added_to_letter }, :split)
  }

  if from < to and source.decisions[to] is :split { piece.decide(end, :split) }
  piece
}

pub fn replace_range(edit source: Passage, from: Size, to: Size, inserted: Passage) {
  require from <= to <= source.chars.size
  spec end = from + inserted.chars.size
  claim source.chars == (old source.chars)[..from] + inserted.chars + (old source.chars)[to..]

  // The decisions before and after the change stay between the same letters.
  claim source.decisions[..from] == (old source.decisions)[..from]
  claim source.decisions[end + 1..] == (old source.decisions)[to + 1..]

  // The splits at its edges are still there, in or beside the new text.
  claim if (old source.decisions)[from] is :split {
    any at in from..end + 1 { source.decisions[at] is :split }
  }

  claim if from < to and (old source.decisions)[to] is :split { source.decisions[end] is :split }

  source.overwrite(from, to, replacement(source, from, to, inserted))
}

// Returns how many of the first characters of `from..to`, and how many of the last, are in `typed`
// again. One that brings a join to where there was a split is new.
fn typed_again(source: Passage, from: Size, to: Size, typed: Passage) -> (Size, Size) {
  end = typed.size()
  shorter = min(to - from, end)
  var prefix: Size = 0, suffix: Size = 0
  while prefix < shorter
      and source.chars[from + prefix] == typed.chars[prefix]
      and not overrules(typed.decisions[prefix + 1], source.decisions[from + prefix + 1]) {
    prefix += 1
  }

  while prefix + suffix < shorter
      and source.chars[to - 1 - suffix] == typed.chars[end - 1 - suffix]
      and not overrules(typed.decisions[end - 1 - suffix], source.decisions[to - 1 - suffix]) {
    suffix += 1
  }

  (prefix, suffix)
}

fn overrules(brought: Decision, earlier: Decision) -> Bool {
  brought is :join and earlier is :split
}

// Puts typed or pasted text in place of `from..to`. Whatever was only deleted and typed again, at
// either end, keeps its decisions.
pub fn retype(edit source: Passage, from: Size, to: Size, typed: Passage) {
  (prefix, suffix) = typed_again(source, from, to, typed)
  replace_range(edit source, from + prefix, to - suffix, typed.slice(prefix, typed.size() - suffix))
  for at, decision in typed.decisions {
    if decision is :split { source.decide(from + at, :split) }
  }
}

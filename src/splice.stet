// Replaces some of the text, and carries the splits at the edges of the change across it. Joins
// belong to a whole name and not to an edge, so they're left to the joins module.
import ./gaps
import ./passage { Decision, Passage }
import ./thai

// Returns what takes the place of `from..to` when `inserted` is put there.
fn replacement(source: Passage, from: Size, to: Size, inserted: Passage) -> Passage {
  end = inserted.size()
  var piece = copy inserted

  // A split stays with the letter before it, along with any vowel or tone that's added to that.
  // If there's no such letter, it stays with the one after it.
  follows_space = from == 0 or gaps.is_space(source.chars[from - 1])
  added_to_letter = inserted.chars.find_where(char => not thai.needs_letter_before(char)) else end
  if source.decisions[from] is :split {
    piece.decide(if from == to and follows_space { end } else { added_to_letter }, :split)
  }

  if from < to and source.decisions[to] is :split { piece.decide(end, :split) }
  piece
}

pub fn replace_range(edit source: Passage, from: Size, to: Size, inserted: Passage) {
  require from <= to <= source.chars.size
  spec end = from + inserted.chars.size
  claim source.chars == (old source.chars)[..from] + inserted.chars + (old source.chars)[to..]

  // The decisions before and after the change stay between the same letters.
  claim source.decisions[..from] == (old source.decisions)[..from]
  claim source.decisions[end + 1..] == (old source.decisions)[to + 1..]

  // The splits at its edges are still there, in or beside the new text.
  claim if (old source.decisions)[from] is :split {
    any at in from..end + 1 { source.decisions[at] is :split }
  }

  claim if from < to and (old source.decisions)[to] is :split { source.decisions[end] is :split }

  source.overwrite(from, to, replacement(source, from, to, inserted))
}

// Returns how many of the first characters of `from..to`, and how many of the last, are in `typed`
// again. One that brings a join to where there was a split is new.
fn typed_again(source: Passage, from: Size, to: Size, typed: Passage) -> (Size, Size) {
  require from <= to <= source.chars.size
  claim result.0 + result.1 <= min(to - from, typed.chars.size)
  claim source.chars[from..from + result.0] == typed.chars[..result.0]
  claim source.chars[to - result.1..to] == typed.chars[typed.chars.size - result.1..]
  claim result.0 == min(to - from, typed.chars.size)
    or source.chars[from + result.0] != typed.chars[result.0]
    or overrules(typed.decisions[result.0 + 1], source.decisions[from + result.0 + 1])

  end = typed.size()
  shorter = min(to - from, end)
  var prefix: Size = 0, suffix: Size = 0
  while prefix < shorter
      and source.chars[from + prefix] == typed.chars[prefix]
      and not overrules(typed.decisions[prefix + 1], source.decisions[from + prefix + 1]) {
    prefix += 1
  }

  while prefix + suffix < shorter
      and source.chars[to - 1 - suffix] == typed.chars[end - 1 - suffix]
      and not overrules(typed.decisions[end - 1 - suffix], source.decisions[to - 1 - suffix]) {
    suffix += 1
  }

  (prefix, suffix)
}

fn overrules(brought: Decision, earlier: Decision) -> Bool {
  brought is :join and earlier is :split
}

// What becomes of the splits when `typed` takes the place of `removed`. `previous` is the character
// before them, and `now` has the decisions in and beside the new text.
pub spec fn keeps_splits(
  previous: Char?,
  removed: Passage,
  typed: Passage,
  now: [Decision],
) -> Bool {
  (old_end, new_end) = (removed.chars.size, typed.chars.size)
  if now.size != new_end + 1 { return false }

  // A split at either edge is still there.
  is_kept = if removed.decisions[0] is :split or removed.decisions[old_end] is :split {
    now.has(:split)
  }

  // One at the start stays with the letter before it, unless that's given a vowel or a tone.
  is_start_kept = if removed.decisions[0] is :split
      and previous is some(char)
      and not gaps.is_space(char) {
    now[0] is :split or (new_end > 0 and thai.needs_letter_before(typed.chars[0]))
  }

  // One at the end stays with the letter after it, unless all that was removed is typed again
  // first.
  is_end_kept = if removed.decisions[old_end] is :split {
    now[new_end] is :split or removed.chars.is_prefix_of(typed.chars)
  }

  // Those that came with the text stand, and with none in the old text, there are no others.
  are_brought_kept = every at, decision in now {
    if typed.decisions[at] is :split {
      decision is :split
    } else {
      decision is not :split or removed.decisions.has(:split)
    }
  }

  // Text that's put back gets its splits back, unless it brings a join to one of them.
  is_put_back = typed.chars == removed.chars and every at, decision in typed.decisions {
    decision is not :join or removed.decisions[at] is not :split
  }

  are_restored = if is_put_back {
    every at, decision in now {
      (decision is :split) == (removed.decisions[at] is :split or typed.decisions[at] is :split)
    }
  }

  is_kept and is_start_kept and is_end_kept and are_brought_kept and are_restored
}

// Puts typed or pasted text in place of `from..to`. Whatever was only deleted and typed again, at
// either end, keeps its decisions.
pub fn retype(edit source: Passage, from: Size, to: Size, typed: Passage) {
  require from <= to <= source.chars.size
  spec end = from + typed.chars.size
  claim source.chars == (old source.chars)[..from] + typed.chars + (old source.chars)[to..]
  claim source.decisions[..from] == (old source.decisions)[..from]
  claim source.decisions[end + 1..] == (old source.decisions)[to + 1..]
  claim keeps_splits(
    source.chars[..from].last(),
    (old source).slice(from, to),
    typed,
    source.decisions[from..end + 1],
  )

  (prefix, suffix) = typed_again(source, from, to, typed)
  replace_range(edit source, from + prefix, to - suffix, typed.slice(prefix, typed.size() - suffix))
  spec spliced = source
  for at, decision in typed.decisions {
    invariant every gap, now in source.decisions {
      now
        == if from <= gap < from + at and typed.decisions[gap - from] is :split {
          :split
        } else {
          spliced.decisions[gap]
        }
    }

    if decision is :split { source.decide(from + at, :split) }
  }
}

// What `carry` is proved to do.
part of splits

spec fn char_before(previous: Char?, chars: [Char], at: Int) -> Char {
  if at > 0 { chars[at - 1] } else { previous else '\n' }
}

// Opening punctuation, or a vowel that's written before its consonant.
spec fn opens_at(previous: Char?, chars: [Char], at: Int) -> Bool {
  0 <= at < chars.size
    and (chars[at] is 'เ' | 'แ' | 'โ' | 'ใ' | 'ไ'
      or gaps.opens(char_before(previous, chars, at), chars[at]))
}

spec fn closes_at(previous: Char?, chars: [Char], at: Int) -> Bool {
  0 <= at < chars.size and gaps.closes(char_before(previous, chars, at), chars[at])
}

// A split at this gap parts no punctuation or first vowel from its word.
spec fn strands_nothing(previous: Char?, chars: [Char], at: Int) -> Bool {
  not closes_at(previous, chars, at) and not opens_at(previous, chars, at - 1)
}

// A vowel or tone, closing punctuation, the ล of ฯลฯ, or the rest of a cluster such as an emoji.
spec fn may_go_before(previous: Char?, chars: [Char], at: Int) -> Bool {
  thai.needs_letter_before(chars[at])
    or closes_at(previous, chars, at)
    or (char_before(previous, chars, at) == 'ฯ' and chars[at] == 'ล' and chars.get(at + 1) == 'ฯ')
    or (at > 0 and not gaps.is_plain_edge(chars, at))
}

// What becomes of the splits in an edit. `previous` is the character before it, and `now` has the
// decisions in and beside the new text.
pub spec fn are_settled(previous: Char?, change: Edit, now: [Decision]) -> Bool {
  (removed, inserted) = (change.removed, change.inserted)
  (old_end, new_end) = (removed.chars.size, inserted.chars.size)
  if now.size != new_end + 1 { return false }

  // A split at either edge is still there.
  is_kept = if removed.decisions[0] is :split or removed.decisions[old_end] is :split {
    now.has(:split)
  }

  // One at the start stays with the letter before it, unless the new text adds to that letter's
  // word.
  is_start_kept = if removed.decisions[0] is :split
      and previous is some(char)
      and not gaps.is_space(char) {
    any at in 0..new_end + 1 {
      now[at] is :split
        and every passed in 0..at { may_go_before(previous, inserted.chars, passed) }
    }
  }

  // One at the end stays with the letter after it and any opening punctuation, unless all that was
  // removed is typed again first.
  is_end_kept = if removed.decisions[old_end] is :split {
    removed.chars.is_prefix_of(inserted.chars) or any at in 0..new_end + 1 {
      now[at] is :split
        and every passed in at..new_end { opens_at(previous, inserted.chars, passed) }
    }
  }

  // No split is left before closing punctuation that's new, or after opening punctuation or a
  // first vowel, unless it came with the text.
  is_all_new = old_end == 0
    or new_end == 0
    or (removed.chars[0] != inserted.chars[0]
      and removed.chars[old_end - 1] != inserted.chars[new_end - 1])
  is_nothing_stranded = if is_all_new {
    every at, decision in now {
      if decision is :split and inserted.decisions[at] is not :split {
        strands_nothing(previous, inserted.chars, at)
      }
    }
  }

  // Those that came with the text stand, and with none in the old text, there are no others.
  are_brought_kept = every at, decision in now {
    if inserted.decisions[at] is :split {
      decision is :split
    } else {
      decision is not :split or removed.decisions.has(:split)
    }
  }

  // Text that's put back gets its splits back, unless it brings a join to one of them.
  is_put_back = inserted.chars == removed.chars and every at, decision in inserted.decisions {
    decision is not :join or removed.decisions[at] is not :split
  }

  are_restored = if is_put_back {
    every at, decision in now {
      (decision is :split) == (removed.decisions[at] is :split or inserted.decisions[at] is :split)
    }
  }

  is_kept
    and is_start_kept
    and is_end_kept
    and is_nothing_stranded
    and are_brought_kept
    and are_restored
}

// What `carry` and `mend_size` are proved to do. `chars` is the whole text with the edit made, and
// `now` has the decisions in and beside the new text.
part of joins

// The text has what the edit put in, with any splits that came with it.
pub spec fn has_new_text(source: Passage, change: Edit) -> Bool {
  end = change.from + change.inserted.chars.size
  end <= source.chars.size
    and source.chars[change.from..end] == change.inserted.chars
    and every at, decision in change.inserted.decisions {
      if decision is :split { source.decisions[change.from + at] is :split }
    }
}

pub spec fn are_settled(chars: [Char], change: Edit, now: [Decision]) -> Bool {
  change.from + change.inserted.chars.size <= chars.size
    and now.size == change.inserted.chars.size + 1
    and joins_no_strangers(chars, change, now)
    and keeps_name_whole(chars, change, now)
    and keeps_brought_joins(change, now)
    and restores_joins(chars, change, now)
}

spec fn text_before(chars: [Char], change: Edit) -> [Char] {
  chars[..change.from] + change.removed.chars + chars[change.from + change.inserted.chars.size..]
}

// Whether the edit itself put a join at this gap of the new text.
spec fn gains_join(change: Edit, now: [Decision], at: Int) -> Bool {
  now[at] is :join and change.inserted.decisions[at] is not :join
}

// Whether this gap of the old text was between two letters that weren't in one name.
spec fn was_apart(chars: [Char], change: Edit, at: Int) -> Bool {
  was = text_before(chars, change)
  gaps.is_sure_edge(was, change.from + at)
    and (change.removed.decisions[at] is not :join
      or (change.removed.chars.size > 0 and not gaps.is_between_nonspaces(was, change.from + at)))
}

spec fn joins_no_strangers(chars: [Char], change: Edit, now: [Decision]) -> Bool {
  (old_end, new_end) = (change.removed.chars.size, change.inserted.chars.size)

  // A neighbor that wasn't joined to the old letters isn't joined to what takes their place.
  keeps_neighbors = not (gains_join(change, now, 0) and was_apart(chars, change, 0))
    and not (gains_join(change, now, new_end) and was_apart(chars, change, old_end))

  // The letters on either side end up in one name only if they were in one.
  is_bridged = (any at in 0..new_end + 1 { gains_join(change, now, at) })
    and every at in 0..new_end + 1 {
      gains_join(change, now, at) or gaps.is_before_mark(chars, change.from + at)
    }

  keeps_neighbors and not (is_bridged and any at in 0..old_end + 1 { was_apart(chars, change, at) })
}

// Whether this gap of the old text had a join that was in effect, if it was between letters.
spec fn was_joined(chars: [Char], change: Edit, at: Int) -> Bool {
  change.removed.decisions[at] is :join
    and gaps.is_between_nonspaces(text_before(chars, change), change.from + at)
}

// Whether the old text was in one name with the letters on either side of it.
spec fn is_inside_name(chars: [Char], change: Edit) -> Bool {
  (was, old_end) = (text_before(chars, change), change.removed.chars.size)
  (any at in 0..old_end + 1 { gaps.is_sure_edge(was, change.from + at) })
    and every at in 0..old_end + 1 {
      was_joined(chars, change, at) or gaps.is_before_mark(was, change.from + at)
    }
}

// Text with no space that's put inside a name has a join or a split at every gap between letters.
spec fn keeps_name_whole(chars: [Char], change: Edit, now: [Decision]) -> Bool {
  if is_inside_name(chars, change) and not change.inserted.chars.any(gaps.is_space) {
    every at, decision in now {
      if gaps.is_sure_edge(chars, change.from + at) { decision is not :undecided }
    }
  }
}

// Joins that came with the text stand, and with none in the old text, there are no others.
spec fn keeps_brought_joins(change: Edit, now: [Decision]) -> Bool {
  every at, decision in now {
    (if change.inserted.decisions[at] is :join { decision is not :undecided })
      and if gains_join(change, now, at) { change.removed.decisions.has(:join) }
  }
}

// Letters that are deleted and put back get their joins back.
spec fn restores_joins(chars: [Char], change: Edit, now: [Decision]) -> Bool {
  if change.inserted.chars == change.removed.chars {
    every at, decision in now {
      if gaps.is_sure_edge(chars, change.from + at) and was_joined(chars, change, at) {
        decision is not :undecided
      }
    }
  }
}

// The edit replaced something, and has a space or closing punctuation at this gap of its new text.
// Here `chars` need only reach as far as the edit.
pub spec fn may_end_mend(chars: [Char], change: Edit, at: Int) -> Bool {
  inserted = change.inserted.chars
  change.removed.chars.size > 0
    and change.removed.chars != inserted
    and 0 <= at < inserted.size
    and change.from <= chars.size
    and (chars[..change.from] + inserted[..at]).last() is some(previous)
    and ends_mend(previous, inserted[at])
}

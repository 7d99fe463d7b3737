// Decides which letters are joined after an edit.
//
// A letter here is a cluster, and a name is a row of letters with a join between each two.
part join_rules, mends

import ./edits { Edit }
import ./gaps
import ./passage { Decision, Passage }
import ./thai

// Returns the gaps of `from..=to` that are between letters.
fn edges_in(chars: [Char], from: Size, to: Size) -> List<Size> {
  claim every at in result {
    from <= at <= to and at <= chars.size and not gaps.is_before_mark(chars, at)
  }

  claim every later in 0..result.size {
    every earlier in 0..later { result[earlier] < result[later] }
  }

  claim every at in from..to + 1 {
    if gaps.is_sure_edge(chars, at) { result.has(at) }
  }

  is_edge = gaps.cluster_edges(chars)
  var edges = List<Size>()
  for at in from..to + 1 {
    if is_edge[at] { edges.push(at) }
  }

  edges
}

fn letters_between(chars: [Char], edges: [Size]) -> List<[Char]> {
  claim result.size == edges.size - 1
  claim every at, letter in result { letter == chars[edges[at]..edges[at + 1]] }

  List.filled_by(edges.size - 1, at => chars[edges[at]..edges[at + 1]])
}

// Returns how many of the first letters, and how many of the last, were deleted and typed again.
fn typed_again(removed: [[Char]], inserted: [[Char]]) -> (Size, Size) {
  shorter = min(removed.size, inserted.size)
  var first: Size = 0, last: Size = 0
  while first < shorter and removed[first] == inserted[first] { first += 1 }
  while last < shorter and removed[removed.size - 1 - last] == inserted[inserted.size - 1 - last] {
    last += 1
  }

  // A new word can start or end with the deleted letter by chance, so one letter isn't enough. A
  // first letter does count before a mend, or if it's all that was deleted.
  if first == 1 and removed.size > 1 {
    ending = min(last, shorter - 1)
    between = inserted.size - 1 - if ending > 1 { ending } else { 0 }
    if between > 1 { first = 0 }
  }

  last = min(last, shorter - first)
  (first, if last == 1 and inserted.size - first > 1 { 0 } else { last })
}

// `was` says which gaps were in a name, from the one before the removed letters to the one after
// them. Returns the same for the inserted letters.
fn links_after(was: [Bool], removed: [[Char]], inserted: [[Char]]) -> List<Bool> {
  require was.size == removed.size + 1
  claim result.size == inserted.size + 1

  // The letters on either side end up in one name only if they were in one.
  claim if every link in result { link } {
    every link in was { link }
  }

  // A neighbor that wasn't joined to the old letters isn't joined to what takes their place.
  claim if result[0] { was[0] }
  claim if result[inserted.size] { was[removed.size] }

  // A name stays whole around a change inside it, unless that brings a space.
  spec has_space = any letter in inserted { letter.any(gaps.is_space) }
  claim if not has_space and every link in was { link } {
    every link in result { link }
  }

  // Letters that are all typed again are joined as they were.
  claim if inserted == removed { result == was }

  (first, last) = typed_again(removed, inserted)
  (replaced, added) = (was[first..was.size - last], inserted[first..inserted.size - last])
  var links = List.filled(added.size + 1, false)
  if added.size == 0 {
    links[0] = not replaced.has(false)
  } else if not added.any(letter => letter.any(gaps.is_space)) {
    if added.size > 1 {
      // Letters that were typed again only put new text inside the name if they all came first.
      is_inside = if first == removed.size { was[first] } else { not was.has(false) }
      links.fill(is_inside)
    } else if replaced.size == 1 or not replaced[1..replaced.size - 1].has(false) {
      links = [replaced[0], replaced[replaced.size - 1]]  // It's a mend.
    }
  }

  was[..first] + links + was[was.size - last..]
}

// A gap is of the same kind in a paragraph as in the whole text.
spec fn is_same_gap(part: [Char], at: Int, whole: [Char], place: Int) -> Bool {
  gaps.is_sure_edge(part, at) == gaps.is_sure_edge(whole, place)
    and gaps.is_before_mark(part, at) == gaps.is_before_mark(whole, place)
    and gaps.is_between_nonspaces(part, at) == gaps.is_between_nonspaces(whole, place)
}

// Returns the inserted text with the joins that it gets from the text that it replaced.
fn with_joins(source: Passage, change: Edit) -> Passage {
  proved require has_new_text(source, change)
  claim result.chars == change.inserted.chars
  claim every at, decision in result.decisions {
    (decision is :split) == (change.inserted.decisions[at] is :split)
  }

  claim joins_no_strangers(source.chars, change, result.decisions)
  claim keeps_name_whole(source.chars, change, result.decisions)
  claim keeps_brought_joins(change, result.decisions)
  claim restores_joins(source.chars, change, result.decisions)

  Edit { from, removed, inserted } = change
  var joined = copy inserted
  if not removed.decisions.has(:join) { return joined }

  // Where a letter starts depends on the paragraph before it, and on its own first character.
  before = source.chars[source.paragraph_at(from).0..from]
  after = source.chars[change.end()..].first_items(1)
  (was, now) = (before + removed.chars + after, before + inserted.chars + after)

  // What's found from these two holds of the whole text.
  spec whole_was = text_before(source.chars, change)
  prove every at in 0..removed.chars.size + 1 {
    is_same_gap(was, before.size + at, whole_was, from + at)
  }

  // Likewise with the edit made.
  prove every at in 0..inserted.chars.size + 1 {
    is_same_gap(now, before.size + at, source.chars, from + at)
  }

  // A join that has no letter on one side, such as one that's just been typed, waits for one.
  if removed.size() == 0 and not gaps.takes_decision(was, before.size) {
    joined.merge_decision(0, :join)
    return joined
  }

  old_edges = edges_in(was, before.size, before.size + removed.size())
  new_edges = edges_in(now, before.size, before.size + inserted.size())

  // An edit can fall wholly inside one letter, such as an emoji that's made of several.
  if old_edges.is_empty() or new_edges.is_empty() { return joined }

  old_links = old_edges.map(at => {
    removed.decisions[at - before.size] is :join and gaps.takes_decision(was, at)
  })

  links = links_after(old_links, letters_between(was, old_edges), letters_between(now, new_edges))
  prove every index, at in old_edges {
    old_links[index] == was_joined(source.chars, change, at - before.size)
  }

  prove every at in 0..removed.chars.size + 1 {
    if was_apart(source.chars, change, at) { old_edges.has(before.size + at) and links.has(false) }
  }

  prove if is_inside_name(source.chars, change) {
    every link in old_links { link }
  }

  prove if inserted.chars == removed.chars {
    was == now and old_edges == new_edges and links == old_links
  }

  for index, at in new_edges {
    invariant every gap, decision in joined.decisions {
      if inserted.decisions[gap] is :undecided
          and any done in 0..index { links[done] and new_edges[done] == before.size + gap } {
        decision is :join
      } else {
        decision == inserted.decisions[gap]
      }
    }

    if links[index] { joined.merge_decision(at - before.size, :join) }
  }

  prove every index, at in new_edges {
    if links[index] {
      joined.decisions[at - before.size] is not :undecided
    } else {
      not gains_join(change, joined.decisions, at - before.size)
    }
  }

  prove every at in 0..inserted.chars.size + 1 {
    if gaps.is_sure_edge(source.chars, from + at) { new_edges.has(before.size + at) }
  }

  joined
}

// Gives the stretch at `from` the joins of `model` and no others, except where it has a split.
fn match_to(edit source: Passage, from: Size, model: Passage) {
  claim source.chars == old source.chars
  claim every at, decision in source.decisions {
    was = (old source.decisions)[at]
    if from <= at <= from + model.chars.size and was is not :split {
      decision is not :split and (decision is :join) == (model.decisions[at - from] is :join)
    } else {
      decision == was
    }
  }

  for at, decision in model.decisions {
    if source.decisions[from + at] is not :split {
      source.decide(from + at, if decision is :join { :join } else { :undecided })
    }
  }
}

// Settles the joins in and beside an edit that's just been made. Those that came with its text
// stand, and so does every split.
pub fn carry(edit source: Passage, change: Edit) {
  require change.end() <= source.chars.size
  proved require has_new_text(source, change)
  claim source.chars == old source.chars
  claim are_settled(source.chars, change, source.decisions[change.from..change.end() + 1])
  claim every at, decision in source.decisions {
    if change.from <= at <= change.end() {
      (decision is :split) == ((old source.decisions)[at] is :split)
    } else {
      decision == (old source.decisions)[at]
    }
  }

  match_to(edit source, change.from, with_joins(source, change))
}

// Decides which letters are joined after an edit.
//
// A letter here is a cluster, and a name is a row of letters with a join between each two.
import ./gaps
import ./passage { Passage }

// All that's been deleted at one place, and all that's been put there, by one key or by several.
// The only decisions in `inserted` are those that came with it.
pub data Edit { from: Size, removed: Passage, inserted: Passage }

pub fn Edit.end(self) -> Size { @from + @inserted.size() }

// Returns the gaps of `from..=to` that are between letters.
fn edges_in(chars: [Char], from: Size, to: Size) -> List<Size> {
  is_edge = gaps.cluster_edges(chars)
  var edges = List<Size>()
  for at in from..to + 1 {
    if is_edge[at] { edges.push(at) }
  }

  edges
}

fn letters_between(chars: [Char], edges: [Size]) -> List<[Char]> {
  List.filled_by(edges.size - 1, at => chars[edges[at]..edges[at + 1]])
}

// Returns how many of the first letters, and how many of the last, were deleted and typed again.
fn typed_again(removed: [[Char]], inserted: [[Char]]) -> (Size, Size) {
  shorter = min(removed.size, inserted.size)
  var first: Size = 0, last: Size = 0
  while first < shorter and removed[first] == inserted[first] { first += 1 }
  while last < shorter and removed[removed.size - 1 - last] == inserted[inserted.size - 1 - last] {
    last += 1
  }

  // A new word can start or end with the deleted letter by chance, so one letter isn't enough. A
  // first letter does count before a mend, or if it's all that was deleted.
  if first == 1 and removed.size > 1 {
    ending = min(last, shorter - 1)
    between = inserted.size - 1 - if ending > 1 { ending } else { 0 }
    if between > 1 { first = 0 }
  }

  last = min(last, shorter - first)
  (first, if last == 1 and inserted.size - first > 1 { 0 } else { last })
}

// `was` says which gaps were in a name, from the one before the removed letters to the one after
// them. Returns the same for the inserted letters.
fn links_after(was: [Bool], removed: [[Char]], inserted: [[Char]]) -> List<Bool> {
  require was.size == removed.size + 1
  claim result.size == inserted.size + 1

  // The letters on either side end up in one name only if they were in one.
  claim if every link in result { link } {
    every link in was { link }
  }

  // A neighbor that wasn't joined to the old letters isn't joined to what takes their place.
  claim if result[0] { was[0] }
  claim if result[inserted.size] { was[removed.size] }

  // A name stays whole around a change inside it, unless that brings a space.
  spec has_space = any letter in inserted { letter.any(gaps.is_space) }
  claim if not has_space and every link in was { link } {
    every link in result { link }
  }

  (first, last) = typed_again(removed, inserted)
  (replaced, added) = (was[first..was.size - last], inserted[first..inserted.size - last])
  var links = List.filled(added.size + 1, false)
  if added.size == 0 {
    links[0] = not replaced.has(false)
  } else if not added.any(letter => letter.any(gaps.is_space)) {
    if added.size > 1 {
      // Letters that were typed again only put new text inside the name if they all came first.
      is_inside = if first == removed.size { was[first] } else { not was.has(false) }
      links.fill(is_inside)
    } else if replaced.size == 1 or not replaced[1..replaced.size - 1].has(false) {
      links = [replaced[0], replaced[replaced.size - 1]]  // It's a mend.
    }
  }

  was[..first] + links + was[was.size - last..]
}

// Returns the inserted text with the joins that it gets from the text that it replaced.
fn with_joins(source: Passage, change: Edit) -> Passage {
  Edit { from, removed, inserted } = change
  var joined = copy inserted
  if not removed.decisions.has(:join) { return joined }

  // Where a letter starts depends on the paragraph before it, and on its own first character.
  before = source.chars[source.paragraph_at(from).0..from]
  after = source.chars[change.end()..].first_items(1)
  (was, now) = (before + removed.chars + after, before + inserted.chars + after)

  // A join that has no letter on one side, such as one that's just been typed, waits for one.
  if removed.size() == 0 and not gaps.takes_decision(was, before.size) {
    joined.merge_decision(0, :join)
    return joined
  }

  old_edges = edges_in(was, before.size, before.size + removed.size())
  new_edges = edges_in(now, before.size, before.size + inserted.size())

  // An edit can fall wholly inside one letter, such as an emoji that's made of several.
  if old_edges.is_empty() or new_edges.is_empty() { return joined }

  old_links = old_edges.map(at => {
    removed.decisions[at - before.size] is :join and gaps.takes_decision(was, at)
  })

  links = links_after(old_links, letters_between(was, old_edges), letters_between(now, new_edges))
  for index, at in new_edges {
    if links[index] { joined.merge_decision(at - before.size, :join) }
  }

  joined
}

// Gives the stretch at `from` the joins of `model` and no others, except where it has a split.
fn match_to(edit source: Passage, from: Size, model: Passage) {
  for at, decision in model.decisions {
    if source.decisions[from + at] is not :split {
      source.decide(from + at, if decision is :join { :join } else { :undecided })
    }
  }
}

// Settles the joins in and beside an edit that's just been made. Those that came with its text
// stand, and so does every split.
pub fn carry(edit source: Passage, change: Edit) {
  require change.end() <= source.chars.size
  claim source.chars == old source.chars
  claim every at, decision in source.decisions {
    if change.from <= at <= change.end() {
      (decision is :split) == ((old source.decisions)[at] is :split)
    } else {
      decision == (old source.decisions)[at]
    }
  }

  match_to(edit source, change.from, with_joins(source, change))
}

// Decides which letters are joined after an edit.
//
// A letter here is a cluster, and a name is a row of letters with a join between each two.
import ./gaps
import ./passage { Passage }

// All that's been deleted at one place, and all that's been put there, by one key or by several.
// The only decisions in `inserted` are those that came with it.
pub data Edit { from: Size, removed: Passage, inserted: Passage }

pub fn Edit.end(self) -> Size { @from + @inserted.size() }

// Returns the gaps of `from..=to` that are between letters.
fn edges_in(chars: [Char], from: Size, to: Size) -> List<Size> {
  is_edge = gaps.cluster_edges(chars)
  var edges = List<Size>()
  for at in from..to + 1 {
    if is_edge[at] { edges.push(at) }
  }

  edges
}

// Returns the gaps of `inserted` that the name around `removed` gives a join, or none if it's not
// a deletion and wasn't inside one name.
fn joined_gaps(source: Passage, change: Edit) -> List<Size>? {
  Edit { from, removed, inserted } = change
  if not removed.decisions.has(:join) { return [] }

  // Where a letter starts depends on the paragraph before it, and on its own first character.
  before = source.chars[source.paragraph_at(from).0..from]
  after = source.chars[from + inserted.size()..].first_items(1)
  (was, now) = (before + removed.chars + after, before + inserted.chars + after)
  is_inside = edges_in(was, before.size, before.size + removed.size())
    .all(at => removed.decisions[at - before.size] is :join and gaps.takes_decision(was, at))
  if not is_inside and (inserted.size() > 0 or removed.size() == 0) { return none }
  if not is_inside or inserted.chars.any(gaps.is_space) { return [] }
  edges_in(now, before.size, before.size + inserted.size()).map(at => at - before.size)
}

// Settles the joins in and beside an edit that's just been made. Those that came with its text
// stand, and so does every split.
pub fn carry(edit source: Passage, change: Edit) {
  from = change.from
  joined = joined_gaps(source, change) else return
  for at, own in change.inserted.decisions {
    if source.decisions[from + at] is :join and own is not :join {
      source.decide(from + at, :undecided)
    }
  }

  for at in joined { source.merge_decision(from + at, :join) }
}

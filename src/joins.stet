// Decides which letters are joined after an edit.
//
// A letter here is a cluster, and a name is a row of letters with a join between each two.
import ./gaps
import ./passage { Passage }

// Returns the gaps of `from..=to` that are between letters.
fn edges_in(chars: [Char], from: Size, to: Size) -> List<Size> {
  is_edge = gaps.cluster_edges(chars)
  var edges = List<Size>()
  for at in from..to + 1 {
    if is_edge[at] { edges.push(at) }
  }

  edges
}

// Returns whether the letters on either side of `from` were in one name, before `removed` was
// deleted from there.
fn was_one_name(source: Passage, from: Size, removed: Passage) -> Bool {
  if not removed.decisions.has(:join) { return false }

  // Where a letter starts depends on the paragraph before it, and on its own first character.
  before = source.chars[source.paragraph_at(from).0..from]
  was = before + removed.chars + source.chars[from..].first_items(1)
  edges_in(was, before.size, before.size + removed.size())
    .all(at => removed.decisions[at - before.size] is :join and gaps.takes_decision(was, at))
}

// Settles the join at `from`, where `inserted` has just taken the place of `removed`.
pub fn carry(edit source: Passage, from: Size, removed: Passage, inserted: Passage) {
  if inserted.size() > 0 or removed.size() == 0 or source.decisions[from] is :split { return }

  is_joined = inserted.decisions[0] is :join or was_one_name(source, from, removed)
  source.decide(from, if is_joined { :join } else { :undecided })
}

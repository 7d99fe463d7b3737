// A stretch of typed text, with the splits and joins that were made in it by hand.
//
// A position is a gap between characters: 0 is before the first, and `size()` is after the last.

// Zero width space, where a line may break.
pub const break_mark: Char = '\u{200b}'

// Word joiner, where a line may not.
pub const join_mark: Char = '\u{2060}'

pub const byte_order_mark = "\u{feff}"

pub type Decision = undecided | join | split

// When two decisions land on one gap, a split wins, so that two names never fuse by accident.
table stronger(first: Decision, second: Decision) -> Decision {
  :split | _      => :split
  _      | :split => :split
  :join  | _      => :join
  _      | :join  => :join
  _      | _      => :undecided
}

pub type Passage { pub readonly chars: List<Char>, pub readonly decisions: List<Decision> }
  // There's a decision for each gap, including those at the two ends.
  claim @decisions.size == @chars.size + 1
  // The two invisible marks are decisions, and never text.
  claim every char in @chars { char != break_mark and char != join_mark }

pub fn Passage.size(self) -> Size { @chars.size }

// The decision at each gap of the text that's left when the marks are taken out.
spec fn decisions_in(marked: [Char]) -> [Decision] {
  claim result.size >= 1

  last = marked.last() else return [:undecided]
  before = decisions_in(marked[..marked.size - 1])
  pending = before[before.size - 1]
  if last == break_mark {
    before[..before.size - 1] + [:split]
  } else if last == join_mark {
    before[..before.size - 1] + [stronger(pending, :join)]
  } else {
    before + [:undecided]
  }
}

spec fn marks_for(decision: Decision) -> [Char] {
  match decision {
    :split => [break_mark]
    :join => [join_mark]
    :undecided => []
  }
}

// The first `count` characters, each after the mark for the gap before it.
spec fn with_marks(source: Passage, count: Int) -> [Char] {
  if not (0 < count <= source.chars.size) { return [] }
  with_marks(source, count - 1) + marks_for(source.decisions[count - 1]) + [source.chars[count - 1]]
}

spec fn all_marked(source: Passage) -> [Char] {
  with_marks(source, source.chars.size) + marks_for(source.decisions[source.chars.size])
}

// Reads text in which a break mark stands for a split, and a join mark for a join.
pub fn Passage.from_marked(marked: [Char]) -> Passage {
  claim result.chars == marked.filter(char => char != break_mark and char != join_mark)
  claim result.decisions == decisions_in(marked)
  claim if not marked.has(break_mark) and not marked.has(join_mark) {
    result.chars == marked and every decision in result.decisions { decision is :undecided }
  }

  var chars = List<Char>(), decisions = List<Decision>(), pending = Decision.undecided
  for char in marked {
    if char == break_mark {
      pending = :split
    } else if char == join_mark {
      pending = stronger(pending, :join)
    } else {
      chars.push(char)
      decisions.push(replace(edit pending, :undecided))
    }
  }

  decisions.push(pending)
  Passage { chars, decisions }
}

pub fn Passage.from_draft(draft: Str) -> Passage { Passage.from_marked(draft.char_list()) }

// Returns the text with a mark for each decision.
pub fn Passage.draft(self) -> Text {
  claim utf8_chars(result) == all_marked(self).map(char => Int(u32(char)))

  var draft = ""
  for at, decision in @decisions {
    invariant utf8_chars(draft)
      == (if at <= @chars.size { with_marks(self, at) } else { all_marked(self) }).map(
        char => Int(u32(char))
      )

    match decision {
      :split => draft.push_char(break_mark)
      :join => draft.push_char(join_mark)
      :undecided => {}
    }

    if @chars.get(at) is some(char) { draft.push_char(char) }
  }

  draft
}

pub fn Passage.from_file(file: Str) -> Passage {
  Passage.from_draft(file.trim_prefix(byte_order_mark))
}

// If the text itself starts with a U+FEFF, another goes before it, to be dropped in its place.
pub fn Passage.file(self) -> Text {
  draft = @draft()
  if draft.starts_with(byte_order_mark) { byte_order_mark + draft } else { draft }
}

// A saved draft reads back with the same text, splits and joins.
pub proof fn reads_back(source: Passage) {
  claim Passage.from_file(source.file()) == source
  claim Passage.from_draft(source.draft()) == source

  start_reads_back(source, source.chars.size)
  prove source.draft().char_list() == all_marked(source)
}

proof fn start_reads_back(source: Passage, count: Int) {
  require 0 <= count <= source.chars.size
  claim with_marks(source, count).filter(char => char != break_mark and char != join_mark)
    == source.chars[..count]
  claim decisions_in(with_marks(source, count)) == source.decisions[..count] + [:undecided]
  claim decisions_in(with_marks(source, count) + marks_for(source.decisions[count]))
    == source.decisions[..count + 1]

  if count > 0 { start_reads_back(source, count - 1) }
}

pub fn Passage.text(self, from: Size, to: Size) -> Text { Text.from_chars(@chars[from..to]) }

pub fn Passage.decide(edit self, at: Size, decision: Decision) {
  require at <= @chars.size
  claim @chars == old @chars and @decisions == (old @decisions).with_item_at(at, decision)

  @decisions[at] = decision
}

// The slice has the decisions at both of its ends.
pub fn Passage.slice(self, from: Size, to: Size) -> Passage {
  require from <= to <= @chars.size
  claim result.chars == @chars[from..to] and result.decisions == @decisions[from..to + 1]

  Passage { chars: copy @chars[from..to], decisions: copy @decisions[from..to + 1] }
}

// Returns where the paragraph around this gap starts, and where it ends, after any line break.
pub fn Passage.paragraph_at(self, at: Size) -> (Size, Size) {
  claim result.0 <= at <= result.1 <= @chars.size and (at < result.1 or at == @chars.size)
  claim result.0 == 0 or @chars[result.0 - 1] == '\n'
  claim result.1 == @chars.size or @chars[result.1 - 1] == '\n'
  claim every index in result.0..result.1 - 1 { @chars[index] != '\n' }

  before = @chars[..at].find_last_where(char => char == '\n')
  after = @chars[at..].find('\n')
  (
    if before is some(index) { index + 1 } else { 0 },
    if after is some(index) { at + index + 1 } else { @size() },
  )
}

// Adds a decision to whatever the gap already has.
pub fn Passage.merge_decision(edit self, at: Size, decision: Decision) {
  @decide(at, stronger(@decisions[at], decision))
}

// Puts `piece` in place of a slice, including the decisions at its ends.
pub fn Passage.overwrite(edit self, from: Size, to: Size, take piece: Passage) {
  require from <= to <= @chars.size
  claim @chars == (old @chars)[..from] + piece.chars + (old @chars)[to..]
  claim @decisions == (old @decisions)[..from] + piece.decisions + (old @decisions)[to + 1..]

  @chars.replace_range(from, to, piece.chars)
  @decisions.replace_range(from, to + 1, piece.decisions)
}

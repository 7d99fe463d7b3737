// What each gap between characters allows, before the word list is asked.
import unicode
import ./passage { Decision, Passage }
import ./thai

// A cluster is what a reader sees as one character, such as a letter with its marks. A row can't
// wrap at a `word_edge`, such as the one before a comma.
pub table Gap | is_boundary: Bool | may_wrap: Bool {
  in_cluster  | false             | false
  in_word     | false             | false
  word_edge   | true              | false
  after_space | true              | true
  word_break  | true              | true
}

// `opening` punctuation belongs with what follows it, `closing` with what it follows, and
// `binding`, such as a period or a straight quote, with both.
pub type Kind = thai | foreign | space | opening | closing | binding

// A no-break space isn't one of these.
pub fn is_space(char: Char) -> Bool {
  char is ' ' | '\t' | '\r' | '\n' | '\u{2002}'..='\u{2006}' | '\u{2008}'..='\u{200a}' | '\u{3000}'
}

pub fn kind_of(char: Char) -> Kind {
  if thai.is_letter(char) { return :thai }
  if is_space(char) { return :space }
  if thai.is_suffix_sign(char) or char is ',' | ';' | ':' | '!' | '?' | '/' | '%' {
    return :closing
  }

  if unicode.is_letter(char) or unicode.is_digit(char) { return :foreign }
  match unicode.category(char) {
    :open_punctuation | :initial_punctuation => :opening
    :close_punctuation | :final_punctuation | :other_symbol => :closing
    :dash_punctuation if char != '\u{2011}' => :closing
    else => :binding
  }
}

fn is_straight_quote(char: Char) -> Bool { char is '"' | '\'' }

// Whether punctuation or a vowel that's typed after `previous` belongs with the next word. A
// straight quote can face either way, so it's taken to open just after a space or a line break.
pub fn opens(previous: Char, char: Char) -> Bool {
  if is_straight_quote(char) { return is_space(previous) }
  thai.is_leading_vowel(char) or kind_of(char) is :opening
}

// Whether punctuation belongs with the word before it.
pub fn closes(previous: Char, char: Char) -> Bool {
  if is_straight_quote(char) { return not is_space(previous) }
  char is '.' | '…' or kind_of(char) is :closing
}

// Only a gap beside Thai gets a break, so that a price or a web address is exported as it is.
table gap_between(before: Kind, after: Kind) -> Gap {
  :thai or :foreign or :closing | :thai                => :word_break
  :thai                         | :foreign or :opening => :word_break
  :foreign                      | :foreign             => :in_word
  _                             | _                    => :word_edge
}

// Thai or printable ASCII. Whatever is around them, only a Thai mark makes a cluster of two of
// these.
pub fn is_plain(char: Char) -> Bool { char is ' '..='~' | 'ก'..='\u{e3a}' | '฿'..='๛' }

// A gap that's between two clusters, with no need to ask Unicode's tables.
pub spec fn is_plain_edge(chars: [Char], at: Int) -> Bool {
  0 < at < chars.size
    and is_plain(chars[at - 1])
    and is_plain(chars[at])
    and not thai.is_mark(chars[at])
}

// The same, or the start of a line, or the end of the text.
pub spec fn is_sure_edge(chars: [Char], at: Int) -> Bool {
  at == 0
    or at == chars.size
    or (0 < at < chars.size and chars[at - 1] == '\n')
    or is_plain_edge(chars, at)
}

// A gap between a character and a mark that's above or below it.
pub spec fn is_before_mark(chars: [Char], at: Int) -> Bool {
  0 < at < chars.size and chars[at - 1] != '\n' and thai.is_mark(chars[at])
}

// Returns whether each gap is between clusters.
pub fn cluster_edges(chars: [Char]) -> List<Bool> {
  claim result.size == chars.size + 1 and result[0] and result[chars.size]
  claim every at in 1..chars.size {
    if chars[at - 1] == '\n' {
      result[at]
    } else {
      if thai.is_mark(chars[at]) { not result[at] }
    }
  }

  claim every at in 1..chars.size {
    if is_plain_edge(chars, at) { result[at] }
  }

  var starts_grapheme = List.filled(chars.size, false), start = 0
  for grapheme in unicode.graphemes(Text.from_chars(chars)) {
    starts_grapheme[start] = true
    start += grapheme.char_count()
  }

  List.filled_by(chars.size + 1, at => {
    at == 0
      or at == chars.size
      or chars[at - 1] == '\n'
      or (not thai.is_mark(chars[at])
        and (starts_grapheme[at] or (is_plain(chars[at - 1]) and is_plain(chars[at]))))
  })
}

pub spec fn is_between_nonspaces(chars: [Char], at: Int) -> Bool {
  0 < at < chars.size and not is_space(chars[at - 1]) and not is_space(chars[at])
}

// A word always ends beside a space, so a decision there has no effect until the space is deleted.
pub fn takes_decision(chars: [Char], at: Size) -> Bool {
  claim result == is_between_nonspaces(chars, at)

  0 < at < chars.size and not is_space(chars[at - 1]) and not is_space(chars[at])
}

// Returns true if there's punctuation beside this gap that keeps the editor from breaking there.
pub fn is_held_by_punctuation(chars: [Char], at: Size) -> Bool {
  takes_decision(chars, at)
    and gap_between(kind_of(chars[at - 1]), kind_of(chars[at])) is :word_edge
}

// Returns true if a word has to end here, whatever the word list says.
pub fn is_forced(source: Passage, at: Size) -> Bool {
  not takes_decision(source.chars, at) or source.decisions[at] is :split
}

// A mark is never parted from the character before it, unless that ends a line.
pub spec fn keeps_mark(chars: [Char], at: Int, gap: Gap) -> Bool {
  if at == 0 or at == chars.size or chars[at - 1] == '\n' {
    gap is :word_edge
  } else {
    if thai.is_mark(chars[at]) { gap is :in_cluster }
  }
}

// Between two clusters, a split is always a break and a join never is.
pub spec fn obeys_decision(source: Passage, at: Size, gap: Gap) -> Bool {
  if takes_decision(source.chars, at)
      and (is_plain_edge(source.chars, at) or cluster_edges(source.chars)[at]) {
    match source.decisions[at] {
      :split => gap is :word_break
      :join => gap is :in_word
      :undecided => true
    }
  }
}

// Whether the gap is between two plain letters, and has this decision.
pub spec fn is_decided(source: Passage, at: Int, decision: Decision) -> Bool {
  is_plain_edge(source.chars, at)
    and takes_decision(source.chars, at)
    and source.decisions[at] == decision
}

// No word may end before a mark or at a join.
pub spec fn may_end_word(source: Passage, at: Int) -> Bool {
  0 <= at <= source.chars.size
    and not is_before_mark(source.chars, at)
    and not is_decided(source, at, :join)
}

// A split before the ล of ฯลฯ leaves a letter and a sign, which aren't one word.
fn is_inside_sign(source: Passage, at: Size) -> Bool {
  thai.is_middle_of_sign(source.chars, at)
    or (thai.is_middle_of_sign(source.chars, at - 1) and source.decisions[at - 1] is not :split)
}

// `before` is the kind of the cluster that ends at this gap.
fn gap_between_clusters(source: Passage, at: Size, before: Kind) -> Gap {
  if at == 0 or at == source.size() { return :word_edge }
  (previous, next) = (source.chars[at - 1], source.chars[at])
  if previous == '\n' or is_space(next) { return :word_edge }
  if is_space(previous) {
    return if thai.is_suffix_sign(next) { :word_edge } else { :after_space }
  }

  match source.decisions[at] {
    :split => :word_break
    :join => :in_word
    :undecided if is_inside_sign(source, at) => :in_word
    :undecided if thai.may_divide(source.chars[..at], source.chars[at..]) =>
      gap_between(before, kind_of(next))
    :undecided => :in_word
  }
}

// Returns what each gap would be if a word ended wherever one can.
pub fn possible(source: Passage) -> List<Gap> {
  claim result.size == source.chars.size + 1
  claim every at, gap in result {
    keeps_mark(source.chars, at, gap) and obeys_decision(source, at, gap)
  }

  edges = cluster_edges(source.chars)
  var gaps = List<Gap>(), before = Kind.space
  for at, is_edge in edges {
    gaps.push(if is_edge { gap_between_clusters(source, at, before) } else { :in_cluster })
    if is_edge and at < source.size() { before = kind_of(source.chars[at]) }
  }

  gaps
}

// Returns the kind of the cluster that each character is in. `found` has the possible gaps.
pub fn kinds(chars: [Char], found: [Gap]) -> List<Kind> {
  var all = List.filled(chars.size, Kind.space), kind = Kind.space
  for at, char in chars {
    is_in_sign = thai.is_middle_of_sign(chars, at) and not found[at].is_boundary
    if found[at] is not :in_cluster and not is_in_sign { kind = kind_of(char) }
    all[at] = kind
  }

  all
}

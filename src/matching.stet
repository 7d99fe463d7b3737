// Divides a run of text into its likeliest words. The best reading leaves the fewest Thai letters
// outside listed words, then has the fewest words, then the most letters in names, and then the
// longest words first.
import ./gaps { Gap, Kind }
import ./word_list { WordList }

// How many more words than the best reading a rival may have.
const rival_extra_words = 1

// An `unknown` word has Thai in it and isn't in the list, `foreign` is a number or a word of
// another script, and a `separator` is a space or a punctuation mark.
pub type WordKind = listed | unknown | foreign | separator

// An end of a word is contested if a rival reading has a listed word across it.
pub data Word {
  from: Size,
  to: Size,
  kind: WordKind,
  is_start_contested: Bool = false,
  is_end_contested: Bool = false,
}

pub fn Word.is_doubtful(self) -> Bool { @is_start_contested or @is_end_contested }

pub fn Word.moved_by(self, offset: Int) -> Word {
  Word { ..self, from: @from + offset, to: @to + offset }
}

// The words follow one another from the first gap to `end`, and none is empty.
pub spec fn tiles(words: [Word], end: Int) -> Bool {
  (if words.size == 0 { end == 0 } else { words[0].from == 0 and words[words.size - 1].to == end })
    and (every word in words { word.from < word.to <= end })
    and every index in 1..words.size { words[index - 1].to == words[index].from }
}

pub proof fn tiles_are_in_order(words: [Word], end: Int) {
  require tiles(words, end)
  claim every later in 0..words.size {
    every earlier in 0..later { words[earlier].to <= words[later].from }
  }

  if words.size > 0 {
    tiles_are_in_order(words[..words.size - 1], words[words.size - 1].from)
  }
}

// What counts against a reading, with the weightiest first.
data Cost { unknown_letters: Int = 0, words: Int = 0, outside_names: Int = 0 }

Cost is Ordered

fn Cost.plus(self, other: Cost) -> Cost {
  Cost {
    unknown_letters: @unknown_letters + other.unknown_letters,
    words: @words + other.words,
    outside_names: @outside_names + other.outside_names,
  }
}

// A name only settles a tie, so it leaves the stretch in doubt.
fn Cost.rivals(self, best: Cost) -> Bool {
  @unknown_letters == best.unknown_letters and @words <= best.words + rival_extra_words
}

// A word that a reading could use, and what that word costs. An unknown one is as short as it can
// be.
data Candidate { word: Word, cost: Cost }

// A reading from one end of the run that has reached `word`, and what all of it costs.
data Partial { word: Word, total: Cost }

fn unlisted_kind(kinds: [Kind]) -> WordKind {
  // A stray mark on a space can hold on to the letter after it, but a word has no space in it.
  if kinds[0] is :space { return :separator }
  if kinds.has(:thai) { return :unknown }
  if kinds.has(:foreign) { :foreign } else { :separator }
}

// Returns the candidates in order of where they start, and then of where they end.
fn candidates(chars: [Char], kinds: [Kind], possible: [Gap], listed: WordList) -> List<Candidate> {
  require possible.size == chars.size + 1
  claim every candidate in result {
    candidate.word.from < candidate.word.to <= chars.size
      and possible[candidate.word.to].is_boundary
  }

  var found = List<Candidate>(), next: Size = 0
  found.reserve(2 * chars.size)
  while next < chars.size {
    from = next
    next += 1
    while not possible[next].is_boundary { next += 1 }

    // The shortest step is always a candidate, so that any text has a reading.
    kind = unlisted_kind(kinds[from..next])
    unknown_letters = kinds[from..next].count(letter => letter is :thai)
    cost = Cost { unknown_letters, words: 1, outside_names: next - from }
    found.push(Candidate { word: Word { from, to: next, kind }, cost })
    listed.each_prefix(chars[from..], (size, is_in_name) => {
      if possible[from + size].is_boundary {
        word = Word { from, to: from + size, kind: :listed }
        outside_names = if is_in_name { 0 } else { size }
        found.push(Candidate { word, cost: Cost { words: 1, outside_names } })
      }
    })
  }

  found
}

// Unknown letters in a row are probably one name, so two unknown words are one if they touch and
// the later starts with Thai. They may be given in either order.
fn are_one_word(word: Word, other: Word, kinds: [Kind]) -> Bool {
  later = max(word.from, other.from)
  min(word.to, other.to) == later and kinds[later] is :thai
}

// Adds a candidate to the cheapest reading that reaches it, which costs `so_far`, going either way
// along the run. `unknown` keeps the last result whose word was unknown. An unknown candidate
// becomes part of that word if it can, unless that costs more.
inline fn extend(
  so_far: Cost,
  candidate: Candidate,
  edit unknown: Partial?,
  kinds: [Kind],
) -> Partial {
  var word = candidate.word, total = so_far.plus(candidate.cost)
  if word.kind is :unknown {
    if unknown is some(other) and are_one_word(word, other.word, kinds) {
      as_one = other.total.plus(Cost { ..candidate.cost, words: 0 })
      if as_one <= total {
        (word.from, word.to) = (min(word.from, other.word.from), max(word.to, other.word.to))
        total = as_one
      }
    }

    unknown = Partial { word, total }
  }

  Partial { word, total }
}

// Returns whether each gap is inside a listed word of a reading that's nearly as good as the best.
fn straddled_gaps(found: [Candidate], kinds: [Kind], cost_after: [Cost]) -> List<Bool> {
  var cost_before = List.filled(cost_after.size, Cost { unknown_letters: Int.max_value() })
  var is_straddled = List.filled(cost_after.size, false)
  cost_before[0] = Cost {}

  var unknown: Partial? = none
  for candidate in found {
    Partial { word, total } =
      extend(cost_before[candidate.word.from], candidate, edit unknown, kinds)
    cost_before[word.to] = min(cost_before[word.to], total)
    if word.kind is :listed and total.plus(cost_after[word.to]).rivals(cost_after[0]) {
      for at in word.from + 1..word.to { is_straddled[at] = true }
    }
  }

  is_straddled
}

// Returns the words of a run, which cover it. `kinds` has one for each character, and `possible`
// has the gaps, including the two ends.
pub fn divide(chars: [Char], kinds: [Kind], possible: [Gap], listed: WordList) -> List<Word> {
  require possible.size == chars.size + 1
  claim tiles(result, chars.size)
  claim every word in result { possible[word.to].is_boundary }

  found = candidates(chars, kinds, possible, listed)

  // For each gap, the cheapest way to read the rest of the run, and the longest word that starts
  // it.
  var cost_after = List.filled(chars.size + 1, Cost {})
  var first_word = List<Word?>.filled(chars.size, none)
  var unknown: Partial? = none
  for candidate in reverse found {
    invariant every at, first in first_word {
      if first is some(word) {
        word.from == at and at < word.to <= chars.size and possible[word.to].is_boundary
      }
    }

    invariant if unknown is some(next) {
      next.word.from < next.word.to <= chars.size and possible[next.word.to].is_boundary
    }

    Partial { word, total } = extend(cost_after[candidate.word.to], candidate, edit unknown, kinds)

    // Of two readings that cost the same, the one with the longer first word wins.
    best = cost_after[word.from]
    is_beaten = first_word[word.from] is some(other)
      and (best < total or (best == total and other.to >= word.to))
    if not is_beaten {
      (cost_after[word.from], first_word[word.from]) = (total, word)
    }
  }

  is_straddled = straddled_gaps(found, kinds, cost_after)
  var chosen = List<Word>(), at: Size = 0
  while at < chars.size {
    var word = first_word[at] else panic("a candidate starts wherever one ends")
    at = word.to
    word.is_start_contested = is_straddled[word.from]
    word.is_end_contested = is_straddled[word.to]
    chosen.push(word)
  }

  chosen
}

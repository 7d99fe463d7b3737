// Divides a run of text into its likeliest words. The best reading leaves the fewest Thai letters
// outside listed words, then has the fewest words, and then has the longest words first.
import ./gaps { Gap }
import ./word_list { WordList }

// `unknown` is Thai that isn't in the list, `foreign` is a number or a word of another script, and
// a `separator` is a space or a punctuation mark.
pub type WordKind = listed | unknown | foreign | separator

pub data Word { from: Size, to: Size, kind: WordKind }

pub fn Word.moved_by(self, offset: Size) -> Word {
  Word { ..self, from: @from + offset, to: @to + offset }
}

// A word that a reading could use. A reading's cost is the sum of its candidates' costs.
data Candidate { word: Word, cost: Int }

// Returns the candidates in order of where they start, and then of where they end.
fn candidates(chars: [Char], possible: [Gap], words: WordList) -> List<Candidate> {
  // One unknown letter costs more than all the words that a run could have.
  unknown_letter_cost = chars.size + 2
  var found = List<Candidate>(), next: Size = 0
  while next < chars.size {
    from = next
    next += 1
    while not possible[next].is_boundary { next += 1 }

    // The shortest step is always a candidate, so that any text has a reading.
    kind: WordKind = match gaps.kind_of(chars[from]) {
      :thai => :unknown
      :foreign => :foreign
      :space | :opening | :closing | :binding => :separator
    }

    cost = if kind is :unknown { (next - from) * unknown_letter_cost } else { 1 }
    found.push(Candidate { word: Word { from, to: next, kind }, cost })
    words.each_prefix(chars[from..], size => {
      if possible[from + size].is_boundary {
        found.push(Candidate { word: Word { from, to: from + size, kind: :listed }, cost: 1 })
      }
    })
  }

  found
}

// Returns the words of a run, which cover it. `possible` has its gaps, including the two ends.
pub fn divide(chars: [Char], possible: [Gap], words: WordList) -> List<Word> {
  require possible.size == chars.size + 1

  found = candidates(chars, possible, words)

  // For each gap, the cheapest way to read the rest of the run, and the word that starts it.
  var cost_after = List.filled(chars.size + 1, 0), first_word = List<Word?>.filled(chars.size, none)
  for candidate in reverse found {
    word = candidate.word
    cost = candidate.cost + cost_after[word.to]
    if first_word[word.from] is none or cost < cost_after[word.from] {
      cost_after[word.from] = cost
      first_word[word.from] = word
    }
  }

  var chosen = List<Word>(), at: Size = 0
  while at < chars.size {
    var word = first_word[at] else panic("a candidate starts wherever one ends")
    at = word.to

    // Unknown letters in a row are probably one name.
    if word.kind is :unknown and chosen.last() is some(previous) and previous.kind is :unknown {
      word.from = previous.from
      chosen.pop()
    }

    chosen.push(word)
  }

  chosen
}

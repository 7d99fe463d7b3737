// Finds the list's names among the words of a text.
import ./gaps
import ./matching { Word }
import ./passage { Passage }
import ./spans { Span }
import ./word_list { WordList }

pub spec fn has_no_split(source: Passage, from: Int, to: Int) -> Bool {
  every at in from + 1..to { not gaps.is_decided(source, at, :split) }
}

// The words follow one another, and none has a split inside it.
pub spec fn are_unsplit(source: Passage, words: [Word]) -> Bool {
  (every word in words { has_no_split(source, word.from, word.to) })
    and every index in 1..words.size { words[index - 1].to == words[index].from }
}

// Returns each name that's spelled from the start of a word to the end of one, with no split in any
// of its parts. They're in order of where they start, and then of where they end.
pub fn among(source: Passage, words: [Word], listed: WordList) -> List<Span> {
  claim every name in result {
    name.from < name.to
      and (any word in words { word.from == name.from })
      and any word in words { word.to == name.to }
  }

  // Her split outranks the list's names, as it does its words.
  claim if are_unsplit(source, words) {
    every name in result { has_no_split(source, name.from, name.to) }
  }

  var names = List<Span>()
  for first, word in words {
    var last = first
    listed.each_name_prefix(source.chars[word.from..], size => {
      to = word.from + size
      while words[last].to < to and not is_split(source, words[last].to) {
        invariant if are_unsplit(source, words) and last < words.size {
          has_no_split(source, word.from, words[last].to)
        }

        last += 1
      }

      if words[last].to == to { names.push(Span { from: word.from, to }) }
    })
  }

  names
}

// A split beside a space has no effect, and so divides no part.
fn is_split(source: Passage, at: Size) -> Bool {
  gaps.takes_decision(source.chars, at) and source.decisions[at] is :split
}

// Returns the name that has this gap inside it, or that has `word`. Of several, that's the one that
// starts first, and then the longest.
pub fn at_gap(names: [Span], at: Size, word: Word?) -> Span? {
  names
    .filter(
      name => name.from < at < name.to or (word is some(part) and name.from <= part.from < name.to)
    )
    .min_by(name => (name.from, -name.to))
}

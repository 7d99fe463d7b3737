// How a passage divides into words. The matcher only proposes, so the rules about marks and
// decisions don't depend on it.
import ./gaps { Gap }
import ./matching { Word }
import ./passage { Passage }
import ./word_list { WordList }

pub data Reading { gaps: List<Gap>, words: List<Word> }

// The word has a boundary at each end, and none inside it.
pub spec fn lies_between(word: Word, found: [Gap]) -> Bool {
  word.from < word.to < found.size
    and found[word.from].is_boundary
    and found[word.to].is_boundary
    and every at in word.from + 1..word.to { not found[at].is_boundary }
}

// No forced boundary is inside the word, and one is possible at each end.
spec fn is_allowed(word: Word, source: Passage, possible: [Gap]) -> Bool {
  word.from < word.to < possible.size
    and word.to <= source.chars.size
    and possible[word.from].is_boundary
    and possible[word.to].is_boundary
    and every at in word.from + 1..word.to {
      not (possible[at].is_boundary and gaps.is_forced(source, at))
    }
}

pub fn of(source: Passage, listed: WordList) -> Reading {
  claim result.gaps.size == source.chars.size + 1
  claim every at, gap in result.gaps { gaps.keeps_mark(source.chars, at, gap) }
  claim every at, gap in result.gaps { gaps.obeys_decision(source, at, gap) }

  // The words cover the passage, and end at its boundaries and nowhere else.
  claim matching.tiles(result.words, source.chars.size)
  claim every word in result.words { lies_between(word, result.gaps) }

  possible = gaps.possible(source)
  words = proposed_words(source, possible, listed)
  var starts_word = List.filled(possible.size, false)
  for index, word in words {
    invariant every done in 0..index { starts_word[words[done].from] }
    invariant every at, starts in starts_word {
      if starts {
        any done in 0..index { words[done].from == at }
      }
    }

    starts_word[word.from] = true
  }

  proof matching.tiles_are_in_order(words, source.chars.size)

  prove every word in words {
    every at in word.from + 1..word.to { not starts_word[at] }
  }

  settled: List<Gap> = List.filled_by(possible.size, at => {
    is_kept = starts_word[at] or gaps.is_forced(source, at)
    if possible[at].is_boundary and not is_kept { :in_word } else { possible[at] }
  })

  Reading { gaps: settled, words }
}

// Matches each run between two forced boundaries by itself.
fn proposed_words(source: Passage, possible: [Gap], listed: WordList) -> List<Word> {
  proved require possible.size == source.chars.size + 1
  proved require possible[0].is_boundary and possible[source.chars.size].is_boundary
  claim matching.tiles(result, source.chars.size)
  claim every word in result { is_allowed(word, source, possible) }

  kinds = gaps.kinds(source.chars, possible)
  var words = List<Word>(), start: Size = 0
  for end in 1..source.size() + 1 {
    invariant start < end and possible[start].is_boundary and matching.tiles(words, start)
    invariant every at in start + 1..end {
      not (possible[at].is_boundary and gaps.is_forced(source, at))
    }

    if not (possible[end].is_boundary and gaps.is_forced(source, end)) { continue }
    run = matching.divide(
      source.chars[start..end],
      kinds[start..end],
      possible[start..end + 1],
      listed,
    )
    for index, word in run {
      invariant matching.tiles(words, start + if index == 0 { 0 } else { run[index - 1].to })

      words.push(word.moved_by(start))
    }

    start = end
  }

  words
}

// Returns the words that the best rival of a doubtful word has in its place, and in place of any
// neighbors that it takes letters from.
pub fn rival(source: Passage, listed: WordList, doubtful: Word) -> List<Word> {
  require doubtful.is_doubtful()

  chosen = of(source, listed)
  contested = if doubtful.is_end_contested { doubtful.to } else { doubtful.from }
  var joined = copy source
  joined.decide(contested, :join)
  other = of(joined, listed)

  // The rival runs between the nearest boundaries that both readings have.
  var from = contested, to = contested
  while not (chosen.gaps[from].is_boundary and other.gaps[from].is_boundary) { from -= 1 }
  while not (chosen.gaps[to].is_boundary and other.gaps[to].is_boundary) { to += 1 }
  other.words.filter(word => from <= word.from < to)
}

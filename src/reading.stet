// How a passage divides into words. The matcher only proposes, so the rules about marks and
// decisions don't depend on it.
import ./gaps { Gap }
import ./matching { Word }
import ./passage { Passage }
import ./word_list { WordList }

// The words are in order, and cover the passage.
pub data Reading { gaps: List<Gap>, words: List<Word> }

pub fn of(source: Passage, listed: WordList) -> Reading {
  claim result.gaps.size == source.chars.size + 1
  claim every at, gap in result.gaps { gaps.keeps_mark(source.chars, at, gap) }
  claim every at, gap in result.gaps { gaps.obeys_decision(source, at, gap) }

  possible = gaps.possible(source)
  words = proposed_words(source, possible, listed)
  var starts_word = List.filled(possible.size, false)
  for word in words { starts_word[word.from] = true }

  settled: List<Gap> = List.filled_by(possible.size, at => {
    is_kept = starts_word[at] or gaps.is_forced(source, at)
    if possible[at].is_boundary and not is_kept { :in_word } else { possible[at] }
  })

  Reading { gaps: settled, words }
}

// Matches each run between two forced boundaries by itself.
fn proposed_words(source: Passage, possible: [Gap], listed: WordList) -> List<Word> {
  var words = List<Word>(), start: Size = 0
  for end in 1..=source.size() {
    if not (possible[end].is_boundary and gaps.is_forced(source, end)) { continue }
    for word in matching.divide(source.chars[start..end], possible[start..end + 1], listed) {
      words.push(word.moved_by(start))
    }

    start = end
  }

  words
}

// Returns the word that starts at this gap or spans it.
pub fn Reading.word_at(self, at: Size) -> Word? {
  @words.get(@words.partition_point(word => word.to <= at))
}

// Returns the words that the best rival of a doubtful word has in its place, and in place of any
// neighbors that it takes letters from.
pub fn rival(source: Passage, listed: WordList, doubtful: Word) -> List<Word> {
  require doubtful.is_doubtful()

  chosen = of(source, listed)
  contested = if doubtful.is_end_contested { doubtful.to } else { doubtful.from }
  var joined = copy source
  joined.decide(contested, :join)
  other = of(joined, listed)

  // The rival runs between the nearest boundaries that both readings have.
  var from = contested, to = contested
  while not (chosen.gaps[from].is_boundary and other.gaps[from].is_boundary) { from -= 1 }
  while not (chosen.gaps[to].is_boundary and other.gaps[to].is_boundary) { to += 1 }
  other.words.filter(word => from <= word.from < to)
}

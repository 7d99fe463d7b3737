// The text as it's published, with an invisible mark wherever a line may break between two words.
import ./gaps { Gap }
import ./passage { Passage, break_mark }
import ./reading
import ./thai
import ./word_list { WordList }

spec fn with_marks_at(found: [Gap], chars: [Char]) -> [Char] {
  last = chars.last() else return []
  before = with_marks_at(found, chars[..chars.size - 1])
  if found.get(chars.size - 1) == :word_break {
    before + [break_mark, last]
  } else {
    before + [last]
  }
}

pub fn with_break_marks(source: Passage, listed: WordList) -> List<Char> {
  // Removing the break marks gives back exactly the typed text.
  claim result.filter(char => char != break_mark) == source.chars

  // What follows a break mark is never a vowel or tone mark that belongs to the letter before it.
  claim every at in 1..result.size {
    if result[at - 1] == break_mark { not thai.is_mark(result[at]) }
  }

  // There's a mark at every word break, and nowhere else.
  claim result == with_marks_at(reading.of(source, listed).gaps, source.chars)

  found = reading.of(source, listed)
  var marked = List<Char>()
  for at, char in source.chars {
    if found.gaps[at] is :word_break { marked.push(break_mark) }
    marked.push(char)
  }

  marked
}

pub fn text(source: Passage, listed: WordList) -> Text {
  claim result.char_list() == with_break_marks(source, listed)

  Text.from_chars(with_break_marks(source, listed))
}

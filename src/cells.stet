// Makes a cell for each cluster of a paragraph, with what the screen shows there.
part of layout

// What's drawn between two words that no space separates.
pub type Divider = found | by_hand

// A cluster on the screen. There's a cell at each place where the caret can be, so a line break and
// the end of the text have one too, with no width.
pub data Cell {
  at: Size,
  shown: Text,
  width: Size,
  column: Size = 0,
  word: Word? = none,
  // Whether a join by hand touches it.
  is_joined: Bool = false,
  // Where its first character is in a found name, and in a pair.
  in_name: Place = :outside,
  in_pair: Place = :outside,
  divider_after: Divider? = none,
  wrap_before: Wrap = :between_words,
}

fn Cell.advance(self) -> Size {
  if @divider_after is none { @width } else { @width + 1 }
}

// The places where a row can end, from the worst to the best. `held` is between two words of a
// name or a pair that fits in a row.
pub type Wrap = in_syllable | in_word | held | beside_punctuation | between_words

// A character that would be invisible gets a stand-in, so that the caret can reach it.
fn shown(cluster: [Char]) -> Text {
  if cluster.last() == '\n' { return "" }
  text = Text.from_chars(cluster)
  if cluster[0] == '\t' { return "→" + Text.from_chars(cluster[1..]) }
  if thai.is_mark(cluster[0]) { return "◌" + text }
  if tui.display_width(text) == 0 { "¤" } else { text }
}

fn wrap_at(chars: [Char], at: Size, gap: Gap) -> Wrap {
  if gap.may_wrap { return :between_words }
  if gap.is_boundary { return :beside_punctuation }
  if thai.may_divide(chars[..at], chars[at..]) { :in_word } else { :in_syllable }
}

fn cells_of(paragraph: Passage, start: Size, listed: WordList, format: Format) -> List<Cell> {
  claim every cell in result {
    start <= cell.at
      and is_in_its_word(cell)
      and is_sound(paragraph, Cell { ..cell, at: cell.at - start })
  }

  // The words are those of the reading.
  claim every cell in result {
    if cell.word is some(word) {
      any found in reading.of(paragraph, listed).words {
        word.from == start + found.from and word.to == start + found.to
      }
    }
  }

  claim every cell in result {
    if cell.in_name is :later or cell.in_pair is :later {
      not gaps.is_decided(paragraph, cell.at - start, :split)
    }
  }

  claim every cell in result {
    (cell.in_pair is :later)
      == any pair in pairs.among(paragraph.chars, reading.of(paragraph, listed).gaps) {
        pair.from < cell.at - start < pair.to
      }
  }

  found = reading.of(paragraph, listed)
  is_joined = paragraph.decisions.map(decision => decision is :join)
  in_name = spans.places(found_names.among(paragraph, found.words, listed), paragraph.size())
  in_pair = spans.places(pairs.among(paragraph.chars, found.gaps), paragraph.size())
  var cells = List<Cell>()
  for word in found.words {
    var from = word.from
    for to in word.from + 1..=word.to {
      invariant word.from <= from < to and found.gaps[from] is not :in_cluster

      if found.gaps[to] is :in_cluster { continue }
      text = shown(paragraph.chars[from..to])
      divider: Divider = if paragraph.decisions[to] is :split { :by_hand } else { :found }
      cells.push(Cell {
        at: start + from,
        width: tui.display_width(text),
        shown: text,
        word: word.moved_by(start),
        is_joined: (from > word.from and is_joined[from]) or (to < word.to and is_joined[to]),
        in_name: in_name[from],
        in_pair: in_pair[from],
        divider_after: if format.shows_dividers and found.gaps[to] is :word_break {
          divider
        } else {
          none
        },
        wrap_before: wrap_at(paragraph.chars, from, found.gaps[from]),
      })

      from = to
    }
  }

  if paragraph.chars.last() != '\n' {
    cells.push(Cell { at: start + paragraph.size(), shown: "", width: 0 })
  }

  cells
}

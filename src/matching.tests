// The matcher is compared with a model that tries every way to cut a short run.

// Returns every way to cut `size` letters, each as the positions of its cuts, with both ends.
fn all_cuts(size: Size) -> List<List<Size>> {
  var all: List<List<Size>> = [[0]]
  for at in 1..size { all = all + all.map(cuts => cuts + [at]) }
  all.map(cuts => cuts + [size])
}

// Returns how many letters are outside listed words, and how many words there are.
fn score(chars: [Char], cuts: [Size], listed: [Text]) -> (Int, Int) {
  var unknown = 0
  for index in 1..cuts.size {
    piece = chars[cuts[index - 1]..cuts[index]]
    if not listed.has(Text.from_chars(piece)) { unknown += piece.size }
  }

  (unknown, cuts.size - 1)
}

fn letters_in_names(chars: [Char], cuts: [Size], parts: [Text]) -> Int {
  List
    .filled_by(cuts.size - 1, index => Text.from_chars(chars[cuts[index]..cuts[index + 1]]))
    .sum(piece => if parts.has(piece) { piece.char_count() } else { 0 })
}

// With two letters and short words, readings often compete.
fn letters(choices: [Bool]) -> List<Char> {
  choices.map(choice => if choice { 'ก' } else { 'ม' })
}

fn short_words(choices: [List<Bool>]) -> List<Text> {
  choices.map(word => Text.from_chars(letters(word.first_items(3))))
}

// Each name has two of the parts, but the last may have one.
fn divided(chars: [Char], plain: [Text], parts: [Text]) -> List<Word> {
  names = parts.chunks(2).map(name => "{name.join(" ")}\tname")
  words = WordList.parse((plain + names).join("\n"))
  divide(chars, List.filled(chars.size + 1, Gap.word_break), words)
}

fn cuts_of(words: [Word]) -> List<Size> { [0] + words.map(word => word.to) }

test "the chosen reading is the best way to cut the run" (
  run: [Bool; 8],
  choices: List<List<Bool>>,
  named: List<List<Bool>>,
) {
  (chars, plain, parts) = (letters(run), short_words(choices), short_words(named))
  listed = plain + parts
  best = all_cuts(chars.size).min_by(cuts => {
    (score(chars, cuts, listed), -letters_in_names(chars, cuts, parts), cuts.map(cut => -cut))
  })

  expect cuts_of(divided(chars, plain, parts)) == best
}

fn has_rival_across(gap: Size, chars: [Char], listed: [Text], best: (Int, Int)) -> Bool {
  all_cuts(chars.size).any(cuts => {
    (unknown, words) = score(chars, cuts, listed)
    next = cuts.find_where(cut => cut >= gap) else panic("the last cut is at the end")
    unknown == best.0
      and words <= best.1 + 1
      and cuts[next] != gap
      and listed.has(Text.from_chars(chars[cuts[next - 1]..cuts[next]]))
  })
}

test "just the words that a rival cuts differently are doubtful" (
  run: [Bool; 7],
  choices: List<List<Bool>>,
  named: List<List<Bool>>,
) {
  (chars, plain, parts) = (letters(run), short_words(choices), short_words(named))
  listed = plain + parts
  words = divided(chars, plain, parts)
  best = score(chars, cuts_of(words), listed)
  for word in words {
    expect word.is_doubtful()
      == [word.from, word.to].any(gap => has_rival_across(gap, chars, listed, best))
  }
}

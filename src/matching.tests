// The matcher is compared with a model that tries every way to cut a short run.
import ./notation { passage_of }
import ./reading

// Returns every way to cut `size` letters, each as the positions of its cuts, with both ends.
fn all_cuts(size: Size) -> List<List<Size>> {
  var all: List<List<Size>> = [[0]]
  for at in 1..size { all = all + all.map(cuts => cuts + [at]) }
  all.map(cuts => cuts + [size])
}

// Returns how many letters are outside listed words, and how many words there are.
fn score(chars: [Char], cuts: [Size], listed: [Text]) -> (Int, Int) {
  var unknown = 0
  for index in 1..cuts.size {
    piece = chars[cuts[index - 1]..cuts[index]]
    if not listed.has(Text.from_chars(piece)) { unknown += piece.size }
  }

  (unknown, cuts.size - 1)
}

fn letters_in_names(chars: [Char], cuts: [Size], parts: [Text]) -> Int {
  List
    .filled_by(cuts.size - 1, index => Text.from_chars(chars[cuts[index]..cuts[index + 1]]))
    .sum(piece => if parts.has(piece) { piece.char_count() } else { 0 })
}

// With two letters and short words, readings often compete.
fn letters(choices: [Bool]) -> List<Char> {
  choices.map(choice => if choice { 'ก' } else { 'ม' })
}

fn short_words(choices: [List<Bool>]) -> List<Text> {
  choices.map(word => Text.from_chars(letters(word.first_items(3))))
}

// Each name has two of the parts, but the last may have one.
fn list_of(plain: [Text], parts: [Text]) -> WordList {
  names = parts.chunks(2).map(name => "{name.join(" ")}\tname")
  WordList.parse((plain + names).join("\n"))
}

fn divided(chars: [Char], plain: [Text], parts: [Text]) -> List<Word> {
  reading.of(passage_of(Text.from_chars(chars)), list_of(plain, parts)).words
}

fn cuts_of(words: [Word]) -> List<Size> { [0] + words.map(word => word.to) }

test "the chosen reading is the best way to cut the run" (
  run: [Bool; 8],
  choices: List<List<Bool>>,
  named: List<List<Bool>>,
) {
  (chars, plain, parts) = (letters(run), short_words(choices), short_words(named))
  listed = plain + parts
  best = all_cuts(chars.size).min_by(cuts => {
    (score(chars, cuts, listed), -letters_in_names(chars, cuts, parts), cuts.map(cut => -cut))
  })

  expect cuts_of(divided(chars, plain, parts)) == best
}

fn has_rival_across(gap: Size, chars: [Char], listed: [Text], best: (Int, Int)) -> Bool {
  all_cuts(chars.size).any(cuts => {
    (unknown, words) = score(chars, cuts, listed)
    next = cuts.find_where(cut => cut >= gap) else panic("the last cut is at the end")
    unknown == best.0
      and words <= best.1 + 1
      and cuts[next] != gap
      and listed.has(Text.from_chars(chars[cuts[next - 1]..cuts[next]]))
  })
}

test "just the words that a rival cuts differently are doubtful" (
  run: [Bool; 7],
  choices: List<List<Bool>>,
  named: List<List<Bool>>,
) {
  (chars, plain, parts) = (letters(run), short_words(choices), short_words(named))
  listed = plain + parts
  words = divided(chars, plain, parts)
  best = score(chars, cuts_of(words), listed)
  for word in words {
    expect word.is_doubtful()
      == [word.from, word.to].any(gap => has_rival_across(gap, chars, listed, best))
  }
}

table Glyph | char: Char | is_thai: Bool {
  first     | 'ก'        | true
  second    | 'ม'        | true
  latin     | 'b'        | false
  digit     | '7'        | false
  sign      | '@'        | false
  bracket   | '('        | false
}

// Each glyph comes with whether it's joined to the next.
type Mixed = [(Glyph, Bool); 7]
type Place = Int where 0 <= it <= 6

// Letters that are joined stay together, and so do Latin letters and digits.
fn may_cut(run: Mixed, at: Size) -> Bool {
  if at == 0 or at == run.size { return true }
  not run[at - 1].1 and not (run[at - 1].0 is :latin | :digit and run[at].0 is :latin | :digit)
}

// Returns none if `from..to` can't be a word.
fn kind_in(run: Mixed, from: Size, to: Size, is_listed: Bool) -> WordKind? {
  if not (may_cut(run, from) and may_cut(run, to)) { return none }
  if is_listed { return :listed }

  // A word that isn't listed only goes on past a place to cut if Thai follows Thai that's unknown.
  for at in from + 1..to {
    if may_cut(run, at) and not (run[at].0.is_thai and run[from..at].any(item => item.0.is_thai)) {
      return none
    }
  }

  if run[from..to].any(item => item.0.is_thai) { return :unknown }
  if run[from..to].any(item => item.0 is :latin | :digit) { :foreign } else { :separator }
}

test "with joins, other scripts and signs too, the best reading is chosen, and its words' kinds" (
  run: Mixed,
  stretches: List<(Place, Place, Bool)>,
) {
  source = passage_of(
    run.map(((glyph, is_joined)) => "{glyph.char}{if is_joined { "+" } else { "" }}").join("")
  )
  var plain = List<Text>(), parts = List<Text>()
  for (first, last, is_part) in stretches.first_items(6) {
    word = source.text(min(first, last), max(first, last) + 1)
    if is_part { parts.push(word) } else { plain.push(word) }
  }

  readings = all_cuts(run.size).filter_map(cuts => {
    var words = List<(Size, WordKind)>(), unknown = 0
    for index in 1..cuts.size {
      (from, to) = (cuts[index - 1], cuts[index])
      kind = try kind_in(run, from, to, (plain + parts).has(source.text(from, to)))
      if kind is :unknown { unknown += run[from..to].count(item => item.0.is_thai) }
      words.push((to, kind))
    }

    (
      (unknown, words.size, -letters_in_names(source.chars, cuts, parts), cuts.map(cut => -cut)),
      words,
    )
  })

  chosen = reading.of(source, list_of(plain, parts)).words
  expect chosen.map(word => (word.to, word.kind)) == readings.min_by(found => found.0)?.1
}

// Edits at and around splits: first by themselves, and then through the commands that keys give.
import ./app { App }
import ./drafts {
  Drawn, Letter, Letters, Removal, draft, exported, go_after, letters_of, opened, opened_drawn,
  press, pressed, put, remove, starts_with_mend, text_of,
}
import ./notation { is_above_or_below, notation_of, passage_of }
import ./trails { Bit, Key, trails_of }

fn replaced(notation: Str, from: Size, to: Size, typed: Str) -> Text {
  var source = passage_of(notation)
  carry(
    edit source,
    Edit { from, removed: source.slice(from, to), inserted: passage_of(typed) },
    to,
  )
  notation_of(source)
}

test "decisions move with their letters" {
  expect replaced("ab|cd+ef", 1, 1, "xyz") == "axyzb|cd+ef"
  expect replaced("ab|cd+ef", 0, 1, "") == "b|cd+ef"
}

test "changing or deleting a letter beside a split keeps it" {
  expect replaced("ab|cd", 1, 2, "xy") == "axy|cd" and replaced("ab|cd", 2, 3, "xy") == "ab|xyd"
  expect replaced("ab|cd", 1, 2, "") == "a|cd" and replaced("ab+cd", 2, 3, "") == "abd"
  expect replaced("a+b|c", 1, 2, "") == "a|c"
}

test "a decision goes when the letters on both sides do" {
  expect replaced("ab|cd", 1, 3, "x") == "axd"
}

test "text that's typed at a split goes after it, unless it belongs to the letter before" {
  expect replaced("ab|cd", 2, 2, "x") == "ab|xcd"
  expect replaced("มี|ดี", 2, 2, "\u{e48}ก") == "มี่|กดี" and replaced("ต|ก", 1, 1, "า") == "ตา|ก"
  expect replaced("a |cd", 2, 2, "x") == "a x|cd"
}

test "inserted text brings its own decisions" {
  expect replaced("ab", 1, 1, "x+y|z") == "ax+y|zb" and replaced("ab", 1, 1, "|") == "a|b"
}

test "what's deleted and typed again keeps its splits" {
  expect replaced("ab|", 1, 2, "bcd") == "ab|cd"
  expect replaced("ab|c+d", 0, 4, "xbcd") == "xb|cd"
  expect replaced("ab|bcd", 0, 5, "abcd") == "a|bcd" and replaced("a|bc", 0, 3, "abxbc") == "abx|bc"
}

test "a letter that's put back with other marks is a new one" {
  expect replaced("ตา|กลม", 0, 5, "ตากลี") == "ตากลี" and replaced("ตา|กลี", 0, 5, "ตากล") == "ตากล"
  expect replaced("ก|ม", 0, 2, "กีม") == "กีม" and replaced("ก|ม", 0, 2, "กมี") == "กมี"
}

test "a join that comes with the text keeps just its own gap's split from coming back" {
  expect replaced("a|b|c|d", 0, 4, "ab+cd") == "a|b+c|d"
}

test "a name that's cut and pasted straight back has a split at each end again" {
  expect draft(pressed("หาด^|ป่+า+ต+อ+ง|ดี", "]]]]]XV")) == "หาด|ป่+า+ต+อ+ง|ดี"
}

test "a letter in place of one that's cut before a split goes before it" {
  expect draft(pressed("ตอ^บ|มี", "]Xง")) == "ตอง|มี"
}

test "mending the letters on both sides of a split, one after the other, keeps it" {
  expect draft(pressed("ตอบ^|ปาก", "<ง>ม")) == "ตอง|มาก"
  expect draft(pressed("ก^+มี|ง", ">ง>")) == "ก+ง|"
}

test "a split doesn't move past a stray mark that a deletion brings up to it" {
  expect draft(pressed("ก^|ง|\n\u{e48}ก", ">>")) == "ก|\u{e48}ก"
  expect draft(pressed("ก^|ง|\n\u{e48}ก", ">>><")) == "ก|"
}

test "a join that comes with pasted text stands over a split in the text that it replaces" {
  var state = opened("ป่า|ตอง")
  state.run(:select_all)
  put(edit state, "ป่า+ตอ|ง", is_pasted: true)
  expect draft(state) == "ป่า+ตอ|ง"
}

test "a split doesn't come back in a new word that shares a letter or two with the old one" {
  for (notation, keys, word, divided) in [
    ("นั่ง^ตา|กลมริมหาด", "]]]]]", "ตากแดด", "นั่ง|ตาก|แดด|ริม|หาด"),
    ("หาด^ก|มลา", "]]]]", "กีฬา", "หาด|กีฬา"),
    ("หาด^กม|ล", "]]]", "ทะเล", "หาด|ทะเล"),
  ] {
    var state = pressed(notation, keys)
    put(edit state, word, is_pasted: each(false, true))
    expect not draft(state).contains("|") and exported(state) == divided
  }
}

test "a split comes back with the two letters after it, or with all that was deleted" {
  var state = pressed("นั่งตอ|กลม^ริมหาด", "<<<<ากลม")
  expect draft(state) == "นั่งตา|กลมริมหาด" and exported(state) == "นั่ง|ตา|กลม|ริม|หาด"
  press(edit state, "←←<<าก")
  expect draft(state) == "นั่งตา|กลมริมหาด"
}

test "one Ctrl-R at either end of a name releases it, if that's beside a space or ends the text" {
  (start, end) = (each("พักที่ ", ""), each(" ภูเก็ต", "\nภูเก็ต", ""))
  name = each("^|ศ+รี+พั+น+ว+า|", "|ศ+รี+พั+น+ว+า^|")
  expect draft(pressed("{start}{name}{end}", "R")) == "{start}ศรีพันวา{end}"
}

// Returns whether each gap between these letters has a split. No other gap may have one.
fn split_gaps(state: App, letters: [Letter]) -> List<Bool> {
  source = state.editor.passage
  expect source.text(0, source.size()) == text_of(letters)
  found = List.filled_by(letters.size + 1, at => {
    source.decisions[text_of(letters[..at]).char_count()] is :split
  })

  expect found.count(is_split => is_split) == splits_in(source, 0, source.size())
  found
}

fn splits_in(source: Passage, from: Size, to: Size) -> Int {
  source.decisions[from..to + 1].count(decision => decision is :split)
}

test "new text, or none, in place of any stretch leaves each split on its side" (
  drawn: Drawn,
  typed: Letters,
  how: Removal,
  is_pasted: Bool,
) {
  (letters, original) = (letters_of(drawn), opened_drawn(drawn))
  was = split_gaps(original, letters)
  for from in 0..=letters.size {
    for to in from..=letters.size {
      added = typed.filter(letter => not letters[from..to].has(letter))

      // One typed space more than were deleted would end the edit part way through, and
      // edit_ends.tests has those. With nothing to put, a selection isn't deleted.
      if not is_pasted and added.any(letter => letter.is_space) and added.size > 1 { continue }
      if added.is_empty() and how is :select { continue }

      // ก and กี่ start alike, so one would count as the other typed again.
      if from < to
          and added.first() is some(first)
          and first.text.char_list()[0] == letters[from].text.char_list()[0] {
        continue
      }

      var expected = List.filled(added.size + 1, false)
      if from == to and (from == 0 or letters[from - 1].is_space) {
        expected[added.size] = was[from]
      } else {
        expected[added.find_where(letter => letter is not :long_vowel) else added.size] = was[from]
      }

      is_mend = from < to
        and starts_with_mend(added)
        and not letters[from..to].any(letter => letter.is_space)
        and drawn[from..to - 1].all(((_, tie)) => tie is :join | :also_join)
      if from < to and was[to] {
        expected[if is_mend { 1 } else { added.size }] = true
      }

      // A typed space, where none was deleted, goes after the split.
      if not is_pasted
          and from < to
          and added is [only]
          and only.is_space
          and not letters[from..to].any(letter => letter.is_space) {
        expected = [was[from] or was[to], false]
      }

      var state = copy original
      remove(edit state, letters, from, to, how)
      put(edit state, text_of(added), is_pasted)
      expect split_gaps(state, letters[..from] + added + letters[to..])
        == was[..from] + expected + was[to + 1..]
    }
  }
}

type Count = Int where 0 <= it <= 4

test "a split in replaced text comes back just with its next two letters, or with all of the text" (
  drawn: Drawn,
  typed: Letters,
  counts: (Count, Count, Count),
  how: Removal,
  is_pasted: Bool,
) {
  // Spaces are left to edit_ends.tests, since one more than were deleted ends the edit.
  letters = letters_of(drawn).filter(letter => not letter.is_space)
  added = letters.first_items(counts.0)
    + typed.filter(letter => not letter.is_space).first_items(counts.1)
    + letters.last_items(counts.2)
  if added.is_empty() { return }

  for at in 1..letters.size {
    var state = opened("{text_of(letters[..at])}|{text_of(letters[at..])}")
    remove(edit state, letters, 0, letters.size, how)
    put(edit state, text_of(added), is_pasted)

    // These are the places that it may come back to.
    var places = List<Int>()
    (from_end, has_two) = (added.size - (letters.size - at), at + 2 <= letters.size)
    if has_two and added.starts_with(letters[..at + 2]) { places.push(at) }
    if has_two and added.ends_with(letters[at..]) { places.push(from_end) }
    for cut in 0..=letters.size {
      if added.size >= letters.size
          and added.starts_with(letters[..cut])
          and added.ends_with(letters[cut..]) {
        if at < cut { places.push(at) }
        if at > cut { places.push(from_end) }

        // The rest was put in at the split, and a vowel goes with the letter before it.
        if at == cut {
          places.push(
            at + (added[at..].find_where(letter => letter is not :long_vowel) else added.size - at)
          )
        }
      }
    }

    found = split_gaps(state, added)
    expect found.count(is_split => is_split) == min(places.size, 1)
    if found.find(true) is some(place) { expect places.has(place) }
  }
}

test "Ctrl-R removes the split that she sees at the caret, or else all that's decided there" (
  drawn: Drawn,
) {
  letters = letters_of(drawn)
  for at in 0..=letters.size {
    var state = opened_drawn(drawn)
    go_after(edit state, text_of(letters[..at]))
    (caret, rows) = (state.editor.caret, state.fit(80, 20))
    is_seen = rows.any(row => row.any(cell => {
      cell.divider_after == :by_hand and cell.at + cell.shown.char_count() == caret
    }))

    var expected = copy state.editor.passage
    if expected.decisions[caret] is :split { expected.decide(caret, :undecided) }
    if not is_seen and state.editor.word_at_caret() is some(word) {
      for gap in word.from..=word.to { expected.decide(gap, :undecided) }
    }

    press(edit state, "R")
    expect state.editor.passage == expected
  }
}

fn is_stray_mark(chars: [Char], at: Size) -> Bool {
  at < chars.size
    and (chars[..at + 1].last_where(char => not is_above_or_below(char)) else '\n') == '\n'
    and chars[at] != '\n'
}

// Looks between each two old characters that are left, and between those and the ends of the text.
// A stray mark can become part of a letter, and a split inside a letter has no place to keep.
fn check_splits(before: Passage, after: Passage, origins: [Size?]) {
  var old_from: Size = 0, new_from: Size = 0
  for at, origin in origins + [before.size()] {
    old_to = origin else continue
    if is_stray_mark(before.chars, old_to) { continue }
    now = splits_in(after, new_from, at)
    expect now <= splits_in(before, old_from, old_to)
    if before.decisions[old_from] is :split or before.decisions[old_to] is :split { expect now > 0 }
    (old_from, new_from) = (old_to + 1, at + 1)
  }
}

test "no keys make a split, move one past a letter, or remove one beside a letter that's left" (
  bits: List<(Bit, Bool)>,
  keys: List<Key>,
) {
  rest =
    bits.first_items(8).map(((bit, is_split)) => bit.notation + if is_split { "|" } else { "" })
  state = opened("ก^|ง|" + rest.join(""))
  for trail in trails_of(state, keys.first_items(30)) {
    for now in trail.snapshots { check_splits(trail.before, now.after, now.origins) }
  }
}

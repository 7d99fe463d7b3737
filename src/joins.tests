// Edits in and around joined names, through the commands that the keys give.
import ./app { App }
import ./drafts {
  Drawn, Letter, Letters, Removal, draft, exported, go_after, hotel, hotel_after, letters_of,
  opened, opened_drawn, press, pressed, put, remove, starts_with_mend, text_of,
}
import ./notation { is_above_or_below }
import ./trails { Bit, Key, trails_of }

test "a name without its start isn't joined to the word before it" {
  state = hotel_after("โรงแรม", ">>>")
  expect exported(state) == "โรงแรม|ทะเลดาว|ตั้ง|อยู่|ริม|หาด"
}

test "a name without its end isn't joined to the word after it" {
  var state = hotel_after("โรงแรมบ้านทะเลดาว", each("<<<", "[[[X"))
  expect exported(state) == "โรงแรม|บ้านทะเล|ตั้ง|อยู่|ริม|หาด"
  press(edit state, "Z")
  expect draft(state) == draft(hotel())
}

test "a name without its middle is still one name" {
  expect exported(hotel_after("โรงแรมบ้านทะเล", "<<<<")) == "โรงแรม|บ้านดาว|ตั้ง|อยู่|ริม|หาด"
}

test "what's left of two names is two names" {
  var state = hotel("สวนดอย")
  go_after(edit state, "โรงแรมบ้านทะเลดาวสวน")
  press(edit state, "J<<<<<<")
  expect exported(state) == "โรงแรม|บ้านทะเล|ดอย"
}

test "a word that's typed or pasted inside a name is part of it from end to end" {
  var state = hotel_after("โรงแรมบ้านทะเล", "")
  put(edit state, "ทราย", is_pasted: each(false, true))
  expect exported(state) == "โรงแรม|บ้านทะเลทรายดาว|ตั้ง|อยู่|ริม|หาด"
  expect draft(state) == "โรงแรมบ้+า+น+ท+ะ+เ+ล+ท+ร+า+ย+ด+า+วตั้งอยู่ริมหาด"
}

test "a split that's pasted inside a name stands" {
  var state = hotel_after("โรงแรมบ้านทะเล", "")
  put(edit state, "ทราย|สวย", is_pasted: true)
  expect exported(state) == "โรงแรม|บ้านทะเลทราย|สวยดาว|ตั้ง|อยู่|ริม|หาด"
}

test "text with a space ends the name that it's put in, and the list divides it" {
  var state = hotel_after("โรงแรมบ้านทะเล", "")
  put(edit state, "ทราย สวย", is_pasted: each(false, true))
  expect exported(state) == "โรงแรม|บ้านทะเล|ทราย สวย|ดาว|ตั้ง|อยู่|ริม|หาด"
}

test "a new word in place of the end of a name gets no join" {
  var state = hotel_after("โรงแรมบ้านทะเลดาว", each("<<<", "[[[", "[[[X"))
  put(edit state, "ทรายมีวิว", is_pasted: each(false, true))
  expect exported(state) == "โรงแรม|บ้านทะเล|ทราย|มี|วิว|ตั้ง|อยู่|ริม|หาด"
  expect draft(state) == "โรงแรมบ้+า+น+ท+ะ+เ+ลทรายมีวิวตั้งอยู่ริมหาด"
}

test "a new word in place of the start of a name gets no join" {
  expect exported(hotel_after("โรงแรม", ">>>ทราย")) == "โรงแรม|ทราย|ทะเลดาว|ตั้ง|อยู่|ริม|หาด"
}

test "a new word gets no join for ending or starting with the letter that was deleted" {
  expect draft(hotel_after("โรงแรม", ">>>สวน")) == "โรงแรมสวนท+ะ+เ+ล+ด+า+วตั้งอยู่ริมหาด"
  for word in ["วิว", "ดอย"] {
    state = hotel_after("โรงแรมบ้านทะเลดาว", "<<<{word}")
    expect draft(state) == "โรงแรมบ้+า+น+ท+ะ+เ+ล{word}ตั้งอยู่ริมหาด"
  }

  state = hotel_after("โรงแรมบ้านทะเลดาว", "<วิว")
  expect draft(state) == "โรงแรมบ้+า+น+ท+ะ+เ+ล+ด+าวิวตั้งอยู่ริมหาด"
}

test "a single new letter is a mend, and stays joined" {
  var state = hotel_after("โรงแรมบ้านทะเลดาว", each("<", "[", "[X"))
  put(edit state, "ง", is_pasted: each(false, true))
  expect exported(state) == "โรงแรม|บ้านทะเลดาง|ตั้ง|อยู่|ริม|หาด"
  expect draft(state) == draft(hotel()).replace("ว", "ง")
}

test "a mend stays joined to the letters that are typed again around it" {
  for (keys, mended) in [("<<าง", "ด+า+ง"), ("<<<ขาว", "ข+า+ว"), ("<<<ดราว", "ด+ร+า+ว")] {
    expect draft(hotel_after("โรงแรมบ้านทะเลดาว", keys)) == draft(hotel()).replace("ด+า+ว", mended)
  }
}

test "a mend stays in its name and before its split, when a space or punctuation follows it" {
  for (typed, rest, divided) in [
    ("ว วิวสวย", "| วิวสวย", " วิว|สวย"),
    ("ว\nวิวสวย", "|\nวิวสวย", "\nวิว|สวย"),
    ("ว, วิวสวย", ",| วิวสวย", ", วิว|สวย"),
  ] {
    var state = pressed("โรงแรม|บ้+า+น+ท+ะ+เ+ล+ด+า+ง^|", "<")
    put(edit state, typed, is_pasted: each(false, true))
    expect draft(state) == "โรงแรม|บ้+า+น+ท+ะ+เ+ล+ด+า+ว{rest}"
    expect exported(state) == "โรงแรม|บ้านทะเลดาว{divided}"
    while state.editor.undo() {}
    expect draft(state) == "โรงแรม|บ้+า+น+ท+ะ+เ+ล+ด+า+ง|"
  }
}

test "so does any other kind of mend, and punctuation in a name can still be typed again" {
  for (notation, keys, typed, mended) in [
    ("ด+า+ง^|", "<<<", "ดาว ดี", "ด+า+ว| ดี"),
    ("ด+า+ว^|", "<<<", "ขาว. ดี", "ข+า+ว.| ดี"),
    ("ด+ด+า+ว^|", "<<<<", "ดาว ดี", "ด+า+ว| ดี"),
    ("ด+า+รี^|", "<", "\u{e35}\u{e48} ดี", "ด+า+รี่| ดี"),
    ("ด+า+รี่^|", "<", " ดี", "ด+า+รี| ดี"),
    ("กะรม^|", "<", "น ดี", "กะรน| ดี"),
    ("เ+ท+บ+ฯ^|", "<<", "พฯ ดี", "เ+ท+พฯ| ดี"),
    ("ก+ฯ^|", "<", "ฯลฯ ดี", "ก+ฯลฯ| ดี"),
    ("ดี+ๆ+ดี^|", "<<<<<", "ดีๆดีมาก", "ดี+ๆ+ดี|มาก"),
    ("บ้+า+ม+-+ด+า+ว^|", "<<<<<", "น-ดาว ดี", "บ้+า+น+-+ด+า+ว| ดี"),
  ] {
    var state = pressed(notation, keys)
    put(edit state, typed, is_pasted: each(false, true))
    expect draft(state) == mended
  }
}

test "longer text before a space or punctuation still isn't a mend" {
  expect draft(pressed("ด+า+ง^|", "<วดี ")) == "ด+าวดี| "
  expect draft(pressed("ด+า+ง^|", "<วดี,")) == "ด+าวดี,|"
}

test "letters that are typed again keep their joins, and pass none on" {
  var state = hotel_after("โรงแรมบ้านทะเลดาว", each("<<<", "[[[", "[[[X"))
  put(edit state, "ดาวสวย", is_pasted: each(false, true))
  expect exported(state) == "โรงแรม|บ้านทะเลดาว|สวย|ตั้ง|อยู่|ริม|หาด"
  expect draft(state) == draft(hotel()).replace("ว", "วสวย")

  state = hotel_after("โรงแรมบ้านทะเลดาว", "<<<<<<<ทะเลทราย")
  expect draft(state) == "โรงแรมบ้+า+น+ท+ะ+เ+ลทรายตั้งอยู่ริมหาด"
  state = hotel_after("โรงแรมบ้านทะเลดาว", "<<<ทรายดาว")
  expect draft(state) == "โรงแรมบ้+า+น+ท+ะ+เ+ลทรายด+า+วตั้งอยู่ริมหาด"
}

test "what's cut and pasted straight back is as it was, and each is undone by itself" {
  var state = hotel_after("โรงแรมบ้านทะเลดาว", "[[[XV")
  expect draft(state) == draft(hotel())
  press(edit state, "Z")
  expect draft(state) == "โรงแรมบ้+า+น+ท+ะ+เ+ลตั้งอยู่ริมหาด"
}

test "Delete leaves what's just been typed as it is" {
  expect draft(hotel_after("โรงแรมบ้านทะเล", "ทราย>>>"))
    == draft(hotel()).replace("ด+า+ว", "ท+ร+า+ย")
  expect draft(hotel_after("โรงแรม", "ๆ>")) == draft(hotel()).replace("บ้+", "ๆ")
}

test "a letter that takes on a stray mark doesn't take on its join" {
  expect draft(pressed("ก^\n\u{e48}+ง", ">")) == "ก\u{e48}ง"
}

test "a stray mark that still starts its line keeps its join" {
  expect draft(pressed("^\u{e48}+ง", "\n")) == "\n\u{e48}+ง"
}

test "a split that lands on a join outranks it" {
  // One was just before a mark that's deleted, and the other before letters that are typed again.
  expect draft(pressed("ก|\u{e48}^+ง", "<")) == "ก|ง"
  expect draft(pressed("ก^+มี|งก", ">>>งก")) == "ก|งก"
}

// Returns whether each gap of the text, which has to be these letters, is inside a joined name.
fn links(state: App, letters: [Letter]) -> List<Bool> {
  source = state.editor.passage
  expect source.text(0, source.size()) == text_of(letters)
  List.filled_by(letters.size + 1, at => {
    0 < at < letters.size
      and not letters[at - 1].is_space
      and not letters[at].is_space
      and source.decisions[text_of(letters[..at]).char_count()] is :join
  })
}

test "after any deletion, the letters that meet are joined just if they were in one name" (
  drawn: Drawn,
  how: Removal,
) {
  (letters, original) = (letters_of(drawn), opened_drawn(drawn))
  was = links(original, letters)
  for from in 0..letters.size {
    for to in from + 1..=letters.size {
      var state = copy original
      remove(edit state, letters, from, to, how)
      if how is :select { press(edit state, "<") }
      is_one_name = was[from..to + 1].all(is_joined => is_joined)
      expect links(state, letters[..from] + letters[to..])
        == was[..from] + [is_one_name] + was[to + 1..]

      // Nor is a join left beside a space, to take hold of whatever comes there next.
      expect (state.editor.passage.decisions[state.editor.caret] is :join) == is_one_name
    }
  }
}

test "whatever is put inside a name is joined from end to end, unless it has a space" (
  drawn: Drawn,
  added: Letters,
  how: Removal,
  is_pasted: Bool,
) {
  (letters, original) = (letters_of(drawn), opened_drawn(drawn))
  was = links(original, letters)
  has_space = added.any(letter => letter.is_space)
  for from in 0..letters.size {
    for to in from..letters.size {
      if not was[to] { break }
      var state = copy original
      remove(edit state, letters, from, to, how)
      put(edit state, text_of(added), is_pasted)
      now = links(state, letters[..from] + added + letters[to..])
      end = from + added.size
      expect now[..from] == was[..from] and now[end + 1..] == was[to + 1..]

      // Letters that are typed again keep their joins, even in text that has a space.
      if not has_space or not added.any(letter => letters[from..to].has(letter)) {
        var expected = List.filled(added.size + 1, not has_space)
        if from < to and starts_with_mend(added) { expected[0] = true }
        expect now[from..end + 1] == expected
      }
    }
  }
}

test "new text in place of anything but a name's inside gets no join, unless it's a mend" (
  drawn: Drawn,
  typed: Letters,
  how: Removal,
  is_pasted: Bool,
  starts_alike: Bool,
  ends_alike: Bool,
) {
  (letters, original) = (letters_of(drawn), opened_drawn(drawn))
  was = links(original, letters)
  for from in 0..letters.size {
    for to in from + 1..=letters.size {
      var added = typed.filter(letter => not letters[from..to].has(letter))
      if added.is_empty() or was[from..to + 1].all(is_joined => is_joined) { continue }

      // One letter in common with what was deleted isn't that text typed again.
      is_word = added.size > 1 and not added.any(letter => letter.is_space)
      if starts_alike and is_word and to - from > 1 { added.insert(0, letters[from]) }
      if ends_alike { added.push(letters[to - 1]) }

      var expected = List.filled(added.size + 1, false)
      is_in_one_name = was[from + 1..to].all(is_joined => is_joined)
      if added.size == 1 and not added[0].is_space and is_in_one_name {
        expected = [was[from], was[to]]
      } else if starts_with_mend(added) and is_in_one_name {
        expected[0] = was[from]
      }

      var state = copy original
      remove(edit state, letters, from, to, how)
      put(edit state, text_of(added), is_pasted)
      edited = letters[..from] + added + letters[to..]

      // A split goes where it would with no name there, and can land on a mend's join.
      for at in 0..expected.size {
        gap = text_of(edited[..from + at]).char_count()
        if state.editor.passage.decisions[gap] is :split { expected[at] = false }
      }

      expect links(state, edited) == was[..from] + expected + was[to + 1..]
    }
  }
}

table Stop | text: Str {
  space    | " "
  newline  | "\n"
  comma    | ","
  period   | "."
  quote    | "\""
  repeat   | "ๆ"
  so_on    | "ฯลฯ"
}

test "a mend that's followed by a space or punctuation is as if the caret had moved in between" (
  drawn: Drawn,
  mend: Letter,
  stop: Stop,
  rest: List<Letter>,
  how: Removal,
  is_pasted: Bool,
  is_taken_back: Bool,
) {
  if mend.is_space { return }
  (letters, original) = (letters_of(drawn), opened_drawn(drawn))
  was = links(original, letters)
  for from in 0..letters.size {
    for to in from + 1..=letters.size {
      if letters[from].is_space or was[from + 1..to].has(false) { break }
      var state = copy original
      remove(edit state, letters, from, to, how)
      var moved = copy state
      put(edit moved, mend.text, is_pasted)
      press(edit moved, "←→")

      // Letters that are typed again after the punctuation would keep their joins.
      added = text_of(rest.filter(letter => not letters[from..to].has(letter)).first_items(3))
      can_take_back = is_taken_back and not is_pasted and mend != letters[from]
      after = stop.text + if can_take_back { "<{added}" } else { added }
      put(edit moved, after, is_pasted)
      put(edit state, mend.text + after, is_pasted)
      expect draft(state) == draft(moved)
    }
  }
}

test "whatever is deleted and put back at once has the joins and splits that it had" (
  drawn: Drawn,
  how: Removal,
  is_pasted: Bool,
) {
  (letters, original) = (letters_of(drawn), opened_drawn(drawn))
  for from in 0..letters.size {
    for to in from + 1..=letters.size {
      var state = copy original
      remove(edit state, letters, from, to, how)
      put(edit state, text_of(letters[from..to]), is_pasted)
      expect links(state, letters) == links(original, letters)
      expect draft(state).replace("+", "") == draft(original).replace("+", "")
    }
  }
}

// Returns, for the first character of each letter, where its name starts. A letter that isn't
// joined is a name by itself.
fn names_in(source: Passage) -> List<Size?> {
  var names = List<Size?>(), start: Size = 0
  for at, char in source.chars {
    is_space = char is ' ' | '\n'
    if at > 0 and source.chars[at - 1] != '\n' and is_above_or_below(char) {
      names.push(none)
    } else {
      if at == 0
          or is_space
          or source.chars[at - 1] is ' ' | '\n'
          or source.decisions[at] is not :join {
        start = at
      }

      names.push(start)
    }
  }

  names
}

// `parted` collects the places that a split has landed on, since a split outranks a join.
fn check_names(before: Passage, after: Passage, origins: [Size?], edit parted: Set<Size>) {
  (was, now) = (names_in(before), names_in(after))

  // These are the names that the last old letter had and has.
  var previous: (Size, Size)? = none, is_beside = false
  for at, origin in origins {
    name = now[at] else continue
    if origin is some(place) and was[place] is some(old_name) and after.chars[at] != ' ' {
      if previous is some((old_neighbor, neighbor)) {
        if name == neighbor { expect old_name == old_neighbor }
        if after.decisions[at] is :split { parted.add(place) }
        if is_beside and old_name == old_neighbor and not parted.has(place) {
          expect name == neighbor
        }
      }

      (previous, is_beside) = ((old_name, name), true)
    } else {
      is_beside = false
    }
  }
}

test "no keys join letters of different names, or part what's left of one" (
  bits: List<Bit>,
  keys: List<Key>,
) {
  state = opened("ก^+มี+" + bits.first_items(10).map(bit => bit.notation).join(""))
  for trail in trails_of(state, keys.first_items(30)) {
    var parted = Set<Size>()
    for now in trail.snapshots {
      check_names(trail.before, now.after, now.origins, edit parted)
    }
  }
}

// Punctuation and signs, through the commands that the keys give.
import ./app { App }
import ./drafts { draft, exported, go_after, opened, press, pressed, put }

test "punctuation that's added after Ctrl-N stays with the name" {
  added = each(", ภูเก็ต", "ฯลฯ", "ๆ", "ฯ", ".", "?!")
  var state = pressed("^", "พักที่ศรีพันวา←←←←←←]]]]]]N")
  put(edit state, added, is_pasted: each(false, true))
  expect exported(state) == "พัก|ที่|ศรีพันวา{added}"
}

fn quoted(before: Str, after: Str, open: Str, close: Str) -> App {
  var state = pressed("{before}^|ศ+รี+พั+น+ว+า|{after}", open)
  go_after(edit state, "{before}{open}ศรีพันวา")
  press(edit state, close)
  state
}

test "quotes and brackets that are put around a name stay with it" {
  for (open, close) in [("“", "”"), ("\"", "\""), ("'", "'"), ("(", ")")] {
    expect exported(quoted("พักที่ ", " ภูเก็ต", open, close)) == "พัก|ที่ {open}ศรีพันวา{close} ภูเก็ต"
  }

  state = quoted("พักที่", "ภูเก็ต", "“", "”")
  expect draft(state) == "พักที่|“ศ+รี+พั+น+ว+า”|ภูเก็ต" and exported(state) == "พัก|ที่|“ศรีพันวา”|ภูเก็ต"
}

test "a straight quote closes, unless it's after a space or starts a paragraph" {
  expect draft(pressed("พักที่^|ศรี", "\"")) == "พักที่\"|ศรี"
  for start in ["", "ดี\n", "ดี "] { expect draft(pressed("{start}^|ศรี", "\"")) == "{start}|\"ศรี" }
}

test "a sign goes before a split, and Backspace takes just the sign away" {
  var state = pressed("ห้องสวย^|มาก", "ๆ")
  expect draft(state) == "ห้องสวยๆ|มาก" and exported(state) == "ห้อง|สวยๆ|มาก"
  press(edit state, "<")
  expect draft(state) == "ห้องสวย|มาก"
}

test "a split beside punctuation stands if Ctrl-K, a deletion, a paste or the draft puts it there" {
  var state = opened("ห้องสวย^ มาก")
  put(edit state, "|,", is_pasted: true)
  for other in [
    state,
    pressed("ห้องสวย^, มาก", "K"),
    pressed("ห้องสวย^|ดี, มาก", ">"),
    pressed("ห้องสวย^|, มาก", "]XV"),
    opened("ห้องสวย|, มาก"),
  ] {
    expect exported(other) == "ห้อง|สวย|, มาก"
  }
}

test "a split doesn't land inside ฯลฯ when part of that was there already" {
  expect draft(pressed("สปาฯ^|ดี", each("ลฯ", "<ฯลฯ"))) == "สปาฯลฯ|ดี"
  expect draft(pressed("สปา|กฯ^ดี", "<<ฯลฯ")) == "สปาฯลฯ|ดี"
}

test "ฯลฯ is one sign, and isn't an unknown word" {
  var state = opened("มีสปา ฯลฯ")
  expect exported(state) == "มี|สปา ฯลฯ"
  expect not state.editor.go_to_doubt(is_forward: true)
}

test "a split inside ฯลฯ stands, and teaches the list nothing" {
  for notation in ["สปา ฯ^ลฯ", "สปา ฯล^ฯ"] {
    state = pressed(notation, "K")
    expect exported(state) == notation.replace("^", "|") and state.editor.added_entries.is_empty()
  }
}

// Which word each of these belongs with, as README.md and NOTES.md give it.
type Side = previous | next | either_way | neither

table Sign       | text: Str | side: Side {
  repeat         | "ๆ"       | :previous
  short          | "ฯ"       | :previous
  and_so_on      | "ฯลฯ"     | :previous
  period         | "."       | :previous
  ellipsis       | "…"       | :previous
  comma          | ","       | :previous
  closing_quote  | "”"       | :previous
  closing        | ")"       | :previous
  emoji          | "👨‍👩‍👧"      | :previous
  opening_quote  | "“"       | :next
  opening        | "("       | :next
  sara_e         | "เ"       | :next
  sara_ae        | "แ"       | :next
  sara_o         | "โ"       | :next
  mai_muan       | "ใ"       | :next
  mai_malai      | "ไ"       | :next
  straight_quote | "\""      | :either_way
  apostrophe     | "'"       | :either_way
  letter         | "มี"       | :neither
  digit          | "1"       | :neither
  space          | " "       | :neither
}

fn spelled(signs: [Sign]) -> Text { signs.map(sign => sign.text).join("") }

test "punctuation or a first vowel at a split stays with its word, and no other text changes sides" (
  signs: List<Sign>,
  is_pasted: Bool,
) {
  // The new text is put in at the split, or takes the place of the letter on one side of it.
  start = each("", "ดี", "ดี ", "ดี\n")
  (notation, keys) = each(("^|", ""), ("ก^|", "<"), ("^|ก", ">"))

  // A space would end the edit that replaces the letter.
  added = signs.filter(sign => keys.is_empty() or sign is not :space).first_items(6)
  var state = pressed("{start}{notation}งาม", keys)
  put(edit state, spelled(added), is_pasted)

  sides = List.filled_by(added.size, at => {
    follows_space = if at == 0 { start != "ดี" } else { added[at - 1] is :space }
    match added[at].side {
      :either_way => if follows_space { Side.next } else { Side.previous }
      else => added[at].side
    }
  })

  // A single character in place of the letter is a mend, and closing punctuation then ends its
  // edit.
  is_mend = keys == "<" and sides.get(1) == :previous and added[0] is not :and_so_on
  place = if is_mend and sides[0] is :next {
    0
  } else if is_mend {
    1 + (sides[1..].find_where(side => side is not :previous) else sides.size - 1)
  } else if keys == "<" or (keys.is_empty() and start != "ดี") {
    (sides.find_last_where(side => side is not :next) else -1) + 1
  } else {
    sides.find_where(side => side is not :previous) else sides.size
  }

  expect draft(state) == "{start}{spelled(added[..place])}|{spelled(added[place..])}งาม"
}

test "a name's missing first vowel goes after the split, and a whole word still goes before it" {
  (notation, is_pasted) = ("พักที่ ^|ซ+น+ท+า+ร+า|", each(false, true))
  var state = opened(notation)
  put(edit state, "เ", is_pasted)
  expect draft(state) == "พักที่ |เซ+น+ท+า+ร+า|" and exported(state) == "พัก|ที่ เซนทารา"
  press(edit state, "K")
  expect exported(state) == "พัก|ที่ เ|ซนทารา"

  state = opened(notation)
  put(edit state, "โรงแรม", is_pasted)
  expect draft(state) == "พักที่ โรงแรม|ซ+น+ท+า+ร+า|"
}

// What joins, splits and the other corrections do to the text and the list.
import ./drafts { draft, exported, opened, press }
import ./found_names
import ./lists { small_list }
import ./notation { Piece, passage_of, spelled }
import ./spans { Span }

test "a join teaches a name, which is then found everywhere" {
  var state = opened("หาดป่า^ตอง ที่ป่าตอง", small_list())
  expect state.editor.join().learned == [:name("ป่าตอง")]
  expect exported(state) == "หาด|ป่าตอง ที่|ป่าตอง"
  expect state.editor.undo() and exported(state) == "หาด|ป่า|ตอง ที่|ป่า|ตอง"
  expect state.editor.redo() and exported(state) == "หาด|ป่าตอง ที่|ป่าตอง"
}

test "the pieces of a long name don't stay in the list" {
  var state = opened("หาด^ป่าตอง", small_list())
  expect state.editor.join().learned == [:name("หาดป่า")]
  state.editor.move(:word_right, is_selecting: false)
  lesson = state.editor.join()
  expect lesson.learned == [:name("หาดป่าตอง")] and lesson.forgotten == [:name("หาดป่า")]
}

test "a name stays in the list when it's part of a longer one elsewhere" {
  var state = opened("ป่า^ตอง หาดป่าตอง", small_list())
  _ = state.editor.join()
  state.editor.put_caret(10)
  _ = state.editor.join()
  expect state.editor.list.has("ป่าตอง") and state.editor.list.has("หาดป่าตอง")
}

test "a name that was made in two places stays in the list when one of them grows" {
  var state = opened("หาดป่า^ตอง ป่าตอง", small_list())
  _ = state.editor.join()
  state.editor.put_caret(13)
  _ = if each(false, true) { state.editor.join() } else { state.editor.name() }
  state.editor.put_caret(3)
  expect state.editor.join().learned == [:name("หาดป่าตอง")] and state.editor.list.has("ป่าตอง")
}

test "a name counts as made again even where it was joined already" {
  var state = opened("หาดป่า^ตอง ป่+า+ต+อ+ง", small_list())
  for at in [6, 13, 3] {
    state.editor.put_caret(at)
    _ = state.editor.join()
  }

  expect state.editor.list.has("ป่าตอง") and state.editor.list.has("หาดป่าตอง")
}

test "a name stays in the list though it was once a step toward a longer one" {
  var state = opened("หาด^ป่าตอง หาดป่า", small_list())
  for at in [3, 6, 13] {
    state.editor.put_caret(at)
    _ = state.editor.join()
  }

  state.editor.put_caret(0)
  expect state.editor.name().forgotten.is_empty() and state.editor.list.has("หาดป่า")
}

test "a split teaches the unknown names beside it, but not a lone letter" {
  var state = opened("ที่กะรน^กะตะ ที่ก", small_list())
  expect state.editor.split().learned == [:name("กะรน"), :name("กะตะ")]
  state = opened("ตา^กล", small_list())
  state.editor.move(:right, is_selecting: false)
  expect state.editor.split().learned.is_empty() and exported(state) == "ตาก|ล"
}

test "a split picks a rival reading, or overrules a listed word just there" {
  var state = opened("ตา^กลม", small_list())
  expect state.editor.split() == Lesson {} and exported(state) == "ตา|กลม"
  state = opened("โรง^แรม โรงแรม", small_list())
  expect state.editor.split() == Lesson {} and exported(state) == "โรง|แรม โรงแรม"
  state.editor.release()
  expect exported(state) == "โรงแรม โรงแรม"
  expect state.editor.release() fails Refusal.nothing_to_release
}

test "splitting a mistaken join takes its name back" {
  var state = opened("ห้อง^พัก", small_list())
  _ = state.editor.join()
  expect state.editor.split().forgotten == [:name("ห้องพัก")] and exported(state) == "ห้อง|พัก"
}

test "a selection becomes exactly one name, which outlasts the list and a mended letter" {
  var state = opened("ไปหามตาดี", small_list())
  state.editor.select(4, 7)
  expect state.editor.name().learned == [:name("มตา")] and draft(state) == "ไปหา|ม+ต+า|ดี"
  state.editor.put_caret(5)
  expect state.editor.forget().forgotten == [:name("มตา")] and exported(state) == "ไป|หา|มตา|ดี"
  press(edit state, ">ห")
  expect exported(state) == "ไป|หา|มหา|ดี"
}

test "naming a word doesn't let a line break between it and its quotes or its comma" {
  var state = opened("ที่“^กะรน”ดี", small_list())
  _ = state.editor.name()
  expect exported(state) == "ที่|“กะรน”|ดี"

  state = opened("หาด^ป่าตอง, ดี", small_list())
  state.editor.select(3, 9)
  _ = state.editor.name()
  expect exported(state) == "หาด|ป่าตอง, ดี"
}

test "a name outranks a listed word that takes in its punctuation, and keeps her splits beside it" {
  var state = opened("ที่กรุงเทพฯ", WordList.parse("ที่\nกรุงเทพฯ"))
  state.editor.select(3, 10)
  _ = state.editor.name()
  expect exported(state) == "ที่|กรุงเทพ|ฯ"

  state = opened("อ.|^กะทู้", small_list())
  _ = state.editor.name()
  expect exported(state) == "อ.|กะทู้"
}

// Whether NOTES.md lets the editor add a break after each of these, and before it, beside Thai.
table Neighbor   | text: Str | breaks_after: Bool | breaks_before: Bool {
  word           | "ดี"       | true               | true
  latin          | "ab"      | true               | true
  space          | " "       | false              | false
  no_break_space | "\u{a0}"  | false              | false
  period         | "."       | false              | false
  straight_quote | "\""      | false              | false
  opening_quote  | "“"       | false              | true
  bracket        | "("       | false              | true
  closing_quote  | "”"       | true               | false
  comma          | ","       | true               | false
  repeat         | "ๆ"       | true               | false
}

test "a name is one word with just the breaks that its neighbors allow, however it's made" {
  (before, after) = (each(Neighbor.all), each(Neighbor.all))
  var state = opened("{before.text}^ป่าตอง{after.text}", small_list())
  (from, to) = (state.editor.caret, state.editor.caret + 6)
  match each("join", "select", "mend") {
    "join" => state.editor.put_caret(from + 3)
    "select" => state.editor.select(from, to)
    else => {
      // She first takes in the neighbors by mistake.
      state.editor.select_all()
      _ = state.editor.name()
      state.editor.select(from, to)
    }
  }

  _ = state.editor.join()
  (start, end) =
    (if before.breaks_after { "|" } else { "" }, if after.breaks_before { "|" } else { "" })
  expect exported(state) == "{before.text}{start}ป่าตอง{end}{after.text}"
  state.editor.put_caret(from + 3)
  state.editor.select_word()
  expect state.editor.selection() == (from, to)
}

test "a correction that makes no sense is refused" {
  var state = opened("หาด^ กะรน  ", small_list())
  expect state.editor.join() fails Refusal.not_between_letters
  expect state.editor.split() fails Refusal.not_between_letters
  state.editor.select_all()
  expect state.editor.join() fails Refusal.has_space
  state.editor.select(8, 10)
  expect state.editor.name() fails Refusal.only_spaces
  state.editor.put_caret(10)
  expect state.editor.name() fails Refusal.no_word
  state.editor.put_caret(5)
  expect state.editor.forget() fails Refusal.not_listed
  expect not state.editor.undo()
}

test "a join only learns Thai that isn't listed, but Ctrl-N learns any name once" {
  var state = opened(each("e^-mail", "โรง|^แรม"), small_list())
  if each(false, true) { state.editor.select_all() }
  expect state.editor.join() == Lesson {}
  expect state.editor.name().learned.size == 1 and state.editor.name() == Lesson {}
}

test "a selection with spaces is one name, whose parts are joined by themselves" {
  var state = opened("ที่ ป่า|ตอง+ |\t+ab ดี", small_list())
  state.editor.select(3, 15)
  expect state.editor.name().learned == [:name("ป่าตอง ab")]
  expect draft(state) == "ที่ |ป่+า+ต+อ+ง \ta+b| ดี"
  expect state.editor.undo()
    and draft(state) == "ที่ ป่า|ตอง+ |\t+ab ดี"
    and state.editor.added_entries.is_empty()
  expect state.editor.redo() and state.editor.added_entries == Set.of([Entry.name("ป่าตอง ab")])
}

test "a name doesn't start with a stray mark that's on a space" {
  var state = opened(" \u{e48} ab", small_list())
  state.editor.select_all()
  expect state.editor.name().learned == [:name("ab")]
}

test "a selection with a line break is refused, even at one end" {
  notation = each("Sri\nPanwa", "Sri Panwa\r\n", "\nSri")
  var state = opened(notation, small_list())
  state.editor.select_all()
  expect state.editor.name() fails Refusal.has_line_break
  expect draft(state) == notation and not state.editor.undo()
}

test "a name that would be a comment in the list is joined, and reported" {
  var state = opened("#1 Spa", small_list())
  state.editor.select_all()
  expect state.editor.name() == Lesson { is_unlistable: true } and draft(state) == "|#+1 S+p+a|"
}

test "the steps toward a name with spaces are dropped, but not the line of a plain word" {
  var state = opened("ป่า^ตอง หาด ดี", small_list())
  _ = state.editor.join()
  state.editor.put_caret(8)
  _ = state.editor.name()
  state.editor.select(0, 10)
  expect state.editor.name().forgotten == [:name("ป่าตอง"), :name("หาด")]
  state.editor.select_all()
  expect state.editor.name().forgotten == [:name("ป่าตอง หาด")]
  expect state.editor.added_entries == Set.of([Entry.name("ป่าตอง หาด ดี")])
    and state.editor.removed_entries.is_empty()
}

test "a new name with spaces outlasts a join inside a part, but not a split" {
  var state = opened("ป่าตอง หาด", small_list())
  state.editor.select_all()
  _ = state.editor.name()
  state.editor.put_caret(3)
  expect state.editor.join() == Lesson {}
  expect state.editor.split().forgotten == [:name("ป่าตอง หาด")]
}

test "whatever Ctrl-N takes is then found there as a name" (
  before: List<Piece>,
  selected: List<Piece>,
  after: List<Piece>,
) {
  start = spelled(before.first_items(4))
  middle = spelled(selected.first_items(6))
  var state = opened(start + middle + spelled(after.first_items(4)), small_list())
  source = copy state.editor.passage
  (from, to) = (
    motion.snapped(source, passage_of(start).size()),
    motion.snapped(source, passage_of(start + middle).size()),
  )

  state.editor.select(from, to)
  lesson = state.editor.name() catch _ {
    expect state.editor.passage == source
    refused = source.chars[from..to]
    expect refused.has('\n') or refused.all(char => gaps.is_space(char) or thai.is_mark(char))
    return
  }

  name = state.editor.past[0].named[0]
  expect lesson.learned == [:name(name.text)]
  words = motion.words_around(state.editor.passage, state.editor.list.value, name.from)
  expect found_names.among(state.editor.passage, words, state.editor.list.value)
    .has(Span { from: name.from, to: name.to })
}

test "Ctrl-D drops the name that starts first and then the longest, and at last the word" {
  var state = opened("ป่า ต^อง ดี", small_list(["ตอง", "ตอง ดี", "ป่า ตอง", "ป่า ตอง ดี"]))
  for name in ["ป่า ตอง ดี", "ป่า ตอง", "ตอง ดี", "ตอง"] {
    expect state.editor.forget().forgotten == [:name(name)]
  }

  expect state.editor.forget().forgotten == [:word("ตอง")]
  expect state.editor.forget() fails Refusal.not_listed
  while state.editor.undo() {}
  expect state.editor.spot_at_caret().name == "ป่า ตอง ดี" and state.editor.removed_entries.is_empty()
}

test "Ctrl-D takes a name from either end or from between its spaces, but not from the next word" {
  var state = opened(each("ที่^Sri Panwa", "Sri ^ Panwa", "Sri Panwa^, ดี"), small_list(["Sri Panwa"]))
  expect state.editor.forget().forgotten == [:name("Sri Panwa")]
  state = opened("Sri Panwa^ดี", small_list(["Sri Panwa"]))
  expect state.editor.forget().forgotten == [:word("ดี")]
}

test "Ctrl-D drops just what's selected" {
  var state = opened("ab  หาด ดี ab\nหาด", small_list(["ab หาด", "ab หาด ดี"]))
  state.editor.select(11, 17)
  expect state.editor.forget() fails Refusal.not_listed
  state.editor.select(0, 2)
  expect state.editor.forget() fails OnlyInName { word: "ab", name: "ab หาด" }
  state.editor.select(4, 7)
  expect state.editor.forget().forgotten == [:word("หาด")]
  state.editor.select(0, 8)
  expect state.editor.forget().forgotten == [:name("ab หาด")]
}

type Place = Int where 0 <= it <= 2
type Gap = Int where 0 <= it <= 4
type Teaching = join | split | name(anchor: Gap) | release | forget

fn Editor.text_at_caret(self) -> Text {
  (from, to) = @selection_or_word()
  @passage.text(from, to)
}

// Makes the correction, and returns the names that it makes.
fn Editor.teach(edit self, teaching: Teaching) -> List<Text> {
  (aimed_at, beside) = (@text_at_caret(), @words_beside_caret())
  match teaching {
    :join => _ = @join()
    :split => return @split().learned.map(entry => entry.text())
    :name(_) => _ = @name()
    :release => @release()
    :forget => _ = @forget()
  }

  match teaching {
    :join => [@passage.text(beside[0].from, beside[beside.size - 1].to)]
    :name(_) => [aimed_at]
    else => []
  }
}

test "a name stays in the list until it's dropped, or corrected again where it was made" (
  steps: List<(Place, Gap, Teaching)>,
) {
  var state = opened("กขคง กขคง กขคง", WordList.parse("ก\nข"))
  var last_made = List.filled(3, List<Text>())
  for (place, caret, teaching) in steps.first_items(30) {
    start = 5 * place
    state.editor.select(
      start + if teaching is :name(anchor) { anchor } else { caret },
      start + caret,
    )
    aimed_at = state.editor.text_at_caret()
    last_made[place] = state.editor.teach(teaching) catch _ { continue }
    for edit names in last_made {
      if teaching is :forget { names.retain(name => name != aimed_at) }
      expect names.all(name => state.editor.list.has(name))
    }
  }
}

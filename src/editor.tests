import ./export
import ./found_names { Span }
import ./lists { small_list }
import ./notation { Piece, notation_of, passage_of, spelled, unmarked }

// The caret is written as ^.
fn editing(notation: Str) -> Editor {
  var editor = Editor.new(passage_of(notation.replace("^", "")), small_list())
  editor.put_caret(passage_of(notation.cut('^').0).size())
  editor
}

// Types each character, where < is Backspace and > is Delete.
fn Editor.press(edit self, keys: Str) {
  for key in keys.chars {
    match key {
      '<' => @delete_backward()
      '>' => @delete_forward()
      else => @type_text("{key}")
    }
  }
}

fn Editor.shown(self) -> Text { notation_of(@passage) }

fn after_keys(notation: Str, keys: Str) -> Text {
  var editor = editing(notation)
  editor.press(keys)
  editor.shown()
}

test "Backspace takes off one mark, and Delete takes a letter with its marks" {
  expect after_keys("ที่^", "<") == "ที" and after_keys("ที่^", "<<<<") == ""
  expect after_keys("^ที่นี่", ">") == "นี่" and after_keys("a\r\n^👨‍👩‍👧b", "<>") == "ab"
}

test "mending a letter on either side of a split leaves the split between the words" {
  expect after_keys("ตอบ^|มี", "<ง") == "ตอง|มี"
  expect after_keys("ตอง|ป^าก", "<ม") == "ตอง|มาก"
  expect after_keys("ตอง|^ปาก", ">ม") == "ตอง|มาก"
  expect after_keys("ตอง|^", "<งมี") == "ตอง|มี"
}

test "deleting through a split removes it, and it doesn't slide along" {
  expect after_keys("abc|d^ef", "<<<") == "aef"
}

test "letters that are typed in a joined name are part of it" {
  expect after_keys("ab+^cd", "x") == "ab+x+cd" and after_keys("ab+^cd", "x y") == "abx ycd"
}

test "a typed break mark is a split" { expect after_keys("a^", "\u{200b}b") == "a|b" }

test "the caret isn't left between a new letter and a stray mark" {
  var editor = editing("^\u{e48}")
  editor.press("ก")
  expect editor.caret == 2
}

test "a character that takes several keys isn't mixed up with the one after the caret" {
  expect after_keys("^🇬🇧 English", "🇹🇭") == "🇹🇭🇬🇧 English"
  expect after_keys("สปา^🌴", "💆\u{200d}♀\u{fe0f}") == "สปา💆\u{200d}♀\u{fe0f}🌴"
  expect after_keys("^त", "नमस्ते") == "नमस्तेत"
}

test "undo takes back a phrase at a time, with its decisions" {
  var editor = editing("a|b^")
  editor.press("<<cd ef")
  expect editor.undo() and editor.shown() == "cd "
  expect editor.undo() and editor.shown() == "a|b" and editor.caret == 2 and not editor.undo()
  expect editor.redo() and editor.shown() == "cd "
  editor.press("x")
  expect not editor.redo()
}

test "undo brings back the selection that was typed over" {
  var editor = editing("ab|cd")
  editor.select(3, 1)
  editor.press("xy<>z")
  expect editor.shown() == "axz" and editor.undo()
  expect editor.shown() == "ab|cd" and (editor.anchor, editor.caret) == (3, 1)
}

fn Editor.divided(self) -> Text { unmarked(export.text(@passage, @words.value)) }

test "a join teaches a name, which is then found everywhere" {
  var editor = editing("หาดป่า^ตอง ที่ป่าตอง")
  expect editor.join().learned_words() == ["ป่าตอง"]
  expect editor.divided() == "หาด|ป่าตอง ที่|ป่าตอง"
  expect editor.undo() and editor.divided() == "หาด|ป่า|ตอง ที่|ป่า|ตอง"
  expect editor.redo() and editor.divided() == "หาด|ป่าตอง ที่|ป่าตอง"
}

test "the pieces of a long name don't stay in the list" {
  var editor = editing("หาด^ป่าตอง")
  expect editor.join().learned_words() == ["หาดป่า"]
  editor.move(:word_right, is_selecting: false)
  lesson = editor.join()
  expect lesson.learned_words() == ["หาดป่าตอง"] and lesson.forgotten == [:name("หาดป่า")]
}

test "a name stays in the list when it's part of a longer one elsewhere" {
  var editor = editing("ป่า^ตอง หาดป่าตอง")
  _ = editor.join()
  editor.put_caret(10)
  _ = editor.join()
  expect editor.words.has("ป่าตอง") and editor.words.has("หาดป่าตอง")
}

test "a name that was made in two places stays in the list when one of them grows" {
  var editor = editing("หาดป่า^ตอง ป่าตอง")
  _ = editor.join()
  editor.put_caret(13)
  _ = if each(false, true) { editor.join() } else { editor.name() }
  editor.put_caret(3)
  expect editor.join().learned_words() == ["หาดป่าตอง"] and editor.words.has("ป่าตอง")
}

test "a name counts as made again even where it was joined already" {
  var editor = editing("หาดป่า^ตอง ป่+า+ต+อ+ง")
  for at in [6, 13, 3] {
    editor.put_caret(at)
    _ = editor.join()
  }

  expect editor.words.has("ป่าตอง") and editor.words.has("หาดป่าตอง")
}

test "a name stays in the list though it was once a step toward a longer one" {
  var editor = editing("หาด^ป่าตอง หาดป่า")
  for at in [3, 6, 13] {
    editor.put_caret(at)
    _ = editor.join()
  }

  editor.put_caret(0)
  expect editor.name().forgotten.is_empty() and editor.words.has("หาดป่า")
}

test "a split teaches the unknown names beside it, but not a lone letter" {
  var editor = editing("ที่กะรน^กะตะ ที่ก")
  expect editor.split().learned_words() == ["กะรน", "กะตะ"]
  editor = editing("ตา^กล")
  editor.move(:right, is_selecting: false)
  expect editor.split().learned_words().is_empty() and editor.divided() == "ตาก|ล"
}

test "a split picks a rival reading, or overrules a listed word just there" {
  var editor = editing("ตา^กลม")
  expect editor.split() == Lesson {} and editor.divided() == "ตา|กลม"
  editor = editing("โรง^แรม โรงแรม")
  expect editor.split() == Lesson {} and editor.divided() == "โรง|แรม โรงแรม"
  editor.release()
  expect editor.divided() == "โรงแรม โรงแรม"
  expect editor.release() fails Refusal.nothing_to_release
}

test "splitting a mistaken join takes its name back" {
  var editor = editing("ห้อง^พัก")
  _ = editor.join()
  expect editor.split().forgotten == [:name("ห้องพัก")] and editor.divided() == "ห้อง|พัก"
}

test "a selection becomes exactly one name, which outlasts the list and a mended letter" {
  var editor = editing("ไปหามตาดี")
  editor.select(4, 7)
  expect editor.name().learned_words() == ["มตา"] and editor.shown() == "ไปหา|ม+ต+า|ดี"
  editor.put_caret(5)
  expect editor.forget().forgotten == [:name("มตา")] and editor.divided() == "ไป|หา|มตา|ดี"
  editor.press(">ห")
  expect editor.divided() == "ไป|หา|มหา|ดี"
}

test "naming a word doesn't let a line break between it and its quotes or its comma" {
  var editor = editing("ที่“^กะรน”ดี")
  _ = editor.name()
  expect editor.divided() == "ที่|“กะรน”|ดี"

  editor = editing("หาด^ป่าตอง, ดี")
  editor.select(3, 9)
  _ = editor.name()
  expect editor.divided() == "หาด|ป่าตอง, ดี"
}

test "a name outranks a listed word that takes in its punctuation, and keeps her splits beside it" {
  var editor = Editor.new(passage_of("ที่กรุงเทพฯ"), WordList.parse("ที่\nกรุงเทพฯ"))
  editor.select(3, 10)
  _ = editor.name()
  expect editor.divided() == "ที่|กรุงเทพ|ฯ"

  editor = editing("อ.|^กะทู้")
  _ = editor.name()
  expect editor.divided() == "อ.|กะทู้"
}

// Whether NOTES.md lets the editor add a break after each of these, and before it, beside Thai.
table Neighbor   | text: Str | breaks_after: Bool | breaks_before: Bool {
  word           | "ดี"       | true               | true
  latin          | "ab"      | true               | true
  space          | " "       | false              | false
  no_break_space | "\u{a0}"  | false              | false
  period         | "."       | false              | false
  straight_quote | "\""      | false              | false
  opening_quote  | "“"       | false              | true
  bracket        | "("       | false              | true
  closing_quote  | "”"       | true               | false
  comma          | ","       | true               | false
  repeat         | "ๆ"       | true               | false
}

test "a name is one word with just the breaks that its neighbors allow, however it's made" {
  (before, after) = (each(Neighbor.all), each(Neighbor.all))
  var editor = editing("{before.text}^ป่าตอง{after.text}")
  (from, to) = (editor.caret, editor.caret + 6)
  match each("join", "select", "mend") {
    "join" => editor.put_caret(from + 3)
    "select" => editor.select(from, to)
    else => {
      // She first takes in the neighbors by mistake.
      editor.select_all()
      _ = editor.name()
      editor.select(from, to)
    }
  }

  _ = editor.join()
  (start, end) =
    (if before.breaks_after { "|" } else { "" }, if after.breaks_before { "|" } else { "" })
  expect editor.divided() == "{before.text}{start}ป่าตอง{end}{after.text}"
  editor.put_caret(from + 3)
  editor.select_word()
  expect editor.selection() == (from, to)
}

test "a correction that makes no sense is refused" {
  var editor = editing("หาด^ กะรน  ")
  expect editor.join() fails Refusal.not_between_letters
  expect editor.split() fails Refusal.not_between_letters
  editor.select_all()
  expect editor.join() fails Refusal.has_space
  editor.select(8, 10)
  expect editor.name() fails Refusal.only_spaces
  editor.put_caret(10)
  expect editor.name() fails Refusal.no_word
  editor.put_caret(5)
  expect editor.forget() fails Refusal.not_listed
  expect not editor.undo()
}

test "a join only learns Thai that isn't listed, but Ctrl-N learns any name once" {
  var editor = editing(each("e^-mail", "โรง|^แรม"))
  if each(false, true) { editor.select_all() }
  expect editor.join() == Lesson {}
  expect editor.name().learned.size == 1 and editor.name() == Lesson {}
}

test "a selection with spaces is one name, whose parts are joined by themselves" {
  var editor = editing("ที่ ป่า|ตอง+ |\t+ab ดี")
  editor.select(3, 15)
  expect editor.name().learned_words() == ["ป่าตอง ab"]
  expect editor.shown() == "ที่ |ป่+า+ต+อ+ง \ta+b| ดี"
  expect editor.undo() and editor.shown() == "ที่ ป่า|ตอง+ |\t+ab ดี" and editor.added_words.is_empty()
  expect editor.redo() and editor.added_words == Set.of([Entry.name("ป่าตอง ab")])
}

test "a name doesn't start with a stray mark that's on a space" {
  var editor = editing(" \u{e48} ab")
  editor.select_all()
  expect editor.name().learned_words() == ["ab"]
}

test "a selection with a line break is refused, even at one end" {
  notation = each("Sri\nPanwa", "Sri Panwa\r\n", "\nSri")
  var editor = editing(notation)
  editor.select_all()
  expect editor.name() fails Refusal.has_line_break
  expect editor.shown() == notation and not editor.undo()
}

test "a name that would be a comment in the list is joined, and reported" {
  var editor = editing("#1 Spa")
  editor.select_all()
  expect editor.name() == Lesson { is_unlistable: true } and editor.shown() == "|#+1 S+p+a|"
}

test "the steps toward a name with spaces are dropped, but not the line of a plain word" {
  var editor = editing("ป่า^ตอง หาด ดี")
  _ = editor.join()
  editor.put_caret(8)
  _ = editor.name()
  editor.select(0, 10)
  expect editor.name().forgotten_words() == ["ป่าตอง", "หาด"]
  editor.select_all()
  expect editor.name().forgotten_words() == ["ป่าตอง หาด"]
  expect editor.added_words == Set.of([Entry.name("ป่าตอง หาด ดี")])
    and editor.removed_words.is_empty()
}

test "a new name with spaces outlasts a join inside a part, but not a split" {
  var editor = editing("ป่าตอง หาด")
  editor.select_all()
  _ = editor.name()
  editor.put_caret(3)
  expect editor.join() == Lesson {}
  expect editor.split().forgotten_words() == ["ป่าตอง หาด"]
}

test "whatever Ctrl-N takes is then found there as a name" (
  before: List<Piece>,
  selected: List<Piece>,
  after: List<Piece>,
) {
  start = spelled(before.first_items(4))
  middle = spelled(selected.first_items(6))
  var editor = editing(start + middle + spelled(after.first_items(4)))
  source = copy editor.passage
  (from, to) = (
    motion.snapped(source, passage_of(start).size()),
    motion.snapped(source, passage_of(start + middle).size()),
  )

  editor.select(from, to)
  lesson = editor.name() catch _ {
    expect editor.passage == source
    refused = source.chars[from..to]
    expect refused.has('\n') or refused.all(char => gaps.is_space(char) or thai.is_mark(char))
    return
  }

  name = lesson.learned[0]
  words = motion.words_around(editor.passage, editor.words.value, name.from)
  expect found_names.among(editor.passage, words, editor.words.value)
    .has(Span { from: name.from, to: name.to })
}

fn naming(notation: Str, names: [Text]) -> Editor {
  var editor = editing(notation)
  editor.words = Frozen.of(small_list(names))
  editor
}

test "Ctrl-D drops the name that starts first and then the longest, and at last the word" {
  var editor = naming("ป่า ต^อง ดี", ["ตอง", "ตอง ดี", "ป่า ตอง", "ป่า ตอง ดี"])
  for name in ["ป่า ตอง ดี", "ป่า ตอง", "ตอง ดี", "ตอง"] {
    expect editor.forget().forgotten == [:name(name)]
  }

  expect editor.forget().forgotten == [:word("ตอง")]
  expect editor.forget() fails Refusal.not_listed
  while editor.undo() {}
  expect editor.spot_at_caret().name == "ป่า ตอง ดี" and editor.removed_words.is_empty()
}

test "Ctrl-D takes a name from either end or from between its spaces, but not from the next word" {
  var editor = naming(each("ที่^Sri Panwa", "Sri ^ Panwa", "Sri Panwa^, ดี"), ["Sri Panwa"])
  expect editor.forget().forgotten == [:name("Sri Panwa")]
  editor = naming("Sri Panwa^ดี", ["Sri Panwa"])
  expect editor.forget().forgotten == [:word("ดี")]
}

test "Ctrl-D drops just what's selected" {
  var editor = naming("ab  หาด ดี ab\nหาด", ["ab หาด", "ab หาด ดี"])
  editor.select(11, 17)
  expect editor.forget() fails Refusal.not_listed
  editor.select(0, 2)
  expect editor.forget() fails OnlyInName { word: "ab", name: "ab หาด" }
  editor.select(4, 7)
  expect editor.forget().forgotten == [:word("หาด")]
  editor.select(0, 8)
  expect editor.forget().forgotten == [:name("ab หาด")]
}

type Place = Int where 0 <= it <= 2
type Gap = Int where 0 <= it <= 4
type Teaching = join | split | name(anchor: Gap) | release | forget

fn Editor.text_at_caret(self) -> Text {
  (from, to) = @selection_or_word()
  @passage.text(from, to)
}

// Makes the correction, and returns the names that it makes.
fn Editor.teach(edit self, teaching: Teaching) -> List<Text> {
  (aimed_at, beside) = (@text_at_caret(), @words_beside_caret())
  match teaching {
    :join => _ = @join()
    :split => return @split().learned_words()
    :name(_) => _ = @name()
    :release => @release()
    :forget => _ = @forget()
  }

  match teaching {
    :join => [@passage.text(beside[0].from, beside[beside.size - 1].to)]
    :name(_) => [aimed_at]
    else => []
  }
}

test "a name stays in the list until it's dropped, or corrected again where it was made" (
  steps: List<(Place, Gap, Teaching)>,
) {
  var editor = Editor.new(Passage.from_draft("กขคง กขคง กขคง"), WordList.parse("ก\nข"))
  var last_made = List.filled(3, List<Text>())
  for (place, caret, teaching) in steps.first_items(30) {
    start = 5 * place
    editor.select(start + if teaching is :name(anchor) { anchor } else { caret }, start + caret)
    aimed_at = editor.text_at_caret()
    last_made[place] = editor.teach(teaching) catch _ { continue }
    for edit names in last_made {
      if teaching is :forget { names.retain(name => name != aimed_at) }
      expect names.all(name => editor.words.has(name))
    }
  }
}

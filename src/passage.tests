import ./notation { notation_of, passage_of }

test "the invisible marks become decisions" {
  source = passage_of("ป่า+ตอง|มี")
  expect source.text(0, source.size()) == "ป่าตองมี"
  expect source.decisions[3] == :join and source.decisions[6] == :split
  expect source.decisions.count(decision => decision is :undecided) == 7
}

test "of several marks in one gap, a split wins" {
  expect notation_of(passage_of("|ก|+ข+|ค++")) == "|ก|ข|ค+"
}

test "a draft reads back as it was saved" (letters: List<(Decision, Char)>, last: Decision) {
  kept = letters.filter(((_, char)) => char != break_mark and char != join_mark)
  var decisions = kept.map(((decision, _)) => decision)
  decisions.push(last)
  source = Passage { chars: kept.map(((_, char)) => char), decisions }
  expect Passage.from_draft(source.draft()) == source
}

test "a paragraph has its line break, and the last may be empty" {
  source = passage_of("ab\n\nc\n")
  expect [0, 2, 3, 4, 6].map(at => source.paragraph_at(at))
    == [(0, 3), (0, 3), (3, 4), (4, 6), (6, 6)]
}

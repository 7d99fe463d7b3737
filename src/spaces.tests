// Spaces and line breaks that are typed in place of deleted text.
import ./drafts { draft, exported, pressed }

test "a name that's deleted back across a space and typed again is as it was" {
  notation = "พักที่ |ศ+รี+พั+น^+ว+า|ภูเก็ต"
  expect draft(pressed(notation, "<<<<<<< ศรีพัน")) == notation.replace("^", "")
}

test "the split at a name's end doesn't travel on past a space" {
  state = pressed("พักที่|ศ+รี+พั+น+น+า^|", "<<วาริน วิวสว←→ย")
  expect draft(state) == "พักที่|ศ+รี+พั+นวาริน| วิวสวย"
  expect exported(state) == "พัก|ที่|ศรีพันวาริน วิว|สวย"
}

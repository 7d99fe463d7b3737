import unicode

test "the marks are Unicode's nonspacing marks of Thai, and sara am" {
  for code in 0xd00..0xf00 {
    char = Char.of(u32(code)) else panic("there are no surrogates in this range")
    is_nonspacing = unicode.script(char) is :thai and unicode.category(char) is :nonspacing_mark
    expect is_mark(char) == (is_nonspacing or char == 'ำ')
  }
}

fn divides(before: Str, after: Str) -> Bool { may_divide(before.char_list(), after.char_list()) }

test "a syllable isn't divided" {
  expect not divides("โ", "รง") and not divides("ห", "าด") and not divides("กะรั", "น")
  expect not divides("ชั้", "น") and not divides("อินน", "ท์") and not divides("สิท", "ธิ์")
  expect divides("หาด", "ทราย") and divides("มี", "เตียง") and divides("ที่", "นี่")
}

import unicode

test "the marks are Unicode's nonspacing marks of Thai, and sara am" {
  for code in 0xd00..0xf00 {
    char = Char.of(u32(code)) else panic("there are no surrogates in this range")
    is_nonspacing = unicode.script(char) is :thai and unicode.category(char) is :nonspacing_mark
    expect is_mark(char) == (is_nonspacing or char == 'ำ')
  }
}

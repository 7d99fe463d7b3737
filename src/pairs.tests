import ./lists { small_list }
import ./notation { Scrap, pairs_in_export, passage_of, scrap_names, scrapped }
import ./reading

fn pairs_of(notation: Str) -> List<Text> {
  source = passage_of(notation)
  among(source.chars, reading.of(source, small_list()).gaps)
    .map(pair => source.text(pair.from, pair.to))
}

test "a number and the Thai after it are a pair, out to a space or a break mark" {
  expect pairs_of("มี4,500 ห้องพัก") == ["4,500 ห้อง"]
  expect pairs_of("ดี (฿900 ตร.ม.) ดี") == ["(฿900 ตร.ม.)"]
  digit = "0123456789๐๑๒๓๔๕๖๗๘๙".char_list()[each(0..20)]
  expect pairs_of("{digit} หาด") == ["{digit} หาด"]
}

test "any piece and the ๆ after it are a pair" {
  expect pairs_of("หาดดี ๆมี") == ["ดี ๆ"] and pairs_of("ok! ๆ,") == ["ok! ๆ,"]
  expect pairs_of("2 หาด ๆ ๆ") == ["2 หาด", "หาด ๆ", "ๆ ๆ"]
}

test "nothing else is a pair" {
  expect pairs_of(each("", " ", "5", "5 ", " ๆ", "ๆ ดี", "ดีๆ ดี", "5หาด", "5|หาด", "หาด 5"))
    .is_empty()
  expect pairs_of(each("5% หาด", "5. หาด", "5 km", "5 ๕", "5 ฿", "5 ฯ", "5 (หาด)", "٥ หาด"))
    .is_empty()
}

test "any run of spaces can be inside a pair, but a line break can't" {
  spaces = each("  ", "\t", " \u{3000}", "\r")
  expect pairs_of("5{spaces}หาด") == ["5{spaces}หาด"]
  expect pairs_of("5{each("\n", "\r\n", " \n ", "\u{a0}")}{each("หาด", "ๆ")}").is_empty()
}

test "splits and joins change the pieces, but not beside a space" {
  expect pairs_of("4,|500 โรง|แรม") == ["500 โรง"] and pairs_of("มี+2 ป่า+ตอง") == ["มี2 ป่าตอง"]
  expect pairs_of(each("5| |หาด", "5+ +หาด")) == ["5 หาด"]
}

test "the pairs are those that the export's pieces make" (scraps: List<Scrap>) {
  (source, listed) = (passage_of(scrapped(scraps)), small_list(scrap_names))
  expect among(source.chars, reading.of(source, listed).gaps) == pairs_in_export(source, listed)
}

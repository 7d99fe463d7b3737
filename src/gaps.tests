import ./notation { passage_of }

// Draws a word break as /, the edge of a word as ' and a wrap after a space as _.
fn drawn(notation: Str) -> Text {
  source = passage_of(notation)
  var drawing = ""
  for at, gap in possible(source)[..source.size()] {
    if at > 0 {
      drawing.add(match gap {
        :in_cluster | :in_word => ""
        :word_edge => "'"
        :after_space => "_"
        :word_break => "/"
      })
    }

    drawing.push_char(source.chars[at])
  }

  drawing
}

test "Thai may break between clusters, where its spelling allows" {
  expect drawn("ที่พักน้ำ") == "ที่/พัก/น้ำ"
  expect drawn("โรงแรม") == "โร/ง/แร/ม"
}

test "other scripts, prices and addresses stay whole" {
  expect drawn("มีWiFiฟรี") == "มี/WiFi/ฟ/รี"
  expect drawn("฿1,200 a.th/b") == "฿'1','200' _a'.'th'/'b"
  expect drawn("ดี👨‍👩‍👧ดี") == "ดี'👨‍👩‍👧/ดี"
}

test "punctuation stays with its word" {
  expect drawn("มี(น้ำ)ดีๆที่") == "มี/('น้ำ')/ดี'ๆ/ที่"
  expect drawn("ดี ๆ ที่\u{a0}นี่") == "ดี' 'ๆ' _ที่'\u{a0}'นี่"
}

test "a decision outranks spelling, but not a mark or a space" {
  expect drawn("โ|ร+ง Wi|Fi") == "โ/รง' _Wi/Fi"
  expect drawn("ท|\u{0e35}|\u{0e48}น|ำ") == "ที่/นำ"
  expect drawn("ดี+ +ดี| |ดี") == "ดี' _ดี' _ดี"
}

test "the plain characters are Thai and printable ASCII, and Unicode finds the same clusters in them" {
  chars = List.filled_by(0x1000, code => Char.of(u32(code)) else panic("it's below the surrogates"))
  plain = chars.filter(is_plain)
  expect plain == chars.filter(char => {
    unicode.script(char) is :thai or char == '฿' or 0x20 <= Int(char) < 0x7f
  })

  for first in plain {
    for second in plain {
      expect thai.is_mark(second) == (unicode.graphemes("ก{first}{second}").last() != "{second}")
    }
  }
}

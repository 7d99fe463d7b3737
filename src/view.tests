// A Session runs the view with no terminal.
import ./drafts { opened }
import ./key
import ./lists { sample_list, small_list }
import ./word_list { WordList }

type Screen { state: App, session: ui.Session }

fn Screen.new(
  notation: Str,
  size: (Int, Int) = (60, 10),
  listed: WordList = small_list(),
) -> Screen {
  var screen = Screen { state: opened(notation, listed), session: ui.Session.new(size) }
  _ = screen.press("")
  screen
}

fn Screen.press(edit self, typed: Str) -> Frame {
  @session.send_keys(typed)
  @session.render((edit provider) => with ui.View = edit provider { show(edit @state) })
}

// Returns the rows of the text area.
fn rows(frame: Frame) -> List<Text> {
  lines = frame.text().lines().map(line => copy line.trim())
  copy lines[1..frame.rows - 3]
}

fn styled(frame: Frame, has_style: fn(Style) -> Bool) -> Text {
  runs = frame.runs()[1..frame.rows - 3].flat_map(row => copy row)
  runs.filter(run => has_style(run.style)).map(run => run.text).join("")
}

test "the screen shows words, decisions, rival readings and unknown words" {
  var screen = Screen.new("หาดกะรนที่ตากลมโรง|แรมป่า+ตอง")
  frame = screen.press("")
  expect rows(frame)[0] == "หาด·กะรน·ที่·ตาก·ลม·โรง|แรม·ป่าตอง"
  expect styled(frame, style => style == shaded) == "ตาก·ลม"
  expect styled(frame, style => style.underline) == "กะรนป่าตอง"
  expect styled(frame, style => style.bold) == "|าต"
  expect rows(screen.press(key.toggle_dividers))[0] == "หาดกะรนที่ตากลมโรงแรมป่าตอง"
}

test "Tab goes to each doubt, and the status line explains it" {
  var screen = Screen.new("ดี\nหาดกะรนที่ตากลม")
  expect screen.press("\t").text().contains("กะรน isn't in your list.")
  expect screen.press("\t").text().contains("ลม has a rival reading: ตา·กลม")
  var plain = Screen.new("หาด")
  expect plain.press("\t").text().contains("There are no rival readings")
}

test "a found name has its own color, and is bold where it's joined" {
  var screen = Screen.new("ที่ป่+า+ต+อ+ง ห้องพักดี ป่าตอง", listed: small_list(["ป่าตอง ห้องพัก"]))
  frame = screen.press("")
  expect styled(frame, style => style.color == named.color) == "ป่าตอง ห้องพัก"
  expect styled(frame, style => style.bold) == "ป่าตอง"
}

test "the status line gives all of the name at the caret, and Ctrl-W selects one part" {
  var screen = Screen.new("ที่ป่าตอง  ห้องพักดี", listed: small_list(["ป่าตอง ห้องพัก"]))
  message = "ป่าตอง ห้องพัก is a name in your list."
  expect screen.press("").text().contains("ที่ is in your list.")
  for _ in 0..12 { expect screen.press(key.right).text().contains(message) }
  expect styled(screen.press(key.select_word), style => style.reverse) == "ห้องพัก·"
  expect screen.press(key.right).text().contains("ดี is in your list.")
}

test "Ctrl-D says which name keeps a word in the list" {
  var screen = Screen.new("กะรน\nดี", listed: small_list(["หาด กะรน", "ดี"]))
  expect screen.press(key.drop).text().contains("กะรน is only listed as part of the name หาด กะรน.")
  expect screen.state.is_saved()
  expect screen.press(key.down + key.drop)
    .text()
    .contains("Removed ดี from your list. It still counts as a word.")
}

test "shading and its message come before a name's" {
  var screen = Screen.new("ดี ตากลม", listed: small_list(["ดี ตาก"]))
  frame = screen.press("")
  expect styled(frame, style => style == named) == "ดี " and frame.text().contains("ดี ตาก is a name")
  expect styled(frame, style => style == shaded) == "ตาก·ลม"
  expect screen.press(key.right + key.right).text().contains("ตาก has a rival reading")
}

test "the caret and the selection move by words" {
  var screen = Screen.new("ที่พักใกล้หาด")
  expect screen.press(key.word_right).cursor == (3, 1)
  frame = screen.press(key.select_word_right + key.select_word_right)
  expect styled(frame, style => style.reverse) == "พัก·ใกล้·"
  expect screen.press(key.right).cursor == (10, 1)
  expect styled(screen.press(key.select_word), style => style.reverse) == "หาด"
}

test "Home, End, Page Up, Shift-Tab and Ctrl-A go where the README says" {
  var screen = Screen.new("ดี\nหาดกะรนดี\nห้องพัก")
  for (keys, anchor, caret) in [
    (key.text_end, 20, 20),
    (key.word_left, 17, 17),
    (key.home, 13, 13),
    (key.previous_doubt, 6, 6),
    (key.select_to_end, 6, 12),
    (key.text_start, 0, 0),
    (key.page_down, 13, 13),
    (key.page_up, 0, 0),
    (key.select_all, 0, 20),
  ] {
    _ = screen.press(keys)
    expect screen.state.editor.selection() == (anchor, caret)
  }
}

test "the text scrolls with the caret, and wraps again at a new size" {
  var screen = Screen.new("โรงแรมห้องพัก\n1\n2\n3", (12, 6))
  expect rows(screen.press("")) == ["โรงแรม·", "ห้อง·พัก"]
  expect rows(screen.press(key.down + key.down)) == ["ห้อง·พัก", "1"]
  expect rows(screen.press(key.page_down)) == ["2", "3"]
  expect rows(screen.press(key.up + key.up + key.up)) == ["ห้อง·พัก", "1"]
  screen.session.resize((30, 6))
  expect rows(screen.press("")) == ["โรงแรม·ห้อง·พัก", "1"]
}

test "words are found as they're typed or pasted" {
  var screen = Screen.new("")
  expect rows(screen.press("ห้องพั"))[0] == "ห้อง·พั"
  expect rows(screen.press("ก\r" + key.pasted("หาดดี\rมี")))[..3] == ["ห้อง·พัก", "หาด·ดี", "มี"]
  expect rows(screen.press(key.undo))[..2] == ["ห้อง·พัก", ""]
}

test "while a flag is half typed, the caret is shown, moves and splits at the end of its cluster" {
  var screen = Screen.new("🇬🇧\nabcd")
  expect screen.press("🇹").cursor == (3, 1)
  expect screen.press(key.down).cursor == (3, 2)

  screen = Screen.new("🇬🇧")
  expect rows(screen.press("🇹" + key.split))[0] == "🇹🇬|🇧"
}

test "a word that's cut and pasted keeps its joins" {
  var screen = Screen.new("ป่า+ตองหาด")
  expect rows(screen.press(key.select_word + key.cut + key.word_right + key.paste))[0]
    == "หาด·ป่าตอง"
  expect screen.press(key.ctrl_c).text().contains("Nothing is selected")
    and not screen.session.has_quit()
}

test "a join changes the wrapping, and says what was learned" {
  var screen = Screen.new("1234567890 1234567890 1234567890 หาดป่าตอง", (43, 8))
  expect rows(screen.press(""))[1] == "ตอง"
  frame = screen.press(key.word_right.repeat(5) + key.join)
  expect rows(frame)[1] == "ป่าตอง" and frame.text().contains("Joined. Added ป่าตอง to your list.")
  expect rows(screen.press(key.split))[1] == "ตอง"
}

test "a hotel's name is kept in one row unless the terminal is too narrow for it" {
  var screen = Screen.new("ยินดีต้อนรับสู่อนันตรา ริเวอร์ไซด์", (24, 11), sample_list(["อนันตรา ริเวอร์ไซด์"]))
  expect rows(screen.press(""))[..3] == ["ยินดี·ต้อนรับ·สู่·", "อนันตรา ริเวอร์ไซด์", ""]
  screen.session.resize((14, 11))
  expect rows(screen.press(""))[..4] == ["ยินดี·ต้อนรับ·สู่·", "อนันตรา", "ริเวอร์ไซด์", ""]
  screen.session.resize((80, 11))
  expect screen.press(key.word_right.repeat(4) + key.right + key.right)
    .text()
    .contains("อนันตรา ริเวอร์ไซด์ is a name")
  expect styled(screen.press(key.select_word), style => style.reverse) == "ริเวอร์ไซด์"
}

test "a price stays in one row with its unit, but has no color or message, and is still two words" {
  var screen = Screen.new("ราคาเริ่มต้น 4,500 บาทต่อคืน", (21, 11), sample_list())
  expect rows(screen.press(""))[..3] == ["ราคา·เริ่มต้น", "4,500 บาท·ต่อ·คืน", ""]
  screen.session.resize((23, 11))
  expect rows(screen.press(""))[..3] == ["ราคา·เริ่มต้น 4,500 บาท·", "ต่อ·คืน", ""]
  screen.session.resize((11, 11))
  expect rows(screen.press(""))[..6] == ["ราคา·", "เริ่มต้น", "4,500", "บาท·ต่อ·", "คืน", ""]

  screen.session.resize((80, 11))
  frame = screen.press(key.right.repeat(17))
  expect styled(frame, style => style != Style {}) == "···"
  expect frame.text().contains(" บาท is in your list.")
  expect styled(screen.press(key.select_word), style => style.reverse) == "บาท·"
}

test "the help fits a standard screen, and keys don't reach the text behind it" {
  var screen = Screen.new("หาด", (80, 24))
  expect screen.press("").text().contains("^Q quit")
  help = screen.press(key.help + "x").text()
  expect keys.help.all(((_, action)) => help.contains(action)) and help.contains("Close")
  expect help.contains("a name from your list")
  expect rows(screen.press("\r"))[0] == "หาด"
}

test "function keys join and split too" {
  var screen = Screen.new("ป่าตอง")
  expect rows(screen.press(key.word_right + key.f2))[0] == "ป่าตอง"
  expect rows(screen.press(key.f3))[0] == "ป่า|ตอง"
}

test "a tiny screen can be drawn" {
  var screen = Screen.new("น้ำดี", (each(1..5), each(1..7)))
  _ = screen.press("ก" + key.down + key.page_down + key.up + key.help)
  expect screen.state.editor.passage.size() == 6
}

test "a name that wins over plain words is still shaded" {
  var screen = Screen.new("พักที่ดินแดง", listed: WordList.parse("พัก\nที่\nที่ดิน\nแดง\nดินแดง\tname"))
  expect styled(screen.press(""), style => style == shaded) == "ที่·ดินแดง"
  expect screen.press("\t").text().contains("ดินแดง has a rival reading: ที่ดิน·แดง")
}

test "a joined word that starts with a digit is unknown if it has Thai, and Latin alone isn't" {
  var screen = Screen.new("ดี 7+ท+ะ+เ+ล+ด+า+ว ดี")
  frame = screen.press("\t")
  expect styled(frame, style => style.underline) == "7ทะเลดาว" and screen.state.editor.caret == 3
  expect frame.text().contains("7ทะเลดาว isn't in your list.")
  var latin = Screen.new("ดี E+a+s+e ดี")
  expect latin.press("\t").text().contains("There are no rival readings or unknown words.")
}

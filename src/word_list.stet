// The copywriter's word list, and the file that holds it.
//
// The file has a word on each line. A line that starts with # is a comment, and so is anything
// after a tab, such as a frequency.
import unicode
import ./passage { Passage, byte_order_mark }

// A trie. Its nodes are numbered from 0, which is the root.
pub type WordList { children: Map<(Size, Char), Size>, ends_word: List<Bool> }

pub fn WordList.parse(file: Str) -> WordList {
  var words = WordList { children: Map(), ends_word: [false] }
  for line in file.split('\n') {
    if word_on(line) is some(word) { words.add(word) }
  }

  words
}

// A word that was copied from a web page may have invisible marks in it, which no text would match.
fn word_on(line: Str) -> Text? {
  (field, _) = line.trim_prefix(byte_order_mark).cut('\t')
  entry = Passage.from_draft(unicode.trim(field))
  if entry.size() == 0 or entry.chars[0] == '#' { none } else { entry.text(0, entry.size()) }
}

// Returns true if the word would be read back from a line of its own.
pub fn can_hold(word: Str) -> Bool { not word.has('\n') and word_on(word) == word }

fn WordList.node_of(self, word: Str) -> Size? {
  var node: Size = 0
  for char in word.chars { node = try @children.get((node, char)) }
  node
}

pub fn WordList.has(self, word: Str) -> Bool { @node_of(word) is some(node) and @ends_word[node] }

pub fn WordList.add(edit self, word: Str) {
  var node: Size = 0
  for char in word.chars {
    node = @children.get_or_insert((node, char), @ends_word.size)
    if node == @ends_word.size { @ends_word.push(false) }
  }

  @ends_word[node] = true
}

pub fn WordList.remove(edit self, word: Str) {
  if @node_of(word) is some(node) { @ends_word[node] = false }
}

// Passes `found` the size of each listed word that `chars` starts with, the shortest first.
pub fn WordList.each_prefix(self, chars: [Char], found: fn(Size)) {
  var node: Size = 0
  for at, char in chars {
    node = @children.get((node, char)) else return
    if @ends_word[node] { found(at + 1) }
  }
}

// Returns the file without the lines of the `removed` words, and with a line at its end for each
// `added` word that it lacks. Every other line stays as it was.
pub fn updated_file(file: Str, added: Set<Text>, removed: Set<Text>) -> Text {
  var updated = "", missing = copy added
  for line in file.split_inclusive('\n') {
    if word_on(line) is some(word) {
      if removed.has(word) { continue }
      _ = missing.swap_remove(word)
    }

    updated.add(line)
  }

  line_ending = if file.contains("\r\n") { "\r\n" } else { "\n" }
  for word in added {
    if not missing.has(word) { continue }
    if not updated.is_empty() and not updated.ends_with("\n") { updated.add(line_ending) }
    updated.add("{word}{line_ending}")
  }

  updated
}

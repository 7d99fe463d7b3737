// The copywriter's word list, and the file that holds it.
//
// The file has a word or a name on each line. A line that starts with # is a comment, and so is
// anything after a tab, such as a frequency. The comment `name` makes the line a name's.
import unicode
import ./gaps
import ./passage { Passage, byte_order_mark }

// What one line holds. A name has single spaces between its parts, and none at its ends.
pub type Entry = word(Text) | name(Text)

pub fn Entry.text(self) -> Text {
  match self {
    :word(text) | :name(text) => text
  }
}

const name_comment = "name"

const word_root: Size = 0
const name_root: Size = 1

// Two tries with numbered nodes. One has the plain words and the parts of names, and the other has
// the whole names.
pub type WordList {
  children: Map<(Size, Char), Size> = Map(),
  nodes: List<Node> = [Node {}, Node {}],
  names: Set<Text> = Set(),
}

// What ends at a node. Several names may share a part.
data Node { ends_entry: Bool = false, part_count: Size = 0 }

fn Node.is_listed(self) -> Bool { @ends_entry or @part_count > 0 }

pub fn WordList.parse(file: Str) -> WordList {
  var list = WordList {}
  for line in file.split('\n') {
    if entry_on(line) is some(entry) { list.set(entry, is_listed: true) }
  }

  list
}

// Returns the text as the list spells a name.
pub fn as_name(chars: [Char]) -> Text {
  var name = ""
  for at, char in chars {
    if gaps.is_space(char) { continue }
    if not name.is_empty() and gaps.is_space(chars[at - 1]) { name.push(' ') }
    name.push_char(char)
  }

  name
}

// A word that was copied from a web page may have invisible marks in it, which no text would match.
fn entry_on(line: Str) -> Entry? {
  (field, comment) = line.trim_prefix(byte_order_mark).cut('\t')
  chars = Passage.from_draft(unicode.trim(field)).chars
  is_name = comment is some(written) and unicode.trim(written) == name_comment
  text = if is_name { as_name(chars) } else { Text.from_chars(chars) }
  if text.is_empty() or text.starts_with("#") { return none }
  if is_name { :name(text) } else { :word(text) }
}

fn line_for(entry: Entry) -> Text {
  match entry {
    :word(word) => word
    :name(name) => "{name}\t{name_comment}"
  }
}

// Returns true if the entry would be read back from a line of its own.
pub fn can_hold(entry: Entry) -> Bool {
  line = line_for(entry)
  not line.has('\n') and entry_on(line) == entry
}

fn WordList.node_of(self, word: Str) -> Node? {
  var node = word_root
  for char in word.chars { node = try @children.get((node, char)) }
  @nodes[node]
}

// Returns the number of the text's node, which is made if it's missing.
fn WordList.add_node(edit self, root: Size, text: Str) -> Size {
  var node = root
  for char in text.chars {
    node = @children.get_or_insert((node, char), @nodes.size)
    if node == @nodes.size { @nodes.push(Node {}) }
  }

  node
}

// Returns true for a plain word, and for a part of a name.
pub fn WordList.has(self, word: Str) -> Bool { @node_of(word) is some(node) and node.is_listed() }

pub fn WordList.has_entry(self, entry: Entry) -> Bool {
  match entry {
    :word(word) => @node_of(word) is some(node) and node.ends_entry
    :name(name) => @names.has(name)
  }
}

pub fn WordList.name_with_part(self, part: Str) -> Text? {
  for name in @names {
    if name.split(' ').has(part) { return name }
  }

  none
}

// Adds or removes the entry.
pub fn WordList.set(edit self, entry: Entry, is_listed: Bool) {
  match entry {
    :word(word) => {
      node = @add_node(word_root, word)
      @nodes[node].ends_entry = is_listed
    }
    :name(name) => {
      if @names.has(name) == is_listed { return }
      if is_listed { @names.add(name) } else { _ = @names.swap_remove(name) }
      whole = @add_node(name_root, name)
      @nodes[whole].ends_entry = is_listed
      for part in name.split(' ') {
        node = @add_node(word_root, part)
        @nodes[node].part_count += if is_listed { 1 } else { -1 }
      }
    }
  }
}

// Passes `found` the size of each listed word that `chars` starts with, the shortest first, and
// whether it's a part of a name.
pub fn WordList.each_prefix(self, chars: [Char], found: fn(Size, Bool)) {
  var node = word_root
  for at, char in chars {
    node = @children.get((node, char)) else return
    if @nodes[node].is_listed() { found(at + 1, @nodes[node].part_count > 0) }
  }
}

// Likewise the size of each whole name. Any run of spaces matches a name's space, but a line break
// doesn't.
pub fn WordList.each_name_prefix(self, chars: [Char], found: fn(Size)) {
  var node = name_root
  for at, char in chars {
    if char == '\n' { return }
    is_space = gaps.is_space(char)
    if is_space and at > 0 and gaps.is_space(chars[at - 1]) { continue }
    node = @children.get((node, if is_space { ' ' } else { char })) else return
    if @nodes[node].ends_entry { found(at + 1) }
  }
}

// Returns the file without the lines of the `removed` entries, and with a line at its end for each
// `added` one that it lacks. Every other line stays as it was.
pub fn updated_file(file: Str, added: Set<Entry>, removed: Set<Entry>) -> Text {
  var updated = "", missing = copy added
  for line in file.split_inclusive('\n') {
    if entry_on(line) is some(entry) {
      if removed.has(entry) { continue }
      _ = missing.swap_remove(entry)
    }

    updated.add(line)
  }

  line_ending = if file.contains("\r\n") { "\r\n" } else { "\n" }
  for entry in added {
    if not missing.has(entry) { continue }
    if not updated.is_empty() and not updated.ends_with("\n") { updated.add(line_ending) }
    updated.add("{line_for(entry)}{line_ending}")
  }

  updated
}

part of editor

// A name that a correction made, as the list spells it, and where it stood in the text. It's
// learned if that correction added it to the list.
data Name { text: Text, from: Size, to: Size, is_learned: Bool = false }

// What a correction did to the word list.
pub data Lesson {
  learned: List<Entry> = [],
  forgotten: List<Entry> = [],
  // Whether she asked for a name that no line of the list can hold.
  is_unlistable: Bool = false,
}

pub table Refusal     | message: Str {
  not_between_letters | "Put the caret between two letters first."
  no_word             | "There's no word at the caret."
  has_space           | "A space always ends a word, so use Ctrl-N for a name that has one."
  has_line_break      | "A name can't have a line break in it."
  only_spaces         | "Only spaces are selected."
  not_listed          | "That word isn't in your list."
  nothing_to_release  | "There's no split or join here."
}

// The word has no line of its own to drop.
pub data OnlyInName { word: Text, name: Text }

fn Editor.set_listed(edit self, entry: Entry, is_listed: Bool) {
  require @list.has_entry(entry) != is_listed

  @list.edit_value(list => list.set(entry, is_listed))
  if is_listed {
    if not @removed_entries.swap_remove(entry) { @added_entries.add(entry) }
  } else {
    if not @added_entries.swap_remove(entry) { @removed_entries.add(entry) }
  }
}

// Ctrl-N says that something is a name. A join or a split only suggests one, if it's new and Thai.
type Learning = any_name | new_thai

fn Editor.name_text(self, from: Size, to: Size) -> Text {
  word_list.as_name(@passage.chars[from..to])
}

fn Editor.learn(edit self, edit step: Step, from: Size, to: Size, learning: Learning) {
  text = @name_text(from, to)
  entry = Entry.name(text)
  is_wanted = match learning {
    :any_name => not @list.has_entry(entry)
    :new_thai => @passage.chars[from..to].any(thai.is_letter) and not @list.has(text)
  }

  is_learned = is_wanted and word_list.can_hold(entry)
  step.named.push(Name { text, from, to, is_learned })
  if is_learned {
    // allow(slow-guard): it looks up one entry, as in `change_list`.
    @set_listed(entry, true)
    step.lesson.learned.push(entry)
  }
}

// A long name takes several corrections, and the pieces along the way aren't words. So a name
// that's corrected again where it was learned, before the text is edited, leaves the list, unless
// it's been made somewhere else since.
fn Editor.forget_superseded(edit self, edit lesson: Lesson, is_superseded: fn(Name) -> Bool) {
  var superseded = List<Name>()
  last_edit = @past.find_last_where(step => step.before.chars != step.after.chars)
  for step in @past[if last_edit is some(index) { index + 1 } else { 0 }..] {
    superseded.append(step.named.filter(name => name.is_learned and is_superseded(name)))
    for other in step.named {
      if not is_superseded(other) { superseded.retain(name => name.text != other.text) }
    }
  }

  for name in superseded {
    entry = Entry.name(name.text)
    if @list.has_entry(entry) {
      @set_listed(entry, false)
      lesson.forgotten.push(entry)
    }
  }
}

fn Editor.end_correction(edit self, take step: Step) -> Lesson {
  (lesson, named, to) = (copy step.lesson, copy step.named, step.from + step.before.size())
  @select(@caret, @caret)

  // A correction that changes nothing is no step, but it still vouches for its name.
  if not @end_step(step, to) and edit @past.last() is some(last) {
    last.edit_value(earlier => earlier.named.extend(named))
  }

  lesson
}

// Returns true if making `made` corrects `name`. A join inside one of its parts only confirms it.
fn corrects(made: Name, name: Name, learning: Learning) -> Bool {
  if (made.from, made.to) == (name.from, name.to) { return false }
  is_part = name.from <= made.from and made.to <= name.to and name.text.split(' ').has(made.text)
  name.from < made.to and made.from < name.to and not (is_part and learning is :new_thai)
}

// Joins each part of `from..to`, so that it stays whole whatever happens to the list.
fn Editor.make_name(edit self, edit step: Step, from: Size, to: Size, learning: Learning) {
  claim @passage.chars == old @passage.chars
  claim every at, decision in @passage.decisions {
    if not (from < at < to) {
      decision == (old @passage.decisions)[at]
    } else if gaps.takes_decision(@passage.chars, at) {
      decision is not :split and if gaps.is_plain_edge(@passage.chars, at) { decision is :join }
    } else {
      decision is :undecided
    }
  }

  (start, end) = @passage.paragraph_at(from)
  is_edge = gaps.cluster_edges(@passage.chars[start..end])
  for at in from + 1..to {
    is_joined = is_edge[at - start] and gaps.takes_decision(@passage.chars, at)
    @passage.decide(at, if is_joined { :join } else { :undecided })
  }

  made = Name { text: @name_text(from, to), from, to }
  @forget_superseded(edit step.lesson, name => corrects(made, name, learning))
  @learn(edit step, from, to, learning)
}

// Returns the words that have the letters on either side of the caret.
fn Editor.words_beside_caret(self) -> List<Word> {
  claim if gaps.takes_decision(@passage.chars, @caret) {
    result.size > 0 and result[0].from < @caret < result[result.size - 1].to
  }

  claim every word in result {
    word.from <= @caret <= word.to and motion.is_whole(@passage, word)
  }

  motion.words_around(@passage, @list.value, @caret).filter(word => word.from <= @caret <= word.to)
}

// Makes one word of the two that meet at the caret, or of the selection.
pub fn Editor.join(edit self) -> Lesson {
  claim if fails { @passage == old @passage }
  claim if succeeds
      and not (old self).has_selection()
      and gaps.is_plain_edge(@passage.chars, @caret) {
    @passage.decisions[@caret] is :join
  }

  // It takes away no split but the one at the caret.
  claim if not (old self).has_selection() {
    every at in 0..@passage.chars.size {
      if at != @caret and gaps.is_decided(old @passage, at, :split) {
        @passage.decisions[at] is :split
      }
    }
  }

  if @has_selection() {
    (start, end) = @selection()
    if @passage.chars[start..end].any(gaps.is_space) { fail Refusal.has_space }
    return @set_apart(start, end, :new_thai)
  }

  if not gaps.takes_decision(@passage.chars, @caret) { fail Refusal.not_between_letters }
  beside = @words_beside_caret()
  (from, to) = (beside[0].from, beside[beside.size - 1].to)
  if @passage.chars[from..to].any(gaps.is_space) { fail Refusal.has_space }

  var step = @begin_step(from, to)
  @make_name(edit step, from, to, :new_thai)
  @end_correction(step)
}

// Ends a word at the caret. If that leaves an unknown word on either side, it's taken for a name,
// unless it's a lone letter.
pub fn Editor.split(edit self) -> Lesson {
  claim succeeds == gaps.takes_decision(old @passage.chars, old @caret)
  claim @passage.decisions
    == if succeeds {
      (old @passage.decisions).with_item_at(old @caret, :split)
    } else {
      old @passage.decisions
    }

  at = @caret
  if not gaps.takes_decision(@passage.chars, at) { fail Refusal.not_between_letters }

  var step = @begin_step(at, at)
  @passage.decide(at, :split)
  @forget_superseded(edit step.lesson, name => name.from < at < name.to)
  for word in @words_beside_caret() {
    if word.kind is :unknown and motion.next_cluster(@passage, word.from) < word.to {
      @learn(edit step, word.from, word.to, :new_thai)
    }
  }

  @end_correction(step)
}

fn Editor.selection_or_word(self) -> (Size, Size) {
  if @has_selection() { return @selection() }
  word = @word_at_caret() else fail Refusal.no_word
  (word.from, word.to)
}

// A split is also a place to break, so a name gets none where punctuation has to stay with it.
fn Editor.end_name(edit self, at: Size) {
  if @passage.decisions[at] is :split { return }
  @passage.decide(
    at,
    if gaps.is_held_by_punctuation(@passage.chars, at) { :undecided } else { :split },
  )
}

// Returns true if a word starts at `from` and one ends at `to`.
fn Editor.is_whole_words(self, from: Size, to: Size) -> Bool {
  words = motion.words_around(@passage, @list.value, from)
  words.any(word => word.from == from) and words.any(word => word.to == to)
}

// Makes exactly `from..to` one name, whatever is around it.
fn Editor.set_apart(edit self, from: Size, to: Size, learning: Learning) -> Lesson {
  var step = @begin_step(from, to)
  @end_name(from)
  @end_name(to)
  @make_name(edit step, from, to, learning)

  // A listed word can run on through punctuation, and her name has to outrank it.
  if not @is_whole_words(from, to) {
    @passage.decide(from, :split)
    @passage.decide(to, :split)
  }

  @end_correction(step)
}

// Returns `from..to` without the spaces at its ends. A name can't start inside a cluster, so a
// stray mark goes with the space that it's on.
fn trimmed(chars: [Char], from: Size, to: Size) -> (Size, Size) {
  claim if from <= to { from <= result.0 <= result.1 <= to }
  claim if result.0 < result.1 {
    not gaps.is_space(chars[result.0]) and not gaps.is_space(chars[result.1 - 1])
  }

  claim every at in from..result.0 {
    gaps.is_space(chars[at]) or (at > from and not gaps.is_plain_edge(chars, at))
  }

  claim every at in result.1..to { gaps.is_space(chars[at]) }

  is_edge = gaps.cluster_edges(chars[from..to])
  var start = from, end = to
  while start < end and (gaps.is_space(chars[start]) or not is_edge[start - from]) { start += 1 }
  while start < end and gaps.is_space(chars[end - 1]) { end -= 1 }
  (start, end)
}

// Makes the selection, or else the word at the caret, one name.
pub fn Editor.name(edit self) -> Lesson {
  spec selected = (old self).selection()
  spec named = trimmed(old @passage.chars, selected.0, selected.1)
  claim if fails { @passage == old @passage }
  claim if succeeds and selected.0 < selected.1 {
    every at, decision in @passage.decisions {
      if at == named.0 or at == named.1 {
        decision is :split
          or (gaps.is_held_by_punctuation(@passage.chars, at) and @is_whole_words(named.0, named.1))
      } else if at < named.0 or at > named.1 {
        decision == (old @passage.decisions)[at]
      } else if gaps.takes_decision(@passage.chars, at) {
        if gaps.is_plain_edge(@passage.chars, at) { decision is :join }
      } else {
        decision is :undecided
      }
    }
  }

  (start, end) = @selection_or_word()
  if @passage.chars[start..end].has('\n') { fail Refusal.has_line_break }
  (from, to) = trimmed(@passage.chars, start, end)
  if from == to { fail Refusal.only_spaces }

  is_unlistable = not word_list.can_hold(:name(@name_text(from, to)))
  Lesson { ..@set_apart(from, to, :any_name), is_unlistable }
}

// Hands the split at the caret back to the word list, or else each decision in and around the
// selection or the word. A split that has no effect isn't drawn, so it goes along with the word's.
pub fn Editor.release(edit self) {
  is_split_only = not @has_selection()
    and @passage.decisions[@caret] is :split
    and (gaps.takes_decision(@passage.chars, @caret) or @word_at_caret() is none)
  (from, to) = if is_split_only { (@caret, @caret) } else { @selection_or_word() }
  if @passage.decisions[from..to + 1].all(decision => decision is :undecided) {
    fail Refusal.nothing_to_release
  }

  step = @begin_step(from, to)
  for at in from..=to { @passage.decide(at, :undecided) }
  _ = @end_correction(step)
}

// Returns the listed name that's selected, or else the found name at the caret.
fn Editor.name_to_forget(self) -> Text? {
  if not @has_selection() { return @spot_at_caret().name }
  (from, to) = @selection()
  name = @name_text(from, to)
  if @list.has_entry(:name(name)) and not @passage.chars[from..to].has('\n') { name } else { none }
}

fn Editor.word_to_forget(self) -> Text {
  (from, to) = @selection_or_word()
  word = @passage.text(from, to)
  if @list.has_entry(:word(word)) { return word }
  name = @list.name_with_part(word) else fail Refusal.not_listed
  fail OnlyInName { word, name }
}

// Takes one line out of the list: a name's if there's a name here, and otherwise a word's.
pub fn Editor.forget(edit self) -> Lesson {
  claim @passage == old @passage

  entry: Entry = if @name_to_forget() is some(name) {
    :name(name)
  } else {
    :word(@word_to_forget())
  }

  var step = @begin_step(@caret, @caret)

  // allow(slow-guard): it looks up one entry, as in `change_list`.
  @set_listed(entry, false)
  step.lesson.forgotten.push(entry)
  @end_correction(step)
}

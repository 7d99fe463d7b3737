// Which command each key gives.
import extra/tui { Key, Mods }
import ./app { App, Command }
import ./editor { Motion }

fn motion_for(key: Key, mods: Mods, state: App) -> Motion? {
  // Terminals on a Mac send Alt for a move by words.
  is_far = mods.has_ctrl or mods.has_alt
  match key {
    :left => if is_far { :word_left } else { :left }
    :right => if is_far { :word_right } else { :right }
    :char('b') if mods is :alt => :word_left
    :char('f') if mods is :alt => :word_right
    :up => :rows(-1, state.format)
    :down => :rows(1, state.format)
    :page_up => :rows(-state.height, state.format)
    :page_down => :rows(state.height, state.format)
    :home => if is_far { :text_start } else { :paragraph_start }
    :end => if is_far { :text_end } else { :paragraph_end }
    else => none
  }
}

table shortcut(key: Key, mods: Mods) -> Command? {
  :tab         | :plain => :go_to_doubt(is_forward: true)
  :tab         | :shift => :go_to_doubt(is_forward: false)
  :char('w')   | :ctrl  => :select_word
  :char('a')   | :ctrl  => :select_all
  :char('t')   | :ctrl  => :toggle_dividers
  :char(char)  | :plain => :type_char(char)
  :enter       | :plain => :new_line
  :backspace   | _      => :delete_backward
  :char('h')   | :ctrl  => :delete_backward
  :delete      | _      => :delete_forward
  :char('x')   | :ctrl  => :cut
  :char('c')   | :ctrl  => :copy_selection
  :char('v')   | :ctrl  => :paste
  :char('z')   | :ctrl  => :undo
  :char('y')   | :ctrl  => :redo
  :char('j')   | :ctrl  => :correct(:join)
  :char('k')   | :ctrl  => :correct(:split)
  :char('n')   | :ctrl  => :correct(:name)
  :char('r')   | :ctrl  => :correct(:release)
  :char('d')   | :ctrl  => :correct(:forget)
  :char('s')   | :ctrl  => :save
  :char('e')   | :ctrl  => :export
  :char('q')   | :ctrl  => :quit
  :char('g')   | :ctrl  => :help
  :function(1) | :plain => :help
  // Some terminals don't send Ctrl with a letter while the keyboard is set to Thai.
  :function(2) | :plain => :correct(:join)
  :function(3) | :plain => :correct(:split)
  :function(4) | :plain => :correct(:name)
  _            | _      => none
}

pub fn command_for(event: tui.Event, state: App) -> Command? {
  if event is :paste(text) { return :paste_text(text) }
  :key(key, mods) = event else return none
  if motion_for(key, mods, state) is some(how) { return :move(how, is_selecting: mods.has_shift) }
  shortcut(key, mods)
}

// These are always on the screen.
pub const hints = [
  ("^J", "join"),
  ("^K", "split"),
  ("^N", "name"),
  ("Tab", "doubt"),
  ("^S", "save"),
  ("^E", "export"),
  ("^G", "help"),
  ("^Q", "quit"),
]

pub const help = [
  ("^J or F2", "join the words at the caret, and learn the name"),
  ("^K or F3", "split at the caret, and learn unknown names beside it"),
  ("^N or F4", "learn the word or the selection, with spaces, as a name"),
  ("^R", "remove your splits and joins here"),
  ("^D", "drop the name, or else the word, from your list"),
  ("Tab, Shift-Tab", "go to the next or previous doubt"),
  ("Ctrl-arrows", "move by words; Shift with any move selects"),
  ("^W, ^A", "select the word, or everything"),
  ("^X, ^C, ^V", "cut, copy, paste"),
  ("^Z, ^Y", "undo, redo"),
  ("^T", "hide or show the dividers"),
  ("^S, ^E, ^Q", "save the draft and list, export, quit"),
]

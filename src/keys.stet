// Which command each key gives.
import extra/tui { Key, Mods }
import ./app { App, Command }
import ./editor { Motion }

fn motion_for(key: Key, mods: Mods, state: App) -> Motion? {
  // Terminals on a Mac send Alt for a move by words.
  is_far = mods.has_ctrl or mods.has_alt
  match key {
    :left => if is_far { :word_left } else { :left }
    :right => if is_far { :word_right } else { :right }
    :char('b') if mods is :alt => :word_left
    :char('f') if mods is :alt => :word_right
    :up => :rows(-1, state.format)
    :down => :rows(1, state.format)
    :page_up => :rows(-state.height, state.format)
    :page_down => :rows(state.height, state.format)
    :home => if is_far { :text_start } else { :paragraph_start }
    :end => if is_far { :text_end } else { :paragraph_end }
    else => none
  }
}

table shortcut(key: Key, mods: Mods) -> Command? {
  :tab        | :plain => :go_to_doubt(is_forward: true)
  :tab        | :shift => :go_to_doubt(is_forward: false)
  :char('w')  | :ctrl  => :select_word
  :char('a')  | :ctrl  => :select_all
  :char('t')  | :ctrl  => :toggle_dividers
  :char(char) | :plain => :type_char(char)
  :enter      | :plain => :new_line
  :backspace  | _      => :delete_backward
  :char('h')  | :ctrl  => :delete_backward
  :delete     | _      => :delete_forward
  :char('x')  | :ctrl  => :cut
  :char('c')  | :ctrl  => :copy_selection
  :char('v')  | :ctrl  => :paste
  :char('z')  | :ctrl  => :undo
  :char('y')  | :ctrl  => :redo
  :char('j')  | :ctrl  => :correct(:join)
  :char('k')  | :ctrl  => :correct(:split)
  :char('n')  | :ctrl  => :correct(:name)
  :char('r')  | :ctrl  => :correct(:release)
  :char('d')  | :ctrl  => :correct(:forget)
  :char('s')  | :ctrl  => :save
  :char('e')  | :ctrl  => :export
  :char('q')  | :ctrl  => :quit
  _           | _      => none
}

pub fn command_for(event: tui.Event, state: App) -> Command? {
  if event is :paste(text) { return :paste_text(text) }
  :key(key, mods) = event else return none
  if motion_for(key, mods, state) is some(how) { return :move(how, is_selecting: mods.has_shift) }
  shortcut(key, mods)
}

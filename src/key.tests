// What a terminal sends for each key. Tab and Enter are written as \t and \r.

// Moves
pub const right = "\x1b[C"
pub const up = "\x1b[A"
pub const down = "\x1b[B"
pub const word_left = "\x1b[1;5D"
pub const word_right = "\x1b[1;5C"
pub const alt_b = "\x1bb"
pub const alt_f = "\x1bf"
pub const home = "\x1b[H"
pub const end = "\x1b[F"
pub const text_start = "\x1b[1;5H"
pub const text_end = "\x1b[1;5F"
pub const page_up = "\x1b[5~"
pub const page_down = "\x1b[6~"
pub const previous_doubt = "\x1b[Z"

// Selecting
pub const select_right = "\x1b[1;2C"
pub const select_word_right = "\x1b[1;6C"
pub const select_to_end = "\x1b[1;2F"
pub const select_word = "\x17"
pub const select_all = "\x01"

// Editing
pub const backspace = "\x7f"
pub const ctrl_h = "\x08"
pub const cut = "\x18"
pub const ctrl_c = "\x03"
pub const paste = "\x16"
pub const undo = "\x1a"
pub const redo = "\x19"

// Corrections
pub const join = "\n"
pub const split = "\x0b"
pub const name = "\x0e"
pub const release = "\x12"
pub const drop = "\x04"
pub const f2 = "\x1bOQ"
pub const f3 = "\x1bOR"
pub const f4 = "\x1bOS"

// The rest
pub const toggle_dividers = "\x14"
pub const save = "\x13"
pub const export = "\x05"
pub const help = "\x07"
pub const f1 = "\x1bOP"
pub const escape = "\x1b"
pub const quit = "\x11"

// The terminal's own paste.
pub fn pasted(text: Str) -> Text { "\x1b[200~{text}\x1b[201~" }

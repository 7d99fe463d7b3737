// What the editor knows about single characters of Thai.

// A vowel or a tone mark that's written above or below the letter before it. Sara am (ำ) counts,
// since its circle sits above that letter.
pub fn is_mark(char: Char) -> Bool {
  char is '\u{e31}' | '\u{e33}'..='\u{e3a}' | '\u{e47}'..='\u{e4e}'
}

// What the editor knows about single characters of Thai.

// A vowel or a tone mark that's written above or below the letter before it. Sara am (ำ) counts,
// since its circle sits above that letter.
pub fn is_mark(char: Char) -> Bool {
  char is '\u{e31}' | '\u{e33}'..='\u{e3a}' | '\u{e47}'..='\u{e4e}'
}

// A consonant, a vowel or a mark. The digits and the signs ๆ, ฯ and ฿ aren't parts of Thai words.
pub fn is_letter(char: Char) -> Bool {
  char is 'ก'..='ฮ' | 'ะ'..='\u{e3a}' | 'เ'..='ๅ' | '\u{e47}'..='\u{e4e}'
}

// A vowel that's written before its consonant.
pub fn is_leading_vowel(char: Char) -> Bool { char is 'เ'..='ไ' }

// A mark, or a vowel that's written after its consonant.
pub fn needs_letter_before(char: Char) -> Bool { is_mark(char) or char is 'ะ' | 'า' | 'ๅ' }

// The signs that repeat and abbreviate the word before them.
pub fn is_suffix_sign(char: Char) -> Bool { char is 'ๆ' | 'ฯ' }

// Returns true if this character is the ล of ฯลฯ, which is one sign like ฯ.
pub fn is_middle_of_sign(chars: [Char], at: Int) -> Bool {
  0 < at < chars.size - 1 and chars[at] == 'ล' and chars[at - 1] == 'ฯ' and chars[at + 1] == 'ฯ'
}

const mai_han_akat: Char = '\u{e31}'
const silencer: Char = '\u{e4c}'

// Returns false if Thai spelling shows that one syllable spans the gap between these two.
pub fn may_divide(before: [Char], after: [Char]) -> Bool {
  needs_more = match before {
    [.., last] if is_leading_vowel(last) or last == mai_han_akat => true
    [.., vowel, tone] => vowel == mai_han_akat and is_mark(tone)
    else => false
  }

  // A silenced consonant ends its word.
  continues = match after {
    [first, ..] if needs_letter_before(first) => true
    [_, second, ..] if second == silencer => true
    [_, vowel, third, ..] => is_mark(vowel) and third == silencer
    else => false
  }

  not needs_more and not continues
}

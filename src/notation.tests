// Tests write a split by hand as | and a join by hand as +.
import ./passage { Passage }

pub fn marked(notation: Str) -> Text { notation.replace("|", "\u{200b}").replace("+", "\u{2060}") }

pub fn unmarked(text: Str) -> Text { text.replace("\u{200b}", "|").replace("\u{2060}", "+") }

pub fn passage_of(notation: Str) -> Passage { Passage.from_draft(marked(notation)) }

pub fn notation_of(source: Passage) -> Text { unmarked(source.draft()) }

// One replacement of text. The splits and joins modules each work out their decisions from it.
import ./passage { Passage }

// All that's been deleted at one place, and all that's been put there, by one key or by several.
// The only decisions in `inserted` are those that came with it.
pub data Edit { from: Size, removed: Passage, inserted: Passage }

pub fn Edit.end(self) -> Size { @from + @inserted.size() }

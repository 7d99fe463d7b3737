# Thai Word Boundary Editor
A terminal editor that finds the words in unspaced Thai text as you type. It shades stretches that have a rival reading, and learns hotel and place names when you join or split at the caret. Word movement, selection and wrapping follow those decisions, and the export has an invisible break mark (U+200B) between words. Names from your list, and numbers with their units, stay on one line, on the screen and in an HTML page for your site.

    stet build
    cp sample/hotel.txt sample/words.txt tmp/
    tmp/main tmp/hotel.txt --words tmp/words.txt --export tmp/export.txt --page tmp/page.html

You can leave out `--page`. You need a UTF-8 terminal with a Thai font. The sample starts with a hotel's name in three pieces:

    โรงแรม·บ้าน·ทะเล·ดาว·ตั้ง·อยู่·ริม·หาด·กะรน

Press Ctrl-Right twice, Ctrl-J, Ctrl-Right and Ctrl-J. Now บ้านทะเลดาว is one word, here and in the next paragraph. Ctrl-S saves the draft and adds the name to the list, Ctrl-E writes the export and the page, and Ctrl-Q quits.

## The screen and the keys
`·` is a boundary that the editor found, and `|` is your own split. What you've joined is bold, a name from your list is magenta, and a word that isn't in your list is underlined. In a shaded stretch, the status line shows the rival reading. To choose a reading, split where it does.

| Key | What it does |
|-|-|
| Ctrl-J or F2 | Joins the two words at the caret, and learns the name |
| Ctrl-K or F3 | Splits at the caret, and learns an unknown name on either side |
| Ctrl-N or F4 | Makes the selection, or the word at the caret, one name, and learns it. It may have spaces, and needs no Thai |
| Ctrl-R | Removes the `\|` at the caret, or else your decisions in the selection or the word |
| Ctrl-D | Drops the name that's selected or at the caret from your list, or else the word |
| Tab, Shift-Tab | Goes to the next or previous rival reading or unknown word |
| Ctrl-Left, Ctrl-Right | Moves by words. Shift with any move selects |
| Home, End | Goes to the ends of the paragraph, or with Ctrl, of the text |
| Ctrl-W, Ctrl-A | Selects the word, or everything |
| Ctrl-X, Ctrl-C, Ctrl-V | Cuts, copies and pastes within the editor. The terminal's own paste works too |
| Ctrl-Z, Ctrl-Y | Undoes and redoes, including what a correction learned |
| Ctrl-T | Hides or shows the dividers |
| Ctrl-S, Ctrl-E, Ctrl-Q | Saves the draft and the list, exports, and quits |
| Ctrl-G or F1 | Shows the help |

## Names
To keep อนันตรา ริเวอร์ไซด์ together, select it and press Ctrl-N. It's then found wherever the text spells it, from the start of a word to the end of one, unless your split divides one of its parts. Any run of spaces matches its space, but a line break doesn't.
- With the caret in a found name, the status line gives all of it. Shading and its message come first.
- A row doesn't wrap inside a name, unless that's wider than the screen. Names that overlap count as one long name, there and on the page.
- Each part counts as a listed word, and a space still ends a word for moves, Ctrl-W and editing. Ctrl-D refuses a word that's only listed as part of a name, and says which name.
- A word that an earlier version learned is a plain word. Press Ctrl-N in it to make it a name.

Of the ways to read a run, the editor takes the one with the fewest unknown letters, then the fewest words, then the most letters in names, and then the longest words first. So with the name ดินแดง, พักที่ดินแดง is read as พัก·ที่·ดินแดง even if ที่ดิน and แดง are listed, and the stretch is shaded.

**The editor can't know what you meant, so a reading with fewer words still beats a name.** With the name น้ำทะเล, สระว่ายน้ำทะเล is read as สระว่ายน้ำ·ทะเล. To keep the name there, select it and press Ctrl-N.

## Numbers and ๆ
A number stays on one line with its unit, as in 4,500 บาท, and a ๆ with its word, as in สวย ๆ. You don't have to mark them.
- A *piece* is the text from one space or break mark to the next, as the export has them. Two pieces with only spaces between them are a *pair* if the first ends in a digit and the second starts with a Thai letter, or if the second starts with ๆ. So 20% ทุก and 5 km aren't pairs, and a line break is never inside one.
- A row doesn't wrap inside a pair, unless that's wider than the screen. Pairs that share a piece, as in 2 วัน ๆ, count as one long pair.
- A pair and a name that overlap share a row. If there's no room for both, the name stays whole.
- Pairs only affect the rows and the page. They have no color, and the list learns nothing from them.

## Editing a joined name
A letter here is a letter with its marks. Deleting, cutting, typing and pasting all follow the same rules, and none of them teaches the list anything.
- After a deletion, the two letters that meet are joined only if they were in the same name.
- What you put inside a name becomes part of it, unless it has a space or a line break. Then the name is in two parts, unless you take the spaces straight back with Backspace.
- Letters that you delete and type again at once keep their joins, to each other and to the rest of the name.
- You can type as many spaces and line breaks as you've just deleted, and get the splits and joins that pasting the same text gives. One more ends the edit, and goes after a split that's at the caret.
- A single new letter in place of part of one name is a mend, and stays joined to the rest, also when you go on with a space, a line break or closing punctuation.

**The editor can't know where a name stops once you've replaced its start or end.** So anything longer than one letter gets no join there, and the list divides it, even if it happens to start or end with the letter that you deleted. Press Ctrl-J to make it part of the name. To keep a mend and go straight on with more letters, move the caret first.

## Editing at a split
Punctuation that you type or paste at a split stays with its word: ๆ, ฯ, ฯลฯ, a period and closing punctuation go before the split, and opening brackets and quotes go after it. So does เ, แ, โ, ใ or ไ at the end of what you type or paste. To break beside any of them anyway, press Ctrl-K there. A split at either edge of the text that you replace is kept.

**The editor can't know which way a straight quote faces.** So it opens after a space or at the start of a paragraph, and otherwise closes. To open a quote straight after a word, use a curly one.

**The editor can't know whether a new word is the old one mended.** So a split inside replaced text comes back only if what you put back, at either end of the new text, includes the two letters after the split, or is all that you deleted. ตากลม in place of ตอ|กลม keeps the split, and ตากแดด in place of ตา|กลม doesn't. Press Ctrl-K if you want it again.

## The files
They are all UTF-8 text, and have to be different files.
- **The draft** is your text, with U+200B for each of your splits and U+2060 for each join.
- **The word list** has a word on each line. A line that starts with # is a comment, and so is anything after a tab. If the comment after the tab is just `name`, the line holds a name, and that's how your corrections are saved. The sample has about 300 words, so use a full dictionary for real work.
- **The export** is your text with U+200B between words, and no other change.
- **The page** has each paragraph that isn't empty in `<p lang="th">`, and `<wbr>` for the export's marks. Each found name, each pair and each word that you've joined is in `<span style="white-space:nowrap">`, with no `<wbr>` inside. Those that overlap share one span. `&`, `<` and `>` are escaped. If the page or the export can't be written, the other still is.

If the terminal closes or SIGTERM comes while there's unsaved work, your new names are saved, and the draft goes to `rescued-draft-N.txt` in the working folder. Keys that the screen hadn't shown yet may be dropped. The rescue needs a working folder that can be written.

## What's proved, and what's tested
The proofs hold for any text and any word list. They don't rule out a crash, so only the tests guard against that. A *plain* letter is Thai or printable ASCII. Where other letters start and end comes from Unicode's tables, and is only tested.

**Proved about reading the text:**
- No word boundary, screen cell or exported break mark comes between a letter and a vowel or tone mark above or below it. Which characters those are is only tested, against Unicode's tables.
- Between two plain letters that aren't spaces, your split is always a word break and your join never is. That holds in the export and in the screen's wrapping.
- The words cover the text, and end at its boundaries and nowhere else. A move by words never stops at such a join, and the word at the caret never has such a split inside it. It's only tested that a move skips no word, and that the word at the caret is found at all.
- A row starts inside a word only if that word fills the row above and is too wide for it. How wide a letter and a row are, and that every letter is drawn, is only tested.
- The export has a mark at each word break and nowhere else, and removing the marks gives back exactly the editor's text.

**Proved about names and the page.** That the names which are found are just those that the text spells is only tested.
- A found name runs from the start of a word to the end of one, and has no split between two plain letters that aren't spaces.
- A name that fits in a row is *held*: its letters are marked to stay together. Names that overlap are held if they fit together. A row only ends inside held text if that starts the row and is too wide for it. That the right letters are marked, so that the name really is in one row, is only tested.
- On the page, each found name is inside one span, with no other tag in that span.
- Taking the tags out of the page and undoing the three escapes gives back exactly the editor's text. How each tag is spelled, where the paragraphs' tags and `<wbr>` go, and which other words get a span, are only tested.

**Proved about pairs.** Which characters are spaces and Thai letters is only tested.
- The pairs that are found are just those that the rule above gives, and none has a line break in it, or a break mark inside a piece.
- On the page, each pair is inside one span, with no other tag in that span.
- A pair that fits in a row is held as a name is, unless a held name runs past one of its ends. Pairs that share a piece count as one here. Holding a pair never ties together more text than fits in a row. That the pair really is in one row, and what happens where it overlaps a name, are only tested.

**Proved about every command but undo and redo:**
- Typing and pasting put exactly that text in place of the selection. Backspace and Delete take the selection, or else a stretch beside the caret with no more than one plain letter. A move or a correction never changes the text. Which command a key gives, what Ctrl-X and Ctrl-C copy, and a paste's line endings are only tested.
- After an edit the caret is just past the new text and any marks that belong to it, so typed characters keep their order.
- The caret and the selection's ends are never brought between a letter and its mark.
- An edit leaves the splits and joins outside it between the same letters.

**Proved about the functions that edit and correct.** That each command calls the right one is only tested. A mend and the space or punctuation after it count as two edits here, and what counts as a mend is only tested. So is what becomes of splits and joins when you type more spaces than you deleted.
- An edit keeps a split that's at one of its edges, and makes none where the old and the new text had none.
- A split at an edge stays on its own side of the new text, and so both stay if there's one at each edge. That's only tested in three cases: the split follows a space or starts the text; a vowel, a tone, punctuation or a letter that isn't plain is typed beside it; or the new text starts with all that was deleted.
- An edit leaves no split just before closing punctuation in its new text, or just after opening punctuation or เ, แ, โ, ใ or ไ there, unless it came with that text. That's only tested if the new text starts or ends as the deleted text did. Which characters open and close, and that ฯลฯ moves whole, are only tested.
- In plain text, an edit never joins a neighbor that wasn't joined to the old letters. It puts the letters on either side in one name only if they were in one, unless pasted text brings joins of its own. Text with no space that's put inside a name gets a join at every gap that has no split.
- Plain text that's deleted and put back in one edit gets its splits and joins back, unless the pasted text has a join where there was a split, or the reverse. A key that goes on typing the deleted text, even a space or a line break, never ends that edit, unless a stray mark follows it. When else an edit ends is only tested.
- Ctrl-K sets a split at the caret, and changes no other split or join.
- Between plain letters, Ctrl-J with nothing selected sets a join at the caret, and removes no other split.
- Ctrl-N on a selection leaves out the spaces at its ends, and ends a word at each end of the rest. It joins the plain letters of each part, and leaves no split or join beside the spaces inside. That it adds no break beside punctuation is only tested.

**Proved about saving:**
- A draft's file reads back with the same text, splits and joins.
- A save writes exactly that file's contents, and the draft only counts as saved once the write has succeeded. Whatever Ctrl-E writes is exactly the export or the page. It's only tested that Ctrl-S and Ctrl-E do write, to the right files, and that the editor opens what it saved.
- Ctrl-Q and "Save" in its dialog only quit once the draft and the list count as saved. Keeping track of the list's changes, and which button does what, are only tested.

**Only tested:**
- Which reading is chosen, which of its words are unknown and which stretches are shaded, against models that try every way to cut a short run.
- That the screen, which reads a paragraph at a time, divides the text where the export does, on random texts.
- Undo and redo, Ctrl-R, and scrolling, by examples and on random sessions.
- Ctrl-J on a selection, Ctrl-N with nothing selected, and when either key is refused.
- Mends, new words at an end of a name, and the splits and joins of text that's only partly typed again, by examples and on random drafts.
- That text with no more spaces than were deleted gets the same splits and joins typed as pasted, and that one more space moves no split, by examples and on random drafts.
- That spaces which are taken straight back change no split or join, by examples and on random sessions.
- That ฯลฯ is read as ฯ is, on random texts and lists.
- Which names are found, against a model that tries every stretch of words. Their color, their message and Ctrl-D, by examples.
- The spans and rows of texts in which pairs and names overlap, against a model that cuts the export into pieces. That pairs have no color or message, by an example.
- Learning names and what a save does to the list's file, by examples and on random sessions.
- A save with a failing disk or a power cut, in a simulation. The dialogs, two editors that share a list, a page or an export that can't be written, and the rescue, by examples.
- The rescue in the built program, with thousands of keys waiting, and with a terminal that isn't reading.
- The built program on a 5 MB draft with a list of 2 MB, where a key takes about 25 ms and the export and page about a second. A paragraph is read again at each key, so a single one of 20,000 words takes half a second.

**Checked as it runs:** that undo and redo only add a word or a name that the list lacks, and only remove one that it has.

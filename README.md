# Thai Word Boundary Editor
Thai is written without spaces between words, so a hotel's description often wraps in the middle of its name. This terminal editor finds the words as you type, lets you correct them, and learns hotel and place names from your corrections. It exports the text with an invisible break mark between words, and can also write it as HTML in which names and prices stay on one line.

## Try it
You need a UTF-8 terminal with a Thai font. Run these from the top of the project:

    stet build
    cp sample/hotel.txt sample/words.txt tmp/
    tmp/main tmp/hotel.txt --words tmp/words.txt --export tmp/export.txt --page tmp/page.html

The sample starts with a hotel's name in three pieces:

    โรงแรม·บ้าน·ทะเล·ดาว·ตั้ง·อยู่·ริม·หาด·กะรน

Press Ctrl-Right twice, Ctrl-J, Ctrl-Right and Ctrl-J. Now บ้านทะเลดาว is one word, here and in the next paragraph. Ctrl-S saves the draft and adds the name to the list, Ctrl-E writes the export and the page, and Ctrl-Q quits.

## The screen and the keys
`·` is a boundary that the editor found, and `|` is your own split. What you've joined is bold, a name from your list is magenta, and a word that isn't in your list is underlined. A shaded stretch has a rival reading, which the status line shows. To choose a reading, split where it does.

| Key | What it does |
|-|-|
| Ctrl-J or F2 | Joins the two words at the caret, or the selection, and learns the name |
| Ctrl-K or F3 | Splits at the caret, and learns an unknown name on either side |
| Ctrl-N or F4 | Makes the selection, or the word at the caret, one name, and learns it. It may have spaces, and needs no Thai |
| Ctrl-R | Removes the `\|` at the caret, or else your splits and joins in the selection or the word |
| Ctrl-D | Drops the name that's selected or at the caret from your list, or else the word |
| Tab, Shift-Tab | Goes to the next or previous rival reading or unknown word |
| Ctrl-Left, Ctrl-Right | Moves by words. Shift with any move selects |
| Home, End | Goes to the ends of the paragraph, or with Ctrl, of the text |
| Ctrl-W, Ctrl-A | Selects the word, or everything |
| Ctrl-X, Ctrl-C, Ctrl-V | Cuts, copies and pastes within the editor. The terminal's own paste works too |
| Ctrl-Z, Ctrl-Y | Undoes and redoes, including what a correction learned |
| Ctrl-T | Hides or shows the dividers |
| Ctrl-S, Ctrl-E, Ctrl-Q | Saves the draft and the list, exports, and quits |
| Ctrl-G or F1 | Shows the help |

Your splits and joins outrank the list, and stay put as you edit around them. A name from your list stays on one line wherever the text spells it. So does a *pair*, which is a number with its unit, as in 4,500 บาท, or a word with its ๆ, as in สวย ๆ. You don't have to mark pairs. [NOTES.md](NOTES.md) has the exact rules.

## The files
They are all UTF-8 text, and have to be different files.
- **The draft** is your text, with U+200B for each of your splits and U+2060 for each join.
- **The word list** has a word on each line. A line that starts with # is a comment, and so is anything after a tab. A name's line ends with a tab and `name`. The sample has about 300 words, so use a full dictionary for real work.
- **The export** is your text with U+200B between words, and no other change.
- **The page** is only written if you give `--page`. It has each paragraph that isn't empty in `<p lang="th">`, with `&`, `<` and `>` escaped and `<wbr>` between words. Each name, pair and joined word is in `<span style="white-space:nowrap">`.

If the terminal closes or SIGTERM comes, the editor rescues your unsaved work. It saves the list, and writes a changed draft to `rescued-draft-N.txt` in the working folder.

## Limits
**Finding words**
- A reading with fewer words beats a name. With the name น้ำทะเล, สระว่ายน้ำทะเล is still read as สระว่ายน้ำ·ทะเล. To keep the name there, select it and press Ctrl-N.
- A new name that's made of listed words may have no shading or underline, so Tab doesn't visit it. Look for such names yourself.
- A web address or a hashtag with Thai in it gets break marks, unless you select it and press Ctrl-J.
- 4,500++ บาท, 20% ทุก and 5 km aren't pairs. Press Ctrl-N on one to keep it together. A pair takes only the first word of a unit, so join a longer unit with Ctrl-J.
- A word, a name or a pair that's wider than the screen still wraps. If a name and a pair overlap and don't fit together, only the name stays whole.

**Editing**
- If you replace the start or the end of a joined name with more than one new letter, the editor can't know where the name stops, so the new text isn't joined to it. Press Ctrl-J to join it. To keep a one-letter mend and go on typing, move the caret first.
- A split inside text that you replace only comes back if you put back the two letters after it, or all that you deleted. Press Ctrl-K if you want it again.
- A straight quote that you type at a split is taken to close, unless it follows a space or starts a paragraph. To open a quote straight after a word, use a curly one.
- Deleting the space between a Ctrl-N name and a comma leaves a break before the comma. Press Ctrl-R there.
- A paragraph is read again at each key, so in one of 20,000 words a key takes half a second. In a 5 MB draft of short paragraphs it takes about 25 ms.

**Your list**
- The list keeps what a mistaken correction learned after Ctrl-R, so take the mistake back with Ctrl-Z. It also keeps a name's typo after you mend it in the text, so press Ctrl-D in the name first, and Ctrl-N afterward.
- A second Ctrl-N straight after a name with a space learns its last part in place of the whole. Ctrl-Z brings the whole name back.
- A name that's removed from the list's file while the editor is open can't be taught again until you reopen the editor.
- A word that an earlier version learned is a plain word. Press Ctrl-N in it to make it a name.

**The rescue**
- It also saves what Ctrl-D dropped, so undo a mistaken Ctrl-D straight away.
- It needs a working folder that can be written, and may lose keys that the screen hadn't shown yet.

## What's proved, and what's only tested
These are proved for any text and any word list, though the proofs don't rule out a crash:
- No word boundary, wrapped row or break mark parts a letter from a vowel or tone mark above or below it.
- Between two Thai or printable ASCII characters that aren't spaces or such marks, your split is always a word break and your join never is.
- Removing the export's break marks gives back exactly the editor's text. So does taking the tags out of the page and undoing its escapes.
- On the page, each name that the editor has found, and each pair, is inside one span with no other tag in it.
- Typing and pasting put exactly that text in place of the selection, and leave the splits and joins outside the edit between the same letters. A move or a correction never changes the text.
- A draft's file reads back with the same text, splits and joins, and the draft only counts as saved once that's been written.

Count the rest as only tested, by examples, random sessions, slow models and a simulated failing disk. That includes which characters are marks, which reading is chosen and shaded, which names are found, and that a name or a pair stays in one row. It also includes what each key does, a paste's line endings, the splits and joins at an edit, undo, learning, opening the files, saving the list, the rescue and the speed. Parts of those are proved too, and `stet prove --list-claims` lists them all.

To run every check, use `stet prove --thorough` and then `stet test --thorough --scripts`.

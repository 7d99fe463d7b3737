# Notes

## Rules that must always hold
1. A vowel or tone mark above or below a letter is never parted from it: not by a word boundary, a wrapped row, the caret or a break mark.
2. The word list never overrules my splits and joins, and they stay where I put them when I edit the text around them.
3. Taking the break marks out of the export gives back exactly what I typed. So does taking the tags out of the page and undoing the three escapes.
4. The reading that's chosen is always the best by this order: fewest unknown letters, fewest words, most letters in names, longest words first.
5. A row only wraps between words, unless one word is wider than the screen.
6. A found name stays on one line, and so does a number with its unit or a ๆ with its word. On the page it's inside one span, with no `<wbr>`, and on the screen it's in one row wherever there's room.
7. A name that I've corrected is found the next time, unless a reading with fewer words beats it, and saving it loses nothing else in my list.
8. An edit never joins two letters that were already in my text, unless they were in the same joined name. What's left of that name stays whole, and so does whatever I put inside it with no space or split.
9. Text that I delete and type again at once, spaces and all, gets back all of its splits and joins. Spaces that I type and take straight back change none.
10. Punctuation that I add at a split stays with its word.
11. My work isn't lost unless I say so. If the terminal closes, all the work that the screen has shown me is rescued, however far behind the editor is.

## Other rules

### Finding words
- In rule 4, unknown letters are Thai letters outside listed words, and a mark counts as a letter. Each part of a name counts as a listed word and as letters in names, even where the rest of the name is missing.
- A word is unknown if it has a Thai letter in it and isn't listed. Unknown letters in a row are one word, but one that doesn't start with Thai, such as a joined 7ทะเล, only takes in the unknown Thai after it.
- A joined word with a letter or a digit in it is a word for every key, even if it starts with a sign. ๆ, ฯ and ฯลฯ aren't letters there.
- A rival reading has no more unknown letters and at most one more word, and has a listed word across one of the chosen boundaries. So a compound isn't shaded just because its parts are words, and a stretch where a name has won still is.
- The editor only adds a break beside Thai, and not before ๆ, ฯ or closing punctuation, after an opening bracket, or beside a period, a straight quote or a no-break space.
- ฯลฯ is one sign, like ฯ, whatever the list has, unless I split it.
- A tab is a space, but a no-break space isn't. A space ends a word for moves, Ctrl-W and editing, even in a found name.
- A split or a join beside a space, or just before a mark, has no effect. Deleting that space or mark brings a split into effect, but never a join.
- U+200B and U+2060 are never text. Typed, pasted or loaded, they're a split and a join, so the export has no U+2060. A join with no letter after it joins the letter that's typed next.

### Names and pairs
- A name is found from the start of a word to the end of one, unless my split divides one of its parts. Any run of spaces matches its space, but a line break doesn't.
- The caret is in a found name if it's between two of its characters, or if the word at the caret is part of it. The status line then gives the whole name. Of several, it and Ctrl-D take the one that starts first, and then the longest. Shading and its message come before a name's color and message.
- A piece is the text from one space or break mark to the next, as the export has them. Two pieces with only spaces between them, and no line break, are a pair if the second starts with ๆ, or if the first ends in a digit (0 to 9, or ๐ to ๙) and the second starts with a Thai consonant, vowel or mark. A pair only affects the rows and the page.
- Names that overlap count as one long name, and pairs that share a piece as one long pair. Those that only touch don't. One that's wider than the screen wraps like other text, even inside a shorter one that would fit alone. A word that's too wide is cut between clusters.
- A pair shares a row with the names that it overlaps, not counting one that's too wide to be kept whole. If they don't fit together, the pair wraps like other text. If a name has room for only one of the pairs at its ends, the first is kept. Punctuation beside a name goes to another row if only the name fits.
- On the page, names, pairs and joined words that overlap share one span, and a join that has no effect gives none. Spaces are as typed, a paragraph of only spaces isn't empty, and a CR with no LF after it is text.

### Corrections
- Only corrections teach the list, and whatever is learned is saved as a name. Ctrl-N learns one even if it's a listed word. Ctrl-J and Ctrl-K only learn a word with Thai in it that isn't listed, even as part of a name, and a split doesn't learn a lone letter. Splitting a listed word only overrules it in that place.
- A name that's corrected again where it was learned, before any typing, leaves the list, unless it's been made in another place since. So the steps toward a long name aren't kept. Ctrl-J inside one of its parts doesn't count as correcting it.
- Ctrl-J refuses a selection that has a space, and Ctrl-N one that has a line break or only spaces.
- Ctrl-N leaves out the spaces at a selection's ends, with any stray mark on one at its start. It joins each part by itself, leaves no split or join beside the spaces inside, and gives the list the name with single spaces. If the name starts with #, it says that the list can't hold it.
- Ctrl-N puts a split at each end of the name. Beside punctuation where the editor adds no break, it only does so if a listed word would otherwise take in that punctuation.
- If the split at the caret is beside a space or at an end of the text, Ctrl-R removes it along with the splits and joins in and around the word at the caret.
- A word's line and a name's line are added and dropped separately. Ctrl-D takes a selection that spells a name, with any spaces around it, as that name. It refuses a word that's only listed as part of a name, and says which name.

### Edits
A letter here is a letter with its marks. Deleting, cutting, typing and pasting follow the same rules.
- Backspace takes off one mark at a time, and Delete takes a whole letter.
- Undo takes back one correction, one paste, or the typing up to a space or a move. So a space and the Backspace after it are separate steps.
- For splits and joins, one edit is all the deleting, cutting and typing at one place. It ends at a move, a correction, an undo, the end of a paste, one typed space more than were deleted, or closing punctuation after a mend. Delete starts a new one if something has been typed.
- Spaces and line breaks are counted together for that, and CR LF is one. Up to that count, typed text gets the splits and joins that pasting it gives.
- The space that's one more moves no split, and goes after one that's at the caret. For joins it's part of the new text, so it can take them away. A space that's pasted, or typed with nothing deleted, goes where any other text would.
- Spaces that would end an edit, typed or pasted by themselves, don't if Backspace takes them straight back. Any other command in between ends it, even a save, and a mend that has changed a letter stays ended. A selection that they replaced counts as deleted.
- A split or a join is removed when the letters on both sides of it are deleted in one edit and not put back. Those that come with pasted text stand, and such a join keeps a replaced split from coming back. Otherwise, if a split and a join land on one gap, the split wins.

### Joins in an edit
- Apart from a mend and letters that are typed again, text with a space or a line break gets no join, even before the space. Inside a joined name, it leaves that in two parts.
- Letters that are typed again at either end of the new text keep their joins, but just one letter in common is chance. So in place of ดาว, ดอย gets no join, and ดารา keeps ดา in the name. A first letter alone does count before a mend, or if it's all that was deleted.
- A mend has no more than one new letter, in place of one letter or of part of one name, and it stays joined to the rest. It may have letters that are typed again around it, or only change a letter's marks. A letter that's put in with nothing deleted isn't a mend.
- A space, a line break or closing punctuation after a mend is put in as if the caret had moved first. But punctuation that was in the deleted text can still be typed again as part of the mend, and a join that's pasted there stands.

### Splits in an edit
- A split at either edge of replaced text is kept. For one inside it to come back, the letters that are put back have to be at an end of the new text. The two ends count together toward all that was deleted, so ก|ล replaced by กมล is ก|มล.
- Text that's put in at a split goes after it, apart from a vowel or tone for the letter before, or letters that replace ones just deleted before it. If the split follows a space or starts the text, it stays with the letter after it.
- Either way, closing punctuation at the start of the new text goes before the split. Opening brackets and quotes, and the vowels เ, แ, โ, ใ and ไ, at its end go after it. A split that Ctrl-K, a deletion, pasted text or a draft puts beside one of those stands, also when that is deleted and typed again.
- Closing punctuation is ๆ, ฯ, ฯลฯ, a period, …, `, ; : ! ? / %`, a closing bracket or quote, a dash, or a symbol such as ® or an emoji. So -20% typed at a split leaves the split after the dash.

### Files
- A draft or a list that doesn't exist starts empty, and one that isn't UTF-8 is refused. If one file has two jobs through a link to a missing file, that's only noticed once the file exists.
- A draft's byte order mark is dropped, so text that itself starts with U+FEFF is saved with one before it. If a draft has any CR LF, new line breaks are CR LF.
- A line of the list only holds a name if its comment is just `name`, with any blanks around that.
- A save only adds and removes lines of the list, so it keeps another program's changes there. A dropped word that an undo brings back goes at the end, without its comment, and a name that's saved and then undone loses its line even if another editor added it too.
- Saving asks before it overwrites another program's changes to the draft. Exporting replaces its files without asking.
- If the page or the export can't be written, the other still is. If the page turns out to be the same file as another once the editor is open, only the page is refused.
- After a signal, the editor drops the keys that are waiting, but takes as long as it needs to rescue the work. So it finishes the key in hand, and if the terminal isn't reading, it waits until that reads or closes.

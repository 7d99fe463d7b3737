# Notes

## Rules that must always hold
1. A vowel or tone mark above or below a letter is never parted from it: not by a word boundary, a wrapped row, the caret or a break mark.
2. Where I split or joined by hand, the word list never overrules me.
3. My splits and joins stay where I put them when I edit the text around them.
4. Taking the break marks out of the export gives back exactly what I typed.
5. A row only wraps between words, unless one word is wider than the screen.
6. A name that I've corrected is found the next time, and saving it loses nothing else in my list.
7. My work isn't lost unless I say so.
8. An edit never joins two letters that were already in my text, unless they were in the same joined name.
9. What's left of a joined name after an edit stays whole, and so does whatever I put inside it with no space or split.
10. Punctuation that I add at a split stays with its word.
11. Spaces that I type and take straight back change none of my splits and joins.
12. A found name stays on one line: on the page it's inside one span, with no `<wbr>`, and on the screen it's in one row if it fits.
13. Taking the tags out of the page and undoing the three escapes gives back exactly what I typed.
14. A number stays on one line with its unit, and a ๆ with its word, wherever there's room for that.
15. If the terminal closes, all the work that the screen has shown me is rescued, however far behind the editor is.
16. The reading that's chosen is always the best by the stated order: fewest unknown letters, fewest words, most letters in names, longest words first.
17. Text that I delete and type again at once, spaces and all, gets back all of its splits and joins.

## Other rules
- U+200B (zero width space) is never text: typed, pasted or loaded, it's a split by hand. Its opposite, U+2060 (word joiner), is a join by hand.
- The export adds only U+200B. It has no U+2060, not even one that was typed or pasted.
- A space always ends a word for moves, Ctrl-W and editing, even in a found name.
- A line of the list holds a name if its comment is just `name`, with any blanks around that. Each part of a name counts as a listed word. A word's line and a name's line are added and dropped separately.
- The list can't hold a name that starts with #, since such a line is a comment. Ctrl-N joins the name's parts, and says that it wasn't added.
- A name is found wherever the text spells it, from the start of a word to the end of one, unless my split divides one of its parts. Any run of spaces matches any other. A tab is a space, but a line break and a no-break space aren't.
- For wrapping and for the page, names that overlap count as one long name, and names that only touch don't. One that's wider than the screen wraps like other text, even inside a shorter name that would fit alone. Punctuation beside a name goes to another row if only the name fits.
- A piece is the text from one space or break mark to the next, as the export has them. Two pieces with only spaces between them are a pair if the first ends in a digit (0 to 9, or ๐ to ๙) and the second starts with a Thai letter, or if the second starts with ๆ. Pairs that share a piece count as one long pair.
- A pair's spaces are those that a name may have, so a line break is never inside one. Any Thai consonant, vowel or mark counts as a letter there, but ฯ, ฿ and the Thai digits don't.
- A row doesn't wrap inside a pair, unless it's wider than the screen, by itself or with the names that it overlaps. A name that's too wide to be kept whole doesn't count toward that.
- If a pair overlaps a name, and each fits in a row but together they don't, the name stays whole and the pair wraps like other text. If a name has a pair at each end and there's only room for one, the first is kept.
- A long pair that's wider than the screen wraps like other text, even between a number and its unit that would fit alone.
- On the page, each pair is in a span, with its spaces as typed. It shares that span with any name or joined word that it overlaps.
- Pairs have no color and no message, and the list learns nothing from them.
- The caret is in a found name if it's between two of its characters, or if the word at the caret is part of it. Of several, the status line and Ctrl-D take the one that starts first, and then the longest. Shading and its message come before a name's color and message.
- Ctrl-D drops just the name's line if the caret is in a found name, or if the selection spells a name, with any spaces around it. Otherwise it drops the word's line, and refuses a word that's only listed as part of a name.
- In rule 16, unknown letters are Thai letters outside listed words, and a mark counts as a letter. Those in a row are one word. Each part of a name counts as letters in names, even where the rest of the name is missing. A reading with fewer words still beats a name, which is the limit of rule 6.
- Whatever a word starts with, it's unknown if it has a Thai letter in it and isn't listed. It takes in the unknown Thai that follows it, but one that doesn't start with Thai, such as a joined 7ทะเล, stays apart from an unknown word before it.
- A joined word with a letter or a digit in it is a word for every key, even if it starts with a sign and isn't listed. ๆ, ฯ and ฯลฯ aren't letters there.
- A rival reading has no more unknown letters and at most one more word, and has a listed word across one of the chosen boundaries. A compound isn't shaded just because its parts are words. A stretch where a name has won is shaded like any other.
- The editor only adds a break beside Thai, and not before ๆ, ฯ or closing punctuation, after an opening bracket, or beside a period, a straight quote or a no-break space.
- ฯลฯ is one sign, like ฯ, whatever the list has. A split by hand inside it stands.
- Ctrl-N leaves out the spaces at a selection's ends, with any stray mark on one at its start. It refuses a selection that has a line break or only spaces. Each part is joined by itself, no decision is left beside the spaces inside, and the list gets the name with single spaces.
- Ctrl-J refuses a selection that has a space.
- Ctrl-N puts a split at each end of the name, but not beside punctuation where the editor adds no break. It does there too if a listed word would otherwise take in that punctuation.
- If the split at the caret is beside a space or at an end of the text, Ctrl-R removes it along with the decisions in and around the word at the caret.
- A decision beside a space, or just before a mark, has no effect. Deleting that space or mark brings a split into effect, but never a join.
- A word that's wider than the screen is cut between clusters.
- Backspace takes off one mark at a time. Delete takes a letter with its marks.
- A decision is removed when the letters on both sides of it are deleted in one go, unless they're typed or pasted again at once. A split inside replaced text comes back only if what's put back, at either end of the new text, includes the two letters after it, or is all that was deleted. The two ends count together for that, so ก|ล replaced by กมล is ก|มล. A split at either edge is always kept.
- For splits and joins, one edit is all the deleting, cutting and typing at one place, up to a move, a correction, an undo, one typed space more than were deleted, the end of a paste, or closing punctuation after a mend. Delete starts a new edit if something has been typed. A letter is a letter with its marks.
- Spaces and line breaks are counted together for that, and CR LF is one. Up to that count, typed text gets the splits and joins that pasting it gives.
- If something was deleted, the space that's one more moves no split, and goes after one that's at the caret. For joins it still counts as part of the new text, so it can take them away. If nothing was deleted, or the space is pasted, it isn't one more, and goes where any other text would.
- For joins, one letter in common with the deleted text, at either end, is chance, so ดอย in place of ดาว gets no join. Two or more are typed again, so ดารา there keeps ดา in the name. A first letter alone does count before a mend, or if it's all that was deleted.
- A letter that's only put in, with nothing deleted, isn't a mend. So if a space follows it at once it gets no join, like any text with a space.
- A mend has no more than one new letter, in place of one letter or of part of one name. It may have letters that are typed again around it, or only change a letter's marks. Longer text with a space gets no join, even before the space.
- A space, a line break or closing punctuation after a mend is put in as if the caret had moved first. But punctuation that was in the deleted text can still be typed again as part of the mend, and a join that's pasted there stands.
- Spaces and line breaks that would end an edit, typed or pasted by themselves, don't if Backspace takes them straight back. Any other command in between does, even a save, and a mend that has changed a letter stays ended. If they replaced a selection, it counts as deleted. For undo, the spaces and their Backspace are still separate steps.
- Text that's typed or pasted at a split goes after it, apart from a vowel or tone for the letter before, or letters that replace ones just deleted or cut before it. If the split follows a space or starts the text, it stays with the letter after it.
- Either way, closing punctuation at the start of the new text goes before the split, and opening brackets and quotes, and the vowels เ, แ, โ, ใ and ไ, at its end go after it. A split that Ctrl-K, a deletion, pasted text or a draft puts beside punctuation or such a vowel stands, also when that is deleted and typed again.
- Closing punctuation is ๆ, ฯ, ฯลฯ, a period, …, `, ; : ! ? / %`, a closing bracket or quote, a dash, or a symbol such as ® or an emoji. So -20% typed at a split leaves the split after the dash.
- Splits and joins that come with pasted text stand, and such a join keeps a split in the replaced text from coming back.
- If an edit brings a split and a join to the same gap, the split wins, even inside a name.
- A join with no letter after it, such as a U+2060 that's just been typed, joins the letter that's typed next.
- Whatever is learned is saved as a name. Ctrl-N learns one even if it has no Thai or is a listed word. Ctrl-J and Ctrl-K only learn a word with Thai in it that isn't listed, even as part of a name, and a split doesn't learn a lone letter. Splitting a listed word only overrules it in that place.
- A name that's corrected again where it was learned, before any typing, leaves the list, unless it's been made in another place since. So the steps toward a long name aren't kept. Ctrl-J inside one of its parts doesn't count as correcting it.
- Undo takes back one correction, one paste, or the typing up to a space or a move.
- A draft or a list that doesn't exist starts empty. One that isn't UTF-8 is refused, and so is one file that's named for two jobs. If that's through a link to a missing file, it's only noticed once the file exists.
- A draft's byte order mark is dropped, so text that itself starts with U+FEFF is saved with one before it. If a draft has any CR LF, new line breaks are CR LF.
- A save only adds and removes words in the list. So a dropped word that's brought back by an undo goes at the end, without its comment, and a name that's saved and then undone loses its line even if another editor added it too.
- Saving asks before it overwrites another program's changes to the draft, and keeps such changes to the list. Exporting replaces its files without asking.
- On the page, a paragraph of only spaces isn't empty, and a CR with no LF after it is text. A join that has no effect gives no span.
- If the page or the export can't be written, the other still is. If the page turns out to be the same file as another once the editor is open, only the page is refused.
- After a signal, the editor drops the keys that are waiting, but takes as long as it needs to rescue the work. So it finishes the key in hand, and if the terminal isn't reading, it waits until that reads or closes.

# Notes

## Open questions
- **What if the typed text already has break marks?** Removing the exported marks would remove those too. So U+200B (zero width space) is never text: typed, pasted or loaded, it's a split by hand. Its opposite, U+2060 (word joiner), is a join by hand.
- **Should the export also forbid breaks inside a name?** A browser with its own Thai dictionary may still wrap there. The brief only asks for break marks, so the export adds U+200B and nothing else.

## Rules that must always hold
1. A vowel or tone mark above or below a letter is never parted from it: not by a word boundary, a wrapped row, the caret or a break mark.
2. Where I split or joined by hand, the word list never overrules me.
3. My splits and joins stay where I put them when I edit the text around them.
4. Taking the break marks out of the export gives back exactly what I typed.
5. A row only wraps between words, unless one word is wider than the screen.
6. A name that I've corrected is found the next time, and saving it loses nothing else in my list.
7. My work isn't lost unless I say so.

# Reviews

## 2027-01-09, at 2704be7
One bug was found, and it loses no text. Each case below was seen in the built program, with the sample list.

### Bug: a joined word that starts with a sign, and isn't in the list, isn't treated as a word
**Input.** Open the draft `ดู #โรงแรมป่าตอง ทุกวัน`. Select `#โรงแรมป่าตอง` (Right twice, then Ctrl-Shift-Right three times) and press Ctrl-N. The editor joins it, and says that the list can't hold it, as NOTES.md says it should.

**The right answer.** The hashtag is now one word. SPEC.md says that word movement follows her joins, and README.md that selection does too. So moves by words stop at it, Ctrl-W selects it, and Ctrl-R in it removes the joins.

**What the program did.**
- From the start of the text, Ctrl-Right twice ends after ทุก, and Ctrl-Left twice from there ends before ดู. Both jump over the whole hashtag, though moves stopped at its words before it was joined.
- With the caret inside it, Ctrl-W selects nothing, and Ctrl-R and Ctrl-N say "There's no word at the caret."
- Tab says "There are no rival readings or unknown words", though the word is Thai that isn't in the list.

Other signs do the same once the word isn't listed. Press Ctrl-N on `@Ease` and then Ctrl-D, or press Ctrl-N on `@ทะเลดาว` and then change its last letter to ง. Tab also passes over an unlisted, joined `7ทะเลดาว`, though Ctrl-W works there. The export and the page are right in each case.

### For the owner to decide
These follow NOTES.md as it's written, but could hurt.
- **A learned name can lose to a listed word that overlaps it,** although rule 6 says that it's found the next time. Join `พักดี`, and `พบกันที่พักดี` is still read as `พบ|กัน|ที่พัก|ดี`, so the page has a `<wbr>` inside the name and no span. That one is shaded. With the name `น้ำทะเล`, `สระว่ายน้ำทะเล` is read as `สระว่ายน้ำ|ทะเล` with no shading. Should a name outrank plain words?
- **Pressing Ctrl-N twice unlearns a name that has a space.** On `อนันตรา ริเวอร์ไซด์`, the second press takes just the word at the caret. It adds ริเวอร์ไซด์ and removes the whole name, so the page can break at the space again. The status line says so, and Ctrl-Z is the way back.
- **Ctrl-R on a mistaken split keeps what the split learned.** Ctrl-K at `ห้อ|งพัก` and then Ctrl-R leaves ห้อ in the list as a name, and the next save writes it.
- **A number can be parted from its unit though those two would fit in a row.** These are the open questions in NOTES.md. In 8 columns, `พัก 2 วัน ๆ ละ` wraps after the 2. In 13 columns, with the name `Hotel 81`, `Hotel 81 ห้อง` wraps after 81.

### What was tried, and found right
- 3,000 random sessions of 120 keys, with stray marks, emoji, other scripts, pasted control characters and mixed line endings. None panicked. The export and the page gave back the text, no break mark came before a vowel or tone mark, each pair was in one span, and undoing everything restored the draft and the list.
- 2,500 random texts with pairs and names, at 9 to 32 columns, against a separate model. Every letter was drawn, and each pair was in one row if it fit along with the names that it overlaps.
- Prices, dates, web addresses and hashtags, and lists with a byte order mark, CR LF, comments or stray blanks.
- Files reached through links, a draft that's cut short inside a letter or replaced while it's open, a missing folder, and two editors that save at once.
- A closed terminal and four signals with unsaved work, keys sent in one burst, keys and pastes during a dialog, and screens from 1 by 1 up.
- A paste of 2 million characters, and cutting, pasting over and undoing all of a draft with 3,000 paragraphs. None took over two seconds.

# Reviews
The four bugs below have since been fixed.

## 2027-01-09, at 2704be7
One bug was found, and it loses no text. Each case below was seen in the built program, with the sample list.

### Bug: a joined word that starts with a sign, and isn't in the list, isn't treated as a word
**Input.** Open the draft `ดู #โรงแรมป่าตอง ทุกวัน`. Select `#โรงแรมป่าตอง` (Right twice, then Ctrl-Shift-Right three times) and press Ctrl-N. The editor joins it, and says that the list can't hold it, as NOTES.md says it should.

**The right answer.** The hashtag is now one word. SPEC.md says that word movement follows her joins, and README.md that selection does too. So moves by words stop at it, Ctrl-W selects it, and Ctrl-R in it removes the joins.

**What the program did.**
- From the start of the text, Ctrl-Right twice ends after ทุก, and Ctrl-Left twice from there ends before ดู. Both jump over the whole hashtag, though moves stopped at its words before it was joined.
- With the caret inside it, Ctrl-W selects nothing, and Ctrl-R and Ctrl-N say "There's no word at the caret."
- Tab says "There are no rival readings or unknown words", though the word is Thai that isn't in the list.

Other signs do the same once the word isn't listed. Press Ctrl-N on `@Ease` and then Ctrl-D, or press Ctrl-N on `@ทะเลดาว` and then change its last letter to ง. Tab also passes over an unlisted, joined `7ทะเลดาว`, though Ctrl-W works there. The export and the page are right in each case.

### For the owner to decide
These follow NOTES.md as it's written, but could hurt.
- **A learned name can lose to a listed word that overlaps it,** although rule 6 says that it's found the next time. Join `พักดี`, and `พบกันที่พักดี` is still read as `พบ|กัน|ที่พัก|ดี`, so the page has a `<wbr>` inside the name and no span. That one is shaded. With the name `น้ำทะเล`, `สระว่ายน้ำทะเล` is read as `สระว่ายน้ำ|ทะเล` with no shading. Should a name outrank plain words?
- **Pressing Ctrl-N twice unlearns a name that has a space.** On `อนันตรา ริเวอร์ไซด์`, the second press takes just the word at the caret. It adds ริเวอร์ไซด์ and removes the whole name, so the page can break at the space again. The status line says so, and Ctrl-Z is the way back.
- **Ctrl-R on a mistaken split keeps what the split learned.** Ctrl-K at `ห้อ|งพัก` and then Ctrl-R leaves ห้อ in the list as a name, and the next save writes it.
- **A number can be parted from its unit though those two would fit in a row.** These are the open questions in NOTES.md. In 8 columns, `พัก 2 วัน ๆ ละ` wraps after the 2. In 13 columns, with the name `Hotel 81`, `Hotel 81 ห้อง` wraps after 81.

### What was tried, and found right
- 3,000 random sessions of 120 keys, with stray marks, emoji, other scripts, pasted control characters and mixed line endings. None panicked. The export and the page gave back the text, no break mark came before a vowel or tone mark, each pair was in one span, and undoing everything restored the draft and the list.
- 2,500 random texts with pairs and names, at 9 to 32 columns, against a separate model. Every letter was drawn, and each pair was in one row if it fit along with the names that it overlaps.
- Prices, dates, web addresses and hashtags, and lists with a byte order mark, CR LF, comments or stray blanks.
- Files reached through links, a draft that's cut short inside a letter or replaced while it's open, a missing folder, and two editors that save at once.
- A closed terminal and four signals with unsaved work, keys sent in one burst, keys and pastes during a dialog, and screens from 1 by 1 up.
- A paste of 2 million characters, and cutting, pasting over and undoing all of a draft with 3,000 paragraphs. None took over two seconds.

## 2027-01-09, a second review, at 337405d
Three more bugs were found. The first loses work, but only in a very large draft. Each case below was seen in the built program, with the sample list unless it names another. The code hasn't changed since the review above, so its bug is still open too.

### Bug 1: nothing is rescued if the terminal closes while the editor is behind on keys
**Input.** Open the paragraph of 20,000 words from test/large.py, with that script's list. Type ฮฮฮ, select it and press Ctrl-N, and don't save. Hold Down for three seconds (30 keys a second), and close the terminal a second later, while the editor is still catching up.

To see it with the sample files, make a draft of 200 copies of sample/hotel.txt, with spaces for its line breaks, and open it in tmux. Make the same changes, run `tmux send -N 600 Right`, and close that tmux a second later.

**The right answer.** The draft goes to `rescued-draft-1.txt`, and the name to the list. README.md promises that, and so does rule 7. Both do happen if no key is held.

**What the program did.** It ran on for five seconds, and then ended with no rescued draft, and with the draft and the list unchanged. So all the work since the last save was lost, and not just the keys that were waiting. With SIGTERM it's the same, and it prints only "stopped: the grace period after a signal ran out".

It takes more than about five seconds' worth of waiting keys. A 5 MB draft of short paragraphs with no doubts got there too, with Tab held for ten seconds. The editor looks stuck at such times, which is when she's likeliest to close it.

### Bug 2: Ctrl-K doesn't learn a joined name that starts with a Latin letter, so mending a wrong join loses the name
**Input.** Open a draft with the two paragraphs `Theทะเลดาวตั้งอยู่` and `แขกของTheทะเลดาว`. Press Ctrl-Right and Ctrl-J twice over, and save. The list now has Theทะเลดาว, and both paragraphs find it. Press Ctrl-Right and Ctrl-J once more, which takes in ตั้ง by mistake, and then Ctrl-K to part it again. Save and export.

**The right answer.** Theทะเลดาว is back in the list. README.md says that Ctrl-K learns an unknown name on either side, and this one has Thai in it and isn't listed, as NOTES.md asks. Rule 6 says that it's found the next time. With บ้าน in place of The, the same keys do that.

**What the program did.** The status line said only "Split. Removed Theทะเลดาวตั้ง from your list." The save left the list with no name at all, and the second paragraph of the page became `แขก|ของ|The|ทะเล|ดาว`, with no span. With the caret in the joined name, the status line is blank, and doesn't say that it isn't listed. This may be related to the bug above, where Tab passes over `7ทะเลดาว`.

### Bug 3: beside an unknown word, the reading that's chosen may not have the fewest words
**Input.** Open `โรงแรมบนถนนราชดำริมองเห็นสวน`, and export.

**The right answer.** `โรงแรม|บน|ถนน|ราชดำริ|มอง|เห็น|สวน`. NOTES.md says that the likeliest reading leaves the fewest letters outside listed words and then has the fewest words, and that unknown letters in a row are one word. `ราชดำริ|มอง` and `ราชดำ|ริม|อง` each leave seven unknown, and the first has two words to the other's three. It has the longer first word too.

**What the program did.** It exported `โรงแรม|บน|ถนน|ราชดำ|ริม|อง|เห็น|สวน`, with a break inside the street's name and another inside มอง. The stretch is shaded, and the right reading is given as its rival. This is rare: see the count below.

### For the owner to decide
- **A name that's left the list's file can't be taught again until the editor is reopened.** Open the editor with the name บ้านทะเลดาว listed, and remove its line from the file, as a second editor's Ctrl-D would. Ctrl-N on the name says "Marked as one name.", and Ctrl-S says "Saved.", but the list still lacks it.
- **The rescue also saves what Ctrl-D dropped.** Press Ctrl-D on ห้องพัก and hang up without saving, and its line is gone from the list, with no message. README.md says only that new names are saved.
- **Deleting a space after a Ctrl-N name puts a break before punctuation.** In `พักที่ศรีพันวา , ภูเก็ต`, press Ctrl-N on ศรีพันวา and delete the stray space. The page has `{ศรีพันวา}|,`, so a line can start with the comma. NOTES.md allows it, but she never saw that split until the space went.
- **A web address with Thai in it gets break marks,** as in `https://hotel.example/|ห้องพัก|ริม|ทะเล`. They can't be seen, and an address that's copied from the export is no longer the one that she typed.

### What was tried, and found right
- 350,000 runs of listed words and real place names, against a separate model of the likeliest reading. Four differed, all with ราชดำริมอง (bug 3).
- 4,000 random sessions of 150 keys, with saves, undo and redo among them, and with flags, joined emoji, other scripts' clusters and control characters. The screen's library survives a panic and only reports it, so the output was searched for one, and had none. Reopening the saved draft and list always gave the same export and page. In the half that was checked for it, undoing everything restored the list's lines.
- Names with periods, digits, apostrophes, ฯ and no-break spaces, found again beside brackets, quotes, ๆ and other scripts.
- A real terminal (tmux): the widths of ำ, emoji and Chinese, the function keys, and the help on a small screen.
- Options in other orders, odd and very long file names, file modes, a folder or a full disk as the export, and a size limit that fails the page and the list.
- The rescue when the terminal has stopped reading, and drafts of one cluster with 50,000 marks, 50,000 spaces inside a pair, 20,000 pairs in a paragraph and 500,000 empty lines.

The page wasn't opened in a browser, and a file that can't be written for lack of permission wasn't tried.

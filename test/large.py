#!/usr/bin/env python3
"""Edits large drafts with a large word list in the built program, and checks the files it writes."""
import random, re, time

from terminal import BREAK, JOIN, LEAVES_SCREEN, Editor
from terminal import END, LEFT, SELECT_ALL, SELECT_TO_START, TEXT_END, UP
from terminal import DROP, EXPORT, NAME, QUIT, SAVE, UNDO

rng = random.Random(1)


def syllable():
    return rng.choice("กขคงจชดตทนบปพมยรลวสห") + rng.choice(["า", "ี", "ู่", "ัน", "้อง", "ำ"])


words = sorted({"".join(syllable() for _ in range(rng.randint(1, 4))) for _ in range(120_000)})
names = [f"Hotel{number} {rng.choice(words)}" for number in range(5_000)]
word_list = "".join(f"{word}\n" for word in words) + "".join(f"{name}\tname\n" for name in names)
SPAN = '<span style="white-space:nowrap">'


def paragraph(word_count):
    def word():
        if rng.random() < 0.02:
            return rng.choice(names) + " "
        if rng.random() < 0.02:
            return f" ฿{rng.randint(1, 9999):,} {rng.choice(words)}" + rng.choice([" ", " ๆ "])
        return rng.choice(words) + (" " if rng.random() < 0.1 else "")

    return "".join(word() for _ in range(word_count))


def edit(title, text):
    def press(what, keys, expected):
        started = time.monotonic()
        editor.press(keys, expected)
        print(f"{title}: {what} took {time.monotonic() - started:.3f} s")

    with Editor(text, word_list, ["--page", "page.html"]) as editor:
        press("opening", "", "quit")
        press("a key", "ฮ", "ฮ")
        press("a new line", "ฬ\r", "ฬ")
        press("a correction", UP + NAME, "Added ฮฬ")
        press("going to the end", TEXT_END + " ฆ", "ฆ")
        press("a name at the end", JOIN + "ฌ", "ฌ")
        press("a key inside that name", LEFT + "ฐ", "ฐ")
        press("replacing everything", SELECT_ALL + "ฒ", "ฒ")
        press("a key after that", "ฎ", "ฎ")
        press("a space and a key in that edit", " ฑ", "ฑ")
        press("undoing it", UNDO * 2, "ฐ")
        press("exporting", EXPORT, "Exported")
        press("saving", SAVE, "Saved.")
        press("naming the last paragraph", END + SELECT_TO_START + NAME, "Marked")
        press("dropping that name", DROP, "Removed")
        press("undoing both and quitting", UNDO * 2 + QUIT, LEAVES_SCREEN)
        assert editor.child.wait(60) == 0

    typed, exported = f"ฮฬ\n{text} ฆฐฌ", editor.read("out.txt")
    assert exported.replace(BREAK, "") == typed
    assert exported.count(BREAK) > len(text) // 20
    assert not any(BREAK + mark in exported for mark in "\u0e31\u0e33\u0e35\u0e39\u0e48\u0e49")
    assert editor.read("draft.txt") == f"{BREAK}ฮ{JOIN}ฬ{BREAK}\n{text} ฆ{JOIN}ฐ{JOIN}ฌ"
    assert editor.read("words.txt") == word_list + "ฮฬ\tname\n"

    page = editor.read("page.html")
    assert re.sub("<[^>]*>", "", page.replace("<wbr>", BREAK)) == exported
    assert len(re.findall(SPAN + "Hotel[0-9]+ [^<]+</span>", page)) == text.count("Hotel")
    assert len(re.findall(SPAN + "฿[0-9,]+ [^<]+</span>", page)) == text.count("฿")
    assert " ๆ" not in re.sub(SPAN + "[^<]+</span>", "", page)


edit("5,000 paragraphs", "\n".join(paragraph(40) for _ in range(5_000)))
edit("one paragraph of 20,000 words", paragraph(20_000))

#!/usr/bin/env python3
"""Edits large drafts with a large word list in the built program, and checks the files it writes."""
import fcntl, os, pty, random, re, select, struct, subprocess, termios, time

BREAK, JOIN = "\u200b", "\u2060"
rng = random.Random(1)


def syllable():
    return rng.choice("กขคงจชดตทนบปพมยรลวสห") + rng.choice(["า", "ี", "ู่", "ัน", "้อง", "ำ"])


words = sorted({"".join(syllable() for _ in range(rng.randint(1, 4))) for _ in range(120_000)})
names = [f"Hotel{number} {rng.choice(words)}" for number in range(5_000)]
word_list = "".join(f"{word}\n" for word in words) + "".join(f"{name}\tname\n" for name in names)
SPAN = '<span style="white-space:nowrap">'


def paragraph(word_count):
    def word():
        if rng.random() < 0.02:
            return rng.choice(names) + " "
        if rng.random() < 0.02:
            return f" ฿{rng.randint(1, 9999):,} {rng.choice(words)}" + rng.choice([" ", " ๆ "])
        return rng.choice(words) + (" " if rng.random() < 0.1 else "")

    return "".join(word() for _ in range(word_count))


def read(path):
    with open(path, encoding="utf-8") as file:
        return file.read()


def edit(title, text):
    for path, contents in [("draft.txt", text), ("words.txt", word_list)]:
        with open(path, "w", encoding="utf-8") as file:
            file.write(contents)

    terminal, child_end = pty.openpty()
    fcntl.ioctl(terminal, termios.TIOCSWINSZ, struct.pack("HHHH", 24, 80, 0, 0))
    command = [os.environ["PROGRAM"], "draft.txt", "--words", "words.txt", "--export", "out.txt"]
    command += ["--page", "page.html"]
    child = subprocess.Popen(command, stdin=child_end, stdout=child_end, start_new_session=True)

    def press(what, keys, expected):
        started, output = time.monotonic(), b""
        os.write(terminal, keys.encode())
        while expected.encode() not in output:
            assert select.select([terminal], [], [], 60)[0], f"{what}: it didn't show {expected}"
            output += os.read(terminal, 65536)
        print(f"{title}: {what} took {time.monotonic() - started:.3f} s")

    try:
        press("opening", "", "quit")
        press("a key", "ฮ", "ฮ")
        press("a new line", "ฬ\r", "ฬ")
        press("a correction", "\x1b[A\x0e", "Added ฮฬ")
        press("going to the end", "\x1b[1;5F ฆ", "ฆ")
        press("a name at the end", "\u2060ฌ", "ฌ")
        press("a key inside that name", "\x1b[Dฐ", "ฐ")
        press("replacing everything", "\x01ฒ", "ฒ")
        press("a key after that", "ฎ", "ฎ")
        press("a space and a key in that edit", " ฑ", "ฑ")
        press("undoing it", "\x1a\x1a", "ฐ")
        press("exporting", "\x05", "Exported")
        press("saving", "\x13", "Saved.")
        press("naming the last paragraph", "\x1b[F\x1b[1;2H\x0e", "Marked")
        press("dropping that name", "\x04", "Removed")
        press("undoing both and quitting", "\x1a\x1a\x11", "\x1b[?1049l")
        assert child.wait(60) == 0
    finally:
        child.kill()

    typed, exported = f"ฮฬ\n{text} ฆฐฌ", read("out.txt")
    assert exported.replace(BREAK, "") == typed
    assert exported.count(BREAK) > len(text) // 20
    assert not any(BREAK + mark in exported for mark in "\u0e31\u0e33\u0e35\u0e39\u0e48\u0e49")
    assert read("draft.txt") == f"{BREAK}ฮ{JOIN}ฬ{BREAK}\n{text} ฆ{JOIN}ฐ{JOIN}ฌ"
    assert read("words.txt") == word_list + "ฮฬ\tname\n"

    page = read("page.html")
    assert re.sub("<[^>]*>", "", page.replace("<wbr>", BREAK)) == exported
    assert len(re.findall(SPAN + "Hotel[0-9]+ [^<]+</span>", page)) == text.count("Hotel")
    assert len(re.findall(SPAN + "฿[0-9,]+ [^<]+</span>", page)) == text.count("฿")
    assert " ๆ" not in re.sub(SPAN + "[^<]+</span>", "", page)


edit("5,000 paragraphs", "\n".join(paragraph(40) for _ in range(5_000)))
edit("one paragraph of 20,000 words", paragraph(20_000))

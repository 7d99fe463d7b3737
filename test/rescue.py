#!/usr/bin/env python3
"""Stops the built program while it's behind on keys, and checks what it rescues.

Computing takes no time in a simulation, so only the built program can fall behind.
"""
import os, re, termios, time
from contextlib import contextmanager
from pathlib import Path

from terminal import BREAK, DOWN, EXPORT, JOIN, LEFT, NAME, RIGHT, SELECT_RIGHT, Editor

SAMPLE = Path(__file__).resolve().parent.parent / "sample"
TEXT = (SAMPLE / "hotel.txt").read_text("utf-8").replace("\n", " ") * 200
WORDS = (SAMPLE / "words.txt").read_text("utf-8")
NEW_NAME = BREAK + JOIN.join("ฮฮฮ") + BREAK


@contextmanager
def unsaved_name(gets_hangup=True):
    """An editor with a new name that's been shown but not saved."""
    with Editor(TEXT, WORDS, gets_hangup=gets_hangup) as editor:
        editor.press("", "quit")
        editor.press("ฮฮฮ" + LEFT * 3 + SELECT_RIGHT * 3 + NAME, "Added")
        yield editor


def rescued(editor):
    """Waits for the program to end, checks the draft and the list, and returns the copy."""
    editor.child.wait(10)
    assert editor.read("draft.txt") == TEXT
    assert editor.read("words.txt") == WORDS + "ฮฮฮ\tname\n", "the name is lost"
    return editor.read("rescued-draft-1.txt")


# Whatever keys are waiting, and however it's stopped, it promptly rescues all that it has shown.
for stop, gets_hangup in [(Editor.close, True), (Editor.close, False), (Editor.terminate, True)]:
    for keys in [RIGHT * 3000, DOWN * 3000, "\t" * 3000, EXPORT * 3000]:
        with unsaved_name(gets_hangup) as editor:
            editor.flood(keys)
            stop(editor)
            assert rescued(editor) == NEW_NAME + TEXT

    with unsaved_name(gets_hangup) as editor:
        editor.press("ก" * 5, "ก" * 5)
        shown = max(map(len, re.findall("ก+", editor.flood("ก" * 595)) + ["ก" * 5]))
        stop(editor)
        copy = rescued(editor)
        typed = len(copy) - len(NEW_NAME + TEXT)
        assert shown <= typed <= 600 and copy == NEW_NAME + "ก" * typed + TEXT

# Nor is the work lost if it can't stop promptly. Here it's stuck on a frame that isn't being read.
with unsaved_name() as editor:
    termios.tcflow(os.open(editor.device, os.O_RDWR | os.O_NOCTTY), termios.TCOOFF)
    editor.flood(RIGHT)
    editor.terminate()
    time.sleep(8)
    editor.close()
    assert rescued(editor) == NEW_NAME + TEXT

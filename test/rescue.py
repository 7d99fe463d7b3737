#!/usr/bin/env python3
"""Stops the built program while it's behind on keys, and checks what it rescues.

Computing takes no time in a simulation, so only the built program can fall behind.
"""
import fcntl, os, pty, re, select, signal, struct, subprocess, tempfile, termios, time
from pathlib import Path

SAMPLE = Path(__file__).resolve().parent.parent / "sample"
TEXT = (SAMPLE / "hotel.txt").read_text("utf-8").replace("\n", " ") * 200
WORDS = (SAMPLE / "words.txt").read_text("utf-8")
NAME = "\u200bฮ\u2060ฮ\u2060ฮ\u200b"
RIGHT, DOWN, LEFT, SELECT_RIGHT = "\x1b[C", "\x1b[B", "\x1b[D", "\x1b[1;2C"


class Editor:
    """The program on a terminal of its own, with a new name that's been shown but not saved."""

    def __init__(self, gets_hangup=True):
        self.folder = Path(tempfile.mkdtemp(dir="."))
        (self.folder / "draft.txt").write_text(TEXT, "utf-8")
        (self.folder / "words.txt").write_text(WORDS, "utf-8")
        self.terminal, child_end = pty.openpty()
        fcntl.ioctl(self.terminal, termios.TIOCSWINSZ, struct.pack("HHHH", 24, 80, 0, 0))
        self.child = subprocess.Popen(
            [os.environ["PROGRAM"], "draft.txt", "--words", "words.txt", "--export", "out.txt"],
            cwd=self.folder,
            stdin=child_end,
            stdout=child_end,
            start_new_session=True,
            preexec_fn=(lambda: fcntl.ioctl(0, termios.TIOCSCTTY, 0)) if gets_hangup else None,
        )
        self.device = os.ttyname(child_end)
        os.close(child_end)
        os.set_blocking(self.terminal, False)
        self.press("", "quit")
        self.press("ฮฮฮ" + LEFT * 3 + SELECT_RIGHT * 3 + "\x0e", "Added")

    def press(self, keys, expected):
        os.write(self.terminal, keys.encode())
        output = b""
        while expected.encode() not in output:
            assert select.select([self.terminal], [], [], 60)[0], f"it didn't show {expected}"
            output += os.read(self.terminal, 65536)

    def flood(self, keys):
        """Sends as many of the keys as the terminal takes, and returns a second's output."""
        os.write(self.terminal, keys.encode())
        output, deadline = b"", time.monotonic() + 1
        while time.monotonic() < deadline:
            if select.select([self.terminal], [], [], 0.05)[0]:
                output += os.read(self.terminal, 65536)
        return output.decode(errors="replace")

    def close(self):
        os.close(self.terminal)

    def terminate(self):
        self.child.send_signal(signal.SIGTERM)

    def rescued(self):
        """Waits for the program to end, checks the draft and the list, and returns the copy."""
        try:
            self.child.wait(10)
        finally:
            self.child.kill()

        assert (self.folder / "draft.txt").read_text("utf-8") == TEXT
        assert (self.folder / "words.txt").read_text("utf-8") == WORDS + "ฮฮฮ\tname\n", "the name is lost"
        return (self.folder / "rescued-draft-1.txt").read_text("utf-8")


# Whatever keys are waiting, and however it's stopped, it promptly rescues all that it has shown.
for stop, gets_hangup in [(Editor.close, True), (Editor.close, False), (Editor.terminate, True)]:
    for keys in [RIGHT * 3000, DOWN * 3000, "\t" * 3000, "\x05" * 3000]:
        editor = Editor(gets_hangup)
        editor.flood(keys)
        stop(editor)
        assert editor.rescued() == NAME + TEXT

    editor = Editor(gets_hangup)
    editor.press("ก" * 5, "ก" * 5)
    shown = max(map(len, re.findall("ก+", editor.flood("ก" * 595)) + ["ก" * 5]))
    stop(editor)
    rescued = editor.rescued()
    typed = len(rescued) - len(NAME + TEXT)
    assert shown <= typed <= 600 and rescued == NAME + "ก" * typed + TEXT

# Nor is the work lost if it can't stop promptly. Here it's stuck on a frame that isn't being read.
editor = Editor()
termios.tcflow(os.open(editor.device, os.O_RDWR | os.O_NOCTTY), termios.TCOOFF)
editor.flood(RIGHT)
editor.terminate()
time.sleep(8)
editor.close()
assert editor.rescued() == NAME + TEXT

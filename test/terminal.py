"""Runs the built program on a terminal of its own, for the scripts beside this file."""
import fcntl, os, pty, select, signal, struct, subprocess, tempfile, termios, time
from pathlib import Path

BREAK, JOIN = "\u200b", "\u2060"

# What a terminal sends for each key.
UP, DOWN, RIGHT, LEFT = "\x1b[A", "\x1b[B", "\x1b[C", "\x1b[D"
END, TEXT_END = "\x1b[F", "\x1b[1;5F"
SELECT_RIGHT, SELECT_TO_START, SELECT_ALL = "\x1b[1;2C", "\x1b[1;2H", "\x01"
NAME, DROP, UNDO = "\x0e", "\x04", "\x1a"
SAVE, EXPORT, QUIT = "\x13", "\x05", "\x11"

# What the program sends as it gives the terminal back.
LEAVES_SCREEN = "\x1b[?1049l"


class Editor:
    """The program, in a new folder that has this draft and list. `with` kills it at the end."""

    def __init__(self, draft, words, options=(), gets_hangup=True):
        self.folder = Path(tempfile.mkdtemp(dir="."))
        (self.folder / "draft.txt").write_text(draft, "utf-8")
        (self.folder / "words.txt").write_text(words, "utf-8")
        self.terminal, child_end = pty.openpty()
        fcntl.ioctl(self.terminal, termios.TIOCSWINSZ, struct.pack("HHHH", 24, 80, 0, 0))
        files = ["draft.txt", "--words", "words.txt", "--export", "out.txt"]
        self.child = subprocess.Popen(
            [os.environ["PROGRAM"], *files, *options],
            cwd=self.folder,
            stdin=child_end,
            stdout=child_end,
            start_new_session=True,
            preexec_fn=(lambda: fcntl.ioctl(0, termios.TIOCSCTTY, 0)) if gets_hangup else None,
        )
        self.device = os.ttyname(child_end)
        os.close(child_end)
        os.set_blocking(self.terminal, False)

    def __enter__(self):
        return self

    def __exit__(self, *_):
        self.child.kill()

    def press(self, keys, expected):
        """Sends the keys, and waits for the program to write the expected text."""
        os.write(self.terminal, keys.encode())
        output = b""
        while expected.encode() not in output:
            assert select.select([self.terminal], [], [], 60)[0], f"it didn't show {expected}"
            output += os.read(self.terminal, 65536)

    def flood(self, keys):
        """Sends as many of the keys as the terminal takes, and returns a second's output."""
        os.write(self.terminal, keys.encode())
        output, deadline = b"", time.monotonic() + 1
        while time.monotonic() < deadline:
            if select.select([self.terminal], [], [], 0.05)[0]:
                output += os.read(self.terminal, 65536)
        return output.decode(errors="replace")

    def close(self):
        os.close(self.terminal)

    def terminate(self):
        self.child.send_signal(signal.SIGTERM)

    def read(self, name):
        return (self.folder / name).read_text("utf-8")

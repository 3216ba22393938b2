# Lets a script play the built program at the Garden's site 42, on a pseudo-terminal.
import codecs, os, pty, re, select, subprocess, tempfile, termios, time

SEQUENCE = re.compile(r"\x1b\[([^A-Za-z]*)([A-Za-z])|([^\x1b])", re.S)
LEAVE_SCREEN = b"\x1b[?1049l"


class Game:
    """Its diary is a new one, unless it's given. Standard error is kept apart, unless it's shown."""

    def __init__(self, diary=None, shows_errors=False):
        self.diary = diary or os.path.join(tempfile.mkdtemp(dir="."), "diary")
        self.ours, self.theirs = pty.openpty()
        termios.tcsetwinsize(self.theirs, (24, 80))
        self.output, self.unplayed = b"", ""
        self.decoder = codecs.getincrementaldecoder("utf-8")()
        self.cells, self.row, self.column = {}, 0, 0
        # Opening it by name makes it the new session's controlling terminal, which Ctrl-Z needs.
        on_terminal = ["/bin/sh", "-c", 'exec "$@" <"$0"', os.ttyname(self.theirs)]
        self.process = subprocess.Popen(
            on_terminal + [os.environ["PROGRAM"], "--seed", "42", "--diary", self.diary],
            stdout=self.theirs,
            stderr=self.theirs if shows_errors else subprocess.PIPE,
            env={"TERM": "xterm", "COLORTERM": "truecolor"},
            start_new_session=True,
        )

    def __enter__(self):
        return self

    def __exit__(self, *_):
        self.process.kill()
        self.process.wait()

    def read(self, seconds):
        deadline = time.monotonic() + seconds
        while select.select([self.ours], [], [], max(deadline - time.monotonic(), 0))[0]:
            piece = os.read(self.ours, 65536)
            self.output += piece
            self.play(self.decoder.decode(piece))

    # This knows only the sequences that the game uses to place and erase text.
    def play(self, text):
        self.unplayed += text
        at = 0
        while match := SEQUENCE.match(self.unplayed, at):
            numbers, command, character = match.groups()
            at = match.end()
            if character:
                self.cells[self.row, self.column] = character
                self.column += 1
            elif command == "H":
                self.row, self.column = (int(n) - 1 for n in (numbers or "1;1").split(";"))
            elif command == "K":
                self.cells.update({(self.row, column): " " for column in range(self.column, 80)})
            elif command == "J":
                self.cells.clear()
        self.unplayed = self.unplayed[at:]

    def lines(self):
        return ["".join(self.cells.get((y, x), " ") for x in range(80)) for y in range(24)]

    def screen(self):
        return "\n".join(self.lines())

    def wait_until(self, test, what, reads=True, seconds=20):
        deadline = time.monotonic() + seconds
        while not test():
            assert time.monotonic() < deadline, (
                f"with {self.diary}, it didn't {what}, and showed\n{self.screen()}"
            )
            (self.read if reads else time.sleep)(0.01)

    def wait_for(self, text, seconds=20):
        self.wait_until(lambda: text in self.screen(), f"show {text}", seconds=seconds)

    def send(self, keys):
        os.write(self.ours, keys.encode())

    def dig(self, keys):
        """Begins a dig, and types at four keys a second. Each key has to make a move."""
        self.wait_for("Site 42")
        self.send("\r")
        self.wait_for("Moves: 0")
        for count, key in enumerate(keys, 1):
            self.send(key)
            self.read(0.25)
            self.wait_for(f"Moves: {count}")

    def get_caught(self):
        self.dig("wwwwww")
        self.send("f")
        self.wait_for("Caught!")
        self.send("p")
        self.wait_for("Paused.")

    def freeze(self):
        termios.tcflow(self.theirs, termios.TCOOFF)

    def thaw(self):
        termios.tcflow(self.theirs, termios.TCOON)

    def end(self, reads=True):
        """Waits for it to end, and returns its exit code and what it printed as errors."""
        self.wait_until(lambda: self.process.poll() is not None, "end", reads)
        self.read(0.1)
        return self.process.returncode, self.process.stderr and self.process.stderr.read().decode()


def saved_lines(diary):
    """Returns the diary page's lines, as another game shows them."""
    with Game(diary) as game:
        game.wait_for("Site 42")
        game.send("d")
        game.wait_for("escape back")
        return [" ".join(line.split()) for line in game.lines() if "penalty" in line]

#!/usr/bin/env python3
# Stops the built program while it has unsaved work, and looks for that work in recovered/. A
# simulated machine can't show this, since a computation takes no time there.
import fcntl, glob, json, os, pty, random, re, select, signal, struct, tempfile, termios, time

DOWN, RIGHT = "\x1b[B", "\x1b[C"


# One large section, so that resizing it is slow.
def show_of(marchers):
    rng = random.Random(1)

    def point():
        return {"x": rng.randint(-320, 320), "y": rng.randint(0, 336)}

    def shape():
        outline = {"kind": {"block": None}, "start": point(), "end": point()}
        return {"outline": outline, "parts": [{"section": "T", "count": marchers}]}

    sets = [{"counts": 16, "shapes": [shape()]} for _ in range(30)]
    return {"sections": [{"letter": "T", "name": "Trumpets", "size": marchers}], "sets": sets}


# The program, on a terminal of its own, just after the director has made set 2 take 17 counts.
class Session:
    def __init__(self, marchers):
        self.folder = tempfile.mkdtemp(dir=".")
        with open(f"{self.folder}/show.json", "w") as file:
            json.dump(show_of(marchers), file)

        program = os.path.abspath(os.environ["PROGRAM"])
        self.pid, self.terminal = pty.fork()
        if self.pid == 0:
            fcntl.ioctl(0, termios.TIOCSWINSZ, struct.pack("HHHH", 24, 80, 0, 0))
            os.chdir(self.folder)
            os.execve(program, [program], {**os.environ, "TERM": "xterm-256color"})

        self.wait_for("Set 1/30")
        self.press(">+\x0c")  # Ctrl-L has the whole screen sent again.
        self.wait_for("Set 2 takes 17 counts.")

    def press(self, keys):
        os.write(self.terminal, keys.encode())

    def read(self):
        if self.terminal is None:
            time.sleep(0.05)
        elif select.select([self.terminal], [], [], 0.05)[0]:
            try:
                return os.read(self.terminal, 1 << 16)
            except OSError:  # The program has ended.
                pass
        return b""

    def wait_for(self, text):
        seen, deadline = b"", time.monotonic() + 60
        while text.encode() not in re.sub(rb"\x1b\[[0-9;?]*[a-zA-Z]", b"", seen):
            assert time.monotonic() < deadline, f"it didn't show {text!r}"
            seen += self.read()

    # With no signal, it's the window that's closed.
    def stop(self, by):
        if by is None:
            os.close(self.terminal)
            self.terminal = None
        else:
            os.kill(self.pid, by)

    def has_kept_work(self):
        deadline = time.monotonic() + 60
        while os.waitpid(self.pid, os.WNOHANG)[0] == 0:
            if time.monotonic() > deadline:
                os.kill(self.pid, signal.SIGKILL)
                raise AssertionError("it didn't stop")
            self.read()

        kept = glob.glob(f"{self.folder}/recovered/**/*.json", recursive=True)
        if len(kept) != 1:
            return False
        with open(kept[0]) as file:
            return json.load(file)["sets"][1]["counts"] == 17


# The work is kept however the program is stopped, and whatever it's doing then. Keys that it hasn't
# got to don't hold it up, though there are minutes of them.
STOPS = [None, signal.SIGHUP, signal.SIGTERM, signal.SIGINT, signal.SIGKILL]
TO_SECTION = "B" + DOWN * 4
CASES = [
    ("idle", 8, "", STOPS),
    ("playing", 8, " ", STOPS),
    ("behind with a held key", 200, TO_SECTION + RIGHT * 300, STOPS),
    ("in one very long edit", 550, TO_SECTION + RIGHT, [None, signal.SIGKILL]),
]

losses = []
for activity, marchers, keys, stops in CASES:
    for by in stops:
        session = Session(marchers)
        session.press(keys)
        time.sleep(0.5)
        session.stop(by)
        if not session.has_kept_work():
            losses.append(f"{activity}, {by.name if by else 'window closed'}")

assert not losses, "the unsaved work was lost when " + "; ".join(losses)

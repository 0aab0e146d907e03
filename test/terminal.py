# Runs the built program, PROGRAM, on a pseudo-terminal of its own, for the scripts beside this one.
import fcntl, os, pty, re, select, signal, struct, termios, time

DOWN, RIGHT, END, ENTER = "\x1b[B", "\x1b[C", "\x1b[F", "\r"
REDRAW = "\x0c"  # Ctrl-L has the whole screen sent again.
CONTROL_SEQUENCE = re.compile(rb"\x1b\[[0-9;?]*[a-zA-Z]")


# Use it in a `with`, so that the program can't outlive a failure.
class Terminal:
    def __init__(self, *arguments, folder=".", rows=24, columns=80):
        program = os.path.abspath(os.environ["PROGRAM"])
        self.pid, self.descriptor = pty.fork()
        if self.pid == 0:
            fcntl.ioctl(0, termios.TIOCSWINSZ, struct.pack("HHHH", rows, columns, 0, 0))
            os.chdir(folder)
            os.execve(program, [program, *arguments], {**os.environ, "TERM": "xterm-256color"})

    def __enter__(self):
        return self

    def __exit__(self, *_):
        if self.pid is not None:
            self.signal(signal.SIGKILL)
            self.wait_for_exit()
        self.close_window()

    def type(self, keys):
        os.write(self.descriptor, keys.encode())

    # Types the keys, and returns how many seconds the screen then took to show the text.
    def press(self, keys, expected):
        began = time.monotonic()
        self.type(keys + REDRAW)
        self.wait_for(expected)
        return time.monotonic() - began

    def wait_for(self, text):
        seen, deadline = b"", time.monotonic() + 60
        while text.encode() not in CONTROL_SEQUENCE.sub(b"", seen):
            assert time.monotonic() < deadline, f"it didn't show {text!r}"
            seen += self.read()

    def read(self):
        if self.descriptor is None:
            time.sleep(0.05)
        elif select.select([self.descriptor], [], [], 0.05)[0]:
            try:
                return os.read(self.descriptor, 1 << 16)
            except OSError:  # The program has ended.
                pass
        return b""

    def signal(self, number):
        os.kill(self.pid, number)

    def close_window(self):
        if self.descriptor is not None:
            os.close(self.descriptor)
            self.descriptor = None

    # Returns the exit code. It goes on reading, since the program can't end while its output waits.
    def wait_for_exit(self, seconds=60):
        deadline = time.monotonic() + seconds
        while True:
            ended, status = os.waitpid(self.pid, os.WNOHANG)
            if ended:
                self.pid = None
                return os.waitstatus_to_exitcode(status)
            assert time.monotonic() < deadline, "it didn't stop"
            self.read()

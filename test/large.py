#!/usr/bin/env python3
# Plays a director's session on a pseudo-terminal, with a band of 300 and a show of 60 sets. The
# shapes are random, so there are far more troubles than a real show would have. Then it
# untangles a move in which all 300 meet at one point.
import fcntl, json, os, pty, random, re, select, struct, subprocess, termios, time

random.seed(1)
LETTERS = "ABCDEFGHIJ"


def point():
    return {"x": random.randint(-320, 320), "y": random.randint(0, 336)}


def shape(letter):
    outline = {"kind": random.choice(["line", {"block": None}]), "start": point(), "end": point()}
    return {"outline": outline, "parts": [{"section": letter, "count": 30}]}


def pinned_block(facing):
    start, end = ({"x": 80 * side, "y": 168 + 80 * side} for side in (-facing, facing))
    pins = [{"marcher": spot + 1, "spot": spot} for spot in range(30)]
    parts = [{"section": letter, "count": 30, "pins": pins} for letter in LETTERS]
    outline = {"kind": {"block": 20}, "start": start, "end": end}
    return {"counts": 64, "shapes": [{"outline": outline, "parts": parts}]}


def wait_for(text):
    seen, deadline = b"", time.monotonic() + 60
    while text.encode() not in re.sub(rb"\x1b\[[0-9;?]*[a-zA-Z]", b"", seen):
        assert time.monotonic() < deadline, f"it didn't show {text!r}"
        if select.select([terminal], [], [], 1)[0]:
            seen += os.read(terminal, 1 << 16)


def press(keys, expected):
    began = time.monotonic()
    os.write(terminal, keys.encode() + b"\x0c")  # Ctrl-L has the whole screen sent again.
    wait_for(expected)
    seconds = time.monotonic() - began
    print(f"{keys!r}: {seconds:.2f} s")
    return seconds


def start():
    return subprocess.Popen(
        [os.environ["PROGRAM"], "fall/big.json"],
        stdin=far_end, stdout=far_end, stderr=far_end,
        env={**os.environ, "TERM": "xterm-256color"},
    )


def load():
    with open("fall/big.json") as file:
        return json.load(file)


os.mkdir("fall")
with open("fall/big.json", "w") as file:
    sections = [{"letter": letter, "name": letter, "size": 30} for letter in LETTERS]
    sets = [{"counts": 16, "shapes": [shape(letter) for letter in LETTERS]} for _ in range(60)]
    json.dump({"sections": sections, "sets": sets}, file)

terminal, far_end = pty.openpty()
fcntl.ioctl(far_end, termios.TIOCSWINSZ, struct.pack("HHHH", 50, 200, 0, 0))
program = start()
try:
    wait_for("Set 1/60")
    press("w", "Saved.")
    before = load()

    press(">0c\rs", "Spread the whole band along the circle. Rematched sets 3-60")
    press("t", "Trouble ")
    press("w", "Saved.")
    changed = [n for n, (a, b) in enumerate(zip(before["sets"], load()["sets"])) if a != b]
    assert changed == [1], changed

    # The circle is shared, so one more marcher respaces everyone on it.
    press("B" + "\x1b[B" * 4 + "\x1b[C", "in every set. Rematched sets 2-60")
    press("u", "Undone: A: now 31, with their shapes respaced in every set. Rematched sets 2-60")
    press("Buuw", "Saved.")
    assert load() == before

    press(" ", "▶ Set 4/60")
    press(" E", "Wrote 300 sheets")
    with open("sheets/fall/big/J30.txt") as file:
        assert file.read().count("\nSet ") == 60

    press("n", "/61")
    time.sleep(5)
    program.kill()
    program.wait()
    assert load() == before

    program = start()
    wait_for("Restore unsaved work?")
    press("r", "Set 1/61")
    press("w", "Saved.")
    assert len(load()["sets"]) == 61 and os.listdir("recovered/fall/big") == []

    press(">>>X", "Cured ")
    press("Ch1\r", "Gave the whole band a wait of 1 in set 4")

    press("N2\r", "Added set 5, which goes back to set 2")
    press("\x1b[FN47\r", "Added set 63, which goes back to set 47")
    press("E", "Wrote 300 sheets")
    for name in os.listdir("sheets/fall/big"):
        with open(f"sheets/fall/big/{name}") as file:
            spots = dict(re.findall(r"\nSet (\d+):.*\n(.*\n.*)", file.read()))
        assert spots["5"] == spots["2"] and spots["63"] == spots["47"], name

    press("wq", "")
    while program.poll() is None and select.select([terminal], [], [], 1)[0]:
        os.read(terminal, 1 << 16)
    assert program.wait(30) == 0
    assert len(load()["sets"][3]["routes"]) == 300

    with open("fall/big.json", "w") as file:
        json.dump({"sections": sections, "sets": [pinned_block(1), pinned_block(-1)]}, file)

    program = start()
    wait_for("Set 1/2")
    assert press(">X", "Cured ") < 10
    press("u", "✕ 44850")
finally:
    program.kill()

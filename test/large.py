#!/usr/bin/env python3
# Plays a director's session on a pseudo-terminal, with a band of 300 and a show of 60 sets. The
# shapes are random, so there are far more troubles than a real show would have. Then it
# untangles a move in which all 300 meet at one point.
import json, os, random, re, signal, time
from terminal import DOWN, END, ENTER, RIGHT, Terminal

random.seed(1)
LETTERS = "ABCDEFGHIJ"


def point():
    return {"x": random.randint(-320, 320), "y": random.randint(0, 336)}


def shape(letter):
    outline = {"kind": random.choice(["line", {"block": None}]), "start": point(), "end": point()}
    return {"outline": outline, "parts": [{"section": letter, "count": 30}]}


def pinned_block(facing):
    start, end = ({"x": 80 * side, "y": 168 + 80 * side} for side in (-facing, facing))
    pins = [{"marcher": spot + 1, "spot": spot} for spot in range(30)]
    parts = [{"section": letter, "count": 30, "pins": pins} for letter in LETTERS]
    outline = {"kind": {"block": 20}, "start": start, "end": end}
    return {"counts": 64, "shapes": [{"outline": outline, "parts": parts}]}


def start():
    return Terminal("fall/big.json", rows=50, columns=200)


def press(keys, expected):
    seconds = program.press(keys, expected)
    print(f"{keys!r}: {seconds:.2f} s")
    return seconds


def load():
    with open("fall/big.json") as file:
        return json.load(file)


os.mkdir("fall")
with open("fall/big.json", "w") as file:
    sections = [{"letter": letter, "name": letter, "size": 30} for letter in LETTERS]
    sets = [{"counts": 16, "shapes": [shape(letter) for letter in LETTERS]} for _ in range(60)]
    json.dump({"sections": sections, "sets": sets}, file)

with start() as program:
    program.wait_for("Set 1/60")
    press("w", "Saved.")
    before = load()

    press(f">0c{ENTER}s", "Spread the whole band along the circle. Rematched sets 3-60")
    press("t", "Trouble ")
    press("w", "Saved.")
    changed = [n for n, (a, b) in enumerate(zip(before["sets"], load()["sets"])) if a != b]
    assert changed == [1], changed

    # The circle is shared, so one more marcher respaces everyone on it.
    press("B" + DOWN * 4 + RIGHT, "in every set. Rematched sets 2-60")
    press("u", "Undone: A: now 31, with their shapes respaced in every set. Rematched sets 2-60")
    press("Buuw", "Saved.")
    assert load() == before

    press(" ", "▶ Set 4/60")
    press(" E", "Wrote 300 sheets")
    with open("sheets/fall/big/J30.txt") as file:
        assert file.read().count("\nSet ") == 60

    press("n", "/61")
    time.sleep(5)
    program.signal(signal.SIGKILL)
    program.wait_for_exit()
    assert load() == before

with start() as program:
    program.wait_for("Restore unsaved work?")
    press("r", "Set 1/61")
    press("w", "Saved.")
    assert len(load()["sets"]) == 61 and os.listdir("recovered/fall/big") == []

    press(">>>X", "Cured ")
    press("Ch1" + ENTER, "Gave the whole band a wait of 1 in set 4")

    press("N2" + ENTER, "Added set 5, which goes back to set 2")
    press(END + "N47" + ENTER, "Added set 63, which goes back to set 47")
    press("E", "Wrote 300 sheets")
    for name in os.listdir("sheets/fall/big"):
        with open(f"sheets/fall/big/{name}") as file:
            spots = dict(re.findall(r"\nSet (\d+):.*\n(.*\n.*)", file.read()))
        assert spots["5"] == spots["2"] and spots["63"] == spots["47"], name

    program.type("wq")
    assert program.wait_for_exit(30) == 0
    assert len(load()["sets"][3]["routes"]) == 300

with open("fall/big.json", "w") as file:
    json.dump({"sections": sections, "sets": [pinned_block(1), pinned_block(-1)]}, file)

with start() as program:
    program.wait_for("Set 1/2")
    assert press(">X", "Cured ") < 10
    press("u", "✕ 44850")

#!/usr/bin/env python3
# Stops the built program while it has unsaved work, and looks for that work in recovered/. A
# simulated machine can't show this, since a computation takes no time there.
import glob, json, random, signal, tempfile, time
from terminal import DOWN, RIGHT, Terminal


# One large section, so that resizing it is slow.
def show_of(marchers):
    rng = random.Random(1)

    def point():
        return {"x": rng.randint(-320, 320), "y": rng.randint(0, 336)}

    def shape():
        outline = {"kind": {"block": None}, "start": point(), "end": point()}
        return {"outline": outline, "parts": [{"section": "T", "count": marchers}]}

    sets = [{"counts": 16, "shapes": [shape()]} for _ in range(30)]
    return {"sections": [{"letter": "T", "name": "Trumpets", "size": marchers}], "sets": sets}


# Makes set 2 take 17 counts, types the keys and stops the program. With no signal to stop it by,
# it's the window that's closed.
def is_work_kept(marchers, keys, by):
    folder = tempfile.mkdtemp(dir=".")
    with open(f"{folder}/show.json", "w") as file:
        json.dump(show_of(marchers), file)

    with Terminal(folder=folder) as program:
        program.wait_for("Set 1/30")
        program.press(">+", "Set 2 takes 17 counts.")
        program.type(keys)
        time.sleep(0.5)
        if by is None:
            program.close_window()
        else:
            program.signal(by)
        program.wait_for_exit()

    kept = glob.glob(f"{folder}/recovered/**/*.json", recursive=True)
    if len(kept) != 1:
        return False
    with open(kept[0]) as file:
        return json.load(file)["sets"][1]["counts"] == 17


# The work is kept however the program is stopped, and whatever it's doing then. Keys that it hasn't
# got to don't hold it up, though there are minutes of them.
STOPS = [None, signal.SIGHUP, signal.SIGTERM, signal.SIGINT, signal.SIGKILL]
TO_SECTION = "B" + DOWN * 4
CASES = [
    ("idle", 8, "", STOPS),
    ("playing", 8, " ", STOPS),
    ("behind with a held key", 200, TO_SECTION + RIGHT * 300, STOPS),
    ("in one very long edit", 550, TO_SECTION + RIGHT, [None, signal.SIGKILL]),
]

losses = []
for activity, marchers, keys, stops in CASES:
    for by in stops:
        if not is_work_kept(marchers, keys, by):
            losses.append(f"{activity}, {by.name if by else 'window closed'}")

assert not losses, "the unsaved work was lost when " + "; ".join(losses)

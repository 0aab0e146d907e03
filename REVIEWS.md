# Reviews

## 2027-01-06, at 86caea8
Three bugs. None loses data or misses a collision. Places are (steps from the 50 toward Side 2, steps behind the front sideline).

### Bugs
**1. Resizing or removing a section rematches the other sections, and doesn't say so.**
- Input: in the demo, press `E` and keep the sheets. Press `B`, Down four times and Right, for a ninth flute. Press Esc and `E` again.
- Right: the message names sets 2-4 as rematched. The flutes have their own shapes there, so "their shapes" doesn't warn that anyone else is affected. README.md says that the director is told of sets that were rematched, and the owner's ticket for `N` says "As with other edits, I'm told which were rematched".
- Got: only "Flutes: now 9, with their shapes respaced in every set." Yet of the other 56 marchers, 55 have someone else's spot in sets 2 and 3, and 54 in set 4. In set 3, T1 goes from 2 steps outside the 25 to 3.75 outside the 30. The undo doesn't mention rematching either, and nor does removing the flutes with `x`.

**2. Of two equally short matchings, the less even one can be chosen, and give a stride that's too long.**
- Input: this show, where A1 and A2 start at (0, 20) and (1, 29), and have 8 counts to fill (8, 28) and (-1, 27). Open it and press `t`.

      {"sections": [{"letter": "A", "name": "A", "size": 2}], "sets": [
        {"shapes": [{"parts": [{"section": "A", "count": 2}],
          "outline": {"kind": "line", "start": {"x": 0, "y": 80}, "end": {"x": 4, "y": 116}}}]},
        {"counts": 8, "shapes": [{"parts": [{"section": "A", "count": 2}],
          "outline": {"kind": "line", "start": {"x": 32, "y": 112}, "end": {"x": -4, "y": 108}}}]}]}

- Right: A1 goes to (-1, 27) and A2 to (8, 28), 7.07 steps each, with no trouble. Both matchings total exactly 10√2 steps, and NOTES.md says that the one with the most even moves is then chosen.
- Got: A1 marches 11.31 steps and A2 2.83, and "A1 needs 31.9-inch strides, and the limit is 30". Pinning A1 to the other spot shows the same travel and no trouble.

**3. A redo releases pins, and doesn't say so.**
- Input: in a new show, press `n`, `p`, `p`, `l`, Enter and `s`, which says "Released 1 pin." Then press `u` and `U`.
- Right: the redo says so too, as it does for bends, routes and rematching. NOTES.md has "the pin is released, and the program says so".
- Got: only "Redone: Spread the whole band along the line."

### For the owner to decide
README.md or NOTES.md allows each of these, but they could hurt. I saw them all.
- **Restore, `u`, `q` deletes the restored work, with no question.** A director who undoes to look at the saved show, and then quits, loses it for good.
- **Restoring old work and saving replaces a newer save.** I left 5 sets of work for later, saved the show with 8, and was offered the 5 at the next start. The question gives the work's time, but doesn't say that the file is newer, and `w` doesn't warn.
- **A set that goes back drifts from the one that it named.** In the demo, go back to set 3 from set 4, and press `f` in set 1. Neither set 3 nor 5 was edited, but 56 of 64 marchers now have different spots in them. The message only says that sets 2-4 were rematched.
- **`E` erases a note that was added to a marcher's sheet,** with no warning.
- **Kept work isn't offered if the same file is opened by its absolute path,** and nothing hints that there is some.
- **After `h` gives the whole band a wait, `X` cures nothing,** since everyone has a route. It says "Cured 0 collisions", but not why.

### What I tried, and found sound
All of it was in the built program, on a terminal.
- 122 random sessions, with 7,320 bursts of keys, and no panic. A separate model paced off the sheets, and agreed on every collision and long stride. In each of 610 uses of `N`, everyone got their own spot and earlier sets kept theirs. Undoing everything gave back the first show.
- Odd numbers for `N`: none, signed, padded, huge, fractional and pasted. Removing the last section twice, long and wide names, and terminals from 1 by 1 to 300 by 100.
- Files that are cut short, empty, linked, piped in, oddly named or in a missing folder, and links for sheets/ and recovered/.
- `X` twice on 300 marchers, with 1 to 9,999 counts and the limits at both ends: at most 4.5 s on a busy machine.
- Sizes beyond a real band's are slow, but work. One section of 999 in ten sets opens in 18 s, and 26 of them in two sets in 72 s, on the same busy machine.
- 1,000 edits to 300 marchers in 60 sets stay quick. They take 120 MB, or 1.4 GB if everyone has a route in every move.

## 2027-01-06, second review, at 469ee87
One more bug, a minor one. I looked where the review above didn't, and didn't retry its three. The code hasn't changed since.

### Bug
**4. After a look at a sheet, `t` goes backward and `T` skips troubles.**
- Input: in the demo, press `>`, `{` twice and `t` 14 times, for "Trouble 14 of 16: L7 needs 50.8-inch strides". Press `i` to read the sheet, Esc, and `t`.
- Right: trouble 15, since nothing was edited and the playhead hasn't moved. SPEC.md says that "a key jumps to the next trouble spot". `T` there should give trouble 13.
- Got: "Trouble 3 of 16". `T` gives trouble 2, and so skips eleven long strides. `t` does the same after `?` and Esc, or `r` and Esc. In the unedited demo, repeating `t`, `i` and Esc gives trouble 1 of 4 every time, so a director who reads the sheet at each trouble never reaches the second.

### For the owner to decide
No rule clearly forbids these, but they could hurt. I saw them all.
- **`X` can turn a near miss into a direct hit, and only reports a cure.** "Never makes things worse" counts pairs, and not how close they come. In 16 counts, A1 and A2 go from a line (0, 20) to (-0.75, 20) to the same line 16 steps toward Side 2, while C1 goes from (8.5, 12) to (8.5, 29). `X` has A1 wait 1, so A2, who stayed 0.75 steps behind, now walks through A1, "0.00 steps apart". The pair is still flagged, but `X` just says that they "stand too close in a set". In 150 very crowded random moves, 105 flagged pairs came over a quarter step closer, and 18 of those didn't stand too close in either set.
- **Work that was saved with `w` can be deleted as "unsaved work".** Edit fall.json, and press Ctrl-C twice. It prints "the unsaved show is in recovered/fall/….json". Open that file, add two sets, and save. Opening fall.json now offers that file, and `d` deletes it, as does restoring it and then "just quit". Nothing warns that it's no place to save.
- **`W` overwrites newer work with no warning first.** Open one show in two copies. In the first, add three sets, save and quit. In the second, type `W`, as `w` is with Caps Lock on. It says only "Saved.", and the three sets are gone for good.
- **`q` doesn't ask when the screen has the only copy.** Save, and then delete the file, or overwrite it from another copy. The header has no `*`, `q` quits at once, and nothing is kept.
- **Trying fewer counts and going back loses an early arrival, without a word.** In the demo's set 2, give the band a wait of 1 and an arrival on 12. Press `{` and `}`. They now arrive on 16, and the messages only give the counts.
- **Resizing unbalances a section that has two shapes.** The trumpets' rings in the demo's set 4 have 8 each. One trumpet fewer and then one more leaves 7 and 9, and eight more gives 16 and 8.
- **Undoing `X` in the demo says "Undone: Cured 4 collisions. None remain.",** just as all four come back.

### What I tried, and found sound
All of it was in the built program, and the models were my own.
- 3,000 random lines, arcs, circles and blocks, many of them tiny or on the field's edge, with both kinds of hashes. In the 1,903 that were accepted, every spot on the sheets was on a nearest quarter step. The others do run off the field.
- 1,600 matchings of 2 to 7 marchers, with pins, opening sets included. Each honored its pins, and trying every other matching found none shorter.
- Those 150 untanglings made no new pair collide, gave no bend where that marcher's timing alone would have done, and counted their cures rightly.
- Playback keeps its tempo (16 counts at 120 took 8.03 s), and goes on through a resize. Pasted text, F4, and arrows with Ctrl or Alt make no stray edit. The help, a 60-set sheet and 26 sections all scroll at 80 by 24.
- A save that runs out of room, a show's folder renamed, recovered/ deleted while in use, two copies saving, Ctrl-C at each question, and eight `--sheets` at once.
- Shows with a byte-order mark or CRLF open. Those that are doubled or nested, or have an unknown or repeated name, are refused. File names that aren't UTF-8, or have a newline or 255 bytes, get their own sheets.
- With 300 marchers, 1,000 sets open in 2.5 s. With 312,840 collisions in 60 sets, a key takes about 0.1 s.

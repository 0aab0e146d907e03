# Reviews

## 2027-01-06, at 86caea8
Three bugs. None loses data or misses a collision. Places are (steps from the 50 toward Side 2, steps behind the front sideline).

### Bugs
**1. Resizing or removing a section rematches the other sections, and doesn't say so.**
- Input: in the demo, press `E` and keep the sheets. Press `B`, Down four times and Right, for a ninth flute. Press Esc and `E` again.
- Right: the message names sets 2-4 as rematched. The flutes have their own shapes there, so "their shapes" doesn't warn that anyone else is affected. README.md says that the director is told of sets that were rematched, and the owner's ticket for `N` says "As with other edits, I'm told which were rematched".
- Got: only "Flutes: now 9, with their shapes respaced in every set." Yet of the other 56 marchers, 55 have someone else's spot in sets 2 and 3, and 54 in set 4. In set 3, T1 goes from 2 steps outside the 25 to 3.75 outside the 30. The undo doesn't mention rematching either, and nor does removing the flutes with `x`.

**2. Of two equally short matchings, the less even one can be chosen, and give a stride that's too long.**
- Input: this show, where A1 and A2 start at (0, 20) and (1, 29), and have 8 counts to fill (8, 28) and (-1, 27). Open it and press `t`.

      {"sections": [{"letter": "A", "name": "A", "size": 2}], "sets": [
        {"shapes": [{"parts": [{"section": "A", "count": 2}],
          "outline": {"kind": "line", "start": {"x": 0, "y": 80}, "end": {"x": 4, "y": 116}}}]},
        {"counts": 8, "shapes": [{"parts": [{"section": "A", "count": 2}],
          "outline": {"kind": "line", "start": {"x": 32, "y": 112}, "end": {"x": -4, "y": 108}}}]}]}

- Right: A1 goes to (-1, 27) and A2 to (8, 28), 7.07 steps each, with no trouble. Both matchings total exactly 10√2 steps, and NOTES.md says that the one with the most even moves is then chosen.
- Got: A1 marches 11.31 steps and A2 2.83, and "A1 needs 31.9-inch strides, and the limit is 30". Pinning A1 to the other spot shows the same travel and no trouble.

**3. A redo releases pins, and doesn't say so.**
- Input: in a new show, press `n`, `p`, `p`, `l`, Enter and `s`, which says "Released 1 pin." Then press `u` and `U`.
- Right: the redo says so too, as it does for bends, routes and rematching. NOTES.md has "the pin is released, and the program says so".
- Got: only "Redone: Spread the whole band along the line."

### For the owner to decide
README.md or NOTES.md allows each of these, but they could hurt. I saw them all.
- **Restore, `u`, `q` deletes the restored work, with no question.** A director who undoes to look at the saved show, and then quits, loses it for good.
- **Restoring old work and saving replaces a newer save.** I left 5 sets of work for later, saved the show with 8, and was offered the 5 at the next start. The question gives the work's time, but doesn't say that the file is newer, and `w` doesn't warn.
- **A set that goes back drifts from the one that it named.** In the demo, go back to set 3 from set 4, and press `f` in set 1. Neither set 3 nor 5 was edited, but 56 of 64 marchers now have different spots in them. The message only says that sets 2-4 were rematched.
- **`E` erases a note that was added to a marcher's sheet,** with no warning.
- **Kept work isn't offered if the same file is opened by its absolute path,** and nothing hints that there is some.
- **After `h` gives the whole band a wait, `X` cures nothing,** since everyone has a route. It says "Cured 0 collisions", but not why.

### What I tried, and found sound
All of it was in the built program, on a terminal.
- 122 random sessions, with 7,320 bursts of keys, and no panic. A separate model paced off the sheets, and agreed on every collision and long stride. In each of 610 uses of `N`, everyone got their own spot and earlier sets kept theirs. Undoing everything gave back the first show.
- Odd numbers for `N`: none, signed, padded, huge, fractional and pasted. Removing the last section twice, long and wide names, and terminals from 1 by 1 to 300 by 100.
- Files that are cut short, empty, linked, piped in, oddly named or in a missing folder, and links for sheets/ and recovered/.
- `X` twice on 300 marchers, with 1 to 9,999 counts and the limits at both ends: at most 4.5 s on a busy machine.
- Sizes beyond a real band's are slow, but work. One section of 999 in ten sets opens in 18 s, and 26 of them in two sets in 72 s, on the same busy machine.
- 1,000 edits to 300 marchers in 60 sets stay quick. They take 120 MB, or 1.4 GB if everyone has a route in every move.

# Notes

## Rules that must always hold
1. Every marcher has a spot of their own in every set, in one of their section's shapes, and whoever I pinned is on the spot that I pinned them to.
2. No other way to fill the spots, with the same pins and sections, makes a move's total travel shorter.
3. Two marchers who pass too close are flagged, even between counts and at any zoom, and so is a stride that's too long. Nothing else is. That goes by how they really move, routes and all.
4. Changing one set never moves a spot in another. Whenever an edit, an undo or a redo rematches a set, I'm told which.
5. I can undo every edit, and get back exactly what I had.
6. I never lose work unawares. A saved show reopens as it was, nothing writes its file without my say, and changes that others made to it are never overwritten before I've been warned of them. Work that I haven't saved or chosen to throw away is never removed. However the program stops, I lose at most the last five seconds of edits, unless I was warned, and I'm offered the rest when I next open that show.
7. A marcher who follows their sheet is exactly where the screen shows them, on every count.
8. Nothing that I do with one show changes another's sheets or kept work.
9. A route never changes a spot, a pin, or who stands where, in any set.
10. Untangling never makes things worse: no pair collides that didn't, no route that it gives has too long a stride, and existing routes stay.
11. When I add a set that goes back, every marcher's spot in it is exactly their spot in the set that I named, and nothing changes in the sets before it.
12. While I make no edit and move the playhead in no other way, pressing `t` over and over visits every trouble once before any comes again. So does `T`.

## Other rules
These are the ones that neither SPEC.md nor README.md gives.

### The field and the limits
- The field is the usual 8-to-5 chart: 8 steps to 5 yards, and 84 steps from sideline to sideline. Every spot and every bend is on a quarter step, inside the sidelines and end lines.
- There can be 26 sections, one for each letter, of 999 marchers each. A move takes 1 to 9,999 counts, and the show's one tempo is 1 to 999.
- Too close is under 1 step between two marchers' centers, and too long is over 30 inches a count (6 to 5). A show can set them from ¼ to 8 steps, and from 1 to 99 inches.

### Sets, shapes and sections
- A set that `n` adds is a copy of the one before it, without its pins. No new set has routes.
- Sections that share a shape follow one another along it, in the order that they joined. When marchers join or leave a shape, all of it is respaced. A shape that everyone has left is removed. One can't be removed by hand while it's some section's only shape.
- Changing the band is the one edit that moves spots in every set, and the program says so. A section that shrinks loses its highest numbers. A new one starts with 8 marchers, who wait in an end zone.
- Two spots may fall on the same place. That's flagged as a collision, and not refused. Keys there act on a marcher who is pinned, or else on the first. To choose another, find them from their sheet.
- Undo goes back to when the file was opened, and its history isn't saved. An edit after an undo ends redo.

### Matching and pins
- Matching and the travel figure go by straight distance, whatever the routes. Each move is matched from where the move before left everyone, so a later pin never changes an earlier move.
- Among matchings that are exactly as short, whichever way their paths run, the one with the most even moves is chosen, which is the one with the least sum of squared distances.
- In the opening set, each section fills its spots in number order. A pin there displaces the others as little as it can.
- A set counts as rematched if an edit left its shapes and pins alone, but someone now has another's spot. An edit to one set may rematch later ones, and a change to the band or a restore may rematch any. Moving with one's own spot, as a shared shape is respaced, doesn't count. Nor does anything within a section that's resized, since the message already says that its shapes were respaced in every set.
- A pin is aimed at the section's nearest spot to the cursor. Of several that are as near, it takes the marcher's own, or else one with nobody else's pin. If they all have one, the refusal names whichever of those marchers is nearest to the one being pinned. Keys then act on the one who was named, until the cursor moves.
- A pin is to the section's nth spot in a shape, so it follows the shape when that's moved or respaced. If the spot or the marcher goes, the pin is released, and the program says so. The pins that going back gives are ordinary ones.

### Routes
- A route is in whole counts from the move's start: 0 ≤ wait < bend's count < arrival ≤ the move's counts. No wait, no bend and an arrival on the last count is the same as no route. Someone whose spot doesn't change may have a route too. The opening set has none.
- Each leg is straight, at an even pace, and so is a move with no route. Before and after their legs a marcher stands still, and can be hit.
- Setting a section's or the band's wait or arrival keeps the rest of each route. An edit that doesn't fit somebody is refused whole, and names one of them.
- A new bend starts at the cursor, on the count that's shown, or halfway if that wouldn't fit.
- When a bend is dropped, even by rematching, the wait and the arrival stay with their marcher. Restored work keeps its own bends.
- When a move's counts change, an arrival on the last count stays on the last, and other counts stay as they are. A route that was only an early arrival, on what is now the last count, is cleared.
- Routes go with a deleted set, with marchers who leave, and from a set that becomes the opening one. An edit, or its redo, says how many bends or routes it cost, and in which sets.
- Untangling is one edit, or none if it cures nothing. The same show always gets the same answer, and with 300 marchers that takes at most about ten seconds. It says how many collisions it cured, how many remain, and how many of those are pairs who stand too close in the set at either end.

### Troubles
- A pair is listed once in a move, where they're closest. A marcher's stride is listed once, for their worst leg, and each leg is judged by its own counts. Ties go to the earliest. A pair who stand too close in a set are flagged in the moves both into and out of it.
- A trouble's mark stays for its whole move, where the pair are closest or midway along the leg that's too long, and its marchers take its color. A marcher in the mark's cell hides it, except within a count of that moment or while the pair are too close. No marcher hides an arrow. Where marks share a cell, a collision's is shown. A shape or a bend that's being placed, or a pin's target, is drawn over everything.
- `t` and `T` go on from the trouble that was last visited, until an edit, an undo or a redo, or until a playback key moves the playhead. Picking a shape, or starting on a shape or a pin, shows the band on its set, but keeps that place. An edit that's refused or changes nothing keeps it too.
- Otherwise, from a set, `t` goes to the first trouble of the move into that set, and `T` to its last. If that move has none, they go to the nearest one after or before it. Both wrap around at the ends of the show.

### Saving, quitting and kept work
- `W` overwrites the file only if it still holds what the last warning was about, and there's been no save since. Otherwise it acts as `w` does.
- Ctrl-C asks about unsaved edits, as `q` does, and a second Ctrl-C stops the program. At a signal or a closed window, it first finishes and keeps the edit in hand, however long that takes, and drops any keys that it hadn't got to.
- While work can't be kept, the warning stays on the screen, and the program tries again at each edit and every 2 seconds. Saving, undoing back to the saved show or "just quit" removes what this run kept.
- A start offers only work that differs from the show that was opened. Work that's the same stays on disk, and is offered if the show later differs. Another running copy's work isn't offered, and nor is work that it's asking about, or whose restore stands there.
- Work that can't be read is named in a warning at every start, and left alone. So is work in a read-only file, since it can't be locked against another copy. A file in recovered/ that isn't named as kept work is, such as an older version's recovered/fall-1799000000000.json, is never offered, but opens as a show.
- While a restore stands, the restored work stays on disk until a save or a quit by `q` or its question. A signal, or a Ctrl-C that isn't answered, leaves it. So after more edits and another crash, it's offered again once the newer work is dealt with.
- While a restore is undone, no save or quit removes its work, and it's offered again, even to another copy. A redo takes it back, unless another copy then has it or has discarded it, in which case the redone show is kept like any other edit.

### Sheets
- Sheets replace the ones in their show's folder, and those of marchers who have left are removed. A sheet is known by its name and by its line about Side 1. Any other file is left alone, unless it's empty and named like a sheet. If it has the name of a marcher in the band, no sheets are written until it's moved.

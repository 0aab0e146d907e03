# Notes

## Open questions
- **Is "shortest total travel" for each move, or for the whole show?** It's for each move, from where the move before left everyone. So a later pin never changes an earlier move, though that could sometimes save steps overall.
- **May an edit to one set change who stands where in later sets?** Yes, or their travel would stop being the shortest. Their spots stay where they are, and the program says which sets were rematched. A pin keeps a marcher on a spot.
- **How close is too close, and how long is too long?** Under 1 step between two marchers' centers, and over 30 inches a count (6 to 5). Each show can change both.

## Rules that must always hold
1. Every marcher has a spot of their own in every set, in one of their section's shapes, and whoever I pinned is on the spot that I pinned them to.
2. No other way to fill the spots, with the same pins and sections, makes a move's total travel shorter.
3. Two marchers who pass too close are flagged, even between counts and at any zoom, and so is a stride that's too long. Nothing else is.
4. Changing one set never moves a spot in another.
5. I can undo every edit, and get back exactly what I had.
6. A saved show reopens as it was, and my work is never lost or overwritten without my say.
7. A marcher who follows their sheet stands exactly where the screen shows them.

## Other rules
- The field is the usual 8-to-5 chart: 8 steps to 5 yards, and 84 steps from sideline to sideline. Every spot is on a quarter step, inside the sidelines and end lines.
- A marcher goes straight to the next spot at an even pace, over all of the move's counts.

# Notes

## Open questions
None.

## Rules that must always hold
1. The pieces between two markers never total more than the distance between them.
2. Missing length is always shown as missing. No piece is stretched to cover it.
3. If the order is right, a piece's true depth is inside its range, wherever the missing core was.
4. Pieces that I've confirmed as fitting move and flip as one, until I release them.
5. Rearranging the tray never loses, copies or alters a piece.
6. A join is never called good when its ends, or the log for the pieces confirmed with it, say
   otherwise by more than the allowance.
7. What I've saved comes back as I left it, and a file that can't be read is never overwritten.
8. No two pieces have the same number.
9. Correcting a marker never moves a piece or overfills a run.
10. The list of an end's mates has exactly the candidates that fit in its lane, and that the angles
    and the log wouldn't make poor. Enter gives the join the grade that its row showed.
11. A ruling stays with its own two ends, and their join is poor until I take it back.
12. Bringing a mate never overfills a run, parts confirmed pieces or reorders any others.
13. A broken piece's two parts total exactly its old length, so no run's missing length changes, and
    no other piece's range does.
14. A break is never refused for lack of room.
15. No key that I press with Alt closes a form or changes the tray.
16. Names that differ only in how their words are spaced are one rock, and no name in the CSV has a
    control character.
17. Only a real change to the tray is a step to undo, or ends redo.

## Other rules
- No core lies above the first marker or below the last, so the tray's two ends are markers too.
- No confirmed fit spans a marker. Such a join is still graded.
- The log only grades, and never narrows a range.
- A grade's limits on the angles are 5° and 15°.
- A range runs from a piece's shallowest possible top to its deepest possible bottom.
- A loose piece's range is the whole tray, less the pieces that are confirmed with it, and includes
  runs that are full. It has none while there are fewer than two markers, or if it's longer than the
  tray.
- A run's missing length includes any of its pieces that are still loose.
- Each piece, each unconfirmed join and each confirmed block is compared with the log by itself, at
  its own best depth. So two may both agree, and yet need the missing core to be in different places.
- Only ends and joins are compared with the log, so a bed that lies wholly inside a piece isn't.
- Any two neighbors in a lane can be confirmed, even with a poor grade, since the curator has them in
  her hands. A piece with a confirmed fit can't be removed until that's released.
- A held piece that's moved up or down goes to the end of the next lane that has room for it. If it
  skips any runs, the notice says where it went and the first that it skipped. If no lane that way
  has room, it stays, and the notice says by how much it would overfill the nearest.
- A mate's row has the grade of an unconfirmed join. After `c` it's judged with its whole block, so
  its grade may differ.
- A pair that's ruled out is left out of the list like any other, if it would overfill the run or be
  poor anyway. The ruling stays.
- Ruled-out rows are ordered by the grade that they'd have with no ruling.
- While the list is open, only its own keys work. In an empty one, only Esc does anything.
- Enter on a mate that's already in place only selects it.
- When a piece breaks, its old end B keeps its rulings and its confirmed fit, under the new piece's
  number. The break's two faces begin with no rulings.
- A break's fit is confirmed even if the log conflicts with it, and is graded like any other.
- `s` puts a held piece down even if it's too short to break.
- A marker that's added inside a run keeps as many pieces above it as fit, and puts the rest below.
  If they don't fit there, the first of them goes loose, with any that are confirmed with it.
- Removing a marker joins its two runs. If it's the first or the last, its run's pieces go loose.
- A new log interval replaces whatever it overlaps, and one with no rock erases it. One that splits or
  merges intervals is a step to undo, even if every depth keeps its rock, since the details and the
  file show the intervals.
- Rock names are free text, and are kept in lower case, with ß as ss and ς as σ, even if they come
  from a file that was written by hand. A file with a blank one is refused.
- White space and control characters in a name are what Unicode calls so. Its format characters, such
  as a zero-width space or a mark of direction, are neither, and are kept.
- A control character that's typed by itself in a form is a key, as Tab is, and adds nothing to a name.
- There are seven patterns for rocks, and then they repeat.
- A new piece gets the lowest number that isn't in use.
- Distances are whole millimeters, and depths are from 0 to 99999.999 m.
- The file is written only after a change. Until then, one that was edited by hand keeps its old
  ranges, though the screen and the CSV have the new ones.
- A file may give a ruling's ends in either order, and a ruling that it repeats counts once. A tray
  with no rulings is saved as it was before there were any.
- Undo reaches back to when the program was started.
- A save that fails is shown and tried again. If it still fails at the end, the tray is printed as
  JSON, and the exit code is 1. A file that another program has changed is never overwritten.
- If she has changed anything, the file is read again at the end. If it's gone, it's saved again,
  and if something else has taken its place, that counts as a save that failed.

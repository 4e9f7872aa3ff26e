# Notes

## Open questions
- **Can core lie above the first marker, or below the last?** SPEC.md doesn't say. We take it that it
  can't, so the curator enters the depths written on the tray's two ends as markers too.
- **Can a confirmed fit span a marker?** We say no, since the pieces could then neither move nor flip
  as one. Such a join is still graded.
- **Should the log narrow the depth ranges?** We say no. A log can be wrong, so it only grades.

## Rules that must always hold
1. The pieces between two markers never total more than the distance between them.
2. Missing length is always shown as missing. No piece is stretched to cover it.
3. If the order is right, a piece's true depth is inside its range, wherever the missing core was.
4. Pieces that I've confirmed as fitting move and flip as one, until I release them.
5. Rearranging the tray never loses, copies or alters a piece.
6. A join is never called good when its ends or the log say otherwise.
7. What I've saved comes back as I left it, and a file that can't be read is never overwritten.

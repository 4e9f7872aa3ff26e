# Reviews

## 2027-01-09, at a82fbf0
**No bug found.**

### What I tried
All of it was in the built program, on a terminal or with `--csv`.
- 1,000 random sessions of 60 steps, against a model of my own that tries every millimeter. They
  broke, flipped, sent, confirmed, released, removed, brought, ruled out and undid. Every cell of the
  final CSV matched, and so did the saved rulings.
- Breaks: of a flipped piece, inside a block, of the same piece three times, and of 99,999,999 mm at
  both limits. Also typing ahead, pasting, odd spellings of numbers, and undo and redo.
- Files that were empty, cut short, doubled, or had a repeated or an unknown field. All were refused.
  Also links, a missing folder, two copies at once, a file that was changed or removed in use, and
  Ctrl-C, Ctrl-Z and a closed terminal right after a change.
- Rocks with control characters, wide letters, quotes or a formula. Screens down to 1 by 1.
  Removing every marker and piece, or erasing the log, and getting it all back.
- Size: with 1,000 loose pieces and 100 intervals, a move takes 4 ms and the list 0.1 s. With 3,000
  of each, they take 0.1 s and 5 s.

### For the owner to decide
These follow README.md or NOTES.md, so they aren't bugs, but each could hurt a curator. An earlier
ticket accepted the first two and the last. Every angle is 40° unless it's given.
1. **Work that can't be saved is lost if the terminal closes.** Open a tray, add a newline to its file
   from elsewhere, and break a piece. The screen says NOT SAVED, and no key saves it under another
   name. Close the terminal, and the break is gone. Should there be a rescue file?
2. **A guessed split looks certain afterwards.** Markers at 10 and 11 m, and three pieces of 200 mm.
   Add a marker at 10.6. Run 1 is now "complete", and piece 1 is "exactly at 10.000–10.200 m", though
   piece 3 could be from below the marker. Only the form says that it's a guess, and the CSV doesn't.
3. **A run can be all good, and yet impossible.** Markers at 0 and 1 m, and a log of shale with coal
   only from 0.5 to 0.6. Run 1 has 100 mm of shale and then three 100 mm pieces of coal, unconfirmed.
   Every piece agrees and every join is good, with 300 mm of coal in a bed of 100 mm. Likewise one
   1,000 mm piece with shale ends agrees with a log that has 400 mm of coal in its middle.
4. **`c` on a good mate can give a poor join.** Markers at 10 and 11.5 m, with sandstone to 10.4, coal
   to 10.9 and then shale. Run 1 has 100 mm of sandstone over coal, and 100 mm of coal over shale is
   loose. `b` lists 2A as good, with no `!`. After `c` it's poor, and the details say why. Should the
   row warn her?
5. **A break's blank rock can spoil a fit that was good.** In the ticket's tray, confirm 1 with 2, and
   break 2 (shale over coal) at 350 with a blank rock and 55°. The break is taken to be shale, so both
   fits are poor. The form shows neither end's rock. Should it ask when the two differ?
6. **A loose piece can agree where there's no room for it.** Markers at 0, 1 and 2 m, with coal in
   run 1, which is full, and shale in run 2. A loose piece of coal agrees with the log.

# Reviews

## 2027-01-09, at a82fbf0
**No bug found.**

### What I tried
All of it was in the built program, on a terminal or with `--csv`.
- 1,000 random sessions of 60 steps, against a model of my own that tries every millimeter. They
  broke, flipped, sent, confirmed, released, removed, brought, ruled out and undid. Every cell of the
  final CSV matched, and so did the saved rulings.
- Breaks: of a flipped piece, inside a block, of the same piece three times, and of 99,999,999 mm at
  both limits. Also typing ahead, pasting, odd spellings of numbers, and undo and redo.
- Files that were empty, cut short, doubled, or had a repeated or an unknown field. All were refused.
  Also links, a missing folder, two copies at once, a file that was changed or removed in use, and
  Ctrl-C, Ctrl-Z and a closed terminal right after a change.
- Rocks with control characters, wide letters, quotes or a formula. Screens down to 1 by 1.
  Removing every marker and piece, or erasing the log, and getting it all back.
- Size: with 1,000 loose pieces and 100 intervals, a move takes 4 ms and the list 0.1 s. With 3,000
  of each, they take 0.1 s and 5 s.

### For the owner to decide
These follow README.md or NOTES.md, so they aren't bugs, but each could hurt a curator. An earlier
ticket accepted the first two and the last. Every angle is 40° unless it's given.
1. **Work that can't be saved is lost if the terminal closes.** Open a tray, add a newline to its file
   from elsewhere, and break a piece. The screen says NOT SAVED, and no key saves it under another
   name. Close the terminal, and the break is gone. Should there be a rescue file?
2. **A guessed split looks certain afterwards.** Markers at 10 and 11 m, and three pieces of 200 mm.
   Add a marker at 10.6. Run 1 is now "complete", and piece 1 is "exactly at 10.000–10.200 m", though
   piece 3 could be from below the marker. Only the form says that it's a guess, and the CSV doesn't.
3. **A run can be all good, and yet impossible.** Markers at 0 and 1 m, and a log of shale with coal
   only from 0.5 to 0.6. Run 1 has 100 mm of shale and then three 100 mm pieces of coal, unconfirmed.
   Every piece agrees and every join is good, with 300 mm of coal in a bed of 100 mm. Likewise one
   1,000 mm piece with shale ends agrees with a log that has 400 mm of coal in its middle.
4. **`c` on a good mate can give a poor join.** Markers at 10 and 11.5 m, with sandstone to 10.4, coal
   to 10.9 and then shale. Run 1 has 100 mm of sandstone over coal, and 100 mm of coal over shale is
   loose. `b` lists 2A as good, with no `!`. After `c` it's poor, and the details say why. Should the
   row warn her?
5. **A break's blank rock can spoil a fit that was good.** In the ticket's tray, confirm 1 with 2, and
   break 2 (shale over coal) at 350 with a blank rock and 55°. The break is taken to be shale, so both
   fits are poor. The form shows neither end's rock. Should it ask when the two differ?
6. **A loose piece can agree where there's no room for it.** Markers at 0, 1 and 2 m, with coal in
   run 1, which is full, and shale in run 2. A loose piece of coal agrees with the log.

## 2027-01-09, at 0c9e6f8
**One bug found.** This review looked where the one above didn't. Its six cases are still open.

### The bug
**Alt and a key in a form throws the entry away, and changes the saved tray.** Many terminals send
Alt-Backspace, which deletes a word, as `\x1b\x7f`, and Option-→ and Option-← as `\x1bf` and `\x1bb`.
I sent those bytes, each pair in one write. Each case starts from the tray in TICKET.md's cases.

| Input | What the program did |
|-|-|
| `a`, 250, Enter, "red shale", Alt-f | The form closed, and piece 1 was flipped, with no notice. After `q`, the CSV has it with end B up, and its good join with piece 2 is poor. |
| `a`, 250, Enter, "coal", Alt-Backspace, "coal" | The form closed, the "c" confirmed piece 1's fit with piece 2, and the "a" opened a new form and cleared the notice of that. The CSV has the fit as confirmed. |
| `g`, 2, Enter, `e`, Enter, Alt-b, Enter | The form closed, and loose piece 3 was brought into run 1, which then had 100 mm missing and not 300. |

The right answer is that the form stays open with what she typed, and the tray is as it was, whether
the key edits the field or does nothing. She pressed neither Esc nor a command's key, and neither
README.md nor the help gives Alt a meaning. `u` mends the tray, but only if she notices before she quits.

### What I tried
All of it was in the built program, on a terminal or with `--csv`. Nothing else went wrong.
- 3,000 trays cut from a known core, with pieces lost, angles up to 2° off and the log rounded to the
  centimeter. Every true depth was in its range, every piece agreed, and every true join was good.
- 400 random sessions of 120 steps, with a restart halfway, against a model of my own. They added,
  corrected and removed markers, logged and erased, added and edited pieces, carried held ones, and
  undid and redid. Every saved tray matched. 200 sessions of 1,000 random keys gave no panic.
- Forms that were left half filled, Tab, function keys, a paste outside a form, keys under the help,
  paging a long list of mates, narrow screens and NO_COLOR.
- 138,000 rock names, none of which is respelled again when it's read a second time.
- A file with a byte-order mark, a 255-byte name or a size limit, a folder that's made or renamed in
  use, pipes, the CSV piped back in, and SIGTERM, SIGINT and SIGQUIT just after a change.
- A long session: 3,000 flips and as many undos, with 1,000 pieces, took 20 s and about 500 MB.

I didn't try a file that the user may not write, since I ran as root.

### For the owner to decide
7. **A ruling across a marker can't be taken back where it lies.** Markers at 0, 0.2 and 0.4 m, each
   run full with one piece, and 1B ruled out against 2A. The join shows "ruled out by you", but `b`
   lists no mates, and `c` says that no piece follows. NOTES.md allows this, but nothing tells her to
   set the piece loose, and open its list there.
8. **Spaces inside a name make another rock.** With "red shale" in the log, a piece of "red  shale",
   with two spaces, conflicts, and is left out of the mates of "red shale". A no-break space is kept too.
9. **Long rock names hide the other end's angle and the log's verdict on a join.** At 80 columns,
   with two pieces of "fine-grained sandstone" at 40° and 43°, the details end in "sandstone 4…".
10. **A correction that changes nothing ends redo.** `f`, `u`, `e`, Enter five times, and `r` says
    that there's nothing to redo. Enter on a mate that's already in place keeps it.

## What the owner decided
The bug and cases 5, 8, 9 and 10 were fixed. Cases 1 to 4, 6 and 7 are settled as the program stands,
and README.md says how to take back the ruling in case 7.

# The Dropped Core Tray

A full-screen terminal program that helps a curator put a spilled tray of drill core back in order.
She enters the surviving depth markers, the original log and each piece, and then moves and flips
the pieces while every join is graded. The order is saved as she goes, with a possible depth range
for each piece.

```
─ Run 1  120.000–121.500 m  280 mm missing  4 pieces, 1,220 mm ─────────────────
log :::::::::::::::::::::::::::::::::::≡≡≡≡≡≡≡≡≡≡≡≡≡≡≡≡≡≡≡≡≡≡≡≡≡≡≡≡≡≡≡≡≡≡≡≡≡≡≡≡
    ┃│::: 3→ ::::/═/: 6→ :/ /::::::: 5← ≡≡≡≡≡≡≡≡/ /≡≡≡≡ 1→ ≡≡≡≡≡/ ···missing···┃
     90╌╌╌╌╌╌╌╌╌35✓37╌╌╌╌55✓53╌╌╌╌╌╌╌╌╌╌╌╌╌╌╌╌╌22✓24╌╌╌╌╌╌╌╌╌╌╌66
─ Run 2  121.500–123.000 m  complete  4 pieces, 1,500 mm ───────────────────────
log ≡≡≡≡≡≡≡≡≡≡≡≡≡≡≡≡≡≡≡≡+++++++++++++++░░░░░░░░░░░░░░░░░░░░░░░░░░░░░░░░░░░░░░░░
    ┃│≡≡≡≡≡≡≡ 7→ +++++++/ │++++ 2← ░░░░/ /░░░░░░░ 4→ ░░░░░░░/ /░░░░░ 8← ░░░░░░│┃
    ✗88╌╌╌╌╌╌╌╌╌╌╌╌╌╌╌╌73~81╌╌╌╌╌╌╌╌╌╌58✓56╌╌╌╌╌╌╌╌╌╌╌╌╌╌╌╌12✓14╌╌╌╌╌╌╌╌╌╌╌╌╌90
:: sandstone  ≡≡ shale  ++ coal  ░░ limestone
 Piece 6  180 mm, end A up, within 120.280–120.740 m (280 mm of play)
 Top      ✓ good  sandstone 37° fits 3's sandstone 35°, log agrees
 Bottom   ✓ good  sandstone 55° meets 5's sandstone 53°, log agrees
 Log      agrees  120.000–120.700 m sandstone  120.700–121.900 m shale
```

## Running it

    stet build                           # writes tmp/main
    cp examples/spilled.json tray.json   # leave this out to start an empty tray
    tmp/main tray.json
    tmp/main --csv tray.json             # prints the order and the depth ranges

In the example, press `↓` `↓` to reach the loose pieces, and `1` to send the selected one to run 1.

| Key | What it does |
|-|-|
| `m`, `M` | Add depth markers, in meters, or remove one. Include the tray's two ends. |
| `E` | Correct a marker's depth. Every piece stays in its run, so it's refused if the marker would reach or pass another, or a run would be overfilled. |
| `l` | Enter the original log, an interval at a time. |
| `a`, `e`, `x` | Add pieces, edit one or remove one. Lengths are in millimeters, and angles in degrees to the core's axis. |
| `s` | Record that a piece has broken in two. |
| Arrows, `g` | Select a piece, or go to one by its number. |
| Space | Hold the piece, so that the arrows move it, or put it down. |
| `1` to `9`, `0` | Send it to the end of that run, or set it loose. A *run* is the lane between two markers. |
| `f` | Flip it. |
| `c` | Confirm its fit with the next piece, or release that fit. |
| `t`, `b` | List the likely mates of its top or its bottom, or of its block's if it has confirmed fits. |
| `u`, `r`, `?`, `q` | Undo, redo, help, quit. An entry that changes nothing is no step to undo, and doesn't end redo. |

A key that's pressed with Alt is neither Esc nor a command. In a form, Alt-b and Alt-f move by a word,
and Alt-Backspace and Alt-d delete one. Anywhere else it does nothing.

A join is graded by how far apart its two angles are, and by whether the log has those two rocks
meeting at any depth where the join could be. A `!` marks a piece whose own ends conflict with the log.

The details under the lanes spell out the selected piece's two joins. One that's too wide takes a
second line, and a rock's name that's still too long ends in "…". So at 80 by 24 or larger, each shows
its grade, any ruling, both angles, the other piece's number and the log's verdict.

The log is allowed to be 10 mm off. A join agrees with it if it has the upper rock directly over the
lower one within 10 mm of the join, and an end agrees if it has that rock within 10 mm of the end's
own millimeter. Each has its own allowance. One that doesn't agree conflicts if the log has another
rock at its very depth, and otherwise the log can't say. The allowance changes no range or length.

Confirmed pieces lie at one position together. Of the positions where their block could lie, those
are kept where neither of its outer ends, and none of its joins, conflicts with the log. A confirmed
join agrees if it agrees at a kept position. If none is kept, all the block's joins conflict, and the
details say so. Otherwise the log can't say, as also for a block with no range.

| Angles differ by | The log agrees | The log can't say | The log conflicts |
|-|-|-|-|
| up to 5° | ✓ good | ~ fair, or ? weak if the rocks differ | ✗ poor |
| up to 15° | ~ fair | ? weak, or ✗ poor if the rocks differ | ✗ poor |
| more | ✗ poor | ✗ poor | ✗ poor |

## When a piece breaks
`s` asks how far from end A the selected piece has broken, and for the rock and the angle at the
break. If both ends have one rock, a blank means that. If they differ, she has to type a rock, which
may be any.

The part with end A keeps the number, and the break becomes its end B. The other part gets the lowest
free number, which the notice tells her to write on it. Its end A is the break, and its end B is the
old one, with any fit or rulings that it had.

The two parts lie where the piece lay, facing as it did, and their fit is confirmed. It's one step to
undo. A piece of 1 mm is too short to break.

## Finding a mate
`t` and `b` try both outer ends of every other piece or confirmed block, as if it had been *brought*:
taken from where it lies, flipped if need be, and put directly against the selected end. It's left
out if that would overfill the run, or if the angles and the log would make the join poor.

```
╭ Mates for piece 1, end B: shale 40° ───────────────────────────────────────╮
│ Grade     ! End Rock                                  Angle Length Now in  │
│ ✓ good       3B shale                                   43° 200 mm loose   │
│ ~ fair       4A shale                                   50° 100 mm loose   │
│ ✓ good    !  6B coal                                    40° 150 mm loose   │
│ ruled out    2A shale                                   41° 200 mm run 2   │
│ Run 1 has 700 mm of room left.                                             │
```

"3B" is end B of piece 3, and the length is all that would move. A `!` says that the piece would
itself conflict with the log. Rows with no `!` come first, and then they go by the better grade, the
smaller difference of angles, the lower number, and A before B. Ruled-out rows go after all the others.

| Key | What it does in the list |
|-|-|
| `↑`, `↓`, Esc | Choose a row, or close the list. |
| Enter | Bring it and select it, so that the same key carries on from its far end. |
| `c` | The same, and confirm the fit too. |
| `x` | Rule the two ends out, or take that back. |

*Ruled out* means that she has tried the two ends, and they don't fit. Their join is then poor
wherever they meet, on the screen and in the CSV, whatever the table above gives. The ruling is saved
with the tray, and lasts until she takes it back, confirms that join or removes either piece.

A ruling across a marker isn't in either end's list if neither run has room for the other's piece. To
take it back, select the piece above the marker and press `0` to set it loose. Press `b`, then `x` on
the ruled-out row, and Esc. The run's digit then sends the piece back to where it was, as does
carrying it to that run.

## Limits
- A terminal sends Alt and a key as Esc and that key, so the two are taken as Alt if they arrive
  together, or within 50 ms. A key that follows Esc that quickly, as over a slow link or while the
  program is busy, is lost along with the Esc. If a link holds the two further apart, they count as
  Esc and a command. Alt-Esc has to arrive in one piece.
- A marker that's added inside a run splits its pieces by a guess: as many as fit stay above it. A
  piece may end up in the wrong run, with a range that misses its true depth. The form says so, and
  names the last piece above the marker and the first below, so that she can check them. To change a
  marker's depth, use `E`, which moves nothing.
- Work that can't be saved is only printed, as JSON, when the program ends. So it's lost if she closes
  the terminal and doesn't quit.
- Rock names are respelled, since only the form that's compared is kept. "Weißstein" is saved as
  "weissstein", and "ψαμμίτης" as "ψαμμίτησ". Each run of white space and control characters becomes
  one space, or nothing at either end, so a name with nothing else is blank. That's so whether it's
  typed, pasted or read from a file.
- The list of mates compares each end with all of the log where it could lie. With 1,000 loose pieces
  and 100 intervals it opens in under 0.1 s, but with 3,000 of each it takes about 4 s.
- There are seven patterns. The eighth rock has the first one's, and only color tells them apart. The
  legend is one line, which holds about six.

## What's proved
These hold for every tray, including one that's read from a file. The proofs cover the tray, the log
and what's worked out from them. They don't cover the keys, the screen or saving, and they don't rule
out a panic. A *block* is a set of pieces that are confirmed as fitting, or one piece by itself.

**Lengths and depths**
- The pieces between two markers never total more than the distance between them. Moving, bringing or
  correcting a piece is refused exactly when it would overfill a run, and then nothing changes.
- A run's missing length is exactly that distance less its pieces. The total for all the runs is
  exact too.
- In a run, each piece's range is longer than the piece by exactly the missing length. If the run has
  the right pieces in the right order, each one's true depth is inside its range, wherever the
  missing core was.
- A loose piece's range has just the depths at which it, and any pieces confirmed with it, lie
  between the first marker and the last.

**Changes**
- No two pieces have the same number, and a new piece gets the lowest one that's free.
- Pieces with confirmed fits move whole and flip whole, and the same ends touch after a flip.
- Moving, flipping, confirming, releasing and changing markers never lose, copy or resize a piece.
  Adding, correcting or removing a piece leaves the others alone.
- A break puts two confirmed parts in the piece's place, facing as it did. The part with end A keeps
  the number, the other has the old end B, and both get the same rock and angle at the break.
- A break's form only accepts a blank rock if both ends have one rock, and then gives that one. What
  counts as blank is only tested.
- The two parts total exactly the old length, so a break is never refused for lack of room. It changes
  no run's missing length, and no other piece's measurements, order or range. It may change grades.
- Correcting a marker changes nothing else, so no piece moves. It's refused exactly when there's no
  such marker, the depth is the same, it would reach or pass another marker, or it would overfill a
  run. Then nothing changes, and if it says which run and by how much, that's right.
- A log entry replaces what the log says at its own depths, and at no others.
- A file's markers, pieces, rulings and log are checked once they're read, and are accepted exactly
  when they keep the rules.

**Grades**
- An unconfirmed join is good exactly when it isn't ruled out, its angles are within 5°, and the log
  has its two rocks meeting within 10 mm of a depth where the pieces could touch. It conflicts with
  the log exactly when they could touch somewhere, but it conflicts at every such depth.
- A piece agrees with the log exactly when it could lie where both its ends agree. It conflicts
  exactly when it has a range, but wherever it lies in that range, one of its ends conflicts.
- A confirmed join is good exactly when its angles are within 5°, and it agrees with the log at a
  position where none of its block's joins or outer ends conflicts. It conflicts exactly when the
  block has a range, but no such position.
- A block's joins never conflict if it could lie where the log has no other rock at any of its
  pieces' ends.
- A join is poor if it's ruled out, if it conflicts with the log, or if its angles are more than 15°
  apart. Whether the remaining joins are fair, weak or poor is only tested. The list of mates relies
  on that too, to order its rows and to leave out the poor ones.

Each piece, each unconfirmed join and each confirmed block is compared with the log by itself, and
only at ends and joins. So good joins don't prove that a whole run matches the log. For a loose
piece, "could lie" and "could touch" include runs that are already full.

**Mates and rulings**
- The list has one row for each outer end of each other block, and no other rows. It leaves an end out
  exactly when bringing it would overfill the run, or the angles and the log would make the join poor.
- The rows are in the order that "Finding a mate" gives. Each shows the end, grade, length and `!`
  that she'd find after bringing it. Confirming the fit, as `c` does, may change the grade, even from
  good to poor.
- Bringing a mate moves its block whole, against the end that was asked for. Every other block keeps
  its order and its direction.
- A join is ruled out exactly when she has ruled out its own two ends, whichever is above.
- Ruling out two ends rules out no others. The ruling lasts until she takes it back, confirms that fit
  or removes either piece. After a break, the old ends keep theirs, and the new ends have none.
- No ruling names a piece that isn't there, one piece twice, or a confirmed fit.

## What's only tested
- That each key asks for the right change, and that undo and redo step through just the real ones.
  Generated keys on generated trays are compared with a plain model, src/model.tests. That also
  covers which run a piece ends up in when a marker is added or removed, and in what order.
- That no key with Alt closes a form or changes the tray, and that outside a form it does nothing.
- That the list is for the selected end, that the screen shows its rows and the room that's left,
  and that Enter, `c` and `x` act on the highlighted one. test/mates.py times it.
- That end A is the upper one until a piece is flipped, which pieces are taken as neighbors, and the
  table of grades, apart from what's proved above.
- What the notices and the forms say, that a join's details fit on the screen, and when they say that
  a block conflicts with the log.
- Reading what's typed, including a break's limits, that its blank rock is accepted when the ends have
  one rock, and that a correction changes only the field that was retyped.
- That names which differ only in their spacing are one rock, and that no name in the CSV has a
  control character.
- That the screen, the file and the CSV show the proved lengths, ranges and grades, and that the log
  is drawn at the right depths. The grades in the lanes and the CSV are compared with a model that
  tries every millimeter, src/joins.tests. Nothing checks the colors.
- Saving: that the JSON reads back as the same tray, damaged files, a failing disk, a power cut, a
  kill, and a file that another program has changed or removed.

That each length, depth and angle is within its limits is checked at run time, as it's typed or read.

# The Dropped Core Tray

A full-screen terminal program that helps a curator put a spilled tray of drill core back in order.
She enters the surviving depth markers, the original log and each piece, and then moves and flips
the pieces while every join is graded. The order is saved as she goes, with a possible depth range
for each piece.

```
─ Run 1  120.000–121.500 m  280 mm missing  4 pieces, 1,220 mm ─────────────────
log :::::::::::::::::::::::::::::::::::≡≡≡≡≡≡≡≡≡≡≡≡≡≡≡≡≡≡≡≡≡≡≡≡≡≡≡≡≡≡≡≡≡≡≡≡≡≡≡≡
    ┃│::: 3→ ::::/═/: 6→ :/ /::::::: 5← ≡≡≡≡≡≡≡≡/ /≡≡≡≡ 1→ ≡≡≡≡≡/ ···missing···┃
     90╌╌╌╌╌╌╌╌╌35✓37╌╌╌╌55✓53╌╌╌╌╌╌╌╌╌╌╌╌╌╌╌╌╌22✓24╌╌╌╌╌╌╌╌╌╌╌66
─ Run 2  121.500–123.000 m  complete  4 pieces, 1,500 mm ───────────────────────
log ≡≡≡≡≡≡≡≡≡≡≡≡≡≡≡≡≡≡≡≡+++++++++++++++░░░░░░░░░░░░░░░░░░░░░░░░░░░░░░░░░░░░░░░░
    ┃│≡≡≡≡≡≡≡ 7→ +++++++/ │++++ 2← ░░░░/ /░░░░░░░ 4→ ░░░░░░░/ /░░░░░ 8← ░░░░░░│┃
    ✗88╌╌╌╌╌╌╌╌╌╌╌╌╌╌╌╌73~81╌╌╌╌╌╌╌╌╌╌58✓56╌╌╌╌╌╌╌╌╌╌╌╌╌╌╌╌12✓14╌╌╌╌╌╌╌╌╌╌╌╌╌90
:: sandstone  ≡≡ shale  ++ coal  ░░ limestone
 Piece 6  180 mm, end A up, within 120.280–120.740 m (280 mm of play)
 Top      ✓ good  sandstone 37° fits 3's sandstone 35°, log agrees
 Bottom   ✓ good  sandstone 55° meets 5's sandstone 53°, log agrees
 Log      agrees  120.000–120.700 m sandstone  120.700–121.900 m shale
```

## Running it

    stet build                           # writes tmp/main
    cp examples/spilled.json tray.json   # leave this out to start an empty tray
    tmp/main tray.json
    tmp/main --csv tray.json             # prints the order and the depth ranges

In the example, press `↓` `↓` to reach the loose pieces, and `1` to send the selected one to run 1.

| Key | What it does |
|-|-|
| `m`, `M` | Add depth markers, in meters, or remove one. Include the tray's two ends. |
| `l` | Enter the original log, an interval at a time. |
| `a`, `e`, `x` | Add pieces, edit one or remove one. Lengths are in millimeters, and angles in degrees to the core's axis. |
| Arrows, `g` | Select a piece, or go to one by its number. |
| Space | Hold the piece, so that the arrows move it, or put it down. |
| `1` to `9`, `0` | Send it to the end of that run, or set it loose. A *run* is the lane between two markers. |
| `f` | Flip it. |
| `c` | Confirm its fit with the next piece, or release that fit. |
| `u`, `r`, `?`, `q` | Undo, redo, help, quit. |

A join is graded by how far apart its two angles are, and by whether the log has those two rocks
meeting at any depth where the join could be. A `!` marks a piece whose own ends conflict with the log.

| Angles differ by | The log agrees | The log can't say | The log conflicts |
|-|-|-|-|
| up to 5° | ✓ good | ~ fair, or ? weak if the rocks differ | ✗ poor |
| up to 15° | ~ fair | ? weak, or ✗ poor if the rocks differ | ✗ poor |
| more | ✗ poor | ✗ poor | ✗ poor |

## What's proved
- The pieces between two markers never total more than the distance between them, in any tray,
  including one that's read from a file. A move is refused only if it would break that.
- A run's missing length is exactly that distance less its pieces, and each of its pieces has a
  range that's longer than the piece by exactly that much.
- If a run has the right pieces in the right order, each one's true depth is inside its range,
  wherever the missing core was.
- Pieces with confirmed fits move whole and flip whole, and the same ends touch after a flip.
- Moving, flipping, confirming, releasing and changing markers never lose, copy or resize a piece.
- A join is good exactly when its angles are within 5° and the log's verdict is that it agrees.

## What's only tested
- The log's verdict, against a model that has a rock for each millimeter, and the depths that it's
  asked about.
- The ranges of loose pieces, which run a piece ends up in when a marker changes, and that no two
  pieces have the same number.
- That each key asks for the right change, that undo takes it back, and that the screen, the file and
  the CSV show the proved lengths and ranges.
- Saving: reading back, damaged files, a failing disk, a power cut, a kill, and two copies at once.

import extra/term_ui as ui
import ./measure { Length }
import ./rock_log { Span }
import ./samples { tray_of, worked_example }
import ./screens { down, press, render, right }
import ./tray { Place }

// The rows of the lanes, which are below the title bar.
fn drawn(work: Restoration, keys: Str, columns: Int, rows: Size) -> Text {
  var app = App { work }
  press(edit app, keys, (columns, 30)).lines()[1..=rows].join("\n")
}

// The log has 200 mm of coal (:), 200 of shale (≡) and 300 of chalk (+), and then a gap.
fn three_beds(lengths: List<Length>) -> Restoration {
  var work = Restoration { tray: tray_of([5000, 6000], [lengths]) }
  work.log.record(Span { top: 5000, bottom: 5200 }, "coal")
  work.log.record(Span { top: 5200, bottom: 5400 }, "shale")
  work.log.record(Span { top: 5400, bottom: 5700 }, "chalk")
  work
}

test "the log is drawn to the same scale as the pieces and the missing length under it" {
  // Each column is 20 mm.
  expect drawn(three_beds([200, 200]), "", 55, 4) == """
    ─ Run 1  5.000–6.000 m  600 mm missing  2 pieces, 400 m
    log ::::::::::≡≡≡≡≡≡≡≡≡≡+++++++++++++++
        ┃/≡ 1→ ≡≡/ /≡ 2→ ≡≡/ ······ 600 mm missing ·······┃
         30╌╌╌╌╌60✗30╌╌╌╌╌60
    """
}

test "in a run that wraps, each row has the log for its own depths" {
  // The rows begin 0, 400 and 800 mm down the run.
  expect drawn(three_beds([100, 100, 100, 100, 100, 100, 200]), "", 33, 9) == """
    ─ Run 1  5.000–6.000 m  200 mm mi
    log ::::::::::::::≡≡≡≡≡≡≡≡≡≡≡≡≡≡
        ┃/≡1→≡/ /≡2→≡/ /≡3→≡/ /≡4→≡/
         30╌╌60✗30╌╌60✗30╌╌60✗30╌╌60
    log +++++++++++++++++++++
         /!5→≡/ /≡6→≡/ /≡≡≡ 7→ ≡≡≡≡/
        ✗30╌╌60✗30╌╌60✗30╌╌╌╌╌╌╌╌╌60
    log
         ····· 200 mm missing ······┃
    """
}

test "directions, fits, grades and conflicts are marked where they are" {
  expect drawn(worked_example(), "c{right}f{down}f", 70, 11) == """
    ─ Run 1  10.000–11.000 m  100 mm missing  3 pieces, 900 mm ───────────
    log :::::::::::::::::::::::::≡≡≡≡≡≡≡≡≡≡≡≡≡≡≡≡≡≡≡≡≡≡≡≡≡≡≡≡≡≡≡≡≡≡≡≡≡≡≡≡
        ┃/!≡≡≡≡≡ 2← ::::::/═/!: 1← :::│ /≡≡≡≡≡≡≡≡ 3→ ≡≡≡≡≡≡≡≡≡/ ·missing·┃
         70╌╌╌╌╌╌╌╌╌╌╌╌╌╌42✗40╌╌╌╌╌╌╌90✗60╌╌╌╌╌╌╌╌╌╌╌╌╌╌╌╌╌╌╌33
    ─ Run 2  11.000–12.000 m  400 mm missing  1 piece, 600 mm ────────────
    log ≡≡≡≡≡≡≡≡≡≡≡≡≡≡≡≡≡≡≡≡≡≡≡≡≡≡≡≡≡≡≡≡≡≡≡≡≡≡≡≡≡≡≡≡≡≡≡≡≡≡≡≡≡≡≡≡≡≡≡≡≡≡≡≡≡
        ┃/≡≡≡≡≡≡≡≡≡≡≡≡≡≡≡≡ 4← ≡≡≡≡≡≡≡≡≡≡≡≡≡≡≡≡/ ···· 400 mm missing ·····┃
        ✗60╌╌╌╌╌╌╌╌╌╌╌╌╌╌╌╌╌╌╌╌╌╌╌╌╌╌╌╌╌╌╌╌╌╌30
    ─ Loose  1 piece, 250 mm ─────────────────────────────────────────────
         /≡≡ 5→ ≡≡≡/
         30╌╌╌╌╌╌╌60
    """
}

test "the selected piece is highlighted, and its whole block while it's held" {
  var app = App { work: worked_example() }
  expect ui.highlighted_text(render(edit app, "c{right}")).lines()[1..] == ["42╌╌╌╌╌╌╌╌╌╌╌╌╌╌╌╌╌70"]
  expect ui.highlighted_text(render(edit app, " ")).lines()[1..]
    == ["90╌╌╌╌╌╌╌╌╌╌4042╌╌╌╌╌╌╌╌╌╌╌╌╌╌╌╌╌70"]
}

test "the selected piece is always on the screen, and arrows show where there's more" {
  work = Restoration { tray: tray_of([0, 900, 1800], List.filled(3, List.filled(9, Length(100)))) }
  var app = App { work }
  number = each(1..=27)

  // There's room for four rows of the lanes, and each lane wraps.
  frame = render(edit app, "g{number}\r", (33, 13))
  shown = frame.text().lines()[1..=4].join("\n")
  expect shown.contains(":{number}→") or shown.contains(" {number}→")
  expect ui.highlighted_text(frame).lines()[1..].size == 1
  if number == 1 { expect shown.contains("▼") and not shown.contains("▲") }
  if number == 27 { expect shown.contains("▲") and not shown.contains("▼") }
}

test "each join keeps its own grade when the lane is scrolled" {
  // Only the join above piece 14 has angles that match.
  var work = Restoration { tray: tray_of([], [List.filled(27, Length(100))]) }
  for block in 13..27 { work.tray.flip(Place { lane: 0, block }) }
  for _ in 0..each(0, 26) { work.tray.confirm_fit(Place { lane: 0, block: 0 }) }
  var app = App { work }
  number = each(1..=27)
  screen = press(edit app, "g{number}\r", (33, 16))
  lines = screen.lines()[1..=7]
  for at in 1..lines.size {
    if lines[at - 1].contains("/") {
      expect lines[at].contains("~60") == lines[at - 1].contains("14←")
    }
  }
}

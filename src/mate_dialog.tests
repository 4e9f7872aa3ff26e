import ./piece { Shape }
import ./restoration { Restoration }
import ./samples { cut, face, layout, one_run, shape_of, spill, spill_with_ruling, tray_with }
import ./screens { down, escape, left, paste, press, render, up }
import ./tray_file

// The list's rows, with one space between their columns.
fn listed(screen: Str) -> List<Text> {
  cells = screen.lines().filter_map(line => line.split_text("│ ").get(1))
  cells.map(text => text.cut_text("│").0.words().list().join(" ")).filter(row => is_row(row))
}

fn is_row(text: Str) -> Bool { text.contains("° ") and text.contains(" mm ") }

// The ends that are listed, as in "2A 3B".
fn names(screen: Str) -> Text {
  ends = listed(screen).filter_map(row => row.words().first_where(word => word[0].is_digit()))
  ends.join(" ")
}

fn highlighted(edit app: App, keys: Str) -> Text {
  row = ui.highlighted_text(render(edit app, keys)).lines().first_where(line => is_row(line))
  (row else "").words().list().join(" ")
}

test "b lists the mates of a piece's bottom, and the room that's left in its run" {
  var app = App { work: spill() }
  screen = press(edit app, "b")
  expect screen.contains("Mates for piece 1, end B: shale 40°")
  expect screen.contains("Run 1 has 700 mm of room left.")
  expect listed(screen) == [
    "✓ good 2A shale 41° 200 mm run 2",
    "✓ good 3B shale 43° 200 mm loose",
    "✓ good 4B shale 37° 100 mm loose",
    "~ fair 4A shale 50° 100 mm loose",
    "✓ good ! 6B coal 40° 150 mm loose",
  ]

  corrected = press(edit app, "{escape}g5\re\x15700\r\r\r\r\rg1\rb")
  expect listed(corrected)[0] == "✓ good 5A shale 40° 700 mm loose"
}

test "t lists the mates of its top, or says that there are none" {
  var app = App { work: spill() }
  screen = press(edit app, "t")
  expect screen.contains("piece 1, end A: shale 90°") and screen.contains("no likely mates")
  expect listed(screen).is_empty() and screen.contains("700 mm of room")
  expect names(press(edit app, "{escape}{down}t")) == "1B 5A 3B 4B 6B 4A 6A"
}

test "a confirmed block is listed by its outer ends, with its whole length" {
  var app = App { work: spill() }
  screen = press(edit app, "g3\rcg1\rb")
  expect names(screen) == "2A 4B 6B" and listed(screen)[1] == "✓ good 4B shale 37° 300 mm loose"
}

test "the list is for the block's own end, whichever of its pieces is selected" {
  (keys, expected) = each(
    ("b", "piece 4, end B: shale 37°"),
    ("t", "piece 3, end A: coal 60°"),
    ("fb", "piece 3, end A: coal 60°"),
  )
  var app = App { work: spill() }
  screen = press(edit app, "g3\rcg{each(3, 4)}\r{keys}")
  expect screen.contains(expected) and not screen.contains("room")
}

test "the list puts down a held piece, takes the keys until it's closed, and changes nothing" {
  var app = App { work: spill() }
  expect press(edit app, " b{down}f0ua?").contains("Mates for")
  expect not press(edit app, escape).contains("Mates for")
  expect app == App { work: spill() }
}

test "with no piece selected, there's a notice and no list" {
  var app = App {}
  screen = press(edit app, each("b", "t"))
  expect screen.contains("No piece is selected.") and not screen.contains("Mates for")
}

test "the highlight starts on the first row, and stops at both ends" {
  var app = App { work: spill() }
  expect highlighted(edit app, "b").contains("2A")
  expect highlighted(edit app, "{up}{down}").contains("3B")
  expect highlighted(edit app, "{down.repeat(9)}{up}").contains("4A")
  expect highlighted(edit app, "{escape}b").contains("2A")
}

test "a long list scrolls, and a long rock name hides no other column" {
  rock = "very long ".repeat(9) + "shale"
  shapes = List.filled(60, shape_of(99_999_999, (rock, 40), (rock, 41)))
  var app = App { work: Restoration { tray: tray_with([], [shapes]) } }
  screen = press(edit app, "b")
  expect names(screen).starts_with("2B 3B ") and not names(screen).contains("60A")
  expect screen.contains("Mates for piece 1, end B: very long") and screen.contains("… 41° ─")

  last = highlighted(edit app, down.repeat(117))
  expect last.starts_with("~ fair 60A very long") and last.ends_with("… 40° 99,999,999 mm loose")
}

test "Enter brings the mate and selects it, in one step" {
  var app = App { work: spill() }
  screen = press(edit app, "b{down}\r")
  expect layout(app.work.tray) == "1 3' | 2 | 4 5 6" and not screen.contains("Mates for")
  expect screen.contains("Piece 3  200 mm, end B up, within 10.300–11.000 m")
  expect screen.contains("✓ good  shale 43° meets 1's shale 40°")
  _ = press(edit app, "u")
  expect app.work == spill() and app.past.is_empty()
}

test "c confirms the fit in that same step, and the list carries on from the far end" {
  var app = App { work: spill() }
  expect press(edit app, "b{down}c").contains("Confirmed the fit.")
  expect layout(app.work.tray) == "1=3' | 2 | 4 5 6"
  screen = press(edit app, each("b", "g1\rb"))
  expect screen.contains("piece 3, end A: coal 60°") and screen.contains("no likely mates")
  _ = press(edit app, "{escape}u")
  expect app.work == spill() and app.past.is_empty()
}

test "a mate for a top goes above it" {
  var app = App { work: spill() }
  _ = press(edit app, "{down}t{down.repeat(3)}\r")
  expect layout(app.work.tray) == "1 | 4 2 | 3 5 6"
}

test "a block is brought and flipped whole, and its touching piece is selected" {
  var app = App { work: spill() }
  _ = press(edit app, "g3\rcg1\rb{down}\r")
  expect layout(app.work.tray) == "1 4'=3' | 2 | 5 6" and app.selected()?.piece.number == 4
}

test "a full run's own pieces are listed, and one that's in place already isn't a step to undo" {
  lanes: List<List<Shape>> = [
    [
      shape_of(100, ("shale", 90), ("shale", 40)),
      shape_of(200, ("shale", 70), ("shale", 10)),
      shape_of(300, ("shale", 42), ("coal", 38)),
    ],
    [shape_of(1, ("shale", 40), ("shale", 40))],
  ]
  var app = App { work: Restoration { tray: tray_with([10_000, 10_600], lanes) } }
  expect listed(press(edit app, "b"))
    == ["~ fair 3A shale 42° 300 mm run 1", "? weak 3B coal 38° 300 mm run 1"]
  _ = press(edit app, "\r")
  expect layout(app.work.tray) == "1 3 2 | 4"
  _ = press(edit app, "g1\rb\r")
  expect layout(app.work.tray) == "1 3 2 | 4" and app.selected()?.piece.number == 3
  _ = press(edit app, "u")
  expect layout(app.work.tray) == "1 2 3 | 4" and app.past.is_empty()
}

test "an empty list has nothing to choose" {
  var app = App { work: spill() }
  expect press(edit app, "t{down}\rcx").contains("no likely mates")
  expect app.work == spill() and app.past.is_empty()
}

test "x rules a mate out, and its row goes last while the highlight stays" {
  var app = App { work: spill() }
  screen = press(edit app, "bx")
  expect names(screen) == "3B 4B 4A 6B 2A" and screen.contains("Ruled out 2A.")
  expect listed(screen)[4] == "ruled out 2A shale 41° 200 mm run 2"
  expect highlighted(edit app, "").contains("3B") and app.work == spill_with_ruling()
}

test "ruled-out rows keep their order among themselves, and x again takes a ruling back" {
  var app = App { work: spill() }
  screen = press(edit app, "b{down.repeat(4)}x{up}x{up.repeat(2)}x")
  expect names(screen) == "2A 4B 3B 4A 6B" and listed(screen)[4].starts_with("ruled out ! 6B")
  expect press(edit app, "{down}x").contains("Took back the ruling on 3B.")
  expect names(press(edit app, "")) == "2A 3B 4B 4A 6B"
  expect highlighted(edit app, "").starts_with("✓ good 4B")
  _ = press(edit app, "{escape}uuuu")
  expect app.work == spill() and app.past.is_empty()
}

test "a ruling outlasts a restart, moves and flips, until its join is confirmed" {
  var app = App { work: spill() }
  _ = press(edit app, "bx")
  app = App { work: tray_file.decode(tray_file.encode(app.work)) }
  expect listed(press(edit app, "{down}t")).last() == "ruled out 1B shale 40° 300 mm run 1"
  expect press(edit app, "{escape}1").contains("✗ poor  ruled out by you")

  swapped = press(edit app, "fg1\rfg2\r {left} ")
  expect layout(app.work.tray) == "2' 1' | | 3 4 5 6" and swapped.contains("41✗40")
  expect press(edit app, "c").contains("41✓40") and press(edit app, "c").contains("41✓40")
}

test "a ruled-out mate is poor if it's brought, and c takes the ruling back in the same step" {
  var app = App { work: spill_with_ruling() }
  expect press(edit app, "b{down.repeat(4)}\r").contains("✗ poor  ruled out by you")

  screen = press(edit app, "ub{down.repeat(4)}c")
  expect screen.contains("took back your ruling") and screen.contains("40✓41")
  _ = press(edit app, "u")
  expect app.work == spill_with_ruling()
}

test "a ruling outlasts a correction, but doesn't pass to a new piece with the same number" {
  ruled_out = "ruled out 2A shale 41° 190 mm run 2"
  var app = App { work: spill_with_ruling() }
  expect listed(press(edit app, "{down}e\x15190\r\r\r\r\r{up}b")).last() == ruled_out

  screen = press(edit app, "{escape}{down}xa190\rshale\r41\r\r70\r{escape}g1\rb")
  expect listed(screen)[0] == "✓ good 2A shale 41° 190 mm loose"
  expect listed(press(edit app, "{escape}uug1\rb")).last() == ruled_out
}

test "a ruling across a marker, between full runs, is taken back from the loose lane" {
  shapes: List<Shape> = [cut(100, "shale", "shale"), cut(100, "shale", "shale")]
  unruled = Restoration { tray: tray_with([0, 200, 400], [shapes, shapes]) }
  var app = App { work: unruled }
  app.work.tray.toggle_ruling(face(0, 1, :bottom), face(1, 0, :top))
  expect not names(press(edit app, "g2\rb")).contains("3A")
  expect highlighted(edit app, "{escape}0b{down.repeat(5)}").starts_with("ruled out 3A")
  _ = press(edit app, "x{escape}1")
  expect app.work == unruled
}

test "a piece whose rock has a stray space agrees with the log, and is listed as a mate" {
  var app = App {
    work: one_run(11_000, [("red shale", 11_000)], [cut(300, "red shale", "red shale")]),
  }

  name: Text = each("red  shale", "red\u{a0}shale", paste("red\tshale"))
  screen = press(edit app, "a200\r{name}\r40\r\r40\r{escape}")
  expect app.selected()?.piece.shape == cut(200, "red shale", "red shale")
  expect screen.lines().has(":: red shale") and screen.contains(" Log      agrees ")
  expect listed(press(edit app, "g1\rb"))
    == ["✓ good 2A red shale 40° 200 mm loose", "✓ good 2B red shale 40° 200 mm loose"]
}

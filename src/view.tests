import ./actions { Actions, Start }
import ./samples {
  brittle, layout, shape_of, spill_with_ruling, tray_of, tray_with, worked_example,
}
import ./depths { Range }
import ./measure { Depth, Length }
import ./piece { End, Number, Piece }
import ./restoration { Restoration }
import ./screens { down, escape, left, press, right, up }
import ./tray_file

test "pieces are entered one after another, and end B's rock defaults to end A's" {
  var app = App {}
  screen = press(edit app, "a215\rShale\r35\r\r90\r80\rcoal\r10\rshale\r20\r")
  expect screen.contains("Added piece 2")
  [first, second] = app.work.tray.pieces() else panic("two were entered")
  expect first.shape.length == 215 and first.top().angle == 35 and first.bottom().rock == "shale"
  expect second.top().rock == "coal" and second.bottom().angle == 20
}

test "the number that she's told to write on a piece is the one that it gets" {
  var app = App { work: worked_example() }
  expect press(edit app, "{right}xa215\rshale\r35\r\r90\r").contains("Added piece 2.")
  expect layout(app.work.tray) == "1 3 | 4 | 5 2"
}

test "a mistake keeps what was typed, and goes back to its field" {
  var app = App {}
  expect press(edit app, "a215\rshale\r95\r\r90\r").contains("from 0 to 90")
  expect app.work.tray.pieces().is_empty()

  app = App {}
  _ = press(edit app, "a215\rshale\r95\r\r90\r\x7f\r\r\r")
  expect app.work.tray.pieces().map(piece => piece.top().angle) == [9]
}

test "Esc closes a form and adds nothing" {
  var app = App {}
  expect not press(edit app, "a215\r{escape}").contains("Add a piece")
  expect app.work.tray.pieces().is_empty()
}

test "markers make runs, and an empty run is all missing" {
  var app = App {}
  expect press(edit app, "").contains("Press m")
  expect press(edit app, "m120\r121.5\r120\r").contains("already a marker")
  screen = press(edit app, escape)
  expect screen.contains("Run 1  120.000–121.500 m  1,500 mm missing")
  expect screen.contains("··· 1,500 mm missing ···")
}

test "removing a marker says which pieces it displaced, and the cursor goes with them" {
  var app = App { work: worked_example() }
  expect press(edit app, "{right}M\r").contains("3 pieces went loose")
  expect layout(app.work.tray) == "4 | 5 1 2 3" and app.selected()?.piece.number == 2
}

test "the marker that's offered for removal is the one above the cursor" {
  var app = App { work: worked_example() }
  _ = press(edit app, "{down}M\r")
  expect app.work.tray.markers == [10_000, 12_000]
}

test "a single missing millimeter is drawn, and a full run has none" {
  var app = App { work: Restoration { tray: tray_of([0, 9000], [[8999]]) } }
  screen = press(edit app, "")
  expect screen.contains("m  1 mm missing") and screen.contains("·missing·┃")

  app = App { work: Restoration { tray: tray_of([0, 9000], [[9000]]) } }
  expect press(edit app, "").contains("complete") and not press(edit app, "").contains("·")
}

test "the title bar adds up what's missing from every run, and a loose piece doesn't lessen it" {
  var app = App {
    work: Restoration { tray: tray_of([0, 1000, 1500, 3000], [[700], [480], [], [5]]) },
  }

  expect press(edit app, "").lines()[0].ends_with(" 1,820 mm missing from the runs")

  app = App { work: Restoration { tray: tray_of([1000], [[100]]) } }
  expect press(edit app, "").lines()[0] == " The Dropped Core Tray"
}

test "the cursor stops at the edges" {
  var app = App { work: worked_example() }
  _ = press(edit app, "{up}{left}{right.repeat(5)}")
  expect app.selected()?.piece.number == 3
  _ = press(edit app, down.repeat(5))
  expect app.selected()?.piece.number == 5
}

test "a long lane wraps, and scrolls to keep the cursor in view" {
  var app = App { work: Restoration { tray: tray_of([], [List.filled(150, 100)]) } }
  expect not press(edit app, "").contains("150→")
  screen = press(edit app, right.repeat(149))
  expect screen.contains("150→") and screen.contains("▲")
}

test "a held piece moves with the arrows, until it's put down" {
  var app = App { work: worked_example() }
  expect press(edit app, " {right.repeat(3)}").contains("Holding")
  expect layout(app.work.tray) == "2 3 1 | 4 | 5"
  _ = press(edit app, "{down}{left}{each(" ", escape)}{right}")
  expect layout(app.work.tray) == "2 3 | 1 4 | 5" and app.selected()?.piece.number == 4
}

test "a held piece passes over a run that has no room, and says so" {
  var app = App { work: Restoration { tray: tray_of([0, 500, 600], [[], [], [200]]) } }
  expect press(edit app, "{down}{down} {up}").contains("It went to run 1, since run 2 had no room.")
  expect layout(app.work.tray) == "1 | |"
}

test "a held piece that passes over runs says where it went, and the first that it skipped" {
  (lengths, notice, expected): (List<List<Length>>, Text, Text) = each(
    ([[300], [900]], "It went to run 3, since run 2 had no room.", "| 2 | 1 |"),
    ([[300], [900], [701]], "It went loose, since run 2 had no room.", "| 2 | 3 | 1"),
  )
  var app = App { work: Restoration { tray: tray_of([10_000, 11_000, 12_000, 13_000], lengths) } }
  expect press(edit app, " {down}").contains(notice) and layout(app.work.tray) == expected
}

test "of several runs that have no room, the notice names the nearest" {
  var app = App { work: Restoration { tray: tray_of([0, 150, 250], [[], [], [200]]) } }
  expect press(edit app, "{down}{down} {up}").contains("overfill run 2 by 100 mm")
  expect layout(app.work.tray) == "| | 1"
}

test "a digit sends a piece to that run, if it fits" {
  var app = App { work: worked_example() }
  expect press(edit app, "{down}{down}1").contains("overfill the run by 150 mm")
  expect press(edit app, "3").contains("no run 3") and app.work == worked_example()
  expect press(edit app, "2").contains("150 mm missing")
  _ = press(edit app, "{left}0")
  expect layout(app.work.tray) == "1 2 3 | 5 | 4"
}

test "every digit has its own run" {
  var app = App {
    work: Restoration { tray: tray_of(List.filled_by(11, i => Depth(100 * i)), [[100]]) },
  }

  run = each(1..=9)
  _ = press(edit app, "0{run}")
  expect app.work.tray.pieces_in(run - 1).size == 1
}

test "a refusal is shown only until the next key" {
  var app = App { work: worked_example() }
  expect not press(edit app, "{down}{down}1f").contains("overfill")
}

test "confirmed pieces move and flip as one, whichever is selected" {
  var app = App { work: worked_example() }
  expect press(edit app, "c{right}f").contains("═")
  expect layout(app.work.tray) == "2'=1' 3 | 4 | 5"
  _ = press(edit app, " {right} ")
  expect layout(app.work.tray) == "3 2'=1' | 4 | 5"
  _ = press(edit app, "c0")
  expect layout(app.work.tray) == "3 1' | 4 | 5 2'"
}

test "a fit can't be confirmed across a marker" {
  var app = App { work: worked_example() }
  expect press(edit app, "{right}{right}c").contains("No piece follows")
  expect app.work == worked_example()
}

test "undo and redo step through the changes, and a refusal isn't one" {
  var app = App { work: worked_example() }
  _ = press(edit app, "f{down}1u")
  expect app.work == worked_example() and press(edit app, "u").contains("nothing to undo")
  _ = press(edit app, "r")
  expect layout(app.work.tray) == "1' 2 3 | 4 | 5"
  expect press(edit app, "ucr").contains("nothing to redo")
}

test "the log is entered one interval after another" {
  var app = App { work: Restoration { tray: tray_of([10_000, 12_000], []) } }
  expect press(edit app, "l\r10.4\rSandstone\r\r10.4\rshale\r").contains("below the first")
  app.form = none
  screen = press(edit app, "l\r12\rshale\r{escape}")
  expect screen.contains("10.000–10.400 m sandstone  10.400–12.000 m shale")

  expect press(edit app, "l\x1511\r12\r\r{escape}").contains("10.400–11.000 m shale")
}

test "the selected piece's range and joins are spelled out, and follow a flip" {
  var app = App { work: worked_example() }
  before = press(edit app, right)
  expect before.contains("300 mm, end A up, within 10.200–10.600 m (100 mm of play)")
  expect before.contains("✓ good  sandstone 42° meets 1's sandstone 40°, log agrees")
  expect before.contains("40✓42") and before.contains("70~60") and before.contains("✓30")

  after = press(edit app, "f")
  expect after.contains("✗ poor  shale 70° meets 1's sandstone 40°, log conflicts")
  expect after.contains("40✗70") and after.contains("/!")
}

test "a flipped piece is corrected by its ends' names, and stays where it is" {
  var app = App { work: worked_example() }
  _ = press(edit app, "{right}fe\r\r\x1545\r\r\r")
  piece = app.selected()?.piece else panic("one is selected")
  expect piece.bottom() == End { rock: "sandstone", angle: 45 }
  expect piece.top() == End { rock: "shale", angle: 70 } and piece.shape.length == 300
  expect layout(app.work.tray) == "1 2' 3 | 4 | 5"
}

test "a correction that changes nothing closes the form, and is no step" {
  var app = App { work: brittle() }
  _ = press(edit app, "fue\r{each("", "\x15SHALE", " ")}\r\r\r\r")
  expect app.form is none and not press(edit app, "r").contains("nothing to redo")
  expect layout(app.work.tray) == "1' 2 | 3 4"
  expect press(edit app, "uu").contains("nothing to undo") and app.work == brittle()
}

test "a correction that changes something is one step, and ends redo" {
  var app = App { work: brittle() }
  expect press(edit app, "fue\x15299\r\r\r\r\rr").contains("nothing to redo")
  expect app.past.size == 1 and app.selected()?.piece.shape.length == 299
}

test "a log entry that's already there, or that erases nothing, is no step" {
  var app = App { work: brittle() }
  _ = press(edit app, "ful\x15{each("10\r10.5\rShale", "11\r12\r")}\r{escape}r")
  expect layout(app.work.tray) == "1' 2 | 3 4" and app.past.size == 1
}

test "a correction that would overfill the run is refused" {
  var app = App { work: worked_example() }
  expect press(edit app, "e\x15301\r\r\r\r\r").contains("overfill the run by 1 mm")
  expect app.work == worked_example()
}

test "a piece is removed, unless it has a confirmed fit" {
  var app = App { work: worked_example() }
  expect press(edit app, "cx").contains("Release this piece's fits")
  expect press(edit app, "c x").contains("Removed piece 1") and not app.is_holding
  expect layout(app.work.tray) == "2 3 | 4 | 5"
}

test "g finds a piece by its number" {
  var app = App { work: worked_example() }
  expect press(edit app, "g4\r").contains("Piece 4")
  expect press(edit app, "g{each("6", "0", "x")}\r").contains("No piece has that number")
}

test "the help fits on the screen, and takes the keys until it's closed" {
  var app = App { work: worked_example() }
  screen = press(edit app, "?f")
  expect help.lines().all(line => screen.contains(line)) and app.work == worked_example()
  expect not press(edit app, escape).contains("Help")
}

fn measurements(work: Restoration) -> List<Piece> {
  work.tray.pieces()
    .map(piece => Piece { ..piece, is_flipped: false })
    .sorted_by(piece => piece.number)
}

fn others(pieces: [Piece], number: Number?) -> List<Piece> {
  pieces.filter(piece => piece.number != number)
}

// Each confirmed fit, as the two ends that touch, such as "1B 2A".
fn fits(work: Restoration) -> Set<Text> {
  var found = Set<Text>()
  for block in work.tray.lanes.flat_map(blocks => blocks) {
    for i in 1..block.pieces.size {
      (upper, lower) = (block.pieces[i - 1], block.pieces[i])
      ends: List<Text> = [
        "{upper.number}{if upper.is_flipped { "A" } else { "B" }}",
        "{lower.number}{if lower.is_flipped { "B" } else { "A" }}",
      ]
      found.add(ends.sorted().join(" "))
    }
  }

  found
}

test "the rules hold whatever is pressed, and all of it can be undone" (
  start: Start,
  actions: Actions,
) {
  set_time_limit(120s)
  var app = App { work: start.work() }
  for action in actions {
    (pieces_before, fits_before) = (measurements(app.work), fits(app.work))
    (selected, lanes_before) = (app.selected()?.piece.number, app.work.tray.lanes)
    _ = press(edit app, action.keys(app.selected()?.piece), size: (20, 6))
    tray = app.work.tray
    screen = press(edit app, "", size: (80, 10 + 4 * tray.lanes.size + tray.pieces().size))

    pieces = measurements(app.work)
    match action {
      :undo | :redo => {}
      :add(_) => {
        expect pieces.size == pieces_before.size + 1
        expect others(pieces, app.selected()?.piece.number) == pieces_before
      }
      :correct(_, _) | :remove => expect others(pieces, selected) == others(pieces_before, selected)
      :snap(_, _, _) => {
        expect others(pieces_before, selected).all(piece => pieces.has(piece))
        expect pieces.sum(piece => piece.shape.length)
          == pieces_before.sum(piece => piece.shape.length)
      }
      else => expect pieces == pieces_before
    }

    if action is :correct_marker(_, _) { expect tray.lanes == lanes_before }
    match action {
      :toggle_fit | :undo | :redo => {}
      :mate(_, _, :confirm) => expect fits(app.work).has_all(fits_before)
      :snap(_, _, _) =>
        expect fits(app.work).size - fits_before.size == pieces.size - pieces_before.size
      else => expect fits(app.work) == fits_before
    }

    expect tray_file.decode(tray_file.encode(app.work)) == app.work
    for run in 0..tray.markers.size - 1 {
      core = tray.lanes[run].sum(block => block.pieces.sum(piece => piece.shape.length))
      missing = tray.markers[run + 1] - tray.markers[run] - core
      heading = screen.lines().first_where(line => line.contains("─ Run {run + 1} ")) else ""
      expect missing >= 0
      expect heading.contains(
        if missing > 0 { " {missing.with_commas()} mm missing" } else { "complete" }
      )
    }
  }

  _ = press(edit app, "u".repeat(actions.size), size: (20, 6))
  expect app.work == start.work()
}

test "a screen of any size can be drawn" {
  size = (each(0, 1, 6, 20, 300), each(0, 1, 9, 12))
  var app = App { work: worked_example() }
  expect press(edit app, each("", "c ", "cf", "a", "E", "m10.3\r", "?", "b", "t", "s"), size)
      .lines().size
    <= size.1
}

fn two_runs() -> App {
  App { work: Restoration { tray: tray_of([10_000, 11_000, 12_000], [[600], [300, 500]]) } }
}

test "a marker is corrected in one step, and every piece stays in its run" {
  var app = two_runs()
  screen = press(edit app, "{down}E\r11.01\r")
  expect app.work.tray.markers == [10_000, 11_010, 12_000] and layout(app.work.tray) == "1 | 2 3 |"
  expect screen.contains("Piece 2  300 mm, end A up, within 11.010–11.500 m")
  expect screen.contains("11.010 m  410 mm missing") and screen.contains("12.000 m  190 mm missing")
  _ = press(edit app, "u")
  expect app.work == two_runs().work and app.past.is_empty()
}

test "any marker can be corrected, until a run is exactly full" {
  (from, to, expected): (Text, Text, List<Depth>) = each(
    ("11", "11.2", [10_000, 11_200, 12_000]),
    ("11", "10.6", [10_000, 10_600, 12_000]),
    ("10", "10.4", [10_400, 11_000, 12_000]),
    ("10", "0", [0, 11_000, 12_000]),
    ("12", "11.8", [10_000, 11_000, 11_800]),
    ("12", "99999.999", [10_000, 11_000, 99_999_999]),
  )
  var app = two_runs()
  _ = press(edit app, "E\x15{from}\r{to}\r")
  expect app.work.tray.markers == expected and app.work.tray.lanes == two_runs().work.tray.lanes
  expect app.form is none
}

test "a marker's correction is refused with the reason, and nothing changes" {
  (from, to, reason) = each(
    ("11", "11.201", "That would overfill run 2 by 1 mm."),
    ("11", "10.599", "That would overfill run 1 by 1 mm."),
    ("10", "10.402", "That would overfill run 1 by 2 mm."),
    ("12", "11.797", "That would overfill run 2 by 3 mm."),
    ("11", "12", "That would reach or pass the marker at 12.000 m."),
    ("11", "13", "That would reach or pass the marker at 12.000 m."),
    ("11", "10", "That would reach or pass the marker at 10.000 m."),
    ("12", "9", "That would reach or pass the marker at 11.000 m."),
    ("11", "11.000", "The marker is already at that depth."),
    ("11.5", "11.5", "There's no marker at that depth."),
    ("11", "", "Give a depth in meters"),
  )
  var app = two_runs()
  expect press(edit app, "E\x15{from}\r{to}\r").contains(reason)
  expect app.work == two_runs().work and app.past.is_empty()
}

test "a refused correction goes back to the depth that's at fault" {
  var app = two_runs()
  _ = press(edit app, each("E\x1511\r11.3\r\x7f1\r", "E\x1511.5\r11.1\r\x7f\x7f\r\r"))
  expect app.work.tray.markers == [10_000, 11_100, 12_000]
}

test "a marker that's added among pieces says that the split is a guess, and where it is" {
  var app = two_runs()
  screen = press(edit app, "{down}M\rm11.01\r")
  expect layout(app.work.tray) == "1 2 | 3 |" and screen.contains("The split is a guess.")
  expect screen.contains("Piece 2 is the last above")
    and screen.contains("Piece 3 is the first below")
}

test "every split of a run's pieces, and nothing else, is called a guess" (start: Start) {
  set_time_limit(120s)
  before = start.work().tray
  for depth in 9450..=12_550 by 310 {
    if before.markers.has(depth) { continue }

    var app = App { work: start.work() }
    screen = press(edit app, "m{measure.meters_text(depth)}\r")
    run = before.markers.count(marker => marker < depth) - 1
    is_split = 0 <= run < before.markers.size - 1 and not before.lanes[run].is_empty()
    expect screen.contains("The split is a guess.") == is_split

    above = if is_split { app.work.tray.pieces_in(run).last() } else { none }
    below = if is_split { app.work.tray.pieces_in(run + 1).first() } else { none }
    for (piece, words) in [(above, "is the last above"), (below, "is the first below")] {
      expect screen.contains(words) == (piece is not none)
      if piece is some(named) { expect screen.contains("Piece {named.number} {words}") }
    }
  }
}

test "confirming a ruled-out join takes the ruling back, and releasing the fit doesn't restore it" {
  var app = App { work: spill_with_ruling() }
  expect press(edit app, "g2\r1").contains("40✗41")
  screen = press(edit app, "{left}c")
  expect screen.contains("took back your ruling") and screen.contains("40✓41")
  expect press(edit app, "c").contains("40✓41")
  expect not press(edit app, "c").contains("ruling")
  expect press(edit app, "uuu").contains("40✗41")
}

// The selected piece, as in "2: 150 mm, shale 41° over shale 55°, 10.300–10.750 m".
fn selection(app: App) -> Text {
  slot = app.selected() else panic("a piece is selected")
  range = slot.range else panic("it has a range")
  (piece, top, bottom) = (slot.piece, slot.piece.top(), slot.piece.bottom())
  ends = "{top.rock} {top.angle}° over {bottom.rock} {bottom.angle}°"
  "{piece.number}: {piece.shape.length} mm, {ends}, {measure.span_text(range.top, range.bottom)}"
}

fn described(take app: App, number: Number) -> Text {
  _ = press(edit app, "g{number}\r")
  selection(app)
}

test "s breaks the selected piece into two that are confirmed, in one step" {
  var app = App { work: brittle() }
  expect press(edit app, "{right}s").contains("Break piece 2, which is 400 mm")
  app.form = none
  screen = press(edit app, "s150\rshale\r55\r")
  expect layout(app.work.tray) == "1 2=5 | 3 4" and screen.contains("11.000 m  300 mm missing")
  expect selection(app) == "2: 150 mm, shale 41° over shale 55°, 10.300–10.750 m"
  expect described(app, 5) == "5: 250 mm, shale 55° over coal 70°, 10.450–11.000 m"
  expect screen.contains("✓ good  shale 55° fits 5's shale 55°") and app.form is none
  expect screen.contains("The new piece is 5. Write that number on the part with the old end B.")

  broken = copy app.work
  _ = press(edit app, "u")
  expect app.work == brittle() and app.past.is_empty()
  _ = press(edit app, "r")
  expect app.work == broken
}

test "if end B was up, the new piece is the upper one" {
  var app = App { work: brittle() }
  _ = press(edit app, "{right}fs150\rshale\r55\r")
  expect layout(app.work.tray) == "1 5'=2' | 3 4"
  expect described(app, 5) == "5: 250 mm, coal 70° over shale 55°, 10.300–10.850 m"
  expect selection(app) == "2: 150 mm, shale 55° over shale 41°, 10.550–11.000 m"
}

test "a piece that breaks keeps its confirmed fit, and the other piece keeps its range" {
  var app = App { work: brittle() }
  _ = press(edit app, "{down}c")
  expect described(app, 4) == "4: 100 mm, coal 44° over coal 37°, 10.200–11.000 m"
  _ = press(edit app, "s50\r Coal\r20\r")
  expect layout(app.work.tray) == "1 2 | 3=5=4"
  expect selection(app) == "3: 50 mm, coal 60° over coal 20°, 10.000–10.750 m"
  expect described(app, 4) == "4: 100 mm, coal 44° over coal 37°, 10.200–11.000 m"
  _ = press(edit app, "f")
  expect layout(app.work.tray) == "1 2 | 4'=5'=3'"
}

test "a break's blank rock is refused if the piece's ends differ, and she can then type one" {
  var app = App { work: brittle() }
  _ = press(edit app, "c{right}")
  confirmed = copy app.work
  screen = press(edit app, "s350\r\r55\r")
  expect app.work == confirmed and app.past.size == 1
  expect screen.contains("End A is shale and end B is coal.") and not screen.contains("blank")

  fitted = press(edit app, "{escape}s350\r\r55\rcoal\r\r")
  expect selection(app) == "2: 350 mm, shale 41° over coal 55°, 10.300–10.950 m"
  expect described(app, 5) == "5: 50 mm, coal 55° over coal 70°, 10.650–11.000 m"
  expect fitted.contains("✓ good  shale 41° fits 1's")
    and fitted.contains("✓ good  coal 55° fits 5's")
}

test "a break's blank rock is the piece's own, if both its ends have that" {
  var app = App { work: brittle() }
  expect press(edit app, "{down}s").contains("blank for the same as end A")
  _ = press(edit app, "{escape}s50\r\r20\r")
  expect described(app, 5) == "5: 150 mm, coal 20° over coal 43°, 10.050–11.000 m"
}

test "a break with a bad distance or angle is refused, and changes nothing" {
  (distance, angle, reason) = each(
    ("0", "55", "from 1 to 399."),
    ("400", "55", "from 1 to 399."),
    ("21.5", "55", "from 1 to 399."),
    ("", "91", "from 1 to 399."),
    ("150", "91", "from 0 to 90."),
    ("150", "", "from 0 to 90."),
  )
  var app = App { work: brittle() }
  expect press(edit app, "{right}s{distance}\rshale\r{angle}\r").contains(reason)
  expect press(edit app, "{escape}u").contains("nothing to undo") and app.work == brittle()
}

test "a refused break goes back to the field that's at fault, and a new form begins at the first" {
  keys = each(
    "400\rshale\r9\r\x7f\r\r\r",
    "40\r\r9\rshale\r\r",
    "40\rshale\r91\r\x7f\r",
    "7\rshale\r91\r{escape}s40\rshale\r9\r",
  )
  var app = App { work: brittle() }
  _ = press(edit app, "{right}s{keys}")
  expect selection(app) == "2: 40 mm, shale 41° over shale 9°, 10.300–10.640 m"
}

test "the part with end B gets the lowest free number" {
  var app = App { work: brittle() }
  expect press(edit app, "xg4\rs30\r\r10\r").contains("The new piece is 1.")
  expect layout(app.work.tray) == "2 | 3 4=1"
  expect described(app, 1) == "1: 70 mm, coal 10° over coal 37°, 10.030–11.000 m"
}

test "a piece in a full run can be broken, down to a part of 1 mm that can't" {
  whole = shape_of(400, ("shale", 90), ("shale", 40))
  var app = App { work: Restoration { tray: tray_with([10_000, 10_400], [[whole]]) } }
  expect press(edit app, "s399\rcoal\r80\r").contains("10.400 m  complete")
  expect press(edit app, right).contains("exactly at 10.399–10.400 m")
  expect selection(app) == "2: 1 mm, coal 80° over shale 40°, 10.399–10.400 m"
  expect press(edit app, each("s", " s")).contains("too short")
  expect app.form is none and not app.is_holding
  expect press(edit app, "{left}c{right}0").contains("10.400 m  1 mm missing")
}

test "s puts a held piece down, and says so if no piece is selected" {
  var app = App { work: brittle() }
  expect press(edit app, " s").contains("Break piece 1") and not app.is_holding

  app = App {}
  expect press(edit app, "s").contains("No piece is selected.") and app.form is none
}

test "a join that was ruled out is still ruled out once either of its pieces has broken" {
  var app = App { work: spill_with_ruling() }
  screen = press(edit app, "s100\r\r20\rg2\r1s50\r\r30\r")
  expect layout(app.work.tray).starts_with("1=7 2=8 |")
  expect screen.contains("ruled out by you: shale 41° meets 7's shale 40°")
  expect screen.contains("20✓20") and screen.contains("40✗41")
}

// What each piece's range is, by its number.
fn ranges(work: Restoration) -> Map<Number, Range?> {
  slots = List.filled_by(work.tray.lanes.size, lane => work.slots(lane)).flat_map(lane => lane)
  Map.of(slots, slot => (slot.piece.number, slot.range))
}

test "any piece can be broken, and that changes no missing length and no other piece's range" (
  start: Start,
  distance: Int,
) {
  set_time_limit(120s)
  work = start.work()
  for piece in work.tray.pieces() {
    var app = App { work }
    typed = 1 + distance.floor_mod(piece.shape.length - 1)
    _ = press(edit app, "g{piece.number}\rs{typed}\rshale\r45\r", size: (20, 6))
    expect app.selected()?.piece.shape.length == typed
    for lane in 0..work.tray.lanes.size { expect app.work.tray.room(lane) == work.tray.room(lane) }

    after = ranges(app.work)
    for number, range in ranges(work) {
      if number != piece.number { expect after[number] == range }
    }
  }
}

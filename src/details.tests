import ./measure { Angle, Depth, Length }
import ./rock_log { Span }
import ./piece { Block, Number, Piece, Rock, parse_rock }
import ./samples {
  coal_seam, cut, face, one_run, shape_of, spill_with_ruling, tray_of, worked_example,
}
import ./screens { down, left, press }
import ./tray { Place, Tray }
import ./view

// The lines about the selected piece, from the one that begins with `title`.
fn details(work: Restoration, keys: Str, title: Str, count: Size) -> Text {
  var app = App { work }
  lines = press(edit app, keys, (100, 30)).lines()
  first = lines.find_where(line => line.starts_with(" {title} ")) else panic("it isn't shown")
  lines[first..first + count].map(line => line[1..]).join("\n")
}

test "each end is set against its own neighbor, even across a marker, but not a loose piece" {
  // Every piece has 30° at its top, and 60° at its bottom. Run 4 is empty.
  lanes: List<List<Length>> = [[90, 90], [90, 90], [90], [], [90], [90, 90]]
  work = Restoration { tray: tray_of([0, 200, 400, 600, 800, 1000], lanes) }
  (number, above, below): (Int, Int?, Int?) = each(
    (1, none, 2),
    (2, 1, 3),
    (3, 2, 4),
    (4, 3, 5),
    (5, 4, none),
    (6, none, none),
    (7, none, 8),
    (8, 7, none),
  )
  top = above.map(n => "✗ poor  shale 30° meets {n}'s shale 60°, log can't say") else "shale 30°"
  bottom = below.map(n => "✗ poor  shale 60° meets {n}'s shale 30°, log can't say") else "shale 60°"
  expect details(work, "g{number}\r", "Top", 2) == "Top      {top}\nBottom   {bottom}"
}

test "a piece's lines have its range, both joins, and only the log that it could lie in" {
  var work = worked_example()
  work.log.record(Span { top: 10_000, bottom: 10_500 }, "sandstone")
  work.log.record(Span { top: 11_000, bottom: 11_001 }, "coal")
  work.tray.correct(Place { lane: 1, block: 0 }, 0, cut(600, "chalk", "chalk"))
  expect details(work, "g2\rcg3\r", "Piece", 4) == """
    Piece 3  400 mm, end A up, within 10.500–11.000 m (100 mm of play)
    Top      ~ fair  shale 60° fits 2's shale 70°, log agrees
    Bottom   ✗ poor  shale 33° meets 4's chalk 40°, log conflicts
    Log      agrees  10.500–11.000 m shale
    """
}

test "the log's verdict is about the selected piece" {
  expect details(worked_example(), "g2\rf", "Log", 1).starts_with("Log      conflicts  ")
  expect details(worked_example(), "g2\rfg1\r", "Log", 1).starts_with("Log      agrees  ")
}

test "a piece is said to be at an exact depth only if nothing is missing" {
  (markers, expected): (List<Depth>, Text) = each(
    ([500, 600], "exactly at 0.500–0.600 m"),
    ([500, 601], "within 0.500–0.601 m (1 mm of play)"),
    ([500, 599], "no range until the markers leave room for it"),
  )
  work = Restoration { tray: tray_of(markers, [[], [100]]) }
  expect details(work, "{down}f", "Piece", 1) == "Piece 1  100 mm, end B up, {expected}"
}

test "an empty run shows its own part of the log" {
  var work = Restoration { tray: tray_of([0, 500, 900, 1000], []) }
  work.log.record(Span { top: 0, bottom: 1000 }, "coal")
  work.log.record(Span { top: 500, bottom: 900 }, "shale")
  expect details(work, down, "Run", 2) == "Run 2    is empty\nLog        0.500–0.900 m shale"
}

test "each of a block's pieces says so if they conflict with the log together" {
  (coal, keys, conflicts): (Length, Text, Bool) = each(
    (100, "g1\r", true),
    (100, "g2\r", true),
    (100, "g3\r", true),
    (500, "g2\r", false),
    (100, "g2\rc", false),
    // A piece with no confirmed fit only conflicts by itself.
    (600, "g1\rcg2\rc", false),
  )
  var app = App { work: coal_seam(coal) }
  screen = press(edit app, keys)
  expect screen.contains("the confirmed pieces conflict with the log together") == conflicts
  if conflicts {
    expect screen.count("40✗40") == 2 and screen.contains(" Log      agrees  10.")
  }
}

test "a ruled-out join is poor and says why, across a marker or with either end above" {
  (keys, title, ends) = each(
    ("", "Bottom", "shale 40° meets 2's shale 41°"),
    ("g2\r", "Top", "shale 41° meets 1's shale 40°"),
    ("g2\r1", "Top", "shale 41° meets 1's shale 40°"),
    ("fg2\r1f {left} ", "Bottom", "shale 41° meets 1's shale 40°"),
  )
  line = details(spill_with_ruling(), keys, title, 1)
  expect line.contains("✗ poor  ruled out by you: {ends}")
}

test "a ruling doesn't affect the pieces' other ends" {
  line = details(spill_with_ruling(), "fg2\r1", "Top", 1)
  expect line.contains("shale 41° meets 1's shale 90°") and not line.contains("ruled out")
}

// All that's said about the selected piece's top and its bottom, with one space between words.
fn join_details(screen: Str) -> (Text, Text) {
  (_, some(from_top)) = screen.cut_text("\n Top ") else panic("the top isn't shown")
  (top, some(rest)) = from_top.cut_text("\n Bottom ") else panic("the bottom isn't shown")
  (bottom, some(_)) = rest.cut_text("\n Log ") else panic("the log isn't shown")
  (top.words().list().join(" "), bottom.words().list().join(" "))
}

test "a long name hides neither a join's other angle nor the log's verdict" {
  rock: Rock = each("sandstone", "fine-grained sandstone", "s".repeat(100))
  shapes = [shape_of(300, (rock, 90), (rock, 40)), shape_of(200, (rock, 43), (rock, 70))]
  var app = App { work: one_run(11_000, [(rock, 11_000)], shapes) }
  is_ruled_out = each(false, true)
  if is_ruled_out {
    app.work.tray.toggle_ruling(face(0, 0, :bottom), face(0, 1, :top))
  }

  top = join_details(press(edit app, "g2\r")).0
  expect top.starts_with(if is_ruled_out { "✗ poor ruled out by you: " } else { "✓ good " })
  expect top.contains(" 43° meets 1's ") and top.ends_with(" 40°, log agrees")
}

// A name may have wide letters or combining marks, and be of any length.
type Repeats = Int where 1 <= it <= 40
data DrawnEnd { text: Text, repeats: Repeats, angle: Angle }

fn DrawnEnd.end(self) -> (Rock, Angle) {
  (parse_rock("{@text}石e\u{301}\u{323}".repeat(@repeats)) else panic("it isn't blank"), @angle)
}

type Tie = free | ruled_out | confirmed
type Columns = Int where 80 <= it <= 160

test "at 80 by 24 or larger, both joins show all that their grades come from" (
  ends: [DrawnEnd; 4],
  ties: (Tie, Tie),
  is_logged: Bool,
  columns: Columns,
) {
  // The middle piece is selected. A file may give its neighbors any numbers.
  (above, below): (Number, Number) = each((1, 3), (Int.max_value() - 1, Int.max_value()))
  pieces = [
    Piece { number: above, shape: shape_of(100, ("coal", 0), ends[0].end()) },
    Piece { number: 2, shape: shape_of(100, ends[1].end(), ends[2].end()) },
    Piece { number: below, shape: shape_of(100, ends[3].end(), ("coal", 0)) },
  ]
  var tray = Tray.restore([0, 1000], [pieces.map(piece => Block { pieces: [piece] }), []])
    else panic("the pieces fit")
  for (at, tie) in [(1, ties.1), (0, ties.0)] {
    if tie is :ruled_out {
      tray.toggle_ruling(face(0, at, :bottom), face(0, at + 1, :top))
    }

    if tie is :confirmed { tray.confirm_fit(Place { lane: 0, block: at }) }
  }

  var work = Restoration { tray }
  if is_logged {
    work.log.record(Span { top: 0, bottom: 1000 }, ends[1].end().0)
  }

  // This takes a row from the screen too.
  var app = App { work, save_problem: "the disk is full" }
  (top, bottom) = join_details(press(edit app, "g2\r", (columns, 24)))
  joins = work.joins_above(work.slots(0), none)
  for (shown, judged, tie, own, other, number) in [
    (top, joins[1], ties.0, ends[1], ends[0], above),
    (bottom, joins[2], ties.1, ends[2], ends[3], below),
  ] {
    join = judged else panic("the two pieces are neighbors")
    verb = if tie is :confirmed { "fits" } else { "meets" }
    verdict = if join.log is :unlogged { "can't say" } else { join.log.name }
    expect shown.words().get(1) == join.grade().name
    (_, some(after_grade)) = shown.cut_text(" {join.grade().name} ") else panic("it has a grade")
    ruling = "ruled out by you: "
    expect after_grade.starts_with(ruling) == (tie is :ruled_out or own.end().0.starts_with(ruling))
    expect shown.contains(" {own.angle}° {verb} {number}'s ")
    expect shown.ends_with(" {other.angle}°, log {verdict}")
  }
}

test "a join stays on one line while that holds it, and then takes one for each end" {
  shapes = [cut(300, "black shale", "black shale"), cut(200, "black shale", "black shale")]
  var app = App { work: one_run(11_000, [("black shale", 11_000)], shapes) }
  app.work.tray.toggle_ruling(face(0, 0, :bottom), face(0, 1, :top))
  own = "\n Bottom   ✗ poor  ruled out by you: black shale 40°"
  other = "meets 2's black shale 40°, log agrees\n Log "
  expect press(edit app, "", (89, 24)).contains("{own} {other}")
  expect press(edit app, "", (88, 24)).contains("{own}\n          {other}")
}

test "the details follow the screen's width when it's resized" {
  shapes = [cut(300, "sandstone", "sandstone"), cut(200, "sandstone", "sandstone")]
  var app = App { work: one_run(11_000, [("sandstone", 11_000)], shapes) }
  app.work.tray.toggle_ruling(face(0, 0, :bottom), face(0, 1, :top))
  var session = ui.Session.new((120, 24))
  for columns in [120, 80, 120] {
    session.resize((columns, 24))
    frame = session.render((edit provider) => with ui.View = edit provider { view.show(edit app) })
    expect join_details(frame.text()).1.ends_with(" 40°, log agrees")
    expect frame.text().contains("40° meets") == (columns == 120)
  }
}

test "a long name doesn't hide the angle of an end that has no join" {
  work = one_run(11_000, [], [cut(300, "s".repeat(100), "shale")])
  expect details(work, "", "Top", 1) == "Top      {"s".repeat(85)}… 40°"
}

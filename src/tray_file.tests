import ./samples { face, layout, spill, spill_with_ruling, tray_of, worked_example }
import ./tray { Place }

test "order, direction, fits, markers and the log all come back" {
  var work = worked_example()
  work.tray.confirm_fit(Place { lane: 0, block: 0 })
  work.tray.flip(Place { lane: 0, block: 0 })
  expect decode(encode(work)) == work
  expect decode(encode(Restoration {})) == Restoration {}
}

const spilled: [u8] = embed "../examples/spilled.json"

test "the example that README.md starts with opens, and is saved as it was written" {
  work = decode(spilled)
  expect work.tray.markers == [120_000, 121_500, 123_000] and work.log.intervals.size == 4
  expect layout(work.tray) == "| | 1 2 3 4 5 6 7 8"
  expect encode(work) == spilled
}

test "the example is refused wherever it's cut short" {
  expect decode(spilled[..each(0..spilled.trim_end().size)]) fails Damaged { .. }
}

test "the file has each run's missing length, and every piece's range" {
  saved = json.decode<SavedTray>(encode(worked_example()))
  expect saved.lanes.map(lane => lane.missing_mm) == [100, 400, none]
  pieces = saved.lanes.flat_map(lane => lane.blocks.flat_map(block => block.pieces))
  expect pieces.map(piece => (piece.number, piece.shallowest_top_mm, piece.deepest_bottom_mm)) == [
    (1, 10_000, 10_300),
    (2, 10_200, 10_600),
    (3, 10_500, 11_000),
    (4, 11_000, 12_000),
    (5, 10_000, 12_000),
  ]
}

test "a piece with no possible depth is saved with no range" {
  work = Restoration { tray: tray_of([500, 599], [[], [100]]) }
  piece = json.decode<SavedTray>(encode(work)).lanes[1].blocks[0].pieces[0]
  expect piece.shallowest_top_mm is none and piece.deepest_bottom_mm is none
}

test "a file that breaks a rule is refused" {
  (good, bad) = each(
    (`"length_mm": 200`, `"length_mm": 301`),
    (`"length_mm": 200`, `"length_mm": 0`),
    (`"number": 2`, `"number": 5`),
    (`"angle": 90`, `"angle": 91`),
    (`"shale"`, `" "`),
    (`"markers_mm": [`, `"markers_mm": [0,`),
    ("11000,", "12000,"),
    (`"bottom_mm": 10400`, `"bottom_mm": 10401`),
    (`"bottom_mm": 10400`, `"bottom_mm": 10000`),
    (`"log"`, `"notes": 1, "log"`),
  )
  contents = encode(worked_example())
  expect contents.contains(good)
  expect decode(contents.replace(good, bad)) fails Damaged { .. }
}

test "a rock in a file that was written by hand is read as if it had been typed" {
  contents = encode(worked_example())
  expect decode(contents.replace(`"shale"`, `" Shale"`)) == worked_example()
}

test "any rock that can be typed comes back" (name: Text) {
  rock = parse_rock(name) else "coal"
  var work = Restoration { tray: tray_of([0, 500], [[100]]) }
  end = End { rock, angle: 45 }
  work.tray.correct(Place { lane: 0, block: 0 }, 0, Shape { length: 100, a: end, b: end })
  work.log.record(Span { top: 0, bottom: 500 }, rock)
  expect decode(encode(work)) == work
}

test "rulings come back" {
  var work = spill_with_ruling()
  work.tray.toggle_ruling(face(2, 3, :bottom), face(0, 0, :bottom))
  expect decode(encode(work)) == work
}

fn ruling(first: (Int, Str), second: (Int, Str)) -> Text {
  ends = [first, second].map(((piece, end)) => "\{\"piece\":{piece},\"end\":\"{end}\"}")
  "\{\"first\":{ends[0]},\"second\":{ends[1]}}"
}

// The spill's file, with these rulings written in by hand. Ends 3B and 4B are confirmed as fitting.
fn with_rulings(rulings: [Text]) -> Text {
  var work = spill()
  work.tray.flip(Place { lane: 2, block: 1 })
  work.tray.confirm_fit(Place { lane: 2, block: 0 })
  encode(work).replace(`"log"`, "\"ruled_out\": [{rulings.join(",")}], \"log\"")
}

test "a ruling is refused if it names a missing piece, one piece twice or a confirmed fit" {
  (one, other) = each(
    ((1, "b"), (7, "a")),
    ((1, "a"), (1, "b")),
    ((1, "a"), (1, "a")),
    ((3, "b"), (4, "b")),
    ((1, "b"), (2, "c")),
  )
  bad = each(ruling(one, other), ruling(other, one))
  expect decode(with_rulings([ruling((1, "b"), (2, "a")), bad])) fails Damaged { .. }
}

test "any other ends of two confirmed pieces can be ruled out" {
  (upper, lower) = each(("a", "a"), ("a", "b"), ("b", "a"))
  expect decode(with_rulings([ruling((3, upper), (4, lower))])).tray.rulings.size == 1
}

test "a ruling that's written twice, or the other way round, is the same ruling" {
  (forward, backward) = (ruling((1, "b"), (2, "a")), ruling((2, "a"), (1, "b")))
  expect decode(with_rulings([backward, forward, backward])) == decode(with_rulings([forward]))
}

import ./samples { layout, tray_of, worked_example }
import ./tray { Place }

test "order, direction, fits, markers and the log all come back" {
  var work = worked_example()
  work.tray.confirm_fit(Place { lane: 0, block: 0 })
  work.tray.flip(Place { lane: 0, block: 0 })
  expect decode(encode(work)) == work
  expect decode(encode(Restoration {})) == Restoration {}
}

const spilled: [u8] = embed "../examples/spilled.json"

test "the example that README.md starts with opens, and is saved as it was written" {
  work = decode(spilled)
  expect work.tray.markers == [120_000, 121_500, 123_000] and work.log.intervals.size == 4
  expect layout(work.tray) == "| | 1 2 3 4 5 6 7 8"
  expect encode(work) == spilled
}

test "the example is refused wherever it's cut short" {
  expect decode(spilled[..each(0..spilled.trim_end().size)]) fails Damaged { .. }
}

test "the file has each run's missing length, and every piece's range" {
  saved = json.decode<SavedTray>(encode(worked_example()))
  expect saved.lanes.map(lane => lane.missing_mm) == [100, 400, none]
  pieces = saved.lanes.flat_map(lane => lane.blocks.flat_map(block => block.pieces))
  expect pieces.map(piece => (piece.number, piece.shallowest_top_mm, piece.deepest_bottom_mm)) == [
    (1, 10_000, 10_300),
    (2, 10_200, 10_600),
    (3, 10_500, 11_000),
    (4, 11_000, 12_000),
    (5, 10_000, 12_000),
  ]
}

test "a piece with no possible depth is saved with no range" {
  work = Restoration { tray: tray_of([500, 599], [[], [100]]) }
  piece = json.decode<SavedTray>(encode(work)).lanes[1].blocks[0].pieces[0]
  expect piece.shallowest_top_mm is none and piece.deepest_bottom_mm is none
}

test "a file that breaks a rule is refused" {
  (good, bad) = each(
    (`"length_mm": 200`, `"length_mm": 301`),
    (`"length_mm": 200`, `"length_mm": 0`),
    (`"number": 2`, `"number": 5`),
    (`"angle": 90`, `"angle": 91`),
    (`"shale"`, `" "`),
    (`"markers_mm": [`, `"markers_mm": [0,`),
    ("11000,", "12000,"),
    (`"bottom_mm": 10400`, `"bottom_mm": 10401`),
    (`"bottom_mm": 10400`, `"bottom_mm": 10000`),
    (`"log"`, `"notes": 1, "log"`),
  )
  contents = encode(worked_example())
  expect contents.contains(good)
  expect decode(contents.replace(good, bad)) fails Damaged { .. }
}

test "a rock in a file that was written by hand is read as if it had been typed" {
  contents = encode(worked_example())
  expect decode(contents.replace(`"shale"`, `" Shale"`)) == worked_example()
}

test "any rock that can be typed comes back" (name: Text) {
  rock = parse_rock(name) else "coal"
  var work = Restoration { tray: tray_of([0, 500], [[100]]) }
  end = End { rock, angle: 45 }
  work.tray.correct(Place { lane: 0, block: 0 }, 0, Shape { length: 100, a: end, b: end })
  work.log.record(Span { top: 0, bottom: 500 }, rock)
  expect decode(encode(work)) == work
}

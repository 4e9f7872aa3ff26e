import ./samples { face, layout, shale, shape_of, tray_of }

fn at(lane: Size, block: Size) -> Place { Place { lane, block } }

test "a new piece is loose, and gets a number that no other has" {
  var tray = tray_of([0, 1000], [[100, 200]])
  expect tray.add_piece(shale(50)) == 3
  expect layout(tray) == "1 2 | 3"
}

test "a removed piece's number is used again" {
  var tray = tray_of([0, 1000], [[100, 200, 300]])
  tray.remove_piece(at(0, 1))
  expect [tray.add_piece(shale(50)), tray.add_piece(shale(50))] == [2, 4]
}

test "a run can be filled exactly, but not by a millimeter more" {
  var tray = tray_of([5000, 6000], [[600], [401, 400]])
  expect tray.missing(0) == 400
  expect tray.move(at(1, 0), at(0, 0)) fails :too_long(1)
  tray.move(at(1, 1), at(0, 0))
  expect layout(tray) == "3 1 | 2" and tray.missing(0) == 0
}

test "a full run can still be reordered" {
  var tray = tray_of([0, 600], [[100, 200, 300]])
  tray.move(at(0, 0), at(0, 2))
  expect layout(tray) == "2 3 1 |"
}

test "markers can be entered in any order, but only once" {
  var tray = tray_of([2000, 3000], [[100], [50]])
  tray.add_marker(4000)
  tray.add_marker(0)
  expect tray.markers == [0, 2000, 3000, 4000] and layout(tray) == "| 1 | | 2"
  expect tray.add_marker(3000) fails :marker_exists
}

test "a marker inside a run splits it, and a piece that would lie across it goes loose" {
  (depth, expected) = each(
    (100, "| 1 2 3 |"),
    (300, "1 | 2 3 |"),
    (400, "1 | 2 3 |"),
    (401, "1 | 3 | 2"),
    (600, "1 2 | 3 |"),
    (900, "1 2 3 | |"),
  )
  var tray = tray_of([0, 1000], [[300, 300, 300]])
  tray.add_marker(depth)
  expect layout(tray) == expected
}

test "removing a marker joins two runs, or sets the outer one's pieces loose" {
  (depth, expected) = each((0, "2 | 3 1"), (500, "1 2 | 3"), (1000, "1 | 3 2"))
  var tray = tray_of([0, 500, 1000], [[100], [200], [300]])
  tray.remove_marker(depth)
  expect layout(tray) == expected
  expect tray.remove_marker(depth) fails :no_such_marker
}

test "every marker can be removed" {
  var tray = tray_of([0, 500], [[100]])
  tray.remove_marker(0)
  tray.remove_marker(500)
  expect layout(tray) == "1" and tray.markers.is_empty()
}

test "confirmed pieces move and flip as one, until they're released" {
  var tray = tray_of([0, 1000], [[], [100, 200, 300, 400]])
  tray.flip(at(1, 1))
  tray.confirm_fit(at(1, 0))
  tray.confirm_fit(at(1, 0))
  expect layout(tray) == "| 1=2'=3 4"

  tray.move(at(1, 0), at(0, 0))
  tray.flip(at(0, 0))
  expect layout(tray) == "3'=2=1' | 4"

  tray.release_fit(at(0, 0), 1)
  tray.flip(at(0, 0))
  expect layout(tray) == "3 2=1' | 4"
}

test "a block stays out of a run that only some of its pieces would fit" {
  var tray = tray_of([0, 250], [[], [100, 200]])
  tray.confirm_fit(at(1, 0))
  expect tray.move(at(1, 0), at(0, 0)) fails :too_long(50)
}

test "a new marker never breaks a block" {
  var tray = tray_of([0, 600], [[300, 300]])
  tray.confirm_fit(at(0, 0))
  tray.add_marker(300)
  expect layout(tray) == "| | 1=2"
}

test "a correction can't overfill a run" {
  var tray = tray_of([0, 500], [[100, 200]])
  expect tray.correct(at(0, 0), 0, shale(301)) fails :too_long(1)
  tray.correct(at(0, 0), 0, shale(300))
  expect tray.missing(0) == 0
}

test "a piece is removed only once its fits are released" {
  var tray = tray_of([0, 500], [[100, 200]])
  tray.confirm_fit(at(0, 0))
  expect tray.remove_piece(at(0, 0)) fails :is_fitted
  tray.release_fit(at(0, 0), 1)
  tray.remove_piece(at(0, 0))
  expect layout(tray) == "2 |" and tray.missing(0) == 300
}

test "a block is brought whole to either end of another, from any lane, and flipped if need be" {
  (place, side, target_side, expected): (Place, Side, Side, Text) = each(
    (at(0, 0), :top, :bottom, "2 1 3 | 4=5"),
    (at(0, 0), :bottom, :top, "1 2 3 | 4=5"),
    (at(0, 0), :top, :top, "1' 2 3 | 4=5"),
    (at(0, 2), :bottom, :top, "1 3 2 | 4=5"),
    (at(0, 2), :bottom, :bottom, "1 2 3' | 4=5"),
    (at(1, 0), :top, :bottom, "1 2 4=5 3 |"),
    (at(1, 0), :top, :top, "1 5'=4' 2 3 |"),
  )
  var tray = tray_of([0, 500], [[100, 100, 100], [100, 100]])
  tray.confirm_fit(at(1, 0))
  tray.bring(Face { place, side }, Face { place: at(0, 1), side: target_side })
  expect layout(tray) == expected
}

test "a block that would overfill the run is neither brought nor flipped" {
  var tray = tray_of([0, 500], [[300], [201]])
  (mate, target) = (Face { place: at(1, 0), side: :top }, Face { place: at(0, 0), side: :top })
  expect tray.bring(mate, target) fails :too_long(1)
  expect layout(tray) == "1 | 2"
}

fn coal_face() -> End { End { rock: "coal", angle: 55 } }

test "a broken piece's parts lie where it lay, facing as it did, and keep its fits" {
  (is_flipped, expected) = each((false, "1=2=5=3 4 |"), (true, "1=5'=2'=3 4 |"))
  var tray = tray_of([0, 1000], [[100, 400, 200, 300]])
  if is_flipped { tray.flip(at(0, 1)) }
  for _ in 0..2 { tray.confirm_fit(at(0, 0)) }

  expect tray.break_piece(at(0, 0), 1, 150, coal_face()) == 5
  expect layout(tray) == expected and tray.missing(0) == 0
  shapes = tray.pieces().sorted_by(piece => piece.number).map(piece => piece.shape)
  expect shapes[1] == shape_of(150, ("shale", 30), ("coal", 55))
  expect shapes[4] == shape_of(250, ("coal", 55), ("shale", 60))
}

fn ruled_out(tray: Tray) -> List<Text> {
  tray.rulings.map(pair => "{pair.first.text()} {pair.second.text()}")
}

test "a broken piece's rulings stay with their own ends, whatever the new number is" {
  (removed, expected): (Size, List<Text>) =
    each((0, ["1B 2A", "1B 4A", "3A 4A", "2B 4B"]), (4, ["2A 5B", "4A 5B", "3A 4A", "2B 4B"]))
  var tray = tray_of([], [[100, 100, 100, 100, 100]])
  tray.toggle_ruling(face(0, 2, :bottom), face(0, 1, :top))
  tray.toggle_ruling(face(0, 2, :bottom), face(0, 3, :top))
  tray.toggle_ruling(face(0, 2, :top), face(0, 3, :top))
  tray.toggle_ruling(face(0, 1, :bottom), face(0, 3, :bottom))
  if each(false, true) { tray.flip(at(0, 2)) }
  tray.remove_piece(at(0, removed))

  _ = tray.break_piece(at(0, if removed == 0 { 1 } else { 2 }), 0, 40, coal_face())
  expect ruled_out(tray) == expected
}

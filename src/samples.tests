// Trays for the tests of several modules.
import ./measure { Angle, Depth, Length }
import ./piece { End, Rock, Shape, Side }
import ./restoration { Restoration }
import ./rock_log { Span }
import ./tray { Face, Place, Tray }

pub fn shale(length: Length) -> Shape {
  Shape { length, a: End { rock: "shale", angle: 30 }, b: End { rock: "shale", angle: 60 } }
}

// Each list has the lengths of one lane's pieces, which are numbered from 1.
pub fn tray_of(markers: [Depth], lanes: [List<Length>]) -> Tray {
  var tray = Tray.new()
  for depth in markers { tray.add_marker(depth) }
  for lane, lengths in lanes {
    for block, length in lengths {
      _ = tray.add_piece(shale(length))
      if lane < tray.loose_lane() {
        tray.move(Place { lane: tray.loose_lane(), block: 0 }, Place { lane, block })
      }
    }
  }

  tray
}

// Sandstone lies on shale, with their contact at 10.400 m. Pieces 1 to 3 are in their true order in
// the first run, which has 100 mm missing. Piece 4 is below the next marker, and 5 is loose.
pub fn worked_example() -> Restoration {
  var work = Restoration {
    tray: tray_of([10_000, 11_000, 12_000], [[200, 300, 400], [600], [250]]),
  }

  ends: List<(End, End)> = [
    (End { rock: "sandstone", angle: 90 }, End { rock: "sandstone", angle: 40 }),
    (End { rock: "sandstone", angle: 42 }, End { rock: "shale", angle: 70 }),
    (End { rock: "shale", angle: 60 }, End { rock: "shale", angle: 33 }),
  ]
  for block, (a, b) in ends {
    work.tray.correct(Place { lane: 0, block }, 0, Shape { length: 200 + 100 * block, a, b })
  }

  work.log.record(Span { top: 10_000, bottom: 10_400 }, "sandstone")
  work.log.record(Span { top: 10_400, bottom: 12_000 }, "shale")
  work
}

// A piece with these rocks at its top and its bottom. Every such piece's angles fit every other's.
pub fn cut(length: Length, top: Rock, bottom: Rock) -> Shape {
  Shape { length, a: End { rock: top, angle: 40 }, b: End { rock: bottom, angle: 40 } }
}

// One run from 10 m down, with these pieces in it. Each bed is logged from the one above it, down
// to its own depth.
pub fn one_run(bottom: Depth, beds: [(Rock, Depth)], shapes: [Shape]) -> Restoration {
  var work = Restoration { tray: tray_of([10_000, bottom], [shapes.map(shape => shape.length)]) }
  for block, shape in shapes { work.tray.correct(Place { lane: 0, block }, 0, shape) }

  var top: Depth = 10_000
  for (rock, base) in beds {
    work.log.record(Span { top, bottom: base }, rock)
    top = base
  }

  work
}

// Coal that's confirmed between sandstone and shale, where the log has 500 mm of it.
pub fn coal_seam(coal: Length) -> Restoration {
  var work = one_run(
    11_500,
    [("sandstone", 10_400), ("coal", 10_900), ("shale", 11_500)],
    [cut(200, "sandstone", "sandstone"), cut(coal, "coal", "coal"), cut(200, "shale", "shale")],
  )
  for _ in 0..2 { work.tray.confirm_fit(Place { lane: 0, block: 0 }) }
  work
}

pub fn shape_of(length: Length, a: (Rock, Angle), b: (Rock, Angle)) -> Shape {
  Shape { length, a: End { rock: a.0, angle: a.1 }, b: End { rock: b.0, angle: b.1 } }
}

// Like `tray_of`, with whole shapes.
pub fn tray_with(markers: [Depth], lanes: [List<Shape>]) -> Tray {
  var tray = tray_of(markers, lanes.map(shapes => shapes.map(shape => shape.length)))
  for lane, shapes in lanes {
    for block, shape in shapes { tray.correct(Place { lane, block }, 0, shape) }
  }

  tray
}

// Piece 1 is in the first run and piece 2 in the second, and the loose ones are their likely mates.
pub fn spill() -> Restoration {
  lanes: List<List<Shape>> = [
    [shape_of(300, ("shale", 90), ("shale", 40))],
    [shape_of(200, ("shale", 41), ("shale", 70))],
    [
      shape_of(200, ("coal", 60), ("shale", 43)),
      shape_of(100, ("shale", 50), ("shale", 37)),
      shape_of(701, ("shale", 40), ("coal", 80)),
      shape_of(150, ("shale", 56), ("coal", 40)),
    ],
  ]
  var work = Restoration { tray: tray_with([10_000, 11_000, 12_000], lanes) }
  work.log.record(Span { top: 10_000, bottom: 10_500 }, "shale")
  work.log.record(Span { top: 10_500, bottom: 11_000 }, "coal")
  work
}

pub fn face(lane: Size, block: Size, side: Side) -> Face {
  Face { place: Place { lane, block }, side }
}

// The spill, with ends 1B and 2A ruled out. They meet across a marker.
pub fn spill_with_ruling() -> Restoration {
  var work = spill()
  work.tray.toggle_ruling(face(0, 0, :bottom), face(1, 0, :top))
  work
}

// Pieces 1 and 2 are in a run that has 300 mm missing, and 3 and 4 are loose.
pub fn brittle() -> Restoration {
  lanes: List<List<Shape>> = [
    [shape_of(300, ("shale", 90), ("shale", 40)), shape_of(400, ("shale", 41), ("coal", 70))],
    [shape_of(200, ("coal", 60), ("coal", 43)), shape_of(100, ("coal", 44), ("coal", 37))],
  ]
  var work = Restoration { tray: tray_with([10_000, 11_000], lanes) }
  work.log.record(Span { top: 10_000, bottom: 10_500 }, "shale")
  work.log.record(Span { top: 10_500, bottom: 11_000 }, "coal")
  work
}

// Shows a tray as in "1 2'=3 | | 4", with | between lanes, = for a fit and ' for a flipped piece.
pub fn layout(tray: Tray) -> Text {
  lanes = tray.lanes.map(blocks => blocks.map(block => {
    block.pieces.map(piece => "{piece.number}{if piece.is_flipped { "'" } else { "" }}").join("=")
  }))

  lanes.map(blocks => blocks.join(" ")).join(" | ").replace("  ", " ").trim()
}

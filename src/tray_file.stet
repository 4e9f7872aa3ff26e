// The saved file, which is JSON. Missing lengths and depth ranges are written for its readers, and
// are worked out afresh when it's opened.
import json { Json }
import ./measure { Depth, Length }
import ./piece { Block, End, EndName, Letter, Number, Pair, Piece, Rock, Shape, parse_rock }
import ./restoration { Restoration, Slot }
import ./rock_log { Interval, RockLog, Span }
import ./tray { Tray }

data SavedTray {
  markers_mm: List<Depth>,
  lanes: List<SavedLane>,
  log: List<SavedInterval>,
  ruled_out: List<SavedRuling> = [],
}

SavedTray is Json {
  is_saved = true
  omits_defaults = true
}

// The last lane is the loose one, which has no missing length.
data SavedLane { missing_mm: Int?, blocks: List<SavedBlock> }
data SavedBlock { pieces: List<SavedPiece> } where pieces.size > 0, "a block has no pieces"

data SavedPiece {
  number: Number,
  length_mm: Length,
  a: End,
  b: End,
  is_flipped: Bool,
  shallowest_top_mm: Int?,
  deepest_bottom_mm: Int?,
}

data SavedInterval { top_mm: Depth, bottom_mm: Depth, rock: Rock }
  where top_mm < bottom_mm, "an interval's top isn't above its bottom"

data SavedRuling { first: SavedEnd, second: SavedEnd }
data SavedEnd { piece: Number, end: Letter }

pub data Damaged { reason: LogLine }

Damaged is Shown {
  fn text(self) -> LogLine { @reason }
}

pub fn encode(work: Restoration) -> Text {
  lanes = List.filled_by(work.tray.lanes.size, lane => saved_lane(work, lane))
  log = work.log.intervals.map(each => SavedInterval {
    top_mm: each.span.top,
    bottom_mm: each.span.bottom,
    rock: each.rock,
  })

  ruled_out = work.tray.rulings.map(pair => SavedRuling {
    first: saved_end(pair.first),
    second: saved_end(pair.second),
  })

  saved = SavedTray { markers_mm: work.tray.markers, lanes, log, ruled_out }
  json.pretty(json.encode(saved)) + "\n"
}

fn saved_end(name: EndName) -> SavedEnd { SavedEnd { piece: name.number, end: name.letter } }

fn saved_lane(work: Restoration, lane: Size) -> SavedLane {
  slots = work.slots(lane)
  blocks = slots
    .chunks_by(slot => slot.place.block)
    .map(block => SavedBlock { pieces: block.map(saved_piece) })
  missing_mm: Int? = if lane < work.tray.loose_lane() { work.tray.missing(lane) } else { none }
  SavedLane { missing_mm, blocks }
}

fn saved_piece(slot: Slot) -> SavedPiece {
  SavedPiece {
    number: slot.piece.number,
    length_mm: slot.piece.shape.length,
    a: slot.piece.shape.a,
    b: slot.piece.shape.b,
    is_flipped: slot.piece.is_flipped,
    shallowest_top_mm: slot.range?.top,
    deepest_bottom_mm: slot.range?.bottom,
  }
}

pub fn decode(contents: [u8]) -> Restoration {
  saved = json.decode_saved<SavedTray>(contents) catch e { fail Damaged { reason: "{e}" } }
  lanes = saved.lanes.map(lane => lane.blocks.map(block => Block {
    pieces: block.pieces.map(restored_piece),
  }))

  unruled = Tray.restore(saved.markers_mm, lanes) else fail Damaged {
    reason: "its markers don't match its lanes, a run is overfull, or a piece's number is repeated",
  }

  rulings = saved.ruled_out.map(each => Pair.of(each.first.name(), each.second.name()))
  tray = unruled.with_rulings(Set.of(rulings)) else fail Damaged {
    reason: "a ruling names a piece that isn't there, one piece twice, or a confirmed fit",
  }

  intervals = saved.log.map(each => Interval {
    span: Span { top: each.top_mm, bottom: each.bottom_mm },
    rock: restored_rock(each.rock),
  })

  log = RockLog.restore(intervals)
    else fail Damaged { reason: "its log overlaps or is out of order" }
  Restoration { tray, log }
}

fn SavedEnd.name(self) -> EndName { EndName { number: @piece, letter: @end } }

fn restored_piece(saved: SavedPiece) -> Piece {
  shape = Shape { length: saved.length_mm, a: restored_end(saved.a), b: restored_end(saved.b) }
  Piece { number: saved.number, shape, is_flipped: saved.is_flipped }
}

fn restored_end(saved: End) -> End { End { ..saved, rock: restored_rock(saved.rock) } }

// A file may have been written by hand, and its "Shale" has to match the "shale" that's typed.
fn restored_rock(name: Str) -> Rock {
  parse_rock(name) else fail Damaged { reason: "a rock's name is blank" }
}

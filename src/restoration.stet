// A tray and its log, and what they say together about each piece and join.
import ./depths { Range }
import ./grade { Join }
import ./piece { Piece }
import ./rock_log { RockLog, Sample, Verdict }
import ./tray { Place, Tray }

// All that's saved, and all that undo restores.
pub data Restoration { tray: Tray = Tray.new(), log: RockLog = RockLog.new() }

// A piece where it lies now. `index` is its position in its block, and `fits_next` says that it has
// a confirmed fit with the piece below.
pub data Slot { piece: Piece, place: Place, index: Size, fits_next: Bool, range: Range? }

// One lane's pieces, from the top down.
pub fn Restoration.slots(self, lane: Size) -> List<Slot> {
  require lane < @tray.lanes.size

  ranges = depths.lane_ranges(@tray, lane)
  var slots = List<Slot>()
  for at, block in @tray.lanes[lane] {
    for index, piece in block.pieces {
      place = Place { lane, block: at }
      fits_next = index + 1 < block.pieces.size
      slots.push(Slot { piece, place, index, fits_next, range: ranges[slots.size] })
    }
  }

  slots
}

// Whether the log has this piece's two rocks, the right way up, anywhere in its range.
pub fn Restoration.verdict(self, slot: Slot) -> Verdict {
  range = slot.range else return :unlogged
  (top, bottom, length) = (slot.piece.top(), slot.piece.bottom(), slot.piece.shape.length)
  @log.verdict(
    Sample { rock: top.rock, depth: range.top },
    Sample { rock: bottom.rock, depth: range.top + length - 1 },
    range.bottom - range.top - length,
  )
}

// Judges two neighbors as if they touched.
pub fn Restoration.join(self, upper: Slot, lower: Slot) -> Join {
  (above, below) = (upper.piece.bottom(), lower.piece.top())
  log: Verdict = if @meeting_depths(upper, lower) is some(depths) {
    @log.verdict(
      Sample { rock: above.rock, depth: depths.top - 1 },
      Sample { rock: below.rock, depth: depths.top },
      depths.bottom - depths.top,
    )
  } else {
    :unlogged
  }

  Join { upper: above, lower: below, log }
}

// The depths at which two neighbors could touch. If a marker is between them, it's only there.
fn Restoration.meeting_depths(self, upper: Slot, lower: Slot) -> Range? {
  if upper.place.lane != lower.place.lane {
    marker = @tray.markers[lower.place.lane]
    return Range { top: marker, bottom: marker }
  }

  top = (try upper.range).top + upper.piece.shape.length
  bottom = (try lower.range).bottom - lower.piece.shape.length
  if top <= bottom { Range { top, bottom } } else { none }
}

// The piece just above a lane's upper marker, if there's one.
pub fn Restoration.slot_above(self, lane: Size) -> Slot? {
  if 0 < lane < @tray.loose_lane() { @slots(lane - 1).last() } else { none }
}

// The piece just below a lane's lower marker, if there's one.
pub fn Restoration.slot_below(self, lane: Size) -> Slot? {
  if lane + 1 < @tray.loose_lane() { @slots(lane + 1).first() } else { none }
}

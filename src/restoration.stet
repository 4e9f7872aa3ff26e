// A tray and its log, and what they say together about each piece and join.
import ./depths { Range, piece_count }
import ./grade { Join }
import ./piece { Piece }
import ./rock_log { RockLog, Sample, Verdict }
import ./tray { Place, Tray }

// All that's saved, and all that undo restores.
pub data Restoration { tray: Tray = Tray.new(), log: RockLog = RockLog.new() }

// A piece where it lies now. `index` is its position in its block, and `fits_next` says that it has
// a confirmed fit with the piece below.
pub data Slot { piece: Piece, place: Place, index: Size, fits_next: Bool, range: Range? }

// Whether all that a slot says is true of the tray as it is now.
pub spec fn Restoration.has(self, slot: Slot) -> Bool {
  if not @tray.has(slot.place) { return false }

  pieces = @tray.lanes[slot.place.lane][slot.place.block].pieces
  slot.index < pieces.size
    and slot.piece == pieces[slot.index]
    and slot.fits_next == (slot.index + 1 < pieces.size)
    and depths.is_exact(slot.range, @tray, slot.place, slot.index)
}

// Whether a piece could have lain with its top at this depth.
pub spec fn Restoration.can_lie_at(self, slot: Slot, top: Int) -> Bool {
  require @has(slot)

  depths.can_lie_at(@tray, slot.place, slot.index, top)
}

// Whether these are a lane's first pieces, in order.
pub spec fn Restoration.begins_with(self, lane: Size, slots: [Slot]) -> Bool {
  every at, slot in slots {
    @has(slot)
      and slot.place.lane == lane
      and at == piece_count(@tray.lanes[lane][..slot.place.block]) + slot.index
  }
}

// One lane's pieces, from the top down.
pub fn Restoration.slots(self, lane: Size) -> List<Slot> {
  require lane < @tray.lanes.size

  spec blocks = @tray.lanes[lane]
  claim result.size == piece_count(blocks) and @begins_with(lane, result)

  ranges = depths.lane_ranges(@tray, lane)
  var slots = List<Slot>()
  for at, block in @tray.lanes[lane] {
    invariant slots.size == piece_count(blocks[..at]) and @begins_with(lane, slots)

    for index, piece in block.pieces {
      invariant slots.size == piece_count(blocks[..at]) + index and @begins_with(lane, slots)

      place = Place { lane, block: at }
      fits_next = index + 1 < block.pieces.size
      slot = Slot { piece, place, index, fits_next, range: ranges[slots.size] }
      prove @has(slot)
      slots.push(slot)
    }
  }

  slots
}

// Whether the log has this piece's two rocks, the right way up, anywhere in its range.
pub fn Restoration.verdict(self, slot: Slot) -> Verdict {
  // These are the piece's first millimeter and its last, if its top were at depth 0.
  spec top_end = Sample { rock: slot.piece.top().rock, depth: 0 }
  spec bottom_end = Sample { rock: slot.piece.bottom().rock, depth: slot.piece.shape.length - 1 }
  claim if @has(slot) {
    (result is :agrees) == any depth: Int {
      @can_lie_at(slot, depth) and @log.verdict_at(top_end, bottom_end, depth) is :agrees
    }
  }

  claim if @has(slot) {
    (result is :conflicts)
      == (slot.range is not none and every depth: Int {
        if @can_lie_at(slot, depth) { @log.verdict_at(top_end, bottom_end, depth) is :conflicts }
      })
  }

  range = slot.range else return :unlogged
  (top, bottom, length) = (slot.piece.top(), slot.piece.bottom(), slot.piece.shape.length)
  @log.verdict(
    Sample { rock: top.rock, depth: range.top },
    Sample { rock: bottom.rock, depth: range.top + length - 1 },
    range.bottom - range.top - length,
  )
}

// Judges two neighbors as if they touched.
pub fn Restoration.join(self, upper: Slot, lower: Slot) -> Join {
  (above, below) = (upper.piece.bottom(), lower.piece.top())
  log: Verdict = if @meeting_depths(upper, lower) is some(depths) {
    @log.verdict(
      Sample { rock: above.rock, depth: depths.top - 1 },
      Sample { rock: below.rock, depth: depths.top },
      depths.bottom - depths.top,
    )
  } else {
    :unlogged
  }

  Join { upper: above, lower: below, log }
}

// The depths at which two neighbors could touch. If a marker is between them, it's only there.
fn Restoration.meeting_depths(self, upper: Slot, lower: Slot) -> Range? {
  if upper.place.lane != lower.place.lane {
    marker = @tray.markers[lower.place.lane]
    return Range { top: marker, bottom: marker }
  }

  top = (try upper.range).top + upper.piece.shape.length
  bottom = (try lower.range).bottom - lower.piece.shape.length
  if top <= bottom { Range { top, bottom } } else { none }
}

// The piece just above a lane's upper marker, if there's one.
pub fn Restoration.slot_above(self, lane: Size) -> Slot? {
  if 0 < lane < @tray.loose_lane() { @slots(lane - 1).last() } else { none }
}

// The piece just below a lane's lower marker, if there's one.
pub fn Restoration.slot_below(self, lane: Size) -> Slot? {
  if lane + 1 < @tray.loose_lane() { @slots(lane + 1).first() } else { none }
}

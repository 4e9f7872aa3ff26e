// A tray and its log, and what they say together about each piece and join.
import ./depths { Range, length_of, piece_count }
import ./grade { Join }
import ./measure { Depth }
import ./piece { Piece }
import ./positions { Positions }
import ./rock_log { Feature, RockLog, Sample, Verdict }
import ./tray { Place, Tray }

// All that's saved, and all that undo restores.
pub data Restoration { tray: Tray = Tray.new(), log: RockLog = RockLog.new() }

// A piece where it lies now. `index` is its position in its block, and `fits_next` says that it has
// a confirmed fit with the piece below.
pub data Slot { piece: Piece, place: Place, index: Size, fits_next: Bool, range: Range? }

// Whether all that a slot says is true of the tray as it is now.
pub spec fn Restoration.has(self, slot: Slot) -> Bool {
  if not @tray.has(slot.place) { return false }

  pieces = @tray.lanes[slot.place.lane][slot.place.block].pieces
  slot.index < pieces.size
    and slot.piece == pieces[slot.index]
    and slot.fits_next == (slot.index + 1 < pieces.size)
    and depths.is_exact(slot.range, @tray, slot.place, slot.index)
}

// Whether a piece could have lain with its top at this depth.
pub spec fn Restoration.can_lie_at(self, slot: Slot, top: Int) -> Bool {
  require @has(slot)

  depths.can_lie_at(@tray, slot.place, slot.index, top)
}

// Whether these are a lane's first pieces, in order.
pub spec fn Restoration.begins_with(self, lane: Size, slots: [Slot]) -> Bool {
  every at, slot in slots {
    @has(slot)
      and slot.place.lane == lane
      and at == piece_count(@tray.lanes[lane][..slot.place.block]) + slot.index
  }
}

// One lane's pieces, from the top down.
pub fn Restoration.slots(self, lane: Size) -> List<Slot> {
  require lane < @tray.lanes.size

  spec blocks = @tray.lanes[lane]
  claim result.size == piece_count(blocks) and @begins_with(lane, result)

  ranges = depths.lane_ranges(@tray, lane)
  var slots = List<Slot>()
  for at, block in @tray.lanes[lane] {
    invariant slots.size == piece_count(blocks[..at]) and @begins_with(lane, slots)

    for index, piece in block.pieces {
      place = Place { lane, block: at }
      fits_next = index + 1 < block.pieces.size
      slots.push(Slot { piece, place, index, fits_next, range: ranges[slots.size] })
    }
  }

  slots
}

// Whether the log has this piece's two rocks, the right way up, anywhere in its range.
pub fn Restoration.verdict(self, slot: Slot) -> Verdict {
  spec top_end = Feature.end(slot.piece.top().rock)
  spec bottom_end = Feature.end(slot.piece.bottom().rock)
  spec last = slot.piece.shape.length - 1
  claim if @has(slot) {
    (result is :agrees) == any depth: Int {
      @can_lie_at(slot, depth)
        and @log.agrees(top_end, depth)
        and @log.agrees(bottom_end, depth + last)
    }
  }

  claim if @has(slot) {
    (result is :conflicts)
      == (slot.range is not none and every depth: Int {
        if @can_lie_at(slot, depth) {
          @log.conflicts(top_end, depth) or @log.conflicts(bottom_end, depth + last)
        }
      })
  }

  range = slot.range else return :unlogged
  (top, bottom, length) = (slot.piece.top(), slot.piece.bottom(), slot.piece.shape.length)
  ends = [
    Sample { feature: :end(top.rock), offset: 0 },
    Sample { feature: :end(bottom.rock), offset: length - 1 },
  ]

  @log.verdict(ends, Positions.between(range.top, range.bottom - length))
}

// Whether two pieces could have touched at this depth.
pub spec fn Restoration.can_meet_at(self, upper: Slot, lower: Slot, depth: Int) -> Bool {
  require @has(upper), @has(lower)

  @can_lie_at(upper, depth - upper.piece.shape.length) and @can_lie_at(lower, depth)
}

// Whether two pieces have a confirmed fit, with this one above.
pub spec fn are_confirmed(upper: Slot, lower: Slot) -> Bool {
  upper.place == lower.place and upper.index + 1 == lower.index
}

// Whether a block could lie with its top at this depth, with neither of its outer ends, and none of
// its joins, in conflict with the log.
pub spec fn Restoration.is_kept(self, place: Place, top: Int) -> Bool {
  require @tray.has(place)

  pieces = @tray.lanes[place.lane][place.block].pieces
  depths.can_lie_at(@tray, place, 0, top)
    and not @log.conflicts(:end(pieces[0].top().rock), top)
    and not @log.conflicts(:end(pieces[pieces.size - 1].bottom().rock), top + length_of(pieces) - 1)
    and every i in 1..pieces.size {
      not @log.conflicts(:join(pieces[i - 1].bottom().rock, pieces[i].top().rock), top + length_of(pieces[..i]))
    }
}

// Whether this is the right judgment of two neighbors. A confirmed join is judged where its block is
// kept, and any other wherever the two pieces could touch.
pub spec fn Restoration.is_judged(self, join: Join, upper: Slot, lower: Slot) -> Bool {
  require @has(upper), @has(lower)

  feature = Feature.join(upper.piece.bottom().rock, lower.piece.top().rock)
  offset = length_of(@tray.lanes[lower.place.lane][lower.place.block].pieces[..lower.index])
  if are_confirmed(upper, lower) {
    (join.log is :agrees) == (any top: Int { @is_kept(lower.place, top) and @log.agrees(feature, top + offset) })
      and (join.log is :conflicts) == (lower.range is not none and every top: Int { not @is_kept(lower.place, top) })
  } else {
    (join.log is :agrees) == (any depth: Int { @can_meet_at(upper, lower, depth) and @log.agrees(feature, depth) })
      and (join.log is :conflicts)
        == ((any depth: Int { @can_meet_at(upper, lower, depth) }) and every depth: Int {
          if @can_meet_at(upper, lower, depth) { @log.conflicts(feature, depth) }
        })
  }
}

// Judges two neighbors as if they touched.
pub fn Restoration.join(self, upper: Slot, lower: Slot) -> Join {
  claim result.upper == upper.piece.bottom() and result.lower == lower.piece.top()
  claim if @has(upper) and @has(lower) { @is_judged(result, upper, lower) }

  (above, below) = (upper.piece.bottom(), lower.piece.top())
  log: Verdict = if @meeting_depths(upper, lower) is some(depths) {
    prove if @has(upper) and @has(lower) { @can_meet_at(upper, lower, depths.top) }
    sample = Sample { feature: :join(above.rock, below.rock), offset: 0 }
    @log.verdict([sample], Positions.between(depths.top, depths.bottom))
  } else {
    :unlogged
  }

  Join { upper: above, lower: below, log }
}

// The depths at which two neighbors could touch. If a marker is between them, it's only there.
fn Restoration.meeting_depths(self, upper: Slot, lower: Slot) -> Range? {
  claim if @has(upper) and @has(lower) {
    every depth: Int {
      @can_meet_at(upper, lower, depth)
        == (result is some(range) and range.top <= depth <= range.bottom)
    }
  }

  (above, below) = (try upper.range, try lower.range)
  top = max(above.top + upper.piece.shape.length, below.top)
  bottom = min(above.bottom, below.bottom - lower.piece.shape.length)
  if top <= bottom { Range { top, bottom } } else { none }
}

// A join is good exactly when its angles are within 5°, and the log has its two rocks meeting
// within 10 mm of a depth where the pieces could have touched.
pub proof fn good_means_logged(work: Restoration, upper: Slot, lower: Slot) {
  require work.has(upper), work.has(lower)

  spec above = upper.piece.bottom()
  spec below = lower.piece.top()
  claim if work.join(upper, lower) returns join {
    (join.grade() is :good)
      == (-5 <= above.angle - below.angle <= 5 and any depth: Int {
        work.can_meet_at(upper, lower, depth) and any near in depth - 10..=depth + 10 {
          work.log.shows(above.rock, near - 1) and work.log.shows(below.rock, near)
        }
      })
  }
}

// Nor is the curator warned off a true join. If two pieces could have touched at some depth, and
// the log has no other rock there, it doesn't conflict with their join.
pub proof fn true_join_never_conflicts(work: Restoration, upper: Slot, lower: Slot, depth: Depth) {
  require work.has(upper), work.has(lower), work.can_meet_at(upper, lower, depth)
  require not work.log.rules_out(upper.piece.bottom().rock, depth - 1)
  require not work.log.rules_out(lower.piece.top().rock, depth)

  claim if work.join(upper, lower) returns join { join.log is not :conflicts }
}

// The piece just above a lane's upper marker, if there's one.
pub fn Restoration.slot_above(self, lane: Size) -> Slot? {
  if 0 < lane < @tray.loose_lane() { @slots(lane - 1).last() } else { none }
}

// The piece just below a lane's lower marker, if there's one.
pub fn Restoration.slot_below(self, lane: Size) -> Slot? {
  if lane + 1 < @tray.loose_lane() { @slots(lane + 1).first() } else { none }
}

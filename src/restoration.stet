// A tray and its log, and what they say together about each piece and join.
import ./depths { Range, length_of, piece_count }
import ./grade { Join }
import ./measure { Depth }
import ./piece { Block, Pair, Piece }
import ./positions { Positions }
import ./rock_log { Feature, RockLog, Sample, Verdict }
import ./tray { Place, Tray }

// All that's saved, and all that undo restores.
pub data Restoration { tray: Tray = Tray.new(), log: RockLog = RockLog.new() }

// A piece where it lies now. `index` is its position in its block, and `fits_next` says that it has
// a confirmed fit with the piece below.
pub data Slot { piece: Piece, place: Place, index: Size, fits_next: Bool, range: Range? }

// Whether all that a slot says is true of the tray as it is now.
pub spec fn Restoration.has(self, slot: Slot) -> Bool {
  if not @tray.has(slot.place) { return false }

  pieces = @tray.lanes[slot.place.lane][slot.place.block].pieces
  slot.index < pieces.size
    and slot.piece == pieces[slot.index]
    and slot.fits_next == (slot.index + 1 < pieces.size)
    and depths.is_exact(slot.range, @tray, slot.place, slot.index)
}

// Whether a piece could have lain with its top at this depth.
pub spec fn Restoration.can_lie_at(self, slot: Slot, top: Int) -> Bool {
  require @has(slot)

  depths.can_lie_at(@tray, slot.place, slot.index, top)
}

// Whether these are a lane's first pieces, in order.
pub spec fn Restoration.begins_with(self, lane: Size, slots: [Slot]) -> Bool {
  every at, slot in slots {
    @has(slot)
      and slot.place.lane == lane
      and at == piece_count(@tray.lanes[lane][..slot.place.block]) + slot.index
  }
}

// One lane's pieces, from the top down.
pub fn Restoration.slots(self, lane: Size) -> List<Slot> {
  require lane < @tray.lanes.size

  spec blocks = @tray.lanes[lane]
  claim result.size == piece_count(blocks) and @begins_with(lane, result)

  ranges = depths.lane_ranges(@tray, lane)
  var slots = List<Slot>()
  for at, block in @tray.lanes[lane] {
    invariant slots.size == piece_count(blocks[..at]) and @begins_with(lane, slots)

    for index, piece in block.pieces {
      place = Place { lane, block: at }
      fits_next = index + 1 < block.pieces.size
      slots.push(Slot { piece, place, index, fits_next, range: ranges[slots.size] })
    }
  }

  slots
}

// Whether one of a piece's own ends conflicts with the log, at every depth where it could lie.
pub spec fn Restoration.is_in_conflict(self, slot: Slot) -> Bool {
  require @has(slot)

  (top_end, bottom_end) =
    (Feature.end(slot.piece.top().rock), Feature.end(slot.piece.bottom().rock))
  last = slot.piece.shape.length - 1
  slot.range is not none and every depth: Int {
    if @can_lie_at(slot, depth) {
      @log.conflicts(top_end, depth) or @log.conflicts(bottom_end, depth + last)
    }
  }
}

// Whether the log has this piece's two rocks, the right way up, anywhere in its range.
pub fn Restoration.verdict(self, slot: Slot) -> Verdict {
  spec top_end = Feature.end(slot.piece.top().rock)
  spec bottom_end = Feature.end(slot.piece.bottom().rock)
  spec last = slot.piece.shape.length - 1
  claim if @has(slot) {
    (result is :agrees) == any depth: Int {
      @can_lie_at(slot, depth)
        and @log.agrees(top_end, depth)
        and @log.agrees(bottom_end, depth + last)
    }
  }

  // The slot may be one that the piece would have after a move.
  claim every work: Restoration {
    if work.log == @log and work.has(slot) { (result is :conflicts) == work.is_in_conflict(slot) }
  }

  range = slot.range else return :unlogged
  (top, bottom, length) = (slot.piece.top(), slot.piece.bottom(), slot.piece.shape.length)
  ends = [
    Sample { feature: :end(top.rock), offset: 0 },
    Sample { feature: :end(bottom.rock), offset: length - 1 },
  ]

  @log.verdict(ends, Positions.between(range.top, range.bottom - length))
}

// Whether two pieces could have touched at this depth.
pub spec fn Restoration.can_meet_at(self, upper: Slot, lower: Slot, depth: Int) -> Bool {
  require @has(upper), @has(lower)

  @can_lie_at(upper, depth - upper.piece.shape.length) and @can_lie_at(lower, depth)
}

// Whether two pieces have a confirmed fit, with this one above.
pub spec fn are_confirmed(upper: Slot, lower: Slot) -> Bool {
  upper.place == lower.place and upper.index + 1 == lower.index
}

// Whether a block could lie with its top at this depth, as far as both the tray and the log go.
pub spec fn Restoration.is_kept(self, place: Place, top: Int) -> Bool {
  require @tray.has(place)

  depths.can_lie_at(@tray, place, 0, top)
    and is_allowed(@log, @tray.lanes[place.lane][place.block].pieces, top)
}

// Whether neither of a block's outer ends, and none of its joins, conflicts with the log there.
pub spec fn is_allowed(log: RockLog, pieces: [Piece], top: Int) -> Bool {
  require pieces.size > 0

  not log.conflicts(:end(pieces[0].top().rock), top)
    and not log.conflicts(:end(pieces[pieces.size - 1].bottom().rock), top + length_of(pieces) - 1)
    and every i in 1..pieces.size { is_join_allowed(log, pieces, i, top) }
}

pub spec fn is_join_allowed(log: RockLog, pieces: [Piece], lower: Int, top: Int) -> Bool {
  require 0 < lower < pieces.size

  feature = Feature.join(pieces[lower - 1].bottom().rock, pieces[lower].top().rock)
  not log.conflicts(feature, top + length_of(pieces[..lower]))
}

// Whether this is the right judgment of two neighbors. A confirmed join is judged where its block
// is kept, and any other wherever the two pieces could touch.
pub spec fn Restoration.is_judged(self, join: Join, upper: Slot, lower: Slot) -> Bool {
  require @has(upper), @has(lower)

  if join.upper != upper.piece.bottom() or join.lower != lower.piece.top() { return false }
  if join.is_ruled_out != @tray.rulings.has(Pair.between(upper.piece, lower.piece)) { return false }

  feature = Feature.join(upper.piece.bottom().rock, lower.piece.top().rock)
  offset = length_of(@tray.lanes[lower.place.lane][lower.place.block].pieces[..lower.index])
  if are_confirmed(upper, lower) {
    (join.log is :agrees) == (any top: Int {
      @is_kept(lower.place, top) and @log.agrees(feature, top + offset)
    })
      and (join.log is :conflicts)
        == (lower.range is not none and every top: Int { not @is_kept(lower.place, top) })
  } else {
    (join.log is :agrees) == (any depth: Int {
      @can_meet_at(upper, lower, depth) and @log.agrees(feature, depth)
    })
      and (join.log is :conflicts)
        == ((any depth: Int { @can_meet_at(upper, lower, depth) }) and every depth: Int {
          if @can_meet_at(upper, lower, depth) { @log.conflicts(feature, depth) }
        })
  }
}

// Judges each of these pieces as if it touched the one before it, which for the first is `above`.
// They're judged in one call so that a block is compared with the log only once.
pub fn Restoration.joins_above(self, slots: [Slot], above: Slot?) -> List<Join?> {
  spec are_current = every slot in slots { @has(slot) }
  claim result.size == slots.size
  claim if are_current {
    every at, join in result { @is_join_above(join, slots, above, at) }
  }

  var joins = List<Join?>(), block: Place? = none, kept = Positions.new()
  for at, lower in slots {
    invariant if are_current and block is some(place) {
      @tray.has(place) and @are_kept(kept, place)
    }

    upper = (slots.get(at - 1) else above) else {
      joins.push(none)
      continue
    }

    if is_fit(upper, lower) {
      if block != lower.place { (block, kept) = (lower.place, @kept_tops(lower)) }
      joins.push(@confirmed_join(upper, lower, kept))
    } else {
      joins.push(@unconfirmed_join(upper, lower))
    }
  }

  joins
}

spec fn Restoration.is_join_above(self, join: Join?, slots: [Slot], above: Slot?, at: Int) -> Bool {
  require 0 <= at < slots.size

  upper = (slots.get(at - 1) else above) else return join is none
  join is some(known)
    and (not @has(upper) or not @has(slots[at]) or @is_judged(known, upper, slots[at]))
}

fn Restoration.is_ruled_out(self, upper: Slot, lower: Slot) -> Bool {
  @tray.rulings.has(Pair.between(upper.piece, lower.piece))
}

fn is_fit(upper: Slot, lower: Slot) -> Bool {
  upper.place == lower.place and upper.index + 1 == lower.index
}

// Whether these are just the depths that are kept for a block's top.
spec fn Restoration.are_kept(self, tops: Positions, place: Place) -> Bool {
  require @tray.has(place)

  every top: Int { tops.has(top) == @is_kept(place, top) }
}

// The depths that the log leaves for the top of this piece's block.
fn Restoration.kept_tops(self, slot: Slot) -> Positions {
  claim if @has(slot) { @are_kept(result, slot.place) }

  offset = @offset(slot)
  prove if @has(slot) {
    every top: Int {
      depths.can_lie_at(@tray, slot.place, 0, top) == @can_lie_at(slot, top + offset)
    }
  }

  range = slot.range else return Positions.new()
  tops = Positions.between(range.top - offset, range.bottom - slot.piece.shape.length - offset)
  allowed_tops(@log, @tray.block(slot.place), tops)
}

// How far a piece's top is below its block's.
fn Restoration.offset(self, slot: Slot) -> Int {
  @tray.block(slot.place).pieces[..slot.index].sum(piece => piece.shape.length)
}

// Leaves out the tops at which a block conflicts with the log.
fn allowed_tops(log: RockLog, block: Block, tops: Positions) -> Positions {
  claim every top: Int {
    result.has(top) == (tops.has(top) and is_allowed(log, block.pieces, top))
  }

  pieces = block.pieces
  (first, last) = (pieces[0].top(), pieces[pieces.size - 1].bottom())
  var kept = log.without_conflicts(Sample { feature: :end(first.rock), offset: 0 }, tops)
  var offset = 0
  for at in 1..pieces.size {
    invariant offset == length_of(pieces[..at - 1])
    invariant every top: Int {
      kept.has(top)
        == (tops.has(top)
          and not log.conflicts(:end(first.rock), top)
          and every i in 1..at { is_join_allowed(log, pieces, i, top) })
    }

    offset += pieces[at - 1].shape.length
    (above, below) = (pieces[at - 1].bottom(), pieces[at].top())
    kept = log.without_conflicts(Sample { feature: :join(above.rock, below.rock), offset }, kept)
  }

  log.without_conflicts(Sample { feature: :end(last.rock), offset: block.length() - 1 }, kept)
}

fn Restoration.confirmed_join(self, upper: Slot, lower: Slot, kept: Positions) -> Join {
  claim if @has(upper)
      and @has(lower)
      and are_confirmed(upper, lower)
      and @are_kept(kept, lower.place) {
    @is_judged(result, upper, lower)
  }

  (above, below) = (upper.piece.bottom(), lower.piece.top())
  sample = Sample { feature: :join(above.rock, below.rock), offset: @offset(lower) }

  // No join conflicts at a kept position, so this gives a conflict only if none is kept.
  log: Verdict = if lower.range is none { :unlogged } else { @log.verdict([sample], kept) }
  Join { upper: above, lower: below, log, is_ruled_out: @is_ruled_out(upper, lower) }
}

// The slots may be those that the pieces would have after a move.
pub fn Restoration.unconfirmed_join(self, upper: Slot, lower: Slot) -> Join {
  claim every work: Restoration {
    if work.log == @log
        and work.tray.rulings == @tray.rulings
        and work.has(upper)
        and work.has(lower)
        and not are_confirmed(upper, lower) {
      work.is_judged(result, upper, lower)
    }
  }

  (above, below) = (upper.piece.bottom(), lower.piece.top())
  log: Verdict = if meeting_depths(upper, lower) is some(depths) {
    prove every work: Restoration {
      if work.has(upper) and work.has(lower) { work.can_meet_at(upper, lower, depths.top) }
    }

    sample = Sample { feature: :join(above.rock, below.rock), offset: 0 }
    @log.verdict([sample], Positions.between(depths.top, depths.bottom))
  } else {
    :unlogged
  }

  Join { upper: above, lower: below, log, is_ruled_out: @is_ruled_out(upper, lower) }
}

// The depths at which two neighbors could touch. If a marker is between them, it's only there.
fn meeting_depths(upper: Slot, lower: Slot) -> Range? {
  claim every work: Restoration {
    if work.has(upper) and work.has(lower) {
      every depth: Int {
        work.can_meet_at(upper, lower, depth)
          == (result is some(range) and range.top <= depth <= range.bottom)
      }
    }
  }

  (above, below) = (try upper.range, try lower.range)
  top = max(above.top + upper.piece.shape.length, below.top)
  bottom = min(above.bottom, below.bottom - lower.piece.shape.length)
  if top <= bottom { Range { top, bottom } } else { none }
}

// A join is good only if its angles are within 5°, and the log has its two rocks meeting within
// 10 mm of a depth where the pieces could have touched. Unless it's confirmed or ruled out,
// that's enough.
pub proof fn good_means_logged(work: Restoration, join: Join, upper: Slot, lower: Slot) {
  require work.has(upper), work.has(lower), work.is_judged(join, upper, lower)

  spec above = upper.piece.bottom()
  spec below = lower.piece.top()
  spec is_logged = -5 <= above.angle - below.angle <= 5 and any depth: Int {
    work.can_meet_at(upper, lower, depth) and any near in depth - 10..=depth + 10 {
      work.log.shows(above.rock, near - 1) and work.log.shows(below.rock, near)
    }
  }

  claim if join.grade() is :good { is_logged }
  claim if is_logged and not are_confirmed(upper, lower) and not join.is_ruled_out {
    join.grade() is :good
  }

  spec offset =
    length_of(work.tray.lanes[lower.place.lane][lower.place.block].pieces[..lower.index])
  prove if are_confirmed(upper, lower) {
    every top: Int {
      if work.is_kept(lower.place, top) { work.can_meet_at(upper, lower, top + offset) }
    }
  }
}

// Two ends that she has ruled out make a poor join wherever they meet, whichever is above.
pub proof fn ruled_out_is_poor(work: Restoration, join: Join, upper: Slot, lower: Slot) {
  require work.has(upper), work.has(lower), work.is_judged(join, upper, lower)

  spec above = upper.piece.end_name(:bottom)
  spec below = lower.piece.end_name(:top)
  claim join.is_ruled_out == any pair in work.tray.rulings {
    (pair.first == above and pair.second == below) or (pair.first == below and pair.second == above)
  }

  claim if join.is_ruled_out { join.grade() is :poor }

  // So a ruling never spoils a fit that she has confirmed.
  claim if are_confirmed(upper, lower) { not join.is_ruled_out }

  spec fit = Pair.between(upper.piece, lower.piece)
  tray.fit_is_not_ruled_out(work.tray, lower.place, fit)
}

// The log never warns her off a true join. If two pieces could have touched at some depth, and
// the log has no other rock there, it doesn't conflict with their join until that's confirmed.
pub proof fn true_join_never_conflicts(
  work: Restoration,
  join: Join,
  upper: Slot,
  lower: Slot,
  depth: Depth,
) {
  require work.has(upper), work.has(lower), work.is_judged(join, upper, lower)
  require not are_confirmed(upper, lower), work.can_meet_at(upper, lower, depth)
  require not work.log.rules_out(upper.piece.bottom().rock, depth - 1)
  require not work.log.rules_out(lower.piece.top().rock, depth)

  claim join.log is not :conflicts
}

// If a confirmed join is good, its block could lie somewhere with no end of any of its pieces in
// conflict with the log.
pub proof fn good_means_block_could_lie(work: Restoration, join: Join, upper: Slot, lower: Slot) {
  require work.has(upper), work.has(lower), work.is_judged(join, upper, lower)
  require are_confirmed(upper, lower), join.grade() is :good

  spec pieces = work.tray.lanes[lower.place.lane][lower.place.block].pieces
  claim any top: Int {
    depths.can_lie_at(work.tray, lower.place, 0, top)
      and every i in 0..pieces.size { are_ends_allowed(work.log, pieces, i, top) }
  }
}

pub spec fn are_ends_allowed(log: RockLog, pieces: [Piece], at: Int, top: Int) -> Bool {
  require 0 <= at < pieces.size

  not log.conflicts(:end(pieces[at].top().rock), top + length_of(pieces[..at]))
    and not log.conflicts(:end(pieces[at].bottom().rock), top + length_of(pieces[..at + 1]) - 1)
}

// And she isn't warned off a true block. If it could have lain at some depth, and the log has no
// other rock at any of its pieces' ends there, it doesn't conflict with any of their joins.
pub proof fn true_block_never_conflicts(
  work: Restoration,
  join: Join,
  upper: Slot,
  lower: Slot,
  top: Depth,
) {
  require work.has(upper), work.has(lower), work.is_judged(join, upper, lower)
  require are_confirmed(upper, lower), depths.can_lie_at(work.tray, lower.place, 0, top)

  spec pieces = work.tray.lanes[lower.place.lane][lower.place.block].pieces

  require every i, piece in pieces {
    not work.log.rules_out(piece.top().rock, top + length_of(pieces[..i]))
      and not work.log.rules_out(piece.bottom().rock, top + length_of(pieces[..i + 1]) - 1)
  }

  claim join.log is not :conflicts
}

// The piece just above a lane's upper marker, if there's one.
pub fn Restoration.slot_above(self, lane: Size) -> Slot? {
  if 0 < lane < @tray.loose_lane() { @slots(lane - 1).last() } else { none }
}

// The piece just below a lane's lower marker, if there's one.
pub fn Restoration.slot_below(self, lane: Size) -> Slot? {
  if lane + 1 < @tray.loose_lane() { @slots(lane + 1).first() } else { none }
}

// The depths that each piece could have come from.
//
// Nobody knows where in a run the missing core was. If it was all below a piece, that piece is at
// its shallowest, and if it was all above, at its deepest.
part proofs/depths

import ./piece { Block, Piece, Side }
import ./tray { Place, Tray, breaking_keeps_core, core_in, is_broken }

// A piece lies somewhere between these depths. They're as far apart as it is long if its position
// is certain.
pub data Range { top: Int, bottom: Int }

pub spec fn length_of(pieces: [Piece]) -> Int { pieces.sum(piece => piece.shape.length) }

// The ranges of pieces that lie in this order between two depths.
fn ranges_between(top: Int, bottom: Int, pieces: [Piece]) -> List<Range> {
  claim result.size == pieces.size
  claim every i, range in result {
    range.top == top + length_of(pieces[..i])
      and range.bottom == bottom - length_of(pieces[i + 1..])
  }

  var ranges = List<Range>(), above = 0, below = pieces.sum(piece => piece.shape.length)
  for at, piece in pieces {
    invariant above == length_of(pieces[..at]) and below == length_of(pieces[at..])

    below -= piece.shape.length
    ranges.push(Range { top: top + above, bottom: bottom - below })
    above += piece.shape.length
  }

  ranges
}

// The range of each piece in a run, from the top down.
pub fn run_ranges(tray: Tray, run: Size) -> List<Range> {
  require run < tray.loose_lane()

  spec pieces = tray.lanes[run].flat_map(block => block.pieces)
  spec missing = tray.markers[run + 1] - tray.markers[run] - core_in(tray.lanes[run])
  claim result.size == pieces.size
  claim every i, range in result { range.top == tray.markers[run] + length_of(pieces[..i]) }

  // Each range is longer than its piece by exactly the missing length.
  claim every i, range in result { range.bottom - range.top == pieces[i].shape.length + missing }

  ranges_between(tray.markers[run], tray.markers[run + 1], tray.pieces_in(run))
}

// Whether the pieces could have lain with their tops at these depths: in order, between `top` and
// `bottom`, and with no overlap.
spec fn is_possible(tops: [Int], pieces: [Piece], top: Int, bottom: Int) -> Bool {
  tops.size == pieces.size
    and (every i in 0..tops.size {
      top <= tops[i] and tops[i] + pieces[i].shape.length <= bottom
    })
    and every i in 1..tops.size { tops[i - 1] + pieces[i - 1].shape.length <= tops[i] }
}

// However the missing core was spread through a run, no piece was outside its range.
pub proof fn true_depth_is_in_range(tray: Tray, run: Size, tops: [Int], i: Size) {
  require run < tray.loose_lane(), i < tops.size

  spec pieces = tray.lanes[run].flat_map(block => block.pieces)

  require is_possible(tops, pieces, tray.markers[run], tray.markers[run + 1])

  claim run_ranges(tray, run)[i].top <= tops[i]
  claim tops[i] + pieces[i].shape.length <= run_ranges(tray, run)[i].bottom

  room_above(tops, pieces, tray.markers[run], tray.markers[run + 1], i)
  room_below(tops, pieces, tray.markers[run], tray.markers[run + 1], i)
}

// Whether one of a block's pieces could have lain with its top at this depth. In a run, that leaves
// room for the run's other pieces on both sides of it. A loose block only has to be in the tray.
pub spec fn can_lie_at(tray: Tray, place: Place, index: Size, top: Int) -> Bool {
  require tray.has(place), index < tray.lanes[place.lane][place.block].pieces.size

  (markers, blocks) = (tray.markers, tray.lanes[place.lane])
  block_top = top - length_of(blocks[place.block].pieces[..index])
  block_bottom = top + length_of(blocks[place.block].pieces[index..])
  if place.lane + 1 < markers.size {
    markers[place.lane] + core_in(blocks[..place.block]) <= block_top
      and block_bottom + core_in(blocks[place.block + 1..]) <= markers[place.lane + 1]
  } else {
    markers.size >= 2 and markers[0] <= block_top and block_bottom <= markers[markers.size - 1]
  }
}

// That leaves out no depth at which a piece could really have been, wherever the missing core was.
pub proof fn can_lie_at_true_depth(tray: Tray, place: Place, index: Size, tops: [Int]) {
  require place.lane < tray.loose_lane(), tray.has(place)

  spec blocks = tray.lanes[place.lane]
  spec pieces = blocks.flat_map(block => block.pieces)
  spec top = tray.markers[place.lane]
  spec bottom = tray.markers[place.lane + 1]

  require index < blocks[place.block].pieces.size, is_possible(tops, pieces, top, bottom)

  spec at = piece_count(blocks[..place.block]) + index
  claim can_lie_at(tray, place, index, tops[at])

  position_in_lane(blocks, place.block, index)
  flattened(blocks)
  room_above(tops, pieces, top, bottom, at)
  room_below(tops, pieces, top, bottom, at)
}

// Whether this range has every depth that the piece could have, and no others.
pub spec fn is_exact(range: Range?, tray: Tray, place: Place, index: Size) -> Bool {
  require tray.has(place), index < tray.lanes[place.lane][place.block].pieces.size

  length = tray.lanes[place.lane][place.block].pieces[index].shape.length
  if range is some(known) {
    known.top + length <= known.bottom and every top: Int {
      can_lie_at(tray, place, index, top) == (known.top <= top <= known.bottom - length)
    }
  } else {
    every top: Int { not can_lie_at(tray, place, index, top) }
  }
}

// A break leaves every other piece with the range that it had.
pub proof fn break_keeps_ranges(
  before: Tray,
  after: Tray,
  broken: Place,
  broken_index: Size,
  place: Place,
  index: Size,
  range: Range?,
) {
  require is_broken(before, after, broken, broken_index)
  require before.has(place), index < before.lanes[place.lane][place.block].pieces.size
  require (place, index) != (broken, broken_index)

  spec shifted = if place == broken and index > broken_index { index + 1 } else { index }
  claim after.lanes[place.lane][place.block].pieces[shifted]
    == before.lanes[place.lane][place.block].pieces[index]
  claim is_exact(range, after, place, shifted) == is_exact(range, before, place, index)

  breaking_keeps_core(before, after, broken, broken_index, place.lane, place.block)
  breaking_keeps_core(before, after, broken, broken_index, place.lane, place.block + 1)
  spec was = before.lanes[place.lane][place.block].pieces
  spec now = after.lanes[place.lane][place.block].pieces
  prove length_of(now[shifted..]) == length_of(was[index..])
}

pub spec fn piece_count(blocks: [Block]) -> Int {
  claim result >= 0

  blocks.sum(block => block.pieces.size)
}

// The range of each piece in any lane. A loose block could be anywhere between the first marker and
// the last. Its pieces have no range if it doesn't fit there, since no depth is possible for them.
pub fn lane_ranges(tray: Tray, lane: Size) -> List<Range?> {
  require lane < tray.lanes.size

  spec blocks = tray.lanes[lane]
  claim result.size == piece_count(blocks)
  claim every block in 0..blocks.size {
    every index in 0..blocks[block].pieces.size {
      is_exact(result[piece_count(blocks[..block]) + index], tray, Place { lane, block }, index)
    }
  }

  if lane < tray.loose_lane() {
    ranges = run_ranges(tray, lane)
    proof flattened(blocks)
    prove every block in 0..blocks.size {
      every index in 0..blocks[block].pieces.size {
        at = piece_count(blocks[..block]) + index
        at < piece_count(blocks) and is_exact(ranges[at], tray, Place { lane, block }, index)
      }
    } by {
      position_in_lane(blocks, block, index)
    }

    return ranges.map(range => some(range))
  }

  var ranges = List<Range?>()
  for at in 0..tray.lanes[lane].size {
    invariant ranges.size == piece_count(blocks[..at])
    invariant every block in 0..at {
      every index in 0..blocks[block].pieces.size {
        piece_count(blocks[..block]) + index < ranges.size
          and is_exact(
            ranges[piece_count(blocks[..block]) + index],
            tray,
            Place { lane, block },
            index,
          )
      }
    }

    ranges.append(loose_ranges(tray, Place { lane, block: at }))
  }

  ranges
}

fn loose_ranges(tray: Tray, place: Place) -> List<Range?> {
  require tray.has(place), place.lane == tray.loose_lane()

  claim result.size == tray.lanes[place.lane][place.block].pieces.size
  claim every index, range in result { is_exact(range, tray, place, index) }

  block = tray.block(place)
  if tray.markers is [top, .., bottom] and block.length() <= bottom - top {
    ranges_between(top, bottom, block.pieces).map(range => some(range))
  } else {
    List.filled(block.pieces.size, none)
  }
}

// The length of the core that's above a block in its lane, and of the core that's below it.
pub data Around { above: Int, below: Int }

// Whether it's the core around this many blocks, from `place` down.
pub spec fn Around.is_at(self, tray: Tray, place: Place, count: Size) -> Bool {
  place.lane < tray.lanes.size
    and place.block + count <= tray.lanes[place.lane].size
    and @above == core_in(tray.lanes[place.lane][..place.block])
    and @below == core_in(tray.lanes[place.lane][place.block + count..])
}

// The range that the piece at one side of a block would have, if the block lay at this place.
pub fn outer_range(tray: Tray, place: Place, around: Around, block: Block, side: Side) -> Range? {
  claim every after: Tray {
    if after.markers == tray.markers
        and around.is_at(after, place, 1)
        and after.lanes[place.lane][place.block] == block {
      is_exact(result, after, place, block.outer_index(side))
    }
  }

  (lane, length) = (place.lane, block.length())
  whole = if lane < tray.loose_lane() {
    Range { top: tray.markers[lane] + around.above, bottom: tray.markers[lane + 1] - around.below }
  } else if tray.markers is [top, .., bottom] and length <= bottom - top {
    Range { top, bottom }
  } else {
    return none
  }

  rest = length - block.pieces[block.outer_index(side)].shape.length
  match side {
    :top => Range { ..whole, bottom: whole.bottom - rest }
    :bottom => Range { ..whole, top: whole.top + rest }
  }
}

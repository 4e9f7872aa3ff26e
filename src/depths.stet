// The depths that each piece could have come from.
//
// Nobody knows where in a run the missing core was. If it was all below a piece, that piece is at
// its shallowest, and if it was all above, at its deepest.
import ./piece { Piece }
import ./tray { Tray, core_in }

// A piece lies somewhere between these depths. They're as far apart as it is long if its position
// is certain.
pub data Range { top: Int, bottom: Int }

spec fn length_of(pieces: [Piece]) -> Int { pieces.sum(piece => piece.shape.length) }

// The ranges of pieces that lie in this order between two depths.
fn ranges_between(top: Int, bottom: Int, pieces: [Piece]) -> List<Range> {
  claim result.size == pieces.size
  claim every i, range in result {
    range.top == top + length_of(pieces[..i])
      and range.bottom == bottom - length_of(pieces[i + 1..])
  }

  var ranges = List<Range>(), above = 0, below = pieces.sum(piece => piece.shape.length)
  for at, piece in pieces {
    invariant above == length_of(pieces[..at]) and below == length_of(pieces[at..])

    below -= piece.shape.length
    ranges.push(Range { top: top + above, bottom: bottom - below })
    above += piece.shape.length
  }

  ranges
}

// The range of each piece in a run, from the top down.
pub fn run_ranges(tray: Tray, run: Size) -> List<Range> {
  require run < tray.loose_lane()

  spec pieces = tray.lanes[run].flat_map(block => block.pieces)
  spec missing = tray.markers[run + 1] - tray.markers[run] - core_in(tray.lanes[run])
  claim result.size == pieces.size
  claim every i, range in result { range.top == tray.markers[run] + length_of(pieces[..i]) }

  // Each range is longer than its piece by exactly the missing length.
  claim every i, range in result { range.bottom - range.top == pieces[i].shape.length + missing }

  ranges_between(tray.markers[run], tray.markers[run + 1], tray.pieces_in(run))
}

// Whether the pieces could have lain with their tops at these depths: in order, between `top` and
// `bottom`, and with no overlap.
spec fn is_possible(tops: [Int], pieces: [Piece], top: Int, bottom: Int) -> Bool {
  tops.size == pieces.size
    and (every i in 0..tops.size {
      top <= tops[i] and tops[i] + pieces[i].shape.length <= bottom
    })
    and every i in 1..tops.size { tops[i - 1] + pieces[i - 1].shape.length <= tops[i] }
}

// However the missing core was spread through a run, no piece was outside its range.
pub proof fn true_depth_is_in_range(tray: Tray, run: Size, tops: [Int], i: Size) {
  require run < tray.loose_lane(), i < tops.size

  spec pieces = tray.lanes[run].flat_map(block => block.pieces)

  require is_possible(tops, pieces, tray.markers[run], tray.markers[run + 1])

  claim run_ranges(tray, run)[i].top <= tops[i]
  claim tops[i] + pieces[i].shape.length <= run_ranges(tray, run)[i].bottom

  room_above(tops, pieces, tray.markers[run], tray.markers[run + 1], i)
  room_below(tops, pieces, tray.markers[run], tray.markers[run + 1], i)
}

proof fn room_above(tops: [Int], pieces: [Piece], top: Int, bottom: Int, i: Int) {
  require is_possible(tops, pieces, top, bottom), 0 <= i < tops.size

  claim top + length_of(pieces[..i]) <= tops[i]

  if i > 0 { room_above(tops, pieces, top, bottom, i - 1) }
}

proof fn room_below(tops: [Int], pieces: [Piece], top: Int, bottom: Int, i: Int) {
  require is_possible(tops, pieces, top, bottom), 0 <= i < tops.size
  decreases tops.size - i

  claim tops[i] + length_of(pieces[i..]) <= bottom

  if i + 1 < tops.size { room_below(tops, pieces, top, bottom, i + 1) }
}

// The range of each piece in any lane. A loose block could be anywhere between the first marker and
// the last. Its pieces have no range if it doesn't fit there, since no depth is possible for them.
pub fn lane_ranges(tray: Tray, lane: Size) -> List<Range?> {
  require lane < tray.lanes.size

  if lane < tray.loose_lane() { return run_ranges(tray, lane).map(range => some(range)) }

  var ranges = List<Range?>()
  for block in tray.lanes[lane] {
    if tray.markers is [top, .., bottom] and block.length() <= bottom - top {
      for range in ranges_between(top, bottom, block.pieces) { ranges.push(range) }
    } else {
      ranges.grow_by(block.pieces.size, none)
    }
  }

  ranges
}

// Lemmas for the claims about depth ranges.
part of depths

proof fn room_above(tops: [Int], pieces: [Piece], top: Int, bottom: Int, i: Int) {
  require is_possible(tops, pieces, top, bottom), 0 <= i < tops.size

  claim top + length_of(pieces[..i]) <= tops[i]

  if i > 0 { room_above(tops, pieces, top, bottom, i - 1) }
}

proof fn room_below(tops: [Int], pieces: [Piece], top: Int, bottom: Int, i: Int) {
  require is_possible(tops, pieces, top, bottom), 0 <= i < tops.size
  decreases tops.size - i

  claim tops[i] + length_of(pieces[i..]) <= bottom

  if i + 1 < tops.size { room_below(tops, pieces, top, bottom, i + 1) }
}

// Where one of a block's pieces comes among all of its lane's.
proof fn position_in_lane(blocks: [Block], block: Int, index: Int) {
  require 0 <= block < blocks.size, 0 <= index < blocks[block].pieces.size

  spec pieces = blocks.flat_map(each => each.pieces)
  spec at = piece_count(blocks[..block]) + index
  claim at < pieces.size and pieces[at] == blocks[block].pieces[index]
  claim length_of(pieces[..at])
    == core_in(blocks[..block]) + length_of(blocks[block].pieces[..index])

  spec above = blocks[..block].flat_map(each => each.pieces)
  flattened(blocks[..block])
  prove pieces[..at] == above + blocks[block].pieces[..index]
}

proof fn flattened(blocks: [Block]) {
  claim blocks.flat_map(each => each.pieces).size == piece_count(blocks)
  claim length_of(blocks.flat_map(each => each.pieces)) == core_in(blocks)
}

pub proof fn only_one_is_exact(one: Range?, other: Range?, tray: Tray, place: Place, index: Size) {
  require tray.has(place), index < tray.lanes[place.lane][place.block].pieces.size
  require is_exact(one, tray, place, index), is_exact(other, tray, place, index)

  claim one == other

  spec length = tray.lanes[place.lane][place.block].pieces[index].shape.length
  prove if one is some(range) {
    can_lie_at(tray, place, index, range.top)
      and can_lie_at(tray, place, index, range.bottom - length)
  }

  prove if other is some(range) {
    can_lie_at(tray, place, index, range.top)
      and can_lie_at(tray, place, index, range.bottom - length)
  }
}

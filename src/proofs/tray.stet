// Lemmas for the claim that every ruling is one that a file may have.
part of tray

// What one block adds to the counts.
proof fn counts_without(lanes: [List<Block>], place: Place, pair: Pair) {
  require place.lane < lanes.size, place.block < lanes[place.lane].size

  spec block = lanes[place.lane][place.block]
  spec rest = without(lanes, place)
  claim fit_count(lanes, pair) == fit_count(rest, pair) + Int(block.has_fit(pair))
  claim fit_count(rest, pair) >= 0
  claim every number: Number {
    number_count(lanes, number)
        == number_count(rest, number) + block.pieces.count(piece => piece.number == number)
      and number_count(rest, number) >= 0
  }
}

proof fn flip_adds_no_fit(block: Block, pair: Pair) {
  require pair.first.number < pair.second.number, not block.has_fit(pair)

  spec flipped = block.flipped().pieces
  spec size = block.pieces.size
  claim not block.flipped().has_fit(pair)

  prove every i in 1..size {
    Pair.between(block.pieces[size - 1 - i], block.pieces[size - i]) != pair
      and Pair.between(flipped[i - 1], flipped[i]) != pair
  }
}

proof fn fused_fits(upper: Block, lower: Block, fused: Block, pair: Pair) {
  require fused.pieces == upper.pieces + lower.pieces

  spec size = upper.pieces.size
  claim fused.has_fit(pair)
    == (upper.has_fit(pair)
      or lower.has_fit(pair)
      or Pair.between(upper.pieces[size - 1], lower.pieces[0]) == pair)
}

// Confirming a fit adds that fit and no other, and releasing it takes away only that one.
proof fn fusing_keeps_rulings(
  apart: [List<Block>],
  fused: [List<Block>],
  place: Place,
  pair: Pair,
) {
  require place.lane < apart.size, place.block + 1 < apart[place.lane].size
  require place.lane < fused.size, place.block < fused[place.lane].size
  require is_fused(apart, fused, place)

  spec upper = apart[place.lane][place.block]
  spec lower = apart[place.lane][place.block + 1]
  spec fit = Pair.between(upper.pieces[upper.pieces.size - 1], lower.pieces[0])
  claim can_rule_out(fused, pair) == (can_rule_out(apart, pair) and pair != fit)

  counts_without(fused, place, pair)
  counts_without(apart, place, pair)
  counts_without(without(apart, place), place, pair)
  fused_fits(upper, lower, fused[place.lane][place.block], pair)
}

// A block can't have a fit with a piece that isn't in it.
proof fn fit_needs_pieces(block: Block, pair: Pair) {
  claim if block.has_fit(pair) {
    block.pieces.count(piece => piece.number == pair.first.number) > 0
      and block.pieces.count(piece => piece.number == pair.second.number) > 0
  }
}

proof fn no_fit_without_piece(lanes: [List<Block>], pair: Pair, number: Number) {
  require pair.names(number), number_count(lanes, number) == 0

  claim fit_count(lanes, pair) == 0

  prove every blocks in lanes {
    every block in blocks { not block.has_fit(pair) }
  }
}

// Since numbers aren't shared, any ends of two different blocks can be ruled out.
proof fn ends_apart(tray: Tray, one: Face, other: Face) {
  require tray.has(one.place), tray.has(other.place), one.place != other.place

  spec own = tray.piece_at(one).end_name(one.side)
  spec far = tray.piece_at(other).end_name(other.side)
  spec pair = Pair.of(own, far)
  claim can_rule_out(tray.lanes, pair)

  spec block = tray.lanes[one.place.lane][one.place.block]
  spec rest = without(tray.lanes, one.place)
  spec moved = pair_place(one.place, other.place)
  prove rest[moved.lane][moved.block] == tray.lanes[other.place.lane][other.place.block]
  prove block.pieces.count(piece => piece.number == own.number) > 0
  prove number_count(rest, far.number) > 0
  fit_needs_pieces(block, pair)
  no_fit_without_piece(rest, pair, own.number)
}

pub proof fn fit_is_not_ruled_out(tray: Tray, place: Place, pair: Pair) {
  require tray.has(place)

  claim if tray.lanes[place.lane][place.block].has_fit(pair) { not tray.rulings.has(pair) }

  counts_without(tray.lanes, place, pair)
}

// Lemmas for the claim that every ruling is one that a file may have.
part of tray

// What one block adds to the counts.
proof fn counts_without(lanes: [List<Block>], place: Place, pair: Pair) {
  require place.lane < lanes.size, place.block < lanes[place.lane].size

  spec block = lanes[place.lane][place.block]
  spec rest = without(lanes, place)
  claim fit_count(lanes, pair) == fit_count(rest, pair) + Int(block.has_fit(pair))
  claim fit_count(rest, pair) >= 0
  claim every number: Number {
    number_count(lanes, number)
        == number_count(rest, number) + block.pieces.count(piece => piece.number == number)
      and number_count(rest, number) >= 0
  }
}

proof fn flip_adds_no_fit(block: Block, pair: Pair) {
  require pair.first.number < pair.second.number, not block.has_fit(pair)

  spec flipped = block.flipped().pieces
  spec size = block.pieces.size
  claim not block.flipped().has_fit(pair)

  prove every i in 1..size {
    Pair.between(block.pieces[size - 1 - i], block.pieces[size - i]) != pair
      and Pair.between(flipped[i - 1], flipped[i]) != pair
  }
}

proof fn fused_fits(upper: Block, lower: Block, fused: Block, pair: Pair) {
  require fused.pieces == upper.pieces + lower.pieces

  spec size = upper.pieces.size
  claim fused.has_fit(pair)
    == (upper.has_fit(pair)
      or lower.has_fit(pair)
      or Pair.between(upper.pieces[size - 1], lower.pieces[0]) == pair)
}

// Confirming a fit adds that fit and no other, and releasing it takes away only that one.
proof fn fusing_keeps_rulings(
  apart: [List<Block>],
  fused: [List<Block>],
  place: Place,
  pair: Pair,
) {
  require place.lane < apart.size, place.block + 1 < apart[place.lane].size
  require place.lane < fused.size, place.block < fused[place.lane].size
  require is_fused(apart, fused, place)

  spec upper = apart[place.lane][place.block]
  spec lower = apart[place.lane][place.block + 1]
  spec fit = Pair.between(upper.pieces[upper.pieces.size - 1], lower.pieces[0])
  claim can_rule_out(fused, pair) == (can_rule_out(apart, pair) and pair != fit)

  counts_without(fused, place, pair)
  counts_without(apart, place, pair)
  counts_without(without(apart, place), place, pair)
  fused_fits(upper, lower, fused[place.lane][place.block], pair)
}

// A block can't have a fit with a piece that isn't in it.
proof fn fit_needs_pieces(block: Block, pair: Pair) {
  claim if block.has_fit(pair) {
    block.pieces.count(piece => piece.number == pair.first.number) > 0
      and block.pieces.count(piece => piece.number == pair.second.number) > 0
  }
}

proof fn no_fit_without_piece(lanes: [List<Block>], pair: Pair, number: Number) {
  require pair.names(number), number_count(lanes, number) == 0

  claim fit_count(lanes, pair) == 0

  prove every blocks in lanes {
    every block in blocks { not block.has_fit(pair) }
  }
}

// Since numbers aren't shared, any ends of two different blocks can be ruled out.
proof fn ends_apart(tray: Tray, one: Face, other: Face) {
  require tray.has(one.place), tray.has(other.place), one.place != other.place

  spec own = tray.piece_at(one).end_name(one.side)
  spec far = tray.piece_at(other).end_name(other.side)
  spec pair = Pair.of(own, far)
  claim can_rule_out(tray.lanes, pair)

  spec block = tray.lanes[one.place.lane][one.place.block]
  spec rest = without(tray.lanes, one.place)
  spec moved = pair_place(one.place, other.place)
  prove rest[moved.lane][moved.block] == tray.lanes[other.place.lane][other.place.block]
  prove block.pieces.count(piece => piece.number == own.number) > 0
  prove number_count(rest, far.number) > 0
  fit_needs_pieces(block, pair)
  no_fit_without_piece(rest, pair, own.number)
}

pub proof fn fit_is_not_ruled_out(tray: Tray, place: Place, pair: Pair) {
  require tray.has(place)

  claim if tray.lanes[place.lane][place.block].has_fit(pair) { not tray.rulings.has(pair) }

  counts_without(tray.lanes, place, pair)
}

// What a pair is called once one piece's end B is on another.
spec fn after_break(pair: Pair, broken: Number, added: Number) -> Pair {
  pair.renamed(EndName { number: broken, letter: :b }, EndName { number: added, letter: :b })
}

// Whether a block's piece has been replaced by two that face as it did, with end B on `added`.
spec fn has_parts(was: Block, now: Block, index: Size, added: Number) -> Bool {
  if index >= was.pieces.size or now.pieces.size != was.pieces.size + 1 { return false }

  (whole, upper, lower) = (was.pieces[index], now.pieces[index], now.pieces[index + 1])
  now.pieces == was.pieces[..index] + [upper, lower] + was.pieces[index + 1..]
    and upper.is_flipped == whole.is_flipped
    and lower.is_flipped == whole.is_flipped
    and upper.number == (if whole.is_flipped { added } else { whole.number })
    and lower.number == (if whole.is_flipped { whole.number } else { added })
}

// The only new fit is the break itself, whose faces no ruling names.
proof fn parts_add_no_fit(was: Block, now: Block, index: Size, added: Number, pair: Pair) {
  require has_parts(was, now, index, added), every piece in was.pieces { piece.number != added }
  require pair.first.number < pair.second.number, not pair.names(added), not was.has_fit(pair)

  spec renamed = after_break(pair, was.pieces[index].number, added)
  claim not now.has_fit(renamed)
}

proof fn breaking_keeps_rulings(
  before: [List<Block>],
  after: [List<Block>],
  place: Place,
  index: Size,
  added: Number,
  pair: Pair,
) {
  require place.lane < before.size, place.block < before[place.lane].size
  require place.lane < after.size, place.block < after[place.lane].size

  spec was = before[place.lane][place.block]
  spec now = after[place.lane][place.block]

  require has_parts(was, now, index, added), without(after, place) == without(before, place)
  require number_count(before, added) == 0, can_rule_out(before, pair)

  spec renamed = after_break(pair, was.pieces[index].number, added)
  claim can_rule_out(after, renamed)

  counts_without(before, place, pair)
  counts_without(after, place, renamed)
  prove every number: Number {
    now.pieces.count(piece => piece.number == number)
      == was.pieces.count(piece => piece.number == number) + Int(number == added)
  }

  parts_add_no_fit(was, now, index, added, pair)
  if renamed != pair { no_fit_without_piece(without(before, place), renamed, added) }
}

// A break changes no block's length, so it changes nothing that's added up from them.
pub proof fn breaking_keeps_core(
  before: Tray,
  after: Tray,
  broken: Place,
  index: Size,
  lane: Size,
  at: Size,
) {
  require is_broken(before, after, broken, index),
    lane < before.lanes.size,
    at <= before.lanes[lane].size

  claim after.lanes.size == before.lanes.size and after.lanes[lane].size == before.lanes[lane].size
  claim core_in(after.lanes[lane][..at]) == core_in(before.lanes[lane][..at])
  claim core_in(after.lanes[lane][at..]) == core_in(before.lanes[lane][at..])

  spec was = before.lanes[broken.lane][broken.block]
  spec now = after.lanes[broken.lane][broken.block]
  prove now.pieces.sum(piece => piece.shape.length) == was.pieces.sum(piece => piece.shape.length)
  prove after.lanes[lane]
    == if lane == broken.lane {
      before.lanes[lane].with_item_at(broken.block, now)
    } else {
      before.lanes[lane]
    }
}

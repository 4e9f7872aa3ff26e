// Lemmas for the claim that a row says what she gets by bringing its mate.
part of mates

proof fn filtered_is_listing(
  work: Restoration,
  target: Face,
  faces: [Face],
  judged: [Mate],
  rows: [Mate],
) {
  require work.tray.has(target.place), judged.size == faces.size
  require every face: Face {
    faces.count(each => each == face) == Int(can_bring(work.tray, face, target.place))
  }

  require every i, mate in judged { mate.face == faces[i] and mate.is_right(work, target) }
  require rows == judged.filter(mate => mate.join.measured_grade() is not :poor)

  claim is_listing(rows, work, target)

  prove every face: Face {
    judged.count(mate => mate.face == face) == faces.count(each => each == face)
  }

  prove every face: Face {
    if can_bring(work.tray, face, target.place) and rows.count(row => row.face == face) == 0 {
      any mate in judged { mate.face == face and mate.join.measured_grade() is :poor }
    }
  }
}

proof fn only_one_slot(work: Restoration, one: Slot, other: Slot) {
  require work.has(one), work.has(other), one.place == other.place, one.index == other.index

  claim one == other

  depths.only_one_is_exact(one.range, other.range, work.tray, one.place, one.index)
}

// Where the two blocks end up, and how much core is then around them.
proof fn pair_in_lane(before: Tray, after: Tray, mate: Face, target: Face) {
  require before.has(target.place), before.has(mate.place), mate.place != target.place
  require is_brought(before, after, mate, target)

  spec from = mate.place
  spec fixed = target.place.block
  spec lane = before.lanes[target.place.lane]
  spec blocks = after.lanes[target.place.lane]
  spec at = pair_place(from, target.place).block
  spec block = before.lanes[from.lane][from.block]
  spec brought = if mate.side == target.side { block.flipped() } else { block }
  spec is_near = from.lane == target.place.lane
  spec length = core_in([block])
  claim at + 1 < blocks.size
  claim blocks[if target.side is :top { at } else { at + 1 }] == brought
  claim blocks[if target.side is :top { at + 1 } else { at }] == lane[fixed]
  claim core_in(blocks[..at])
    == core_in(lane[..fixed]) - if is_near and from.block < fixed { length } else { 0 }
  claim core_in(blocks[at + 2..])
    == core_in(lane[fixed + 1..]) - if is_near and from.block > fixed { length } else { 0 }

  if not is_near {
    prove blocks[..at] == lane[..fixed] and blocks[at + 2..] == lane[fixed + 1..]
  } else if from.block < fixed {
    core_without(lane[..fixed], from.block)
    prove blocks[..at] == lane[..fixed].without(from.block)
      and blocks[at + 2..] == lane[fixed + 1..]
  } else {
    prove blocks[..at] == lane[..fixed]
      and blocks[at + 2..] == lane[fixed + 1..].without(from.block - fixed - 1)
  }
}

proof fn core_without(blocks: [Block], at: Int) {
  require 0 <= at < blocks.size

  claim core_in(blocks.without(at)) == core_in(blocks) - core_in([blocks[at]])
}

// Flipped or not, the end that touches the target is the one that was asked for.
proof fn brought_piece(work: Restoration, face: Face, target: Face, outcome: Outcome) {
  require work.tray.has(target.place), can_bring(work.tray, face, target.place)
  require outcome.comes_of(work, face, target)

  spec block = work.tray.lanes[face.place.lane][face.place.block]
  spec piece = block.pieces[block.outer_index(face.side)]
  spec moved = if target.side is :top { outcome.upper } else { outcome.lower }
  spec side = if target.side is :top { Side.bottom } else { Side.top }
  claim moved.piece.end_name(side) == piece.end_name(face.side)
  claim moved.piece.end(side) == piece.end(face.side)
  claim core_in([outcome.work.tray.lanes[moved.place.lane][moved.place.block]]) == core_in([block])

  pair_in_lane(work.tray, outcome.work.tray, face, target)
}

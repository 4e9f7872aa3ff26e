// The likely mates of an end. Each is judged as if it had been brought against that end, but on
// the tray as it is, since a copy for each one would make a large spill slow.
part proofs/mates

import ./depths { Around }
import ./grade { Join }
import ./piece { Block, End, EndName, Side }
import ./restoration { Restoration, Slot }
import ./tray { Face, Place, Tray, core_in, is_brought, pair_place, total_length, would_overfill }

// `face` is where it lies now, and `length` is that of its whole block. `conflicts` says that the
// touching piece would itself conflict with the log.
pub data Mate { face: Face, name: EndName, end: End, length: Int, join: Join, conflicts: Bool }

// The likeliest comes first, and those that she has ruled out come last.
pub fn list(work: Restoration, target: Face) -> List<Mate> {
  require work.tray.has(target.place)

  claim is_listing(result, work, target)
  claim every i in 1..result.size { not goes_before(result[i], result[i - 1]) }

  blocks = work.tray.lanes[target.place.lane]
  around = Around {
    above: total_length(blocks[..target.place.block]),
    below: total_length(blocks[target.place.block + 1..]),
  }

  faces = candidates(work.tray, target.place)
  prove every face in faces { can_bring(work.tray, face, target.place) }
  judged = faces.map(face => judge(work, face, target, around))
  likely = judged.filter(mate => mate.join.measured_grade() is not :poor)
  proof filtered_is_listing(work, target, faces, judged, likely)
  likely.sorted_by(mate => mate.rank())
}

fn Mate.rank(self) -> (Bool, Bool, Int, Int, Int, Int) {
  (grade, degrees) = (Int(@join.measured_grade()), @join.degrees_apart())
  (@join.is_ruled_out, @conflicts, grade, degrees, @name.number, Int(@name.letter))
}

// The first of these that tells two rows apart decides.
pub spec fn goes_before(one: Mate, other: Mate) -> Bool {
  (grade, other_grade) = (one.join.measured_grade(), other.join.measured_grade())
  (degrees, other_degrees) = (one.join.degrees_apart(), other.join.degrees_apart())
  if one.join.is_ruled_out != other.join.is_ruled_out { return other.join.is_ruled_out }
  if one.conflicts != other.conflicts { return other.conflicts }
  if grade != other_grade {
    return (grade, other_grade) is (:good, _) | (:fair, :weak) | (_, :poor)
  }

  if degrees != other_degrees { return degrees < other_degrees }
  if one.name.number != other.name.number { return one.name.number < other.name.number }

  one.name.letter is :a and other.name.letter is :b
}

pub spec fn can_bring(tray: Tray, mate: Face, target: Place) -> Bool {
  require tray.has(target)

  tray.has(mate.place)
    and mate.place != target
    and not would_overfill(tray, mate.place, target.lane)
}

// Whether every end that can be brought has one right row, unless the angles and the log would make
// it poor, and there are no other rows.
pub spec fn is_listing(rows: [Mate], work: Restoration, target: Face) -> Bool {
  require work.tray.has(target.place)

  (every row in rows {
    row.is_right(work, target) and row.join.measured_grade() is not :poor
  })
    and (every face: Face { rows.count(row => row.face == face) <= 1 })
    and every face: Face {
      if can_bring(work.tray, face, target.place) and rows.count(row => row.face == face) == 0 {
        any mate: Mate {
          mate.face == face and mate.is_right(work, target) and mate.join.measured_grade() is :poor
        }
      }
    }
}

// The work once a mate has been brought, and the two pieces that then touch.
pub data Outcome { work: Restoration, upper: Slot, lower: Slot }

pub spec fn Outcome.comes_of(self, before: Restoration, mate: Face, target: Face) -> Bool {
  require before.tray.has(target.place), can_bring(before.tray, mate, target.place)

  is_brought(before.tray, @work.tray, mate, target)
    and @work.log == before.log
    and are_touching(@work, pair_place(mate.place, target.place), @upper, @lower)
}

// Whether these are the last piece of the block at `place`, and the first of the next.
pub spec fn are_touching(work: Restoration, place: Place, upper: Slot, lower: Slot) -> Bool {
  work.has(upper)
    and upper.place == place
    and not upper.fits_next
    and work.has(lower)
    and lower.place.lane == place.lane
    and lower.place.block == place.block + 1
    and lower.index == 0
}

// Whether this mate can be brought, and says just what she'd then see.
pub spec fn Mate.is_right(self, work: Restoration, target: Face) -> Bool {
  opaque

  require work.tray.has(target.place)

  can_bring(work.tray, @face, target.place) and every outcome: Outcome {
    if outcome.comes_of(work, @face, target) { @describes(outcome, target.side) }
  }
}

pub spec fn Mate.describes(self, outcome: Outcome, target: Side) -> Bool {
  require outcome.work.has(outcome.upper), outcome.work.has(outcome.lower)

  (moved, side) = if target is :top {
    (outcome.upper, Side.bottom)
  } else {
    (outcome.lower, Side.top)
  }

  outcome.work.is_judged(@join, outcome.upper, outcome.lower)
    and @conflicts == outcome.work.is_in_conflict(moved)
    and @name == moved.piece.end_name(side)
    and @end == moved.piece.end(side)
    and @length == core_in([outcome.work.tray.lanes[moved.place.lane][moved.place.block]])
}

// Suppose that she brings any end that there's room for. It had a row unless the angles and the log
// make its join poor, and that row had the very join that she gets, and so its grade.
pub proof fn row_is_what_she_gets(
  rows: [Mate],
  work: Restoration,
  face: Face,
  target: Face,
  outcome: Outcome,
  join: Join,
) {
  require work.tray.has(target.place), is_listing(rows, work, target)
  require can_bring(work.tray, face, target.place), outcome.comes_of(work, face, target)
  require outcome.work.is_judged(join, outcome.upper, outcome.lower)

  claim rows.count(row => row.face == face) == if join.measured_grade() is :poor { 0 } else { 1 }
  claim every row in rows {
    if row.face == face { row.join == join }
  }

  prove every mate: Mate {
    if mate.face == face and mate.is_right(work, target) {
      mate.describes(outcome, target.side) and mate.join == join
    }
  }
}

// Both ends of every other block that there's room for in the target's lane.
fn candidates(tray: Tray, target: Place) -> List<Face> {
  require tray.has(target)

  claim every face: Face {
    result.count(each => each == face) == Int(can_bring(tray, face, target))
  }

  room = tray.room(target.lane)
  var faces = List<Face>()
  for lane, blocks in tray.lanes {
    invariant every face: Face {
      faces.count(each => each == face)
        == Int(face.place.lane < lane and can_bring(tray, face, target))
    }

    for at, block in blocks {
      invariant every face: Face {
        is_done = face.place.lane < lane or (face.place.lane == lane and face.place.block < at)
        faces.count(each => each == face) == Int(is_done and can_bring(tray, face, target))
      }

      place = Place { lane, block: at }
      overfills = lane != target.lane and room is some(missing) and block.length() > missing
      if place != target and not overfills {
        faces.push(Face { place, side: :top })
        faces.push(Face { place, side: :bottom })
      }
    }
  }

  faces
}

// `around` is the core that's around the target's block now.
fn judge(work: Restoration, face: Face, target: Face, around: Around) -> Mate {
  require work.tray.has(target.place)

  claim result.face == face
  claim if can_bring(work.tray, face, target.place) and around.is_at(work.tray, target.place, 1) {
    result.is_right(work, target)
  }

  (upper, lower) = once_brought(work.tray, face, target, around)
  piece = work.tray.piece_at(face)
  mate = Mate {
    face,
    name: piece.end_name(face.side),
    end: piece.end(face.side),
    length: work.tray.block(face.place).length(),
    join: work.unconfirmed_join(upper, lower),
    conflicts: work.verdict(if target.side is :top { upper } else { lower }) is :conflicts,
  }

  prove every outcome: Outcome {
    if can_bring(work.tray, face, target.place)
        and around.is_at(work.tray, target.place, 1)
        and outcome.comes_of(work, face, target) {
      mate.describes(outcome, target.side)
    }
  } by {
    prove are_touching(outcome.work, pair_place(face.place, target.place), upper, lower)
    only_one_slot(outcome.work, upper, outcome.upper)
    only_one_slot(outcome.work, lower, outcome.lower)
    brought_piece(work, face, target, outcome)
  }

  mate
}

// The two pieces that would touch, from the top down.
fn once_brought(tray: Tray, mate: Face, target: Face, around: Around) -> (Slot, Slot) {
  require tray.has(target.place), tray.has(mate.place), mate.place != target.place

  claim every after: Restoration {
    if around.is_at(tray, target.place, 1) and is_brought(tray, after.tray, mate, target) {
      are_touching(after, pair_place(mate.place, target.place), result.0, result.1)
    }
  }

  (from, to) = (mate.place, pair_place(mate.place, target.place))
  (block, fixed) = (tray.block(from), tray.block(target.place))
  brought = if mate.side == target.side { block.flipped() } else { block }
  others = if from.lane != to.lane {
    around
  } else if from.block < target.place.block {
    Around { ..around, above: around.above - block.length() }
  } else {
    Around { ..around, below: around.below - block.length() }
  }

  prove every after: Restoration {
    if around.is_at(tray, target.place, 1) and is_brought(tray, after.tray, mate, target) {
      others.is_at(after.tray, to, 2)
        and after.tray.lanes[to.lane][if target.side is :top { to.block } else { to.block + 1 }]
          == brought
        and after.tray.lanes[to.lane][if target.side is :top { to.block + 1 } else { to.block }]
          == fixed
    }
  } by {
    pair_in_lane(tray, after.tray, mate, target)
  }

  match target.side {
    :top => touching(tray, to, others, brought, fixed)
    :bottom => touching(tray, to, others, fixed, brought)
  }
}

// The same for two blocks, with the upper one at `place`, and this much core around the two.
fn touching(tray: Tray, place: Place, around: Around, upper: Block, lower: Block) -> (Slot, Slot) {
  claim every after: Restoration {
    if after.tray.markers == tray.markers
        and around.is_at(after.tray, place, 2)
        and after.tray.lanes[place.lane][place.block] == upper
        and after.tray.lanes[place.lane][place.block + 1] == lower {
      are_touching(after, place, result.0, result.1)
    }
  }

  next = Place { ..place, block: place.block + 1 }
  around_upper = Around { ..around, below: around.below + lower.length() }
  around_lower = Around { ..around, above: around.above + upper.length() }
  prove every after: Restoration {
    if around.is_at(after.tray, place, 2)
        and after.tray.lanes[place.lane][place.block] == upper
        and after.tray.lanes[place.lane][place.block + 1] == lower {
      around_upper.is_at(after.tray, place, 1) and around_lower.is_at(after.tray, next, 1)
    }
  }

  (
    outer_slot(tray, place, around_upper, upper, :bottom),
    outer_slot(tray, next, around_lower, lower, :top),
  )
}

fn outer_slot(tray: Tray, place: Place, around: Around, block: Block, side: Side) -> Slot {
  claim every after: Restoration {
    if after.tray.markers == tray.markers
        and around.is_at(after.tray, place, 1)
        and after.tray.lanes[place.lane][place.block] == block {
      after.has(result)
    }
  }

  index = block.outer_index(side)
  Slot {
    piece: block.pieces[index],
    place,
    index,
    fits_next: index + 1 < block.pieces.size,
    range: depths.outer_range(tray, place, around, block, side),
  }
}

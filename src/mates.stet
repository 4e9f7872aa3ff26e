// The likely mates of an end. Each is judged as if it had been brought against that end, but on
// the tray as it is, since a copy for each one would make a large spill slow.
import ./depths { Around }
import ./grade { Join }
import ./piece { Block, End, EndName, Side }
import ./restoration { Restoration, Slot }
import ./tray { Face, Place, Tray, pair_place, total_length }

// `face` is where it lies now, and `length` is that of its whole block. `conflicts` says that the
// touching piece would itself conflict with the log.
pub data Mate { face: Face, name: EndName, end: End, length: Int, join: Join, conflicts: Bool }

// The likeliest comes first, and those that she has ruled out come last.
pub fn list(work: Restoration, target: Face) -> List<Mate> {
  require work.tray.has(target.place)

  blocks = work.tray.lanes[target.place.lane]
  around = Around {
    above: total_length(blocks[..target.place.block]),
    below: total_length(blocks[target.place.block + 1..]),
  }

  candidates(work.tray, target.place)
    .map(face => judge(work, face, target, around))
    .filter(mate => mate.join.measured_grade() is not :poor)
    .sorted_by(mate => mate.rank())
}

fn Mate.rank(self) -> (Bool, Bool, Int, Int, Int, Int) {
  (grade, degrees) = (Int(@join.measured_grade()), @join.degrees_apart())
  (@join.is_ruled_out, @conflicts, grade, degrees, @name.number, Int(@name.letter))
}

// Both ends of every other block that there's room for in the target's lane.
fn candidates(tray: Tray, target: Place) -> List<Face> {
  room = tray.room(target.lane)
  var faces = List<Face>()
  for lane, blocks in tray.lanes {
    for at, block in blocks {
      place = Place { lane, block: at }
      overfills = lane != target.lane and room is some(missing) and block.length() > missing
      if place != target and not overfills {
        faces.push(Face { place, side: :top })
        faces.push(Face { place, side: :bottom })
      }
    }
  }

  faces
}

// `around` is the core that's around the target's block now.
fn judge(work: Restoration, face: Face, target: Face, around: Around) -> Mate {
  (upper, lower) = once_brought(work.tray, face, target, around)
  piece = work.tray.piece_at(face)
  Mate {
    face,
    name: piece.end_name(face.side),
    end: piece.end(face.side),
    length: work.tray.block(face.place).length(),
    join: work.unconfirmed_join(upper, lower),
    conflicts: work.verdict(if target.side is :top { upper } else { lower }) is :conflicts,
  }
}

// The two pieces that would touch, from the top down.
fn once_brought(tray: Tray, mate: Face, target: Face, around: Around) -> (Slot, Slot) {
  (from, to) = (mate.place, pair_place(mate.place, target.place))
  block = tray.block(from)
  brought = if mate.side == target.side { block.flipped() } else { block }
  others = if from.lane != to.lane {
    around
  } else if from.block < target.place.block {
    Around { ..around, above: around.above - block.length() }
  } else {
    Around { ..around, below: around.below - block.length() }
  }

  fixed = tray.block(target.place)
  match target.side {
    :top => touching(tray, to, others, brought, fixed)
    :bottom => touching(tray, to, others, fixed, brought)
  }
}

// The same for two blocks, with the upper one at `place`, and this much core around the two.
fn touching(tray: Tray, place: Place, around: Around, upper: Block, lower: Block) -> (Slot, Slot) {
  around_upper = Around { ..around, below: around.below + lower.length() }
  around_lower = Around { ..around, above: around.above + upper.length() }
  (
    outer_slot(tray, place, around_upper, upper, :bottom),
    outer_slot(tray, Place { ..place, block: place.block + 1 }, around_lower, lower, :top),
  )
}

fn outer_slot(tray: Tray, place: Place, around: Around, block: Block, side: Side) -> Slot {
  index = block.outer_index(side)
  Slot {
    piece: block.pieces[index],
    place,
    index,
    fits_next: index + 1 < block.pieces.size,
    range: depths.outer_range(tray, place.lane, around, block, side),
  }
}

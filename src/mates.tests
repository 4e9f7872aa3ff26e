import ./actions { Kind, Start }
import ./grade { Grade }
import ./piece { Letter }
import ./rock_log { Span }
import ./samples { face, shape_of, spill }

fn summary(work: Restoration, target: Face) -> Text {
  rows = list(work, target).map(mate => {
    mark = if mate.conflicts { "!" } else { "" }
    "{mate.name.text()} {mate.join.grade().name}{mark}"
  })

  rows.join(", ")
}

test "mates go by their conflicts, grades, angles and numbers, and the poor ones are left out" {
  expect summary(spill(), face(0, 0, :bottom)) == "2A good, 3B good, 4B good, 4A fair, 6B good!"
  expect summary(spill(), face(0, 0, :top)) == ""
  expect summary(spill(), face(1, 0, :top))
    == "1B fair, 5A fair, 3B fair, 4B fair, 6B weak, 4A weak, 6A weak"
}

test "a mate that would fill the run exactly is listed" {
  var work = spill()
  work.tray.correct(Place { lane: 2, block: 2 }, 0, shape_of(700, ("shale", 40), ("coal", 80)))
  expect summary(work, face(0, 0, :bottom)).starts_with("5A good, 2A good")
}

test "of a piece's two ends that tie, A comes first, even if it's flipped" {
  var work = spill()
  work.tray.correct(Place { lane: 1, block: 0 }, 0, shape_of(100, ("shale", 41), ("shale", 39)))
  work.tray.flip(Place { lane: 1, block: 0 })
  expect summary(work, face(0, 0, :bottom)).starts_with("2A good, 2B good")
}

fn faces(tray: Tray) -> List<Face> {
  var found = List<Face>()
  for lane, blocks in tray.lanes {
    for block in 0..blocks.size { found.extend(Side.all.map(side => face(lane, block, side))) }
  }

  found
}

// Really brings a mate, and reads its row from the lane. It's none if there's no room.
fn brought(before: Restoration, mate: Face, target: Face) -> Mate? {
  var work = copy before
  work.tray.bring(mate, target) catch _ { return none }

  slots = work.slots(target.place.lane)
  number = before.tray.piece_at(target).number
  fixed = slots.find_where(slot => slot.piece.number == number) else panic("it stays in its lane")
  moved = if target.side is :top { fixed - 1 } else { fixed + 1 }
  join = work.joins_above(slots, none)[max(fixed, moved)] else panic("one is above the other")
  piece = slots[moved].piece
  letter: Letter = if (moved > fixed) == piece.is_flipped { :b } else { :a }
  Mate {
    face: mate,
    name: EndName { number: piece.number, letter },
    end: if letter is :a { piece.shape.a } else { piece.shape.b },
    length: work.tray.block(slots[moved].place).length(),
    join,
    conflicts: work.verdict(slots[moved]) is :conflicts,
  }
}

fn untried(mate: Mate) -> Grade { Join { ..mate.join, is_ruled_out: false }.grade() }

// Thin beds, so that a join's depth decides its grade. One with no kind is a gap in the log.
data Bed { length: u8, kind: Kind? }

test "every end's list is what she'd find by bringing each other end to it" (
  start: Start,
  beds: [Bed; 24],
  tried: [(u8, u8); 12],
) {
  set_time_limit(120s)
  var work = start.work(), top = 9500
  for bed in beds {
    work.log.record(Span { top, bottom: top + bed.length + 1 }, bed.kind?.rock())
    top += bed.length + 1
  }

  ends = faces(work.tray)
  for (i, j) in tried {
    (some(one), some(other)) = (ends.get(i % 12), ends.get(j % 12)) else continue
    if one.place != other.place { work.tray.toggle_ruling(one, other) }
  }

  for target in ends {
    found = ends
      .filter(mate => mate.place != target.place)
      .filter_map(mate => brought(work, mate, target))
      .sorted_by(mate => (mate.name.number, mate.name.letter.text))
      .sorted_by(mate => (mate.join.upper.angle - mate.join.lower.angle).abs())

    var expected = List<Mate>()
    for conflicts in [false, true] {
      for wanted in [Grade.good, :fair, :weak] {
        expected += found.filter(mate => mate.conflicts == conflicts and untried(mate) == wanted)
      }
    }

    ruled_out = expected.filter(mate => mate.join.is_ruled_out)
    expect list(work, target) == expected.filter(mate => not mate.join.is_ruled_out) + ruled_out
  }
}

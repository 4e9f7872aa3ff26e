import ./grade { Grade }
import ./measure { Length }
import ./piece { Shape }
import ./rock_log { Span }
import ./samples { coal_seam, cut, one_run, tray_of, worked_example }

fn Restoration.join(self, upper: Slot, lower: Slot) -> Join {
  @joins_above([lower], upper)[0] else panic("there's a piece above it")
}

fn grades(work: Restoration, lane: Size) -> List<Grade> {
  slots = work.slots(lane)
  List.filled_by(slots.size - 1, i => work.join(slots[i], slots[i + 1]).grade())
}

fn verdicts(work: Restoration) -> List<Verdict> { work.slots(0).map(slot => work.verdict(slot)) }

test "pieces in their true order agree with each other and the log" {
  work = worked_example()
  expect grades(work, 0) == [:good, :fair]
  expect work.slots(0).all(slot => work.verdict(slot) is :agrees)
}

test "a piece that's upside down conflicts with the log, and spoils both its joins" {
  var work = worked_example()
  work.tray.flip(Place { lane: 0, block: 1 })
  expect grades(work, 0) == [:poor, :poor]
  expect work.verdict(work.slots(0)[1]) == :conflicts
}

test "ends that match perfectly are poor at a depth where the log has another rock" {
  var work = worked_example()
  work.tray.confirm_fit(Place { lane: 0, block: 0 })
  work.tray.move(Place { lane: 0, block: 0 }, Place { lane: 0, block: 1 })
  expect grades(work, 0)[1] == :poor
}

test "a join across a marker is compared with the log within 10 mm of that marker only" {
  var work = worked_example()
  (upper, lower) = (work.slots(0)[2], work.slots(1)[0])
  expect work.slot_above(1) == upper and work.slot_below(0) == lower
  expect work.join(upper, lower).grade() == :good

  (top, bottom, expected) =
    each((10_990, 11_010, Grade.poor), (10_991, 11_010, Grade.good), (10_990, 11_009, Grade.good))
  work.log.record(Span { top, bottom }, "coal")
  expect work.join(upper, lower).grade() == expected
}

test "loose pieces aren't the neighbors of any run" {
  work = worked_example()
  expect work.slot_above(0) is none and work.slot_below(1) is none
  expect work.slot_above(2) is none and work.slot_below(2) is none
}

test "a piece reaches exactly as far as the missing length lets it, and each end 10 mm more" {
  // The piece's top can be from 100 to 150 mm down, and the log has shale only at these depths.
  (top, bottom, expected) = each(
    (89, 189, Verdict.conflicts),
    (90, 190, Verdict.agrees),
    (160, 260, Verdict.agrees),
    (161, 261, Verdict.conflicts),
    (120, 199, Verdict.conflicts),
    (120, 200, Verdict.agrees),
  )
  var work = Restoration { tray: tray_of([0, 350], [[100, 100, 100]]) }
  work.log.record(Span { top: 0, bottom: 350 }, "coal")
  work.log.record(Span { top, bottom }, "shale")
  expect work.verdict(work.slots(0)[1]) == expected
}

test "a join reaches exactly as far as the missing length lets it, and 10 mm more" {
  // The join can be from 100 to 150 mm down, and needs shale on both sides.
  (top, bottom, expected) = each(
    (0, 90, Verdict.conflicts),
    (0, 91, Verdict.agrees),
    (159, 250, Verdict.agrees),
    (160, 250, Verdict.conflicts),
  )
  var work = Restoration { tray: tray_of([0, 250], [[100, 100]]) }
  work.log.record(Span { top: 0, bottom: 250 }, "coal")
  work.log.record(Span { top, bottom }, "shale")
  expect work.join(work.slots(0)[0], work.slots(0)[1]).log == expected
}

test "the log says nothing about a join that has no possible depth" {
  var work = Restoration { tray: tray_of([0], []) }
  if each(false, true) { work.tray.add_marker(150) }
  for _ in 0..2 { _ = work.tray.add_piece(samples.shale(100)) }
  work.log.record(Span { top: 0, bottom: 1000 }, "shale")
  slots = work.slots(work.tray.loose_lane())
  expect work.join(slots[0], slots[1]).log == :unlogged
}

fn shale_over_coal(shapes: [Shape]) -> Restoration {
  one_run(11_000, [("shale", 10_500), ("coal", 11_000)], shapes)
}

test "a break may be up to 10 mm from the logged contact" {
  (shale, grade, expected): (Length, Grade, List<Verdict>) = each(
    (501, :good, [:agrees, :agrees]),
    (510, :good, [:agrees, :agrees]),
    (490, :good, [:agrees, :agrees]),
    (511, :poor, [:conflicts, :agrees]),
    (489, :poor, [:agrees, :conflicts]),
  )
  work = shale_over_coal([cut(shale, "shale", "shale"), cut(1000 - shale, "coal", "coal")])
  expect grades(work, 0) == [grade] and verdicts(work) == expected
  expect work.slots(0)[0].range == Range { top: 10_000, bottom: 10_000 + shale }
  expect work.tray.missing(0) == 0
}

test "a contact that's upside down conflicts, though each rock is within 10 mm of the join" {
  work = shale_over_coal([cut(500, "coal", "coal"), cut(500, "shale", "shale")])
  expect grades(work, 0) == [:poor] and verdicts(work) == [:conflicts, :conflicts]
}

test "confirmed pieces have to match the log together, with 10 mm for each join" {
  (coal, grade): (Length, Grade) =
    each((100, :poor), (479, :poor), (480, :good), (520, :good), (521, :poor))
  expect grades(coal_seam(coal), 0) == [grade, grade]
}

test "each piece, and a join that's released, is still judged by itself" {
  var work = coal_seam(100)
  expect verdicts(work) == [:agrees, :agrees, :agrees]
  work.tray.release_fit(Place { lane: 0, block: 0 }, 2)
  expect grades(work, 0) == [:good, :good]
}

test "a block's outer ends count against its confirmed joins" {
  shapes = [cut(100, "sandstone", "coal"), cut(100, "coal", "shale")]
  var work = Restoration { tray: one_run(11_500, [], shapes).tray, log: coal_seam(100).log }
  expect grades(work, 0) == [:good]
  work.tray.confirm_fit(Place { lane: 0, block: 0 })
  expect grades(work, 0) == [:poor]
}

test "a gap in the log doesn't count against a block, or for the join that's in it" {
  var work = coal_seam(300)
  work.log.record(Span { top: 10_500, bottom: 11_500 }, none)
  expect grades(work, 0) == [:good, :weak]
}

test "the log says nothing about a block that has no range" {
  var work = coal_seam(100)
  work.tray.remove_marker(11_500)
  if each(false, true) { work.tray.add_marker(10_499) }
  slots = work.slots(work.tray.loose_lane())
  expect work.join(slots[0], slots[1]).log == :unlogged
}

import ./samples { tray_of }
import ./tray { Place }

fn range(top: Int, bottom: Int) -> Range? { Range { top, bottom } }

test "in a full run, each piece's depth is exact" {
  tray = tray_of([5000, 5600], [[100, 200, 300]])
  expect lane_ranges(tray, 0) == [range(5000, 5100), range(5100, 5300), range(5300, 5600)]
}

test "missing length widens every range in its own run, and in no other" {
  tray = tray_of([5000, 5600, 5700], [[100, 300], [100]])
  expect lane_ranges(tray, 0) == [range(5000, 5300), range(5100, 5600)]
  expect lane_ranges(tray, 1) == [range(5600, 5700)]
}

test "a loose block could be anywhere in the tray" {
  var tray = tray_of([5000, 5600, 7000], [[], [], [100, 300, 2000]])
  tray.confirm_fit(Place { lane: 2, block: 0 })
  expect lane_ranges(tray, 2) == [range(5000, 6700), range(5100, 7000), range(5000, 7000)]
}

test "a piece has no range until the markers leave room for it" {
  expect lane_ranges(tray_of([], [[100]]), 0) == [none]
  expect lane_ranges(tray_of([5000], [[100]]), 0) == [none]
  expect lane_ranges(tray_of([5000, 5099], [[], [100]]), 1) == [none]
}

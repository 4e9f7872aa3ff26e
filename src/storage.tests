import system { FakeDisk, FakeLog }
import tasks
import ./samples { tray_of, worked_example }

with Fs, Disk, FileInfo, FileControl = FakeDisk.new(), Log = FakeLog.new()

fn with_loose(count: Size) -> Restoration {
  Restoration { tray: tray_of([], [List.filled(count, 100)]) }
}

test "of two copies that save at once, one wins and the other is told" {
  var winners = List<Size>()
  copies = [1, 2].map(count => (Size(count), open("tray.json").1))
  outcomes = tasks.map(copies, ((count, opened)) => {
    var storage = copy opened
    storage.save("tray.json", with_loose(count)) catch ChangedElsewhere(_) { return none }
    some(count)
  })

  for outcome in outcomes {
    if outcome is some(count) { winners.push(count) }
  }

  expect winners.size == 1 and open("tray.json").0 == with_loose(winners[0])
}

test "a failing disk leaves a whole tray, and the next save catches up" {
  var storage = open("tray.json").1
  storage.save("tray.json", with_loose(1))
  simulate(() => {
    for count in 2..=3 {
      storage.save("tray.json", with_loose(count)) catch _ {}
    }
  })

  expect [1, 2, 3].any(count => open("tray.json").0 == with_loose(count))

  // This goes back to the first version, as an undo would.
  storage.save("tray.json", with_loose(1))
  expect open("tray.json").0 == with_loose(1)
}

test "a save survives a power cut" {
  var storage = open("tray.json").1
  storage.save("tray.json", worked_example())
  Disk.restart(each(0..9))
  expect open("tray.json").0 == worked_example()
}

test "a file that another program has changed is never overwritten" {
  if each(false, true) { io.save("tray.json", tray_file.encode(with_loose(1))) }
  var storage = open("tray.json").1
  if each(false, true) { storage.save("tray.json", with_loose(2)) }

  // The other program may leave a tray, or something else.
  theirs = each("", "shopping list", tray_file.encode(with_loose(1)) + " ")
  io.save("tray.json", theirs)
  for _ in 0..2 {
    expect storage.save("tray.json", with_loose(3)) fails ChangedElsewhere {}
  }

  expect io.read_text("tray.json") == theirs
}

test "an earlier version that somebody has put back isn't overwritten" {
  var storage = open("tray.json").1
  storage.save("tray.json", with_loose(1))
  storage.save("tray.json", with_loose(2))
  io.save("tray.json", tray_file.encode(with_loose(1)))
  expect storage.save("tray.json", with_loose(3)) fails ChangedElsewhere {}
  expect open("tray.json").0 == with_loose(1)
}

test "a file that may not be read isn't taken for an empty tray" {
  io.save("tray.json", tray_file.encode(with_loose(1)))
  Fs.denied = ["tray.json"]
  expect open("tray.json") fails io.Error { reason: :denied, .. }
}

test "work that's already in the file isn't written again" {
  var storage = open("tray.json").1
  storage.save("tray.json", Restoration {})
  expect not io.exists("tray.json")

  storage.save("tray.json", with_loose(1))
  changes = Fs.changes_tried
  storage.save("tray.json", with_loose(1))
  expect Fs.changes_tried == changes
}

test "the last save accepts her tray in another layout, and needs no room on the disk" {
  var storage = open("tray.json").1
  storage.save("tray.json", with_loose(1))
  contents = tray_file.encode(with_loose(1)).replace("\n", each("\n", "\r\n"))
  io.save("tray.json", contents)
  Fs.free_bytes = 0
  storage.finish("tray.json", with_loose(1))
  expect io.read_text("tray.json") == contents
}

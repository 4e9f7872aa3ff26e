import system { FakeDisk, FakeLog }
import tasks
import ./samples { tray_of, worked_example }

with Fs, Disk, FileInfo, FileControl = FakeDisk.new(), Log = FakeLog.new()

fn with_loose(count: Size) -> Restoration {
  Restoration { tray: tray_of([], [List.filled(count, 100)]) }
}

test "of two copies that save at once, one wins and the other is told" {
  var winners = List<Size>()
  copies = [1, 2].map(count => (Size(count), open("tray.json").1))
  outcomes = tasks.map(copies, ((count, opened)) => {
    var storage = copy opened
    storage.save("tray.json", with_loose(count)) catch ChangedElsewhere(_) { return none }
    some(count)
  })

  for outcome in outcomes {
    if outcome is some(count) { winners.push(count) }
  }

  expect winners.size == 1 and open("tray.json").0 == with_loose(winners[0])
}

test "a failing disk leaves a whole tray, and the next save catches up" {
  var storage = open("tray.json").1
  storage.save("tray.json", with_loose(1))
  simulate(() => {
    for count in 2..=3 {
      storage.save("tray.json", with_loose(count)) catch _ {}
    }
  })

  expect [1, 2, 3].any(count => open("tray.json").0 == with_loose(count))

  // This goes back to the first version, as an undo would.
  storage.save("tray.json", with_loose(1))
  expect open("tray.json").0 == with_loose(1)
}

test "a save survives a power cut" {
  var storage = open("tray.json").1
  storage.save("tray.json", worked_example())
  Disk.restart(each(0..9))
  expect open("tray.json").0 == worked_example()
}

import ./samples { worked_example }
import ./tray { Place }

test "each grade has the mark that the help gives it" {
  expect Grade.all.map(grade => "{grade_mark(grade).text} {grade.name}").join("  ")
    == "✓ good  ~ fair  ? weak  ✗ poor"
}

test "the legend names each pattern, and moving a piece doesn't change it" {
  var work = Restoration { tray: worked_example().tray }
  if each(false, true) {
    work.tray.move(Place { lane: 0, block: 2 }, Place { lane: 0, block: 0 })
  }

  expect Palette(work).legend().map(run => run.text).join("") == ":: sandstone  ≡≡ shale  "
}

// Compares the grades that she sees with a model that tries every millimeter. The model is written
// from README.md, and must share no code with the program's log, ranges or grades.
import ./app { App }
import ./measure { Length }
import ./piece { Rock }
import ./report
import ./restoration { Restoration }
import ./rock_log { Span, Verdict }
import ./samples { cut, tray_of }
import ./screens { press }
import ./tray { Place }

// Beds and pieces are about as long as the allowance, so that it often decides.
type Small = Int where 1 <= it <= 30
type Kind = coal | shale

fn Kind.rock(self) -> Rock { "{@name}" }

// A bed with no kind is a gap in the log. `is_fitted` confirms a piece with the one above it.
data Bed { length: Small, kind: Kind? }
data Stick { length: Small, top: Kind, bottom: Kind, is_fitted: Bool }

// One run from depth 0, with room for all the pieces. They're either all in it, or all loose.
data Spill { beds: [Bed; 8], sticks: [Stick; 5], spare: Small, is_loose: Bool }

fn length_of(sticks: [Stick]) -> Int { sticks.sum(stick => stick.length) }

fn Spill.bottom(self) -> Int { length_of(@sticks) + @spare - 1 }

fn Spill.work(self) -> Restoration {
  lengths = @sticks.map(stick => Length(stick.length))
  lane = if @is_loose { 1 } else { 0 }
  var work = Restoration {
    tray: tray_of([0, @bottom()], if @is_loose { [[], lengths] } else { [lengths] }),
  }

  for block, stick in reverse @sticks {
    work.tray.correct(
      Place { lane, block },
      0,
      cut(stick.length, stick.top.rock(), stick.bottom.rock()),
    )
    if @sticks.get(block + 1)?.is_fitted == true { work.tray.confirm_fit(Place { lane, block }) }
  }

  var top = 0
  for bed in @beds {
    work.log.record(Span { top, bottom: top + bed.length }, bed.kind?.rock())
    top += bed.length
  }

  work
}

// The log's verdict on these rocks, in the millimeters from this depth down.
fn judge(log: [Kind?], rocks: [Kind], depth: Int) -> Verdict {
  for near in depth - 10..=depth + 10 {
    if log.slice(near, near + rocks.size) == rocks.map(rock => some(rock))[..] { return :agrees }
  }

  for i, rock in rocks {
    if log.get(depth + i) is some(some(logged)) and logged != rock { return :conflicts }
  }

  :unlogged
}

// The verdict on the join above this piece.
fn Spill.verdict(self, lower: Size) -> Verdict {
  log = @beds.flat_map(bed => List.filled(bed.length, bed.kind))

  // A loose block has the whole tray to itself, and a piece in a run has to leave room for the
  // rest.
  var first = lower - 1, end = lower + 1
  while first > 0 and @sticks[first].is_fitted { first -= 1 }
  while end < @sticks.size and @sticks[end].is_fitted { end += 1 }
  sticks = @sticks[first..end]
  shallowest = if @is_loose { 0 } else { length_of(@sticks[..first]) }
  deepest = @bottom() - length_of(if @is_loose { sticks } else { @sticks[first..] })

  var best = Verdict.conflicts
  for top in shallowest..=deepest {
    joins = List.filled_by(
      sticks.size - 1,
      i => judge(log, [sticks[i].bottom, sticks[i + 1].top], top + length_of(sticks[..i + 1]) - 1),
    )
    ends = [
      judge(log, [sticks[0].top], top),
      judge(log, [sticks[sticks.size - 1].bottom], top + length_of(sticks) - 1),
    ]
    if @sticks[lower].is_fitted and (joins.has(:conflicts) or ends.has(:conflicts)) { continue }

    match joins[lower - first - 1] {
      :agrees => return :agrees
      :unlogged => best = :unlogged
      :conflicts => {}
    }
  }

  best
}

// All the angles match, so the grade and its mark tell the verdicts apart.
fn Spill.grade(self, lower: Size) -> (Text, Char) {
  match @verdict(lower) {
    :agrees => ("good", '✓')
    :unlogged if @sticks[lower - 1].bottom == @sticks[lower].top => ("fair", '~')
    :unlogged => ("weak", '?')
    :conflicts => ("poor", '✗')
  }
}

test "the CSV and the lanes grade every join as the model does" (spill: Spill) {
  set_time_limit(120s)
  expected = List.filled_by(spill.sticks.size - 1, i => spill.grade(i + 1))
  var app = App { work: spill.work() }

  rows = report.to_csv(app.work).lines()[1..].filter(row => not row.contains("missing"))
  expect rows[1..].map(row => row.split(',').list()[11]) == expected.map(grade => grade.0[..])

  // The lane wraps after three pieces.
  angles = press(edit app, "", (30, 24)).lines().filter(line => line.contains("╌")).join("")
  expect angles.char_list().filter(char => "✓~?✗".char_list().has(char))
    == expected.map(grade => grade.1)
}

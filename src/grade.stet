// How well two ends fit each other and the log.
import ./piece { End }
import ./rock_log { Verdict }

// Two halves of one break measure within a few degrees of each other, or a few more if they're
// worn.
const snug_degrees = 5
const near_degrees = 15

// The bottom of one piece, the top of the next, what the log says about them meeting there, and
// whether the curator has found that they don't fit.
pub data Join { upper: End, lower: End, log: Verdict, is_ruled_out: Bool }

pub type Grade = good | fair | weak | poor

type AngleFit = snug | near | apart

// A break can follow the contact between two rocks, so different rocks can fit. But it takes the
// log to make that likely.
table grade_of(angles: AngleFit, is_same_rock: Bool, log: Verdict) -> Grade {
  :apart | _     | _          => :poor
  _      | _     | :conflicts => :poor
  :snug  | _     | :agrees    => :good
  :near  | _     | :agrees    => :fair
  :snug  | true  | :unlogged  => :fair
  :near  | true  | :unlogged  => :weak
  :snug  | false | :unlogged  => :weak
  :near  | false | :unlogged  => :poor
}

pub fn Join.degrees_apart(self) -> Int { (@upper.angle - @lower.angle).abs() }

pub fn Join.grade(self) -> Grade {
  claim result == if @is_ruled_out { Grade.poor } else { @measured_grade() }

  if @is_ruled_out { :poor } else { @measured_grade() }
}

// The grade that the ends and the log give it, whatever she has ruled.
pub fn Join.measured_grade(self) -> Grade {
  claim (result is :good) == (-5 <= @upper.angle - @lower.angle <= 5 and @log is :agrees)
  claim if @log is :conflicts or not -15 <= @upper.angle - @lower.angle <= 15 { result is :poor }

  // A change of rock that the log doesn't show is never encouraged.
  claim if @upper.rock != @lower.rock and @log is not :agrees { result is :weak | :poor }

  degrees = @degrees_apart()
  angles: AngleFit = if degrees <= snug_degrees {
    :snug
  } else if degrees <= near_degrees {
    :near
  } else {
    :apart
  }

  grade_of(angles, @upper.rock == @lower.rock, @log)
}

test "a join is graded by its angles, its rocks and the log" {
  (angle, rock, log, expected) = each(
    (45, "shale", Verdict.agrees, Grade.good),
    (35, "coal", Verdict.agrees, Grade.good),
    (46, "shale", Verdict.agrees, Grade.fair),
    (25, "coal", Verdict.agrees, Grade.fair),
    (40, "shale", Verdict.unlogged, Grade.fair),
    (55, "shale", Verdict.unlogged, Grade.weak),
    (40, "coal", Verdict.unlogged, Grade.weak),
    (50, "coal", Verdict.unlogged, Grade.poor),
    (56, "shale", Verdict.agrees, Grade.poor),
    (40, "shale", Verdict.conflicts, Grade.poor),
  )
  (upper, lower) = (End { rock: "shale", angle: 40 }, End { rock, angle })
  expect Join { upper, lower, log, is_ruled_out: false }.grade() == expected
  expect Join { upper, lower, log, is_ruled_out: true }.grade() == :poor
}

import ./piece { End, Shape }
import ./rock_log { Span }
import ./samples { coal_seam, face, spill_with_ruling, tray_of, worked_example }
import ./tray { Place }

test "the report has the order, each piece's range, and what's missing" {
  var work = worked_example()
  work.tray.confirm_fit(Place { lane: 0, block: 0 })
  work.tray.flip(Place { lane: 2, block: 0 })
  expect to_csv(work).lines()[1..].join("\n") == """
    1,1,200,10.000,10.300,A,sandstone,90,sandstone,40,agrees,,no
    1,2,300,10.200,10.600,A,sandstone,42,shale,70,agrees,good,yes
    1,3,400,10.500,11.000,A,shale,60,shale,33,agrees,fair,no
    1,missing,100,10.000,11.000,,,,,,,,
    2,4,600,11.000,12.000,A,shale,30,shale,60,agrees,good,no
    2,missing,400,11.000,12.000,,,,,,,,
    loose,5,250,10.000,12.000,B,shale,60,shale,30,agrees,,no
    """
}

test "each value is under its heading, and only a run with length missing has a row for it" {
  var work = Restoration { tray: tray_of([0, 100, 201], [[100], [100], [202]]) }
  work.log.record(Span { top: 0, bottom: 100 }, "coal")
  (ends, join) = ("top_rock,top_angle,bottom_rock,bottom_angle", "join_above,is_fit_confirmed")
  expect to_csv(work) == """
    run,piece,length_mm,shallowest_top_m,deepest_bottom_m,upper_end,{ends},log,{join}
    1,1,100,0.000,0.100,A,shale,30,shale,60,conflicts,,no
    2,2,100,0.100,0.201,A,shale,30,shale,60,unlogged,poor,no
    2,missing,1,0.100,0.201,,,,,,,,
    loose,3,202,,,A,shale,30,shale,60,unlogged,,no

    """
}

test "a rock's name can't add a column, or run as a formula in a spreadsheet" {
  var work = Restoration { tray: tray_of([], [[100]]) }
  (a, b) = (End { rock: "=1+1", angle: 30 }, End { rock: "shale, red", angle: 60 })
  work.tray.correct(Place { lane: 0, block: 0 }, 0, Shape { length: 100, a, b })
  expect to_csv(work).lines()[1]
    == `"loose","1","100","","","A","'=1+1","30","shale, red","60","unlogged","","no"`
}

test "confirmed joins are poor if their pieces only agree with the log one at a time" {
  expect to_csv(coal_seam(100)).lines()[1..=3].join("\n") == """
    1,1,200,10.000,11.200,A,sandstone,40,sandstone,40,agrees,,no
    1,2,100,10.200,11.300,A,coal,40,coal,40,agrees,poor,yes
    1,3,200,10.300,11.500,A,shale,40,shale,40,agrees,poor,yes
    """
}

test "a join that's ruled out is poor, until that's taken back" {
  var work = spill_with_ruling()
  work.tray.bring(face(1, 0, :top), face(0, 0, :bottom))
  expect to_csv(work).contains("\n1,2,200,10.300,11.000,A,shale,41,shale,70,agrees,poor,no\n")
  work.tray.toggle_ruling(face(0, 1, :top), face(0, 0, :bottom))
  expect to_csv(work).contains("\n1,2,200,10.300,11.000,A,shale,41,shale,70,agrees,good,no\n")
}

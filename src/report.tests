import ./samples { worked_example }
import ./tray { Place }

test "the report has the order, each piece's range, and what's missing" {
  var work = worked_example()
  work.tray.confirm_fit(Place { lane: 0, block: 0 })
  work.tray.flip(Place { lane: 2, block: 0 })
  expect to_csv(work).lines()[1..].join("\n") == """
    1,1,200,10.000,10.300,A,sandstone,90,sandstone,40,agrees,,no
    1,2,300,10.200,10.600,A,sandstone,42,shale,70,agrees,good,yes
    1,3,400,10.500,11.000,A,shale,60,shale,33,agrees,fair,no
    1,missing,100,10.000,11.000,,,,,,,,
    2,4,600,11.000,12.000,A,shale,30,shale,60,agrees,good,no
    2,missing,400,11.000,12.000,,,,,,,,
    loose,5,250,10.000,12.000,B,shale,60,shale,30,agrees,,no
    """
}

import ../cell { Reading }
import ../samples { bare, day, digging_pit, finished_pit, narrow_plan, topsoiled, verify }

test "a bank's top is steep until a survey finds that its foot is no longer untouched" {
  var pit = finished_pit(narrow_plan([110, 108, 104, 100]))
  verify(edit pit, 3, topsoiled([110, 100, 100, 100]))
  expect pit.inspect([:passed, none, none, none], day(3)) fails :earthworks_unfinished
  verify(edit pit, 4, topsoiled([110, none, none, none]))
  expect pit.cells[0].is_steep
  verify(edit pit, 5, topsoiled([110, 101, 100, 100]))
  expect pit.cells.map(cell => cell.is_steep) == [false, true, false, false]
}

test "a heap on a later phase doesn't stop the pit once a survey has seen it cleared" {
  var pit = finished_pit(narrow_plan())
  verify(edit pit, 3, topsoiled([98, 100, 100.2, 100]))
  pit.inspect([:passed, none, none, none], day(3))
  expect pit.decide(2, 0, day(3)) fails :too_much_open_ground
  verify(edit pit, 4, topsoiled([98, none, none, none]))
  expect pit.cells[2].stage(pit.terms) == :unsurveyed
  verify(edit pit, 5, topsoiled([98, 100, 100, 100]))
  expect pit.decide(2, 0, day(5)).open_area_m2 == 100
}

// README.md lists this among its limits.
test "a hole below the floor isn't seen if topsoil brings its surface up to the floor" {
  var pit = digging_pit()
  verify(edit pit, 2, [some(Reading { height: 90, topsoil: 3 })] + bare([100, 100, none]))
  expect figures_of(pit.cells, pit.shape, pit.terms).ever_below_floor_m3 == 0
  expect pit.decide(none, 1, day(2)).released == 1
}

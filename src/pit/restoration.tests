import ../cell { Reading }
import ../plan { Plan }
import ../samples { bare, day, digging_pit, finished_pit, verify }

test "only a phase that's being dug can be finished" {
  var pit = finished_pit()
  expect pit.finish_digging(each(0, 1, 2), day(3)) fails :not_being_dug
}

test "a phase can't be finished before a waiting survey was measured" {
  var pit = digging_pit()
  _ = pit.submit_survey(Survey { measured_at: day(2), readings: bare([96, 96, 100, 100]) }, day(2))
  expect pit.finish_digging(1, day(2) - 1ms) fails :clock_behind
  pit.finish_digging(1, day(2))
}

test "a finished phase is priced as it's found by a survey from after it finished" {
  var pit = digging_pit()
  _ = pit.submit_survey(Survey { measured_at: day(2), readings: bare([96, 96, 100, 100]) }, day(2))
  pit.finish_digging(1, day(3))
  pit.verify_survey(2)
  expect pit.remaining_work().fill_m3 == 1_540
  verify(edit pit, 4, bare([96, 96, 100, 100]))
  expect pit.remaining_work().fill_m3 == 340
  expect pit.decide(none, 1, day(4)).may_dig.is_empty()
}

test "a survey from before a phase finished sets no level, though it's verified afterwards" {
  var pit = digging_pit()
  _ = pit.submit_survey(Survey { measured_at: day(2), readings: bare([97, 97, 100, 100]) }, day(2))
  pit.finish_digging(1, day(each(2, 3)))
  pit.verify_survey(2)
  verify(edit pit, 4, bare([90, 90, 100, 100]))
  expect pit.decide(none, 1, day(4)).released == 1
}

test "planting passes only on finished earthworks, and a failure opens the ground again" {
  var pit = finished_pit()
  verify(edit pit, 3, [
    Reading { height: 98, topsoil: 0.3 },
    Reading { height: 98, topsoil: 0 },
    none,
    none,
  ])
  expect pit.inspect([:passed, :passed, none, none], day(3)) fails :earthworks_unfinished
  for on in [3, 400] { pit.inspect([:passed, none, none, none], day(on)) }
  expect pit.open_area() == 100
  pit.inspect([:failed, none, none, none], day(401))
  expect pit.open_area() == 200 and pit.cells[0].planting == :unplanted
}

// README.md lists these two among its limits.
test "ground at the foot of a later phase's face stays open, even if that blocks the phase" {
  plan = Plan {
    terms: Terms { ..samples.terms(), max_open_area_m2: 100 },
    original_m: [[100, 100]],
    floor_m: [[90, 90]],
    target_m: [[92, 92]],
    phases: [[1, 2]],
  }

  var pit = finished_pit(plan)
  verify(edit pit, 3, [Reading { height: 92, topsoil: 0.3 }, Reading { height: 100, topsoil: 0 }])
  expect pit.inspect([:passed, none], day(3)) fails :earthworks_unfinished
  expect pit.decide(2, 0, day(3)) fails :too_much_open_ground
}

test "topsoil that's on a cell isn't priced again, though it has to be lifted for the fill" {
  var pit = finished_pit()
  on_the_floor = Reading { height: 90.3, topsoil: 0.3 }
  verify(edit pit, 3, [on_the_floor, on_the_floor, none, none])
  expect pit.remaining_work().fill_m3 == 1_540 and pit.remaining_work().topsoil_m3 == 0
}

import ../cell { Reading }
import ../plan { Plan }
import ../samples { bare, day, digging_pit, finished_pit, narrow_plan, surveyed_pit, verify }
import ../terms { Rates }

test "a phase is approved once the deposit covers digging it to the floor" {
  var pit = surveyed_pit(paid: first_phase_cost - 0.01)
  expect pit.decide(1, 0, day(1)) fails :deposit_short
  pit.receive(0.01)
  expect pit.decide(1, 0.01, day(1)) fails :deposit_short
  ruling = pit.decide(1, 0, day(1))
  expect ruling.may_dig == [(0, 0), (0, 1)] and ruling.open_area_m2 == 200
  expect ruling.retained == first_phase_cost and ruling.remaining_cost == first_phase_cost
}

test "approved ground is open, and its deposit is held, even before it's dug" {
  var pit = digging_pit()
  verify(edit pit, 2, bare([100, 100, 100, 100]))
  expect pit.decide(2, 0, day(2)) fails :too_much_open_ground
  expect pit.decide(none, 100_000 - first_phase_cost + 0.01, day(2)) fails :deposit_short
  expect pit.decide(none, 100_000 - first_phase_cost, day(2)).retained == first_phase_cost
}

test "phases are approved once each, and in order" {
  var pit = digging_pit()
  expect pit.decide(each(0, 1, 3), 0, day(1)) fails :not_next_phase
}

test "a decision needs a recent verified survey, and none that's waiting" {
  var unsurveyed = samples.new_pit(), pit = surveyed_pit()
  expect unsurveyed.decide(1, 0, day(1)) fails :survey_needed
  expect pit.decide(none, 1, day(91)).survey == 1
  expect pit.decide(none, 1, day(91) + 1ms) fails :survey_needed
  _ = pit.submit_survey(Survey { measured_at: day(2), readings: bare([1, 1, 1, 1]) }, day(2))
  expect pit.decide(none, 1, day(2)) fails :survey_pending
}

test "a gap in a survey stops a decision, after any digging that was found and before the rest" {
  var pit = digging_pit()
  verify(edit pit, 2, bare([none, none, none, 99]))
  expect pit.decide(none, 1, day(2)) fails :dug_unapproved
  verify(edit pit, 3, bare([none, none, none, 100]))
  expect pit.decide(each(none, 1, 2), 100_000, day(3)) fails :survey_incomplete
}

test "digging too deep stops every decision until that same cell is filled" {
  var pit = digging_pit()
  verify(edit pit, 2, bare([89.999, 120, 100, 100]))
  expect pit.decide(none, 1, day(2)) fails :below_floor
  verify(edit pit, 3, bare([none, 120, 100, 100]))
  expect pit.decide(none, 1, day(3)) fails :below_floor
  verify(edit pit, 4, bare([90, 120, 100, 100]))
  expect pit.decide(none, 1, day(4)).released == 1
}

test "digging ahead of approval stops every decision" {
  var pit = surveyed_pit()
  verify(edit pit, 2, bare([99, 100, 100, 100]))
  expect pit.decide(each(1, none), 1, day(2)) fails :dug_unapproved
}

test "digging a finished phase raises its cost, and stops every decision" {
  var pit = finished_pit(narrow_plan())
  verify(edit pit, 3, bare([100, 100, 100, 100]))
  expect pit.remaining_cost() == 1_360
  verify(edit pit, 4, bare([90, 100, 100, 100]))
  expect pit.remaining_cost() == 4_080
  expect pit.decide(each(2, none), 1, day(4)) fails :dug_unapproved
}

test "a spoil heap outside the phase counts as open ground" {
  var pit = surveyed_pit()
  verify(edit pit, 2, bare([100, 100, 100, 102]))
  expect pit.decide(1, 0, day(2)) fails :too_much_open_ground
}

test "leaving a cell out of a survey doesn't free any of its deposit" {
  rates = Rates { ..samples.terms().rates, fill_per_m3: 20, topsoil_per_m3: 4 }
  var pit = finished_pit(Plan { ..samples.plan(), terms: Terms { ..samples.terms(), rates } })
  over_a_hole = Reading { height: 90, topsoil: 0.3 }
  verify(edit pit, 3, [over_a_hole, over_a_hole, Reading { height: 100, topsoil: 0 }, none])
  kept = pit.remaining_cost()
  _ = pit.decide(none, 100_000 - kept, day(3))

  verify(edit pit, 4, bare([none, none, 100, 100]))
  expect pit.decide(none, 0.01, day(4)) fails :deposit_short
}

import ../plan { Changes, Plan }
import ../samples {
  bare, day, digging_pit, finished_pit, narrow_plan, surveyed_pit, topsoiled, verify,
}
import ../terms { Rates }
import ../units { Height, Metres }

fn Pit.amend_on(edit self, on: Int, changes: Changes) -> Outcome {
  @amend(@plan().amended(changes), day(on))
}

fn dearer() -> Changes {
  Changes { rates: Rates { ..samples.terms().rates, fill_per_m3: 5 } }
}

test "new rates need no survey and no deposit, and change nothing but the cost" {
  var pit = digging_pit()
  verify(edit pit, 2, bare([10, none, 99, 100]))
  _ = pit.submit_survey(Survey { measured_at: day(3), readings: bare([1, 1, 1, 1]) }, day(3))
  before = copy pit
  outcome = pit.amend_on(2, Changes { ..dearer(), max_open_area_m2: 200, phases: [[1, 1, 2, 0]] })
  expect pit == Pit { ..before, terms: pit.terms }
  expect outcome.remaining_cost == before.remaining_cost() + 8_770 + 770
}

test "any other amendment needs the surveys that a decision would, under the old plan" {
  larger = Changes { ..dearer(), max_open_area_m2: 900 }
  var unsurveyed = samples.new_pit(), pit = digging_pit()
  expect unsurveyed.amend_on(1, larger) fails Refusal.survey_needed
  expect pit.amend_on(0, larger) fails Refusal.clock_behind
  expect pit.amend_on(92, larger) fails Refusal.survey_needed
  verify(edit pit, 2, bare([89, 100, 100, 100]))
  expect pit.amend_on(2, larger) fails Refusal.below_floor
  verify(edit pit, 3, bare([90, 100, none, 100]))
  dropped = Changes { phases: [[none, none, 0, none]], target_m: [[none, none, 100, none]] }
  expect pit.amend_on(3, dropped) fails Refusal.survey_incomplete

  verify(edit pit, 4, bare([90, 100, 100, none]))
  _ = pit.amend_on(4, Changes { phases: [[none, none, none, 2]] })
  expect pit.decide(none, 1, day(4)) fails :survey_incomplete
}

test "an amendment is refused for its phases, then its floors, its surveys, its area and its cost" {
  var pit = surveyed_pit(paid: first_phase_cost)
  _ = pit.decide(1, 0, day(1))
  verify(edit pit, 2, bare([92, 100, 100, 101]))
  before = copy pit
  fixed_floor = Changes { floor_m: [[93, none, none, none]] }
  swapped = Changes { ..fixed_floor, phases: [[none, 2, 1, none]] }
  expect pit.amend_on(999, swapped) fails Refusal.phase_approved
  expect pit.amend_on(999, fixed_floor) fails Refusal.floor_fixed
  deeper = Changes { floor_m: [[80, none, none, none]] }
  expect pit.amend_on(999, deeper) fails Refusal.survey_needed
  expect pit.amend_on(2, deeper) fails Refusal.too_much_open_ground
  expect pit.amend_on(2, Changes { ..deeper, max_open_area_m2: 300 }) fails Refusal.deposit_short
  expect pit == before
}

test "a finished phase keeps its cells and their floors" {
  var pit = finished_pit(narrow_plan())
  expect pit.amend_on(2, Changes { phases: [[2, 1, none, none]] }) fails Refusal.phase_approved
  expect pit.amend_on(2, Changes {
    floor_m: [[each(89, 91), none, none, none]],
  }) fails Refusal.floor_fixed
}

test "a floor that's raised under the diggers needs a survey of that cell from afterwards" {
  var pit = digging_pit()
  _ = pit.amend_on(3, Changes { floor_m: [[93, none, none, none]] })
  _ = pit.amend_on(3, dearer())
  expect pit.amend_on(3, Changes { floor_m: [[90, none, none, none]] }) fails Refusal.survey_needed
  for on in [2, 3] {
    verify(edit pit, on, bare([95, 100, 100, 100]))
    expect pit.decide(none, 1, day(3)) fails :survey_needed
  }

  verify(edit pit, 4, bare([none, 89, 100, 100]))
  expect pit.decide(none, 1, day(4)) fails :survey_needed
  _ = pit.submit_survey(Survey { measured_at: day(5), readings: bare([95, 95, 100, 100]) }, day(5))
  pit.reject_survey()
  expect pit.decide(none, 1, day(5)) fails :survey_needed

  verify(edit pit, 6, bare([92, 95, 100, 100]))
  expect pit.decide(none, 1, day(6)) fails :below_floor
  verify(edit pit, 7, bare([93, 95, 100, 100]))
  expect pit.decide(none, 1, day(7)).released == 1
}

test "a floor that's lowered, or raised before its phase is approved, needs no new survey" {
  var pit = digging_pit()
  _ = pit.amend_on(2, Changes { floor_m: [[88, none, 95, 95]] })
  expect pit.decide(none, 1, day(2)).released == 1
}

test "only a cell that had seasons is to be replanted, if it's off its new target" {
  var pit = finished_pit()
  verify(edit pit, 3, topsoiled([98, 98, 100, 100]))
  pit.inspect([:passed, none, none, none], day(3))
  (target, is_lost): (Height, Bool) = each((97.899, true), (97.9, false), (98.101, true))
  outcome = pit.amend_on(3, Changes { target_m: [[target, 97, 97, none]] })
  expect outcome.replant_cells == if is_lost { [(0, 0)] } else { [] }
  expect pit.cells[0].planting.seasons() == if is_lost { 0 } else { 1 }
}

test "a level follows a target down but not up, until a survey raises it" {
  var pit = finished_pit(narrow_plan())
  verify(edit pit, 3, bare([100, 100, 100, 100]))
  _ = pit.amend_on(3, Changes { target_m: [[96, none, none, none]] })
  verify(edit pit, 4, bare([95.7, 100, 100, 100]))
  _ = pit.amend_on(4, Changes { target_m: [[99, none, none, none]] })
  heights: List<Height> = [95.6, 95.599, 97, 96.899, 100, 98.6, 98.599]
  var depths = List<Metres>()
  for at, height in heights {
    verify(edit pit, 5 + at, bare([height, 100, 100, 100]))
    depths.push(pit.cells[0].unapproved_depth(pit.terms))
  }

  expect depths == [0, 0.101, 0, 0.101, 0, 0, 0.101]
}

test "a bank's top is judged again by an amendment, unless only rates change" {
  var pit = finished_pit(narrow_plan([110, 108, 104, 100]))
  verify(edit pit, 3, topsoiled([110, 100, 100, 100]))
  _ = pit.amend_on(3, Changes { max_open_area_m2: 200 })
  _ = pit.decide(2, 0, day(3))
  _ = pit.amend_on(3, dearer())
  expect pit.cells.map(cell => cell.is_steep) == [true, true, false, false]
  _ = pit.amend_on(3, Changes { max_open_area_m2: 300 })
  expect pit.cells.map(cell => cell.is_steep) == [false, true, false, false]
}

test "restored ground that an amendment leaves above an untouched bank is open, with its seasons" {
  plan = Plan {
    terms: Terms { ..samples.terms(), planting_seasons: 1 },
    original_m: [[100, 100]],
    floor_m: [[90, 90]],
    target_m: [[105, 100]],
    phases: [[1, 0]],
  }

  var pit = Pit("North", plan.lay_out())
  verify(edit pit, 1, bare([100, 101]))
  pit.receive(100_000)
  _ = pit.decide(1, 0, day(1))
  pit.finish_digging(1, day(2))
  verify(edit pit, 3, topsoiled([105.1, 100]))
  pit.inspect([:passed, none], day(3))
  expect pit.cells[0].stage(pit.terms) == :restored

  // The heap that was once on the foot counts only in phase 0.
  outcome = pit.amend_on(3, Changes { phases: [[none, 2]] })
  expect pit.cells.map(cell => cell.stage(pit.terms)) == [:earthworks, :untouched]
  expect outcome == Outcome { open_area_m2: 100, remaining_cost: 400, replant_cells: [] }
  expect pit.cells[0].planting.seasons() == 1
}

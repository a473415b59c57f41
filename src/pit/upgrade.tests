import ../samples { bare, day, finished_pit, narrow_plan, topsoiled, verify }

// The pit as the first version stored it.
fn Pit.as_v1(self) -> PitV1 {
  PitV1 {
    name: @name,
    terms: @terms,
    shape: @shape,
    cells: @cells.map(cell => Cell { ..cell, uncapped_level: none }),
    pending_survey: @pending_survey,
    verified_survey: @verified_survey,
    deposit: @deposit,
    phases_approved: @phases_approved,
  }
}

test "a stored pit keeps all that it had, and takes its levels from its latest survey" {
  var pit = finished_pit(narrow_plan())
  expect upgraded(pit.as_v1()) == pit
  verify(edit pit, 3, bare([95, 100, 100, 100]))
  _ = pit.submit_survey(Survey { measured_at: day(4), readings: bare([94, 100, 100, 100]) }, day(4))
  var reopened = upgraded(pit.as_v1())
  expect reopened == pit
  reopened.verify_survey(4)
  expect reopened.decide(none, 1, day(4)) fails :dug_unapproved
}

test "a survey that an earlier release left waiting, with 0 for unmeasured topsoil, is verified" {
  var pit = finished_pit(narrow_plan())
  verify(edit pit, 3, topsoiled([98, 100, 100, 100]))
  pit.inspect([:passed, none, none, none], day(3))
  pending_survey = Survey { measured_at: day(4), readings: bare([98, 100, 100, 100]) }
  var reopened = upgraded(PitV1 { ..pit.as_v1(), pending_survey })
  reopened.verify_survey(4)
  expect reopened.cells[0].stage(pit.terms) == :earthworks
  expect reopened.cells[0].planting == :unplanted
}

test "a bank that was stored as restored is open again, without waiting for a survey" {
  var pit = finished_pit(narrow_plan([110, 108, 104, 100]))
  verify(edit pit, 3, topsoiled([110, 100, 100, 100]))
  var cells = pit.as_v1().cells
  cells[0] = Cell { ..cells[0], is_steep: false, planting: :growing(1, time.date(day(3))) }
  expect cells[0].stage(pit.terms) == :restored

  var reopened = upgraded(PitV1 { ..pit.as_v1(), cells })
  expect reopened.cells[0].stage(pit.terms) == :earthworks
  expect reopened.decide(none, 100_000, day(3)) fails :deposit_short
}

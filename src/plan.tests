import ./samples

// What the sample plan is refused with after this edit, or "" if it's accepted.
fn refusal(change: fn(edit Plan)) -> Text {
  var plan = samples.plan()
  change(edit plan)
  _ = plan.lay_out() catch e { return e.public_message() }
  ""
}

test "a plan is laid out cell by cell" {
  layout = samples.plan().lay_out()
  expect layout.shape == Shape { rows: 1, columns: 4 }
  expect layout.cells[2] == CellPlan { original: 100, floor: 90, target: 98, phase: 2 }
}

test "a plan's grids have one shape" {
  expect refusal(plan => plan.floor_m = [[90, 90, 90]]).contains("1 rows of 4 cells")
}

test "a cell's heights have to be possible" {
  expect refusal(plan => plan.floor_m[0][1] = 100.001)
    == "at row 0, column 1, the floor is above the original ground"
  expect refusal(plan => plan.floor_m[0][1] = 97.7) == ""
  expect refusal(plan => plan.floor_m[0][1] = 97.701).contains("no room for topsoil")
  expect refusal(plan => plan.target_m[0][3] = 99).contains("in no phase")
}

test "the target can't be too steep, except between cells that are never dug" {
  expect refusal(plan => plan.target_m = [[95, 95, 95, 100]]) == ""
  expect refusal(plan => plan.target_m = [[95, 95, 94.999, 100]]).contains("steeper")
  expect refusal(plan => {
    plan.phases = [[1, 1, 0, 0]]
    plan.original_m = [[100, 100, 100, 150]]
    plan.target_m = [[98, 98, 100, 150]]
  }) == ""
}

test "phases are numbered from 1, and each fits the permitted area" {
  expect refusal(plan => plan.phases = [[1, 1, 3, 0]]) == "phase 2 has no cells"
  expect refusal(plan => plan.phases = [[1, 1, 1, 0]]).contains("larger than the permitted area")
  expect refusal(plan => {
    plan.phases = [[0, 0, 0, 0]]
    plan.target_m = plan.original_m
  }) == "phase 1 has no cells"
}

fn flat_sample() -> FlatPlan { samples.new_pit().plan() }

// What these changes to the sample plan are refused with, or "" if they're accepted.
fn amendment_refusal(changes: Changes) -> Text {
  _ = flat_sample().amended(changes) catch e { return "{e.status} {e.public_message()}" }
  ""
}

test "an amendment changes the values that it sends, and no others" {
  rates = Rates { ..samples.terms().rates, cut_per_m3: 7 }
  layout = flat_sample().amended(Changes {
    rates,
    max_open_area_m2: 300,
    floor_m: [[88, none, none, none]],
    target_m: [[none, 97, none, none]],
    phases: [[none, none, none, 3]],
  })

  expected = Plan {
    ..samples.plan(),
    terms: Terms { ..samples.terms(), rates, max_open_area_m2: 300 },
    floor_m: [[88, 90, 90, 90]],
    target_m: [[98, 97, 98, 100]],
    phases: [[1, 1, 2, 3]],
  }.lay_out()

  expect layout.terms == expected.terms and layout.cells == expected.cells
}

test "an amendment has to change a value" {
  changes = each(
    Changes {},
    Changes { rates: samples.terms().rates, max_open_area_m2: 200 },
    Changes { floor_m: [[90, none, none, none]], phases: [[none, none, none, none]] },
  )
  expect amendment_refusal(changes) == "400 an amendment has to change something"
}

test "an amended plan has to pass the checks of a new one" {
  cases: List<(Changes, Text)> = [
    (Changes { floor_m: [[88, none, none]] }, "1 rows of 4 cells"),
    (Changes { target_m: [[97], [97], [97], [100]] }, "1 rows of 4 cells"),
    (Changes { max_open_area_m2: 300, phases: [] }, "1 rows of 4 cells"),
    (Changes { floor_m: [[97.701, none, none, none]] }, "no room for topsoil"),
    (Changes { target_m: [[none, none, 94.999, none]] }, "steeper"),
    (Changes { phases: [[none, none, 0, none]] }, "in no phase"),
    (Changes { phases: [[none, none, 3, none]] }, "phase 2 has no cells"),
    (Changes { max_open_area_m2: 199 }, "larger than the permitted area"),
  ]

  for (changes, reason) in cases {
    expect amendment_refusal(changes).starts_with("400")
    expect amendment_refusal(changes).contains(reason)
  }
}

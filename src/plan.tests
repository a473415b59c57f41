import ./samples

// What the sample plan is refused with after this edit, or "" if it's accepted.
fn refusal(change: fn(edit Plan)) -> Text {
  var plan = samples.plan()
  change(edit plan)
  _ = plan.lay_out() catch e { return e.public_message() }
  ""
}

test "a plan is laid out cell by cell" {
  layout = samples.plan().lay_out()
  expect layout.shape == Shape { rows: 1, columns: 4 }
  expect layout.cells[2] == CellPlan { original: 100, floor: 90, target: 98, phase: 2 }
}

test "a plan's grids have one shape" {
  expect refusal(plan => plan.floor_m = [[90, 90, 90]]).contains("1 rows of 4 cells")
}

test "a cell's heights have to be possible" {
  expect refusal(plan => plan.floor_m[0][1] = 100.001)
    == "at row 0, column 1, the floor is above the original ground"
  expect refusal(plan => plan.floor_m[0][1] = 97.7) == ""
  expect refusal(plan => plan.floor_m[0][1] = 97.701).contains("no room for topsoil")
  expect refusal(plan => plan.target_m[0][3] = 99).contains("in no phase")
}

test "the target can't be too steep, except between cells that are never dug" {
  expect refusal(plan => plan.target_m = [[95, 95, 95, 100]]) == ""
  expect refusal(plan => plan.target_m = [[95, 95, 94.999, 100]]).contains("steeper")
  expect refusal(plan => {
    plan.phases = [[1, 1, 0, 0]]
    plan.original_m = [[100, 100, 100, 150]]
    plan.target_m = [[98, 98, 100, 150]]
  }) == ""
}

test "phases are numbered from 1, and each fits the permitted area" {
  expect refusal(plan => plan.phases = [[1, 1, 3, 0]]) == "phase 2 has no cells"
  expect refusal(plan => plan.phases = [[1, 1, 1, 0]]).contains("larger than the permitted area")
  expect refusal(plan => {
    plan.phases = [[0, 0, 0, 0]]
    plan.target_m = plan.original_m
  }) == "phase 1 has no cells"
}

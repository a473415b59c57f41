// How many seasons count after passes on these days, when three are needed.
fn seasons_after(days: [Str]) -> Int {
  var planting = Planting.unplanted
  for day in days {
    planting = planting.after_pass(Date.parse(day) else panic("not a date"), 3)
  }

  planting.seasons()
}

test "passes in successive years add up" {
  expect seasons_after([]) == 0
  expect seasons_after(["2027-06-01"]) == 1
  expect seasons_after(["2027-06-01", "2028-05-20", "2029-09-01"]) == 3
}

test "a season counts once" {
  expect seasons_after(["2027-01-01", "2027-01-01", "2027-12-31"]) == 1
}

test "passes have to be 180 days apart, and one that's too early does no harm" {
  expect seasons_after(["2027-12-31", "2028-01-01"]) == 1
  expect seasons_after(["2027-12-31", "2028-06-27"]) == 1
  expect seasons_after(["2027-12-31", "2028-06-27", "2028-06-28"]) == 2
}

test "a year whose only pass was too early isn't a missed one" {
  expect seasons_after(["2028-03-20", "2029-03-20"]) == 2
  expect seasons_after(["2027-10-15", "2028-03-20", "2029-03-20"]) == 2
  expect seasons_after(["2027-10-15", "2028-03-20", "2029-03-20", "2030-03-20"]) == 3
  expect seasons_after(["2027-10-15", "2028-03-20", "2030-03-20"]) == 1
}

test "a missed season starts the count again, unless the planting is established" {
  expect seasons_after(["2027-06-01", "2028-06-01", "2030-06-01"]) == 1
  expect seasons_after(["2027-06-01", "2028-06-01", "2029-06-01", "2090-06-01"]) == 3
}

test "a clock that's set back adds nothing" {
  expect seasons_after(["2028-06-01", "2027-06-01", "2028-12-31"]) == 1
}

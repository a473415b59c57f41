import random

// How many seasons count after passes on these days, when three are needed.
fn seasons_after(days: [Str]) -> Int {
  var planting = Planting.unplanted
  for day in days {
    planting = planting.after_pass(Date.parse(day) else panic("not a date"), 3)
  }

  planting.seasons()
}

test "passes in successive years add up" {
  expect seasons_after([]) == 0
  expect seasons_after(["2027-06-01"]) == 1
  expect seasons_after(["2027-06-01", "2028-05-20", "2029-09-01"]) == 3
}

test "a season counts once" {
  expect seasons_after(["2027-01-01", "2027-01-01", "2027-12-31"]) == 1
}

test "passes have to be 180 days apart, and one that's too early does no harm" {
  expect seasons_after(["2027-12-31", "2028-01-01"]) == 1
  expect seasons_after(["2027-12-31", "2028-06-27"]) == 1
  expect seasons_after(["2027-12-31", "2028-06-27", "2028-06-28"]) == 2
}

test "a year whose only pass was too early isn't a missed one" {
  expect seasons_after(["2028-03-20", "2029-03-20"]) == 2
  expect seasons_after(["2027-10-15", "2028-03-20", "2029-03-20"]) == 2
  expect seasons_after(["2027-10-15", "2028-03-20", "2029-03-20", "2030-03-20"]) == 3
  expect seasons_after(["2027-10-15", "2028-03-20", "2030-03-20"]) == 1
}

test "a missed season starts the count again, unless the planting is established" {
  expect seasons_after(["2027-06-01", "2028-06-01", "2030-06-01"]) == 1
  expect seasons_after(["2027-06-01", "2028-06-01", "2029-06-01", "2090-06-01"]) == 3
}

test "a clock that's set back adds nothing" {
  expect seasons_after(["2028-06-01", "2027-06-01", "2028-12-31"]) == 1
}

// Whether three of these passes are in different years and 180 days apart, with no year missed
// between them. It tries every three.
fn has_three_seasons(passes: [Date]) -> Bool {
  passes.any(first => passes.any(second => passes.any(third => {
    [(first, second), (second, third)].all(((earlier, later)) => {
      later.year > earlier.year and later.day_number() - earlier.day_number() >= 180
    }) and every year in first.year..third.year { passes.any(pass => pass.year == year) }
  })))
}

test "planting is established just when its passes show enough successive seasons" {
  for seed in 0..2_000 {
    var rng = random.new(u64(seed)), passes = List<Date>(), planting = Planting.unplanted
    var day = Date { year: 2027, month: 1, day: 1 }
    for _ in 0..8 {
      day = day.plus_days(rng.below(600)) else panic("it's only a few years on")
      passes.push(day)
      planting = planting.after_pass(day, 3)
      expect (planting.seasons() == 3) == has_three_seasons(passes)
    }
  }
}

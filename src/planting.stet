// Counting the successive seasons in which a cell's planting has passed inspection. A season is a
// calendar year.
import time { Date }

// Without this, 31 December and 1 January would be two seasons.
const min_days_between_passes = 180

pub type Finding = passed | failed

// `last_pass` is the last that counted. Planting is held over if it passed in the year after that
// too, but too soon to count.
pub type Planting =
  | unplanted
  | growing(seasons: Int, last_pass: Date)
  | held_over(seasons: Int, last_pass: Date)

pub fn Planting.seasons(self) -> Int {
  match self {
    :unplanted => 0
    :growing(seasons, _) | :held_over(seasons, _) => seasons
  }
}

// The year after the latest pass, whether or not that one counted.
spec fn Planting.due_year(self) -> Int {
  match self {
    :unplanted => 0
    :growing(_, last_pass) => last_pass.year + 1
    :held_over(_, last_pass) => last_pass.year + 2
  }
}

// A pass never counts twice in a season, and a season without one starts the count again. Planting
// that is established needs no more passes.
pub fn Planting.after_pass(self, today: Date, seasons_needed: Int) -> Planting {
  // Established planting stays so, a missed year starts again, and a pass that's due counts. That
  // one is dated today, so the next has to wait for another season.
  claim match self {
    :unplanted => result == :growing(1, today)
    :growing(seasons, last_pass) | :held_over(seasons, last_pass) => {
      if seasons >= seasons_needed or today.year <= last_pass.year {
        result == self
      } else if today.year > @due_year() {
        result == :growing(1, today)
      } else if today.day_number() - last_pass.day_number() >= 180 {
        result == :growing(seasons + 1, today)
      } else {
        result == :held_over(seasons, last_pass) and today.year == last_pass.year + 1
      }
    }
  }

  (seasons, last_pass, latest_year) = match self {
    :unplanted => return :growing(1, today)
    :growing(count, counted) => (count, counted, Int(counted.year))
    :held_over(count, counted) => (count, counted, counted.year + 1)
  }

  if seasons >= seasons_needed or today.year <= last_pass.year { return self }
  if today.year > latest_year + 1 { return :growing(1, today) }
  is_too_soon = time.days_between(last_pass, today) < min_days_between_passes
  if is_too_soon { :held_over(seasons, last_pass) } else { :growing(seasons + 1, today) }
}

// Whatever came before, planting that passes in one year and again by the next loses no season. It
// has two, or is established, if those passes are in successive years and 180 days apart.
pub proof fn passing_every_year_loses_nothing(
  planting: Planting,
  first: Date,
  second: Date,
  needed: Int,
) {
  require if planting is :growing(seasons, last_pass) | :held_over(seasons, last_pass) {
    seasons >= 1 and last_pass.year <= first.year and last_pass.day_number() <= first.day_number()
  }

  require second.year <= first.year + 1
  claim planting.after_pass(first, needed).after_pass(second, needed).seasons()
    >= planting.after_pass(first, needed).seasons()
  claim if second.year > first.year and second.day_number() - first.day_number() >= 180 {
    planting.after_pass(first, needed).after_pass(second, needed).seasons() >= min(2, needed)
  }
}

// Counting the successive seasons in which a cell's planting has passed inspection. A season is a
// calendar year.
import time { Date }

// Without this, 31 December and 1 January would be two seasons.
const min_days_between_passes = 180

pub type Finding = passed | failed

pub type Planting = unplanted | growing(seasons: Int, last_pass: Date)

pub fn Planting.seasons(self) -> Int {
  match self {
    :unplanted => 0
    :growing(seasons, _) => seasons
  }
}

// A pass never counts twice in a season, and a season without one starts the count again. Planting
// that is established needs no more passes.
pub fn Planting.after_pass(self, today: Date, seasons_needed: Int) -> Planting {
  claim result.seasons() <= max(@seasons(), 0) + 1
  claim if self is :growing(seasons, last_pass) and seasons >= 1 and result.seasons() > seasons {
    today.year == last_pass.year + 1 and today.day_number() - last_pass.day_number() >= 180
  }

  // A pass that counts is dated today, so the next has to wait for another season.
  claim result == self or (result is :growing(_, last_pass) and last_pass == today)

  // A pass that's due counts, a missed year starts again, and established planting stays so.
  claim match self {
    :unplanted => result.seasons() == 1
    :growing(seasons, _) if seasons >= seasons_needed => result == self
    :growing(_, last_pass) if today.year > last_pass.year + 1 => result.seasons() == 1
    :growing(seasons, last_pass)
      if today.year == last_pass.year + 1 and today.day_number() - last_pass.day_number() >= 180 =>
        result.seasons() == seasons + 1
    else => result == self
  }

  :growing(seasons, last_pass) = self else return :growing(1, today)
  if seasons >= seasons_needed { return self }
  if today.year > last_pass.year + 1 { return :growing(1, today) }
  is_next_season =
    today.year > last_pass.year and time.days_between(last_pass, today) >= min_days_between_passes
  if is_next_season { :growing(seasons + 1, today) } else { self }
}

// Whatever came before, planting that passes in one year and again by the next loses no season. It
// has two, or is established, if those passes are in successive years and 180 days apart.
pub proof fn passing_every_year_loses_nothing(
  planting: Planting,
  first: Date,
  second: Date,
  needed: Int,
) {
  require if planting is :growing(seasons, last_pass) {
    seasons >= 1 and last_pass.year <= first.year and last_pass.day_number() <= first.day_number()
  }

  require second.year <= first.year + 1
  claim planting.after_pass(first, needed).after_pass(second, needed).seasons()
    >= planting.after_pass(first, needed).seasons()
  claim if second.year > first.year and second.day_number() - first.day_number() >= 180 {
    planting.after_pass(first, needed).after_pass(second, needed).seasons() >= min(2, needed)
  }
}

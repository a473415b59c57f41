// The limits and prices that the county sets for one pit.
import json { Json }
import ./units { CubicMetres, Depth, Metres, Money }

pub type Rate = Money where 0.01 <= it <= 10_000

// What it would cost the county to have the work done.
pub data Rates {
  fill_per_m3: Rate,
  cut_per_m3: Rate,
  topsoil_per_m3: Rate,
  regrading_per_m2: Rate,
  planting_per_m2: Rate,
}

pub type CellSize = Int where 1 <= it <= 50
pub type Area = Int where it >= 1
pub type SlopePercent = Int where 1 <= it <= 1_000
pub type Seasons = Int where 1 <= it <= 30
pub type Days = Int where 1 <= it <= 3_660

pub data Terms {
  cell_size_m: CellSize,
  max_open_area_m2: Area,
  max_slope_percent: SlopePercent,
  // how far a cell may be from its original or target height, and still be at it
  tolerance_m: Depth,
  topsoil_m: Depth,
  planting_seasons: Seasons,
  survey_valid_days: Days,
  rates: Rates,
}

pub Terms is Json

pub fn Terms.cell_area(self) -> Int { @cell_size_m * @cell_size_m }

// The volume of a layer of this depth over one cell.
pub fn Terms.volume(self, depth: Metres) -> CubicMetres {
  CubicMetres.units(depth.units * @cell_area())
}

// Whether a rise, as a percentage of the distance between two cells' centres, is over the limit.
pub spec fn Terms.exceeds_slope(self, rise_mm: Int, is_diagonal: Bool) -> Bool {
  side_mm = @cell_size_m * 1000
  if not is_diagonal { return 100 * rise_mm > @max_slope_percent * side_mm }
  limit = @max_slope_percent * side_mm
  rise_mm > 0 and (100 * rise_mm) * (100 * rise_mm) > limit * limit + limit * limit
}

// Whether the ground is too steep if it climbs by `rise` from one cell's centre to the next.
pub fn Terms.is_too_steep(self, rise: Metres, is_diagonal: Bool) -> Bool {
  claim result == @exceeds_slope(rise.units, is_diagonal)

  allowed_mm = @cell_size_m * 10 * @max_slope_percent

  // A diagonal is longer by the root of 2, so comparing squares keeps this exact.
  rise > 0 and rise.units * rise.units > allowed_mm * allowed_mm * if is_diagonal { 2 } else { 1 }
}

// A small pit that the tests share.
import ./plan { Plan }
import ./terms { Rates, Terms }

// A cell is 100 m², and two of them may be open at once.
pub fn terms() -> Terms {
  Terms {
    cell_size_m: 10,
    max_open_area_m2: 200,
    max_slope_percent: 50,
    tolerance_m: 0.1,
    topsoil_m: 0.3,
    planting_seasons: 2,
    survey_valid_days: 90,
    rates: Rates {
      fill_per_m3: 4,
      cut_per_m3: 2,
      topsoil_per_m3: 20,
      regrading_per_m2: 1,
      planting_per_m2: 3,
    },
  }
}

// One row of flat ground: two cells in phase 1, one in phase 2, and one that's never dug.
pub fn plan() -> Plan {
  Plan {
    terms: terms(),
    original_m: [[100, 100, 100, 100]],
    floor_m: [[90, 90, 90, 90]],
    target_m: [[98, 98, 98, 100]],
    phases: [[1, 1, 2, 0]],
  }
}

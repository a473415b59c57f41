// A small pit that the tests share.
import time
import ./cell { Cell, Reading }
import ./deposit { Amount }
import ./grid { Shape }
import ./pit { Pit }
import ./plan { CellPlan, Plan }
import ./survey { Survey }
import ./terms { Rates, Terms }
import ./units { Depth, Height, Money }

// A cell is 100 m², and two of them may be open at once.
pub fn terms() -> Terms {
  Terms {
    cell_size_m: 10,
    max_open_area_m2: 200,
    max_slope_percent: 50,
    tolerance_m: 0.1,
    topsoil_m: 0.3,
    planting_seasons: 2,
    survey_valid_days: 90,
    rates: Rates {
      fill_per_m3: 4,
      cut_per_m3: 2,
      topsoil_per_m3: 20,
      regrading_per_m2: 1,
      planting_per_m2: 3,
    },
  }
}

// One row of flat ground: two cells in phase 1, one in phase 2, and one that's never dug.
pub fn plan() -> Plan {
  Plan {
    terms: terms(),
    original_m: [[100, 100, 100, 100]],
    floor_m: [[90, 90, 90, 90]],
    target_m: [[98, 98, 98, 100]],
    phases: [[1, 1, 2, 0]],
  }
}

// The same ground with a phase for each of the first three cells, and one season of planting.
pub fn three_phase_plan(topsoil_m: Depth = 0.3) -> Plan {
  Plan {
    ..plan(),
    terms: Terms { ..terms(), planting_seasons: 1, topsoil_m },
    phases: [[1, 2, 3, 0]],
  }
}

// Those three phases, with room for just one to be open.
pub fn narrow_plan(targets: List<Height> = [98, 98, 98, 100]) -> Plan {
  var narrow = three_phase_plan()
  narrow.terms.max_open_area_m2 = 100
  narrow.target_m = [targets]
  narrow
}

// What the deposit has to hold for each cell that may be dug, in any of these plans.
pub const cell_cost: Money = 4_540

pub fn day(number: Int) -> Moment { Moment.from_seconds(1_800_000_000) + 24h * number }

// A cell of the sample plan's phase 1, as yet untouched.
pub fn cell() -> Cell {
  Cell(CellPlan { original: 100, floor: 90, target: 98, phase: 1 })
}

// A cell after a survey on this day, on a site where it has no neighbours.
pub fn surveyed_alone(only: Cell, reading: Reading?, on: Int) -> Cell {
  survey = Survey { measured_at: day(on), readings: [reading] }
  survey.applied_to([only], Shape { rows: 1, columns: 1 }, terms())[0]
}

// The sample cell, after digging finished on day 0 and a survey on day 1.
pub fn finished_cell(height: Height, topsoil: Depth) -> Cell {
  surveyed_alone(Cell { ..cell(), permit: :finished(day(0)) }, Reading { height, topsoil }, 1)
}

pub fn restored_cell() -> Cell {
  Cell { ..finished_cell(98, 0.3), planting: :growing(2, time.date(day(400))) }
}

pub fn new_pit() -> Pit { Pit("North", plan().lay_out()) }

// Submits a survey that's measured on this day, and verifies it with the day for its number.
pub fn verify(edit pit: Pit, on: Int, readings: List<Reading?>) {
  _ = pit.submit_survey(Survey { measured_at: day(on), readings }, day(on))
  pit.verify_survey(on)
}

// A pit that has its deposit, and was surveyed at its original heights on day 1.
pub fn surveyed_pit(with_plan: Plan = plan(), paid: Amount = 100_000) -> Pit {
  var pit = Pit("North", with_plan.lay_out())
  verify(edit pit, 1, bare(pit.cells.map(each => some(each.plan.original))))
  pit.receive(paid)
  pit
}

// That pit, with phase 1 approved on the same day.
pub fn digging_pit(with_plan: Plan = plan()) -> Pit {
  var pit = surveyed_pit(with_plan)
  _ = pit.decide(1, 0, day(1))
  pit
}

// That pit, with phase 1 finished on day 2, and not surveyed since.
pub fn finished_pit(with_plan: Plan = plan()) -> Pit {
  var pit = digging_pit(with_plan)
  pit.finish_digging(1, day(2))
  pit
}

// Readings of ground with no topsoil.
pub fn bare(heights: [Height?]) -> List<Reading?> {
  heights.map(found => found.map(height => Reading { height, topsoil: 0 }))
}

// Readings of ground with all of its topsoil on.
pub fn topsoiled(heights: [Height?]) -> List<Reading?> {
  heights.map(found => found.map(height => Reading { height, topsoil: 0.3 }))
}

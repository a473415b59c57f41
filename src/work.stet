// The work that remains before a site is restored, and what it would cost.
import json { Json }
import ./cell { Cell }
import ./terms { Rate, Terms }
import ./units { CubicMetres, Metres, Money }

// What one cell needs. No depth is negative, so no cell can make up for another.
pub data Needs {
  fill: Metres = 0,
  cut: Metres = 0,
  topsoil: Metres = 0,
  regrading: Bool = false,
  planting: Bool = false,
}

pub fn needs_of(cell: Cell, terms: Terms) -> Needs {
  claim result.fill >= 0 and result.cut >= 0 and result.topsoil >= 0
  claim result.fill >= cell.plan.floor - cell.height

  // Planting is held in full until it's established, since it may fail in any season.
  claim result.planting == cell.stage(terms).is_open

  match cell.stage(terms) {
    :untouched | :restored => Needs {}
    :digging | :unsurveyed => worst_needs(cell, terms)
    :earthworks | :aftercare => measured_needs(cell, terms)
  }
}

// The cell may be anywhere from its last known height down to the floor, with no topsoil.
fn worst_needs(cell: Cell, terms: Terms) -> Needs {
  subsoil_target = cell.plan.target - terms.topsoil_m
  Needs {
    fill: max(subsoil_target - cell.plan.floor, 0) + cell.depth_below_floor(),
    cut: max(cell.height - subsoil_target, 0),
    topsoil: terms.topsoil_m,
    regrading: true,
    planting: true,
  }
}

fn measured_needs(cell: Cell, terms: Terms) -> Needs {
  topsoil = max(terms.topsoil_m - cell.topsoil, 0)
  gap = cell.plan.target - (cell.height + topsoil)
  Needs {
    fill: max(if gap > terms.tolerance_m { gap } else { 0 }, cell.depth_below_floor()),
    cut: if -gap > terms.tolerance_m { -gap } else { 0 },
    topsoil,
    regrading: cell.is_steep,
    planting: true,
  }
}

// However an approved cell is dug, it needs no more than was allowed for while it could be dug, so
// long as its subsoil stays at or above the floor.
pub proof fn digging_is_allowed_for(before: Cell, after: Cell, terms: Terms) {
  require before.permit is :digging and after.plan == before.plan
  require after.height <= before.height and after.height - after.topsoil >= after.plan.floor
  claim needs_of(after, terms).fill <= needs_of(before, terms).fill
  claim needs_of(after, terms).cut <= needs_of(before, terms).cut
  claim needs_of(after, terms).topsoil <= needs_of(before, terms).topsoil
  claim needs_of(before, terms).regrading and needs_of(before, terms).planting
}

pub data Work {
  fill_m3: CubicMetres,
  cut_m3: CubicMetres,
  topsoil_m3: CubicMetres,
  regrading_m2: Int,
  planting_m2: Int,
}

pub Work is Json

pub fn remaining(cells: [Cell], terms: Terms) -> Work {
  claim result.fill_m3.units
    == cells.sum(cell => needs_of(cell, terms).fill.units) * terms.cell_area()
  claim result.cut_m3.units
    == cells.sum(cell => needs_of(cell, terms).cut.units) * terms.cell_area()
  claim result.topsoil_m3.units
    == cells.sum(cell => needs_of(cell, terms).topsoil.units) * terms.cell_area()
  claim result.regrading_m2
    == cells.count(cell => needs_of(cell, terms).regrading) * terms.cell_area()
  claim result.planting_m2 == cells.count(cell => cell.stage(terms).is_open) * terms.cell_area()
  claim result.fill_m3 >= 0 and result.cut_m3 >= 0 and result.topsoil_m3 >= 0

  needs = cells.map(cell => needs_of(cell, terms))
  Work {
    fill_m3: terms.volume(needs.sum(need => need.fill)),
    cut_m3: terms.volume(needs.sum(need => need.cut)),
    topsoil_m3: terms.volume(needs.sum(need => need.topsoil)),
    regrading_m2: needs.count(need => need.regrading) * terms.cell_area(),
    planting_m2: needs.count(need => need.planting) * terms.cell_area(),
  }
}

// In thousandths of a cent.
spec fn exact_cost(work: Work, terms: Terms) -> Int {
  rates = terms.rates
  work.fill_m3.units * rates.fill_per_m3.units
    + work.cut_m3.units * rates.cut_per_m3.units
    + work.topsoil_m3.units * rates.topsoil_per_m3.units
    + work.regrading_m2 * rates.regrading_per_m2.units * 1000
    + work.planting_m2 * rates.planting_per_m2.units * 1000
}

pub fn Work.cost(self, terms: Terms) -> Money {
  // It's never less than the exact cost, and is within three cents of it.
  claim exact_cost(self, terms) <= result.units * 1000 < exact_cost(self, terms) + 3000

  rates = terms.rates
  price(@fill_m3, rates.fill_per_m3)
    + price(@cut_m3, rates.cut_per_m3)
    + price(@topsoil_m3, rates.topsoil_per_m3)
    + rates.regrading_per_m2 * @regrading_m2
    + rates.planting_per_m2 * @planting_m2
}

fn price(volume: CubicMetres, rate: Rate) -> Money {
  rate.mul(volume, :ceiling) else panic("the ranges in units.stet keep a cost within an Int")
}

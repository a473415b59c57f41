// The work that remains before a site is restored, and what it would cost.
import json { Json }
import ./cell { Cell }
import ./grid
import ./terms { Rate, Terms }
import ./units { CubicMetres, Metres, Money }

// What one cell needs. No depth is negative, so no cell can make up for another.
pub data Needs {
  fill: Metres = 0,
  cut: Metres = 0,
  topsoil: Metres = 0,
  regrading: Bool = false,
  planting: Bool = false,
}

// The height of the cell's surface once this work is done, in millimetres.
spec fn surface_after(needs: Needs, cell: Cell) -> Int {
  cell.height.units + needs.fill.units - needs.cut.units + needs.topsoil.units
}

// The work leaves the cell at its target, out of any hole below the floor, topsoiled and level.
spec fn is_enough(needs: Needs, cell: Cell, terms: Terms) -> Bool {
  (surface_after(needs, cell) - cell.plan.target.units).abs() <= terms.tolerance_m.units
    and cell.height + needs.fill >= cell.plan.floor
    and cell.topsoil + needs.topsoil >= terms.topsoil_m
    and (needs.regrading or not cell.is_steep)
}

// Earth is moved right up to the target if topsoil alone would leave the cell outside the
// tolerance. Otherwise only a hole below the floor is filled.
spec fn is_all_needed(needs: Needs, cell: Cell, terms: Terms) -> Bool {
  off_target = (cell.height.units + needs.topsoil.units - cell.plan.target.units).abs()
  is_earth_needed = if off_target > terms.tolerance_m.units {
    surface_after(needs, cell) == cell.plan.target.units and (needs.fill == 0 or needs.cut == 0)
  } else {
    needs.cut == 0 and (needs.fill == 0 or cell.height + needs.fill == cell.plan.floor)
  }

  is_earth_needed
    and (needs.topsoil == 0 or cell.topsoil + needs.topsoil == terms.topsoil_m)
    and (cell.is_steep or not needs.regrading)
}

// The fill is for bare ground at its deepest, and the cut for bare ground at its highest.
spec fn is_worst_case(needs: Needs, cell: Cell, terms: Terms) -> Bool {
  deepest = min(cell.plan.floor, cell.height - cell.topsoil.clamp(0, terms.topsoil_m))
  needs.topsoil == terms.topsoil_m
    and deepest + needs.fill + needs.topsoil == cell.plan.target
    and cell.height - needs.cut + needs.topsoil
      == min(cell.height + needs.topsoil, cell.plan.target)
    and needs.regrading
}

pub fn needs_of(cell: Cell, terms: Terms) -> Needs {
  // Harm: whatever the plan is, no cell makes up for another, and no hole goes unpriced.
  claim result.fill >= 0 and result.cut >= 0 and result.topsoil >= 0
  claim result.fill >= cell.plan.floor - cell.height

  // Step: these bounds are why `remaining` can't overflow.
  claim result.fill <= 6_000 and result.cut <= 6_010 and result.topsoil <= 10

  // Planting is held in full until it's established, since it may fail in any season.
  claim result.planting == cell.stage(terms).is_open

  claim if not cell.stage(terms).is_open { result == Needs {} }
  claim if cell.stage(terms) is :earthworks | :aftercare and cell.plan.has_room_for_topsoil(terms) {
    is_enough(result, cell, terms) and is_all_needed(result, cell, terms)
  }

  claim if cell.stage(terms) is :digging | :unsurveyed and cell.plan.has_room_for_topsoil(terms) {
    is_worst_case(result, cell, terms)
  }

  match cell.stage(terms) {
    :untouched | :restored => Needs {}
    :digging | :unsurveyed => worst_needs(cell, terms)
    :earthworks | :aftercare => measured_needs(cell, terms)
  }
}

// The cell may be anywhere from its last known height down to the floor, with no topsoil. Losing
// the topsoil that it had may leave it lower still. Any beyond what the plan asks for is just fill.
fn worst_needs(cell: Cell, terms: Terms) -> Needs {
  target_subsoil = cell.plan.target_subsoil(terms)
  subsoil = cell.height - min(cell.topsoil, terms.topsoil_m)
  Needs {
    fill: max(target_subsoil - min(cell.plan.floor, subsoil), cell.depth_below_floor()),
    cut: max(cell.height - target_subsoil, 0),
    topsoil: terms.topsoil_m,
    regrading: true,
    planting: true,
  }
}

fn measured_needs(cell: Cell, terms: Terms) -> Needs {
  topsoil = max(terms.topsoil_m - cell.topsoil, 0)
  gap = cell.plan.target - (cell.height + topsoil)
  Needs {
    fill: max(if gap > terms.tolerance_m { gap } else { 0 }, cell.depth_below_floor()),
    cut: if -gap > terms.tolerance_m { -gap } else { 0 },
    topsoil,
    regrading: cell.is_steep,
    planting: true,
  }
}

// Whatever a measured cell needs, a survey that finds just that work done leaves only the planting,
// or nothing if that puts back ground that's still to be approved.
pub proof fn needs_restore_the_cell(cell: Cell, done: Cell, terms: Terms) {
  require cell.stage(terms) is :earthworks | :aftercare and cell.plan.has_room_for_topsoil(terms)
  require done.plan == cell.plan and done.permit == cell.permit
  require done.surveyed_at == cell.surveyed_at
  require done.lowest <= cell.lowest and done.highest >= cell.highest
  require done.height.units == surface_after(needs_of(cell, terms), cell)
  require done.topsoil == cell.topsoil + needs_of(cell, terms).topsoil
  require done.is_steep == (cell.is_steep and not needs_of(cell, terms).regrading)
  claim done.stage(terms) is :aftercare | :restored
    or (done.stage(terms) == :untouched and cell.plan.phase != 0)
}

// Knowing less never frees any of the deposit. A cell that's left out of a survey, or may be dug,
// needs at least as much of each kind of work as it did when it was last seen.
pub proof fn doubt_saves_no_work(seen: Cell, in_doubt: Cell, terms: Terms) {
  require in_doubt.stage(terms) is :digging | :unsurveyed
  require in_doubt.plan == seen.plan and seen.plan.has_room_for_topsoil(terms)
  require in_doubt.height == seen.height and in_doubt.topsoil == seen.topsoil
  claim needs_of(in_doubt, terms).fill >= needs_of(seen, terms).fill
  claim needs_of(in_doubt, terms).cut >= needs_of(seen, terms).cut
  claim needs_of(in_doubt, terms).topsoil >= needs_of(seen, terms).topsoil
  claim needs_of(in_doubt, terms).regrading and needs_of(in_doubt, terms).planting
}

// However an approved cell is dug, it needs no more than was allowed for while it could be dug, so
// long as its subsoil stays at or above the floor.
pub proof fn digging_is_allowed_for(before: Cell, after: Cell, terms: Terms) {
  require before.permit is :digging and after.plan == before.plan
  require after.height <= before.height and after.height - after.topsoil >= after.plan.floor
  claim needs_of(after, terms).fill <= needs_of(before, terms).fill
  claim needs_of(after, terms).cut <= needs_of(before, terms).cut
  claim needs_of(after, terms).topsoil <= needs_of(before, terms).topsoil
  claim needs_of(before, terms).regrading and needs_of(before, terms).planting
}

pub data Work {
  fill_m3: CubicMetres,
  cut_m3: CubicMetres,
  topsoil_m3: CubicMetres,
  regrading_m2: Int,
  planting_m2: Int,
}

pub Work is Json

// This much work can be priced at the highest rates, within an Int.
fn Work.fits_largest_site(self) -> Bool {
  0 <= @fill_m3 <= 1_500_000_000_000
    and 0 <= @cut_m3 <= 1_502_500_000_000
    and 0 <= @topsoil_m3 <= 2_500_000_000
    and 0 <= @regrading_m2 <= 250_000_000
    and 0 <= @planting_m2 <= 250_000_000
}

pub fn remaining(cells: [Cell], terms: Terms) -> Work {
  require cells.size <= grid.max_cells
  claim result.fill_m3.units
    == cells.sum(cell => needs_of(cell, terms).fill.units) * terms.cell_area()
  claim result.cut_m3.units
    == cells.sum(cell => needs_of(cell, terms).cut.units) * terms.cell_area()
  claim result.topsoil_m3.units
    == cells.sum(cell => needs_of(cell, terms).topsoil.units) * terms.cell_area()
  claim result.regrading_m2
    == cells.count(cell => needs_of(cell, terms).regrading) * terms.cell_area()
  claim result.planting_m2 == cells.count(cell => cell.stage(terms).is_open) * terms.cell_area()
  claim never panics

  // Step: `Work.cost` requires this.
  claim result.fits_largest_site()

  needs = cells.map(cell => needs_of(cell, terms))
  prove every need in needs {
    0 <= need.fill <= 6_000 and 0 <= need.cut <= 6_010 and 0 <= need.topsoil <= 10
  }

  prove 1 <= terms.cell_area() <= 2_500
  prove 0 <= needs.sum(need => need.fill.units) <= 6_000_000 * needs.size
  prove 0 <= needs.sum(need => need.cut.units) <= 6_010_000 * needs.size
  prove 0 <= needs.sum(need => need.topsoil.units) <= 10_000 * needs.size
  Work {
    fill_m3: terms.volume(needs.sum(need => need.fill)),
    cut_m3: terms.volume(needs.sum(need => need.cut)),
    topsoil_m3: terms.volume(needs.sum(need => need.topsoil)),
    regrading_m2: needs.count(need => need.regrading) * terms.cell_area(),
    planting_m2: needs.count(need => need.planting) * terms.cell_area(),
  }
}

// In thousandths of a cent.
spec fn exact_cost(work: Work, terms: Terms) -> Int {
  rates = terms.rates
  work.fill_m3.units * rates.fill_per_m3.units
    + work.cut_m3.units * rates.cut_per_m3.units
    + work.topsoil_m3.units * rates.topsoil_per_m3.units
    + work.regrading_m2 * rates.regrading_per_m2.units * 1000
    + work.planting_m2 * rates.planting_per_m2.units * 1000
}

pub fn Work.cost(self, terms: Terms) -> Money {
  require @fits_largest_site()
  claim never panics

  // It's never less than the exact cost, and is within three cents of it.
  claim exact_cost(self, terms) <= result.units * 1000 < exact_cost(self, terms) + 3000

  rates = terms.rates
  price(@fill_m3, rates.fill_per_m3)
    + price(@cut_m3, rates.cut_per_m3)
    + price(@topsoil_m3, rates.topsoil_per_m3)
    + rates.regrading_per_m2 * @regrading_m2
    + rates.planting_per_m2 * @planting_m2
}

fn price(volume: CubicMetres, rate: Rate) -> Money {
  rate.mul(volume, :ceiling) else panic("the ranges in units.stet keep a cost within an Int")
}

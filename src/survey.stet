// A survey, and the figures that come from comparing it with the plan.
import json { Json }
import ./cell { Cell, Reading }
import ./grid { Position, Shape }
import ./planting { Planting }
import ./slopes { counts_as_steep }
import ./terms { Terms }
import ./units { CubicMetres }
import ./work

// It has a reading, or none, for each of the site's cells.
pub data Survey { measured_at: Moment, readings: List<Reading?> }

// The cells as this survey shows them.
pub fn Survey.applied_to(self, cells: [Cell], shape: Shape, terms: Terms) -> List<Cell> {
  require cells.size == shape.size()
  claim result.size == cells.size
  claim every at in 0..cells.size {
    result[at].plan == cells[at].plan and result[at].permit == cells[at].permit
  }

  claim every at in 0..cells.size {
    if @readings.get(at) is some(some(reading)) {
      result[at].height == reading.height
        and result[at].topsoil == (reading.topsoil else 0)
        and result[at].surveyed_at == @measured_at
    } else {
      result[at].height == cells[at].height
        and result[at].topsoil == cells[at].topsoil
        and result[at].surveyed_at is none
    }
  }

  // How low and how high a cell has been is never forgotten.
  claim every at, cell in result {
    cell.lowest == min(cells[at].lowest, cell.height)
      and cell.highest == max(cells[at].highest, cell.height)
  }

  // Only a reading from after the finish counts towards a cell's level, and none lowers it.
  claim every at, cell in result {
    earlier = cells[at].uncapped_level
    if cell.surveyed_at is not none
        and cell.permit is :finished(finished)
        and @measured_at > finished {
      cell.uncapped_level == max(earlier else cell.height, cell.height)
    } else {
      cell.uncapped_level == earlier
    }
  }

  // Only a reading from after a floor was raised shows that digging kept above it.
  claim every at, cell in result {
    is_checked = cell.surveyed_at is not none
      and cells[at].floor_raised_at is some(raised)
      and @measured_at > raised
    cell.floor_raised_at == if is_checked { none } else { cells[at].floor_raised_at }
  }

  claim every at in 0..cells.size {
    result[at].is_steep == counts_as_steep(at, result, shape, terms)
  }

  // Planting is lost only where the survey finds the earthworks unfinished, and always there.
  claim every at, cell in result {
    is_finished = cell.height >= cell.plan.floor
      and (cell.height - cell.plan.target).abs() <= terms.tolerance_m
      and cell.topsoil >= terms.topsoil_m
      and not cell.is_steep
    cell.planting
      == if cell.surveyed_at is none or is_finished {
        cells[at].planting
      } else {
        Planting.unplanted
      }
  }

  // Step: so the lemmas in cell.stet about `after_survey` hold of these cells.
  claim every at, cell in result {
    cell == cells[at].after_survey(terms, @readings[at], cell.is_steep, @measured_at)
  }

  // A cell that's left out keeps its last height, so leaving out the top of a face doesn't hide it.
  ground = List.filled_by(cells.size, at => cells[at].with_reading(@readings[at], @measured_at))
  var surveyed = slopes.judged(ground, shape, terms)
  for edit cell in surveyed { cell.drop_doomed_planting(terms) }
  surveyed
}

// What the surveyor verifies. The volumes are totals since the pit was registered.
pub data Figures {
  dug_m3: CubicMetres,     // from the original ground down to the lowest that was seen
  filled_m3: CubicMetres,  // from there up to the present surface
  below_floor_m3: CubicMetres,
  ever_below_floor_m3: CubicMetres,
  dug_unapproved_m3: CubicMetres,
  topsoil_needed_m3: CubicMetres,
  unsurveyed_m2: Int,
  steep_cells: List<Position>,
  below_floor_cells: List<Position>,
  dug_unapproved_cells: List<Position>,
}

pub Figures is Json

pub fn figures_of(cells: [Cell], shape: Shape, terms: Terms) -> Figures {
  require cells.size == shape.size()
  claim result.below_floor_m3.units
    == cells.sum(cell => max(cell.plan.floor.units - cell.height.units, 0)) * terms.cell_area()

  // Harm: whatever the other cells hold, each one that's too deep shows in full.
  claim every cell in cells {
    result.below_floor_m3.units >= (cell.plan.floor.units - cell.height.units) * terms.cell_area()
  }

  // Each cell that's too deep or too steep is named.
  claim every at in 0..shape.size() {
    (cells[at].height >= cells[at].plan.floor or result.below_floor_cells.has(shape.position(at)))
      and (not cells[at].is_steep or result.steep_cells.has(shape.position(at)))
  }

  // Leaving out untouched ground keeps small errors of measurement from adding up to a volume.
  worked = cells.filter(cell => not cell.is_untouched(terms))
  Figures {
    dug_m3: terms.volume(worked.sum(cell => cell.plan.original - cell.lowest)),
    filled_m3: terms.volume(worked.sum(cell => cell.height - cell.lowest)),
    below_floor_m3: terms.volume(cells.sum(cell => cell.depth_below_floor())),
    ever_below_floor_m3: terms.volume(cells.sum(cell => max(cell.plan.floor - cell.lowest, 0))),
    dug_unapproved_m3: terms.volume(cells.sum(cell => cell.unapproved_depth(terms))),
    topsoil_needed_m3: work.remaining(cells, terms).topsoil_m3,
    unsurveyed_m2: cells.count(cell => cell.surveyed_at is none) * terms.cell_area(),
    steep_cells: shape.positions_where(at => cells[at].is_steep),
    below_floor_cells: shape.positions_where(at => cells[at].depth_below_floor() > 0),
    dug_unapproved_cells: shape.positions_where(at => cells[at].unapproved_depth(terms) > 0),
  }
}

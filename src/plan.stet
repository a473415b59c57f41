// The restoration plan: for each cell, where the ground was, how deep it may go and where it has
// to end up. NOTES.md lists the faults for which a plan is refused.
import error { Sentence }
import json { Json }
import ./grid { Grid, Position, Shape }
import ./terms { Area, Rates, Terms }
import ./units { Height, Metres }

// Phases are dug in order from 1. A cell in phase 0 is never to be dug.
pub type Phase = Int where 0 <= it <= 1_000

// A plan as the county sends it. A target is the finished surface, with its topsoil on.
pub data Plan {
  terms: Terms,
  original_m: Grid<Height>,
  floor_m: Grid<Height>,
  target_m: Grid<Height>,
  phases: Grid<Phase>,
}

pub Plan is Json

pub data CellPlan { original: Height, floor: Height, target: Height, phase: Phase }

// The height that the ground has to be shaped to, before its topsoil goes on.
pub fn CellPlan.target_subsoil(self, terms: Terms) -> Metres { @target - terms.topsoil_m }

pub spec fn CellPlan.has_room_for_topsoil(self, terms: Terms) -> Bool {
  @floor + terms.topsoil_m <= @target
}

// A plan that has passed its checks.
pub type Layout {
  pub readonly terms: Terms,
  pub readonly shape: Shape,
  pub readonly cells: List<CellPlan>,
}
  claim @cells.size == @shape.size()
  claim every cell in @cells {
    cell.floor <= cell.original
      and cell.has_room_for_topsoil(@terms)
      and (cell.phase != 0 or cell.target == cell.original)
  }
  // Only slopes between cells that are never dug can be left steep, and so go unreported.
  claim every at in 0..@cells.size {
    every other in 0..@cells.size {
      if @shape.touches(at, other) and (@cells[at].phase != 0 or @cells[other].phase != 0) {
        not @terms.exceeds_slope(
          @cells[other].target.units - @cells[at].target.units,
          @shape.is_diagonal(at, other),
        )
      }
    }
  }

// The same, whether or not it would pass them.
pub data FlatPlan { terms: Terms, shape: Shape, cells: List<CellPlan> }
  where cells.size == shape.size()

// Fails with a 400 that says what's wrong with the plan.
pub fn Plan.lay_out(self) -> Layout {
  claim if succeeds {
    result.terms == @terms and every at in 0..result.cells.size {
      (row, column) = result.shape.position(at)
      result.cells[at] == CellPlan {
        original: @original_m[row][column],
        floor: @floor_m[row][column],
        target: @target_m[row][column],
        phase: @phases[row][column],
      }
    }
  }

  // Nothing that was sent is dropped.
  claim if succeeds {
    result.shape.fits(@original_m)
      and result.shape.fits(@floor_m)
      and result.shape.fits(@target_m)
      and result.shape.fits(@phases)
  }

  shape = grid.shape_of("plan.original_m", @original_m)
  originals = shape.flatten("plan.original_m", @original_m)
  floors = shape.flatten("plan.floor_m", @floor_m)
  targets = shape.flatten("plan.target_m", @target_m)
  phases = shape.flatten("plan.phases", @phases)
  cells = List.filled_by(shape.size(), at => {
    CellPlan { original: originals[at], floor: floors[at], target: targets[at], phase: phases[at] }
  })

  FlatPlan { terms: @terms, shape, cells }.checked()
}

pub fn FlatPlan.to_grids(self) -> Plan {
  Plan {
    terms: @terms,
    original_m: @shape.to_grid(at => @cells[at].original),
    floor_m: @shape.to_grid(at => @cells[at].floor),
    target_m: @shape.to_grid(at => @cells[at].target),
    phases: @shape.to_grid(at => @cells[at].phase),
  }
}

// What the county may amend in a plan. Whatever is none stays as it is.
pub data Changes {
  rates: Rates? = none,
  max_open_area_m2: Area? = none,
  floor_m: Grid<Height?>? = none,
  target_m: Grid<Height?>? = none,
  phases: Grid<Phase?>? = none,
}

pub Changes is Json

spec fn sent_at<T: Exact>(grid: Grid<T?>?, position: Position) -> T? {
  if grid is some(sent) { sent[position.0][position.1] } else { none }
}

// The layout has each value that was sent, and the plan's own wherever none was.
spec fn FlatPlan.becomes(self, layout: Layout, changes: Changes) -> Bool {
  opaque  // to keep its detail out of the proofs of the store's rules, which are the slowest
  rates = changes.rates else @terms.rates
  max_open_area_m2 = changes.max_open_area_m2 else @terms.max_open_area_m2
  layout.shape == @shape
    and layout.terms == Terms { ..@terms, rates, max_open_area_m2 }
    and (if changes.floor_m is some(sent) { @shape.fits(sent) })
    and (if changes.target_m is some(sent) { @shape.fits(sent) })
    and (if changes.phases is some(sent) { @shape.fits(sent) })
    and every at, was in @cells {
      (cell, position) = (layout.cells[at], @shape.position(at))
      cell.original == was.original
        and cell.floor == (sent_at(changes.floor_m, position) else was.floor)
        and cell.target == (sent_at(changes.target_m, position) else was.target)
        and cell.phase == (sent_at(changes.phases, position) else was.phase)
    }
}

// Fails with a 400 if no value changes, or if the amended plan couldn't be registered.
pub fn FlatPlan.amended(self, changes: Changes) -> Layout {
  claim if succeeds { @becomes(result, changes) }

  floors = @shape.flatten_optional("floor_m", changes.floor_m)
  targets = @shape.flatten_optional("target_m", changes.target_m)
  phases = @shape.flatten_optional("phases", changes.phases)
  cells = List.filled_by(@cells.size, at => CellPlan {
    original: @cells[at].original,
    floor: floors[at] else @cells[at].floor,
    target: targets[at] else @cells[at].target,
    phase: phases[at] else @cells[at].phase,
  })

  terms = Terms {
    ..@terms,
    rates: changes.rates else @terms.rates,
    max_open_area_m2: changes.max_open_area_m2 else @terms.max_open_area_m2,
  }

  if terms == @terms and cells == @cells {
    fail error.bad_request("an amendment has to change something")
  }

  FlatPlan { terms, shape: @shape, cells }.checked()
}

fn FlatPlan.checked(take self) -> Layout {
  @check_cells()
  @check_phases()
  Layout { terms: @terms, shape: @shape, cells: @cells }
}

// What a Layout promises of this cell.
spec fn FlatPlan.is_sound_at(self, at: Int) -> Bool {
  cell = @cells[at]
  cell.floor <= cell.original
    and cell.has_room_for_topsoil(@terms)
    and (cell.phase != 0 or cell.target == cell.original)
    and every other in 0..@cells.size {
      if @shape.touches(at, other) and (cell.phase != 0 or @cells[other].phase != 0) {
        not @terms.exceeds_slope(
          @cells[other].target.units - cell.target.units,
          @shape.is_diagonal(at, other),
        )
      }
    }
}

fn FlatPlan.check_cells(self) {
  claim if succeeds {
    every at in 0..@cells.size { @is_sound_at(at) }
  }

  for at in 0..@cells.size {
    if @fault_at(at) is some(fault) {
      (row, column) = @shape.position(at)
      fail error.bad_request("at row {row}, column {column}, {fault}", code: "bad_plan")
    }
  }
}

fn FlatPlan.fault_at(self, at: Int) -> Sentence? {
  claim if result is none { @is_sound_at(at) }

  cell = @cells[at]
  if cell.floor > cell.original { return "the floor is above the original ground" }
  if cell.floor + @terms.topsoil_m > cell.target {
    return "the target leaves no room for topsoil above the floor"
  }

  if cell.phase == 0 and cell.target != cell.original {
    return "the cell is in no phase, so its target has to be its original height"
  }

  // Ground that's never to be dug may be as steep as nature left it.
  is_steep = @shape.neighbours(at).any(near => {
    other = @cells[near.at]
    (cell.phase != 0 or other.phase != 0)
      and @terms.is_too_steep(other.target - cell.target, near.is_diagonal)
  })

  if is_steep { "the target is steeper than the plan's own limit" } else { none }
}

fn FlatPlan.check_phases(self) {
  var sizes = Map<Int, Int>()
  for cell in @cells {
    if cell.phase != 0 { sizes.increment(cell.phase) }
  }

  for phase in 1..=max(sizes.size, 1) {
    size =
      sizes.get(phase) else fail error.bad_request("phase {phase} has no cells", code: "bad_plan")
    if size * @terms.cell_area() > @terms.max_open_area_m2 {
      fail error.bad_request("phase {phase} is larger than the permitted area", code: "bad_plan")
    }
  }
}

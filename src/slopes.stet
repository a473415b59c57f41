// Which cells are steep.
import ./cell { Cell }
import ./grid { Shape }
import ./terms { Terms }

// Whether the ground climbs too steeply from this cell to one that it touches, where the plan's
// own targets don't.
pub spec fn is_at_foot_of_slope(at: Int, cells: [Cell], shape: Shape, terms: Terms) -> Bool {
  any other in 0..cells.size {
    shape.touches(at, other)
      and is_unplanned_slope(cells[at], cells[other], shape.is_diagonal(at, other), terms)
  }
}

// Whether such a slope climbs to this cell from untouched ground, which holds no deposit for it.
pub spec fn is_above_untouched_ground(at: Int, cells: [Cell], shape: Shape, terms: Terms) -> Bool {
  any other in 0..cells.size {
    shape.touches(at, other)
      and cells[other].is_untouched(terms)
      and is_unplanned_slope(cells[other], cells[at], shape.is_diagonal(at, other), terms)
  }
}

pub spec fn counts_as_steep(at: Int, cells: [Cell], shape: Shape, terms: Terms) -> Bool {
  is_at_foot_of_slope(at, cells, shape, terms)
    or (is_above_untouched_ground(at, cells, shape, terms) and not cells[at].is_untouched(terms))
}

spec fn is_unplanned_slope(foot: Cell, top: Cell, is_diagonal: Bool, terms: Terms) -> Bool {
  terms.exceeds_slope(top.height.units - foot.height.units, is_diagonal)
    and not terms.exceeds_slope(top.plan.target.units - foot.plan.target.units, is_diagonal)
}

// The cells, with each one's slopes judged by the heights that they all have now.
pub fn judged(take cells: List<Cell>, shape: Shape, terms: Terms) -> List<Cell> {
  require cells.size == shape.size()
  claim result.size == shape.size() and every at, cell in old cells {
    result[at] == Cell { ..cell, is_steep: counts_as_steep(at, old cells, shape, terms) }
  }

  steep = List.filled_by(cells.size, at => is_steep(at, cells, shape, terms))
  for at, edit cell in cells { cell.is_steep = steep[at] }
  cells
}

// A slope counts against the cell at its foot. So a working face belongs to the ground that's being
// dug, and not to restored ground beside it. But an untouched foot holds no deposit, so the slope
// then counts against its top too, if that has been worked.
fn is_steep(at: Int, cells: [Cell], shape: Shape, terms: Terms) -> Bool {
  cell = cells[at]
  shape.neighbours(at).any(near => {
    other = cells[near.at]
    climbs_steeply(cell, other, near.is_diagonal, terms)
      or (climbs_steeply(other, cell, near.is_diagonal, terms)
        and other.is_untouched(terms)
        and not cell.is_untouched(terms))
  })
}

// Slopes that the plan leaves steep are natural ones.
fn climbs_steeply(foot: Cell, top: Cell, is_diagonal: Bool, terms: Terms) -> Bool {
  terms.is_too_steep(top.height - foot.height, is_diagonal)
    and not terms.is_too_steep(top.plan.target - foot.plan.target, is_diagonal)
}

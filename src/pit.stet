// A gravel pit, and every way in which it can change.
import server/store
import ./cell { Cell }
import ./grid { Shape }
import ./plan { Layout, Plan }
import ./terms { Terms }

pub type Name = Text where 1 <= it.char_count() <= 200

pub type Pit {
  pub readonly name: Name,
  pub readonly terms: Terms,
  pub readonly shape: Shape,
  pub readonly cells: List<Cell>,
}

pub Pit is store.Row
pub Pit is Equal

pub fn Pit.new(name: Name, layout: Layout) -> Pit {
  Pit {
    name,
    terms: layout.terms,
    shape: layout.shape,
    cells: layout.cells.map(plan => Cell(plan)),
  }
}

pub fn Pit.plan(self) -> Plan {
  Plan {
    terms: @terms,
    original_m: @shape.to_grid(at => @cells[at].plan.original),
    floor_m: @shape.to_grid(at => @cells[at].plan.floor),
    target_m: @shape.to_grid(at => @cells[at].plan.target),
    phases: @shape.to_grid(at => @cells[at].plan.phase),
  }
}

// A gravel pit, and every way in which it can change.
import server/store
import ./cell { Cell }
import ./grid { Shape }
import ./plan { Layout, Plan }
import ./refusal { Refusal }
import ./survey { Figures, Survey, figures_of }
import ./terms { Terms }

pub type Name = Text where 1 <= it.char_count() <= 200

pub type Pit {
  pub readonly name: Name,
  pub readonly terms: Terms,
  pub readonly shape: Shape,
  pub readonly cells: List<Cell>,
  pub readonly pending_survey: Survey? = none,
}

pub Pit is store.Row
pub Pit is Equal

pub fn Pit.new(name: Name, layout: Layout) -> Pit {
  Pit {
    name,
    terms: layout.terms,
    shape: layout.shape,
    cells: layout.cells.map(plan => Cell(plan)),
  }
}

pub fn Pit.plan(self) -> Plan {
  Plan {
    terms: @terms,
    original_m: @shape.to_grid(at => @cells[at].plan.original),
    floor_m: @shape.to_grid(at => @cells[at].plan.floor),
    target_m: @shape.to_grid(at => @cells[at].plan.target),
    phases: @shape.to_grid(at => @cells[at].plan.phase),
  }
}

// Holds a survey for the surveyor, and returns its figures. Only one waits at a time, so nothing
// can change those figures before they're verified.
pub fn Pit.submit_survey(edit self, survey: Survey, now: Moment) -> Figures {
  require survey.readings.size == @cells.size
  claim identical(self, Pit { ..old self, pending_survey: @pending_survey })

  if @pending_survey is not none { fail Refusal.survey_pending }
  if survey.measured_at > now { fail Refusal.survey_in_future }
  @pending_survey = survey
  figures_of(survey.applied_to(@cells, @shape, @terms), @shape, @terms)
}

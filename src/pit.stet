// A gravel pit, and every way in which it can change.
import json { Json }
import server/store
import ./cell { Cell }
import ./deposit { Amount, Deposit }
import ./grid { Shape }
import ./plan { Layout, Plan }
import ./refusal { Refusal }
import ./survey { Figures, Survey, figures_of }
import ./terms { Terms }
import ./units { Money }
import ./work { Work }

pub type Name = Text where 1 <= it.char_count() <= 200

pub data VerifiedSurvey { number: Int, measured_at: Moment }
pub VerifiedSurvey is Json

pub type Pit {
  pub readonly name: Name,
  pub readonly terms: Terms,
  pub readonly shape: Shape,
  pub readonly cells: List<Cell>,
  pub readonly pending_survey: Survey? = none,
  pub readonly verified_survey: VerifiedSurvey? = none,  // the latest
  pub readonly deposit: Deposit = Deposit {},
}

pub Pit is store.Row
pub Pit is Equal

pub fn Pit.new(name: Name, layout: Layout) -> Pit {
  Pit {
    name,
    terms: layout.terms,
    shape: layout.shape,
    cells: layout.cells.map(plan => Cell(plan)),
  }
}

pub fn Pit.plan(self) -> Plan {
  Plan {
    terms: @terms,
    original_m: @shape.to_grid(at => @cells[at].plan.original),
    floor_m: @shape.to_grid(at => @cells[at].plan.floor),
    target_m: @shape.to_grid(at => @cells[at].plan.target),
    phases: @shape.to_grid(at => @cells[at].plan.phase),
  }
}

// Holds a survey for the surveyor, and returns its figures. Only one waits at a time, so nothing
// can change those figures before they're verified.
pub fn Pit.submit_survey(edit self, survey: Survey, now: Moment) -> Figures {
  require survey.readings.size == @cells.size
  claim identical(self, Pit { ..old self, pending_survey: @pending_survey })

  if @pending_survey is not none { fail Refusal.survey_pending }
  if survey.measured_at > now { fail Refusal.survey_in_future }
  if @verified_survey is some(last) and survey.measured_at <= last.measured_at {
    fail Refusal.survey_out_of_order
  }

  @pending_survey = survey
  figures_of(survey.applied_to(@cells, @shape, @terms), @shape, @terms)
}

pub fn Pit.verify_survey(edit self, number: Int) {
  claim @pending_survey is none and @cells.size == (old @cells).size

  // No cell that the survey left out is restored, whatever it was before.
  claim if (old @pending_survey) is some(survey) {
    every at in 0..@cells.size {
      if survey.readings.get(at) is not some(some(_)) { @cells[at].stage(@terms) != :restored }
    }
  }

  survey = @pending_survey.take() else panic("a survey without a review is pending")
  @cells = survey.applied_to(@cells, @shape, @terms)
  @verified_survey = VerifiedSurvey { number, measured_at: survey.measured_at }
}

pub fn Pit.reject_survey(edit self) {
  claim identical(self, Pit { ..old self, pending_survey: none })

  @pending_survey = none
}

pub fn Pit.receive(edit self, amount: Amount) {
  claim if succeeds { @deposit.paid == (old @deposit).paid + amount }
  claim @deposit.released == (old @deposit).released

  paid = @deposit.paid.checked_add(amount) else fail Refusal.deposit_too_large
  @deposit = Deposit { ..@deposit, paid }
}

// The ground that has been approved or disturbed, and isn't restored yet, in square metres.
pub fn Pit.open_area(self) -> Int {
  @cells.count(cell => cell.stage(@terms).is_open) * @terms.cell_area()
}

pub fn Pit.remaining_work(self) -> Work { work.remaining(@cells, @terms) }

pub fn Pit.remaining_cost(self) -> Money { @remaining_work().cost(@terms) }

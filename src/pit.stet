// A gravel pit, its deposit, and the rules that every change to it keeps. Its other steps are in
// these parts. They're all one module, so the claims about every method bind those steps too.
part pit/surveys, pit/decisions, pit/restoration, pit/amendments, pit/upgrade

import json { Json }
import time
import server/store
import ./audit
import ./cell { Cell, Permit }
import ./deposit { Amount, Deposit, Release }
import ./grid { Position, Shape }
import ./plan { FlatPlan, Layout, Phase }
import ./planting { Finding, Planting }
import ./refusal { Refusal }
import ./slopes { counts_as_steep, is_above_untouched_ground, is_at_foot_of_slope }
import ./survey { Figures, Survey, figures_of }
import ./terms { Terms }
import ./units { Money }
import ./work { Work }

pub type Name = Text where 1 <= it.char_count() <= 200

pub data VerifiedSurvey { number: Int, measured_at: Moment }
pub VerifiedSurvey is Json

pub type Pit {
  pub readonly name: Name,
  pub readonly terms: Terms,
  pub readonly shape: Shape,
  pub readonly cells: List<Cell>,
  pub readonly pending_survey: Survey? = none,
  pub readonly verified_survey: VerifiedSurvey? = none,  // the latest
  pub readonly deposit: Deposit = Deposit {},
  pub readonly phases_approved: Int = 0,
}
  claim @cells.size == @shape.size()
  // So every cell can be restored, and the claims on `needs_of` apply to it.
  claim every cell in @cells { cell.plan.has_room_for_topsoil(@terms) }
  // Ground has a permit if, and only if, its phase has been approved. Phase 0 never is.
  claim @phases_approved >= 0
  claim every cell in @cells {
    (cell.permit is not :not_approved) == (1 <= cell.plan.phase <= @phases_approved)
  }
  // A cell's reading is the latest verified survey's, or it has none.
  claim every cell in @cells {
    cell.surveyed_at is none or cell.surveyed_at == @verified_survey?.measured_at
  }
  // The rest hold for every step, including those that are added later. Only an amendment changes
  // the plan, and even that keeps its site and its other terms.
  claim every method except [amend] {
    @terms == (old self).terms
      and @shape == (old self).shape
      and every at, cell in old @cells { @cells[at].plan == cell.plan }
  }
  claim every method {
    @shape == (old self).shape
      and @terms == Terms {
        ..(old self).terms,
        rates: @terms.rates,
        max_open_area_m2: @terms.max_open_area_m2,
      }
      and every at, cell in old @cells { @cells[at].plan.original == cell.plan.original }
  }
  // A permit goes from not approved to digging to finished, and never back.
  claim every method {
    every at, cell in old @cells {
      @cells[at].permit == cell.permit or match cell.permit {
        :not_approved => @cells[at].permit is :digging
        :digging => @cells[at].permit is :finished(_)
        :finished(_) => false
      }
    }
  }
  // Whatever the clock says, no survey that the pit holds when digging ends shows how it ended.
  claim every method {
    every at, cell in old @cells {
      if cell.permit is :digging and @cells[at].permit is :finished(finished) {
        @cells[at].stage(@terms) == :unsurveyed
          and (if @pending_survey is some(waiting) { waiting.measured_at <= finished })
      }
    }
  }
  // Making even one cell diggable is an approval, whatever the count of phases says.
  claim every method {
    if any at, cell in old @cells {
      cell.permit is not :digging and @cells[at].permit is :digging
    } {
      @is_within_area() and @is_covered()
    }
  }
  claim every method {
    if @phases_approved != (old self).phases_approved { @is_within_area() and @is_covered() }
  }
  claim every method {
    if @deposit.released != (old self).deposit.released { @is_covered() }
  }
  // No digging can be kept from a decision by leaving it out of a survey, until it's finished.
  claim every method {
    if @phases_approved != (old self).phases_approved
        or @deposit.released != (old self).deposit.released {
      every cell in old @cells {
        cell.plan.phase == 0 or cell.permit is :finished(_) or cell.surveyed_at is not none
      }
    }
  }
  // Only a decision approves or releases, so all that `decide` claims is true of both.
  claim every method except [decide] {
    @phases_approved == (old self).phases_approved
      and @deposit.released == (old self).deposit.released
  }
  claim every method except [decide, finish_digging] {
    every at, cell in old @cells { @cells[at].permit == cell.permit }
  }
  // Only a payment adds to what's paid, and only a cancellation takes from it.
  claim every method except [receive] { @deposit.paid <= (old self).deposit.paid }
  claim every method except [cancel_payment] { @deposit.paid >= (old self).deposit.paid }
  // Only a cancellation leaves more released than is paid, and nothing is decided while it is.
  claim every method except [cancel_payment] {
    if (old self).deposit.released <= (old self).deposit.paid
        or @phases_approved != (old self).phases_approved
        or @deposit.released != (old self).deposit.released {
      @deposit.released <= @deposit.paid
    }
  }
  // Only a verified survey changes what's known of the ground. An amendment judges it again.
  claim every method except [verify_survey, amend] {
    @verified_survey == (old self).verified_survey and every at, cell in old @cells {
      @cells[at] == Cell { ..cell, permit: @cells[at].permit, planting: @cells[at].planting }
    }
  }
  // A survey waits, as it was submitted, until it's reviewed.
  claim every method except [submit_survey, verify_survey, reject_survey] {
    @pending_survey == (old self).pending_survey
  }
  // No step leaves a survey waiting that would cost a season for want of a topsoil reading.
  claim every method {
    if (old self).are_seasons_safe() { @are_seasons_safe() }
  }
  // Only an inspection adds to a cell's planting.
  claim every method except [inspect] {
    every at, cell in @cells {
      cell.planting == (old @cells)[at].planting or cell.planting is :unplanted
    }
  }

pub Pit is Equal

pub Pit is store.Row {
  version = 2
  fn upgrade(take old: PitV1) -> Pit { upgraded(old) }
}

pub fn Pit.new(name: Name, layout: Layout) -> Pit {
  claim result.terms == layout.terms and result.shape == layout.shape and audit.is_blank(result)
  claim every at in 0..layout.cells.size {
    result.cells[at].plan == layout.cells[at] and result.cells[at].stage(layout.terms) == :untouched
  }

  Pit {
    name,
    terms: layout.terms,
    shape: layout.shape,
    cells: layout.cells.map(plan => Cell(plan)),
  }
}

pub fn Pit.plan(self) -> FlatPlan {
  claim audit.is_plan_of(result, self)

  FlatPlan { terms: @terms, shape: @shape, cells: @cells.map(cell => cell.plan) }
}

pub fn Pit.has_plan_of(self, other: Pit) -> Bool {
  @terms == other.terms
    and @shape == other.shape
    and every at in 0..@cells.size { @cells[at].plan == other.cells[at].plan }
}

// No survey is accepted from the future, so the clock must have been set back. A step dated by it
// would seem to come before that survey.
fn Pit.is_clock_behind(self, now: Moment) -> Bool {
  (@verified_survey is some(latest) and now < latest.measured_at)
    or (@pending_survey is some(waiting) and now < waiting.measured_at)
}

pub fn Pit.receive(edit self, amount: Amount) {
  claim if succeeds { @deposit.paid == (old @deposit).paid + amount }

  paid = @deposit.paid.checked_add(amount) else fail Refusal.deposit_too_large
  @deposit = Deposit { ..@deposit, paid }
}

// Takes a payment off the deposit, even if that leaves less paid than has been released.
pub fn Pit.cancel_payment(edit self, amount: Amount) {
  require amount <= @deposit.paid
  claim identical(self, Pit { ..old self, deposit: @deposit })

  // Whatever was paid can be cancelled, however much has been released.
  claim succeeds and @deposit.paid == (old @deposit).paid - amount
  claim never panics

  @deposit = Deposit { ..@deposit, paid: @deposit.paid - amount }
}

// The ground that has been approved or disturbed, and isn't restored yet, in square metres.
pub fn Pit.open_area(self) -> Int {
  @cells.count(cell => cell.stage(@terms).is_open) * @terms.cell_area()
}

pub fn Pit.remaining_work(self) -> Work { work.remaining(@cells, @terms) }

pub fn Pit.remaining_cost(self) -> Money {
  // No site is too large, too deep or too dear to be priced.
  claim never panics

  @remaining_work().cost(@terms)
}

pub fn Pit.is_within_area(self) -> Bool {
  claim result
    == (@cells.count(cell => cell.stage(@terms).is_open) * (@terms.cell_size_m * @terms.cell_size_m)
      <= @terms.max_open_area_m2)

  @open_area() <= @terms.max_open_area_m2
}

pub fn Pit.is_covered(self) -> Bool {
  claim result == (@deposit.paid - @deposit.released >= work.remaining(@cells, @terms).cost(@terms))

  @deposit.retained() >= @remaining_cost()
}

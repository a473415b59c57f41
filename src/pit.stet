// A gravel pit, and every way in which it can change.
part pit/upgrade, pit/surveys, pit/restoration, pit/decisions

import json { Json }
import time
import server/store
import ./audit
import ./cell { Cell, Permit }
import ./deposit { Amount, Deposit, Release }
import ./grid { Position, Shape }
import ./plan { FlatPlan, Layout, Phase }
import ./planting { Finding, Planting }
import ./refusal { Refusal }
import ./survey {
  Figures, Survey, counts_as_steep, figures_of, is_above_untouched_ground, is_at_foot_of_slope,
}
import ./terms { Terms }
import ./units { Money }
import ./work { Work }

pub type Name = Text where 1 <= it.char_count() <= 200

pub data VerifiedSurvey { number: Int, measured_at: Moment }
pub VerifiedSurvey is Json

pub type Pit {
  pub readonly name: Name,
  pub readonly terms: Terms,
  pub readonly shape: Shape,
  pub readonly cells: List<Cell>,
  pub readonly pending_survey: Survey? = none,
  pub readonly verified_survey: VerifiedSurvey? = none,  // the latest
  pub readonly deposit: Deposit = Deposit {},
  pub readonly phases_approved: Int = 0,
}
  claim @cells.size == @shape.size()
  // So every cell can be restored, and the claims on `needs_of` apply to it.
  claim every cell in @cells { cell.plan.has_room_for_topsoil(@terms) }
  // Ground has a permit if, and only if, its phase has been approved. Phase 0 never is.
  claim @phases_approved >= 0
  claim every cell in @cells {
    (cell.permit is not :not_approved) == (1 <= cell.plan.phase <= @phases_approved)
  }
  // A cell's reading is the latest verified survey's, or it has none.
  claim every cell in @cells {
    cell.surveyed_at is none or cell.surveyed_at == @verified_survey?.measured_at
  }
  // The rest hold for every step, including those that are added later. Only an amendment changes
  // the plan, and even that keeps its site and its other terms.
  claim every method except [amend] {
    @terms == (old self).terms
      and @shape == (old self).shape
      and every at, cell in old @cells { @cells[at].plan == cell.plan }
  }
  claim every method {
    @shape == (old self).shape
      and @terms == Terms {
        ..(old self).terms,
        rates: @terms.rates,
        max_open_area_m2: @terms.max_open_area_m2,
      }
      and every at, cell in old @cells { @cells[at].plan.original == cell.plan.original }
  }
  // A permit goes from not approved to digging to finished, and never back.
  claim every method {
    every at, cell in old @cells {
      @cells[at].permit == cell.permit or match cell.permit {
        :not_approved => @cells[at].permit is :digging
        :digging => @cells[at].permit is :finished(_)
        :finished(_) => false
      }
    }
  }
  // Whatever the clock says, no survey that the pit holds when digging ends shows how it ended.
  claim every method {
    every at, cell in old @cells {
      if cell.permit is :digging and @cells[at].permit is :finished(finished) {
        @cells[at].stage(@terms) == :unsurveyed
          and (if @pending_survey is some(waiting) { waiting.measured_at <= finished })
      }
    }
  }
  // Making even one cell diggable is an approval, whatever the count of phases says.
  claim every method {
    if any at, cell in old @cells {
      cell.permit is not :digging and @cells[at].permit is :digging
    } {
      @is_within_area() and @is_covered()
    }
  }
  claim every method {
    if @phases_approved != (old self).phases_approved { @is_within_area() and @is_covered() }
  }
  claim every method {
    if @deposit.released != (old self).deposit.released { @is_covered() }
  }
  // No digging can be kept from a decision by leaving it out of a survey, until it's finished.
  claim every method {
    if @phases_approved != (old self).phases_approved
        or @deposit.released != (old self).deposit.released {
      every cell in old @cells {
        cell.plan.phase == 0 or cell.permit is :finished(_) or cell.surveyed_at is not none
      }
    }
  }
  // Only a decision approves or releases, so all that `decide` claims is true of both.
  claim every method except [decide] {
    @phases_approved == (old self).phases_approved
      and @deposit.released == (old self).deposit.released
  }
  claim every method except [decide, finish_digging] {
    every at, cell in old @cells { @cells[at].permit == cell.permit }
  }
  // Only a payment adds to what's paid, and only a cancellation takes from it.
  claim every method except [receive] { @deposit.paid <= (old self).deposit.paid }
  claim every method except [cancel_payment] { @deposit.paid >= (old self).deposit.paid }
  // Only a cancellation leaves more released than is paid, and nothing is decided while it is.
  claim every method except [cancel_payment] {
    if (old self).deposit.released <= (old self).deposit.paid
        or @phases_approved != (old self).phases_approved
        or @deposit.released != (old self).deposit.released {
      @deposit.released <= @deposit.paid
    }
  }
  // Only a verified survey changes what's known of the ground. An amendment judges it again.
  claim every method except [verify_survey, amend] {
    @verified_survey == (old self).verified_survey and every at, cell in old @cells {
      @cells[at] == Cell { ..cell, permit: @cells[at].permit, planting: @cells[at].planting }
    }
  }
  // A survey waits, as it was submitted, until it's reviewed.
  claim every method except [submit_survey, verify_survey, reject_survey] {
    @pending_survey == (old self).pending_survey
  }
  // No step leaves a survey waiting that would cost a season for want of a topsoil reading.
  claim every method {
    if (old self).risks_no_season() { @risks_no_season() }
  }
  // Only an inspection adds to a cell's planting.
  claim every method except [inspect] {
    every at, cell in @cells {
      cell.planting == (old @cells)[at].planting or cell.planting is :unplanted
    }
  }

pub Pit is Equal

pub Pit is store.Row {
  version = 2
  fn upgrade(take old: PitV1) -> Pit { upgraded(old) }
}

pub fn Pit.new(name: Name, layout: Layout) -> Pit {
  claim result.terms == layout.terms and result.shape == layout.shape and audit.is_blank(result)
  claim every at in 0..layout.cells.size {
    result.cells[at].plan == layout.cells[at] and result.cells[at].stage(layout.terms) == :untouched
  }

  Pit {
    name,
    terms: layout.terms,
    shape: layout.shape,
    cells: layout.cells.map(plan => Cell(plan)),
  }
}

pub fn Pit.plan(self) -> FlatPlan {
  claim audit.is_plan_of(result, self)

  FlatPlan { terms: @terms, shape: @shape, cells: @cells.map(cell => cell.plan) }
}

pub fn Pit.has_plan_of(self, other: Pit) -> Bool {
  @terms == other.terms
    and @shape == other.shape
    and every at in 0..@cells.size { @cells[at].plan == other.cells[at].plan }
}

// No survey is accepted from the future, so the clock must have been set back. A step dated by it
// would seem to come before that survey.
fn Pit.is_clock_behind(self, now: Moment) -> Bool {
  (@verified_survey is some(latest) and now < latest.measured_at)
    or (@pending_survey is some(waiting) and now < waiting.measured_at)
}

pub fn Pit.receive(edit self, amount: Amount) {
  claim if succeeds { @deposit.paid == (old @deposit).paid + amount }
  claim @deposit.released == (old @deposit).released

  paid = @deposit.paid.checked_add(amount) else fail Refusal.deposit_too_large
  @deposit = Deposit { ..@deposit, paid }
}

// Takes a payment off the deposit, even if that leaves less paid than has been released.
pub fn Pit.cancel_payment(edit self, amount: Amount) {
  require amount <= @deposit.paid
  claim identical(self, Pit { ..old self, deposit: @deposit })

  // Whatever was paid can be cancelled, however much has been released.
  claim succeeds and @deposit.paid == (old @deposit).paid - amount
  claim never panics

  @deposit = Deposit { ..@deposit, paid: @deposit.paid - amount }
}

// The ground that has been approved or disturbed, and isn't restored yet, in square metres.
pub fn Pit.open_area(self) -> Int {
  @cells.count(cell => cell.stage(@terms).is_open) * @terms.cell_area()
}

pub fn Pit.remaining_work(self) -> Work { work.remaining(@cells, @terms) }

pub fn Pit.remaining_cost(self) -> Money {
  // No site is too large, too deep or too dear to be priced.
  claim never panics

  @remaining_work().cost(@terms)
}

pub fn Pit.is_within_area(self) -> Bool {
  claim result
    == (@cells.count(cell => cell.stage(@terms).is_open) * (@terms.cell_size_m * @terms.cell_size_m)
      <= @terms.max_open_area_m2)

  @open_area() <= @terms.max_open_area_m2
}

pub fn Pit.is_covered(self) -> Bool {
  claim result == (@deposit.paid - @deposit.released >= work.remaining(@cells, @terms).cost(@terms))

  @deposit.retained() >= @remaining_cost()
}

// Whether the layout differs from the pit's plan only in what an amendment may change.
fn Pit.may_take(self, layout: Layout) -> Bool {
  layout.shape == @shape
    and layout.terms == Terms {
      ..@terms,
      rates: layout.terms.rates,
      max_open_area_m2: layout.terms.max_open_area_m2,
    }
    and every at, cell in @cells { layout.cells[at].original == cell.plan.original }
}

// Whether the layout is the pit's plan, but for its rates.
fn Pit.is_only_repriced(self, layout: Layout) -> Bool {
  layout.terms.max_open_area_m2 == @terms.max_open_area_m2
    and every at, cell in @cells { layout.cells[at] == cell.plan }
}

fn Pit.has_approved(self, phase: Phase) -> Bool { 1 <= phase <= @phases_approved }

spec fn Pit.has_cells_and_area_of(self, layout: Layout) -> Bool {
  @terms.max_open_area_m2 == layout.terms.max_open_area_m2
    and every at, cell in @cells { layout.cells.get(at) == cell.plan }
}

// The pit as it would be under an amended plan, whatever its surveys, its area and its deposit
// allow. Fails if the plan would rewrite what has been approved or dug.
fn Pit.with_plan(self, layout: Layout, now: Moment) -> Pit {
  require @may_take(layout)
  claim succeeds == every at, was in @cells {
    plan = layout.cells[at]
    (plan.phase == was.plan.phase
        or not (1 <= plan.phase <= @phases_approved or 1 <= was.plan.phase <= @phases_approved))
      and (plan.floor == was.plan.floor
        or (was.permit is not :finished(_) and was.lowest >= max(was.plan.floor, plan.floor)))
  }

  claim if succeeds {
    identical(result, Pit { ..self, terms: layout.terms, cells: result.cells })
      and every at, cell in result.cells { cell.plan == layout.cells[at] }
  }

  // New rates alone change no cell. Anything else has the slopes judged again.
  claim if @has_cells_and_area_of(layout) {
    succeeds and result.cells == @cells
  } else if succeeds {
    every at, cell in result.cells {
      cell.is_steep == counts_as_steep(at, result.cells, @shape, layout.terms)
    }
  }

  // It allows no digging, and moves no floor so as to excuse any or make any an offence.
  claim if succeeds {
    every at, was in @cells {
      cell = result.cells[at]
      cell.permit == was.permit
        and (cell.height, cell.lowest, cell.highest) == (was.height, was.lowest, was.highest)
        and (cell.topsoil, cell.surveyed_at) == (was.topsoil, was.surveyed_at)
        and max(cell.plan.floor - cell.height, 0) == max(was.plan.floor - was.height, 0)
        and max(cell.plan.floor - cell.lowest, 0) == max(was.plan.floor - was.lowest, 0)
    }
  }

  // A level drops to the new target's subsoil, and never rises.
  claim if succeeds {
    every at, was in @cells {
      subsoil = layout.cells[at].target - @terms.topsoil_m
      match (was.highest_since_finish, result.cells[at].highest_since_finish) {
        (some(earlier), some(highest)) =>
          min(highest, subsoil) == min(min(earlier, was.plan.target - @terms.topsoil_m), subsoil)
        (earlier, highest) => earlier == highest
      }
    }
  }

  claim if succeeds {
    every at, was in @cells {
      cell = result.cells[at]
      is_floor_raised = was.permit is :digging and cell.plan.floor > was.plan.floor
      loses_seasons = cell.plan.target != was.plan.target
        and (was.height - cell.plan.target).abs() > @terms.tolerance_m
      cell.floor_raised_at == (if is_floor_raised { some(now) } else { was.floor_raised_at })
        and cell.planting == if loses_seasons { Planting.unplanted } else { was.planting }
    }
  }

  if @is_only_repriced(layout) { return Pit { ..self, terms: layout.terms } }
  for at, cell in @cells {
    (from, to) = (cell.plan.phase, layout.cells[at].phase)
    if from != to and (@has_approved(from) or @has_approved(to)) { fail Refusal.phase_approved }
  }

  for at, cell in @cells {
    if cell.refuses_floor(layout.cells[at].floor) { fail Refusal.floor_fixed }
  }

  ground = List.filled_by(@cells.size, at => @cells[at].amended(layout.cells[at], @terms, now))
  cells = List.filled_by(@cells.size, at => {
    Cell { ..ground[at], is_steep: survey.is_steep(at, ground, @shape, layout.terms) }
  })

  Pit { ..self, terms: layout.terms, cells }
}

// Fails unless the pit may become `after` now. New rates are news, and are taken even if it's bad.
fn Pit.check_amendment(self, layout: Layout, after: Pit, now: Moment) {
  require layout.shape == @shape
  claim succeeds
    == (@has_cells_and_area_of(layout)
      or (@has_clean_survey(now) and after.is_within_area() and after.is_covered()))

  if @is_only_repriced(layout) { return }
  _ = @evidence(now)
  if not after.is_within_area() { fail Refusal.too_much_open_ground }
  if not after.is_covered() { fail Refusal.deposit_short }
}

// How an amendment leaves the pit.
pub data Outcome {
  open_area_m2: Int,
  remaining_cost: Money,
  replant_cells: List<Position>,  // those that lost their seasons
}

pub Outcome is Json

fn Pit.outcome_of(self, after: Pit) -> Outcome {
  Outcome {
    open_area_m2: after.open_area(),
    remaining_cost: after.remaining_cost(),
    replant_cells: @shape.positions_where(at => {
      after.cells[at].planting.seasons() < @cells[at].planting.seasons()
    }),
  }
}

// The pit takes the plan just when README.md says so, and then becomes what `with_plan` gives.
// It's opaque, like `FlatPlan.becomes`, so that its detail doesn't swamp the proofs of the store's
// rules.
spec fn Pit.takes(self, layout: Layout, now: Moment, is_taken: Bool, after: Pit) -> Bool {
  opaque
  if @with_plan(layout, now) returns amended {
    is_sound = @has_clean_survey(now) and amended.is_within_area() and amended.is_covered()
    is_taken == (@has_cells_and_area_of(layout) or is_sound)
      and identical(after, if is_taken { amended } else { self })
  } else {
    not is_taken and identical(after, self)
  }
}

// Puts an amended plan in force. The layout comes from `FlatPlan.amended`.
pub fn Pit.amend(edit self, layout: Layout, now: Moment) -> Outcome {
  claim (old self).takes(layout, now, succeeds, self)

  // This is what the store asks of it.
  claim if succeeds {
    @shape == (old self).shape and audit.follows_amendment(old self, self, now)
  }

  after = @with_plan(layout, now)
  @check_amendment(layout, after, now)
  outcome = @outcome_of(after)
  self = after
  outcome
}

// What an amendment would mean, and why the surveys, the area or the deposit would stop it now.
pub data Preview { outcome: Outcome, refusal: Refusal? }

pub fn Pit.preview(self, layout: Layout, now: Moment) -> Preview {
  after = @with_plan(layout, now)
  var refusal: Refusal? = none
  @check_amendment(layout, after, now) catch reason { refusal = reason }
  Preview { outcome: @outcome_of(after), refusal }
}

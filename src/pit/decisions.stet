// Approving a phase and releasing the deposit, and the evidence that those need.
part of pit

// It's none once every phase is approved.
pub fn Pit.next_phase(self) -> Int? {
  next = @phases_approved + 1
  if @cells.any(cell => cell.plan.phase == next) { next } else { none }
}

// The pit as it would be with the next phase approved, whether or not that's allowed.
fn Pit.with_next_phase(self) -> Pit {
  claim identical(result, Pit {
    ..self,
    cells: result.cells,
    phases_approved: @phases_approved + 1,
  })

  claim every at, cell in @cells {
    result.cells[at]
      == if cell.plan.phase == @phases_approved + 1 {
        Cell { ..cell, permit: :digging, planting: :unplanted }
      } else {
        cell
      }
  }

  phase = @phases_approved + 1
  cells = @cells.map(cell => if cell.plan.phase == phase { cell.approved() } else { cell })
  Pit { ..self, cells, phases_approved: phase }
}

// A verified survey is recent enough and has all of each unfinished phase, none is waiting, and no
// cell was last seen below its floor, dug without approval, or before its floor was raised.
spec fn Pit.has_clean_survey(self, now: Moment) -> Bool {
  opaque  // to keep its detail out of the proofs of the store's rules, which are the slowest
  @pending_survey is none
    and @verified_survey is some(survey)
    and survey.measured_at <= now <= survey.measured_at + 24h * @terms.survey_valid_days
    and every cell in @cells {
      cell.height >= cell.plan.floor
        and cell.floor_raised_at is none
        and (cell.permit is not :not_approved
          or cell.height >= cell.plan.original - @terms.tolerance_m)
        and (if cell.permit is :finished(_) and cell.uncapped_level is some(uncapped) {
          cell.height >= min(uncapped, cell.plan.target - @terms.topsoil_m) - @terms.tolerance_m
        })
        and (cell.plan.phase == 0 or cell.permit is :finished(_) or cell.surveyed_at is not none)
    }
}

// Returns the survey that a decision would rest on. Fails if there's none to trust, or if it shows
// digging that has to be put right first.
fn Pit.evidence(self, now: Moment) -> VerifiedSurvey {
  claim succeeds == @has_clean_survey(now)
  claim if succeeds { @verified_survey == result }

  if @pending_survey is not none { fail Refusal.survey_pending }
  if @is_clock_behind(now) { fail Refusal.clock_behind }
  survey = @verified_survey else fail Refusal.survey_needed
  if now - survey.measured_at > 24h * @terms.survey_valid_days { fail Refusal.survey_needed }
  if @cells.any(cell => cell.floor_raised_at is not none) { fail Refusal.survey_needed }
  if @cells.any(cell => cell.depth_below_floor() > 0) { fail Refusal.below_floor }
  if @cells.any(cell => cell.unapproved_depth(@terms) > 0) { fail Refusal.dug_unapproved }
  if @cells.any(cell => cell.is_in_unfinished_phase() and cell.surveyed_at is none) {
    fail Refusal.survey_incomplete
  }

  survey
}

// The phase is the next one and fits the permitted area, and the deposit can spare the release.
spec fn Pit.has_room_for(self, phase: Phase?, release: Release) -> Bool {
  opaque  // to keep its detail out of the proofs of the store's rules, which are the slowest
  kept = @deposit.paid.units - @deposit.released.units - release.units
  number = phase else return kept >= @remaining_cost().units
  number == @phases_approved + 1
    and @cells.any(cell => cell.plan.phase == number)
    and @with_next_phase().is_within_area()
    and kept >= @with_next_phase().remaining_cost().units
}

// The list has every cell that may be dug, and no other.
spec fn Pit.may_dig_just(self, listed: [Position]) -> Bool {
  opaque  // to keep its detail out of the proofs of the store's rules, which are the slowest
  is_complete = every at, cell in @cells {
    if cell.permit is :digging { listed.has(@shape.position(at)) }
  }

  is_complete and every position in listed {
    0 <= position.0 < @shape.rows
      and 0 <= position.1 < @shape.columns
      and @cells[position.0 * @shape.columns + position.1].permit is :digging
  }
}

// What the county decided, and how that left the pit.
pub data Ruling {
  survey: Int,
  approved_phase: Int?,
  may_dig: List<Position>,  // every cell that may now be dug, including those of earlier phases
  released: Money,
  retained: Money,
  open_area_m2: Int,
  remaining_work: Work,
  remaining_cost: Money,
}

pub Ruling is Json { writes_null = true }

// Approves a phase, releases some of the deposit, or does both.
pub fn Pit.decide(edit self, phase: Phase?, release: Release, now: Moment) -> Ruling {
  claim if fails { identical(self, old self) }
  claim if succeeds {
    @is_covered()
      and (if phase is not none { @is_within_area() })
      and @phases_approved == (phase else old @phases_approved)
      and @deposit.paid == (old @deposit).paid
      and @deposit.released == (old @deposit).released + release
  }

  claim if succeeds {
    result.released == release
      and result.retained == @deposit.paid - @deposit.released
      and result.retained >= result.remaining_cost
  }

  // The only cells that become diggable are those of the phase that was named.
  claim if succeeds {
    @cells.size == (old @cells).size and every at in 0..@cells.size {
      @cells[at].permit
        == if phase == @cells[at].plan.phase { Permit.digging } else { (old @cells)[at].permit }
    }
  }

  // Harm: the deposit is never all given back while any ground is open.
  claim if succeeds and @cells.any(cell => cell.stage(@terms).is_open) { @deposit.retained() > 0 }

  // Harm: nothing is decided while even one cell is too deep, whatever the others hold.
  claim if succeeds {
    every cell in old @cells { cell.height >= cell.plan.floor }
  }

  // It rests on the latest survey, which was measured by then.
  claim if succeeds {
    @verified_survey is some(latest)
      and result.survey == latest.number
      and latest.measured_at <= now
  }

  // It's refused only for the reasons that README.md gives.
  claim succeeds == ((old self).has_clean_survey(now) and (old self).has_room_for(phase, release))

  claim if succeeds { @may_dig_just(result.may_dig) }
  claim if succeeds {
    result.approved_phase == phase
      and result.open_area_m2 == @open_area()
      and result.remaining_work == @remaining_work()
      and result.remaining_cost == @remaining_cost()
  }

  // Step: the proofs of the store's rules need this.
  claim if succeeds {
    audit.follows_ruling(old self, self, result)
      and audit.follows_no_review(old self, self)
      and audit.follows_inspection(old self, self, none)
  }

  survey = @evidence(now)
  if phase is some(number) and @next_phase() != number { fail Refusal.not_next_phase }
  var after = if phase is not none { @with_next_phase() } else { copy self }
  if phase is not none and not after.is_within_area() { fail Refusal.too_much_open_ground }
  remaining_work = after.remaining_work()
  remaining_cost = remaining_work.cost(@terms)
  if @deposit.retained() < remaining_cost or release > @deposit.surplus(remaining_cost) {
    fail Refusal.deposit_short
  }

  after.deposit = Deposit { ..@deposit, released: @deposit.released + release }
  self = after
  Ruling {
    survey: survey.number,
    approved_phase: phase,
    may_dig: @shape.positions_where(at => @cells[at].permit is :digging),
    released: release,
    retained: @deposit.retained(),
    open_area_m2: @open_area(),
    remaining_work,
    remaining_cost,
  }
}

// What approving the next phase would mean, and why it would be refused now, if it would.
pub data Outlook { phase: Int, open_area_m2: Int, deposit_needed: Money, refusal: Refusal? }
pub Outlook is Json { writes_null = true }

pub fn Pit.outlook(self, now: Moment) -> Outlook? {
  phase = try @next_phase()
  var trial = copy self, refusal: Refusal? = none
  _ = trial.decide(phase, 0, now) catch reason { refusal = reason }
  approved = @with_next_phase()
  Outlook {
    phase,
    open_area_m2: approved.open_area(),
    deposit_needed: approved.remaining_cost(),
    refusal,
  }
}

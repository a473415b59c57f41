// Compares a pit before and after a change with the record that the change adds, which is none if
// it adds none of that kind. The store's rules use these. They don't call the pit's own steps, so a
// mistake in one of those isn't repeated here.
import ./cell { Cell, Reading }
import ./pit { Pit, Ruling, VerifiedSurvey }
import ./plan { FlatPlan }
import ./records { Inspection, Payment, Submission, Verdict }
import ./terms { Terms }
import ./units { Metres }

pub fn is_blank(pit: Pit) -> Bool {
  pit.phases_approved == 0
    and pit.deposit.paid == 0
    and pit.deposit.released == 0
    and pit.pending_survey is none
    and pit.verified_survey is none
    and pit.cells.all(cell => {
      ground = cell.plan.original
      cell == Cell { plan: cell.plan, height: ground, lowest: ground, highest: ground }
    })
}

pub fn follows_payment(old_pit: Pit, new_pit: Pit, payment: Payment?) -> Bool {
  new_pit.deposit.paid - old_pit.deposit.paid == (payment?.amount else 0)
}

pub fn follows_cancellation(old_pit: Pit, new_pit: Pit, cancelled: Payment) -> Bool {
  old_pit.deposit.paid - new_pit.deposit.paid == cancelled.amount
}

// Just the phase that's named becomes diggable, and just the amount that's named is released.
pub fn follows_ruling(old_pit: Pit, new_pit: Pit, ruling: Ruling?) -> Bool {
  phase = ruling?.approved_phase
  new_pit.phases_approved == (phase else old_pit.phases_approved)
    and new_pit.deposit.released - old_pit.deposit.released == (ruling?.released else 0)
    and (phase is none or new_pit.is_within_area())
    and (ruling is none
      or (new_pit.is_covered() and new_pit.deposit.released <= new_pit.deposit.paid))
    and every at, cell in old_pit.cells {
      is_opened = cell.permit is not :digging and new_pit.cells[at].permit is :digging
      if phase == cell.plan.phase {
        cell.permit is :not_approved and is_opened
      } else {
        not is_opened
      }
    }
}

// Finishing a phase has no record. It's dated now, so no earlier survey can count as a later one.
pub fn only_finishes_now(old_pit: Pit, new_pit: Pit, may_finish: Bool, now: Moment) -> Bool {
  every at, cell in old_pit.cells {
    permit = new_pit.cells[at].permit
    permit == cell.permit
      or permit is :digging
      or (may_finish and cell.permit is :digging and permit == :finished(now))
  }
}

// Only a submission leaves a survey waiting, and it can't replace one. So the survey that waits is
// the one submission that has no review.
pub fn follows_submission(old_pit: Pit, new_pit: Pit, submission: Submission?) -> Bool {
  if submission is some(submitted) {
    old_pit.pending_survey is none and new_pit.pending_survey == submitted.survey
  } else {
    new_pit.pending_survey is none or new_pit.pending_survey == old_pit.pending_survey
  }
}

// Without a review, a survey that waits goes on waiting, and the ground stays as it is.
pub fn follows_no_review(old_pit: Pit, new_pit: Pit) -> Bool {
  is_still_waiting = old_pit.pending_survey is none or new_pit.pending_survey is not none
  is_still_waiting and has_same_ground(old_pit, new_pit)
}

// The ground changes only when the waiting survey is verified, and then to what that survey found.
pub fn follows_review(old_pit: Pit, new_pit: Pit, number: Int, verdict: Verdict) -> Bool {
  survey = old_pit.pending_survey else return false
  if new_pit.pending_survey is not none { return false }
  if verdict == :rejected { return has_same_ground(old_pit, new_pit) }
  new_pit.verified_survey == VerifiedSurvey { number, measured_at: survey.measured_at }
    and every at, cell in old_pit.cells {
      shows_reading(cell, new_pit.cells[at], survey.readings.get(at) else none, survey.measured_at)
    }
}

fn has_same_ground(old_pit: Pit, new_pit: Pit) -> Bool {
  new_pit.verified_survey == old_pit.verified_survey and every at, cell in new_pit.cells {
    cell == Cell { ..old_pit.cells[at], permit: cell.permit, planting: cell.planting }
  }
}

fn shows_reading(old_cell: Cell, new_cell: Cell, reading: Reading?, measured_at: Moment) -> Bool {
  uncapped_level = if reading is some(found)
      and old_cell.permit is :finished(finished)
      and measured_at > finished {
    some(max(old_cell.uncapped_level else found.height, found.height))
  } else {
    old_cell.uncapped_level
  }

  is_seen_since_raise =
    reading is not none and old_cell.floor_raised_at is some(raised) and measured_at > raised

  new_cell.height == (reading?.height else old_cell.height)
    and new_cell.topsoil == (reading.map(found => found.topsoil else 0) else old_cell.topsoil)
    and new_cell.surveyed_at == reading.map(_ => measured_at)
    and new_cell.lowest == min(old_cell.lowest, new_cell.height)
    and new_cell.highest == max(old_cell.highest, new_cell.height)
    and new_cell.uncapped_level == uncapped_level
    and new_cell.floor_raised_at
      == if is_seen_since_raise { none } else { old_cell.floor_raised_at }
}

// Planting can be lost at any step. It gains at most one season, where it passed on ready ground.
pub fn follows_inspection(old_pit: Pit, new_pit: Pit, inspection: Inspection?) -> Bool {
  every at, cell in old_pit.cells {
    planting = new_pit.cells[at].planting
    finding = if inspection is some(made) { made.findings.get(at) else none } else { none }
    planting is :unplanted or match finding {
      none => planting == cell.planting
      some(:failed) => false
      some(:passed) => cell.stage(old_pit.terms) is :aftercare | :restored
        and planting.seasons() - 1 <= max(cell.planting.seasons(), 0)
    }
  }
}

pub fn is_plan_of(plan: FlatPlan, pit: Pit) -> Bool {
  plan.terms == pit.terms
    and plan.shape == pit.shape
    and every at, cell in pit.cells { plan.cells[at] == cell.plan }
}

// The deposit, the approvals, the surveys and what they found all stay as they are. Unless only the
// rates change, the pit is left within its area and its deposit.
pub fn follows_amendment(old_pit: Pit, new_pit: Pit, now: Moment) -> Bool {
  (rates, max_open_area_m2) = (new_pit.terms.rates, new_pit.terms.max_open_area_m2)
  only_rates_differ =
    max_open_area_m2 == old_pit.terms.max_open_area_m2 and new_pit.cells == old_pit.cells
  new_pit.terms == Terms { ..old_pit.terms, rates, max_open_area_m2 }
    and new_pit.deposit == old_pit.deposit
    and new_pit.phases_approved == old_pit.phases_approved
    and new_pit.pending_survey == old_pit.pending_survey
    and new_pit.verified_survey == old_pit.verified_survey
    and (only_rates_differ or (new_pit.is_within_area() and new_pit.is_covered()))
    and every at, cell in old_pit.cells {
      is_only_replanned(cell, new_pit.cells[at], old_pit.terms, now)
    }
}

// No digging is allowed, excused or made an offence, and a raised floor isn't taken on trust.
fn is_only_replanned(old_cell: Cell, new_cell: Cell, terms: Terms, now: Moment) -> Bool {
  is_floor_raised = old_cell.permit is :digging and new_cell.plan.floor > old_cell.plan.floor
  new_cell == Cell {
    ..old_cell,
    plan: new_cell.plan,
    is_steep: new_cell.is_steep,
    planting: new_cell.planting,
    uncapped_level: new_cell.uncapped_level,
    floor_raised_at: if is_floor_raised { now } else { old_cell.floor_raised_at },
  }
    and (new_cell.planting == old_cell.planting or new_cell.planting is :unplanted)
    and new_cell.plan.original == old_cell.plan.original
    and new_cell.depth_below_floor() == old_cell.depth_below_floor()
    and max(new_cell.plan.floor - new_cell.lowest, 0)
      == max(old_cell.plan.floor - old_cell.lowest, 0)
    and new_cell.unapproved_depth(terms) == old_cell.unapproved_depth(terms)
    and level_of(new_cell, terms)
      == level_of(old_cell, terms).map(level => min(level, new_cell.plan.target - terms.topsoil_m))
}

fn level_of(cell: Cell, terms: Terms) -> Metres? {
  cell.uncapped_level.map(uncapped => min(uncapped, cell.plan.target - terms.topsoil_m))
}

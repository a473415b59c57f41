// Compares a pit before and after a change with the record that the change adds, which is none if
// it adds none of that kind. The store's rules use these. They don't call the pit's own steps, so a
// mistake in one of those isn't repeated here.
import ./cell { Cell, Reading }
import ./pit { Pit, Ruling, VerifiedSurvey }
import ./plan { FlatPlan }
import ./records { Inspection, Payment, Submission, Verdict }
import ./terms { Terms }
import ./units { Metres }

pub fn is_blank(pit: Pit) -> Bool {
  pit.phases_approved == 0
    and pit.deposit.paid == 0
    and pit.deposit.released == 0
    and pit.pending_survey is none
    and pit.verified_survey is none
    and pit.cells.all(cell => {
      ground = cell.plan.original
      cell == Cell { plan: cell.plan, height: ground, lowest: ground, highest: ground }
    })
}

pub fn follows_payment(before: Pit, after: Pit, payment: Payment?) -> Bool {
  after.deposit.paid - before.deposit.paid == (payment?.amount else 0)
}

pub fn follows_cancellation(before: Pit, after: Pit, cancelled: Payment) -> Bool {
  before.deposit.paid - after.deposit.paid == cancelled.amount
}

// Just the phase that's named becomes diggable, and just the amount that's named is released.
pub fn follows_ruling(before: Pit, after: Pit, ruling: Ruling?) -> Bool {
  phase = ruling?.approved_phase
  after.phases_approved == (phase else before.phases_approved)
    and after.deposit.released - before.deposit.released == (ruling?.released else 0)
    and (phase is none or after.is_within_area())
    and (ruling is none or (after.is_covered() and after.deposit.released <= after.deposit.paid))
    and every at, cell in before.cells {
      is_opened = cell.permit is not :digging and after.cells[at].permit is :digging
      if phase == cell.plan.phase {
        cell.permit is :not_approved and is_opened
      } else {
        not is_opened
      }
    }
}

// Finishing a phase has no record. It's dated now, so no earlier survey can count as a later one.
pub fn only_finishes_now(before: Pit, after: Pit, may_finish: Bool, now: Moment) -> Bool {
  every at, cell in before.cells {
    permit = after.cells[at].permit
    permit == cell.permit
      or permit is :digging
      or (may_finish and cell.permit is :digging and permit == :finished(now))
  }
}

// Only a submission leaves a survey waiting, and it can't replace one. So the survey that waits is
// the one submission that has no review.
pub fn follows_submission(before: Pit, after: Pit, submission: Submission?) -> Bool {
  if submission is some(submitted) {
    before.pending_survey is none and after.pending_survey == submitted.survey
  } else {
    after.pending_survey is none or after.pending_survey == before.pending_survey
  }
}

// The ground changes only when the waiting survey is verified, and then to what that survey found.
pub fn follows_review(before: Pit, after: Pit, number: Int, verdict: Verdict?) -> Bool {
  if verdict is none {
    is_still_waiting = before.pending_survey is none or after.pending_survey is not none
    return is_still_waiting and has_same_ground(before, after)
  }

  survey = before.pending_survey else return false
  if after.pending_survey is not none { return false }
  if verdict == :rejected { return has_same_ground(before, after) }
  after.verified_survey == VerifiedSurvey { number, measured_at: survey.measured_at }
    and every at, cell in before.cells {
      shows_reading(cell, after.cells[at], survey.readings.get(at) else none, survey.measured_at)
    }
}

fn has_same_ground(before: Pit, after: Pit) -> Bool {
  after.verified_survey == before.verified_survey and every at, cell in after.cells {
    cell == Cell { ..before.cells[at], permit: cell.permit, planting: cell.planting }
  }
}

fn shows_reading(before: Cell, after: Cell, reading: Reading?, measured_at: Moment) -> Bool {
  highest_since_finish = if reading is some(found)
      and before.permit is :finished(finished)
      and measured_at > finished {
    some(max(before.highest_since_finish else found.height, found.height))
  } else {
    before.highest_since_finish
  }

  is_seen_since_raise =
    reading is not none and before.floor_raised_at is some(raised) and measured_at > raised

  after.height == (reading?.height else before.height)
    and after.topsoil == (reading.map(found => found.topsoil else 0) else before.topsoil)
    and after.surveyed_at == reading.map(_ => measured_at)
    and after.lowest == min(before.lowest, after.height)
    and after.highest == max(before.highest, after.height)
    and after.highest_since_finish == highest_since_finish
    and after.floor_raised_at == if is_seen_since_raise { none } else { before.floor_raised_at }
}

// Planting can be lost at any step. It gains at most one season, where it passed on ready ground.
pub fn follows_inspection(before: Pit, after: Pit, inspection: Inspection?) -> Bool {
  every at, cell in before.cells {
    planting = after.cells[at].planting
    finding = if inspection is some(made) { made.findings.get(at) else none } else { none }
    planting is :unplanted or match finding {
      none => planting == cell.planting
      some(:failed) => false
      some(:passed) => cell.stage(before.terms) is :aftercare | :restored
        and planting.seasons() - 1 <= max(cell.planting.seasons(), 0)
    }
  }
}

pub fn is_plan_of(plan: FlatPlan, pit: Pit) -> Bool {
  plan.terms == pit.terms
    and plan.shape == pit.shape
    and every at, cell in pit.cells { plan.cells[at] == cell.plan }
}

// The deposit, the approvals, the surveys and what they found all stay as they are. Unless only the
// rates change, the pit is left within its area and its deposit.
pub fn follows_amendment(before: Pit, after: Pit, now: Moment) -> Bool {
  (rates, max_open_area_m2) = (after.terms.rates, after.terms.max_open_area_m2)
  is_only_repriced =
    max_open_area_m2 == before.terms.max_open_area_m2 and after.cells == before.cells
  after.terms == Terms { ..before.terms, rates, max_open_area_m2 }
    and after.deposit == before.deposit
    and after.phases_approved == before.phases_approved
    and after.pending_survey == before.pending_survey
    and after.verified_survey == before.verified_survey
    and (is_only_repriced or (after.is_within_area() and after.is_covered()))
    and every at, cell in before.cells {
      is_only_replanned(cell, after.cells[at], before.terms, now)
    }
}

// No digging is allowed, excused or made an offence, and a raised floor isn't taken on trust.
fn is_only_replanned(before: Cell, after: Cell, terms: Terms, now: Moment) -> Bool {
  is_floor_raised = before.permit is :digging and after.plan.floor > before.plan.floor
  after == Cell {
    ..before,
    plan: after.plan,
    is_steep: after.is_steep,
    planting: after.planting,
    highest_since_finish: after.highest_since_finish,
    floor_raised_at: if is_floor_raised { now } else { before.floor_raised_at },
  }
    and (after.planting == before.planting or after.planting is :unplanted)
    and after.plan.original == before.plan.original
    and after.depth_below_floor() == before.depth_below_floor()
    and max(after.plan.floor - after.lowest, 0) == max(before.plan.floor - before.lowest, 0)
    and after.unapproved_depth(terms) == before.unapproved_depth(terms)
    and level_of(after, terms)
      == level_of(before, terms).map(level => min(level, after.plan.target - terms.topsoil_m))
}

fn level_of(cell: Cell, terms: Terms) -> Metres? {
  cell.highest_since_finish.map(highest => min(highest, cell.plan.target - terms.topsoil_m))
}

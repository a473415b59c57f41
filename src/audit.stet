// Compares a pit before and after a change with the record that the change adds, which is none if
// it adds none of that kind. The store's rules use these. They don't call the pit's own steps, so a
// mistake in one of those isn't repeated here.
import ./pit { Pit, Ruling }
import ./records { Payment }

pub fn follows_payment(before: Pit, after: Pit, payment: Payment?) -> Bool {
  after.deposit.paid - before.deposit.paid == (payment?.amount else 0)
}

// Just the phase that's named becomes diggable, and just the amount that's named is released.
pub fn follows_ruling(before: Pit, after: Pit, ruling: Ruling?) -> Bool {
  phase = ruling?.approved_phase
  after.phases_approved == (phase else before.phases_approved)
    and after.deposit.released - before.deposit.released == (ruling?.released else 0)
    and (phase is none or after.is_within_area())
    and (ruling is none or after.is_covered())
    and every at, cell in before.cells {
      is_opened = cell.permit is not :digging and after.cells[at].permit is :digging
      if phase == cell.plan.phase {
        cell.permit is :not_approved and is_opened
      } else {
        not is_opened
      }
    }
}

// Finishing a phase has no record. It's dated now, so no earlier survey can count as a later one.
pub fn only_finishes_now(before: Pit, after: Pit, may_finish: Bool, now: Moment) -> Bool {
  every at, cell in before.cells {
    permit = after.cells[at].permit
    permit == cell.permit
      or permit is :digging
      or (may_finish and cell.permit is :digging and permit == :finished(now))
  }
}

// The stored data, and the rules that every change to it follows.
import json { Json }
import server/private_rows { Private }
import server/saved_state { Tx }
import server/store
import ./audit
import ./pit { Pit }
import ./records { Decision, Inspection, Payment, Review, Signature, Submission }

// The account roles of the county's officers, and of those who appoint them. Everyone else has 0.
pub const officer_role = 1
pub const chief_role = 2

pub type Role = operator | surveyor | ecologist | county
pub Role is Json

// A seat is kept after its holder is dismissed, so that they can never take another role at that
// pit and check their own work.
pub data Seat { role: Role, is_current: Bool } where role != :county

pub data SeatIndexes { member: store.Index<Text> }

SeatIndexes is store.Indexes<(Text, Text), Seat> {
  fn add_keys(edit self, key: (Text, Text), _seat: Seat) { @member.add(key.1) }
}

// Signed records of one kind, by pit and number.
pub type Records<R: Copy + Owned> = store.Table<(Text, Int), Private<R>>

// Each Private row's owner is the id of its pit, so it can only be read through access.stet.
pub type State {
  pub pits: store.Table<Text, Private<Pit>> = store.Table(),
  pub submissions: Records<Submission> = store.Table(),
  pub reviews: Records<Review> = store.Table(),
  pub inspections: Records<Inspection> = store.Table(),
  pub payments: Records<Payment> = store.Table(),
  pub decisions: Records<Decision> = store.Table(),

  // By pit and member.
  pub seats: store.Table<(Text, Text), Seat, store.InMemory, SeatIndexes> = store.Table(),
}

pub State is store.Tables

pub const database = saved_state.Database<State>.new()

// An officer acts for the county at every pit where they have never had a seat.
pub fn State.role_at(self, pit_id: Str, member_id: Str, account_role: Int) -> Role? {
  claim (result == :county)
    == (account_role >= officer_role and @seats.row((pit_id, member_id)) is none)
  claim if result is some(role) and role != :county {
    @seats.row((pit_id, member_id)) is some(seat) and seat.role == role and seat.is_current
  }

  match @seats.get((pit_id, member_id)) {
    some(seat) => if seat.is_current { seat.role } else { none }
    none => if account_role >= officer_role { :county } else { none }
  }
}

pub State is saved_state.Stored {
  keeps_members = true

  fn rules(before: State, after: State, edit tx: Tx) {
    // A new table won't compile until it's listed here.
    State { pits, seats, submissions, reviews, inspections, payments, decisions } = after

    added_by_county = pits.all_changes(before.pits, (id, old_row, new_row) => {
      new_row?.owner == id and (old_row is not none or before.acts_as(tx, id, :county))
    })

    kept_pits = tx.keeps_rule("only the county adds a pit, and nobody removes one", added_by_county)
    proved require kept_pits

    starts_blank = pits.all_changes(before.pits, (id, old_row, new_row) => {
      (none, some(stored)) = (old_row, new_row) else return true
      stored.read(private_rows.read_as(id)) is some(pit) and audit.is_blank(pit)
    })

    kept_start = tx.keeps_rule("a pit starts with nothing but its plan", starts_blank)
    proved require kept_start

    seated_by_county =
      seats.all_changes(before.seats, ((id, _), _, _) => before.acts_as(tx, id, :county))
    kept_seats = tx.keeps_rule("only the county appoints and dismisses", seated_by_county)
    proved require kept_seats

    role_is_kept = seats.all_changes(before.seats, (_, old_seat, new_seat) => {
      old_seat is none or old_seat?.role == new_seat?.role
    })

    kept_roles = tx.keeps_rule("a person has one role at a pit, for good", role_is_kept)
    proved require kept_roles

    is_signed = before.only_adds(tx, :operator, before.submissions, submissions, it => it.signed)
      and before.only_adds(tx, :surveyor, before.reviews, reviews, it => it.signed)
      and before.only_adds(tx, :ecologist, before.inspections, inspections, it => it.signed)
      and before.only_adds(tx, :county, before.payments, payments, it => it.signed)
      and before.only_adds(tx, :county, before.decisions, decisions, it => it.signed)
    kept_records =
      tx.keeps_rule("a record is signed by the right role, and never changed", is_signed)
    proved require kept_records

    has_same_plan = all_steps(before, after, (_, old_pit, new_pit) => new_pit.has_plan_of(old_pit))
    kept_plans = tx.keeps_rule("a pit keeps its plan", has_same_plan)
    proved require kept_plans

    // The rules below compare a pit's cells one by one.
    if not has_same_plan { return }

    is_paid = matches_records(
      before,
      after,
      before.payments,
      payments,
      (old_pit, new_pit, _, payment) => audit.follows_payment(old_pit, new_pit, payment),
    )
    kept_payments = tx.keeps_rule("a deposit grows by just its payments", is_paid)
    proved require kept_payments

    is_decided = matches_records(
      before,
      after,
      before.decisions,
      decisions,
      (old_pit, new_pit, _, decision) => audit.follows_ruling(old_pit, new_pit, decision?.ruling),
    )
    kept_decisions =
      tx.keeps_rule("approvals and releases are as decided, and within the limits", is_decided)
    proved require kept_decisions

    finished_by_operator = all_steps(before, after, (id, old_pit, new_pit) => {
      audit.only_finishes_now(old_pit, new_pit, before.acts_as(tx, id, :operator), tx.now)
    })

    kept_finishes = tx.keeps_rule(
      "only the operator finishes a phase, and can't backdate that",
      finished_by_operator,
    )
    proved require kept_finishes

    is_submitted = matches_records(
      before,
      after,
      before.submissions,
      submissions,
      (old_pit, new_pit, _, submission) => audit.follows_submission(old_pit, new_pit, submission),
    )
    kept_submissions =
      tx.keeps_rule("the survey that waits is the one that was submitted", is_submitted)
    proved require kept_submissions

    is_reviewed = reviews.all_changes(before.reviews, (key, _, _) => before.submissions.has(key))
      and matches_records(
        before,
        after,
        before.reviews,
        reviews,
        (old_pit, new_pit, number, review) => audit.follows_review(
          old_pit,
          new_pit,
          number,
          review?.verdict,
        ),
      )
    kept_reviews = tx.keeps_rule("the ground is as the verified surveys found it", is_reviewed)
    proved require kept_reviews

    is_inspected = matches_records(
      before,
      after,
      before.inspections,
      inspections,
      (old_pit, new_pit, _, inspection) => audit.follows_inspection(old_pit, new_pit, inspection),
    )
    kept_inspections = tx.keeps_rule("planting is as the inspections found it", is_inspected)
    proved require kept_inspections
  }
}

fn State.acts_as(self, tx: Tx, pit_id: Str, role: Role) -> Bool {
  @role_at(pit_id, tx.user_id, tx.role) == role
}

fn State.only_adds<R: Copy + Owned + Equal>(
  self,
  tx: Tx,
  role: Role,
  before: Records<R>,
  after: Records<R>,
  signature_of: fn(R) -> Signature,
) -> Bool {
  after.all_changes(before, ((pit_id, _), old_row, new_row) => {
    (none, some(stored)) = (old_row, new_row) else return false
    signed = signature_of(stored.read(private_rows.read_as(pit_id)) else return false)
    @acts_as(tx, pit_id, role) and signed.member_id == tx.user_id and signed.at == tx.now
  })
}

// Compares a pit as it was with how it is. That's false unless it's there both times.
fn compare_pit(before: State, after: State, id: Str, holds: fn(Pit, Pit) -> Bool) -> Bool {
  reader = private_rows.read_as(id)
  before.pits.read(id, old_row => {
    after.pits.read(id, new_row => {
      old_row.read(reader) is some(old_pit)
        and new_row.read(reader) is some(new_pit)
        and holds(old_pit, new_pit)
    }) == true
  }) == true
}

// Whether this is true of each pit that was there before, and has changed.
fn all_steps(before: State, after: State, holds: fn(Str, Pit, Pit) -> Bool) -> Bool {
  after.pits.all_changes(before.pits, (id, old_row, _) => {
    old_row is none
      or compare_pit(before, after, id, (old_pit, new_pit) => holds(id, old_pit, new_pit))
  })
}

// A new record has to have its effect on the pit, and a pit can't have that effect without one.
// `follows` is given the record's number, or 0 if there's none.
fn matches_records<R: Copy + Owned + Equal>(
  before: State,
  after: State,
  old_records: Records<R>,
  new_records: Records<R>,
  follows: fn(Pit, Pit, Int, R?) -> Bool,
) -> Bool {
  have_effect = new_records.all_changes(old_records, ((id, number), _, row) => {
    new_records.count_under(id) == old_records.count_under(id) + 1
      and row is some(stored)
      and stored.read(private_rows.read_as(id)) is some(record)
      and compare_pit(
        before,
        after,
        id,
        (old_pit, new_pit) => follows(old_pit, new_pit, number, record),
      )
  })

  have_effect and all_steps(before, after, (id, old_pit, new_pit) => {
    gains_record(old_records, new_records, id) or follows(old_pit, new_pit, 0, none)
  })
}

fn gains_record<R: Copy + Owned>(before: Records<R>, after: Records<R>, pit_id: Str) -> Bool {
  after.count_under(pit_id) > before.count_under(pit_id)
}

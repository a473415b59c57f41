// The stored data, and the rules that every change to it follows.
import json { Json }
import server/private_rows { Private }
import server/saved_state { Tx }
import server/store
import ./audit
import ./pit { Pit }
import ./records {
  Amendment, Cancellation, Decision, Inspection, Payment, Review, Signature, Submission,
}

// The account roles of the county's officers, and of those who appoint them. Everyone else has 0.
// A chief has `chief_role` or more, since each new one ranks above those before.
pub const officer_role = 1
pub const chief_role = 2

pub type Role = operator | surveyor | ecologist | county
pub Role is Json

// A seat is kept after its holder is dismissed, so that they can never take another role at that
// pit and check their own work.
pub data Seat { role: Role, is_current: Bool } where role != :county

pub data SeatIndexes { member: store.Index<Text> }

SeatIndexes is store.Indexes<(Text, Text), Seat> {
  fn add_keys(edit self, key: (Text, Text), _seat: Seat) { @member.add(key.1) }
}

// Signed records of one kind, by pit and number.
pub type Records<R: Copy + Owned> = store.Table<(Text, Int), Private<R>>

// Each Private row's owner is the id of its pit, so it can only be read through access.stet.
pub type State {
  pub pits: store.Table<Text, Private<Pit>> = store.Table(),
  pub submissions: Records<Submission> = store.Table(),
  pub reviews: Records<Review> = store.Table(),
  pub inspections: Records<Inspection> = store.Table(),
  pub payments: Records<Payment> = store.Table(),
  pub cancellations: Records<Cancellation> = store.Table(),
  pub decisions: Records<Decision> = store.Table(),
  pub amendments: Records<Amendment> = store.Table(),

  // By pit and member.
  pub seats: store.Table<(Text, Text), Seat, store.InMemory, SeatIndexes> = store.Table(),
}

pub State is store.Tables

pub const database = saved_state.Database<State>.new()

// An officer acts for the county at every pit where they have never had a seat.
pub fn State.role_at(self, pit_id: Str, member_id: Str, account_role: Int) -> Role? {
  claim (result == :county)
    == (account_role >= officer_role and @seats.row((pit_id, member_id)) is none)
  claim if result is some(role) and role != :county {
    @seats.row((pit_id, member_id)) is some(seat) and seat.role == role and seat.is_current
  }

  claim if @seats.row((pit_id, member_id)) is some(seat) and seat.is_current { result == seat.role }

  match @seats.get((pit_id, member_id)) {
    some(seat) => if seat.is_current { seat.role } else { none }
    none => if account_role >= officer_role { :county } else { none }
  }
}

pub State is saved_state.Stored {
  keeps_members = true

  fn rules(before: State, after: State, edit tx: Tx) {
    kept_pits = tx.keeps_rule(
      "only the county adds a pit, with nothing but its plan, and nobody removes one",
      are_pits_added_by_county(before, after, tx),
    )
    proved require kept_pits

    kept_seats = tx.keeps_rule(
      "only the county appoints and dismisses",
      are_seats_set_by_county(before, after, tx),
    )
    proved require kept_seats

    kept_roles =
      tx.keeps_rule("a person has one role at a pit, for good", are_roles_kept(before, after))
    proved require kept_roles

    kept_records = tx.keeps_rule(
      "a record is signed by the right role, and never changed",
      are_records_signed(before, after, tx),
    )
    proved require kept_records

    is_recorded = are_pit_changes_recorded(before, after, tx)
    kept_steps = tx.keeps_rule(
      "a pit keeps its shape, and changes only by a record or by its operator's finishing a phase",
      is_recorded,
    )
    proved require kept_steps

    // The rest compare a pit's cells one by one, so it has to have kept its shape.
    if not is_recorded { return }

    kept_payments =
      tx.keeps_rule("a deposit grows by just its payments", are_payments_in_effect(before, after))
    proved require kept_payments

    kept_cancellations = tx.keeps_rule(
      "a cancellation takes off just its payment",
      are_cancellations_in_effect(before, after),
    )
    proved require kept_cancellations

    kept_decisions = tx.keeps_rule(
      "approvals and releases are as decided, and within the limits",
      are_decisions_in_effect(before, after),
    )
    proved require kept_decisions

    kept_submissions = tx.keeps_rule(
      "the survey that waits is the one that was submitted",
      are_submissions_in_effect(before, after),
    )
    proved require kept_submissions

    kept_reviews = tx.keeps_rule(
      "the ground is as the verified surveys found it",
      are_reviews_in_effect(before, after),
    )
    proved require kept_reviews

    kept_inspections = tx.keeps_rule(
      "planting is as the inspections found it",
      are_inspections_in_effect(before, after),
    )
    proved require kept_inspections

    kept_amendments = tx.keeps_rule(
      "an amendment keeps the old plan, and changes only what it may",
      are_amendments_in_effect(before, after, tx.now),
    )
    proved require kept_amendments
  }
}

// Each pass over the changed pits copies them, so there are only two: this and
// `are_pit_changes_recorded`.
fn are_pits_added_by_county(before: State, after: State, tx: Tx) -> Bool {
  after.pits.all_changes(before.pits, (id, old_row, new_row) => {
    stored = new_row else return false
    new_pit = stored.read(private_rows.read_as(id)) else return false
    old_row is not none or (before.acts_as(tx, id, :county) and audit.is_blank(new_pit))
  })
}

fn are_seats_set_by_county(before: State, after: State, tx: Tx) -> Bool {
  after.seats.all_changes(before.seats, ((id, _), _, _) => before.acts_as(tx, id, :county))
}

fn are_roles_kept(before: State, after: State) -> Bool {
  after.seats.all_changes(before.seats, (_, old_seat, new_seat) => {
    old_seat is none or old_seat?.role == new_seat?.role
  })
}

fn are_records_signed(before: State, after: State, tx: Tx) -> Bool {
  // A new table won't compile until it's listed here.
  State {
    pits: _,
    seats: _,
    submissions,
    reviews,
    inspections,
    payments,
    cancellations,
    decisions,
    amendments,
  } = after

  before.only_adds(tx, :operator, before.submissions, submissions, it => it.signed)
    and before.only_adds(tx, :surveyor, before.reviews, reviews, it => it.signed)
    and before.only_adds(tx, :ecologist, before.inspections, inspections, it => it.signed)
    and before.only_adds(tx, :county, before.payments, payments, it => it.signed)
    and before.only_adds(tx, :county, before.cancellations, cancellations, it => it.signed)
    and before.only_adds(tx, :county, before.decisions, decisions, it => it.signed)
    and before.only_adds(tx, :county, before.amendments, amendments, it => it.signed)
}

// An amendment's own rule covers all of a pit but its shape. Each other kind of record covers a
// part of it.
fn are_pit_changes_recorded(before: State, after: State, tx: Tx) -> Bool {
  after.pits.all_changes(before.pits, (id, old_row, _) => {
    old_row is none or compare_pit(before, after, id, (old_pit, new_pit) => {
      new_pit.shape == old_pit.shape
        and (gains_record(before.amendments, after.amendments, id)
          or is_recorded_without_amendment(before, after, tx, id, old_pit, new_pit))
    })
  })
}

// The pit keeps its plan. If it gains no record of some kind, it shows none of that kind's effects.
fn is_recorded_without_amendment(
  before: State,
  after: State,
  tx: Tx,
  id: Str,
  old_pit: Pit,
  new_pit: Pit,
) -> Bool {
  new_pit.has_plan_of(old_pit)
    and audit.only_finishes_now(old_pit, new_pit, before.acts_as(tx, id, :operator), tx.now)
    and (gains_record(before.payments, after.payments, id)
      or gains_record(before.cancellations, after.cancellations, id)
      or audit.follows_payment(old_pit, new_pit, none))
    and (gains_record(before.decisions, after.decisions, id)
      or audit.follows_ruling(old_pit, new_pit, none))
    and (gains_record(before.submissions, after.submissions, id)
      or audit.follows_submission(old_pit, new_pit, none))
    and (gains_record(before.reviews, after.reviews, id)
      or audit.follows_no_review(old_pit, new_pit))
    and (gains_record(before.inspections, after.inspections, id)
      or audit.follows_inspection(old_pit, new_pit, none))
}

fn are_payments_in_effect(before: State, after: State) -> Bool {
  are_in_effect(before, after, before.payments, after.payments, (old_pit, new_pit, _, payment) => {
    audit.follows_payment(old_pit, new_pit, payment)
  })
}

fn are_cancellations_in_effect(before: State, after: State) -> Bool {
  are_in_effect(
    before,
    after,
    before.cancellations,
    after.cancellations,
    (old_pit, new_pit, key, _) => {
      before.payments.get(key) is some(stored)
        and stored.read(private_rows.read_as(key.0)) is some(payment)
        and audit.follows_cancellation(old_pit, new_pit, payment)
    },
  )
}

fn are_decisions_in_effect(before: State, after: State) -> Bool {
  are_in_effect(
    before,
    after,
    before.decisions,
    after.decisions,
    (old_pit, new_pit, _, decision) => audit.follows_ruling(old_pit, new_pit, decision.ruling),
  )
}

fn are_submissions_in_effect(before: State, after: State) -> Bool {
  are_in_effect(
    before,
    after,
    before.submissions,
    after.submissions,
    (old_pit, new_pit, _, submission) => audit.follows_submission(old_pit, new_pit, submission),
  )
}

fn are_reviews_in_effect(before: State, after: State) -> Bool {
  has_survey = after.reviews.all_changes(before.reviews, (key, _, _) => before.submissions.has(key))
  has_survey
    and are_in_effect(
      before,
      after,
      before.reviews,
      after.reviews,
      (old_pit, new_pit, (_, number), review) => {
        audit.follows_review(old_pit, new_pit, number, review.verdict)
      },
    )
}

fn are_inspections_in_effect(before: State, after: State) -> Bool {
  are_in_effect(
    before,
    after,
    before.inspections,
    after.inspections,
    (old_pit, new_pit, _, inspection) => audit.follows_inspection(old_pit, new_pit, inspection),
  )
}

fn are_amendments_in_effect(before: State, after: State, now: Moment) -> Bool {
  are_in_effect(
    before,
    after,
    before.amendments,
    after.amendments,
    (old_pit, new_pit, _, amendment) => {
      audit.is_plan_of(amendment.replaced, old_pit)
        and audit.follows_amendment(old_pit, new_pit, now)
    },
  )
}

fn State.acts_as(self, tx: Tx, pit_id: Str, role: Role) -> Bool {
  @role_at(pit_id, tx.user_id, tx.role) == role
}

fn State.only_adds<R: Copy + Owned + Equal>(
  self,
  tx: Tx,
  role: Role,
  old_records: Records<R>,
  new_records: Records<R>,
  signature_of: fn(R) -> Signature,
) -> Bool {
  new_records.all_changes(old_records, ((pit_id, _), old_row, new_row) => {
    (none, some(stored)) = (old_row, new_row) else return false
    signed = signature_of(stored.read(private_rows.read_as(pit_id)) else return false)
    @acts_as(tx, pit_id, role) and signed.member_id == tx.user_id and signed.at == tx.now
  })
}

// Compares a pit as it was with how it is. That's false unless it's there both times.
fn compare_pit(before: State, after: State, id: Str, holds: fn(Pit, Pit) -> Bool) -> Bool {
  reader = private_rows.read_as(id)
  before.pits.read(id, old_row => {
    after.pits.read(id, new_row => {
      old_row.read(reader) is some(old_pit)
        and new_row.read(reader) is some(new_pit)
        and holds(old_pit, new_pit)
    }) == true
  }) == true
}

// Whether each new record is its pit's only one of that kind in this change, and has its effect.
// `follows` is given the pit as it was and as it is, the record's key and the record.
fn are_in_effect<R: Copy + Owned + Equal>(
  before: State,
  after: State,
  old_records: Records<R>,
  new_records: Records<R>,
  follows: fn(Pit, Pit, (Text, Int), R) -> Bool,
) -> Bool {
  new_records.all_changes(old_records, (key, _, row) => {
    id = key.0
    new_records.count_under(id) == old_records.count_under(id) + 1
      and row is some(stored)
      and stored.read(private_rows.read_as(id)) is some(record)
      and compare_pit(
        before,
        after,
        id,
        (old_pit, new_pit) => follows(old_pit, new_pit, key, record),
      )
  })
}

fn gains_record<R: Copy + Owned>(
  old_records: Records<R>,
  new_records: Records<R>,
  pit_id: Str,
) -> Bool {
  new_records.count_under(pit_id) > old_records.count_under(pit_id)
}

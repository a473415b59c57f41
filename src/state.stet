// The stored data, and the rules that every change to it follows.
import json { Json }
import server/private_rows { Private }
import server/saved_state { Tx }
import server/store
import ./audit
import ./pit { Pit }
import ./records {
  Amendment, Cancellation, Decision, Inspection, Payment, Review, Signature, Submission,
}

// The account roles of the county's officers, and of those who appoint them. Everyone else has 0.
// A chief has `chief_role` or more, since each new one ranks above those before.
pub const officer_role = 1
pub const chief_role = 2

pub type Role = operator | surveyor | ecologist | county
pub Role is Json

// A seat is kept after its holder is dismissed, so that they can never take another role at that
// pit and check their own work.
pub data Seat { role: Role, is_current: Bool } where role != :county

pub data SeatIndexes { member: store.Index<Text> }

SeatIndexes is store.Indexes<(Text, Text), Seat> {
  fn add_keys(edit self, key: (Text, Text), _seat: Seat) { @member.add(key.1) }
}

// Signed records of one kind, by pit and number.
pub type Records<R: Copy + Owned> = store.Table<(Text, Int), Private<R>>

// Each Private row's owner is the id of its pit, so it can only be read through access.stet.
pub type State {
  pub pits: store.Table<Text, Private<Pit>> = store.Table(),
  pub submissions: Records<Submission> = store.Table(),
  pub reviews: Records<Review> = store.Table(),
  pub inspections: Records<Inspection> = store.Table(),
  pub payments: Records<Payment> = store.Table(),
  pub cancellations: Records<Cancellation> = store.Table(),
  pub decisions: Records<Decision> = store.Table(),
  pub amendments: Records<Amendment> = store.Table(),

  // By pit and member.
  pub seats: store.Table<(Text, Text), Seat, store.InMemory, SeatIndexes> = store.Table(),
}

pub State is store.Tables

pub const database = saved_state.Database<State>.new()

// An officer acts for the county at every pit where they have never had a seat.
pub fn State.role_at(self, pit_id: Str, member_id: Str, account_role: Int) -> Role? {
  claim (result == :county)
    == (account_role >= officer_role and @seats.row((pit_id, member_id)) is none)
  claim if result is some(role) and role != :county {
    @seats.row((pit_id, member_id)) is some(seat) and seat.role == role and seat.is_current
  }

  claim if @seats.row((pit_id, member_id)) is some(seat) and seat.is_current { result == seat.role }

  match @seats.get((pit_id, member_id)) {
    some(seat) => if seat.is_current { seat.role } else { none }
    none => if account_role >= officer_role { :county } else { none }
  }
}

pub State is saved_state.Stored {
  keeps_members = true

  fn rules(before: State, after: State, edit tx: Tx) {
    // A new table won't compile until it's listed here.
    State {
      pits,
      seats,
      submissions,
      reviews,
      inspections,
      payments,
      cancellations,
      decisions,
      amendments,
    } = after

    // Each pass over the changed pits copies them, so there are only two: this and `is_recorded`.
    added_by_county = pits.all_changes(before.pits, (id, old_row, new_row) => {
      stored = new_row else return false
      pit = stored.read(private_rows.read_as(id)) else return false
      old_row is not none or (before.acts_as(tx, id, :county) and audit.is_blank(pit))
    })

    kept_pits = tx.keeps_rule(
      "only the county adds a pit, with nothing but its plan, and nobody removes one",
      added_by_county,
    )
    proved require kept_pits

    seated_by_county =
      seats.all_changes(before.seats, ((id, _), _, _) => before.acts_as(tx, id, :county))
    kept_seats = tx.keeps_rule("only the county appoints and dismisses", seated_by_county)
    proved require kept_seats

    role_is_kept = seats.all_changes(before.seats, (_, old_seat, new_seat) => {
      old_seat is none or old_seat?.role == new_seat?.role
    })

    kept_roles = tx.keeps_rule("a person has one role at a pit, for good", role_is_kept)
    proved require kept_roles

    is_signed = before.only_adds(tx, :operator, before.submissions, submissions, it => it.signed)
      and before.only_adds(tx, :surveyor, before.reviews, reviews, it => it.signed)
      and before.only_adds(tx, :ecologist, before.inspections, inspections, it => it.signed)
      and before.only_adds(tx, :county, before.payments, payments, it => it.signed)
      and before.only_adds(tx, :county, before.cancellations, cancellations, it => it.signed)
      and before.only_adds(tx, :county, before.decisions, decisions, it => it.signed)
      and before.only_adds(tx, :county, before.amendments, amendments, it => it.signed)
    kept_records =
      tx.keeps_rule("a record is signed by the right role, and never changed", is_signed)
    proved require kept_records

    is_recorded = pits.all_changes(before.pits, (id, old_row, _) => {
      old_row is none or compare_pit(before, after, id, (old_pit, new_pit) => {
        // An amendment's own rule, below, covers the rest of the pit.
        if gains_record(before.amendments, amendments, id) { return new_pit.shape == old_pit.shape }
        new_pit.has_plan_of(old_pit)
          and audit.only_finishes_now(old_pit, new_pit, before.acts_as(tx, id, :operator), tx.now)
          and has_records_for(before, after, id, old_pit, new_pit)
      })
    })

    kept_steps = tx.keeps_rule(
      "a pit keeps its shape, and changes only by a record or by its operator's finishing a phase",
      is_recorded,
    )
    proved require kept_steps

    // The rest compare a pit's cells one by one, so it has to have kept its shape.
    if not is_recorded { return }

    is_paid = take_effect(
      before,
      after,
      before.payments,
      payments,
      (old_pit, new_pit, _, payment) => { audit.follows_payment(old_pit, new_pit, payment) },
    )

    kept_payments = tx.keeps_rule("a deposit grows by just its payments", is_paid)
    proved require kept_payments

    is_cancelled = take_effect(
      before,
      after,
      before.cancellations,
      cancellations,
      (old_pit, new_pit, key, _) => {
        before.payments.get(key) is some(stored)
          and stored.read(private_rows.read_as(key.0)) is some(payment)
          and audit.follows_cancellation(old_pit, new_pit, payment)
      },
    )

    kept_cancellations = tx.keeps_rule("a cancellation takes off just its payment", is_cancelled)
    proved require kept_cancellations

    is_decided = take_effect(
      before,
      after,
      before.decisions,
      decisions,
      (old_pit, new_pit, _, decision) => audit.follows_ruling(old_pit, new_pit, decision.ruling),
    )
    kept_decisions =
      tx.keeps_rule("approvals and releases are as decided, and within the limits", is_decided)
    proved require kept_decisions

    is_submitted = take_effect(
      before,
      after,
      before.submissions,
      submissions,
      (old_pit, new_pit, _, sent) => audit.follows_submission(old_pit, new_pit, sent),
    )
    kept_submissions =
      tx.keeps_rule("the survey that waits is the one that was submitted", is_submitted)
    proved require kept_submissions

    has_survey = reviews.all_changes(before.reviews, (key, _, _) => before.submissions.has(key))
    is_reviewed = take_effect(
      before,
      after,
      before.reviews,
      reviews,
      (old_pit, new_pit, (_, number), review) => audit.follows_review(
        old_pit, new_pit, number, review.verdict,
      ),
    )
    kept_reviews =
      tx.keeps_rule("the ground is as the verified surveys found it", has_survey and is_reviewed)
    proved require kept_reviews

    is_inspected = take_effect(
      before,
      after,
      before.inspections,
      inspections,
      (old_pit, new_pit, _, made) => audit.follows_inspection(old_pit, new_pit, made),
    )
    kept_inspections = tx.keeps_rule("planting is as the inspections found it", is_inspected)
    proved require kept_inspections

    is_amended = take_effect(
      before,
      after,
      before.amendments,
      amendments,
      (old_pit, new_pit, _, amendment) => {
        audit.is_plan_of(amendment.replaced, old_pit)
          and audit.follows_amendment(old_pit, new_pit, tx.now)
      },
    )
    kept_amendments =
      tx.keeps_rule("an amendment keeps the old plan, and changes only what it may", is_amended)
    proved require kept_amendments
  }
}

fn State.acts_as(self, tx: Tx, pit_id: Str, role: Role) -> Bool {
  @role_at(pit_id, tx.user_id, tx.role) == role
}

fn State.only_adds<R: Copy + Owned + Equal>(
  self,
  tx: Tx,
  role: Role,
  before: Records<R>,
  after: Records<R>,
  signature_of: fn(R) -> Signature,
) -> Bool {
  after.all_changes(before, ((pit_id, _), old_row, new_row) => {
    (none, some(stored)) = (old_row, new_row) else return false
    signed = signature_of(stored.read(private_rows.read_as(pit_id)) else return false)
    @acts_as(tx, pit_id, role) and signed.member_id == tx.user_id and signed.at == tx.now
  })
}

// Compares a pit as it was with how it is. That's false unless it's there both times.
fn compare_pit(before: State, after: State, id: Str, holds: fn(Pit, Pit) -> Bool) -> Bool {
  reader = private_rows.read_as(id)
  before.pits.read(id, old_row => {
    after.pits.read(id, new_row => {
      old_row.read(reader) is some(old_pit)
        and new_row.read(reader) is some(new_pit)
        and holds(old_pit, new_pit)
    }) == true
  }) == true
}

// Whether each new record is its pit's only one of that kind in this change, and has its effect.
// `follows` is given the pit as it was and as it is, the record's key and the record.
fn take_effect<R: Copy + Owned + Equal>(
  before: State,
  after: State,
  old_records: Records<R>,
  new_records: Records<R>,
  follows: fn(Pit, Pit, (Text, Int), R) -> Bool,
) -> Bool {
  new_records.all_changes(old_records, (key, _, row) => {
    id = key.0
    new_records.count_under(id) == old_records.count_under(id) + 1
      and row is some(stored)
      and stored.read(private_rows.read_as(id)) is some(record)
      and compare_pit(
        before,
        after,
        id,
        (old_pit, new_pit) => follows(old_pit, new_pit, key, record),
      )
  })
}

// A pit that gains no record of some kind shows none of that kind's effects.
fn has_records_for(before: State, after: State, id: Str, old_pit: Pit, new_pit: Pit) -> Bool {
  (gains_record(before.payments, after.payments, id)
      or gains_record(before.cancellations, after.cancellations, id)
      or audit.follows_payment(old_pit, new_pit, none))
    and (gains_record(before.decisions, after.decisions, id)
      or audit.follows_ruling(old_pit, new_pit, none))
    and (gains_record(before.submissions, after.submissions, id)
      or audit.follows_submission(old_pit, new_pit, none))
    and (gains_record(before.reviews, after.reviews, id)
      or audit.follows_no_review(old_pit, new_pit))
    and (gains_record(before.inspections, after.inspections, id)
      or audit.follows_inspection(old_pit, new_pit, none))
}

fn gains_record<R: Copy + Owned>(before: Records<R>, after: Records<R>, pit_id: Str) -> Bool {
  after.count_under(pit_id) > before.count_under(pit_id)
}

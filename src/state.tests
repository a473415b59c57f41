// These tests break each rule in `State.rules` on purpose. The routes never do, so nothing else
// would notice if a rule were weakened or removed.
import time
import ./cell { Reading }
import ./records { Signature }
import ./samples { day }
import ./survey { Survey, figures_of }

fn put_pit(edit state: State, id: Str, pit: Pit) { state.pits.put(id, Private(id, pit)) }

fn add_pit(edit state: State, id: Str) { put_pit(edit state, id, working_pit()) }

// It has a deposit, and its first cell is ready for planting.
fn working_pit() -> Pit {
  var pit = samples.new_pit()
  pit.receive(100_000)
  verify(edit pit, 1, samples.bare([100, 100, 100, 100]))
  _ = pit.decide(1, 0, day(1))
  pit.finish_digging(1, day(1))
  verify(edit pit, 2, [Reading { height: 98, topsoil: 0.3 }, none, none, none])
  pit
}

fn verify(edit pit: Pit, on: Int, readings: List<Reading?>) {
  _ = pit.submit_survey(Survey { measured_at: day(on), readings }, day(on))
  pit.verify_survey(on)
}

fn seat(edit state: State, user: Str, role: Role) {
  state.seats.put(("north", user), Seat { role, is_current: true })
}

fn signature(name: Str) -> Signature { Signature { member_id: name, name, at: Moment.epoch() } }

fn add_submission(edit state: State, number: Int, by: Str) {
  pit = samples.new_pit()
  survey = Survey { measured_at: Moment.epoch(), readings: [] }
  figures = figures_of(pit.cells, pit.shape, pit.terms)
  submission = Submission { survey, figures, signed: signature(by) }
  state.submissions.put(("north", number), Private("north", submission))
}

// Returns whether the rules let `user` make this edit to a State that has the pit "north". Its
// people are named after their roles.
fn is_allowed(user: Str, make_edit: fn(edit State)) -> Bool {
  var before = State {}
  add_pit(edit before, "north")
  add_submission(edit before, 1, "ann")
  for each in Role.all {
    if each != :county { seat(edit before, each.name, each) }
  }

  role = if user == "county" { officer_role } else { 0 }
  var after = copy before, tx = saved_state.fake_tx(user, Moment.epoch(), role: role)
  make_edit(edit after)
  saved_state.run_rules(before, after, edit tx)
  tx.broken_rule is none
}

test "only the county adds a pit, and nobody removes one" {
  expect is_allowed("county", state => add_pit(edit state, "south"))
  expect not is_allowed("operator", state => add_pit(edit state, "south"))
  expect not is_allowed("county", state => state.pits.remove("north"))
}

test "only the county appoints and dismisses" {
  expect is_allowed("county", state => seat(edit state, "ann", :surveyor))
  expect not is_allowed("operator", state => seat(edit state, "ann", :surveyor))
}

test "a person has one role at a pit, for good" {
  expect not is_allowed("county", state => seat(edit state, "operator", :surveyor))
  expect not is_allowed("county", state => state.seats.remove(("north", "operator")))
}

test "a record is added by the right role, and never changed" {
  expect is_allowed("operator", state => add_submission(edit state, 2, "bo"))
  expect not is_allowed("surveyor", state => add_submission(edit state, 2, "bo"))
  expect not is_allowed("operator", state => add_submission(edit state, 1, "bo"))
  expect not is_allowed("operator", state => state.submissions.remove(("north", 1)))
}

test "only the surveyor adds a review" {
  review = Private("north", Review { verdict: :verified, note: "", signed: signature("bo") })
  role = each(Role.all)
  expect is_allowed(role.name, state => state.reviews.put(("north", 1), review))
    == (role == :surveyor)
}

test "only the county adds a payment" {
  payment = Private("north", Payment { amount: 1, reference: "a", signed: signature("bo") })
  role = each(Role.all)
  expect is_allowed(role.name, state => state.payments.put(("north", 1), payment))
    == (role == :county)
}

type Gain = payment | release | survey | season

test "a pit gains nothing without a signed record" {
  var pit = working_pit()
  match each(Gain.all) {
    :payment => pit.receive(1)
    :release => _ = pit.decide(none, 1, day(2))
    :survey => verify(edit pit, 3, samples.bare([98, 98, 100, 100]))
    :season => pit.inspect([:passed, none, none, none], time.date(day(2)))
  }

  expect not is_allowed(each(Role.all).name, state => put_pit(edit state, "north", pit))
}

test "only the county adds a decision, and only the ecologist an inspection" {
  var pit = working_pit()
  signed = signature("bo")
  decision = Private("north", Decision { ruling: pit.decide(none, 1, day(2)), note: "", signed })
  inspection = Private("north", Inspection { findings: [], note: "", signed })
  role = each(Role.all)
  expect is_allowed(role.name, state => state.decisions.put(("north", 1), decision))
    == (role == :county)
  expect is_allowed(role.name, state => state.inspections.put(("north", 1), inspection))
    == (role == :ecologist)
}

test "a pit keeps its plan" {
  var plan = samples.plan(), before = State {}
  put_pit(edit before, "north", samples.new_pit())
  if each(true, false) { plan.floor_m[0][0] = 80 } else { plan.terms.max_open_area_m2 = 900 }
  var after = copy before, tx = saved_state.fake_tx("county", Moment.epoch(), role: officer_role)
  put_pit(edit after, "north", Pit("North", plan.lay_out()))
  saved_state.run_rules(before, after, edit tx)
  expect tx.broken_rule?.text().contains("keeps its plan") == true
}

test "an officer who has had a seat never acts for the county at that pit" {
  var state = State {}
  seat(edit state, "ann", :operator)
  expect state.role_at("north", "ann", officer_role) == :operator
  state.seats.put(("north", "ann"), Seat { role: :operator, is_current: false })
  expect state.role_at("north", "ann", officer_role) is none
}

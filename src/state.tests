// These tests break each rule in `State.rules` on purpose. The routes never do, so nothing else
// would notice if a rule were weakened or removed.
import ./cell { Reading }
import ./deposit { Amount }
import ./pit { Outcome, Ruling }
import ./plan { Changes, FlatPlan, Plan }
import ./planting { Finding }
import ./records { Verdict }
import ./samples { day, digging_pit, surveyed_pit, verify }
import ./survey { Survey, figures_of }
import ./units { Height, Money }

fn put_pit(edit state: State, id: Str, pit: Pit) { state.pits.put(id, Private(id, pit)) }

fn add_pit(edit state: State, id: Str) { put_pit(edit state, id, samples.new_pit()) }

// It has a deposit, and its first cell is ready for planting.
fn working_pit() -> Pit {
  var pit = digging_pit()
  pit.finish_digging(1, day(1))
  verify(
    edit pit,
    2,
    [some(Reading { height: 98, topsoil: 0.3 })] + samples.bare([none, 100, none]),
  )
  pit
}

fn seat(edit state: State, user: Str, role: Role) {
  state.seats.put(("north", user), Seat { role, is_current: true })
}

fn signature(name: Str) -> Signature { Signature { member_id: name, name, at: day(2) } }

fn survey_of(heights: [Height?]) -> Survey {
  Survey { measured_at: day(3), readings: samples.bare(heights) }
}

const usual_heights: List<Height?> = [96, 96, 100, none]

// The working pit, with a survey waiting.
fn waiting_pit(heights: [Height?] = usual_heights) -> Pit {
  var pit = working_pit()
  _ = pit.submit_survey(survey_of(heights), day(3))
  pit
}

fn submit(edit state: State, number: Int, by: Str, after: Pit = waiting_pit()) {
  put_pit(edit state, "north", after)
  add_submission(edit state, number, signature(by))
}

fn add_submission(edit state: State, number: Int, signed: Signature) {
  (pit, survey) = (samples.new_pit(), survey_of(usual_heights))
  figures = figures_of(pit.cells, pit.shape, pit.terms)
  submission = Submission { survey, figures, signed }
  state.submissions.put(("north", number), Private("north", submission))
}

// The first rule that `user` breaks by making this edit on day 2, to a State that has this pit as
// "north". It's "" if there's none. The pit's people are named after their roles.
fn broken_rule(user: Str, pit: Pit, make_edit: fn(edit State)) -> Text {
  broken_rule_after(_ => {}, user, pit, make_edit)
}

// The same, for a State that has had this set-up too.
fn broken_rule_after(
  set_up: fn(edit State),
  user: Str,
  pit: Pit,
  make_edit: fn(edit State),
) -> Text {
  var before = State {}
  put_pit(edit before, "north", pit)
  add_submission(edit before, 1, signature("ann"))
  set_up(edit before)
  for each in Role.all {
    if each != :county { seat(edit before, each.name, each) }
  }

  role = if user == "county" { officer_role } else { 0 }
  var after = copy before, tx = saved_state.fake_tx(user, day(2), role: role)
  make_edit(edit after)
  saved_state.run_rules(before, after, edit tx)
  tx.broken_rule?.text() else ""
}

// Part of the name of the rule that's broken by a step with no record.
const unrecorded = "changes only by a record"

fn is_allowed(user: Str, make_edit: fn(edit State)) -> Bool {
  broken_rule(user, working_pit(), make_edit) == ""
}

test "only the county adds a pit, and nobody removes one" {
  expect is_allowed("county", state => add_pit(edit state, "south"))
  expect not is_allowed("operator", state => add_pit(edit state, "south"))
  expect not is_allowed("county", state => state.pits.remove("north"))
}

test "a pit starts with nothing but its plan" {
  var pit = samples.new_pit()
  match each(0..3) {
    0 => pit.receive(1)
    1 => _ = pit.submit_survey(survey_of(usual_heights), day(3))
    else => verify(edit pit, 1, samples.bare(usual_heights))
  }

  expect broken_rule("county", working_pit(), state => put_pit(edit state, "south", pit))
    .contains("nothing but its plan")
}

test "only the county appoints and dismisses" {
  expect is_allowed("county", state => seat(edit state, "ann", :surveyor))
  expect not is_allowed("operator", state => seat(edit state, "ann", :surveyor))
}

test "a person has one role at a pit, for good" {
  expect not is_allowed("county", state => seat(edit state, "operator", :surveyor))
  expect not is_allowed("county", state => state.seats.remove(("north", "operator")))
}

test "a record is added by the right role, and never changed" {
  expect is_allowed("operator", state => submit(edit state, 2, "operator"))
  expect not is_allowed("surveyor", state => submit(edit state, 2, "surveyor"))
  expect broken_rule("operator", working_pit(), state => submit(edit state, 1, "operator"))
    .contains("never changed")
  expect not is_allowed("operator", state => state.submissions.remove(("north", 1)))
}

test "nobody signs in another's name, or for another time" {
  signed = each(signature("surveyor"), Signature { ..signature("operator"), at: day(1) })
  expect broken_rule("operator", working_pit(), state => {
    put_pit(edit state, "north", waiting_pit())
    add_submission(edit state, 2, signed)
  }).contains("is signed by")
}

test "the survey that waits is the one that was submitted" {
  (rule, other) = ("the one that was submitted", waiting_pit([97, 96, 100, none]))
  for before in [working_pit(), waiting_pit()] {
    expect broken_rule("operator", before, state => put_pit(edit state, "north", other))
      .contains(unrecorded)
  }

  for (before, after) in [
    (working_pit(), other),
    (working_pit(), working_pit()),
    (other, waiting_pit()),
  ] {
    expect broken_rule("operator", before, state => submit(edit state, 2, "operator", after))
      .contains(rule)
  }
}

// The working pit, once this survey is verified.
fn verified_pit(heights: [Height?] = usual_heights, number: Int = 1) -> Pit {
  var pit = waiting_pit(heights)
  pit.verify_survey(number)
  pit
}

fn review(edit state: State, by: Str, after: Pit, verdict: Verdict?, number: Int = 1) {
  put_pit(edit state, "north", after)
  record = Review { verdict: verdict else return, note: "", signed: signature(by) }
  state.reviews.put(("north", number), Private("north", record))
}

test "only the surveyor adds a review" {
  role = each(Role.all)
  for (after, verdict) in [(verified_pit(), Verdict.verified), (working_pit(), Verdict.rejected)] {
    broken =
      broken_rule(role.name, waiting_pit(), state => review(edit state, role.name, after, verdict))
    expect (broken == "") == (role == :surveyor)
  }
}

fn breaks_ground_rule(before: Pit, after: Pit, verdict: Verdict?, number: Int = 1) -> Bool {
  broken_rule("surveyor", before, state => review(edit state, "surveyor", after, verdict, number))
    .contains(if verdict is none { unrecorded } else { "the verified surveys" })
}

test "a height doesn't change without a review, though the latest survey's number stays the same" {
  expect breaks_ground_rule(verified_pit(), verified_pit([96, 98, 100, none]), none)
}

test "the latest verified survey doesn't change without a review, though the ground stays the same" {
  expect breaks_ground_rule(verified_pit(), verified_pit(number: 2), none)
}

test "a verification saves just what the waiting survey found" {
  others: List<List<Height?>> = [[96, 98, 100, none], [96, 96, 100, 100], [96, 96, none, none]]
  for heights in others {
    expect breaks_ground_rule(waiting_pit(), verified_pit(heights), :verified)
  }

  expect breaks_ground_rule(waiting_pit(), verified_pit(), each(none, :rejected))
  expect breaks_ground_rule(waiting_pit(), verified_pit(number: 2), :verified)
  expect breaks_ground_rule(waiting_pit(), working_pit(), :verified)
}

test "a verification doesn't invent topsoil, or rewrite how low or high a cell has been" {
  var topsoiled = working_pit(), detoured = working_pit()
  var readings = samples.bare(usual_heights)
  readings[0] = Reading { height: 96, topsoil: 0.3 }
  _ = topsoiled.submit_survey(Survey { measured_at: day(3), readings }, day(3))
  topsoiled.verify_survey(1)
  expect breaks_ground_rule(waiting_pit(), topsoiled, :verified)

  earlier = Survey { ..survey_of([each(90, 110), none, none, none]), measured_at: day(3) - 1h }
  for survey in [earlier, survey_of(usual_heights)] {
    _ = detoured.submit_survey(survey, day(3))
    detoured.verify_survey(1)
  }

  expect breaks_ground_rule(waiting_pit(), detoured, :verified)
}

test "a verification doesn't rewrite a finished cell's level" {
  // 99 is within the heights that the cell has had, but is its highest since the finish.
  var detoured = working_pit()
  earlier = Survey { ..survey_of([99, none, none, none]), measured_at: day(3) - 1h }
  for survey in [earlier, survey_of(usual_heights)] {
    _ = detoured.submit_survey(survey, day(3))
    detoured.verify_survey(1)
  }

  expect breaks_ground_rule(waiting_pit(), detoured, :verified)
}

test "a review ends the wait of a survey that was submitted, and nothing else does" {
  expect breaks_ground_rule(waiting_pit(), working_pit(), none)
  expect breaks_ground_rule(waiting_pit(), waiting_pit(), :rejected)
  expect breaks_ground_rule(working_pit(), working_pit(), :rejected)
  expect breaks_ground_rule(waiting_pit(), working_pit(), :rejected, number: 2)
}

// The working pit, once its first cell has passed on these days.
fn planted_pit(days: [Int]) -> Pit {
  var pit = working_pit()
  for on in days { pit.inspect([:passed, none, none, none], day(on)) }
  pit
}

fn rule_broken_by_inspection(before: Pit, after: Pit, findings: List<Finding?>) -> Text {
  inspection = Inspection { findings, note: "", signed: signature("ecologist") }
  broken_rule("ecologist", before, state => {
    put_pit(edit state, "north", after)
    state.inspections.put(("north", 1), Private("north", inspection))
  })
}

test "a cell gains one season by its own pass, and loses them all by a failure" {
  (rule, bare, grown) = ("the inspections", planted_pit([]), planted_pit([2]))
  expect rule_broken_by_inspection(bare, grown, [:passed, none, none, none]) == ""
  expect rule_broken_by_inspection(bare, grown, [none, :passed, none, none]).contains(rule)
  expect rule_broken_by_inspection(grown, grown, [:failed, none, none, none]).contains(rule)
  expect rule_broken_by_inspection(bare, planted_pit([2, 400]), [:passed, none, none, none])
    .contains(rule)
}

test "a pass adds nothing on unfinished earthworks" {
  passed = Inspection { findings: [:passed, none, none, none], note: "", signed: signature("bo") }
  expect not audit.follows_inspection(verified_pit(), planted_pit([2]), passed)
}

// Adds `received` to the working pit's deposit, and a record of each of these amounts.
fn pay(edit state: State, by: Str, received: Money, recorded: [Amount]) {
  var pit = working_pit()
  if received > 0 { pit.receive(received) }
  put_pit(edit state, "north", pit)
  for at, amount in recorded {
    payment = Payment { amount, reference: "bond {at}", signed: signature(by) }
    state.payments.put(("north", at + 1), Private("north", payment))
  }
}

test "only the county adds a payment" {
  role = each(Role.all)
  expect is_allowed(role.name, state => pay(edit state, role.name, 1, [1])) == (role == :county)
}

test "a deposit grows by just its payments" {
  cases: List<(Money, List<Amount>)> = [(5, []), (0, [5]), (5.01, [5]), (4.99, [5]), (5, [5, 5])]
  for (received, recorded) in cases {
    expect broken_rule(
      "county",
      working_pit(),
      state => pay(edit state, "county", received, recorded),
    ).contains(if recorded.is_empty() { unrecorded } else { "just its payments" })
  }
}

// Takes `taken` off the working pit's deposit, and records that these payments are cancelled.
fn cancel(edit state: State, by: Str, taken: Money, numbers: [Int]) {
  var pit = working_pit()
  if taken > 0 { pit.cancel_payment(taken) }
  put_pit(edit state, "north", pit)
  for number in numbers {
    cancellation = Cancellation { reason: "bounced", signed: signature(by) }
    state.cancellations.put(("north", number), Private("north", cancellation))
  }
}

// The working pit has payments of 5, 5, 7 and 9 here, and the last is cancelled already.
fn rule_broken_with_payments(user: Str, make_edit: fn(edit State)) -> Text {
  broken_rule_after(state => {
    pay(edit state, "ann", 0, [5, 5, 7, 9])
    cancel(edit state, "ann", 0, [4])
  }, user, working_pit(), make_edit)
}

test "only the county cancels a payment" {
  role = each(Role.all)
  broken = rule_broken_with_payments(role.name, state => cancel(edit state, role.name, 7, [3]))
  expect (broken == "") == (role == :county)
}

test "a cancellation takes off just its payment, and nothing else takes any off" {
  cases: List<(Money, List<Int>)> = [
    (5, []),
    (0, [1]),
    (5.01, [1]),
    (4.99, [1]),
    (5, [3]),
    (5, [1, 2]),
    (5, [5]),
    (0, [5]),
  ]
  for (taken, numbers) in cases {
    expect rule_broken_with_payments(
      "county",
      state => cancel(edit state, "county", taken, numbers),
    ).contains(if numbers.is_empty() { unrecorded } else { "takes off just its payment" })
  }
}

test "a payment is cancelled once, and neither it nor its cancellation is removed" {
  misstep = each(0..3)
  expect rule_broken_with_payments("county", state => match misstep {
    0 => cancel(edit state, "county", 9, [4])
    1 => state.cancellations.remove(("north", 4))
    else => state.payments.remove(("north", 4))
  }).contains("never changed")
}

fn decide(edit state: State, by: Str, after: Pit, ruling: Ruling?) {
  put_pit(edit state, "north", after)
  decision = Decision { ruling: ruling else return, note: "", signed: signature(by) }
  state.decisions.put(("north", 1), Private("north", decision))
}

fn breaks_decision_rule(before: Pit, after: Pit, ruling: Ruling?) -> Bool {
  broken_rule("county", before, state => decide(edit state, "county", after, ruling))
    .contains(if ruling is none { unrecorded } else { "as decided" })
}

test "approvals and releases are as the decision states them" {
  var approved = surveyed_pit()
  ruling = approved.decide(1, 5, day(2))
  expect broken_rule(
    "county",
    surveyed_pit(),
    state => decide(edit state, "county", approved, ruling),
  ) == ""
  expect breaks_decision_rule(surveyed_pit(), approved, none)
  expect breaks_decision_rule(surveyed_pit(), surveyed_pit(), ruling)
  expect breaks_decision_rule(surveyed_pit(), approved, Ruling { ..ruling, released: 4.99 })
  expect breaks_decision_rule(surveyed_pit(), approved, Ruling {
    ..ruling,
    approved_phase: each(none, 2),
  })
}

test "a decision can't record the approval of a phase that has no cells" {
  var released = surveyed_pit()
  ruling = released.decide(none, 5, day(2))
  expect breaks_decision_rule(surveyed_pit(), released, Ruling { ..ruling, approved_phase: 3 })
}

test "finished ground isn't made diggable again, though the count of phases stays the same" {
  var finished = digging_pit(), reopened = digging_pit()
  finished.finish_digging(1, day(1))
  expect breaks_decision_rule(finished, reopened, none)
  ruling = reopened.decide(none, 5, day(2))
  expect breaks_decision_rule(finished, reopened, Ruling {
    ..ruling,
    approved_phase: each(none, 1),
  })
}

test "a decision doesn't leave too much ground open, or too little of the deposit" {
  // A heap opens a third cell, and a hole costs more than is kept.
  (release, heights): (Money, List<Height?>) =
    each((0, [100, 100, 100, 101]), (90_920, [80, 100, 100, 100]))
  var after = surveyed_pit()
  ruling = after.decide(1, release, day(1))
  expect audit.follows_ruling(surveyed_pit(), after, ruling)
  verify(edit after, 2, samples.bare(heights))
  expect not audit.follows_ruling(surveyed_pit(), after, ruling)
}

test "only the operator finishes a phase, and can't backdate that" {
  (role, on) = (each(Role.all), each(1, 2))
  var finished = digging_pit()
  finished.finish_digging(1, day(on))
  broken = broken_rule(role.name, digging_pit(), state => put_pit(edit state, "north", finished))
  expect if role == :operator and on == 2 {
    broken == ""
  } else {
    broken.contains("finishing a phase")
  }
}

type Gain = payment | release | survey | season

test "a pit gains nothing without a signed record" {
  var pit = working_pit()
  match each(Gain.all) {
    :payment => pit.receive(1)
    :release => _ = pit.decide(none, 1, day(2))
    :survey => verify(edit pit, 3, samples.bare([98, 98, 100, 100]))
    :season => pit.inspect([:passed, none, none, none], day(2))
  }

  expect not is_allowed(each(Role.all).name, state => put_pit(edit state, "north", pit))
}

test "only the county adds a decision, and only the ecologist an inspection" {
  var pit = working_pit()
  role = each(Role.all)
  ruling = pit.decide(none, 1, day(2))
  inspection = Private("north", Inspection { findings: [], note: "", signed: signature(role.name) })
  expect is_allowed(role.name, state => decide(edit state, role.name, pit, ruling))
    == (role == :county)
  expect is_allowed(role.name, state => state.inspections.put(("north", 1), inspection))
    == (role == :ecologist)
}

test "a pit keeps its plan, unless an amendment is recorded" {
  var plan = samples.plan(), before = State {}
  put_pit(edit before, "north", samples.new_pit())
  if each(true, false) { plan.floor_m[0][0] = 80 } else { plan.terms.max_open_area_m2 = 900 }
  var after = copy before, tx = saved_state.fake_tx("county", Moment.epoch(), role: officer_role)
  put_pit(edit after, "north", Pit("North", plan.lay_out()))
  saved_state.run_rules(before, after, edit tx)
  expect tx.broken_rule?.text().contains(unrecorded) == true
}

fn amended(take pit: Pit, changes: Changes, on: Int = 2) -> Pit {
  _ = pit.amend(pit.plan().amended(changes), day(on))
  pit
}

fn rule_broken_by_amendment(
  before: Pit,
  after: Pit,
  by: Str = "county",
  replaced: FlatPlan? = none,
) -> Text {
  amendment = Amendment {
    replaced: replaced else before.plan(),
    outcome: Outcome { open_area_m2: 0, remaining_cost: 0, replant_cells: [] },
    reason: "groundwater",
    signed: signature(by),
  }

  broken_rule(by, before, state => {
    put_pit(edit state, "north", after)
    state.amendments.put(("north", 1), Private("north", amendment))
  })
}

// Part of the name of the rule that's broken by a bad amendment.
const overreaches = "changes only what it may"

test "only the county amends a plan" {
  (role, after) =
    (each(Role.all), amended(working_pit(), Changes { target_m: [[96, 97, 98, 100]] }))
  expect (rule_broken_by_amendment(working_pit(), after, role.name) == "") == (role == :county)
}

test "an amendment keeps the plan that it replaces" {
  changes = each(Changes { max_open_area_m2: 300 }, Changes { floor_m: [[90, 90, 80, 90]] })
  after = amended(working_pit(), changes)
  expect rule_broken_by_amendment(working_pit(), after, replaced: after.plan())
    .contains(overreaches)
}

// A pit with the sample plan after this edit, in which a survey found these heights.
fn pit_under(heights: [Height?], change: fn(edit Plan)) -> Pit {
  var plan = samples.plan()
  change(edit plan)
  var pit = Pit("North", plan.lay_out())
  pit.receive(100_000)
  verify(edit pit, 1, samples.bare(heights))
  pit
}

test "an amendment changes no other term, no original height and no reading" {
  flat: List<Height?> = [100, 100, 100, 100]
  for after in [
    pit_under(flat, plan => plan.terms.tolerance_m = 5),
    pit_under([100, 100, 100.1, 100], plan => plan.terms.max_open_area_m2 = 300),
    pit_under(flat, plan => plan.original_m[0][0] = 100.001),
  ] {
    expect rule_broken_by_amendment(surveyed_pit(), after).contains(overreaches)
  }

  expect rule_broken_by_amendment(waiting_pit(), working_pit()).contains(overreaches)
  expect rule_broken_by_amendment(verified_pit(), verified_pit(number: 2)).contains(overreaches)
}

test "an amendment approves no phase, finishes none, and adds no payment and no season" {
  var finished = digging_pit(), paid = working_pit()
  finished.finish_digging(1, day(2))
  paid.receive(1)
  for (before, after) in [
    (surveyed_pit(), digging_pit()),
    (digging_pit(), finished),
    (working_pit(), paid),
    (working_pit(), planted_pit([2])),
  ] {
    expect rule_broken_by_amendment(before, after).contains(overreaches)
  }
}

test "an amendment doesn't change what counts as dug below the floor, now or ever" {
  var before = pit_under([89, 100, 100, 100], _ => {})
  var after = pit_under([89, 100, 100, 100], plan => plan.floor_m[0][0] = each(88, 91))
  if each(true, false) {
    verify(edit before, 2, samples.bare([100, 100, 100, 100]))
    verify(edit after, 2, samples.bare([100, 100, 100, 100]))
  }

  expect rule_broken_by_amendment(before, after).contains(overreaches)
}

test "an amendment doesn't excuse digging again, raise a level, or backdate a raised floor" {
  var excused = amended(working_pit(), Changes { target_m: [[96, none, none, none]] })
  var raised = amended(working_pit(), Changes { target_m: [[99, none, none, none]] })
  var dug = working_pit(), kept = working_pit()
  verify(edit excused, 3, samples.bare([96, none, 100, none]))
  verify(edit dug, 3, samples.bare([96, none, 100, none]))
  verify(edit raised, 3, samples.bare([98, none, 100, none]))
  verify(edit kept, 3, samples.bare([98, none, 100, none]))
  expect rule_broken_by_amendment(dug, excused).contains(overreaches)
  expect rule_broken_by_amendment(kept, raised).contains(overreaches)

  higher = Changes { floor_m: [[93, none, none, none]] }
  expect rule_broken_by_amendment(digging_pit(), amended(digging_pit(), higher)) == ""
  expect rule_broken_by_amendment(digging_pit(), amended(digging_pit(), higher, on: 1))
    .contains(overreaches)
}

test "only new rates may leave too much ground open, or too little of the deposit" {
  heights: List<Height?> = each([101, 101, 101, 100], [1_000, 100, 100, 100])
  before = pit_under(heights, _ => {})
  repriced = pit_under(heights, plan => plan.terms.rates.cut_per_m3 = 3)
  enlarged = pit_under(heights, plan => plan.terms.max_open_area_m2 = 201)
  expect rule_broken_by_amendment(before, repriced) == ""
  expect rule_broken_by_amendment(before, enlarged).contains(overreaches)
}

test "an officer who has had a seat never acts for the county at that pit" {
  var state = State {}
  seat(edit state, "ann", :operator)
  expect state.role_at("north", "ann", officer_role) == :operator
  state.seats.put(("north", "ann"), Seat { role: :operator, is_current: false })
  expect state.role_at("north", "ann", officer_role) is none
}

// These tests run the real server on a simulated network, disk and clock.
import json
import tasks
import server/access_test { Customer }
import server/request_search
import server/scenarios { anonymous, kill, start, wait }
import server/two_worlds
import ./plan { Plan }
import ./samples { cell_cost, narrow_plan, three_phase_plan }
import ./scenes {
  Site, amendment_body, dearer_fill, log_in, refusal, register, role_body, set_up_site, sign_up,
  site_at, survey_body, topsoil_everywhere,
}

with scenarios

pub fn with_server(scene: fn()) { scenarios.run(main, settings: scenes.settings, scene) }

test "only the county registers a pit" {
  with_server(() => {
    expect register(log_in("county"), "North").text_at("name") == "North"
    expect register(sign_up("ann"), "North").status() == 403
    expect register(anonymous(), "North").status() == 401
  })
}

test "a plan is kept as it was sent, and a stranger can't read it" {
  with_server(() => {
    county = log_in("county")
    path = "/pits/{register(county, "North").text_at("id")}/plan"
    kill()
    start([])
    expect json.decode<Plan>(county.get(path).body) == samples.plan()
    expect sign_up("ann").get(path).status() == 404
    expect county.get("/pits/nowhere/plan").status() == 404
  })
}

test "an impossible plan is refused, with the cell that's at fault" {
  with_server(() => {
    plan = Plan { ..samples.plan(), floor_m: [[90, 101, 90, 90]] }
    reply = register(log_in("county"), "North", plan)
    expect reply.status() == 400 and reply.text_at("error") == "bad_plan"
    expect reply.text_at("message").contains("row 0, column 1")
  })
}

test "people see the pits that they're appointed to, until they're dismissed" {
  with_server(() => {
    (north, south) = (set_up_site("north"), set_up_site("south"))
    expect north.county.get("/pits").int_at("pits.size") == 2
    expect north.surveyor.get("/pits").int_at("pits.size") == 1
    expect north.surveyor.get("{north.path}/plan").status() == 200
    expect north.surveyor.get("{south.path}/plan").status() == 404

    expect north.county.delete("{north.path}/people/north_surveyor").status() == 204
    expect north.surveyor.get("/pits").int_at("pits.size") == 0
    expect north.surveyor.get("{north.path}/plan").status() == 404
    expect north.operator.get("{north.path}/people").json_at("people.1")
      == `{"name":"north_surveyor","role":"surveyor","is_current":false}`
  })
}

test "only the county appoints, and nobody gets a second role at a pit" {
  with_server(() => {
    site = set_up_site()
    (seat, as_surveyor) = ("{site.path}/people/north_operator", role_body("surveyor"))
    expect refusal(site.operator.put(seat, as_surveyor)) == "403 wrong_role"
    expect site.county.put(seat, role_body("county")).status() == 400
    expect refusal(site.county.put("{site.path}/people/county", as_surveyor)) == "409 role_conflict"

    expect site.county.delete(seat).status() == 204
    expect refusal(site.county.put(seat, as_surveyor)) == "409 role_conflict"
    expect site.county.put(seat, role_body("operator")).status() == 204
  })
}

test "a survey is answered with its figures, and kept" {
  with_server(() => {
    site = set_up_site()
    reply = site.submit("[88.5, 100, null, 100]", "[0.1, null, null, 0.3]")
    expect reply.status() == 201 and reply.text_at("submitted.name") == "north_operator"
    expect reply.json_at("figures")
      == `{"dug_m3":1150.000,"filled_m3":0.000,`
        + `"below_floor_m3":150.000,"ever_below_floor_m3":150.000,"dug_unapproved_m3":1150.000,`
        + `"topsoil_needed_m3":20.000,"unsurveyed_m2":100,"steep_cells":[[0,0]],`
        + `"below_floor_cells":[[0,0]],"dug_unapproved_cells":[[0,0]]}`

    expect site.surveyor.get("{site.path}/surveys/1").body == reply.body
    expect site.surveyor.get("{site.path}/surveys/1/readings").json_at("heights_m")
      == "[[88.500,100.000,null,100.000]]"
    expect site.surveyor.get("{site.path}/surveys").int_at("items.size") == 1
    expect site.surveyor.get("{site.path}/surveys/2").status() == 404
    expect refusal(site.submit("[100, 100, 100, 100]")) == "409 survey_pending"
  })
}

test "a survey that doesn't fit the site, or isn't the operator's, is refused" {
  with_server(() => {
    site = set_up_site()
    for heights in ["[100]", "[null, null, null, null]", "[1, 1, 1, 5501]", "[1, 1, 1, 1.0001]"] {
      expect site.submit(heights).status() == 400
    }

    expect site.submit("[1, 1, 1, null]", "[0, 0, 0, 0.3]").text_at("field") == "topsoil_m"
    early = survey_body(Clock.now() + 1h, "[1, 1, 1, 1]")
    expect refusal(site.operator.post("{site.path}/surveys", early)) == "409 survey_in_future"
    expect refusal(site.surveyor.post("{site.path}/surveys", early)) == "403 wrong_role"
  })
}

test "a survey can't be dated before 1970" {
  with_server(() => {
    site = set_up_site()
    statuses = [
      "0000-01-01T00:00:00+23:59",
      "1969-12-31T23:59:59Z",
      "1969-12-31T23:59:59.9999999Z",
      "1970-01-01T00:59:59+01:00",
      "1970-01-01T00:00:00Z",
    ].map(date => {
      body = `{"measured_at":"` + date + `","heights_m":[[100,100,100,100]]}`
      site.operator.post("{site.path}/surveys", body).status()
    })

    expect statuses == [400, 400, 400, 400, 201]
  })
}

test "a survey counts only once the surveyor has verified it" {
  with_server(() => {
    site = set_up_site()
    for verdict in ["rejected", "verified"] {
      number = site.submit("[97, 100, 100, null]").int_at("number")
      expect site.standing().int_at("open_area_m2") == 0
      own_review =
        site.operator.post("{site.path}/surveys/{number}/review", `{"verdict":"verified"}`)
      expect refusal(own_review) == "403 wrong_role"
      expect site.review(number, verdict).status() == 201
      expect site.operator.get("{site.path}/surveys/{number}").text_at("review.verdict") == verdict
    }

    expect site.stages() == `["earthworks","untouched","untouched","untouched"]`
    standing = site.standing()
    expect standing.int_at("verified_survey.number") == 2 and standing.int_at("open_area_m2") == 100
    expect standing.json_at("remaining_cost") == "1180.00"
  })
}

test "a review is final, and an older survey can't replace a newer one" {
  with_server(() => {
    site = set_up_site()
    site.survey("[100, 100, 100, 100]")
    stale = survey_body(Clock.now() - 1h, "[100, 100, 100, 100]")
    expect refusal(site.operator.post("{site.path}/surveys", stale)) == "409 survey_out_of_order"

    expect site.submit("[100, 100, 100, 100]").status() == 201
    expect refusal(site.review(1, "rejected")) == "409 already_reviewed"
    expect site.review(3, "verified").status() == 404
    expect site.standing().json_at("has_pending_survey") == "true"
  })
}

test "a decision states which cells may be dug, and how much is released" {
  with_server(() => {
    site = set_up_site()
    site.survey("[100, 100, 100, 100]")
    expect site.standing().json_at("next_phase")
      == `{"phase":1,"open_area_m2":200,"deposit_needed":9080.00,"refusal":"deposit_short"}`
    expect refusal(site.decide(`{"approve_phase":1}`)) == "409 deposit_short"
    expect site.pay(10_000).status() == 201
    expect site.standing().json_at("next_phase.refusal") == "null"

    reply = site.decide(`{"approve_phase":1,"release":900,"note":"Dig from the west."}`)
    expect reply.status() == 201 and reply.json_at("may_dig") == "[[0,0],[0,1]]"
    expect reply.json_at("released") == "900.00" and reply.json_at("retained") == "9100.00"
    expect site.operator.get("{site.path}/decisions/1").body == reply.body
    expect site.operator.get("{site.path}/decisions").int_at("items.0.approved_phase") == 1
    expect site.stages() == `["digging","digging","untouched","untouched"]`
  })
}

test "only the county decides, and a decision has to decide something" {
  with_server(() => {
    site = site_at(:approved)
    for person in [site.operator, site.surveyor, site.ecologist] {
      expect refusal(person.post("{site.path}/decisions", `{"release":1}`)) == "403 wrong_role"
    }

    expect site.decide(`{}`).status() == 400 and site.decide(`{"release":-1}`).status() == 400
    expect refusal(site.decide(`{"release":92233720368547758.07}`)) == "409 deposit_short"
  })
}

test "releases that race can't take more than the surplus between them" {
  with_server(() => {
    site = site_at(:approved)
    replies = simulate(only: [], () => tasks.map_index(3, _ => site.decide(`{"release":5000}`)))
    expect replies.count(reply => reply.status() == 201) == 2
    expect site.standing().json_at("deposit.retained") == "10000.00"
  })
}

type Race = approval | payment | survey

test "when the same approval, payment or survey is sent three times at once, one counts" {
  race = each(Race.all)
  with_server(() => {
    site = site_at(:paid)
    wait(1m)
    survey = survey_body(Clock.now(), "[100, 100, 100, 100]")
    replies = simulate(only: [], () => tasks.map_index(3, _ => match race {
      :approval => site.decide(`{"approve_phase":1,"release":100}`)
      :payment => site.pay(100, "bond 2")
      :survey => site.operator.post("{site.path}/surveys", survey)
    }))

    expect replies.map(reply => reply.status()).sorted() == [201, 409, 409]
    expect site.standing().json_at("deposit.retained") == match race {
      :approval => "19900.00"
      :payment => "20100.00"
      :survey => "20000.00"
    }
  })
}

test "of two verdicts that race, the ground follows the one that's recorded" {
  with_server(() => {
    site = set_up_site()
    expect site.submit("[97, 100, 100, 100]").status() == 201
    verdicts = ["verified", "rejected"]
    replies = simulate(only: [], () => tasks.map_index(2, at => site.review(1, verdicts[at])))
    expect replies.map(reply => reply.status()).sorted() == [201, 409]
    is_verified = replies[0].status() == 201
    recorded = site.operator.get("{site.path}/surveys/1").text_at("review.verdict")
    expect (recorded == "verified") == is_verified
    expect site.standing().int_at("open_area_m2") == if is_verified { 100 } else { 0 }
  })
}

test "whatever fails, a review and its effect on the ground are saved together or not at all" {
  with_server(() => {
    site = set_up_site()
    expect site.submit("[97, 100, 100, 100]").status() == 201
    reply = simulate(() => site.review(1, "verified"))
    is_saved = site.operator.get("{site.path}/surveys/1").json_at("review") != "null"
    expect is_saved or reply.end is not :status(201)
    standing = site.standing()
    expect standing.int_at("open_area_m2") == if is_saved { 100 } else { 0 }
    expect standing.json_at("has_pending_survey") == "{not is_saved}"
  })
}

test "whatever fails, a release that's acknowledged is kept, and a retry doesn't repeat it" {
  with_server(() => {
    site = site_at(:approved)
    retrier = site.acting_as(site.county.with_header("idempotency-key", "k"))
    reply = simulate(() => retrier.decide(`{"release":100}`))
    if reply.end is :status(201) {
      expect site.standing().json_at("deposit.released") == "100.00"
    }

    expect retrier.decide(`{"release":100}`).int_at("number") == 2
    expect site.standing().json_at("deposit.released") == "100.00"
    expect site.county.get("{site.path}/decisions").int_at("items.size") == 2
  })
}

test "the operator finishes a phase, and it then needs a new survey" {
  with_server(() => {
    site = site_at(:approved)
    expect site.standing().json_at("phases_being_dug") == "[1]"
    expect refusal(site.surveyor.post("{site.path}/phases/1/finish", "")) == "403 wrong_role"
    expect site.finish(1).status() == 204
    expect refusal(site.finish(1)) == "409 not_being_dug"
    expect site.standing().json_at("phases_being_dug") == "[]"
    expect site.stages() == `["unsurveyed","unsurveyed","untouched","untouched"]`
  })
}

test "a finished phase may be cut down to its target's subsoil, but not dug again" {
  with_server(() => {
    site = site_at(:finished, narrow_plan())
    expect site.report("[100, 100, 100, 100]").json_at("figures.dug_unapproved_m3") == "0.000"
    expect site.decide(`{"release":1}`).json_at("remaining_cost") == "1360.00"

    dug = site.report("[90, 100, 100, 100]")
    expect dug.json_at("figures.dug_unapproved_m3") == "770.000"
    expect dug.json_at("figures.dug_unapproved_cells") == "[[0,0]]"
    expect refusal(site.decide(`{"release":1}`)) == "409 dug_unapproved"

    expect site.report("[97.6, 100, 100, 100]").json_at("figures.dug_unapproved_m3") == "0.000"
    expect site.decide(`{"release":1}`).json_at("remaining_cost") == "900.00"
  })
}

test "fill can't be taken out again bit by bit, or hidden by a restart or a gap in a survey" {
  with_server(() => {
    site = site_at(:finished, narrow_plan())
    volumes = ["90", "95", "94.9", "94.899"].map(height => {
      site.report("[{height}, 100, 100, 100]").json_at("figures.dug_unapproved_m3")
    })

    expect volumes == ["0.000", "0.000", "0.000", "10.100"]
    kill()
    start([])
    expect site.report("[null, 100, 100, 100]").json_at("figures.dug_unapproved_m3") == "10.100"
    expect refusal(site.decide(`{"release":1}`)) == "409 dug_unapproved"
  })
}

test "a decision needs a survey of every phase that isn't finished" {
  with_server(() => {
    site = site_at(:approved, narrow_plan())
    for heights in ["[null, 100, 100, 100]", "[95, 100, null, 100]"] {
      site.survey(heights)
      expect refusal(site.decide(`{"release":1}`)) == "409 survey_incomplete"
      expect site.standing().text_at("next_phase.refusal") == "survey_incomplete"
    }

    site.survey("[95, 100, 100, null]")
    expect site.decide(`{"release":1}`).status() == 201

    expect site.finish(1).status() == 204
    site.survey("[null, 100, 100, null]")
    expect site.stages() == `["unsurveyed","untouched","untouched","untouched"]`
    expect site.decide(`{"release":1}`).json_at("remaining_cost") == "4080.00"
  })
}

test "the top of a steep bank above untouched ground stays open, and holds its regrading" {
  with_server(() => {
    site = site_at(:finished, narrow_plan([110, 108, 104, 100]))
    report = site.report("[110, 100, 100, 100]", topsoil_everywhere)
    expect report.json_at("figures.steep_cells") == "[[0,0],[0,1]]"
    expect site.stages() == `["earthworks","untouched","untouched","untouched"]`
    expect site.standing().json_at("remaining_cost") == "400.00"
    expect refusal(site.inspect(`["passed", null, null, null]`)) == "409 earthworks_unfinished"
    expect refusal(site.decide(`{"release":20000}`)) == "409 deposit_short"
    expect site.decide(`{"release":19600}`).status() == 201
  })
}

test "a later phase is untouched again once a heap is cleared, or a shallow dip isn't confirmed" {
  height = each("103", "99.6")
  with_server(() => {
    site = site_at(:finished, narrow_plan())
    site.survey("[98, 100, {height}, 100]", topsoil_everywhere)
    expect site.standing().int_at("open_area_m2") == 200

    site.survey("[98, 100, 100, 100]", topsoil_everywhere)
    expect site.stages() == `["aftercare","untouched","untouched","untouched"]`
    standing = site.standing()
    expect standing.int_at("open_area_m2") == 100 and standing.json_at("remaining_cost") == "300.00"
    expect site.inspect(`["passed", null, null, null]`).status() == 201
    expect site.decide(`{"approve_phase":2}`).json_at("remaining_cost") == "4540.00"
  })
}

test "a later phase that was seen dug through its topsoil stays open, though it's put back" {
  with_server(() => {
    site = site_at(:finished, narrow_plan())
    site.survey("[98, 100, 99.599, 100]", topsoil_everywhere)
    site.survey("[98, 100, 100, 100]", topsoil_everywhere)
    expect site.stages() == `["aftercare","untouched","earthworks","untouched"]`
    expect site.inspect(`["passed", null, null, null]`).status() == 201
    expect refusal(site.decide(`{"approve_phase":2}`)) == "409 too_much_open_ground"
  })
}

test "ground in no phase has to be planted again once a heap on it is cleared" {
  with_server(() => {
    site = site_at(:finished, narrow_plan())
    site.survey("[98, 100, 100, 100.2]", topsoil_everywhere)
    site.survey("[98, 100, 100, 100]", topsoil_everywhere)
    expect site.stages() == `["aftercare","untouched","untouched","aftercare"]`
  })
}

test "a clock that's set back can't make an earlier survey count for a finished phase" {
  with_server(() => {
    var site = site_at(:approved)
    site.shift_clock(-1h)
    expect refusal(site.finish(1)) == "409 clock_behind"
    site.shift_clock(1h)
    expect site.standing().json_at("remaining_cost") == "9080.00"
    expect site.finish(1).status() == 204
  })
}

test "a clock that's set back can't date a pass before the earthworks were surveyed" {
  with_server(() => {
    var site = site_at(:finished)
    site.survey("[98, 98, 100, 100]", "[0.3, 0.3, null, null]")
    site.shift_clock(-24h * 365)
    expect refusal(site.inspect(`["passed", "passed", null, null]`)) == "409 clock_behind"
    site.shift_clock(24h * 365)
    expect site.inspect(`["passed", "passed", null, null]`).status() == 201
    expect site.stages() == `["aftercare","aftercare","untouched","untouched"]`
  })
}

test "a clock that's set back to before a survey can't make it recent again" {
  with_server(() => {
    var site = site_at(:approved)
    site.wait_a_year()
    site.shift_clock(-24h * 366)
    expect refusal(site.decide(`{"release":1}`)) == "409 clock_behind"
  })
}

test "only the ecologist inspects, and an inspection is kept" {
  with_server(() => {
    site = set_up_site()
    body = `{"planting":[["failed",null,null,null]]}`
    expect refusal(site.operator.post("{site.path}/inspections", body)) == "403 wrong_role"
    expect site.inspect("[null, null, null, null]").status() == 400
    expect site.inspect(`["failed"]`).status() == 400
    expect refusal(site.inspect(`["passed", null, null, null]`)) == "409 earthworks_unfinished"
    expect site.inspect(`["failed", null, null, null]`).int_at("failed") == 1
    expect site.operator.get("{site.path}/inspections").int_at("items.size") == 1
    expect site.operator.get("{site.path}/inspections/1").json_at("planting")
      == `[["failed",null,null,null]]`
  })
}

const shaped = "[98, 100, 100, 100]"
const first_topsoiled = "[0.3, null, null, null]"
const first_passed = `["passed", null, null, null]`

fn Site.first_cell(self) -> (Text, Int) {
  map = @county.get("{@path}/map")
  (map.text_at("stages.0.0"), map.int_at("planting_seasons.0.0"))
}

test "a survey has to give the topsoil of ground that's in aftercare or restored" {
  with_server(() => {
    site = site_at(:finished, three_phase_plan())
    site.survey(shaped, first_topsoiled)
    expect site.first_cell() == ("aftercare", 0)
    expect refusal(site.submit(shaped)) == "409 topsoil_missing"

    expect site.inspect(first_passed).status() == 201
    expect refusal(site.submit(shaped)) == "409 topsoil_missing"
    expect refusal(site.submit(shaped, "[null, 0.3, null, null]")) == "409 topsoil_missing"
    expect site.report(shaped, first_topsoiled).int_at("number") == 3
    expect site.first_cell() == ("restored", 1)
  })
}

test "missing topsoil is the last of a survey's refusals" {
  with_server(() => {
    site = site_at(:finished, three_phase_plan())
    site.plant_first_cell()
    expect site.submit("[98, null, 100, 100]", "[null, 0.3, null, null]").status() == 400
    for (offset, code) in [(24h, "survey_in_future"), (-1h, "survey_out_of_order")] {
      body = survey_body(Clock.now() + offset, shaped)
      expect refusal(site.operator.post("{site.path}/surveys", body)) == "409 {code}"
    }

    expect site.submit(shaped, first_topsoiled).status() == 201
    expect refusal(site.submit(shaped)) == "409 survey_pending"
  })
}

test "a cell with seasons may be left out, and loses them to a topsoil that's measured as 0" {
  with_server(() => {
    site = site_at(:finished, three_phase_plan())
    site.plant_first_cell()
    site.survey("[null, 100, 100, 100]")
    expect site.first_cell() == ("unsurveyed", 1)
    expect refusal(site.submit(shaped)) == "409 topsoil_missing"

    site.survey(shaped, "[0, null, null, null]")
    expect site.first_cell() == ("earthworks", 0)
    expect site.standing().json_at("remaining_cost") == "960.00"
    expect site.submit(shaped).status() == 201
  })
}

test "a plan that asks for no topsoil needs none measured" {
  with_server(() => {
    site = site_at(:finished, three_phase_plan(topsoil_m: 0))
    site.survey(shaped)
    expect site.inspect(first_passed).status() == 201
    site.survey(shaped)
    expect site.first_cell() == ("restored", 1)
  })
}

test "a pit opens new ground as it restores the old, and ends with its whole deposit back" {
  with_server(() => {
    var site = site_at(:approved)
    site.survey("[90, 90, 100, 100]")
    expect site.finish(1).status() == 204
    site.survey("[98, 98, 100, 100]", "[0.3, 0.3, null, null]")
    expect site.inspect(`["passed", "passed", null, null]`).status() == 201
    expect refusal(site.decide(`{"approve_phase":2}`)) == "409 too_much_open_ground"

    site.wait_a_year()
    expect site.inspect(`["passed", "passed", null, null]`).status() == 201
    expect refusal(site.decide(`{"approve_phase":2}`)) == "409 survey_needed"
    site.survey("[null, null, 100, 100]")
    expect refusal(site.decide(`{"approve_phase":2}`)) == "409 too_much_open_ground"
    site.survey("[98, 98, 100, 100]", "[0.3, 0.3, null, null]")
    expect site.decide(`{"approve_phase":2,"release":15460}`).json_at("may_dig") == "[[0,2]]"

    // Digging beside the restored ground leaves it restored, and the deposit enough.
    site.survey("[98, 98, 90, 100]", "[0.3, 0.3, null, null]")
    expect site.stages() == `["restored","restored","digging","untouched"]`
    expect site.standing().json_at("deposit.shortfall") == "0.00"

    expect site.finish(2).status() == 204
    site.survey("[98, 98, 98, 100]", "[0.3, 0.3, 0.3, null]")
    expect site.inspect(`[null, null, "passed", null]`).status() == 201
    expect refusal(site.decide(`{"release":4540}`)) == "409 deposit_short"

    site.wait_a_year()
    expect site.inspect(`[null, null, "passed", null]`).status() == 201
    site.survey("[98, 98, 98, 100]", "[0.3, 0.3, 0.3, null]")
    expect site.decide(`{"release":4540}`).json_at("retained") == "0.00"
    expect site.standing().json_at("next_phase") == "null"
  })
}

test "rows and columns keep their places, from the plan to the ruling and the map" {
  with_server(() => {
    plan = Plan {
      terms: samples.terms(),
      original_m: [[100, 101, 102], [99, 100, 101]],
      floor_m: [[90, 91, 92], [89, 90, 91]],
      target_m: [[100, 101, 98], [97, 98, 101]],
      phases: [[0, 0, 1], [1, 2, 0]],
    }

    site = set_up_site("north", plan)
    expect json.decode<Plan>(site.operator.get("{site.path}/plan").body) == plan
    site.survey("[100, 101, 102], [99, 100, 101]")
    expect site.pay(20_000).status() == 201
    expect site.decide(`{"approve_phase":1}`).json_at("may_dig") == "[[0,2],[1,0]]"
    expect site.finish(1).status() == 204

    reply = site.submit("[100, null, 91], [97, 100, 101]", "[null, null, 0.1], [0.3, null, null]")
    expect reply.json_at("figures.below_floor_cells") == "[[0,2]]"
    expect site.review(2, "verified").status() == 201
    expect site.inspect(`[null, null, "failed"], ["passed", null, null]`).status() == 201
    expect site.operator.get("{site.path}/map").body
      == `{"stages":[["untouched","untouched","earthworks"],["aftercare","untouched","untouched"]],`
        + `"planting_seasons":[[0,0,0],[1,0,0]]}`
    expect site.operator.get("{site.path}/surveys/2/readings").json_at("topsoil_m")
      == "[[0.000,null,0.100],[0.300,0.000,0.000]]"
  })
}

test "an outsider gets 404 from every route about amendments, whatever they send" {
  with_server(() => {
    site = site_at(:approved, narrow_plan(), [cell_cost])
    ann = sign_up("ann")
    expect site.amend(dearer_fill).status() == 201
    for page in ["amendments", "amendments/1", "plans/0", "plans/1"] {
      expect ann.get("{site.path}/{page}").status() == 404
    }

    for page in ["amendments", "amendments/preview"] {
      for body in [amendment_body(`"max_open_area_m2":200`), amendment_body(dearer_fill), "[]"] {
        expect ann.post("{site.path}/{page}", body).status() == 404
      }
    }
  })
}

const every_change = dearer_fill
  + `,"max_open_area_m2":300,"floor_m":[[null,null,89,null]],"target_m":[[null,97,null,null]],`
  + `"phases":[[null,null,null,3]]`

// A customer is one pit's people. The set-up uses every route, so that the next two tests have a
// working request for each.
fn set_up_customer(name: Str) -> Customer {
  site = set_up_site(name)
  site.advance_to(:finished)
  site.survey("[98, 98, 100, 100]", "[0.3, 0.3, null, null]")
  expect site.inspect(`["passed", "failed", null, null]`).status() == 201
  expect site.decide(`{"release":100}`).status() == 201
  expect site.pay(50, "bond 2").status() == 201 and site.cancel(2, name).status() == 201
  amendment = `{"reason":"` + name + `",` + every_change + "}"
  expect site.operator.post("{site.path}/amendments/preview", amendment).status() == 200
  expect site.county.post("{site.path}/amendments", amendment).status() == 201

  _ = sign_up("{name}_clerk")
  expect site.county.put("/officers/{name}_clerk", "").status() == 204
  expect site.county.delete("/officers/{name}_clerk").status() == 204

  password = "{name}_spare password"
  passwords = json.object().put("old_password", password).put("new_password", password).finish()
  expect sign_up("{name}_spare").put("/password", passwords).status() == 200
  (spare, spare_seat) = (log_in("{name}_spare"), "{site.path}/people/{name}_spare")
  expect site.county.put(spare_seat, role_body("operator")).status() == 204
  Customer {
    people: [site.operator, site.surveyor, site.ecologist],
    staff: [site.county],
    staff_only: [
      "POST /pits",
      "GET /officers",
      "/officers/*",
      "/pits/:pit_id/people/:name",
      "POST /pits/:pit_id/payments",
      "POST /pits/:pit_id/payments/:number/cancel",
      "POST /pits/:pit_id/decisions",
      "POST /pits/:pit_id/amendments",
    ],
    leavers: [(spare, site.county.new_request("DELETE", spare_seat, ""))],
  }
}

test "each route keeps pits apart" {
  set_time_limit(5m)
  access_test.run(with_server, set_up_customer)
}

// The test above knows a leak by a name, and these replies have only numbers and stages.
test "another pit's operator can't see a plan or a map" {
  with_server(() => {
    (north, south) = (set_up_site("north"), set_up_site("south"))
    for page in ["plan", "plans/0", "map"] {
      expect north.operator.get("{north.path}/{page}").status() == 200
      expect south.operator.get("{north.path}/{page}").status() == 404
    }
  })
}

test "no sequence of requests breaks a rule or causes a panic" (seed: request_search.Seed) {
  set_time_limit(5m)
  request_search.run(with_server, seed, set_up_customer)
}

// These two play a scene with a secret and without it, and then call every route as each outsider.
// Any difference in a reply is a leak, even in a count, an id or a refusal.
test "an outsider can't tell that a pit exists" {
  set_time_limit(5m)
  two_worlds.run(with_server, worlds => {
    (north, ann) = (set_up_site("north"), sign_up("ann"))
    north.advance_to(:approved)
    outsiders = [north.operator, north.surveyor, north.ecologist, ann, anonymous()]
    south = worlds.secretly(north.county, outsiders, () => register(north.county, "south"))
    hidden = Site { ..north, path: "/pits/{south.text_at("id")}" }
    for outsider in outsiders {
      _ = hidden.acting_as(outsider).inspect(`["failed", null, null, null]`)
    }

    // A later pit's id mustn't count the hidden one.
    east = "/pits/{register(north.county, "east").text_at("id")}"
    expect north.county.put("{east}/people/ann", role_body("operator")).status() == 204
  })
}

test "an outsider can't tell what happens at a pit, even if they once worked there" {
  set_time_limit(5m)
  two_worlds.run(with_server, worlds => {
    (north, south, ann) = (set_up_site("north"), set_up_site("south"), sign_up("ann"))
    expect south.county.put("{south.path}/people/ann", role_body("surveyor")).status() == 204
    expect south.county.delete("{south.path}/people/ann").status() == 204
    _ = sign_up("bo")
    outsiders = [north.operator, north.surveyor, north.ecologist, ann, anonymous()]
    _ = worlds.secretly(south.operator, outsiders, () => {
      south.advance_to(:approved)
      expect south.amend(dearer_fill).status() == 201
      expect south.cancel(1).status() == 201
      expect south.inspect(`["failed", null, null, null]`).status() == 201
      expect south.county.put("{south.path}/people/bo", role_body("operator")).status() == 204
      south.submit("[90, 90, 100, 100]")
    })

    // Nor may the numbers of another pit's records count the hidden ones.
    north.advance_to(:approved)
    expect north.amend(dearer_fill).status() == 201
  })
}

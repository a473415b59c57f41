// Amending a plan, and previewing an amendment.
import json
import tasks
import server/scenarios { kill, start }
import ../main { with_server }
import ../plan { Plan }
import ../samples { cell_cost, narrow_plan }
import ../scenes { dearer_fill, refusal, set_up_site, site_at, topsoil_everywhere }

with scenarios

fn first_target(height: Str) -> Text { `"target_m":[[` + height + ",null,null,null]]" }

test "an amendment needs a reason, and can change nothing but the five things" {
  with_server(() => {
    site = site_at(:approved, narrow_plan(), [cell_cost])
    for changes in [
      `"max_open_area_m2":200,"tolerance_m":1`,
      `"max_open_area_m2":200,"original_m":[[99,null,null,null]]`,
      `"max_open_area_m2":0`,
      `"rates":{"fill_per_m3":5}`,
      `"rates":null,"phases":null`,
      `"floor_m":[[90,90,-501,90]]`,
      `"target_m":[[97]]`,
    ] {
      expect site.amend(changes).status() == 400 and site.preview(changes).status() == 400
    }

    path = "{site.path}/amendments"
    expect site.county.post(path, `{"max_open_area_m2":200}`).status() == 400
    statuses = [0, 2_001, 2_000].map(size => {
      body = json.object().put("reason", "ä".repeat(size)).put("max_open_area_m2", 200).finish()
      site.county.post(path, body).status()
    })

    expect statuses == [400, 400, 201]
  })
}

test "new rates are taken while a survey waits, and may leave a shortfall" {
  with_server(() => {
    site = site_at(:approved, narrow_plan(), [cell_cost])
    expect site.submit("[100, 100, 100, 100]").status() == 201
    expect refusal(site.amend(dearer_fill + `,"max_open_area_m2":200`)) == "409 survey_pending"
    reply = site.amend(dearer_fill)
    expect reply.status() == 201 and reply.int_at("number") == 1
    expect reply.text_at("reason") == "groundwater" and reply.text_at("signed.name") == "county"
    expect reply.int_at("open_area_m2") == 100 and reply.json_at("remaining_cost") == "5310.00"
    expect site.standing().json_at("deposit.shortfall") == "770.00"
    expect site.amend(dearer_fill).status() == 400

    kill()
    start([])
    for (page, rate) in [("plan", "5.00"), ("plans/1", "5.00"), ("plans/0", "4.00")] {
      expect site.operator.get("{site.path}/{page}").json_at("terms.rates.fill_per_m3") == rate
    }

    expect site.operator.get("{site.path}/plans/2").status() == 404
    expect site.operator.get("{site.path}/decisions/1").json_at("remaining_cost") == "4540.00"
    expect site.operator.get("{site.path}/amendments/1").body == reply.body
    expect site.operator.get("{site.path}/amendments/2").status() == 404
    listed = site.operator.get("{site.path}/amendments")
    expect listed.int_at("items.size") == 1 and listed.json_at("next") == "null"
    expect listed.json_at("items.0") == reply.body.replace(`,"replant_cells":[]`, "")
  })
}

test "the operator previews a deeper floor, and the county allows it once that's paid for" {
  with_server(() => {
    site = site_at(:approved, narrow_plan(), [cell_cost])
    deeper = `"floor_m":[[88,null,null,null]]`
    preview = site.preview(deeper)
    expect preview.status() == 200
    expect preview.body
      == `{"open_area_m2":100,"remaining_cost":5340.00,"replant_cells":[],"refusal":"deposit_short"}`
    for person in [site.operator, site.surveyor, site.ecologist] {
      expect refusal(site.acting_as(person).amend(deeper)) == "403 wrong_role"
    }

    expect refusal(site.amend(deeper)) == "409 deposit_short"
    expect site.pay(800, "bond 2").status() == 201
    before = site.standing().body
    for person in [site.county, site.operator, site.surveyor, site.ecologist] {
      expect site.acting_as(person).preview(deeper).json_at("refusal") == "null"
    }

    expect site.standing().body == before
    expect site.amend(deeper).int_at("number") == 1
    report = site.report("[88, 100, 100, 100]")
    expect report.json_at("figures.below_floor_m3") == "0.000"
    expect report.json_at("figures.ever_below_floor_m3") == "0.000"
  })
}

test "no floor is lowered to excuse digging below it, even once the hole is filled" {
  with_server(() => {
    site = site_at(:approved, narrow_plan(), [cell_cost])
    deeper = `"floor_m":[[88,null,null,null]]`
    for height in [89, 95] {
      report = site.report("[{height}, 100, 100, 100]")
      expect report.json_at("figures.ever_below_floor_m3") == "100.000"
      expect refusal(site.amend(deeper)) == "409 floor_fixed"
      expect refusal(site.preview(deeper)) == "409 floor_fixed"
    }
  })
}

test "a raised floor frees no deposit until that cell is surveyed again, even if it's finished" {
  with_server(() => {
    site = site_at(:approved, narrow_plan(), [cell_cost])
    site.survey("[93, 100, 100, 100]")
    expect refusal(site.amend(`"floor_m":[[93.001,null,null,null]]`)) == "409 floor_fixed"
    expect site.amend(`"floor_m":[[93,null,null,null]]`).json_at("remaining_cost") == "2880.00"
    expect refusal(site.decide(`{"release":1}`)) == "409 survey_needed"

    kill()
    start([])
    expect site.finish(1).status() == 204
    site.survey("[null, 100, 100, 100]")
    expect refusal(site.decide(`{"release":1}`)) == "409 survey_needed"
    expect site.standing().text_at("next_phase.refusal") == "survey_needed"
    site.survey("[93, 100, 100, 100]")
    expect site.decide(`{"release":1660}`).status() == 201
    expect refusal(site.amend(`"floor_m":[[92,null,null,null]]`)) == "409 floor_fixed"
  })
}

test "cells move between later phases and phase 0, but not into or out of an approved one" {
  with_server(() => {
    site = site_at(:approved, narrow_plan(), [cell_cost])
    larger = `"max_open_area_m2":200,`
    for phases in [`"phases":[[null,1,2,null]]`, `"phases":[[2,1,null,null]]`] {
      expect refusal(site.amend(larger + phases)) == "409 phase_approved"
      expect refusal(site.preview(larger + phases)) == "409 phase_approved"
    }

    expect refusal(site.amend(`"phases":[[null,null,0,null]]`)) == "400 bad_plan"
    reply = site.amend(larger + `"phases":[[null,3,4,2]],"target_m":[[null,null,null,98]]`)
    expect reply.int_at("open_area_m2") == 100 and reply.json_at("remaining_cost") == "4540.00"
    expect site.pay(4_540, "bond 2").status() == 201
    expect site.decide(`{"approve_phase":2}`).json_at("may_dig") == "[[0,0],[0,3]]"
    expect refusal(site.amend(`"max_open_area_m2":199`)) == "409 too_much_open_ground"
  })
}

test "ground that blocks a phase can be given up and planted, once it's put back" {
  with_server(() => {
    site = site_at(:approved, narrow_plan(), [cell_cost])
    given_up = `"phases":[[null,null,0,null]],"target_m":[[null,null,100,null]]`
    expect site.finish(1).status() == 204
    site.survey("[98, 100, 99, 100]", topsoil_everywhere)
    expect refusal(site.amend(given_up)) == "409 dug_unapproved"
    expect site.preview(given_up).text_at("refusal") == "dug_unapproved"

    site.survey("[98, 100, 100, 100]", topsoil_everywhere)
    expect site.inspect(`["passed", null, null, null]`).status() == 201
    expect refusal(site.decide(`{"approve_phase":2}`)) == "409 too_much_open_ground"
    expect site.amend(given_up).json_at("remaining_cost") == "300.00"
    expect site.stages() == `["restored","untouched","aftercare","untouched"]`
    expect site.inspect(`[null, null, "passed", null]`).status() == 201
    expect site.decide(`{"approve_phase":2}`).status() == 201
  })
}

test "a new target costs a cell its seasons unless it's at it, and never raises its level" {
  with_server(() => {
    site = site_at(:finished, narrow_plan(), [cell_cost])
    site.survey("[100, 100, 100, 100]")
    site.plant_first_cell()
    expect site.amend(first_target("98.1")).json_at("replant_cells") == "[]"
    expect site.stages() == `["restored","untouched","untouched","untouched"]`

    expect site.preview(first_target("99")).json_at("replant_cells") == "[[0,0]]"
    raised = site.amend(first_target("99"))
    expect raised.json_at("replant_cells") == "[[0,0]]"
    expect raised.json_at("remaining_cost") == "700.00"
    expect site.stages() == `["earthworks","untouched","untouched","untouched"]`
    expect site.decide(`{"release":1}`).status() == 201

    expect site.amend(first_target("98")).json_at("remaining_cost") == "300.00"
    expect site.stages() == `["aftercare","untouched","untouched","untouched"]`
    expect site.operator.get("{site.path}/map").int_at("planting_seasons.0.0") == 0
    expect site.operator.get("{site.path}/amendments/2").body == raised.body
  })
}

test "a finished cell may be cut down to a lower target's subsoil, and no further" {
  with_server(() => {
    site = site_at(:finished, narrow_plan(), [cell_cost])
    site.survey("[100, 100, 100, 100]")
    site.plant_first_cell()
    expect site.amend(first_target("96")).json_at("remaining_cost") == "700.00"
    expect site.report("[95.6, 100, 100, 100]").json_at("figures.dug_unapproved_m3") == "0.000"
    expect site.report("[95.599, 100, 100, 100]").json_at("figures.dug_unapproved_m3") == "10.100"
  })
}

test "every earlier plan reads back as it did while it was in force" {
  with_server(() => {
    site = set_up_site("north", Plan {
      terms: samples.terms(),
      original_m: [[100, 101, 102], [99, 100, 101]],
      floor_m: [[90, 91, 92], [89, 90, 91]],
      target_m: [[100, 101, 98], [97, 98, 101]],
      phases: [[0, 0, 1], [1, 2, 0]],
    })

    site.survey("[100, 101, 102], [99, 100, 101]")
    var plans: List<Text> = [site.operator.get("{site.path}/plan").body]
    expect site.operator.get("{site.path}/plans/0").body == plans[0]
    for changes in [
      `"floor_m":[[null,null,93],[null,null,null]],"max_open_area_m2":300`,
      dearer_fill,
      `"target_m":[[null,null,null],[96,null,null]],"phases":[[null,3,null],[null,null,null]]`,
    ] {
      expect site.amend(changes).status() == 201
      plans.push(site.operator.get("{site.path}/plan").body)
    }

    latest = json.decode<Plan>(plans[3])
    expect latest.floor_m == [[90, 91, 93], [89, 90, 91]]
      and latest.phases == [[0, 3, 1], [1, 2, 0]]
    expect latest.target_m == [[100, 101, 98], [96, 98, 101]]
    for number, plan in plans {
      expect site.operator.get("{site.path}/plans/{number}").body == plan
    }

    for number in [4, -1, Int.max_value(), Int.min_value()] {
      expect site.operator.get("{site.path}/plans/{number}").status() == 404
    }
  })
}

test "amendments that race each build on the last, and the same one counts once" {
  with_server(() => {
    site = site_at(:approved, narrow_plan(), [cell_cost])
    changes: List<Text> = [dearer_fill, dearer_fill, `"floor_m":[[null,80,null,null]]`]
    expect site.pay(770, "bond 2").status() == 201
    replies = simulate(only: [], () => tasks.map(changes, sent => site.amend(sent)))
    expect replies.map(reply => reply.status()).sorted() == [201, 201, 400]
    versions = [0, 1, 2].map(number => {
      plan = json.decode<Plan>(site.operator.get("{site.path}/plans/{number}").body)
      (plan.terms.rates.fill_per_m3 == 5, plan.floor_m[0][1] == 80)
    })

    is_floor_first = replies[2].int_at("number") == 1
    expect versions == [(false, false), (not is_floor_first, is_floor_first), (true, true)]
  })
}

test "an amendment and a release that race can't both use the same surplus" {
  with_server(() => {
    site = site_at(:approved, narrow_plan(), [cell_cost])
    expect site.pay(800, "bond 2").status() == 201
    replies = simulate(only: [], () => tasks.map_index(2, racer => match racer {
      0 => site.amend(`"floor_m":[[88,null,null,null]]`)
      else => site.decide(`{"release":800}`)
    }))

    expect replies.map(reply => reply.status()).sorted() == [201, 409]
    expect site.standing().json_at("deposit.shortfall") == "0.00"
  })
}

test "whatever fails, an amendment and its plan are saved together or not at all" {
  with_server(() => {
    site = site_at(:approved, narrow_plan(), [cell_cost])
    reply = simulate(() => site.amend(dearer_fill))
    is_saved = site.operator.get("{site.path}/amendments").int_at("items.size") == 1
    expect is_saved or reply.end is not :status(201)
    expect site.standing().json_at("remaining_cost") == if is_saved { "5310.00" } else { "4540.00" }
    expect json.decode<Plan>(site.operator.get("{site.path}/plans/0").body) == narrow_plan()
  })
}

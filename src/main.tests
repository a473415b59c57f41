// These tests run the real server on a simulated network, disk and clock.
import json
import server/access_test { Customer }
import server/request_search
import server/scenarios { anonymous, kill, start }
import server/two_worlds
import ./plan { Plan }
import ./samples { cell_cost, narrow_plan }
import ./scenes {
  Site, amendment_body, dearer_fill, log_in, refusal, register, role_body, set_up_site, sign_up,
  site_at, topsoil_everywhere,
}

with scenarios

pub fn with_server(scene: fn()) { scenarios.run(main, settings: scenes.settings, scene) }

test "only the county registers a pit" {
  with_server(() => {
    expect register(log_in("county"), "North").text_at("name") == "North"
    expect register(sign_up("ann"), "North").status() == 403
    expect register(anonymous(), "North").status() == 401
  })
}

test "a plan is kept as it was sent, and a stranger can't read it" {
  with_server(() => {
    county = log_in("county")
    path = "/pits/{register(county, "North").text_at("id")}/plan"
    kill()
    start([])
    expect json.decode<Plan>(county.get(path).body) == samples.plan()
    expect sign_up("ann").get(path).status() == 404
    expect county.get("/pits/nowhere/plan").status() == 404
  })
}

test "an impossible plan is refused, with the cell that's at fault" {
  with_server(() => {
    plan = Plan { ..samples.plan(), floor_m: [[90, 101, 90, 90]] }
    reply = register(log_in("county"), "North", plan)
    expect reply.status() == 400 and reply.text_at("error") == "bad_plan"
    expect reply.text_at("message").contains("row 0, column 1")
  })
}

test "people see the pits that they're appointed to, until they're dismissed" {
  with_server(() => {
    (north, south) = (set_up_site("north"), set_up_site("south"))
    expect north.county.get("/pits").int_at("pits.size") == 2
    expect north.surveyor.get("/pits").int_at("pits.size") == 1
    expect north.surveyor.get("{north.path}/plan").status() == 200
    expect north.surveyor.get("{south.path}/plan").status() == 404

    expect north.county.delete("{north.path}/people/north_surveyor").status() == 204
    expect north.surveyor.get("/pits").int_at("pits.size") == 0
    expect north.surveyor.get("{north.path}/plan").status() == 404
    expect north.operator.get("{north.path}/people").json_at("people.1")
      == `{"name":"north_surveyor","role":"surveyor","is_current":false}`
  })
}

test "only the county appoints, and nobody gets a second role at a pit" {
  with_server(() => {
    site = set_up_site()
    (seat, as_surveyor) = ("{site.path}/people/north_operator", role_body("surveyor"))
    expect refusal(site.operator.put(seat, as_surveyor)) == "403 wrong_role"
    expect site.county.put(seat, role_body("county")).status() == 400
    expect refusal(site.county.put("{site.path}/people/county", as_surveyor)) == "409 role_conflict"

    expect site.county.delete(seat).status() == 204
    expect refusal(site.county.put(seat, as_surveyor)) == "409 role_conflict"
    expect site.county.put(seat, role_body("operator")).status() == 204
  })
}

test "the operator finishes a phase, and it then needs a new survey" {
  with_server(() => {
    site = site_at(:approved)
    expect site.standing().json_at("phases_being_dug") == "[1]"
    expect refusal(site.surveyor.post("{site.path}/phases/1/finish", "")) == "403 wrong_role"
    expect site.finish(1).status() == 204
    expect refusal(site.finish(1)) == "409 not_being_dug"
    expect site.standing().json_at("phases_being_dug") == "[]"
    expect site.stages() == `["unsurveyed","unsurveyed","untouched","untouched"]`
  })
}

test "a finished phase may be cut down to its target's subsoil, but not dug again" {
  with_server(() => {
    site = site_at(:finished, narrow_plan())
    expect site.report("[100, 100, 100, 100]").json_at("figures.dug_unapproved_m3") == "0.000"
    expect site.decide(`{"release":1}`).json_at("remaining_cost") == "1360.00"

    dug = site.report("[90, 100, 100, 100]")
    expect dug.json_at("figures.dug_unapproved_m3") == "770.000"
    expect dug.json_at("figures.dug_unapproved_cells") == "[[0,0]]"
    expect refusal(site.decide(`{"release":1}`)) == "409 dug_unapproved"

    expect site.report("[97.6, 100, 100, 100]").json_at("figures.dug_unapproved_m3") == "0.000"
    expect site.decide(`{"release":1}`).json_at("remaining_cost") == "900.00"
  })
}

test "fill can't be taken out again bit by bit, or hidden by a restart or a gap in a survey" {
  with_server(() => {
    site = site_at(:finished, narrow_plan())
    volumes = ["90", "95", "94.9", "94.899"].map(height => {
      site.report("[{height}, 100, 100, 100]").json_at("figures.dug_unapproved_m3")
    })

    expect volumes == ["0.000", "0.000", "0.000", "10.100"]
    kill()
    start([])
    expect site.report("[null, 100, 100, 100]").json_at("figures.dug_unapproved_m3") == "10.100"
    expect refusal(site.decide(`{"release":1}`)) == "409 dug_unapproved"
  })
}

test "the top of a steep bank above untouched ground stays open, and holds its regrading" {
  with_server(() => {
    site = site_at(:finished, narrow_plan([110, 108, 104, 100]))
    report = site.report("[110, 100, 100, 100]", topsoil_everywhere)
    expect report.json_at("figures.steep_cells") == "[[0,0],[0,1]]"
    expect site.stages() == `["earthworks","untouched","untouched","untouched"]`
    expect site.standing().json_at("remaining_cost") == "400.00"
    expect refusal(site.inspect(`["passed", null, null, null]`)) == "409 earthworks_unfinished"
    expect refusal(site.decide(`{"release":20000}`)) == "409 deposit_short"
    expect site.decide(`{"release":19600}`).status() == 201
  })
}

test "a later phase is untouched again once a heap is cleared, or a shallow dip isn't confirmed" {
  height = each("103", "99.6")
  with_server(() => {
    site = site_at(:finished, narrow_plan())
    site.survey("[98, 100, {height}, 100]", topsoil_everywhere)
    expect site.standing().int_at("open_area_m2") == 200

    site.survey("[98, 100, 100, 100]", topsoil_everywhere)
    expect site.stages() == `["aftercare","untouched","untouched","untouched"]`
    standing = site.standing()
    expect standing.int_at("open_area_m2") == 100 and standing.json_at("remaining_cost") == "300.00"
    expect site.inspect(`["passed", null, null, null]`).status() == 201
    expect site.decide(`{"approve_phase":2}`).json_at("remaining_cost") == "4540.00"
  })
}

test "a later phase that was seen dug through its topsoil stays open, though it's put back" {
  with_server(() => {
    site = site_at(:finished, narrow_plan())
    site.survey("[98, 100, 99.599, 100]", topsoil_everywhere)
    site.survey("[98, 100, 100, 100]", topsoil_everywhere)
    expect site.stages() == `["aftercare","untouched","earthworks","untouched"]`
    expect site.inspect(`["passed", null, null, null]`).status() == 201
    expect refusal(site.decide(`{"approve_phase":2}`)) == "409 too_much_open_ground"
  })
}

test "ground in no phase has to be planted again once a heap on it is cleared" {
  with_server(() => {
    site = site_at(:finished, narrow_plan())
    site.survey("[98, 100, 100, 100.2]", topsoil_everywhere)
    site.survey("[98, 100, 100, 100]", topsoil_everywhere)
    expect site.stages() == `["aftercare","untouched","untouched","aftercare"]`
  })
}

test "a clock that's set back can't make an earlier survey count for a finished phase" {
  with_server(() => {
    var site = site_at(:approved)
    site.shift_clock(-1h)
    expect refusal(site.finish(1)) == "409 clock_behind"
    site.shift_clock(1h)
    expect site.standing().json_at("remaining_cost") == "9080.00"
    expect site.finish(1).status() == 204
  })
}

test "a clock that's set back can't date a pass before the earthworks were surveyed" {
  with_server(() => {
    var site = site_at(:finished)
    site.survey("[98, 98, 100, 100]", "[0.3, 0.3, null, null]")
    site.shift_clock(-24h * 365)
    expect refusal(site.inspect(`["passed", "passed", null, null]`)) == "409 clock_behind"
    site.shift_clock(24h * 365)
    expect site.inspect(`["passed", "passed", null, null]`).status() == 201
    expect site.stages() == `["aftercare","aftercare","untouched","untouched"]`
  })
}

test "only the ecologist inspects, and an inspection is kept" {
  with_server(() => {
    site = set_up_site()
    body = `{"planting":[["failed",null,null,null]]}`
    expect refusal(site.operator.post("{site.path}/inspections", body)) == "403 wrong_role"
    expect site.inspect("[null, null, null, null]").status() == 400
    expect site.inspect(`["failed"]`).status() == 400
    expect refusal(site.inspect(`["passed", null, null, null]`)) == "409 earthworks_unfinished"
    expect site.inspect(`["failed", null, null, null]`).int_at("failed") == 1
    expect site.operator.get("{site.path}/inspections").int_at("items.size") == 1
    expect site.operator.get("{site.path}/inspections/1").json_at("planting")
      == `[["failed",null,null,null]]`
  })
}

test "a pit opens new ground as it restores the old, and ends with its whole deposit back" {
  with_server(() => {
    var site = site_at(:approved)
    site.survey("[90, 90, 100, 100]")
    expect site.finish(1).status() == 204
    site.survey("[98, 98, 100, 100]", "[0.3, 0.3, null, null]")
    expect site.inspect(`["passed", "passed", null, null]`).status() == 201
    expect refusal(site.decide(`{"approve_phase":2}`)) == "409 too_much_open_ground"

    site.wait_a_year()
    expect site.inspect(`["passed", "passed", null, null]`).status() == 201
    expect refusal(site.decide(`{"approve_phase":2}`)) == "409 survey_needed"
    site.survey("[null, null, 100, 100]")
    expect refusal(site.decide(`{"approve_phase":2}`)) == "409 too_much_open_ground"
    site.survey("[98, 98, 100, 100]", "[0.3, 0.3, null, null]")
    expect site.decide(`{"approve_phase":2,"release":15460}`).json_at("may_dig") == "[[0,2]]"

    // Digging beside the restored ground leaves it restored, and the deposit enough.
    site.survey("[98, 98, 90, 100]", "[0.3, 0.3, null, null]")
    expect site.stages() == `["restored","restored","digging","untouched"]`
    expect site.standing().json_at("deposit.shortfall") == "0.00"

    expect site.finish(2).status() == 204
    site.survey("[98, 98, 98, 100]", "[0.3, 0.3, 0.3, null]")
    expect site.inspect(`[null, null, "passed", null]`).status() == 201
    expect refusal(site.decide(`{"release":4540}`)) == "409 deposit_short"

    site.wait_a_year()
    expect site.inspect(`[null, null, "passed", null]`).status() == 201
    site.survey("[98, 98, 98, 100]", "[0.3, 0.3, 0.3, null]")
    expect site.decide(`{"release":4540}`).json_at("retained") == "0.00"
    expect site.standing().json_at("next_phase") == "null"
  })
}

test "rows and columns keep their places, from the plan to the ruling and the map" {
  with_server(() => {
    plan = Plan {
      terms: samples.terms(),
      original_m: [[100, 101, 102], [99, 100, 101]],
      floor_m: [[90, 91, 92], [89, 90, 91]],
      target_m: [[100, 101, 98], [97, 98, 101]],
      phases: [[0, 0, 1], [1, 2, 0]],
    }

    site = set_up_site("north", plan)
    expect json.decode<Plan>(site.operator.get("{site.path}/plan").body) == plan
    site.survey("[100, 101, 102], [99, 100, 101]")
    expect site.pay(20_000).status() == 201
    expect site.decide(`{"approve_phase":1}`).json_at("may_dig") == "[[0,2],[1,0]]"
    expect site.finish(1).status() == 204

    reply = site.submit("[100, null, 91], [97, 100, 101]", "[null, null, 0.1], [0.3, null, null]")
    expect reply.json_at("figures.below_floor_cells") == "[[0,2]]"
    expect site.review(2, "verified").status() == 201
    expect site.inspect(`[null, null, "failed"], ["passed", null, null]`).status() == 201
    expect site.operator.get("{site.path}/map").body
      == `{"stages":[["untouched","untouched","earthworks"],["aftercare","untouched","untouched"]],`
        + `"planting_seasons":[[0,0,0],[1,0,0]]}`
    expect site.operator.get("{site.path}/surveys/2/readings").json_at("topsoil_m")
      == "[[0.000,null,0.100],[0.300,0.000,0.000]]"
  })
}

test "an outsider gets 404 from every route about amendments, whatever they send" {
  with_server(() => {
    site = site_at(:approved, narrow_plan(), [cell_cost])
    ann = sign_up("ann")
    expect site.amend(dearer_fill).status() == 201
    for page in ["amendments", "amendments/1", "plans/0", "plans/1"] {
      expect ann.get("{site.path}/{page}").status() == 404
    }

    for page in ["amendments", "amendments/preview"] {
      for body in [amendment_body(`"max_open_area_m2":200`), amendment_body(dearer_fill), "[]"] {
        expect ann.post("{site.path}/{page}", body).status() == 404
      }
    }
  })
}

const every_change = dearer_fill
  + `,"max_open_area_m2":300,"floor_m":[[null,null,89,null]],"target_m":[[null,97,null,null]],`
  + `"phases":[[null,null,null,3]]`

// A customer is one pit's people. The set-up uses every route, so that the next two tests have a
// working request for each.
fn set_up_customer(name: Str) -> Customer {
  site = set_up_site(name)
  site.advance_to(:finished)
  site.survey("[98, 98, 100, 100]", "[0.3, 0.3, null, null]")
  expect site.inspect(`["passed", "failed", null, null]`).status() == 201
  expect site.decide(`{"release":100}`).status() == 201
  expect site.pay(50, "bond 2").status() == 201 and site.cancel(2, name).status() == 201
  amendment = `{"reason":"` + name + `",` + every_change + "}"
  expect site.operator.post("{site.path}/amendments/preview", amendment).status() == 200
  expect site.county.post("{site.path}/amendments", amendment).status() == 201

  _ = sign_up("{name}_clerk")
  expect site.county.put("/officers/{name}_clerk", "").status() == 204
  expect site.county.delete("/officers/{name}_clerk").status() == 204

  password = "{name}_spare password"
  passwords = json.object().put("old_password", password).put("new_password", password).finish()
  expect sign_up("{name}_spare").put("/password", passwords).status() == 200
  (spare, spare_seat) = (log_in("{name}_spare"), "{site.path}/people/{name}_spare")
  expect site.county.put(spare_seat, role_body("operator")).status() == 204
  Customer {
    people: [site.operator, site.surveyor, site.ecologist],
    staff: [site.county],
    staff_only: [
      "POST /pits",
      "GET /officers",
      "/officers/*",
      "/pits/:pit_id/people/:name",
      "POST /pits/:pit_id/payments",
      "POST /pits/:pit_id/payments/:number/cancel",
      "POST /pits/:pit_id/decisions",
      "POST /pits/:pit_id/amendments",
    ],
    leavers: [(spare, site.county.new_request("DELETE", spare_seat, ""))],
  }
}

test "each route keeps pits apart" {
  set_time_limit(5m)
  access_test.run(with_server, set_up_customer)
}

// The test above knows a leak by a name, and these replies have only numbers and stages.
test "another pit's operator can't see a plan or a map" {
  with_server(() => {
    (north, south) = (set_up_site("north"), set_up_site("south"))
    for page in ["plan", "plans/0", "map"] {
      expect north.operator.get("{north.path}/{page}").status() == 200
      expect south.operator.get("{north.path}/{page}").status() == 404
    }
  })
}

test "no sequence of requests breaks a rule or causes a panic" (seed: request_search.Seed) {
  set_time_limit(5m)
  request_search.run(with_server, seed, set_up_customer)
}

// These two play a scene with a secret and without it, and then call every route as each outsider.
// Any difference in a reply is a leak, even in a count, an id or a refusal.
test "an outsider can't tell that a pit exists" {
  set_time_limit(5m)
  two_worlds.run(with_server, worlds => {
    (north, ann) = (set_up_site("north"), sign_up("ann"))
    north.advance_to(:approved)
    outsiders = [north.operator, north.surveyor, north.ecologist, ann, anonymous()]
    south = worlds.secretly(north.county, outsiders, () => register(north.county, "south"))
    hidden = Site { ..north, path: "/pits/{south.text_at("id")}" }
    for outsider in outsiders {
      _ = hidden.acting_as(outsider).inspect(`["failed", null, null, null]`)
    }

    // A later pit's id mustn't count the hidden one.
    east = "/pits/{register(north.county, "east").text_at("id")}"
    expect north.county.put("{east}/people/ann", role_body("operator")).status() == 204
  })
}

test "an outsider can't tell what happens at a pit, even if they once worked there" {
  set_time_limit(5m)
  two_worlds.run(with_server, worlds => {
    (north, south, ann) = (set_up_site("north"), set_up_site("south"), sign_up("ann"))
    expect south.county.put("{south.path}/people/ann", role_body("surveyor")).status() == 204
    expect south.county.delete("{south.path}/people/ann").status() == 204
    _ = sign_up("bo")
    outsiders = [north.operator, north.surveyor, north.ecologist, ann, anonymous()]
    _ = worlds.secretly(south.operator, outsiders, () => {
      south.advance_to(:approved)
      expect south.amend(dearer_fill).status() == 201
      expect south.cancel(1).status() == 201
      expect south.inspect(`["failed", null, null, null]`).status() == 201
      expect south.county.put("{south.path}/people/bo", role_body("operator")).status() == 204
      south.submit("[90, 90, 100, 100]")
    })

    // Nor may the numbers of another pit's records count the hidden ones.
    north.advance_to(:approved)
    expect north.amend(dearer_fill).status() == 201
  })
}

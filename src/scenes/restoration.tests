// Finishing a phase, and taking its ground through earthworks and planting.
import server/scenarios { kill, start }
import ../main { with_server }
import ../plan { Plan }
import ../samples { narrow_plan, three_phase_plan }
import ../scenes { refusal, set_up_site, site_at, topsoil_everywhere }

with scenarios

test "a pit opens new ground as it restores the old, and ends with its whole deposit back" {
  with_server(() => {
    var site = site_at(:approved)
    site.survey("[90, 90, 100, 100]")
    expect site.finish(1).status() == 204
    site.survey("[98, 98, 100, 100]", "[0.3, 0.3, null, null]")
    expect site.inspect(`["passed", "passed", null, null]`).status() == 201
    expect refusal(site.decide(`{"approve_phase":2}`)) == "409 too_much_open_ground"

    site.wait_a_year()
    expect site.inspect(`["passed", "passed", null, null]`).status() == 201
    expect refusal(site.decide(`{"approve_phase":2}`)) == "409 survey_needed"
    site.survey("[null, null, 100, 100]")
    expect refusal(site.decide(`{"approve_phase":2}`)) == "409 too_much_open_ground"
    site.survey("[98, 98, 100, 100]", "[0.3, 0.3, null, null]")
    expect site.decide(`{"approve_phase":2,"release":15460}`).json_at("may_dig") == "[[0,2]]"

    // Digging beside the restored ground leaves it restored, and the deposit enough.
    site.survey("[98, 98, 90, 100]", "[0.3, 0.3, null, null]")
    expect site.stages() == `["restored","restored","digging","untouched"]`
    expect site.standing().json_at("deposit.shortfall") == "0.00"

    expect site.finish(2).status() == 204
    site.survey("[98, 98, 98, 100]", "[0.3, 0.3, 0.3, null]")
    expect site.inspect(`[null, null, "passed", null]`).status() == 201
    expect refusal(site.decide(`{"release":4540}`)) == "409 deposit_short"

    site.wait_a_year()
    expect site.inspect(`[null, null, "passed", null]`).status() == 201
    site.survey("[98, 98, 98, 100]", "[0.3, 0.3, 0.3, null]")
    expect site.decide(`{"release":4540}`).json_at("retained") == "0.00"
    expect site.standing().json_at("next_phase") == "null"
  })
}

test "the operator finishes a phase, and it then needs a new survey" {
  with_server(() => {
    site = site_at(:approved)
    expect site.standing().json_at("phases_being_dug") == "[1]"
    expect refusal(site.surveyor.post("{site.path}/phases/1/finish", "")) == "403 wrong_role"
    expect site.finish(1).status() == 204
    expect refusal(site.finish(1)) == "409 not_being_dug"
    expect site.standing().json_at("phases_being_dug") == "[]"
    expect site.stages() == `["unsurveyed","unsurveyed","untouched","untouched"]`
  })
}

test "a finished phase may be cut down to its target's subsoil, but not dug again" {
  with_server(() => {
    site = site_at(:finished, narrow_plan())
    expect site.report("[100, 100, 100, 100]").json_at("figures.dug_unapproved_m3") == "0.000"
    expect site.decide(`{"release":1}`).json_at("remaining_cost") == "1360.00"

    dug = site.report("[90, 100, 100, 100]")
    expect dug.json_at("figures.dug_unapproved_m3") == "770.000"
    expect dug.json_at("figures.dug_unapproved_cells") == "[[0,0]]"
    expect refusal(site.decide(`{"release":1}`)) == "409 dug_unapproved"

    expect site.report("[97.6, 100, 100, 100]").json_at("figures.dug_unapproved_m3") == "0.000"
    expect site.decide(`{"release":1}`).json_at("remaining_cost") == "900.00"
  })
}

test "fill can't be taken out again bit by bit, or hidden by a restart or a gap in a survey" {
  with_server(() => {
    site = site_at(:finished, narrow_plan())
    volumes = ["90", "95", "94.9", "94.899"].map(height => {
      site.report("[{height}, 100, 100, 100]").json_at("figures.dug_unapproved_m3")
    })

    expect volumes == ["0.000", "0.000", "0.000", "10.100"]
    kill()
    start([])
    expect site.report("[null, 100, 100, 100]").json_at("figures.dug_unapproved_m3") == "10.100"
    expect refusal(site.decide(`{"release":1}`)) == "409 dug_unapproved"
  })
}

test "the top of a steep bank above untouched ground stays open, and holds its regrading" {
  with_server(() => {
    site = site_at(:finished, narrow_plan([110, 108, 104, 100]))
    report = site.report("[110, 100, 100, 100]", topsoil_everywhere)
    expect report.json_at("figures.steep_cells") == "[[0,0],[0,1]]"
    expect site.stages() == `["earthworks","untouched","untouched","untouched"]`
    expect site.standing().json_at("remaining_cost") == "400.00"
    expect refusal(site.inspect(`["passed", null, null, null]`)) == "409 earthworks_unfinished"
    expect refusal(site.decide(`{"release":20000}`)) == "409 deposit_short"
    expect site.decide(`{"release":19600}`).status() == 201
  })
}

test "no slope is measured at the site's edge" {
  with_server(() => {
    site = set_up_site("north", Plan {
      terms: three_phase_plan().terms,
      original_m: [[100]],
      floor_m: [[70]],
      target_m: [[71]],
      phases: [[1]],
    })

    site.survey("[100]")
    expect site.pay(20_000).status() == 201
    expect site.decide(`{"approve_phase":1}`).status() == 201
    expect site.finish(1).status() == 204
    expect site.report("[71]", "[0.3]").json_at("figures.steep_cells") == "[]"
    expect site.inspect(`["passed"]`).status() == 201
    expect site.stages() == `["restored"]`
    expect site.decide(`{"release":20000}`).json_at("retained") == "0.00"
  })
}

test "a later phase is untouched again once a heap is cleared, or a shallow dip isn't confirmed" {
  height = each("103", "99.6")
  with_server(() => {
    site = site_at(:finished, narrow_plan())
    site.survey("[98, 100, {height}, 100]", topsoil_everywhere)
    expect site.standing().int_at("open_area_m2") == 200

    site.survey("[98, 100, 100, 100]", topsoil_everywhere)
    expect site.stages() == `["aftercare","untouched","untouched","untouched"]`
    standing = site.standing()
    expect standing.int_at("open_area_m2") == 100 and standing.json_at("remaining_cost") == "300.00"
    expect site.inspect(`["passed", null, null, null]`).status() == 201
    expect site.decide(`{"approve_phase":2}`).json_at("remaining_cost") == "4540.00"
  })
}

test "a later phase that was seen dug through its topsoil stays open, though it's put back" {
  with_server(() => {
    site = site_at(:finished, narrow_plan())
    site.survey("[98, 100, 99.599, 100]", topsoil_everywhere)
    site.survey("[98, 100, 100, 100]", topsoil_everywhere)
    expect site.stages() == `["aftercare","untouched","earthworks","untouched"]`
    expect site.inspect(`["passed", null, null, null]`).status() == 201
    expect refusal(site.decide(`{"approve_phase":2}`)) == "409 too_much_open_ground"
  })
}

test "ground in no phase has to be planted again once a heap on it is cleared" {
  with_server(() => {
    site = site_at(:finished, narrow_plan())
    site.survey("[98, 100, 100, 100.2]", topsoil_everywhere)
    site.survey("[98, 100, 100, 100]", topsoil_everywhere)
    expect site.stages() == `["aftercare","untouched","untouched","aftercare"]`
  })
}

test "only the ecologist inspects, and an inspection is kept" {
  with_server(() => {
    site = set_up_site()
    body = `{"planting":[["failed",null,null,null]]}`
    expect refusal(site.operator.post("{site.path}/inspections", body)) == "403 wrong_role"
    expect site.inspect("[null, null, null, null]").status() == 400
    expect site.inspect(`["failed"]`).status() == 400
    expect refusal(site.inspect(`["passed", null, null, null]`)) == "409 earthworks_unfinished"
    expect site.inspect(`["failed", null, null, null]`).int_at("failed") == 1
    expect site.operator.get("{site.path}/inspections").int_at("items.size") == 1
    expect site.operator.get("{site.path}/inspections/1").json_at("planting")
      == `[["failed",null,null,null]]`
  })
}

test "a clock that's set back can't make an earlier survey count for a finished phase" {
  with_server(() => {
    var site = site_at(:approved)
    site.shift_clock(-1h)
    expect refusal(site.finish(1)) == "409 clock_behind"
    site.shift_clock(1h)
    expect site.standing().json_at("remaining_cost") == "9080.00"
    expect site.finish(1).status() == 204
  })
}

test "a clock that's set back can't date a pass before the earthworks were surveyed" {
  with_server(() => {
    var site = site_at(:finished)
    site.survey("[98, 98, 100, 100]", "[0.3, 0.3, null, null]")
    site.shift_clock(-24h * 365)
    expect refusal(site.inspect(`["passed", "passed", null, null]`)) == "409 clock_behind"
    site.shift_clock(24h * 365)
    expect site.inspect(`["passed", "passed", null, null]`).status() == 201
    expect site.stages() == `["aftercare","aftercare","untouched","untouched"]`
  })
}

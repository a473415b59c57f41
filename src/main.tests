// These tests run the real server on a simulated network, disk and clock.
import json
import server/scenarios { anonymous, kill, start }
import ./plan { Plan }
import ./samples
import ./scenes { log_in, refusal, register, role_body, set_up_site, sign_up }

with scenarios

fn with_server(scene: fn()) { scenarios.run(main, settings: scenes.settings, scene) }

test "only the county registers a pit" {
  with_server(() => {
    expect register(log_in("county"), "North").text_at("name") == "North"
    expect register(sign_up("ann"), "North").status() == 403
    expect register(anonymous(), "North").status() == 401
  })
}

test "a plan is kept as it was sent, and a stranger can't read it" {
  with_server(() => {
    county = log_in("county")
    path = "/pits/{register(county, "North").text_at("id")}/plan"
    kill()
    start([])
    expect json.decode<Plan>(county.get(path).body) == samples.plan()
    expect sign_up("ann").get(path).status() == 404
    expect county.get("/pits/nowhere/plan").status() == 404
  })
}

test "an impossible plan is refused, with the cell that's at fault" {
  with_server(() => {
    plan = Plan { ..samples.plan(), floor_m: [[90, 101, 90, 90]] }
    reply = register(log_in("county"), "North", plan)
    expect reply.status() == 400 and reply.text_at("error") == "bad_plan"
    expect reply.text_at("message").contains("row 0, column 1")
  })
}

test "people see the pits that they're appointed to, until they're dismissed" {
  with_server(() => {
    (north, south) = (set_up_site("north"), set_up_site("south"))
    expect north.county.get("/pits").int_at("pits.size") == 2
    expect north.surveyor.get("/pits").int_at("pits.size") == 1
    expect north.surveyor.get("{north.path}/plan").status() == 200
    expect north.surveyor.get("{south.path}/plan").status() == 404

    expect north.county.delete("{north.path}/people/north_surveyor").status() == 204
    expect north.surveyor.get("/pits").int_at("pits.size") == 0
    expect north.surveyor.get("{north.path}/plan").status() == 404
    expect north.operator.get("{north.path}/people").json_at("people.1")
      == `{"name":"north_surveyor","role":"surveyor","is_current":false}`
  })
}

test "only the county appoints, and nobody gets a second role at a pit" {
  with_server(() => {
    site = set_up_site()
    (seat, as_surveyor) = ("{site.path}/people/north_operator", role_body("surveyor"))
    expect refusal(site.operator.put(seat, as_surveyor)) == "403 wrong_role"
    expect site.county.put(seat, role_body("county")).status() == 400
    expect refusal(site.county.put("{site.path}/people/county", as_surveyor)) == "409 role_conflict"

    expect site.county.delete(seat).status() == 204
    expect refusal(site.county.put(seat, as_surveyor)) == "409 role_conflict"
    expect site.county.put(seat, role_body("operator")).status() == 204
  })
}

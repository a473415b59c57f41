// Registering a pit, and reading its plan and its map.
import json
import server/scenarios { anonymous, kill, start }
import ../main { with_server }
import ../plan { Plan }
import ../samples
import ../scenes { log_in, register, set_up_site, sign_up }

with scenarios

test "only the county registers a pit" {
  with_server(() => {
    expect register(log_in("county"), "North").text_at("name") == "North"
    expect register(sign_up("ann"), "North").status() == 403
    expect register(anonymous(), "North").status() == 401
  })
}

test "a plan is kept as it was sent, and a stranger can't read it" {
  with_server(() => {
    county = log_in("county")
    path = "/pits/{register(county, "North").text_at("id")}/plan"
    kill()
    start([])
    expect json.decode<Plan>(county.get(path).body) == samples.plan()
    expect sign_up("ann").get(path).status() == 404
    expect county.get("/pits/nowhere/plan").status() == 404
  })
}

test "an impossible plan is refused, with the cell that's at fault" {
  with_server(() => {
    plan = Plan { ..samples.plan(), floor_m: [[90, 101, 90, 90]] }
    reply = register(log_in("county"), "North", plan)
    expect reply.status() == 400 and reply.text_at("error") == "bad_plan"
    expect reply.text_at("message").contains("row 0, column 1")
  })
}

test "rows and columns keep their places, from the plan to the ruling and the map" {
  with_server(() => {
    plan = Plan {
      terms: samples.terms(),
      original_m: [[100, 101, 102], [99, 100, 101]],
      floor_m: [[90, 91, 92], [89, 90, 91]],
      target_m: [[100, 101, 98], [97, 98, 101]],
      phases: [[0, 0, 1], [1, 2, 0]],
    }

    site = set_up_site("north", plan)
    expect json.decode<Plan>(site.operator.get("{site.path}/plan").body) == plan
    site.survey("[100, 101, 102], [99, 100, 101]")
    expect site.pay(20_000).status() == 201
    expect site.decide(`{"approve_phase":1}`).json_at("may_dig") == "[[0,2],[1,0]]"
    expect site.finish(1).status() == 204

    reply = site.submit("[100, null, 91], [97, 100, 101]", "[null, null, 0.1], [0.3, null, null]")
    expect reply.json_at("figures.below_floor_cells") == "[[0,2]]"
    expect site.review(2, "verified").status() == 201
    expect site.inspect(`[null, null, "failed"], ["passed", null, null]`).status() == 201
    expect site.operator.get("{site.path}/map").body
      == `{"stages":[["untouched","untouched","earthworks"],["aftercare","untouched","untouched"]],`
        + `"planting_seasons":[[0,0,0],[1,0,0]]}`
    expect site.operator.get("{site.path}/surveys/2/readings").json_at("topsoil_m")
      == "[[0.000,null,0.100],[0.300,0.000,0.000]]"
  })
}

// These tests run the real server on a simulated network, disk and clock.
import json
import server/scenarios { anonymous, kill, start }
import ./plan { Plan }
import ./samples
import ./scenes { log_in, register, sign_up }

with scenarios

fn with_server(scene: fn()) { scenarios.run(main, settings: scenes.settings, scene) }

test "only the county registers a pit" {
  with_server(() => {
    expect register(log_in("county"), "North").text_at("name") == "North"
    expect register(sign_up("ann"), "North").status() == 403
    expect register(anonymous(), "North").status() == 401
  })
}

test "a plan is kept as it was sent, and a stranger can't read it" {
  with_server(() => {
    county = log_in("county")
    path = "/pits/{register(county, "North").text_at("id")}/plan"
    kill()
    start([])
    expect json.decode<Plan>(county.get(path).body) == samples.plan()
    expect sign_up("ann").get(path).status() == 404
    expect county.get("/pits/nowhere/plan").status() == 404
  })
}

test "an impossible plan is refused, with the cell that's at fault" {
  with_server(() => {
    plan = Plan { ..samples.plan(), floor_m: [[90, 101, 90, 90]] }
    reply = register(log_in("county"), "North", plan)
    expect reply.status() == 400 and reply.text_at("error") == "bad_plan"
    expect reply.text_at("message").contains("row 0, column 1")
  })
}

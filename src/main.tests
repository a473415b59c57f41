// These tests run the real server on a simulated network, disk and clock.
import server/scenarios { TestClient, anonymous, as_user }

with scenarios

fn with_server(scene: fn()) {
  scenarios.run(main, settings: ["COUNTY_NAME=county", "COUNTY_PASSWORD=county password"], scene)
}

fn enter(path: Str, name: Str) -> TestClient {
  as_user(name).with_login(anonymous().post(path, "name={name}&password={name}+password", :form))
}

fn sign_up(name: Str) -> TestClient { enter("/join", name) }

fn log_in(name: Str) -> TestClient { enter("/login", name) }

test "only the county registers a pit" {
  with_server(() => {
    expect log_in("county").post("/pits", `{"name":"North"}`).text_at("name") == "North"
    expect sign_up("ann").post("/pits", `{"name":"North"}`).status() == 403
    expect anonymous().post("/pits", `{"name":"North"}`).status() == 401
  })
}

// Steps that the scenes share. A scene runs the real server on a simulated network, disk and clock.
import json
import server/scenarios { Reply, TestClient, anonymous, as_user }
import ./plan { Plan }
import ./samples

pub const settings: List<Text> = ["COUNTY_NAME=county", "COUNTY_PASSWORD=county password"]

fn enter(path: Str, name: Str) -> TestClient {
  as_user(name).with_login(anonymous().post(path, "name={name}&password={name}+password", :form))
}

pub fn sign_up(name: Str) -> TestClient { enter("/join", name) }

pub fn log_in(name: Str) -> TestClient { enter("/login", name) }

pub fn register(client: TestClient, name: Str, plan: Plan = samples.plan()) -> Reply {
  client.post("/pits", json.object().put("name", name).put("plan", plan).finish())
}

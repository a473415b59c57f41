// Starts the real server on a simulated network, disk and clock, and searches all of its routes for
// a broken rule or a panic. The scenes about each subject are in scenes/.
import json
import server/access_test { Customer }
import server/request_search
import server/scenarios
import ./scenes { dearer_fill, log_in, role_body, set_up_site, sign_up }

with scenarios

pub fn with_server(scene: fn()) { scenarios.run(main, settings: scenes.settings, scene) }

const every_change = dearer_fill
  + `,"max_open_area_m2":300,"floor_m":[[null,null,89,null]],"target_m":[[null,97,null,null]],`
  + `"phases":[[null,null,null,3]]`

// A customer is one pit's people. The set-up uses every route, so that the search below, and the
// one for leaks in scenes/access.tests, have a working request for each.
pub fn set_up_customer(name: Str) -> Customer {
  site = set_up_site(name)
  site.advance_to(:finished)
  site.survey("[98, 98, 100, 100]", "[0.3, 0.3, null, null]")
  expect site.inspect(`["passed", "failed", null, null]`).status() == 201
  expect site.decide(`{"release":100}`).status() == 201
  expect site.pay(50, "bond 2").status() == 201 and site.cancel(2, name).status() == 201
  amendment = `{"reason":"` + name + `",` + every_change + "}"
  expect site.operator.post("{site.path}/amendments/preview", amendment).status() == 200
  expect site.county.post("{site.path}/amendments", amendment).status() == 201

  _ = sign_up("{name}_clerk")
  expect site.county.put("/officers/{name}_clerk", "").status() == 204
  expect site.county.delete("/officers/{name}_clerk").status() == 204

  password = "{name}_spare password"
  passwords = json.object().put("old_password", password).put("new_password", password).finish()
  expect sign_up("{name}_spare").put("/password", passwords).status() == 200
  (spare, spare_seat) = (log_in("{name}_spare"), "{site.path}/people/{name}_spare")
  expect site.county.put(spare_seat, role_body("operator")).status() == 204
  Customer {
    people: [site.operator, site.surveyor, site.ecologist],
    staff: [site.county],
    staff_only: [
      "POST /pits",
      "GET /officers",
      "/officers/*",
      "/pits/:pit_id/people/:name",
      "POST /pits/:pit_id/payments",
      "POST /pits/:pit_id/payments/:number/cancel",
      "POST /pits/:pit_id/decisions",
      "POST /pits/:pit_id/amendments",
    ],
    leavers: [(spare, site.county.new_request("DELETE", spare_seat, ""))],
  }
}

test "no sequence of requests breaks a rule or causes a panic" (seed: request_search.Seed) {
  set_time_limit(5m)
  request_search.run(with_server, seed, set_up_customer)
}

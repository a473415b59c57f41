// These tests run the real server on a simulated network, disk and clock.
import json
import server/access_test { Customer }
import server/request_search
import server/scenarios { anonymous }
import server/two_worlds
import ./samples { cell_cost, narrow_plan }
import ./scenes {
  Site, amendment_body, dearer_fill, log_in, refusal, register, role_body, set_up_site, sign_up,
  site_at,
}

with scenarios

pub fn with_server(scene: fn()) { scenarios.run(main, settings: scenes.settings, scene) }

test "people see the pits that they're appointed to, until they're dismissed" {
  with_server(() => {
    (north, south) = (set_up_site("north"), set_up_site("south"))
    expect north.county.get("/pits").int_at("pits.size") == 2
    expect north.surveyor.get("/pits").int_at("pits.size") == 1
    expect north.surveyor.get("{north.path}/plan").status() == 200
    expect north.surveyor.get("{south.path}/plan").status() == 404

    expect north.county.delete("{north.path}/people/north_surveyor").status() == 204
    expect north.surveyor.get("/pits").int_at("pits.size") == 0
    expect north.surveyor.get("{north.path}/plan").status() == 404
    expect north.operator.get("{north.path}/people").json_at("people.1")
      == `{"name":"north_surveyor","role":"surveyor","is_current":false}`
  })
}

test "only the county appoints, and nobody gets a second role at a pit" {
  with_server(() => {
    site = set_up_site()
    (seat, as_surveyor) = ("{site.path}/people/north_operator", role_body("surveyor"))
    expect refusal(site.operator.put(seat, as_surveyor)) == "403 wrong_role"
    expect site.county.put(seat, role_body("county")).status() == 400
    expect refusal(site.county.put("{site.path}/people/county", as_surveyor)) == "409 role_conflict"

    expect site.county.delete(seat).status() == 204
    expect refusal(site.county.put(seat, as_surveyor)) == "409 role_conflict"
    expect site.county.put(seat, role_body("operator")).status() == 204
  })
}

test "an outsider gets 404 from every route about amendments, whatever they send" {
  with_server(() => {
    site = site_at(:approved, narrow_plan(), [cell_cost])
    ann = sign_up("ann")
    expect site.amend(dearer_fill).status() == 201
    for page in ["amendments", "amendments/1", "plans/0", "plans/1"] {
      expect ann.get("{site.path}/{page}").status() == 404
    }

    for page in ["amendments", "amendments/preview"] {
      for body in [amendment_body(`"max_open_area_m2":200`), amendment_body(dearer_fill), "[]"] {
        expect ann.post("{site.path}/{page}", body).status() == 404
      }
    }
  })
}

const every_change = dearer_fill
  + `,"max_open_area_m2":300,"floor_m":[[null,null,89,null]],"target_m":[[null,97,null,null]],`
  + `"phases":[[null,null,null,3]]`

// A customer is one pit's people. The set-up uses every route, so that the next two tests have a
// working request for each.
fn set_up_customer(name: Str) -> Customer {
  site = set_up_site(name)
  site.advance_to(:finished)
  site.survey("[98, 98, 100, 100]", "[0.3, 0.3, null, null]")
  expect site.inspect(`["passed", "failed", null, null]`).status() == 201
  expect site.decide(`{"release":100}`).status() == 201
  expect site.pay(50, "bond 2").status() == 201 and site.cancel(2, name).status() == 201
  amendment = `{"reason":"` + name + `",` + every_change + "}"
  expect site.operator.post("{site.path}/amendments/preview", amendment).status() == 200
  expect site.county.post("{site.path}/amendments", amendment).status() == 201

  _ = sign_up("{name}_clerk")
  expect site.county.put("/officers/{name}_clerk", "").status() == 204
  expect site.county.delete("/officers/{name}_clerk").status() == 204

  password = "{name}_spare password"
  passwords = json.object().put("old_password", password).put("new_password", password).finish()
  expect sign_up("{name}_spare").put("/password", passwords).status() == 200
  (spare, spare_seat) = (log_in("{name}_spare"), "{site.path}/people/{name}_spare")
  expect site.county.put(spare_seat, role_body("operator")).status() == 204
  Customer {
    people: [site.operator, site.surveyor, site.ecologist],
    staff: [site.county],
    staff_only: [
      "POST /pits",
      "GET /officers",
      "/officers/*",
      "/pits/:pit_id/people/:name",
      "POST /pits/:pit_id/payments",
      "POST /pits/:pit_id/payments/:number/cancel",
      "POST /pits/:pit_id/decisions",
      "POST /pits/:pit_id/amendments",
    ],
    leavers: [(spare, site.county.new_request("DELETE", spare_seat, ""))],
  }
}

test "each route keeps pits apart" {
  set_time_limit(5m)
  access_test.run(with_server, set_up_customer)
}

// The test above knows a leak by a name, and these replies have only numbers and stages.
test "another pit's operator can't see a plan or a map" {
  with_server(() => {
    (north, south) = (set_up_site("north"), set_up_site("south"))
    for page in ["plan", "plans/0", "map"] {
      expect north.operator.get("{north.path}/{page}").status() == 200
      expect south.operator.get("{north.path}/{page}").status() == 404
    }
  })
}

test "no sequence of requests breaks a rule or causes a panic" (seed: request_search.Seed) {
  set_time_limit(5m)
  request_search.run(with_server, seed, set_up_customer)
}

// These two play a scene with a secret and without it, and then call every route as each outsider.
// Any difference in a reply is a leak, even in a count, an id or a refusal.
test "an outsider can't tell that a pit exists" {
  set_time_limit(5m)
  two_worlds.run(with_server, worlds => {
    (north, ann) = (set_up_site("north"), sign_up("ann"))
    north.advance_to(:approved)
    outsiders = [north.operator, north.surveyor, north.ecologist, ann, anonymous()]
    south = worlds.secretly(north.county, outsiders, () => register(north.county, "south"))
    hidden = Site { ..north, path: "/pits/{south.text_at("id")}" }
    for outsider in outsiders {
      _ = hidden.acting_as(outsider).inspect(`["failed", null, null, null]`)
    }

    // A later pit's id mustn't count the hidden one.
    east = "/pits/{register(north.county, "east").text_at("id")}"
    expect north.county.put("{east}/people/ann", role_body("operator")).status() == 204
  })
}

test "an outsider can't tell what happens at a pit, even if they once worked there" {
  set_time_limit(5m)
  two_worlds.run(with_server, worlds => {
    (north, south, ann) = (set_up_site("north"), set_up_site("south"), sign_up("ann"))
    expect south.county.put("{south.path}/people/ann", role_body("surveyor")).status() == 204
    expect south.county.delete("{south.path}/people/ann").status() == 204
    _ = sign_up("bo")
    outsiders = [north.operator, north.surveyor, north.ecologist, ann, anonymous()]
    _ = worlds.secretly(south.operator, outsiders, () => {
      south.advance_to(:approved)
      expect south.amend(dearer_fill).status() == 201
      expect south.cancel(1).status() == 201
      expect south.inspect(`["failed", null, null, null]`).status() == 201
      expect south.county.put("{south.path}/people/bo", role_body("operator")).status() == 204
      south.submit("[90, 90, 100, 100]")
    })

    // Nor may the numbers of another pit's records count the hidden ones.
    north.advance_to(:approved)
    expect north.amend(dearer_fill).status() == 201
  })
}

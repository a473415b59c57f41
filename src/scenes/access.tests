// Who is let in to a pit, and what everyone else can learn about it.
import server/access_test
import server/scenarios { anonymous }
import server/two_worlds
import ../main { set_up_customer, with_server }
import ../samples { cell_cost, narrow_plan, three_phase_plan }
import ../scenes {
  Site, amendment_body, dearer_fill, refusal, register, role_body, set_up_site, sign_up, site_at,
}

with scenarios

test "people see the pits that they're appointed to, until they're dismissed" {
  with_server(() => {
    (north, south) = (set_up_site("north"), set_up_site("south"))
    expect north.county.get("/pits").int_at("pits.size") == 2
    expect north.surveyor.get("/pits").int_at("pits.size") == 1
    expect north.surveyor.get("{north.path}/plan").status() == 200
    expect north.surveyor.get("{south.path}/plan").status() == 404

    expect north.county.delete("{north.path}/people/north_surveyor").status() == 204
    expect north.surveyor.get("/pits").int_at("pits.size") == 0
    expect north.surveyor.get("{north.path}/plan").status() == 404
    expect north.operator.get("{north.path}/people").json_at("people.1")
      == `{"name":"north_surveyor","role":"surveyor","is_current":false}`
  })
}

test "only the county appoints, and nobody gets a second role at a pit" {
  with_server(() => {
    site = set_up_site()
    (seat, as_surveyor) = ("{site.path}/people/north_operator", role_body("surveyor"))
    expect refusal(site.operator.put(seat, as_surveyor)) == "403 wrong_role"
    expect site.county.put(seat, role_body("county")).status() == 400
    expect refusal(site.county.put("{site.path}/people/county", as_surveyor)) == "409 role_conflict"

    expect site.county.delete(seat).status() == 204
    expect refusal(site.county.put(seat, as_surveyor)) == "409 role_conflict"
    expect site.county.put(seat, role_body("operator")).status() == 204
  })
}

test "each route has its own order for refusing a bad body, a wrong role and a stranger" {
  with_server(() => {
    site = site_at(:approved, three_phase_plan())
    ann = sign_up("ann")
    for (page, wrong_role, statuses) in [
      ("surveys", site.surveyor, (400, 404)),
      ("inspections", site.operator, (400, 404)),
      ("amendments", site.operator, (400, 404)),
      ("decisions", site.operator, (403, 404)),
      ("payments/1/cancel", site.operator, (403, 404)),
      ("payments", site.operator, (400, 400)),
      ("surveys/1/review", site.operator, (400, 400)),
    ] {
      path = "{site.path}/{page}"
      expect wrong_role.post(path, `{}`).status() == statuses.0
      expect ann.post(path, `{}`).status() == statuses.1
    }
  })
}

test "an outsider gets 404 from every route about amendments, whatever they send" {
  with_server(() => {
    site = site_at(:approved, narrow_plan(), [cell_cost])
    ann = sign_up("ann")
    expect site.amend(dearer_fill).status() == 201
    for page in ["amendments", "amendments/1", "plans/0", "plans/1"] {
      expect ann.get("{site.path}/{page}").status() == 404
    }

    for page in ["amendments", "amendments/preview"] {
      for body in [amendment_body(`"max_open_area_m2":200`), amendment_body(dearer_fill), "[]"] {
        expect ann.post("{site.path}/{page}", body).status() == 404
      }
    }
  })
}

test "each route keeps pits apart" {
  set_time_limit(5m)
  access_test.run(with_server, set_up_customer)
}

// The test above knows a leak by a name, and these replies have only numbers and stages.
test "another pit's operator can't see a plan or a map" {
  with_server(() => {
    (north, south) = (set_up_site("north"), set_up_site("south"))
    for page in ["plan", "plans/0", "map"] {
      expect north.operator.get("{north.path}/{page}").status() == 200
      expect south.operator.get("{north.path}/{page}").status() == 404
    }
  })
}

// These two play a scene with a secret and without it, and then call every route as each outsider.
// Any difference in a reply is a leak, even in a count, an id or a refusal.
test "an outsider can't tell that a pit exists" {
  set_time_limit(5m)
  two_worlds.run(with_server, worlds => {
    (north, ann) = (set_up_site("north"), sign_up("ann"))
    north.advance_to(:approved)
    outsiders = [north.operator, north.surveyor, north.ecologist, ann, anonymous()]
    south = worlds.secretly(north.county, outsiders, () => register(north.county, "south"))
    hidden = Site { ..north, path: "/pits/{south.text_at("id")}" }
    for outsider in outsiders {
      _ = hidden.acting_as(outsider).inspect(`["failed", null, null, null]`)
    }

    // A later pit's id mustn't count the hidden one.
    east = "/pits/{register(north.county, "east").text_at("id")}"
    expect north.county.put("{east}/people/ann", role_body("operator")).status() == 204
  })
}

test "an outsider can't tell what happens at a pit, even if they once worked there" {
  set_time_limit(5m)
  two_worlds.run(with_server, worlds => {
    (north, south, ann) = (set_up_site("north"), set_up_site("south"), sign_up("ann"))
    expect south.county.put("{south.path}/people/ann", role_body("surveyor")).status() == 204
    expect south.county.delete("{south.path}/people/ann").status() == 204
    _ = sign_up("bo")
    outsiders = [north.operator, north.surveyor, north.ecologist, ann, anonymous()]
    _ = worlds.secretly(south.operator, outsiders, () => {
      south.advance_to(:approved)
      expect south.amend(dearer_fill).status() == 201
      expect south.cancel(1).status() == 201
      expect south.inspect(`["failed", null, null, null]`).status() == 201
      expect south.county.put("{south.path}/people/bo", role_body("operator")).status() == 204
      south.submit("[90, 90, 100, 100]")
    })

    // Nor may the numbers of another pit's records count the hidden ones.
    north.advance_to(:approved)
    expect north.amend(dearer_fill).status() == 201
  })
}

// Submitting surveys, and reviewing them.
import tasks
import server/scenarios { wait }
import ../main { with_server }
import ../samples { three_phase_plan }
import ../scenes { Site, refusal, set_up_site, site_at, survey_body }

with scenarios

const shaped = "[98, 100, 100, 100]"
const first_topsoiled = "[0.3, null, null, null]"
const first_passed = `["passed", null, null, null]`

fn Site.first_cell(self) -> (Text, Int) {
  map = @county.get("{@path}/map")
  (map.text_at("stages.0.0"), map.int_at("planting_seasons.0.0"))
}

test "a survey is answered with its figures, and kept" {
  with_server(() => {
    site = set_up_site()
    reply = site.submit("[88.5, 100, null, 100]", "[0.1, null, null, 0.3]")
    expect reply.status() == 201 and reply.text_at("submitted.name") == "north_operator"
    expect reply.json_at("figures")
      == `{"dug_m3":1150.000,"filled_m3":0.000,`
        + `"below_floor_m3":150.000,"ever_below_floor_m3":150.000,"dug_unapproved_m3":1150.000,`
        + `"topsoil_needed_m3":20.000,"unsurveyed_m2":100,"steep_cells":[[0,0]],`
        + `"below_floor_cells":[[0,0]],"dug_unapproved_cells":[[0,0]]}`

    expect site.surveyor.get("{site.path}/surveys/1").body == reply.body
    expect site.surveyor.get("{site.path}/surveys/1/readings").json_at("heights_m")
      == "[[88.500,100.000,null,100.000]]"
    expect site.surveyor.get("{site.path}/surveys").int_at("items.size") == 1
    expect site.surveyor.get("{site.path}/surveys/2").status() == 404
    expect refusal(site.submit("[100, 100, 100, 100]")) == "409 survey_pending"
  })
}

test "a survey that doesn't fit the site, or isn't the operator's, is refused" {
  with_server(() => {
    site = set_up_site()
    for heights in ["[100]", "[null, null, null, null]", "[1, 1, 1, 5501]", "[1, 1, 1, 1.0001]"] {
      expect site.submit(heights).status() == 400
    }

    expect site.submit("[1, 1, 1, null]", "[0, 0, 0, 0.3]").text_at("field") == "topsoil_m"
    early = survey_body(Clock.now() + 1h, "[1, 1, 1, 1]")
    expect refusal(site.operator.post("{site.path}/surveys", early)) == "409 survey_in_future"
    expect refusal(site.surveyor.post("{site.path}/surveys", early)) == "403 wrong_role"
  })
}

test "a survey can't be dated before 1970" {
  with_server(() => {
    site = set_up_site()
    statuses = [
      "0000-01-01T00:00:00+23:59",
      "1969-12-31T23:59:59Z",
      "1969-12-31T23:59:59.9999999Z",
      "1970-01-01T00:59:59+01:00",
      "1970-01-01T00:00:00Z",
    ].map(date => {
      body = `{"measured_at":"` + date + `","heights_m":[[100,100,100,100]]}`
      site.operator.post("{site.path}/surveys", body).status()
    })

    expect statuses == [400, 400, 400, 400, 201]
  })
}

test "a survey has to give the topsoil of ground that's in aftercare or restored" {
  with_server(() => {
    site = site_at(:finished, three_phase_plan())
    site.survey(shaped, first_topsoiled)
    expect site.first_cell() == ("aftercare", 0)
    expect refusal(site.submit(shaped)) == "409 topsoil_missing"

    expect site.inspect(first_passed).status() == 201
    expect refusal(site.submit(shaped)) == "409 topsoil_missing"
    expect refusal(site.submit(shaped, "[null, 0.3, null, null]")) == "409 topsoil_missing"
    expect site.report(shaped, first_topsoiled).int_at("number") == 3
    expect site.first_cell() == ("restored", 1)
  })
}

test "missing topsoil is the last of a survey's refusals" {
  with_server(() => {
    site = site_at(:finished, three_phase_plan())
    site.plant_first_cell()
    expect site.submit("[98, null, 100, 100]", "[null, 0.3, null, null]").status() == 400
    for (offset, code) in [(24h, "survey_in_future"), (-1h, "survey_out_of_order")] {
      body = survey_body(Clock.now() + offset, shaped)
      expect refusal(site.operator.post("{site.path}/surveys", body)) == "409 {code}"
    }

    expect site.submit(shaped, first_topsoiled).status() == 201
    expect refusal(site.submit(shaped)) == "409 survey_pending"
  })
}

test "a cell with seasons may be left out, and loses them to a topsoil that's measured as 0" {
  with_server(() => {
    site = site_at(:finished, three_phase_plan())
    site.plant_first_cell()
    site.survey("[null, 100, 100, 100]")
    expect site.first_cell() == ("unsurveyed", 1)
    expect refusal(site.submit(shaped)) == "409 topsoil_missing"

    site.survey(shaped, "[0, null, null, null]")
    expect site.first_cell() == ("earthworks", 0)
    expect site.standing().json_at("remaining_cost") == "960.00"
    expect site.submit(shaped).status() == 201
  })
}

test "a plan that asks for no topsoil needs none measured" {
  with_server(() => {
    site = site_at(:finished, three_phase_plan(topsoil_m: 0))
    site.survey(shaped)
    expect site.inspect(first_passed).status() == 201
    site.survey(shaped)
    expect site.first_cell() == ("restored", 1)
  })
}

test "a survey counts only once the surveyor has verified it" {
  with_server(() => {
    site = set_up_site()
    for verdict in ["rejected", "verified"] {
      number = site.submit("[97, 100, 100, null]").int_at("number")
      expect site.standing().int_at("open_area_m2") == 0
      own_review =
        site.operator.post("{site.path}/surveys/{number}/review", `{"verdict":"verified"}`)
      expect refusal(own_review) == "403 wrong_role"
      expect site.review(number, verdict).status() == 201
      expect site.operator.get("{site.path}/surveys/{number}").text_at("review.verdict") == verdict
    }

    expect site.stages() == `["earthworks","untouched","untouched","untouched"]`
    standing = site.standing()
    expect standing.int_at("verified_survey.number") == 2 and standing.int_at("open_area_m2") == 100
    expect standing.json_at("remaining_cost") == "1180.00"
  })
}

test "a review is final, and an older survey can't replace a newer one" {
  with_server(() => {
    site = set_up_site()
    site.survey("[100, 100, 100, 100]")
    stale = survey_body(Clock.now() - 1h, "[100, 100, 100, 100]")
    expect refusal(site.operator.post("{site.path}/surveys", stale)) == "409 survey_out_of_order"

    expect site.submit("[100, 100, 100, 100]").status() == 201
    expect refusal(site.review(1, "rejected")) == "409 already_reviewed"
    expect site.review(3, "verified").status() == 404
    expect site.standing().json_at("has_pending_survey") == "true"
  })
}

test "after a rejection, a decision rests on the survey before it" {
  with_server(() => {
    site = site_at(:approved, three_phase_plan())
    expect site.submit("[80, 100, 100, 100]").json_at("figures.below_floor_m3") == "1000.000"
    expect site.review(2, "rejected").status() == 201
    reply = site.decide(`{"release":15460}`)
    expect reply.status() == 201 and reply.int_at("survey") == 1
    expect reply.json_at("retained") == "4540.00"
  })
}

test "a survey that's held back until after an approval shows none of that digging as unapproved" {
  with_server(() => {
    site = site_at(:approved, three_phase_plan())
    wait(1m)
    held_back = survey_body(Clock.now(), "[100, 92, 100, 100]")
    wait(1m)
    expect site.decide(`{"approve_phase":2}`).status() == 201

    report = site.operator.post("{site.path}/surveys", held_back)
    expect report.json_at("figures.dug_unapproved_m3") == "0.000"
    expect site.review(2, "verified").status() == 201
    expect site.decide(`{"release":1}`).status() == 201
  })
}

test "of two verdicts that race, the ground follows the one that's recorded" {
  with_server(() => {
    site = set_up_site()
    expect site.submit("[97, 100, 100, 100]").status() == 201
    verdicts = ["verified", "rejected"]
    replies = simulate(only: [], () => tasks.map_index(2, at => site.review(1, verdicts[at])))
    expect replies.map(reply => reply.status()).sorted() == [201, 409]
    is_verified = replies[0].status() == 201
    recorded = site.operator.get("{site.path}/surveys/1").text_at("review.verdict")
    expect (recorded == "verified") == is_verified
    expect site.standing().int_at("open_area_m2") == if is_verified { 100 } else { 0 }
  })
}

test "whatever fails, a review and its effect on the ground are saved together or not at all" {
  with_server(() => {
    site = set_up_site()
    expect site.submit("[97, 100, 100, 100]").status() == 201
    reply = simulate(() => site.review(1, "verified"))
    is_saved = site.operator.get("{site.path}/surveys/1").json_at("review") != "null"
    expect is_saved or reply.end is not :status(201)
    standing = site.standing()
    expect standing.int_at("open_area_m2") == if is_saved { 100 } else { 0 }
    expect standing.json_at("has_pending_survey") == "{not is_saved}"
  })
}

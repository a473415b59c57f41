// Approving phases, and releasing the deposit.
import tasks
import server/scenarios { wait }
import ../main { with_server }
import ../samples { narrow_plan }
import ../scenes { refusal, set_up_site, site_at, survey_body }

with scenarios

type Race = approval | payment | survey

test "a decision states which cells may be dug, and how much is released" {
  with_server(() => {
    site = set_up_site()
    site.survey("[100, 100, 100, 100]")
    expect site.standing().json_at("next_phase")
      == `{"phase":1,"open_area_m2":200,"deposit_needed":9080.00,"refusal":"deposit_short"}`
    expect refusal(site.decide(`{"approve_phase":1}`)) == "409 deposit_short"
    expect site.pay(10_000).status() == 201
    expect site.standing().json_at("next_phase.refusal") == "null"

    reply = site.decide(`{"approve_phase":1,"release":900,"note":"Dig from the west."}`)
    expect reply.status() == 201 and reply.json_at("may_dig") == "[[0,0],[0,1]]"
    expect reply.json_at("released") == "900.00" and reply.json_at("retained") == "9100.00"
    expect site.operator.get("{site.path}/decisions/1").body == reply.body
    expect site.operator.get("{site.path}/decisions").int_at("items.0.approved_phase") == 1
    expect site.stages() == `["digging","digging","untouched","untouched"]`
  })
}

test "only the county decides, and a decision has to decide something" {
  with_server(() => {
    site = site_at(:approved)
    for person in [site.operator, site.surveyor, site.ecologist] {
      expect refusal(person.post("{site.path}/decisions", `{"release":1}`)) == "403 wrong_role"
    }

    expect site.decide(`{}`).status() == 400 and site.decide(`{"release":-1}`).status() == 400
    expect refusal(site.decide(`{"release":92233720368547758.07}`)) == "409 deposit_short"
  })
}

test "a decision needs a survey of every phase that isn't finished" {
  with_server(() => {
    site = site_at(:approved, narrow_plan())
    for heights in ["[null, 100, 100, 100]", "[95, 100, null, 100]"] {
      site.survey(heights)
      expect refusal(site.decide(`{"release":1}`)) == "409 survey_incomplete"
      expect site.standing().text_at("next_phase.refusal") == "survey_incomplete"
    }

    site.survey("[95, 100, 100, null]")
    expect site.decide(`{"release":1}`).status() == 201

    expect site.finish(1).status() == 204
    site.survey("[null, 100, 100, null]")
    expect site.stages() == `["unsurveyed","untouched","untouched","untouched"]`
    expect site.decide(`{"release":1}`).json_at("remaining_cost") == "4080.00"
  })
}

test "a clock that's set back to before a survey can't make it recent again" {
  with_server(() => {
    var site = site_at(:approved)
    site.wait_a_year()
    site.shift_clock(-24h * 366)
    expect refusal(site.decide(`{"release":1}`)) == "409 clock_behind"
  })
}

test "releases that race can't take more than the surplus between them" {
  with_server(() => {
    site = site_at(:approved)
    replies = simulate(only: [], () => tasks.map_index(3, _ => site.decide(`{"release":5000}`)))
    expect replies.count(reply => reply.status() == 201) == 2
    expect site.standing().json_at("deposit.retained") == "10000.00"
  })
}

test "when the same approval, payment or survey is sent three times at once, one counts" {
  race = each(Race.all)
  with_server(() => {
    site = site_at(:paid)
    wait(1m)
    survey = survey_body(Clock.now(), "[100, 100, 100, 100]")
    replies = simulate(only: [], () => tasks.map_index(3, _ => match race {
      :approval => site.decide(`{"approve_phase":1,"release":100}`)
      :payment => site.pay(100, "bond 2")
      :survey => site.operator.post("{site.path}/surveys", survey)
    }))

    expect replies.map(reply => reply.status()).sorted() == [201, 409, 409]
    expect site.standing().json_at("deposit.retained") == match race {
      :approval => "19900.00"
      :payment => "20100.00"
      :survey => "20000.00"
    }
  })
}

test "whatever fails, a release that's acknowledged is kept, and a retry doesn't repeat it" {
  with_server(() => {
    site = site_at(:approved)
    retrier = site.acting_as(site.county.with_header("idempotency-key", "k"))
    reply = simulate(() => retrier.decide(`{"release":100}`))
    if reply.end is :status(201) {
      expect site.standing().json_at("deposit.released") == "100.00"
    }

    expect retrier.decide(`{"release":100}`).int_at("number") == 2
    expect site.standing().json_at("deposit.released") == "100.00"
    expect site.county.get("{site.path}/decisions").int_at("items.size") == 2
  })
}

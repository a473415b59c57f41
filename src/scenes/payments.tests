// Recording payments, and cancelling them.
import json
import tasks
import server/scenarios { kill, start }
import ../main { with_server }
import ../samples { three_phase_plan }
import ../scenes { dearer_fill, refusal, set_up_site, sign_up, site_at }
import ../units { Money }

with scenarios

type Small = Int where 1 <= it <= 4
type Booking = pay(amount: Small, bond: Small) | cancel(Small) | release(Small) | restart
type Bookings = List<Booking> where it.size <= 16
data Booked { amount: Int, bond: Int, is_cancelled: Bool = false }

fn total_paid(booked: [Booked]) -> Int {
  booked.filter(it => not it.is_cancelled).sum(it => it.amount)
}

test "a payment is recorded by the county, and has to be an amount that can be counted" {
  with_server(() => {
    site = set_up_site()
    own_payment = site.operator.post("{site.path}/payments", `{"amount":1,"reference":"a"}`)
    expect refusal(own_payment) == "403 wrong_role"
    expect site.pay(0).status() == 400 and site.pay(-1).status() == 400
    expect site.pay(Money.units(Int.max_value()), "a").status() == 201
    expect refusal(site.pay(0.01, "b")) == "409 deposit_too_large"
  })
}

test "payments add up, and each is counted once" {
  with_server(() => {
    site = set_up_site()
    site.survey("[97, 100, 100, 100]")
    expect site.pay(1_000, "bond 1").status() == 201
    expect site.standing().json_at("deposit.shortfall") == "180.00"
    expect refusal(site.pay(1_000, "Bond 1 ")) == "409 duplicate_payment"
    expect site.pay(200.5, "bond 2").status() == 201
    expect site.standing().json_at("deposit")
      == `{"paid":1200.50,"released":0.00,"retained":1200.50,"shortfall":0.00,"surplus":20.50}`

    first = site.operator.get("{site.path}/payments?limit=1")
    second = site.operator.get("{site.path}/payments?limit=1&from={first.text_at("next")}")
    expect first.text_at("items.0.reference") == "bond 1" and second.int_at("items.0.number") == 2
  })
}

test "a payment isn't counted again under a reference that's blank or has an invisible character" {
  with_server(() => {
    site = set_up_site()
    expect site.pay(100, "bond 1").status() == 201
    for reference in [" ", "bond\u{200b} 1", "bond\u{ad} 1", "\u{a0}\u{3000}", "bond 2\n"] {
      expect site.pay(100, reference).status() == 400
    }

    expect site.pay(100, "Bürgschaft 7/2027").status() == 201
    expect site.standing().json_at("deposit.paid") == "200.00"
  })
}

test "only the county cancels a payment, with a reason, and needs no survey to" {
  with_server(() => {
    (site, south) = (set_up_site(), set_up_site("south"))
    expect site.pay(100).status() == 201
    for reason in ["It bounced", ""] {
      for person in [site.operator, site.surveyor, site.ecologist] {
        expect refusal(site.acting_as(person).cancel(1, reason)) == "403 wrong_role"
      }

      expect site.acting_as(south.operator).cancel(1, reason).status() == 404
    }

    expect south.cancel(1).status() == 404
    expect site.county.post("{site.path}/payments/1/cancel", "\{}").status() == 400
    for size in [0, 2_001] { expect site.cancel(1, "ä".repeat(size)).status() == 400 }
    expect site.standing().json_at("deposit.paid") == "100.00"
    expect site.cancel(1, "ä".repeat(2_000)).status() == 201
  })
}

test "a mistyped payment is cancelled, and the right amount is recorded under its reference" {
  with_server(() => {
    site = site_at(:paid, three_phase_plan(), [45_400])
    reply = site.cancel(1, "An extra zero")
    expect reply.status() == 201 and reply.text_at("signed.name") == "county"
    expect reply.body
      == `{"payment":1,"amount":45400.00,"reason":"An extra zero","signed":`
        + reply.json_at("signed")
        + "}"
    expect site.standing().json_at("deposit")
      == `{"paid":0.00,"released":0.00,"retained":0.00,"shortfall":0.00,"surplus":0.00}`
    expect refusal(site.decide(`{"approve_phase":1}`)) == "409 deposit_short"

    receipt = site.pay(4_540, "Bond 1")
    expect receipt.status() == 201 and receipt.int_at("number") == 2
    expect site.decide(`{"approve_phase":1}`).status() == 201
    expect refusal(site.pay(1, "bond 1")) == "409 duplicate_payment"
  })
}

test "a payment is cancelled once, though a survey waits, and stays listed with its cancellation" {
  with_server(() => {
    site = site_at(:paid, three_phase_plan(), [])
    receipts = [site.pay(100, "bond 1"), site.pay(200, "bond 2")]
    expect not receipts[0].contains("cancelled")
    expect site.submit("[100, 100, 100, 100]").status() == 201
    reply = site.cancel(1)
    expect reply.status() == 201
    expect refusal(site.cancel(1, "Another reason")) == "409 already_cancelled"
    for number in [0, 3, -1, Int.max_value()] { expect site.cancel(number).status() == 404 }

    kill()
    start([])
    expect site.standing().json_at("deposit.paid") == "200.00"
    listed = site.operator.get("{site.path}/payments")
    expect listed.int_at("items.size") == 2
    for at, receipt in receipts {
      for field in ["number", "amount", "reference", "signed"] {
        expect listed.json_at("items.{at}.{field}") == receipt.json_at(field)
      }
    }

    expect listed.json_at("items.0.cancelled")
      == `{"reason":"It bounced","signed":` + reply.json_at("signed") + "}"
    expect listed.json_at("items.1.cancelled") == "null"
  })
}

test "a cancellation may leave a shortfall, and approved ground may still be dug" {
  with_server(() => {
    site = site_at(:paid, three_phase_plan(), [4_000, 540])
    expect site.decide(`{"approve_phase":1}`).status() == 201
    expect site.cancel(2).status() == 201
    expect site.standing().json_at("deposit")
      == `{"paid":4000.00,"released":0.00,"retained":4000.00,"shortfall":540.00,"surplus":0.00}`
    expect site.stages() == `["digging","untouched","untouched","untouched"]`
    expect site.operator.get("{site.path}/decisions/1").json_at("retained") == "4540.00"
    expect refusal(site.decide(`{"release":1}`)) == "409 deposit_short"
    expect site.pay(541, "bond 3").status() == 201
    expect site.decide(`{"release":1}`).status() == 201
  })
}

test "a cancellation leaves what was released as it is" {
  with_server(() => {
    site = site_at(:paid, three_phase_plan(), [5_000, 300])
    expect site.decide(`{"approve_phase":1,"release":460}`).status() == 201
    expect site.standing().json_at("deposit.surplus") == "300.00"
    expect site.cancel(2).status() == 201
    expect site.standing().json_at("deposit")
      == `{"paid":5000.00,"released":460.00,"retained":4540.00,"shortfall":0.00,"surplus":0.00}`
  })
}

test "a payment that bounces after a release is cancelled, and pays for nothing more" {
  with_server(() => {
    site = site_at(:paid, three_phase_plan(), [45_400])
    expect site.decide(`{"approve_phase":1,"release":100}`).status() == 201
    expect site.cancel(1).status() == 201
    owing = `{"paid":0.00,"released":100.00,"retained":-100.00,"shortfall":4640.00,"surplus":0.00}`
    expect site.standing().json_at("deposit") == owing
    kill()
    start([])
    expect site.standing().json_at("deposit") == owing
    expect site.stages() == `["digging","untouched","untouched","untouched"]`
    expect site.operator.get("{site.path}/decisions/1").json_at("retained") == "45300.00"

    expect refusal(site.decide(`{"approve_phase":2}`)) == "409 deposit_short"
    expect refusal(site.decide(`{"release":1}`)) == "409 deposit_short"
    expect refusal(site.amend(`"max_open_area_m2":300`)) == "409 deposit_short"
    expect site.pay(9_179.99, "bond 2").status() == 201
    expect refusal(site.decide(`{"approve_phase":2}`)) == "409 deposit_short"
    expect site.pay(0.01, "bond 3").status() == 201
    expect site.decide(`{"approve_phase":2}`).json_at("retained") == "9080.00"
  })
}

test "what the county is owed back is a shortfall, even with no ground open" {
  with_server(() => {
    site = site_at(:paid, three_phase_plan(), [500])
    expect site.decide(`{"release":500}`).status() == 201
    expect site.cancel(1).status() == 201
    expect site.standing().json_at("remaining_cost") == "0.00"
    expect site.standing().json_at("deposit")
      == `{"paid":0.00,"released":500.00,"retained":-500.00,"shortfall":500.00,"surplus":0.00}`
    expect refusal(site.decide(`{"release":0.01}`)) == "409 deposit_short"
    expect refusal(site.cancel(1)) == "409 already_cancelled"

    expect site.pay(500, "bond 2").status() == 201
    expect site.standing().json_at("deposit")
      == `{"paid":500.00,"released":500.00,"retained":0.00,"shortfall":0.00,"surplus":0.00}`
  })
}

test "a pit can be read, to the cent, after the largest payment is released and cancelled" {
  with_server(() => {
    site = site_at(:paid, three_phase_plan(), [Money.units(Int.max_value())])
    expect site.decide(`{"release":92233720368547758.07}`).status() == 201
    site.survey("[100, 100, 100, 101]")
    expect site.cancel(1).status() == 201

    standing = site.standing()
    expect standing.json_at("remaining_cost") == "1160.00"
    expect standing.json_at("deposit")
      == `{"paid":0.00,"released":92233720368547758.07,"retained":-92233720368547758.07,`
        + `"shortfall":92233720368548918.07,"surplus":0.00}`
    expect standing.text_at("next_phase.refusal") == "deposit_short"
    expect refusal(site.decide(`{"release":92233720368547758.07}`)) == "409 deposit_short"
    expect site.preview(`"max_open_area_m2":300`).text_at("refusal") == "deposit_short"
    expect site.amend(dearer_fill).status() == 201
  })
}

test "when two officers cancel a payment at once, it comes off once" {
  // With a second payment, the deposit has room for the first to come off twice.
  (amounts, left): (List<Money>, Text) = each(([100], "0.00"), ([100, 200], "200.00"))
  with_server(() => {
    site = site_at(:paid, three_phase_plan(), amounts)
    ann = sign_up("ann")
    expect site.county.put("/officers/ann", "").status() == 204
    officers = [copy site, site.acting_as(ann)]
    replies = simulate(only: [], () => tasks.map(officers, officer => officer.cancel(1)))
    winner = replies.find_where(reply => reply.status() == 201) else panic("neither got 201")
    expect refusal(replies[1 - winner]) == "409 already_cancelled"
    expect site.standing().json_at("deposit.paid") == left
    expect site.operator.get("{site.path}/payments").text_at("items.0.cancelled.signed.name")
      == officers[winner].county.name
  })
}

test "a cancellation that races a release is always taken, and nothing is released after it" {
  with_server(() => {
    site = site_at(:paid, three_phase_plan(), [100])
    replies = simulate(only: [], () => tasks.map_index(2, racer => match racer {
      0 => {
        expect site.cancel(1).status() == 201
        site.standing()
      }
      else => site.decide(`{"release":100}`)
    }))

    is_released = replies[1].status() == 201
    expect is_released or refusal(replies[1]) == "409 deposit_short"
    for standing in [copy replies[0], site.standing()] {
      expect standing.json_at("deposit.retained") == if is_released { "-100.00" } else { "0.00" }
    }
  })
}

test "whatever fails, a cancellation and its effect on the deposit are saved together or not at all" {
  with_server(() => {
    site = site_at(:paid, three_phase_plan(), [100, 200])
    reply = simulate(() => site.cancel(1))
    is_saved = site.operator.get("{site.path}/payments").json_at("items.0.cancelled") != "null"
    expect is_saved or reply.end is not :status(201)
    expect site.standing().json_at("deposit.paid") == if is_saved { "200.00" } else { "300.00" }
  })
}

// Its model is the list of payments, and how much was released.
test "what a pit has been paid is always the sum of its payments that aren't cancelled" (
  steps: Bookings,
) {
  set_time_limit(120s)

  // Few drawn histories would release enough for a cancellation to leave the county owed.
  early_release: List<Booking> = each([], [:release(4)])
  with_server(() => {
    site = site_at(:paid, three_phase_plan(), [])
    var booked = List<Booked>(), released = 0
    for step in [Booking.pay(2, 1), Booking.pay(3, 2)] + early_release + steps {
      match step {
        :pay(amount, bond) => {
          is_free = booked.all(it => it.is_cancelled or it.bond != bond)
          reply = site.pay(Money.units(100 * amount), "bond {bond}")
          expect reply.status() == if is_free { 201 } else { 409 }
          if is_free { booked.push(Booked { amount, bond }) }
        }
        :cancel(number) => {
          reply = site.cancel(number)
          if number > booked.size {
            expect reply.status() == 404
          } else if booked[number - 1].is_cancelled {
            expect refusal(reply) == "409 already_cancelled"
          } else {
            expect reply.status() == 201
            booked[number - 1].is_cancelled = true
          }
        }
        :release(amount) => {
          is_held = released + amount <= total_paid(booked)
          reply = site.decide(json.object().put("release", amount).finish())
          expect reply.status() == if is_held { 201 } else { 409 }
          if is_held { released += amount }
        }
        :restart => {
          kill()
          start([])
        }
      }

      (standing, retained) = (site.standing(), total_paid(booked) - released)
      expect standing.json_at("deposit.paid") == "{total_paid(booked)}.00"
      expect standing.json_at("deposit.retained") == "{retained}.00"
      expect standing.json_at("deposit.shortfall") == "{max(-retained, 0)}.00"
    }

    listed = site.operator.get("{site.path}/payments")
    expect listed.int_at("items.size") == booked.size
    for at, payment in booked {
      expect listed.json_at("items.{at}.amount") == "{payment.amount}.00"
      expect (listed.json_at("items.{at}.cancelled") != "null") == payment.is_cancelled
    }
  })
}

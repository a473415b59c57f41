// Appointing and dismissing the county's officers, and replacing its chief.
import tasks
import server/scenarios { TestClient, anonymous, checkpoint, kill, move_clock, start }
import ../main { with_server }
import ../scenes {
  log_in, office_of, officers_seen_by, refusal, register, role_body, set_up_site, sign_up, site_at,
}

with scenarios

// Restarts the server with this name for its chief officer, and returns the warnings in its log.
fn warnings_as(name: Str) -> List<Text> {
  kill()
  since = checkpoint()
  start(["COUNTY_NAME={name}", "COUNTY_PASSWORD={name} password"])
  since.log_lines().filter(line => line.contains("WARNING"))
}

// The same, but it logs them in.
fn restart_as(name: Str) -> TestClient {
  _ = warnings_as(name)
  log_in(name)
}

// Part of the warning that no chief was made.
const no_chief_made = "WARNING: no working admin has the admin's name"

type Person = county | heir | third | fourth
type Succession = join(Person) | restart(Person) | dismiss(Person, Person) | appoint(Person, Person)
type Successions = List<Succession> where it.size <= 12

test "the chief officer appoints and dismisses officers" {
  with_server(() => {
    (site, ann) = (set_up_site(), sign_up("ann"))
    expect ann.put("/officers/ann", "").status() == 403
    expect site.county.put("/officers/ann", "").status() == 204
    expect site.acting_as(ann).pay(1).status() == 201
    expect refusal(ann.put("/officers/north_operator", "")) == "403 wrong_role"
    expect site.county.delete("/officers/ann").status() == 204
    expect ann.get(site.path).status() == 404
  })
}

test "nobody who has had a role at a pit becomes an officer" {
  with_server(() => {
    site = set_up_site()
    expect refusal(site.county.put("/officers/north_operator", "")) == "409 role_conflict"
    expect site.county.delete("{site.path}/people/north_operator").status() == 204
    expect refusal(site.county.put("/officers/north_operator", "")) == "409 role_conflict"
  })
}

test "someone who's offered a seat and an office at once gets just one" {
  with_server(() => {
    (site, _) = (set_up_site(), sign_up("ann"))
    offers = [("{site.path}/people/ann", role_body("operator")), ("/officers/ann", "")]
    replies =
      simulate(only: [], () => tasks.map(offers, ((path, body)) => site.county.put(path, body)))
    expect replies.map(reply => reply.status()).sorted() == [204, 409]
  })
}

test "a new chief dismisses an earlier one, who stays dismissed and whose records stay signed" {
  with_server(() => {
    site = set_up_site()
    retrier = site.acting_as(site.county.with_header("idempotency-key", "k"))
    signed = retrier.pay(100).json_at("signed")
    heir = restart_as("heir")
    for chief in [site.county, heir] {
      expect refusal(chief.delete("/officers/heir")) == "403 outranked"
    }

    expect heir.delete("/officers/county").status() == 204
    expect site.standing().status() == 404 and site.decide(`{"release":1}`).status() == 404
    expect not retrier.pay(100).contains("bond 1")
    expect heir.get("{site.path}/payments").json_at("items.0.signed") == signed

    county = restart_as("county")
    expect county.get(site.path).status() == 404
    expect county.delete("/officers/heir").status() == 403
    expect heir.put("/officers/county", "").status() == 204
    expect county.delete("/officers/heir").status() == 403
  })
}

test "a new chief finds the officers whom a thief appointed, and dismisses them by those names" {
  with_server(() => {
    (site, lookalike) = (set_up_site(), "c\u{43e}unty")
    (otto, mallory, _) = (sign_up("otto"), sign_up("mallory"), sign_up(lookalike))
    for name in [lookalike, "mallory", "otto"] {
      expect site.county.put(office_of(name), "").status() == 204
    }

    expect site.county.delete("/officers/otto").status() == 204
    chief = restart_as("chief2")
    expect officers_seen_by(chief)
      == [("county", true), ("mallory", false), (lookalike, false), ("chief2", true)]
    for person in [copy mallory, otto, site.operator] {
      expect person.get("/officers").status() == 403
    }

    expect anonymous().get("/officers").status() == 401
    for name in ["county", "mallory", lookalike] {
      expect chief.delete(office_of(name)).status() == 204
    }

    expect chief.get("/officers").body == `{"officers":[{"name":"chief2","is_chief":true}]}`
    expect mallory.get(site.path).status() == 404
  })
}

test "an account is dated by the server's clock, and setting that back hides no officer" {
  with_server(() => {
    for name in ["zoe", "ann"] {
      _ = sign_up(name)
      expect log_in("county").put(office_of(name), "").status() == 204
      move_clock(-1h)
    }

    expect officers_seen_by(restart_as("county")).map(it => it.0) == ["ann", "county", "zoe"]
  })
}

test "a restart warns that no chief was made only if the name isn't a sitting chief's" {
  with_server(() => {
    _ = sign_up("mallory")
    for name in ["county", "chief2", "county", "County", " county "] {
      expect warnings_as(name) == []
    }

    chief = log_in("chief2")
    expect chief.delete("/officers/county").status() == 204
    for name in ["county", "mallory"] {
      expect warnings_as(name).any(line => line.contains(no_chief_made))
      expect officers_seen_by(chief) == [("chief2", true)]
    }
  })
}

test "a chief's name may have an @" {
  with_server(() => {
    name = "chief@example.com"
    expect officers_seen_by(restart_as(name)) == [("county", true), (name, true)]
    heir = restart_as("heir")
    expect heir.delete(office_of(name)).status() == 204
    expect officers_seen_by(heir) == [("county", true), ("heir", true)]
  })
}

test "a chief who's being dismissed can't strike back, or decide once that's answered" {
  with_server(() => {
    site = site_at(:approved)
    heir = restart_as("heir")
    replies = simulate(only: [], () => tasks.map_index(3, racer => match racer {
      0 => {
        expect heir.delete("/officers/county").status() == 204
        heir.get(site.path)
      }
      1 => site.county.delete("/officers/heir")
      else => site.decide(`{"release":100}`)
    }))

    expect replies[1].status() == 403
    released = if replies[2].status() == 201 { "100.00" } else { "0.00" }
    for standing in [copy replies[0], heir.get(site.path)] {
      expect standing.json_at("deposit.released") == released
    }
  })
}

// Its model is the order in which the accounts were made, and who is a chief or an officer now.
test "however chiefs come and go, only a later one removes one, and that's for good" (
  steps: Successions,
) {
  set_time_limit(120s)
  with_server(() => {
    var clients = Map.of_pairs([(Person.county, log_in("county"))])
    var made: List<Person> = [:county], chiefs = Set.of(made), officers = Set<Person>()
    path = "/pits/{register(log_in("county"), "North").text_at("id")}"
    for step in [Succession.restart(:heir)] + steps {
      match step {
        :join(name) => {
          if made.has(name) { continue }
          clients[name] = sign_up(name.name)
          made.push(name)
        }
        :restart(name) => {
          // The log warns just when this start leaves no chief of that name.
          warnings = warnings_as(name.name).map(line => line.contains(no_chief_made))
          expect warnings == if made.has(name) and not chiefs.has(name) { [true] } else { [] }
          clients[name] = log_in(name.name)
          if not made.has(name) {
            made.push(name)
            chiefs.add(name)
          }
        }
        :dismiss(by, name) | :appoint(by, name) => {
          (some(by_order), some(order)) = (made.find(by), made.find(name)) else continue
          (client, office) = (clients.get(by) else panic("it was made"), "/officers/{name}")
          is_dismissal = step is :dismiss(_, _)
          reply = if is_dismissal { client.delete(office) } else { client.put(office, "") }
          may = chiefs.has(by) and (not chiefs.has(name) or (is_dismissal and order < by_order))
          expect reply.status() == if may { 204 } else { 403 }
          if may {
            _ = chiefs.swap_remove(name)
            _ = if is_dismissal { officers.swap_remove(name) } else { officers.add(name) }
          }
        }
      }

      // The pit has no survey, so it's a 409 that shows the right to decide.
      for name, client in clients {
        status = client.post("{path}/decisions", `{"release":1}`).status()
        expect status == if chiefs.has(name) or officers.has(name) { 409 } else { 404 }
      }

      // Every chief can find just those people, and nobody else can ask.
      county = made.filter(name => chiefs.has(name) or officers.has(name))
      for name, client in clients {
        if chiefs.has(name) {
          expect officers_seen_by(client) == county.map(it => (Text(it.name), chiefs.has(it)))
        } else {
          expect client.get("/officers").status() == 403
        }
      }
    }
  })
}

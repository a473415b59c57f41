// Joining, and the sessions of an account.
import json
import server/scenarios { anonymous, as_user }
import ../main { with_server }
import ../samples { three_phase_plan }
import ../scenes {
  Site, log_in, office_of, officers_seen_by, refusal, role_body, send_login, set_up_site, sign_up,
  site_at,
}

with scenarios

// Whether people can join under names that begin like this. If so, the county can appoint them.
fn is_usable(site: Site, name: Str) -> Bool {
  (as_officer, as_surveyor) = ("{name}1", "{name}2")
  reply = send_login("/join", as_officer)
  if reply.status() != 200 {
    expect refusal(reply) == "400 bad_name"
    return false
  }

  expect site.county.put(office_of(as_officer), "").status() == 204
  expect officers_seen_by(site.county) == [("county", true), (as_officer, false)]
  expect site.county.delete(office_of(as_officer)).status() == 204

  seat = "{site.path}/people/{as_surveyor.percent_encode()}"
  expect send_login("/join", as_surveyor).status() == 200
  expect site.county.put(seat, role_body("surveyor")).status() == 204
  expect site.county.delete(seat).status() == 204
  true
}

test "nobody joins under a name with an @, and the refusal says why" {
  with_server(() => {
    for name in ["olga@example.com", "olga@north", "@olga"] {
      in_json = json.object().put("name", name).put("password", "a long password").finish()
      for reply in [send_login("/join", name), anonymous().post("/join", in_json)] {
        expect refusal(reply) == "400 bad_name" and reply.text_at("message").contains("@")
      }

      expect send_login("/login", name).status() == 401
    }

    _ = sign_up("Olga Berg")
    expect log_in("county").put(office_of("Olga Berg"), "").status() == 204
  })
}

test "whoever joins can be appointed and dismissed, with any ASCII character in their name" {
  with_server(() => {
    site = set_up_site()
    expect is_usable(site, "")
    for code in 0..128 {
      character = Char(u8(code))
      expect is_usable(site, "no{code}{character}b")
        == (character is ' '..='~' and character is not '/' | '@')
    }
  })
}

test "whoever joins can be appointed and dismissed, whatever their name is" (name: Text) {
  with_server(() => { _ = is_usable(set_up_site(), name) })
}

test "a name that's missing, sent twice or can't be read is a bad name" {
  with_server(() => {
    for fields in ["", "name=olga&name=olga@north&", "name=%ff&"] {
      reply = anonymous().post("/join", "{fields}password=a+long+password", :form)
      expect refusal(reply) == "400 bad_name"
    }
  })
}

test "a new password ends the old sessions" {
  with_server(() => {
    ann = sign_up("ann")
    reply =
      ann.put("/password", `{"old_password":"ann password","new_password":"a better password"}`)
    expect ann.get("/pits").status() == 401
    expect as_user("ann").with_login(reply).get("/pits").status() == 200
  })
}

test "logging out ends just that session" {
  with_server(() => {
    site = site_at(:approved, three_phase_plan())
    second = log_in(site.operator.name)
    expect second.post("/logout", "").status() == 204
    expect second.get(site.path).status() == 401
    expect site.operator.get(site.path).status() == 200
  })
}

// Signing up and logging in. An account has no rights until the county gives it some. Accounts
// can't be deleted, so a name on a record always means the same person.
import error
import json { Json }
import settings
import server/account { Password }
import server/http { Anyone, NoLimit, Request, Response, SignedIn, Staff }
import server/members
import server/verbs { Verbs }
import ./access
import ./state { chief_role, database, officer_role }

pub fn add_routes(edit router: http.Router<Text>) {
  router.write("POST /logout", log_out)
  router.read("GET /officers", list_officers)
  router.write("PUT /officers/:name", appoint_officer)
  router.write("DELETE /officers/:name", dismiss_officer)

  // These hash a password, so they get a longer time limit.
  router.with(members.slow, group => {
    group.write("POST /join", join)
    group.write("POST /login", log_in)
    group.write("PUT /password", change_password)
  })
}

// Makes the chief officer that the settings name, if the name is new. They get a higher role than
// anyone has, and server/members lets staff change only the roles that are lower than their own.
pub fn add_chief_from_env() {
  everyone = database.members()

  // server/members warns of any member with that name whose role is lower than the one asked for.
  name = settings.text("COUNTY_NAME") else return
  if everyone.by_name(name) is some(named) and named.role >= chief_role { return }

  highest = everyone.list().items.map(member => member.role).max() else 0
  role = max(highest + 1, chief_role)
  members.add_admin_from_env("COUNTY_NAME", "COUNTY_PASSWORD", database, role: role)
}

// server/members limits the rate of these two itself.
fn join(_: Anyone<NoLimit>, request: Request) -> Response {
  // server/members doesn't find an unconfirmed address by name, so the county couldn't appoint it.
  if members.login_in(request, "name").name.has('@') {
    fail error.bad_request(
      "a name can't have an @, since nobody can tell here whose address it is",
      code: "bad_name",
    )
  }

  members.sign_up_by_name(request, database)
}

fn log_in(_: Anyone<NoLimit>, request: Request) -> Response {
  members.log_in_by_name(request, database)
}

fn log_out(caller: SignedIn<Text>, request: Request) -> Response {
  members.log_out(request, caller, database)
}

data Passwords is Json { old_password: Password, new_password: Password }

// This ends all of the caller's sessions, and answers with a new one.
fn change_password(caller: SignedIn<Text>, request: Request, sent: Passwords) -> Response {
  members.new_password(
    request,
    caller,
    sent.old_password,
    sent.new_password,
    database,
    (_, member) => member.to_response(),
  )
}

data Officer { name: Text, is_chief: Bool }
data Officers is Json { officers: List<Officer> }

// Everyone who has the county's rights, in the order in which their accounts were made.
fn list_officers(caller: Staff<Text>, request: Request) -> Officers {
  access.check_is_chief(caller.role)
  everyone = database.members()

  // Anyone may join, so there may be a great many to go through.
  request.compute(() => {
    county = everyone.list().items.filter(member => member.role >= officer_role)
    Officers {
      officers: county.map(it => Officer { name: it.name, is_chief: it.role >= chief_role }),
    }
  })
}

fn appoint_officer(caller: Staff<Text>, request: Request, name: Str) -> Response {
  set_role(caller, request, name, officer_role)
}

fn dismiss_officer(caller: Staff<Text>, request: Request, name: Str) -> Response {
  set_role(caller, request, name, 0)
}

fn set_role(caller: Staff<Text>, request: Request, name: Str, role: Int) -> Response {
  database.write(request, caller, (state, tx) => {
    access.check_is_chief(tx.role)
    member = error.found(tx.members.by_name(name))

    if role >= officer_role and member.role >= chief_role {
      fail error.forbidden("a chief officer can only be dismissed", code: "outranked")
    }

    // An officer sees every pit, including those of an operator's rivals.
    if role >= officer_role and state.seats.count_by(it => it.member, member.id) > 0 {
      fail error.conflict("that person has, or has had, a role at a pit", code: "role_conflict")
    }

    members.set_role(edit tx, member.id, role, members.as_staff(caller), database)
    tx.withhold_stored_responses(member.id)
    http.empty(204)
  })
}

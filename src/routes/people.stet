// The county appoints each pit's operators, surveyors and ecologists.
import error
import json { Json }
import server/http { Request, Response, SignedIn }
import server/verbs { Verbs }
import ../access
import ../state { Role, Seat, database, officer_role }

pub fn add_routes(edit router: http.Router<Text>) {
  router.read("GET /pits/:pit_id/people", list)
  router.write("PUT /pits/:pit_id/people/:name", appoint)
  router.write("DELETE /pits/:pit_id/people/:name", dismiss)
}

data Person is Json { name: Text, role: Role, is_current: Bool }
data People is Json { people: List<Person> }

fn list(caller: SignedIn<Text>, request: Request, pit_id: Str) -> People {
  seats = database.read(request, state => {
    viewer = access.viewer_for(state, caller, pit_id)
    state.seats.all().under(viewer.pit_id()).to_list()
  })

  members = database.members()
  people = seats.map((((_, member_id), seat)) => {
    member = members.get(member_id) else panic("accounts are never deleted")
    Person { name: member.name, role: seat.role, is_current: seat.is_current }
  })

  People { people }
}

type SeatRole = Role where it != :county, "must be operator, surveyor or ecologist"
data Appointment is Json { role: SeatRole }

fn appoint(
  caller: SignedIn<Text>,
  request: Request,
  pit_id: Str,
  name: Str,
  new: Appointment,
) -> Response {
  database.write(request, caller, (state, tx) => {
    _ = access.writer_for(state, tx, pit_id, :county)
    member = error.found(tx.members.by_name(name))
    held = state.seats.get((pit_id, member.id))?.role
    if member.role >= officer_role or (held is not none and held != new.role) {
      fail error.conflict("that person has, or has had, another role here", code: "role_conflict")
    }

    state.seats.put((pit_id, member.id), Seat { role: new.role, is_current: true })
    http.empty(204)
  })
}

fn dismiss(caller: SignedIn<Text>, request: Request, pit_id: Str, name: Str) -> Response {
  database.write(request, caller, (state, tx) => {
    _ = access.writer_for(state, tx, pit_id, :county)
    member = error.found(tx.members.by_name(name))
    seat = error.found(state.seats.get((pit_id, member.id)))
    state.seats.put((pit_id, member.id), Seat { ..seat, is_current: false })
    tx.withhold_stored_responses(member.id)
    http.empty(204)
  })
}

// Registering a pit, and reading what's known about it.
import json { Json }
import server/http { Created, Reply, Request, Response, SignedIn, Staff }
import server/private_rows { Private }
import server/verbs { Verbs }
import ../access
import ../pit { Name, Pit }
import ../plan { Plan }
import ../state { database }
import ./limits

pub fn add_routes(edit router: http.Router<Text>) {
  router.read("GET /pits", list)
  router.with(limits.whole_site, group => {
    group.write("POST /pits", register)
    group.read("GET /pits/:pit_id/plan", show_plan)
  })
}

data NewPit is Json { name: Name, plan: Plan }
data PitSummary is Json { id: Text, name: Text }

fn register(caller: Staff<Text>, request: Request, new: NewPit) -> Response {
  pit = Pit(new.name, new.plan.lay_out())
  database.write(request, caller, (state, tx) => {
    id = tx.new_id()
    state.pits.insert(id, Private(id, pit))
    Created(PitSummary { id, name: new.name }).respond()
  })
}

data Pits is Json { pits: List<PitSummary> }

fn list(caller: SignedIn<Text>, request: Request) -> Pits {
  database.read(request, state => {
    pits = access.visible_pits(state, caller).map(id => {
      access.viewer_for(state, caller, id).read_pit(state, pit => PitSummary { id, name: pit.name })
    })

    Pits { pits }
  })
}

fn show_plan(caller: SignedIn<Text>, request: Request, pit_id: Str) -> Plan {
  database.read(request, state => {
    access.viewer_for(state, caller, pit_id).read_pit(state, pit => pit.plan())
  })
}

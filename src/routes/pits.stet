// Registering a pit.
import json { Json }
import server/http { Created, Reply, Request, Response, Staff }
import server/private_rows { Private }
import server/verbs { Verbs }
import ../pit { Name, Pit }
import ../state { database }

pub fn add_routes(edit router: http.Router<Text>) { router.write("POST /pits", register) }

data NewPit is Json { name: Name }
data PitSummary is Json { id: Text, name: Text }

fn register(caller: Staff<Text>, request: Request, new: NewPit) -> Response {
  database.write(request, caller, (state, tx) => {
    id = tx.new_id()
    state.pits.insert(id, Private(id, Pit { name: new.name }))
    Created(PitSummary { id, name: new.name }).respond()
  })
}

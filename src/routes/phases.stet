// The operator gives up a phase once it has been dug.
import server/http { Request, Response, SignedIn }
import server/verbs { Verbs }
import ../access
import ../plan { Phase }
import ../state { database }
import ./limits

pub fn add_routes(edit router: http.Router<Text>) {
  router.with(
    limits.whole_site,
    group => group.write("POST /pits/:pit_id/phases/:phase/finish", finish),
  )
}

fn finish(caller: SignedIn<Text>, request: Request, pit_id: Str, phase: Phase) -> Response {
  database.write(request, caller, (state, tx) => {
    viewer = access.writer_for(state, tx, pit_id, :operator)
    viewer.change_pit(edit state, pit => pit.finish_digging(phase, tx.now))
    http.empty(204)
  })
}

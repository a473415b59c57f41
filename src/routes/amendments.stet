// The county amends a pit's plan, and anyone who may see the pit can try an amendment first.
import error
import format
import json { Json }
import server/http { Created, Later, Reply, Request, Response, SignedIn }
import server/verbs { Verbs }
import ../access
import ../pit { Outcome }
import ../plan { Changes }
import ../records { Amendment, Reason, Signature }
import ../refusal { Refusal }
import ../state { database }
import ../units { Money }
import ./limits
import ./paging { Page, Wanted }

pub fn add_routes(edit router: http.Router<Text>) {
  router.read("GET /pits/:pit_id/amendments", list)
  router.with(limits.with_changes, group => {
    group.write("POST /pits/:pit_id/amendments", amend)
    group.read("POST /pits/:pit_id/amendments/preview", preview)
  })

  router.with(limits.whole_site, group => group.read("GET /pits/:pit_id/amendments/:number", show))
}

data Proposal is Json { reason: Reason, changes: format.Flat<Changes> }
data Notice is Json { number: Int, reason: Text, signed: Signature, outcome: format.Flat<Outcome> }

fn notice(number: Int, amendment: Amendment) -> Notice {
  Notice {
    number,
    reason: amendment.reason,
    signed: amendment.signed,
    outcome: format.Flat(amendment.outcome),
  }
}

fn amend(caller: SignedIn<Text>, request: Request, pit_id: Str, body: Later<Proposal>) -> Response {
  // An outsider gets 404 whatever they send, and the body is read before other writers are held up.
  database.read(request, state => { _ = access.viewer_for(state, caller, pit_id) })
  proposal = body.read()
  database.write(request, caller, (state, tx) => {
    viewer = access.writer_for(state, tx, pit_id, :county)
    replaced = viewer.read_pit(state, pit => pit.plan())
    layout = replaced.amended(proposal.changes.value)
    outcome = viewer.change_pit(edit state, pit => pit.amend(layout, tx.now))
    amendment = Amendment {
      replaced,
      outcome,
      reason: proposal.reason,
      signed: access.signature(tx),
    }

    number = viewer.add_record(edit state.amendments, amendment)
    Created(notice(number, amendment)).respond()
  })
}

data Forecast { outcome: format.Flat<Outcome>, refusal: Refusal? }
Forecast is Json { writes_null = true }

fn preview(
  caller: SignedIn<Text>,
  request: Request,
  pit_id: Str,
  body: Later<Proposal>,
) -> Forecast {
  now = Clock.now()
  database.read(request, state => {
    pit = access.viewer_for(state, caller, pit_id).read_pit(state, stored => copy stored)
    layout = pit.plan().amended(body.read().changes.value)
    tried = pit.preview(layout, now) catch refusal { fail refusal.to_error() }
    Forecast { outcome: format.Flat(tried.outcome), refusal: tried.refusal }
  })
}

fn show(caller: SignedIn<Text>, request: Request, pit_id: Str, number: Int) -> Notice {
  database.read(request, state => {
    viewer = access.viewer_for(state, caller, pit_id)
    notice(number, error.found(viewer.record(state.amendments, number)))
  })
}

data Summary {
  number: Int,
  reason: Text,
  signed: Signature,
  open_area_m2: Int,
  remaining_cost: Money,
}

Summary is Json

fn summary(number: Int, amendment: Amendment) -> Summary {
  Summary {
    number,
    reason: amendment.reason,
    signed: amendment.signed,
    open_area_m2: amendment.outcome.open_area_m2,
    remaining_cost: amendment.outcome.remaining_cost,
  }
}

fn list(caller: SignedIn<Text>, request: Request, pit_id: Str, wanted: Wanted) -> Page<Summary> {
  database.read(request, state => {
    paging.page(access.viewer_for(state, caller, pit_id), state.amendments, wanted, summary)
  })
}

// The county approves phases and releases the deposit.
import error
import format
import json { Json }
import server/http { Created, Reply, Request, Response, SignedIn }
import server/verbs { Verbs }
import ../access
import ../deposit { Release }
import ../pit { Ruling }
import ../plan { Phase }
import ../records { Decision, Note, Signature }
import ../state { database }
import ../units { Money }
import ./limits
import ./paging { Page, Wanted }

pub fn add_routes(edit router: http.Router<Text>) {
  router.read("GET /pits/:pit_id/decisions", list)
  router.with(limits.whole_site, group => {
    group.write("POST /pits/:pit_id/decisions", decide)
    group.read("GET /pits/:pit_id/decisions/:number", show)
  })
}

data Proposal is Json { approve_phase: Phase?, release: Release = 0, note: Note = "" }
data Notice is Json { number: Int, ruling: format.Flat<Ruling>, note: Text, signed: Signature }

fn notice(number: Int, decision: Decision) -> Notice {
  Notice {
    number,
    ruling: format.Flat(decision.ruling),
    note: decision.note,
    signed: decision.signed,
  }
}

fn decide(caller: SignedIn<Text>, request: Request, pit_id: Str, proposal: Proposal) -> Response {
  database.write(request, caller, (state, tx) => {
    viewer = access.writer_for(state, tx, pit_id, :county)
    if proposal.approve_phase is none and proposal.release == 0 {
      fail error.bad_request("a decision approves a phase, releases an amount, or does both")
    }

    ruling = viewer.change_pit(
      edit state,
      pit => pit.decide(proposal.approve_phase, proposal.release, tx.now),
    )
    decision = Decision { ruling, note: proposal.note, signed: access.signature(tx) }
    number = viewer.add_record(edit state.decisions, decision)
    Created(notice(number, decision)).respond()
  })
}

fn show(caller: SignedIn<Text>, request: Request, pit_id: Str, number: Int) -> Notice {
  database.read(request, state => {
    viewer = access.viewer_for(state, caller, pit_id)
    notice(number, error.found(viewer.record(state.decisions, number)))
  })
}

data Summary { number: Int, approved_phase: Int?, released: Money, signed: Signature }
Summary is Json { writes_null = true }

fn summary(number: Int, decision: Decision) -> Summary {
  ruling = decision.ruling
  Summary {
    number,
    approved_phase: ruling.approved_phase,
    released: ruling.released,
    signed: decision.signed,
  }
}

fn list(caller: SignedIn<Text>, request: Request, pit_id: Str, wanted: Wanted) -> Page<Summary> {
  database.read(request, state => {
    paging.page(access.viewer_for(state, caller, pit_id), state.decisions, wanted, summary)
  })
}

// The ecologist inspects the planting.
import error
import format
import json { Json }
import server/http { Created, Later, Reply, Request, Response, SignedIn }
import server/verbs { Verbs }
import ../access
import ../grid { Grid }
import ../planting { Finding }
import ../records { Inspection, Note, Signature }
import ../state { database }
import ./limits
import ./paging { Page, Wanted }

pub fn add_routes(edit router: http.Router<Text>) {
  router.with(limits.with_readings, group => group.write("POST /pits/:pit_id/inspections", inspect))
  router.with(limits.whole_site, group => {
    group.read("GET /pits/:pit_id/inspections", list)
    group.read("GET /pits/:pit_id/inspections/:number", show)
  })
}

// A null is a cell that wasn't inspected. There's no date, so a season can't be claimed later.
data NewInspection is Json { planting: Grid<Finding?>, note: Note = "" }

data Summary is Json { number: Int, passed: Int, failed: Int, note: Text, signed: Signature }

fn summary(number: Int, inspection: Inspection) -> Summary {
  Summary {
    number,
    passed: inspection.findings.count(finding => finding == :passed),
    failed: inspection.findings.count(finding => finding == :failed),
    note: inspection.note,
    signed: inspection.signed,
  }
}

fn inspect(
  caller: SignedIn<Text>,
  request: Request,
  pit_id: Str,
  body: Later<NewInspection>,
) -> Response {
  shape = database.read(request, state => access.viewer_for(state, caller, pit_id).shape(state))
  new = body.read()
  findings = shape.flatten("planting", new.planting)
  if findings.all(finding => finding is none) {
    fail error.with_field(error.bad_request("at least one cell needs a finding"), "planting")
  }

  database.write(request, caller, (state, tx) => {
    viewer = access.writer_for(state, tx, pit_id, :ecologist)
    viewer.change_pit(edit state, pit => pit.inspect(findings, tx.now))
    inspection = Inspection { findings, note: new.note, signed: access.signature(tx) }
    number = viewer.add_record(edit state.inspections, inspection)
    Created(summary(number, inspection)).respond()
  })
}

fn list(caller: SignedIn<Text>, request: Request, pit_id: Str, wanted: Wanted) -> Page<Summary> {
  database.read(request, state => {
    paging.page(access.viewer_for(state, caller, pit_id), state.inspections, wanted, summary)
  })
}

data Report is Json { summary: format.Flat<Summary>, planting: Grid<Finding?> }

fn show(caller: SignedIn<Text>, request: Request, pit_id: Str, number: Int) -> Report {
  database.read(request, state => {
    viewer = access.viewer_for(state, caller, pit_id)
    inspection = error.found(viewer.record(state.inspections, number))
    Report {
      summary: format.Flat(summary(number, inspection)),
      planting: viewer.shape(state).to_grid(at => inspection.findings[at]),
    }
  })
}

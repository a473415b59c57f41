// Registering a pit, and reading what's known about it.
import error
import json { Json }
import server/http { Created, Reply, Request, Response, SignedIn, Staff }
import server/private_rows { Private }
import server/verbs { Verbs }
import ../access
import ../cell { Stage }
import ../grid { Grid }
import ../pit { Name, Outlook, Pit, VerifiedSurvey }
import ../plan { Plan }
import ../state { database }
import ../units { Money }
import ../work { Work }
import ./limits

pub fn add_routes(edit router: http.Router<Text>) {
  router.read("GET /pits", list)
  router.with(limits.with_plan, group => group.write("POST /pits", register))
  router.with(limits.whole_site, group => {
    group.read("GET /pits/:pit_id", show_standing)
    group.read("GET /pits/:pit_id/plan", show_plan)
    group.read("GET /pits/:pit_id/plans/:number", show_plan_version)
    group.read("GET /pits/:pit_id/map", show_map)
  })
}

data NewPit is Json { name: Name, plan: Plan }
data PitSummary is Json { id: Text, name: Text }

fn register(caller: Staff<Text>, request: Request, new: NewPit) -> Response {
  layout = new.plan.lay_out()
  database.write(request, caller, (state, tx) => {
    id = tx.new_id()
    access.check_is_county(state, tx, id)
    state.pits.insert(id, Private(id, Pit(new.name, layout)))
    Created(PitSummary { id, name: new.name }).respond()
  })
}

data Pits is Json { pits: List<PitSummary> }

fn list(caller: SignedIn<Text>, request: Request) -> Pits {
  database.read(request, state => {
    pits = access.visible_pits(state, caller).map(id => {
      access.viewer_for(state, caller, id).read_pit(state, pit => PitSummary { id, name: pit.name })
    })

    Pits { pits }
  })
}

data DepositStanding {
  paid: Money,
  released: Money,
  retained: Money,
  shortfall: json.Number,
  surplus: Money,
}

data Standing {
  name: Text,
  phases_approved: Int,
  phases_being_dug: List<Int>,
  verified_survey: VerifiedSurvey?,
  has_pending_survey: Bool,
  open_area_m2: Int,
  max_open_area_m2: Int,
  remaining_work: Work,
  remaining_cost: Money,
  deposit: DepositStanding,
  next_phase: Outlook?,
}

Standing is Json { writes_null = true }

// Writes an amount as a Money is written, even if it's too large for one.
fn as_money(cents: i128) -> json.Number {
  require cents >= 0

  json.Number.of("{cents / 100}.{Int(cents % 100).zero_pad(2)}") else panic("that's a number")
}

fn standing(pit: Pit, now: Moment) -> Standing {
  cost = pit.remaining_cost()
  Standing {
    name: pit.name,
    phases_approved: pit.phases_approved,
    phases_being_dug: pit.phases_being_dug(),
    verified_survey: pit.verified_survey,
    has_pending_survey: pit.pending_survey is not none,
    open_area_m2: pit.open_area(),
    max_open_area_m2: pit.terms.max_open_area_m2,
    remaining_work: pit.remaining_work(),
    remaining_cost: cost,
    deposit: DepositStanding {
      paid: pit.deposit.paid,
      released: pit.deposit.released,
      retained: pit.deposit.retained(),
      shortfall: as_money(pit.deposit.shortfall_cents(cost)),
      surplus: pit.deposit.surplus(cost),
    },
    next_phase: pit.outlook(now),
  }
}

fn show_standing(caller: SignedIn<Text>, request: Request, pit_id: Str) -> Standing {
  now = Clock.now()
  database.read(
    request,
    state => access.viewer_for(state, caller, pit_id).read_pit(state, pit => standing(pit, now)),
  )
}

data SiteMap is Json { stages: Grid<Stage>, planting_seasons: Grid<Int> }

fn site_map(pit: Pit) -> SiteMap {
  SiteMap {
    stages: pit.shape.to_grid(at => pit.cells[at].stage(pit.terms)),
    planting_seasons: pit.shape.to_grid(at => pit.cells[at].planting.seasons()),
  }
}

fn show_map(caller: SignedIn<Text>, request: Request, pit_id: Str) -> SiteMap {
  database.read(
    request,
    state => access.viewer_for(state, caller, pit_id).read_pit(state, site_map),
  )
}

fn show_plan(caller: SignedIn<Text>, request: Request, pit_id: Str) -> Plan {
  database.read(request, state => {
    access.viewer_for(state, caller, pit_id).read_pit(state, pit => pit.plan().to_grids())
  })
}

// The plan as that amendment left it, which the next one keeps. Number 0 is the registered plan.
fn show_plan_version(caller: SignedIn<Text>, request: Request, pit_id: Str, number: Int) -> Plan {
  database.read(request, state => {
    viewer = access.viewer_for(state, caller, pit_id)
    latest = state.amendments.count_under(pit_id)
    if number > latest { fail error.not_found() }
    if number == latest { return viewer.read_pit(state, pit => pit.plan().to_grids()) }
    error.found(viewer.record(state.amendments, number + 1)).replaced.to_grids()
  })
}

// Steps that the scenes share. A scene runs the real server on a simulated network, disk and clock.
import json
import server/scenarios { Reply, TestClient, anonymous, as_user, move_clock, wait }
import ./plan { Plan }
import ./samples
import ./units { Money }

pub const settings: List<Text> = ["COUNTY_NAME=county", "COUNTY_PASSWORD=county password"]

pub fn send_login(path: Str, name: Str, password: Str = "a long password") -> Reply {
  anonymous().post(path, "name={name.percent_encode()}&password={password.percent_encode()}", :form)
}

fn enter(path: Str, name: Str) -> TestClient {
  as_user(name).with_login(send_login(path, name, "{name} password"))
}

pub fn sign_up(name: Str) -> TestClient { enter("/join", name) }

pub fn log_in(name: Str) -> TestClient { enter("/login", name) }

pub fn register(client: TestClient, name: Str, plan: Plan = samples.plan()) -> Reply {
  client.post("/pits", json.object().put("name", name).put("plan", plan).finish())
}

// A registered pit, and a client for each of its roles.
pub data Site {
  path: Text,
  county: TestClient,
  operator: TestClient,
  surveyor: TestClient,
  ecologist: TestClient,
}

// Its people are called `name`, followed by their role.
pub fn set_up_site(name: Str = "north", plan: Plan = samples.plan()) -> Site {
  county = log_in("county")
  path = "/pits/{register(county, name, plan).text_at("id")}"
  people = ["operator", "surveyor", "ecologist"].map(role => {
    person = sign_up("{name}_{role}")
    expect county.put("{path}/people/{name}_{role}", role_body(role)).status() == 204
    person
  })

  Site { path, county, operator: people[0], surveyor: people[1], ecologist: people[2] }
}

// How far a site has got. Each step comes after those before it, and none moves any earth.
pub type Progress =
  | paid      // it's surveyed at its original heights, and has its payments
  | approved  // phase 1 may be dug
  | finished  // phase 1 is finished, and hasn't been surveyed since

// A site of one row that has got this far. Its payments have references from "bond 1" on.
pub fn site_at(
  progress: Progress,
  plan: Plan = samples.plan(),
  payments: [Money] = [20_000],
) -> Site {
  site = set_up_site("north", plan)
  site.advance_to(progress, payments)
  site
}

// The same for a site that has just been set up.
pub fn Site.advance_to(self, progress: Progress, payments: [Money] = [20_000]) {
  @survey("[100, 100, 100, 100]")
  for at, amount in payments { expect @pay(amount, "bond {at + 1}").status() == 201 }
  if progress == :paid { return }
  expect @decide(`{"approve_phase":1}`).status() == 201
  if progress == :finished { expect @finish(1).status() == 204 }
}

// Each of a site's steps is sent by the role that it belongs to. This has one client send them all.
pub fn Site.acting_as(self, client: TestClient) -> Site {
  Site { path: @path, county: client, operator: client, surveyor: client, ecologist: client }
}

pub fn role_body(role: Str) -> Text { json.object().put("role", role).finish() }

pub fn office_of(name: Str) -> Text { "/officers/{name.percent_encode()}" }

// The name of each officer in this chief's list, and whether they're a chief.
pub fn officers_seen_by(chief: TestClient) -> List<(Text, Bool)> {
  listed = chief.get("/officers")
  expect listed.status() == 200
  List.filled_by(listed.int_at("officers.size"), at => {
    (listed.text_at("officers.{at}.name"), listed.json_at("officers.{at}.is_chief") == "true")
  })
}

// The status and code of a refusal, as in "409 role_conflict".
pub fn refusal(reply: Reply) -> Text { "{reply.status()} {reply.text_at("error")}" }

pub const topsoil_everywhere = "[0.3, 0.3, 0.3, 0.3]"

// Submits a survey of one row, measured a minute from now. The rows are JSON, as in "[98, null]".
pub fn Site.submit(self, heights: Str, topsoil: Str? = none) -> Reply {
  wait(1m)
  @operator.post("{@path}/surveys", survey_body(Clock.now(), heights, topsoil))
}

pub fn survey_body(measured_at: Moment, heights: Str, topsoil: Str? = none) -> Text {
  depths = topsoil.map(row => "[{row}]") else "null"
  `{"measured_at":"`
    + "{measured_at}"
    + `","heights_m":[`
    + heights
    + `],"topsoil_m":`
    + depths
    + "}"
}

pub fn Site.review(self, number: Int, verdict: Str) -> Reply {
  @surveyor.post("{@path}/surveys/{number}/review", json.object().put("verdict", verdict).finish())
}

// Submits a survey, has it verified, and returns its report.
pub fn Site.report(self, heights: Str, topsoil: Str? = none) -> Reply {
  report = @submit(heights, topsoil)
  expect @review(report.int_at("number"), "verified").status() == 201
  report
}

pub fn Site.survey(self, heights: Str, topsoil: Str? = none) { _ = @report(heights, topsoil) }

pub fn Site.standing(self) -> Reply { @county.get(@path) }

pub fn Site.stages(self) -> Text { @county.get("{@path}/map").json_at("stages.0") }

pub fn Site.pay(self, amount: Money, reference: Str = "bond 1") -> Reply {
  body = json.object().put("amount", amount).put("reference", reference).finish()
  @county.post("{@path}/payments", body)
}

pub fn Site.cancel(self, payment: Int, reason: Str = "It bounced") -> Reply {
  @county.post("{@path}/payments/{payment}/cancel", json.object().put("reason", reason).finish())
}

pub fn Site.decide(self, body: Str) -> Reply { @county.post("{@path}/decisions", body) }

pub const dearer_fill = `"rates":{"fill_per_m3":5,"cut_per_m3":2,"topsoil_per_m3":20,`
  + `"regrading_per_m2":1,"planting_per_m2":3}`

// `changes` is the body's other fields, as in `"max_open_area_m2":200`.
pub fn amendment_body(changes: Str) -> Text { `{"reason":"groundwater",` + changes + "}" }

pub fn Site.amend(self, changes: Str) -> Reply {
  @county.post("{@path}/amendments", amendment_body(changes))
}

pub fn Site.preview(self, changes: Str) -> Reply {
  @operator.post("{@path}/amendments/preview", amendment_body(changes))
}

pub fn Site.finish(self, phase: Int) -> Reply {
  @operator.post("{@path}/phases/{phase}/finish", "")
}

// `findings` is one row, as in `["passed", null]`.
pub fn Site.inspect(self, findings: Str) -> Reply {
  @ecologist.post("{@path}/inspections", `{"planting":[` + findings + "]}")
}

// Surveys the first cell at its target with its topsoil on, and passes its planting once.
pub fn Site.plant_first_cell(self) {
  @survey("[98, 100, 100, 100]", "[0.3, null, null, null]")
  expect @inspect(`["passed", null, null, null]`).status() == 201
}

// A year outlasts every session, so everyone logs in again.
pub fn Site.wait_a_year(edit self) {
  wait(24h * 365)
  @log_in_again()
}

// Sets the server's clock forward or back, which may end the sessions too.
pub fn Site.shift_clock(edit self, by: Duration) {
  move_clock(by)
  @log_in_again()
}

fn Site.log_in_again(edit self) {
  @county = log_in(@county.name)
  @operator = log_in(@operator.name)
  @surveyor = log_in(@surveyor.name)
  @ecologist = log_in(@ecologist.name)
}

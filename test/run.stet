// Takes a site of the largest size through the built server, with real sockets and files.
import exec
import json
import settings
import web

const rows = 250
const columns = 400

// Starts the server, and waits until it says that it's ready.
fn start() -> exec.Child {
  program = settings.program("PROGRAM") else panic("PROGRAM isn't set")
  options = exec.Start {
    output: :pipe,
    error: :inherit,
    overrides: exec.any_environment(),
    settings: [
      exec.EnvVar { name: "COUNTY_NAME", value: "county" },
      exec.EnvVar { name: "COUNTY_PASSWORD", value: "a long password" },
    ],
  }

  :started(server) = exec.start(program, options) else panic("the server didn't start")
  if Exec.stream(server, :output)?.next() is none { panic("the server didn't start") }
  server
}

// Sends a request that has to succeed, and prints how long it took.
fn call(client: web.Client, method: Str, path: Url, body: Str = "") -> json.Doc {
  began = Clock.monotonic()
  request = if method == "GET" {
    web.Request {}
  } else {
    web.Request { method, body: :bytes("application/json", copy body.bytes) }
  }

  reply = client.request(path, request)
  Console.print("{method} {Str(path)}: {Clock.monotonic() - began}")
  json.parse(if reply.body.is_empty() { "null" } else { reply.body })
}

fn enter(path: Url, name: Str) -> web.Client {
  url = settings.url("URL") else panic("URL isn't set")
  var client = web.Client { site: web.site(url) }
  login = json.object().put("name", name).put("password", "a long password").finish()
  client.auth =
    web.bearer_from_secret(copy call(client, "POST", path, login).at("token").text(), url)
  client
}

// A grid in which every cell has this JSON.
fn grid(cell: Str) -> Text {
  row = "[" + List.filled(columns, copy cell).join(", ") + "]"
  "[" + List.filled(rows, row).join(",\n") + "]"
}

fn plan() -> Text {
  `{"name": "Largest", "plan": {"terms": {"cell_size_m": 50, "max_open_area_m2": 250000000,`
    + `"max_slope_percent": 50, "tolerance_m": 0.1, "topsoil_m": 0.3, "planting_seasons": 1,`
    + `"survey_valid_days": 90, "rates": {"fill_per_m3": 4, "cut_per_m3": 2, "topsoil_per_m3": 20,`
    + `"regrading_per_m2": 1, "planting_per_m2": 3}},`
    + `"original_m": `
    + grid("1100.001")
    + `, "floor_m": `
    + grid("1090.001")
    + `, "target_m": `
    + grid("1098.001")
    + `, "phases": `
    + grid("1")
    + "}}"
}

// It sends every grid in full.
fn amendment(target: Str) -> Text {
  `{"reason": "a new landform", "floor_m": `
    + grid("1090.002")
    + `, "target_m": `
    + grid(target)
    + `, "phases": `
    + grid("1")
    + "}"
}

fn post_status(client: web.Client, path: Url, body: Str) -> u16? {
  request = web.Request { method: "POST", body: :bytes("application/json", copy body.bytes) }
  client.send(path, request).status()
}

// Sends a body that's as large as the route allows, and has as many rows as fit in it.
fn send_tiny_rows(client: web.Client, path: Url, start: Str, count: Int) {
  body = start + "[" + "[0],".repeat(count) + "[0]]}"
  if post_status(client, path, body) != 400 {
    panic("a body of tiny rows isn't refused as a bad request")
  }
}

data People {
  county: web.Client,
  operator: web.Client,
  surveyor: web.Client,
  ecologist: web.Client,
}

fn survey_body(height: Str, topsoil_grid: Str) -> Text {
  `{"heights_m": `
    + grid(height)
    + `, "topsoil_m": `
    + topsoil_grid
    + `, "measured_at": "`
    + "{Clock.now()}"
    + `"}`
}

// Returns the survey's figures, once it's verified.
fn survey(people: People, pit: Url, height: Str) -> json.Doc {
  report = call(people.operator, "POST", "{pit}/surveys", survey_body(height, grid("0.300")))
  review: Url = "{pit}/surveys/{report.at("number").int()}/review"
  _ = call(people.surveyor, "POST", review, `{"verdict": "verified"}`)
  report
}

fn main() {
  var server = start()
  people = People {
    county: enter("/login", "county"),
    operator: enter("/join", "operator"),
    surveyor: enter("/join", "surveyor"),
    ecologist: enter("/join", "ecologist"),
  }

  county = people.county
  pit: Url = "/pits/{call(county, "POST", "/pits", plan()).at("id").text()}"
  for role in ["operator", "surveyor", "ecologist"] {
    _ = call(county, "PUT", "{pit}/people/{role}", json.object().put("role", role).finish())
  }

  _ = survey(people, pit, "1100.001")
  _ = call(county, "POST", "{pit}/payments", `{"amount": 113500000000, "reference": "bond"}`)
  longest = json.object().put("reason", "𝔞".repeat(2_000)).finish()
  _ = call(county, "POST", "{pit}/payments/1/cancel", longest)
  _ = call(county, "POST", "{pit}/payments", `{"amount": 11350000000, "reference": "bond"}`)
  if call(county, "GET", pit).at("next_phase").at("deposit_needed").float() != 11_350_000_000 {
    panic("the phase is priced wrongly")
  }

  approval = call(county, "POST", "{pit}/decisions", `{"approve_phase": 1}`)
  if approval.at("may_dig").items().count() != rows * columns { panic("a cell isn't approved") }
  floors = `{"reason": "groundwater", "floor_m": ` + grid("1090.002") + "}"
  _ = call(county, "POST", "{pit}/amendments", floors)
  too_deep = survey(people, pit, "1089.002").at("figures").at("below_floor_m3").float()
  if too_deep != 250_000_000 { panic("digging below the floor is missed") }

  _ = call(people.operator, "POST", "{pit}/phases/1/finish")
  _ = survey(people, pit, "1098.001")
  dug_again = survey(people, pit, "1096.701").at("figures").at("dug_unapproved_m3").float()
  if dug_again != 250_000_000 { panic("digging a finished phase again is missed") }

  _ = survey(people, pit, "1098.001")
  _ = call(people.ecologist, "POST", "{pit}/inspections", `{"planting": ` + grid(`"passed"`) + "}")

  // Only the last cell's topsoil is missing.
  partial = survey_body("1098.001", grid("0.300").trim_suffix("0.300]]") + "null]]")
  if post_status(people.operator, "{pit}/surveys", partial) != 409 {
    panic("a survey would cost a cell its season")
  }

  // Every cell would be planted again for one of these targets, and none is for the other.
  preview = call(people.operator, "POST", "{pit}/amendments/preview", amendment("1098.102"))
  if preview.at("replant_cells").items().count() != rows * columns {
    panic("a cell keeps a season")
  }

  amended = call(county, "POST", "{pit}/amendments", amendment("1098.101"))
  if amended.at("open_area_m2").int() != 0 { panic("a cell at its new target is open") }
  _ = call(county, "POST", "{pit}/decisions", `{"release": 11350000000}`)

  dated = `{"measured_at": "2020-01-01T00:00:00Z", "heights_m": `
  send_tiny_rows(people.operator, "{pit}/surveys", dated, 1_048_000)
  reasoned = `{"reason": "none", "floor_m": `
  send_tiny_rows(county, "{pit}/amendments", reasoned, 1_572_800)
  send_tiny_rows(people.operator, "{pit}/amendments/preview", reasoned, 1_572_800)

  // It's all really on the disk.
  _ = exec.stop(server, :kill, 0s)
  server = start()
  standing = call(county, "GET", pit)
  if standing.at("open_area_m2").int() != 0 or standing.at("deposit").at("retained").float() != 0 {
    panic("the pit's progress is lost")
  }

  _ = call(county, "POST", "{pit}/payments/2/cancel", longest)
  if call(county, "GET", pit).at("deposit").at("shortfall").float() != 11_350_000_000 {
    panic("the county isn't owed what it released")
  }

  payments = call(county, "GET", "{pit}/payments")
  reason = payments.at("items").item(0).at("cancelled").at("reason").text()
  if reason.char_count() != 2_000 { panic("a cancellation is lost") }

  for page in ["plan", "map", "surveys", "amendments"] { _ = call(county, "GET", "{pit}/{page}") }

  for kind in ["surveys", "inspections", "decisions", "amendments", "plans"] {
    _ = call(county, "GET", "{pit}/{kind}/1")
  }

  _ = call(county, "GET", "{pit}/surveys/2/readings")
  if call(county, "GET", "{pit}/plans/0").at("floor_m").item(0).item(0).float() != 1090.001 {
    panic("the registered plan is lost")
  }

  if exec.stop(server, :term, 10s) is not :exited(0) { panic("the server didn't stop cleanly") }
}

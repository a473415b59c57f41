// The limits on the size of a request, a note and a page.
import json
import server/scenarios { Reply }
import ../main { with_server }
import ../samples { three_phase_plan }
import ../scenes { site_at }

with scenarios

fn padded_object(size: Int) -> Text { `{` + " ".repeat(size - 2) + `}` }

fn numbers_in(page: Reply) -> List<Int> {
  List.filled_by(page.int_at("items.size"), at => page.int_at("items.{at}.number"))
}

fn numbers_up_to(last: Int) -> List<Int> { List.filled_by(last, at => at + 1) }

test "each kind of request has a largest size in bytes" {
  with_server(() => {
    site = site_at(:approved, three_phase_plan())
    for (sender, path, largest) in [
      (site.county, "{site.path}/payments", 65_536),
      (site.operator, "{site.path}/surveys", 4_194_304),
      (site.ecologist, "{site.path}/inspections", 4_194_304),
      (site.county, "{site.path}/amendments", 6_291_456),
      (site.operator, "{site.path}/amendments/preview", 6_291_456),
      (site.county, "/pits", 8_388_608),
    ] {
      expect sender.post(path, padded_object(largest)).status() == 400
      expect sender.post(path, padded_object(largest + 1)).status() == 413
    }
  })
}

test "a note has up to 2,000 characters, and is given back whole" {
  with_server(() => {
    site = site_at(:approved, three_phase_plan())
    expect site.submit("[100, 100, 100, 100]").status() == 201
    longest = "ä".repeat(2_000)
    for (sender, page, fields) in [
      (site.surveyor, "surveys/2/review", `"verdict":"verified"`),
      (site.ecologist, "inspections", `"planting":[["failed",null,null,null]]`),
      (site.county, "decisions", `"release":1`),
    ] {
      for (note, status) in [(longest + "ä", 400), (longest, 201)] {
        body = `{"note":` + json.quote(note) + ",{fields}" + `}`
        expect sender.post("{site.path}/{page}", body).status() == status
      }
    }

    expect site.operator.get("{site.path}/surveys/2").text_at("review.note") == longest
    expect site.operator.get("{site.path}/inspections/1").text_at("note") == longest
    expect site.operator.get("{site.path}/decisions/2").text_at("note") == longest
  })
}

test "a page has 50 records, unless it's asked for 1 to 200" {
  with_server(() => {
    site = site_at(:approved, three_phase_plan())
    for _ in 0..50 { expect site.decide(`{"release":1}`).status() == 201 }

    path = "{site.path}/decisions"
    first = site.county.get(path)
    expect numbers_in(first) == numbers_up_to(50)
    second = site.county.get("{path}?from={first.text_at("next")}")
    expect numbers_in(second) == [51] and second.json_at("next") == "null"

    expect numbers_in(site.county.get("{path}?limit=200")) == numbers_up_to(51)
    for limit in [0, 201] {
      expect site.county.get("{path}?limit={limit}").status() == 400
    }
  })
}

// What stays on show after a reading: `known_mismatches` and `unsettled`.
import tasks
import server/scenarios { Reply, kill, start }
import /src/main { with_server }
import ./departments {
  chest_reading, head_at, head_reading, mas_90, no_kernel, only_mas, two_rooms, why,
}
import ./team { awaited_lists, refusal, Team }

with scenarios

// Returns `known_mismatches` for the scanner's one recipe, as JSON.
fn Team.known_mismatches(self, scanner: Str) -> Text {
  @rita.get("/scanners/{scanner}/recipes").json_at("items.0.known_mismatches")
}

const wrong_kernel = `{"setting":"kernel","approved":"soft","reported":"bone"}`
const wrong_mas = `{"setting":"mas","approved":100,"reported":300}`

fn unsettled(audit: Reply) -> Text { audit.json_at("highlights.unsettled") }

test "a setting that's found wrong stays on show until it's read again" {
  with_server(() => {
    team = two_rooms()
    for (found, known) in [
      (`{"mas":300}`, "[{wrong_mas}]"),
      (`{"kvp":120}`, "[{wrong_mas}]"),
      (`{"kernel":"bone"}`, "[{wrong_kernel},{wrong_mas}]"),
      (`{"mas":100}`, "[{wrong_kernel}]"),
    ] {
      spot = team.spot_check("a", `"head":` + found)
      expect team.known_mismatches("a") == known and team.known_mismatches("b") == "[]"
      expect team.last_audits("a") == [spot.json_at("id")]
    }

    kill()
    start([])
    expect team.known_mismatches("a") == "[{wrong_kernel}]"
    _ = team.spot_check("a", `"head":{"kernel":"soft"}`)
    expect team.known_mismatches("a") == "[]" and team.known_mismatches("b") == "[]"
    expect team.in_doubt("head") == `["a"]`
  })
}

test "a report or a full audit replaces the known mismatches, which outlast their change" {
  with_server(() => {
    team = two_rooms()
    change = team.propose(mas_90)
    _ = team.approve(change)
    _ = team.spot_check("a", only_mas("300"))
    _ = team.spot_check("a", `"head":{"kernel":"bone"}`)
    expect team.known_mismatches("a") == "[{wrong_kernel},{wrong_mas.replace("100", "90")}]"
    expect team.rita.get(change).json_at("scanners.a.report.mismatches") == "[{wrong_kernel}]"

    only_kvp = `[{"setting":"kvp","approved":120,"reported":100}]`
    _ = team.report(change, "a", head_at("90").replace("120", "100"))
    expect team.known_mismatches("a") == only_kvp
    _ = team.rita.post("{change}/reject", why)
    expect refusal(team.report(change, "a", head_at("90"))) == "409 not_approved"
    expect team.known_mismatches("a") == only_kvp
    _ = team.audit("a", head_reading("100"))
    expect team.known_mismatches("a") == "[]"
  })
}

test "two spot checks at once each leave their mismatch on show" {
  with_server(() => {
    team = two_rooms()
    readings: List<Text> = [only_mas("300"), `"head":{"kernel":"bone"}`]
    _ = simulate(only: [], () => tasks.map_index(2, i => team.spot_check("a", readings[i])))
    expect team.known_mismatches("a") == "[{wrong_kernel},{wrong_mas}]"
  })
}

test "a match that leaves a scanner in doubt is unsettled, and its audit always says so" {
  with_server(() => {
    team = two_rooms()
    for mas in ["100", "300"] {
      expect unsettled(team.spot_check("a", only_mas(mas))) == "[]"
    }

    third = team.spot_check("a", only_mas("100"))
    expect unsettled(third) == `["head"]`
    expect unsettled(team.audit("a", head_reading("100"))) == "[]"

    kill()
    start([])
    expect team.rita.get("/audits/{third.text_at("id")}").body == third.body
    expect team.rita.get("/scanners/a/audits").json_at("items.1.highlights.unsettled") == `["head"]`
  })
}

test "once a change is approved, a match is unsettled just when its scanner stays unconfirmed" {
  with_server(() => {
    team = two_rooms()
    change = team.propose(`{"reason":"r","remove":["kernel"]}`)
    _ = team.approve(change)
    expect unsettled(team.spot_check("a", `"head":` + no_kernel)) == `["head"]`
    expect unsettled(team.audit("a", `"head":` + no_kernel)) == "[]"
    expect unsettled(team.spot_check("a", only_mas("100"))) == "[]"
    expect awaited_lists(team.rita.get(change)) == `["b"] []`
  })
}

test "in review, even a full audit's match is unsettled, and the recipes are sorted" {
  with_server(() => {
    team = two_rooms(chest_on: ["a"])
    for recipe in ["head", "chest"] { _ = team.propose(mas_90, recipe) }
    matching = head_reading("100") + "," + chest_reading("50")
    expect unsettled(team.audit("a", matching)) == "[]"
    expect unsettled(team.audit("a", head_reading("300") + "," + chest_reading("300"))) == "[]"
    expect unsettled(team.audit("a", head_reading("100"))) == `["head"]`
    expect unsettled(team.audit("a", matching)) == `["chest","head"]`
  })
}

// The people who call the server in a test, and each request that they make.
import json
import server/scenarios { Reply, TestClient, anonymous, as_user }
import /src/board/staff { Job }

pub fn try_log_in(name: Str, password: Str) -> Reply {
  anonymous().post("/login", json.object().put("name", name).put("password", password).finish())
}

pub fn log_in(name: Str) -> TestClient {
  as_user(name).with_login(try_log_in(name, "{name} password"))
}

pub fn new_person(name: Str, job: Job) -> Text {
  json.object().put("name", name).put("password", "{name} password").put("job", job).finish()
}

pub fn hire(name: Str, job: Job) -> TestClient {
  expect log_in("boss").post("/people", new_person(name, job)).status() == 201
  log_in(name)
}

pub data Team { tess: TestClient, rita: TestClient, phil: TestClient, sam: TestClient }

// Hires a person in each job, whose names begin with `prefix`.
pub fn hire_team(prefix: Str = "") -> Team {
  Team {
    tess: hire("{prefix}tess", :technologist),
    rita: hire("{prefix}rita", :radiologist),
    phil: hire("{prefix}phil", :physicist),
    sam: hire("{prefix}sam", :service_manager),
  }
}

fn Team.member(self, job: Job) -> TestClient {
  match job {
    :technologist => @tess
    :radiologist => @rita
    :physicist => @phil
    :service_manager => @sam
  }
}

pub fn formula(powers: Str, coefficient: Str = "1") -> Text {
  `{"coefficient":` + coefficient + `,"powers":` + powers + "}"
}

// Replaces the formula "ct", which every recipe here uses.
pub fn Team.save_formula(self, powers: Str, coefficient: Str = "1") {
  expect @phil.put("/formulas/ct", formula(powers, coefficient)).status() == 200
}

pub fn Team.add_unused_formula(self, powers: Str) {
  expect @phil.put("/formulas/xray", formula(powers)).status() == 201
}

pub fn new_recipe(id: Str) -> Text {
  json.object().put("id", id).put("name", "Routine head").put("formula", "ct").finish()
}

pub fn Team.add_recipe(self, id: Str) {
  expect @tess.post("/recipes", new_recipe(id)).status() == 201
}

// Proposes a change to a recipe, and returns the change's path.
pub fn Team.propose(self, proposal: Str, recipe: Str = "head") -> Text {
  reply = @tess.post("/recipes/{recipe}/changes", proposal)
  expect reply.status() == 201
  "/changes/{reply.text_at("id")}"
}

// The physicist makes it, unless it's `by` someone else.
pub fn Team.rule(
  self,
  change: Str,
  scanner: Str,
  setting: Str,
  decision: Str,
  by: Job = :physicist,
) -> Reply {
  about = `{"scanner":` + json.quote(scanner) + `,"setting":` + json.quote(setting)
  body = about + `,"decision":` + decision + `,"reason":"its tube is older"}`
  @member(by).post("{change}/rulings", body)
}

pub fn approve(reviewer: TestClient, change: Str, revision: Int) -> Reply {
  reviewer.post("{change}/approvals", json.object().put("revision", revision).finish())
}

// Has both reviewers approve the latest revision, and returns the second reply.
pub fn Team.approve(self, change: Str) -> Reply {
  revision = @rita.get(change).int_at("revision")
  expect approve(@rita, change, revision).status() == 200
  approve(@phil, change, revision)
}

pub fn Team.report(self, change: Str, scanner: Str, settings: Str) -> Reply {
  @sam.post("{change}/reports", "\{\"scanner\":\"{scanner}\",\"settings\":{settings}}")
}

// Approves a change, and reports these settings for each scanner, which has to complete it.
pub fn Team.complete(self, change: Str, reports: [(Str, Str)]) {
  var reply = @approve(change)
  for (scanner, settings) in reports {
    expect reply.text_at("status") == "approved"
    reply = @report(change, scanner, settings)
  }

  expect reply.text_at("status") == "complete"
}

pub fn Team.put_in_force(self, recipe: Str, settings: Str, scanners: [Str]) {
  names = scanners.map(scanner => json.quote(scanner)).join(",")
  change = @propose(`{"reason":"r","add_scanners":[` + names + `],"set":` + settings + "}", recipe)
  @complete(change, scanners.map(scanner => (scanner, settings)))
}

// `readings` has the members of `recipes`, as JSON. `is_spot_check` is JSON too, and is left out of
// the request if it's none.
pub fn send_audit(
  client: TestClient,
  scanner: Str,
  readings: Str,
  is_spot_check: Str? = none,
) -> Reply {
  flag = if is_spot_check is some(written) { `"is_spot_check":` + written + "," } else { "" }
  body = `{"reason":"monthly",` + flag + `"recipes":{` + readings + "}}"
  client.post("/scanners/{scanner}/audits", body)
}

pub fn Team.audit(self, scanner: Str, readings: Str) -> Reply {
  reply = send_audit(@sam, scanner, readings)
  expect reply.status() == 201
  reply
}

pub fn Team.spot_check(self, scanner: Str, readings: Str) -> Reply {
  reply = send_audit(@sam, scanner, readings, is_spot_check: "true")
  expect reply.status() == 201 and reply.json_at("is_spot_check") == "true"
  reply
}

// Returns a refusal's status and code, as in "409 recipe_exists".
pub fn refusal(reply: Reply) -> Text { "{reply.status()} {reply.text_at("error")}" }

// Returns `exposure_increases` and then `exposure_unknown`.
pub fn exposure_lists(shown: Reply) -> Text {
  "{shown.json_at("highlights.exposure_increases")} {shown.json_at("highlights.exposure_unknown")}"
}

// Returns `master_exposure`, and then its highlight.
pub fn master_exposure(shown: Reply) -> Text {
  "{shown.json_at("master_exposure")} {shown.json_at("highlights.master_exposure")}"
}

// Returns `unconfirmed` and then `mismatches`.
pub fn awaited_lists(shown: Reply) -> Text {
  "{shown.json_at("highlights.unconfirmed")} {shown.json_at("highlights.mismatches")}"
}

// Returns a line for each event, with who did it, the revision and status after it, and the act.
pub fn Team.history(self, change: Str) -> List<Text> {
  reply = @sam.get("{change}/history")
  List.filled_by(reply.int_at("items.size"), n => {
    (by, status) = (reply.text_at("items.{n}.signed.by"), reply.text_at("items.{n}.status"))
    "{by} {reply.int_at("items.{n}.revision")} {status} {reply.json_at("items.{n}.act")}"
  })
}

// Returns the history's line for an audit of "a".
pub fn audited_line(audit: Reply, revision: Int, status: Str, settings: Str) -> Text {
  "sam {revision} {status} "
    + `{"kind":"audited","audit":`
    + audit.json_at("id")
    + `,"scanner":"a","settings":`
    + settings
    + "}"
}

// Returns all that can be read of a change.
pub fn Team.record_of(self, change: Str) -> (Text, List<Text>) {
  (copy @sam.get(change).body, @history(change))
}

pub fn Team.in_doubt(self, recipe: Str) -> Text {
  @rita.get("/recipes/{recipe}").json_at("in_doubt")
}

// Returns a line for each of the scanner's recipes, with its settings, whether it's in doubt, its
// open change's path and what's to be installed.
pub fn Team.recipes_of(self, scanner: Str) -> List<Text> {
  reply = @rita.get("/scanners/{scanner}/recipes")
  List.filled_by(reply.int_at("items.size"), n => {
    fields = ["recipe", "settings", "is_in_doubt", "open_change", "to_install"].map(field => {
      written = reply.json_at("items.{n}.{field}")
      if field == "open_change" and written != "null" {
        "/changes/{written.trim_chars(`"`)}"
      } else {
        written
      }
    })

    fields.join(" ")
  })
}

// Returns `last_audit`, as JSON, for each of the scanner's recipes.
pub fn Team.last_audits(self, scanner: Str) -> List<Text> {
  reply = @rita.get("/scanners/{scanner}/recipes")
  List.filled_by(reply.int_at("items.size"), n => reply.json_at("items.{n}.last_audit"))
}

// Accounts. The handover to a new admin is in src/main.tests.
import server/scenarios { anonymous, kill, start }
import /src/main { with_server }
import ./departments { head_at, mas_90, two_rooms }
import ./team { approve, hire, log_in, new_person, refusal, try_log_in }

with scenarios

test "only the admin adds people, and their accounts survive a crash" {
  with_server(() => {
    ann = hire("ann", :physicist)
    expect ann.post("/people", new_person("bob", :radiologist)).status() == 403
    expect anonymous().post("/people", new_person("bob", :radiologist)).status() == 401
    expect log_in("boss").post("/people", new_person("Ann", :radiologist)).status() == 409

    kill()
    start([])
    expect try_log_in("ann", "ann password").status() == 200
    expect try_log_in("ann", "wrong password").status() == 401
  })
}

test "a retry of adding a person is refused as already done" {
  with_server(() => {
    boss = log_in("boss")
    retrying = boss.with_header("idempotency-key", "hire-ann")
    expect retrying.post("/people", new_person("ann", :physicist)).status() == 201
    expect refusal(retrying.post("/people", new_person("ann", :physicist))) == "409 already_done"
    people = boss.get("/people")
    expect people.int_at("items.size") == 1 and people.text_at("items.0.name") == "ann"
  })
}

test "a person can replace the password that the admin chose" {
  with_server(() => {
    ann = hire("ann", :physicist)
    wrong = `{"old_password":"a wrong guess","new_password":"only ann knows"}`
    expect ann.post("/password", wrong).status() == 403
    expect ann.post("/password", wrong.replace("a wrong guess", "ann password")).status() == 200
    expect try_log_in("ann", "ann password").status() == 401
    expect try_log_in("ann", "only ann knows").status() == 200
  })
}

test "a disabled person is shut out, but stays on the list" {
  with_server(() => {
    (ann, boss) = (hire("ann", :physicist), log_in("boss"))
    id = ann.get("/people").text_at("items.0.id")
    expect ann.post("/people/{id}/disable", "").status() == 403
    expect boss.post("/people/{id}/disable", "").status() == 204
    expect ann.get("/people").status() == 401
    expect try_log_in("ann", "ann password").status() == 403
    expect boss.get("/people").json_at("items.0.is_disabled") == "true"
  })
}

test "a disabled reviewer's approval still counts" {
  with_server(() => {
    (team, ray) = (two_rooms(), hire("ray", :radiologist))
    change = team.propose(mas_90)
    expect approve(ray, change, 1).status() == 200
    id = try_log_in("ray", "ray password").text_at("id")
    expect log_in("boss").post("/people/{id}/disable", "").status() == 204

    expect refusal(approve(team.rita, change, 1)) == "409 already_approved"
    shown = approve(team.phil, change, 1)
    expect shown.text_at("status") == "approved"
      and shown.text_at("approvals.radiologist.by") == "ray"
    expect team.report(change, "a", head_at("90")).text_at("status") == "approved"
    expect team.report(change, "b", head_at("90")).text_at("status") == "complete"
  })
}

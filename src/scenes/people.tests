// Accounts. The handover to a new admin is in src/main.tests.
import server/scenarios { anonymous, kill, start }
import /src/main { with_server }
import ./team { hire, log_in, new_person, try_log_in }

with scenarios

test "only the admin adds people, and their accounts survive a crash" {
  with_server(() => {
    ann = hire("ann", :physicist)
    expect ann.post("/people", new_person("bob", :radiologist)).status() == 403
    expect anonymous().post("/people", new_person("bob", :radiologist)).status() == 401
    expect log_in("boss").post("/people", new_person("Ann", :radiologist)).status() == 409

    kill()
    start([])
    expect try_log_in("ann", "ann password").status() == 200
    expect try_log_in("ann", "wrong password").status() == 401
  })
}

test "a person can replace the password that the admin chose" {
  with_server(() => {
    ann = hire("ann", :physicist)
    wrong = `{"old_password":"a wrong guess","new_password":"only ann knows"}`
    expect ann.post("/password", wrong).status() == 403
    expect ann.post("/password", wrong.replace("a wrong guess", "ann password")).status() == 200
    expect try_log_in("ann", "ann password").status() == 401
    expect try_log_in("ann", "only ann knows").status() == 200
  })
}

test "a disabled person is shut out, but stays on the list" {
  with_server(() => {
    (ann, boss) = (hire("ann", :physicist), log_in("boss"))
    id = ann.get("/people").text_at("items.0.id")
    expect ann.post("/people/{id}/disable", "").status() == 403
    expect boss.post("/people/{id}/disable", "").status() == 204
    expect ann.get("/people").status() == 401
    expect try_log_in("ann", "ann password").status() == 403
    expect boss.get("/people").json_at("items.0.is_disabled") == "true"
  })
}

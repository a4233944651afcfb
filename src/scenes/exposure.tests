// What a change shows of each scanner's exposure, and of the master's.
import json
import server/scenarios
import /src/main { with_server }
import ./departments {
  department, first_version, mas_90, mas_alone, room_at_mas_100, two_rooms, why,
}
import ./team { exposure_lists, master_exposure }

with scenarios

test "a scanner that's added is compared with the master" {
  with_server(() => {
    team = two_rooms(head_on: ["a"], powers: mas_alone)
    change = team.propose(`{"reason":"r","add_scanners":["b"]}`)
    shown = team.rita.get(change)
    expect shown.json_at("scanners.b.exposure")
      == `{"trend":"new","before":100,"after":100,"ratio":1}`
    expect exposure_lists(shown) == "[] []"
    expect shown.json_at("scanners.b.changes")
      == `[{"setting":"kvp","from":null,"to":120},{"setting":"mas","from":null,"to":100},`
        + `{"setting":"kernel","from":null,"to":"soft"}]`

    for (decision, exposure, lists) in [
      (`{"use_value":400}`, `{"trend":"increase","before":100,"after":400,"ratio":4}`, `["b"] []`),
      (`{"use_value":90}`, `{"trend":"new","before":100,"after":90,"ratio":0.9}`, `[] []`),
      (`"leave_out"`, `{"trend":"unknown","before":100,"after":null,"ratio":null}`, `[] ["b"]`),
    ] {
      ruled = team.rule(change, "b", "mas", decision)
      expect ruled.json_at("scanners.b.exposure") == exposure and exposure_lists(ruled) == lists
    }
  })
}

test "a scanner that comes back under a higher master is highlighted, and can be approved" {
  with_server(() => {
    team = two_rooms(head_on: ["a"], powers: mas_alone)
    team.complete(team.propose(`{"reason":"r","drop_scanners":["a"]}`), [("a", `{}`)])
    change = team.propose(`{"reason":"r","set":{"mas":400},"add_scanners":["a"]}`)
    in_review = team.rita.get(change)
    team.complete(change, [("a", `{"kvp":120,"mas":400,"kernel":"soft"}`)])
    for shown in [in_review, team.rita.get(change)] {
      expect shown.json_at("scanners.a.exposure")
        == `{"trend":"increase","before":100,"after":400,"ratio":4}`
      expect exposure_lists(shown) == `["a"] []`
    }
  })
}

test "in a recipe's first version, a scanner is compared with the proposed master" {
  with_server(() => {
    team = two_rooms(head_on: ["a"], powers: mas_alone)
    team.add_recipe("chest")
    shown = team.tess.post(
      "/recipes/chest/changes",
      `{"reason":"r","set":{"kvp":120,"mas":205},"add_scanners":["a"]}`,
    )
    expect shown.text_at("scanners.a.exposure.trend") == "new"
    expect shown.text_at("scanners.a.flags.0.setting") == "mas"

    change = "/changes/{shown.text_at("id")}"
    for (mas, trend, lists) in [(210, "increase", `["a"] []`), (200, "new", `[] []`)] {
      ruled = team.rule(change, "a", "mas", json.object().put("use_value", mas).finish())
      expect ruled.text_at("scanners.a.exposure.trend") == trend and exposure_lists(ruled) == lists
      expect ruled.int_at("scanners.a.exposure.before") == 205
        and ruled.int_at("scanners.a.exposure.after") == mas
    }
  })
}

test "a change leaves out the doubt that its own approval causes, until it's sent back" {
  with_server(() => {
    team = two_rooms()
    change = team.propose(mas_90)
    approved = team.approve(change)
    expect team.in_doubt("head") == `["a","b"]`
    expect team.rita.get("/scanners/a/recipes").json_at("items.0.is_in_doubt") == "true"
    expect approved.json_at("scanners.a.is_in_doubt") == "false"
      and approved.text_at("scanners.a.exposure.trend") == "decrease"

    expect team.phil.put("/scanners/b", room_at_mas_100).status() == 200
    shown = team.rita.get(change)
    expect shown.text_at("status") == "in_review" and shown.int_at("revision") == 2
    expect shown.json_at("scanners.a.is_in_doubt") == "true"
    expect shown.json_at("scanners.a.exposure")
      == `{"trend":"unknown","before":12000,"after":10800,"ratio":0.9}`
  })
}

test "a rise in the master's score is highlighted, though no scanner is left to run it" {
  with_server(() => {
    team = two_rooms()
    first = team.rita.get("/changes").text_at("items.0.id")
    raising = team.propose(`{"reason":"r","set":{"mas":500},"drop_scanners":["a","b"]}`)
    in_review = team.rita.get(raising)
    team.complete(raising, [("a", `{}`), ("b", `{}`)])
    for shown in [in_review, team.rita.get(raising)] {
      expect master_exposure(shown)
        == `{"trend":"increase","before":12000,"after":60000,"ratio":5} true`
      expect exposure_lists(shown) == "[] []"
    }

    adding = team.rita.get(team.propose(`{"reason":"r","add_scanners":["a"]}`))
    expect master_exposure(adding)
      == `{"trend":"same","before":60000,"after":60000,"ratio":1} false`
    expect adding.text_at("scanners.a.exposure.trend") == "new"
    expect master_exposure(team.rita.get("/changes/{first}"))
      == `{"trend":"new","before":null,"after":12000,"ratio":null} false`
  })
}

test "the master is highlighted just when its score rises, or can't be worked out" {
  with_server(() => {
    team = two_rooms()
    for (edits, trend, field, figure, highlight) in [
      (`"set":{"mas":100.000001}`, "increase", "after", "12000.00012", "true"),
      (`"set":{"mas":90}`, "decrease", "ratio", "0.9", "false"),
      (`"set":{"kernel":"bone"}`, "same", "ratio", "1", "false"),
      (`"remove":["mas"]`, "unknown", "after", "null", "true"),
    ] {
      change = team.propose(`{"reason":"r",` + edits + "}")
      for shown in [team.rita.get(change), team.tess.post("{change}/withdraw", why)] {
        expect shown.text_at("master_exposure.trend") == trend
        expect shown.int_at("master_exposure.before") == 12_000
        expect shown.json_at("master_exposure.{field}") == figure
        expect shown.json_at("highlights.master_exposure") == highlight
      }
    }
  })
}

test "a first version's master is new, even if it has no score, or the score uses no setting" {
  with_server(() => {
    team = department()
    change = team.propose(first_version)
    for (powers, score) in [(`{"pitch":-1}`, "null"), (`{}`, "1")] {
      team.save_formula(powers)
      expect master_exposure(team.rita.get(change))
        == `{"trend":"new","before":null,"after":` + score + `,"ratio":null} false`
    }
  })
}

// Recipes, and each scanner's list of them.
import server/scenarios
import /src/main { with_server }
import ./departments { add_b, chest_at, department, head_at, two_rooms, why }
import ./team { new_recipe, refusal, Team }

with scenarios

test "a technologist creates an empty recipe, which names its formula" {
  with_server(() => {
    Team { tess, sam, .. } = department()
    expect sam.get("/recipes/head").json_at("master") == `{}`
    expect refusal(sam.post("/recipes", new_recipe("head"))) == "403 not_your_job"
    expect refusal(tess.post("/recipes", new_recipe("head"))) == "409 recipe_exists"
    expect refusal(tess.post("/recipes", `{"id":"knee","name":"Knee","formula":"mri"}`))
      == "422 unknown_formula"
    expect sam.get("/recipes").int_at("items.size") == 1
  })
}

test "a scanner's recipes include one that it's gaining, or is in doubt for" {
  with_server(() => {
    team = two_rooms(chest_on: ["a"])
    head = `"head" ` + head_at("100") + " false null null"
    expect team.recipes_of("b") == [copy head]

    change = team.propose(add_b, "chest")
    expect team.recipes_of("b") == [`"chest" null false ` + change + " null", copy head]
    _ = team.approve(change)
    expect team.recipes_of("b") == [`"chest" null true ` + change + " " + chest_at("50"), copy head]
    expect team.recipes_of("a")[0] == `"chest" ` + chest_at("50") + " false {change} null"
    _ = team.rita.post("{change}/reject", why)
    expect team.recipes_of("b") == [`"chest" null true null null`, head]
  })
}

test "a scanner that's being dropped has empty settings to install, until it's confirmed" {
  with_server(() => {
    team = two_rooms(chest_on: ["a"])
    change = team.propose(`{"reason":"r","set":{"mas":90},"drop_scanners":["b"]}`)
    _ = team.approve(change)
    head = `"head" ` + head_at("100") + " true {change} "
    for (reported, to_install) in [(head_at("100"), `{}`), (`{}`, "null")] {
      _ = team.report(change, "b", reported)
      expect team.recipes_of("b") == [head + to_install]
    }

    _ = team.report(change, "a", head_at("90"))
    expect team.recipes_of("b") == []
  })
}

test "a scanner's recipes are paged in order of id, past those that it doesn't have" {
  with_server(() => {
    team = two_rooms(chest_on: ["a"])
    for id in ["abdomen", "foot", "knee"] { team.add_recipe(id) }

    tess = team.tess
    first = tess.get("/scanners/a/recipes?limit=1")
    expect first.text_at("items.0.recipe") == "chest" and first.int_at("items.size") == 1
    second = tess.get("/scanners/a/recipes?limit=1&from={first.text_at("next")}")
    expect second.text_at("items.0.recipe") == "head" and second.json_at("next") == "null"
    expect tess.get("/scanners/mri/recipes").status() == 404
  })
}

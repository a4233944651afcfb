// The departments that the tests start from, and the bodies that they send.
import ./team { formula, hire_team, Team }

pub const mas_alone = `{"mas":1}`
pub const kvp_times_mas = `{"kvp":1,"mas":1}`
pub const kvp_squared = `{"kvp":2,"mas":1}`

pub const why = `{"reason":"not needed"}`
pub const mas_90 = `{"reason":"r","set":{"mas":90}}`

pub const new_ct = `{"name":"Room 1","limits":{"kvp":[80,100,120,140],"mas":{"min":10,"max":500}}}`

pub const old_ct =
  `{"name":"Room 2","limits":{"kvp":[80,120],"mas":{"min":10,"max":300,"step":10}}}`

pub const ct_score = formula(kvp_squared, coefficient: "0.001")

// Both scanners support this.
pub const first_version =
  `{"reason":"new recipe","set":{"kvp":120,"mas":200},"add_scanners":["new","old"]}`

// Sets up a person in each job, the scanners "new" and "old", and the empty recipe "head".
pub fn department() -> Team {
  team = hire_team()
  expect team.phil.put("/scanners/new", new_ct).status() == 201
  expect team.phil.put("/scanners/old", old_ct).status() == 201
  expect team.phil.put("/formulas/ct", ct_score).status() == 201
  team.add_recipe("head")
  team
}

// Puts "head" in force with kvp 120 and mas 200, except that the old scanner runs mas 180.
pub fn running_department() -> Team {
  team = department()
  change = team.propose(first_version)
  _ = team.rule(change, "old", "mas", `{"use_value":180}`)
  team.complete(change, [("new", `{"kvp":120,"mas":200}`), ("old", `{"kvp":120,"mas":180}`)])
  team
}

pub const room = `{"name":"CT","limits":{"kvp":[80,100,120],"mas":{"min":10,"max":500,"step":10},`
  + `"kernel":["soft","bone"]}}`

pub const room_at_mas_100 = room.replace(`{"min":10,"max":500,"step":10}`, "[100]")

pub const add_b = `{"reason":"r","add_scanners":["b"]}`
pub const no_kernel = `{"kvp":120,"mas":100}`

pub fn head_at(mas: Str) -> Text { `{"kvp":120,"mas":` + mas + `,"kernel":"soft"}` }
pub fn chest_at(mas: Str) -> Text { `{"kvp":100,"mas":` + mas + "}" }
pub fn head_reading(mas: Str) -> Text { `"head":` + head_at(mas) }
pub fn chest_reading(mas: Str) -> Text { `"chest":` + chest_at(mas) }
pub fn only_mas(mas: Str, recipe: Str = "head") -> Text { "\"{recipe}\":\{\"mas\":{mas}}" }

// Sets up the scanners "a" and "b". It puts "head" in force at mas 100 on those in `head_on`, and
// "chest" at mas 50 on those in `chest_on`.
pub fn two_rooms(
  head_on: [Str] = ["a", "b"],
  chest_on: [Str] = [],
  powers: Str = kvp_times_mas,
) -> Team {
  team = department()
  for id in ["a", "b"] { expect team.phil.put("/scanners/{id}", room).status() == 201 }
  team.save_formula(powers)
  if not head_on.is_empty() { team.put_in_force("head", head_at("100"), head_on) }
  if not chest_on.is_empty() {
    team.add_recipe("chest")
    team.put_in_force("chest", chest_at("50"), chest_on)
  }

  team
}

import ./samples { approved, head_recipe, proposed, report, settings }

test "the approved settings are expected from the approval on, even once they're confirmed" {
  recipe = head_recipe()
  in_review = proposed(`{"kvp":100}`)
  var installing = approved(in_review)
  if each(false, true) { installing.report("b", report(`{"kvp":100,"mas":180}`)) }

  idle = Standing { scanner: "b", recipe, open_change: none }
  expect idle.expected() == settings(`{"kvp":120,"mas":180}`)
  expect Standing { ..idle, open_change: in_review }.expected() == idle.expected()
  expect Standing { ..idle, open_change: installing }.expected()
    == settings(`{"kvp":100,"mas":180}`)
}

test "a scanner without the recipe can be audited only in doubt, and should have no settings" {
  var recipe = head_recipe()
  recipe.in_doubt.add("c")
  doubted = Standing { scanner: "c", recipe, open_change: none }
  expect doubted.is_auditable() and doubted.expected().is_empty()
  expect not Standing { ..doubted, scanner: "d" }.is_auditable()
}

import ./samples { approved, head_recipe, in_force, proposed, report, reported, signed, spot_check }

fn no_suspects() -> Suspects { Suspects("a", "head") }

// "a" was once reported to have a pitch.
fn suspected_of_pitch() -> Suspects {
  var suspects = no_suspects()
  act = reported("a", `{"pitch":1}`)
  suspects.add_event(Event {
    act,
    signed: signed(:service_manager),
    revision: 1,
    status: :approved,
  })

  suspects
}

test "with no change open, only an exact match clears a doubt" {
  (reading, suspects, if_in_doubt, otherwise) = each(
    (report(`{"mas":200}`), no_suspects(), Effect.doubt, Effect.doubt),
    (spot_check(`{"mas":600}`), no_suspects(), Effect.doubt, Effect.doubt),
    (report(in_force), suspected_of_pitch(), Effect.confirmation, Effect.nothing),
    (spot_check(in_force), no_suspects(), Effect.confirmation, Effect.nothing),
    (spot_check(in_force), suspected_of_pitch(), Effect.unsettled, Effect.nothing),
    (spot_check(`{"mas":200}`), no_suspects(), Effect.unsettled, Effect.nothing),
  )
  var recipe = head_recipe()
  is_in_doubt = each(true, false)
  if is_in_doubt { recipe.in_doubt.add("a") }
  standing = Standing { scanner: "a", recipe, open_change: none }
  expect Effect.of(reading, standing, () => copy suspects)
    == if is_in_doubt { if_in_doubt } else { otherwise }
}

test "in review, no match clears a doubt" {
  var change = proposed(`{"kvp":100}`)
  expect change.audit("a", report(`{}`))
  recipe = head_recipe()
  standing = Standing { scanner: "a", recipe, open_change: change }
  expect Effect.of(report(in_force), standing, no_suspects) is :unsettled
}

test "after approval, a match that isn't exact is unsettled only until the scanner is confirmed" {
  (recipe, installed) = (head_recipe(), `{"kvp":100,"mas":200}`)
  var change = approved(proposed(`{"kvp":100}`))
  is_confirmed = each(true, false)
  if is_confirmed { change.report("a", report(installed)) }
  standing = Standing { scanner: "a", recipe, open_change: change }
  expect Effect.of(spot_check(installed), standing, no_suspects) is :confirmation
  expect Effect.of(spot_check(installed), standing, suspected_of_pitch)
    == if is_confirmed { :nothing } else { :unsettled }
}

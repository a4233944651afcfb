import ./derivation { Decision }
import ./exposure { Trend }
import ./samples { ruling, settings }

// The master stays at mas 200, which is also the score.
fn plan_from(before: Installed, decision: Decision) -> Plan {
  master = settings(`{"mas":200}`)
  rulings: Rulings = Map.of_pairs([("mas", ruling(decision))])
  Plan(before, false, Move { from: master, to: master }, rulings, samples.ct_limits())
}

fn trend(plan: Plan) -> Trend {
  plan.exposure(Formula { ..samples.ct_formula(), powers: Map.of_pairs([("mas", 1)]) }).trend
}

test "a scanner that leaves out every setting still has the recipe, at an unknown exposure" {
  bare = plan_from(Installed { settings: settings(`{"mas":200}`) }, :leave_out)
  expect bare.outcome.settings.is_empty() and trend(bare) == :unknown

  installed = Installed { settings: bare.outcome.settings, variations: bare.outcome.variations }
  expect trend(plan_from(installed, :follow_master)) == :unknown
  expect trend(plan_from(installed, :keep_local)) == :same
}

test "a scanner that's gaining the recipe is new, whatever it leaves out" {
  expect trend(plan_from(Installed {}, each(Decision.follow_master, Decision.leave_out))) == :new
}

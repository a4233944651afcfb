import ./derivation { Decision }
import ./exposure { Trend }
import ./samples { ruling, settings, value }

// The master stays at mas 200, which is also the score.
fn plan_from(before: Installed, decision: Decision) -> Plan {
  master = settings(`{"mas":200}`)
  rulings: Rulings = Map.of_pairs([("mas", ruling(decision))])
  Plan(before, false, Move { from: master, to: master }, rulings, samples.ct_limits())
}

fn trend(plan: Plan) -> Trend {
  formula = Formula { ..samples.ct_formula(), powers: Map.of_pairs([("mas", 1)]) }
  plan.exposure(formula, settings(`{"mas":200}`)).trend
}

test "a scanner that leaves out every setting still has the recipe, at an unknown exposure" {
  bare = plan_from(Installed { settings: settings(`{"mas":200}`) }, :leave_out)
  expect bare.outcome.settings.is_empty() and trend(bare) == :unknown

  installed = Installed { settings: bare.outcome.settings, variations: bare.outcome.variations }
  expect trend(plan_from(installed, :follow_master)) == :unknown
  expect trend(plan_from(installed, :keep_local)) == :same
}

test "a scanner that's gaining the recipe is new, unless it may be above the master" {
  (decision, expected) = each(
    (Decision.follow_master, Trend.new),
    (Decision.use_value(value("199.999999")), Trend.new),
    (Decision.use_value(value("200.000001")), Trend.increase),
    (Decision.use_value(value("0")), Trend.unknown),
    (Decision.leave_out, Trend.unknown),
  )
  plan = plan_from(Installed {}, decision)
  expect trend(plan) == expected
  expect trend(Plan { ..plan, is_in_doubt: true })
    == if expected is :increase { :increase } else { :unknown }
}

test "if the master has no score, a scanner that gains it is new only with just its settings" {
  (formula, master) = (samples.ct_formula(), settings(`{"mas":200}`))
  expect plan_from(Installed {}, :follow_master).exposure(formula, master)
    == Comparison { trend: :new, before: none, after: none, ratio: none }
  expect plan_from(Installed {}, :use_value(value("100"))).exposure(formula, master).trend
    == :unknown
}

test "a scanner in doubt that never had the recipe is dropped, with no score from the master" {
  master = settings(`{"kvp":100,"mas":200,"pitch":1}`)
  plan = Plan(Installed {}, true, Move { from: master, to: none }, Map(), samples.ct_limits())
  expect plan.exposure(samples.ct_formula(), master)
    == Comparison { trend: :dropped, before: none, after: none, ratio: none }
}

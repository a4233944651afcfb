// What a change does to the exposure score, and what it warns its reviewers of.
part of change

pub fn Change.exposure(self, plan: Plan, formula: Formula) -> Comparison {
  is_first_version = @old_master.is_empty()
  plan.exposure(formula, if is_first_version { @new_master } else { @old_master })
}

pub fn Change.master_exposure(self, formula: Formula) -> Comparison {
  if @old_master.is_empty() {
    Comparison { ..formula.compare(none, @new_master), trend: :new }
  } else {
    formula.compare(@old_master, @new_master)
  }
}

// Whether this formula would warn of more than the change's own does.
fn Change.has_new_warning(self, formula: Formula) -> Bool {
  claim result == (@hides_increase(formula) or @hides_unknown(formula))

  is_new_warning(@master_exposure(@formula).trend, @master_exposure(formula).trend)
    or @plans.any((_, plan) => {
      is_new_warning(@exposure(plan, @formula).trend, @exposure(plan, formula).trend)
    })
}

table is_new_warning(shown: Trend, found: Trend) -> Bool {
  :increase | _                     => false
  :unknown  | :unknown              => false
  _         | :increase or :unknown => true
  _         | _                     => false
}

// Whether the proposed master's score is above the old one's by any amount at all.
pub spec fn Change.raises_master(self, formula: Formula) -> Bool {
  @old_master.size > 0 and exact.trend(formula, @old_master, @new_master) == :increase
}

// Whether it might be, though nobody can work out that it is.
pub spec fn Change.may_raise_master(self, formula: Formula) -> Bool {
  @old_master.size > 0
    and @old_master != @new_master
    and exact.trend(formula, @old_master, @new_master) is none
}

// What a scanner that gains the recipe is held to.
spec fn Change.master_for_newcomers(self) -> Settings {
  if @old_master.size > 0 { @old_master } else { @new_master }
}

// Whether this formula finds an increase, in the master or a scanner, that the change doesn't show.
spec fn Change.hides_increase(self, formula: Formula) -> Bool {
  (@raises_master(formula) and not @raises_master(@formula)) or any _, plan in @plans {
    plan.raises_score(formula, @master_for_newcomers())
      and not plan.raises_score(@formula, @master_for_newcomers())
  }
}

// Whether it can't rule out an increase, where the change shows no warning at all.
spec fn Change.hides_unknown(self, formula: Formula) -> Bool {
  (@may_raise_master(formula) and not (@raises_master(@formula) or @may_raise_master(@formula)))
    or any _, plan in @plans {
      plan.may_raise_score(formula, @master_for_newcomers())
        and not plan.raises_score(@formula, @master_for_newcomers())
        and not plan.may_raise_score(@formula, @master_for_newcomers())
    }
}

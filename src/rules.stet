// The rules that every write has to pass, or nothing is saved. Routes refuse bad requests
// themselves, so these are for the day that one has a bug.
part of state

pub State is saved_state.Stored {
  keeps_members = true

  // The rules that are written out here are also proved, so no route can break them.
  fn rules(before: State, after: State, edit tx: Tx) {
    // A new table won't compile until it's listed here. `guard_recipes` has the rules on recipes.
    // `mismatches` has none, since it's only a summary of the readings for people to look at, and
    // no decision goes by it. model.tests checks it after every step.
    State { people, scanners, formulas, recipes: _, changes, history, audits, mismatches: _ } =
      after
    caller = before.people.get(tx.user_id)?.sign(tx.now)
    is_physicist = caller?.job == :physicist

    jobs_stay = tx.keeps_rule(
      "only an admin adds a person, and their job never changes",
      people.all_changes(before.people, (_, was, _) => was is none and tx.role >= admin_role),
    )
    proved require jobs_stay

    limits_by_physicist = tx.keeps_rule(
      "only a physicist sets limits, and no scanner is removed",
      scanners.all_changes(before.scanners, (_, _, now) => is_physicist and now is not none),
    )
    proved require limits_by_physicist

    score_by_physicist = tx.keeps_rule(
      "only a physicist defines a score, and no formula is removed",
      formulas.all_changes(before.formulas, (_, _, now) => is_physicist and now is not none),
    )
    proved require score_by_physicist

    approval_is_own = tx.keeps_rule(
      "a reviewer gives their own approval",
      changes.all_changes(before.changes, (_, was, now) => {
        is_own(was?.radiologist, now?.radiologist, caller)
          and is_own(was?.physicist, now?.physicist, caller)
      }),
    )
    proved require approval_is_own

    names_caller = tx.keeps_rule(
      "an event names the caller",
      history.all_changes(before.history, (_, _, now) => now is none or now?.signed == caller),
    )
    proved require names_caller

    is_recorded = tx.keeps_rule(
      "each edit of a change is recorded, and none is removed",
      changes.all_changes(before.changes, (id, _, now) => {
        now is not none and history.count_under(id) > before.history.count_under(id)
      }),
    )
    proved require is_recorded

    history_stays =
      tx.keeps_rule("history is never altered", history.all_old_rows(before.history, _ => false))
    proved require history_stays

    stays_ended = tx.keeps_rule(
      "a change that has ended is never edited",
      changes.all_old_rows(before.changes, change => change.is_open()),
    )
    proved require stays_ended

    audit_is_own = tx.keeps_rule(
      "only a service manager enters an audit, and it names them",
      audits.all_changes(before.audits, (_, _, now) => {
        now is none or (now?.signed == caller and caller?.job == :service_manager)
      }),
    )
    proved require audit_is_own

    audits_stay =
      tx.keeps_rule("an audit is never altered", audits.all_old_rows(before.audits, _ => false))
    proved require audits_stay

    // These are only checked.
    edited = edited_changes(before, after)
    guard_events(before, after, edit tx)
    guard_limits(before, after, edited, edit tx)
    guard_reviews(before, after, edited, edit tx)
    guard_recipes(before, after, edited, edit tx)
    guard_audits(before, after, edit tx)
  }
}

// Whether an approval is as it was, or void, or the caller's.
fn is_own(was: Signature?, now: Signature?, caller: Signature?) -> Bool {
  now == was or now is none or now == caller
}

// Each call of `all_changes` copies the rows, and a change can take megabytes. So most rules share
// this list of ids, and read each change in place. It goes by the new events, since an edit that
// has none is refused anyway.
fn edited_changes(before: State, after: State) -> List<Text> {
  var ids = List<Text>()
  _ = after.history.all_changes(before.history, ((id, _), _, _) => {
    ids.push(id)
    true
  })

  ids
}

// Tests a change as it was, which is none if it's new, and as it is. One that's gone fails.
fn test_edit(before: State, after: State, id: Str, rule: fn(read Change?, Change) -> Bool) -> Bool {
  after.changes.read(id, now => before.changes.read(id, was => rule(was, now)) else rule(none, now))
    == true
}

// Tests each scanner that this write saves, with each of its open changes.
fn test_new_limits(before: State, after: State, rule: fn(Name, Change) -> Bool) -> Bool {
  after.scanners.all_changes(before.scanners, (scanner, _, _) => {
    after.changes.all_with_key(it => it.open_by_scanner, scanner).keys().all(id => {
      after.changes.read(id, change => rule(scanner, change)) == true
    })
  })
}

fn guard_events(before: State, after: State, edit tx: Tx) {
  is_their_job = after.history.all_changes(before.history, (_, _, now) => {
    event = now else return true
    is_job_of(event.signed.job, event.act)
  })

  tx.guard_rule("an act is by someone whose job it is", is_their_job)

  is_true = after.history.all_changes(before.history, ((id, position), _, now) => {
    event = now else return true
    position == before.history.count_under(id)
      and test_edit(before, after, id, (was, change) => event.describes(was, change))
  })

  tx.guard_rule("a new event comes last, and says just what was done", is_true)
}

// This is written apart from access.stet, so that one slip can't open both.
table is_job_of(job: Job, act: Act) -> Bool {
  :technologist              | :proposed or :withdrawn(_)             => true
  :radiologist or :physicist | :ruled(_) or :approved or :rejected(_) => true
  :physicist                 | :limits_changed(_) or :formula_changed => true
  :service_manager           | :reported(_) or :audited(_)            => true
  _                          | _                                      => false
}

// This rule could be broken by saving a change, or by narrowing a scanner's limits.
fn guard_limits(before: State, after: State, edited: [Text], edit tx: Tx) {
  changes_fit = edited.all(id => test_edit(before, after, id, (_, change) => {
    change.status is not (:approved | :complete)
      or change.plans.all((scanner, plan) => supports(after, scanner, plan))
  }))

  limits_fit = test_new_limits(before, after, (scanner, change) => {
    change.status is not :approved or supports(after, scanner, change.plans[scanner])
  })

  tx.guard_rule("the scanners support every approved value", changes_fit and limits_fit)
}

// This goes by the scanner's limits as they are now, and not by the plan's own flags.
fn supports(state: State, scanner: Name, plan: Plan) -> Bool {
  state.scanners.read(scanner, row => derivation.flag(plan.outcome.settings, row.limits).is_empty())
    == true
}

// What the reviewers are shown is never out of date. As above, each rule has two sides.
fn guard_reviews(before: State, after: State, edited: [Text], edit tx: Tx) {
  State { formulas, changes, .. } = after

  // A plan's settings move only with its rulings, so most plans needn't be worked out again.
  changes_flagged = edited.all(id => test_edit(before, after, id, (was, change) => {
    change.plans.all((scanner, plan) => {
      is_as_it_was = was is some(earlier)
        and earlier.plans.get(scanner) is some(old_plan)
        and old_plan.rulings == plan.rulings
        and old_plan.outcome.flags == plan.outcome.flags
      is_as_it_was or is_flagged(after, scanner, plan)
    })
  }))

  limits_flagged = test_new_limits(before, after, (scanner, change) => {
    is_flagged(after, scanner, change.plans[scanner])
  })

  tx.guard_rule(
    "an open change is flagged by the present limits",
    changes_flagged and limits_flagged,
  )

  changes_scored =
    edited.all(id => changes.read(id, change => has_present_formula(after, change)) == true)
  formulas_scored = formulas.all_changes(before.formulas, (_, _, _) => {
    changes.all_by(it => it.open_by_recipe).keys().all(id => {
      changes.read(id, change => has_present_formula(after, change)) == true
    })
  })

  tx.guard_rule(
    "a change in review is scored by the present formula",
    changes_scored and formulas_scored,
  )
}

fn is_flagged(state: State, scanner: Name, plan: Plan) -> Bool {
  state.scanners.read(scanner, row => derivation.flag(plan.outcome.settings, row.limits))
    == plan.outcome.flags
}

// This doesn't use `formula_of`, which is where the routes get the formula.
fn has_present_formula(state: State, change: Change) -> Bool {
  if change.status is not :in_review { return true }
  id = state.recipes.read(change.recipe, recipe => copy recipe.formula) else return false
  state.formulas.get(id)?.formula == change.formula
}

fn guard_recipes(before: State, after: State, edited: [Text], edit tx: Tx) {
  by_completion = after.recipes.all_changes(before.recipes, (id, was, now) => match (was, now) {
    (_, none) => false
    (none, some(recipe)) => recipe.master.is_empty()
      and recipe.scanners.is_empty()
      and recipe.in_doubt.is_empty()
      and recipe.version == 0
    (some(old_recipe), some(recipe)) => match ended(before, after, id) {
      some(change) => follows(old_recipe, recipe, change)
      none => follows_audits(before, after, id, old_recipe, recipe)
    }
  })

  tx.guard_rule("a recipe changes only as was approved, ruled and confirmed", by_completion)

  // The rule above doesn't look at a recipe that should have been updated, and wasn't.
  is_applied = edited.all(id => test_edit(before, after, id, (_, change) => {
    change.is_open()
      or match (before.recipes.get(change.recipe), after.recipes.get(change.recipe)) {
        (some(old_recipe), some(recipe)) => follows(old_recipe, recipe, change)
        else => false
      }
  }))

  tx.guard_rule("a change that ends is applied to its recipe", is_applied)

  is_from_recipe = edited.all(id => test_edit(before, after, id, (was, change) => {
    was is not none
      or after.recipes.read(change.recipe, recipe => starts_from(change, recipe)) == true
  }))

  tx.guard_rule("a new change starts from its recipe as it is", is_from_recipe)
}

fn starts_from(change: Change, recipe: Recipe) -> Bool {
  change.old_master == recipe.master
    and recipe.scanners.all((scanner, _) => change.plans.has(scanner))
    and recipe.in_doubt.all(scanner => change.plans.has(scanner))
    and change.plans.all((scanner, plan) => {
      plan.is_in_doubt == recipe.in_doubt.has(scanner)
        and plan.before == (recipe.scanners.get(scanner) else Installed {})
    })
}

// Returns the recipe's change that this write ends, if there is one.
fn ended(before: State, after: State, recipe: Name) -> Change? {
  change = try after.changes.get(try before.open_change(recipe))
  if change.is_open() { none } else { change }
}

// Whether a recipe is as it was, but for the doubt of a scanner that this write audits for it while
// no change is open.
fn follows_audits(before: State, after: State, id: Name, was: Recipe, now: Recipe) -> Bool {
  now == Recipe { ..was, in_doubt: now.in_doubt }
    and was.in_doubt.union(now.in_doubt).all(scanner => {
      was.in_doubt.has(scanner) == now.in_doubt.has(scanner)
        or (before.open_change(id) is none
          and after.last_audit(scanner, id) != before.last_audit(scanner, id))
    })
}

// Whether a recipe may go from `was` to `now` as this change ends. It goes by the rulings and
// reports themselves, and so doesn't depend on how the change was worked out.
fn follows(was: Recipe, now: Recipe, change: Change) -> Bool {
  if now.name != was.name or now.formula != was.formula { return false }
  if change.status is not :complete {
    return now.version == was.version
      and now.master == was.master
      and now.scanners == was.scanners
      and keeps_doubts(was, now, change)
  }

  now.version == was.version + 1
    and now.master == change.new_master
    and now.in_doubt.is_empty()
    and was.in_doubt.all(scanner => change.plans.has(scanner))
    and (was.scanners.keys() + now.scanners.keys()).all(scanner => change.plans.has(scanner))
    and change.plans.all(
      (scanner, plan) => is_confirmed(was, now, scanner, plan, change.reports.get(scanner))
    )
}

// Whether a stopped change leaves in doubt each scanner that was so already, or that may have been
// given its settings.
fn keeps_doubts(was: Recipe, now: Recipe, change: Change) -> Bool {
  was_approved = change.radiologist is not none and change.physicist is not none
  now.in_doubt.has_all(was.in_doubt)
    and now.in_doubt.all(scanner => change.plans.has(scanner))
    and change.plans.all((scanner, plan) => {
      approved = if plan.is_dropped { none } else { some(copy plan.outcome.settings) }
      is_altered = approved != was.scanners.get(scanner)?.settings
      now.in_doubt.has(scanner) == (plan.is_in_doubt or (was_approved and is_altered))
    })
}

// Whether a completed change leaves the scanner with just what was approved, ruled and reported.
fn is_confirmed(
  was: Recipe,
  now: Recipe,
  scanner: Name,
  plan: Plan,
  report: read Reading?,
) -> Bool {
  old_copy = was.scanners.get(scanner) else Installed {}
  new_copy = now.scanners.get(scanner) else Installed {}
  needs_report = was.in_doubt.has(scanner)
    or plan.is_in_doubt
    or now.scanners.get(scanner)?.settings != was.scanners.get(scanner)?.settings

  now.scanners.has(scanner) != plan.is_dropped
    and new_copy.settings == plan.outcome.settings
    and new_copy.variations == plan.outcome.variations
    and (not needs_report or report?.settings == new_copy.settings)
    and (old_copy.variations.keys() + new_copy.variations.keys()).all(setting => {
      plan.rulings.has(setting)
        or new_copy.variations.get(setting) == old_copy.variations.get(setting)
    })
}

// An audit and its effects go together, so there's a rule for each side.
fn guard_audits(before: State, after: State, edit tx: Tx) {
  takes_effect = after.audits.all_changes(before.audits, (_, _, now) => {
    audit = now else return true
    audit.findings.all((recipe, finding) => has_effect(before, after, audit, recipe, finding))
  })

  tx.guard_rule("an audit expects the right settings, and has its effects", takes_effect)

  is_from_audit = after.history.all_changes(before.history, ((id, _), _, now) => {
    some(Event { act: :audited(audited), .. }) = now else return true
    recipe = after.changes.read(id, change => copy change.recipe) else return false
    not before.audits.has(audited.audit)
      and after.audits.read(audited.audit, audit => {
        audit.scanner == audited.scanner
          and audit.findings.get(recipe)?.settings == audited.settings
      }) == true
  })

  tx.guard_rule("an audit's event repeats a reading that's saved with it", is_from_audit)
}

// How a finding compares with what was expected. From here on, nothing uses Standing, Effect or
// Reading's methods, which is how the routes work out the expected settings and the effects.
type Found =
  | mismatch
  | full_match
  | whole_spot_match    // It read every expected setting. It may count as a full match, or not.
  | partial_spot_match  // It left one unread, so it mustn't alter anything.

fn what_was_found(finding: Finding, is_spot_check: Bool) -> Found {
  Finding { expected, settings, .. } = finding
  if settings == expected {
    if is_spot_check { :whole_spot_match } else { :full_match }
  } else if is_spot_check and settings.all((setting, value) => expected.get(setting) == value) {
    :partial_spot_match
  } else {
    :mismatch
  }
}

fn has_effect(before: State, after: State, audit: Audit, recipe: Name, finding: Finding) -> Bool {
  (scanner, found) = (audit.scanner, what_was_found(finding, audit.is_spot_check))
  id = before.open_change(recipe) else {
    was_in_doubt = before.recipes.read(recipe, row => row.in_doubt.has(scanner)) == true
    is_in_doubt = after.recipes.read(recipe, row => row.in_doubt.has(scanner)) else return false
    return expects_in_force(before, scanner, recipe, finding)
      and suits_recipe(found, was_in_doubt, is_in_doubt)
  }

  // Every edit of a change has an event.
  is_untouched = after.history.count_under(id) == before.history.count_under(id)
  test_edit(before, after, id, (was, change) => {
    plan = change.plans.get(scanner) else return false
    if was?.status == :in_review {
      expects_in_force(before, scanner, recipe, finding) and suits_review(found, plan, is_untouched)
    } else {
      finding.expected == plan.outcome.settings
        and suits_approved(found, plan, is_untouched, is_report_of(change, audit, finding))
    }
  })
}

fn expects_in_force(state: State, scanner: Name, recipe: Name, finding: Finding) -> Bool {
  state.recipes.read(recipe, row => {
    finding.expected == (row.scanners.get(scanner)?.settings else Settings())
  }) == true
}

// With no change open, a mismatch puts the scanner in doubt, and a full match clears that.
fn suits_recipe(found: Found, was_in_doubt: Bool, is_in_doubt: Bool) -> Bool {
  match found {
    :mismatch => is_in_doubt
    :full_match => not is_in_doubt
    :whole_spot_match => not is_in_doubt or was_in_doubt
    :partial_spot_match => is_in_doubt == was_in_doubt
  }
}

// In review, only a mismatch has to do anything.
fn suits_review(found: Found, plan: Plan, is_untouched: Bool) -> Bool {
  match found {
    :mismatch => plan.is_in_doubt
    :full_match | :whole_spot_match => true
    :partial_spot_match => is_untouched
  }
}

// After approval, a mismatch is the scanner's report. So is a full match, if it needs one.
fn suits_approved(found: Found, plan: Plan, is_untouched: Bool, is_reported: Bool) -> Bool {
  match found {
    :mismatch => is_reported
    :full_match => is_reported or not plan.is_affected()
    :whole_spot_match => is_reported or not plan.is_affected() or is_untouched
    :partial_spot_match => is_untouched
  }
}

fn is_report_of(change: Change, audit: Audit, finding: Finding) -> Bool {
  change.reports.get(audit.scanner) is some(report)
    and report.settings == finding.settings
    and report.signed == audit.signed
    and report.is_spot_check == audit.is_spot_check
}

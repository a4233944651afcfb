// These tests break each rule on purpose. The routes never do, so nothing else
// would notice if a rule were weakened.
import ./board/exposure { Formula }
import ./board/history { Audited, Ended, Entered, Event, LimitsChanged, Reported, Ruled }
import ./board/plan { Proposal }
import ./board/samples {
  audited, ct_formula, head_recipe, in_force, proposed, report, reported, ruling, settings, signed,
}
import ./board/staff { Person }
import ./state { Scanner, SignedFormula }

// Returns a State with a person in each job, whose id and name are the job's name.
fn staffed() -> State {
  var state = State {}
  for job in Job.all { state.people.put(job.name, Person { name: job.name, job }) }
  state
}

// Returns the name of the rule that the edit breaks, or "" if it's allowed.
fn broken_rule(before: State, user_id: Str, make_edit: fn(edit State)) -> Text {
  role = if user_id == "admin" { admin_role } else { 0 }
  var after = copy before, tx = saved_state.fake_tx(user_id, Moment.epoch(), role)
  make_edit(edit after)
  saved_state.run_rules(before, after, edit tx)
  tx.broken_rule.map(broken => "{broken.text()}") else ""
}

test "only an admin adds a person, and their job never changes" {
  (before, ann) = (staffed(), Person { name: "ann", job: :physicist })
  expect broken_rule(before, "admin", state => state.people.put("ann", ann)) == ""
  expect broken_rule(before, "physicist", state => state.people.put("ann", ann)).contains("admin")
  expect broken_rule(before, "admin", state => state.people.put("radiologist", ann))
    .contains("never changes")
}

test "only a physicist sets limits, and no scanner is removed" {
  var before = staffed()
  scanner = Scanner { name: "Room 1", limits: Map(), updated: signed(:physicist) }
  before.scanners.put("old", scanner)
  job = each(Job.all)
  is_allowed = broken_rule(before, job.name, state => state.scanners.put("new", scanner)) == ""
  expect is_allowed == (job is :physicist)
  expect broken_rule(before, job.name, state => state.scanners.remove("old")).contains("removed")
}

test "only a physicist defines a score, and no formula is removed" {
  var before = staffed()
  row = SignedFormula { formula: ct_formula(), updated: signed(:physicist) }
  before.formulas.put("old", row)
  job = each(Job.all)
  is_allowed = broken_rule(before, job.name, state => state.formulas.put("new", row)) == ""
  expect is_allowed == (job is :physicist)
  expect broken_rule(before, job.name, state => state.formulas.remove("old")).contains("removed")
}

test "a recipe starts out empty" {
  empty = Recipe { name: "Head", formula: "ct" }
  filled = each(
    Recipe { ..empty, master: settings(`{"kvp":120}`) },
    Recipe { ..empty, scanners: head_recipe().scanners },
    Recipe { ..empty, in_doubt: Set.of(head_recipe().scanners.keys()) },
    Recipe { ..empty, version: 1 },
  )
  expect broken_rule(staffed(), "technologist", state => state.recipes.put("head", empty)) == ""
  expect broken_rule(staffed(), "technologist", state => state.recipes.put("head", filled)) != ""
}

// Returns a State that has the recipe "head", with its scanners and its formula.
fn department() -> State {
  var state = staffed()
  for id in ["a", "b"] {
    state.scanners.put(id, Scanner {
      name: "CT",
      limits: samples.ct_limits(),
      updated: signed(:physicist),
    })
  }

  state.formulas.put("ct", SignedFormula { formula: ct_formula(), updated: signed(:physicist) })
  state.recipes.put("head", head_recipe())
  state
}

// The same, with this change to the recipe, under the id "c".
fn with_change(change: Change) -> State {
  var state = department()
  state.save_change("c", change, :proposed, signed(:technologist))
  state
}

test "each edit of a change is recorded, and the record stays" {
  var change = proposed(`{"mas":250}`)
  before = with_change(change)
  change.rule("b", "mas", ruling(:keep_local), samples.ct_limits())
  expect broken_rule(before, "physicist", state => state.changes.put("c", change))
    .contains("recorded")
  expect broken_rule(before, "physicist", state => state.changes.remove("c")).contains("removed")
  expect broken_rule(before, "physicist", state => state.history.remove(("c", 0)))
    .contains("history")
}

// Returns the rule that's broken if someone in this job saves `edited` as the change "c".
fn broken_by_saving(before: State, job: Job, edited: Change) -> Text {
  broken_rule(before, job.name, state => state.save_change("c", edited, :approved, signed(job)))
}

test "an event names the caller, whose job it was" {
  (caller, named) = (each(Job.all), each(Job.all))
  var change = proposed(`{"kvp":100}`)
  before = with_change(change)
  change.reject()
  broken = broken_rule(before, caller.name, state => {
    state.save_change("c", change, :rejected(Ended { reason: "r" }), signed(named))
  })

  expect broken
    == if caller != named {
      "an event names the caller"
    } else if caller is not (:radiologist | :physicist) {
      "an act is by someone whose job it is"
    } else {
      ""
    }
}

test "each act is for just the jobs that README.md gives it" {
  ended = Ended { reason: "r" }
  ruled = Ruled { scanner: "a", setting: "kvp", decision: :leave_out, reason: "r" }
  (act, jobs) = each(
    (Act.proposed, "technologist"),
    (Act.withdrawn(ended), "technologist"),
    (Act.ruled(ruled), "radiologist physicist"),
    (Act.approved, "radiologist physicist"),
    (Act.rejected(ended), "radiologist physicist"),
    (Act.limits_changed(LimitsChanged { scanner: "a" }), "physicist"),
    (Act.formula_changed, "physicist"),
    (reported("a", `{}`), "service_manager"),
    (audited("a", `{}`), "service_manager"),
  )
  expect Job.all.filter(job => is_job_of(job, act)).map(job => job.name).join(" ") == jobs
}

test "a new event comes last, and says just what was done" {
  var change = proposed(`{"kvp":100}`)
  before = with_change(change)
  change.approve(1, signed(:physicist))
  event = Event { act: :approved, signed: signed(:physicist), revision: 1, status: :in_review }
  slip = each("none", "act", "position", "twice", "not done", "no such change")
  broken = broken_rule(before, "physicist", state => {
    if slip is not ("not done" | "no such change") { state.changes.put("c", change) }
    match slip {
      "act" => state.history.put(("c", 1), Event { ..event, act: :formula_changed })
      "position" => state.history.put(("c", -1), event)
      "twice" => for position in [1, 2] { state.history.put(("c", position), event) }
      "no such change" => state.history.put(("d", 0), event)
      else => state.history.put(("c", 1), event)
    }
  })

  expect if slip == "none" { broken == "" } else { broken.contains("says just what was done") }
}

test "a reviewer gives their own approval" {
  (reviewer, caller) = (each(Job.radiologist, Job.physicist), each(Job.all))
  var change = proposed(`{"kvp":100}`)
  before = with_change(change)
  change.approve(1, signed(reviewer))
  expect (broken_by_saving(before, caller, change) == "") == (caller == reviewer)
}

test "the scanners support every approved value" {
  var change = proposed(`{"kvp":100}`)
  change.approve(1, signed(:radiologist))
  var before = with_change(change)
  change.approve(1, signed(:physicist))
  expect broken_by_saving(before, :physicist, change) == ""

  _ = before.scanners.update("b", scanner => scanner.limits = Map())
  expect broken_by_saving(before, :physicist, change).contains("support")
}

test "a recipe changes only as was approved, ruled and confirmed" {
  var change = samples.approved(proposed(`{"kvp":100}`))
  change.report("a", report(`{"kvp":100,"mas":200}`))
  before = with_change(change)
  early = broken_rule(before, "physicist", state => {
    _ = state.recipes.update("head", recipe => recipe.master = change.new_master)
  })

  expect early.contains("a recipe changes")

  change.report("b", report(`{"kvp":100,"mas":180}`))
  slip = each(
    "none",
    "master",
    "settings",
    "variation",
    "new variation",
    "scanner",
    "new scanner",
    "doubt",
    "version",
    "formula",
  )
  broken = broken_rule(before, "service_manager", state => {
    state.save_change("c", change, reported("b", `{"kvp":100,"mas":180}`), signed(:service_manager))
    _ = state.recipes.update("head", recipe => match slip {
      "master" => recipe.master.clear()
      "settings" => recipe.scanners["b"].settings = recipe.master
      "variation" => recipe.scanners["b"].variations.clear()
      "new variation" => recipe.scanners["a"].variations = samples.variations(`{"kvp":100}`)
      "scanner" => recipe.scanners.swap_remove("a")
      "new scanner" => recipe.scanners["z"] = Installed {}
      "doubt" => recipe.in_doubt.add("a")
      "version" => recipe.version = 1
      "formula" => recipe.formula = "xray"
      else => {}
    })
  })

  expect if slip == "none" { broken == "" } else { broken.contains("a recipe changes") }
}

const rejected: Act = :rejected(Ended { reason: "r" })

test "a stopped change leaves in doubt just the scanners that may have it" {
  var change = proposed(`{"mas":250}`)
  change.rule("b", "mas", ruling(:keep_local), samples.ct_limits())
  was_approved = each(false, true)
  if was_approved { change = samples.approved(change) }
  before = with_change(change)
  change.reject()

  doubted: List<Name> = each([], ["a"], ["b"], ["a", "b"], ["a", "z"])
  broken = broken_rule(before, "physicist", state => {
    state.save_change("c", change, rejected, signed(:physicist))
    _ = state.recipes.update("head", recipe => recipe.in_doubt = Set.of(doubted))
  })

  expect (broken == "") == (doubted == if was_approved { ["a"] } else { [] })
}

test "a scanner stays in doubt until it's confirmed" {
  // This change was worked out with nothing in doubt, so it doesn't wait for any report.
  var change = proposed(`{}`)
  change.approve(1, signed(:radiologist))
  var before = with_change(change)
  _ = before.recipes.update("head", recipe => recipe.in_doubt.add("a"))
  cleared = broken_rule(before, "physicist", state => state.recipes.put("head", head_recipe()))
  expect cleared.contains("a recipe changes")

  act = each(Act.approved, rejected)
  if act is :approved { change.approve(1, signed(:physicist)) } else { change.reject() }
  ended = broken_rule(
    before,
    "physicist",
    state => state.save_change("c", change, act, signed(:physicist)),
  )
  expect ended.contains("a recipe changes")
}

test "a scanner with no settings can't gain the recipe unnoticed" {
  // This change was worked out as if "b" had the recipe already, so it doesn't wait for "b".
  var recipe = head_recipe()
  recipe.scanners["b"].settings.clear()
  var change = Change.propose(
    "head",
    recipe,
    Proposal { reason: "r", set: settings(`{"kvp":100}`) },
    signed(:technologist),
    ct_formula(),
    _ => samples.ct_limits(),
  )
  for setting in recipe.master.keys() {
    change.rule("b", setting, ruling(:leave_out), samples.ct_limits())
  }

  change = samples.approved(change)
  var before = with_change(change)
  had_recipe = each(true, false)
  if not had_recipe { recipe.scanners.swap_remove("b") }
  before.recipes.put("head", recipe)

  entered = `{"kvp":100,"mas":200}`
  (act, job) = each((rejected, Job.physicist), (reported("a", entered), Job.service_manager))
  if act == rejected { change.reject() } else { change.report("a", report(entered)) }
  broken = broken_rule(before, job.name, state => state.save_change("c", change, act, signed(job)))
  expect if had_recipe { broken == "" } else { broken.contains("a recipe changes") }
}

test "a change that ends is applied to its recipe" {
  var change = samples.approved(proposed(`{"kvp":100}`))
  change.report("a", report(`{"kvp":100,"mas":200}`))
  before = with_change(change)
  (act, job) =
    each((rejected, Job.physicist), (reported("b", `{"kvp":100,"mas":180}`), Job.service_manager))
  if act == rejected {
    change.reject()
  } else {
    change.report("b", report(`{"kvp":100,"mas":180}`))
  }

  broken = broken_rule(before, job.name, state => {
    state.save_change("c", change, act, signed(job))
    state.recipes.put("head", head_recipe())
  })

  expect broken.contains("is applied")
}

// Returns the rule that's broken by saving a change that was worked out for `department()`.
fn broken_by_proposing(before: State) -> Text {
  broken_rule(before, "technologist", state => {
    state.save_change("c", proposed(`{"kvp":100}`), :proposed, signed(:technologist))
  })
}

test "a new change starts from its recipe as it is" {
  var before = department()
  slip = each("none", "master", "variation", "scanner", "doubt", "other doubt")
  _ = before.recipes.update("head", recipe => match slip {
    "master" => recipe.master.swap_remove("kvp")
    "variation" => recipe.scanners["a"].variations = samples.variations(`{"kvp":120}`)
    "scanner" => recipe.scanners["z"] = Installed {}
    "doubt" => recipe.in_doubt.add("a")
    "other doubt" => recipe.in_doubt.add("z")
    else => {}
  })

  broken = broken_by_proposing(before)
  expect if slip == "none" { broken == "" } else { broken.contains("starts from") }
}

test "a change that has ended is never edited" {
  before = with_change(samples.approved(proposed(`{}`)))
  expect broken_by_saving(before, :physicist, proposed(`{}`)).contains("ended")
}

test "limits can't be narrowed beneath an approved change" {
  before = with_change(samples.approved(proposed(`{"kvp":100}`)))
  narrowed = Scanner { name: "CT", limits: Map(), updated: signed(:physicist) }
  expect broken_rule(before, "physicist", state => state.scanners.put("a", narrowed))
    .contains("support")
  expect broken_rule(before, "physicist", state => state.save_scanner("a", narrowed)) == ""
}

test "an open change is flagged by the present limits" {
  stale = "an open change is flagged by the present limits"
  narrowed = Scanner { name: "CT", limits: Map(), updated: signed(:physicist) }
  var change = proposed(`{"kvp":100}`), before = with_change(change)
  expect broken_rule(before, "physicist", state => state.scanners.put("a", narrowed)) == stale
  expect broken_rule(before, "physicist", state => state.save_scanner("a", narrowed)) == ""

  // This ruling is worked out under limits that the scanner doesn't have.
  ruled = Ruled {
    scanner: "a",
    setting: "kvp",
    decision: :use_value(samples.value("90")),
    reason: "as discussed",
  }

  change.rule("a", "kvp", ruling(ruled.decision), samples.limits(`{"kvp":[90],"mas":[200]}`))
  expect broken_rule(
    before,
    "physicist",
    state => state.save_change("c", change, :ruled(ruled), signed(:physicist)),
  ) == stale

  before = department()
  before.scanners.put("a", narrowed)
  expect broken_by_proposing(before) == stale
}

test "a change in review is scored by the present formula" {
  stale = "a change in review is scored by the present formula"
  flat = SignedFormula {
    formula: Formula { ..ct_formula(), powers: Map() },
    updated: signed(:physicist),
  }

  var before = with_change(proposed(`{"kvp":100}`))
  expect broken_rule(before, "physicist", state => state.formulas.put("ct", flat)) == stale
  expect broken_rule(before, "physicist", state => state.formulas.put("xray", flat)) == ""
  expect broken_rule(before, "physicist", state => state.save_formula("ct", flat)) == ""

  before = department()
  before.formulas.put("ct", flat)
  expect broken_by_proposing(before) == stale
}

test "an approved change whose formula is out of date is judged at that formula's next save" {
  by_kvp = SignedFormula {
    formula: Formula { ..ct_formula(), powers: Map.of_pairs([("kvp", -1)]) },
    updated: signed(:physicist),
  }

  // An earlier build could save this.
  var state = with_change(samples.approved(proposed(`{"kvp":100}`)))
  state.formulas.put("ct", by_kvp)

  state.save_formula("xray", by_kvp)
  expect state.changes.get("c")?.status == :approved
  state.save_formula("ct", by_kvp)
  expect state.changes.get("c")?.status == :in_review
}

// Works out an audit that finds "a" running these settings for "head".
fn examine_a(
  state: State,
  written: Str,
  job: Job = :service_manager,
  is_spot_check: Bool = false,
) -> Examination {
  var found = Map<Name, Entered>()
  found["head"] = settings(written)
  state.examine(Visit {
    scanner: "a",
    reason: "monthly",
    signed: signed(job),
    recipes: found,
    is_spot_check,
  })
}

const drifted = `{"kvp":120,"mas":600}`

test "only a service manager enters an audit, and it names them" {
  (before, caller, named) = (department(), each(Job.all), each(Job.all))
  examined = examine_a(before, drifted, named)
  broken = broken_rule(before, caller.name, state => state.save_audit("1", examined))
  is_allowed = caller is :service_manager and named is :service_manager
  expect if is_allowed { broken == "" } else { broken.contains("only a service manager") }
}

test "an audit is never altered" {
  var before = department()
  examined = examine_a(before, in_force)
  before.save_audit("1", examined)
  is_removed = each(false, true)
  broken = broken_rule(before, "service_manager", state => {
    if is_removed {
      state.audits.remove("1")
    } else {
      state.audits.put("1", Audit { ..examined.audit, reason: "reworded" })
    }
  })

  expect broken == "an audit is never altered"
}

test "an audit expects the right settings, and has its effects" {
  var doubted = department()
  _ = doubted.recipes.update("head", recipe => recipe.in_doubt.add("a"))
  var only_b = proposed(`{}`)
  only_b.rule("b", "mas", ruling(:follow_master), samples.ct_limits())
  (before, found) = each(
    (department(), drifted),
    (doubted, in_force),
    (with_change(proposed(`{"kvp":100}`)), drifted),
    (with_change(samples.approved(proposed(`{"kvp":100}`))), `{"kvp":100,"mas":200}`),
    (with_change(samples.approved(only_b)), drifted),
  )
  var examined = examine_a(before, found)
  slip = each("none", "no effect", "expected")
  if slip == "expected" { examined.audit.findings["head"].expected.clear() }
  broken = broken_rule(before, "service_manager", state => {
    if slip == "no effect" {
      state.audits.put("1", examined.audit)
    } else {
      state.save_audit("1", examined)
    }
  })

  expect if slip == "none" { broken == "" } else { broken.contains("has its effects") }
}

test "a spot check is saved with its own effects, and not those of another reading" {
  var doubted = department()
  _ = doubted.recipes.update("head", recipe => recipe.in_doubt.add("a"))
  in_review = with_change(proposed(`{"kvp":100}`))
  approved = with_change(samples.approved(proposed(`{"kvp":100}`)))
  (right, wrong) = (`{"mas":200}`, `{"mas":600}`)

  // `other` is a full audit's reading, whose effects differ from the spot check's.
  (before, found, other) = each(
    (department(), right, right),
    (doubted, right, in_force),
    (in_review, right, right),
    (approved, right, right),
    (approved, wrong, wrong),
    (department(), wrong, in_force),
    (in_review, wrong, in_force),
  )
  examined = examine_a(before, found, is_spot_check: true)
  expect broken_rule(before, "service_manager", state => state.save_audit("1", examined)) == ""

  broken = broken_rule(before, "service_manager", state => {
    state.save_audit("1", examine_a(before, other))
    state.audits.put("1", examined.audit)
  })

  expect broken.contains("has its effects")
}

test "a spot check that reads every setting may do nothing, but can't raise a doubt" {
  var doubted = department()
  _ = doubted.recipes.update("head", recipe => recipe.in_doubt.add("a"))
  (before, found) = each(
    (doubted, in_force),
    (with_change(samples.approved(proposed(`{"kvp":100}`))), `{"kvp":100,"mas":200}`),
  )
  held_back = examine_a(before, found, is_spot_check: true).audit
  expect broken_rule(before, "service_manager", state => state.audits.put("1", held_back)) == ""

  broken = broken_rule(department(), "service_manager", state => {
    state.save_audit("1", examine_a(state, in_force, is_spot_check: true))
    _ = state.recipes.update("head", recipe => recipe.in_doubt.add("a"))
  })

  expect broken.contains("has its effects")
}

test "an audit alters nothing of a recipe but its own scanner's doubt" {
  var before = department()
  _ = before.recipes.update("head", recipe => recipe.in_doubt.add("b"))
  slip = each("none", "settings", "version", "other doubt", "other cleared")
  examined = examine_a(before, drifted)
  broken = broken_rule(before, "service_manager", state => {
    state.save_audit("1", examined)
    _ = state.recipes.update("head", recipe => match slip {
      "settings" => recipe.scanners["a"].settings = settings(drifted)
      "version" => recipe.version += 1
      "other doubt" => recipe.in_doubt.add("z")
      "other cleared" => recipe.in_doubt.swap_remove("b")
      else => {}
    })
  })

  expect if slip == "none" { broken == "" } else { broken.contains("a recipe changes") }
}

test "an audit's match clears no doubt while a change is open" {
  var before = with_change(proposed(`{"kvp":100}`))
  _ = before.recipes.update("head", recipe => recipe.in_doubt.add("a"))
  examined = examine_a(before, in_force)
  broken = broken_rule(before, "service_manager", state => {
    state.save_audit("1", examined)
    state.recipes.put("head", head_recipe())
  })

  expect broken.contains("a recipe changes")
}

test "an audit's event repeats a reading that's saved with it" {
  var change = proposed(`{"kvp":100}`), before = with_change(change)
  examined = examine_a(before, drifted)
  slip = each("none", "no audit", "old audit", "settings")
  if slip == "old audit" { before.audits.put("1", examined.audit) }
  entered = if slip == "settings" { `{}` } else { drifted }
  expect change.audit("a", report(entered))
  broken = broken_rule(before, "service_manager", state => {
    if slip is "none" | "settings" { state.audits.put("1", examined.audit) }
    state.save_change("c", change, audited("a", entered), signed(:service_manager))
  })

  expect if slip == "none" { broken == "" } else { broken.contains("repeats a reading") }
}

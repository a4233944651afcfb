// Runs random histories on the real State, under its rules, and on a model that's written from
// SPEC.md and NOTES.md. The model also knows what each machine is really set to.
import server/saved_state
import ./board/audit { Audit, Visit }
import ./board/change { Change, Status }
import ./board/derivation { Decision }
import ./board/exposure { Formula, Trend }
import ./board/history { Act, Ended, Entered, Reported, Ruled }
import ./board/plan { Proposal }
import ./board/reading { Mismatch, Reading }
import ./board/recipe { Installed, Recipe }
import ./board/refusal { Refusal }
import ./board/samples { limits, ruling, signed, value }
import ./board/staff { Job, Person }
import ./board/values { Name, Settings, Value }
import ./routes/change_view { ChangeView, Highlights }
import ./state { Scanner, SignedFormula, State }

// There are two recipes, two scanners and two settings. A level of 0 means that the setting is
// absent, and the others stand for the values in `written`.
type Index = Int where 0 <= it <= 1
type Level = Int where 0 <= it <= 4
type Top = Int where 1 <= it <= 4
type Levels = [Level; 2]

const recipe_ids: List<Name> = ["head", "chest"]
const scanner_ids: List<Name> = ["a", "b"]
const setting_names: List<Name> = ["kvp", "mas"]
const written: List<List<Text>> = [["0.1", "0.2", "0.3", "0.4"], ["10", "20", `"auto"`, "true"]]

// A formula has a power for each setting that it uses.
type Exponent = Int where -2 <= it <= 2
type Exponents = [Exponent?; 2]
const first_formula: Exponents = [2, 1]

type Verdict = keep | follow | local(Level)

// What has been done at a machine's console, just before it's audited.
type Drift = untouched | put_right | set_to(Levels)

// Which settings an audit looks at. All but the first are spot checks.
type Scope = full | only(Index) | both

fn Scope.covers(self, setting: Int) -> Bool { self is not :only(_) or self == :only(setting) }

// Returns what's read off a machine. A spot check can't record that a setting is absent.
fn Scope.read(self, real: Levels) -> Levels {
  [if @covers(0) { real[0] } else { 0 }, if @covers(1) { real[1] } else { 0 }]
}

// Returns the levels that a reading is judged and scored by.
fn Scope.presumed(self, found: Levels, expected: Levels) -> Levels {
  var levels = found
  for setting in 0..2 {
    if self is not :full and found[setting] == 0 { levels[setting] = expected[setting] }
  }

  levels
}

// Each step is taken on one recipe, though the other may share its scanner or formula.
type Step =
  | propose(wanted: Levels, is_left_out: [Bool; 2])  // by scanner
  | rule(scanner: Index, setting: Index, verdict: Verdict)
  | approve(is_physicist: Bool)
  | install(scanner: Index)
  | report(scanner: Index)
  | fumble(scanner: Index)  // enters a wrong value, and reports it
  | audit(scanner: Index, drift: Drift, names_both: Bool, scope: Scope)
  | set_top(scanner: Index, top: Top)
  | set_formula(Exponents)
  | reject
  | withdraw

// One scanner's part in one recipe.
data Machine {
  top: Int = 4,  // the highest level that it supports
  real: Levels = [0, 0],
  has_recipe: Bool = false,
  confirmed: Levels = [0, 0],
  local: [Level?; 2] = [none, none],
  is_in_doubt: Bool = false,
  last_audit: Text? = none,
  last_read: [(Level, Level); 2] = [(0, 0), (0, 0)],  // what was expected, and what was found
  found_extra: [Bool; 2] = [false, false],            // by an audit, back to the last full one
  was_at_stake: [Bool; 2] = [false, false],           // when the latest change was proposed

  // These are about the latest change.
  is_in_change: Bool = false,
  will_have_recipe: Bool = false,
  verdicts: [Verdict?; 2] = [none, none],
  reported: Levels? = none,
  report_scope: Scope = :full,
  was_ever_reported: [Bool; 2] = [false, false],
  was_left_in_doubt: Bool = false,
}

// One recipe, and its latest change.
data Model {
  machines: [Machine; 2] = [Machine {}, Machine {}],
  master: Levels = [0, 0],
  version: Int = 0,
  formula: Exponents = first_formula,
  changes: Int = 0,
  wanted: Levels = [0, 0],
  status: Status = :complete,
  approvers: Set<Bool> = Set(),
  reviewed_formula: Exponents = first_formula,
  signers: List<Job> = [],  // one for each event
}

fn Model.is_open(self) -> Bool { @status is :in_review | :approved }

fn Model.new_local(self, scanner: Int, setting: Int) -> Level? {
  match @machines[scanner].verdicts[setting] {
    none | some(:keep) => @machines[scanner].local[setting]
    some(:follow) => none
    some(:local(level)) => level
  }
}

fn Model.target(self, scanner: Int) -> Levels {
  if not @machines[scanner].will_have_recipe { return [0, 0] }
  [@new_local(scanner, 0) else @wanted[0], @new_local(scanner, 1) else @wanted[1]]
}

fn Model.clashes(self, scanner: Int, setting: Int) -> Bool {
  machine = @machines[scanner]
  if not machine.will_have_recipe { return @new_local(scanner, setting) is not none }
  machine.local[setting] is not none
    and machine.verdicts[setting] is none
    and @wanted[setting] != @master[setting]
}

fn Model.flags(self, scanner: Int) -> List<Bool> {
  @target(scanner).map(level => level > @machines[scanner].top)
}

fn Model.is_affected(self, scanner: Int) -> Bool {
  machine = @machines[scanner]
  machine.is_in_doubt
    or machine.will_have_recipe != machine.has_recipe
    or @target(scanner) != machine.confirmed
}

fn Model.is_awaited(self, scanner: Int) -> Bool {
  @is_affected(scanner) and @machines[scanner].reported != @target(scanner)
}

// Returns the score as a fraction, but for a constant factor. Each number is in proportion to its
// level, and the top two levels of mas aren't numbers.
fn score(formula: Exponents, levels: Levels) -> (Int, Int)? {
  var top = 1, bottom = 1
  for setting, level in levels {
    power = formula[setting] else continue
    if level == 0 or (setting == 1 and level > 2) { return none }
    for _ in 0..power.abs() {
      if power > 0 { top *= level } else { bottom *= level }
    }
  }

  (top, bottom)
}

fn trend_between(formula: Exponents, from: Levels, to: Levels) -> Trend {
  if from == to { return :same }
  (old_top, old_bottom) = score(formula, from) else return :unknown
  (top, bottom) = score(formula, to) else return :unknown
  growth = top * old_bottom - old_top * bottom
  if growth > 0 { :increase } else if growth < 0 { :decrease } else { :same }
}

fn Model.trend(self, scanner: Int) -> Trend {
  machine = @machines[scanner]
  if not machine.will_have_recipe { return :dropped }
  trend: Trend = if machine.has_recipe {
    trend_between(@reviewed_formula, machine.confirmed, @target(scanner))
  } else {
    master = if @version == 0 { @wanted } else { @master }
    against_master = trend_between(@reviewed_formula, master, @target(scanner))
    if against_master is :increase | :unknown { against_master } else { :new }
  }

  if machine.is_in_doubt and trend is not :increase { :unknown } else { trend }
}

fn Model.master_trend(self) -> Trend {
  if @version == 0 { :new } else { trend_between(@reviewed_formula, @master, @wanted) }
}

// Returns how strongly the change warns of the master, and of each scanner.
fn Model.warnings(self) -> List<Int> {
  [@master_trend(), @trend(0), @trend(1)].map(trend => if trend is :increase {
    2
  } else if trend is :unknown {
    1
  } else {
    0
  })
}

fn Model.would_warn_of_more(self, formula: Exponents) -> Bool {
  (shown, found) = (@warnings(), Model { ..self, reviewed_formula: formula }.warnings())
  [0, 1, 2].any(at => found[at] > shown[at])
}

// Takes back the approvals, and moves to `status`.
fn Model.interrupt(edit self, status: Status) {
  for scanner in 0..2 {
    if @status is :approved and @is_affected(scanner) { @machines[scanner].is_in_doubt = true }
    @machines[scanner].reported = none
    @machines[scanner].was_left_in_doubt = @machines[scanner].is_in_doubt
  }

  @approvers.clear()
  @reviewed_formula = @formula
  @status = status
}

fn Model.finish_if_confirmed(edit self) {
  if @is_awaited(0) or @is_awaited(1) { return }

  for scanner in 0..2 {
    @machines[scanner] = Machine {
      top: @machines[scanner].top,
      real: @machines[scanner].real,
      last_audit: @machines[scanner].last_audit,
      last_read: @machines[scanner].last_read,
      found_extra: @machines[scanner].found_extra,
      has_recipe: @machines[scanner].will_have_recipe,
      confirmed: @target(scanner),
      local: [@new_local(scanner, 0), @new_local(scanner, 1)],
    }
  }

  @master = @wanted
  @version += 1
  @status = :complete
}

fn Model.doubts(self, scanner: Int) -> Bool {
  @machines[scanner].is_in_doubt or (@status is :approved and @is_affected(scanner))
}

fn Model.needs_visit(self, scanner: Int) -> Bool {
  if @status is :approved { @is_awaited(scanner) } else { @doubts(scanner) }
}

fn Model.may_audit(self, scanner: Int) -> Bool { @machines[scanner].has_recipe or @doubts(scanner) }

fn Model.expected(self, scanner: Int) -> Levels {
  if @status is :approved { @target(scanner) } else { @machines[scanner].confirmed }
}

// Whether the latest changes may have left the scanner with this setting.
fn Model.is_at_stake(self, scanner: Int, setting: Int) -> Bool {
  machine = @machines[scanner]
  is_doubted = if @is_open() { @doubts(scanner) } else { machine.was_left_in_doubt }
  is_doubted
    and (machine.was_at_stake[setting]
      or machine.confirmed[setting] != 0
      or @target(scanner)[setting] != 0
      or machine.verdicts[setting] is not none
      or machine.was_ever_reported[setting])
}

// Returns whether the audit alters a change.
fn Model.audit(edit self, scanner: Int, scope: Scope) -> Bool {
  (found, expected) = (scope.read(@machines[scanner].real), @expected(scanner))
  is_match = scope.presumed(found, expected) == expected
  var misses_something = false
  for setting in 0..2 {
    is_suspected = @machines[scanner].found_extra[setting] or @is_at_stake(scanner, setting)
    if found[setting] == 0 and (expected[setting] != 0 or is_suspected) { misses_something = true }
    if scope is :full or found[setting] != 0 {
      @machines[scanner].last_read[setting] = (expected[setting], found[setting])
    }

    if scope is :full { @machines[scanner].found_extra[setting] = false }
    if found[setting] != 0 and expected[setting] == 0 {
      @machines[scanner].found_extra[setting] = true
    }
  }

  if scope is not :full and is_match and misses_something { return false }
  if not @is_open() {
    @machines[scanner].is_in_doubt = not is_match
    return false
  }

  if @status is :in_review {
    if is_match or @doubts(scanner) { return false }
    @machines[scanner].is_in_doubt = true
    @interrupt(:in_review)
    return true
  }

  if not @is_affected(scanner) {
    if is_match { return false }
    @machines[scanner].is_in_doubt = true
  }

  @machines[scanner].reported = found
  @machines[scanner].report_scope = scope
  @finish_if_confirmed()
  true
}

// Returns whether the board should accept the step.
fn Model.apply(edit self, step: Step) -> Bool {
  match step {
    :propose(wanted, is_left_out) => {
      if @is_open() or wanted == [0, 0] { return false }
      for scanner in 0..2 {
        @machines[scanner].was_at_stake = [@is_at_stake(scanner, 0), @is_at_stake(scanner, 1)]
      }

      @changes += 1
      @signers.clear()
      @wanted = wanted
      for scanner, edit machine in @machines {
        machine.will_have_recipe = not is_left_out[scanner]
        machine.is_in_change = machine.will_have_recipe or machine.has_recipe or machine.is_in_doubt
        machine.verdicts = [none, none]
        machine.was_ever_reported = [false, false]
      }

      @interrupt(:in_review)
    }
    :rule(scanner, setting, verdict) => {
      if @status is not :in_review or not @machines[scanner].is_in_change { return false }
      is_new = @machines[scanner].local[setting] is none
      if is_new and verdict is :keep { return false }
      if is_new and verdict is :local(0) and @wanted[setting] == 0 { return false }
      if is_new and verdict is :follow and @machines[scanner].verdicts[setting] is none {
        return false
      }

      @machines[scanner].verdicts[setting] = verdict
      @interrupt(:in_review)
    }
    :approve(is_physicist) => {
      is_blocked = [0, 1].any(
        scanner => @flags(scanner).has(true) or @clashes(scanner, 0) or @clashes(scanner, 1)
      )
      if @status is not :in_review or is_blocked or @approvers.has(is_physicist) { return false }
      @approvers.add(is_physicist)
      if @approvers.size == 2 {
        @status = :approved
        @finish_if_confirmed()
      }
    }
    :install(scanner) => {
      if @status is :approved { @machines[scanner].real = @target(scanner) }
      return true
    }
    :report(scanner) | :fumble(scanner) => {
      if @status is not :approved or not @is_affected(scanner) { return false }
      if step is :fumble(_) { @machines[scanner].real[1] = (@target(scanner)[1] + 1) % 5 }
      target = @target(scanner)
      edit machine = @machines[scanner]
      machine.reported = machine.real
      machine.report_scope = :full
      for setting in 0..2 {
        machine.last_read[setting] = (target[setting], machine.real[setting])
        if machine.real[setting] != 0 { machine.was_ever_reported[setting] = true }
      }

      @finish_if_confirmed()
    }
    :audit(scanner, _, _, scope) => if not @audit(scanner, scope) { return true }
    :set_top(scanner, top) => {
      old_flags = @flags(scanner)
      @machines[scanner].top = top
      if not @is_open() or @flags(scanner) == old_flags { return true }
      @interrupt(:in_review)
    }
    :set_formula(formula) => {
      @formula = formula
      if not @is_open() or formula == @reviewed_formula { return true }
      if @status is :approved and not @would_warn_of_more(formula) { return true }
      @interrupt(:in_review)
    }
    :reject => {
      if not @is_open() { return false }
      @interrupt(:rejected)
    }
    :withdraw => {
      if @status is not :in_review { return false }
      @interrupt(:withdrawn)
    }
  }

  @signers.push(job_for(step))
  true
}

fn as_value(setting: Int, level: Level) -> Value? {
  if level == 0 { none } else { value(written[setting][level - 1]) }
}

fn as_settings(levels: Levels) -> Settings {
  var made = Settings()
  for setting, level in levels {
    if as_value(setting, level) is some(found) { made[setting_names[setting]] = found }
  }

  made
}

// Its kvp has a range, and its mas has a list.
fn scanner_up_to(top: Int) -> Scanner {
  both = `{"kvp":{"min":0.1,"max":MAX,"step":0.1},"mas":[LIST]}`
    .replace("MAX", written[0][top - 1])
    .replace("LIST", written[1][..top].join(","))
  Scanner { name: "CT", limits: limits(both), updated: signed(:physicist) }
}

fn formula_with(exponents: Exponents) -> SignedFormula {
  var formula = Formula { ..samples.ct_formula(), powers: Map() }
  for setting, name in setting_names {
    if exponents[setting] is some(power) { formula.powers[name] = power }
  }

  SignedFormula { formula, updated: signed(:physicist) }
}

fn new_state(shares_formula: Bool) -> State {
  var state = State {}
  for job in Job.all { state.people.put(job.name, Person { name: job.name, job }) }
  for id in scanner_ids { state.scanners.put(id, scanner_up_to(4)) }
  for id in recipe_ids {
    formula: Name = if shares_formula { "ct" } else { copy id }
    state.formulas.put(formula, formula_with(first_formula))
    state.recipes.put(id, Recipe { name: "A recipe", formula })
  }

  state
}

fn State.recipe(self, id: Name) -> Recipe { @recipes.get(id) else panic("it's in new_state") }

fn latest_change(recipe_id: Name, model: Model) -> Text {
  "{recipe_id}-{model.changes.zero_pad(4)}"
}

fn proposal_for(recipe: Recipe, wanted: Levels, is_left_out: [Bool; 2]) -> Proposal {
  var proposal = Proposal { reason: "r" }
  for setting, name in setting_names {
    match as_value(setting, wanted[setting]) {
      some(found) => if recipe.master.get(name) != found { proposal.set[name] = found }
      none => if recipe.master.has(name) { proposal.remove.push(name) }
    }
  }

  for scanner, id in scanner_ids {
    if is_left_out[scanner] and recipe.scanners.has(id) { proposal.drop_scanners.push(id) }
    if not is_left_out[scanner] and not recipe.scanners.has(id) { proposal.add_scanners.push(id) }
  }

  proposal
}

// Takes the step as its route would. `model` has already taken it.
fn State.apply(edit self, recipe_id: Name, step: Step, model: Model, job: Job) {
  if step is :install(_) { return }
  if step is :set_top(scanner, top) {
    return @save_scanner(scanner_ids[scanner], scanner_up_to(top))
  }

  if step is :set_formula(exponents) {
    return @save_formula(@recipe(recipe_id).formula, formula_with(exponents))
  }

  id = latest_change(recipe_id, model)
  if step is :propose(wanted, is_left_out) {
    if @open_change(recipe_id) is not none { fail Refusal.change_under_way }
    recipe = @recipe(recipe_id)
    change = Change.propose(
      recipe_id,
      recipe,
      proposal_for(recipe, wanted, is_left_out),
      signed(job),
      @formula_of(recipe_id),
      scanner => @limits_of(scanner),
    )
    return @save_change(id, change, :proposed, signed(job))
  }

  var change = @changes.get(id) else fail Refusal.already_ended
  act: Act = match step {
    :rule(scanner, setting, verdict) => {
      decision: Decision = match verdict {
        :keep => :keep_local
        :follow => :follow_master
        :local(level) => if as_value(setting, level) is some(own) {
          :use_value(own)
        } else {
          :leave_out
        }
      }

      ruled = Ruled {
        scanner: scanner_ids[scanner],
        setting: setting_names[setting],
        decision,
        reason: ruling(decision).reason,
      }

      change.rule(ruled.scanner, ruled.setting, ruling(decision), @limits_of(ruled.scanner))
      :ruled(ruled)
    }
    :approve(_) => {
      change.approve(change.revision, signed(job))
      :approved
    }
    :report(scanner) | :fumble(scanner) => {
      entered = as_settings(model.machines[scanner].real)
      change.report(scanner_ids[scanner], Reading { settings: entered, signed: signed(job) })
      :reported(Reported { scanner: scanner_ids[scanner], settings: entered })
    }
    :withdraw => {
      change.withdraw(signed(job))
      :withdrawn(Ended { reason: "r" })
    }
    else => {
      change.reject()
      :rejected(Ended { reason: "r" })
    }
  }

  @save_change(id, change, act, signed(job))
}

table job_for(step: Step) -> Job {
  :propose(_, _) or :withdraw => :technologist
  :approve(false)             => :radiologist
  :report(_) or :fumble(_)    => :service_manager
  :audit(_, _, _, _)          => :service_manager
  else                        => :physicist
}

fn take_step(edit state: State, edit models: [Model; 2], recipe: Index, step: Step) {
  if step is :audit(_, _, _, _) { return take_audit(edit state, edit models, recipe, step) }

  (before, job) = (copy state, job_for(step))
  is_expected = models[recipe].apply(step)
  shares_formula = state.recipe("head").formula == state.recipe("chest").formula
  if step is :set_top(_, _) or (step is :set_formula(_) and shares_formula) {
    _ = models[1 - recipe].apply(step)
  }

  var is_accepted = true, tx = saved_state.fake_tx(job.name, Moment.epoch())
  state.apply(recipe_ids[recipe], step, models[recipe], job) catch _ { is_accepted = false }
  saved_state.run_rules(before, state, edit tx)
  expect is_accepted == is_expected and tx.broken_rule is none
  for index, id in recipe_ids { expect_agreement(state, id, models[index]) }
}

// An audit may name both recipes, and is then accepted or refused whole.
fn take_audit(edit state: State, edit models: [Model; 2], recipe: Index, step: Step) {
  :audit(scanner, drift, names_both, scope) = step else panic("the step is an audit")
  named: List<Int> = if names_both { [1, 0] } else { [recipe] }
  is_expected = named.all(index => models[index].may_audit(scanner))
  if is_expected {
    // No board could know of a drift that isn't read, so a machine drifts only where it will be.
    real = models[recipe].machines[scanner].real
    models[recipe].machines[scanner].real = match drift {
      :untouched => real
      :put_right => models[recipe].expected(scanner)
      :set_to(levels) => scope.presumed(scope.read(levels), real)
    }
  }

  var readings = Map<Name, Entered>()
  for index in named {
    readings[recipe_ids[index]] = as_settings(scope.read(models[index].machines[scanner].real))
  }

  // The route refuses a spot check that reads nothing of a recipe, so that takes a full audit.
  if scope is not :full and readings.any((_, entered) => entered.is_empty()) {
    return take_audit(
      edit state,
      edit models,
      recipe,
      :audit(scanner, :untouched, names_both, :full),
    )
  }

  visit = Visit {
    scanner: scanner_ids[scanner],
    reason: "r",
    signed: signed(:service_manager),
    recipes: readings,
    is_spot_check: scope is not :full,
  }

  examination = state.examine(visit) catch _ {
    expect not is_expected
    return
  }

  expect is_expected
  (before, id) = (copy state, state.audits.size().zero_pad(4))
  var tx = saved_state.fake_tx(Job.service_manager.name, Moment.epoch())
  state.save_audit(id, examination)
  saved_state.run_rules(before, state, edit tx)
  expect tx.broken_rule is none

  found = state.audits.get(id) else panic("the audit was just saved")
  for index, recipe_id in recipe_ids {
    expect_finding(found, recipe_id, scanner, models[index], named.has(index), scope)
    if named.has(index) {
      _ = models[index].apply(step)
      models[index].machines[scanner].last_audit = id
    }

    // The harm: a reading has no highlight, though the scanner still needs another visit.
    is_match = named.has(index) and not found.highlights.mismatches.has(recipe_id)
    expect found.highlights.unsettled.has(recipe_id)
      == (is_match and models[index].needs_visit(scanner))
    expect_agreement(state, recipe_id, models[index])
  }
}

// `model` hasn't taken the audit yet.
fn expect_finding(
  found: Audit,
  recipe_id: Name,
  scanner: Int,
  model: Model,
  is_named: Bool,
  scope: Scope,
) {
  (expected, levels) = (model.expected(scanner), scope.read(model.machines[scanner].real))
  presumed = scope.presumed(levels, expected)
  trend = trend_between(model.formula, expected, presumed)
  shown = found.highlights
  expect shown.mismatches.has(recipe_id) == (is_named and presumed != expected)
  expect shown.exposure_increases.has(recipe_id) == (is_named and trend is :increase)
  expect shown.exposure_unknown.has(recipe_id) == (is_named and trend is :unknown)
  expect shown.not_audited.has(recipe_id) == (not is_named and model.may_audit(scanner))
  expect found.findings.has(recipe_id) == is_named
  finding = found.findings.get(recipe_id) else return
  expect finding.expected == as_settings(expected) and finding.exposure.trend == trend
  expect finding.settings == as_settings(levels)
  expect found.reading(finding).not_read(finding.expected) == names_that_differ(levels, presumed)
}

fn names_that_differ(first: Levels, second: Levels) -> List<Name> {
  [0, 1].filter(at => first[at] != second[at]).map(at => copy setting_names[at])
}

fn expect_standing(state: State, recipe_id: Name, scanner: Int, model: Model) {
  (id, machine) = (scanner_ids[scanner], model.machines[scanner])
  is_awaited = model.status is :approved and model.is_awaited(scanner)
  expect state.last_audit(id, recipe_id) == machine.last_audit

  var known = List<Mismatch>()
  for setting, (expected, found) in machine.last_read {
    if found == expected { continue }
    (approved, reported) = (as_value(setting, expected), as_value(setting, found))
    known.push(Mismatch { setting: setting_names[setting], approved, reported })
  }

  expect state.known_mismatches(id, recipe_id) == known
  state.read_standing(id, recipe_id, standing => {
    // The harm: a recipe leaves the scanner's list, or looks fine, with a setting still wrong.
    expect known.is_empty() or (standing.is_involved() and standing.is_in_doubt())
    expect standing.is_involved()
      == (model.may_audit(scanner) or (model.is_open() and machine.will_have_recipe))
    expect standing.is_in_doubt() == model.doubts(scanner)
    expect standing.in_force()
      == if machine.has_recipe { some(as_settings(machine.confirmed)) } else { none }
    expect standing.to_install()
      == if is_awaited { some(as_settings(model.target(scanner))) } else { none }
  })
}

fn expect_agreement(state: State, recipe_id: Name, model: Model) {
  (recipe, latest) = (state.recipe(recipe_id), state.changes.get(latest_change(recipe_id, model)))
  expect recipe.master == as_settings(model.master) and recipe.version == model.version
  expect (latest?.status else :complete) == model.status
  in_doubt = if model.is_open() and latest is some(change) {
    change.scanners_in_doubt()
  } else {
    copy recipe.in_doubt
  }

  for scanner, id in scanner_ids {
    machine = model.machines[scanner]
    installed = recipe.scanners.get(id) else Installed {}
    expect recipe.scanners.has(id) == machine.has_recipe
    expect installed.settings == as_settings(machine.confirmed)
    for setting, name in setting_names {
      expect installed.variations.get(name).map(variation => variation.value)
        == machine.local[setting].map(level => as_value(setting, level))
    }

    // The harm that matters most: the board vouches for settings that a machine isn't running.
    expect in_doubt.has(id) or installed.settings == as_settings(machine.real)
    expect in_doubt.has(id) == model.doubts(scanner)
    expect_standing(state, recipe_id, scanner, model)
  }

  change_id = latest_change(recipe_id, model)
  expect state.history.all().under(change_id).values().map(event => event.signed.job)
    == model.signers
  if model.is_open() and latest is some(change) {
    shown = change_view.view(change_id, change)
    expect shown.formula == formula_with(model.reviewed_formula).formula
    expect shown.master_exposure.trend == model.master_trend()
    expect shown.highlights.master_exposure == (model.master_trend() is :increase | :unknown)
    expect shown.approvals.radiologist
      == if model.approvers.has(false) { some(signed(:radiologist)) } else { none }
    expect shown.approvals.physicist
      == if model.approvers.has(true) { some(signed(:physicist)) } else { none }
    for scanner in 0..2 {
      expect_plan(shown, scanner, model)
      expect_highlights(shown, scanner, model)
    }
  }
}

fn expect_plan(shown: ChangeView, scanner: Int, model: Model) {
  (id, machine) = (scanner_ids[scanner], model.machines[scanner])
  expect shown.scanners.has(id) == machine.is_in_change
  plan = shown.scanners.get(id) else return
  expect plan.report?.settings == machine.reported.map(levels => as_settings(levels))
  if plan.report is some(report) and machine.reported is some(levels) {
    target = model.target(scanner)
    expect report.mismatches.map(mismatch => copy mismatch.setting).sorted()
      == names_that_differ(machine.report_scope.presumed(levels, target), target)
  }

  expect plan.settings == as_settings(model.target(scanner))
  expect plan.exposure.trend == model.trend(scanner)
  expect setting_names.map(name => plan.flags.any(flag => flag.setting == name))
    == model.flags(scanner)
  expect setting_names.map(name => plan.clashes.any(clash => clash.setting == name))
    == [0, 1].map(setting => model.clashes(scanner, setting))
}

fn expect_highlights(shown: ChangeView, scanner: Int, model: Model) {
  (id, machine) = (scanner_ids[scanner], model.machines[scanner])
  Highlights { clashes, flags, exposure_increases, exposure_unknown, unconfirmed, mismatches, .. } =
    shown.highlights
  expect clashes.has(id) == (model.clashes(scanner, 0) or model.clashes(scanner, 1))
  expect flags.has(id) == model.flags(scanner).has(true)
  expect exposure_increases.has(id) == (model.trend(scanner) is :increase)
  expect exposure_unknown.has(id) == (model.trend(scanner) is :unknown)
  expect unconfirmed.has(id) == model.is_awaited(scanner)
  expect mismatches.has(id) == (model.is_awaited(scanner) and machine.reported is not none)

  // The harm: reviewers aren't warned, though a machine's real exposure would rise, or might.
  is_running = machine.has_recipe or machine.real != [0, 0]
  if model.status is :in_review
      and is_running
      and machine.will_have_recipe
      and trend_between(model.formula, machine.real, model.target(scanner)) is :increase
        | :unknown {
    expect exposure_increases.has(id) or exposure_unknown.has(id)
  }

  // Even once it's approved, a change shows each increase that the present formula finds.
  if machine.has_recipe
      and machine.will_have_recipe
      and trend_between(model.formula, machine.confirmed, model.target(scanner)) is :increase {
    expect exposure_increases.has(id)
  }
}

data Round {
  recipe: Index,
  wanted: Levels,
  is_left_out: [Bool; 2],
  rulings: [(Index, Index, Verdict); 3],
  leaves_clashes: Bool,
  progress: Progress,
  strays: [(Index, Step); 3],
  audit: (Index, Drift, Bool)?,
  spot_checks: [(Index, Drift, Index?); 2],  // with the one setting that's read, or none for both
  ending: Ending,
}

type Progress = Int where 0 <= it <= 5
type Ending = finish | clean_up | leave_open

const usual_course: List<Step> = [
  :approve(false),
  :approve(true),
  :install(0),
  :report(0),
  :install(1),
  :report(1),
]

// Each round follows a change's usual course, since chance alone seldom gets far, and has stray
// steps on either recipe partway through, often an audit, and two spot checks.
fn play(edit state: State, edit models: [Model; 2], round: Round) {
  recipe = round.recipe
  take_step(edit state, edit models, recipe, :propose(round.wanted, round.is_left_out))
  for (scanner, setting, verdict) in round.rulings {
    take_step(edit state, edit models, recipe, :rule(scanner, setting, verdict))
  }

  for (scanner, setting) in [(0, 0), (0, 1), (1, 0), (1, 1)] {
    if not round.leaves_clashes and models[recipe].clashes(scanner, setting) {
      take_step(edit state, edit models, recipe, :rule(scanner, setting, :follow))
    }
  }

  for step in usual_course[..round.progress] { take_step(edit state, edit models, recipe, step) }
  for (other, step) in round.strays { take_step(edit state, edit models, other, step) }

  if round.audit is some((scanner, drift, names_both)) {
    take_step(edit state, edit models, recipe, :audit(scanner, drift, names_both, :full))
  }

  for (scanner, drift, setting) in round.spot_checks {
    scope: Scope = if setting is some(only) { :only(only) } else { :both }
    take_step(edit state, edit models, recipe, :audit(scanner, drift, false, scope))
  }

  rest: List<Step> = match round.ending {
    :finish => usual_course
    :clean_up => usual_course + [:reject, :set_top(0, 4), :set_top(1, 4)]
    :leave_open => []
  }

  for step in rest { take_step(edit state, edit models, recipe, step) }
}

test "the board agrees with the model" (shares_formula: Bool, rounds: [Round; 12]) {
  var state = new_state(shares_formula), models = [Model {}, Model {}]
  for round in rounds { play(edit state, edit models, round) }
}

const formulas: List<Exponents> = [[2, 1], [1, 1], [-1, none], [none, 1], [none, none]]

// The rounds above seldom save a formula while a change with a score is approved.
test "the board agrees with the model, whichever formula follows the one that was approved" {
  var state = new_state(false), models = [Model {}, Model {}]
  wanted: Levels = each([2, 1], [1, 1], [3, 1], [1, 2], [1, 3])
  (is_b_new, drops_both) = each((false, false), (true, false), (false, true))
  var steps: List<Step> = [:propose([2, 1], [false, is_b_new])]
  steps += usual_course
  steps.push(:propose(wanted, [drops_both, drops_both]))
  own: (Index, Level)? = each(none, (0, 3), (1, 3))
  if own is some((setting, level)) { steps.push(:rule(1, setting, :local(level))) }
  for step in steps { take_step(edit state, edit models, 0, step) }

  for reviewed in formulas {
    var approved = copy state, approved_models = copy models
    for step in [Step.set_formula(reviewed), :approve(false), :approve(true)] {
      take_step(edit approved, edit approved_models, 0, step)
    }

    for next in formulas {
      var later = copy approved, later_models = copy approved_models
      take_step(edit later, edit later_models, 0, :set_formula(next))
    }
  }
}

// Runs random histories on the real State, under its rules, and on a model that's written from
// SPEC.md and NOTES.md. The model also knows what each machine is really set to.
import server/saved_state
import ./board/change { Change, Report, Status }
import ./board/derivation { Decision }
import ./board/history { Act, Ended, Reported, Ruled }
import ./board/plan { Proposal }
import ./board/recipe { Installed, Recipe }
import ./board/refusal { Refusal }
import ./board/samples { limits, ruling, settings, signed, value }
import ./board/staff { Job, Person }
import ./board/values { Name, Settings }
import ./state { Scanner, SignedFormula, State }

// There are two scanners and two settings. A level of 0 means that the setting is absent.
type Index = Int where 0 <= it <= 1
type Level = Int where 0 <= it <= 3
type Top = Int where 1 <= it <= 3
type Levels = [Int; 2]

const scanner_ids: List<Name> = ["a", "b"]
const setting_names: List<Name> = ["kvp", "mas"]

type Verdict = keep | follow | local(Level)

type Step =
  | propose(kvp: Top, mas: Level)
  | rule(scanner: Index, setting: Index, verdict: Verdict)
  | approve(is_physicist: Bool)
  | install(scanner: Index)
  | report(scanner: Index)
  | fumble(scanner: Index)  // enters a wrong value, and reports it
  | set_top(scanner: Index, top: Top)
  | reject

data Machine {
  top: Int = 3,  // the highest level that it supports
  real: Levels = [0, 0],
  confirmed: Levels = [0, 0],
  local: [Int?; 2] = [none, none],
  is_in_doubt: Bool = false,
  verdicts: [Verdict?; 2] = [none, none],
  reported: Levels? = none,
}

data Model {
  machines: [Machine; 2] = [Machine {}, Machine {}],
  master: Levels = [0, 0],
  wanted: Levels = [0, 0],
  status: Status = :complete,
  approvers: Set<Bool> = Set(),
}

fn Model.is_open(self) -> Bool { @status is :in_review | :approved }

fn Model.new_local(self, scanner: Int, setting: Int) -> Int? {
  match @machines[scanner].verdicts[setting] {
    none | some(:keep) => @machines[scanner].local[setting]
    some(:follow) => none
    some(:local(level)) => level
  }
}

fn Model.target(self, scanner: Int) -> Levels {
  [@new_local(scanner, 0) else @wanted[0], @new_local(scanner, 1) else @wanted[1]]
}

fn Model.clashes(self, scanner: Int, setting: Int) -> Bool {
  machine = @machines[scanner]
  machine.local[setting] is not none
    and machine.verdicts[setting] is none
    and @wanted[setting] != @master[setting]
}

fn Model.flags(self, scanner: Int) -> List<Bool> {
  @target(scanner).map(level => level > @machines[scanner].top)
}

fn Model.is_affected(self, scanner: Int) -> Bool {
  @machines[scanner].is_in_doubt or @target(scanner) != @machines[scanner].confirmed
}

// Takes back the approvals, and moves to `status`.
fn Model.interrupt(edit self, status: Status) {
  for scanner in 0..2 {
    if @status is :approved and @is_affected(scanner) { @machines[scanner].is_in_doubt = true }
    @machines[scanner].reported = none
  }

  @approvers.clear()
  @status = status
}

fn Model.finish_if_confirmed(edit self) {
  if [0, 1].any(
    scanner => @is_affected(scanner) and @machines[scanner].reported != @target(scanner)
  ) {
    return
  }

  for scanner in 0..2 {
    @machines[scanner] = Machine {
      top: @machines[scanner].top,
      real: @machines[scanner].real,
      confirmed: @target(scanner),
      local: [@new_local(scanner, 0), @new_local(scanner, 1)],
    }
  }

  @master = @wanted
  @status = :complete
}

// Returns whether the board should accept the step.
fn Model.apply(edit self, step: Step) -> Bool {
  match step {
    :propose(kvp, mas) => {
      if @is_open() { return false }
      @wanted = [kvp, mas]
      for edit machine in @machines { machine.verdicts = [none, none] }
      @interrupt(:in_review)
    }
    :rule(scanner, setting, verdict) => {
      is_new = @machines[scanner].local[setting] is none
      if @status is not :in_review or (is_new and verdict is :keep) { return false }
      if is_new and verdict is :follow and @machines[scanner].verdicts[setting] is none {
        return false
      }

      @machines[scanner].verdicts[setting] = verdict
      @interrupt(:in_review)
    }
    :approve(is_physicist) => {
      is_blocked = [0, 1].any(
        scanner => @flags(scanner).has(true) or @clashes(scanner, 0) or @clashes(scanner, 1)
      )
      if @status is not :in_review or is_blocked or @approvers.has(is_physicist) { return false }
      @approvers.add(is_physicist)
      if @approvers.size == 2 {
        @status = :approved
        @finish_if_confirmed()
      }
    }
    :install(scanner) => if @status is :approved { @machines[scanner].real = @target(scanner) }
    :report(scanner) | :fumble(scanner) => {
      if @status is not :approved or not @is_affected(scanner) { return false }
      if step is :fumble(_) { @machines[scanner].real[1] = @target(scanner)[1] + 1 }
      @machines[scanner].reported = @machines[scanner].real
      @finish_if_confirmed()
    }
    :set_top(scanner, top) => {
      old_flags = @flags(scanner)
      @machines[scanner].top = top
      if @is_open() and @flags(scanner) != old_flags { @interrupt(:in_review) }
    }
    :reject => {
      if not @is_open() { return false }
      @interrupt(:rejected)
    }
  }

  true
}

fn as_settings(levels: Levels) -> Settings {
  var made = Settings()
  for setting, level in levels {
    if level > 0 { made[setting_names[setting]] = value("{level}") }
  }

  made
}

fn scanner_up_to(top: Int) -> Scanner {
  range = `{"min":1,"max":TOP}`.replace("TOP", "{top}")
  Scanner {
    name: "CT",
    limits: limits("\{\"kvp\":{range},\"mas\":{range}}"),
    updated: signed(:physicist),
  }
}

fn new_state() -> State {
  var state = State {}
  for job in Job.all { state.people.put(job.name, Person { name: job.name, job }) }
  for id in scanner_ids { state.scanners.put(id, scanner_up_to(3)) }
  state.formulas.put("ct", SignedFormula {
    formula: samples.ct_formula(),
    updated: signed(:physicist),
  })

  state.recipes.put("head", Recipe { name: "Head", formula: "ct" })
  state
}

fn State.head(self) -> Recipe { @recipes.get("head") else panic("it's in new_state") }

// Takes the step as its route would. `model` has already taken it.
fn State.apply(edit self, step: Step, model: Model, job: Job) {
  if step is :install(_) { return }
  if step is :set_top(scanner, top) {
    return @save_scanner(scanner_ids[scanner], scanner_up_to(top))
  }

  if step is :propose(kvp, mas) {
    if @open_change("head") is not none { fail Refusal.change_under_way }
    recipe = @head()
    proposal = Proposal {
      reason: "r",
      set: as_settings([kvp, mas]),
      remove: if mas == 0 and recipe.master.has("mas") { ["mas"] } else { [] },
      add_scanners: scanner_ids.filter(id => not recipe.scanners.has(id)),
    }

    change = Change.propose(
      "head",
      recipe,
      proposal,
      signed(job),
      @formula_of("head"),
      id => @limits_of(id),
    )
    return @save_change("{@changes.size() + 1}", change, :proposed, signed(job))
  }

  id = "{@changes.size()}"
  var change = @changes.get(id) else fail Refusal.already_ended
  act: Act = match step {
    :rule(scanner, setting, verdict) => {
      decision: Decision = match verdict {
        :keep => :keep_local
        :follow => :follow_master
        :local(0) => :leave_out
        :local(level) => :use_value(value("{level}"))
      }

      ruled = Ruled {
        scanner: scanner_ids[scanner],
        setting: setting_names[setting],
        decision,
        reason: ruling(decision).reason,
      }

      change.rule(ruled.scanner, ruled.setting, ruling(decision), @limits_of(ruled.scanner))
      :ruled(ruled)
    }
    :approve(_) => {
      change.approve(change.revision, signed(job))
      :approved
    }
    :report(scanner) | :fumble(scanner) => {
      entered = as_settings(model.machines[scanner].real)
      change.report(scanner_ids[scanner], Report { settings: entered, signed: signed(job) })
      :reported(Reported { scanner: scanner_ids[scanner], settings: entered })
    }
    else => {
      change.reject()
      :rejected(Ended { reason: "r" })
    }
  }

  @save_change(id, change, act, signed(job))
}

table job_for(step: Step) -> Job {
  :propose(_, _)           => :technologist
  :approve(false)          => :radiologist
  :report(_) or :fumble(_) => :service_manager
  else                     => :physicist
}

fn take_step(edit state: State, edit model: Model, step: Step) {
  (before, job) = (copy state, job_for(step))
  is_expected = model.apply(step)
  var is_accepted = true, tx = saved_state.fake_tx(job.name, Moment.epoch())
  state.apply(step, model, job) catch _ { is_accepted = false }
  saved_state.run_rules(before, state, edit tx)
  expect is_accepted == is_expected and tx.broken_rule is none
  expect_agreement(state, model)
}

fn expect_agreement(state: State, model: Model) {
  (recipe, latest) = (state.head(), state.changes.get("{state.changes.size()}"))
  expect recipe.master == as_settings(model.master)
  expect (latest?.status else :complete) == model.status
  for scanner, id in scanner_ids {
    machine = model.machines[scanner]
    installed = recipe.scanners.get(id) else Installed {}
    expect installed.settings == as_settings(machine.confirmed)
    expect setting_names.map(name => installed.variations.has(name))
      == machine.local.map(level => level is not none)

    if model.is_open() and latest is some(change) {
      outcome = change.plans[id].outcome
      expect change.reports.get(id)?.settings == machine.reported.map(levels => as_settings(levels))
      expect outcome.settings == as_settings(model.target(scanner))
      expect setting_names.map(name => outcome.flags.has(name)) == model.flags(scanner)
      expect setting_names.map(name => outcome.clashes.has(name))
        == [0, 1].map(setting => model.clashes(scanner, setting))
    } else {
      // The harm that matters most: the board vouches for settings that a machine isn't running.
      expect recipe.in_doubt.has(id) or installed.settings == as_settings(machine.real)
      expect recipe.in_doubt.has(id) == machine.is_in_doubt
    }
  }
}

data Round {
  kvp: Top,
  mas: Level,
  rulings: [(Index, Index, Verdict); 3],
  progress: Progress,
  strays: [Step; 3],
  cleans_up: Bool,
}

type Progress = Int where 0 <= it <= 5

const usual_course: List<Step> = [
  :approve(false),
  :approve(true),
  :install(0),
  :report(0),
  :install(1),
  :report(1),
]

// Each round follows a change's usual course, since chance alone seldom gets far, and has stray
// steps partway through.
test "the board agrees with the model" (rounds: [Round; 8]) {
  var state = new_state(), model = Model {}
  for round in rounds {
    var steps: List<Step> = [:propose(round.kvp, round.mas)]
    for (scanner, setting, verdict) in round.rulings {
      steps.push(:rule(scanner, setting, verdict))
    }

    steps.extend(usual_course[..round.progress])
    steps.extend(round.strays)
    steps.extend(usual_course)
    if round.cleans_up { steps.extend([:reject, :set_top(0, 3), :set_top(1, 3)]) }
    for step in steps { take_step(edit state, edit model, step) }
  }
}

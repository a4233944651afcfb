// A change to one recipe, from its proposal to its end. Only this module can edit one.
part change_exposure

import json { Json }
import server/store
import ./derivation { Move, Outcome, Ruling }
import ./exact
import ./exposure { Comparison, Formula, Trend }
import ./limits { Limits }
import ./plan { Plan, Proposal }
import ./reading { Reading }
import ./recipe { Installed, Recipe }
import ./refusal { Refusal }
import ./staff { Signature }
import ./values { Name, Settings }

pub type Status = in_review | approved | complete | rejected | withdrawn
pub Status is Json

pub type Change {
  pub readonly recipe: Name,
  pub readonly proposal: Proposal,
  pub readonly proposed: Signature,
  pub readonly old_master: Settings,
  pub readonly new_master: Settings,
  pub readonly formula: Formula,
  pub readonly plans: Map<Name, Plan>,  // by scanner
  pub readonly status: Status = :in_review,
  pub readonly revision: Int = 1,               // goes up whenever there's something new to review
  pub readonly radiologist: Signature? = none,  // the approvals of this revision
  pub readonly physicist: Signature? = none,
  pub readonly reports: Map<Name, Reading> = Map(),  // the latest for each scanner
}
  // No variation is altered or lost without a ruling on it.
  claim every _, plan in @plans {
    every setting, variation in plan.before.variations {
      plan.rulings.has(setting) or plan.outcome.variations.get(setting) == variation
    }
  }

  // None appears without a ruling either, and each ruling is carried out.
  claim every _, plan in @plans {
    every setting, _ in plan.outcome.variations {
      plan.rulings.has(setting) or plan.before.variations.has(setting)
    }
  }

  claim every _, plan in @plans {
    every setting, ruling in plan.rulings {
      ruling.is_obeyed(plan.before.variations.get(setting), plan.outcome.variations.get(setting))
    }
  }

  // A new ruling leaves out only a setting that the proposed master has, or that the scanner had a
  // variation on. Saved rulings may name others, so this can't be claimed of every change.
  claim every method {
    every scanner, plan in @plans {
      every setting, ruling in plan.rulings {
        ruling.decision is not :leave_out
          or @new_master.has(setting)
          or plan.before.variations.has(setting)
          or ((old @plans).get(scanner) is some(was) and was.rulings.get(setting) == ruling)
      }
    }
  }

  // A scanner gets each of its variations, and every other setting of the master's. One that's
  // dropped gets nothing.
  claim every _, plan in @plans {
    if plan.is_dropped { plan.outcome.settings.is_empty() }
  }
  claim every _, plan in @plans {
    every setting, variation in plan.outcome.variations {
      plan.is_dropped or plan.outcome.settings.get(setting) == variation.value
    }
  }

  // allow(slow-guard): a change has at most 100 scanners and 100 settings.
  claim every _, plan in @plans {
    every setting, _ in @new_master {
      plan.is_dropped or plan.outcome.settings.has(setting) or plan.outcome.variations.has(setting)
    }
  }

  // A variation clashes just when its scanner is dropped, or the master changes beneath it and
  // nobody has ruled. Nothing else clashes.
  claim every _, plan in @plans {
    every setting, _ in plan.outcome.variations {
      plan.outcome.clashes.has(setting)
        == (plan.is_dropped
          or (not plan.rulings.has(setting)
            and @old_master.get(setting) != @new_master.get(setting)))
    }
  }

  claim every _, plan in @plans {
    every setting in plan.outcome.clashes { plan.outcome.variations.has(setting) }
  }

  // No scanner is given a value that nobody asked for, such as a rounded one.
  claim every _, plan in @plans {
    every setting, value in plan.outcome.settings {
      match plan.outcome.variations.get(setting) {
        some(variation) => variation.value == value
        none => @new_master.get(setting) == value
      }
    }
  }

  // It takes both reviewers to approve a change, and then it's no longer in review.
  claim if @status is :approved | :complete { @radiologist is not none and @physicist is not none }
  claim if @status is :in_review | :withdrawn { @radiologist is none or @physicist is none }
  claim if @radiologist is some(signed) { signed.job is :radiologist }
  claim if @physicist is some(signed) { signed.job is :physicist }

  // Nobody's approval stands on a change that has a clash or a flag.
  claim if @radiologist is not none or @physicist is not none {
    every _, plan in @plans {
      plan.outcome.clashes.is_empty() and plan.outcome.flags.is_empty()
    }
  }

  // A change is completed only when each scanner that it alters, or that's in doubt, has reported
  // exactly the approved settings.
  claim every method {
    if @status is :complete and old @status is not :complete {
      every scanner, plan in @plans {
        if plan.alters_scanner() or plan.is_in_doubt {
          @reports.get(scanner) is some(report) and report.settings == plan.outcome.settings
        }
      }
    }
  }

  // This is tested as a saved change is read, so it has to say less: an earlier build could add or
  // drop a scanner that has no settings, with no report.
  claim if @status is :complete {
    every scanner, plan in @plans {
      if plan.outcome.settings != plan.before.settings
          or plan.is_in_doubt
          or @reports.has(scanner) {
        @reports.get(scanner) is some(report) and report.settings == plan.outcome.settings
      }
    }
  }

  // It doesn't stay open after that.
  claim if @status is :approved {
    any scanner, plan in @plans {
      (plan.alters_scanner() or plan.is_in_doubt)
        and not (@reports.get(scanner) is some(report) and report.settings == plan.outcome.settings)
    }
  }

  // No report from before the approval counts, and only a scanner that has to be confirmed has one.
  claim if @radiologist is none or @physicist is none { @reports.is_empty() }
  claim every scanner, _ in @reports {
    @plans.get(scanner) is some(plan) and (plan.alters_scanner() or plan.is_in_doubt)
  }

  // What was proposed, and what it starts from, never change.
  claim every method {
    @recipe == old @recipe
      and identical(@proposal, old @proposal)
      and @proposed == old @proposed
      and identical(@old_master, old @old_master)
      and identical(@new_master, old @new_master)
  }

  claim every method {
    every scanner: Name {
      match ((old @plans).get(scanner), @plans.get(scanner)) {
        (some(was), some(now)) =>
          identical(now.before, was.before) and now.is_dropped == was.is_dropped
        (was, now) => was is none and now is none
      }
    }
  }

  // However a change is stopped or sent back, only completing it takes a scanner out of doubt.
  claim every method {
    every scanner: Name {
      if (old self).doubts(scanner) { @doubts(scanner) or @status is :complete }
    }
  }

  // Nothing alters a change that has ended.
  claim every method {
    old @status is :in_review | :approved or identical(self, old self)
  }

  // If what was reviewed changes, the review starts again. But an approved change may put a scanner
  // in doubt, if it's found not to have its approved settings.
  claim every method {
    (identical(@plans, old @plans) and identical(@formula, old @formula))
      or (@status is :in_review
        and @radiologist is none
        and @physicist is none
        and @revision > old @revision)
      or (old @status is :approved
        and @status is :approved
        and identical(@formula, old @formula)
        and every scanner, plan in @plans {
          (old @plans).get(scanner) is some(was)
            and (identical(plan, was)
              or (identical(plan, Plan { ..was, is_in_doubt: true })
                and @reports.get(scanner) is some(report)
                and report.settings != plan.outcome.settings))
        })
  }

pub Change is store.Row
pub Change is Equal

// `limits_of` returns none for a scanner that isn't registered.
pub fn Change.propose(
  recipe_id: Name,
  recipe: Recipe,
  proposal: Proposal,
  proposed: Signature,
  formula: Formula,
  limits_of: fn(Name) -> Limits?,
) -> Change {
  // No scanner that runs the recipe is overlooked, and each plan starts from what it runs.
  claim if succeeds {
    every scanner, installed in recipe.scanners {
      result.plans.get(scanner) is some(plan) and identical(plan.before, installed)
    }
  }

  // A valid proposal is accepted, and no other.
  claim succeeds
    == (proposal.suits(recipe) and every scanner: Name {
      if proposal.involved(recipe).has(scanner) { limits_of(scanner) is not none }
    })

  claim if succeeds { not result.new_master.is_empty() }

  // The change is just what was proposed, and nobody has ruled on it or approved it.
  claim if succeeds {
    result.recipe == recipe_id
      and identical(result.proposal, proposal)
      and result.proposed == proposed
      and identical(result.formula, formula)
      and identical(result.old_master, recipe.master)
      and result.status is :in_review
      and result.radiologist is none
      and result.physicist is none
  }

  claim if succeeds {
    every setting: Name {
      result.new_master.get(setting)
        == if proposal.remove.has(setting) {
          none
        } else {
          proposal.set.get(setting) else recipe.master.get(setting)
        }
    }
  }

  claim if succeeds {
    every scanner: Name {
      result.plans.has(scanner) == proposal.involved(recipe).has(scanner)
    }
  }

  claim if succeeds {
    every scanner, plan in result.plans {
      plan.is_first(recipe, proposal, scanner)
        and limits_of(scanner) is some(limits)
        and plan.is_flagged_by(limits)
    }
  }

  new_master = proposal.new_master(recipe.master)
  var plans = Map<Name, Plan>()
  scanners = proposal.scanners(recipe)
  for scanner in scanners {
    invariant every done: Name {
      plans.has(done) == (scanners.has(done) and not _rest.has(done))
    }

    invariant every done, plan in plans {
      plan.is_first(recipe, proposal, done)
        and limits_of(done) is some(known)
        and plan.is_flagged_by(known)
    }

    limits = limits_of(scanner) else fail Refusal.unknown_scanner
    is_dropped = proposal.drops(recipe, scanner)
    move = Move { from: recipe.master, to: if is_dropped { none } else { new_master } }
    before = recipe.scanners.get(scanner) else Installed {}
    plans[scanner] = Plan(before, recipe.in_doubt.has(scanner), move, Map(), limits)
  }

  Change {
    recipe: recipe_id,
    proposal,
    proposed,
    old_master: recipe.master,
    new_master,
    formula,
    plans,
  }
}

pub fn Change.is_open(self) -> Bool { @status is :in_review | :approved }

fn Change.move_for(self, plan: Plan) -> Move {
  Move { from: @old_master, to: if plan.is_dropped { none } else { @new_master } }
}

// `limits` are the scanner's.
pub fn Change.rule(edit self, scanner: Name, setting: Name, ruling: Ruling, limits: Limits) {
  claim succeeds
    == (old @status is :in_review
      and (old @plans).get(scanner) is some(plan)
      and plan.admits(setting, ruling.decision, @new_master))
  claim if fails { identical(self, old self) }

  // It records just this ruling, on just this scanner, and the review starts again.
  claim if succeeds {
    @plans.get(scanner) is some(plan) and plan.is_flagged_by(limits) and every name: Name {
      plan.rulings.get(name)
        == if name == setting { some(ruling) } else { (old @plans)[scanner].rulings.get(name) }
    }
  }

  claim every other: Name {
    other == scanner or identical(@plans.get(other), (old @plans).get(other))
  }

  claim identical(@formula, old @formula)
  claim every id: Name { @doubts(id) == (old self).doubts(id) }
  claim if succeeds { @is_restart_of(old self) }

  if @status is not :in_review { fail Refusal.not_in_review }
  plan = @plans.get(scanner) else fail Refusal.not_in_change
  ruled = plan.with_ruling(setting, ruling, @new_master, @move_for(plan), limits)
  @restart_review()
  @plans[scanner] = ruled
}

// Works a scanner's flags out again under new limits. If that alters them, even an approved change
// goes back to review, and this returns true.
pub fn Change.apply_limits(edit self, scanner: Name, limits: Limits) -> Bool {
  claim if old @status is :in_review | :approved and @plans.get(scanner) is some(plan) {
    plan.is_flagged_by(limits)
  }

  claim if result { @is_restart_of(old self) } else { identical(self, old self) }
  claim every id: Name { @doubts(id) == (old self).doubts(id) }

  // Limits alter only this scanner's flags. They never alter a value, a ruling or the formula.
  claim every id, plan in @plans {
    (old @plans).get(id) is some(was)
      and identical(plan.rulings, was.rulings)
      and identical(plan.outcome, Outcome { ..was.outcome, flags: plan.outcome.flags })
      and (id == scanner or identical(plan.outcome.flags, was.outcome.flags))
  }

  claim identical(@formula, old @formula)

  if not @is_open() { return false }
  plan = @plans.get(scanner) else return false
  flags = derivation.flag(plan.outcome.settings, limits)
  if flags == plan.outcome.flags { return false }

  @restart_review()
  @plans[scanner].outcome.flags = flags
  true
}

// A change that's in review is judged by the latest formula. One that's been approved keeps the
// formula that its reviewers saw, unless this one would have warned them of more, and then it goes
// back to review. Returns true if this alters the change.
pub fn Change.apply_formula(edit self, formula: Formula) -> Bool {
  claim result == match old @status {
    :in_review => old @formula != formula
    :approved => (old self).hides_increase(formula) or (old self).hides_unknown(formula)
    else => false
  }

  claim if result {
    identical(@formula, formula) and @is_restart_of(old self)
  } else {
    identical(self, old self)
  }

  // It alters nothing of a plan, but to record the doubt that came with the approval.
  claim if old @status is not :approved { identical(@plans, old @plans) }
  claim every id: Name { @doubts(id) == (old self).doubts(id) }
  claim every id, plan in @plans {
    (old @plans).get(id) is some(was)
      and identical(plan, Plan { ..was, is_in_doubt: plan.is_in_doubt })
  }

  // The harm: a change stays approved, though the formula finds an increase that it doesn't show.
  claim if @status is :approved { not @hides_increase(formula) }

  needs_review = match @status {
    :in_review => formula != @formula
    :approved => @has_new_warning(formula)
    :complete | :rejected | :withdrawn => false
  }

  if not needs_review { return false }
  @restart_review()
  @formula = formula
  true
}

spec fn Change.is_restart_of(self, earlier: Change) -> Bool {
  @status is :in_review
    and @radiologist is none
    and @physicist is none
    and @revision == earlier.revision + 1
}

fn Change.restart_review(edit self) {
  proved require @status is :in_review | :approved
  claim identical(self, Change {
    ..old self,
    plans: @plans,
    status: :in_review,
    revision: old @revision + 1,
    radiologist: none,
    physicist: none,
    reports: @reports,
  })

  claim if old @status is :in_review { identical(@plans, old @plans) }
  claim every scanner: Name {
    identical(@plans.get(scanner), match (old @plans).get(scanner) {
      some(was) => some(Plan { ..was, is_in_doubt: (old self).doubts(scanner) })
      none => none
    })
  }

  // An approved change may have been installed already.
  if @status is :approved {
    for _, edit plan in @plans { plan.is_in_doubt = plan.is_affected() }
  }

  @status = :in_review
  @revision += 1
  @radiologist = none
  @physicist = none
  @reports.clear()
}

// `revision` is the one that the reviewer read.
pub fn Change.approve(edit self, revision: Int, signed: Signature) {
  // Each reviewer can approve the latest revision once, as soon as it has no clash or flag.
  claim succeeds
    == (old @status is :in_review
      and revision == old @revision
      and ((signed.job is :radiologist and old @radiologist is none)
        or (signed.job is :physicist and old @physicist is none))
      and every _, plan in old @plans {
        plan.outcome.clashes.is_empty() and plan.outcome.flags.is_empty()
      })

  claim if fails { identical(self, old self) }

  // It adds their own approval, and alters nothing else but the status.
  claim if succeeds {
    @status is :in_review | :approved | :complete
      and if signed.job is :radiologist {
        identical(self, Change { ..old self, status: @status, radiologist: signed })
      } else {
        identical(self, Change { ..old self, status: @status, physicist: signed })
      }
  }

  if @status is not :in_review { fail Refusal.not_in_review }
  if revision != @revision { fail Refusal.stale_revision }
  if not @plans.all((_, plan) => plan.outcome.is_clear()) { fail Refusal.needs_rulings }

  match signed.job {
    :radiologist if @radiologist is none => @radiologist = signed
    :physicist if @physicist is none => @physicist = signed
    :radiologist | :physicist => fail Refusal.already_approved
    :technologist | :service_manager => fail Refusal.not_a_reviewer
  }

  if @radiologist is not none and @physicist is not none {
    @status = status_once_approved(@plans, @reports)
  }
}

// A report that doesn't match is kept too, since it says what the scanner is really running.
pub fn Change.report(edit self, scanner: Name, take report: Reading) {
  // Any report on a scanner that has to be confirmed is accepted, and replaces just its last one.
  claim succeeds
    == (old @status is :approved
      and (old @plans).get(scanner) is some(plan)
      and (plan.alters_scanner() or plan.is_in_doubt))
  claim if fails { identical(self, old self) }
  claim if succeeds {
    @reports.get(scanner) == old report and @status is :approved | :complete
  }

  claim every other: Name {
    other == scanner or identical(@reports.get(other), (old @reports).get(other))
  }

  claim identical(self, Change { ..old self, status: @status, reports: @reports })

  if @status is not :approved { fail Refusal.not_approved }
  plan = @plans.get(scanner) else fail Refusal.not_in_change
  if not plan.is_affected() { fail Refusal.not_affected }

  @reports[scanner] = report
  @status = status_once_approved(@plans, @reports)
}

// Records an audit's reading of a scanner, once `Effect.of` has found that it counts. The claims
// hold for any reading, even so. Returns true if this alters the change.
pub fn Change.audit(edit self, scanner: Name, take reading: Reading) -> Bool {
  claim result
    == ((old @plans).get(scanner) is some(plan) and match old @status {
      :in_review => not plan.is_in_doubt and (old reading).contradicts(plan.before.settings)
      :approved => (old reading).contradicts(plan.outcome.settings)
        or ((plan.alters_scanner() or plan.is_in_doubt)
          and (old reading).settings == plan.outcome.settings)
      else => false
    })

  claim result or identical(self, old self)

  // A review starts again. After the approval, the reading is the scanner's report, and the
  // revision and the approvals stand.
  claim if result and old @status is :in_review { @is_restart_of(old self) }
  claim if result and old @status is :approved {
    @reports.get(scanner) == old reading
      and @status is :approved | :complete
      and identical(self, Change { ..old self, plans: @plans, status: @status, reports: @reports })
  }

  // It alters nothing of a plan but the doubt, and nothing of another scanner's.
  claim identical(@formula, old @formula)
  claim every id, plan in @plans {
    (old @plans).get(id) is some(was)
      and (identical(plan, was)
        or (id == scanner and identical(plan, Plan { ..was, is_in_doubt: true })))
  }

  claim every other: Name {
    other == scanner or identical(@reports.get(other), (old @reports).get(other))
  }

  // The harm: the change vouches for settings that the scanner was just found not to be running.
  claim if old @status is :in_review | :approved and @plans.get(scanner) is some(plan) {
    if @status is :complete {
      (old reading).settings == plan.outcome.settings
    } else {
      @doubts(scanner) or not (old reading).contradicts(plan.before.settings)
    }
  }

  plan = @plans.get(scanner) else return false
  match @status {
    :in_review => {
      if plan.is_in_doubt or not reading.contradicts(plan.before.settings) { return false }
      @restart_review()
      @plans[scanner].is_in_doubt = true
    }
    :approved => {
      if reading.contradicts(plan.outcome.settings) {
        if not plan.is_affected() { @plans[scanner].is_in_doubt = true }
      } else if not plan.is_affected() or reading.settings != plan.outcome.settings {
        // A match that leaves settings unread can't confirm a scanner, or unsay its last report.
        return false
      }

      @reports[scanner] = reading
      @status = status_once_approved(@plans, @reports)
    }
    :complete | :rejected | :withdrawn => return false
  }

  true
}

// Whether the change is still waiting for a matching report from this scanner.
pub fn is_awaited(plan: Plan, report: read Reading?) -> Bool {
  plan.is_affected() and not (report is some(latest) and latest.settings == plan.outcome.settings)
}

fn status_once_approved(plans: Map<Name, Plan>, reports: Map<Name, Reading>) -> Status {
  if plans.any((scanner, plan) => is_awaited(plan, reports.get(scanner))) {
    :approved
  } else {
    :complete
  }
}

// A reviewer may also stop a change that's being installed.
pub fn Change.reject(edit self) {
  claim succeeds == (old @status is :in_review | :approved)
  claim identical(self, Change {
    ..old self,
    status: if succeeds { :rejected } else { old @status },
  })

  if not @is_open() { fail Refusal.already_ended }
  @status = :rejected
}

pub fn Change.withdraw(edit self, signed: Signature) {
  claim succeeds == (old @status is :in_review and signed.by == @proposed.by)
  claim identical(self, Change {
    ..old self,
    status: if succeeds { :withdrawn } else { old @status },
  })

  if signed.by != @proposed.by { fail Refusal.not_the_proposer }
  if @status is not :in_review { fail Refusal.not_in_review }
  @status = :withdrawn
}

// Whether a scanner may not be running what the recipe says. Once a change is approved, that's
// every one that it alters, since a service manager may have installed it and not yet reported.
pub spec fn Change.doubts(self, scanner: Name) -> Bool {
  plan = @plans.get(scanner) else return false
  is_altered = plan.alters_scanner()
  match @status {
    :complete => false
    :approved => plan.is_in_doubt or is_altered
    :in_review | :withdrawn => plan.is_in_doubt
    :rejected =>
      plan.is_in_doubt or (is_altered and @radiologist is not none and @physicist is not none)
  }
}

// Whether the scanner is in doubt now, and would stay so if the change were stopped. Unlike a
// plan's `is_in_doubt`, this includes the doubt that the approval causes.
pub fn Change.leaves_in_doubt(self, scanner: Name) -> Bool {
  claim result == @doubts(scanner)

  plan = @plans.get(scanner) else return false
  was_approved = @radiologist is not none and @physicist is not none
  @status is not :complete and (plan.is_in_doubt or (was_approved and plan.is_affected()))
}

pub fn Change.scanners_in_doubt(self) -> Set<Name> {
  claim every scanner: Name { result.has(scanner) == @doubts(scanner) }

  var in_doubt = Set<Name>()
  for scanner, _ in @plans {
    if @leaves_in_doubt(scanner) { in_doubt.add(scanner) }
  }

  in_doubt
}

// Updates the recipe, once the change has ended.
pub fn Change.apply_to(self, edit recipe: Recipe) {
  claim if @status is :complete {
    recipe.master == @new_master and every scanner: Name {
      match @plans.get(scanner) {
        some(plan) if not plan.is_dropped => recipe.scanners.get(scanner) is some(installed)
          and installed.settings == plan.outcome.settings
          and installed.variations == plan.outcome.variations
        else => not recipe.scanners.has(scanner)
      }
    }
  } else {
    recipe.master == old recipe.master and recipe.scanners == old recipe.scanners
  }

  claim every scanner: Name { recipe.in_doubt.has(scanner) == @doubts(scanner) }
  claim recipe.version == old recipe.version + if @status is :complete { 1 } else { 0 }
  claim recipe.name == old recipe.name and recipe.formula == old recipe.formula

  // A plan relies on this, to tell a scanner that has the recipe from one that's new to it.
  claim if @status is :complete and not @new_master.is_empty() {
    every _, installed in recipe.scanners {
      not installed.settings.is_empty() or not installed.variations.is_empty()
    }
  }

  // The recipe never vouches for settings that a scanner was last reported not to be running.
  claim if @status is :complete {
    every scanner, report in @reports {
      match recipe.scanners.get(scanner) {
        some(installed) => report.settings == installed.settings
        none => report.settings.is_empty()
      }
    }
  } else {
    every scanner, _ in @reports { recipe.in_doubt.has(scanner) }
  }

  recipe.in_doubt = @scanners_in_doubt()
  if @status is not :complete { return }

  recipe.version += 1
  recipe.master = @new_master
  recipe.scanners.clear()
  for scanner, plan in @plans {
    if plan.is_dropped { continue }
    recipe.scanners[scanner] = Installed {
      settings: copy plan.outcome.settings,
      variations: copy plan.outcome.variations,
    }
  }

  prove every scanner, plan in @plans {
    match recipe.scanners.get(scanner) {
      some(installed) => identical(installed.settings, plan.outcome.settings)
      none => plan.is_dropped
    }
  }
}

// The record of who did what to a change.
import json { Json }
import ./change { Change, Status }
import ./derivation { Decision, Ruling }
import ./staff { Signature }
import ./values { Name, Reason, Settings }

// `revision` and `status` are the change's, just after the act.
pub data Event is Json { act: Act, signed: Signature, revision: Int, status: Status }

pub type Act =
  | proposed
  | ruled(Ruled)
  | approved
  | reported(Reported)
  | rejected(Ended)
  | withdrawn(Ended)
  | limits_changed(LimitsChanged)
  | formula_changed
  | audited(Audited)

pub Act is Json { tag = :member("kind") }

pub data Ruled is Json { scanner: Name, setting: Name, decision: Decision, reason: Reason }
pub data LimitsChanged is Json { scanner: Name }
pub data Ended is Json { reason: Reason }

// A scanner runs at most the master's 100 settings and 100 of its own.
pub type Entered = Settings where it.size <= 200
pub data Reported is Json { scanner: Name, settings: Entered }
pub data Audited is Json { audit: Text, scanner: Name, settings: Entered }

// Whether this event says what took a change from `was` to `now`, and leaves nothing out. It
// compares just what people did, since the claims on Change tie each plan to its rulings.
pub fn Event.describes(self, was: read Change?, now: Change) -> Bool {
  if @revision != now.revision or @status != now.status { return false }
  earlier = was else return @act is :proposed and is_just_proposed(now, @signed)

  earlier.is_open()
    and now.recipe == earlier.recipe
    and now.proposed == earlier.proposed
    and now.proposal == earlier.proposal
    and @has_its_effect(earlier, now)
    and @accounts_for_rulings(earlier, now)
    and @accounts_for_review(earlier, now)
    and @accounts_for_doubts(earlier, now)
    and (now.formula == earlier.formula or @act is :formula_changed | :limits_changed(_))
}

fn is_just_proposed(change: Change, signed: Signature) -> Bool {
  change.proposed == signed
    and change.status is :in_review
    and change.revision == 1
    and change.radiologist is none
    and change.physicist is none
}

fn Event.has_its_effect(self, was: Change, now: Change) -> Bool {
  match @act {
    :proposed => false
    :ruled(ruled) => now.plans.get(ruled.scanner) is some(plan)
      and plan.rulings.get(ruled.setting)
        == Ruling { decision: ruled.decision, reason: ruled.reason, ruled: @signed }
    :approved => now.status is :in_review | :approved | :complete
      and ((was.radiologist is none and now.radiologist == @signed)
        or (was.physicist is none and now.physicist == @signed))
    :reported(reported) => now.status is :approved | :complete
      and now.reports.get(reported.scanner) is some(report)
      and report.settings == reported.settings
      and report.signed == @signed
      and not report.is_spot_check
    :rejected(_) => now.status is :rejected
    :withdrawn(_) => now.status is :withdrawn and now.proposed.by == @signed.by
    :limits_changed(changed) => now.plans.get(changed.scanner) is some(plan)
      and was.plans.get(changed.scanner) is some(old_plan)
      and plan.outcome.flags != old_plan.outcome.flags
    :formula_changed => now.formula != was.formula
    :audited(audited) if was.status is :in_review => now.plans.get(audited.scanner) is some(plan)
      and plan.is_in_doubt
      and was.plans.get(audited.scanner)?.is_in_doubt == false
      and audited.settings != plan.before.settings
    :audited(audited) => now.status is :approved | :complete
      and now.reports.get(audited.scanner) is some(report)
      and report.settings == audited.settings
      and report.signed == @signed
  }
}

// Whether every ruling but this event's own is as it was.
fn Event.accounts_for_rulings(self, was: Change, now: Change) -> Bool {
  now.plans.all((scanner, plan) => {
    old_plan = was.plans.get(scanner) else return false
    old_plan.rulings.all((setting, _) => plan.rulings.has(setting))
      and plan.rulings.all((setting, ruling) => {
        old_plan.rulings.get(setting) == ruling
          or (@act is :ruled(ruled) and ruled.scanner == scanner and ruled.setting == setting)
      })
  })
}

// Whether the review starts again, if this act does that. If not, whether every approval and report
// but this event's own is as it was.
fn Event.accounts_for_review(self, was: Change, now: Change) -> Bool {
  if @act is :ruled(_) | :limits_changed(_) | :formula_changed
      or (@act is :audited(_) and was.status is :in_review) {
    return now.revision > was.revision
      and now.status is :in_review
      and now.radiologist is none
      and now.physicist is none
  }

  now.revision == was.revision
    and (now.radiologist == was.radiologist or (@act is :approved and now.radiologist == @signed))
    and (now.physicist == was.physicist or (@act is :approved and now.physicist == @signed))
    and was.reports.all((scanner, _) => now.reports.has(scanner))
    and now.reports.all((scanner, report) => {
      was.reports.get(scanner) == report
        or (@act is :reported(reported) and reported.scanner == scanner)
        or (@act is :audited(audited) and audited.scanner == scanner)
    })
}

// Whether a scanner is newly in doubt only by its own audit, or as an approval is taken back.
fn Event.accounts_for_doubts(self, was: Change, now: Change) -> Bool {
  now.plans.all((scanner, plan) => {
    was.plans.get(scanner)?.is_in_doubt == plan.is_in_doubt
      or (@act is :audited(audited) and audited.scanner == scanner)
      or (was.status is :approved and now.status is :in_review)
  })
}

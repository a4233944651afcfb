// A change as clients see it.
import json { Json }
import /src/board/change { Change, is_awaited, Status }
import /src/board/derivation { Rulings, Variation, Variations }
import /src/board/exposure { Comparison, Formula }
import /src/board/limits { Misfit }
import /src/board/plan { Plan, Proposal }
import /src/board/reading { Mismatch, Reading }
import /src/board/staff { Signature }
import /src/board/values { Difference, Name, Reason, Settings, Value }

pub data Summary is Json {
  id: Text,
  recipe: Name,
  status: Status,
  reason: Reason,
  proposed: Signature,
}

pub fn summary(id: Str, change: Change) -> Summary {
  Summary {
    id,
    recipe: change.recipe,
    status: change.status,
    reason: change.proposal.reason,
    proposed: change.proposed,
  }
}

pub data ChangeView {
  id: Text,
  recipe: Name,
  status: Status,
  revision: Int,
  proposal: Proposal,
  proposed: Signature,
  approvals: Approvals,
  highlights: Highlights,
  master: Settings,
  master_changes: List<Difference>,
  master_exposure: Comparison,
  formula: Formula,
  scanners: Map<Name, PlanView>,
}

pub ChangeView is Json { writes_null = true }

pub data Approvals { radiologist: Signature?, physicist: Signature? }
pub Approvals is Json { writes_null = true }

// The scanners that need someone's attention, and whether the master's score does.
pub data Highlights {
  clashes: List<Name> = [],
  flags: List<Name> = [],
  exposure_increases: List<Name> = [],
  exposure_unknown: List<Name> = [],
  master_exposure: Bool,
  unconfirmed: List<Name> = [],
  mismatches: List<Name> = [],
}

pub data PlanView {
  is_affected: Bool,
  is_in_doubt: Bool,  // the plan's, which leaves out the doubt that this change's approval causes
  is_dropped: Bool,
  settings: Settings,
  changes: List<Difference>,
  exposure: Comparison,
  clashes: List<Clash>,
  flags: List<Flag>,
  variations: Variations,
  rulings: Rulings,
  report: ReportView?,
}

pub PlanView is Json { writes_null = true }

pub data ReportView { signed: Signature, settings: Settings, mismatches: List<Mismatch> }

pub data Clash { setting: Name, old_master: Value?, new_master: Value?, variation: Variation }
pub Clash is Json { writes_null = true }

pub data Flag { setting: Name, value: Value, problem: Misfit }

pub fn view(id: Str, change: Change) -> ChangeView {
  // A scanner that gains the recipe is held to the master as it stood, or else to the first one.
  spec master = if change.old_master.size > 0 { change.old_master } else { change.new_master }

  // Each list of highlights has all the scanners that it's about, and no others.
  claim every scanner: Name {
    result.highlights.exposure_increases.has(scanner)
      == (change.plans.get(scanner) is some(plan) and plan.raises_score(change.formula, master))
  }

  claim every scanner: Name {
    result.highlights.exposure_unknown.has(scanner)
      == (change.plans.get(scanner) is some(plan) and plan.may_raise_score(change.formula, master))
  }

  claim every scanner: Name {
    result.highlights.clashes.has(scanner)
      == (change.plans.get(scanner) is some(plan) and not plan.outcome.clashes.is_empty())
  }

  claim every scanner: Name {
    result.highlights.flags.has(scanner)
      == (change.plans.get(scanner) is some(plan) and not plan.outcome.flags.is_empty())
  }

  // The master is highlighted whichever scanners run it, since any may be given it later.
  claim result.highlights.master_exposure
    == (change.raises_master(change.formula) or change.may_raise_master(change.formula))

  // The reviewers are shown the very settings that will be installed.
  claim every scanner: Name {
    result.scanners.get(scanner)?.settings == change.plans.get(scanner)?.outcome.settings
  }

  // A report is shown as it was entered, with just its own mismatches.
  claim every scanner, plan in change.plans {
    if change.reports.get(scanner) is some(report) {
      result.scanners.get(scanner)?.report is some(shown)
        and shown.settings == report.settings
        and report.has_mismatches(shown.mismatches, plan.outcome.settings)
    }
  }

  claim result.revision == change.revision

  master_exposure = change.master_exposure(change.formula)
  var highlights = Highlights { master_exposure: master_exposure.trend is :increase | :unknown }
  var scanners = Map<Name, PlanView>()
  for scanner, plan in change.plans {
    report = change.reports.get(scanner)
    shown = plan_view(change, plan, report)
    if not shown.clashes.is_empty() { highlights.clashes.push(scanner) }
    if not shown.flags.is_empty() { highlights.flags.push(scanner) }
    if shown.exposure.trend is :increase { highlights.exposure_increases.push(scanner) }
    if shown.exposure.trend is :unknown { highlights.exposure_unknown.push(scanner) }
    if is_awaited(plan, report) {
      highlights.unconfirmed.push(scanner)
      if report is not none { highlights.mismatches.push(scanner) }
    }

    scanners[scanner] = shown
  }

  ChangeView {
    id,
    recipe: change.recipe,
    status: change.status,
    revision: change.revision,
    proposal: change.proposal,
    proposed: change.proposed,
    approvals: Approvals { radiologist: change.radiologist, physicist: change.physicist },
    highlights,
    master: change.new_master,
    master_changes: values.differences(change.old_master, change.new_master),
    master_exposure,
    formula: change.formula,
    scanners,
  }
}

fn plan_view(change: Change, plan: Plan, report: read Reading?) -> PlanView {
  outcome = plan.outcome
  PlanView {
    is_affected: plan.is_affected(),
    is_in_doubt: plan.is_in_doubt,
    is_dropped: plan.is_dropped,
    settings: outcome.settings,
    changes: values.differences(plan.before.settings, outcome.settings),
    exposure: change.exposure(plan, change.formula),
    clashes: outcome.clashes.map(setting => Clash {
      setting,
      old_master: change.old_master.get(setting),
      new_master: if plan.is_dropped { none } else { change.new_master.get(setting) },
      variation: outcome.variations[setting],
    }),
    flags: outcome.flags.map((setting, problem) => Flag {
      setting,
      value: outcome.settings[setting],
      problem,
    }),
    variations: outcome.variations,
    rulings: plan.rulings,
    report: report.map(latest => report_view(latest, outcome.settings)),
  }
}

fn report_view(report: Reading, approved: Settings) -> ReportView {
  ReportView {
    signed: report.signed,
    settings: report.settings,
    mismatches: report.mismatches(approved),
  }
}

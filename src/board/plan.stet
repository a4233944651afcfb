// A proposed change, and what it means for each scanner.
import json { Json }
import ./derivation { Decision, Move, Outcome, Ruling, Rulings }
import ./exact
import ./exposure { Comparison, Formula }
import ./limits { Limits, supports }
import ./recipe { Installed, Recipe }
import ./refusal { Refusal }
import ./values { Name, Reason, Settings }

// These keep a change small enough to save and send whole.
const max_settings = 100
const max_scanners = 100
const max_variations = 100

// A proposal may alter nothing, so as to ask the reviewers for a local variation.
pub data Proposal is Json {
  reason: Reason,
  set: Settings = Map(),
  remove: List<Name> = [],
  add_scanners: List<Name> = [],
  drop_scanners: List<Name> = [],
}

// Whether the proposal makes sense for the recipe, and keeps it within the limits on its size.
pub spec fn Proposal.suits(self, recipe: Recipe) -> Bool {
  @suits_master(recipe.master) and @suits_scanners(recipe)
}

spec fn Proposal.suits_master(self, master: Settings) -> Bool {
  1 <= @settings_left(master).size() <= 100
    and every setting in @remove { master.has(setting) and not @set.has(setting) }
}

spec fn Proposal.settings_left(self, master: Settings) -> SpecSet<Name> {
  SpecSet.of(master.keys()).difference(SpecSet.of(@remove)).union(SpecSet.of(@set.keys()))
}

spec fn Proposal.suits_scanners(self, recipe: Recipe) -> Bool {
  @involved(recipe).size() <= 100
    and (every scanner in @add_scanners { not recipe.scanners.has(scanner) })
    and (every scanner in @drop_scanners { recipe.scanners.has(scanner) })
}

// The scanners that a change has to have a plan for.
pub spec fn Proposal.involved(self, recipe: Recipe) -> SpecSet<Name> {
  SpecSet.of(recipe.scanners.keys())
    .union(SpecSet.of(recipe.in_doubt.keys()))
    .union(SpecSet.of(@add_scanners))
}

proof fn same_size(names: [Name], set: SpecSet<Name>) {
  require names.all_distinct(name => name)
  require every name in names { set.has(name) }
  require every name in set.keys() { names.has(name) }
  claim names.size == set.size()

  pigeonhole(names, name => name, set.keys())
  pigeonhole(set.keys(), name => name, names)
}

// Returns the master as it would be after this proposal.
pub fn Proposal.new_master(self, master: Settings) -> Settings {
  claim succeeds == @suits_master(master)
  claim if succeeds { not result.is_empty() }
  claim if succeeds {
    every setting: Name {
      result.get(setting)
        == if @remove.has(setting) { none } else { @set.get(setting) else master.get(setting) }
    }
  }

  if @remove.any(setting => @set.has(setting)) { fail Refusal.set_and_removed }
  if not @remove.all(setting => master.has(setting)) { fail Refusal.unknown_setting }

  var edited = master.filter((setting, _) => not @remove.has(setting))
  for setting, value in @set {
    invariant every name: Name {
      edited.get(name)
        == if @set.has(name) and not _rest.has(name) {
          @set.get(name)
        } else if @remove.has(name) {
          none
        } else {
          master.get(name)
        }
    }

    edited[setting] = value
  }

  proof same_size(edited.keys(), @settings_left(master))
  if edited.is_empty() { fail Refusal.no_settings }
  if edited.size > max_settings { fail Refusal.too_many_settings }
  edited
}

// Returns every scanner that the proposal has to be worked out for.
pub fn Proposal.scanners(self, recipe: Recipe) -> Set<Name> {
  claim succeeds == @suits_scanners(recipe)
  claim if succeeds {
    every scanner: Name { result.has(scanner) == @involved(recipe).has(scanner) }
  }

  if @add_scanners.any(scanner => recipe.scanners.has(scanner)) { fail Refusal.already_runs_recipe }
  if not @drop_scanners.all(scanner => recipe.scanners.has(scanner)) { fail Refusal.not_in_recipe }

  var scanners = Set.of(recipe.scanners.keys())
  scanners.add_all(recipe.in_doubt)
  scanners.extend(@add_scanners)
  prove every scanner: Name { scanners.has(scanner) == @involved(recipe).has(scanner) }
  proof same_size(scanners.keys(), @involved(recipe))
  if scanners.size > max_scanners { fail Refusal.too_many_scanners }
  scanners
}

// Whether a scanner won't have the recipe afterward. That includes one that's only in doubt.
pub fn Proposal.drops(self, recipe: Recipe, scanner: Name) -> Bool {
  @drop_scanners.has(scanner) or not (recipe.scanners.has(scanner) or @add_scanners.has(scanner))
}

// One scanner's part in a change.
pub data Plan {
  before: Installed,

  // Whether the scanner may not be running `before`. This leaves out the doubt that the change's
  // own approval causes, until it's sent back to review. `Change.leaves_in_doubt` has both.
  is_in_doubt: Bool,

  is_dropped: Bool,
  rulings: Rulings,
  outcome: Outcome,
}

// Whether this is the scanner's plan as the proposal leaves it, before any ruling.
pub spec fn Plan.is_first(self, recipe: Recipe, proposal: Proposal, scanner: Name) -> Bool {
  is_kept = if recipe.scanners.has(scanner) {
    not proposal.drop_scanners.has(scanner)
  } else {
    proposal.add_scanners.has(scanner)
  }

  @rulings.is_empty()
    and @is_in_doubt == recipe.in_doubt.has(scanner)
    and @is_dropped == not is_kept
    and match recipe.scanners.get(scanner) {
      some(installed) => identical(@before, installed)
      none => @before.settings.is_empty() and @before.variations.is_empty()
    }
}

// Whether what these limits don't allow is flagged, and nothing else is.
pub spec fn Plan.is_flagged_by(self, limits: Limits) -> Bool {
  every setting: Name {
    @outcome.flags.has(setting)
      == (@outcome.settings.get(setting) is some(value) and not supports(limits, setting, value))
  }
}

pub fn Plan.new(
  before: Installed,
  is_in_doubt: Bool,
  move: Move,
  rulings: Rulings,
  limits: Limits,
) -> Plan {
  outcome = derivation.derive(move, before.variations, rulings, limits)
  Plan { before, is_in_doubt, is_dropped: move.to is none, rulings, outcome }
}

// Whether a ruling has something to decide, and leaves the scanner with at most 100 variations.
pub spec fn Plan.admits(self, setting: Name, decision: Decision, master: Settings) -> Bool {
  others = SpecSet.of(@outcome.variations.keys()).without(setting).size()
  match decision {
    :keep_local => @before.variations.has(setting) and others < 100
    :follow_master => (@before.variations.has(setting) or @rulings.has(setting)) and others <= 100
    :use_value(_) => others < 100
    :leave_out => (master.has(setting) or @before.variations.has(setting)) and others < 100
  }
}

// Returns the plan with one more ruling, which replaces any earlier one on that setting. `master`
// is the proposed one, which `move` doesn't have if the scanner is dropped.
pub fn Plan.with_ruling(
  self,
  setting: Name,
  ruling: Ruling,
  master: Settings,
  move: Move,
  limits: Limits,
) -> Plan {
  proved require every name: Name {
    match @rulings.get(name) {
      some(earlier) =>
        earlier.is_obeyed(@before.variations.get(name), @outcome.variations.get(name))
      none => @outcome.variations.get(name) == @before.variations.get(name)
    }
  }

  claim succeeds == @admits(setting, ruling.decision, master)

  // Without these tests, a mistyped setting would be accepted and settle nothing.
  had_variation = @before.variations.has(setting)
  match ruling.decision {
    :keep_local => if not had_variation { fail Refusal.no_variation }
    :follow_master => if not (had_variation or @rulings.has(setting)) { fail Refusal.no_variation }
    :leave_out => if not (had_variation or master.has(setting)) { fail Refusal.unknown_setting }
    :use_value(_) => {}  // A setting that the scanner doesn't have is flagged.
  }

  var rulings = copy @rulings
  rulings[setting] = ruling
  ruled = Plan(@before, @is_in_doubt, move, rulings, limits)
  spec others = SpecSet.of(@outcome.variations.keys()).without(setting)
  spec left = if ruling.decision is :follow_master { others } else { others.with_key(setting) }
  prove every name: Name { ruled.outcome.variations.has(name) == left.has(name) }
  proof same_size(ruled.outcome.variations.keys(), left)
  if ruled.outcome.variations.size > max_variations { fail Refusal.too_many_variations }
  ruled
}

// Whether the scanner has the recipe before the change. A master is never empty, so one that does
// has a setting or a variation.
spec fn Plan.had_recipe(self) -> Bool {
  not (@before.settings.is_empty() and @before.variations.is_empty())
}

// Whether someone has to go to the machine: it gains the recipe, loses it, or gets other settings.
pub spec fn Plan.alters_scanner(self) -> Bool {
  if @had_recipe() { @is_dropped or @outcome.settings != @before.settings } else { not @is_dropped }
}

// These are none while the scanner doesn't have the recipe. Empty settings aren't the same, since a
// scanner that leaves out every setting still scans.
fn Plan.settings_before(self) -> read Settings? {
  if @before.settings.is_empty() and @before.variations.is_empty() {
    none
  } else {
    @before.settings
  }
}

fn Plan.settings_after(self) -> read Settings? {
  if @is_dropped { none } else { @outcome.settings }
}

// An affected scanner is one that a service manager has to confirm.
pub fn Plan.is_affected(self) -> Bool {
  claim result == (@is_in_doubt or @alters_scanner())

  @is_in_doubt or @settings_after() != @settings_before()
}

// Returns each setting that the scanner had, or that any revision of this plan may have given it.
pub fn Plan.settings_named(self) -> List<Name> {
  @before.settings.keys() + @outcome.settings.keys() + @rulings.keys()
}

// Whether the scanner will have the recipe, and a score above its old one by any amount at all. If
// it's gaining the recipe, `master` stands in for its old settings.
pub spec fn Plan.raises_score(self, formula: Formula, master: Settings) -> Bool {
  not @is_dropped and exact.trend(formula, @compared_with(master), @outcome.settings) == :increase
}

// Whether its score might rise, though nobody can work out that it does.
pub spec fn Plan.may_raise_score(self, formula: Formula, master: Settings) -> Bool {
  if @is_dropped { return false }
  if @is_in_doubt { return not @raises_score(formula, master) }
  @compared_with(master) != @outcome.settings
    and exact.trend(formula, @compared_with(master), @outcome.settings) is none
}

// The settings whose score this scanner's new one is compared with.
spec fn Plan.compared_with(self, master: Settings) -> Settings {
  if @had_recipe() { @before.settings } else { master }
}

// `master` is what a scanner that's gaining the recipe is compared with.
pub fn Plan.exposure(self, formula: Formula, master: Settings) -> Comparison {
  claim (result.trend is :increase) == @raises_score(formula, master)
  claim (result.trend is :unknown) == @may_raise_score(formula, master)
  claim if result.trend is :same | :decrease { @had_recipe() }
  claim if result.trend is :new { not @had_recipe() }
  claim (result.trend is :dropped) == @is_dropped

  is_gaining = @settings_before() is none and not @is_dropped
  comparison = if is_gaining {
    formula.compare(master, @settings_after())
  } else {
    formula.compare(@settings_before(), @settings_after())
  }

  if comparison.trend is not (:same | :decrease) { return comparison }

  // The scanner may now be running a lower exposure than the one that it's compared with.
  if @is_in_doubt { return Comparison { ..comparison, trend: :unknown } }
  if is_gaining { Comparison { ..comparison, trend: :new } } else { comparison }
}

// The stored data, and the rules that every write has to pass.
import server/saved_state { Tx }
import server/store
import ./board/change { Change }
import ./board/derivation
import ./board/exposure { Formula }
import ./board/history { Act, Event, LimitsChanged }
import ./board/limits { Limits }
import ./board/plan { Plan }
import ./board/recipe { Installed, Recipe }
import ./board/staff { Person, Signature }
import ./board/values { Name, Title }

pub data Scanner { name: Title, limits: Limits, updated: Signature }
pub data SignedFormula { formula: Formula, updated: Signature }

pub data ChangeIndexes {
  open_by_recipe: store.Index<Name>,
  open_by_scanner: store.Index<Name>,
  by_recipe: store.Index<Name>,
}

pub ChangeIndexes is store.Indexes<Text, Change> {
  fn add_keys(edit self, _id: Text, change: Change) {
    @by_recipe.add(change.recipe)
    if not change.is_open() { return }

    // With two open at once, the second to finish would undo the first.
    @open_by_recipe.add_unique(change.recipe)
    for scanner, _ in change.plans { @open_by_scanner.add(scanner) }
  }
}

pub type State {
  pub people: store.Table<Text, Person> = store.Table(),  // by member id
  pub scanners: store.Table<Name, Scanner> = store.Table(),
  pub formulas: store.Table<Name, SignedFormula> = store.Table(),
  pub recipes: store.Table<Name, Recipe> = store.Table(),
  pub changes: store.Table<Text, Change, store.InMemory, ChangeIndexes> = store.Table(),
  pub history: store.Table<(Text, Int), Event> = store.Table(),  // by change and position
}

pub State is store.Tables

pub const database = saved_state.Database<State>.new()

// The admin manages accounts. They have no job, so they take no part in a change.
pub const admin_role = 1

pub fn State.limits_of(self, scanner: Name) -> Limits {
  @scanners.read(scanner, row => copy row.limits) else panic("scanners are never removed")
}

pub fn State.formula_of(self, recipe: Name) -> Formula {
  id = @recipes.read(recipe, row => copy row.formula) else panic("recipes are never removed")
  @formulas.get(id)?.formula else panic("formulas are never removed")
}

// Returns the id of the recipe's change that's under way.
pub fn State.open_change(self, recipe: Name) -> Text? {
  @changes.all_with_key(it => it.open_by_recipe, recipe).keys().first()
}

// Saves a change, along with the act that made it so.
pub fn State.save_change(edit self, id: Str, take change: Change, act: Act, signed: Signature) {
  event = Event { act, signed, revision: change.revision, status: change.status }
  @history.insert((id, @history.count_under(id)), event)
  if not change.is_open()
      and not @recipes.update(change.recipe, recipe => change.apply_to(edit recipe)) {
    panic("recipes are never removed")
  }

  @changes.put(id, change)
}

// Saves a scanner, and works out its open changes again.
pub fn State.save_scanner(edit self, id: Name, scanner: Scanner) {
  @scanners.put(id, scanner)
  for change_id in @changes.all_with_key(it => it.open_by_scanner, id).keys() {
    var change = @changes.get(change_id) else panic("the index has only stored changes")
    if not change.apply_limits(id, scanner.limits) { continue }

    // The formula may have been edited while the change was approved.
    _ = change.apply_formula(@formula_of(change.recipe))
    @save_change(change_id, change, :limits_changed(LimitsChanged { scanner: id }), scanner.updated)
  }
}

// Saves a formula, and passes it on to the changes that are in review under it.
pub fn State.save_formula(edit self, id: Name, row: SignedFormula) {
  @formulas.put(id, row)
  for change_id in @changes.all_by(it => it.open_by_recipe).keys() {
    var change = @changes.get(change_id) else panic("the index has only stored changes")
    if change.apply_formula(@formula_of(change.recipe)) {
      @save_change(change_id, change, :formula_changed, row.updated)
    }
  }
}

pub State is saved_state.Stored {
  keeps_members = true

  // Routes refuse bad requests themselves. These are for the day that one has a bug.
  fn rules(before: State, after: State, edit tx: Tx) {
    // A new table won't compile until it's listed here.
    State { people, scanners, formulas, recipes, changes, history } = after

    added_by_admin =
      people.all_changes(before.people, (_, was, _) => was is none and tx.role >= admin_role)
    tx.guard_rule("only an admin adds a person, and their job never changes", added_by_admin)

    is_physicist = before.people.get(tx.user_id)?.job == :physicist
    limits_by_physicist =
      scanners.all_changes(before.scanners, (_, _, now) => is_physicist and now is not none)
    tx.guard_rule("only a physicist sets limits, and no scanner is removed", limits_by_physicist)

    score_by_physicist =
      formulas.all_changes(before.formulas, (_, _, now) => is_physicist and now is not none)
    tx.guard_rule("only a physicist defines a score, and no formula is removed", score_by_physicist)

    by_completion = recipes.all_changes(before.recipes, (id, was, now) => match (was, now) {
      (_, none) => false
      (none, some(recipe)) => recipe.master.is_empty() and recipe.scanners.is_empty()
      (some(old_recipe), some(recipe)) => follows(old_recipe, recipe, completed(before, after, id))
    })

    tx.guard_rule("a recipe changes only as was approved, ruled and confirmed", by_completion)

    is_recorded = changes.all_changes(
      before.changes,
      (id, _, now) => now is not none and history.count_under(id) > before.history.count_under(id),
    )
    tx.guard_rule("each edit of a change is recorded, and none is removed", is_recorded)
    tx.guard_rule("history is never altered", history.all_old_rows(before.history, _ => false))

    caller = before.people.get(tx.user_id)?.sign(tx.now)
    signed_in_person = changes.all_new_values(
      before.changes,
      change => change.radiologist,
      signed => signed is none or signed == caller,
    )
      and changes.all_new_values(
        before.changes,
        change => change.physicist,
        signed => signed is none or signed == caller,
      )
    tx.guard_rule("a reviewer gives their own approval", signed_in_person)

    stays_ended = changes.all_old_rows(before.changes, change => change.is_open())
    tx.guard_rule("a change that has ended is never edited", stays_ended)

    is_supported = changes.all_changes(
      before.changes,
      (_, _, now) => now is not some(change)
        or change.status is not (:approved | :complete)
        or change.plans.all((scanner, plan) => after.supports(scanner, plan)),
    )
    is_still_supported = scanners.all_changes(before.scanners, (id, _, _) => {
      changes.all_with_key(it => it.open_by_scanner, id).keys().all(change_id => {
        changes.read(
          change_id,
          change => change.status is not :approved or after.supports(id, change.plans[id]),
        ) == true
      })
    })

    tx.guard_rule("the scanners support every approved value", is_supported and is_still_supported)
  }
}

// This goes by the scanner's limits as they are now, and not by the plan's own flags.
fn State.supports(self, scanner: Name, plan: Plan) -> Bool {
  @scanners.read(scanner, row => derivation.flag(plan.outcome.settings, row.limits).is_empty())
    == true
}

// Returns the recipe's change that this write completes, if there is one.
fn completed(before: State, after: State, recipe: Name) -> Change? {
  change = try after.changes.get(try before.open_change(recipe))
  if change.status is :complete { change } else { none }
}

// Whether a recipe may go from `was` to `now`. It goes by the rulings and reports themselves, and
// so doesn't depend on how the change was worked out.
fn follows(was: Recipe, now: Recipe, completed_change: Change?) -> Bool {
  change = completed_change else return now.master == was.master and now.scanners == was.scanners

  now.master == change.new_master and (was.scanners.keys() + now.scanners.keys()).all(scanner => {
    old_copy = was.scanners.get(scanner) else Installed {}
    new_copy = now.scanners.get(scanner) else Installed {}
    is_confirmed = new_copy.settings == old_copy.settings
      or change.reports.get(scanner)?.settings == new_copy.settings
    is_confirmed and old_copy.variations.all((setting, variation) => {
      new_copy.variations.get(setting) == variation
        or (change.plans.get(scanner) is some(plan) and plan.rulings.has(setting))
    })
  })
}

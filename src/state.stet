// The stored data, and how it's read and saved. What to save is decided in board/.
part rules

import server/saved_state { Tx }
import server/store
import ./board/audit { Audit, Examination, Expectation, Finding, Visit }
import ./board/change { Change }
import ./board/derivation
import ./board/effect { Effect, Suspects }
import ./board/exposure { Formula }
import ./board/history { Act, Audited, Event, LimitsChanged, Reported }
import ./board/limits { Limits }
import ./board/plan { Plan }
import ./board/reading { Mismatch, Reading }
import ./board/recipe { Installed, Recipe }
import ./board/staff { Job, Person, Signature }
import ./board/standing { Standing }
import ./board/values { Name, Reason, Settings, Title }

pub data Scanner { name: Title, limits: Limits, updated: Signature }
pub data SignedFormula { formula: Formula, updated: Signature }

pub data ChangeIndexes {
  open_by_recipe: store.Index<Name>,
  open_by_scanner: store.Index<Name>,
  by_recipe: store.Index<Name>,
}

pub ChangeIndexes is store.Indexes<Text, Change> {
  fn add_keys(edit self, _id: Text, change: Change) {
    @by_recipe.add(change.recipe)
    if not change.is_open() { return }

    // With two open at once, the second to finish would undo the first.
    @open_by_recipe.add_unique(change.recipe)
    for scanner, _ in change.plans { @open_by_scanner.add(scanner) }
  }
}

pub data AuditIndexes {
  by_scanner: store.Index<Name>,
  by_scanner_and_recipe: store.Index<(Name, Name)>,
}

pub AuditIndexes is store.Indexes<Text, Audit> {
  fn add_keys(edit self, _id: Text, audit: Audit) {
    @by_scanner.add(audit.scanner)
    for recipe, _ in audit.findings { @by_scanner_and_recipe.add((audit.scanner, recipe)) }
  }
}

pub type State {
  pub people: store.Table<Text, Person> = store.Table(),  // by member id
  pub scanners: store.Table<Name, Scanner> = store.Table(),
  pub formulas: store.Table<Name, SignedFormula> = store.Table(),
  pub recipes: store.Table<Name, Recipe> = store.Table(),
  pub changes: store.Table<Text, Change, store.InMemory, ChangeIndexes> = store.Table(),
  pub history: store.Table<(Text, Int), Event> = store.Table(),  // by change and position
  pub audits: store.Table<Text, Audit, store.InMemory, AuditIndexes> = store.Table(),

  // The settings whose latest reading was a mismatch, by scanner and recipe. No list is empty.
  pub mismatches: store.Table<(Name, Name), List<Mismatch>> = store.Table(),
}

pub State is store.Tables

pub const database = saved_state.Database<State>.new()

// The admin manages accounts. They have no job, so they take no part in a change.
pub const admin_role = 1

pub fn State.limits_of(self, scanner: Name) -> Limits {
  @scanners.read(scanner, row => copy row.limits) else panic("scanners are never removed")
}

fn State.formula_id_of(self, recipe: Name) -> Name {
  @recipes.read(recipe, row => copy row.formula) else panic("recipes are never removed")
}

pub fn State.formula_of(self, recipe: Name) -> Formula {
  @formulas.get(@formula_id_of(recipe))?.formula else panic("formulas are never removed")
}

// Returns the id of the recipe's change that's under way.
pub fn State.open_change(self, recipe: Name) -> Text? {
  @changes.all_with_key(it => it.open_by_recipe, recipe).keys().first()
}

// Reads where a scanner stands on a recipe, with no copy of the recipe or of its open change.
pub fn State.read_standing<R: Owned>(
  self,
  scanner: Name,
  recipe_id: Name,
  look: fn(Standing) -> R,
) -> R {
  @recipes.read(recipe_id, recipe => match @open_change(recipe_id) {
    some(id) => @changes.read(id, change => look(Standing { scanner, recipe, open_change: change }))
      else panic("the index has only stored changes")
    none => look(Standing { scanner, recipe, open_change: none })
  }) else panic("recipes are never removed")
}

// Returns the id of the scanner's latest audit that named the recipe.
pub fn State.last_audit(self, scanner: Name, recipe: Name) -> Text? {
  audits = @audits.all_with_key(it => it.by_scanner_and_recipe, (scanner, recipe))
  audits.reversed().limit(1).keys().first()
}

pub fn State.known_mismatches(self, scanner: Name, recipe: Name) -> List<Mismatch> {
  @mismatches.get((scanner, recipe)) else []
}

// Every report and audit counts here, even one that alters no change or doubt.
fn State.note_reading(
  edit self,
  scanner: Name,
  recipe: Name,
  expected: Settings,
  reading: Reading,
) {
  was = @known_mismatches(scanner, recipe)
  now = reading.known_mismatches(was, expected)
  if now == was { return }
  if now.is_empty() {
    @mismatches.remove((scanner, recipe))
  } else {
    @mismatches.put((scanner, recipe), now)
  }
}

// Saves a change and all that follows from it. The act that made it so goes in its history, a
// report updates the known mismatches, and a change that has ended is applied to its recipe.
pub fn State.save_change(edit self, id: Str, take change: Change, act: Act, signed: Signature) {
  event = Event { act, signed, revision: change.revision, status: change.status }
  if act is :proposed and @changes.has(id) { panic("a new change's id is in use") }
  @history.insert((id, @history.count_under(id)), event)
  if act is :reported(Reported { scanner, .. }) {
    approved = change.plans[scanner].outcome.settings
    @note_reading(scanner, change.recipe, approved, change.reports[scanner])
  }

  if not change.is_open()
      and not @recipes.update(change.recipe, recipe => change.apply_to(edit recipe)) {
    panic("recipes are never removed")
  }

  @changes.put(id, change)
}

// Whether each change is as it was, or has a longer history.
spec fn State.has_recorded_edits_since(self, earlier: State) -> Bool {
  every id: Text {
    added = @history.count_in(:under(id)) - earlier.history.count_in(:under(id))
    added >= 0
      and (identical(@changes.row(id), earlier.changes.row(id))
        or (@changes.row(id) is not none and added > 0))
  }
}

// Saves a scanner, and works out its open changes again.
pub fn State.save_scanner(edit self, id: Name, scanner: Scanner) {
  @scanners.put(id, scanner)
  for change_id in @changes.all_with_key(it => it.open_by_scanner, id).keys() {
    invariant @has_recorded_edits_since(old self)

    var change = @changes.get(change_id) else panic("the index has only stored changes")
    if not change.apply_limits(id, scanner.limits) { continue }

    // The formula may have been edited while the change was approved.
    _ = change.apply_formula(@formula_of(change.recipe))
    @save_change(change_id, change, :limits_changed(LimitsChanged { scanner: id }), scanner.updated)
  }
}

// Saves a formula, and passes it on to the open changes of the recipes that use it.
pub fn State.save_formula(edit self, id: Name, row: SignedFormula) {
  @formulas.put(id, row)
  for change_id in @changes.all_by(it => it.open_by_recipe).keys() {
    invariant @has_recorded_edits_since(old self)

    var change = @changes.get(change_id) else panic("the index has only stored changes")
    if @formula_id_of(change.recipe) == id and change.apply_formula(row.formula) {
      @save_change(change_id, change, :formula_changed, row.updated)
    }
  }
}

// Works out an audit and its effects, from how things stand now.
pub fn State.examine(self, visit: Visit) -> Examination {
  scanner = visit.scanner
  auditable = @recipes.all()
    .keys()
    .filter(recipe => @read_standing(scanner, recipe, standing => standing.is_auditable()))
  Examination(
    visit,
    auditable,
    recipe => Expectation {
      settings: @read_standing(scanner, recipe, standing => standing.expected()),
      formula: @formula_of(recipe),
    },
    (recipe, reading) => @read_standing(scanner, recipe, standing => {
      Effect.of(reading, standing, () => @suspects(scanner, recipe))
    }),
  )
}

// Goes back through the audits and the changes, for as long as Suspects says that they matter.
fn State.suspects(self, scanner: Name, recipe: Name) -> Suspects {
  var suspects = Suspects(scanner, recipe)
  audits = @audits.all_with_key(it => it.by_scanner_and_recipe, (scanner, recipe))
  for id in audits.reversed().keys() {
    wants_more = @audits.read(id, audit => suspects.add_audit(audit))
      else panic("the index has only stored audits")
    if not wants_more { break }
  }

  for id in @changes.all_with_key(it => it.by_recipe, recipe).reversed().keys() {
    wants_more = @changes.read(id, change => suspects.add_change(change))
      else panic("the index has only stored changes")
    if not wants_more { break }
    for row in @history.all().under(id) { suspects.add_event(row.value()) }
  }

  suspects
}

// Saves an audit with its effects, and updates the known mismatches of each recipe that it names.
pub fn State.save_audit(edit self, id: Str, take examination: Examination) {
  Examination { audit, effects } = take examination
  Audit { scanner, signed, .. } = audit
  for recipe, finding in audit.findings {
    invariant @has_recorded_edits_since(old self)

    (reading, effect) = (audit.reading(finding), effects[recipe])
    @note_reading(scanner, recipe, finding.expected, reading)
    if effect is :unsettled | :nothing { continue }

    change_id = @open_change(recipe) else {
      @set_doubt(recipe, scanner, effect is :doubt)
      continue
    }

    var change = @changes.get(change_id) else panic("the index has only stored changes")
    if change.audit(scanner, reading) {
      audited = Audited { audit: id, scanner, settings: finding.settings }
      @save_change(change_id, change, :audited(audited), signed)
    }
  }

  @audits.insert(id, audit)
}

// A recipe can be large, so it's written only if this alters it.
fn State.set_doubt(edit self, id: Name, scanner: Name, is_in_doubt: Bool) {
  if @recipes.read(id, recipe => recipe.in_doubt.has(scanner)) == is_in_doubt { return }

  is_saved = @recipes.update(id, recipe => {
    if is_in_doubt { recipe.in_doubt.add(scanner) } else { recipe.in_doubt.swap_remove(scanner) }
  })

  if not is_saved { panic("recipes are never removed") }
}

// The recipes that are in force. Only a completed change alters one.
import error
import json { Json }
import server/http { Created, Reply, Request, Response, SignedIn }
import server/verbs { Verbs }
import /src/access
import /src/board/derivation { Variations }
import /src/board/limits { Misfit }
import /src/board/recipe { Recipe }
import /src/board/refusal { Refusal }
import /src/board/values { Name, Settings, Title }
import /src/state { database, State }
import ./paging { Page, Wanted }

pub fn add_routes(edit router: http.Router<Text>) {
  router.read("GET /recipes", list)
  router.read("GET /recipes/:id", show)
  router.write("POST /recipes", create)
}

data RecipeSummary is Json { id: Name, name: Title, version: Int }

data RecipeView {
  id: Name,
  name: Title,
  formula: Name,
  version: Int,
  open_change: Text?,
  in_doubt: Set<Name>,
  master: Settings,
  scanners: Map<Name, InstalledView>,
}

RecipeView is Json { writes_null = true }

// There are flags only if the scanner's limits have narrowed since it was confirmed.
data InstalledView { settings: Settings, variations: Variations, flags: Map<Name, Misfit> }

fn view(state: State, id: Name, recipe: Recipe) -> RecipeView {
  var scanners = Map<Name, InstalledView>()
  for scanner, installed in recipe.scanners {
    scanners[scanner] = InstalledView {
      settings: installed.settings,
      variations: installed.variations,
      flags: derivation.flag(installed.settings, state.limits_of(scanner)),
    }
  }

  open_change = state.open_change(id)
  in_doubt = match open_change {
    some(change_id) => state.changes.read(change_id, change => change.scanners_in_doubt())
      else panic("the index has only stored changes")
    none => copy recipe.in_doubt
  }

  Recipe { name, formula, version, master, .. } = recipe
  RecipeView { id, name, formula, version, open_change, in_doubt, master, scanners }
}

fn list(_: SignedIn<Text>, request: Request, wanted: Wanted) -> Page<RecipeSummary> {
  database.read(request, state => {
    page = state.recipes.all().page(wanted.from, wanted.limit, (id, recipe) => RecipeSummary {
      id,
      name: recipe.name,
      version: recipe.version,
    })

    Page { items: page.items, next: page.next }
  })
}

fn show(_: SignedIn<Text>, request: Request, id: Name) -> RecipeView {
  database.read(request, state => view(state, id, error.found(state.recipes.get(id))))
}

data NewRecipe is Json { id: Name, name: Title, formula: Name }

fn create(caller: SignedIn<Text>, request: Request, new: NewRecipe) -> Response {
  database.write(request, caller, (state, tx) => {
    _ = access.permit(state, tx, :propose)
    if not state.formulas.has(new.formula) { fail Refusal.unknown_formula.to_error() }
    if state.recipes.has(new.id) { fail Refusal.recipe_exists.to_error() }

    recipe = Recipe { name: new.name, formula: new.formula }
    state.recipes.insert(new.id, recipe)
    Created(view(state, new.id, recipe)).respond()
  })
}

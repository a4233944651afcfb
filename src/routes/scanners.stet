// The department's scanners, their limits, and what each should run.
import error
import json { Json }
import server/http { Request, Response, SignedIn }
import server/verbs { Verbs }
import /src/access
import /src/board/limits { Limits }
import /src/board/reading { Mismatch }
import /src/board/staff { Signature }
import /src/board/values { Name, Settings, Title }
import /src/state { database, Scanner, State }
import ./paging { Page, Wanted }

pub fn add_routes(edit router: http.Router<Text>) {
  router.read("GET /scanners", list)
  router.read("GET /scanners/:id", show)
  router.read("GET /scanners/:id/recipes", list_recipes)
  router.write("PUT /scanners/:id", save)
}

data ScannerView is Json { id: Name, name: Title, limits: Limits, updated: Signature }

fn view(id: Name, scanner: Scanner) -> ScannerView {
  ScannerView { id, name: scanner.name, limits: scanner.limits, updated: scanner.updated }
}

fn list(_: SignedIn<Text>, request: Request, wanted: Wanted) -> Page<ScannerView> {
  database.read(request, state => {
    page = state.scanners.all().page(wanted.from, wanted.limit, (id, scanner) => view(id, scanner))
    Page { items: page.items, next: page.next }
  })
}

fn show(_: SignedIn<Text>, request: Request, id: Name) -> ScannerView {
  database.read(request, state => view(id, error.found(state.scanners.get(id))))
}

data StandingView {
  recipe: Name,
  settings: Settings?,
  is_in_doubt: Bool,
  open_change: Text?,
  to_install: Settings?,
  last_audit: Text?,
  known_mismatches: List<Mismatch>,
}

StandingView is Json { writes_null = true }

// Returns none for a recipe that has nothing to do with the scanner.
fn standing_view(state: State, scanner: Name, recipe: Name) -> StandingView? {
  state.read_standing(scanner, recipe, standing => {
    if not standing.is_involved() { return none }
    some(StandingView {
      recipe,
      settings: standing.in_force(),
      is_in_doubt: standing.is_in_doubt(),
      open_change: state.open_change(recipe),
      to_install: standing.to_install(),
      last_audit: state.last_audit(scanner, recipe),
      known_mismatches: state.known_mismatches(scanner, recipe),
    })
  })
}

fn list_recipes(
  _: SignedIn<Text>,
  request: Request,
  id: Name,
  wanted: Wanted,
) -> Page<StandingView> {
  database.read(request, state => {
    if not state.scanners.has(id) { fail error.not_found() }
    page = state.recipes.all()
      .page(wanted.from, wanted.limit, (recipe, _) => standing_view(state, id, recipe))
    Page { items: page.items, next: page.next }
  })
}

data NewScanner is Json { name: Title, limits: Limits }

fn save(caller: SignedIn<Text>, request: Request, id: Str, new: NewScanner) -> Response {
  scanner_id = values.check_id(id)
  database.write(request, caller, (state, tx) => {
    updated = access.permit(state, tx, :set_limits).sign(tx.now)
    scanner = Scanner { name: new.name, limits: new.limits, updated }
    status: u16 = if state.scanners.has(scanner_id) { 200 } else { 201 }
    state.save_scanner(scanner_id, scanner)
    http.json_of(status, view(scanner_id, scanner))
  })
}

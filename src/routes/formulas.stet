// The formulas for the exposure score. A department needs one for each kind of scan.
import error
import json { Json }
import server/http { Request, Response, SignedIn }
import server/verbs { Verbs }
import /src/access
import /src/board/exposure { Coefficient, Formula, Powers }
import /src/board/staff { Signature }
import /src/board/values { Name }
import /src/state { database, SignedFormula }
import ./paging { Page, Wanted }

pub fn add_routes(edit router: http.Router<Text>) {
  router.read("GET /formulas", list)
  router.read("GET /formulas/:id", show)
  router.write("PUT /formulas/:id", save)
}

data FormulaView is Json { id: Name, coefficient: Coefficient, powers: Powers, updated: Signature }

fn view(id: Name, row: SignedFormula) -> FormulaView {
  Formula { coefficient, powers } = row.formula
  FormulaView { id, coefficient, powers, updated: row.updated }
}

fn list(_: SignedIn<Text>, request: Request, wanted: Wanted) -> Page<FormulaView> {
  database.read(request, state => {
    page = state.formulas.all().page(wanted.from, wanted.limit, (id, row) => view(id, row))
    Page { items: page.items, next: page.next }
  })
}

fn show(_: SignedIn<Text>, request: Request, id: Name) -> FormulaView {
  database.read(request, state => view(id, error.found(state.formulas.get(id))))
}

fn save(caller: SignedIn<Text>, request: Request, id: Str, formula: Formula) -> Response {
  formula_id = values.check_id(id)
  database.write(request, caller, (state, tx) => {
    row = SignedFormula { formula, updated: access.permit(state, tx, :define_score).sign(tx.now) }
    status: u16 = if state.formulas.has(formula_id) { 200 } else { 201 }
    state.save_formula(formula_id, row)
    http.json_of(status, view(formula_id, row))
  })
}

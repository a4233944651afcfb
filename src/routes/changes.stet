// Proposing, reviewing and installing changes.
import error
import server/http { Created, Reply, Request, Response, SignedIn }
import server/verbs { Verbs }
import /src/access
import /src/board/change { Change }
import /src/board/plan { Proposal }
import /src/board/refusal { Refusal }
import /src/board/values { Name }
import /src/state { database }
import ./change_view { ChangeView, view }

pub fn add_routes(edit router: http.Router<Text>) {
  router.read("GET /changes/:id", show)
  router.write("POST /recipes/:id/changes", propose)
}

fn show(_: SignedIn<Text>, request: Request, id: Str) -> ChangeView {
  database.read(request, state => view(id, error.found(state.changes.get(id))))
}

fn propose(caller: SignedIn<Text>, request: Request, id: Name, proposal: Proposal) -> Response {
  database.write(request, caller, (state, tx) => {
    proposed = access.permit(state, tx, :propose).sign(tx.now)
    recipe = error.found(state.recipes.get(id))
    if state.open_change(id) is not none { fail Refusal.change_under_way.to_error() }

    change = Change.propose(
      id,
      recipe,
      proposal,
      proposed,
      state.formula_of(id),
      scanner => state.scanners.get(scanner)?.limits,
    ) catch refusal {
      fail refusal.to_error()
    }

    change_id = tx.new_id()
    state.changes.insert(change_id, change)
    Created(view(change_id, change)).respond()
  })
}

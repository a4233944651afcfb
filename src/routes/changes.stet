// Proposing, reviewing and installing changes.
import error
import json { Json }
import server/http { Created, Reply, Request, Response, SignedIn }
import server/verbs { Verbs }
import /src/access { Action }
import /src/board/change { Change, Status }
import /src/board/derivation { Ruling }
import /src/board/history { Act, Ended, Event, Reported, Ruled }
import /src/board/staff { Signature }
import /src/board/plan { Proposal }
import /src/board/reading { Reading }
import /src/board/refusal { Refusal }
import /src/board/values { Name }
import /src/state { database, State }
import ./change_view { ChangeView, Summary, summary, view }
import ./paging { Page, PageSize, Wanted }

pub fn add_routes(edit router: http.Router<Text>) {
  router.read("GET /changes", list)
  router.read("GET /changes/:id", show)
  router.read("GET /changes/:id/history", show_history)
  router.write("POST /recipes/:id/changes", propose)
  router.write("POST /changes/:id/rulings", rule)
  router.write("POST /changes/:id/approvals", approve)
  router.write("POST /changes/:id/reports", report)
  router.write("POST /changes/:id/reject", reject)
  router.write("POST /changes/:id/withdraw", withdraw)
}

data Search is http.Query { recipe: Name?, status: Status?, from: Text = "", limit: PageSize = 50 }

// The newest come first.
fn list(_: SignedIn<Text>, request: Request, search: Search) -> Page<Summary> {
  database.read(request, state => {
    page = match search.recipe {
      some(recipe) => state.changes
        .all_with_key(it => it.by_recipe, recipe)
        .reversed()
        .page(search.from, search.limit, (id, change) => search.item(id, change))
      none => state.changes.all()
        .reversed()
        .page(search.from, search.limit, (id, change) => search.item(id, change))
    }

    Page { items: page.items, next: page.next }
  })
}

fn Search.item(self, id: Str, change: Change) -> Summary? {
  if @status is none or @status == change.status { summary(id, change) } else { none }
}

fn show(_: SignedIn<Text>, request: Request, id: Str) -> ChangeView {
  database.read(request, state => view(id, error.found(state.changes.get(id))))
}

fn show_history(_: SignedIn<Text>, request: Request, id: Str, wanted: Wanted) -> Page<Event> {
  database.read(request, state => {
    if not state.changes.has(id) { fail error.not_found() }
    page = state.history.all().under(id).page(wanted.from, wanted.limit, (_, event) => copy event)
    Page { items: page.items, next: page.next }
  })
}

fn propose(caller: SignedIn<Text>, request: Request, id: Name, proposal: Proposal) -> Response {
  database.write(request, caller, (state, tx) => {
    proposed = access.permit(state, tx, :propose).sign(tx.now)
    recipe = error.found(state.recipes.get(id))
    if state.open_change(id) is not none { fail Refusal.change_under_way.to_error() }

    change = Change.propose(
      id,
      recipe,
      proposal,
      proposed,
      state.formula_of(id),
      scanner => state.scanners.get(scanner)?.limits,
    ) catch refusal {
      fail refusal.to_error()
    }

    change_id = tx.new_id()
    state.save_change(change_id, change, :proposed, proposed)
    Created(view(change_id, change)).respond()
  })
}

// Checks the caller's job, takes one step on a change, records it, and replies with the change.
fn act_on(
  caller: SignedIn<Text>,
  request: Request,
  id: Str,
  action: Action,
  step: fn(edit Change, State, Signature) -> Act fails Refusal,
) -> Response {
  database.write(request, caller, (state, tx) => {
    signed = access.permit(state, tx, action).sign(tx.now)
    var change = error.found(state.changes.get(id))
    act = step(edit change, state, signed) catch refusal { fail refusal.to_error() }
    state.save_change(id, change, act, signed)
    http.json_of(200, view(id, change))
  })
}

fn rule(caller: SignedIn<Text>, request: Request, id: Str, sent: Ruled) -> Response {
  act_on(caller, request, id, :review, (change, state, signed) => {
    limits = state.scanners.get(sent.scanner)?.limits else fail Refusal.not_in_change
    ruling = Ruling { decision: sent.decision, reason: sent.reason, ruled: signed }
    change.rule(sent.scanner, sent.setting, ruling, limits)
    :ruled(sent)
  })
}

data Approval is Json { revision: Int }

fn approve(caller: SignedIn<Text>, request: Request, id: Str, sent: Approval) -> Response {
  act_on(caller, request, id, :review, (change, _, signed) => {
    change.approve(sent.revision, signed)
    :approved
  })
}

fn report(caller: SignedIn<Text>, request: Request, id: Str, sent: Reported) -> Response {
  act_on(caller, request, id, :report, (change, _, signed) => {
    change.report(sent.scanner, Reading { settings: sent.settings, signed })
    :reported(sent)
  })
}

fn reject(caller: SignedIn<Text>, request: Request, id: Str, sent: Ended) -> Response {
  act_on(caller, request, id, :review, (change, _, _) => {
    change.reject()
    :rejected(sent)
  })
}

fn withdraw(caller: SignedIn<Text>, request: Request, id: Str, sent: Ended) -> Response {
  act_on(caller, request, id, :propose, (change, _, signed) => {
    change.withdraw(signed)
    :withdrawn(sent)
  })
}

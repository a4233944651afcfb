// Audits of what a scanner really runs.
import error
import json { Json }
import server/http { Created, Reply, Request, Response, SignedIn }
import server/verbs { Verbs }
import /src/access
import /src/board/audit { Audit, EnteredByRecipe, Highlights, Visit }
import /src/board/exposure { Comparison }
import /src/board/reading { Mismatch, Reading }
import /src/board/staff { Signature }
import /src/board/values { Name, Reason, Settings }
import /src/state { database }
import ./paging { Page, Wanted }

pub fn add_routes(edit router: http.Router<Text>) {
  router.read("GET /scanners/:id/audits", list)
  router.read("GET /audits/:id", show)

  // 200 recipes of 200 settings, with the longest names and values, come to 4.4 MB.
  router.with(http.Options { max_body: 8 << 20 }, group => {
    group.write("POST /scanners/:id/audits", enter)
  })
}

data AuditView is Json {
  id: Text,
  scanner: Name,
  reason: Reason,
  signed: Signature,
  is_spot_check: Bool,
  findings: Map<Name, FindingView>,
  highlights: Highlights,
}

data FindingView {
  expected: Settings,
  settings: Settings,
  not_read: List<Name>,
  mismatches: List<Mismatch>,
  exposure: Comparison,
}

fn view(id: Str, audit: Audit) -> AuditView {
  // Each reading is shown as it was entered, with just its own mismatches.
  claim every recipe, finding in audit.findings {
    result.findings.get(recipe) is some(shown)
      and shown.settings == finding.settings
      and audit.reading(finding).has_mismatches(shown.mismatches, finding.expected)
  }

  var findings = Map<Name, FindingView>()
  for recipe, finding in audit.findings {
    reading = audit.reading(finding)
    findings[recipe] = FindingView {
      not_read: reading.not_read(finding.expected),
      mismatches: reading.mismatches(finding.expected),
      expected: finding.expected,
      settings: reading.settings,
      exposure: finding.exposure,
    }
  }

  Audit { scanner, reason, signed, is_spot_check, highlights, .. } = audit
  AuditView { id, scanner, reason, signed, is_spot_check, findings, highlights }
}

data Summary is Json {
  id: Text,
  reason: Reason,
  signed: Signature,
  is_spot_check: Bool,
  highlights: Highlights,
}

// The newest come first.
fn list(_: SignedIn<Text>, request: Request, id: Name, wanted: Wanted) -> Page<Summary> {
  database.read(request, state => {
    if not state.scanners.has(id) { fail error.not_found() }
    page = state.audits
      .all_with_key(it => it.by_scanner, id)
      .reversed()
      .page(wanted.from, wanted.limit, (audit_id, audit) => Summary {
        id: audit_id,
        reason: audit.reason,
        signed: audit.signed,
        is_spot_check: audit.is_spot_check,
        highlights: audit.highlights,
      })

    Page { items: page.items, next: page.next }
  })
}

fn show(_: SignedIn<Text>, request: Request, id: Str) -> AuditView {
  database.read(request, state => view(id, error.found(state.audits.get(id))))
}

data NewAudit is Json { reason: Reason, recipes: EnteredByRecipe, is_spot_check: Bool = false }
  where not is_spot_check or recipes.all((_, found) => not found.is_empty()),
    "a spot check has to read at least one setting of each recipe"

fn enter(caller: SignedIn<Text>, request: Request, id: Name, sent: NewAudit) -> Response {
  database.write(request, caller, (state, tx) => {
    signed = access.permit(state, tx, :audit).sign(tx.now)
    if not state.scanners.has(id) { fail error.not_found() }
    NewAudit { reason, recipes, is_spot_check } = sent
    visit = Visit { scanner: id, reason, signed, recipes, is_spot_check }
    examination = state.examine(visit) catch _ {
      fail error.new(
        422,
        "the scanner doesn't run one of those recipes, and isn't in doubt for it",
        code: "not_in_recipe",
      )
    }

    audit_id = tx.new_id()
    shown = view(audit_id, examination.audit)
    state.save_audit(audit_id, examination)
    Created(shown).respond()
  })
}

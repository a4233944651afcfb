// The change board's server. board/ has the decisions, routes/ has the HTTP API, and state.stet has
// the stored data. NOTES.md lists what must always hold.
import cores
import settings
import system
import server/auth
import server/config
import server/http
import server/members
import server/saved_state
import ./routes/audits
import ./routes/changes
import ./routes/formulas
import ./routes/people
import ./routes/recipes
import ./routes/scanners
import ./state { admin_role, database }

fn add_routes(edit router: http.Router<Text>) {
  people.add_routes(edit router)
  scanners.add_routes(edit router)
  formulas.add_routes(edit router)
  recipes.add_routes(edit router)
  changes.add_routes(edit router)
  audits.add_routes(edit router)
  router.health("/healthz", () => true)
}

fn sign_in(request: http.SignInRequest) -> auth.SignIn<Text> {
  members.identify_caller(request, database.members())
}

// A new admin takes the post over. The others are their peers, whom `as_staff` wouldn't cover.
fn shut_out_other_admins(edit tx: saved_state.Tx, admin: members.NewMember) {
  accounts = tx.members.list()
  for member in accounts.items {
    if member.role >= admin_role and member.id != admin.id {
      members.disable(edit tx, member.id, members.allowed_by_app(), database)
    }
  }
}

fn main() {
  system.private_file_modes()  // so that this machine's other users can't read what it saves
  host = settings.host("HOST") else "127.0.0.1"
  port = settings.port("PORT") else 8080
  http_config = http.Config { max_body: 262_144, staff_role: admin_role, logged_params: ["id"] }

  // Check the settings first, since opening the data may upgrade it, and that can't be undone.
  http_config.validate(host)
  with saved_state.Store = database.open() {
    // The handover is one write, so no crash can leave both the new admin and an old one.
    members.add_admin_from_env_with(
      "ADMIN_NAME",
      "ADMIN_PASSWORD",
      database,
      admin_role,
      (draft, admin) => shut_out_other_admins(edit draft.tx, admin),
    )
    cores.each(config.core_count(port), _ => {
      http.serve(
        host,
        port,
        http_config,
        sign_in,
        http.coded_errors,
        add_routes,
        store: database.upkeep(),
      )
    })
  }
}

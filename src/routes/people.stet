// Accounts. Nobody joins by themselves: the admin adds each person, with their job.
import error
import json { Json }
import server/account
import server/http { Anyone, Created, NoLimit, Reply, Request, Response, SignedIn, Staff }
import server/members
import server/verbs { Verbs }
import /src/board/staff { Job, Person }
import /src/state { database }
import ./paging { Page, Wanted }

pub fn add_routes(edit router: http.Router<Text>) {
  router.write("POST /logout", log_out)
  router.read("GET /people", list)
  router.write("POST /people/:id/disable", disable)

  // These hash a password, so they get a longer time limit.
  router.with(members.slow, group => {
    group.write("POST /login", log_in)
    group.write("POST /password", change_password)
    group.write("POST /people", add)
  })
}

// server/members limits attempts itself.
fn log_in(_: Anyone<NoLimit>, request: Request) -> Response {
  members.log_in_by_name(request, database)
}

fn log_out(caller: SignedIn<Text>, request: Request) -> Response {
  members.log_out(request, caller, database)
}

data NewPassword is Json { old_password: account.Password, new_password: account.Password }

// This ends the caller's sessions, and replies with a new token.
fn change_password(caller: SignedIn<Text>, request: Request, sent: NewPassword) -> Response {
  members.new_password(
    request,
    caller,
    sent.old_password,
    sent.new_password,
    database,
    (_, member) => member.to_response(),
  )
}

data NewPerson is Json { name: Text, password: Text, job: Job }
data PersonView is Json { id: Text, name: Text, job: Job, is_disabled: Bool = false }

fn add(admin: Staff<Text>, request: Request, new: NewPerson) -> Response {
  password = members.hash_password(new.password, database)
  database.write(request, admin, (state, tx) => {
    member = members.add_account(edit tx, new.name, password, database)
    state.people.insert(member.id, Person { name: member.name, job: new.job })
    Created(PersonView { id: member.id, name: member.name, job: new.job }).respond()
  })
}

fn list(_: SignedIn<Text>, wanted: Wanted) -> Page<PersonView> {
  // Accounts are read second, so that they include everyone in `state`.
  state = database.state()
  accounts = database.members()
  page = state.people.all().page(wanted.from, wanted.limit, (id, person) => {
    member = accounts.get(id) else panic("accounts are never removed")
    PersonView { id, name: person.name, job: person.job, is_disabled: member.disabled }
  })

  Page { items: page.items, next: page.next }
}

// Accounts are disabled and never removed, so that a name in the record always means one person.
fn disable(admin: Staff<Text>, request: Request, id: Str) -> Response {
  database.write(request, admin, (state, tx) => {
    _ = error.found(state.people.get(id))
    members.disable(edit tx, id, members.as_staff(admin), database)
    http.empty(204)
  })
}

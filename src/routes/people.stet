// Accounts. Nobody joins by themselves: the admin adds each person, with their job.
import json { Json }
import server/http { Anyone, Created, NoLimit, Reply, Request, Response, SignedIn, Staff }
import server/members
import server/verbs { Verbs }
import /src/board/staff { Job, Person }
import /src/state { database }

pub fn add_routes(edit router: http.Router<Text>) {
  router.write("POST /logout", log_out)

  // These hash a password, so they get a longer time limit.
  router.with(members.slow, group => {
    group.write("POST /login", log_in)
    group.write("POST /people", add)
  })
}

// server/members limits attempts itself.
fn log_in(_: Anyone<NoLimit>, request: Request) -> Response {
  members.log_in_by_name(request, database)
}

fn log_out(caller: SignedIn<Text>, request: Request) -> Response {
  members.log_out(request, caller, database)
}

data NewPerson is Json { name: Text, password: Text, job: Job }
data PersonView is Json { id: Text, name: Text, job: Job }

fn add(admin: Staff<Text>, request: Request, new: NewPerson) -> Response {
  password = members.hash_password(new.password, database)
  database.write(request, admin, (state, tx) => {
    member = members.add_account(edit tx, new.name, password, database)
    state.people.insert(member.id, Person { name: member.name, job: new.job })
    Created(PersonView { id: member.id, name: member.name, job: new.job }).respond()
  })
}

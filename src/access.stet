// Who may do what. Everyone who's signed in may read everything.
import error
import server/saved_state { Tx }
import ./board/staff { Job, Person }
import ./state { State }

pub type Action = set_limits | define_score | propose | review | report | audit

table may(job: Job, action: Action) -> Bool {
  :physicist                 | :set_limits or :define_score => true
  :technologist              | :propose                     => true
  :radiologist or :physicist | :review                      => true
  :service_manager           | :report or :audit            => true
  _                          | _                            => false
}

// Returns the person who is making this write, or fails with 403 if it isn't their job.
pub fn permit(state: State, tx: Tx, action: Action) -> Person {
  person = state.people.get(tx.user_id)
    else fail error.forbidden("an admin only manages accounts", code: "not_your_job")
  if not may(person.job, action) {
    fail error.forbidden("a {person.job} can't do that", code: "not_your_job")
  }

  person
}

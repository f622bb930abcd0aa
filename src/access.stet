// Who may do what. A route that's only for managers says so by taking a `Manager`.
import error
import server/http
import ./state { Job, State }

pub type Manager = http.Staff<Text>

// The ranks of accounts. Someone can dismiss, or set the password of, only those of a lower rank.
pub const manager_rank = 1
pub const owner_rank = 2

pub fn rank_of(job: Job) -> Int {
  if job == :manager { manager_rank } else { 0 }
}

// Whoever is making a request.
pub check Actor { pub readonly name: Text, job: Job }

pub fn actor(state: State, account: Str) -> Actor {
  (name, employee) = state.staff.find(it => it.account, account)
    else panic("an account is added along with its employee")
  Actor { name, job: employee.job }
}

// The desk, which is the receptionists and the managers, may act for any salesperson. A salesperson
// may act only for themselves.
pub fn Actor.permit_acting_for(self, salesperson: Str) {
  claim succeeds == (@job != :salesperson or @name == salesperson)

  if @job == :salesperson and @name != salesperson {
    fail error.forbidden("a salesperson can't do that for someone else", code: "not_allowed")
  }
}

// Who may do what. A route that's only for managers says so by taking a `Manager`.
import server/http
import ./state { Job }

pub type Manager = http.Staff<Text>

// The ranks of accounts. Someone can dismiss, or set the password of, only those of a lower rank.
pub const manager_rank = 1
pub const owner_rank = 2

pub fn rank_of(job: Job) -> Int {
  if job == :manager { manager_rank } else { 0 }
}

// Who may do what. Everyone with an account is a field officer, and may read everything. A
// coordinator also keeps the lists of officers, villages and groups.
import error
import server/http
import server/saved_state { Tx }

pub const coordinator_role = 1

pub type Officer = http.SignedIn<Text>
pub type Coordinator = http.Staff<Text>

// Whether this change may touch what belongs to that officer.
pub fn acts_for(tx: Tx, officer: Str) -> Bool {
  // The routes and the store's rules both call this, so the rules alone wouldn't notice a slip
  // here.
  claim if tx.role == 0 { result == (tx.user_id == officer) }
  claim if tx.role == coordinator_role { result }

  tx.user_id == officer or tx.role >= coordinator_role
}

pub fn check_acts_for(tx: Tx, officer: Str) {
  if not acts_for(tx, officer) {
    fail error.forbidden("that's another officer's", code: "not_yours")
  }
}

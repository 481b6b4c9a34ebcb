// Who may do what. Everyone with an account is a field officer, and may read everything. A
// coordinator also keeps the lists of officers, villages and groups.
import error
import settings { Given }
import server/http
import server/members
import server/saved_state { Tx }

pub const coordinator_role = 1

pub type Officer = http.SignedIn<Text>
pub type Coordinator = http.Staff<Text>

// Whether this change may touch what belongs to that officer.
pub fn acts_for(tx: Tx, officer: Str) -> Bool {
  // The routes and the store's rules both call this, so the rules alone wouldn't notice a slip
  // here.
  claim if tx.role == 0 { result == (tx.user_id == officer) }
  claim if tx.role == coordinator_role { result }

  tx.user_id == officer or tx.role >= coordinator_role
}

pub fn check_acts_for(tx: Tx, officer: Str) {
  if not acts_for(tx, officer) {
    fail error.forbidden("that's another officer's", code: "not_yours")
  }
}

// The account that COORDINATOR_NAME named at this start, if there was one. It may be an officer's.
pub data NamedAccount { id: Text? }

// What the caller needs to disable, enable or reset that account. Any coordinator may do so to an
// officer, and the named one to every account but their own.
pub fn permission_over(id: Str, caller: Coordinator) -> members.Permission {
  if Given<NamedAccount>.get().id == caller.id and id != caller.id {
    members.allowed_by_app()
  } else {
    members.as_staff(caller)
  }
}

// Who may do what. Everyone with an account is a field officer, and may read everything. A
// coordinator also keeps the lists of officers, villages and groups.
import server/http

pub const coordinator_role = 1

pub type Officer = http.SignedIn<Text>
pub type Coordinator = http.Staff<Text>

// Keeps a write that's retried with its Idempotency-Key from being done twice. The store does that
// for most routes, and a change of password needs the table `State.password_changes`.
import codec
import error
import sha256
import server/http { Request }
import server/saved_state { Tx }
import ./state { State }

// An officer may be out of reach for weeks before they can retry.
const days_to_keep_keys = 90
const key_lifetime = 24h * days_to_keep_keys
const max_keys_per_day = 100_000  // for each officer, on average over the days that keys are kept

pub fn store_options() -> saved_state.Options {
  saved_state.Options {
    idempotency_key_ttl: key_lifetime,
    max_idempotency_keys_per_caller: max_keys_per_day * days_to_keep_keys,
  }
}

// `members.new_password` ignores a key, so a retry would undo a coordinator's reset to the old
// password. This refuses it as the store does on the other routes that take a password.
pub fn use_password_key(edit state: State, tx: Tx, request: Request) {
  key = request.header("idempotency-key") else return
  if key.is_empty() { return }

  digest = codec.hex(sha256.sha256(key))  // A header may be longer than a table's key.
  if state.password_changes.get((tx.user_id, digest)) is some(changed_at)
      and tx.now - changed_at < key_lifetime {
    fail error.conflict("this key was already used", code: "already_done")
  }

  state.password_changes.put((tx.user_id, digest), tx.now)
}

// The stored data, and the rules that every change to it has to pass. Each part has one table's
// rows, indexes, queries and rules.
import json { Json }
import time { Date }
import unicode
import server/attachments
import server/saved_state { Tx }
import server/store
import ./access
import ./packing { Language, Load, NoteSize }
import ./promises
import ./topics

part state/villages, state/groups, state/notes
part state/trips, state/visits, state/receipts, state/requests

pub type Name = Text
  where it.size <= 200 and not unicode.trim(it).is_empty(),
    "must have 1 to 200 bytes, and not be blank"

pub type State {
  pub villages: store.Table<Text, Village, store.InMemory, VillageIndexes> = store.Table(),
  pub groups: store.Table<Text, Group, store.InMemory, GroupIndexes> = store.Table(),
  pub notes: store.Table<Text, Note, store.InMemory, NoteIndexes> = store.Table(),
  pub trips: store.Table<Text, Trip, store.InMemory, TripIndexes> = store.Table(),
  pub visits: store.Table<VisitKey, Visit> = store.Table(),
  pub receipts: store.Table<ReceiptKey, Receipt, store.InMemory, ReceiptIndexes> = store.Table(),
  pub requests: store.Table<Text, AdviceRequest, store.InMemory, RequestIndexes> = store.Table(),

  // When each keyed change of password was made, by officer and the hash of its Idempotency-Key.
  pub password_changes: store.Table<(Text, Text), Moment> = store.Table(),
}

pub State is store.Tables

pub const database = saved_state.Database<State>.new()

pub State is saved_state.Stored {
  keeps_members = true
  keeps_files = true

  // A named rule is proved, and is also checked on every change. A promise is about rows that the
  // change may not have read, so it's proved and never run.
  fn rules(before: State, after: State, edit tx: Tx) {
    // A new table won't compile until it's listed here. `password_changes` has no rule, because it
    // only remembers used keys for retries.stet, and no other row or promise depends on it.
    State {
      villages: _,
      groups: _,
      notes: _,
      trips: _,
      visits: _,
      receipts: _,
      requests: _,
      password_changes: _,
    } = after

    village_rules(before, after, edit tx)
    group_rules(before, after, edit tx)
    note_rules(before, after, edit tx)
    trip_rules(before, after, edit tx)
    visit_rules(before, after, edit tx)
    receipt_rules(before, after, edit tx)
    request_rules(before, after, edit tx)

    // These span several tables, and each change keeps them if the saved data did. The `proved
    // require` lines of the functions above reach the routes only while this one has some too.
    if not tx.skips_proof {
      proved require if promises.assigned_are_loaded(before) { promises.assigned_are_loaded(after) }
      proved require if promises.assigned_are_loaded(before) and promises.none_comes_twice(before) {
        promises.none_comes_twice(after)
      }

      proved require if promises.none_comes_twice(before) {
        promises.closing_frees_notes(before, after)
      }

      proved require if promises.visits_follow_stops(before) { promises.visits_follow_stops(after) }
      proved require if promises.assigned_are_loaded(before) and promises.nothing_is_late(before) {
        promises.nothing_is_late(after)
      }
    }
  }
}

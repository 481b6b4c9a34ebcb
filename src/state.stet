// The stored data, and the rules that every change to it has to pass.
import unicode
import server/saved_state { Tx }
import server/store

pub type Name = Text
  where it.size <= 200 and not unicode.trim(it).is_empty(),
    "must have 1 to 200 bytes, and not be blank"

pub data Village { name: Name }
pub data VillageIndexes { name: store.Index<Text> }

// If a village were listed twice, a route through one entry would miss the other's groups.
pub VillageIndexes is store.Indexes<Text, Village> {
  fn add_keys(edit self, _id: Text, village: Village) {
    @name.add_unique(unicode.name_key(village.name))
  }
}

pub type State {
  pub villages: store.Table<Text, Village, store.InMemory, VillageIndexes> = store.Table(),
}

pub State is store.Tables

pub const database = saved_state.Database<State>.new()

pub State is saved_state.Stored {
  keeps_members = true

  fn rules(before: State, after: State, edit tx: Tx) {
    // A new table won't compile until it's listed here.
    State { villages } = after

    tx.guard_rule(
      "a village is never removed",
      villages.all_changes(before.villages, (_, _, village) => village is not none),
    )
  }
}

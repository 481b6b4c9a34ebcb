// The stored data, and the rules that every change to it has to pass.
import json { Json }
import unicode
import server/saved_state { Tx }
import server/store

pub type Name = Text
  where it.size <= 200 and not unicode.trim(it).is_empty(),
    "must have 1 to 200 bytes, and not be blank"

pub data Village { name: Name }
pub data VillageIndexes { name: store.Index<Text> }

// If a village were listed twice, a route through one entry would miss the other's groups.
pub VillageIndexes is store.Indexes<Text, Village> {
  fn add_keys(edit self, _id: Text, village: Village) {
    @name.add_unique(unicode.name_key(village.name))
  }
}

// Languages are matched exactly, so each has to have just one spelling.
pub type Language = Text
  where it.size == 3 and it.bytes.all(byte => byte is 'a'..='z'),
    "must be an ISO 639-3 code, such as lug"

pub type Languages = List<Language> where 1 <= it.size <= 50

// What a coordinator says about a group. One that isn't active is left out of new trips.
pub data Profile is Json { name: Name, village: Text, languages: Languages, is_active: Bool = true }

pub data Group { profile: Profile }
pub data GroupIndexes { active_in: store.Index<Text> }

pub GroupIndexes is store.Indexes<Text, Group> {
  fn add_keys(edit self, _id: Text, group: Group) {
    if group.profile.is_active { @active_in.add(group.profile.village) }
  }
}

pub type State {
  pub villages: store.Table<Text, Village, store.InMemory, VillageIndexes> = store.Table(),
  pub groups: store.Table<Text, Group, store.InMemory, GroupIndexes> = store.Table(),
}

pub State is store.Tables

pub const database = saved_state.Database<State>.new()

pub State is saved_state.Stored {
  keeps_members = true

  fn rules(before: State, after: State, edit tx: Tx) {
    // A new table won't compile until it's listed here.
    State { villages, groups } = after

    tx.guard_rule(
      "a village is never removed",
      villages.all_changes(before.villages, (_, _, village) => village is not none),
    )
    tx.guard_rule(
      "a group is never removed, and is in a listed village",
      groups.all_changes(
        before.groups,
        (_, _, row) => row is some(group) and villages.has(group.profile.village),
      ),
    )
  }
}

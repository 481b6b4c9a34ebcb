// The villages that a trip can stop at.
part of state

pub data Village { name: Name }
pub data VillageIndexes { name: store.Index<Text> }

// If a village were listed twice, a route through one entry would miss the other's groups.
pub VillageIndexes is store.Indexes<Text, Village> {
  fn add_keys(edit self, _id: Text, village: Village) {
    @name.add_unique(unicode.name_key(village.name))
  }
}

fn village_rules(before: State, after: State, edit tx: Tx) {
  villages_stay = after.villages.all_changes(before.villages, (_, _, now) => now is not none)
  kept_villages_stay = tx.keeps_rule("a village is never removed", villages_stay)
  proved require kept_villages_stay
}

// The beekeeping groups.
part of state

pub type Languages = List<Language> where 1 <= it.size <= 50

// What a coordinator says about a group. One that isn't active is left out of new trips.
pub data Profile is Json { name: Name, village: Text, languages: Languages, is_active: Bool = true }

pub data Group { profile: Profile }
pub data GroupIndexes { active_in: store.Index<Text> }

pub GroupIndexes is store.Indexes<Text, Group> {
  fn add_keys(edit self, _id: Text, group: Group) {
    if group.profile.is_active { @active_in.add(group.profile.village) }
  }
}

fn group_rules(before: State, after: State, edit tx: Tx) {
  groups_stay = after.groups.all_changes(before.groups, (_, _, now) => {
    now is some(group) and after.villages.has(group.profile.village)
  })

  kept_groups_stay =
    tx.keeps_rule("a group is never removed, and is in a listed village", groups_stay)
  proved require kept_groups_stay
}

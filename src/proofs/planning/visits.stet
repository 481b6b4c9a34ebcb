// Terms for the claims about the visits that a plan saves.
part of planning

// The visit is at the first stop in its group's village, with notes that are understood and in
// time.
spec fn is_sound(state: State, group_id: Str, route: [Stop], visit: Visit) -> Bool {
  state.groups.row(group_id) is some(group)
    and visit.village == group.profile.village
    and promises.is_arrival(route, visit.village, visit.date)
    and every id in visit.notes {
      state.notes.row(id) is some(note)
        and group.profile.languages.has(note.label.language)
        and visit.date <= note.label.useful_until
    }
}

spec fn adds_sound_visits(before: State, after: State, trip: Text, route: [Stop]) -> Bool {
  every other: Text, group: Text {
    identical(after.visits.row((other, group)), before.visits.row((other, group)))
      or (other == trip
        and after.visits.row((other, group)) is some(visit)
        and is_sound(before, group, route, visit))
  }
}

spec fn hands_over(
  load: Load,
  notes: [Candidate],
  groups: [Recipient],
  group_id: Text,
  note_id: Text,
) -> Bool {
  load.notes.has(note_id) and any group in groups {
    group.id == group_id and any note in notes { note.id == note_id and group.can_use(note) }
  }
}

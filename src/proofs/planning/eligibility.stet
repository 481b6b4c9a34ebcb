// Terms and a lemma which show that the packer can use just what's eligible in the saved rows.
part of planning

spec fn describes_note(state: State, found: Candidate) -> Bool {
  state.notes.row(found.id) is some(note)
    and note.audio is not none
    and found.bytes == note.bytes
    and found.language == note.label.language
    and promises.has_topic_key(note.label.topic, found.topic)
    and found.useful_until == note.label.useful_until
    and found.recorded_by == note.label.recorded_by
}

spec fn has_current_notes(state: State, today: Date, found: [Candidate]) -> Bool {
  every id: Text {
    if state.notes.row(id) is some(note)
        and note.audio is not none
        and today <= note.label.useful_until {
      any candidate in found { candidate.id == id }
    }
  }
}

spec fn are_candidates(state: State, today: Date, notes: [Candidate]) -> Bool {
  has_current_notes(state, today, notes) and every note in notes { describes_note(state, note) }
}

spec fn describes_group(
  state: State,
  route: [Stop],
  notes: [Candidate],
  recipient: Recipient,
) -> Bool {
  state.groups.row(recipient.id) is some(group)
    and group.profile.is_active
    and recipient.languages == group.profile.languages
    and recipient.village == group.profile.village
    and describes_wait(state, recipient)
    and describes_requests(state, recipient.id, recipient.requests)
    and promises.is_arrival(route, recipient.village, recipient.arrival)
    and every note in notes {
      recipient.covered.has(note.id) == is_covered(state, recipient.id, note.id)
    }
}

spec fn has_groups_of(state: State, village: Text, found: [Recipient]) -> Bool {
  every id: Text {
    if state.groups.row(id) is some(group)
        and group.profile.is_active
        and group.profile.village == village {
      any recipient in found { recipient.id == id }
    }
  }
}

// The packer has every eligible pair of a group and a note, and judges each as the saved rows do.
spec fn matches_store(
  state: State,
  route: [Stop],
  notes: [Candidate],
  groups: [Recipient],
) -> Bool {
  (every group_id: Text, note_id: Text {
    if is_eligible(state, route, group_id, note_id) {
      (any group in groups { group.id == group_id }) and any note in notes { note.id == note_id }
    }
  })
    and every group in groups {
      every note in notes {
        group.can_use(note) == is_eligible(state, route, group.id, note.id)
      }
    }
}

proof fn packer_sees_what_is_eligible(
  state: State,
  route: [Stop],
  notes: [Candidate],
  groups: [Recipient],
  today: Date,
) {
  require every note in notes { describes_note(state, note) }
  require every group in groups { describes_group(state, route, notes, group) }
  require has_current_notes(state, today, notes)
  require every stop in route {
    today <= stop.date and has_groups_of(state, stop.village, groups)
  }

  claim matches_store(state, route, notes, groups)
}

// Lemmas that carry what's proved of the packer's plain values over to the saved rows.
part of planning

// The packer has every eligible pair of a group and a note, and judges each as the saved rows do.
spec fn matches_store(
  state: State,
  route: [Stop],
  notes: [Candidate],
  groups: [Recipient],
) -> Bool {
  (every group_id: Text, note_id: Text {
    if is_eligible(state, route, group_id, note_id) {
      (any group in groups { group.id == group_id }) and any note in notes { note.id == note_id }
    }
  })
    and every group in groups {
      every note in notes {
        group.can_use(note) == is_eligible(state, route, group.id, note.id)
      }
    }
}

proof fn packer_sees_what_is_eligible(
  state: State,
  route: [Stop],
  notes: [Candidate],
  groups: [Recipient],
  today: Date,
) {
  require every note in notes { describes_note(state, note) }
  require every group in groups { describes_group(state, route, notes, group) }
  require has_current_notes(state, today, notes)
  require every stop in route {
    today <= stop.date and has_groups_of(state, stop.village, groups)
  }

  claim matches_store(state, route, notes, groups)
}

proof fn queue_is_as_promised(state: State, group: Recipient, other: Recipient) {
  require describes_wait(state, group), describes_wait(state, other)
  claim if other.is_not_behind(group) { not promises.is_ahead(state, group.id, other.id) }

  if group.last_served is some(date) {
    prove promises.was_served_since(state, group.id, date.day_number())
  }
}

proof fn turn_is_as_promised(
  state: State,
  trip: Trip,
  notes: [Candidate],
  groups: [Recipient],
  today: Date,
  id: Text,
) {
  require every note in notes { describes_note(state, note) }
  require every group in groups { describes_wait(state, group) }
  require matches_store(state, trip.route, notes, groups)
  require trip.load.respects_turns(notes, groups, today)
  require not promises.was_served_since(state, id, today.day_number() - 29)
  claim promises.waits_for(state, trip, id)

  if groups.first_where(group => group.id == id) is some(group) {
    prove trip.load.respects_turn(group, notes, groups)
    prove every other in groups {
      if other.is_not_behind(group) { not promises.is_ahead(state, id, other.id) }
    } by {
      queue_is_as_promised(state, group, other)
    }

    prove every at in 0..trip.load.notes.size {
      if trip.load.had_turn_within(at, group, notes) { promises.has_had_turn(state, trip, id, at) }
    }
  } else {
    prove every note: Text { not is_eligible(state, trip.route, id, note) }
  }
}

proof fn answer_is_as_promised(
  state: State,
  trip: Trip,
  notes: [Candidate],
  groups: [Recipient],
  group: Recipient,
  asked: OpenRequest,
  at: Int,
) {
  require 0 <= at < trip.load.notes.size
  require every note in notes { describes_note(state, note) }
  require matches_store(state, trip.route, notes, groups)
  require any other in groups { identical(other, group) }
  require describes_request(state, group.id, asked), asked.is_waiting
  claim trip.load.owes_answer(at, group, asked.topic, notes)
    == promises.owes_answer(state, trip, group.id, asked.id, at)
  claim if trip.load.answers_at(at, group, asked.topic, notes) {
    promises.could_answer(state, trip.route, group.id, asked.id, trip.load.notes.keys()[at])
  }

  prove every note in notes {
    group.can_use_on(asked.topic, note)
      == promises.could_answer(state, trip.route, group.id, asked.id, note.id)
  }
}

proof fn owed_turn_is_as_promised(
  state: State,
  trip: Trip,
  notes: [Candidate],
  groups: [Recipient],
  today: Date,
  at: Int,
) {
  require 0 <= at < trip.load.notes.size, today == calendar.date_at(trip.planned_at)
  require every note in notes { describes_note(state, note) }
  require every group in groups { describes_wait(state, group) }
  require matches_store(state, trip.route, notes, groups)
  claim if trip.load.owes_turn(at, notes, groups, today) {
    not promises.are_turns_over(state, trip, at)
  }

  prove every group in groups {
    packing.is_neglected(group.last_served, today)
      == promises.is_neglected(state, group.id, trip.planned_at)
  }
}

proof fn requests_are_as_promised(
  state: State,
  trip: Trip,
  notes: [Candidate],
  groups: [Recipient],
  today: Date,
  at: Int,
) {
  require 0 <= at < trip.load.notes.size, today == calendar.date_at(trip.planned_at)
  require every note in notes { describes_note(state, note) }
  require every group in groups {
    describes_wait(state, group) and describes_requests(state, group.id, group.requests)
  }

  require matches_store(state, trip.route, notes, groups)
  require trip.load.puts_requests_first(notes, groups, today)
  claim promises.puts_requests_first(state, trip, at)

  owed_turn_is_as_promised(state, trip, notes, groups, today, at)
  prove every group in groups {
    every asked in group.requests {
      if asked.is_waiting {
        trip.load.owes_answer(at, group, asked.topic, notes)
            == promises.owes_answer(state, trip, group.id, asked.id, at)
          and (not trip.load.answers_at(at, group, asked.topic, notes)
            or promises.is_requested(state, trip, at))
      }
    }
  } by {
    answer_is_as_promised(state, trip, notes, groups, group, asked, at)
  }

  // The packer was given every request that could be owed an answer.
  prove every id: Text, request: Text {
    if promises.owes_answer(state, trip, id, request, at) {
      any group in groups {
        group.id == id and any asked in group.requests { asked.id == request and asked.is_waiting }
      }
    }
  }

  prove if trip.load.is_requested(at, notes, groups) { promises.is_requested(state, trip, at) }
  prove if trip.load.owes_no_answer(at, notes, groups) { promises.owes_no_answer(state, trip, at) }
}

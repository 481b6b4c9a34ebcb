// Carries what's proved of the packer's requests over to the saved rows.
part of planning

spec fn describes_request(state: State, group: Text, found: OpenRequest) -> Bool {
  promises.is_open_request(state, group, found.id)
    and state.requests.row(found.id) is some(asked)
    and promises.has_topic_key(asked.topic, found.topic)
    and found.is_waiting == promises.is_waiting(state, group, found.id)
}

spec fn describes_requests(state: State, group: Text, found: [OpenRequest]) -> Bool {
  opaque

  (every asked in found { describes_request(state, group, asked) }) and every id: Text {
    if promises.is_open_request(state, group, id) {
      any asked in found { asked.id == id }
    }
  }
}

proof fn answer_is_as_promised(
  state: State,
  trip: Trip,
  notes: [Candidate],
  groups: [Recipient],
  group: Recipient,
  asked: OpenRequest,
  at: Int,
) {
  require 0 <= at < trip.load.notes.size
  require every note in notes { describes_note(state, note) }
  require matches_store(state, trip.route, notes, groups)
  require any other in groups { identical(other, group) }
  require describes_request(state, group.id, asked), asked.is_waiting
  claim trip.load.owes_answer(at, group, asked.topic, notes)
    == promises.owes_answer(state, trip, group.id, asked.id, at)
  claim if trip.load.answers_at(at, group, asked.topic, notes) {
    promises.could_answer(state, trip.route, group.id, asked.id, trip.load.notes.keys()[at])
  }

  prove every note in notes {
    group.can_use_on(asked.topic, note)
      == promises.could_answer(state, trip.route, group.id, asked.id, note.id)
  }
}

proof fn requests_are_as_promised(
  state: State,
  trip: Trip,
  notes: [Candidate],
  groups: [Recipient],
  today: Date,
  at: Int,
) {
  require 0 <= at < trip.load.notes.size, today == calendar.date_at(trip.planned_at)
  require every note in notes { describes_note(state, note) }
  require every group in groups {
    describes_wait(state, group) and describes_requests(state, group.id, group.requests)
  }

  require matches_store(state, trip.route, notes, groups)
  require trip.load.puts_requests_first(notes, groups, today)
  claim promises.puts_requests_first(state, trip, at)

  owed_turn_is_as_promised(state, trip, notes, groups, today, at)
  prove every group in groups {
    every asked in group.requests {
      if asked.is_waiting {
        trip.load.owes_answer(at, group, asked.topic, notes)
            == promises.owes_answer(state, trip, group.id, asked.id, at)
          and (not trip.load.answers_at(at, group, asked.topic, notes)
            or promises.is_requested(state, trip, at))
      }
    }
  } by {
    answer_is_as_promised(state, trip, notes, groups, group, asked, at)
  }

  // The packer was given every request that could be owed an answer.
  prove every id: Text, request: Text {
    if promises.owes_answer(state, trip, id, request, at) {
      any group in groups {
        group.id == id and any asked in group.requests { asked.id == request and asked.is_waiting }
      }
    }
  }

  prove if trip.load.is_requested(at, notes, groups) { promises.is_requested(state, trip, at) }
  prove if trip.load.owes_no_answer(at, notes, groups) { promises.owes_no_answer(state, trip, at) }
}

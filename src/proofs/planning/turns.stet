// Carries what's proved of the packer's first turns over to the saved rows.
part of planning

spec fn describes_wait(state: State, recipient: Recipient) -> Bool {
  every day: Int {
    promises.was_served_since(state, recipient.id, day)
      == (recipient.last_served is some(date) and date.day_number() >= day)
  }
}

proof fn queue_is_as_promised(state: State, group: Recipient, other: Recipient) {
  require describes_wait(state, group), describes_wait(state, other)
  claim if other.is_not_behind(group) { not promises.is_ahead(state, group.id, other.id) }

  if group.last_served is some(date) {
    prove promises.was_served_since(state, group.id, date.day_number())
  }
}

proof fn turn_is_as_promised(
  state: State,
  trip: Trip,
  notes: [Candidate],
  groups: [Recipient],
  today: Date,
  id: Text,
) {
  require every note in notes { describes_note(state, note) }
  require every group in groups { describes_wait(state, group) }
  require matches_store(state, trip.route, notes, groups)
  require trip.load.respects_turns(notes, groups, today)
  require not promises.was_served_since(state, id, today.day_number() - 29)
  claim promises.waits_for(state, trip, id)

  if groups.first_where(group => group.id == id) is some(group) {
    prove trip.load.respects_turn(group, notes, groups)
    prove every other in groups {
      if other.is_not_behind(group) { not promises.is_ahead(state, id, other.id) }
    } by {
      queue_is_as_promised(state, group, other)
    }

    prove every at in 0..trip.load.notes.size {
      if trip.load.had_turn_within(at, group, notes) { promises.has_had_turn(state, trip, id, at) }
    }
  } else {
    prove every note: Text { not is_eligible(state, trip.route, id, note) }
  }
}

proof fn owed_turn_is_as_promised(
  state: State,
  trip: Trip,
  notes: [Candidate],
  groups: [Recipient],
  today: Date,
  at: Int,
) {
  require 0 <= at < trip.load.notes.size, today == calendar.date_at(trip.planned_at)
  require every note in notes { describes_note(state, note) }
  require every group in groups { describes_wait(state, group) }
  require matches_store(state, trip.route, notes, groups)
  claim if trip.load.owes_turn(at, notes, groups, today) {
    not promises.are_turns_over(state, trip, at)
  }

  prove every group in groups {
    packing.is_neglected(group.last_served, today)
      == promises.is_neglected(state, group.id, trip.planned_at)
  }
}

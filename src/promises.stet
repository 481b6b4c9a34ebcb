// What the service promises about its plans, in terms of the saved rows. Only proofs use this. It
// calls none of the planner's code and reads no index, so that a slip there can't also be here.
import time { Date }
import ./state { Receipt, State, Stop, Trip, Visit }
import ./topics

pub spec fn is_assigned(state: State, trip: Text, group: Text, note: Text) -> Bool {
  state.visits.row((trip, group)) is some(visit) and visit.notes.has(note)
}

pub spec fn is_open(state: State, trip: Text) -> Bool {
  state.trips.row(trip) is some(row) and row.closed_at is none
}

pub spec fn receipt_of(state: State, trip: Text, group: Text, note: Text) -> Receipt? {
  state.receipts.row((group, note, trip))
}

pub spec fn has_received(state: State, group: Text, note: Text) -> Bool {
  any trip: Text { receipt_of(state, trip, group, note) is not none }
}

pub spec fn is_bringing(state: State, trip: Text, group: Text, note: Text) -> Bool {
  is_open(state, trip) and is_assigned(state, trip, group, note)
}

pub spec fn is_covered(state: State, group: Text, note: Text) -> Bool {
  has_received(state, group, note) or any trip: Text { is_bringing(state, trip, group, note) }
}

// Whether a trip on this route could usefully bring the note to a group that lacked it.
pub spec fn suits(state: State, route: [Stop], group_id: Text, note_id: Text) -> Bool {
  state.groups.row(group_id) is some(group)
    and state.notes.row(note_id) is some(note)
    and group.profile.is_active
    and note.audio is not none
    and note.label.recorded_by != group_id
    and group.profile.languages.has(note.label.language)
    and any stop in route {
      stop.village == group.profile.village and stop.date <= note.label.useful_until
    }
}

pub spec fn is_eligible(state: State, route: [Stop], group: Text, note: Text) -> Bool {
  suits(state, route, group, note) and not is_covered(state, group, note)
}

spec fn day_in_uganda(now: Moment) -> Date { time.date(now + 3h) }

pub spec fn may_plan(state: State, officer: Text, route: [Stop], now: Moment) -> Bool {
  (every stop in route {
    state.villages.row(stop.village) is not none and day_in_uganda(now) <= stop.date
  })
    and every trip: Text {
      if is_open(state, trip) { state.trips.row(trip)?.officer != officer }
    }
}

// With that stop on that date, some stop would still be in time for each note that's pending there.
pub spec fn may_move(state: State, id: Text, position: Int, date: Date) -> Bool {
  state.trips.row(id) is some(trip)
    and trip.closed_at is none
    and day_in_uganda(trip.planned_at) <= date
    and trip.route.get(position) is some(moved)
    and every group: Text, note: Text {
      if state.visits.row((id, group))?.village == moved.village
          and is_undelivered(state, id, group, note) {
        is_in_time(state, note, date) or any at, stop in trip.route {
          at != position and stop.village == moved.village and is_in_time(state, note, stop.date)
        }
      }
    }
}

spec fn is_pending_in(state: State, trip: Text, village: Text, note: Text) -> Bool {
  any group: Text {
    state.visits.row((trip, group))?.village == village and is_undelivered(state, trip, group, note)
  }
}

// The note is pending there and is useful until that day. No other that's pending there expires
// sooner, or on that day and has a lower id, as an older note does.
pub spec fn expires_first(state: State, trip: Text, village: Text, note: Text, day: Date) -> Bool {
  is_pending_in(state, trip, village, note)
    and state.notes.row(note)?.label.useful_until == day
    and every other: Text {
      if is_pending_in(state, trip, village, other) and state.notes.row(other) is some(row) {
        day < row.label.useful_until or (day == row.label.useful_until and note <= other)
      }
    }
}

pub spec fn added_trip(before: State, after: State, trip: Text) -> Trip? {
  if before.trips.row(trip) is none { after.trips.row(trip) } else { none }
}

// A change assigns a note only as part of a new trip that has it on the phone, and only to a group
// for which it was eligible.
pub spec fn assigns_only_eligible(before: State, after: State) -> Bool {
  every trip: Text, group: Text, note: Text {
    if is_assigned(after, trip, group, note) and not is_assigned(before, trip, group, note) {
      added_trip(before, after, trip) is some(row)
        and row.load.notes.has(note)
        and is_eligible(before, row.route, group, note)
    }
  }
}

// A new trip brings each group every note that's eligible, except those that no longer fit.
pub spec fn assigns_all_that_fit(before: State, after: State) -> Bool {
  every trip: Text, group: Text, note: Text {
    if added_trip(before, after, trip) is some(row)
        and is_eligible(before, row.route, group, note) {
      if row.load.notes.has(note) {
        is_assigned(after, trip, group, note)
      } else {
        before.notes.row(note) is some(left_out) and row.load.used + left_out.bytes > row.load.space
      }
    }
  }
}

// Each note on a new trip's phone counts at its stored size, and is for some group.
pub spec fn loads_only_assigned(before: State, after: State) -> Bool {
  every trip: Text {
    if added_trip(before, after, trip) is some(row) {
      every note, bytes in row.load.notes {
        before.notes.row(note)?.bytes == bytes
          and any group: Text { is_assigned(after, trip, group, note) }
      }
    }
  }
}

// A delivery is dated by its stop, and never in the future, which would put off the group's turn.
pub spec fn dates_receipts(before: State, after: State, now: Moment) -> Bool {
  every trip: Text, group: Text, note: Text {
    if receipt_of(before, trip, group, note) is none
        and receipt_of(after, trip, group, note) is some(receipt) {
      before.visits.row((trip, group)) is some(visit)
        and receipt.delivered_on == min(visit.date, day_in_uganda(now))
    }
  }
}

// Whether the group has a receipt for that day number, or for a later one.
pub spec fn was_served_since(state: State, group: Text, day: Int) -> Bool {
  any trip: Text, note: Text {
    receipt_of(state, trip, group, note) is some(receipt)
      and receipt.delivered_on.day_number() >= day
  }
}

// It has had no delivery on that moment's day in Uganda, or on the 29 days before.
pub spec fn is_neglected(state: State, group: Text, now: Moment) -> Bool {
  not was_served_since(state, group, day_in_uganda(now).day_number() - 29)
}

spec fn has_waited_longer(state: State, group: Text, other: Text) -> Bool {
  any day: Int {
    was_served_since(state, other, day) and not was_served_since(state, group, day)
  }
}

// A group that was listed earlier has a lower id.
pub spec fn is_ahead(state: State, group: Text, other: Text) -> Bool {
  has_waited_longer(state, group, other)
    or (group < other and not has_waited_longer(state, other, group))
}

// Whether the trip's first `count` notes have one for the group, or leave no room for any.
pub spec fn has_had_turn(state: State, trip: Trip, group: Text, count: Int) -> Bool {
  require 0 <= count <= trip.load.notes.size

  room = trip.load.space - trip.load.notes.values()[..count].sum()
  (any note in trip.load.notes.keys()[..count] { is_eligible(state, trip.route, group, note) })
    or every note: Text {
      if is_eligible(state, trip.route, group, note) {
        state.notes.row(note) is some(row) and row.bytes > room
      }
    }
}

// Until the group has had its turn, no note is loaded just for groups that it's ahead of.
pub spec fn waits_for(state: State, trip: Trip, group: Text) -> Bool {
  every at in 0..trip.load.notes.size {
    has_had_turn(state, trip, group, at) or any other: Text {
      is_eligible(state, trip.route, other, trip.load.notes.keys()[at])
        and not is_ahead(state, group, other)
    }
  }
}

pub spec fn gives_first_turns(before: State, after: State) -> Bool {
  every trip: Text, group: Text {
    if added_trip(before, after, trip) is some(row)
        and is_neglected(before, group, row.planned_at) {
      waits_for(before, row, group)
    }
  }
}

// Once a trip has closed, only a receipt keeps one of its notes from going to that group again.
pub spec fn closing_frees_notes(before: State, after: State) -> Bool {
  every trip: Text, group: Text, note: Text {
    if is_bringing(before, trip, group, note) and not is_open(after, trip) {
      is_covered(after, group, note) == has_received(after, group, note)
    }
  }
}

// Whether the trip has this note for that request of the group's, delivered or not.
pub spec fn is_assigned_for(
  state: State,
  trip: Text,
  group: Text,
  note: Text,
  request: Text,
) -> Bool {
  state.visits.row((trip, group)) is some(visit)
    and any answer in visit.answers { answer.request == request and answer.notes.has(note) }
}

pub spec fn carries_answer(state: State, trip: Text, group: Text, request: Text) -> Bool {
  any note: Text {
    is_assigned_for(state, trip, group, note, request)
      and state.notes.row(note) is some(row)
      and row.audio is not none
  }
}

pub spec fn is_open_request(state: State, group: Text, request: Text) -> Bool {
  state.requests.row(request) is some(asked) and asked.group == group and asked.outcome is none
}

pub spec fn is_waiting(state: State, group: Text, request: Text) -> Bool {
  is_open_request(state, group, request) and not any trip: Text {
    is_open(state, trip) and carries_answer(state, trip, group, request)
  }
}

// An open request becomes answered just when the change adds a receipt for one of its answers.
pub spec fn answers_by_receipts(before: State, after: State) -> Bool {
  every request: Text {
    if before.requests.row(request) is some(asked) and asked.outcome is none {
      (after.requests.row(request)?.outcome == :answered)
        == any trip: Text, group: Text, note: Text {
          receipt_of(before, trip, group, note) is none
            and receipt_of(after, trip, group, note) is not none
            and is_assigned_for(before, trip, group, note, request)
        }
    }
  }
}

// This says `returns`, since a rule in `State.rules` can't assume that a library's call does.
pub spec fn has_topic_key(topic: Text, key: Text) -> Bool {
  topics.key(topic) returns _ and topics.key(topic) == key
}

pub spec fn is_about(state: State, note: Text, topic: Text) -> Bool {
  state.notes.row(note) is some(row)
    and topics.key(topic) returns _
    and has_topic_key(row.label.topic, topics.key(topic))
}

pub spec fn is_on_topic(state: State, note: Text, request: Text) -> Bool {
  state.requests.row(request) is some(asked) and is_about(state, note, asked.topic)
}

// The visit answers just the group's open requests, each with just its notes on that topic.
pub spec fn lists_requests(state: State, group: Text, visit: Visit) -> Bool {
  (every request: Text {
    if is_open_request(state, group, request) {
      any answer in visit.answers { answer.request == request }
    }
  })
    and every answer in visit.answers {
      is_open_request(state, group, answer.request)
        and answer.was_waiting == is_waiting(state, group, answer.request)
        and every note: Text {
          answer.notes.has(note)
            == (visit.notes.has(note) and is_on_topic(state, note, answer.request))
        }
    }
}

// Since a visit's answers never change, only trips planned after a request count toward it.
pub spec fn visits_list_requests(before: State, after: State) -> Bool {
  every trip: Text, group: Text {
    if before.visits.row((trip, group)) is none and after.visits.row((trip, group)) is some(visit) {
      lists_requests(before, group, visit)
    }
  }
}

pub spec fn could_answer(
  state: State,
  route: [Stop],
  group: Text,
  request: Text,
  note: Text,
) -> Bool {
  is_eligible(state, route, group, note) and is_on_topic(state, note, request)
}

// Whether the request is waiting, and the trip's first `count` notes have nothing for it, but leave
// room for a note that could answer it.
pub spec fn owes_answer(state: State, trip: Trip, group: Text, request: Text, count: Int) -> Bool {
  require 0 <= count <= trip.load.notes.size

  room = trip.load.space - trip.load.notes.values()[..count].sum()
  is_waiting(state, group, request)
    and (every note in trip.load.notes.keys()[..count] {
      not could_answer(state, trip.route, group, request, note)
    })
    and any note: Text {
      could_answer(state, trip.route, group, request, note)
        and state.notes.row(note) is some(row)
        and row.bytes <= room
    }
}

pub spec fn are_turns_over(state: State, trip: Trip, count: Int) -> Bool {
  require 0 <= count <= trip.load.notes.size

  every group: Text {
    if is_neglected(state, group, trip.planned_at) { has_had_turn(state, trip, group, count) }
  }
}

pub spec fn owes_no_answer(state: State, trip: Trip, count: Int) -> Bool {
  require 0 <= count <= trip.load.notes.size

  every group: Text, request: Text { not owes_answer(state, trip, group, request, count) }
}

pub spec fn is_requested(state: State, trip: Trip, at: Int) -> Bool {
  require 0 <= at < trip.load.notes.size

  any group: Text, request: Text {
    owes_answer(state, trip, group, request, at)
      and could_answer(state, trip.route, group, request, trip.load.notes.keys()[at])
  }
}

// Once the first turns are over, and while any request is owed an answer, each note answers one.
pub spec fn puts_requests_first(state: State, trip: Trip, at: Int) -> Bool {
  opaque

  require 0 <= at < trip.load.notes.size

  not are_turns_over(state, trip, at)
    or is_requested(state, trip, at)
    or owes_no_answer(state, trip, at)
}

pub spec fn serves_requests(before: State, after: State) -> Bool {
  every trip: Text {
    if added_trip(before, after, trip) is some(row) {
      every at in 0..row.load.notes.size { puts_requests_first(before, row, at) }
    }
  }
}

pub spec fn is_eligible_on(state: State, date: Date, group: Text, note: Text) -> Bool {
  state.groups.row(group) is some(row)
    and is_eligible(state, [Stop { village: row.profile.village, date }], group, note)
}

pub spec fn lacks_note(state: State, group: Text, topic: Text, today: Date) -> Bool {
  state.groups.row(group) is some(row) and row.profile.is_active and every note: Text {
    if is_about(state, note, topic) { not is_eligible_on(state, today, group, note) }
  }
}

pub spec fn is_arrival(route: [Stop], village: Text, date: Date) -> Bool {
  (any stop in route { stop.village == village and stop.date == date }) and every stop in route {
    if stop.village == village { date <= stop.date }
  }
}

// Each visit is dated by its trip's earliest stop in its village.
pub spec fn visits_follow_stops(state: State) -> Bool {
  every trip: Text, group: Text {
    if state.visits.row((trip, group)) is some(visit) {
      state.trips.row(trip) is some(row) and is_arrival(row.route, visit.village, visit.date)
    }
  }
}

pub spec fn is_in_time(state: State, note: Text, date: Date) -> Bool {
  state.notes.row(note) is some(row) and date <= row.label.useful_until
}

pub spec fn is_undelivered(state: State, trip: Text, group: Text, note: Text) -> Bool {
  is_assigned(state, trip, group, note) and receipt_of(state, trip, group, note) is none
}

// No note is due, or is recorded as delivered, after its last useful day.
pub spec fn nothing_is_late(state: State) -> Bool {
  (every trip: Text, group: Text, note: Text {
    if state.visits.row((trip, group)) is some(visit) and is_undelivered(state, trip, group, note) {
      is_in_time(state, note, visit.date)
    }
  })
    and every trip: Text, group: Text, note: Text {
      if receipt_of(state, trip, group, note) is some(receipt) {
        is_in_time(state, note, receipt.delivered_on)
      }
    }
}

// An officer is never asked to hand over a note that isn't on their phone.
pub spec fn assigned_are_loaded(state: State) -> Bool {
  every trip: Text, group: Text, note: Text {
    if is_assigned(state, trip, group, note) {
      state.trips.row(trip) is some(row) and row.load.notes.has(note)
    }
  }
}

// Two officers are never on their way to one group with the same note.
pub spec fn none_comes_twice(state: State) -> Bool {
  every trip: Text, other: Text, group: Text, note: Text {
    if is_bringing(state, trip, group, note) and is_bringing(state, other, group, note) {
      trip == other
    }
  }
}

pub proof fn a_new_store_is_as_promised() {
  claim assigned_are_loaded(State {}) and none_comes_twice(State {})
  claim visits_follow_stops(State {}) and nothing_is_late(State {})
}

// This is for a change that adds one trip, and leaves the others alone.
pub proof fn new_trip_repeats_nothing(before: State, after: State) {
  require assigned_are_loaded(before), none_comes_twice(before)
  require assigns_only_eligible(before, after)
  require every trip: Text {
    if before.trips.row(trip) is not none {
      identical(after.trips.row(trip), before.trips.row(trip))
    }
  }

  require every trip: Text, other: Text {
    if added_trip(before, after, trip) is not none
        and added_trip(before, after, other) is not none {
      trip == other
    }
  }

  claim none_comes_twice(after)

  prove every trip: Text, group: Text, note: Text {
    if is_bringing(after, trip, group, note) {
      is_bringing(before, trip, group, note)
        or (added_trip(before, after, trip) is not none and not is_covered(before, group, note))
    }
  }
}

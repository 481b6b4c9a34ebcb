// Plans a trip: gathers the facts from the store, packs a load, and saves who is to get what.
import error
import time { Date }
import server/saved_state { Tx }
import ./calendar
import ./packing { Candidate, Load, OpenRequest, Recipient }
import ./promises { has_received, is_assigned, is_covered, is_eligible, is_open }
import ./state { Answer, Profile, Route, State, Stop, Trip, Visit }
import ./topics

part proofs/planning/eligibility
part proofs/planning/turns
part proofs/planning/requests
part proofs/planning/visits

// Each of these is compared with every current note while other writers wait.
const max_groups_on_route = 100

// Returns the new trip's id.
pub fn plan_trip(edit state: State, edit tx: Tx, route: Route, free_bytes: Size) -> Text {
  claim if succeeds {
    promises.added_trip(old state, state, result) is some(trip)
      and trip.officer == tx.user_id
      and trip.planned_at == tx.now
      and trip.closed_at is none
      and trip.route == route
      and trip.load.space == free_bytes
      and trip.load.notes.values().sum() <= free_bytes
      and every note, bytes in trip.load.notes { state.notes.row(note)?.bytes == bytes }
  }

  // An officer with no open trip is refused a valid route only for its number of groups.
  claim if promises.may_plan(old state, tx.user_id, route, tx.now) {
    succeeds or fails error.Error { code: "too_many_groups", .. }
  } else {
    fails
  }

  claim if succeeds { promises.assigns_only_eligible(old state, state) }
  claim if succeeds { promises.assigns_all_that_fit(old state, state) }
  claim if succeeds { promises.loads_only_assigned(old state, state) }
  claim if succeeds { promises.gives_first_turns(old state, state) }
  claim if succeeds { promises.serves_requests(old state, state) }
  claim if succeeds { promises.visits_list_requests(old state, state) }
  claim if succeeds and promises.assigned_are_loaded(old state) {
    promises.assigned_are_loaded(state)
  }

  claim if succeeds
      and promises.assigned_are_loaded(old state)
      and promises.none_comes_twice(old state) {
    promises.none_comes_twice(state)
  } by {
    promises.new_trip_repeats_nothing(old state, state)
  }

  claim if promises.visits_follow_stops(old state) { promises.visits_follow_stops(state) }
  claim if promises.nothing_is_late(old state) { promises.nothing_is_late(state) }

  today = calendar.date_at(tx.now)
  check_route(state, route, today)
  if state.trips.count_by(it => it.open_for, tx.user_id) > 0 {
    fail error.conflict("close your open trip first", code: "trip_open")
  }

  notes = candidates(state, today)
  groups = recipients(state, route, notes)
  load = packing.pack(notes, groups, free_bytes, today)
  id = tx.new_id()
  trip = Trip { officer: tx.user_id, route, load, planned_at: tx.now }
  proof packer_sees_what_is_eligible(state, route, notes, groups, today)
  prove every group: Text {
    if promises.is_neglected(state, group, tx.now) { promises.waits_for(state, trip, group) }
  } by {
    turn_is_as_promised(state, trip, notes, groups, today, group)
  }

  prove every at in 0..trip.load.notes.size { promises.puts_requests_first(state, trip, at) } by {
    requests_are_as_promised(state, trip, notes, groups, today, at)
  }

  save_plan(edit state, id, trip, notes, groups)
  id
}

fn save_plan(
  edit state: State,
  id: Text,
  take trip: Trip,
  notes: [Candidate],
  groups: [Recipient],
) {
  proved require every note in notes { describes_note(state, note) }
  proved require every group in groups { describes_group(state, trip.route, notes, group) }
  claim (old state).trips.row(id) is none and identical(state.trips.row(id), some(old trip))
  claim promises.visits_list_requests(old state, state)
  claim if promises.visits_follow_stops(old state) { promises.visits_follow_stops(state) }
  claim if promises.nothing_is_late(old state) { promises.nothing_is_late(state) }
  claim state.trips.differs_only_at(old state.trips, id)
  claim every other: Text, group: Text, note: Text {
    is_assigned(state, other, group, note)
      == (is_assigned(old state, other, group, note)
        or (other == id and hands_over((old trip).load, notes, groups, group, note)))
  }

  for at, group in groups {
    invariant every other: Text, group_id: Text, note: Text {
      is_assigned(state, other, group_id, note)
        == (is_assigned(old state, other, group_id, note)
          or (other == id and hands_over(trip.load, notes, groups[..at], group_id, note)))
    }

    invariant promises.visits_list_requests(old state, state)
    invariant adds_sound_visits(old state, state, id, trip.route)

    assigned = trip.load.notes_for(group, notes)
    visit = Visit {
      village: group.village,
      date: group.arrival,
      answers: group.requests.map(asked => answer_to(asked, assigned, notes)),
      notes: assigned,
    }

    prove promises.lists_requests(old state, group.id, visit)
    add_visit(edit state, id, group.id, trip.route, visit)
  }

  state.trips.insert(id, trip)
}

fn answer_to(asked: OpenRequest, assigned: Set<Text>, notes: [Candidate]) -> Answer {
  claim result.request == asked.id and result.was_waiting == asked.is_waiting
  claim every id: Text {
    result.notes.has(id)
      == (assigned.has(id) and any note in notes { note.id == id and note.topic == asked.topic })
  }

  on_topic: List<Text> = notes.filter_map(note => {
    if note.topic == asked.topic and assigned.has(note.id) { note.id } else { none }
  })

  Answer { request: asked.id, was_waiting: asked.is_waiting, notes: Set.of(on_topic) }
}

// Every visit is added here, so each is at the first stop in its group's village, and none has a
// note that its group can't understand or gets too late.
fn add_visit(edit state: State, trip: Text, group: Text, route: [Stop], take visit: Visit) {
  proved require is_sound(state, group, route, visit)

  state.visits.insert((trip, group), visit)
}

fn check_route(state: State, route: [Stop], today: Date) {
  claim succeeds == every stop in route {
    state.villages.row(stop.village) is not none and today <= stop.date
  }

  for at, stop in route {
    _ = error.check_field(
      "route[{at}].village",
      state.villages.get(stop.village),
      "isn't a village's id",
    )
    error.check(today <= stop.date, "a stop's date has already passed")
  }
}

// The notes that haven't expired or been withdrawn.
pub fn candidates(state: State, today: Date) -> List<Candidate> {
  claim every found in result { describes_note(state, found) }
  claim has_current_notes(state, today, result)

  current = state.notes.all_by(it => it.offered_until).from(today.day_number())
  current.to_list().map(((id, note)) => Candidate {
    id,
    bytes: note.bytes,
    language: note.label.language,
    topic: topics.key(note.label.topic),
    useful_until: note.label.useful_until,
    recorded_by: note.label.recorded_by,
  })
}

// The day that the route first reaches the village, if it does.
pub fn arrival_at(route: [Stop], village: Str) -> Date? {
  claim (result is none) == every stop in route { stop.village != village }
  claim if result is some(date) { promises.is_arrival(route, village, date) }

  route.filter(stop => stop.village == village).min_by(stop => stop.date)?.date
}

// The active groups on the route, in the order that they were listed, which settles a tie for the
// first turn.
fn recipients(state: State, route: [Stop], notes: [Candidate]) -> List<Recipient> {
  claim if succeeds {
    every recipient in result { describes_group(state, route, notes, recipient) }
  }

  claim if succeeds {
    every stop in route { has_groups_of(state, stop.village, result) }
  }

  claim if succeeds { packing.are_in_order(result) }
  claim succeeds or fails error.Error { code: "too_many_groups", .. }

  var found = List<Recipient>()
  current = Set.of(notes.map(note => note.id))
  villages = Set.of(route.map(stop => stop.village)).keys()
  for done, village in villages {
    invariant every recipient in found { describes_group(state, route, notes, recipient) }
    invariant every earlier in villages[..done] { has_groups_of(state, earlier, found) }

    arrival = arrival_at(route, village) else panic("the village came from the route")
    groups = state.groups.all_with_key(it => it.active_in, village).to_list()
    for at, (id, group) in groups {
      invariant every recipient in found { describes_group(state, route, notes, recipient) }
      invariant every earlier in villages[..done] { has_groups_of(state, earlier, found) }
      invariant every row in groups[..at] {
        any recipient in found { recipient.id == row.0 }
      }

      error.check(
        found.size < max_groups_on_route,
        "the route has too many groups",
        code: "too_many_groups",
      )
      found.push(Recipient {
        ..new_recipient(id, group.profile, arrival),
        covered: covered_notes(state, id, current),
        last_served: state.last_served(id),
        requests: open_requests(state, id),
      })
    }
  }

  found.sorted_by(group => group.id)
}

// The group as the packer would see it if it had no receipts, visits or requests.
fn new_recipient(id: Str, profile: Profile, arrival: Date) -> Recipient {
  Recipient { id, village: profile.village, languages: profile.languages, arrival }
}

fn open_requests(state: State, group: Str) -> List<OpenRequest> {
  claim describes_requests(state, group, result)

  state.requests.all_with_key(it => it.open_for, group).to_list().map(((id, asked)) => OpenRequest {
    id,
    topic: topics.key(asked.topic),
    is_waiting: state.status_of(id, asked) is :waiting,
  })
}

// The current notes that this group has received, or that an open trip is bringing it. It looks
// those up, since the group's whole history can be too large for a request to read.
fn covered_notes(state: State, group: Str, current: Set<Text>) -> Set<Text> {
  claim every note: Text {
    result.has(note) == (current.has(note) and is_covered(state, group, note))
  }

  // This reads each trip's visit just once, where `has_or_awaits` would read it for every note.
  var covered = coming_notes(state, group, current)
  for note in current {
    if not covered.has(note) and has_or_awaits(state, group, note, trips: []) { covered.add(note) }
  }

  covered
}

// The current notes that an open trip is bringing this group.
fn coming_notes(state: State, group: Str, current: Set<Text>) -> Set<Text> {
  claim every note: Text {
    result.has(note)
      == (current.has(note) and any trip: Text { promises.is_bringing(state, trip, group, note) })
  }

  var coming = Set<Text>()
  open_trips = state.open_trips()
  for at, trip in open_trips {
    invariant every note: Text {
      coming.has(note)
        == (current.has(note)
          and any earlier in open_trips[..at] { is_assigned(state, earlier, group, note) })
    }

    if state.visits.read((trip, group), visit => visit.notes.intersection(current)) is some(notes) {
      coming.add_all(notes)
    }
  }

  coming
}

// Whether the group has received the note, or one of these trips has it for the group. Together
// with `Recipient.can_use`, this decides what's eligible, both in a plan and in `lacks_note`.
fn has_or_awaits(state: State, group: Str, note: Str, trips: [Text]) -> Bool {
  state.has_receipt_for(group, note) or trips.any(trip => state.is_assigned(trip, group, note))
}

// Whether the group is active, and yet a visit today could bring it no note on the topic. A list
// asks this of many requests, so it stops at the first note that would do.
pub fn lacks_note(state: State, group: Text, topic: Text, today: Date, notes: [Candidate]) -> Bool {
  claim if are_candidates(state, today, notes) {
    result == promises.lacks_note(state, group, topic, today)
  }

  profile = state.groups.get(group)?.profile else panic("a group is never removed")
  if not profile.is_active { return false }

  (recipient, key) = (new_recipient(group, profile, today), topics.key(topic))
  trips = state.open_trips().filter(trip => state.visits.has((trip, group)))
  for at, note in notes {
    invariant if are_candidates(state, today, notes) {
      every earlier in notes[..at] {
        earlier.topic != key or not promises.is_eligible_on(state, today, group, earlier.id)
      }
    }

    if recipient.can_use_on(key, note) and not has_or_awaits(state, group, note.id, trips) {
      prove if are_candidates(state, today, notes) {
        promises.is_eligible_on(state, today, group, note.id)
      }

      return false
    }
  }

  true
}

// Plans a trip: gathers the facts from the store, packs a load, and saves who is to get what.
import error
import time { Date }
import server/saved_state { Tx }
import ./calendar
import ./packing { Candidate, Recipient }
import ./state { Route, State, Stop, Trip, Visit }

// Each of these is compared with every current note while other writers wait.
const max_groups_on_route = 100

// Returns the new trip's id.
pub fn plan_trip(edit state: State, edit tx: Tx, route: Route, free_bytes: Size) -> Text {
  claim if succeeds {
    state.trips.row(result) is some(trip)
      and trip.load.notes.values().sum() <= free_bytes
      and every note, bytes in trip.load.notes { state.notes.row(note)?.bytes == bytes }
  }

  today = calendar.date_at(tx.now)
  check_route(state, route, today)
  if state.trips.count_by(it => it.open_for, tx.user_id) > 0 {
    fail error.conflict("close your open trip first", code: "trip_open")
  }

  (notes, groups) = (candidates(state, today), recipients(state, route))
  load = packing.pack(notes, groups, free_bytes, today)
  id = tx.new_id()
  for group in groups {
    visit = Visit {
      village: group.village,
      date: group.arrival,
      notes: load.notes_for(group, notes),
    }

    add_visit(edit state, (id, group.id), route, visit)
  }

  state.trips.insert(id, Trip { officer: tx.user_id, route, load, planned_at: tx.now })
  id
}

// Every visit is saved here, so none has a note that its group can't understand or gets too late.
fn add_visit(edit state: State, key: (Text, Text), route: [Stop], take visit: Visit) {
  proved require is_sound(state, key.1, route, visit)

  state.visits.insert(key, visit)
}

fn check_route(state: State, route: [Stop], today: Date) {
  for at, stop in route {
    _ = error.check_field(
      "route[{at}].village",
      state.villages.get(stop.village),
      "isn't a village's id",
    )
    error.check(today <= stop.date, "a stop's date has already passed")
  }
}

// The notes that haven't expired or been withdrawn.
fn candidates(state: State, today: Date) -> List<Candidate> {
  claim every found in result {
    state.notes.row(found.id) is some(note)
      and found.bytes == note.bytes
      and found.language == note.label.language
      and found.useful_until == note.label.useful_until
  }

  state.notes.all_by(it => it.offered_until).from(today).to_list().map(((id, note)) => Candidate {
    id,
    bytes: note.bytes,
    language: note.label.language,
    useful_until: note.label.useful_until,
    recorded_by: note.label.recorded_by,
  })
}

// The day that the route first reaches the village, if it does.
fn arrival_at(route: [Stop], village: Str) -> Date? {
  claim if result is some(date) {
    any stop in route { stop.village == village and stop.date == date }
  }

  route.filter(stop => stop.village == village).min_by(stop => stop.date)?.date
}

// The active groups on the route, in the order that they were listed, which settles a tie for the
// first turn.
fn recipients(state: State, route: [Stop]) -> List<Recipient> {
  claim if succeeds {
    every recipient in result { describes_group(state, route, recipient) }
  }

  var found = List<Recipient>()
  for village in Set.of(route.map(stop => stop.village)) {
    arrival = arrival_at(route, village) else panic("the village came from the route")
    for (id, group) in state.groups.all_with_key(it => it.active_in, village).to_list() {
      error.check(
        found.size < max_groups_on_route,
        "the route has too many groups",
        code: "too_many_groups",
      )
      found.push(Recipient {
        id,
        village,
        languages: group.profile.languages,
        arrival,
        covered: covered_notes(state, id),
        last_served: state.last_served(id),
      })
    }
  }

  found.sorted_by(group => group.id)
}

// The notes that this group has received, or that an open trip is bringing it.
fn covered_notes(state: State, group: Str) -> Set<Text> {
  var covered = Set<Text>()
  for (_, note, _) in state.receipts.all().under(group).keys() { covered.add(note) }
  for trip in state.trips.all_by(it => it.open_for).keys() {
    if state.visits.get((trip, group)) is some(visit) { covered.add_all(visit.notes) }
  }

  covered
}

spec fn describes_group(state: State, route: [Stop], recipient: Recipient) -> Bool {
  state.groups.row(recipient.id) is some(group)
    and recipient.languages == group.profile.languages
    and recipient.village == group.profile.village
    and any stop in route {
      stop.village == recipient.village and stop.date == recipient.arrival
    }
}

spec fn is_sound(state: State, group_id: Str, route: [Stop], visit: Visit) -> Bool {
  state.groups.row(group_id) is some(group)
    and (any stop in route {
      stop.village == group.profile.village and stop.date == visit.date
    })
    and every id in visit.notes {
      state.notes.row(id) is some(note)
        and group.profile.languages.has(note.label.language)
        and visit.date <= note.label.useful_until
    }
}

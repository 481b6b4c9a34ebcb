// The route that moves one of a trip's stops to another day.
import error
import json { Json }
import time { Date }
import server/http { Request, Response }
import server/saved_state { Tx }
import server/verbs { Verbs }
import ./access { Officer }
import ./calendar
import ./planning
import ./promises
import ./state { database, State, Stop, Visit }
import ./trips

pub fn add_routes(edit router: http.Router<Text>) {
  router.with(http.Options { cpu: 5s }, group => {
    group.write("PATCH /trips/:id/stops/:position", move)
  })
}

data Move is Json { date: Date }

fn move(caller: Officer, request: Request, id: Str, position: Int, wanted: Move) -> Response {
  database.write(request, caller, (state, tx) => {
    move_stop(edit state, tx, id, position, wanted.date)
    http.json_of(200, trips.find_view(state, id))
  })
}

fn move_stop(edit state: State, tx: Tx, id: Text, position: Int, date: Date) {
  claim if promises.is_valid(old state) {
    succeeds
      == ((old state).trips.row(id) is some(was)
        and access.acts_for(tx, was.officer)
        and promises.may_move(old state, id, position, date))
  }

  claim if succeeds {
    (old state).trips.row(id) is some(was)
      and state.trips.row(id) is some(now)
      and now.route.size == was.route.size
      and every at, stop in was.route {
        now.route[at] == if at == position { Stop { ..stop, date } } else { stop }
      }
  }

  claim if promises.visits_follow_stops(old state) { promises.visits_follow_stops(state) }
  claim if promises.is_valid(old state) and promises.nothing_is_late(old state) {
    promises.nothing_is_late(state)
  }

  // No group joins or leaves a trip. The store's rules say that only dates change in these rows.
  claim every key: (Text, Text) {
    (state.visits.row(key) is none) == ((old state).visits.row(key) is none)
  }

  claim state.trips.differs_only_at(old state.trips, id)
  claim identical(state, State { ..old state, trips: state.trips, visits: state.visits })
  claim if fails { identical(state, old state) }

  var trip = error.found(state.trips.get(id))
  access.check_acts_for(tx, trip.officer)
  village = error.found(trip.route.get(position)?.village)
  if trip.closed_at is not none {
    fail error.conflict("the trip has closed", code: "trip_closed")
  }

  error.check(calendar.date_at(trip.planned_at) <= date, "the date is before the trip was planned")

  spec planned = trip.route
  trip.route[position].date = date
  arrival = planning.arrival_at(trip.route, village) else panic("the village came from the route")
  prove arrival == date or any at, stop in planned {
    at != position and stop.village == village and stop.date == arrival
  }

  visits = visits_in(state, id, village)
  expired = trip.load.notes.keys().filter(note => expires_before(state, note, arrival))
  if visits.any(key => has_pending(state, key, expired)) {
    fail error.conflict(
      "a pending note would reach that village after its last useful day",
      code: "note_too_late",
    )
  }

  prove every group: Text, note: Text {
    if promises.is_valid(state)
        and state.visits.row((id, group))?.village == village
        and promises.is_undelivered(state, id, group, note) {
      promises.is_in_time(state, note, arrival)
    }
  }

  redate(edit state, visits, arrival)
  state.trips.put(id, trip)
}

fn redate(edit state: State, visits: [(Text, Text)], date: Date) {
  claim are_redated(old state, state, visits, date)

  for key in visits { _ = state.visits.update(key, visit => visit.date = date) }
}

spec fn are_redated(before: State, after: State, visits: [(Text, Text)], date: Date) -> Bool {
  every key: (Text, Text) {
    if visits.has(key) and before.visits.row(key) is some(visit) {
      identical(after.visits.row(key), some(Visit { ..visit, date }))
    } else {
      identical(after.visits.row(key), before.visits.row(key))
    }
  }
}

// The keys of the visits that were planned for the village, wherever their groups are now.
fn visits_in(state: State, trip: Str, village: Str) -> List<(Text, Text)> {
  claim every key: (Text, Text) {
    result.has(key) == (key.0 == trip and state.visits.row(key)?.village == village)
  }

  keys = state.visits.all().under(trip).keys()
  keys.filter(key => state.visits.read(key, visit => visit.village == village) == true)
}

fn expires_before(state: State, note: Str, date: Date) -> Bool {
  state.notes.read(note, row => row.label.useful_until < date) else panic("a note is never removed")
}

// Whether the visit has yet to deliver one of these notes.
fn has_pending(state: State, key: (Text, Text), notes: [Text]) -> Bool {
  claim result == any note in notes { promises.is_undelivered(state, key.0, key.1, note) }

  (trip, group) = key
  state.visits.read(key, visit => notes.any(note => {
    visit.notes.has(note) and not state.receipts.has((group, note, trip))
  })) == true
}

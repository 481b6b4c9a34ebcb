// The route that moves one of a trip's stops to another day.
import error
import json { Json }
import time { Date }
import server/http { Request, Response }
import server/saved_state { Tx }
import server/verbs { Verbs }
import ./access { Officer }
import ./calendar
import ./planning
import ./state { database, State }
import ./trips

pub fn add_routes(edit router: http.Router<Text>) {
  router.with(http.Options { cpu: 5s }, group => {
    group.write("PATCH /trips/:id/stops/:position", move)
  })
}

data Move is Json { date: Date }

fn move(caller: Officer, request: Request, id: Str, position: Int, wanted: Move) -> Response {
  database.write(request, caller, (state, tx) => {
    move_stop(edit state, tx, id, position, wanted.date)
    http.json_of(200, trips.find_view(state, id))
  })
}

fn move_stop(edit state: State, tx: Tx, id: Text, position: Int, date: Date) {
  var trip = error.found(state.trips.get(id))
  access.check_acts_for(tx, trip.officer)
  village = error.found(trip.route.get(position)?.village)
  if trip.closed_at is not none {
    fail error.conflict("the trip has closed", code: "trip_closed")
  }

  error.check(calendar.date_at(trip.planned_at) <= date, "the date is before the trip was planned")

  trip.route[position].date = date
  arrival = planning.arrival_at(trip.route, village) else panic("the village came from the route")
  visits = visits_in(state, id, village)
  expired = trip.load.notes.keys().filter(note => expires_before(state, note, arrival))
  if visits.any(key => has_pending(state, key, expired)) {
    fail error.conflict(
      "a pending note would reach that village after its last useful day",
      code: "note_too_late",
    )
  }

  for key in visits { _ = state.visits.update(key, visit => visit.date = arrival) }
  state.trips.put(id, trip)
}

// The keys of the visits that were planned for the village, wherever their groups are now.
fn visits_in(state: State, trip: Str, village: Str) -> List<(Text, Text)> {
  keys = state.visits.all().under(trip).keys()
  keys.filter(key => state.visits.read(key, visit => visit.village == village) == true)
}

fn expires_before(state: State, note: Str, date: Date) -> Bool {
  state.notes.read(note, row => row.label.useful_until < date) == true
}

// Whether the visit has yet to deliver one of these notes.
fn has_pending(state: State, key: (Text, Text), notes: [Text]) -> Bool {
  (trip, group) = key
  state.visits.read(key, visit => notes.any(note => {
    visit.notes.has(note) and not state.receipts.has((group, note, trip))
  })) == true
}

// The route that moves one of a trip's stops to another day.
import error
import json { Json }
import time { Date }
import server/http { Request, Response }
import server/saved_state { Tx }
import server/verbs { Verbs }
import ./access { Officer }
import ./calendar
import ./planning
import ./promises
import ./refusals
import ./state { database, State, Stop, Visit }
import ./trips

pub fn add_routes(edit router: http.Router<Text>) {
  router.with(http.Options { cpu: 5s }, group => {
    group.write("PATCH /trips/:id/stops/:position", move)
  })
}

data Move is Json { date: Date }

// The pending note that expires first, and its last useful day.
data TooLate is Json { note: Text, latest_date: Date }

fn move(caller: Officer, request: Request, id: Str, position: Int, wanted: Move) -> Response {
  database.write(request, caller, (state, tx) => {
    move_stop(edit state, tx, id, position, wanted.date) catch TooLate(late) {
      failure = error.conflict(
        "a pending note would reach that village after its last useful day",
        code: "note_too_late",
      )
      return refusals.with_details(failure, late)
    }

    http.json_of(200, trips.find_view(state, id))
  })
}

fn move_stop(edit state: State, tx: Tx, id: Text, position: Int, date: Date) {
  claim if promises.assigned_are_loaded(old state) {
    succeeds
      == ((old state).trips.row(id) is some(was)
        and access.acts_for(tx, was.officer)
        and promises.may_move(old state, id, position, date))
  }

  claim if succeeds {
    (old state).trips.row(id) is some(was)
      and state.trips.row(id) is some(now)
      and now.route.size == was.route.size
      and every at, stop in was.route {
        now.route[at] == if at == position { Stop { ..stop, date } } else { stop }
      }
  }

  claim if promises.assigned_are_loaded(old state) and fails TooLate(late) {
    (old state).trips.row(id) is some(was)
      and was.route.get(position) is some(stop)
      and promises.expires_first(old state, id, stop.village, late.note, late.latest_date)
  }

  claim if promises.visits_follow_stops(old state) { promises.visits_follow_stops(state) }
  claim if promises.assigned_are_loaded(old state) and promises.nothing_is_late(old state) {
    promises.nothing_is_late(state)
  }

  // No group joins or leaves a trip. The store's rules say that only dates change in these rows.
  claim every trip: Text, group: Text {
    (state.visits.row((trip, group)) is none) == ((old state).visits.row((trip, group)) is none)
  }

  claim state.trips.differs_only_at(old state.trips, id)
  claim identical(state, State { ..old state, trips: state.trips, visits: state.visits })
  claim if fails { identical(state, old state) }

  var trip = error.found(state.trips.get(id))
  access.check_acts_for(tx, trip.officer)
  village = error.found(trip.route.get(position)?.village)
  if trip.closed_at is not none {
    fail error.conflict("the trip has closed", code: "trip_closed")
  }

  error.check(calendar.date_at(trip.planned_at) <= date, "the date is before the trip was planned")

  spec planned = trip.route
  trip.route[position].date = date
  arrival = planning.arrival_at(trip.route, village) else panic("the village came from the route")
  prove arrival == date or any at, stop in planned {
    at != position and stop.village == village and stop.date == arrival
  }

  groups = groups_visited(state, id, village)
  if first_late(state, id, groups, trip.load.notes.keys(), arrival) is some((latest_date, note)) {
    prove if promises.assigned_are_loaded(state) {
      promises.expires_first(state, id, village, note, latest_date)
    }

    fail TooLate { note, latest_date }
  }

  prove every group: Text, note: Text {
    if promises.assigned_are_loaded(state)
        and state.visits.row((id, group))?.village == village
        and promises.is_undelivered(state, id, group, note) {
      promises.is_in_time(state, note, arrival)
    }
  }

  redate(edit state, id, groups, arrival)
  state.trips.put(id, trip)
}

fn redate(edit state: State, trip: Text, groups: [Text], date: Date) {
  claim are_redated(old state, state, trip, groups, date)

  for group in groups {
    _ = state.visits.update((trip, group), visit => visit.date = date)
  }
}

spec fn are_redated(before: State, after: State, id: Text, groups: [Text], date: Date) -> Bool {
  every trip: Text, group: Text {
    if trip == id and groups.has(group) and before.visits.row((trip, group)) is some(visit) {
      identical(after.visits.row((trip, group)), some(Visit { ..visit, date }))
    } else {
      identical(after.visits.row((trip, group)), before.visits.row((trip, group)))
    }
  }
}

// The groups that the trip was planned to visit in the village, wherever they are now.
fn groups_visited(state: State, trip: Text, village: Str) -> List<Text> {
  claim every group: Text {
    result.has(group) == (state.visits.row((trip, group))?.village == village)
  }

  groups: List<Text> = state.visits.all().under(trip).keys().map(((_, group)) => group)
  groups.filter(
    group => state.visits.read((trip, group), visit => visit.village == village) == true
  )
}

// A note's last useful day and its id, so that of two with the same day, the older sorts first.
type Expiry = (Date, Text)

// Of the notes that the trip still owes one of these groups, the first to expire before that date.
fn first_late(state: State, trip: Text, groups: [Text], notes: [Text], date: Date) -> Expiry? {
  claim if result is some((day, note)) {
    day < date
      and state.notes.row(note)?.label.useful_until == day
      and any group in groups { promises.is_undelivered(state, trip, group, note) }
  }

  claim every group in groups {
    every note in notes {
      if promises.is_undelivered(state, trip, group, note) {
        state.notes.row(note)?.label.useful_until is some(day)
          and (date <= day or (result is some(first) and first <= (day, note)))
      }
    }
  }

  expiries: List<Expiry> = notes.map(note => (last_useful_day(state, note), note))
  expired = expiries.filter(expiry => expiry.0 < date).sorted()
  expired[try groups.filter_map(group => find_pending(state, trip, group, expired)).min()]
}

fn last_useful_day(state: State, note: Str) -> Date {
  state.notes.read(note, row => row.label.useful_until) else panic("a note is never removed")
}

// The position of the first of these notes that the visit has yet to deliver.
fn find_pending(state: State, trip: Text, group: Text, notes: [Expiry]) -> Int? {
  claim if result is some(at) {
    0 <= at < notes.size and promises.is_undelivered(state, trip, group, notes[at].1)
  }

  claim every at, expiry in notes {
    if promises.is_undelivered(state, trip, group, expiry.1) {
      result is some(first) and first <= at
    }
  }

  try state.visits.read((trip, group), visit => notes.find_where(((_, note)) => {
    visit.notes.has(note) and not state.has_delivered(trip, group, note)
  }))
}

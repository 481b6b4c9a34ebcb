// The routes for trips.
import error
import json { Json }
import time { Date }
import server/http { Request, Response }
import server/saved_state { Tx }
import server/verbs { Verbs }
import ./access { Officer }
import ./notes { NoteView }
import ./paging { Page, PageSize }
import ./planning
import ./promises
import ./state { database, Route, State, Stop, Trip, Visit, VisitKey }

pub fn add_routes(edit router: http.Router<Text>) {
  router.with(http.Options { cpu: 5s }, group => {
    group.write("POST /trips", plan)
    group.read("GET /trips/:id/manifest", show_manifest)
  })

  router.read("GET /trips", list)
  router.read("GET /trips/:id", show)
  router.write("POST /trips/:id/close", close)
}

pub data TripView {
  id: Text,
  officer: Text,
  route: List<Stop>,
  free_bytes: Int,
  used_bytes: Int,
  note_count: Int,
  planned_at: Moment,
  closed_at: Moment?,
}

pub TripView is Json { writes_null = true }

fn view(id: Str, trip: Trip) -> TripView {
  TripView {
    id,
    officer: trip.officer,
    route: trip.route,
    free_bytes: trip.load.space,
    used_bytes: trip.load.used,
    note_count: trip.load.notes.size,
    planned_at: trip.planned_at,
    closed_at: trip.closed_at,
  }
}

pub fn find_view(state: State, id: Str) -> TripView { view(id, error.found(state.trips.get(id))) }

data NewTrip is Json { route: Route, free_bytes: Size }

fn plan(caller: Officer, request: Request, new: NewTrip) -> Response {
  database.write(request, caller, (state, tx) => {
    id = planning.plan_trip(edit state, edit tx, new.route, new.free_bytes)
    http.json_of(201, find_view(state, id))
  })
}

fn show(_: Officer, request: Request, id: Str) -> TripView {
  database.read(request, state => find_view(state, id))
}

data Search is http.Query {
  only_open: Bool = false,
  from: Text = "",
  limit: PageSize = paging.default_size,
}

fn list(_: Officer, request: Request, search: Search) -> Page<TripView> {
  database.read(request, state => {
    paging.reply(
      if search.only_open {
        state.trips
          .all_by(it => it.open_for)
          .page(search.from, search.limit, (id, trip) => view(id, trip))
      } else {
        state.trips.all().reversed().page(search.from, search.limit, (id, trip) => view(id, trip))
      }
    )
  })
}

fn close(caller: Officer, request: Request, id: Str) -> Response {
  database.write(request, caller, (state, tx) => {
    close_trip(edit state, tx, id)
    http.json_of(200, find_view(state, id))
  })
}

fn close_trip(edit state: State, tx: Tx, id: Text) {
  claim succeeds == ((old state).trips.row(id) is some(trip) and access.acts_for(tx, trip.officer))
  claim if succeeds { not promises.is_open(state, id) }

  // Whatever the trip was bringing without a receipt is eligible again, on any route that it suits.
  claim if succeeds and promises.none_comes_twice(old state) {
    every route: Route, group: Text, note: Text {
      if promises.is_bringing(old state, id, group, note)
          and not promises.has_received(old state, group, note)
          and promises.suits(old state, route, group, note) {
        promises.is_eligible(state, route, group, note)
      }
    }
  }

  // A request waits again once no other trip is carrying its answer.
  claim if succeeds {
    every group: Text, asked: Text {
      if promises.is_open_request(old state, group, asked) {
        promises.is_waiting(state, group, asked) or any other: Text {
          other != id
            and promises.is_open(state, other)
            and promises.carries_answer(state, other, group, asked)
        }
      }
    }
  }

  var trip = error.found(state.trips.get(id))
  access.check_acts_for(tx, trip.officer)
  if trip.closed_at is none {
    trip.closed_at = tx.now
    state.trips.put(id, trip)
  }
}

// All that an officer needs while offline: the notes to copy to the phone, and who gets which.
data Manifest is Json { load: List<NoteView>, visits: List<VisitView> }

// A note with no receipt is `pending` while the trip is open, and `missed` once it has closed.
data VisitView {
  group: Text,
  group_name: Text,
  village_name: Text,
  date: Date,
  pending: List<Text> = [],
  delivered: List<Text> = [],
  missed: List<Text> = [],
  requests: List<AnswerView> = [],
}

// A request that was waiting when the trip was planned, and the visit's notes on its topic.
data AnswerView { id: Text, topic: Text, notes: List<Text> }

fn visit_view(state: State, key: VisitKey, visit: Visit, is_open: Bool) -> VisitView {
  (trip, group) = key
  group_name = state.groups.get(group)?.profile.name else panic("a group is never removed")
  village_name = state.villages.get(visit.village)?.name else panic("a village is never removed")
  var shown = VisitView { group, group_name, village_name, date: visit.date }
  for note in visit.notes {
    if state.has_delivered(trip, group, note) {
      shown.delivered.push(note)
    } else if is_open {
      shown.pending.push(note)
    } else {
      shown.missed.push(note)
    }
  }

  for answer in visit.answers {
    if not answer.was_waiting { continue }
    topic = state.requests.get(answer.request)?.topic else panic("a request is never removed")
    shown.requests.push(AnswerView { id: answer.request, topic, notes: answer.notes.keys() })
  }

  shown
}

fn show_manifest(_: Officer, request: Request, id: Str) -> Manifest {
  database.read(request, state => {
    trip = error.found(state.trips.get(id))
    load = trip.load.notes.keys().map(note => {
      notes.view(note, state.notes.get(note) else panic("a note is never removed"))
    })

    var visits = List<VisitView>()
    for row in state.visits.all().under(id) {
      visits.push(visit_view(state, row.key(), row.value(), is_open: trip.closed_at is none))
    }

    visits.sort_by(visit => visit.date)
    Manifest { load, visits }
  })
}

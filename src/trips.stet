// The routes for trips.
import error
import json { Json }
import time { Date }
import server/http { Request, Response }
import server/verbs { Verbs }
import ./access { Officer }
import ./notes { NoteView }
import ./planning
import ./state { database, Route, State, Stop, Trip, Visit }

pub fn add_routes(edit router: http.Router<Text>) {
  router.with(http.Options { cpu: 5s }, group => {
    group.write("POST /trips", plan)
    group.read("GET /trips/:id/manifest", show_manifest)
  })

  router.read("GET /trips/:id", show)
}

data TripView {
  id: Text,
  officer: Text,
  route: List<Stop>,
  free_bytes: Int,
  used_bytes: Int,
  note_count: Int,
  planned_at: Moment,
  closed_at: Moment?,
}

TripView is Json { writes_null = true }

fn view(id: Str, trip: Trip) -> TripView {
  TripView {
    id,
    officer: trip.officer,
    route: trip.route,
    free_bytes: trip.load.space,
    used_bytes: trip.load.used,
    note_count: trip.load.notes.size,
    planned_at: trip.planned_at,
    closed_at: trip.closed_at,
  }
}

fn find_view(state: State, id: Str) -> TripView { view(id, error.found(state.trips.get(id))) }

data NewTrip is Json { route: Route, free_bytes: Size }

fn plan(caller: Officer, request: Request, new: NewTrip) -> Response {
  database.write(request, caller, (state, tx) => {
    id = planning.plan_trip(edit state, edit tx, new.route, new.free_bytes)
    http.json_of(201, find_view(state, id))
  })
}

fn show(_: Officer, request: Request, id: Str) -> TripView {
  database.read(request, state => find_view(state, id))
}

// All that an officer needs while offline: the notes to copy to the phone, and who gets which.
data Manifest is Json { load: List<NoteView>, visits: List<VisitView> }

data VisitView {
  group: Text,
  group_name: Text,
  village_name: Text,
  date: Date,
  pending: List<Text>,
}

fn visit_view(state: State, group: Str, visit: Visit) -> VisitView {
  group_name = state.groups.get(group)?.profile.name else panic("a group is never removed")
  village_name = state.villages.get(visit.village)?.name else panic("a village is never removed")
  VisitView { group, group_name, village_name, date: visit.date, pending: visit.notes.keys() }
}

fn show_manifest(_: Officer, request: Request, id: Str) -> Manifest {
  database.read(request, state => {
    trip = error.found(state.trips.get(id))
    load = trip.load.notes.keys().map(note => {
      notes.view(note, state.notes.get(note) else panic("a note is never removed"))
    })

    var visits = List<VisitView>()
    for row in state.visits.all().under(id) {
      visits.push(visit_view(state, row.key().1, row.value()))
    }

    visits.sort_by(visit => visit.date)
    Manifest { load, visits }
  })
}

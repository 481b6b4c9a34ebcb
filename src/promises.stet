// What the service promises about its plans, in terms of the saved rows. Only proofs use this. It
// calls none of the planner's code and reads no index, so that a slip there can't also be here.
import ./state { State }

pub spec fn is_assigned(state: State, trip: Text, group: Text, note: Text) -> Bool {
  state.visits.row((trip, group)) is some(visit) and visit.notes.has(note)
}

pub spec fn is_open(state: State, trip: Text) -> Bool {
  state.trips.row(trip) is some(row) and row.closed_at is none
}

pub spec fn has_received(state: State, group: Text, note: Text) -> Bool {
  any trip: Text { state.receipts.row((group, note, trip)) is not none }
}

pub spec fn is_on_its_way(state: State, group: Text, note: Text) -> Bool {
  any trip: Text {
    is_open(state, trip) and is_assigned(state, trip, group, note)
  }
}

pub spec fn is_covered(state: State, group: Text, note: Text) -> Bool {
  has_received(state, group, note) or is_on_its_way(state, group, note)
}

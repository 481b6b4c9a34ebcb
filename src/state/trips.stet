// The officers' trips, each with its route and its load.
part of state

pub data Stop is Json { village: Text, date: Date }
pub type Route = List<Stop> where 1 <= it.size <= 200

pub data Trip {
  officer: Text,
  route: Route,
  load: Load,
  planned_at: Moment,
  closed_at: Moment? = none,
}

// Whether the two differ at most in the dates of their stops.
fn Trip.is_redated(self, other: Trip) -> Bool {
  self == Trip { ..other, route: @route }
    and @route.map(stop => stop.village) == other.route.map(stop => stop.village)
}

pub data TripIndexes { open_for: store.Index<Text> }

// An officer has one open trip, since two loads that each fit a phone may not fit it together.
pub TripIndexes is store.Indexes<Text, Trip> {
  fn add_keys(edit self, _id: Text, trip: Trip) {
    if trip.closed_at is none { @open_for.add_unique(trip.officer) }
  }
}

// This uses `read`, since `get` would copy a large row for each receipt of a batch.
pub fn State.officer_of(self, trip: Str) -> Text? {
  claim result == @trips.row(trip)?.officer

  @trips.read(trip, row => row.officer)
}

pub fn State.open_trips(self) -> List<Text> { @trips.all_by(it => it.open_for).keys() }

fn trip_rules(before: State, after: State, edit tx: Tx) {
  only_own_trips = after.trips.all_changes(before.trips, (_, was, now) => {
    (was else now) is some(trip) and access.acts_for(tx, trip.officer)
  })

  kept_only_own_trips =
    tx.keeps_rule("only its officer or a coordinator changes a trip", only_own_trips)
  proved require kept_only_own_trips

  plans_are_fixed = after.trips.all_changes(before.trips, (_, was, now) => {
    trip = was else return true
    edited = now else return false
    trip.closed_at is none
      and (edited == Trip { ..trip, closed_at: tx.now } or edited.is_redated(trip))
  })

  kept_plans_are_fixed = tx.keeps_rule(
    "a trip changes only while it's open, by closing or in its stops' dates",
    plans_are_fixed,
  )
  proved require kept_plans_are_fixed

  if not tx.skips_proof {
    proved require promises.assigns_only_eligible(before, after)
    proved require promises.assigns_all_that_fit(before, after)
    proved require promises.loads_only_assigned(before, after)
    proved require promises.gives_first_turns(before, after)
  }
}

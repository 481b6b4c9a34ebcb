// The stored data, and the rules that every change to it has to pass.
import json { Json }
import time { Date }
import unicode
import server/attachments
import server/saved_state { Tx }
import server/store
import ./access
import ./packing { Language, Load, NoteSize }
import ./promises
import ./topics

part state/villages, state/groups, state/notes

pub type Name = Text
  where it.size <= 200 and not unicode.trim(it).is_empty(),
    "must have 1 to 200 bytes, and not be blank"

pub data Stop is Json { village: Text, date: Date }
pub type Route = List<Stop> where 1 <= it.size <= 200

pub data Trip {
  officer: Text,
  route: Route,
  load: Load,
  planned_at: Moment,
  closed_at: Moment? = none,
}

// Whether the two differ at most in the dates of their stops.
fn Trip.is_redated(self, other: Trip) -> Bool {
  self == Trip { ..other, route: @route }
    and @route.map(stop => stop.village) == other.route.map(stop => stop.village)
}

pub data TripIndexes { open_for: store.Index<Text> }

// An officer has one open trip, since two loads that each fit a phone may not fit it together.
pub TripIndexes is store.Indexes<Text, Trip> {
  fn add_keys(edit self, _id: Text, trip: Trip) {
    if trip.closed_at is none { @open_for.add_unique(trip.officer) }
  }
}

// A visit's notes on the topic of one request, possibly none.
pub data Answer { request: Text, was_waiting: Bool, notes: Set<Text> }

// The notes that one trip is to hand to one group. It has an answer for each request that the group
// had open when the trip was planned, oldest first, and so it counts toward no later one.
pub data Visit { village: Text, date: Date, notes: Set<Text>, answers: List<Answer> = [] }

pub type ReceiptKey = (Text, Text, Text)  // group, note and trip
pub data Receipt { delivered_on: Date, recorded_at: Moment }
pub data ReceiptIndexes { group_and_date: store.Index<(Text, Date)>, note: store.Index<Text> }

pub ReceiptIndexes is store.Indexes<ReceiptKey, Receipt> {
  fn add_keys(edit self, key: ReceiptKey, receipt: Receipt) {
    (group, note, _) = key
    @group_and_date.add((group, receipt.delivered_on))
    @note.add(note)
  }
}

pub type Outcome = answered | cancelled

// A group's request for advice on a topic. It's open until it has an outcome.
pub data AdviceRequest {
  group: Text,
  topic: Name,
  entered_by: Text,
  entered_at: Moment,
  outcome: Outcome? = none,
}

// These have just the open requests, so that planning never meets the others.
pub data RequestIndexes { open_for: store.Index<Text>, open_topic: store.Index<(Text, Text)> }

pub RequestIndexes is store.Indexes<Text, AdviceRequest> {
  fn add_keys(edit self, _id: Text, asked: AdviceRequest) {
    if asked.outcome is not none { return }
    @open_for.add(asked.group)

    // This can't be unique, since requests that were saved under a narrower rule may now match.
    @open_topic.add((asked.group, topics.key(asked.topic)))
  }
}

pub type State {
  pub villages: store.Table<Text, Village, store.InMemory, VillageIndexes> = store.Table(),
  pub groups: store.Table<Text, Group, store.InMemory, GroupIndexes> = store.Table(),
  pub notes: store.Table<Text, Note, store.InMemory, NoteIndexes> = store.Table(),
  pub trips: store.Table<Text, Trip, store.InMemory, TripIndexes> = store.Table(),
  pub visits: store.Table<(Text, Text), Visit> = store.Table(),  // by trip and group
  pub receipts: store.Table<ReceiptKey, Receipt, store.InMemory, ReceiptIndexes> = store.Table(),
  pub requests: store.Table<Text, AdviceRequest, store.InMemory, RequestIndexes> = store.Table(),

  // When each keyed change of password was made, by officer and the hash of its Idempotency-Key.
  pub password_changes: store.Table<(Text, Text), Moment> = store.Table(),
}

pub State is store.Tables

// These two use `read`, since `get` would copy a large row for each receipt of a batch.
pub fn State.officer_of(self, trip: Str) -> Text? {
  claim result == @trips.row(trip)?.officer

  @trips.read(trip, row => row.officer)
}

// The day on which the trip was to hand this note to this group, or none if it wasn't to.
pub fn State.due_date(self, trip: Str, group: Str, note: Str) -> Date? {
  claim (result is not none) == promises.is_assigned(self, trip, group, note)

  (is_assigned, date) =
    try @visits.read((trip, group), visit => (visit.notes.has(note), visit.date))
  if is_assigned { date } else { none }
}

// The group's requests for which the trip has this note.
pub fn State.requests_served(self, trip: Str, group: Str, note: Str) -> List<Text> {
  claim every request: Text {
    result.has(request) == promises.is_answer(self, trip, group, note, request)
  }

  @visits.read((trip, group), visit => {
    visit.answers.filter_map(answer => if answer.notes.has(note) {
      copy answer.request
    } else {
      none
    })
  }) else []
}

pub fn State.has_receipt_for(self, group: Str, note: Str) -> Bool {
  claim result == promises.has_received(self, group, note)

  @receipts.count_under((group, note)) > 0
}

pub fn State.last_served(self, group: Str) -> Date? {
  claim every day: Int {
    promises.was_served_since(self, group, day)
      == (result is some(date) and date.day_number() >= day)
  }

  latest = @receipts.all_by(it => it.group_and_date).under(group).reversed().limit(1).values()
  prove every key: ReceiptKey {
    if key.0 == group and @receipts.row(key) is not none { latest.size == 1 }
  }

  prove every key: ReceiptKey {
    if key.0 == group and @receipts.row(key) is some(receipt) and latest.size == 1 {
      receipt.delivered_on.day_number() <= latest[0].delivered_on.day_number()
    }
  }

  latest.first()?.delivered_on
}

pub type Status = waiting | on_the_way | answered | cancelled

pub fn State.status_of(self, id: Str, asked: AdviceRequest) -> Status {
  claim (result is :answered) == (asked.outcome == :answered)
  claim (result is :cancelled) == (asked.outcome == :cancelled)
  claim if @requests.row(id) == asked {
    (result is :waiting) == promises.is_waiting(self, asked.group, id)
  }

  match asked.outcome {
    some(:cancelled) => :cancelled
    some(:answered) => :answered
    none => if @open_trips().any(trip => @carries_answer(trip, asked.group, id)) {
      :on_the_way
    } else {
      :waiting
    }
  }
}

pub fn State.count_open_requests(self, group: Str, topic: Str) -> Int {
  @requests.count_by(it => it.open_topic, (group, topics.key(topic)))
}

pub fn State.open_trips(self) -> List<Text> { @trips.all_by(it => it.open_for).keys() }

fn State.carries_answer(self, trip: Str, group: Str, request: Str) -> Bool {
  claim result == promises.carries_answer(self, trip, group, request)

  @visits.read((trip, group), visit => visit.answers.any(answer => {
    answer.request == request and answer.notes.any(note => @has_audio(note))
  })) == true
}

pub const database = saved_state.Database<State>.new()

pub State is saved_state.Stored {
  keeps_members = true
  keeps_files = true

  // A named rule is proved, and is also checked on every change. A promise is about rows that the
  // change may not have read, so it's proved and never run.
  fn rules(before: State, after: State, edit tx: Tx) {
    // A new table won't compile until it's listed here. `password_changes` has no rule, because it
    // only remembers used keys for retries.stet, and no other row or promise depends on it.
    State {
      villages: _,
      groups: _,
      notes: _,
      trips: _,
      visits: _,
      receipts: _,
      requests: _,
      password_changes: _,
    } = after

    village_rules(before, after, edit tx)
    group_rules(before, after, edit tx)
    note_rules(before, after, edit tx)
    trip_rules(before, after, edit tx)
    visit_rules(before, after, edit tx)
    receipt_rules(before, after, edit tx)
    request_rules(before, after, edit tx)

    // These span several tables, and each change keeps them if the saved data did. The `proved
    // require` lines of the functions above reach the routes only while this one has some too.
    if not tx.skips_proof {
      proved require if promises.is_valid(before) { promises.is_valid(after) }
      proved require if promises.is_valid(before) { promises.closing_frees_notes(before, after) }
      proved require if promises.visits_follow_stops(before) { promises.visits_follow_stops(after) }
      proved require if promises.is_valid(before) and promises.nothing_is_late(before) {
        promises.nothing_is_late(after)
      }
    }
  }
}

fn trip_rules(before: State, after: State, edit tx: Tx) {
  only_own_trips = after.trips.all_changes(before.trips, (_, was, now) => {
    (was else now) is some(trip) and access.acts_for(tx, trip.officer)
  })

  kept_only_own_trips =
    tx.keeps_rule("only its officer or a coordinator changes a trip", only_own_trips)
  proved require kept_only_own_trips

  plans_are_fixed = after.trips.all_changes(before.trips, (_, was, now) => {
    trip = was else return true
    edited = now else return false
    trip.closed_at is none
      and (edited == Trip { ..trip, closed_at: tx.now } or edited.is_redated(trip))
  })

  kept_plans_are_fixed = tx.keeps_rule(
    "a trip changes only while it's open, by closing or in its stops' dates",
    plans_are_fixed,
  )
  proved require kept_plans_are_fixed

  if not tx.skips_proof {
    proved require promises.assigns_only_eligible(before, after)
    proved require promises.assigns_all_that_fit(before, after)
    proved require promises.loads_only_assigned(before, after)
    proved require promises.gives_first_turns(before, after)
  }
}

fn visit_rules(before: State, after: State, edit tx: Tx) {
  visits_are_fixed = after.visits.all_changes(before.visits, (_, was, now) => {
    visit = was else return true
    now is some(edited) and edited == Visit { ..visit, date: edited.date }
  })

  kept_visits_are_fixed = tx.keeps_rule("only a visit's date changes", visits_are_fixed)
  proved require kept_visits_are_fixed

  if not tx.skips_proof {
    proved require promises.visits_list_requests(before, after)
  }
}

fn receipt_rules(before: State, after: State, edit tx: Tx) {
  receipts_are_fixed = after.receipts.all_old_rows(before.receipts, _ => false)
  kept_receipts_are_fixed =
    tx.keeps_rule("a receipt is never changed or removed", receipts_are_fixed)
  proved require kept_receipts_are_fixed

  receipts_are_due = after.receipts.all_changes(before.receipts, ((group, note, trip), _, _) => {
    before.due_date(trip, group, note) is not none
  })

  kept_receipts_are_due =
    tx.keeps_rule("a receipt is for a note that its trip had for that group", receipts_are_due)
  proved require kept_receipts_are_due

  only_own_receipts = after.receipts.all_changes(before.receipts, ((_, _, trip), _, _) => {
    before.officer_of(trip) is some(officer) and access.acts_for(tx, officer)
  })

  kept_only_own_receipts =
    tx.keeps_rule("only its officer or a coordinator hands in a trip's receipts", only_own_receipts)
  proved require kept_only_own_receipts

  if not tx.skips_proof {
    proved require promises.dates_receipts(before, after, tx.now)
  }
}

fn request_rules(before: State, after: State, edit tx: Tx) {
  requests_start_open = after.requests.all_changes(before.requests, (_, was, now) => {
    was is not none
      or (now is some(asked)
        and asked.outcome is none
        and asked.entered_by == tx.user_id
        and after.groups.has(asked.group))
  })

  kept_requests_start_open = tx.keeps_rule(
    "a new request is open, is for a listed group, and names who entered it",
    requests_start_open,
  )
  proved require kept_requests_start_open

  topics_are_new = after.requests.all_changes(before.requests, (_, was, now) => {
    asked = now else return true
    was is not none or after.count_open_requests(asked.group, asked.topic) <= 1
  })

  kept_topics_are_new =
    tx.keeps_rule("a new request's topic matches none that its group has open", topics_are_new)
  proved require kept_topics_are_new

  requests_only_end = after.requests.all_changes(before.requests, (_, was, now) => {
    asked = was else return true
    asked.outcome is none and now == AdviceRequest { ..asked, outcome: now?.outcome }
  })

  kept_requests_only_end =
    tx.keeps_rule("the only change to a request is that it gets its outcome", requests_only_end)
  proved require kept_requests_only_end

  only_own_requests = after.requests.all_changes(before.requests, (_, _, now) => {
    asked = now else return true
    asked.outcome != :cancelled or access.acts_for(tx, asked.entered_by)
  })

  kept_only_own_requests =
    tx.keeps_rule("only whoever entered a request or a coordinator cancels it", only_own_requests)
  proved require kept_only_own_requests

  few_requests = after.requests.all_new_values(
    before.requests,
    asked => asked.group,
    group => { after.requests.count_by(it => it.open_for, group) <= 3 },
  )

  kept_few_requests = tx.keeps_rule("a group has at most three open requests", few_requests)
  proved require kept_few_requests

  if not tx.skips_proof {
    proved require promises.answers_by_receipts(before, after)
  }
}

// It takes millions of rows to use up a request's time or memory. So these tests build smaller
// histories, and compare the work that a plan takes after each.
import runtime
import time { Date }
import server/attachments
import server/saved_state
import ./packing { Load }
import ./planning
import ./state {
  AdviceRequest, Answer, Group, Label, Note, Outcome, Profile, Receipt, State, Stop, Trip, Village,
  Visit,
}

const planning_day = Date { year: 1970, month: 1, day: 1 }
const day_before = Date { year: 1969, month: 12, day: 31 }
const old_receipt = Receipt { delivered_on: day_before, recorded_at: Moment.epoch() }

fn store_note(edit state: State, id: Str, until: Date) {
  label = Label { language: "lug", topic: "wax", useful_from: day_before, useful_until: until }
  audio = attachments.fake_file(id)
  bytes = packing.NoteSize(id.size)
  state.notes.insert(id, Note { label, bytes, media_type: "audio/amr", uploaded_by: "", audio })
}

// Group "g" is in village "v", and lacks the note "new".
fn small_district() -> State {
  var state = State {}
  state.villages.insert("v", Village { name: "Kasana" })
  state.groups.insert("g", Group {
    profile: Profile { name: "G", village: "v", languages: ["lug"] },
  })

  store_note(edit state, "new", planning_day)
  state
}

fn steps_so_far() -> Int {
  runtime.read(:test_steps) else panic("a test counts its steps")
}

fn steps_to_plan(take state: State) -> Int {
  var tx = saved_state.fake_tx("okello", Moment.epoch())
  began = steps_so_far()
  id = planning.plan_trip(edit state, edit tx, [Stop { village: "v", date: planning_day }], 1000)
  expect state.due_date(id, "g", "new") == planning_day
  steps_so_far() - began
}

fn after_receipts(count: Int) -> State {
  var state = small_district()
  for i in 0..count {
    store_note(edit state, "{i}", day_before)
    state.receipts.insert(("g", "{i}", "t"), old_receipt)
  }

  state
}

test "a group's receipts for notes that have expired don't weigh on its next trip" {
  expect steps_to_plan(after_receipts(5000)) < 2 * steps_to_plan(after_receipts(50))
}

type Ending = expired | withdrawn
type Carrier = closed_trips | one_forgotten_trip

fn after_history(count: Int, ending: Ending, carrier: Carrier, has_receipts: Bool) -> State {
  var state = small_district(), carried = Map<Text, Set<Text>>()
  for i in 0..count {
    (id, trip) = ("{i}", "t{if carrier is :closed_trips { i } else { 0 }}")
    store_note(edit state, id, if ending is :expired { day_before } else { planning_day })
    if ending is :withdrawn { _ = state.notes.update(id, note => note.audio = none) }
    if has_receipts { state.receipts.insert(("g", id, trip), old_receipt) }
    carried.get_or_insert(trip, Set()).add(id)
  }

  for trip, notes in carried {
    state.visits.insert((trip, "g"), Visit { village: "v", date: day_before, notes })
    state.trips.insert(trip, Trip {
      officer: "amina",
      route: [Stop { village: "v", date: day_before }],
      load: Load(0),
      planned_at: Moment.epoch(),
      closed_at: if carrier is :closed_trips { Moment.epoch() } else { none },
    })
  }

  state
}

test "notes that can no longer go out add no work to a plan, however they traveled" {
  (ending, carrier, has_receipts) = (each(Ending.all), each(Carrier.all), each(false, true))
  expect steps_to_plan(after_history(5000, ending, carrier, has_receipts))
    < 2 * steps_to_plan(after_history(50, ending, carrier, has_receipts))
}

// Each past request had a trip of its own, and the group has one more that's waiting.
fn after_requests(count: Int, outcome: Outcome) -> State {
  var state = after_history(count, :expired, :closed_trips, has_receipts: outcome is :answered)
  asked = AdviceRequest {
    group: "g",
    topic: "wax",
    entered_by: "amina",
    entered_at: Moment.epoch(),
  }

  state.requests.insert("waiting", asked)
  for i in 0..count {
    state.requests.insert("r{i}", AdviceRequest { ..asked, outcome })
    answer = Answer { request: "r{i}", was_waiting: true, notes: Set.of(["{i}"]) }
    expect state.visits.update(("t{i}", "g"), visit => visit.answers.push(answer))
  }

  state
}

test "answered and cancelled requests add no work to a plan" {
  outcome = each(Outcome.all)
  expect steps_to_plan(after_requests(5000, outcome))
    < 2 * steps_to_plan(after_requests(50, outcome))
}

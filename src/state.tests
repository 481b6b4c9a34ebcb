// These tests break each rule in `State.rules` on purpose. The routes never do, so nothing else
// would notice if a rule were weakened.
import server/attachments

const today = Date { year: 1970, month: 1, day: 1 }
const tomorrow = Date { year: 1970, month: 1, day: 2 }
const receipt = Receipt { delivered_on: today, recorded_at: Moment.epoch() }

const wax = AdviceRequest {
  group: "g",
  topic: "wax",
  entered_by: "okello",
  entered_at: Moment.epoch(),
}

// Okello's open trip "t" has notes "a" and "b" for group "g", and a receipt for "a". The group has
// an open request "r", and one with each outcome.
fn sample_state() -> State {
  var state = State {}
  state.villages.insert("v", Village { name: "Kasana" })
  state.groups.insert("g", Group {
    profile: Profile { name: "G", village: "v", languages: ["lug"] },
  })

  label = Label { language: "lug", topic: "wax", useful_from: today, useful_until: today }
  state.notes.insert("a", Note {
    label,
    bytes: 1,
    media_type: "",
    uploaded_by: "okello",
    audio: none,
  })

  route: Route = [Stop { village: "v", date: today }]
  trip = Trip { officer: "okello", route, load: Load(9), planned_at: Moment.epoch() }
  state.trips.insert("t", trip)
  state.trips.insert("closed", Trip { ..trip, closed_at: Moment.epoch() - 1h })
  state.visits.insert(("t", "g"), Visit { village: "v", date: today, notes: Set.of(["a", "b"]) })
  state.receipts.insert(("g", "a", "t"), receipt)
  state.requests.insert("r", wax)
  for outcome in Outcome.all {
    state.requests.insert(outcome.name, AdviceRequest { ..wax, outcome })
  }

  state
}

fn is_allowed(user_id: Str, make_edit: fn(edit State)) -> Bool {
  before = sample_state()
  var after = copy before, tx = saved_state.fake_tx(user_id, Moment.epoch())
  make_edit(edit after)
  saved_state.run_rules(before, after, edit tx)
  tx.broken_rule is none
}

fn may_edit_trip(user_id: Str, id: Str, make_edit: fn(edit Trip)) -> Bool {
  is_allowed(user_id, state => { _ = state.trips.update(id, make_edit) })
}

test "what trips refer to stays" {
  expect not is_allowed("okello", state => state.villages.remove("v"))
  expect not is_allowed("okello", state => state.groups.remove("g"))
  expect not is_allowed("okello", state => state.notes.remove("a"))
  expect not is_allowed("okello", state => state.visits.remove(("t", "g")))
  expect not is_allowed("okello", state => { _ = state.notes.update("a", note => note.bytes = 2) })
}

test "a group stays in a listed village, and labels and visits' notes aren't edited" {
  expect is_allowed("okello", state => {
    _ = state.groups.update("g", group => group.profile.name = "H")
  })

  expect not is_allowed("okello", state => {
    _ = state.groups.update("g", group => group.profile.village = "w")
  })

  expect not is_allowed("okello", state => {
    _ = state.notes.update("a", note => note.label.language = "ach")
  })

  expect not is_allowed("okello", state => {
    _ = state.visits.update(("t", "g"), visit => visit.notes = Set())
  })
}

fn may_edit_note(user_id: Str, make_edit: fn(edit Note)) -> Bool {
  is_allowed(user_id, state => { _ = state.notes.update("a", make_edit) })
}

test "a note's audio has the size that loads count it at" {
  expect may_edit_note("okello", note => note.audio = attachments.fake_file("z"))
  expect not may_edit_note("okello", note => note.audio = attachments.fake_file("buzz"))

  sample = sample_state().notes.get("a") else panic("the sample has it")
  undercounted = Note { ..sample, audio: attachments.fake_file("buzz") }
  expect not is_allowed("okello", state => state.notes.insert("b", undercounted))
}

test "a note stays its uploader's" {
  expect not may_edit_note("amina", note => note.media_type = "audio/amr")
  expect not may_edit_note("okello", note => note.uploaded_by = "amina")
}

test "an officer opens a trip only for themselves, and one at a time" {
  sample = sample_state()
  open = sample.trips.get("t") else panic("the sample has it")
  aminas = Trip { ..open, officer: "amina" }
  expect is_allowed("amina", state => state.trips.insert("u", aminas))
  expect not is_allowed("okello", state => state.trips.insert("u", aminas))
  expect sample.trips.has_conflict("u", open) and not sample.trips.has_conflict("u", aminas)
}

test "a trip keeps its load, and is closed just once, and not by another officer" {
  expect may_edit_trip("okello", "t", trip => trip.closed_at = Moment.epoch())
  expect not may_edit_trip("amina", "t", trip => trip.closed_at = Moment.epoch())
  expect not may_edit_trip("okello", "t", trip => trip.load = Load(1))
  expect not may_edit_trip("okello", "closed", trip => trip.closed_at = none)
  expect not may_edit_trip("okello", "closed", trip => trip.closed_at = Moment.epoch())
  expect not is_allowed("okello", state => state.trips.remove("t"))
}

test "an open trip's stops change only their dates, and not for another officer" {
  expect may_edit_trip("okello", "t", trip => trip.route[0].date = tomorrow)
  expect not may_edit_trip("amina", "t", trip => trip.route[0].date = tomorrow)
  expect not may_edit_trip("okello", "closed", trip => trip.route[0].date = tomorrow)
  expect not may_edit_trip("okello", "t", trip => trip.route[0].village = "w")
  expect not may_edit_trip("okello", "t", trip => trip.route = [trip.route[0], trip.route[0]])
  expect not may_edit_trip("okello", "t", trip => trip.planned_at = Moment.epoch() - 24h)
}

fn may_edit_visit(make_edit: fn(edit Visit)) -> Bool {
  is_allowed("okello", state => { _ = state.visits.update(("t", "g"), make_edit) })
}

test "a visit changes only its date" {
  answer = Answer { request: "r", was_waiting: true, notes: Set() }
  expect may_edit_visit(visit => visit.date = tomorrow)
  expect not may_edit_visit(visit => visit.village = "w")
  expect not may_edit_visit(visit => visit.notes = Set.of(["a", "b", "c"]))
  expect not may_edit_visit(visit => visit.answers.push(answer))
}

test "a receipt comes from its trip's officer, is for an assigned note, and stays" {
  expect is_allowed("okello", state => state.receipts.insert(("g", "b", "t"), receipt))
  expect not is_allowed("amina", state => state.receipts.insert(("g", "b", "t"), receipt))
  expect not is_allowed("okello", state => state.receipts.insert(("g", "c", "t"), receipt))
  expect not is_allowed("okello", state => state.receipts.remove(("g", "a", "t")))

  later = Receipt { ..receipt, recorded_at: Moment.epoch() + 1h }
  expect not is_allowed("okello", state => state.receipts.put(("g", "a", "t"), later))
}

fn may_put_request(user_id: Str, id: Str, asked: AdviceRequest) -> Bool {
  is_allowed(user_id, state => state.requests.put(id, asked))
}

test "a new request is open, is for a listed group, and is its officer's" {
  pests = AdviceRequest { ..wax, topic: "pests" }
  expect may_put_request("okello", "s", pests) and not may_put_request("amina", "s", pests)
  expect not may_put_request("okello", "s", AdviceRequest { ..pests, group: "h" })
  expect not may_put_request("okello", "s", AdviceRequest { ..pests, outcome: :answered })
}

test "a new request can't repeat the topic of one that's open" {
  expect not may_put_request("okello", "s", AdviceRequest { ..wax, topic: each("wax", "Wax.") })
}

test "a group can't have a fourth open request" {
  for count in 2..=3 {
    expect (count == 2) == is_allowed("okello", state => {
      for i in 0..count {
        state.requests.insert("s{i}", AdviceRequest { ..wax, topic: "{i}" })
      }
    })
  }
}

test "a request only ends, just once, and isn't cancelled by another officer" {
  cancelled = AdviceRequest { ..wax, outcome: :cancelled }
  expect may_put_request("okello", "r", cancelled) and not may_put_request("amina", "r", cancelled)
  expect not may_put_request("okello", "r", AdviceRequest { ..wax, topic: "pests" })
  expect not may_put_request("okello", "answered", cancelled)
  expect Outcome.all.all(outcome => not may_put_request("okello", outcome.name, wax))
  expect not is_allowed("okello", state => state.requests.remove("r"))
}

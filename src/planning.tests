import json
import runtime
import server/attachments
import server/scenarios { TestClient, day, move_clock }
import ./scenes {
  add_group, add_note, add_village, assigned, close_trip, created_id, date_of, deliver, loaded,
  send_receipts, set_up_district, with_server,
}
import ./state { AdviceRequest, Group, Label, Note, Outcome, Profile, Receipt, Village }

test "a group that was served gets a first turn again when its thirtieth day begins in Uganda"
    with scenarios {
  with_server(() => {
    world = set_up_district()
    okello = world.okello
    acholi = add_group(world.grace, world.kasana, ["ach"])
    (for_acholi, for_other) = (add_note(okello, "one", "ach"), add_note(okello, "two"))
    served = world.plan(okello)
    deliver(okello, served, acholi, [for_acholi])  // on March 1
    move_clock(day)
    deliver(okello, served, world.group, [for_other])
    close_trip(okello, served)

    // Only one of these fits, and the costly one goes only as a first turn.
    (cheap, costly) = (add_note(okello, "a"), add_note(okello, "large", "ach"))
    for (pause, expected) in [(day * 28 + 11h, cheap), (1h, costly)] {
      move_clock(pause)  // to 23:00 on March 30, and then to midnight
      officer = scenes.log_in("okello")
      trip = created_id(scenes.plan_trip(officer, [(world.kasana, "2027-06-01")], 5))
      expect loaded(officer, trip) == [expected]
      close_trip(officer, trip)
    }
  })
}

test "a note goes out on its last useful day, but only to a stop on that day" with scenarios {
  with_server(() => {
    world = set_up_district()
    pabbo = add_village(world.grace, "Pabbo")
    later = add_group(world.grace, pabbo, ["lug"])
    note = add_note(world.okello, "last day", until: "2027-03-01")

    move_clock(11h)  // to 23:00
    route: List<(Text, Text)> = [(world.kasana, "2027-03-01"), (pabbo, "2027-03-02")]
    trip = created_id(scenes.plan_trip(world.okello, route))
    expect assigned(world.okello, trip, world.group) == [note]
    expect assigned(world.okello, trip, later).is_empty()
  })
}

test "groups that have waited equally long take turns as they were listed, whatever the route"
    with scenarios {
  with_server(() => {
    world = set_up_district()
    (okello, pabbo) = (world.okello, add_village(world.grace, "Pabbo"))
    _ = add_group(world.grace, pabbo, ["ach"])
    _ = add_group(world.grace, world.kasana, ["teo"])

    // By groups per byte, these would go in the opposite order.
    turns = [add_note(okello, "ccc"), add_note(okello, "bb", "ach"), add_note(okello, "a", "teo")]
    for (first, second) in [(pabbo, world.kasana), (world.kasana, pabbo)] {
      trip = created_id(scenes.plan_trip(okello, [(first, "2027-03-02"), (second, "2027-03-03")]))
      expect loaded(okello, trip) == turns
      close_trip(okello, trip)
    }
  })
}

// There are two officers, two groups in villages of their own, and two notes. A step names a trip
// by how many were planned after it.
type Which = Int where 0 <= it <= 1
type Age = Int where 0 <= it <= 2

type Step =
  | plan(officer: Which, first: Which, second: Which)
  | receipt(Age, group: Which, note: Which)
  | close(Age)
  | move(Age, position: Which)

type Steps = List<Step> where it.size <= 20

// A pair is a group and a note.
data ModelTrip { id: Text, officer: Int, pairs: List<(Int, Int)>, is_open: Bool = true }
data Model { trips: List<ModelTrip> = [], received: List<(Int, Int)> = [] }

fn Model.is_eligible(self, pair: (Int, Int)) -> Bool {
  not @received.has(pair) and not @trips.any(trip => trip.is_open and trip.pairs.has(pair))
}

test "after any trips, receipts and closings, just the eligible notes go out" (steps: Steps)
    with scenarios {
  set_time_limit(5m)
  with_server(() => {
    world = set_up_district()
    (grace, pabbo) = (world.grace, add_village(world.grace, "Pabbo"))
    (officers, villages) = ([grace, world.okello], [world.kasana, pabbo])
    groups = [world.group, add_group(grace, pabbo, ["lug"])]
    notes = [add_note(grace, "one"), add_note(grace, "two")]

    var model = Model {}
    opening: List<Step> = [:plan(0, 0, 1)]
    for step in opening + steps {
      match step {
        :plan(officer, first, second) => {
          reply = scenes.plan_trip(officers[officer], [
            (villages[first], "2027-03-02"),
            (villages[second], "2027-03-03"),
          ])
          if model.trips.any(trip => trip.is_open and trip.officer == officer) {
            expect reply.status() == 409
            continue
          }

          var trip = ModelTrip { id: created_id(reply), officer, pairs: [] }
          for group in [first, second] {
            due = [0, 1].filter(note => model.is_eligible((group, note)))
            expect assigned(grace, trip.id, groups[group]) == due.map(note => notes[note])
            for note in due { trip.pairs.push((group, note)) }
          }

          model.trips.insert(0, trip)
        }
        :receipt(age, group, note) => {
          trip = model.trips[age % model.trips.size]
          status = send_receipts(grace, trip.id, groups[group], [notes[note]]).status()
          expect status == if trip.pairs.has((group, note)) { 204 } else { 400 }
          if status == 204 { model.received.push((group, note)) }
        }
        :close(age) => {
          at = age % model.trips.size
          close_trip(grace, model.trips[at].id)
          model.trips[at].is_open = false
        }
        :move(age, position) => {
          trip = model.trips[age % model.trips.size]
          status = scenes.move_stop(grace, trip.id, position, "2027-03-09").status()
          expect status == if trip.is_open { 200 } else { 409 }
        }
      }
    }
  })
}

// The test above has room for every note, and no time passes. In this one, notes compete for space
// and expire, and groups wait, ask, move and change their languages. The values are few, so that
// sizes, dates and waits often tie. Days are counted from the scene's first.
type Speech = lug | ach | teo
type Topic = pests | wax | hives
type Bytes = Int where 1 <= it <= 4
type Room = Int where 0 <= it <= 9
type Pick = Int where 0 <= it <= 11

table Span  | days: Int {
  zero      | 0
  one       | 1
  not_quite | 29
  a_month   | 30
  a_year    | 365
}

type Event =
  | upload(Speech, Bytes, lasts: Span, by: Pick?, Topic)
  | ask(Pick, Topic)
  | withdraw(Pick)
  | correct(Pick, village: Which, speaks: (Speech, Speech), is_active: Bool)
  | wait(Span)
  | travel(first: (Which, Span), second: (Which, Span), Room, receipts: [Pick; 2])

type Events = List<Event> where it.size <= 16
type FirstRequests = List<(Pick, Topic)> where it.size <= 8

data KnownNote {
  id: Text,
  speech: Speech,
  bytes: Int,
  until: Int,
  by: Text?,
  topic: Topic,
  is_withdrawn: Bool,
}

data KnownGroup {
  id: Text,
  village: Int,
  speaks: List<Speech>,
  is_active: Bool = true,
  received: List<Text> = [],
  last_served: Int? = none,
}

// The model, written from NOTES.md. Its groups are in the order that they were listed, and its
// notes in the order that they were uploaded. A stop is a village's position and a day, and a
// waiting request is a group's position and a topic.
data Region {
  villages: List<Text>,
  groups: List<KnownGroup> = [],
  notes: List<KnownNote> = [],
  waiting: List<(Int, Topic)> = [],
  today: Int = 0,
}

fn KnownGroup.wants(self, note: KnownNote, stops: [(Int, Int)]) -> Bool {
  @is_active
    and not note.is_withdrawn
    and @speaks.has(note.speech)
    and note.by != @id
    and not @received.has(note.id)
    and stops.any(((village, on)) => village == @village and on <= note.until)
}

// Scans for the best note that fits and that one of `among` wants. 12 is a multiple of every size.
fn Region.best(
  self,
  stops: [(Int, Int)],
  room: Int,
  chosen: [KnownNote],
  among: [KnownGroup],
  topic: Topic? = none,
) -> KnownNote? {
  left = room - chosen.sum(note => note.bytes)
  @notes
    .filter(note => not chosen.has(note) and note.bytes <= left)
    .filter(note => topic is none or note.topic == topic)
    .filter(note => among.any(group => group.wants(note, stops)))
    .min_by(
      note => (-@groups.count(group => group.wants(note, stops)) * 12 / note.bytes, note.until)
    )
}

fn Region.expected_load(self, stops: [(Int, Int)], room: Int) -> List<KnownNote> {
  var chosen = List<KnownNote>()
  for group in @groups.sorted_by(group => group.last_served else -1) {
    if group.last_served is some(served) and @today - served < 30 { continue }
    if chosen.any(note => group.wants(note, stops)) { continue }
    if @best(stops, room, chosen, [group]) is some(note) { chosen.push(note) }
  }

  answerable =
    @waiting.filter(((at, topic)) => @best(stops, 1000, [], [@groups[at]], topic) is not none)
  for round in 0..3 {
    for i, (at, topic) in answerable {
      if answerable[..i].count(older => older.0 == at) != round { continue }
      if chosen.any(note => note.topic == topic and @groups[at].wants(note, stops)) { continue }
      if @best(stops, room, chosen, [@groups[at]], topic) is some(note) { chosen.push(note) }
    }
  }

  while @best(stops, room, chosen, @groups) is some(note) { chosen.push(note) }
  chosen
}

// Makes a whole trip, and compares its manifest with the model's.
fn Region.travel(edit self, grace: TestClient, stops: [(Int, Int)], room: Int, receipts: [Pick]) {
  route = stops.map(((village, on)) => (copy @villages[village], date_of(on)))
  trip = created_id(scenes.plan_trip(grace, route, room))
  load = @expected_load(stops, room)
  expect loaded(grace, trip) == load.map(note => note.id)

  var deliveries = List<(Int, Text)>()
  for at, group in @groups {
    if not group.is_active or stops.all(stop => stop.0 != group.village) { continue }
    due = load.filter(note => group.wants(note, stops)).map(note => note.id).sorted()
    expect assigned(grace, trip, group.id).sorted() == due
    for note in due { deliveries.push((at, note)) }
  }

  for pick in receipts {
    if deliveries.is_empty() { break }
    (at, note) = deliveries[pick % deliveries.size]
    deliver(grace, trip, @groups[at].id, [note])
    @groups[at].received.push(note)
    @groups[at].last_served = @today  // No stop is before today, so the receipt dates it.
    @waiting.retain(asked => not load.any(sent => sent.id == note and asked == (at, sent.topic)))
  }

  close_trip(grace, trip)
}

fn Region.apply(edit self, edit grace: TestClient, event: Event) {
  match event {
    :upload(speech, bytes, lasts, maker, topic) => {
      (until, by) = (@today + lasts.days, maker.map(pick => @groups[pick % @groups.size].id))
      audio = List.filled(bytes, u8(@notes.size))
      id = add_note(grace, audio, speech.name, date_of(until), topic.name, by else "")
      @notes.push(KnownNote { id, speech, bytes, until, by, topic, is_withdrawn: false })
    }
    :ask(pick, topic) => {
      at = pick % @groups.size
      status = scenes.ask(grace, @groups[at].id, topic.name).status()
      expect status == if @waiting.has((at, topic)) { 409 } else { 201 }
      if status == 201 { @waiting.push((at, topic)) }
    }
    :withdraw(pick) => {
      edit note = @notes[pick % @notes.size]
      expect grace.delete("/notes/{note.id}").status() == 204
      note.is_withdrawn = true
    }
    :correct(pick, village, (first, second), is_active) => {
      edit group = @groups[pick % @groups.size]
      group = KnownGroup { ..group, village, speaks: [first, second], is_active }
      patch = json.object()
        .put("village", @villages[village])
        .put("languages", group.speaks.map(speech => "{speech.name}"))
        .put("is_active", is_active)
      expect grace.patch("/groups/{group.id}", patch.finish()).status() == 200
    }
    :wait(span) => {
      move_clock(day * span.days)
      @today += span.days
      grace = scenes.coordinator()  // The last session may have expired.
    }
    :travel(first, second, room, receipts) => {
      stops = [first, second].map(((village, ahead)) => (Int(village), @today + ahead.days))
      @travel(grace, stops, room, receipts)
    }
  }
}

test "whatever happens over the months, each load is the one that a slow model packs" (
  first_requests: FirstRequests,
  events: Events,
) with scenarios {
  set_time_limit(5m)
  with_server(() => {
    var grace = scenes.coordinator()
    var region = Region { villages: [add_village(grace, "Kasana"), add_village(grace, "Pabbo")] }
    for at, speech in [Speech.lug, :ach, :teo, :lug] {
      id = add_group(grace, region.villages[at % 2], [speech.name])
      region.groups.push(KnownGroup { id, village: at % 2, speaks: [speech] })
    }

    for speech in Speech.all {
      for bytes in 2..=4 {
        region.apply(edit grace, :upload(speech, bytes, :a_year, none, Topic.all[bytes - 2]))
      }
    }

    for (pick, topic) in first_requests { region.apply(edit grace, :ask(pick, topic)) }

    for event in events {
      region.apply(edit grace, event)

      // A trip with room for everything, and no receipts, shows the whole order after each event.
      region.travel(grace, [(1, region.today), (0, region.today)], 1000, [])
    }
  })
}

// It takes millions of rows to use up a request's time or memory. So these tests build smaller
// histories, and compare the work that a plan takes after each.
const planning_day = Date { year: 1970, month: 1, day: 1 }
const day_before = Date { year: 1969, month: 12, day: 31 }
const old_receipt = Receipt { delivered_on: day_before, recorded_at: Moment.epoch() }

fn store_note(edit state: State, id: Str, until: Date) {
  label = Label { language: "lug", topic: "wax", useful_from: day_before, useful_until: until }
  audio = attachments.fake_file(id)
  bytes = packing.NoteSize(id.size)
  state.notes.insert(id, Note { label, bytes, media_type: "audio/amr", uploaded_by: "", audio })
}

// Group "g" is in village "v", and lacks the note "new".
fn small_district() -> State {
  var state = State {}
  state.villages.insert("v", Village { name: "Kasana" })
  state.groups.insert("g", Group {
    profile: Profile { name: "G", village: "v", languages: ["lug"] },
  })

  store_note(edit state, "new", planning_day)
  state
}

fn steps_so_far() -> Int {
  runtime.read(:test_steps) else panic("a test counts its steps")
}

fn steps_to_plan(take state: State) -> Int {
  var tx = saved_state.fake_tx("okello", Moment.epoch())
  began = steps_so_far()
  id = plan_trip(edit state, edit tx, [Stop { village: "v", date: planning_day }], 1000)
  expect state.due_date(id, "g", "new") == planning_day
  steps_so_far() - began
}

fn after_receipts(count: Int) -> State {
  var state = small_district()
  for i in 0..count {
    store_note(edit state, "{i}", day_before)
    state.receipts.insert(("g", "{i}", "t"), old_receipt)
  }

  state
}

test "a group's receipts for notes that have expired don't weigh on its next trip" {
  expect steps_to_plan(after_receipts(5000)) < 2 * steps_to_plan(after_receipts(50))
}

type Ending = expired | withdrawn
type Carrier = closed_trips | one_forgotten_trip

fn after_history(count: Int, ending: Ending, carrier: Carrier, has_receipts: Bool) -> State {
  var state = small_district(), carried = Map<Text, Set<Text>>()
  for i in 0..count {
    (id, trip) = ("{i}", "t{if carrier is :closed_trips { i } else { 0 }}")
    store_note(edit state, id, if ending is :expired { day_before } else { planning_day })
    if ending is :withdrawn { _ = state.notes.update(id, note => note.audio = none) }
    if has_receipts { state.receipts.insert(("g", id, trip), old_receipt) }
    carried.get_or_insert(trip, Set()).add(id)
  }

  for trip, notes in carried {
    state.visits.insert((trip, "g"), Visit { village: "v", date: day_before, notes })
    state.trips.insert(trip, Trip {
      officer: "amina",
      route: [Stop { village: "v", date: day_before }],
      load: Load(0),
      planned_at: Moment.epoch(),
      closed_at: if carrier is :closed_trips { Moment.epoch() } else { none },
    })
  }

  state
}

test "notes that can no longer go out add no work to a plan, however they traveled" {
  (ending, carrier, has_receipts) = (each(Ending.all), each(Carrier.all), each(false, true))
  expect steps_to_plan(after_history(5000, ending, carrier, has_receipts))
    < 2 * steps_to_plan(after_history(50, ending, carrier, has_receipts))
}

// Each past request had a trip of its own, and the group has one more that's waiting.
fn after_requests(count: Int, outcome: Outcome) -> State {
  var state = after_history(count, :expired, :closed_trips, has_receipts: outcome is :answered)
  asked = AdviceRequest {
    group: "g",
    topic: "wax",
    entered_by: "amina",
    entered_at: Moment.epoch(),
  }

  state.requests.insert("waiting", asked)
  for i in 0..count {
    state.requests.insert("r{i}", AdviceRequest { ..asked, outcome })
    answer = Answer { request: "r{i}", was_waiting: true, notes: Set.of(["{i}"]) }
    expect state.visits.update(("t{i}", "g"), visit => visit.answers.push(answer))
  }

  state
}

test "answered and cancelled requests add no work to a plan" {
  outcome = each(Outcome.all)
  expect steps_to_plan(after_requests(5000, outcome))
    < 2 * steps_to_plan(after_requests(50, outcome))
}

import json
import tasks
import server/scenarios { day, kill, move_clock, start }
import ./scenes {
  District, ListedRequest, add_group, close_trip, created_id, date_of, deliver, ids_in,
  listed_requests, loaded, new_officer, refusal, set_up_district, with_server,
}

with scenarios

// Okello enters a request for the district's first group, unless another is given.
fn asks(world: District, topic: Str, group: Str? = none) -> Text {
  created_id(scenes.ask(world.okello, group else world.group, topic))
}

fn status(world: District, id: Str) -> Text { world.grace.get("/requests/{id}").text_at("status") }

fn needs_recording(world: District, id: Str) -> Bool {
  json.decode<Bool>(world.grace.get("/requests/{id}").json_at("needs_recording"))
}

test "a request shows who entered it, when, and its topic as it was typed" {
  with_server(() => {
    world = set_up_district()
    amina = scenes.add_officer(world.grace, "amina")
    reply = scenes.ask(scenes.log_in("amina"), world.group, "Pests")
    expect reply.text_at("group") == world.group and reply.text_at("topic") == "Pests"
    expect reply.text_at("entered_by") == amina and reply.text_at("status") == "waiting"
    expect reply.text_at("entered_at").starts_with("2027-03-01T09")
    expect world.okello.get("/requests/{created_id(reply)}").body == reply.body
  })
}

test "an unknown group or request gets 404, and a topic is limited like a note's" {
  with_server(() => {
    world = set_up_district()
    okello = world.okello
    expect scenes.ask(okello, "nobody", "pests").status() == 404
    expect okello.get("/requests/nothing").status() == 404
    expect okello.delete("/requests/nothing").status() == 404
    for topic in ["", " \u{a0}", "a".repeat(201)] {
      expect scenes.ask(okello, world.group, topic).status() == 400
    }

    _ = asks(world, "a".repeat(200))
  })
}

test "an unknown name in a body is refused" {
  with_server(() => {
    world = set_up_district()
    reply = world.okello.post("/groups/{world.group}/requests", `{"topic":"wax","urgent":true}`)
    expect refusal(reply) == (400, "unknown_name")
  })
}

test "topics that have only full stops and spaces match each other" {
  with_server(() => {
    world = set_up_district()
    _ = asks(world, ".")
    expect refusal(scenes.ask(world.okello, world.group, ". .")) == (409, "duplicate")
  })
}

test "a group has three requests on different topics, and cancelling one makes room" {
  with_server(() => {
    world = set_up_district()
    okello = world.okello
    (pests, wax, _) = (asks(world, "pests"), asks(world, "wax"), asks(world, "hives"))
    for topic in ["WAX", " wax "] {
      expect refusal(scenes.ask(okello, world.group, topic)) == (409, "duplicate")
    }

    expect refusal(scenes.ask(okello, world.group, "queens")) == (409, "too_many_requests")
    _ = asks(world, "wax", add_group(world.grace, world.kasana, ["lug"]))

    amina = new_officer(world.grace, "amina")
    expect amina.delete("/requests/{wax}").status() == 403 and status(world, wax) == "waiting"
    for _ in 0..2 { expect okello.delete("/requests/{wax}").status() == 204 }
    expect amina.delete("/requests/{wax}").status() == 403 and status(world, wax) == "cancelled"
    _ = asks(world, "queens")

    expect world.grace.delete("/requests/{pests}").status() == 204
    _ = asks(world, "pests")
  })
}

test "officers who ask at once can't repeat a topic or enter a fourth request" {
  with_server(() => {
    world = set_up_district()
    (officers, topics) = ([world.okello, world.grace], ["wax", "WAX", "pests", "hives", "queens"])
    replies = simulate(only: [], () => {
      tasks.map_index(topics.size, i => scenes.ask(officers[i % 2], world.group, topics[i]))
    })

    expect replies.map(reply => reply.status()).sorted() == [201, 201, 201, 409, 409]
    expect replies[..2].any(reply => reply.status() == 409)
  })
}

test "a request is on the way only while an open trip has a note for it that isn't withdrawn" {
  with_server(() => {
    world = set_up_district()
    okello = world.okello
    notes: List<Text> = [world.add_note("pests", 10), world.add_note("PESTS", 20)]
    _ = world.add_note("harvest", 10)
    (wax, pests) = (asks(world, "wax"), asks(world, "Pests"))
    first = world.plan(okello)
    expect listed_requests(okello, first, world.group) == [
      ListedRequest { id: wax, topic: "wax", notes: [] },
      ListedRequest { id: pests, topic: "Pests", notes },
    ]
    expect status(world, wax) == "waiting" and status(world, pests) == "on_the_way"
    expect refusal(scenes.ask(okello, world.group, "pests")) == (409, "duplicate")
    close_trip(okello, first)
    expect status(world, pests) == "waiting"

    _ = world.plan(okello)
    for note in notes {
      expect status(world, pests) == "on_the_way"
      expect okello.delete("/notes/{note}").status() == 204
    }

    expect status(world, pests) == "waiting"
  })
}

test "a note that expires on an open trip keeps its request on the way, and can still answer it" {
  with_server(() => {
    world = set_up_district()
    (okello, id) = (world.okello, asks(world, "harvest"))
    note = scenes.add_note(okello, "buzz", until: date_of(3))
    route: List<(Text, Text)> = [(world.kasana, date_of(2)), (world.kasana, date_of(8))]
    trip = created_id(scenes.plan_trip(okello, route))
    move_clock(day * 10)
    expect status(world, id) == "on_the_way" and not needs_recording(world, id)

    deliver(okello, trip, world.group, [note])
    expect okello.get("/notes/{note}/receipts").text_at("items.0.delivered_on") == date_of(2)
    expect status(world, id) == "answered"
  })
}

test "asking and cancelling change no existing trip" {
  with_server(() => {
    world = set_up_district()
    okello = world.okello
    _ = (world.add_note("pests", 10), world.add_note("wax", 10))
    pests = asks(world, "pests")
    trip = world.plan(okello)
    planned = okello.get("/trips/{trip}/manifest").body

    expect okello.delete("/requests/{pests}").status() == 204
      and status(world, pests) == "cancelled"
    for topic in ["pests", "wax"] { expect status(world, asks(world, topic)) == "waiting" }
    expect okello.get("/trips/{trip}/manifest").body == planned
  })
}

test "a receipt answers a request for good, even for a withdrawn note, unless it was cancelled" {
  with_server(() => {
    world = set_up_district()
    okello = world.okello
    notes = [world.add_note("pests", 10), world.add_note("wax", 10)]
    (pests, wax) = (asks(world, "pests"), asks(world, "wax"))
    trip = world.plan(okello)
    expect okello.delete("/requests/{wax}").status() == 204
    expect okello.delete("/notes/{notes[0]}").status() == 204
    for note in notes { deliver(world.grace, trip, world.group, [note]) }
    close_trip(okello, trip)

    kill()
    start([])
    expect refusal(okello.delete("/requests/{pests}")) == (409, "answered")
    expect status(world, pests) == "answered" and status(world, wax) == "cancelled"
  })
}

test "an earlier trip's receipt answers nothing, though a later trip has the same note" {
  with_server(() => {
    world = set_up_district()
    note = world.add_note("pests", 10)
    earlier = world.plan(world.okello)
    close_trip(world.okello, earlier)
    pests = asks(world, "pests")
    later = world.plan(world.okello)
    deliver(world.grace, earlier, world.group, [note])
    expect status(world, pests) == "on_the_way"
    deliver(world.grace, later, world.group, [note])
    expect status(world, pests) == "answered"
  })
}

test "a trip that's planned while a request is on the way doesn't list it, but counts toward it" {
  with_server(() => {
    world = set_up_district()
    (_, larger) = (world.add_note("pests", 10), world.add_note("pests", 20))
    pests = asks(world, "pests")
    (first, second) = (world.plan(world.okello, 10), world.plan(world.grace))
    expect listed_requests(world.grace, second, world.group).is_empty()
    close_trip(world.okello, first)
    expect status(world, pests) == "on_the_way"
    deliver(world.grace, second, world.group, [larger])
    expect status(world, pests) == "answered"
  })
}

test "whatever fails as a receipt races a cancellation, the status agrees with what was saved" {
  with_server(() => {
    world = set_up_district()
    (note, pests) = (world.add_note("pests", 10), asks(world, "pests"))
    trip = world.plan(world.okello)
    replies = simulate(() => tasks.map_index(2, i => {
      if i == 0 { return world.grace.delete("/requests/{pests}") }
      scenes.send_receipts(world.okello, trip, world.group, [note])
    }))

    has_receipt = scenes.assigned(world.grace, trip, world.group, "delivered") == [note]
    if status(world, pests) == "cancelled" {
      expect replies[0].end is not :status(409)
    } else {
      expect replies[0].end is not :status(204)
      expect status(world, pests) == if has_receipt { "answered" } else { "on_the_way" }
    }
  })
}

test "a note that an earlier trip brought leaves a request in need of a recording" {
  with_server(() => {
    world = set_up_district()
    okello = world.okello
    heard = world.add_note("pests", 30)
    earlier = world.plan(okello)
    pests = asks(world, "pests")
    expect status(world, pests) == "waiting" and needs_recording(world, pests)
    deliver(world.grace, earlier, world.group, [heard])
    close_trip(okello, earlier)
    expect status(world, pests) == "waiting" and needs_recording(world, pests)

    newer = world.add_note("pests", 35)
    expect not needs_recording(world, pests)
    _ = world.plan(okello, 100)
    expect status(world, pests) == "on_the_way" and not needs_recording(world, pests)
    expect okello.delete("/notes/{newer}").status() == 204
    expect status(world, pests) == "waiting" and needs_recording(world, pests)
  })
}

test "an active group needs a recording once no note could reach it today in Uganda" {
  with_server(() => {
    world = set_up_district()
    okello = world.okello
    pests = asks(world, "pests")
    _ = (world.add_note("pests", 10, "ach"), world.add_note("pests", 12, until: "2027-03-01"))
    _ = scenes.add_note(okello, "z".repeat(11), topic: "pests", recorded_by: world.group)
    expect loaded(okello, world.plan(okello, 100)).is_empty()
    expect status(world, pests) == "waiting" and not needs_recording(world, pests)

    _ = world.add_note("pests and wax", 20)
    move_clock(12h)  // It's now March 2 in Uganda, but not in UTC.
    expect needs_recording(world, pests)
    expect world.grace.patch("/groups/{world.group}", `{"is_active":false}`).status() == 200
    for id in [pests, asks(world, "queens")] {
      expect status(world, id) == "waiting" and not needs_recording(world, id)
    }
  })
}

test "requests are listed oldest first, in pages, by filters that combine" {
  with_server(() => {
    world = set_up_district()
    (okello, other) = (world.okello, add_group(world.grace, world.kasana, ["lug"]))
    (wax, their_wax) = (asks(world, "wax"), asks(world, "wax", other))
    (pests, their_pests) = (asks(world, "pests"), asks(world, "pests", other))
    _ = world.add_note("Pests", 10)
    expect okello.delete("/requests/{wax}").status() == 204

    expect ids_in(okello.get("/requests")) == [wax, their_wax, pests, their_pests]
    expect ids_in(okello.get("/requests?group={other}")) == [their_wax, their_pests]
    expect ids_in(okello.get("/requests?status=cancelled")) == [wax]
    expect ids_in(okello.get("/requests?needs_recording=true")) == [their_wax]
    expect ids_in(okello.get("/requests?needs_recording=false")) == [wax, pests, their_pests]
    expect ids_in(okello.get("/requests?group={world.group}&status=waiting&needs_recording=false"))
      == [pests]
    expect ids_in(okello.get("/requests?group=nobody")).is_empty()
    expect ids_in(okello.get("/requests?status=on_the_way")).is_empty()
    expect okello.get("/requests?status=lost").status() == 400

    expect ids_in(okello.get("/requests?status=waiting&limit=2")) == [their_wax, pests]
    next = okello.get("/requests?status=waiting&limit=2").text_at("next")
    expect ids_in(okello.get("/requests?status=waiting&limit=2&from={next}")) == [their_pests]
  })
}

// Two groups that have a receipt today, so neither has a first turn.
fn served_district() -> (District, Text) {
  world = set_up_district()
  other = add_group(world.grace, world.kasana, ["lug"])
  note = world.add_note("smoke", 5)
  trip = world.plan(world.okello)
  for group in [world.group, other] { deliver(world.okello, trip, group, [note]) }

  close_trip(world.okello, trip)
  (world, other)
}

fn lone_served_group() -> District {
  (world, other) = served_district()
  expect world.grace.patch("/groups/{other}", `{"is_active":false}`).status() == 200
  world
}

// What a trip with that much space would load. It's closed again with no receipts.
fn trial_load(world: District, free_bytes: Int) -> List<Text> {
  trip = world.plan(world.okello, free_bytes)
  close_trip(world.okello, trip)
  loaded(world.okello, trip)
}

test "a request goes before shorter notes, and only a receipt for its note answers it" {
  with_server(() => {
    world = lone_served_group()
    okello = world.okello
    (harvest_10, harvest_20) = (world.add_note("harvest", 10), world.add_note("harvest", 20))
    (pests_60, _) = (world.add_note("pests", 60), world.add_note("pests", 70))
    expect trial_load(world, 80) == [harvest_10, harvest_20]

    reply = scenes.ask(okello, world.group, "Pests")
    expect reply.text_at("status") == "waiting" and reply.json_at("needs_recording") == "false"
    (id, trip) = (created_id(reply), world.plan(okello, 80))
    expect loaded(okello, trip) == [pests_60, harvest_10] and status(world, id) == "on_the_way"
    expect listed_requests(okello, trip, world.group)
      == [ListedRequest { id, topic: "Pests", notes: [pests_60] }]

    deliver(world.grace, trip, world.group, [harvest_10])
    close_trip(okello, trip)
    expect status(world, id) == "waiting"
    deliver(world.grace, trip, world.group, [pests_60])
    kill()
    start([])
    expect status(world, id) == "answered"
      and refusal(okello.delete("/requests/{id}")) == (409, "answered")
    again = asks(world, "pests")
    deliver(world.grace, trip, world.group, [pests_60])
    expect status(world, again) == "waiting"
  })
}

test "a request that's on the way gets no space on another phone" {
  with_server(() => {
    world = lone_served_group()
    harvest = [world.add_note("harvest", 10), world.add_note("harvest", 20)]
    (pests_60, _) = (world.add_note("pests", 60), world.add_note("pests", 70))
    _ = asks(world, "pests")
    expect loaded(world.okello, world.plan(world.okello, 60)) == [pests_60]
    second = world.plan(world.grace, 70)
    expect loaded(world.grace, second) == harvest
    expect listed_requests(world.grace, second, world.group).is_empty()
  })
}

test "a request doesn't cost a neglected group its first turn" {
  with_server(() => {
    world = lone_served_group()
    (okello, id) = (world.okello, asks(world, "pests"))
    _ = add_group(world.grace, world.kasana, ["ach"])
    (pests, harvest) = (world.add_note("pests", 60), world.add_note("harvest", 10))
    acholi = world.add_note("harvest", 30, "ach")

    trip = world.plan(okello, 80)
    expect loaded(okello, trip) == [acholi, harvest] and status(world, id) == "waiting"
    expect listed_requests(okello, trip, world.group)
      == [ListedRequest { id, topic: "pests", notes: [] }]
    close_trip(okello, trip)
    expect trial_load(world, 90) == [acholi, pests]
  })
}

test "groups take turns with their requests, leaving out those that no note could answer" {
  with_server(() => {
    (world, other) = served_district()
    (queens, _, _) = (asks(world, "queens"), asks(world, "pests"), asks(world, "wax"))
    _ = asks(world, "hives", other)
    (pests, wax) = (world.add_note("pests", 30), world.add_note("wax", 10))
    hives = world.add_note("hives", 40)

    expect trial_load(world, 80) == [pests, hives, wax]
    expect trial_load(world, 70) == [pests, hives]
    expect trial_load(world, 69) == [pests, wax]
    expect ids_in(world.okello.get("/requests?needs_recording=true")) == [queens]
  })
}

test "groups that ask the same share a note, but each needs its own receipt" {
  with_server(() => {
    (world, other) = served_district()
    (ours, theirs) = (asks(world, "pests"), asks(world, "pests", other))
    (pests_30, _) = (world.add_note("pests", 30), world.add_note("pests", 35))
    harvest = world.add_note("harvest", 10)

    trip = world.plan(world.okello, 65)
    expect loaded(world.okello, trip) == [pests_30, harvest]
    deliver(world.grace, trip, world.group, [pests_30])
    close_trip(world.okello, trip)
    expect status(world, ours) == "answered" and status(world, theirs) == "waiting"
  })
}

test "a note answers a request whose topic only looks the same" {
  with_server(() => {
    world = lone_served_group()
    okello = world.okello
    (cattle, _) = (world.add_note("ng'ombe", 10), scenes.add_note(okello, "buzz"))
    id = asks(world, "Ng’ombe.")
    expect okello.get("/requests/{id}").text_at("topic") == "Ng’ombe."
    expect not needs_recording(world, id)
    expect refusal(scenes.ask(okello, world.group, "ng'ombe")) == (409, "duplicate")

    trip = world.plan(okello, 10)
    expect loaded(okello, trip) == [cattle]
    expect listed_requests(okello, trip, world.group)
      == [ListedRequest { id, topic: "Ng’ombe.", notes: [cattle] }]
    deliver(world.grace, trip, world.group, [cattle])
    expect status(world, id) == "answered"
  })
}

// A slow model of one group's requests, which works out each status from the whole history. A step
// names a trip or a request by how many came after it.
type Topic = pests | wax | hives | queens
type Pick = Int where 0 <= it <= 3

type Step =
  | ask(Topic)
  | cancel(Pick)
  | plan(officer: Pick, room: Pick)
  | receipt(trip: Pick, note: Pick)
  | close(Pick)
  | withdraw(Pick)
  | move(trip: Pick, to: Pick)

type Steps = List<Step> where it.size <= 20

data KnownNote { id: Text, topic: Topic }

data KnownTrip {
  id: Text,
  notes: List<KnownNote>,
  received: List<KnownNote> = [],
  is_open: Bool = true,
}

data KnownRequest { id: Text, topic: Topic, earlier_trips: Size, is_cancelled: Bool = false }

data History {
  notes: List<KnownNote>,
  withdrawn: List<KnownNote> = [],
  trips: List<KnownTrip> = [],
  requests: List<KnownRequest> = [],
}

fn History.status(self, asked: KnownRequest) -> Status {
  if asked.is_cancelled { return :cancelled }
  later = @trips[asked.earlier_trips..]
  if later.any(trip => trip.received.any(note => note.topic == asked.topic)) { return :answered }
  coming = later.filter(trip => trip.is_open).flat_map(trip => trip.notes)
  if coming.any(note => note.topic == asked.topic and not @withdrawn.has(note)) {
    return :on_the_way
  }

  :waiting
}

fn History.needs_recording(self, asked: KnownRequest) -> Bool {
  covered = @trips.flat_map(trip => if trip.is_open { trip.notes } else { trip.received })
  @status(asked) is :waiting
    and @notes.all(note => note.topic != asked.topic or @withdrawn.has(note) or covered.has(note))
}

fn position(pick: Pick, count: Size) -> Int { count - 1 - pick % count }

fn History.apply(edit self, world: District, step: Step) {
  grace = world.grace
  match step {
    :ask(topic) => {
      reply = scenes.ask(grace, world.group, topic.name)
      open = @requests.filter(asked => @status(asked) is :waiting | :on_the_way)
      if open.any(asked => asked.topic == topic) {
        expect refusal(reply) == (409, "duplicate")
      } else if open.size == 3 {
        expect refusal(reply) == (409, "too_many_requests")
      } else {
        @requests.push(KnownRequest { id: created_id(reply), topic, earlier_trips: @trips.size })
      }
    }
    :cancel(pick) => {
      at = position(pick, @requests.size)
      is_answered = @status(@requests[at]) is :answered
      expect grace.delete("/requests/{@requests[at].id}").status()
        == if is_answered { 409 } else { 204 }
      @requests[at].is_cancelled = not is_answered
    }
    :plan(officer, room) => {
      reply = scenes.plan_trip(
        [grace, world.okello][officer % 2],
        [(world.kasana, "2027-03-02")],
        room * 15,
      )
      if reply.status() == 409 { return }  // The officer has an open trip.
      id = created_id(reply)
      pending = scenes.assigned(grace, id, world.group)
      notes = @notes.filter(note => pending.has(note.id))
      expected = @requests.filter(asked => @status(asked) is :waiting).map(asked => ListedRequest {
        id: asked.id,
        topic: asked.topic.name,
        notes: notes.filter(note => note.topic == asked.topic).map(note => note.id),
      })

      expect listed_requests(grace, id, world.group) == expected
      @trips.push(KnownTrip { id, notes })
    }
    :receipt(pick, which) => {
      edit trip = @trips[position(pick, @trips.size)]
      if trip.notes.is_empty() { return }
      note = trip.notes[which % trip.notes.size]
      deliver(world.grace, trip.id, world.group, [note.id])
      trip.received.push(note)
    }
    :close(pick) => {
      edit trip = @trips[position(pick, @trips.size)]
      close_trip(grace, trip.id)
      trip.is_open = false
    }
    :withdraw(pick) => {
      expect grace.delete("/notes/{@notes[pick].id}").status() == 204
      @withdrawn.push(@notes[pick])
    }
    :move(pick, to) => {
      trip = @trips[position(pick, @trips.size)]
      reply = scenes.move_stop(grace, trip.id, 0, scenes.date_of(to))
      expect reply.status() == if trip.is_open { 200 } else { 409 }
    }
  }
}

test "after any steps, each request is as a slow model says" (steps: Steps) {
  set_time_limit(5m)
  with_server(() => {
    world = set_up_district()
    topics = [Topic.pests, :pests, :wax, :hives]
    var history = History {
      notes: List.filled_by(4, i => KnownNote {
        id: world.add_note(topics[i].name, 10 + i),
        topic: topics[i],
      }),
    }

    opening: List<Step> = [:ask(:pests), :plan(0, 1)]
    for step in opening + steps {
      history.apply(world, step)
      shown = json.decode<Page<RequestView>>(world.grace.get("/requests").body).items
      expect shown.map(item => (item.status, item.needs_recording))
        == history.requests.map(asked => (history.status(asked), history.needs_recording(asked)))
    }
  })
}

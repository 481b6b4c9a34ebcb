// Compares the server's loads with a slow model's. Notes compete for space and expire, and groups
// wait, ask, move and change their languages. Days are counted from the scene's first.
import json
import server/scenarios { TestClient, day, move_clock }
import ./scenes {
  add_group, add_note, add_village, assigned, close_trip, created_id, date_of, deliver, loaded,
  with_server,
}

with scenarios

// The values are few, so that sizes, dates and waits often tie.
type Which = Int where 0 <= it <= 1
type Speech = lug | ach | teo
type Topic = pests | wax | hives
type Bytes = Int where 1 <= it <= 4
type Room = Int where 0 <= it <= 9
type Pick = Int where 0 <= it <= 11

table Span  | days: Int {
  zero      | 0
  one       | 1
  not_quite | 29
  a_month   | 30
  a_year    | 365
}

type Event =
  | upload(Speech, Bytes, lasts: Span, by: Pick?, Topic)
  | ask(Pick, Topic)
  | withdraw(Pick)
  | correct(Pick, village: Which, speaks: (Speech, Speech), is_active: Bool)
  | wait(Span)
  | travel(first: (Which, Span), second: (Which, Span), Room, receipts: [Pick; 2])

type Events = List<Event> where it.size <= 16
type FirstRequests = List<(Pick, Topic)> where it.size <= 8

data KnownNote {
  id: Text,
  speech: Speech,
  bytes: Int,
  until: Int,
  by: Text?,
  topic: Topic,
  is_withdrawn: Bool,
}

data KnownGroup {
  id: Text,
  village: Int,
  speaks: List<Speech>,
  is_active: Bool = true,
  received: List<Text> = [],
  last_served: Int? = none,
}

// The model, written from README.md and NOTES.md. Its groups are in the order that they were
// listed, and its notes in the order that they were uploaded. A stop is a village's position and a
// day, and a waiting request is a group's position and a topic.
data Region {
  villages: List<Text>,
  groups: List<KnownGroup> = [],
  notes: List<KnownNote> = [],
  waiting: List<(Int, Topic)> = [],
  today: Int = 0,
}

fn KnownGroup.wants(self, note: KnownNote, stops: [(Int, Int)]) -> Bool {
  @is_active
    and not note.is_withdrawn
    and @speaks.has(note.speech)
    and note.by != @id
    and not @received.has(note.id)
    and stops.any(((village, on)) => village == @village and on <= note.until)
}

// Scans for the best note that fits and that one of `among` wants. 12 is a multiple of every size.
fn Region.best(
  self,
  stops: [(Int, Int)],
  room: Int,
  chosen: [KnownNote],
  among: [KnownGroup],
  topic: Topic? = none,
) -> KnownNote? {
  left = room - chosen.sum(note => note.bytes)
  @notes
    .filter(note => not chosen.has(note) and note.bytes <= left)
    .filter(note => topic is none or note.topic == topic)
    .filter(note => among.any(group => group.wants(note, stops)))
    .min_by(
      note => (-@groups.count(group => group.wants(note, stops)) * 12 / note.bytes, note.until)
    )
}

fn Region.expected_load(self, stops: [(Int, Int)], room: Int) -> List<KnownNote> {
  var chosen = List<KnownNote>()
  for group in @groups.sorted_by(group => group.last_served else -1) {
    if group.last_served is some(served) and @today - served < 30 { continue }
    if chosen.any(note => group.wants(note, stops)) { continue }
    if @best(stops, room, chosen, [group]) is some(note) { chosen.push(note) }
  }

  answerable =
    @waiting.filter(((at, topic)) => @best(stops, 1000, [], [@groups[at]], topic) is not none)
  for round in 0..3 {
    for i, (at, topic) in answerable {
      if answerable[..i].count(older => older.0 == at) != round { continue }
      if chosen.any(note => note.topic == topic and @groups[at].wants(note, stops)) { continue }
      if @best(stops, room, chosen, [@groups[at]], topic) is some(note) { chosen.push(note) }
    }
  }

  while @best(stops, room, chosen, @groups) is some(note) { chosen.push(note) }
  chosen
}

// Makes a whole trip, and compares its manifest with the model's.
fn Region.travel(edit self, grace: TestClient, stops: [(Int, Int)], room: Int, receipts: [Pick]) {
  route = stops.map(((village, on)) => (copy @villages[village], date_of(on)))
  trip = created_id(scenes.plan_trip(grace, route, room))
  load = @expected_load(stops, room)
  expect loaded(grace, trip) == load.map(note => note.id)

  var deliveries = List<(Int, Text)>()
  for at, group in @groups {
    if not group.is_active or stops.all(stop => stop.0 != group.village) { continue }
    due = load.filter(note => group.wants(note, stops)).map(note => note.id).sorted()
    expect assigned(grace, trip, group.id).sorted() == due
    for note in due { deliveries.push((at, note)) }
  }

  for pick in receipts {
    if deliveries.is_empty() { break }
    (at, note) = deliveries[pick % deliveries.size]
    deliver(grace, trip, @groups[at].id, [note])
    @groups[at].received.push(note)
    @groups[at].last_served = @today  // No stop is before today, so the receipt dates it.
    @waiting.retain(asked => not load.any(sent => sent.id == note and asked == (at, sent.topic)))
  }

  close_trip(grace, trip)
}

fn Region.apply(edit self, edit grace: TestClient, event: Event) {
  match event {
    :upload(speech, bytes, lasts, maker, topic) => {
      (until, by) = (@today + lasts.days, maker.map(pick => @groups[pick % @groups.size].id))
      audio = List.filled(bytes, u8(@notes.size))
      id = add_note(grace, audio, speech.name, date_of(until), topic.name, by else "")
      @notes.push(KnownNote { id, speech, bytes, until, by, topic, is_withdrawn: false })
    }
    :ask(pick, topic) => {
      at = pick % @groups.size
      status = scenes.ask(grace, @groups[at].id, topic.name).status()
      expect status == if @waiting.has((at, topic)) { 409 } else { 201 }
      if status == 201 { @waiting.push((at, topic)) }
    }
    :withdraw(pick) => {
      edit note = @notes[pick % @notes.size]
      expect grace.delete("/notes/{note.id}").status() == 204
      note.is_withdrawn = true
    }
    :correct(pick, village, (first, second), is_active) => {
      edit group = @groups[pick % @groups.size]
      group = KnownGroup { ..group, village, speaks: [first, second], is_active }
      patch = json.object()
        .put("village", @villages[village])
        .put("languages", group.speaks.map(speech => "{speech.name}"))
        .put("is_active", is_active)
      expect grace.patch("/groups/{group.id}", patch.finish()).status() == 200
    }
    :wait(span) => {
      move_clock(day * span.days)
      @today += span.days
      grace = scenes.coordinator()  // The last session may have expired.
    }
    :travel(first, second, room, receipts) => {
      stops = [first, second].map(((village, ahead)) => (Int(village), @today + ahead.days))
      @travel(grace, stops, room, receipts)
    }
  }
}

test "whatever happens over the months, each load is the one that a slow model packs" (
  first_requests: FirstRequests,
  events: Events,
) {
  set_time_limit(5m)
  with_server(() => {
    var grace = scenes.coordinator()
    var region = Region { villages: [add_village(grace, "Kasana"), add_village(grace, "Pabbo")] }
    for at, speech in [Speech.lug, :ach, :teo, :lug] {
      id = add_group(grace, region.villages[at % 2], [speech.name])
      region.groups.push(KnownGroup { id, village: at % 2, speaks: [speech] })
    }

    for speech in Speech.all {
      for bytes in 2..=4 {
        region.apply(edit grace, :upload(speech, bytes, :a_year, none, Topic.all[bytes - 2]))
      }
    }

    for (pick, topic) in first_requests { region.apply(edit grace, :ask(pick, topic)) }

    for event in events {
      region.apply(edit grace, event)

      // A trip with room for everything, and no receipts, shows the whole order after each event.
      region.travel(grace, [(1, region.today), (0, region.today)], 1000, [])
    }
  })
}

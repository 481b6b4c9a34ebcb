import server/scenarios { day, move_clock }
import ./scenes {
  add_group, add_note, add_village, assigned, close_trip, created_id, loaded, send_receipts,
  set_up_district, with_server,
}

test "a group that was served gets a first turn again when its thirtieth day begins in Uganda"
    with scenarios {
  with_server(() => {
    world = set_up_district()
    okello = world.okello
    acholi = add_group(world.grace, world.kasana, ["ach"])
    (for_acholi, for_other) = (add_note(okello, "one", "ach"), add_note(okello, "two"))
    served = world.plan(okello)
    expect send_receipts(okello, served, acholi, [for_acholi]).status() == 204  // on March 1
    move_clock(day)
    expect send_receipts(okello, served, world.group, [for_other]).status() == 204
    close_trip(okello, served)

    // Only one of these fits, and the costly one goes only as a first turn.
    (cheap, costly) = (add_note(okello, "a"), add_note(okello, "large", "ach"))
    for (pause, expected) in [(day * 28 + 11h, cheap), (1h, costly)] {
      move_clock(pause)  // to 23:00 on March 30, and then to midnight
      officer = scenes.log_in("okello")
      trip = created_id(scenes.plan_trip(officer, [(world.kasana, "2027-06-01")], 5))
      expect loaded(officer, trip) == [expected]
      close_trip(officer, trip)
    }
  })
}

test "a note goes out on its last useful day, but only to a stop on that day" with scenarios {
  with_server(() => {
    world = set_up_district()
    pabbo = add_village(world.grace, "Pabbo")
    later = add_group(world.grace, pabbo, ["lug"])
    note = add_note(world.okello, "last day", until: "2027-03-01")

    move_clock(11h)  // to 23:00
    route: List<(Text, Text)> = [(world.kasana, "2027-03-01"), (pabbo, "2027-03-02")]
    trip = created_id(scenes.plan_trip(world.okello, route))
    expect assigned(world.okello, trip, world.group) == [note]
    expect assigned(world.okello, trip, later).is_empty()
  })
}

test "groups that have waited equally long take turns as they were listed, whatever the route"
    with scenarios {
  with_server(() => {
    world = set_up_district()
    (okello, pabbo) = (world.okello, add_village(world.grace, "Pabbo"))
    _ = add_group(world.grace, pabbo, ["ach"])
    _ = add_group(world.grace, world.kasana, ["teo"])

    // By groups per byte, these would go in the opposite order.
    turns = [add_note(okello, "ccc"), add_note(okello, "bb", "ach"), add_note(okello, "a", "teo")]
    for (first, second) in [(pabbo, world.kasana), (world.kasana, pabbo)] {
      trip = created_id(scenes.plan_trip(okello, [(first, "2027-03-02"), (second, "2027-03-03")]))
      expect loaded(okello, trip) == turns
      close_trip(okello, trip)
    }
  })
}

// There are two officers, two groups in villages of their own, and two notes. A step names a trip
// by how many were planned after it.
type Which = Int where 0 <= it <= 1
type Age = Int where 0 <= it <= 2

type Step =
  | plan(officer: Which, first: Which, second: Which)
  | receipt(Age, group: Which, note: Which)
  | close(Age)

type Steps = List<Step> where it.size <= 20

// A pair is a group and a note.
data ModelTrip { id: Text, officer: Int, pairs: List<(Int, Int)>, is_open: Bool = true }
data Model { trips: List<ModelTrip> = [], received: List<(Int, Int)> = [] }

fn Model.is_eligible(self, pair: (Int, Int)) -> Bool {
  not @received.has(pair) and not @trips.any(trip => trip.is_open and trip.pairs.has(pair))
}

test "after any trips, receipts and closings, just the eligible notes go out" (steps: Steps)
    with scenarios {
  set_time_limit(5m)
  with_server(() => {
    world = set_up_district()
    (grace, pabbo) = (world.grace, add_village(world.grace, "Pabbo"))
    (officers, villages) = ([grace, world.okello], [world.kasana, pabbo])
    groups = [world.group, add_group(grace, pabbo, ["lug"])]
    notes = [add_note(grace, "one"), add_note(grace, "two")]

    var model = Model {}
    opening: List<Step> = [:plan(0, 0, 1)]
    for step in opening + steps {
      match step {
        :plan(officer, first, second) => {
          reply = scenes.plan_trip(officers[officer], [
            (villages[first], "2027-03-02"),
            (villages[second], "2027-03-03"),
          ])
          if model.trips.any(trip => trip.is_open and trip.officer == officer) {
            expect reply.status() == 409
            continue
          }

          var trip = ModelTrip { id: created_id(reply), officer, pairs: [] }
          for group in [first, second] {
            due = [0, 1].filter(note => model.is_eligible((group, note)))
            expect assigned(grace, trip.id, groups[group]) == due.map(note => notes[note])
            for note in due { trip.pairs.push((group, note)) }
          }

          model.trips.insert(0, trip)
        }
        :receipt(age, group, note) => {
          trip = model.trips[age % model.trips.size]
          status = send_receipts(grace, trip.id, groups[group], [notes[note]]).status()
          expect status == if trip.pairs.has((group, note)) { 204 } else { 400 }
          if status == 204 { model.received.push((group, note)) }
        }
        :close(age) => {
          at = age % model.trips.size
          close_trip(grace, model.trips[at].id)
          model.trips[at].is_open = false
        }
      }
    }
  })
}

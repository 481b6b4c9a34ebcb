// Compares the server with a slow model of which notes are held by receipts and open trips. There's
// room for every note, and no time passes.
import server/scenarios
import ./scenes {
  add_group, add_note, add_village, assigned, close_trip, created_id, send_receipts,
  set_up_district, with_server,
}

with scenarios

// There are two officers, two groups in villages of their own, and two notes. A step names a trip
// by how many were planned after it.
type Which = Int where 0 <= it <= 1
type Age = Int where 0 <= it <= 2

type Step =
  | plan(officer: Which, first: Which, second: Which)
  | receipt(Age, group: Which, note: Which)
  | close(Age)
  | move(Age, position: Which)

type Steps = List<Step> where it.size <= 20

// A pair is a group and a note.
data ModelTrip { id: Text, officer: Int, pairs: List<(Int, Int)>, is_open: Bool = true }
data Model { trips: List<ModelTrip> = [], received: List<(Int, Int)> = [] }

fn Model.is_eligible(self, pair: (Int, Int)) -> Bool {
  not @received.has(pair) and not @trips.any(trip => trip.is_open and trip.pairs.has(pair))
}

test "after any trips, receipts and closings, just the eligible notes go out" (steps: Steps) {
  set_time_limit(5m)
  with_server(() => {
    world = set_up_district()
    (grace, pabbo) = (world.grace, add_village(world.grace, "Pabbo"))
    (officers, villages) = ([grace, world.okello], [world.kasana, pabbo])
    groups = [world.group, add_group(grace, pabbo, ["lug"])]
    notes = [add_note(grace, "one"), add_note(grace, "two")]

    var model = Model {}
    opening: List<Step> = [:plan(0, 0, 1)]
    for step in opening + steps {
      match step {
        :plan(officer, first, second) => {
          reply = scenes.plan_trip(officers[officer], [
            (villages[first], "2027-03-02"),
            (villages[second], "2027-03-03"),
          ])
          if model.trips.any(trip => trip.is_open and trip.officer == officer) {
            expect reply.status() == 409
            continue
          }

          var trip = ModelTrip { id: created_id(reply), officer, pairs: [] }
          for group in [first, second] {
            due = [0, 1].filter(note => model.is_eligible((group, note)))
            expect assigned(grace, trip.id, groups[group]) == due.map(note => notes[note])
            for note in due { trip.pairs.push((group, note)) }
          }

          model.trips.insert(0, trip)
        }
        :receipt(age, group, note) => {
          trip = model.trips[age % model.trips.size]
          status = send_receipts(grace, trip.id, groups[group], [notes[note]]).status()
          expect status == if trip.pairs.has((group, note)) { 204 } else { 400 }
          if status == 204 { model.received.push((group, note)) }
        }
        :close(age) => {
          at = age % model.trips.size
          close_trip(grace, model.trips[at].id)
          model.trips[at].is_open = false
        }
        :move(age, position) => {
          trip = model.trips[age % model.trips.size]
          status = scenes.move_stop(grace, trip.id, position, "2027-03-09").status()
          expect status == if trip.is_open { 200 } else { 409 }
        }
      }
    }
  })
}

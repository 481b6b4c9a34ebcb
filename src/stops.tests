import json
import tasks
import server/scenarios { Reply, day, kill, move_clock, start }
import ./scenes {
  District, add_group, add_note, assigned, close_trip, created_id, date_of, deliver, loaded,
  new_officer, refusal, with_server,
}

with scenarios

// Group A is in village X, and B is in Y. Both understand notes m and n.
data Tour { world: District, x: Text, y: Text, a: Text, b: Text, m: Text, n: Text, trip: Text = "" }

fn unplanned_tour(useful_until: [Int; 2] = [90, 90]) -> Tour {
  world = scenes.set_up_district()
  y = scenes.add_village(world.grace, "Pabbo")
  Tour {
    x: world.kasana,
    y,
    a: world.group,
    b: add_group(world.grace, y, ["lug"]),
    m: add_note(world.okello, "m", until: date_of(useful_until[0])),
    n: add_note(world.okello, "n", until: date_of(useful_until[1])),
    world,
  }
}

fn Tour.plan(edit self, stops: [(Text, Int)]) {
  route = stops.map(((village, on)) => (copy village, date_of(on)))
  @trip = created_id(scenes.plan_trip(@world.okello, route))
}

fn usual_tour() -> Tour {
  var tour = unplanned_tour()
  tour.plan([(tour.x, 1), (tour.y, 2)])
  tour
}

fn Tour.wait(edit self, days: Int) {
  move_clock(day * days)
  @world.okello = scenes.log_in("okello")  // The last session may have expired.
}

fn Tour.move(self, position: Int, to: Int) -> Reply {
  scenes.move_stop(@world.okello, @trip, position, date_of(to))
}

fn Tour.shown(self) -> Reply { @world.okello.get("/trips/{@trip}") }
fn Tour.manifest(self) -> Reply { @world.okello.get("/trips/{@trip}/manifest") }
fn Tour.group(self, id: Str) -> Reply { @world.okello.get("/groups/{id}") }

// Reads an id and a day of the scene from each item of a reply's list.
fn dated(reply: Reply, list: Str, id: Str, date: Str = "date") -> List<(Text, Int)> {
  body = json.parse(reply.body)
  body.at(list).items().map(item => {
    (item.at(id).decode<Text>(), time.days_between(scenes.first_day, item.at(date).decode<Date>()))
  })
}

fn Tour.route(self) -> List<(Text, Int)> { dated(@shown(), "route", "village") }
fn Tour.visits(self) -> List<(Text, Int)> { dated(@manifest(), "visits", "group") }

fn Tour.receipts(self, group: Str) -> List<(Text, Int)> {
  dated(@world.okello.get("/groups/{group}/receipts"), "items", "note", "delivered_on").sorted()
}

test "a stop keeps its place in the route, and its visit takes the new day" {
  with_server(() => {
    tour = usual_tour()
    (planned, load) = (tour.shown().body, tour.manifest().json_at("load"))
    moved = tour.move(0, to: 5)
    expect moved.status() == 200 and moved.body == tour.shown().body
    expect moved.body == planned.replace(date_of(1), date_of(5))
    expect tour.route() == [(tour.x, 5), (tour.y, 2)]
    expect tour.visits() == [(tour.b, 2), (tour.a, 5)]
    for group in [tour.a, tour.b] {
      expect assigned(tour.world.okello, tour.trip, group) == [tour.m, tour.n]
    }

    manifest = tour.manifest()
    expect manifest.json_at("load") == load
    again = tour.move(0, to: 5)
    expect again.status() == 200 and again.body == moved.body
    kill()
    start([])
    expect tour.manifest().body == manifest.body
  })
}

test "a day that's corrected afterwards dates the receipts, and so when a group is neglected" {
  with_server(() => {
    var tour = usual_tour()
    tour.wait(9)
    expect tour.move(0, to: 5).status() == 200
    for group in [tour.a, tour.b] { deliver(tour.world.okello, tour.trip, group, [tour.m]) }
    expect tour.receipts(tour.a) == [(tour.m, 5)] and tour.receipts(tour.b) == [(tour.m, 2)]

    for (days, is_neglected) in [(25, "false"), (1, "true")] {
      tour.wait(days)  // to day 34, and then to day 35
      expect tour.group(tour.a).json_at("is_neglected") == is_neglected
      expect tour.group(tour.b).json_at("is_neglected") == "true"
    }
  })
}

test "a move needs a real date, no earlier than the day that the trip was planned in Uganda" {
  with_server(() => {
    var tour = unplanned_tour()
    (pause, planned) = each((0h, 0), (12h, 1))  // In 12 hours it's day 1 in Uganda, but not in UTC.
    move_clock(pause)
    tour.plan([(tour.x, 1), (tour.y, 2)])
    tour.wait(9)
    expect tour.move(1, to: planned).status() == 200
    expect tour.move(1, to: planned - 1).status() == 400
    for body in [`{"date":"2030-02-30"}`, `{"date":null}`, `{}`, ""] {
      expect tour.world.okello.patch("/trips/{tour.trip}/stops/1", body).status() == 400
    }

    expect tour.visits().sorted() == [(tour.a, 1), (tour.b, planned)]
  })
}

test "a visit follows the earliest of its village's stops" {
  with_server(() => {
    var tour = unplanned_tour()
    tour.plan([(tour.x, 1), (tour.y, 2), (tour.x, 4)])
    expect tour.move(0, to: 6).status() == 200 and tour.visits() == [(tour.b, 2), (tour.a, 4)]
    expect tour.move(2, to: 8).status() == 200 and tour.visits() == [(tour.b, 2), (tour.a, 6)]
  })
}

test "a receipt keeps its date, even if it's sent again after a move" {
  with_server(() => {
    var tour = usual_tour()
    tour.wait(1)
    deliver(tour.world.okello, tour.trip, tour.a, [tour.m])
    expect tour.move(0, to: 5).status() == 200
    tour.wait(2)
    deliver(tour.world.okello, tour.trip, tour.a, [tour.m, tour.n])
    expect tour.receipts(tour.a) == [(tour.m, 1), (tour.n, 3)]
    expect tour.group(tour.a).text_at("last_served") == date_of(3)
  })
}

test "no note, group or request joins a trip when a stop moves" {
  with_server(() => {
    tour = usual_tour()
    (grace, okello) = (tour.world.grace, tour.world.okello)
    to_y = json.object().put("village", tour.y).finish()
    expect grace.patch("/groups/{tour.a}", to_y).status() == 200
    _ = add_group(grace, tour.x, ["lug"])
    _ = add_note(okello, "o", until: date_of(90))
    asked = created_id(scenes.ask(okello, tour.a, "harvest"))

    expect tour.move(0, to: 5).status() == 200 and tour.visits() == [(tour.b, 2), (tour.a, 5)]
    expect tour.manifest().text_at("visits.1.village_name") == "Kasana"
    expect loaded(okello, tour.trip) == [tour.m, tour.n]
    expect assigned(okello, tour.trip, tour.a) == [tour.m, tour.n]
    expect scenes.listed_requests(okello, tour.trip, tour.a).is_empty()
    expect okello.get("/requests/{asked}").text_at("status") == "waiting"
  })
}

test "only its officer or a coordinator moves a stop, and only on an open trip" {
  with_server(() => {
    tour = usual_tour()
    grace = tour.world.grace
    expect scenes.move_stop(new_officer(grace, "amina"), tour.trip, 0, date_of(5)).status() == 403
    expect tour.visits() == [(tour.a, 1), (tour.b, 2)]
    expect scenes.move_stop(grace, tour.trip, 0, date_of(5)).status() == 200
    expect scenes.move_stop(grace, "nothing", 0, date_of(5)).status() == 404
    for position in [2, -1, Int.max_value()] { expect tour.move(position, to: 5).status() == 404 }

    close_trip(grace, tour.trip)
    for to in [5, 6] { expect refusal(tour.move(0, to)) == (409, "trip_closed") }
    expect tour.visits() == [(tour.b, 2), (tour.a, 5)]
  })
}

test "a move with several faults is refused for the first" {
  with_server(() => {
    world = scenes.set_up_district()
    (okello, amina) = (world.okello, new_officer(world.grace, "amina"))
    trip = world.plan(okello)
    close_trip(okello, trip)

    expect amina.patch("/trips/nothing/stops/5", `{}`).status() == 400
    expect scenes.move_stop(amina, "nothing", 5, date_of(-1)).status() == 404
    expect scenes.move_stop(amina, trip, 5, date_of(-1)).status() == 403
    expect scenes.move_stop(okello, trip, 5, date_of(-1)).status() == 404
    expect refusal(scenes.move_stop(okello, trip, 0, date_of(-1))) == (409, "trip_closed")
  })
}

test "a visit can't move past a pending note's last useful day, even if the note is withdrawn" {
  with_server(() => {
    tour = usual_tour()
    deliver(tour.world.okello, tour.trip, tour.a, [tour.m])
    deliver(tour.world.okello, tour.trip, tour.b, [tour.n])
    if each(false, true) {
      expect tour.world.okello.delete("/notes/{tour.n}").status() == 204
    }

    expect tour.move(0, to: 90).status() == 200

    before = (tour.shown().body, tour.manifest().body)
    expect refusal(tour.move(0, to: 91)) == (409, "note_too_late")
    expect (tour.shown().body, tour.manifest().body) == before

    // B still waits for m, but in another village.
    deliver(tour.world.okello, tour.trip, tour.a, [tour.n])
    expect tour.move(0, to: 91).status() == 200
    expect scenes.move_stop(tour.world.okello, tour.trip, 0, "9999-12-31").status() == 200
  })
}

test "a stop can move past a note's last day while another gets there in time for every group" {
  with_server(() => {
    var tour = unplanned_tour()
    c = add_group(tour.world.grace, tour.x, ["lug"])
    tour.plan([(tour.x, 1), (tour.x, 4)])
    expect tour.move(0, to: 91).status() == 200
    deliver(tour.world.okello, tour.trip, tour.a, [tour.m, tour.n])
    expect refusal(tour.move(1, to: 92)) == (409, "note_too_late")
    expect tour.visits() == [(tour.a, 4), (c, 4)]
  })
}

// The note and the last useful day that a refused move names.
fn late_note(reply: Reply) -> (Text, Text) {
  expect refusal(reply) == (409, "note_too_late")
  (reply.text_at("note"), reply.text_at("latest_date"))
}

test "a refused move names the pending note that expires first, and its last useful day" {
  with_server(() => {
    world = scenes.set_up_district()
    okello = world.okello
    k = add_note(okello, "k", until: date_of(6))
    (m, n) = (add_note(okello, "m", until: date_of(3)), add_note(okello, "n", until: date_of(3)))
    trip = world.plan(okello)
    expect late_note(scenes.move_stop(okello, trip, 0, date_of(8))) == (m, date_of(3))
    expect okello.delete("/notes/{m}").status() == 204
    for (note, last_day) in [(m, 3), (n, 3), (k, 6)] {
      expect late_note(scenes.move_stop(okello, trip, 0, date_of(8))) == (note, date_of(last_day))
      if note != k { deliver(okello, trip, world.group, [note]) }
    }

    expect okello.get("/trips/{trip}").text_at("route.0.date") == date_of(1)
    expect scenes.move_stop(okello, trip, 0, date_of(6)).status() == 200
  })
}

test "a note that another trip has since delivered still holds a visit back" {
  with_server(() => {
    var tour = usual_tour()
    (okello, earlier) = (copy tour.world.okello, copy tour.trip)
    close_trip(okello, earlier)
    tour.plan([(tour.x, 1)])
    deliver(okello, earlier, tour.a, [tour.m, tour.n])
    expect late_note(tour.move(0, to: 91)) == (tour.m, date_of(90))
  })
}

test "two stops in one village that move at once both count" {
  with_server(() => {
    var tour = unplanned_tour()
    tour.plan([(tour.x, 1), (tour.x, 2)])
    statuses = simulate(only: [], () => tasks.map_index(2, i => tour.move(i, to: 5 + i).status()))
    expect statuses == [200, 200]
    expect tour.route() == [(tour.x, 5), (tour.x, 6)] and tour.visits() == [(tour.a, 5)]
  })
}

test "two moves at once can't make a note late between them" {
  with_server(() => {
    var tour = unplanned_tour()
    tour.plan([(tour.x, 1), (tour.x, 1)])
    statuses = simulate(only: [], () => tasks.map_index(2, i => tour.move(i, to: 91).status()))
    expect statuses.sorted() == [200, 409] and tour.visits() == [(tour.a, 1)]
  })
}

test "a move that races a receipt and a closing comes wholly before or after each" {
  with_server(() => {
    var tour = usual_tour()
    tour.wait(99)
    statuses = simulate(only: [], () => tasks.map_index(3, i => match i {
      0 => tour.move(0, to: 91).status()
      1 => scenes.send_receipts(tour.world.okello, tour.trip, tour.a, [tour.m, tour.n]).status()
      else => tour.world.okello.post("/trips/{tour.trip}/close", "").status()
    }))

    // Only a move that comes after the receipts and before the closing is allowed.
    expect statuses == [200, 204, 200] or statuses == [409, 204, 200]
    on = if statuses[0] == 200 { 91 } else { 1 }
    expect tour.route()[0] == (tour.x, on) and tour.visits().has((tour.a, on))
    expect tour.receipts(tour.a) == [(tour.m, 1), (tour.n, 1)]
    expect tour.shown().json_at("closed_at") != "null"
  })
}

// A slow model of one trip. A visit takes the day of its village's earliest stop, and a move is
// refused if it's to before the trip was planned, or would make a pending note late. The route is
// X, Y and X again, and the groups are A, B and C, which is in X.
type Place = Int where 0 <= it <= 2
type Which = Int where 0 <= it <= 1
type Day = Int where -1 <= it <= 7

type Step = move(Place, to: Day) | receipt(group: Place, note: Which) | wait
type Steps = List<Step> where it.size <= 20

const last_days: [Int; 2] = [2, 5]

// Pairs are a group and a note. B is reached too late for note 0.
data Journey {
  stops: List<Int> = [1, 3, 4],
  pending: List<(Int, Int)> = [(0, 0), (0, 1), (1, 1), (2, 0), (2, 1)],
  delivered_on: Map<(Int, Int), Int> = Map(),
  today: Int = 0,
}

fn Journey.visit_day(self, group: Int) -> Int {
  if group == 1 { @stops[1] } else { min(@stops[0], @stops[2]) }
}

// These two return the status that the step should get.
fn Journey.move(edit self, position: Int, to: Int) -> Int {
  if to < 0 { return 400 }
  was = replace(edit @stops[position], to)
  if @pending.all(((group, note)) => @visit_day(group) <= last_days[note]) { return 200 }
  @stops[position] = was
  409
}

fn Journey.receive(edit self, pair: (Int, Int)) -> Int {
  if @pending.has(pair) { @delivered_on[pair] = min(@visit_day(pair.0), @today) }
  @pending.retain(other => other != pair)
  if @delivered_on.has(pair) { 204 } else { 400 }
}

test "after any moves and receipts, the dates and notes are as a slow model says" (steps: Steps) {
  set_time_limit(5m)
  with_server(() => {
    var tour = unplanned_tour(last_days), model = Journey {}
    groups = [tour.a, tour.b, add_group(tour.world.grace, tour.x, ["lug"])]
    notes = [tour.m, tour.n]
    tour.plan([(tour.x, 1), (tour.y, 3), (tour.x, 4)])

    // Another trip visits X too, and its dates stay as they are.
    other = "/trips/{tour.world.plan(tour.world.grace)}/manifest"
    others_plan = tour.world.okello.get(other).body

    for step in steps {
      match step {
        :move(position, to) => expect tour.move(position, to).status() == model.move(position, to)
        :receipt(group, note) => {
          reply = scenes.send_receipts(tour.world.okello, tour.trip, groups[group], [notes[note]])
          expect reply.status() == model.receive((group, note))
        }
        :wait => {
          tour.wait(2)
          model.today += 2
        }
      }

      expect tour.route().map(stop => stop.1) == model.stops
      visits = List.filled_by(3, at => (copy groups[at], model.visit_day(at)))
      expect tour.visits() == visits.sorted_by(visit => visit.1)
    }

    expect tour.world.okello.get(other).body == others_plan
    for at, group in groups {
      pending = model.pending.filter(pair => pair.0 == at).map(pair => notes[pair.1])
      expect assigned(tour.world.okello, tour.trip, group) == pending
      expect tour.receipts(group) == [0, 1].filter_map(note => {
        model.delivered_on.get((at, note)).map(on => (copy notes[note], on))
      })
    }
  })
}

// Sizes vary so that notes aren't loaded in the order of their age. Of groups A, B and C, only C
// understands Acholi.
data DrawnNote { last_day: Place, size: Place, is_acholi: Bool, has_receipt: [Bool; 3] }
type DrawnNotes = List<DrawnNote> where 2 <= it.size <= 8

test "whatever is pending, a refusal names the first note to expire and the last day that works" (
  drawn: DrawnNotes,
) {
  set_time_limit(5m)
  with_server(() => {
    var tour = unplanned_tour([0, 0])
    groups = [tour.a, tour.b, add_group(tour.world.grace, tour.x, ["lug", "ach"])]
    notes = List.filled_by(drawn.size, at => {
      (note, audio) = (drawn[at], "{at}".repeat(1 + drawn[at].size))
      language = if note.is_acholi { "ach" } else { "lug" }
      add_note(tour.world.okello, audio, language, date_of(1 + note.last_day))
    })

    tour.plan([(tour.x, 1), (tour.y, 1)])
    var first: (Text, Int)? = none
    for at, note in drawn {
      for group in (if note.is_acholi { 2 } else { 0 })..3 {
        if note.has_receipt[group] {
          deliver(tour.world.okello, tour.trip, groups[group], [notes[at]])
        } else if groups[group] != tour.b and 1 + note.last_day < (first?.1 else 9) {
          first = (notes[at], 1 + note.last_day)
        }
      }
    }

    if first is some((note, last_day)) {
      for to in [9, last_day + 1] {
        expect late_note(tour.move(0, to)) == (note, date_of(last_day))
      }
    }

    expect tour.move(0, to: first?.1 else 9).status() == 200
  })
}

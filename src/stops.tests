import json
import server/scenarios { Reply, day, kill, move_clock, start }
import ./scenes {
  District, add_group, add_note, assigned, close_trip, created_id, date_of, loaded, new_officer,
  with_server,
}

with scenarios

// Group A is in village X, and B is in Y. Notes m and n are useful until day 90.
data Tour { world: District, x: Text, y: Text, a: Text, b: Text, m: Text, n: Text, trip: Text = "" }

fn unplanned_tour() -> Tour {
  world = scenes.set_up_district()
  y = scenes.add_village(world.grace, "Pabbo")
  Tour {
    x: world.kasana,
    y,
    a: world.group,
    b: add_group(world.grace, y, ["lug"]),
    m: add_note(world.okello, "m", until: date_of(90)),
    n: add_note(world.okello, "n", until: date_of(90)),
    world,
  }
}

fn Tour.plan(edit self, stops: [(Text, Int)]) {
  route = stops.map(((village, on)) => (copy village, date_of(on)))
  @trip = created_id(scenes.plan_trip(@world.okello, route))
}

fn usual_tour() -> Tour {
  var tour = unplanned_tour()
  tour.plan([(tour.x, 1), (tour.y, 2)])
  tour
}

fn Tour.wait(edit self, days: Int) {
  move_clock(day * days)
  @world.okello = scenes.log_in("okello")  // The last session may have expired.
}

fn Tour.move(self, position: Int, to: Int) -> Reply {
  scenes.move_stop(@world.okello, @trip, position, date_of(to))
}

fn Tour.deliver(self, group: Str, notes: [Text]) {
  expect scenes.send_receipts(@world.okello, @trip, group, notes).status() == 204
}

fn Tour.shown(self) -> Reply { @world.okello.get("/trips/{@trip}") }
fn Tour.manifest(self) -> Reply { @world.okello.get("/trips/{@trip}/manifest") }
fn Tour.group(self, id: Str) -> Reply { @world.okello.get("/groups/{id}") }

// Reads an id and a day of the scene from each item of a reply's list.
fn dated(reply: Reply, list: Str, id: Str, date: Str = "date") -> List<(Text, Int)> {
  body = json.parse(reply.body)
  body.at(list).items().map(item => {
    (item.at(id).decode<Text>(), time.days_between(scenes.first_day, item.at(date).decode<Date>()))
  })
}

fn Tour.route(self) -> List<(Text, Int)> { dated(@shown(), "route", "village") }
fn Tour.visits(self) -> List<(Text, Int)> { dated(@manifest(), "visits", "group") }

fn Tour.receipts(self, group: Str) -> List<(Text, Int)> {
  dated(@world.okello.get("/groups/{group}/receipts"), "items", "note", "delivered_on").sorted()
}

fn refusal(reply: Reply) -> (Int, Text) { (reply.status(), reply.text_at("error")) }

test "a stop keeps its place in the route, and its visit takes the new day" {
  with_server(() => {
    tour = usual_tour()
    (planned, load) = (tour.shown().body, tour.manifest().json_at("load"))
    moved = tour.move(0, to: 5)
    expect moved.status() == 200 and moved.body == tour.shown().body
    expect moved.body == planned.replace(date_of(1), date_of(5))
    expect tour.route() == [(tour.x, 5), (tour.y, 2)]
    expect tour.visits() == [(tour.b, 2), (tour.a, 5)]
    for group in [tour.a, tour.b] {
      expect assigned(tour.world.okello, tour.trip, group) == [tour.m, tour.n]
    }

    manifest = tour.manifest()
    expect manifest.json_at("load") == load
    again = tour.move(0, to: 5)
    expect again.status() == 200 and again.body == moved.body
    kill()
    start([])
    expect tour.manifest().body == manifest.body
  })
}

test "a day that's corrected afterwards dates the receipts, and so when a group is neglected" {
  with_server(() => {
    var tour = usual_tour()
    tour.wait(9)
    expect tour.move(0, to: 5).status() == 200
    for group in [tour.a, tour.b] { tour.deliver(group, [tour.m]) }
    expect tour.receipts(tour.a) == [(tour.m, 5)] and tour.receipts(tour.b) == [(tour.m, 2)]

    for (days, is_neglected) in [(25, "false"), (1, "true")] {
      tour.wait(days)  // to day 34, and then to day 35
      expect tour.group(tour.a).json_at("is_neglected") == is_neglected
      expect tour.group(tour.b).json_at("is_neglected") == "true"
    }
  })
}

test "a move needs a real date, no earlier than the day that the trip was planned in Uganda" {
  with_server(() => {
    var tour = unplanned_tour()
    (pause, planned) = each((0h, 0), (12h, 1))  // In 12 hours it's day 1 in Uganda, but not in UTC.
    move_clock(pause)
    tour.plan([(tour.x, 1), (tour.y, 2)])
    tour.wait(9)
    expect tour.move(1, to: planned).status() == 200
    expect tour.move(1, to: planned - 1).status() == 400
    for body in [`{"date":"2030-02-30"}`, `{"date":null}`, `{}`, ""] {
      expect tour.world.okello.patch("/trips/{tour.trip}/stops/1", body).status() == 400
    }

    expect tour.visits().sorted() == [(tour.a, 1), (tour.b, planned)]
  })
}

test "a visit follows the earliest of its village's stops" {
  with_server(() => {
    var tour = unplanned_tour()
    tour.plan([(tour.x, 1), (tour.y, 2), (tour.x, 4)])
    expect tour.move(0, to: 6).status() == 200 and tour.visits() == [(tour.b, 2), (tour.a, 4)]
    expect tour.move(2, to: 8).status() == 200 and tour.visits() == [(tour.b, 2), (tour.a, 6)]
  })
}

test "a receipt keeps its date, even if it's sent again after a move" {
  with_server(() => {
    var tour = usual_tour()
    tour.wait(1)
    tour.deliver(tour.a, [tour.m])
    expect tour.move(0, to: 5).status() == 200
    tour.wait(2)
    tour.deliver(tour.a, [tour.m, tour.n])
    expect tour.receipts(tour.a) == [(tour.m, 1), (tour.n, 3)]
    expect tour.group(tour.a).text_at("last_served") == date_of(3)
  })
}

test "no note, group or request joins a trip when a stop moves" {
  with_server(() => {
    tour = usual_tour()
    (grace, okello) = (tour.world.grace, tour.world.okello)
    to_y = json.object().put("village", tour.y).finish()
    expect grace.patch("/groups/{tour.a}", to_y).status() == 200
    _ = add_group(grace, tour.x, ["lug"])
    _ = add_note(okello, "o", until: date_of(90))
    asked = created_id(scenes.ask(okello, tour.a, "harvest"))

    expect tour.move(0, to: 5).status() == 200 and tour.visits() == [(tour.b, 2), (tour.a, 5)]
    expect tour.manifest().text_at("visits.1.village_name") == "Kasana"
    expect loaded(okello, tour.trip) == [tour.m, tour.n]
    expect assigned(okello, tour.trip, tour.a) == [tour.m, tour.n]
    expect scenes.listed_requests(okello, tour.trip, tour.a).is_empty()
    expect okello.get("/requests/{asked}").text_at("status") == "waiting"
  })
}

test "only its officer or a coordinator moves a stop, and only on an open trip" {
  with_server(() => {
    tour = usual_tour()
    grace = tour.world.grace
    expect scenes.move_stop(new_officer(grace, "amina"), tour.trip, 0, date_of(5)).status() == 403
    expect tour.visits() == [(tour.a, 1), (tour.b, 2)]
    expect scenes.move_stop(grace, tour.trip, 0, date_of(5)).status() == 200
    expect scenes.move_stop(grace, "nothing", 0, date_of(5)).status() == 404
    for position in [2, -1, Int.max_value()] { expect tour.move(position, to: 5).status() == 404 }

    close_trip(grace, tour.trip)
    for to in [5, 6] { expect refusal(tour.move(0, to)) == (409, "trip_closed") }
    expect tour.visits() == [(tour.b, 2), (tour.a, 5)]
  })
}

test "a visit can't move past a pending note's last useful day, even if the note is withdrawn" {
  with_server(() => {
    tour = usual_tour()
    tour.deliver(tour.a, [tour.m])
    tour.deliver(tour.b, [tour.n])
    if each(false, true) {
      expect tour.world.okello.delete("/notes/{tour.n}").status() == 204
    }

    expect tour.move(0, to: 90).status() == 200

    before = (tour.shown().body, tour.manifest().body)
    expect refusal(tour.move(0, to: 91)) == (409, "note_too_late")
    expect (tour.shown().body, tour.manifest().body) == before

    // B still waits for m, but in another village.
    tour.deliver(tour.a, [tour.n])
    expect tour.move(0, to: 91).status() == 200
    expect scenes.move_stop(tour.world.okello, tour.trip, 0, "9999-12-31").status() == 200
  })
}

test "a stop can move past a note's last day while another gets there in time for every group" {
  with_server(() => {
    var tour = unplanned_tour()
    c = add_group(tour.world.grace, tour.x, ["lug"])
    tour.plan([(tour.x, 1), (tour.x, 4)])
    expect tour.move(0, to: 91).status() == 200
    tour.deliver(tour.a, [tour.m, tour.n])
    expect refusal(tour.move(1, to: 92)) == (409, "note_too_late")
    expect tour.visits() == [(tour.a, 4), (c, 4)]
  })
}

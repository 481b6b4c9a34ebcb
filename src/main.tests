// These tests find every route by themselves. If one can't make a request work, send that route
// one in `set_up`.
import json
import server/access_test { Customer }
import server/request_search
import server/scenarios
import ./scenes {
  add_group, add_note, add_village, coordinator, created_id, deliver, log_in, new_officer,
  plan_trip, with_server,
}

fn set_up(name: Str) -> Customer {
  grace = coordinator()
  password = "{name} password"
  change = json.object().put("old_password", password).put("password", password).finish()
  expect new_officer(grace, name).put("/me/password", change).status() == 200

  (officer, spare) = (log_in(name), log_in(name))
  village = add_village(grace, "{name} village")
  group = add_group(grace, village, ["lug"])
  note = add_note(officer, "{name} advice")
  _ = add_note(officer, "more {name} advice")
  _ = created_id(scenes.ask(officer, group, "harvest"))
  first = created_id(plan_trip(officer, [(village, "2027-03-02")]))
  expect officer.post("/trips/{first}/close", "").status() == 200
  second = created_id(plan_trip(officer, [(village, "2027-03-09")]))
  expect scenes.move_stop(officer, second, 0, "2027-03-10").status() == 200
  deliver(officer, second, group, [note])

  Customer {
    people: [officer],
    staff: [grace],
    staff_only: ["POST PUT /officers/*", "POST /villages", "POST /groups", "PATCH /groups/:id"],
    leavers: [(spare, spare.new_request("POST", "/logout", ""))],
  }
}

// The officers all work together, so nothing is kept apart between them.
test "each route refuses those who may not use it" with scenarios {
  set_time_limit(5m)
  access_test.run(with_server, set_up, [:shared("/*")])
}

test "no sequence of requests breaks a rule" (seed: request_search.Seed) with scenarios {
  set_time_limit(5m)
  request_search.run(with_server, seed, set_up)
}

// Writes that are sent again with their Idempotency-Key, by an officer who never saw the reply.
import server/scenarios { TestClient, day, kill, start, wait }
import ./scenes { created_id, date_of, log_in, set_up_district, upload_path, with_server }

with scenarios

// This signs in anew, since the last session may have expired.
fn with_key(name: Str, key: Str) -> TestClient { log_in(name).with_header("idempotency-key", key) }

fn upload_with_key() -> Text {
  created_id(with_key("okello", "u").call_with_bytes("POST", upload_path(), "buzz"))
}

test "an upload that's retried weeks later doesn't bring back a withdrawn note" {
  with_server(() => {
    world = set_up_district()
    note = upload_with_key()
    expect world.grace.delete("/notes/{note}").status() == 204
    wait(25h)
    expect upload_with_key() == note

    wait(day * 88)
    kill()
    start([])
    expect upload_with_key() == note

    okello = log_in("okello")
    notes = okello.get("/notes")
    expect notes.int_at("items.size") == 1 and notes.json_at("items.0.is_withdrawn") == "true"
    trip = created_id(scenes.plan_trip(okello, [(world.kasana, date_of(90))]))
    expect scenes.loaded(okello, trip).is_empty()
  })
}

test "a late retry of a move, a request or a group undoes no correction" {
  with_server(() => {
    world = set_up_district()
    trip = world.plan(world.okello)
    moved = scenes.move_stop(with_key("okello", "m"), trip, 0, date_of(3))
    expect scenes.move_stop(world.grace, trip, 0, date_of(5)).status() == 200
    asked = scenes.ask(with_key("okello", "r"), world.group, "wax")
    expect world.grace.delete("/requests/{created_id(asked)}").status() == 204
    listed = scenes.add_group(with_key("grace", "g"), world.kasana, ["lug"])

    wait(day * 10)
    expect scenes.move_stop(with_key("okello", "m"), trip, 0, date_of(3)).body == moved.body
    expect scenes.ask(with_key("okello", "r"), world.group, "wax").body == asked.body
    expect scenes.add_group(with_key("grace", "g"), world.kasana, ["lug"]) == listed

    expect world.grace.get("/trips/{trip}").text_at("route.0.date") == date_of(5)
    requests = world.grace.get("/requests")
    expect requests.int_at("items.size") == 1 and requests.text_at("items.0.status") == "cancelled"
    expect world.grace.get("/groups").int_at("items.size") == 2
  })
}

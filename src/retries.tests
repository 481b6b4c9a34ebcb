// Writes that are sent again with their Idempotency-Key, by an officer who never saw the reply.
import tasks
import server/scenarios { Reply, TestClient, day, kill, power_loss, start, wait }
import ./scenes { created_id, date_of, log_in, refusal, set_up_district, upload_path, with_server }

with scenarios

// This signs in anew, since the last session may have expired.
fn with_key(name: Str, key: Str) -> TestClient { log_in(name).with_header("idempotency-key", key) }

fn upload_with_key() -> Text { scenes.add_note(with_key("okello", "u"), "buzz") }

test "an upload that's retried weeks later doesn't bring back a withdrawn note" {
  with_server(() => {
    world = set_up_district()
    note = upload_with_key()
    expect world.grace.delete("/notes/{note}").status() == 204
    wait(25h)
    expect upload_with_key() == note

    wait(day * 88)
    kill()
    start([])
    expect upload_with_key() == note

    okello = log_in("okello")
    notes = okello.get("/notes")
    expect notes.int_at("items.size") == 1 and notes.json_at("items.0.is_withdrawn") == "true"
    trip = created_id(scenes.plan_trip(okello, [(world.kasana, date_of(90))]))
    expect scenes.loaded(okello, trip).is_empty()
  })
}

test "a late retry of a move, a request or a group undoes no correction" {
  with_server(() => {
    world = set_up_district()
    trip = world.plan(world.okello)
    moved = scenes.move_stop(with_key("okello", "m"), trip, 0, date_of(3))
    expect scenes.move_stop(world.grace, trip, 0, date_of(5)).status() == 200
    asked = scenes.ask(with_key("okello", "r"), world.group, "wax")
    expect world.grace.delete("/requests/{created_id(asked)}").status() == 204
    listed = scenes.add_group(with_key("grace", "g"), world.kasana, ["lug"])

    wait(day * 10)
    expect scenes.move_stop(with_key("okello", "m"), trip, 0, date_of(3)).body == moved.body
    expect scenes.ask(with_key("okello", "r"), world.group, "wax").body == asked.body
    expect scenes.add_group(with_key("grace", "g"), world.kasana, ["lug"]) == listed

    expect world.grace.get("/trips/{trip}").text_at("route.0.date") == date_of(5)
    requests = world.grace.get("/requests")
    expect requests.int_at("items.size") == 1 and requests.text_at("items.0.status") == "cancelled"
    expect world.grace.get("/groups").int_at("items.size") == 2
  })
}

test "a refused write doesn't use up its key, and each officer's keys are their own" {
  with_server(() => {
    world = set_up_district()
    note = scenes.add_note(world.okello, "buzz", until: date_of(3))
    (trip, keyed) = (world.plan(world.okello), with_key("okello", "k"))
    expect refusal(scenes.move_stop(keyed, trip, 0, date_of(8))) == (409, "note_too_late")
    scenes.deliver(world.okello, trip, world.group, [note])
    expect scenes.move_stop(keyed, trip, 0, date_of(8)).status() == 200

    expect refusal(scenes.move_stop(keyed, trip, 0, date_of(9))) == (409, "key_reused")
    expect scenes.move_stop(with_key("grace", "k"), trip, 0, date_of(9)).status() == 200
  })
}

fn change_password(key: Str) -> Reply {
  change = `{"old_password":"okello password","password":"mine alone now"}`
  with_key("okello", key).put("/me/password", change)
}

test "a retried change of password doesn't undo a reset, until its key is 90 days old" {
  with_server(() => {
    path = "/officers/{scenes.add_officer(log_in("grace"), "okello")}/password"
    long_key = "q".repeat(9_000)
    for (pause, key) in [(0s, "p"), (0s, long_key[..]), (day * 90, "p")] {
      wait(pause)
      expect change_password(key).status() == 200
      expect log_in("grace").put(path, `{"password":"okello password"}`).status() == 204
      expect refusal(change_password(key)) == (409, "already_done")
    }
  })
}

test "an empty key doesn't hold up a second change of password" {
  with_server(() => {
    same = `{"old_password":"grace password","password":"grace password"}`
    for _ in 0..2 {
      expect with_key("grace", "").put("/me/password", same).status() == 200
    }
  })
}

data Write { by: Text, method: Text, path: Text, body: Text }

fn Write.send(self, client: TestClient, key: Int) -> Reply {
  client.with_header("idempotency-key", "{key}").call(@method, @path, @body)
}

// Each write's key is its position.
data Sent { writes: List<Write> = [] }

fn Sent.add(edit self, by: TestClient, method: Str, path: Str, body: Str = "") -> Reply {
  write = Write { by: by.name, method, path, body }
  reply = write.send(by, key: @writes.size)
  expect 200 <= reply.status() <= 204
  @writes.push(write)
  reply
}

// Sends them all again at once, and returns each one's status and body.
fn Sent.retry(self) -> List<(Int, Text)> {
  (grace, okello) = (log_in("grace"), log_in("okello"))
  tasks.map_index(@writes.size, key => {
    reply = @writes[key].send(if @writes[key].by == "grace" { grace } else { okello }, key)
    (reply.status(), copy reply.body)
  })
}

// Uses every route that writes, but for signing in and out, which ignore a key. Okello's keys have
// to outlast the changes to his account.
fn send_every_write() -> Sent {
  var sent = Sent {}
  grace = log_in("grace")
  account = `{"name":"okello","password":"okello password"}`
  officer = created_id(sent.add(grace, "POST", "/officers", account))
  village = created_id(sent.add(grace, "POST", "/villages", `{"name":"Kasana"}`))
  profile = scenes.group_body(village, ["lug"])
  group = created_id(sent.add(grace, "POST", "/groups", profile))
  _ = sent.add(grace, "PATCH", "/groups/{group}", `{"name":"B"}`)

  okello = log_in("okello")
  note = created_id(sent.add(okello, "POST", upload_path(until: date_of(5)), "buzz"))
  asked = created_id(sent.add(okello, "POST", "/groups/{group}/requests", `{"topic":"wax"}`))
  plan = scenes.trip_body([(village, date_of(1))], free_bytes: 9)
  trip = created_id(sent.add(okello, "POST", "/trips", plan))
  _ = sent.add(okello, "PATCH", "/trips/{trip}/stops/0", `{"date":"2027-03-03"}`)
  batch = scenes.receipts_body(group, [note])
  _ = sent.add(okello, "POST", "/trips/{trip}/receipts", batch)
  _ = sent.add(okello, "POST", "/trips/{trip}/close")
  _ = sent.add(okello, "DELETE", "/requests/{asked}")
  _ = sent.add(okello, "DELETE", "/notes/{note}")

  passwords = `{"old_password":"okello password","password":"mine alone now"}`
  _ = sent.add(log_in("okello"), "PUT", "/me/password", passwords)
  _ = sent.add(grace, "PUT", "/officers/{officer}/access", `{"is_enabled":false}`)
  _ = sent.add(grace, "PUT", "/officers/{officer}/password", `{"password":"okello password"}`)
  _ = sent.add(grace, "PUT", "/officers/{officer}/access", `{"is_enabled":true}`)
  sent
}

fn all_lists() -> List<Text> {
  grace = log_in("grace")
  ["officers", "villages", "groups", "notes", "trips", "requests"].map(list => {
    copy grace.get("/{list}").body
  })
}

type Hour = Int where 0 <= it < 90 * 24
data Retry { hour: Hour, after_power_loss: Bool }
type Retries = List<Retry> where it.size <= 3

test "for 90 days, any retry is answered as on the first day and does nothing" (retries: Retries) {
  set_time_limit(5m)
  with_server(() => {
    sent = send_every_write()
    first_day_replies = sent.retry()
    last = Retry { hour: 90 * 24 - 1, after_power_loss: false }
    var waited = 0s
    for retry in retries.sorted_by(retry => retry.hour) + [last] {
      due = 1h * retry.hour + 59m
      wait(due - waited, jumps: 3)
      waited = due
      if retry.after_power_loss {
        power_loss()
        start([])
      }

      lists = all_lists()
      expect sent.retry() == first_day_replies
      expect all_lists() == lists
    }
  })
}

import json
import tasks
import server/scenarios { kill, move_clock, start }
import ./scenes {
  add_group, add_note, add_village, assigned, coordinator, created_id, deliver, new_officer,
  plan_trip, set_up_district, upload, upload_path, with_server,
}

with scenarios

test "a note for two villages is carried once, to the groups that understand it" {
  with_server(() => {
    world = set_up_district()
    (grace, okello) = (world.grace, world.okello)
    pabbo = add_village(grace, "Pabbo")
    (both, acholi) = (add_group(grace, pabbo, ["ach", "lug"]), add_group(grace, pabbo, ["ach"]))
    note = add_note(okello, "buzz")
    _ = add_note(okello, "too long to fit")

    trip = created_id(plan_trip(okello, [(world.kasana, "2027-03-02"), (pabbo, "2027-03-03")], 10))
    kill()
    start([])
    expect okello.get("/trips/{trip}").int_at("used_bytes") == 4
    manifest = okello.get("/trips/{trip}/manifest")
    expect manifest.int_at("load.size") == 1 and manifest.text_at("load.0.id") == note
    expect manifest.text_at("visits.2.village_name") == "Pabbo"
    expect assigned(okello, trip, world.group) == [note] and assigned(okello, trip, both) == [note]
    expect assigned(okello, trip, acholi).is_empty()
  })
}

test "a village's earliest stop decides what's in time, wherever the route lists it" {
  with_server(() => {
    world = set_up_district()
    _ = add_note(world.okello, "a day late", until: "2027-03-04")
    just_in_time = add_note(world.okello, "last day", until: "2027-03-05")
    route: List<(Text, Text)> = [(world.kasana, "9999-12-31"), (world.kasana, "2027-03-05")]
    trip = created_id(plan_trip(world.okello, route))
    expect assigned(world.okello, trip, world.group) == [just_in_time]
  })
}

test "withdrawn notes, a group's own notes and inactive groups are left out" {
  with_server(() => {
    world = set_up_district()
    inactive = add_group(world.grace, world.kasana, ["lug"])
    expect world.grace.patch("/groups/{inactive}", `{"is_active":false}`).status() == 200
    expect world.okello.delete("/notes/{add_note(world.okello, "wrong")}").status() == 204
    _ = add_note(world.okello, "ours", recorded_by: world.group)

    manifest = world.okello.get("/trips/{world.plan(world.okello)}/manifest")
    expect manifest.int_at("load.size") == 0 and manifest.int_at("visits.size") == 1
  })
}

test "a trip needs listed villages, dates that haven't passed in Uganda, and real space" {
  with_server(() => {
    world = set_up_district()
    expect plan_trip(world.okello, []).status() == 400
    expect plan_trip(world.okello, [("nowhere", "2027-03-02")]).status() == 400
    expect plan_trip(world.okello, [(world.kasana, "2027-03-02")], -1).status() == 400

    move_clock(12h)  // It's now past midnight in Uganda, but not in UTC.
    expect plan_trip(world.okello, [(world.kasana, "2027-03-01")]).status() == 400
    expect plan_trip(world.okello, [(world.kasana, "2027-03-02")], 0).status() == 201
  })
}

test "two officers who plan at once don't bring a group the same note" {
  with_server(() => {
    world = set_up_district()
    officers = [world.okello, new_officer(world.grace, "amina")]
    all_notes = [add_note(world.okello, "one"), add_note(world.okello, "two")]
    trips = simulate(only: [], () => tasks.map_index(2, i => world.plan(officers[i], 3)))
    expect trips.flat_map(trip => assigned(world.grace, trip, world.group)).sorted() == all_notes
  })
}

test "one phone isn't given two loads, even at once" {
  with_server(() => {
    world = set_up_district()
    statuses = simulate(only: [], () => {
      tasks.map_index(2, _ => plan_trip(world.okello, [(world.kasana, "2027-03-02")]).status())
    })

    expect statuses.sorted() == [201, 409]
  })
}

test "a note is held while its trip is open, and is eligible again once that closes" {
  with_server(() => {
    world = set_up_district()
    note = add_note(world.okello, "buzz")
    first = world.plan(world.okello)
    expect assigned(world.grace, world.plan(world.grace), world.group).is_empty()

    expect world.okello.post("/trips/{first}/close", "").status() == 200
    expect assigned(world.okello, first, world.group).is_empty()
    expect assigned(world.okello, first, world.group, "missed") == [note]
    expect assigned(world.okello, world.plan(world.okello), world.group) == [note]
  })
}

test "an open trip holds its note even once the group has moved and the officer is disabled" {
  with_server(() => {
    world = set_up_district()
    (grace, pabbo) = (world.grace, add_village(world.grace, "Pabbo"))
    (note, his) = (add_note(world.okello, "buzz"), world.plan(world.okello))
    moved = json.object().put("village", pabbo).finish()
    expect grace.patch("/groups/{world.group}", moved).status() == 200
    expect scenes.manage(grace, :disable, scenes.account_of(grace, "okello").id) == 204

    route: List<(Text, Text)> = [(pabbo, "2027-03-02")]
    hers = created_id(plan_trip(grace, route))
    expect scenes.loaded(grace, hers).is_empty()
    for trip in [his, hers] { scenes.close_trip(grace, trip) }
    expect scenes.loaded(grace, created_id(plan_trip(grace, route))) == [note]
  })
}

test "only its officer or a coordinator closes a trip, and closing it again changes nothing" {
  with_server(() => {
    world = set_up_district()
    trip = world.plan(world.okello)
    expect new_officer(world.grace, "amina").post("/trips/{trip}/close", "").status() == 403
    expect world.grace.get("/trips?only_open=true").text_at("items.0.id") == trip

    closed_at = world.grace.post("/trips/{trip}/close", "").text_at("closed_at")
    move_clock(1h)
    expect world.okello.post("/trips/{trip}/close", "").text_at("closed_at") == closed_at
    expect world.grace.get("/trips?only_open=true").int_at("items.size") == 0
    expect world.grace.get("/trips").text_at("items.0.closed_at") == closed_at
  })
}

test "a trip shows what was declared, and its manifest goes by date" {
  with_server(() => {
    world = set_up_district()
    (okello, pabbo) = (world.okello, add_village(world.grace, "Pabbo"))
    sooner = add_group(world.grace, pabbo, ["lug"])
    _ = add_note(okello, "buzz")
    trip = plan_trip(okello, [(world.kasana, "2027-03-09"), (pabbo, "2027-03-03")], 10)
    expect (trip.int_at("free_bytes"), trip.int_at("used_bytes")) == (10, 4)
    expect trip.int_at("note_count") == 1 and trip.text_at("route.1.village") == pabbo

    manifest = okello.get("/trips/{created_id(trip)}/manifest")
    for at, (group, date) in [(sooner, "2027-03-03"), (world.group, "2027-03-09")] {
      expect manifest.text_at("visits.{at}.group") == group
      expect manifest.text_at("visits.{at}.date") == date
    }
  })
}

test "an upload, a withdrawal or a correction doesn't change a plan, or lose its receipts" {
  with_server(() => {
    world = set_up_district()
    (okello, pabbo) = (world.okello, add_village(world.grace, "Pabbo"))
    note = add_note(okello, "buzz")
    trip = world.plan(okello)
    planned = okello.get("/trips/{trip}/manifest").json_at("visits")

    _ = add_note(okello, "newer")
    expect okello.delete("/notes/{note}").status() == 204
    languages: List<Text> = ["ach"]
    moved = json.object().put("village", pabbo).put("languages", languages).put("is_active", false)
    expect world.grace.patch("/groups/{world.group}", moved.finish()).status() == 200

    manifest = okello.get("/trips/{trip}/manifest")
    expect manifest.json_at("visits") == planned
    expect manifest.int_at("load.size") == 1 and manifest.json_at("load.0.is_withdrawn") == "true"
    deliver(okello, trip, world.group, [note])
    expect assigned(okello, trip, world.group, "delivered") == [note]
  })
}

test "a note for a single day of a later season goes out now" {
  with_server(() => {
    world = set_up_district()
    path = upload_path(until: "9999-12-31", topic: "wax", from: "9999-12-31")
    note = created_id(upload(world.okello, "buzz", path))
    expect assigned(world.okello, world.plan(world.okello), world.group) == [note]
  })
}

test "an upload's content type can't swell another officer's manifest" {
  with_server(() => {
    world = set_up_district()
    sender = world.okello.with_header("content-type", "audio/{"a".repeat(30_000)}")
    note = add_note(sender, "buzz")
    manifest = world.grace.get("/trips/{world.plan(world.grace)}/manifest")
    expect manifest.body.size < 2000 and manifest.text_at("load.0.id") == note
  })
}

type SentText = village | group | topic | language | recorded_by | audio_type | video_type

test "any long text that a caller sends is refused, or kept out of the manifest" {
  (field, long) = (each(SentText.all), "a".repeat(300))
  with_server(() => {
    world = set_up_district()
    grace = world.grace
    name = json.object().put("name", long).finish()
    reply = match field {
      :village => grace.post("/villages", name)
      :group => grace.patch("/groups/{world.group}", name)
      :topic => upload(grace, "buzz", upload_path(topic: long))
      :language => upload(grace, "buzz", upload_path(language: long))
      :recorded_by => upload(grace, "buzz", upload_path(recorded_by: long))
      :audio_type =>
        upload(grace.with_header("content-type", "audio/{long}"), "buzz", upload_path())
      :video_type =>
        upload(grace.with_header("content-type", "video/{long}"), "buzz", upload_path())
    }

    expect reply.status() == if field is :audio_type | :video_type { 201 } else { 400 }
    manifest = grace.get("/trips/{world.plan(grace)}/manifest")
    expect manifest.status() == 200 and not manifest.contains(long)
  })
}

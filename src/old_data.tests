// Data that an earlier build saved has to open, and to follow today's rules.
import json
import server/scenarios
import ./main
import ./scenes {
  ListedRequest, account_of, created_id, file_name, ids_in, listed_requests, log_in, login_status,
  manage, refusal, start_naming,
}

with scenarios

// The data folder as commit 5ca9099 saved it. Grace and amina are coordinators. Okello uploaded a
// note on ng'ombe, entered a group's requests for "ng’ombe" and "ng'ombe.", and then planned a trip
// that brings it the note.
const old_data = embed "old_data/"

// A scene can't check a real password's hash, so this adds a third coordinator, ruth.
fn with_old_data(scene: fn()) {
  paths = old_data.map(((name, _)) => "data/{name}")
  scenarios.run(
    main.main,
    settings: ["COORDINATOR_NAME=ruth", "COORDINATOR_PASSWORD=ruth password"],
    files: List.filled_by(paths.size, at => (paths[at][..], old_data[at].1[..])),
    scene,
  )
}

test "naming a saved account gives a coordinator the say, and changes nothing else about it" {
  with_old_data(() => {
    ruth = log_in("ruth")
    [grace, amina, okello] = ["grace", "amina", "okello"].map(name => {
      body = json.object().put("password", "{name} password").finish()
      expect ruth.put("/officers/{account_of(ruth, name).id}/password", body).status() == 204
      log_in(name)
    }) else panic("there are three")

    (graces_id, aminas_id) = (account_of(ruth, "grace").id, account_of(ruth, "amina").id)

    start_naming("okello")
    for client in [grace, amina, okello] { expect manage(client, :disable, aminas_id) == 403 }
    expect okello.post("/villages", `{"name":"Pabbo"}`).status() == 403

    start_naming("GRACE")
    expect login_status("grace", "GRACE+password") == 401
    expect manage(amina, :disable, graces_id) == 403
    expect manage(grace, :disable, aminas_id) == 204

    start_naming("amina")
    expect login_status("amina", "amina+password") == 403
  })
}

test "a note that an earlier build saved gets its extension too" {
  with_old_data(() => {
    ruth = log_in("ruth")
    id = ruth.get("/notes").text_at("items.0.id")
    expect file_name(ruth.get("/notes/{id}/audio")) == "{id}.amr"
  })
}

test "saved requests that now match both stay, and only a new trip has a note for them" {
  with_old_data(() => {
    ruth = log_in("ruth")
    [village, group, note, planned] = ["villages", "groups", "notes", "trips"].map(list => {
      ruth.get("/{list}").text_at("items.0.id")
    }) else panic("there are four")

    asked = ids_in(ruth.get("/requests?status=waiting"))
    expect asked.size == 2
    expect listed_requests(ruth, planned, group).map(listed => listed.notes.size) == [0, 0]
    expect refusal(scenes.ask(ruth, group, "ng'ombe")) == (409, "duplicate")
    wax = created_id(scenes.ask(ruth, group, "wax"))
    expect ruth.delete("/requests/{wax}").status() == 204
    scenes.close_trip(ruth, planned)

    next = created_id(scenes.plan_trip(ruth, [(village, "2027-03-02")]))
    expect listed_requests(ruth, next, group) == [
      ListedRequest { id: asked[0], topic: "ng’ombe", notes: [note] },
      ListedRequest { id: asked[1], topic: "ng'ombe.", notes: [note] },
    ]
    scenes.deliver(ruth, next, group, [note])
    expect ids_in(ruth.get("/requests?status=answered")) == asked
  })
}

// Steps that the scenario tests share. They run the real server on a simulated network, disk and
// clock, which starts on 2027-03-01 at noon in Uganda.
import json
import time { Date }
import server/scenarios { Reply, TestClient, anonymous, as_user, start }
import ./main

pub const first_day = Date { year: 2027, month: 3, day: 1 }

pub fn date_of(day_of_scene: Int) -> Text {
  "{first_day.plus_days(day_of_scene) else panic("it's in range")}"
}

pub fn with_server(scene: fn()) {
  scenarios.run(
    main.main,
    settings: ["COORDINATOR_NAME=grace", "COORDINATOR_PASSWORD=grace password"],
    scene,
  )
}

// Restarts the server with that name in COORDINATOR_NAME.
pub fn start_naming(name: Str) {
  start(["COORDINATOR_NAME={name}", "COORDINATOR_PASSWORD={name} password"])
}

pub fn created_id(reply: Reply) -> Text {
  expect reply.status() == 201
  reply.text_at("id")
}

// The status and the error's code.
pub fn refusal(reply: Reply) -> (Int, Text) { (reply.status(), reply.text_at("error")) }

// The id of each item in one of a reply's lists.
pub fn ids_in(reply: Reply, list: Str = "items") -> List<Text> {
  body = json.parse(reply.body)
  body.at(list).items().map(item => item.at("id").decode<Text>())
}

pub fn file_name(download: Reply) -> Text {
  download.header("content-disposition").split('"').get(1) else panic("the name is in quotes")
}

pub fn log_in(name: Str) -> TestClient {
  as_user(name)
    .with_login(anonymous().post("/login", "name={name}&password={name}+password", :form))
}

pub fn login_status(name: Str, password: Str) -> Int {
  anonymous().post("/login", "name={name}&password={password}", :form).status()
}

pub fn coordinator() -> TestClient { log_in("grace") }

// Returns the new account's id.
pub fn add_officer(client: TestClient, name: Str) -> Text {
  body = json.object().put("name", name).put("password", "{name} password").finish()
  created_id(client.post("/officers", body))
}

pub fn new_officer(client: TestClient, name: Str) -> TestClient {
  _ = add_officer(client, name)
  log_in(name)
}

pub data Account { id: Text, name: Text, is_enabled: Bool }
pub Account is json.Json

pub fn account_of(client: TestClient, name: Str) -> Account {
  listed = json.decode<List<Account>>(client.get("/officers").json_at("items"))
  listed.first_where(officer => officer.name == name) else panic("they have an account")
}

pub type AccountAction = disable | enable | reset

// Returns the reply's status.
pub fn manage(client: TestClient, action: AccountAction, id: Str) -> Int {
  reply = match action {
    :disable => client.put("/officers/{id}/access", `{"is_enabled":false}`)
    :enable => client.put("/officers/{id}/access", `{"is_enabled":true}`)
    :reset => client.put("/officers/{id}/password", `{"password":"a fresh start"}`)
  }

  reply.status()
}

pub fn add_village(client: TestClient, name: Str) -> Text {
  created_id(client.post("/villages", json.object().put("name", name).finish()))
}

pub fn group_body(village: Str, languages: List<Text>) -> Text {
  json.object()
    .put("name", "Beekeepers")
    .put("village", village)
    .put("languages", languages)
    .finish()
}

pub fn add_group(client: TestClient, village: Str, languages: List<Text>) -> Text {
  created_id(client.post("/groups", group_body(village, languages)))
}

pub fn upload_path(
  language: Str = "lug",
  until: Str = "2027-12-31",
  topic: Str = "harvest",
  recorded_by: Str? = none,
  from: Str = "2027-02-01",
) -> Text {
  "/notes?language={language}&topic={topic.percent_encode()}"
    + "&useful_from={from}&useful_until={until}"
    + if recorded_by is some(group) { "&recorded_by={group}" } else { "" }
}

pub fn upload(client: TestClient, audio: [u8], path: Str) -> Reply {
  client.call_with_bytes("POST", path, audio)
}

pub fn add_note(
  client: TestClient,
  audio: [u8],
  language: Str = "lug",
  until: Str = "2027-12-31",
  topic: Str = "harvest",
  recorded_by: Str? = none,
) -> Text {
  created_id(upload(client, audio, upload_path(language, until, topic, recorded_by)))
}

data SentStop is json.Json { village: Text, date: Text }

// Each stop is a village's id and a date.
pub fn trip_body(stops: [(Text, Text)], free_bytes: Int) -> Text {
  route = stops.map(((village, date)) => SentStop { village, date })
  json.object().put("route", route).put("free_bytes", free_bytes).finish()
}

pub fn plan_trip(client: TestClient, stops: [(Text, Text)], free_bytes: Int = 1000) -> Reply {
  client.post("/trips", trip_body(stops, free_bytes))
}

// The notes that a trip's manifest says to copy, in the order that they were chosen.
pub fn loaded(client: TestClient, trip: Str) -> List<Text> {
  ids_in(client.get("/trips/{trip}/manifest"), "load")
}

// The notes that a trip's manifest lists for a group, with that status.
pub fn assigned(client: TestClient, trip: Str, group: Str, status: Str = "pending") -> List<Text> {
  visit_field<List<Text>>(client, trip, group, status)
}

pub data ListedRequest { id: Text, topic: Text, notes: List<Text> }
pub ListedRequest is json.Json

pub fn listed_requests(client: TestClient, trip: Str, group: Str) -> List<ListedRequest> {
  visit_field<List<ListedRequest>>(client, trip, group, "requests")
}

fn visit_field<T: json.Json + Owned>(client: TestClient, trip: Str, group: Str, name: Str) -> T {
  manifest = json.parse(client.get("/trips/{trip}/manifest").body)
  for visit in manifest.at("visits").items() {
    if visit.at("group").text() == group { return visit.at(name).decode<T>() }
  }

  panic("the trip doesn't visit that group")
}

// A coordinator, an officer, and a village with one group, which speaks Luganda.
pub data District { grace: TestClient, okello: TestClient, kasana: Text, group: Text }

pub fn set_up_district() -> District {
  grace = coordinator()
  kasana = add_village(grace, "Kasana")
  District {
    grace,
    okello: new_officer(grace, "okello"),
    kasana,
    group: add_group(grace, kasana, ["lug"]),
  }
}

// Okello uploads a note with that many bytes of audio.
pub fn District.add_note(
  self,
  topic: Str,
  bytes: Size,
  language: Str = "lug",
  until: Str = "2027-04-30",
) -> Text {
  add_note(@okello, topic.pad_end(bytes), language, until, topic)
}

// Plans a trip to Kasana for the day after the scene begins, and returns its id.
pub fn District.plan(self, officer: TestClient, free_bytes: Int = 1000) -> Text {
  created_id(plan_trip(officer, [(@kasana, "2027-03-02")], free_bytes))
}

pub fn move_stop(client: TestClient, trip: Str, position: Int, date: Str) -> Reply {
  client.patch("/trips/{trip}/stops/{position}", json.object().put("date", date).finish())
}

pub fn close_trip(client: TestClient, trip: Str) {
  expect client.post("/trips/{trip}/close", "").status() == 200
}

data SentReceipt is json.Json { group: Text, note: Text }

pub fn receipts_body(group: Str, notes: [Text]) -> Text {
  json.object().put("receipts", notes.map(note => SentReceipt { group, note })).finish()
}

pub fn send_receipts(client: TestClient, trip: Str, group: Str, notes: [Text]) -> Reply {
  client.post("/trips/{trip}/receipts", receipts_body(group, notes))
}

// Hands in receipts that have to be accepted.
pub fn deliver(client: TestClient, trip: Str, group: Str, notes: [Text]) {
  expect send_receipts(client, trip, group, notes).status() == 204
}

pub fn ask(client: TestClient, group: Str, topic: Str) -> Reply {
  client.post("/groups/{group}/requests", json.object().put("topic", topic).finish())
}

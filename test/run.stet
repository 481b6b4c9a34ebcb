// Runs the built server at every limit at once: the largest recording, the most notes, the longest
// route, the most groups on it, the most requests, the largest batches of receipts and the move
// that changes the most visits.
import exec
import json { Json }
import settings
import tasks
import unix
import web { Client }

const most_audio_bytes = 50_000_000
const most_notes = 5_000
const most_stops = 200
const most_groups = 100
const most_languages = 50

data Session is Json { token: Text }
data Created is Json { id: Text }
data NewGroup is Json { name: Text = "Beekeepers", village: Text, languages: List<Text> }
data Stop { village: Text, date: Text = "2999-01-01" }
data NewTrip is Json { route: List<Stop>, free_bytes: Int = 1 << 56 }
data Trip is Json { id: Text, note_count: Int }

data Visit {
  group: Text,
  date: Text,
  pending: List<Text>,
  delivered: List<Text>,
  requests: List<Answer>,
}

data Answer { notes: List<Text> }
data Manifest is Json { visits: List<Visit> }
data Receipt { group: Text, note: Text }
data Batch is Json { receipts: List<Receipt> }
data Page is Json { items: List<Created> }

// Starts the server, and waits until it says that it's ready.
fn start() -> exec.Child {
  program = settings.program("PROGRAM") else panic("PROGRAM isn't set")
  options = exec.Start {
    settings: [
      exec.EnvVar { name: "COORDINATOR_NAME", value: "grace" },
      exec.EnvVar { name: "COORDINATOR_PASSWORD", value: "a long password" },
    ],
    output: :pipe,
    error: :inherit,
    overrides: exec.any_environment(),
  }

  :started(server) = exec.start(program, options) else panic("the server didn't start")
  if Exec.stream(server, :output)?.next() is none { panic("the server didn't start") }
  server
}

fn add_group(api: Client, village: Str) -> Text {
  var languages = List<Text>()
  languages.grow_to(most_languages - 1, "ach")
  languages.push("lug")  // The notes' language comes last, where it takes longest to find.
  api.post_json<Created>("/groups", json.encode(NewGroup { village, languages })).id
}

fn upload(api: Client, audio: Str) -> web.SendResult {
  api.send(
    "/notes?language=lug&topic=harvest&useful_from=2027-01-01&useful_until=2999-01-01",
    web.Request { method: "POST", body: :bytes("audio/amr", audio) },
  )
}

fn fill_library(api: Client) {
  statuses = tasks.map_index(8, lane => {
    List.filled_by(most_notes / 8, i => {
      audio = if lane == 0 and i == 0 { "z".repeat(most_audio_bytes) } else { "{lane} {i}" }
      upload(api, audio).status()
    })
  })

  if statuses.any(lane => lane.any(status => status != 201)) { panic("an upload failed") }
  if upload(api, "one more").status() != 409 { panic("a note over the limit wasn't refused") }
}

fn check_too_many_groups(api: Client, wanted: NewTrip) {
  extra = add_group(api, wanted.route[0].village)
  sent = api.send("/trips", web.Request { method: "POST", body: :json(json.encode(wanted)) })
  if sent.status() != 400 { panic("a route with too many groups wasn't refused") }
  _ = api.request("/groups/{extra}", web.Request {
    method: "PATCH",
    body: :json(`{"is_active":false}`),
  })
}

fn ask(api: Client, groups: [Text], topic: Str) {
  for group in groups {
    _ = api.post("/groups/{group}/requests", :json(json.object().put("topic", topic).finish()))
  }
}

fn plan(api: Client, wanted: NewTrip) -> Trip {
  began = Clock.monotonic()
  trip = api.post_json<Trip>("/trips", json.encode(wanted))
  Console.print("planned {trip.note_count} notes in {Clock.monotonic() - began}")
  trip
}

fn gather(api: Client, groups: [Text], village: Str) {
  body = json.object().put("village", village).finish()
  for group in groups {
    _ = api.request("/groups/{group}", web.Request { method: "PATCH", body: :json(body) })
  }
}

fn move_first_stop(api: Client, trip: Trip, date: Str) {
  (began, body) = (Clock.monotonic(), json.object().put("date", date).finish())
  _ = api.request("/trips/{trip.id}/stops/0", web.Request { method: "PATCH", body: :json(body) })
  Console.print("moved a stop to {date} in {Clock.monotonic() - began}")
}

// Every note is pending at every visit, and would be late.
fn check_late_move(api: Client, trip: Trip) {
  late = web.Request { method: "PATCH", body: :json(`{"date":"2999-01-02"}`) }
  if api.send("/trips/{trip.id}/stops/0", late).status() != 409 {
    panic("a late move wasn't refused")
  }
}

fn visits_of(api: Client, trip: Trip) -> List<Visit> {
  reply = api.request("/trips/{trip.id}/manifest", web.Request { max_body: 64 << 20 })
  visits = json.decode<Manifest>(reply.body).visits
  if visits.size != most_groups { panic("the manifest lacks a group") }
  visits
}

fn main() {
  url = settings.url("URL") else panic("URL isn't set")
  var api = Client { site: web.site(url), timeout: 60s }, server = start()
  token = api.post_json<Session>("/login", `{"name":"grace","password":"a long password"}`).token
  api.auth = web.bearer_from_secret(copy token, url)

  route = List.filled_by(most_stops, i => {
    Stop {
      village: api.post_json<Created>(
        "/villages",
        json.object().put("name", "Village {i}").finish(),
      ).id,
    }
  })

  groups = route[..most_groups].map(stop => add_group(api, stop.village))
  wanted = NewTrip { route }
  check_too_many_groups(api, wanted)
  fill_library(api)
  for topic in ["harvest", "pests", "wax"] { ask(api, groups, topic) }

  // A plan is tried with the most villages, and then with every group at the stop that's to move.
  _ = api.post("/trips/{plan(api, wanted).id}/close", :empty)
  gather(api, groups, route[0].village)
  trip = plan(api, wanted)
  check_late_move(api, trip)
  move_first_stop(api, trip, "2998-12-31")
  for visit in visits_of(api, trip) {
    if visit.requests[0].notes != visit.pending { panic("a request lacks a note on its topic") }
    receipts = visit.pending.map(note => Receipt { group: visit.group, note })
    _ = api.post("/trips/{trip.id}/receipts", :json(json.encode(Batch { receipts })))
  }

  // This is after the notes' last day, so it has to look up every receipt.
  move_first_stop(api, trip, "2999-01-02")
  _ = exec.stop(server, :kill, 0s)
  server = start()
  for visit in visits_of(api, trip) {
    if visit.delivered.size != most_notes { panic("a receipt is lost") }
    if visit.date != "2999-01-02" { panic("a move is lost") }
  }

  // The first requests were answered, and each new one has to look at every note.
  ask(api, groups, "harvest")
  if not api.get_json<Page>("/requests?status=waiting&needs_recording=false").items.is_empty() {
    panic("a group that has every note doesn't need a recording")
  }

  _ = api.post("/trips/{trip.id}/close", :empty)
  if plan(api, wanted).note_count != 0 { panic("a delivered note was packed again") }

  // On Windows, :term is a kill.
  stopped = exec.stop(server, :term, 30s)
  if stopped is not :exited(0) and Process.system() is not :windows {
    panic("the server didn't stop cleanly")
  }
}

// The routes for groups' requests for advice.
import error
import json { Json }
import server/http { Request, Response }
import server/saved_state { Tx }
import server/verbs { Verbs }
import ./access { Officer }
import ./state { database, max_open_requests, AdviceRequest, Name, State, Status }

pub fn add_routes(edit router: http.Router<Text>) {
  router.write("POST /groups/:id/requests", ask)
  router.read("GET /requests/:id", show)
  router.write("DELETE /requests/:id", cancel)
}

data RequestView is Json {
  id: Text,
  group: Text,
  topic: Text,
  entered_by: Text,
  entered_at: Moment,
  status: Status,
}

fn view(state: State, id: Str, asked: AdviceRequest) -> RequestView {
  RequestView {
    id,
    group: asked.group,
    topic: asked.topic,
    entered_by: asked.entered_by,
    entered_at: asked.entered_at,
    status: state.status_of(id, asked),
  }
}

fn find_view(state: State, id: Str) -> RequestView {
  view(state, id, error.found(state.requests.get(id)))
}

data NewRequest is Json { topic: Name }

fn ask(caller: Officer, request: Request, id: Str, new: NewRequest) -> Response {
  database.write(request, caller, (state, tx) => {
    entered = enter_request(edit state, edit tx, id, new.topic)
    http.json_of(201, find_view(state, entered))
  })
}

// Returns the new request's id.
fn enter_request(edit state: State, edit tx: Tx, group: Text, topic: Name) -> Text {
  if not state.groups.has(group) { fail error.not_found() }
  id = tx.new_id()
  asked = AdviceRequest { group, topic, entered_by: tx.user_id, entered_at: tx.now }
  if state.requests.has_conflict(id, asked) {
    fail error.conflict("the group has already asked about that topic", code: "duplicate")
  }

  if state.requests.count_by(it => it.open_for, group) >= max_open_requests {
    fail error.conflict("the group has too many requests", code: "too_many_requests")
  }

  state.requests.insert(id, asked)
  id
}

fn show(_: Officer, request: Request, id: Str) -> RequestView {
  database.read(request, state => find_view(state, id))
}

fn cancel(caller: Officer, request: Request, id: Str) -> Response {
  database.write(request, caller, (state, tx) => {
    cancel_request(edit state, tx, id)
    http.empty(204)
  })
}

fn cancel_request(edit state: State, tx: Tx, id: Text) {
  asked = error.found(state.requests.get(id))
  access.check_acts_for(tx, asked.entered_by)
  match asked.outcome {
    some(:answered) => fail error.conflict("the request has been answered", code: "answered")
    some(:cancelled) => {}
    none => state.requests.put(id, AdviceRequest { ..asked, outcome: :cancelled })
  }
}

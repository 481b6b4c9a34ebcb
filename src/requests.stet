// The routes for groups' requests for advice.
import error
import json { Json }
import time { Date }
import server/http { Request, Response }
import server/saved_state { Tx }
import server/verbs { Verbs }
import ./access { Officer }
import ./calendar
import ./packing { Candidate }
import ./paging { Page, PageSize }
import ./planning
import ./promises
import ./state { database, AdviceRequest, Name, State, Status }

const max_open_requests = 3  // for each group

pub fn add_routes(edit router: http.Router<Text>) {
  router.write("POST /groups/:id/requests", ask)
  router.read("GET /requests", list)
  router.read("GET /requests/:id", show)
  router.write("DELETE /requests/:id", cancel)
}

data RequestView is Json {
  id: Text,
  group: Text,
  topic: Text,
  entered_by: Text,
  entered_at: Moment,
  status: Status,
  needs_recording: Bool,
}

fn view(
  state: State,
  id: Str,
  asked: AdviceRequest,
  today: Date,
  notes: [Candidate],
) -> RequestView {
  status = state.status_of(id, asked)
  RequestView {
    id,
    group: asked.group,
    topic: asked.topic,
    entered_by: asked.entered_by,
    entered_at: asked.entered_at,
    status,
    needs_recording: status is :waiting
      and planning.lacks_note(state, asked.group, asked.topic, today, notes),
  }
}

fn find_view(state: State, id: Str, now: Moment) -> RequestView {
  today = calendar.date_at(now)
  view(state, id, error.found(state.requests.get(id)), today, planning.candidates(state, today))
}

data NewRequest is Json { topic: Name }

fn ask(caller: Officer, request: Request, id: Str, new: NewRequest) -> Response {
  database.write(request, caller, (state, tx) => {
    entered = enter_request(edit state, edit tx, id, new.topic)
    http.json_of(201, find_view(state, entered, tx.now))
  })
}

// Returns the new request's id.
fn enter_request(edit state: State, edit tx: Tx, group: Text, topic: Name) -> Text {
  claim if succeeds {
    state.requests.row(result)
      == AdviceRequest { group, topic, entered_by: tx.user_id, entered_at: tx.now }
  }

  if not state.groups.has(group) { fail error.not_found() }
  id = tx.new_id()
  asked = AdviceRequest { group, topic, entered_by: tx.user_id, entered_at: tx.now }
  if state.count_open_requests(group, topic) > 0 {
    fail error.conflict("the group has already asked about that topic", code: "duplicate")
  }

  if state.requests.count_by(it => it.open_for, group) >= max_open_requests {
    fail error.conflict("the group has too many requests", code: "too_many_requests")
  }

  state.requests.insert(id, asked)
  id
}

fn show(_: Officer, request: Request, id: Str) -> RequestView {
  now = Clock.now()
  database.read(request, state => find_view(state, id, now))
}

data Search is http.Query {
  group: Text?,
  status: Status?,
  needs_recording: Bool?,
  from: Text = "",
  limit: PageSize = paging.default_size,
}

fn list(_: Officer, request: Request, search: Search) -> Page<RequestView> {
  today = calendar.date_at(Clock.now())
  database.read(request, state => {
    notes = planning.candidates(state, today)
    paging.reply(state.requests.all().page<RequestView>(search.from, search.limit, (id, asked) => {
      if search.group is some(group) and asked.group != group { return none }
      if search.status is some(status) and state.status_of(id, asked) != status { return none }
      shown = view(state, id, asked, today, notes)
      if search.needs_recording is some(needs) and shown.needs_recording != needs { return none }
      shown
    }))
  })
}

fn cancel(caller: Officer, request: Request, id: Str) -> Response {
  database.write(request, caller, (state, tx) => {
    cancel_request(edit state, tx, id)
    http.empty(204)
  })
}

fn cancel_request(edit state: State, tx: Tx, id: Text) {
  claim succeeds
    == ((old state).requests.row(id) is some(asked)
      and access.acts_for(tx, asked.entered_by)
      and asked.outcome != :answered)
  claim if succeeds { state.requests.row(id)?.outcome == :cancelled }

  asked = error.found(state.requests.get(id))
  access.check_acts_for(tx, asked.entered_by)
  match asked.outcome {
    some(:answered) => fail error.conflict("the request has been answered", code: "answered")
    some(:cancelled) => {}
    none => state.requests.put(id, AdviceRequest { ..asked, outcome: :cancelled })
  }
}

// The routes for receipts, which settle what was delivered.
import error
import json { Json }
import time { Date }
import server/http { Request, Response }
import server/saved_state { Tx }
import server/verbs { Verbs }
import ./access { Officer }
import ./calendar
import ./paging { Page, PageQuery }
import ./promises
import ./state { database, AdviceRequest, Receipt, ReceiptKey, State }

pub fn add_routes(edit router: http.Router<Text>) {
  router.with(http.Options { max_body: 1_000_000 }, group => {
    group.write("POST /trips/:id/receipts", hand_in)
  })

  router.read("GET /groups/:id/receipts", list_for_group)
  router.read("GET /notes/:id/receipts", list_for_note)
}

data Delivery { group: Text, note: Text }
type Deliveries = List<Delivery> where it.size <= 5_000
data Batch is Json { receipts: Deliveries }

fn hand_in(caller: Officer, request: Request, id: Str, batch: Batch) -> Response {
  database.write(request, caller, (state, tx) => {
    settle(edit state, tx, id, batch.receipts)
    http.empty(204)
  })
}

// A closed trip still takes receipts, since one that turns up late is no less true.
fn settle(edit state: State, tx: Tx, id: Text, deliveries: [Delivery]) {
  claim succeeds
    == ((old state).trips.row(id) is some(trip)
      and access.acts_for(tx, trip.officer)
      and every delivery in deliveries {
        promises.is_assigned(old state, id, delivery.group, delivery.note)
      })

  // Each receipt of the batch is saved, and no other.
  claim if succeeds {
    every trip: Text, group: Text, note: Text {
      has_receipt(state, trip, group, note)
        == (has_receipt(old state, trip, group, note)
          or (trip == id and is_listed(deliveries, group, note)))
    }
  }

  claim if succeeds { promises.answers_by_receipts(old state, state) }
  claim if promises.nothing_is_late(old state) { promises.nothing_is_late(state) }

  access.check_acts_for(tx, error.found(state.officer_of(id)))
  for at, delivery in deliveries {
    // Just the receipts so far have been added.
    invariant every trip: Text, group: Text, note: Text {
      has_receipt(state, trip, group, note)
        == (has_receipt(old state, trip, group, note)
          or (trip == id and is_listed(deliveries[..at], group, note)))
    }

    invariant only_answers(old state, state)
    invariant if promises.nothing_is_late(old state) { promises.nothing_is_late(state) }

    due = error.check_field(
      "receipts[{at}]",
      state.due_date(id, delivery.group, delivery.note),
      "isn't a note that this trip had for that group",
    )
    record(edit state, id, delivery.group, delivery.note, due, tx.now)
  }
}

spec fn has_receipt(state: State, trip: Text, group: Text, note: Text) -> Bool {
  promises.receipt_of(state, trip, group, note) is not none
}

spec fn only_answers(before: State, after: State) -> Bool {
  every id: Text {
    after.requests.row(id) == before.requests.row(id)
      or after.requests.row(id) == once_answered(before, id)
  }
}

spec fn once_answered(state: State, id: Text) -> AdviceRequest? {
  state.requests.row(id)
    .map(asked => AdviceRequest { ..asked, outcome: asked.outcome else :answered })
}

spec fn is_listed(deliveries: [Delivery], group: Text, note: Text) -> Bool {
  any delivery in deliveries { delivery.group == group and delivery.note == note }
}

// A receipt that's sent again changes nothing. One that comes back ahead of its stop is dated
// today, as a date in the future would put off the group's next first turn.
fn record(edit state: State, trip: Text, group: Text, note: Text, due: Date, now: Moment) {
  if state.has_delivered(trip, group, note) { return }
  state.add_receipt(trip, group, note, Receipt {
    delivered_on: min(due, calendar.date_at(now)),
    recorded_at: now,
  })

  answer_requests(edit state, trip, group, note)
}

fn answer_requests(edit state: State, trip: Text, group: Text, note: Text) {
  claim every id: Text {
    state.requests.row(id)
      == if promises.is_assigned_for(old state, trip, group, note, id) {
        once_answered(old state, id)
      } else {
        (old state).requests.row(id)
      }
  }

  served = state.requests_served(trip, group, note)
  for done, id in served {
    invariant every other: Text {
      state.requests.row(other)
        == if served[..done].has(other) {
          once_answered(old state, other)
        } else {
          (old state).requests.row(other)
        }
    }

    _ = state.requests.update(id, asked => if asked.outcome is none { asked.outcome = :answered })
  }
}

data ReceiptView is Json {
  group: Text,
  note: Text,
  trip: Text,
  delivered_on: Date,
  recorded_at: Moment,
}

fn view(key: ReceiptKey, receipt: Receipt) -> ReceiptView {
  (group, note, trip) = key
  ReceiptView {
    group,
    note,
    trip,
    delivered_on: receipt.delivered_on,
    recorded_at: receipt.recorded_at,
  }
}

fn list_for_group(_: Officer, request: Request, id: Str, wanted: PageQuery) -> Page<ReceiptView> {
  database.read(request, state => {
    if not state.groups.has(id) { fail error.not_found() }
    rows = state.receipts.all_by(it => it.group_and_date).under(id).reversed()
    paging.reply(rows.page(wanted.from, wanted.limit, (key, receipt) => view(key, receipt)))
  })
}

fn list_for_note(_: Officer, request: Request, id: Str, wanted: PageQuery) -> Page<ReceiptView> {
  database.read(request, state => {
    if not state.notes.has(id) { fail error.not_found() }
    rows = state.receipts.all_with_key(it => it.note, id)
    paging.reply(rows.page(wanted.from, wanted.limit, (key, receipt) => view(key, receipt)))
  })
}

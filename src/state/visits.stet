// What each trip is to bring each group.
part of state

// A trip and a group. It isn't a record, since only a tuple can be searched by its first parts.
pub type VisitKey = (Text, Text)

// A visit's notes on the topic of one request, possibly none.
pub data Answer { request: Text, was_waiting: Bool, notes: Set<Text> }

// The notes that one trip is to hand to one group. It has an answer for each request that the group
// had open when the trip was planned, oldest first, and so it counts toward no later one.
pub data Visit { village: Text, date: Date, notes: Set<Text>, answers: List<Answer> = [] }

// These queries use `read`, since `get` would copy all of the visit's notes.
pub fn State.is_assigned(self, trip: Str, group: Str, note: Str) -> Bool {
  claim result == promises.is_assigned(self, trip, group, note)

  @visits.read((trip, group), visit => visit.notes.has(note)) == true
}

// The day on which the trip was to hand this note to this group, or none if it wasn't to.
pub fn State.due_date(self, trip: Str, group: Str, note: Str) -> Date? {
  claim (result is not none) == promises.is_assigned(self, trip, group, note)

  (is_assigned, date) =
    try @visits.read((trip, group), visit => (visit.notes.has(note), visit.date))
  if is_assigned { date } else { none }
}

// The group's requests for which the trip has this note.
pub fn State.requests_served(self, trip: Str, group: Str, note: Str) -> List<Text> {
  claim every request: Text {
    result.has(request) == promises.is_assigned_for(self, trip, group, note, request)
  }

  @visits.read((trip, group), visit => {
    visit.answers.filter_map(answer => if answer.notes.has(note) {
      copy answer.request
    } else {
      none
    })
  }) else []
}

fn State.carries_answer(self, trip: Str, group: Str, request: Str) -> Bool {
  claim result == promises.carries_answer(self, trip, group, request)

  @visits.read((trip, group), visit => visit.answers.any(answer => {
    answer.request == request and answer.notes.any(note => @has_audio(note))
  })) == true
}

fn visit_rules(before: State, after: State, edit tx: Tx) {
  visits_are_fixed = after.visits.all_changes(before.visits, (_, was, now) => {
    visit = was else return true
    now is some(edited) and edited == Visit { ..visit, date: edited.date }
  })

  kept_visits_are_fixed = tx.keeps_rule("only a visit's date changes", visits_are_fixed)
  proved require kept_visits_are_fixed

  if not tx.skips_proof {
    proved require promises.visits_list_requests(before, after)
  }
}

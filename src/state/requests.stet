// The groups' requests for advice.
part of state

pub type Outcome = answered | cancelled

// A group's request for advice on a topic. It's open until it has an outcome.
pub data AdviceRequest {
  group: Text,
  topic: Name,
  entered_by: Text,
  entered_at: Moment,
  outcome: Outcome? = none,
}

// These have just the open requests, so that planning never meets the others.
pub data RequestIndexes { open_for: store.Index<Text>, open_topic: store.Index<(Text, Text)> }

pub RequestIndexes is store.Indexes<Text, AdviceRequest> {
  fn add_keys(edit self, _id: Text, asked: AdviceRequest) {
    if asked.outcome is not none { return }
    @open_for.add(asked.group)

    // This can't be unique, since requests that were saved under a narrower rule may now match.
    @open_topic.add((asked.group, topics.key(asked.topic)))
  }
}

pub type Status = waiting | on_the_way | answered | cancelled

pub fn State.status_of(self, id: Str, asked: AdviceRequest) -> Status {
  claim (result is :answered) == (asked.outcome == :answered)
  claim (result is :cancelled) == (asked.outcome == :cancelled)
  claim if @requests.row(id) == asked {
    (result is :waiting) == promises.is_waiting(self, asked.group, id)
  }

  match asked.outcome {
    some(:cancelled) => :cancelled
    some(:answered) => :answered
    none => if @open_trips().any(trip => @carries_answer(trip, asked.group, id)) {
      :on_the_way
    } else {
      :waiting
    }
  }
}

pub fn State.count_open_requests(self, group: Str, topic: Str) -> Int {
  @requests.count_by(it => it.open_topic, (group, topics.key(topic)))
}

fn request_rules(before: State, after: State, edit tx: Tx) {
  requests_start_open = after.requests.all_changes(before.requests, (_, was, now) => {
    was is not none
      or (now is some(asked)
        and asked.outcome is none
        and asked.entered_by == tx.user_id
        and after.groups.has(asked.group))
  })

  kept_requests_start_open = tx.keeps_rule(
    "a new request is open, is for a listed group, and names who entered it",
    requests_start_open,
  )
  proved require kept_requests_start_open

  topics_are_new = after.requests.all_changes(before.requests, (_, was, now) => {
    asked = now else return true
    was is not none or after.count_open_requests(asked.group, asked.topic) <= 1
  })

  kept_topics_are_new =
    tx.keeps_rule("a new request's topic matches none that its group has open", topics_are_new)
  proved require kept_topics_are_new

  requests_only_end = after.requests.all_changes(before.requests, (_, was, now) => {
    asked = was else return true
    asked.outcome is none and now == AdviceRequest { ..asked, outcome: now?.outcome }
  })

  kept_requests_only_end =
    tx.keeps_rule("the only change to a request is that it gets its outcome", requests_only_end)
  proved require kept_requests_only_end

  only_own_requests = after.requests.all_changes(before.requests, (_, _, now) => {
    asked = now else return true
    asked.outcome != :cancelled or access.acts_for(tx, asked.entered_by)
  })

  kept_only_own_requests =
    tx.keeps_rule("only whoever entered a request or a coordinator cancels it", only_own_requests)
  proved require kept_only_own_requests

  few_requests = after.requests.all_new_values(
    before.requests,
    asked => asked.group,
    group => { after.requests.count_by(it => it.open_for, group) <= 3 },
  )

  kept_few_requests = tx.keeps_rule("a group has at most three open requests", few_requests)
  proved require kept_few_requests

  if not tx.skips_proof {
    proved require promises.answers_by_receipts(before, after)
  }
}

// Terms and lemmas for the claims that waiting requests come right after the first turns.
part of packing

// Whether the first `count` notes have none on the topic for this group, and leave room for one.
pub spec fn Load.owes_answer(
  self,
  count: Int,
  group: Recipient,
  topic: Text,
  notes: [Candidate],
) -> Bool {
  require 0 <= count <= @notes.size

  (every note in notes {
    if group.can_use_on(topic, note) { not @notes.keys()[..count].has(note.id) }
  })
    and any note in notes {
      group.can_use_on(topic, note) and @notes.values()[..count].sum() + note.bytes <= @space
    }
}

pub spec fn Load.owes_no_answer(self, count: Int, notes: [Candidate], groups: [Recipient]) -> Bool {
  require 0 <= count <= @notes.size

  every group in groups {
    every asked in group.requests {
      if asked.is_waiting { not @owes_answer(count, group, asked.topic, notes) }
    }
  }
}

pub spec fn Load.answers_at(
  self,
  at: Int,
  group: Recipient,
  topic: Text,
  notes: [Candidate],
) -> Bool {
  require 0 <= at < @notes.size

  @owes_answer(at, group, topic, notes) and any note in notes {
    note.id == @notes.keys()[at] and group.can_use_on(topic, note)
  }
}

pub spec fn Load.is_requested(self, at: Int, notes: [Candidate], groups: [Recipient]) -> Bool {
  require 0 <= at < @notes.size

  any group in groups {
    any asked in group.requests {
      asked.is_waiting and @answers_at(at, group, asked.topic, notes)
    }
  }
}

// After the first turns, each note is for a waiting request, until none could still get one.
pub spec fn Load.puts_requests_first(
  self,
  notes: [Candidate],
  groups: [Recipient],
  today: Date,
) -> Bool {
  every at in 0..@notes.size {
    @owes_turn(at, notes, groups, today)
      or @is_requested(at, notes, groups)
      or @owes_no_answer(at, notes, groups)
  }
}

spec fn is_waiting_in(queued: QueuedRequest, groups: [Recipient]) -> Bool {
  queued.group < groups.size
    and groups[queued.group].requests.has(queued.asked)
    and queued.asked.is_waiting
}

spec fn has_requests_of(
  queue: [QueuedRequest],
  at: Int,
  group: Recipient,
  notes: [Candidate],
) -> Bool {
  every asked in group.requests {
    if asked.is_waiting and any note in notes { group.can_use_on(asked.topic, note) } {
      any queued in queue { queued.group == at and queued.asked == asked }
    }
  }
}

proof fn stays_requested(earlier: Load, later: Load, notes: [Candidate], groups: [Recipient]) {
  require later.extends(earlier)
  claim every at in 0..earlier.notes.size {
    if earlier.is_requested(at, notes, groups) { later.is_requested(at, notes, groups) }
  }
}

proof fn stays_answered(
  earlier: Load,
  later: Load,
  group: Recipient,
  topic: Text,
  notes: [Candidate],
) {
  require later.extends(earlier), not earlier.owes_answer(earlier.notes.size, group, topic, notes)
  claim every count in earlier.notes.size..=later.notes.size {
    not later.owes_answer(count, group, topic, notes)
  }
}

proof fn requests_come_second(
  turns: Load,
  answered: Load,
  load: Load,
  notes: [Candidate],
  groups: [Recipient],
  today: Date,
) {
  require answered.extends(turns), load.extends(answered)
  require every at in 0..turns.notes.size { turns.owes_turn(at, notes, groups, today) }
  require every at in turns.notes.size..answered.notes.size {
    answered.is_requested(at, notes, groups)
  }

  require answered.owes_no_answer(answered.notes.size, notes, groups)
  claim load.puts_requests_first(notes, groups, today)

  still_owed_turn(turns, load, notes, groups, today)
  stays_requested(answered, load, notes, groups)
  prove every group in groups {
    every asked in group.requests {
      if asked.is_waiting {
        every at in answered.notes.size..load.notes.size {
          not load.owes_answer(at, group, asked.topic, notes)
        }
      }
    }
  }
}

proof fn unwanted_notes_answer_nothing(
  load: Load,
  ranked: [Candidate],
  notes: [Candidate],
  groups: [Recipient],
  today: Date,
) {
  require load.puts_requests_first(ranked, groups, today)
  require every note in ranked { notes.has(note) }
  require every note in notes {
    if is_wanted(note, groups) { ranked.has(note) }
  }

  claim load.puts_requests_first(notes, groups, today)

  prove every at in 0..load.notes.size {
    if load.owes_turn(at, ranked, groups, today) { load.owes_turn(at, notes, groups, today) }
  }

  prove every at in 0..load.notes.size {
    if load.is_requested(at, ranked, groups) { load.is_requested(at, notes, groups) }
  }

  prove every at in 0..load.notes.size {
    if load.owes_no_answer(at, ranked, groups) { load.owes_no_answer(at, notes, groups) }
  }
}

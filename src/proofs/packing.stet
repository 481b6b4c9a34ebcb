// Lemmas for the claims about the order of a load.
part of packing

proof fn keeps_its_notes(earlier: Load, later: Load) {
  require later.extends(earlier)
  claim every id, _ in earlier.notes { later.notes.has(id) }

  prove every at in 0..earlier.notes.size { later.notes.keys()[at] == earlier.notes.keys()[at] }
}

// A load can grow by anything once the group has had its turn, and until then by notes for those at
// the front of the queue.
proof fn keeps_respecting(
  earlier: Load,
  later: Load,
  group: Recipient,
  notes: [Candidate],
  groups: [Recipient],
) {
  require later.extends(earlier), earlier.respects_turn(group, notes, groups)
  require earlier.had_turn_within(earlier.notes.size, group, notes)
    or every id in later.notes.keys()[earlier.notes.size..] {
      is_for_front(id, group, notes, groups)
    }

  claim later.respects_turn(group, notes, groups)

  prove every at in earlier.notes.size..later.notes.size {
    later.notes.values()[..at].sum() >= earlier.used
  }
}

proof fn unwanted_notes_dont_matter(
  load: Load,
  group: Recipient,
  ranked: [Candidate],
  notes: [Candidate],
  groups: [Recipient],
) {
  require load.respects_turn(group, ranked, groups)
  require every note in ranked { notes.has(note) }
  require every note in notes {
    if group.can_use(note) { ranked.has(note) }
  }

  claim load.respects_turn(group, notes, groups)
}

// A sort promises nothing about its order without this.
proof fn outranks_is_an_order(demands: [Demand]) {
  claim is_strict_weak_order(demands, (a, b) => a.outranks(b))
}

proof fn keeps_taking_first(
  earlier: Load,
  later: Load,
  start: Int,
  ranked: [Candidate],
  done: Int,
) {
  require 0 <= start <= earlier.notes.size, 0 <= done < ranked.size, later.extends(earlier)
  require later.notes.size == earlier.notes.size
    or later.notes.keys() == earlier.notes.keys() + [ranked[done].id]
  require every note in ranked[..done] { not earlier.could_take(earlier.notes.size, note) }
  require every at in start..earlier.notes.size { earlier.took_first_left(at, ranked) }
  claim every at in start..later.notes.size { later.took_first_left(at, ranked) }
}

proof fn first_left_is_best(
  load: Load,
  start: Int,
  ranked: [Candidate],
  notes: [Candidate],
  groups: [Recipient],
) {
  require 0 <= start, is_best_first(ranked, groups)
  require every note in ranked { notes.has(note) }
  require every note in notes {
    if is_wanted(note, groups) { ranked.has(note) }
  }

  require every at in start..load.notes.size { load.took_first_left(at, ranked) }
  claim load.is_greedy_from(start, notes, groups)
}

proof fn still_owed_turn(
  earlier: Load,
  later: Load,
  notes: [Candidate],
  groups: [Recipient],
  today: Date,
) {
  require later.extends(earlier)
  claim every at in 0..earlier.notes.size {
    if earlier.owes_turn(at, notes, groups, today) { later.owes_turn(at, notes, groups, today) }
  }
}

proof fn stays_requested(earlier: Load, later: Load, notes: [Candidate], groups: [Recipient]) {
  require later.extends(earlier)
  claim every at in 0..earlier.notes.size {
    if earlier.is_requested(at, notes, groups) { later.is_requested(at, notes, groups) }
  }
}

proof fn stays_answered(
  earlier: Load,
  later: Load,
  group: Recipient,
  topic: Text,
  notes: [Candidate],
) {
  require later.extends(earlier), not earlier.owes_answer(earlier.notes.size, group, topic, notes)
  claim every count in earlier.notes.size..=later.notes.size {
    not later.owes_answer(count, group, topic, notes)
  }
}

proof fn requests_come_second(
  turns: Load,
  answered: Load,
  load: Load,
  notes: [Candidate],
  groups: [Recipient],
  today: Date,
) {
  require answered.extends(turns), load.extends(answered)
  require every at in 0..turns.notes.size { turns.owes_turn(at, notes, groups, today) }
  require every at in turns.notes.size..answered.notes.size {
    answered.is_requested(at, notes, groups)
  }

  require answered.owes_no_answer(answered.notes.size, notes, groups)
  claim load.puts_requests_first(notes, groups, today)

  still_owed_turn(turns, load, notes, groups, today)
  stays_requested(answered, load, notes, groups)
  prove every group in groups {
    every asked in group.requests {
      if asked.is_waiting {
        every at in answered.notes.size..load.notes.size {
          not load.owes_answer(at, group, asked.topic, notes)
        }
      }
    }
  }
}

proof fn unwanted_notes_answer_nothing(
  load: Load,
  ranked: [Candidate],
  notes: [Candidate],
  groups: [Recipient],
  today: Date,
) {
  require load.puts_requests_first(ranked, groups, today)
  require every note in ranked { notes.has(note) }
  require every note in notes {
    if is_wanted(note, groups) { ranked.has(note) }
  }

  claim load.puts_requests_first(notes, groups, today)

  prove every at in 0..load.notes.size {
    if load.owes_turn(at, ranked, groups, today) { load.owes_turn(at, notes, groups, today) }
  }

  prove every at in 0..load.notes.size {
    if load.is_requested(at, ranked, groups) { load.is_requested(at, notes, groups) }
  }

  prove every at in 0..load.notes.size {
    if load.owes_no_answer(at, ranked, groups) { load.owes_no_answer(at, notes, groups) }
  }
}

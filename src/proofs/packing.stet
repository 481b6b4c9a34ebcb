// Lemmas for the claims about the order of a load.
part of packing

// A load can grow by anything once the group has had its turn, and until then by notes for those at
// the front of the queue.
proof fn keeps_respecting(
  earlier: Load,
  later: Load,
  group: Recipient,
  notes: [Candidate],
  groups: [Recipient],
) {
  require later.extends(earlier), earlier.respects_turn(group, notes, groups)
  require earlier.has_had_turn(group, notes)
    or every id in later.notes.keys()[earlier.notes.size..] {
      is_for_front(id, group, notes, groups)
    }

  claim later.respects_turn(group, notes, groups)

  prove every at in earlier.notes.size..later.notes.size {
    later.notes.values()[..at].sum() >= earlier.used
  }
}

proof fn unwanted_notes_dont_matter(
  load: Load,
  group: Recipient,
  ranked: [Candidate],
  notes: [Candidate],
  groups: [Recipient],
) {
  require load.respects_turn(group, ranked, groups)
  require every note in ranked { notes.has(note) }
  require every note in notes {
    if group.can_use(note) { ranked.has(note) }
  }

  claim load.respects_turn(group, notes, groups)
}

// A sort promises nothing about its order without this.
proof fn outranks_is_an_order(demands: [Demand]) {
  claim is_strict_weak_order(demands, (a, b) => a.outranks(b))
}

proof fn keeps_taking_first(
  earlier: Load,
  later: Load,
  start: Int,
  ranked: [Candidate],
  done: Int,
) {
  require 0 <= start <= earlier.notes.size, 0 <= done < ranked.size, later.extends(earlier)
  require later.notes.size == earlier.notes.size
    or later.notes.keys() == earlier.notes.keys() + [ranked[done].id]
  require every note in ranked[..done] { not earlier.could_take(earlier.notes.size, note) }
  require every at in start..earlier.notes.size { earlier.took_first_left(at, ranked) }
  claim every at in start..later.notes.size { later.took_first_left(at, ranked) }
}

proof fn first_left_is_best(
  load: Load,
  start: Int,
  ranked: [Candidate],
  notes: [Candidate],
  groups: [Recipient],
) {
  require 0 <= start, is_best_first(ranked, groups)
  require every note in ranked { notes.has(note) }
  require every note in notes {
    if is_wanted(note, groups) { ranked.has(note) }
  }

  require every at in start..load.notes.size { load.took_first_left(at, ranked) }
  claim load.is_greedy_from(start, notes, groups)
}

// Lemmas for the claims about the order of a load.
part of packing

// A load can grow by anything once the group has had its turn, and until then by notes for those at
// the front of the queue.
proof fn keeps_respecting(
  earlier: Load,
  later: Load,
  group: Recipient,
  notes: [Candidate],
  groups: [Recipient],
) {
  require later.extends(earlier), earlier.respects_turn(group, notes, groups)
  require earlier.has_had_turn(group, notes)
    or every id in later.notes.keys()[earlier.notes.size..] {
      is_for_front(id, group, notes, groups)
    }

  claim later.respects_turn(group, notes, groups)

  prove every at in earlier.notes.size..later.notes.size {
    later.notes.values()[..at].sum() >= earlier.used
  }
}

proof fn unwanted_notes_dont_matter(
  load: Load,
  group: Recipient,
  ranked: [Candidate],
  notes: [Candidate],
  groups: [Recipient],
) {
  require load.respects_turn(group, ranked, groups)
  require every note in ranked { notes.has(note) }
  require every note in notes {
    if group.can_use(note) { ranked.has(note) }
  }

  claim load.respects_turn(group, notes, groups)
}

// Terms and lemmas for the claims that neglected groups get their turns first, and in order.
part of packing

pub spec fn are_in_order(groups: [Recipient]) -> Bool {
  every later in 0..groups.size {
    every at in 0..later { groups[at].id <= groups[later].id }
  }
}

// The longest wait goes first, and then the group that was listed first, which has the lower id.
pub spec fn Recipient.is_not_behind(self, other: Recipient) -> Bool {
  ours = @last_served?.day_number() else Int.min_value()
  theirs = other.last_served?.day_number() else Int.min_value()
  ours < theirs or (ours == theirs and @id <= other.id)
}

// Whether the load's first `count` notes have one for the group, or leave no room for any.
pub spec fn Load.had_turn_within(self, count: Int, group: Recipient, notes: [Candidate]) -> Bool {
  require 0 <= count <= @notes.size

  (any note in notes { group.can_use(note) and @notes.keys()[..count].has(note.id) })
    or every note in notes {
      if group.can_use(note) { @notes.values()[..count].sum() + note.bytes > @space }
    }
}

// Whether the note is for this group, or for one that's ahead of it.
spec fn is_for_front(id: Text, group: Recipient, notes: [Candidate], groups: [Recipient]) -> Bool {
  any note in notes {
    note.id == id and any other in groups { other.is_not_behind(group) and other.can_use(note) }
  }
}

// Until this group had its turn, each note that was loaded was for it, or for one that's ahead of
// it.
pub spec fn Load.respects_turn(
  self,
  group: Recipient,
  notes: [Candidate],
  groups: [Recipient],
) -> Bool {
  every at in 0..@notes.size {
    @had_turn_within(at, group, notes) or is_for_front(@notes.keys()[at], group, notes, groups)
  }
}

pub spec fn Load.respects_turns(
  self,
  notes: [Candidate],
  groups: [Recipient],
  today: Date,
) -> Bool {
  every group in groups {
    if is_neglected(group.last_served, today) { @respects_turn(group, notes, groups) }
  }
}

// Whether a neglected group has yet to have its turn, after the load's first `count` notes.
pub spec fn Load.owes_turn(
  self,
  count: Int,
  notes: [Candidate],
  groups: [Recipient],
  today: Date,
) -> Bool {
  require 0 <= count <= @notes.size

  any group in groups {
    is_neglected(group.last_served, today) and not @had_turn_within(count, group, notes)
  }
}

// A load can grow by anything once the group has had its turn, and until then by notes for those at
// the front of the queue.
proof fn keeps_respecting(
  earlier: Load,
  later: Load,
  group: Recipient,
  notes: [Candidate],
  groups: [Recipient],
) {
  require later.extends(earlier), earlier.respects_turn(group, notes, groups)
  require earlier.had_turn_within(earlier.notes.size, group, notes)
    or every id in later.notes.keys()[earlier.notes.size..] {
      is_for_front(id, group, notes, groups)
    }

  claim later.respects_turn(group, notes, groups)

  prove every at in earlier.notes.size..later.notes.size {
    later.notes.values()[..at].sum() >= earlier.used
  }
}

proof fn unwanted_notes_dont_matter(
  load: Load,
  group: Recipient,
  ranked: [Candidate],
  notes: [Candidate],
  groups: [Recipient],
) {
  require load.respects_turn(group, ranked, groups)
  require every note in ranked { notes.has(note) }
  require every note in notes {
    if group.can_use(note) { ranked.has(note) }
  }

  claim load.respects_turn(group, notes, groups)
}

proof fn still_owed_turn(
  earlier: Load,
  later: Load,
  notes: [Candidate],
  groups: [Recipient],
  today: Date,
) {
  require later.extends(earlier)
  claim every at in 0..earlier.notes.size {
    if earlier.owes_turn(at, notes, groups, today) { later.owes_turn(at, notes, groups, today) }
  }
}

// Terms and a lemma for what a load holds, and how it grows.
part of packing

spec fn Load.is_drawn_from(self, notes: [Candidate]) -> Bool {
  every id, bytes in @notes {
    any note in notes { note.id == id and note.bytes == bytes }
  }
}

spec fn Load.extends(self, earlier: Load) -> Bool {
  @space == earlier.space
    and earlier.notes.keys().is_prefix_of(@notes.keys())
    and earlier.notes.values().is_prefix_of(@notes.values())
}

proof fn keeps_its_notes(earlier: Load, later: Load) {
  require later.extends(earlier)
  claim every id, _ in earlier.notes { later.notes.has(id) }
}

// Terms and lemmas for the claims that the rest of a load goes by groups per byte.
part of packing

spec fn is_wanted(note: Candidate, groups: [Recipient]) -> Bool {
  any group in groups { group.can_use(note) }
}

spec fn reach(note: Candidate, groups: [Recipient]) -> Int {
  groups.count(group => group.can_use(note))
}

// Whether more groups can use the note, per byte, than can use the other.
spec fn is_better(note: Candidate, other: Candidate, groups: [Recipient]) -> Bool {
  reach(note, groups) * other.bytes > reach(other, groups) * note.bytes
}

spec fn is_best_first(ranked: [Candidate], groups: [Recipient]) -> Bool {
  every later in 0..ranked.size {
    every at in 0..later { not is_better(ranked[later], ranked[at], groups) }
  }
}

// Whether the load's first `count` notes lack this one, and leave room for it.
spec fn Load.could_take(self, count: Int, note: Candidate) -> Bool {
  require 0 <= count <= @notes.size

  not @notes.keys()[..count].has(note.id) and @notes.values()[..count].sum() + note.bytes <= @space
}

// Whether the load's note at that position was taken when no higher-ranked one could be.
spec fn Load.took_first_left(self, at: Int, ranked: [Candidate]) -> Bool {
  require 0 <= at < @notes.size

  any i in 0..ranked.size {
    ranked[i].id == @notes.keys()[at]
      and every earlier in 0..i { not @could_take(at, ranked[earlier]) }
  }
}

spec fn Load.is_greedy_from(self, start: Int, notes: [Candidate], groups: [Recipient]) -> Bool {
  require 0 <= start

  every at in start..@notes.size {
    any chosen in notes {
      chosen.id == @notes.keys()[at] and every note in notes {
        if is_better(note, chosen, groups) { not @could_take(at, note) }
      }
    }
  }
}

// A sort promises nothing about its order without this.
proof fn outranks_is_an_order(demands: [Demand]) {
  claim is_strict_weak_order(demands, (a, b) => a.outranks(b))
}

proof fn keeps_taking_first(
  earlier: Load,
  later: Load,
  start: Int,
  ranked: [Candidate],
  done: Int,
) {
  require 0 <= start <= earlier.notes.size, 0 <= done < ranked.size, later.extends(earlier)
  require later.notes.size == earlier.notes.size
    or later.notes.keys() == earlier.notes.keys() + [ranked[done].id]
  require every note in ranked[..done] { not earlier.could_take(earlier.notes.size, note) }
  require every at in start..earlier.notes.size { earlier.took_first_left(at, ranked) }
  claim every at in start..later.notes.size { later.took_first_left(at, ranked) }
}

proof fn first_left_is_best(
  load: Load,
  start: Int,
  ranked: [Candidate],
  notes: [Candidate],
  groups: [Recipient],
) {
  require 0 <= start, is_best_first(ranked, groups)
  require every note in ranked { notes.has(note) }
  require every note in notes {
    if is_wanted(note, groups) { ranked.has(note) }
  }

  require every at in start..load.notes.size { load.took_first_left(at, ranked) }
  claim load.is_greedy_from(start, notes, groups)
}

// Chooses the notes that go on one phone. It works on plain values, and reads no tables.
import time { Date }
import server/store

part proofs/packing/loads
part proofs/packing/turns
part proofs/packing/requests
part proofs/packing/ranking

pub const max_note_bytes = 50_000_000
const neglected_after_days = 30

pub type NoteSize = Int where 1 <= it <= max_note_bytes

// Languages are matched exactly, so each has to have just one spelling.
pub type Language = Text
  where it.size == 3 and it.bytes.all(byte => byte is 'a'..='z'),
    "must be an ISO 639-3 code, such as lug"

// A note that could be carried. `recorded_by` is the id of the group that made it, if that's known.
// Topics are matched exactly here, so each is its `topics.key`.
pub data Candidate {
  id: Text,
  bytes: NoteSize,
  language: Language,
  topic: Text,
  useful_until: Date,
  recorded_by: Text? = none,
}

// A request that's waiting, or else on the way.
pub data OpenRequest { id: Text, topic: Text, is_waiting: Bool }

// A group on the route. `covered` has the candidates that it has received, or that an open trip is
// bringing it. Its oldest request is first.
pub data Recipient {
  id: Text,
  village: Text,
  languages: List<Language>,
  arrival: Date,
  covered: Set<Text> = Set(),
  last_served: Date? = none,
  requests: List<OpenRequest> = [],
}

pub fn is_neglected(last_served: Date?, today: Date) -> Bool {
  served = last_served else return true
  time.days_between(served, today) >= neglected_after_days
}

pub fn Recipient.can_use(self, note: Candidate) -> Bool {
  @arrival <= note.useful_until
    and @languages.has(note.language)
    and note.recorded_by != @id
    and not @covered.has(note.id)
}

// What's on a phone. `notes` has each note's size by its id, in the order that they were chosen.
pub type Load {
  pub readonly space: Size,
  pub readonly used: Size = 0,
  pub readonly notes: Map<Text, NoteSize> = Map(),
}
  claim @used == @notes.values().sum() and @used <= @space

pub Load is store.Row

pub fn Load.new(space: Size) -> Load { Load { space } }

fn Load.has_room_for(self, note: Candidate) -> Bool { note.bytes <= @space - @used }

// Adds the note, unless it's already there or doesn't fit.
fn Load.offer(edit self, note: Candidate) {
  claim @space == old @space
  claim if (old self).notes.has(note.id) or not (old self).has_room_for(note) {
    identical(self, old self)
  } else {
    @notes.keys() == old @notes.keys() + [note.id]
      and @notes.values() == old @notes.values() + [note.bytes]
  }

  if @notes.has(note.id) or not @has_room_for(note) { return }
  @notes[note.id] = note.bytes
  @used += note.bytes
}

// Returns the ids of the loaded notes that are to be handed to this group.
pub fn Load.notes_for(self, group: Recipient, notes: [Candidate]) -> Set<Text> {
  // A group is assigned only what's on the phone, and nothing that it can't understand, that comes
  // too late or that it has no need of.
  claim every id in result { @notes.has(id) and not group.covered.has(id) }
  claim every id in result {
    any note in notes {
      note.id == id and group.languages.has(note.language) and group.arrival <= note.useful_until
    }
  }

  // The one copy serves every group that can use it.
  claim every note in notes {
    if @notes.has(note.id) and group.can_use(note) { result.has(note.id) }
  }

  Set.of(notes.filter_map(note => if @serves(group, note) { note.id } else { none }))
}

fn Load.serves(self, group: Recipient, note: Candidate) -> Bool {
  group.can_use(note) and @notes.has(note.id)
}

data Demand { note: Candidate, groups: Size }

// More groups per byte go first, which is compared exactly, by cross-multiplying. A tie goes to the
// note that expires sooner.
fn Demand.outranks(self, other: Demand) -> Bool {
  (ours, theirs) = (i128(@groups) * other.note.bytes, i128(other.groups) * @note.bytes)
  ours > theirs or (ours == theirs and @note.useful_until < other.note.useful_until)
}

// Returns the notes that some group can use, best first. Those that tie keep their order.
fn rank(notes: [Candidate], groups: [Recipient]) -> List<Candidate> {
  claim every note in result { notes.has(note) and is_wanted(note, groups) }
  claim every note in notes {
    if is_wanted(note, groups) { result.has(note) }
  }

  claim is_best_first(result, groups)

  var demands = notes
    .map(note => Demand { note, groups: groups.count(group => group.can_use(note)) })
    .filter(demand => demand.groups > 0)
  proof outranks_is_an_order(demands)
  demands.sort_with((a, b) => a.outranks(b))
  demands.map(demand => demand.note)
}

// Returns the neglected groups: those never served, and then the longest wait first. Those that tie
// keep their order.
fn queue_of_neglected(groups: [Recipient], today: Date) -> List<Recipient> {
  claim every group in result {
    is_neglected(group.last_served, today) and any other in groups { identical(other, group) }
  }

  claim if are_in_order(groups) {
    every later in 0..result.size {
      every at in 0..later { result[at].is_not_behind(result[later]) }
    }
  }

  groups
    .filter(group => is_neglected(group.last_served, today))
    .sorted_by(group => group.last_served?.day_number() else Int.min_value())
}

// Loads the best note that the group can use and that fits, unless the load already has one for it.
fn Load.give_turn(edit self, group: Recipient, ranked: [Candidate]) {
  claim @extends(old self)
  claim every id in @notes.keys()[old @notes.size..] {
    any note in ranked { note.id == id and group.can_use(note) }
  }

  claim every at in old @notes.size..@notes.size { not @had_turn_within(at, group, ranked) }

  if ranked.any(note => @serves(group, note)) { return }
  if ranked.first_where(note => @has_room_for(note) and group.can_use(note)) is some(best) {
    @offer(best)
  }
}

// Returns the load as it is once every neglected group has had its turn.
fn first_turns(ranked: [Candidate], groups: [Recipient], space: Size, today: Date) -> Load {
  claim result.space == space and result.is_drawn_from(ranked)

  // None of the space has gone to the other groups yet, and a neglected group is passed over only
  // if nothing for it fits.
  claim every id, _ in result.notes {
    any note in ranked {
      note.id == id and is_wanted(note, queue_of_neglected(groups, today))
    }
  }

  claim every group in groups {
    if is_neglected(group.last_served, today) {
      result.had_turn_within(result.notes.size, group, ranked)
    }
  }

  claim if are_in_order(groups) { result.respects_turns(ranked, groups, today) }
  claim every at in 0..result.notes.size { result.owes_turn(at, ranked, groups, today) }

  var load = Load(space)
  queue = queue_of_neglected(groups, today)
  for at, group in queue {
    invariant load.space == space and load.is_drawn_from(ranked)
    invariant every served in queue[..at] { load.had_turn_within(load.notes.size, served, ranked) }
    invariant if are_in_order(groups) {
      every other in queue { load.respects_turn(other, ranked, groups) }
    }

    invariant every count in 0..load.notes.size { load.owes_turn(count, ranked, groups, today) }

    spec earlier = load
    load.give_turn(group, ranked)
    prove every i in 0..queue.size {
      if are_in_order(groups) { load.respects_turn(queue[i], ranked, groups) }
    } by {
      // Each group in the queue has had its turn, or isn't ahead of this one.
      prove if i < at {
        earlier.had_turn_within(earlier.notes.size, queue[i], ranked)
      } else {
        group.is_not_behind(queue[i])
      }

      keeps_respecting(earlier, load, queue[i], ranked, groups)
    }
  }

  load
}

pub fn Recipient.can_use_on(self, topic: Str, note: Candidate) -> Bool {
  note.topic == topic and @can_use(note)
}

// `group` is a position among the route's groups.
data QueuedRequest { round: Size, group: Size, asked: OpenRequest }

// Returns the waiting requests that some note could answer, whatever its size: each group's oldest
// of those, then each group's second, and so on. One that was entered earlier has a lower id.
fn queue_of_requests(ranked: [Candidate], groups: [Recipient]) -> List<QueuedRequest> {
  claim every queued in result { is_waiting_in(queued, groups) }
  claim every at in 0..groups.size { has_requests_of(result, at, groups[at], ranked) }

  var queue = List<QueuedRequest>()
  for at, group in groups {
    answerable = group.requests.filter(asked => {
      asked.is_waiting and ranked.any(note => group.can_use_on(asked.topic, note))
    })

    queue += List.filled_by(answerable.size, round => QueuedRequest {
      round,
      group: at,
      asked: answerable[round],
    })
  }

  queue.sorted_by(queued => (queued.round, queued.asked.id[..]))
}

// Loads the best note on the topic that the group can use and that fits, unless the load already
// has one for it.
fn Load.answer(edit self, group: Recipient, topic: Str, ranked: [Candidate]) {
  claim @extends(old self) and @notes.size <= old @notes.size + 1
  claim if (old self).is_drawn_from(ranked) { @is_drawn_from(ranked) }
  claim not @owes_answer(@notes.size, group, topic, ranked)
  claim if @notes.size > old @notes.size { @answers_at(old @notes.size, group, topic, ranked) }

  if ranked.any(note => group.can_use_on(topic, note) and @notes.has(note.id)) { return }
  if ranked.first_where(note => @has_room_for(note) and group.can_use_on(topic, note))
      is some(best) {
    @offer(best)
  }
}

// Returns the load as it is once the requests have followed these first turns.
fn with_answers(turns: Load, ranked: [Candidate], groups: [Recipient]) -> Load {
  claim result.extends(turns)
  claim if turns.is_drawn_from(ranked) { result.is_drawn_from(ranked) }

  // Each note that's added is the first for some request, and none that could have one is left.
  claim every at in turns.notes.size..result.notes.size { result.is_requested(at, ranked, groups) }
  claim result.owes_no_answer(result.notes.size, ranked, groups)

  var load = turns
  queue = queue_of_requests(ranked, groups)
  for done, queued in queue {
    // The steps below keep these two true.
    invariant every at in turns.notes.size..load.notes.size {
      load.is_requested(at, ranked, groups)
    }

    invariant every i in 0..done {
      not load.owes_answer(load.notes.size, groups[queue[i].group], queue[i].asked.topic, ranked)
    }

    spec earlier = load
    load.answer(groups[queued.group], queued.asked.topic, ranked)
    proof stays_requested(earlier, load, ranked, groups)
    prove if load.notes.size > earlier.notes.size {
      load.is_requested(earlier.notes.size, ranked, groups)
    }

    prove every i in 0..done {
      not load.owes_answer(load.notes.size, groups[queue[i].group], queue[i].asked.topic, ranked)
    } by {
      stays_answered(earlier, load, groups[queue[i].group], queue[i].asked.topic, ranked)
    }
  }

  load
}

// Adds each note that fits, in order.
fn Load.fill(edit self, ranked: [Candidate]) {
  claim if (old self).is_drawn_from(ranked) { @is_drawn_from(ranked) }
  claim every note in ranked { @notes.has(note.id) or @used + note.bytes > @space }
  claim @extends(old self)
  claim every at in old @notes.size..@notes.size { @took_first_left(at, ranked) }

  for done, note in ranked {
    invariant every earlier in ranked[..done] { not @could_take(@notes.size, earlier) }

    spec earlier = self
    @offer(note)
    proof keeps_taking_first(earlier, self, old @notes.size, ranked, done)
  }
}

pub fn pack(notes: [Candidate], groups: [Recipient], space: Size, today: Date) -> Load {
  claim result.space == space and result.notes.values().sum() <= space

  // Each note counts at its real size, and none is carried for nobody.
  claim every id, bytes in result.notes {
    any note in notes {
      note.id == id and note.bytes == bytes and is_wanted(note, groups)
    }
  }

  // A wanted note stays behind only if there's no room left for it.
  claim every note in notes {
    if is_wanted(note, groups) and not result.notes.has(note.id) {
      result.used + note.bytes > space
    }
  }

  // No first turn is taken back.
  claim every id, _ in first_turns(rank(notes, groups), groups, space, today).notes {
    result.notes.has(id)
  }

  // Nobody jumps the queue.
  claim if are_in_order(groups) { result.respects_turns(notes, groups, today) }

  claim result.puts_requests_first(notes, groups, today)

  // After the requests, no note is loaded while one with more groups per byte could be.
  claim result.is_greedy_from(
    with_answers(
      first_turns(rank(notes, groups), groups, space, today),
      rank(notes, groups),
      groups,
    ).notes.size,
    notes,
    groups,
  )

  ranked = rank(notes, groups)
  turns = first_turns(ranked, groups, space, today)
  var load = with_answers(turns, ranked, groups)
  spec answered = load
  load.fill(ranked)
  proof keeps_its_notes(turns, load)
  proof first_left_is_best(load, answered.notes.size, ranked, notes, groups)
  prove load.puts_requests_first(notes, groups, today) by {
    requests_come_second(turns, answered, load, ranked, groups, today)
    unwanted_notes_answer_nothing(load, ranked, notes, groups, today)
  }

  prove every group in groups {
    if are_in_order(groups) and is_neglected(group.last_served, today) {
      load.respects_turn(group, notes, groups)
    }
  } by {
    keeps_respecting(turns, load, group, ranked, groups)
    unwanted_notes_dont_matter(load, group, ranked, notes, groups)
  }

  load
}

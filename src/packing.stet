// Chooses the notes that go on one phone. It works on plain values, and reads no tables.
import time { Date }
import server/store

part proofs/packing

pub const max_note_bytes = 50_000_000
const neglected_after_days = 30

pub type NoteSize = Int where 1 <= it <= max_note_bytes

// Languages are matched exactly, so each has to have just one spelling.
pub type Language = Text
  where it.size == 3 and it.bytes.all(byte => byte is 'a'..='z'),
    "must be an ISO 639-3 code, such as lug"

// A note that could be carried. `recorded_by` is the id of the group that made it, if that's known.
// Topics are matched exactly here, so each is its `unicode.name_key`.
pub data Candidate {
  id: Text,
  bytes: NoteSize,
  language: Language,
  topic: Text,
  useful_until: Date,
  recorded_by: Text? = none,
}

// A request that's waiting, or else on the way.
pub data OpenRequest { id: Text, topic: Text, is_waiting: Bool }

// A group on the route. `covered` has the candidates that it has received, or that an open trip is
// bringing it. Its oldest request is first.
pub data Recipient {
  id: Text,
  village: Text,
  languages: List<Language>,
  arrival: Date,
  covered: Set<Text> = Set(),
  last_served: Date? = none,
  requests: List<OpenRequest> = [],
}

pub fn is_neglected(last_served: Date?, today: Date) -> Bool {
  served = last_served else return true
  time.days_between(served, today) >= neglected_after_days
}

pub fn Recipient.can_use(self, note: Candidate) -> Bool {
  @arrival <= note.useful_until
    and @languages.has(note.language)
    and note.recorded_by != @id
    and not @covered.has(note.id)
}

// What's on a phone. `notes` has each note's size by its id, in the order that they were chosen.
pub type Load {
  pub readonly space: Size,
  pub readonly used: Size = 0,
  pub readonly notes: Map<Text, NoteSize> = Map(),
}
  claim @used == @notes.values().sum() and @used <= @space

pub Load is store.Row

pub fn Load.new(space: Size) -> Load { Load { space } }

fn Load.has_room_for(self, note: Candidate) -> Bool { note.bytes <= @space - @used }

// Adds the note, unless it's already there or doesn't fit.
fn Load.offer(edit self, note: Candidate) {
  claim @space == old @space
  claim if (old self).notes.has(note.id) or not (old self).has_room_for(note) {
    identical(self, old self)
  } else {
    @notes.keys() == old @notes.keys() + [note.id]
      and @notes.values() == old @notes.values() + [note.bytes]
  }

  if @notes.has(note.id) or not @has_room_for(note) { return }
  @notes[note.id] = note.bytes
  @used += note.bytes
}

// Returns the ids of the loaded notes that are to be handed to this group.
pub fn Load.notes_for(self, group: Recipient, notes: [Candidate]) -> Set<Text> {
  // A group is assigned only what's on the phone, and nothing that it can't understand, that comes
  // too late or that it has no need of.
  claim every id in result { @notes.has(id) and not group.covered.has(id) }
  claim every id in result {
    any note in notes {
      note.id == id and group.languages.has(note.language) and group.arrival <= note.useful_until
    }
  }

  // The one copy serves every group that can use it.
  claim every note in notes {
    if @notes.has(note.id) and group.can_use(note) { result.has(note.id) }
  }

  Set.of(notes.filter_map(note => if @serves(group, note) { note.id } else { none }))
}

fn Load.serves(self, group: Recipient, note: Candidate) -> Bool {
  group.can_use(note) and @notes.has(note.id)
}

data Demand { note: Candidate, groups: Size }

// More groups per byte go first, which is compared exactly, by cross-multiplying. A tie goes to the
// note that expires sooner.
fn Demand.outranks(self, other: Demand) -> Bool {
  (ours, theirs) = (i128(@groups) * other.note.bytes, i128(other.groups) * @note.bytes)
  ours > theirs or (ours == theirs and @note.useful_until < other.note.useful_until)
}

// Returns the notes that some group can use, best first. Those that tie keep their order.
fn rank(notes: [Candidate], groups: [Recipient]) -> List<Candidate> {
  claim every note in result { notes.has(note) and is_wanted(note, groups) }
  claim every note in notes {
    if is_wanted(note, groups) { result.has(note) }
  }

  claim is_best_first(result, groups)

  var demands = notes
    .map(note => Demand { note, groups: groups.count(group => group.can_use(note)) })
    .filter(demand => demand.groups > 0)
  proof outranks_is_an_order(demands)
  demands.sort_with((a, b) => a.outranks(b))
  demands.map(demand => demand.note)
}

// Returns the neglected groups: those never served, and then the longest wait first. Those that tie
// keep their order.
fn queue_of_neglected(groups: [Recipient], today: Date) -> List<Recipient> {
  claim every group in result { groups.has(group) and is_neglected(group.last_served, today) }
  claim if are_in_order(groups) {
    every later in 0..result.size {
      every at in 0..later { result[at].is_not_behind(result[later]) }
    }
  }

  groups
    .filter(group => is_neglected(group.last_served, today))
    .sorted_by(group => group.last_served?.day_number() else Int.min_value())
}

// Loads the best note that the group can use and that fits, unless the load already has one for it.
fn Load.give_turn(edit self, group: Recipient, ranked: [Candidate]) {
  claim @extends(old self)
  claim every id in @notes.keys()[old @notes.size..] {
    any note in ranked { note.id == id and group.can_use(note) }
  }

  if ranked.any(note => @serves(group, note)) { return }
  if ranked.first_where(note => @has_room_for(note) and group.can_use(note)) is some(best) {
    @offer(best)
  }
}

// Returns the load as it is once every neglected group has had its turn.
fn first_turns(ranked: [Candidate], groups: [Recipient], space: Size, today: Date) -> Load {
  claim result.space == space and result.is_drawn_from(ranked)

  // None of the space has gone to the other groups yet, and a neglected group is passed over only
  // if nothing for it fits.
  claim every id, _ in result.notes {
    any note in ranked {
      note.id == id and is_wanted(note, queue_of_neglected(groups, today))
    }
  }

  claim every group in groups {
    if is_neglected(group.last_served, today) { result.has_had_turn(group, ranked) }
  }

  claim if are_in_order(groups) { result.respects_turns(ranked, groups, today) }

  var load = Load(space)
  queue = queue_of_neglected(groups, today)
  for at, group in queue {
    invariant load.space == space and load.is_drawn_from(ranked)
    invariant every served in queue[..at] { load.has_had_turn(served, ranked) }
    invariant if are_in_order(groups) {
      every other in queue { load.respects_turn(other, ranked, groups) }
    }

    spec earlier = load
    load.give_turn(group, ranked)
    prove every i in 0..queue.size {
      if are_in_order(groups) { load.respects_turn(queue[i], ranked, groups) }
    } by {
      prove any other in groups { identical(other, group) }

      // Each group in the queue has had its turn, or isn't ahead of this one.
      prove if i < at {
        earlier.has_had_turn(queue[i], ranked)
      } else {
        group.is_not_behind(queue[i])
      }

      keeps_respecting(earlier, load, queue[i], ranked, groups)
    }
  }

  load
}

pub fn Recipient.can_use_on(self, topic: Str, note: Candidate) -> Bool {
  note.topic == topic and @can_use(note)
}

// `group` is a position among the route's groups.
data QueuedRequest { round: Size, group: Size, asked: OpenRequest }

// Returns the waiting requests that some note could answer, whatever its size: each group's oldest
// of those, then each group's second, and so on. One that was entered earlier has a lower id.
fn queue_of_requests(ranked: [Candidate], groups: [Recipient]) -> List<QueuedRequest> {
  var queue = List<QueuedRequest>()
  for at, group in groups {
    answerable = group.requests.filter(asked => {
      asked.is_waiting and ranked.any(note => group.can_use_on(asked.topic, note))
    })

    for round, asked in answerable { queue.push(QueuedRequest { round, group: at, asked }) }
  }

  queue.sorted_by(queued => (queued.round, queued.asked.id[..]))
}

// Loads the best note on the topic that the group can use and that fits, unless the load already
// has one for it.
fn Load.answer(edit self, group: Recipient, topic: Str, ranked: [Candidate]) {
  if ranked.any(note => group.can_use_on(topic, note) and @notes.has(note.id)) { return }
  if ranked.first_where(note => @has_room_for(note) and group.can_use_on(topic, note))
      is some(best) {
    @offer(best)
  }
}

fn Load.answer_requests(edit self, ranked: [Candidate], groups: [Recipient]) {
  for queued in queue_of_requests(ranked, groups) {
    @answer(groups[queued.group], queued.asked.topic, ranked)
  }
}

// Adds each note that fits, in order.
fn Load.fill(edit self, ranked: [Candidate]) {
  claim @space == old @space
  claim every id, _ in old @notes { @notes.has(id) }
  claim if (old self).is_drawn_from(ranked) { @is_drawn_from(ranked) }
  claim every note in ranked { @notes.has(note.id) or @used + note.bytes > @space }
  claim @extends(old self)
  claim every at in old @notes.size..@notes.size { @took_first_left(at, ranked) }

  for done, note in ranked {
    invariant @extends(old self)
    invariant every earlier in ranked[..done] { not @could_take(@notes.size, earlier) }
    invariant every at in old @notes.size..@notes.size { @took_first_left(at, ranked) }

    spec earlier = self
    @offer(note)
    proof keeps_taking_first(earlier, self, old @notes.size, ranked, done)
  }
}

pub fn pack(notes: [Candidate], groups: [Recipient], space: Size, today: Date) -> Load {
  claim result.space == space and result.notes.values().sum() <= space

  // Each note counts at its real size, and none is carried for nobody.
  claim every id, bytes in result.notes {
    any note in notes {
      note.id == id and note.bytes == bytes and is_wanted(note, groups)
    }
  }

  // A wanted note stays behind only if there's no room left for it.
  claim every note in notes {
    if is_wanted(note, groups) and not result.notes.has(note.id) {
      result.used + note.bytes > space
    }
  }

  // No first turn is taken back.
  claim every id, _ in first_turns(rank(notes, groups), groups, space, today).notes {
    result.notes.has(id)
  }

  // Nobody jumps the queue.
  claim if are_in_order(groups) { result.respects_turns(notes, groups, today) }

  // After the first turns, no note is loaded while one with more groups per byte could be.
  claim result.is_greedy_from(
    first_turns(rank(notes, groups), groups, space, today).notes.size,
    notes,
    groups,
  )

  ranked = rank(notes, groups)
  var load = first_turns(ranked, groups, space, today)
  spec turns = load
  load.answer_requests(ranked, groups)
  load.fill(ranked)
  proof first_left_is_best(load, turns.notes.size, ranked, notes, groups)
  prove every group in groups {
    if are_in_order(groups) and is_neglected(group.last_served, today) {
      load.respects_turn(group, notes, groups)
    }
  } by {
    keeps_respecting(turns, load, group, ranked, groups)
    unwanted_notes_dont_matter(load, group, ranked, notes, groups)
  }

  load
}

spec fn is_wanted(note: Candidate, groups: [Recipient]) -> Bool {
  any group in groups { group.can_use(note) }
}

spec fn reach(note: Candidate, groups: [Recipient]) -> Int {
  groups.count(group => group.can_use(note))
}

// Whether more groups can use the note, per byte, than can use the other.
spec fn is_better(note: Candidate, other: Candidate, groups: [Recipient]) -> Bool {
  reach(note, groups) * other.bytes > reach(other, groups) * note.bytes
}

spec fn is_best_first(ranked: [Candidate], groups: [Recipient]) -> Bool {
  every later in 0..ranked.size {
    every at in 0..later { not is_better(ranked[later], ranked[at], groups) }
  }
}

// Whether the load's first `count` notes lack this one, and leave room for it.
spec fn Load.could_take(self, count: Int, note: Candidate) -> Bool {
  require 0 <= count <= @notes.size

  not @notes.keys()[..count].has(note.id) and @notes.values()[..count].sum() + note.bytes <= @space
}

spec fn Load.took_first_left(self, at: Int, ranked: [Candidate]) -> Bool {
  require 0 <= at < @notes.size

  any i in 0..ranked.size {
    ranked[i].id == @notes.keys()[at]
      and every earlier in 0..i { not @could_take(at, ranked[earlier]) }
  }
}

spec fn Load.is_greedy_from(self, start: Int, notes: [Candidate], groups: [Recipient]) -> Bool {
  require 0 <= start

  every at in start..@notes.size {
    any chosen in notes {
      chosen.id == @notes.keys()[at] and every note in notes {
        if is_better(note, chosen, groups) { not @could_take(at, note) }
      }
    }
  }
}

spec fn Load.is_drawn_from(self, notes: [Candidate]) -> Bool {
  every id, bytes in @notes {
    any note in notes { note.id == id and note.bytes == bytes }
  }
}

spec fn Load.has_had_turn(self, group: Recipient, notes: [Candidate]) -> Bool {
  (any note in notes { group.can_use(note) and @notes.has(note.id) }) or every note in notes {
    if group.can_use(note) { @used + note.bytes > @space }
  }
}

pub spec fn are_in_order(groups: [Recipient]) -> Bool {
  every later in 0..groups.size {
    every at in 0..later { groups[at].id <= groups[later].id }
  }
}

// The longest wait goes first, and then the group that was listed first, which has the lower id.
pub spec fn Recipient.is_not_behind(self, other: Recipient) -> Bool {
  ours = @last_served?.day_number() else Int.min_value()
  theirs = other.last_served?.day_number() else Int.min_value()
  ours < theirs or (ours == theirs and @id <= other.id)
}

// `has_had_turn`, of the load as it was with just its first `count` notes.
pub spec fn Load.had_turn_within(self, count: Int, group: Recipient, notes: [Candidate]) -> Bool {
  require 0 <= count <= @notes.size

  (any note in notes { group.can_use(note) and @notes.keys()[..count].has(note.id) })
    or every note in notes {
      if group.can_use(note) { @notes.values()[..count].sum() + note.bytes > @space }
    }
}

// Until this group had its turn, each note that was loaded was for it, or for one that's ahead of
// it.
pub spec fn Load.respects_turn(
  self,
  group: Recipient,
  notes: [Candidate],
  groups: [Recipient],
) -> Bool {
  every at in 0..@notes.size {
    @had_turn_within(at, group, notes) or is_for_front(@notes.keys()[at], group, notes, groups)
  }
}

pub spec fn Load.respects_turns(
  self,
  notes: [Candidate],
  groups: [Recipient],
  today: Date,
) -> Bool {
  every group in groups {
    if is_neglected(group.last_served, today) { @respects_turn(group, notes, groups) }
  }
}

spec fn is_for_front(id: Text, group: Recipient, notes: [Candidate], groups: [Recipient]) -> Bool {
  any note in notes {
    note.id == id and any other in groups { other.is_not_behind(group) and other.can_use(note) }
  }
}

spec fn Load.extends(self, earlier: Load) -> Bool {
  @space == earlier.space
    and earlier.notes.keys().is_prefix_of(@notes.keys())
    and earlier.notes.values().is_prefix_of(@notes.values())
}

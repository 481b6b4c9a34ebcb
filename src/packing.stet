// Chooses the notes that go on one phone. It works on plain values, and reads no tables.
import time { Date }
import server/store

pub const max_note_bytes = 50_000_000
const neglected_after_days = 30

pub type NoteSize = Int where 1 <= it <= max_note_bytes

// Languages are matched exactly, so each has to have just one spelling.
pub type Language = Text
  where it.size == 3 and it.bytes.all(byte => byte is 'a'..='z'),
    "must be an ISO 639-3 code, such as lug"

// A note that could be carried. `recorded_by` is the id of the group that made it, if that's known.
pub data Candidate {
  id: Text,
  bytes: NoteSize,
  language: Language,
  useful_until: Date,
  recorded_by: Text? = none,
}

// A group on the route. `covered` has the notes that it has received, or that an open trip is
// bringing it.
pub data Recipient {
  id: Text,
  village: Text,
  languages: List<Language>,
  arrival: Date,
  covered: Set<Text> = Set(),
  last_served: Date? = none,
}

pub fn is_neglected(last_served: Date?, today: Date) -> Bool {
  served = last_served else return true
  time.days_between(served, today) >= neglected_after_days
}

pub fn Recipient.can_use(self, note: Candidate) -> Bool {
  @arrival <= note.useful_until
    and @languages.has(note.language)
    and note.recorded_by != @id
    and not @covered.has(note.id)
}

// What's on a phone. `notes` has each note's size by its id, in the order that they were chosen.
pub type Load {
  pub readonly space: Size,
  pub readonly used: Size = 0,
  pub readonly notes: Map<Text, NoteSize> = Map(),
}

pub Load is store.Row

pub fn Load.new(space: Size) -> Load { Load { space } }

fn Load.has_room_for(self, note: Candidate) -> Bool { note.bytes <= @space - @used }

// Adds the note, unless it's already there or doesn't fit.
fn Load.offer(edit self, note: Candidate) {
  if @notes.has(note.id) or not @has_room_for(note) { return }
  @notes[note.id] = note.bytes
  @used += note.bytes
}

// Returns the ids of the loaded notes that are to be handed to this group.
pub fn Load.notes_for(self, group: Recipient, notes: [Candidate]) -> Set<Text> {
  Set.of(notes.filter_map(note => if @serves(group, note) { note.id } else { none }))
}

fn Load.serves(self, group: Recipient, note: Candidate) -> Bool {
  group.can_use(note) and @notes.has(note.id)
}

data Demand { note: Candidate, groups: Size }

// More groups per byte go first, which is compared exactly, by cross-multiplying. A tie goes to the
// note that expires sooner.
fn Demand.outranks(self, other: Demand) -> Bool {
  (ours, theirs) = (i128(@groups) * other.note.bytes, i128(other.groups) * @note.bytes)
  ours > theirs or (ours == theirs and @note.useful_until < other.note.useful_until)
}

// Returns the notes that some group can use, best first. Those that tie keep their order.
fn rank(notes: [Candidate], groups: [Recipient]) -> List<Candidate> {
  var demands = notes
    .map(note => Demand { note, groups: groups.count(group => group.can_use(note)) })
    .filter(demand => demand.groups > 0)
  demands.sort_with((a, b) => a.outranks(b))
  demands.map(demand => demand.note)
}

// Returns the neglected groups: those never served, and then the longest wait first. Those that tie
// keep their order.
fn queue_of_neglected(groups: [Recipient], today: Date) -> List<Recipient> {
  groups
    .filter(group => is_neglected(group.last_served, today))
    .sorted_by(group => group.last_served?.day_number() else Int.min_value())
}

// Loads the best note that the group can use and that fits, unless the load already has one for it.
fn Load.give_turn(edit self, group: Recipient, ranked: [Candidate]) {
  if ranked.any(note => @serves(group, note)) { return }
  if ranked.first_where(note => @has_room_for(note) and group.can_use(note)) is some(best) {
    @offer(best)
  }
}

pub fn pack(notes: [Candidate], groups: [Recipient], space: Size, today: Date) -> Load {
  ranked = rank(notes, groups)
  var load = Load(space)
  for group in queue_of_neglected(groups, today) { load.give_turn(group, ranked) }
  for note in ranked { load.offer(note) }
  load
}

const today = Date { year: 2027, month: 3, day: 1 }

fn in_days(days: Int) -> Date {
  today.plus_days(days) else panic("the tests' dates are in range")
}

fn new_note(id: Str, bytes: NoteSize, language: Str = "lug", until: Int = 30) -> Candidate {
  Candidate { id, bytes, language, topic: "harvest", useful_until: in_days(until) }
}

fn new_group(id: Str, language: Str = "lug", arrival: Int = 1) -> Recipient {
  Recipient {
    id,
    village: "v",
    languages: [language],
    arrival: in_days(arrival),
    last_served: today,
  }
}

fn packed(notes: [Candidate], groups: [Recipient], space: Size) -> List<Text> {
  pack(notes, groups, space, today).notes.keys()
}

test "a load can fill the phone exactly, but not go a byte over" {
  (notes, groups) = ([new_note("a", 4), new_note("b", 6)], [new_group("g")])
  expect packed(notes, groups, 10) == ["a", "b"]
  expect packed(notes, groups, 9) == ["a"]
  expect packed(notes, groups, 0).is_empty()
  expect packed(notes, [], 10).is_empty() and packed([], groups, 10).is_empty()
}

test "a note for several groups takes its space once, and goes to them all" {
  (notes, groups) = ([new_note("a", 5)], [new_group("g"), new_group("h")])
  load = pack(notes, groups, 100, today)
  expect load.used == 5
  expect groups.all(group => load.notes_for(group, notes).keys() == ["a"])
}

test "groups per byte decide, and not size or reach alone" {
  groups = [new_group("g"), new_group("h"), new_group("i"), new_group("j", "ach")]
  expect packed([new_note("small", 4, "ach"), new_note("wide", 11)], groups, 13) == ["wide"]
  expect packed([new_note("wide", 13), new_note("small", 4, "ach")], groups, 13) == ["small"]
}

test "one byte decides between the largest recordings" {
  notes = [new_note("a", max_note_bytes, until: 2), new_note("b", max_note_bytes - 1)]
  expect packed(notes, [new_group("g")], max_note_bytes) == ["b"]
}

test "a note that doesn't fit makes way for a worse one that does" {
  groups = [new_group("g"), new_group("h"), new_group("i", "ach")]
  expect packed([new_note("best", 6), new_note("next", 5, "ach")], groups, 5) == ["next"]
}

test "a tie goes to the note that expires sooner, and then to the earlier one" {
  notes = [new_note("a", 1, until: 1_000_000), new_note("b", 1), new_note("c", 1)]
  expect packed(notes, [new_group("g")], 3) == ["b", "c", "a"]
}

test "a note goes only to groups that understand it, get it in time and lack it" {
  note = Candidate { ..new_note("a", 1, until: 3), recorded_by: "maker" }
  expect new_group("g", arrival: 3).can_use(note)
  expect Recipient { ..new_group("g"), languages: ["ach", "lug"] }.can_use(note)

  unable = [
    new_group("late", arrival: 4),
    new_group("acholi", "ach"),
    new_group("maker"),
    Recipient { ..new_group("has it"), covered: Set.of(["a"]) },
  ]
  expect packed([note], unable, 10).is_empty()
  load = pack([note], [new_group("g")], 10, today)
  expect unable.all(group => load.notes_for(group, [note]).is_empty())
}

fn Recipient.served(self, days_ago: Int?) -> Recipient {
  Recipient { ..self, last_served: days_ago.map(days => in_days(-days)) }
}

test "a group gets a first turn from its thirtieth day of waiting" {
  notes = [new_note("cheap", 1), new_note("costly", 10, "ach")]
  (other, acholi) = (new_group("g"), new_group("h", "ach"))
  expect packed(notes, [other, acholi.served(29)], 10) == ["cheap"]
  expect packed(notes, [other, acholi.served(30)], 10) == ["costly"]
  expect packed(notes, [other, acholi.served(none)], 10) == ["costly"]
}

test "the longest wait goes first, and a group that was never served goes before all" {
  notes = [new_note("a", 1), new_note("b", 2, "ach"), new_note("c", 3, "teo")]
  groups = [
    new_group("g").served(40),
    new_group("h", "teo").served(none),
    new_group("i", "ach").served(400),
  ]
  expect packed(notes, groups, 6) == ["c", "b", "a"]
}

test "a turn is one note, and groups that can share one do" {
  notes = [new_note("a", 1), new_note("b", 1), new_note("c", 5, "ach")]
  groups = [new_group("g").served(90), new_group("h").served(80), new_group("i", "ach").served(70)]
  expect packed(notes, groups, 6) == ["a", "c"]
}

fn Candidate.about(self, topic: Str) -> Candidate { Candidate { ..self, topic } }

fn Recipient.asking(self, id: Str, topic: Str) -> Recipient {
  Recipient { ..self, requests: @requests + [OpenRequest { id, topic, is_waiting: true }] }
}

test "a request keeps its round if its note is too large, or went as a first turn" {
  (wax, hives) = (new_note("w", 1).about("wax"), new_note("h", 2).about("hives"))
  first = new_group("g").asking("1", "pests").asking("2", "wax")
  second = new_group("h").asking("3", "hives")
  expect packed([new_note("p", 99).about("pests"), wax, hives], [first, second], 9) == ["h", "w"]
  expect packed([new_note("p", 1).about("pests"), wax, hives], [first.served(none), second], 9)
    == ["p", "h", "w"]
}

test "a note on the topic that the group can't use doesn't pass its request over" {
  notes = [new_note("a", 1), new_note("b", 2, "ach").about("wax"), new_note("c", 3).about("wax")]
  groups = [new_group("g").asking("2", "wax"), new_group("h", "ach").asking("1", "wax")]
  expect packed(notes, groups, 6) == ["b", "c", "a"]
}

// The generated values are few and small, so that languages, dates and scores often coincide.
type Speech = lug | ach | teo
type Day = Int where 0 <= it <= 3
type Wait = Int where 28 <= it <= 32
type SmallSize = Int where 1 <= it <= 6
type SmallSpace = Int where 0 <= it <= 20
type Topic = pests | wax | hives
data SampleNote { bytes: SmallSize, speech: Speech, until: Day, topic: Topic }
data SampleRequest { group: Day, topic: Topic, is_waiting: Bool }
data SampleGroup { speaks: List<Speech>, arrival: Day, waited: Wait?, has: List<Day> }

fn SampleGroup.wants(self, notes: [SampleNote], at: Int) -> Bool {
  @speaks.has(notes[at].speech) and notes[at].until >= @arrival and @has.all(had => had != at)
}

// Scans for the best note that's still left and fits. 60 is a multiple of every size.
fn model_best(
  notes: [SampleNote],
  groups: [SampleGroup],
  space: Int,
  chosen: [Int],
  among: [SampleGroup],
  topic: Topic? = none,
) -> Int? {
  room = space - chosen.sum(at => Int(notes[at].bytes))
  List
    .filled_by(notes.size, at => Int(at))
    .filter(at => not chosen.has(at) and notes[at].bytes <= room)
    .filter(at => topic is none or notes[at].topic == topic)
    .filter(at => among.any(group => group.wants(notes, at)))
    .min_by(
      at => (
        -groups.count(group => group.wants(notes, at)) * 60 / notes[at].bytes,
        notes[at].until,
        at,
      )
    )
}

// A slow packer, written from the rules' words. It returns positions in `notes`.
fn model(
  notes: [SampleNote],
  groups: [SampleGroup],
  requests: [SampleRequest],
  space: Int,
) -> List<Int> {
  var chosen = List<Int>()
  waits: List<Wait?> = [none, 32, 31, 30]
  for waited in waits {
    for group in groups {
      if group.waited != waited or chosen.any(at => group.wants(notes, at)) { continue }
      if model_best(notes, groups, space, chosen, [group]) is some(at) { chosen.push(at) }
    }
  }

  answerable = requests.filter(asked => {
    asked.is_waiting
      and groups.get(asked.group) is some(group)
      and model_best(notes, groups, 1000, [], [group], asked.topic) is not none
  })

  for round in 0..answerable.size {
    for i, asked in answerable {
      if answerable[..i].count(older => older.group == asked.group) != round { continue }
      group = groups[asked.group]
      if chosen.any(at => group.wants(notes, at) and notes[at].topic == asked.topic) { continue }
      if model_best(notes, groups, space, chosen, [group], asked.topic) is some(at) {
        chosen.push(at)
      }
    }
  }

  while model_best(notes, groups, space, chosen, groups) is some(at) { chosen.push(at) }
  chosen
}

test "packing matches a slow model" (
  notes: List<SampleNote>,
  groups: List<SampleGroup>,
  requests: List<SampleRequest>,
  space: SmallSpace,
) {
  candidates = List.filled_by(notes.size, at => {
    new_note("{at}", notes[at].bytes, notes[at].speech.name, notes[at].until)
      .about(notes[at].topic.name)
  })

  var recipients = groups.map(group => Recipient {
    id: "g",
    village: "v",
    languages: group.speaks.map(speech => "{speech.name}"),
    arrival: in_days(group.arrival),
    covered: Set.of(group.has.map(at => "{at}")),
    last_served: group.waited.map(days => in_days(-days)),
  })

  for at, SampleRequest { group, topic, is_waiting } in requests {
    if group >= groups.size { continue }  // It isn't on the route.
    recipients[group].requests.push(OpenRequest {
      id: at.zero_pad(9),
      topic: topic.name,
      is_waiting,
    })
  }

  expect packed(candidates, recipients, space)
    == model(notes, groups, requests, space).map(at => "{at}")
}

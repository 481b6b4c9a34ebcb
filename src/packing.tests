const today = Date { year: 2027, month: 3, day: 1 }

fn in_days(days: Int) -> Date {
  today.plus_days(days) else panic("the tests' dates are in range")
}

fn new_note(id: Str, bytes: NoteSize, language: Str = "lug", until: Int = 30) -> Candidate {
  Candidate { id, bytes, language, useful_until: in_days(until) }
}

fn new_group(id: Str, language: Str = "lug", arrival: Int = 1) -> Recipient {
  Recipient { id, languages: [language], arrival: in_days(arrival) }
}

fn packed(notes: [Candidate], groups: [Recipient], space: Size) -> List<Text> {
  pack(notes, groups, space).notes.keys()
}

test "a load can fill the phone exactly, but not go a byte over" {
  (notes, groups) = ([new_note("a", 4), new_note("b", 6)], [new_group("g")])
  expect packed(notes, groups, 10) == ["a", "b"]
  expect packed(notes, groups, 9) == ["a"]
  expect packed(notes, groups, 0).is_empty()
  expect packed(notes, [], 10).is_empty() and packed([], groups, 10).is_empty()
}

test "a note for several groups takes its space once, and goes to them all" {
  (notes, groups) = ([new_note("a", 5)], [new_group("g"), new_group("h")])
  load = pack(notes, groups, 100)
  expect load.used == 5
  expect groups.all(group => load.notes_for(group, notes) == ["a"])
}

test "groups per byte decide, and not size or reach alone" {
  groups = [new_group("g"), new_group("h"), new_group("i"), new_group("j", "ach")]
  expect packed([new_note("small", 4, "ach"), new_note("wide", 11)], groups, 13) == ["wide"]
  expect packed([new_note("wide", 13), new_note("small", 4, "ach")], groups, 13) == ["small"]
}

test "a note that doesn't fit makes way for a worse one that does" {
  groups = [new_group("g"), new_group("h"), new_group("i", "ach")]
  expect packed([new_note("best", 6), new_note("next", 5, "ach")], groups, 5) == ["next"]
}

test "a tie goes to the note that expires sooner, and then to the earlier one" {
  notes = [new_note("a", 1, until: 1_000_000), new_note("b", 1), new_note("c", 1)]
  expect packed(notes, [new_group("g")], 3) == ["b", "c", "a"]
}

test "a note goes only to groups that understand it, get it in time and lack it" {
  note = Candidate { ..new_note("a", 1, until: 3), recorded_by: "maker" }
  expect new_group("g", arrival: 3).can_use(note)
  expect Recipient { ..new_group("g"), languages: ["ach", "lug"] }.can_use(note)

  unable = [
    new_group("late", arrival: 4),
    new_group("acholi", "ach"),
    new_group("maker"),
    Recipient { ..new_group("has it"), covered: Set.of(["a"]) },
  ]
  expect packed([note], unable, 10).is_empty()
  load = pack([note], [new_group("g")], 10)
  expect unable.all(group => load.notes_for(group, [note]).is_empty())
}

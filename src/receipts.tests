import tasks
import server/scenarios { day, move_clock }
import ./scenes {
  add_group, add_note, assigned, close_trip, created_id, deliver, new_officer, plan_trip,
  send_receipts, set_up_district, with_server,
}

with scenarios

test "a receipt settles one note for one group, and the rest go out again" {
  with_server(() => {
    world = set_up_district()
    okello = world.okello
    neighbor = add_group(world.grace, world.kasana, ["lug"])
    (one, two) = (add_note(okello, "one"), add_note(okello, "two"))
    first = world.plan(okello)
    deliver(okello, first, world.group, [one, one])
    expect assigned(okello, first, world.group, "delivered") == [one]
    expect assigned(okello, first, world.group) == [two]
    close_trip(okello, first)

    second = world.plan(okello)
    expect assigned(okello, second, world.group) == [two]
    expect assigned(okello, second, neighbor) == [one, two]
    for listed in [
      okello.get("/groups/{world.group}/receipts"),
      okello.get("/notes/{one}/receipts"),
    ] {
      expect listed.int_at("items.size") == 1 and listed.text_at("items.0.trip") == first
    }
  })
}

test "a batch is refused whole if it's another officer's, or names what wasn't assigned" {
  with_server(() => {
    world = set_up_district()
    (note, acholi) = (add_note(world.okello, "one"), add_note(world.okello, "two", "ach"))
    (trip, amina) = (world.plan(world.okello), new_officer(world.grace, "amina"))
    expect send_receipts(amina, trip, world.group, [note]).status() == 403
    expect send_receipts(world.okello, trip, "nobody", [note]).status() == 400

    refusal = send_receipts(world.okello, trip, world.group, [note, acholi])
    expect refusal.status() == 400 and refusal.text_at("field") == "receipts[1]"
    expect assigned(world.okello, trip, world.group, "delivered").is_empty()
  })
}

test "a receipt counts if it comes after its trip has closed and another has the note" {
  with_server(() => {
    world = set_up_district()
    note = add_note(world.okello, "buzz")
    first = world.plan(world.okello)
    close_trip(world.okello, first)
    second = world.plan(world.okello)
    deliver(world.grace, first, world.group, [note])
    close_trip(world.okello, second)

    expect assigned(world.okello, second, world.group, "missed") == [note]
    expect assigned(world.okello, world.plan(world.okello), world.group).is_empty()
  })
}

test "whatever fails as a trip closes, an acknowledged receipt is kept and a retry adds no other" {
  with_server(() => {
    world = set_up_district()
    okello = world.okello
    notes = [add_note(okello, "one"), add_note(okello, "two")]
    trip = world.plan(okello)
    replies = simulate(() => tasks.map_index(3, i => {
      if i < 2 {
        send_receipts(okello, trip, world.group, [notes[i]])
      } else {
        okello.post("/trips/{trip}/close", "")
      }
    }))

    delivered = assigned(okello, trip, world.group, "delivered")
    for i, note in notes {
      if replies[i].end is :status(204) { expect delivered.has(note) }
    }

    deliver(okello, trip, world.group, notes)
    expect okello.get("/groups/{world.group}/receipts").int_at("items.size") == 2
  })
}

test "a group keeps its first turn until it has a receipt, and is neglected again 30 days later" {
  with_server(() => {
    world = set_up_district()
    okello = world.okello
    acholi = add_group(world.grace, world.kasana, ["ach"])
    (small, _) = (add_note(okello, "a"), add_note(okello, "b"))
    large = add_note(okello, "large", "ach")

    close_trip(okello, world.plan(okello, 5))
    second = created_id(plan_trip(okello, [(world.kasana, "2027-12-31")], 5))
    deliver(okello, second, world.group, [small])
    close_trip(okello, second)
    expect assigned(okello, world.plan(okello, 5), acholi) == [large]

    // The wait began when the receipt came, and not on the stop's date, which is still to come.
    move_clock(day * 29)
    served = okello.get("/groups/{world.group}")
    expect served.text_at("last_served") == "2027-03-01"
    expect served.json_at("is_neglected") == "false"
    move_clock(day)
    expect scenes.coordinator().get("/groups/{world.group}").json_at("is_neglected") == "true"
  })
}

test "a group was last served at its latest stop, whichever receipt came last" {
  with_server(() => {
    world = set_up_district()
    note = add_note(world.okello, "buzz")
    first = world.plan(world.okello)
    close_trip(world.okello, first)
    second = created_id(plan_trip(world.okello, [(world.kasana, "2027-03-09")]))
    move_clock(day * 20)
    for trip in [second, first] { deliver(world.okello, trip, world.group, [note]) }

    expect world.okello.get("/groups/{world.group}").text_at("last_served") == "2027-03-09"
  })
}

test "a group's or a note's list has just its own receipts, dated in Uganda" {
  with_server(() => {
    world = set_up_district()
    okello = world.okello
    groups = [world.group, add_group(world.grace, world.kasana, ["lug"])]
    notes = [add_note(okello, "one"), add_note(okello, "two")]
    trip = created_id(plan_trip(okello, [(world.kasana, "2027-03-05")]))

    move_clock(12h)  // It's now March 2 in Uganda, but not in UTC.
    deliver(okello, trip, groups[0], [notes[0]])
    move_clock(day * 8)
    for at in 0..2 { deliver(okello, trip, groups[at], [notes[at]]) }

    for at, (delivered, recorded) in [
      ("2027-03-02", "2027-03-01T21"),
      ("2027-03-05", "2027-03-09T21"),
    ] {
      for path in ["/groups/{groups[at]}/receipts", "/notes/{notes[at]}/receipts"] {
        listed = okello.get(path)
        expect listed.int_at("items.size") == 1
        expect listed.text_at("items.0.group") == groups[at]
        expect listed.text_at("items.0.note") == notes[at]
        expect listed.text_at("items.0.delivered_on") == delivered
        expect listed.text_at("items.0.recorded_at").starts_with(recorded)
      }
    }
  })
}

test "a plan that races a receipt and a closing neither repeats a note nor strands one" {
  with_server(() => {
    world = set_up_district()
    okello = world.okello
    (delivered, missed) = (add_note(okello, "one"), add_note(okello, "two"))
    first = world.plan(okello)
    trips = simulate(only: [], () => tasks.map_index(2, i => {
      if i == 0 { return world.plan(world.grace) }
      deliver(okello, first, world.group, [delivered])
      close_trip(okello, first)
      world.plan(okello)
    }))

    expect trips.flat_map(trip => assigned(okello, trip, world.group)) == [missed]
  })
}

// Examples of plans. The planning_*.tests files compare plans with slow models, and check their
// cost.
import server/scenarios { day, move_clock }
import ./scenes {
  add_group, add_note, add_village, assigned, close_trip, created_id, deliver, loaded,
  set_up_district, with_server,
}

with scenarios

test "a group that was served gets a first turn again when its thirtieth day begins in Uganda" {
  with_server(() => {
    world = set_up_district()
    okello = world.okello
    acholi = add_group(world.grace, world.kasana, ["ach"])
    (for_acholi, for_other) = (add_note(okello, "one", "ach"), add_note(okello, "two"))
    served = world.plan(okello)
    deliver(okello, served, acholi, [for_acholi])  // on March 1
    move_clock(day)
    deliver(okello, served, world.group, [for_other])
    close_trip(okello, served)

    // Only one of these fits, and the costly one goes only as a first turn.
    (cheap, costly) = (add_note(okello, "a"), add_note(okello, "large", "ach"))
    for (pause, expected) in [(day * 28 + 11h, cheap), (1h, costly)] {
      move_clock(pause)  // to 23:00 on March 30, and then to midnight
      officer = scenes.log_in("okello")
      trip = created_id(scenes.plan_trip(officer, [(world.kasana, "2027-06-01")], 5))
      expect loaded(officer, trip) == [expected]
      close_trip(officer, trip)
    }
  })
}

test "a note goes out on its last useful day, but only to a stop on that day" {
  with_server(() => {
    world = set_up_district()
    pabbo = add_village(world.grace, "Pabbo")
    later = add_group(world.grace, pabbo, ["lug"])
    note = add_note(world.okello, "last day", until: "2027-03-01")

    move_clock(11h)  // to 23:00
    route: List<(Text, Text)> = [(world.kasana, "2027-03-01"), (pabbo, "2027-03-02")]
    trip = created_id(scenes.plan_trip(world.okello, route))
    expect assigned(world.okello, trip, world.group) == [note]
    expect assigned(world.okello, trip, later).is_empty()
  })
}

test "groups that have waited equally long take turns as they were listed, whatever the route" {
  with_server(() => {
    world = set_up_district()
    (okello, pabbo) = (world.okello, add_village(world.grace, "Pabbo"))
    _ = add_group(world.grace, pabbo, ["ach"])
    _ = add_group(world.grace, world.kasana, ["teo"])

    // By groups per byte, these would go in the opposite order.
    turns = [add_note(okello, "ccc"), add_note(okello, "bb", "ach"), add_note(okello, "a", "teo")]
    for (first, second) in [(pabbo, world.kasana), (world.kasana, pabbo)] {
      trip = created_id(scenes.plan_trip(okello, [(first, "2027-03-02"), (second, "2027-03-03")]))
      expect loaded(okello, trip) == turns
      close_trip(okello, trip)
    }
  })
}

import server/scenarios { anonymous, kill, start }
import ./scenes { add_village, coordinator, with_server }

with scenarios

test "villages survive a crash, and are listed a page at a time" {
  with_server(() => {
    grace = coordinator()
    for name in ["Kasana", "Pabbo"] { _ = add_village(grace, name) }
    kill()
    start([])

    first = grace.get("/villages?limit=1")
    expect first.int_at("items.size") == 1 and first.text_at("items.0.name") == "Kasana"
    second = grace.get("/villages?from={first.text_at("next")}")
    expect second.text_at("items.0.name") == "Pabbo" and second.json_at("next") == "null"
    expect anonymous().get("/villages").status() == 401
  })
}

test "a village needs a name of its own" {
  with_server(() => {
    grace = coordinator()
    _ = add_village(grace, "Kasana")
    expect grace.post("/villages", `{"name":" KASANA "}`).status() == 409
    expect grace.post("/villages", `{"name":" "}`).status() == 400
  })
}

test "village names don't match as topics do" {
  with_server(() => {
    grace = coordinator()
    for name in ["Kasana East", "Kasana  East", "Kasana East."] { _ = add_village(grace, name) }
    expect grace.post("/villages", `{"name":"kasana east"}`).status() == 409
  })
}

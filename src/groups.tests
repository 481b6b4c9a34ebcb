import server/scenarios
import ./scenes { add_group, add_village, coordinator, with_server }

with scenarios

test "a correction changes only the fields that it names" {
  with_server(() => {
    grace = coordinator()
    village = add_village(grace, "Kasana")
    id = add_group(grace, village, ["lug"])
    expect grace.patch("/groups/{id}", `{"languages":["lug","eng"]}`).status() == 200

    group = grace.get("/groups/{id}")
    expect group.json_at("languages") == `["lug","eng"]` and group.text_at("village") == village
    expect grace.get("/groups").text_at("items.0.id") == id
  })
}

test "a group needs a listed village, and languages given by their codes" {
  with_server(() => {
    grace = coordinator()
    expect grace.post("/groups", `{"name":"A","village":"x","languages":["lug"]}`).status() == 400

    id = add_group(grace, add_village(grace, "Kasana"), ["lug"])
    expect grace.patch("/groups/{id}", `{"village":"x"}`).status() == 400
    for languages in [`[]`, `["Luganda"]`, `["LUG"]`, `["lg"]`] {
      expect grace.patch("/groups/{id}", "\{\"languages\":{languages}}").status() == 400
    }
  })
}

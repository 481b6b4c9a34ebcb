import server/scenarios { anonymous }
import ./scenes { add_officer, coordinator, new_officer, with_server }

with scenarios

fn login_status(name: Str, password: Str) -> Int {
  anonymous().post("/login", "name={name}&password={password}", :form).status()
}

test "only a coordinator adds officers" {
  with_server(() => {
    okello = new_officer(coordinator(), "okello")
    body = `{"name":"eve","password":"eve password"}`
    expect anonymous().post("/officers", body).status() == 401
    expect okello.post("/officers", body).status() == 403
    expect okello.get("/officers").int_at("items.size") == 2
  })
}

test "a disabled officer is shut out until they're enabled again" {
  with_server(() => {
    grace = coordinator()
    id = add_officer(grace, "okello")
    okello = scenes.log_in("okello")
    expect grace.put("/officers/{id}/access", `{"is_enabled":false}`).status() == 204
    expect okello.get("/villages").status() == 401
    expect login_status("okello", "okello+password") == 403

    expect grace.put("/officers/{id}/access", `{"is_enabled":true}`).status() == 204
    expect login_status("okello", "okello+password") == 200
    expect grace.put("/officers/nobody/access", `{"is_enabled":true}`).status() == 404
  })
}

test "an officer changes their password, and a coordinator resets it" {
  with_server(() => {
    grace = coordinator()
    id = add_officer(grace, "okello")
    change = `{"old_password":"okello password","password":"mine alone now"}`
    expect scenes.log_in("okello").put("/me/password", change).status() == 200
    expect login_status("okello", "okello+password") == 401
    expect login_status("okello", "mine+alone+now") == 200

    expect grace.put("/officers/{id}/password", `{"password":"a fresh start"}`).status() == 204
    expect login_status("okello", "a+fresh+start") == 200
  })
}

import json
import tasks
import server/scenarios { TestClient, anonymous, start }
import ./scenes { add_officer, coordinator, new_officer, with_server }

with scenarios

fn login_status(name: Str, password: Str) -> Int {
  anonymous().post("/login", "name={name}&password={password}", :form).status()
}

test "only a coordinator adds officers" {
  with_server(() => {
    okello = new_officer(coordinator(), "okello")
    body = `{"name":"eve","password":"eve password"}`
    expect anonymous().post("/officers", body).status() == 401
    expect okello.post("/officers", body).status() == 403
    expect okello.get("/officers").int_at("items.size") == 2
  })
}

test "a disabled officer is shut out until they're enabled again" {
  with_server(() => {
    grace = coordinator()
    id = add_officer(grace, "okello")
    okello = scenes.log_in("okello")
    expect grace.put("/officers/{id}/access", `{"is_enabled":false}`).status() == 204
    expect okello.get("/villages").status() == 401
    expect login_status("okello", "okello+password") == 403

    expect grace.put("/officers/{id}/access", `{"is_enabled":true}`).status() == 204
    expect login_status("okello", "okello+password") == 200
    expect grace.put("/officers/nobody/access", `{"is_enabled":true}`).status() == 404
  })
}

test "an officer changes their password, and a coordinator resets it" {
  with_server(() => {
    grace = coordinator()
    id = add_officer(grace, "okello")
    change = `{"old_password":"okello password","password":"mine alone now"}`
    expect scenes.log_in("okello").put("/me/password", change).status() == 200
    expect login_status("okello", "okello+password") == 401
    expect login_status("okello", "mine+alone+now") == 200

    expect grace.put("/officers/{id}/password", `{"password":"a fresh start"}`).status() == 204
    expect login_status("okello", "a+fresh+start") == 200
  })
}

fn start_naming(name: Str) {
  start(["COORDINATOR_NAME={name}", "COORDINATOR_PASSWORD={name} password"])
}

fn account_of(client: TestClient, name: Str) -> OfficerView {
  listed = json.decode<Page<OfficerView>>(client.get("/officers").body).items
  listed.first_where(officer => officer.name == name) else panic("they have an account")
}

type Action = disable | enable | reset

fn status_of(client: TestClient, action: Action, id: Str) -> Int {
  reply = match action {
    :disable => client.put("/officers/{id}/access", `{"is_enabled":false}`)
    :enable => client.put("/officers/{id}/access", `{"is_enabled":true}`)
    :reset => client.put("/officers/{id}/password", `{"password":"a fresh start"}`)
  }

  reply.status()
}

test "the coordinator who was named at the start can shut out one who has left" {
  with_server(() => {
    grace = coordinator()
    start_naming("amina")
    amina = scenes.log_in("amina")
    (graces_id, aminas_id) = (account_of(amina, "grace").id, account_of(amina, "amina").id)
    for action in Action.all {
      expect status_of(grace, action, aminas_id) == 403
      expect status_of(amina, action, aminas_id) == 403
    }

    _ = scenes.add_village(grace, "Kasana")
    expect status_of(amina, :disable, graces_id) == 204
    expect grace.get("/villages").status() == 401 and login_status("grace", "grace+password") == 403

    for action in [Action.reset, :enable] { expect status_of(amina, action, graces_id) == 204 }
    expect grace.get("/villages").status() == 401 and login_status("grace", "grace+password") == 401
    login = anonymous().post("/login", "name=grace&password=a+fresh+start", :form)
    _ = scenes.add_village(anonymous().with_login(login), "Pabbo")
  })
}

test "naming a saved account gives a coordinator the say, and changes nothing else about it" {
  scenes.with_old_data(() => {
    ruth = scenes.log_in("ruth")
    [grace, amina, okello] = ["grace", "amina", "okello"].map(name => {
      body = json.object().put("password", "{name} password").finish()
      expect ruth.put("/officers/{account_of(ruth, name).id}/password", body).status() == 204
      scenes.log_in(name)
    }) else panic("there are three")

    (graces_id, aminas_id) = (account_of(ruth, "grace").id, account_of(ruth, "amina").id)

    start_naming("okello")
    for client in [grace, amina, okello] { expect status_of(client, :disable, aminas_id) == 403 }
    expect okello.post("/villages", `{"name":"Pabbo"}`).status() == 403

    start_naming("GRACE")
    expect login_status("grace", "GRACE+password") == 401
    expect status_of(amina, :disable, graces_id) == 403
    expect status_of(grace, :disable, aminas_id) == 204

    start_naming("amina")
    expect login_status("amina", "amina+password") == 403
  })
}

test "a coordinator's write that races their disabling is done first, or not at all" {
  with_server(() => {
    grace = coordinator()
    okello = add_officer(grace, "okello")
    start_naming("amina@example.com")
    amina = scenes.log_in("amina@example.com")
    calls = [(amina, account_of(amina, "grace").id), (grace, okello)]
    statuses = simulate(only: [], () => {
      tasks.map_index(2, i => status_of(calls[i].0, :disable, calls[i].1))
    })

    expect statuses == [204, if account_of(amina, "okello").is_enabled { 401 } else { 204 }]
    expect status_of(grace, :enable, okello) == 401
  })
}

type Person = grace | amina | okello

// Grace and amina are coordinators. `named` is who the latest start named, if anyone.
table may_manage(named: Person?, caller: Person, target: Person) -> Bool {
  _            | :grace or :amina | :okello => true
  some(:grace) | :grace           | :amina  => true
  some(:amina) | :amina           | :grace  => true
  _            | _                | _       => false
}

test "whoever is named, each caller can disable, enable and reset just the right accounts" {
  set_time_limit(5m)
  named: Person? = each(none, some(Person.grace), some(Person.amina), some(Person.okello))
  (target, action) = (each(Person.all), each(Action.all))
  with_server(() => {
    _ = add_officer(coordinator(), "okello")
    start_naming("amina")
    start_naming(named?.name else "")
    session = scenes.log_in(target.name)
    id = account_of(session, target.name).id
    for caller in Person.all.filter(caller => not may_manage(named, caller, target)) {
      expect status_of(scenes.log_in(caller.name), action, id) == 403
    }

    expect session.get("/villages").status() == 200
    for caller in Person.all.filter(caller => may_manage(named, caller, target)) {
      expect status_of(scenes.log_in(caller.name), action, id) == 204
      expect session.get("/villages").status() == if action is :enable { 200 } else { 401 }
    }
  })
}

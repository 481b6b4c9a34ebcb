import tasks
import server/scenarios { anonymous }
import ./scenes {
  AccountAction, account_of, add_officer, coordinator, login_status, manage, new_officer,
  start_naming, with_server,
}

with scenarios

test "only a coordinator adds officers" {
  with_server(() => {
    okello = new_officer(coordinator(), "okello")
    body = `{"name":"eve","password":"eve password"}`
    expect anonymous().post("/officers", body).status() == 401
    expect okello.post("/officers", body).status() == 403
    expect okello.get("/officers").int_at("items.size") == 2
  })
}

test "a disabled officer is shut out until they're enabled again" {
  with_server(() => {
    grace = coordinator()
    id = add_officer(grace, "okello")
    okello = scenes.log_in("okello")
    expect grace.put("/officers/{id}/access", `{"is_enabled":false}`).status() == 204
    expect okello.get("/villages").status() == 401
    expect login_status("okello", "okello+password") == 403

    expect grace.put("/officers/{id}/access", `{"is_enabled":true}`).status() == 204
    expect login_status("okello", "okello+password") == 200
    expect grace.put("/officers/nobody/access", `{"is_enabled":true}`).status() == 404
  })
}

test "an officer changes their password, and a coordinator resets it" {
  with_server(() => {
    grace = coordinator()
    id = add_officer(grace, "okello")
    change = `{"old_password":"okello password","password":"mine alone now"}`
    expect scenes.log_in("okello").put("/me/password", change).status() == 200
    expect login_status("okello", "okello+password") == 401
    expect login_status("okello", "mine+alone+now") == 200

    expect grace.put("/officers/{id}/password", `{"password":"a fresh start"}`).status() == 204
    expect login_status("okello", "a+fresh+start") == 200
  })
}

test "the coordinator who was named at the start can shut out one who has left" {
  with_server(() => {
    grace = coordinator()
    start_naming("amina")
    amina = scenes.log_in("amina")
    (graces_id, aminas_id) = (account_of(amina, "grace").id, account_of(amina, "amina").id)
    for action in AccountAction.all {
      expect manage(grace, action, aminas_id) == 403
      expect manage(amina, action, aminas_id) == 403
    }

    _ = scenes.add_village(grace, "Kasana")
    expect manage(amina, :disable, graces_id) == 204
    expect grace.get("/villages").status() == 401 and login_status("grace", "grace+password") == 403

    for action in [AccountAction.reset, :enable] { expect manage(amina, action, graces_id) == 204 }
    expect grace.get("/villages").status() == 401 and login_status("grace", "grace+password") == 401
    login = anonymous().post("/login", "name=grace&password=a+fresh+start", :form)
    _ = scenes.add_village(anonymous().with_login(login), "Pabbo")
  })
}

test "a coordinator's write that races their disabling is done first, or not at all" {
  with_server(() => {
    grace = coordinator()
    okello = add_officer(grace, "okello")
    start_naming("amina@example.com")
    amina = scenes.log_in("amina@example.com")
    calls = [(amina, account_of(amina, "grace").id), (grace, okello)]
    statuses = simulate(only: [], () => {
      tasks.map_index(2, i => manage(calls[i].0, :disable, calls[i].1))
    })

    expect statuses == [204, if account_of(amina, "okello").is_enabled { 401 } else { 204 }]
    expect manage(grace, :enable, okello) == 401
  })
}

type Person = grace | amina | okello

// Grace and amina are coordinators. `named` is who the latest start named, if anyone.
table may_manage(named: Person?, caller: Person, target: Person) -> Bool {
  _            | :grace or :amina | :okello => true
  some(:grace) | :grace           | :amina  => true
  some(:amina) | :amina           | :grace  => true
  _            | _                | _       => false
}

test "whoever is named, each caller can disable, enable and reset just the right accounts" {
  set_time_limit(5m)
  named: Person? = each(none, some(Person.grace), some(Person.amina), some(Person.okello))
  (target, action) = (each(Person.all), each(AccountAction.all))
  with_server(() => {
    _ = add_officer(coordinator(), "okello")
    start_naming("amina")
    start_naming(named?.name else "")
    session = scenes.log_in(target.name)
    id = account_of(session, target.name).id
    for caller in Person.all.filter(caller => not may_manage(named, caller, target)) {
      expect manage(scenes.log_in(caller.name), action, id) == 403
    }

    expect session.get("/villages").status() == 200
    for caller in Person.all.filter(caller => may_manage(named, caller, target)) {
      expect manage(scenes.log_in(caller.name), action, id) == 204
      expect session.get("/villages").status() == if action is :enable { 200 } else { 401 }
    }
  })
}

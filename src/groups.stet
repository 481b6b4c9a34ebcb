// The routes for the beekeeping groups.
import error
import format
import json { Json }
import time { Date }
import server/http { Request, Response }
import server/verbs { Verbs }
import ./access { Coordinator, Officer }
import ./calendar
import ./packing
import ./paging { Page, PageQuery }
import ./state { database, Group, Profile, State }

pub fn add_routes(edit router: http.Router<Text>) {
  router.write("POST /groups", add)
  router.read("GET /groups", list)
  router.read("GET /groups/:id", show)
  router.write("PATCH /groups/:id", correct)
}

data GroupView { id: Text, profile: format.Flat<Profile>, last_served: Date?, is_neglected: Bool }
GroupView is Json { writes_null = true }

fn view(state: State, id: Str, group: Group, now: Moment) -> GroupView {
  last_served = state.last_served(id)
  is_neglected = packing.is_neglected(last_served, calendar.date_at(now))
  GroupView { id, profile: format.Flat { value: group.profile }, last_served, is_neglected }
}

fn check_village(state: State, profile: Profile) {
  _ = error.check_field("village", state.villages.get(profile.village), "isn't a village's id")
}

fn add(caller: Coordinator, request: Request, profile: Profile) -> Response {
  database.write(request, caller, (state, tx) => {
    check_village(state, profile)
    (id, group) = (tx.new_id(), Group { profile })
    state.groups.insert(id, group)
    http.json_of(201, view(state, id, group, tx.now))
  })
}

fn list(_: Officer, request: Request, wanted: PageQuery) -> Page<GroupView> {
  now = Clock.now()
  database.read(request, state => {
    paging.reply(
      state.groups.all().page(wanted.from, wanted.limit, (id, group) => view(state, id, group, now))
    )
  })
}

fn show(_: Officer, request: Request, id: Str) -> GroupView {
  now = Clock.now()
  database.read(request, state => view(state, id, error.found(state.groups.get(id)), now))
}

fn correct(caller: Coordinator, request: Request, id: Str, patch: http.Patch<Profile>) -> Response {
  database.write(request, caller, (state, tx) => {
    var group = error.found(state.groups.get(id))
    group.profile = patch.applied_to(group.profile)
    check_village(state, group.profile)
    state.groups.put(id, group)
    http.json_of(200, view(state, id, group, tx.now))
  })
}

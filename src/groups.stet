// The routes for the beekeeping groups.
import error
import format
import json { Json }
import server/http { Request, Response }
import server/verbs { Verbs }
import ./access { Coordinator, Officer }
import ./paging { Page, PageQuery }
import ./state { database, Group, Profile, State }

pub fn add_routes(edit router: http.Router<Text>) {
  router.write("POST /groups", add)
  router.read("GET /groups", list)
  router.read("GET /groups/:id", show)
  router.write("PATCH /groups/:id", correct)
}

data GroupView { id: Text, profile: format.Flat<Profile> }
GroupView is Json { writes_null = true }

fn view(id: Str, group: Group) -> GroupView {
  GroupView { id, profile: format.Flat { value: group.profile } }
}

fn check_village(state: State, profile: Profile) {
  _ = error.check_field("village", state.villages.get(profile.village), "isn't a village's id")
}

fn add(caller: Coordinator, request: Request, profile: Profile) -> Response {
  database.write(request, caller, (state, tx) => {
    check_village(state, profile)
    (id, group) = (tx.new_id(), Group { profile })
    state.groups.insert(id, group)
    http.json_of(201, view(id, group))
  })
}

fn list(_: Officer, request: Request, wanted: PageQuery) -> Page<GroupView> {
  database.read(request, state => {
    paging.reply(state.groups.all().page(wanted.from, wanted.limit, (id, group) => view(id, group)))
  })
}

fn show(_: Officer, request: Request, id: Str) -> GroupView {
  database.read(request, state => view(id, error.found(state.groups.get(id))))
}

fn correct(caller: Coordinator, request: Request, id: Str, patch: http.Patch<Profile>) -> Response {
  database.write(request, caller, (state, _) => {
    var group = error.found(state.groups.get(id))
    group.profile = patch.applied_to(group.profile)
    check_village(state, group.profile)
    state.groups.put(id, group)
    http.json_of(200, view(id, group))
  })
}

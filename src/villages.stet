// The routes for the villages that a trip can stop at.
import error
import json { Json }
import server/http { Request, Response }
import server/verbs { Verbs }
import ./access { Coordinator, Officer }
import ./paging { Page, PageQuery }
import ./state { database, Name, Village }

pub fn add_routes(edit router: http.Router<Text>) {
  router.write("POST /villages", add)
  router.read("GET /villages", list)
}

data NewVillage is Json { name: Name }
data VillageView is Json { id: Text, name: Text }

fn add(caller: Coordinator, request: Request, new: NewVillage) -> Response {
  database.write(request, caller, (state, tx) => {
    (id, village) = (tx.new_id(), Village { name: new.name })
    if state.villages.has_conflict(id, village) {
      fail error.conflict("a village already has that name", code: "taken")
    }

    state.villages.insert(id, village)
    http.json_of(201, VillageView { id, name: new.name })
  })
}

fn list(_: Officer, request: Request, wanted: PageQuery) -> Page<VillageView> {
  database.read(request, state => {
    paging.reply(state.villages.all()
      .page(wanted.from, wanted.limit, (id, village) => { VillageView { id, name: village.name } }))
  })
}

// Officers' accounts. Nobody signs up by themselves: a coordinator adds them.
import json { Json }
import server/account { Password }
import server/http { Anyone, NoLimit, Request, Response }
import server/members { Member }
import server/saved_state { Draft }
import server/verbs { Verbs }
import ./access { Coordinator, Officer }
import ./paging { Page, PageQuery }
import ./retries
import ./state { database }

pub fn add_routes(edit router: http.Router<Text>) {
  router.write("POST /logout", log_out)
  router.read("GET /officers", list)
  router.write("PUT /officers/:id/access", set_access)

  // These hash a password, so they get a longer time limit.
  router.with(members.slow, group => {
    group.write("POST /login", log_in)
    group.write("PUT /me/password", change_password)
    group.write("POST /officers", add)
    group.write("PUT /officers/:id/password", reset_password)
  })
}

data OfficerView is Json { id: Text, name: Text, is_enabled: Bool }

fn view(member: Member) -> OfficerView {
  OfficerView { id: member.id, name: member.name, is_enabled: not member.disabled }
}

// server/members limits the rate of logins itself.
fn log_in(_: Anyone<NoLimit>, request: Request) -> Response {
  members.log_in_by_name(request, database)
}

fn log_out(caller: Officer, request: Request) -> Response {
  members.log_out(request, caller, database)
}

data PasswordChange is Json { old_password: Password, password: Password }

fn change_password(caller: Officer, request: Request, change: PasswordChange) -> Response {
  members.new_password(
    request,
    caller,
    change.old_password,
    change.password,
    database,
    (Draft { state, tx }, member) => {
      retries.use_password_key(edit state, tx, request)
      http.json_of(200, view(member))
    },
  )
}

data NewOfficer is Json { name: Text, password: Text }

fn add(caller: Coordinator, request: Request, new: NewOfficer) -> Response {
  hash = members.hash_password(new.password, database)
  database.write(request, caller, (_, tx) => {
    http.json_of(201, view(members.add_account(edit tx, new.name, hash, database).to_member()))
  })
}

fn list(_: Officer, wanted: PageQuery) -> Page<OfficerView> {
  page = database.members().list(wanted.from, wanted.limit)
  Page { items: page.items.map(view), next: page.next }
}

data NewPassword is Json { password: Text }

fn reset_password(caller: Coordinator, request: Request, id: Str, new: NewPassword) -> Response {
  hash = members.hash_password(new.password, database)
  database.write(request, caller, (_, tx) => {
    members.set_password(edit tx, id, hash, access.permission_over(id, caller), database)
    http.empty(204)
  })
}

data Access is Json { is_enabled: Bool }

// An account is disabled and never removed, so that its trips and receipts still have an officer.
fn set_access(caller: Coordinator, request: Request, id: Str, wanted: Access) -> Response {
  database.write(request, caller, (_, tx) => {
    permission = access.permission_over(id, caller)
    if wanted.is_enabled {
      members.enable(edit tx, id, permission, database)
    } else {
      members.disable(edit tx, id, permission, database)
    }

    http.empty(204)
  })
}

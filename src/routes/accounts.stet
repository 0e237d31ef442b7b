// Joining, logging in and out, and giving people their roles.
import json { Json }
import server/http { Anyone, NoLimit, Request, Response, SignedIn }
import server/members
import server/verbs { Verbs }
import ../access { Admin, Role }
import ../state { database }
import ./paging { Page, Wanted }

pub fn add_routes(edit router: http.Router<Text>) {
  router.write("POST /logout", log_out)
  router.read("GET /members", list)
  router.write("PUT /members/:id/role", set_role)

  // These hash a password, so they get a longer time limit.
  router.with(members.slow, group => {
    group.write("POST /join", join)
    group.write("POST /login", log_in)
  })
}

// server/members limits the rate of these two itself.
fn join(_: Anyone<NoLimit>, request: Request) -> Response {
  members.sign_up_by_name(request, database)
}

fn log_in(_: Anyone<NoLimit>, request: Request) -> Response {
  members.log_in_by_name(request, database)
}

fn log_out(caller: SignedIn<Text>, request: Request) -> Response {
  members.log_out(request, caller, database)
}

data MemberView { id: Text, name: Text, role: Role }

fn list(_: Admin, wanted: Wanted) -> Page<MemberView> {
  page = database.members().list(wanted.from, wanted.limit)
  items = page.items.map(member => {
    role = Role.all.first_where(role => role.level == member.role)
      else panic("a member is only ever given a Role's level")
    MemberView { id: member.id, name: member.name, role }
  })

  Page { items, next: page.next }
}

data NewRole is Json { role: Role }

fn set_role(by: Admin, request: Request, id: Str, new: NewRole) -> Response {
  database.write(request, by, (_, tx) => {
    members.set_role(edit tx, id, new.role.level, members.as_staff(by), database)
    http.empty(204)
  })
}

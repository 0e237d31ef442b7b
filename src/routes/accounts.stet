// Joining, logging in and out, changing a password, and giving people their roles.
import error
import json { Json }
import unicode
import server/account
import server/http { Anyone, NoLimit, Request, Response, SignedIn }
import server/members
import server/verbs { Verbs }
import ../access { Admin, Role }
import ../state { database }
import ./paging { Page, Wanted }

pub fn add_routes(edit router: http.Router<Text>) {
  router.write("POST /logout", log_out)
  router.read("GET /members", list)
  router.write("PUT /members/:id/role", set_role)

  // These hash a password, so they get a longer time limit.
  router.with(members.slow, group => {
    group.write("POST /join", join)
    group.write("POST /login", log_in)
    group.write("PUT /password", change_password)
  })
}

// server/members limits the rate of these two itself.
fn join(_: Anyone<NoLimit>, request: Request) -> Response {
  members.sign_up_by_name(request, database)
}

fn log_in(_: Anyone<NoLimit>, request: Request) -> Response {
  members.log_in_by_name(request, database)
}

fn log_out(caller: SignedIn<Text>, request: Request) -> Response {
  members.log_out(request, caller, database)
}

fn change_password(caller: SignedIn<Text>, request: Request) -> Response {
  old_password = account.password_in(request, "old_password")
  new_password = account.password_in(request, "new_password")
  refuse_name_as_password(caller, request)
  members.new_password(request, caller, old_password, new_password, database, (_, member) => {
    member.to_response()
  })
}

// server/members has all of joining's rules for a new password but this one.
fn refuse_name_as_password(caller: SignedIn<Text>, request: Request) {
  member = database.members().get(caller.id) else panic("a member is never removed")

  // This fails if the password has a NUL, which no name does.
  password = account.text_in(request, "new_password") catch error.Error { status: 400, .. } {
    return
  }

  if folded(password) == folded(member.name) {
    fail error.bad_request(
      "the password can't be the name that you sign in with",
      code: "bad_password",
    )
  }
}

// Leaves out what joining ignores when it compares a password with a name.
fn folded(text: Str) -> Text {
  unicode.fold_simple(unicode.nfc(unicode.trim(text)))
    .replace("ß", "ss")
    .replace("İ", "i")
    .replace("ı", "i")
}

data MemberView { id: Text, name: Text, role: Role }

fn list(_: Admin, wanted: Wanted) -> Page<MemberView> {
  page = database.members().list(wanted.from, wanted.limit)
  items = page.items.map(member => {
    role = Role.all.first_where(role => role.level == member.role)
      else panic("a member is only ever given a Role's level")
    MemberView { id: member.id, name: member.name, role }
  })

  Page { items, next: page.next }
}

data NewRole is Json { role: Role }

fn set_role(by: Admin, request: Request, id: Str, new: NewRole) -> Response {
  database.write(request, by, (_, tx) => {
    members.set_role(edit tx, id, new.role.level, members.as_staff(by), database)
    http.empty(204)
  })
}

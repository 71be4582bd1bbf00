// Signing up, logging in, changing a password, appointing staff and admitting developers. An
// account can't be deleted, since other people's bundles rest on its games and its consent.
import error
import unicode
import server/account
import server/http { Anyone, NoLimit, Request, Response, SignedIn, Staff }
import server/members
import server/verbs { HasRole, Verbs }
import ./access
import ./state { Admission, database }

pub fn add_routes(edit router: http.Router<Text>) {
  router.write("POST /logout", log_out)
  router.write("PUT /staff/:id", appoint)
  router.write("DELETE /staff/:id", dismiss)
  router.write("PUT /developers/:id", admit)
  router.write("DELETE /developers/:id", take_back)

  // These hash a password, so they get a longer time limit.
  router.with(members.slow, group => {
    group.write("POST /join", join)
    group.write("POST /login", log_in)
    group.write("POST /password", change_password)
  })
}

// server/members limits these two itself.
fn join(_: Anyone<NoLimit>, request: Request) -> Response {
  members.sign_up_by_name(request, database)
}

fn log_in(_: Anyone<NoLimit>, request: Request) -> Response {
  members.log_in_by_name(request, database)
}

fn log_out(caller: SignedIn<Text>, request: Request) -> Response {
  members.log_out(request, caller, database)
}

// Ends all of the member's sessions, and responds as a login does.
fn change_password(caller: SignedIn<Text>, request: Request) -> Response {
  old_password = account.password_in(request, "old_password")
  new_password = account.password_in(request, "new_password")
  check_not_own_name(request, caller.id)
  members.new_password(request, caller, old_password, new_password, database, (_, member) => {
    member.to_response()
  })
}

// server/members has this rule for joining, but leaves it out for a new password.
fn check_not_own_name(request: Request, id: Str) {
  // A Password can't be compared. This only fails for one that has a NUL, which no name does.
  typed = account.text_in(request, "new_password") catch _ { return }
  member = database.members().get(id) else panic("the caller is a member")
  if unicode.name_key(typed) == unicode.name_key(member.name) {
    fail error.bad_request(
      "the password can't be the name that you sign in with",
      code: "bad_password",
    )
  }
}

type Admin = HasRole<Text, access.admin_role>

fn appoint(admin: Admin, request: Request, id: Str) -> Response {
  set_role(admin, request, id, access.staff_role)
}

fn dismiss(admin: Admin, request: Request, id: Str) -> Response { set_role(admin, request, id, 0) }

fn set_role(admin: Admin, request: Request, id: Str, role: Int) -> Response {
  database.write(request, admin.caller, (_, tx) => {
    access.check_not_admin(error.found(tx.members.get(id)))
    members.set_role(edit tx, id, role, members.allowed_by_app(), database)
    http.empty(204)
  })
}

fn admit(staff: Staff<Text>, request: Request, id: Str) -> Response {
  set_admission(staff, request, id, :admitted)
}

fn take_back(staff: Staff<Text>, request: Request, id: Str) -> Response {
  set_admission(staff, request, id, :taken_back)
}

fn set_admission(staff: Staff<Text>, request: Request, id: Str, admission: Admission) -> Response {
  database.write(request, staff, (state, tx) => {
    _ = error.found(tx.members.get(id))
    state.admissions.put(id, admission)
    http.empty(204)
  })
}

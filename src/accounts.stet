// Signing up, logging in and leaving, and appointing moderators.
import error
import server/account
import server/http { Anyone, NoLimit, Request, Response, SignedIn }
import server/members
import server/verbs { Verbs }
import ./access
import ./state { database, State }

pub fn add_routes(edit router: http.Router<Text>) {
  router.write("POST /logout", log_out)
  router.write("PUT /moderators/:name", appoint)
  router.write("DELETE /moderators/:name", dismiss)

  // These hash a password, so they get a longer time limit.
  router.with(members.slow, group => {
    group.write("POST /join", join)
    group.write("POST /login", log_in)
    group.write("DELETE /me", leave)
  })

  members.on_removed(edit router, database, State.remove_member)
}

// server/members limits these two itself.
fn join(_: Anyone<NoLimit>, request: Request) -> Response {
  members.sign_up_by_name(request, database)
}

fn log_in(_: Anyone<NoLimit>, request: Request) -> Response {
  members.log_in_by_name(request, database)
}

fn log_out(caller: SignedIn<Text>, request: Request) -> Response {
  members.log_out(request, caller, database)
}

// Ten minutes after logging in, a member has to send their password to do this.
fn leave(caller: SignedIn<Text>, request: Request) -> Response {
  password = account.password_if_sent(request)
  members.delete_account(request, caller, password, database, password_grace: 600s)
}

type Admin = verbs.HasRole<Text, access.admin_role>

fn appoint(admin: Admin, request: Request, name: Str) -> Response {
  set_role(admin, request, name, access.moderator_role)
}

fn dismiss(admin: Admin, request: Request, name: Str) -> Response {
  set_role(admin, request, name, 0)
}

fn set_role(admin: Admin, request: Request, name: Str, role: Int) -> Response {
  database.write(request, admin.caller, (_, tx) => {
    member = error.found(tx.members.by_name(name))
    if member.role >= access.admin_role { fail error.forbidden(code: "is_admin") }
    members.set_role(edit tx, member.id, role, members.allowed_by_app(), database)
    if role < member.role { tx.withhold_stored_responses(member.id) }
    http.empty(204)
  })
}

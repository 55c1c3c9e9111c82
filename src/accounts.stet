// Inviting, signing up, logging in, leaving, listing the members, and appointing engineers.
import error
import json { Json }
import sha256
import server/account
import server/auth
import server/http { Anyone, NoLimit, Request, Response, SignedIn }
import server/members
import server/saved_state { Draft }
import server/verbs { Verbs }
import ./access { Admin, Role, UncheckedAdmin }
import ./replies { Paging }
import ./state { database, Invitation, State }

pub fn add_routes(edit router: http.Router<Text>) {
  router.write("POST /logout", log_out)
  router.write("POST /invitations", invite)
  router.read("GET /members", list)
  router.write("PUT /members/:id/role", set_role)

  // These hash a password, so they get a longer time limit.
  router.with(members.slow, group => {
    group.write("POST /join", join)
    group.write("POST /login", log_in)
    group.write("DELETE /me", leave)
  })

  // A member may have too many steps to delete in one change, as `members.on_removed` would.
  database.background(
    edit router,
    operator => members.clean_up_removed(operator, database, State.remove_member),
  )
}

// Only the code's hash is saved, so this reply is the one place where it's shown.
fn invite(caller: UncheckedAdmin, request: Request) -> Response {
  access.check_admin(caller, "Only an admin can invite someone.")
  code = auth.new_token()
  database.write(request, caller, (state, tx) => {
    state.invitations.insert(code.hash, Invitation { made_at: tx.now })
    http.empty(201).with_token("code", code)
  })
}

// server/members limits these two itself. A bad code is refused before that, but costs one lookup.
fn join(_: Anyone<NoLimit>, request: Request) -> Response {
  // Rule 9: nobody joins without using up an invitation.
  claim if succeeds { State.use_invitation returned _ }

  // A code that isn't text is as bad as any other.
  code = account.text_in(request, "invitation") catch error.Error { status: 400, .. } { "" }
  hash = sha256.sha256(code)

  // Check it first too, or the sign-up's refusals would tell a stranger which names are taken.
  database.state().check_invitation(hash, Clock.now())
  login = members.login_in(request, "name")
  members.sign_up_and_log_in(request, login, database, (Draft { state, tx }, member) => {
    state.use_invitation(hash, tx.now)
    member.to_member().to_response()
  })
}

fn log_in(_: Anyone<NoLimit>, request: Request) -> Response {
  members.log_in_by_name(request, database)
}

fn log_out(caller: SignedIn<Text>, request: Request) -> Response {
  members.log_out(request, caller, database)
}

// However new the session is, this takes the member's password.
fn leave(caller: SignedIn<Text>, request: Request) -> Response {
  password = account.password_if_sent(request)
  members.delete_account(request, caller, password, database, password_grace: 0s)
}

data Listed { id: Text, name: Text, role: Role }
data MemberPage is Json { members: List<Listed>, next: Text? }

fn list(_: Admin, paging: Paging) -> MemberPage {
  page = database.members().list(paging.from, paging.limit)
  MemberPage {
    members: page.items.map(it => Listed { id: it.id, name: it.name, role: Role.of_rank(it.role) }),
    next: page.next,
  }
}

data NewRole is Json { role: Role }

fn set_role(caller: UncheckedAdmin, request: Request, id: Str, new: NewRole) -> Response {
  access.check_admin(caller, "Only an admin can set roles.")
  permission = members.as_staff(caller)
  database.write(request, caller, (_, tx) => {
    members.set_role(edit tx, id, new.role.rank, permission, database)
    http.empty(204)
  })
}

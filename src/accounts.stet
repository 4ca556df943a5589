// Signing up, logging in and appointing people to roles.
import error
import json { Json }
import server/http { Anyone, NoLimit, Request, Response, SignedIn, Staff }
import server/members
import server/verbs { Verbs }
import ./access { Role }
import ./state { database }

pub fn add_routes(edit router: http.Router<Text>) {
  router.write("POST /logout", log_out)
  router.write("PUT /members/:name/role", appoint)

  // These hash a password, so they get a longer time limit.
  router.with(members.slow, group => {
    group.write("POST /join", join)
    group.write("POST /login", log_in)
  })
}

// server/members limits these two itself.
fn join(_: Anyone<NoLimit>, request: Request) -> Response {
  members.sign_up_by_name(request, database)
}

fn log_in(_: Anyone<NoLimit>, request: Request) -> Response {
  members.log_in_by_name(request, database)
}

fn log_out(caller: SignedIn<Text>, request: Request) -> Response {
  members.log_out(request, caller, database)
}

data Appointment is Json { role: Role }

// Everyone joins as a rider. A driver learns where riders are and an economist sees the policies,
// so only an admin gives out those roles.
fn appoint(caller: Staff<Text>, request: Request, name: Str, body: Appointment) -> Response {
  access.require_admin(caller)
  database.write(request, caller, (state, tx) => {
    // `by_name` skips an email address that hasn't been confirmed, and nothing here confirms one.
    member = error.found(tx.members.any_by_name(name))
    permission = access.may_appoint(caller, member.id)
    members.set_role(edit tx, member.id, Int(body.role), permission, database)
    if member.role != Int(body.role) { state.take_out_of_dispatch(member.id, tx.now) }
    http.json_of(200, body)
  })
}

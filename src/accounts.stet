// Signing up, logging in and roles. Anyone may join, but sees nothing until a coordinator gives
// them a role or names them as a child's guardian.
import error
import json { Json }
import server/http { Anyone, NoLimit, Request, Response, SignedIn, Staff }
import server/members
import server/verbs { Verbs }
import ./paging { Listing, Wanted }
import ./roles { Role }
import ./state { database }

pub fn add_routes(edit router: http.Router<Text>) {
  router.write("POST /logout", log_out)
  router.read("GET /members", list)
  router.write("PUT /members/:id/role", set_role)

  // These hash a password, so they get a longer time limit.
  router.with(members.slow, group => {
    group.write("POST /join", join)
    group.write("POST /login", log_in)
  })
}

// server/members limits the rate of these two itself.
fn join(_: Anyone<NoLimit>, request: Request) -> Response {
  members.sign_up_by_name(request, database)
}

fn log_in(_: Anyone<NoLimit>, request: Request) -> Response {
  members.log_in_by_name(request, database)
}

fn log_out(caller: SignedIn<Text>, request: Request) -> Response {
  members.log_out(request, caller, database)
}

data MemberView is Json { id: Text, name: Text, role: Role }

fn list(_: Staff<Text>, wanted: Wanted) -> Listing<MemberView> {
  page = database.members().list(wanted.from, wanted.limit)
  items = page.items.map(it => MemberView { id: it.id, name: it.name, role: Role.of(it.role) })
  Listing { items, next: page.next }
}

data NewRole is Json { role: Role }

// A coordinator may dismiss another, but not themselves, so there's always one left.
fn set_role(caller: Staff<Text>, request: Request, id: Str, new: NewRole) -> Response {
  database.write(request, caller, (_, tx) => {
    if id == tx.user_id {
      fail error.conflict("you can't change your own role", code: "own_role")
    }

    members.set_role(edit tx, id, new.role.rank, members.allowed_by_app(), database)
    http.empty(204)
  })
}

// The routes for the register of children and their guardians.
import error
import json { Json }
import server/http { Created, Reply, Request, Response, SignedIn, Staff }
import server/saved_state { Tx }
import server/verbs { Verbs }
import ./access
import ./paging { Listing, Wanted }
import ./state { Child, ChildName, database, Guardians }

pub fn add_routes(edit router: http.Router<Text>) {
  router.write("POST /children", register)
  router.read("GET /children", list)
  router.read("GET /children/:id", show)

  // This goes through the files of each leaver's children in one change.
  router.with(http.Options { cpu: 20s }, group => {
    group.write("PUT /children/:id/guardians", set_guardians)
  })
}

data NewChild is Json { name: ChildName, guardians: Guardians }

// A write's response is stored in case the request is repeated, where an erasure wouldn't reach
// it. So it has no name.
data Registered is Json { id: Text }

fn register(caller: Staff<Text>, request: Request, new: NewChild) -> Response {
  database.write(request, caller, (state, tx) => {
    check_guardians(tx, new.guardians)
    id = tx.new_id()
    state.children.insert(id, Child { status: :enrolled(new.name), guardians: new.guardians })
    Created(Registered { id }).respond()
  })
}

data ChildView is Json {
  id: Text,
  name: Text? = none,
  erased_at: Moment? = none,
  guardians: List<Text>,
}

fn view(id: Str, child: Child) -> ChildView {
  match child.status {
    :enrolled(name) => ChildView { id, name, guardians: child.guardians }
    :erased(erased_at) => ChildView { id, erased_at, guardians: child.guardians }
  }
}

fn list(caller: SignedIn<Text>, request: Request, wanted: Wanted) -> Listing<ChildView> {
  database.read(request, state => {
    viewer = access.viewer_for(caller)
    paging.listing(state.children.all().page(wanted.from, wanted.limit, (id, child) => {
      if viewer.may_see_child(child) { view(id, child) } else { none }
    }))
  })
}

fn show(caller: SignedIn<Text>, request: Request, id: Str) -> ChildView {
  database.read(request, state => view(id, access.child(state, access.viewer_for(caller), id)))
}

data NewGuardians is Json { guardians: Guardians }

fn set_guardians(caller: Staff<Text>, request: Request, id: Str, new: NewGuardians) -> Response {
  database.write(request, caller, (state, tx) => {
    _ = access.child(state, access.writer_for(tx), id)
    check_guardians(tx, new.guardians)
    state.set_guardians(id, new.guardians)
    http.empty(204)
  })
}

fn check_guardians(tx: Tx, guardians: Guardians) {
  error.check(Set.of(guardians).size == guardians.size, "a guardian is listed twice")
  if guardians.any(id => tx.members.get(id) is none) {
    fail error.new(422, "a guardian isn't a member", code: "unknown_member")
  }
}

// The routes for the register of children and their guardians.
import error
import json { Json }
import server/http { Created, Reply, Request, Response, Staff }
import server/saved_state { Tx }
import server/verbs { Verbs }
import ./state { Child, ChildName, database, Guardians }

pub fn add_routes(edit router: http.Router<Text>) { router.write("POST /children", register) }

data NewChild is Json { name: ChildName, guardians: Guardians }

// A write's response is stored in case the request is repeated, where an erasure wouldn't reach
// it. So it has no name.
data Registered is Json { id: Text }

fn register(caller: Staff<Text>, request: Request, new: NewChild) -> Response {
  database.write(request, caller, (state, tx) => {
    check_guardians(tx, new.guardians)
    id = tx.new_id()
    state.children.insert(id, Child { name: new.name, guardians: new.guardians })
    Created(Registered { id }).respond()
  })
}

fn check_guardians(tx: Tx, guardians: Guardians) {
  error.check(Set.of(guardians).size == guardians.size, "a guardian is listed twice")
  if guardians.any(id => tx.members.get(id) is none) {
    fail error.new(422, "a guardian isn't a member", code: "unknown_member")
  }
}

// Who may do what. Apart from taking `Staff`, handlers don't test the caller themselves.
import error
import server/http
import server/saved_state { Tx }
import ./roles { Role }
import ./state { Child, State }

// Who is asking. The fields are private, so that a handler can't test them or make one up.
pub check Viewer { id: Text, role: Role }

pub fn viewer_for(caller: http.SignedIn<Text>) -> Viewer {
  Viewer { id: caller.id, role: Role.of(caller.role) }
}

// Who a change is for. Use this inside a change, so that a proof of the rules knows it too.
pub fn writer_for(tx: Tx) -> Viewer { Viewer { id: tx.user_id, role: Role.of(tx.role) } }

pub fn Viewer.may_see_child(self, child: Child) -> Bool {
  @role.is_staff() or child.guardians.has(@id)
}

// Another family's child gets 404, as if there were none.
pub fn child(state: State, viewer: Viewer, id: Str) -> Child {
  found = error.found(state.children.get(id))
  if not viewer.may_see_child(found) { fail error.not_found() }
  found
}

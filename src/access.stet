// Who may do what. Apart from taking `Staff`, handlers don't test the caller themselves.
import error
import server/http
import server/saved_state { Tx }
import ./roles { Role }
import ./state { AudioFile, Child, State }

// Who is asking. The fields are private, so that a handler can't test them or make one up.
pub check Viewer { id: Text, role: Role }

pub fn viewer_for(caller: http.SignedIn<Text>) -> Viewer {
  Viewer { id: caller.id, role: Role.of(caller.role) }
}

// Who a change is for. Use this inside a change, so that a proof of the rules knows it too.
pub fn writer_for(tx: Tx) -> Viewer { Viewer { id: tx.user_id, role: Role.of(tx.role) } }

// Fails unless the viewer is a volunteer or a coordinator.
pub fn Viewer.require_staff(self) {
  if not @role.is_staff() {
    fail error.forbidden("this is for the library's staff", code: "staff_only")
  }
}

pub fn Viewer.may_see_child(self, child: Child) -> Bool {
  @role.is_staff() or child.guardians.has(@id)
}

// Another family's child gets 404, as if there were none.
pub fn child(state: State, viewer: Viewer, id: Str) -> Child {
  found = error.found(state.children.get(id))
  if not viewer.may_see_child(found) { fail error.not_found() }
  found
}

// Whether the viewer is a guardian of a child who is heard in the file.
fn Viewer.is_guardian_in(self, state: State, file: AudioFile) -> Bool {
  file.timeline.voices.any(voice => state.child(voice.child).guardians.has(@id))
}

// Returns a file that the viewer may know about. Any other gets 404.
pub fn file(state: State, viewer: Viewer, id: Str) -> AudioFile {
  found = error.found(state.files.get(id))
  if not (viewer.role.is_staff() or viewer.is_guardian_in(state, found)) { fail error.not_found() }
  found
}

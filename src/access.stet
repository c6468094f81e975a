// Who may do what. Apart from taking `Staff`, handlers don't test the caller themselves.
import error
import server/http
import server/saved_state { Tx }
import ./roles { Role }
import ./state { AudioFile, Child, State }
import ./waiting { Wait }

// Who is asking. The fields are private, so that a handler can't test them or make one up.
pub check Viewer { id: Text, role: Role }

pub spec fn Viewer.stands_for(self, caller: http.SignedIn<Text>) -> Bool {
  @id == caller.id
    and (@role is :family) == (caller.role < 1)
    and (@role is :coordinator) == (caller.role >= 2)
}

pub fn viewer_for(caller: http.SignedIn<Text>) -> Viewer {
  claim result.stands_for(caller)

  Viewer { id: caller.id, role: Role.of(caller.role) }
}

// Who a change is for. Use this inside a change, so that a proof of the rules knows it too.
pub fn writer_for(tx: Tx) -> Viewer { Viewer { id: tx.user_id, role: Role.of(tx.role) } }

pub fn Viewer.is_staff(self) -> Bool {
  claim result == (@role is not :family)

  @role.is_staff()
}

// Fails unless the viewer is a volunteer or a coordinator.
pub fn Viewer.require_staff(self) {
  if not @role.is_staff() {
    fail error.forbidden("this is for the library's staff", code: "staff_only")
  }
}

pub spec fn Viewer.is_guardian_of(self, state: State, child: Text) -> Bool {
  state.is_guardian_of(@id, child)
}

pub fn Viewer.may_see_child(self, child: Child) -> Bool {
  @role.is_staff() or child.guardians.has(@id)
}

// Another family's child gets 404, as if there were none.
pub fn child(state: State, viewer: Viewer, id: Str) -> Child {
  found = error.found(state.children.get(id))
  if not viewer.may_see_child(found) { fail error.not_found() }
  found
}

pub fn Viewer.require_guardian_of(self, state: State, id: Str) {
  if not child(state, self, id).guardians.has(@id) { fail guardians_only() }
}

fn guardians_only() -> error.Error {
  error.forbidden("only a guardian can do that", code: "guardians_only")
}

fn Viewer.may_see_file(self, state: State, file: AudioFile) -> Bool {
  @role.is_staff() or state.is_guardian_in(@id, file)
}

// Whether a reply to the viewer may name this file of the collection.
pub fn Viewer.may_know_of(self, state: State, id: Str) -> Bool {
  claim result == is_fair_mention(state, self, id)

  state.file(id) is some(found) and @may_see_file(state, found)
}

pub spec fn is_fair_mention(state: State, viewer: Viewer, id: Text) -> Bool {
  state.collection.row(id) is not none
    and state.files.row(id) is some(named)
    and (viewer.role is not :family
      or any voice in named.timeline.voices { state.is_guardian_of(viewer.id, voice.child) })
}

// Returns a file that the viewer may know about. Any other gets 404.
pub fn file(state: State, viewer: Viewer, id: Str) -> AudioFile {
  found = error.found(state.file(id))
  if not viewer.may_see_file(state, found) { fail error.not_found() }
  found
}

// Fails unless the viewer is a guardian of a child who is heard in the file.
pub fn Viewer.require_guardian_in(self, state: State, id: Str) {
  if not state.is_guardian_in(@id, file(state, self, id)) { fail guardians_only() }
}

pub fn Viewer.has_consented(self, state: State, id: Str) -> Bool { state.consents.has((id, @id)) }

// The coordinators keep a file, along with the volunteer who uploaded it. For anyone else to hear
// it is sharing.
fn Viewer.keeps(self, file: AudioFile) -> Bool {
  @role is :coordinator or (@role is :volunteer and file.uploaded_by == @id)
}

// What has to be true of anyone who hears a file, in the guardians' terms.
pub spec fn is_fair_hearing(state: State, viewer: Viewer, id: Text, heard: AudioFile) -> Bool {
  voices = heard.timeline.voices
  is_keeper =
    viewer.role is :coordinator or (viewer.role is :volunteer and viewer.id == heard.uploaded_by)
  is_outsider = viewer.role is :family
    and every voice in voices { not state.is_guardian_of(viewer.id, voice.child) }
  is_group = any one in voices {
    any other in voices { one.child != other.child }
  }

  all_consent = every voice in voices {
    state.children.row(voice.child) is some(found)
      and every guardian in found.guardians { state.consents.row((id, guardian)) is not none }
  }

  is_keeper or (not is_outsider and (all_consent or not is_group))
}

pub fn may_hear(state: State, viewer: Viewer, id: Str) -> Bool {
  claim result
    == (state.collection.row(id) is not none
      and state.files.row(id) is some(heard)
      and is_fair_hearing(state, viewer, id, heard))

  found = state.file(id) else return false
  viewer.keeps(found) or (viewer.may_see_file(state, found) and state.is_shareable(id, found))
}

pub data ConsentNeeded { waits: List<Wait> }

pub fn file_to_hear(state: State, viewer: Viewer, id: Str) -> AudioFile {
  claim if succeeds {
    identical(state.files.row(id), some(result)) and is_fair_hearing(state, viewer, id, result)
  }

  found = file(state, viewer, id)
  if not may_hear(state, viewer, id) {
    fail ConsentNeeded { waits: waiting.waits(state, viewer, id, found) }
  }

  found
}

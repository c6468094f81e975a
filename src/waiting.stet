// Whose consent a file is waiting for.
import json { Json }
import ./access { Viewer }
import ./state { AudioFile, database, State }

// A child, with the ids of their guardians who haven't consented.
pub data Wait { child: Text, name: Text, guardians: List<Text> }

// A family gets only its own children, since it mustn't learn who the others are.
pub fn waits(state: State, viewer: Viewer, id: Str, file: AudioFile) -> List<Wait> {
  if not file.timeline.has_several_children() { return [] }

  // Ids sort in the order that they were made.
  file.timeline.children().keys().sorted().filter_map(child => wait_for(state, viewer, id, child))
}

fn wait_for(state: State, viewer: Viewer, id: Str, child: Str) -> Wait? {
  found = state.child(child)
  guardians = found.guardians.filter(guardian => not state.consents.has((id, guardian)))
  if guardians.is_empty() or not viewer.may_see_child(found) { return none }
  :enrolled(name) = found.status else panic("no file has an erased child")
  Wait { child, name, guardians }
}

data GuardianView is Json { id: Text, name: Text }
pub data WaitView is Json { child: Text, name: Text, guardians: List<GuardianView> }

// The members are read after the state was, so even a guardian who has only just joined is there.
pub fn with_account_names(found: [Wait]) -> List<WaitView> {
  accounts = database.members()
  found.map(wait => {
    guardians = wait.guardians.map(id => {
      account = accounts.get(id) else panic("a guardian is a member, and none is ever deleted")
      GuardianView { id, name: account.name }
    })

    WaitView { child: wait.child, name: wait.name, guardians }
  })
}

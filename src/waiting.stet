// Whose consent a file is waiting for.
import json { Json }
import ./access { Viewer }
import ./state { AudioFile, database, State }

// A child, with the ids of their guardians who haven't consented.
pub data Wait { child: Text, name: Text, guardians: List<Text> }

// Whether this has the child's name, and in their order just the guardians who haven't consented.
spec fn Wait.is_true_of(self, state: State, id: Text) -> Bool {
  state.children.row(@child) is some(found)
    and found.status is :enrolled(name)
    and @name == name
    and @guardians == found.guardians.filter(guardian => state.consents.row((id, guardian)) is none)
}

// Whether the viewer may see the child, and one of the child's guardians hasn't consented.
spec fn is_worth_listing(state: State, viewer: Viewer, id: Text, child: Text) -> Bool {
  (viewer.is_staff() or viewer.is_guardian_of(state, child))
    and state.children.row(child) is some(found)
    and any guardian in found.guardians { state.consents.row((id, guardian)) is none }
}

pub fn waits(state: State, viewer: Viewer, id: Str, file: AudioFile) -> List<Wait> {
  claim every wait in result { wait.is_true_of(state, id) }
  claim every child: Text {
    (any wait in result { wait.child == child })
      == (file.timeline.has_several_children()
        and file.timeline.includes(child)
        and is_worth_listing(state, viewer, id, child))
  }

  claim every at in 1..result.size { result[at - 1].child < result[at].child }

  // Nobody is listed who has already consented, or whose consent the file doesn't need.
  claim every wait in result {
    (any voice in file.timeline.voices { voice.child == wait.child })
      and (any voice in file.timeline.voices { voice.child != wait.child })
      and every guardian in wait.guardians {
        state.is_guardian_of(guardian, wait.child) and state.consents.row((id, guardian)) is none
      }
  }

  // A file that lists anyone isn't shareable, and staff always have someone to remind if it isn't.
  claim if state.is_shareable(id, file) returns is_shareable {
    if is_shareable { result.is_empty() } else { not (viewer.is_staff() and result.is_empty()) }
  }

  // A family doesn't learn who the other children are.
  claim viewer.is_staff() or every wait in result { viewer.is_guardian_of(state, wait.child) }

  if not file.timeline.has_several_children() { return [] }

  // Ids sort in the order that they were made.
  children = file.timeline.children().keys().sorted()
  prove every child: Text { children.has(child) == file.timeline.includes(child) }
  prove every i in 0..children.size {
    every j in 0..i { children[j] < children[i] }
  }

  var found = List<Wait>()
  for done, next in children {
    invariant every wait in found { wait.is_true_of(state, id) }
    invariant every child: Text {
      (any wait in found { wait.child == child })
        == (children[..done].has(child) and is_worth_listing(state, viewer, id, child))
    }

    invariant every at in 1..found.size { found[at - 1].child < found[at].child }

    if wait_for(state, viewer, id, next) is some(wait) { found.push(wait) }
  }

  found
}

fn wait_for(state: State, viewer: Viewer, id: Str, child: Str) -> Wait? {
  claim (result is not none) == is_worth_listing(state, viewer, id, child)
  claim if result is some(wait) { wait.child == child and wait.is_true_of(state, id) }

  found = state.child(child)
  guardians = found.guardians.filter(guardian => not state.consents.has((id, guardian)))
  if guardians.is_empty() or not viewer.may_see_child(found) { return none }
  :enrolled(name) = found.status else panic("no file has an erased child")
  Wait { child, name, guardians }
}

data GuardianView is Json { id: Text, name: Text }
pub data WaitView is Json { child: Text, name: Text, guardians: List<GuardianView> }

// The members are read after the state was, so even a guardian who has only just joined is there.
pub fn with_account_names(found: [Wait]) -> List<WaitView> {
  accounts = database.members()
  found.map(wait => {
    guardians = wait.guardians.map(id => {
      account = accounts.get(id) else panic("a guardian is a member, and none is ever deleted")
      GuardianView { id, name: account.name }
    })

    WaitView { child: wait.child, name: wait.name, guardians }
  })
}
